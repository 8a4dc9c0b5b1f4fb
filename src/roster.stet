// Who works here, in which team, and who is an organizer. It's read once, at startup.
import settings
import server/config

pub const max_people = 2_000

// The name of a person or a team. Others see it, so it mustn't be able to pass for a message.
pub type Name = Text where is_name(it)

fn is_name(text: Str) -> Bool {
  1 <= text.size <= 32 and text.bytes.all(c => c is 'a'..='z' | '0'..='9' | '-' | '.' | '_')
}

pub data Person { name: Name, team: Name }

pub type Roster {
  pub readonly people: List<Person>,
  positions: Map<Name, Size>,
  organizers: Set<Name>,
}

// An organizer has a role of 1 or more. Someone with several tokens needs that on each line.
pub fn from_tokens(tokens: config.Tokens) -> Roster {
  entries = tokens.names()
  ordinary = Set.of(tokens.names_with(0))
  Roster(entries, organizers: entries.filter(entry => not ordinary.has(entry)))
}

// Each entry is written as TEAM/NAME, and `organizers` lists some of them again.
pub fn Roster.new(entries: [Text], organizers: [Text] = []) -> Roster {
  if entries.size > max_people {
    fail settings.invalid("--people", "has more than {max_people} people")
  }

  var people = List<Person>(), positions = Map<Name, Size>()
  for entry in entries {
    person = parse_person(entry)
      else fail settings.invalid("--people", "has a name that isn't TEAM/NAME in lower case")
    if positions.has(person.name) {
      fail settings.invalid("--people", "has {person.name} in two teams")
    }

    positions[person.name] = people.size
    people.push(person)
  }

  Roster {
    people,
    positions,
    organizers: Set.of(organizers.filter_map(entry => parse_person(entry)?.name)),
  }
}

pub fn parse_person(entry: Str) -> Person? {
  (team, name) = entry.cut('/')
  Person { name: try Name.of(try name), team: try Name.of(team) }
}

pub fn Roster.has(self, name: Name) -> Bool { @positions.has(name) }

pub fn Roster.is_organizer(self, name: Name) -> Bool { @organizers.has(name) }

pub fn Roster.has_organizer(self) -> Bool { not @organizers.is_empty() }

// Where someone is in `people`.
pub fn Roster.position(self, name: Name) -> Size? { @positions.get(name) }

pub fn Roster.team_of(self, name: Name) -> Name { @people[@positions[name]].team }
