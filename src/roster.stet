// Who works here, and in which team. It's read once, at startup.
import settings

pub const max_people = 2_000

// The name of a person or a team. Others see it, so it mustn't be able to pass for a message.
pub type Name = Text where is_name(it)

fn is_name(text: Str) -> Bool {
  1 <= text.size <= 32 and text.bytes.all(c => c is 'a'..='z' | '0'..='9' | '-' | '.' | '_')
}

pub data Person { name: Name, team: Name }

pub type Roster { pub readonly people: List<Person>, positions: Map<Name, Size> }

// Each entry is written as TEAM/NAME.
pub fn Roster.new(entries: [Text]) -> Roster {
  if entries.size > max_people {
    fail settings.invalid("--people", "has more than {max_people} people")
  }

  var people = List<Person>(), positions = Map<Name, Size>()
  for entry in entries {
    person = parse_person(entry)
      else fail settings.invalid("--people", "has a name that isn't TEAM/NAME in lower case")
    if positions.has(person.name) {
      fail settings.invalid("--people", "has {person.name} in two teams")
    }

    positions[person.name] = people.size
    people.push(person)
  }

  Roster { people, positions }
}

pub fn parse_person(entry: Str) -> Person? {
  (team, name) = entry.cut('/')
  Person { name: try Name.of(try name), team: try Name.of(team) }
}

pub fn Roster.has(self, name: Name) -> Bool { @positions.has(name) }

// Where someone is in `people`.
pub fn Roster.position(self, name: Name) -> Size? { @positions.get(name) }

pub fn Roster.team_of(self, name: Name) -> Name { @people[@positions[name]].team }
