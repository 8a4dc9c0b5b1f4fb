import ./exhaustive { most_placed }

const now = Moment.from_seconds(1_800_000_000)
const day = 24h

// How long ago two people met. The first two are in the future.
const ages = [-400 * day, -1ms, 0s, day, 29 * day, 30 * day - 1ms, 30 * day, 31 * day, 400 * day]

// What the rules for a round depend on, kept apart from the State that the code reads.
data History {
  waiting: List<Name>,
  skips: Set<(Name, Name)> = Set(),
  met_ago: Map<(Name, Name), Duration> = Map(),  // both ways round
  skipped_most_at_start: List<Name> = [],
}

fn History.skips_most(self, name: Name) -> Bool {
  others = @waiting.filter(other => other != name)
  others.count(other => @skips.has((name, other))) > others.size / 2
}

fn History.keeps_from(self, name: Name, other: Name) -> Bool {
  is_limited = @skips_most(name) or @skipped_most_at_start.has(name)
  @skips.has((name, other))
    or (is_limited and @met_ago.get((name, other)) is some(ago) and ago < 30 * day)
}

fn History.allows(self, group: [Name]) -> Bool {
  group.all(name => group.all(other => not @keeps_from(name, other)))
}

fn History.saved(self) -> State {
  var saved = State.new()
  for (owner, other) in @skips { saved.skip(owner, other) }
  for (name, other), ago in @met_ago { saved.record_meetings(name, [other], now - ago) }
  saved
}

// Some of its people share a team, some aren't waiting, and one has left the office.
fn random_office(size: Size, seed: Int) -> (Roster, History) {
  var rng = random.new(seed)
  office = Roster(List.filled_by(size, i => "t{rng.below(4)}/p{i}"))
  var history = History {
    waiting: office.people.map(person => person.name).filter(_ => rng.below(5) > 0),
  }

  rng.shuffle(edit history.waiting)

  names = List.filled_by(size + 1, i => Name("p{i}"))
  for name in names {
    skip_percent = [0, 0, 50, 75][rng.below(4)]
    for other in names {
      if other != name and rng.below(100) < skip_percent { history.skips.add((name, other)) }
      if other < name and rng.below(3) > 0 {
        ago = ages[rng.below(ages.size)]
        for pair in [(name, other), (other, name)] { history.met_ago[pair] = ago }
      }
    }
  }

  (office, history)
}

test "whoever skips most of the others gets no repeat, and otherwise a round places all it can" (
  seed: Int,
  window: Window,
) {
  for size in 0..=8 {
    (office, history) = random_office(size, seed)
    saved = history.saved()
    groups = propose_groups(Seating.first(), history.waiting, saved, office, now, window)
    expect groups.all(group => history.allows(group))
    expect groups.sum(group => group.size)
      == most_placed(history.waiting, group => history.allows(group))

    // The lounge panics if its own check disagrees.
    var lounge = Lounge()
    for name in history.waiting { lounge.join(name) }
    _ = lounge.start_round(groups, saved, now, 8m)
  }
}

test "a late seating places all it can, but no repeat and nobody who has had a chat" (seed: Int) {
  for size in 0..=8 {
    (office, at_start) = random_office(size, seed)
    saved = at_start.saved()
    var lounge = Lounge()
    for name in at_start.waiting { lounge.join(name) }
    first_groups = propose_groups(Seating.first(), at_start.waiting, saved, office, now, day)
    _ = lounge.start_round(first_groups, saved, now, 8m)

    // Most people join, even if they have to leave a chat to do it.
    var rng = random.new(~seed)
    for person in office.people {
      _ = lounge.leave(person.name)
      if rng.below(4) > 0 { lounge.join(person.name) }
    }

    history = History {
      ..at_start,
      waiting: lounge.waiting(),
      skipped_most_at_start: at_start.waiting.filter(name => at_start.skips_most(name)),
    }

    free = history.waiting.filter(name => not first_groups.any(group => group.has(name)))
    late = lounge.late else panic("the round has started")
    groups = propose_groups(late.value, history.waiting, saved, office, now, day)
    expect groups.all(group => history.allows(group) and group.all(name => free.has(name)))
    expect groups.sum(group => group.size) == most_placed(free, group => history.allows(group))
    _ = lounge.seat_latecomers(groups, saved, now, 7m)  // It panics if its own check disagrees.
  }
}

// README.md's order of matches, from a search that shares nothing with the Web. Less is better.
fn History.rank(self, office: Roster, window: Window, name: Name, other: Name) -> (Int, Duration) {
  var reached: List<Name> = [name], links = 0
  while not reached.has(other) and links < office.people.size {
    reached = office.people
      .map(person => person.name)
      .filter(
        next => reached.any(
          known => office.team_of(known) == office.team_of(next)
            or (@met_ago.get((known, next)) is some(ago) and ago < window)
        )
      )
    links += 1
  }

  met_ago = @met_ago.get((name, other)).map(ago => max(ago, 0s).round_up(day))
  if office.team_of(name) == office.team_of(other) { return (4, -min(met_ago else day, day)) }
  match (reached.has(other), met_ago) {
    (false, none) => (1, 0s)
    (false, some(ago)) => (2, -ago)
    (true, none) => (3, -links * 1s)
    (true, some(ago)) => (4, -ago)
  }
}

test "with any window, matches are scored in the order that the rules give" (seed: Int) {
  window: Window = each(1s, day, 30 * day, 31 * day, 3_650 * day)
  (office, history) = random_office(7, seed)
  names = office.people.map(person => person.name)
  web = Web(office, history.saved().meetings(), now, window)
  scores = Prospects(Seating.first(), names, _ => [], office, web, now).scores

  var matches = List<((Int, Duration), Int)>()
  for a in 0..names.size {
    for b in 0..a {
      score = scores[a][b] else panic("nobody is skipped")
      matches.push((history.rank(office, window, names[a], names[b]), score))
    }
  }

  for (rank, score) in matches {
    expect matches.all(((other_rank, other_score)) => rank >= other_rank or score > other_score)
  }
}
