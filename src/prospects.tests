import ./fading { default_window }
import ./web { Meeting }

const now = Moment.from_seconds(1_800_000_000)

// Ann's best match comes first.
const entries: List<Text> = [
  "design/ann",
  "legal/other-circle",
  "press/faded-150-days-ago",
  "press/faded-100-days-ago",
  "ops/three-links",
  "sales/two-links",
  "sales/last-year",
  "sales/last-month",
  "design/teammate",
  "sales/this-morning",
  "design/just-now",
]

fn prospects_at(time: Moment, skips: [(Name, Name)]) -> Prospects {
  office = Roster(entries)
  meetings = [
    Meeting { a: "ann", b: "faded-150-days-ago", at: now - 150 * 24h },
    Meeting { a: "ann", b: "faded-100-days-ago", at: now - 100 * 24h },
    Meeting { a: "ann", b: "last-year", at: now - 365 * 24h },
    Meeting { a: "three-links", b: "two-links", at: now - 1h },
    Meeting { a: "ann", b: "last-month", at: now - 720h },
    Meeting { a: "ann", b: "this-morning", at: now - 3h },
    Meeting { a: "ann", b: "just-now", at: now - 5m },
  ]
  Prospects(
    Seating.first(),
    office.people.map(person => person.name),
    name => skips.filter(skip => skip.0 == name).map(skip => skip.1),
    office,
    Web(office, meetings, time, default_window),
    time,
  )
}

test "the further apart two people are, the better a match they make" {
  scores = prospects_at(now, []).scores[0].filter_map(score => score)
  expect scores.size == entries.size - 1
  for i in 1..scores.size { expect scores[i - 1] > scores[i] }
}

test "for ten years, each day since two people met makes them a better match" {
  for days in 0..3_650 { expect staleness(days * 24h) < staleness((days + 1) * 24h) }
  expect staleness(-1h) == staleness(0s) and staleness(0s) < staleness(1s)
}

test "a skip rules out that pair, both ways, and changes nothing else" {
  var expected = prospects_at(now, [])
  expected.scores[0][1] = none
  expected.scores[1][0] = none
  expect prospects_at(now, [("ann", "other-circle"), ("ann", "not-waiting")]) == expected
}

test "at any date, scores are symmetric and a stranger beats an acquaintance" (time: Moment) {
  scores = prospects_at(time, []).scores
  for a, row in scores {
    for b, score in row { expect score == scores[b][a] and (score is none) == (a == b) }
  }

  expect scores[0][7] is some(acquaintance)
    and scores[0][5] is some(stranger)
    and acquaintance < stranger
}
