// The slow search that pairing.tests and rounds.tests compare the pairing with.

// Tries every way to group these people, and returns the most that any of them places.
pub fn most_placed<T: Equal + Ordered + Copy>(
  people: [T],
  is_allowed: fn([T]) -> Bool,
  may_form_trio: Bool = true,
) -> Int {
  first = people.first() else return 0
  var most = most_placed(people[1..], is_allowed, may_form_trio)
  for b in people[1..] {
    for c in people[1..] {
      group: List<T> = if b == c { [first, b] } else { [first, b, c] }
      if c < b or not is_allowed(group) or (b != c and not may_form_trio) { continue }
      rest = people.filter(person => not group.has(person))
      most = max(most, group.size + most_placed(rest, is_allowed, may_form_trio and b == c))
    }
  }

  most
}
