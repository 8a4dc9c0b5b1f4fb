// Proposes the groups for a round.
import graph
import ./prospects { Prospects, strangers_in_separate_circles }

// How many pairs of people the search for a trio may look at. That's enough to try every trio among
// 30 people, and two among the most that can wait.
const trio_search_budget = 8_000_000

// The numbers of the people in one conversation.
pub type Group = List<Size>

pub fn propose(prospects: Prospects) -> List<Group> {
  var groups = join_circles(prospects)
  pair_the_rest(prospects, edit groups)
  if left_out(prospects, groups).size >= 2 { groups = most_pairs(prospects, groups, excluded: []) }

  form_trio(prospects, edit groups)
  improve_by_swaps(prospects, edit groups)
  groups
}

// Returns pairs that each join two circles which no earlier pair has connected. The circles with
// the most people waiting go first, so that the small ones have people to attach to.
fn join_circles(prospects: Prospects) -> List<Group> {
  var by_circle = everyone(prospects).group_by(person => prospects.circles[person]).values()
  by_circle.sort_by(people => -people.size)

  var free = by_circle.flat_map(people => people)
  var pairs = List<Group>(), joined = graph.UnionFind.new()

  // Strangers are paired first, and then people whose meeting has faded.
  for least_score in [strangers_in_separate_circles, 0] {
    for person in replace(edit free, []) {
      circle = joined.find(prospects.circles[person])
      found = free.find_where(
        other => prospects.scores[person][other] is some(score)
          and score >= least_score
          and joined.find(prospects.circles[other]) != circle
      )
      if found is some(at) {
        partner = free.remove(at)
        _ = joined.union(circle, prospects.circles[partner])
        pairs.push([partner, person])
      } else {
        free.push(person)
      }
    }
  }

  pairs
}

// Gives each person who's left the best partner who is still free.
fn pair_the_rest(prospects: Prospects, edit groups: List<Group>) {
  var free = left_out(prospects, groups)
  while not free.is_empty() {
    person = free.remove(0)
    offers = free.filter_map(other => prospects.scores[person][other].map(score => (other, score)))
    (partner, _) = offers.max_by(offer => offer.1) else continue
    groups.push([person, partner])
    free.retain(other => other != partner)
  }
}

// Returns as many pairs as the skips allow among those who aren't excluded, since early choices can
// strand two people who can't meet each other.
fn most_pairs(prospects: Prospects, pairs: [Group], excluded: [Size]) -> List<Group> {
  // The matching tries nodes and edges in order, so with `kept` first it changes few of them.
  kept = pairs.filter(pair => not pair.any(person => excluded.has(person)))
  people = kept.flat_map(pair => pair)
    + left_out(prospects, kept).filter(person => not excluded.has(person))
  var edges: List<(Int, Int)> = List.filled_by(kept.size, i => (2 * i, 2 * i + 1))
  for a in 0..people.size {
    for b in a + 1..people.size {
      if prospects.can_meet(people[a], people[b]) { edges.push((a, b)) }
    }
  }

  network = graph.Network.undirected(people.size, edges) else panic("each edge joins two nodes")
  var matched = List<Group>()
  for node, partner in network.maximum_matching() {
    if partner is some(other) and node < other { matched.push([people[node], people[other]]) }
  }

  matched
}

// Places one more person, if someone is left over, by making one of the conversations a trio.
fn form_trio(prospects: Prospects, edit pairs: List<Group>) {
  spare = left_out(prospects, pairs)
  if spare.is_empty() { return }

  var offers = List<(Size, Size, Int)>()
  for person in spare {
    for at, pair in pairs {
      first = prospects.scores[person][pair[0]] else continue
      second = prospects.scores[person][pair[1]] else continue
      offers.push((person, at, Int(first) + second))
    }
  }

  if offers.max_by(offer => offer.2) is some((person, at, _)) {
    pairs[at].push(person)
  } else if regroup_around_trio(prospects, pairs) is some(groups) {
    pairs = groups
  }
}

// For when skips keep everyone who's spare out of every pair. It looks for a trio that still leaves
// as many conversations, once the others have been paired again.
fn regroup_around_trio(prospects: Prospects, pairs: [Group]) -> List<Group>? {
  size = prospects.size()
  var budget = trio_search_budget
  for a in 0..size {
    for b in a + 1..size {
      if not prospects.can_meet(a, b) { continue }
      for c in b + 1..size {
        if budget <= 0 { return none }
        budget -= 1
        if not (prospects.can_meet(a, c) and prospects.can_meet(b, c)) { continue }

        budget -= size * size
        trio: Group = [a, b, c]
        others = most_pairs(prospects, pairs, excluded: trio)
        if others.size + 1 == pairs.size { return others + [trio] }
      }
    }
  }

  none
}

// Swaps people between groups until no swap raises the total score. It ends because each one does.
fn improve_by_swaps(prospects: Prospects, edit groups: List<Group>) {
  var has_improved = true
  while has_improved {
    has_improved = false
    for second in 1..groups.size {
      for first in 0..second {
        groups.edit_two(first, second, (a, b) => {
          if swap_if_better(prospects, edit a, edit b) { has_improved = true }
        })
      }
    }
  }
}

fn swap_if_better(prospects: Prospects, edit a: Group, edit b: Group) -> Bool {
  for i in 0..a.size {
    for j in 0..b.size {
      gain_in_a = gain_from_replacing(prospects, a, a[i], b[j]) else continue
      gain_in_b = gain_from_replacing(prospects, b, b[j], a[i]) else continue
      if gain_in_a + gain_in_b > 0 {
        swap(edit a[i], edit b[j])
        return true
      }
    }
  }

  false
}

// Returns none if the newcomer can't meet someone who stays.
fn gain_from_replacing(prospects: Prospects, group: [Size], leaver: Size, newcomer: Size) -> Int? {
  var gain = 0
  for other in group {
    if other == leaver { continue }
    gain += Int(try prospects.scores[other][newcomer]) - Int(try prospects.scores[other][leaver])
  }

  gain
}

fn everyone(prospects: Prospects) -> List<Size> { List.filled_by(prospects.size(), i => i) }

fn left_out(prospects: Prospects, groups: [Group]) -> List<Size> {
  placed = Set.of(groups.flat_map(group => group))
  everyone(prospects).filter(person => not placed.has(person))
}
