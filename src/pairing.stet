// Proposes the groups for a round.
import graph
import ./prospects { Prospects }

// The numbers of the people in one conversation.
pub type Group = List<Size>

pub fn propose(prospects: Prospects) -> List<Group> {
  var groups = join_circles(prospects)
  pair_the_rest(prospects, edit groups)
  improve_by_swaps(prospects, edit groups)
  groups
}

// Returns pairs that each join two circles which no earlier pair has connected. The circles with
// the most people waiting go first, so that the small ones have people to attach to.
fn join_circles(prospects: Prospects) -> List<Group> {
  var by_circle = everyone(prospects).group_by(person => prospects.circles[person]).values()
  by_circle.sort_by(people => -people.size)

  var pairs = List<Group>(), free = List<Size>(), joined = graph.UnionFind.new()
  for people in by_circle {
    for person in people {
      circle = joined.find(prospects.circles[person])
      found = free.find_where(
        other => joined.find(prospects.circles[other]) != circle
          and prospects.can_meet(person, other)
      )
      if found is some(at) {
        partner = free.remove(at)
        _ = joined.union(circle, prospects.circles[partner])
        pairs.push([partner, person])
      } else {
        free.push(person)
      }
    }
  }

  pairs
}

// Gives each person who's left the best partner who is still free.
fn pair_the_rest(prospects: Prospects, edit groups: List<Group>) {
  var free = left_out(prospects, groups)
  while not free.is_empty() {
    person = free.remove(0)
    offers = free.filter_map(other => prospects.scores[person][other].map(score => (other, score)))
    (partner, _) = offers.max_by(offer => offer.1) else continue
    groups.push([person, partner])
    free.retain(other => other != partner)
  }
}

// Swaps people between groups until no swap raises the total score. It ends because each one does.
fn improve_by_swaps(prospects: Prospects, edit groups: List<Group>) {
  var has_improved = true
  while has_improved {
    has_improved = false
    for second in 1..groups.size {
      for first in 0..second {
        groups.edit_two(first, second, (a, b) => {
          if swap_if_better(prospects, edit a, edit b) { has_improved = true }
        })
      }
    }
  }
}

fn swap_if_better(prospects: Prospects, edit a: Group, edit b: Group) -> Bool {
  for i in 0..a.size {
    for j in 0..b.size {
      gain_in_a = gain_from_replacing(prospects, a, a[i], b[j]) else continue
      gain_in_b = gain_from_replacing(prospects, b, b[j], a[i]) else continue
      if gain_in_a + gain_in_b > 0 {
        swap(edit a[i], edit b[j])
        return true
      }
    }
  }

  false
}

// Returns none if the newcomer can't meet someone who stays.
fn gain_from_replacing(prospects: Prospects, group: [Size], leaver: Size, newcomer: Size) -> Int? {
  var gain = 0
  for other in group {
    if other == leaver { continue }
    gain += Int(try prospects.scores[other][newcomer]) - Int(try prospects.scores[other][leaver])
  }

  gain
}

fn everyone(prospects: Prospects) -> List<Size> { List.filled_by(prospects.size(), i => i) }

fn left_out(prospects: Prospects, groups: [Group]) -> List<Size> {
  placed = Set.of(groups.flat_map(group => group))
  everyone(prospects).filter(person => not placed.has(person))
}
