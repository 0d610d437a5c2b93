// Finds the most valuable set of candidates in which no two are rivals. That's a maximum-weight
// independent set, so the search is exact but takes exponential time at worst.

// Candidates are known by their positions in a list. Rivalry has to be mutual.
pub data Candidate { worth: Int, rivals: List<Size> } where worth >= 0

type Choice { worth: i128 = 0, members: List<Size> = [] }

// Returns the chosen positions in ascending order. Among sets of equal worth it prefers the larger,
// and then the one that has the earliest candidate on which they differ.
pub fn best_set(candidates: [Candidate], eligible: [Size]) -> List<Size> {
  var search = Search { candidates }
  search.best_among(eligible).members
}

fn Choice.beats(self, other: Choice) -> Bool {
  if @worth != other.worth { return @worth > other.worth }
  if @members.size != other.members.size { return @members.size > other.members.size }
  @members < other.members
}

fn Choice.joined(self, other: Choice) -> Choice {
  Choice { worth: @worth + other.worth, members: (@members + other.members).sorted() }
}

type Search { candidates: [Candidate], solved: Map<List<Size>, Choice> = Map() }

// Groups with no rivalry between them are solved apart, so their costs add and don't multiply.
fn Search.best_among(edit self, open: [Size]) -> Choice {
  start = open.first() else return Choice {}
  linked = linked_to(start, @candidates, open)
  group = open.filter(at => linked.has(at))
  rest = open.filter(at => not linked.has(at))
  in_group = @best_in_group(group)
  in_rest = @best_among(rest)
  in_group.joined(in_rest)
}

fn Search.best_in_group(edit self, group: [Size]) -> Choice {
  if @solved.get(group) is some(known) { return known }

  // Deciding the most contested candidate first breaks the group up soonest.
  in_group = Set.of(group)
  pivot = group.max_by(at => @candidates[at].rivals.count(rival => in_group.has(rival)))
    else panic("a group is never empty")
  others = group.filter(at => at != pivot)
  friends = others.filter(at => not @candidates[pivot].rivals.has(at))
  alone = Choice { worth: @candidates[pivot].worth, members: [pivot] }
  with_pivot = alone.joined(@best_among(friends))
  without_pivot = @best_among(others)

  best = if with_pivot.beats(without_pivot) { with_pivot } else { without_pivot }
  @solved[group] = best
  best
}

// Returns `start`, and every open candidate that a chain of open rivals leads to from it.
fn linked_to(start: Size, candidates: [Candidate], open: [Size]) -> List<Size> {
  var linked: List<Size> = [start], waiting = Set.of(open), visited = 0
  _ = waiting.swap_remove(start)
  while visited < linked.size {
    for rival in candidates[linked[visited]].rivals {
      if waiting.swap_remove(rival) { linked.push(rival) }
    }

    visited += 1
  }

  linked
}
