// Finds the most valuable set of candidates in which no two are rivals. That's a maximum-weight
// independent set, so the search is exact but takes exponential time at worst.
part proofs/search

import bitset { BitSet }
import ./trial_order

// Candidates are known by their positions in a list. Rivalry has to be mutual.
pub data Candidate { worth: Int, rivals: List<Size> } where worth >= 0

type Choice { worth: i128 = 0, members: List<Size> = [] }

pub spec fn is_mutual(candidates: [Candidate]) -> Bool {
  every at, candidate in candidates {
    every rival in candidate.rivals {
      rival < candidates.size and rival != at and candidates[rival].rivals.has(at)
    }
  }
}

pub spec fn are_rivals(candidates: [Candidate], a: Int, b: Int) -> Bool {
  0 <= a < candidates.size and candidates[a].rivals.has(b)
}

pub spec fn has_no_rivals(candidates: [Candidate], members: [Size]) -> Bool {
  every a in members {
    every b in members { not are_rivals(candidates, a, b) }
  }
}

// The total worth of the members that are open.
pub spec fn worth_among(candidates: [Candidate], open: [Size], members: [Size]) -> Int {
  range_list(0, candidates.size).sum(at => share(candidates, open, members, at))
}

pub spec fn share(candidates: [Candidate], open: [Size], members: [Size], at: Int) -> Int {
  if 0 <= at < candidates.size and open.has(at) and members.has(at) {
    candidates[at].worth
  } else {
    0
  }
}

// How many of the members are open.
pub spec fn count_among(candidates: [Candidate], open: [Size], members: [Size]) -> Int {
  range_list(0, candidates.size).sum(at => presence(open, members, at))
}

pub spec fn presence(open: [Size], members: [Size], at: Int) -> Int {
  if open.has(at) and members.has(at) { 1 } else { 0 }
}

// Whether the open members are worth less than this, or the same without being more in number.
pub spec fn is_at_most(
  candidates: [Candidate],
  open: [Size],
  members: [Size],
  worth: Int,
  count: Int,
) -> Bool {
  total = worth_among(candidates, open, members)
  total < worth or (total == worth and count_among(candidates, open, members) <= count)
}

// Whether no set of open candidates without rivals beats these members, by worth and then by size.
pub spec fn is_best(candidates: [Candidate], open: [Size], members: [Size]) -> Bool {
  worth = worth_among(candidates, open, members)
  count = count_among(candidates, open, members)
  members.all(at => open.has(at))
    and has_no_rivals(candidates, members)
    and every other: List<Size> {
      if has_no_rivals(candidates, other) { is_at_most(candidates, open, other, worth, count) }
    }
}

// Returns the chosen positions in ascending order. Among sets of equal worth it prefers the larger,
// and then the one that has the earliest candidate on which they differ.
pub fn best_set(candidates: [Candidate], eligible: [Size]) -> List<Size> {
  require every at in eligible { at < candidates.size }
  proved require is_mutual(candidates)
  claim is_best(candidates, eligible, result)
  claim every at in eligible {
    if not result.has(at) { result.any(member => are_rivals(candidates, at, member)) }
  } by {
    loses_to_a_rival(candidates, eligible, result, at)
  }

  priorities = trial_order.plan(candidates.map(one => one.rivals[..]), eligible)
  var search = Search { candidates, priorities }
  search.best_among(eligible).members
}

// Returns the open candidates that aren't a rival of any of the members.
pub fn left_open(candidates: [Candidate], open: [Size], members: [Size]) -> List<Size> {
  proved require every at in members { at < candidates.size }
  claim every at in result {
    open.has(at) and members.all(member => not are_rivals(candidates, member, at))
  }

  claim every at in open {
    result.has(at) or members.any(member => are_rivals(candidates, member, at))
  }

  var displaced = Set<Size>()
  for member in members { displaced.extend(candidates[member].rivals) }

  open.filter(at => not displaced.has(at))
}

// Which of two sets is better, given the worth of each and its members in ascending order. The
// trials and the shortcut that drops candidates both ask this, so they settle a tie alike.
fn beats(worth: i128, members: [Size], other_worth: i128, other_members: [Size]) -> Bool {
  if worth != other_worth { return worth > other_worth }
  if members.size != other_members.size { return members.size > other_members.size }
  members < other_members
}

fn Choice.joined(self, other: Choice) -> Choice {
  claim is_union(result, self, other)

  Choice { worth: @worth + other.worth, members: (@members + other.members).sorted() }
}

type Search {
  candidates: [Candidate],
  priorities: List<Int>,
  solved: Map<List<Size>, Choice> = Map(),
}
  claim is_mutual(@candidates)
  claim every group, choice in @solved { solves(@candidates, group, choice) }

// Groups with no rivalry between them are solved apart, so their costs add and don't multiply.
fn Search.best_among(edit self, open: [Size]) -> Choice {
  proved require every at in open { at < @candidates.size }
  claim @candidates == old @candidates
  claim solves(@candidates, open, result)

  start = open.first() else return Choice {}
  linked = BitSet.of(linked_to(start, @candidates, open))
  group = open.filter(at => linked.has(at))
  rest = open.filter(at => not linked.has(at))
  in_group = @best_in_group(group)
  in_rest = @best_among(rest)
  best = in_group.joined(in_rest)
  proof separate_groups(@candidates, open, group, rest, in_group, in_rest, best)
  best
}

fn Search.best_in_group(edit self, group: [Size]) -> Choice {
  proved require every at in group { at < @candidates.size }
  claim @candidates == old @candidates
  claim solves(@candidates, group, result)

  if @solved.get(group) is some(known) { return known }

  contenders = without_outdone(@candidates, group)
  best = if contenders.size < group.size { @best_among(contenders) } else { @best_by_trial(group) }
  @solved[group] = best
  best
}

// Tries the group both with one of its candidates and without it.
fn Search.best_by_trial(edit self, group: [Size]) -> Choice {
  proved require every at in group { at < @candidates.size }
  claim @candidates == old @candidates
  claim solves(@candidates, group, result)

  // Among equals, deciding the most contested candidate first breaks the group up soonest.
  in_group = BitSet.of(group)
  pivot = group.max_by(
    at => (@priorities[at], @candidates[at].rivals.count(rival => in_group.has(rival)))
  ) else panic("a group is never empty")
  others = group.filter(at => at != pivot)
  friends = others.filter(at => not @candidates[pivot].rivals.has(at))
  alone = Choice { worth: @candidates[pivot].worth, members: [pivot] }
  in_friends = @best_among(friends)
  with_pivot = alone.joined(in_friends)
  without_pivot = @best_among(others)

  is_pivot_in =
    beats(with_pivot.worth, with_pivot.members, without_pivot.worth, without_pivot.members)
  best = if is_pivot_in { with_pivot } else { without_pivot }
  proof taking_pivot(@candidates, group, pivot, friends, in_friends, with_pivot)
  proof leaving_pivot(@candidates, group, pivot, others, without_pivot)
  best
}

// Drops each candidate that a rival outdoes, by beating it on its own and having no other rival
// that it doesn't have too. Any set would gain by swapping the two, so the best never has it.
fn without_outdone(candidates: [Candidate], group: [Size]) -> List<Size> {
  proved require is_mutual(candidates), every at in group { at < candidates.size }
  claim every at in result { at < candidates.size }
  claim has_the_best_of(candidates, result, group)

  var kept = copy group, is_kept = BitSet.of(group)
  for loser in group {
    invariant every at: Size { is_kept.has(at) == kept.has(at) }

    // Each drop is judged among those still kept, so two can't both be dropped for each other.
    invariant has_the_best_of(candidates, kept, group)

    rivals = candidates[loser].rivals
    winner = rivals.first_where(rival => {
      is_kept.has(rival)
        and beats(candidates[rival].worth, [rival], candidates[loser].worth, [loser])
        and candidates[rival].rivals.all(at => at == loser or not is_kept.has(at) or rivals.has(at))
    }) else continue

    others = kept.filter(at => at != loser)
    proof leaving_outdone(candidates, kept, others, loser, winner)
    kept = others
    is_kept.remove(loser)
  }

  kept
}

// Returns `start`, and every open candidate that a chain of open rivals leads to from it.
fn linked_to(start: Size, candidates: [Candidate], open: [Size]) -> List<Size> {
  claim every a in result {
    every b in open {
      if are_rivals(candidates, a, b) { result.has(b) }
    }
  }

  var linked: List<Size> = [start], waiting = BitSet.of(open), visited = 0
  waiting.remove(start)
  while visited < linked.size {
    member = linked[visited]
    for done, rival in candidates[member].rivals {
      invariant every at in open { waiting.has(at) or linked.has(at) }
      invariant every seen in candidates[member].rivals[..done] { not waiting.has(seen) }

      if waiting.remove(rival) { linked.push(rival) }
    }

    visited += 1
  }

  linked
}
