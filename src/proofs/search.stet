// Why each step of the search keeps the best answer.
part of search

spec fn solves(candidates: [Candidate], open: [Size], choice: Choice) -> Bool {
  is_best(candidates, open, choice.members)
    and choice.worth == worth_among(candidates, open, choice.members)
    and choice.members.size == count_among(candidates, open, choice.members)
}

spec fn is_union(whole: Choice, a: Choice, b: Choice) -> Bool {
  whole.worth == a.worth + b.worth
    and whole.members.size == a.members.size + b.members.size
    and is_split(whole.members, a.members, b.members)
}

spec fn is_split(whole: [Size], a: [Size], b: [Size]) -> Bool {
  whole.all(at => a.has(at) or b.has(at))
    and a.all(at => whole.has(at))
    and b.all(at => whole.has(at))
}

// The best of two groups that have no rivals in each other add up to the best of both.
proof fn separate_groups(
  candidates: [Candidate],
  open: [Size],
  group: [Size],
  rest: [Size],
  in_group: Choice,
  in_rest: Choice,
  best: Choice,
) {
  require is_mutual(candidates), is_split(open, group, rest)
  require every a in group {
    every b in rest { a != b and not are_rivals(candidates, a, b) }
  }

  require solves(candidates, group, in_group), solves(candidates, rest, in_rest)
  require is_union(best, in_group, in_rest)
  claim solves(candidates, open, best)

  prove has_no_rivals(candidates, best.members)
  prove worth_among(candidates, open, best.members)
    == worth_among(candidates, group, in_group.members)
      + worth_among(candidates, rest, in_rest.members)
  prove every other: List<Size> {
    worth_among(candidates, open, other)
      == worth_among(candidates, group, other) + worth_among(candidates, rest, other)
  }

  prove count_among(candidates, open, best.members)
    == count_among(candidates, group, in_group.members)
      + count_among(candidates, rest, in_rest.members)
  prove every other: List<Size> {
    count_among(candidates, open, other)
      == count_among(candidates, group, other) + count_among(candidates, rest, other)
  }
}

// No set that has the pivot beats the pivot together with the best of its friends.
proof fn taking_pivot(
  candidates: [Candidate],
  group: [Size],
  pivot: Size,
  friends: [Size],
  in_friends: Choice,
  best: Choice,
) {
  require is_mutual(candidates), group.has(pivot), pivot < candidates.size
  require every at in friends {
    group.has(at) and at != pivot and not are_rivals(candidates, pivot, at)
  }

  require every at in group {
    friends.has(at) or at == pivot or are_rivals(candidates, pivot, at)
  }

  require solves(candidates, friends, in_friends)
  require best.worth == candidates[pivot].worth + in_friends.worth,
    best.members.size == 1 + in_friends.members.size,
    is_split(best.members, [pivot], in_friends.members)
  claim best.members.all(at => group.has(at)) and has_no_rivals(candidates, best.members)
  claim best.worth == worth_among(candidates, group, best.members)
      and best.members.size == count_among(candidates, group, best.members) by {
    adds_pivot(candidates, pivot, group, best.members, friends, in_friends.members)
  }

  claim every other: List<Size> {
    if has_no_rivals(candidates, other) and other.has(pivot) {
      is_at_most(candidates, group, other, best.worth, best.members.size)
    }
  } by {
    adds_pivot(candidates, pivot, group, other, friends, other)
  }
}

proof fn adds_pivot(
  candidates: [Candidate],
  pivot: Size,
  group: [Size],
  members: [Size],
  friends: [Size],
  in_friends: [Size],
) {
  require pivot < candidates.size, group.has(pivot), members.has(pivot), not friends.has(pivot)
  require every at in 0..candidates.size {
    at == pivot or presence(group, members, at) == presence(friends, in_friends, at)
  }

  claim worth_among(candidates, group, members)
    == candidates[pivot].worth + worth_among(candidates, friends, in_friends)
  claim count_among(candidates, group, members) == 1 + count_among(candidates, friends, in_friends)

  sum_differs_at(
    range_list(0, candidates.size),
    pivot,
    at => presence(group, members, at),
    at => presence(friends, in_friends, at),
  )
}

// No set that lacks the pivot beats the best of the others.
proof fn leaving_pivot(
  candidates: [Candidate],
  group: [Size],
  pivot: Size,
  others: [Size],
  best: Choice,
) {
  require is_split(group, [pivot], others), solves(candidates, others, best)
  claim best.worth == worth_among(candidates, group, best.members)
  claim best.members.size == count_among(candidates, group, best.members)
  claim every other: List<Size> {
    if has_no_rivals(candidates, other) and not other.has(pivot) {
      is_at_most(candidates, group, other, best.worth, best.members.size)
    }
  } by {
    prove worth_among(candidates, group, other) == worth_among(candidates, others, other)
    prove count_among(candidates, group, other) == count_among(candidates, others, other)
  }
}

// Whether whatever is best among those kept is best among the whole.
spec fn has_the_best_of(candidates: [Candidate], kept: [Size], whole: [Size]) -> Bool {
  every choice: Choice {
    if solves(candidates, kept, choice) { solves(candidates, whole, choice) }
  }
}

// A set that has the loser is no better than the same set with the winner in its place.
proof fn leaving_outdone(
  candidates: [Candidate],
  group: List<Size>,
  others: List<Size>,
  loser: Size,
  winner: Size,
) {
  require is_mutual(candidates), loser < candidates.size, are_rivals(candidates, loser, winner)
  require every at: Size { others.has(at) == (group.has(at) and at != loser) }
  require others.has(winner), candidates[winner].worth >= candidates[loser].worth
  require every at in others {
    if are_rivals(candidates, winner, at) { are_rivals(candidates, loser, at) }
  }

  claim every best: Choice {
    if solves(candidates, others, best) { solves(candidates, group, best) }
  } by {
    if group.has(loser) {
      // The sets without the loser have been weighed, which leaves those that have it.
      leaving_pivot(candidates, group, loser, others, best)
      prove every other: List<Size> {
        if has_no_rivals(candidates, other) and other.has(loser) {
          is_at_most(candidates, group, other, best.worth, best.members.size)
        }
      } by {
        swapped = others.filter(at => at == winner or other.has(at))
        prove has_no_rivals(candidates, swapped)
        rest = others.filter(at => at != winner)
        adds_pivot(candidates, loser, group, other, rest, other)
        adds_pivot(candidates, winner, others, swapped, rest, other)
      }
    }
  }
}

// If a candidate had no rival in the best set, adding it would make a larger set that's worth no
// less.
proof fn loses_to_a_rival(candidates: [Candidate], open: List<Size>, best: [Size], loser: Size) {
  require is_mutual(candidates), is_best(candidates, open, best)
  require loser < candidates.size, open.has(loser), not best.has(loser)
  claim best.any(member => are_rivals(candidates, loser, member))

  larger = open.filter(at => at == loser or best.has(at))
  adds_pivot(candidates, loser, open, larger, best, best)
  prove worth_among(candidates, best, best) == worth_among(candidates, open, best)
  prove count_among(candidates, best, best) == count_among(candidates, open, best)
  prove not has_no_rivals(candidates, larger)
}
