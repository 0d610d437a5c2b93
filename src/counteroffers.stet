// Gives the requests that didn't get their dates counteroffers that can all be signed together.
part proofs/counteroffers

import ./alternatives { Alternative }
import ./clashes { are_compatible }
import ./productions { Day, Production }
import ./promises { can_coexist, can_join }
import ./refusals { Booking, Refusal }
import ./rights { Right }
import ./verdicts { Decision, has_its_dates }

pub data Counteroffer {
  request: Production,
  terms: Alternative?,              // This is none if no dates are left.
  waits_for: List<Right>,           // It mustn't be sent while there are any.
  makes_way_for: List<Production>,  // The earlier counteroffers that clash with its first choice.
}

pub fn Counteroffer.can_be_sent(self) -> Bool { @terms is not none and @waits_for.is_empty() }

pub fn Counteroffer.has_lesser_billing(self) -> Bool {
  terms = @terms else return false
  terms.production.runs.map(run => run.premiere) != @request.runs.map(run => run.premiere)
}

// The productions that these counteroffers would license.
pub spec fn proposed(made: [Counteroffer]) -> [Production] {
  made.flat_map(one => if one.terms is some(terms) { [terms.production] } else { [] })
}

// Whether the terms are the nearest with the requested billing, or else the best with a lesser one.
// None is only right if nothing that the theater can take would work.
pub spec fn is_best_left(
  terms: Alternative?,
  request: Production,
  taken: [Production],
  today: Day,
) -> Bool {
  opaque
  can_keep_billing = any other: Alternative {
    alternatives.is_workable(other, request, taken, today)
  }

  if can_keep_billing { return alternatives.is_nearest(terms, request, taken, today) }
  found = terms else return alternatives.has_no_nearer_rebilling(none, request, taken, today)
  alternatives.is_best_rebilling(found, request, taken, today)
}

pub spec fn are_best_in_turn(made: [Counteroffer], booked: [Production], today: Day) -> Bool {
  opaque
  every at, one in made {
    is_best_left(one.terms, one.request, booked + proposed(made[..at]), today)
  }
}

pub spec fn only_make_way_for_earlier(made: [Counteroffer]) -> Bool {
  opaque
  every at, one in made {
    one.makes_way_for.all(rival => proposed(made[..at]).has(rival))
  }
}

// Marked requests come before all others, and within each group the larger guarantee does.
pub spec fn may_go_before(a: Production, b: Production) -> Bool {
  if a.our_choice == b.our_choice { a.guarantee >= b.guarantee } else { a.our_choice }
}

// Whether each request without its dates has one turn, in the right order.
pub spec fn gives_each_a_turn(made: [Counteroffer], decisions: [Decision]) -> Bool {
  opaque
  refused = decisions.filter(decision => not has_its_dates(decision))
  is_permutation(made.map(one => one.request), refused.map(decision => decision.request))
    and every at, one in made {
      every earlier in 0..at { may_go_before(made[earlier].request, one.request) }
    }
}

// Whether this is the decision's request, and these are just the rights that it's pending for.
pub spec fn is_turn_of(request: Production, waits_for: [Right], decision: Decision) -> Bool {
  request == decision.request and match decision.verdict {
    :pending(blocking, _) => waits_for == blocking
    :offered | :turned_down(_) => waits_for.is_empty()
  }
}

pub spec fn wait_as_decided(made: [Counteroffer], decisions: [Decision]) -> Bool {
  opaque
  every one in made {
    decisions.any(decision => is_turn_of(one.request, one.waits_for, decision))
  }
}

// `booked` is all that's going ahead, which is what the decisions' refusals were worked out
// against.
pub fn make(decisions: [Decision], booked: [Production], today: Day) -> List<Counteroffer> {
  claim are_best_in_turn(result, booked, today)
  claim only_make_way_for_earlier(result)
  claim gives_each_a_turn(result, decisions)
  claim wait_as_decided(result, decisions)

  turns = turns_in_order(decisions)
  made = take_turns(turns, booked, today)
  prove made.map(one => one.request) == turns.map(turn => turn.request)
  made
}

// A request that's neither offered nor held.
data Turn {
  request: Production,
  waits_for: List<Right>,
  first_choice: Alternative?,  // What it would get if its turn were first.
}

// Our choices go first, and then the rest. In each group the largest guarantee goes first, and
// equals stay in the order that they're listed.
fn turns_in_order(decisions: [Decision]) -> List<Turn> {
  claim is_permutation(
    result.map(turn => turn.request),
    decisions.filter(decision => not has_its_dates(decision)).map(decision => decision.request),
  )
  claim every turn in result {
    decisions.any(decision => is_turn_of(turn.request, turn.waits_for, decision))
  }

  claim every at, turn in result {
    every earlier in 0..at { may_go_before(result[earlier].request, turn.request) }
  }

  turns = decisions.filter_map(decision => turn_for(decision))
  prove turns.map(turn => turn.request)
    == decisions.filter(decision => not has_its_dates(decision)).map(decision => decision.request)
  turns.sorted_by(turn => (not turn.request.our_choice, -turn.request.guarantee.units))
}

fn turn_for(decision: Decision) -> Turn? {
  claim (result is none) == has_its_dates(decision)
  claim if result is some(turn) { is_turn_of(turn.request, turn.waits_for, decision) }

  :turned_down(refusal) | :pending(_, some(refusal)) = decision.verdict else return none
  waits_for: List<Right> = if decision.verdict is :pending(blocking, _) { blocking } else { [] }
  Turn { request: decision.request, waits_for, first_choice: best_suggested(refusal) }
}

// Each turn gets the best that's left by what's booked and by the turns before it.
fn take_turns(turns: [Turn], booked: [Production], today: Day) -> List<Counteroffer> {
  claim are_best_in_turn(result, booked, today)
  claim only_make_way_for_earlier(result)
  claim result.size == turns.size
  claim every at, turn in turns {
    result[at].request == turn.request and result[at].waits_for == turn.waits_for
  }

  var made = List<Counteroffer>(), taken = copy booked
  for done, turn in turns {
    invariant made.size == done and taken == booked + proposed(made)

    terms = best_terms(turn.request, taken, today)
    makes_way_for = taken[booked.size..].filter(
      earlier => turn.first_choice is some(wanted)
        and not are_compatible(wanted.production, earlier)
    )
    if terms is some(found) { taken.push(found.production) }
    made.push(Counteroffer {
      request: turn.request,
      terms,
      waits_for: turn.waits_for,
      makes_way_for,
    })
  }

  made
}

// The requested billing is worth any wait.
fn best_terms(request: Production, taken: [Production], today: Day) -> Alternative? {
  claim is_best_left(result, request, taken, today)

  alternatives.nearest_dates(request, taken, today)
    else alternatives.nearest_with_any_billing(request, taken, today)
}

// This is `best_terms` before any turn is taken, read from the refusal to save searching again. A
// refusal only drops its lesser billing if `nearest` has dates, and then those win here anyway.
// `suggestions_hold_the_best_terms` proves that the two agree.
fn best_suggested(refusal: Refusal) -> Alternative? {
  refusal.nearest else refusal.with_lesser_billing
}
