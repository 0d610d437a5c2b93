// Gives the requests that didn't get their dates counteroffers that can all be signed together.
part proofs/counteroffers

import ./alternatives { Alternative }
import ./clashes { are_compatible }
import ./productions { Day, Production }
import ./promises { can_coexist, can_join }
import ./rights { Right }

// A request that's neither offered nor held.
pub data Turn {
  request: Production,
  waits_for: List<Right>,
  first_choice: Alternative?,  // What it would get if its turn were first.
}

pub data Counteroffer {
  request: Production,
  terms: Alternative?,              // This is none if no dates are left.
  waits_for: List<Right>,           // It mustn't be sent while there are any.
  makes_way_for: List<Production>,  // The earlier counteroffers that clash with its first choice.
}

pub fn Counteroffer.can_be_sent(self) -> Bool { @terms is not none and @waits_for.is_empty() }

pub fn Counteroffer.has_lesser_billing(self) -> Bool {
  terms = @terms else return false
  terms.production.runs.map(run => run.premiere) != @request.runs.map(run => run.premiere)
}

// The productions that these counteroffers would license.
pub spec fn proposed(made: [Counteroffer]) -> [Production] {
  made.flat_map(one => if one.terms is some(terms) { [terms.production] } else { [] })
}

// Whether the terms are the nearest with the requested billing, or else the best with a lesser one.
// None is only right if nothing that the theater can take would work.
pub spec fn is_best_left(
  terms: Alternative?,
  request: Production,
  taken: [Production],
  today: Day,
) -> Bool {
  opaque
  can_keep_billing = any other: Alternative {
    alternatives.is_workable(other, request, taken, today)
  }

  if can_keep_billing { return alternatives.is_nearest(terms, request, taken, today) }
  found = terms else return alternatives.has_no_nearer_rebilling(none, request, taken, today)
  alternatives.is_best_rebilling(found, request, taken, today)
}

pub spec fn are_best_in_turn(made: [Counteroffer], booked: [Production], today: Day) -> Bool {
  opaque
  every at, one in made {
    is_best_left(one.terms, one.request, booked + proposed(made[..at]), today)
  }
}

pub spec fn only_make_way_for_earlier(made: [Counteroffer]) -> Bool {
  opaque
  every at, one in made {
    one.makes_way_for.all(rival => proposed(made[..at]).has(rival))
  }
}

// Each turn gets the best that's left by what's booked and by the turns before it.
pub fn take_turns(turns: [Turn], booked: [Production], today: Day) -> List<Counteroffer> {
  claim are_best_in_turn(result, booked, today)
  claim only_make_way_for_earlier(result)
  claim result.size == turns.size
  claim every at, turn in turns {
    result[at].request == turn.request and result[at].waits_for == turn.waits_for
  }

  var made = List<Counteroffer>(), taken = copy booked
  for done, turn in turns {
    invariant made.size == done and taken == booked + proposed(made)

    terms = best_terms(turn.request, taken, today)
    makes_way_for = taken[booked.size..].filter(
      earlier => turn.first_choice is some(wanted)
        and not are_compatible(wanted.production, earlier)
    )
    if terms is some(found) { taken.push(found.production) }
    made.push(Counteroffer {
      request: turn.request,
      terms,
      waits_for: turn.waits_for,
      makes_way_for,
    })
  }

  made
}

// The requested billing is worth any wait.
fn best_terms(request: Production, taken: [Production], today: Day) -> Alternative? {
  claim is_best_left(result, request, taken, today)

  alternatives.nearest_dates(request, taken, today)
    else alternatives.nearest_with_any_billing(request, taken, today)
}
