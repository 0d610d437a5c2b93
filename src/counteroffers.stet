// Gives the requests that didn't get their dates counteroffers that can all be signed together.
import ./alternatives { Alternative }
import ./clashes { are_compatible }
import ./productions { Day, Production }
import ./rights { Right }

// A request that's neither offered nor held.
pub data Turn {
  request: Production,
  waits_for: List<Right>,
  first_choice: Alternative?,  // What it would get if its turn were first.
}

pub data Counteroffer {
  request: Production,
  terms: Alternative?,              // This is none if no dates are left.
  waits_for: List<Right>,           // It mustn't be sent while there are any.
  makes_way_for: List<Production>,  // The earlier counteroffers that clash with its first choice.
}

pub fn Counteroffer.can_be_sent(self) -> Bool { @terms is not none and @waits_for.is_empty() }

pub fn Counteroffer.has_lesser_billing(self) -> Bool {
  terms = @terms else return false
  terms.production.runs.map(run => run.premiere) != @request.runs.map(run => run.premiere)
}

// Each turn gets the best that's left by what's booked and by the turns before it.
pub fn take_turns(turns: [Turn], booked: [Production], today: Day) -> List<Counteroffer> {
  var made = List<Counteroffer>(), taken = copy booked
  for turn in turns {
    terms = best_terms(turn.request, taken, today)
    makes_way_for = taken[booked.size..].filter(
      earlier => turn.first_choice is some(wanted)
        and not are_compatible(wanted.production, earlier)
    )
    if terms is some(found) { taken.push(found.production) }
    made.push(Counteroffer {
      request: turn.request,
      terms,
      waits_for: turn.waits_for,
      makes_way_for,
    })
  }

  made
}

// The requested billing is worth any wait.
fn best_terms(request: Production, taken: [Production], today: Day) -> Alternative? {
  alternatives.nearest_dates(request, taken, today)
    else alternatives.nearest_with_any_billing(request, taken, today)
}
