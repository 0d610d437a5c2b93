// Finds the nearest dates on which a request would fit beside what's already booked.
part proofs/alternatives

import ./clashes { fits }
import ./productions { Day, Days, Premiere, Production, Run }
import ./promises { can_join, is_moved, is_rebilled, is_rebilled_run, lies_in }
import ./shifts

// `shift` is how many days later than requested the production is, or earlier if it's negative.
pub data Alternative { shift: Int, production: Production }

pub spec fn is_workable(
  found: Alternative,
  request: Production,
  booked: [Production],
  today: Day,
) -> Bool {
  is_moved(found.production, request, found.shift) and can_join(found.production, booked, today)
}

// Whether the answer works and nothing nearer does. None is only right if no dates work.
pub spec fn is_nearest(
  answer: Alternative?,
  request: Production,
  booked: [Production],
  today: Day,
) -> Bool {
  if answer is some(found) and not is_workable(found, request, booked, today) { return false }
  every other: Alternative {
    if is_workable(other, request, booked, today) {
      answer is some(found) and found.shift.abs() <= other.shift.abs()
    }
  }
}

pub spec fn is_workable_if_rebilled(
  found: Alternative,
  request: Production,
  booked: [Production],
  today: Day,
) -> Bool {
  is_rebilled(found.production, request, found.shift) and can_join(found.production, booked, today)
}

// Whether no lesser billing would allow nearer dates than the answer's, or any if it's none.
pub spec fn has_no_nearer_rebilling(
  answer: Alternative?,
  request: Production,
  booked: [Production],
  today: Day,
) -> Bool {
  every other: Alternative {
    if is_workable_if_rebilled(other, request, booked, today) {
      answer is some(found) and found.shift.abs() <= other.shift.abs()
    }
  }
}

// Moves all of the request's runs together by as few days as possible, and keeps all of its terms.
// Later dates win a tie.
pub fn nearest_dates(request: Production, booked: [Production], today: Day) -> Alternative? {
  claim is_nearest(result, request, booked, today)
  claim every other: Int {
    if works_at(other, request, booked, today) {
      result is some(found) and found.shift.abs() <= other.abs()
    }
  }

  prove every other: Alternative {
    if is_workable(other, request, booked, today) { works_at(other.shift, request, booked, today) }
  }

  shift = try shifts.nearest(request, booked, today)
  production = request.moved(shift)
  Alternative { shift, production }
}

// Returns the nearest dates with any billing that the theater can take. On those dates each run
// gets the best billing that's left, up to the one that it asked for.
pub fn nearest_with_any_billing(
  request: Production,
  booked: [Production],
  today: Day,
) -> Alternative? {
  claim if result is some(found) { is_workable_if_rebilled(found, request, booked, today) }
  claim has_no_nearer_rebilling(result, request, booked, today)

  if request.same_billing { return nearest_dates(request, booked, today) }

  unbilled = Production { ..request, runs: request.runs.map(run => Run { ..run, premiere: none }) }
  prove every other: Alternative {
    if is_workable_if_rebilled(other, request, booked, today) {
      works_at(other.shift, unbilled, booked, today)
    }
  } by {
    works_unbilled(other, unbilled, request, booked, today)
  }

  var found = try nearest_dates(unbilled, booked, today)
  spec shift = found.shift
  for stop, run in request.runs {
    invariant found.shift == shift and is_rebilled(found.production, request, shift)
    invariant can_join(found.production, booked, today)

    wanted = run.premiere else continue
    billings = wanted.and_lesser().map(premiere => billed(found.production, stop, premiere))
    best = billings.first_where(billing => fits(billing, booked, today)) else continue
    found.production = best
  }

  found
}

fn billed(production: Production, stop: Size, premiere: Premiere) -> Production {
  var runs = production.runs
  runs[stop].premiere = premiere
  Production { ..production, runs }
}
