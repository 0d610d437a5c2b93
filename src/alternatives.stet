// Finds the nearest dates on which a request would fit beside what's already booked.
part proofs/alternatives

import ./availability { Calendar }
import ./clashes { fits }
import ./productions { Day, Days, Premiere, Production, Run }
import ./promises { can_join, is_moved, is_rebilled, is_rebilled_run, lies_in }

// `shift` is how many days later than requested the production is, or earlier if it's negative.
pub data Alternative { shift: Int, production: Production }

pub spec fn is_workable(
  found: Alternative,
  request: Production,
  booked: [Production],
  today: Day,
) -> Bool {
  is_moved(found.production, request, found.shift) and can_join(found.production, booked, today)
}

// Whether the answer works and nothing nearer does. None is only right if no dates work.
pub spec fn is_nearest(
  answer: Alternative?,
  request: Production,
  booked: [Production],
  today: Day,
) -> Bool {
  if answer is some(found) and not is_workable(found, request, booked, today) { return false }
  every other: Alternative {
    if is_workable(other, request, booked, today) {
      answer is some(found) and found.shift.abs() <= other.shift.abs()
    }
  }
}

pub spec fn is_workable_if_rebilled(
  found: Alternative,
  request: Production,
  booked: [Production],
  today: Day,
) -> Bool {
  is_rebilled(found.production, request, found.shift) and can_join(found.production, booked, today)
}

// Whether no lesser billing would allow nearer dates than the answer's, or any if it's none.
pub spec fn has_no_nearer_rebilling(
  answer: Alternative?,
  request: Production,
  booked: [Production],
  today: Day,
) -> Bool {
  every other: Alternative {
    if is_workable_if_rebilled(other, request, booked, today) {
      answer is some(found) and found.shift.abs() <= other.shift.abs()
    }
  }
}

// Moves all of the request's runs together by as few days as possible, and keeps all of its terms.
// Later dates win a tie, since they leave more time to prepare.
pub fn nearest_dates(request: Production, booked: [Production], today: Day) -> Alternative? {
  claim is_nearest(result, request, booked, today)
  claim every other: Int {
    if works_at(other, request, booked, today) {
      result is some(found) and found.shift.abs() <= other.abs()
    }
  }

  // If a request has to move at all, the nearest dates put one of its runs as close as it can get
  // to today, a booked run or a busy day. So only those shifts need trying, however far off.
  calendars = request.runs.map(run => Calendar(run))
  shifts =
    shifts_beside_bookings(request, booked, today) + shifts_beside_busy_days(request, calendars)
  moves = shifts.map(shift => if request.same_weekday { out_to_whole_weeks(shift) } else { shift })
  nearest_first = Set.of(moves).keys().sorted_by(shift => (shift.abs(), -shift))
  prove every other: Int {
    if works_at(other, request, booked, today) {
      any edge in nearest_first {
        edge.abs() <= other.abs() and works_at(edge, request, booked, today)
      }
    }
  } by {
    slides_to_edge(other, request, booked, today, shifts)
  }

  prove every other: Alternative {
    if is_workable(other, request, booked, today) { works_at(other.shift, request, booked, today) }
  }

  shift = try nearest_first.first_where(
    shift => is_free_when_moved(request, shift, calendars)
      and fits_when_moved(request, shift, booked, today)
  )
  production = request.moved(shift)
  Alternative { shift, production }
}

// Returns the nearest dates with any billing that the theater can take. On those dates each run
// gets the best billing that's left, up to the one that it asked for.
pub fn nearest_with_any_billing(
  request: Production,
  booked: [Production],
  today: Day,
) -> Alternative? {
  claim if result is some(found) { is_workable_if_rebilled(found, request, booked, today) }
  claim has_no_nearer_rebilling(result, request, booked, today)

  if request.same_billing { return nearest_dates(request, booked, today) }

  unbilled = Production { ..request, runs: request.runs.map(run => Run { ..run, premiere: none }) }
  prove every other: Alternative {
    if is_workable_if_rebilled(other, request, booked, today) {
      works_at(other.shift, unbilled, booked, today)
    }
  } by {
    works_unbilled(other, unbilled, request, booked, today)
  }

  var found = try nearest_dates(unbilled, booked, today)
  spec shift = found.shift
  for stop, run in request.runs {
    invariant found.shift == shift and is_rebilled(found.production, request, shift)
    invariant can_join(found.production, booked, today)

    wanted = run.premiere else continue
    billings = wanted.and_lesser().map(premiere => billed(found.production, stop, premiere))
    best = billings.first_where(billing => fits(billing, booked, today)) else continue
    found.production = best
  }

  found
}

fn billed(production: Production, stop: Size, premiere: Premiere) -> Production {
  var runs = production.runs
  runs[stop].premiere = premiere
  Production { ..production, runs }
}

fn is_free_when_moved(request: Production, shift: Int, calendars: [Calendar]) -> Bool {
  every stop in 0..request.runs.size {
    calendars[stop].is_free(request.runs[stop].opens + shift, request.runs[stop].closes + shift)
  }
}

fn fits_when_moved(request: Production, shift: Int, booked: [Production], today: Day) -> Bool {
  claim result == works_at(shift, request, booked, today)

  if not request.can_move(shift) { return false }
  moved = request.moved(shift)
  fits(moved, booked, today)
}

// The shifts that leave the request where it is, or put a run against today or a booked run.
fn shifts_beside_bookings(request: Production, booked: [Production], today: Day) -> List<Int> {
  claim has_every_edge(result, request, booked, today)

  var shifts: List<Int> = [0]
  for ours in request.runs {
    shifts.push(today - ours.opens)
    for rival in booked {
      for theirs in rival.runs { shifts.extend(shifts_just_clear_of(ours, theirs)) }
    }
  }

  shifts
}

fn shifts_beside_busy_days(request: Production, calendars: [Calendar]) -> List<Int> {
  var shifts = List<Int>()
  for stop, run in request.runs {
    for busy in calendars[stop].busy {
      shifts.extend([busy.first - run.closes - 1, busy.last - run.opens + 1])
    }
  }

  shifts
}

fn shifts_just_clear_of(ours: Run, theirs: Run) -> [Int; 8] {
  same_opening = theirs.opens - ours.opens
  just_before = theirs.opens - ours.closes - 1
  just_after = theirs.closes - ours.opens + 1
  [
    same_opening - 1,
    same_opening + 1,
    just_before,
    just_before - days_before(theirs),
    just_before - days_after(ours),
    just_after,
    just_after + days_after(theirs),
    just_after + days_before(ours),
  ]
}

// Rounds away from 0, so that a shift that has just cleared something stays clear of it.
fn out_to_whole_weeks(shift: Int) -> Int {
  7 * if shift > 0 { shift.ceil_div(7) } else { shift.floor_div(7) }
}

fn days_before(run: Run) -> Days { run.exclusivity?.days_before else 0 }
fn days_after(run: Run) -> Days { run.exclusivity?.days_after else 0 }
