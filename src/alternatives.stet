// Finds the nearest dates on which a request would fit beside what's already booked.
part proofs/alternatives

import ./clashes { fits }
import ./productions { Day, Premiere, Production, Run }
import ./promises {
  can_join, can_take_dates, differs_only_in_runs, is_free_on, is_moved, is_rebilled,
  is_rebilled_run, prestige,
}
import ./shifts { is_as_good, works_at }

// `shift` is how many days later than requested the production is, or earlier if it's negative.
pub data Alternative { shift: Int, production: Production }

pub spec fn is_workable(
  found: Alternative,
  request: Production,
  booked: [Production],
  today: Day,
) -> Bool {
  is_moved(found.production, request, found.shift)
    and can_take_dates(request, found.shift)
    and can_join(found.production, booked, today)
}

// Whether the answer works and nothing nearer does. None is only right if no dates work.
pub spec fn is_nearest(
  answer: Alternative?,
  request: Production,
  booked: [Production],
  today: Day,
) -> Bool {
  if answer is some(found) and not is_workable(found, request, booked, today) { return false }
  every other: Alternative {
    if is_workable(other, request, booked, today) {
      answer is some(found) and is_as_good(found.shift, other.shift)
    }
  }
}

pub spec fn is_workable_if_rebilled(
  found: Alternative,
  request: Production,
  booked: [Production],
  today: Day,
) -> Bool {
  if request.same_billing { return is_workable(found, request, booked, today) }
  is_rebilled(found.production, request, found.shift)
    and can_take_dates(request, found.shift)
    and can_join(found.production, booked, today)
}

// Whether no lesser billing would allow nearer dates than the answer's, or any if it's none.
pub spec fn has_no_nearer_rebilling(
  answer: Alternative?,
  request: Production,
  booked: [Production],
  today: Day,
) -> Bool {
  every other: Alternative {
    if is_workable_if_rebilled(other, request, booked, today) {
      answer is some(found) and found.shift.abs() <= other.shift.abs()
    }
  }
}

// Whether it works, and is better than any other that does: in its dates, or else at every stop.
pub spec fn is_best_rebilling(
  found: Alternative,
  request: Production,
  booked: [Production],
  today: Day,
) -> Bool {
  is_workable_if_rebilled(found, request, booked, today) and every other: Alternative {
    if is_workable_if_rebilled(other, request, booked, today) {
      is_as_good(found.shift, other.shift)
        and if other.shift == found.shift {
          every stop, run in found.production.runs {
            prestige(other.production.runs[stop].premiere) <= prestige(run.premiere)
          }
        }
    }
  }
}

// This goes by the runs that the theater is sent, and not by the shift that comes with them.
pub spec fn is_acceptable(terms: Alternative?, request: Production) -> Bool {
  opaque
  sent = terms?.production else return true
  sent.runs.size == request.runs.size and every stop, asked in request.runs {
    run = sent.runs[stop]
    (every day in run.opens..run.closes + 1 { is_free_on(day, asked) })
      and (not request.same_weekday or run.opens.floor_mod(7) == asked.opens.floor_mod(7))
      and (not request.same_billing or run.premiere == asked.premiere)
  }
}

// Moves all of the request's runs together by as few days as possible, and keeps all of its terms.
// Later dates win a tie.
pub fn nearest_dates(request: Production, booked: [Production], today: Day) -> Alternative? {
  claim is_nearest(result, request, booked, today)
  claim every other: Int {
    if works_at(other, request, booked, today) {
      result is some(found) and is_as_good(found.shift, other)
    }
  }

  prove every other: Alternative {
    if is_workable(other, request, booked, today) { works_at(other.shift, request, booked, today) }
  }

  shift = try shifts.nearest(request, booked, today)
  production = request.moved(shift)
  Alternative { shift, production }
}

// Returns the nearest dates with any billing that the theater can take. On those dates each run
// gets the best billing that's left, up to the one that it asked for.
pub fn nearest_with_any_billing(
  request: Production,
  booked: [Production],
  today: Day,
) -> Alternative? {
  claim if result is some(found) { is_best_rebilling(found, request, booked, today) }
  claim has_no_nearer_rebilling(result, request, booked, today)

  if request.same_billing { return nearest_dates(request, booked, today) }

  unbilled = Production { ..request, runs: request.runs.map(run => Run { ..run, premiere: none }) }
  prove every other: Alternative {
    if is_workable_if_rebilled(other, request, booked, today) {
      works_at(other.shift, unbilled, booked, today)
    }
  } by {
    works_unbilled(other, unbilled, request, booked, today)
  }

  var found = try nearest_dates(unbilled, booked, today)
  spec shift = found.shift
  for stop, run in request.runs {
    invariant found.shift == shift and is_rebilled(found.production, request, shift)
    invariant can_join(found.production, booked, today)
    invariant every other: Alternative {
      if other.shift == shift and is_workable_if_rebilled(other, request, booked, today) {
        every done in 0..stop {
          prestige(other.production.runs[done].premiere)
            <= prestige(found.production.runs[done].premiere)
        }
      }
    }

    wanted = run.premiere else continue
    found.production = best_billed(found.production, stop, wanted, booked, today)
  }

  found
}

// Gives one stop the best premiere that fits, up to the one that it wanted, if any does.
fn best_billed(
  production: Production,
  stop: Size,
  wanted: Premiere,
  booked: [Production],
  today: Day,
) -> Production {
  proved require stop < production.runs.size and can_join(production, booked, today)
  claim can_join(result, booked, today) and differs_only_in_runs(result, production)
  claim every at, run in production.runs {
    result.runs[at] == run
      or (at == stop and is_rebilled_run(result.runs[at], Run { ..run, premiere: wanted }, 0))
  }

  // How the other stops are billed makes no difference to this one.
  claim every other: Production {
    if can_join(other, booked, today)
        and differs_only_in_runs(other, production)
        and is_rebilled_run(
          other.runs[stop],
          Run { ..production.runs[stop], premiere: wanted },
          0,
        ) {
      prestige(other.runs[stop].premiere) <= prestige(result.runs[stop].premiere)
    }
  }

  for premiere in wanted.and_lesser() {
    billing = billed(production, stop, premiere)
    if fits(billing, booked, today) { return billing }
  }

  production
}

fn billed(production: Production, stop: Size, premiere: Premiere) -> Production {
  var runs = copy production.runs
  runs[stop].premiere = premiere
  Production { ..production, runs }
}
