// When a run's stage is free.
import ./productions { Day, Period, Run, first_day, last_day }
import ./promises { is_free_on }

pub spec fn is_during(day: Int, periods: [Period]) -> Bool {
  periods.any(period => period.first <= day <= period.last)
}

// The periods that a run can't be moved into. Nothing here goes day by day, so a free period of a
// thousand years costs no more than a weekend.
pub fn busy_periods(run: Run) -> List<Period> {
  claim every day: Day { is_during(day, result) != is_free_on(day, run) }

  listed = run.free else return []
  asked = Period { first: run.opens, last: run.closes }
  gaps_around(listed + [asked])
}

// The rest of the calendar, in order.
fn gaps_around(periods: [Period]) -> List<Period> {
  claim every day: Day { is_during(day, result) != is_during(day, periods) }

  in_order = periods.sorted_by(period => period.first)

  // `next` is the first day after all of the periods so far.
  var gaps = List<Period>(), next: Int = first_day
  for done, period in in_order {
    invariant gaps.all(gap => gap.last < next) and in_order[..done].all(seen => seen.last < next)
    invariant every day: Day {
      if day < next { is_during(day, gaps) != is_during(day, in_order) }
    }

    if next < period.first { gaps.push(Period { first: next, last: period.first - 1 }) }
    next = max(next, period.last + 1)
  }

  if next <= last_day { gaps.push(Period { first: next, last: last_day }) }
  gaps
}
