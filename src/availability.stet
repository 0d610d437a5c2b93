// When a run's stage is free.
import ./productions { Day, Period, Run }

const first_day: Day = -719_528  // 0000-01-01
const last_day: Day = 2_932_896  // 9999-12-31

// The periods when a run's stage isn't free, in order. Nothing here goes day by day, so a period
// of a thousand years costs no more than a weekend.
pub type Calendar { pub readonly busy: List<Period> }

pub fn Calendar.new(run: Run) -> Calendar {
  listed = run.free else return Calendar { busy: [] }
  free =
    (listed + [Period { first: run.opens, last: run.closes }]).sorted_by(period => period.first)

  // `next` is the first day after all of the periods so far.
  var busy = List<Period>(), next: Int = first_day
  for period in free {
    if next < period.first { busy.push(Period { first: next, last: period.first - 1 }) }
    next = max(next, period.last + 1)
  }

  if next <= last_day { busy.push(Period { first: next, last: last_day }) }
  Calendar { busy }
}

// Whether the stage is free on both of these days, and on all between them.
pub fn Calendar.is_free(self, opens: Int, closes: Int) -> Bool {
  ended = @busy.partition_point(period => period.last < opens)
  ended == @busy.size or closes < @busy[ended].first
}
