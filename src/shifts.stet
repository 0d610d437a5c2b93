// Finds how far a request has to move. Each thing in its way rules out a span of shifts, so the
// answer is the nearest shift that's in none of them, however far apart the dates are.
import ./availability { busy_periods }
import ./productions { Day, Production, Run, last_day }

// A longer move would take any run off the calendar.
const longest = 3_652_424

// The shifts from `first` through `last`.
type Span { first: Int, last: Int }

// Later dates win a tie, since they leave more time to prepare.
pub fn nearest(request: Production, booked: [Production], today: Day) -> Int? {
  spans = ruled_out(request, booked, today)
  mirrored = spans.map(span => Span { first: -span.last, last: -span.first })
  days_later = first_outside(spans, request.same_weekday)
  days_earlier = first_outside(mirrored, request.same_weekday)
  if min(days_later, days_earlier) > longest { return none }
  if days_later <= days_earlier { days_later } else { -days_earlier }
}

// Returns the first shift from 0 on that's in none of the spans.
fn first_outside(spans: [Span], by_whole_weeks: Bool) -> Int {
  in_order = spans.sorted_by(span => span.first)
  var shift = 0
  for span in in_order {
    if span.first <= shift <= span.last {
      shift = if by_whole_weeks { (span.last + 1).round_up(7) } else { span.last + 1 }
    }
  }

  shift
}

fn ruled_out(request: Production, booked: [Production], today: Day) -> List<Span> {
  request.runs.flat_map(run => unavailable(run, today))
    + booked.flat_map(rival => incompatible(request, rival))
}

// The shifts that would put the run in the past, off the calendar or on a busy stage.
fn unavailable(run: Run, today: Day) -> List<Span> {
  var spans = busy_periods(run).map(busy => playing_during(run, busy.first, busy.last))
  spans.push(Span { first: -longest, last: today - run.opens - 1 })
  spans.push(Span { first: last_day - run.closes + 1, last: longest })
  spans
}

fn incompatible(request: Production, rival: Production) -> List<Span> {
  is_same_theater = request.theater.is_same_as(rival.theater)
  request.runs.flat_map(
    ours => rival.runs.flat_map(theirs => clashing(ours, theirs, is_same_theater))
  )
}

// There's a span for each Reason that could apply to the two runs.
fn clashing(ours: Run, theirs: Run, is_same_theater: Bool) -> List<Span> {
  var spans = List<Span>()
  same_opening = theirs.opens - ours.opens
  if ours.is_premiere_for(theirs.place) { spans.push(Span { first: same_opening, last: longest }) }
  if theirs.is_premiere_for(ours.place) { spans.push(Span { first: -longest, last: same_opening }) }
  if is_same_theater {
    if ours.place == theirs.place {
      spans.push(playing_during(ours, theirs.opens, theirs.closes))
    }

    return spans
  }

  if theirs.exclusivity is some(terms) and terms.area.has(ours.place) {
    spans.push(
      playing_during(ours, theirs.opens - terms.days_before, theirs.closes + terms.days_after)
    )
  }

  // Our days after keep us that far ahead of their run, and our days before that far behind it.
  if ours.exclusivity is some(terms) and terms.area.has(theirs.place) {
    spans.push(
      playing_during(ours, theirs.opens - terms.days_after, theirs.closes + terms.days_before)
    )
  }

  spans
}

// The shifts that would have the run play on any of these days.
fn playing_during(run: Run, first: Int, last: Int) -> Span {
  Span { first: first - run.closes, last: last - run.opens }
}
