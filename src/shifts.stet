// Finds how far a request has to move. Each thing in its way rules out a span of shifts, so the
// answer is the nearest shift that's in none of them, however far apart the dates are.
import ./availability { busy_periods }
import ./productions { Day, Production, Run, calendar_span, last_day }
import ./promises { can_take_dates, is_free_when_moved, lies_in }

// A longer move would take any run off the calendar.
type Shift = Int where -calendar_span <= it <= calendar_span

// The shifts from `first` through `last`.
type Span { first: Int, last: Int }

spec fn is_in(shift: Int, spans: [Span]) -> Bool {
  spans.any(span => span.first <= shift <= span.last)
}

// These restate the clashes in terms of a shift, so that they needn't build the moved run.
spec fn clashes_at(shift: Int, ours: Run, theirs: Run, is_same_theater: Bool) -> Bool {
  opens = ours.opens + shift
  closes = ours.closes + shift
  if ours.is_premiere_for(theirs.place) and theirs.opens <= opens { return true }
  if theirs.is_premiere_for(ours.place) and opens <= theirs.opens { return true }
  if is_same_theater {
    return ours.place == theirs.place and opens <= theirs.closes and theirs.opens <= closes
  }

  if theirs.exclusivity is some(terms)
      and lies_in(ours.place, terms.area)
      and closes >= theirs.opens - terms.days_before
      and opens <= theirs.closes + terms.days_after {
    return true
  }

  ours.exclusivity is some(terms)
    and lies_in(theirs.place, terms.area)
    and theirs.closes >= opens - terms.days_before
    and theirs.opens <= closes + terms.days_after
}

spec fn is_clear_at(shift: Int, request: Production, rival: Production) -> Bool {
  every ours in request.runs {
    every theirs in rival.runs {
      not clashes_at(shift, ours, theirs, request.theater.key == rival.theater.key)
    }
  }
}

pub spec fn works_at(shift: Int, request: Production, booked: [Production], today: Day) -> Bool {
  request.runs.all(run => today <= run.opens + shift and run.closes + shift <= last_day)
    and can_take_dates(request, shift)
    and booked.all(rival => is_clear_at(shift, request, rival))
}

// Later dates win a tie, since they leave more time to prepare.
pub spec fn is_as_good(shift: Int, other: Int) -> Bool {
  shift.abs() < other.abs() or (shift.abs() == other.abs() and shift >= other)
}

pub fn nearest(request: Production, booked: [Production], today: Day) -> Int? {
  claim if result is some(shift) { works_at(shift, request, booked, today) }
  claim every other: Int {
    if works_at(other, request, booked, today) {
      result is some(shift) and is_as_good(shift, other)
    }
  }

  spans = ruled_out(request, booked, today)
  mirrored = spans.map(span => Span { first: -span.last, last: -span.first })
  days_later = first_outside(spans, request.same_weekday)
  days_earlier = first_outside(mirrored, request.same_weekday)
  prove every shift: Shift { is_in(shift, spans) == is_in(-shift, mirrored) }
  if min(days_later, days_earlier) > calendar_span { return none }
  if days_later <= days_earlier { days_later } else { -days_earlier }
}

// Returns the first shift from 0 on that's in none of the spans.
fn first_outside(spans: [Span], by_whole_weeks: Bool) -> Int {
  claim result >= 0 and (result % 7 == 0 or not by_whole_weeks) and not is_in(result, spans)
  claim every other in 0..result {
    if other % 7 == 0 or not by_whole_weeks { is_in(other, spans) }
  }

  in_order = spans.sorted_by(span => span.first)
  var shift = 0
  for done, span in in_order {
    invariant not is_in(shift, in_order[..done])

    // Nothing that would have done has been skipped.
    invariant every other in 0..shift {
      if other % 7 == 0 or not by_whole_weeks { is_in(other, in_order) }
    }

    if span.first <= shift <= span.last {
      shift = if by_whole_weeks { (span.last + 1).round_up(7) } else { span.last + 1 }
    }
  }

  shift
}

fn ruled_out(request: Production, booked: [Production], today: Day) -> List<Span> {
  claim every shift: Shift {
    if shift % 7 == 0 or not request.same_weekday {
      is_in(shift, result) != works_at(shift, request, booked, today)
    }
  }

  request.runs.flat_map(run => unavailable(run, today))
    + booked.flat_map(rival => incompatible(request, rival))
}

// The shifts that would put the run in the past, off the calendar or on a busy stage.
fn unavailable(run: Run, today: Day) -> List<Span> {
  claim every shift: Shift {
    is_in(shift, result)
      != (today <= run.opens + shift
        and run.closes + shift <= last_day
        and is_free_when_moved(run, shift))
  }

  var spans = busy_periods(run).map(busy => playing_during(run, busy.first, busy.last))
  spans.push(Span { first: -calendar_span, last: today - run.opens - 1 })
  spans.push(Span { first: last_day - run.closes + 1, last: calendar_span })
  spans
}

fn incompatible(request: Production, rival: Production) -> List<Span> {
  claim every shift: Shift { is_in(shift, result) != is_clear_at(shift, request, rival) }

  is_same_theater = request.theater.is_same_as(rival.theater)
  request.runs.flat_map(
    ours => rival.runs.flat_map(theirs => clashing(ours, theirs, is_same_theater))
  )
}

// There's a span for each Reason that could apply to the two runs.
fn clashing(ours: Run, theirs: Run, is_same_theater: Bool) -> List<Span> {
  claim every shift: Shift {
    is_in(shift, result) == clashes_at(shift, ours, theirs, is_same_theater)
  }

  var spans = List<Span>()
  same_opening = theirs.opens - ours.opens
  if ours.is_premiere_for(theirs.place) {
    spans.push(Span { first: same_opening, last: calendar_span })
  }

  if theirs.is_premiere_for(ours.place) {
    spans.push(Span { first: -calendar_span, last: same_opening })
  }

  if is_same_theater {
    if ours.place == theirs.place {
      spans.push(playing_during(ours, theirs.opens, theirs.closes))
    }

    return spans
  }

  if theirs.exclusivity is some(terms) and terms.area.has(ours.place) {
    spans.push(
      playing_during(ours, theirs.opens - terms.days_before, theirs.closes + terms.days_after)
    )
  }

  // Our days after keep us that far ahead of their run, and our days before that far behind it.
  if ours.exclusivity is some(terms) and terms.area.has(theirs.place) {
    spans.push(
      playing_during(ours, theirs.opens - terms.days_after, theirs.closes + terms.days_before)
    )
  }

  spans
}

// The shifts that would have the run play on any of these days.
fn playing_during(run: Run, first: Int, last: Int) -> Span {
  Span { first: first - run.closes, last: last - run.opens }
}
