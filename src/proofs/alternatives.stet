// What it takes for a shift to work.
part of alternatives

// These restate the clashes as ranges of shifts, so that neighboring shifts can be compared.
spec fn clashes_at(shift: Int, ours: Run, theirs: Run, is_same_theater: Bool) -> Bool {
  opens = ours.opens + shift
  closes = ours.closes + shift
  if ours.is_premiere_for(theirs.place) and theirs.opens <= opens { return true }
  if theirs.is_premiere_for(ours.place) and opens <= theirs.opens { return true }
  if is_same_theater {
    return ours.place == theirs.place and opens <= theirs.closes and theirs.opens <= closes
  }

  if theirs.exclusivity is some(terms)
      and lies_in(ours.place, terms.area)
      and closes >= theirs.opens - terms.days_before
      and opens <= theirs.closes + terms.days_after {
    return true
  }

  ours.exclusivity is some(terms)
    and lies_in(theirs.place, terms.area)
    and theirs.closes >= opens - terms.days_before
    and theirs.opens <= closes + terms.days_after
}

spec fn is_clear_at(shift: Int, request: Production, rival: Production) -> Bool {
  every ours in request.runs {
    every theirs in rival.runs {
      not clashes_at(shift, ours, theirs, request.theater.key == rival.theater.key)
    }
  }
}

spec fn works_at(shift: Int, request: Production, booked: [Production], today: Day) -> Bool {
  request.runs.all(run => today <= run.opens + shift and run.closes + shift <= 2_932_896)
    and booked.all(rival => is_clear_at(shift, request, rival))
}

// Giving up a premiere never causes a clash.
proof fn works_unbilled(
  other: Alternative,
  unbilled: Production,
  request: Production,
  booked: [Production],
  today: Day,
) {
  require is_workable_if_rebilled(other, request, booked, today)
  require is_rebilled(unbilled, request, 0), unbilled.runs.all(run => run.premiere is none)
  claim works_at(other.shift, unbilled, booked, today)
}
