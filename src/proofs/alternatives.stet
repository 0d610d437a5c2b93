// Why the few shifts that are tried always include the nearest one that works.
part of alternatives

// These restate the clashes as ranges of shifts, so that neighboring shifts can be compared.
spec fn clashes_at(shift: Int, ours: Run, theirs: Run, is_same_theater: Bool) -> Bool {
  opens = ours.opens + shift
  closes = ours.closes + shift
  if ours.is_premiere_for(theirs.place) and theirs.opens <= opens { return true }
  if theirs.is_premiere_for(ours.place) and opens <= theirs.opens { return true }
  if is_same_theater {
    return ours.place == theirs.place and opens <= theirs.closes and theirs.opens <= closes
  }

  if theirs.exclusivity is some(terms)
      and lies_in(ours.place, terms.area)
      and closes >= theirs.opens - terms.days_before
      and opens <= theirs.closes + terms.days_after {
    return true
  }

  ours.exclusivity is some(terms)
    and lies_in(theirs.place, terms.area)
    and theirs.closes >= opens - terms.days_before
    and theirs.opens <= closes + terms.days_after
}

spec fn is_clear_at(shift: Int, request: Production, rival: Production) -> Bool {
  every ours in request.runs {
    every theirs in rival.runs {
      not clashes_at(shift, ours, theirs, request.theater.key == rival.theater.key)
    }
  }
}

spec fn works_at(shift: Int, request: Production, booked: [Production], today: Day) -> Bool {
  request.runs.all(run => today <= run.opens + shift and run.closes + shift <= 2_932_896)
    and booked.all(rival => is_clear_at(shift, request, rival))
}

spec fn has_every_edge(
  shifts: [Int],
  request: Production,
  booked: [Production],
  today: Day,
) -> Bool {
  shifts.has(0) and request.runs.all(ours => has_run_edges(shifts, ours, booked, today))
}

spec fn has_run_edges(shifts: [Int], ours: Run, booked: [Production], today: Day) -> Bool {
  shifts.has(today - ours.opens)
    and booked.all(rival => rival.runs.all(theirs => has_pair_edges(shifts, ours, theirs)))
}

spec fn has_pair_edges(shifts: [Int], ours: Run, theirs: Run) -> Bool {
  every shift in shifts_just_clear_of(ours, theirs) { shifts.has(shift) }
}

// A shift that works can slide toward 0, and keep working, until it meets one that's tried.
proof fn slides_to_edge(
  shift: Int,
  request: Production,
  booked: [Production],
  today: Day,
  shifts: [Int],
) {
  require has_every_edge(shifts, request, booked, today), works_at(shift, request, booked, today)
  claim any edge in shifts {
    edge.abs() <= shift.abs() and works_at(edge, request, booked, today)
  }

  decreases shift.abs()

  if not shifts.has(shift) {
    next = if shift > 0 { shift - 1 } else { shift + 1 }
    slides_to_edge(next, request, booked, today, shifts)
  }
}

// Giving up a premiere never causes a clash.
proof fn works_unbilled(
  other: Alternative,
  unbilled: Production,
  request: Production,
  booked: [Production],
  today: Day,
) {
  require is_workable_if_rebilled(other, request, booked, today)
  require is_rebilled(unbilled, request, 0), unbilled.runs.all(run => run.premiere is none)
  claim works_at(other.shift, unbilled, booked, today)
}
