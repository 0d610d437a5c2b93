// What follows from an alternative's being workable.
part of alternatives

// Giving up a premiere never causes a clash.
proof fn works_unbilled(
  other: Alternative,
  unbilled: Production,
  request: Production,
  booked: [Production],
  today: Day,
) {
  require is_workable_if_rebilled(other, request, booked, today)
  require is_rebilled(unbilled, request, 0), unbilled.runs.all(run => run.premiere is none)
  claim works_at(other.shift, unbilled, booked, today)
}

pub proof fn workable_is_acceptable(booked: [Production], today: Day) {
  claim every terms: Alternative {
    every request: Production {
      if is_workable(terms, request, booked, today)
          or is_workable_if_rebilled(terms, request, booked, today) {
        is_acceptable(terms, request)
      }
    }
  }
}
