// Why no lesser billing allows nearer dates than having no premiere does.
part of alternatives

// Giving up a premiere never causes a clash.
proof fn works_unbilled(
  other: Alternative,
  unbilled: Production,
  request: Production,
  booked: [Production],
  today: Day,
) {
  require is_workable_if_rebilled(other, request, booked, today)
  require is_rebilled(unbilled, request, 0), unbilled.runs.all(run => run.premiere is none)
  claim works_at(other.shift, unbilled, booked, today)
}
