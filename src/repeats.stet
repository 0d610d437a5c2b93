// Finds a production that's entered twice, and so could be licensed twice.
part proofs/repeats

import ./productions { Day, Production }
import ./promises { has_a_repeat, is_same_production }

// The position of the first request that repeats a signed license or an earlier request.
pub fn first_repeat(requests: [Production], licensed: [Production]) -> Size? {
  claim if result is none { not has_a_repeat(requests, licensed) }

  var seen = Set.of(licensed.map(identity))
  for at, request in requests {
    invariant every earlier in licensed + requests[..at] { seen.has(identity(earlier)) }
    invariant not has_a_repeat(requests[..at], licensed)

    prove every earlier in licensed + requests[..at] {
      if is_same_production(request, earlier) { identity(request) == identity(earlier) }
    } by {
      same_identity(request, earlier)
    }

    if not seen.add(identity(request)) { return at }
  }

  none
}

// The theater, and where and when it plays. No other term makes it another production.
fn identity(production: Production) -> (Text, List<(Text, Day, Day)>) {
  stops = production.runs.map(run => (run.place.name, run.opens, run.closes))
  (production.theater.key, stops.sorted())
}
