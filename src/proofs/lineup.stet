// What the search's answers say about the requests themselves.
part of lineup

spec fn stand_for(candidates: [Candidate], requests: [Production]) -> Bool {
  candidates.size == requests.size and every at, request in requests {
    candidates[at].worth == request.guarantee.units and every other in 0..requests.size {
      search.are_rivals(candidates, at, other)
        == (other != at and not can_coexist(request, requests[other]))
    }
  }
}

// The search measures a lineup of open requests just as the promises do.
proof fn measured_alike(
  candidates: [Candidate],
  requests: [Production],
  open: [Size],
  lineup: [Size],
) {
  require stand_for(candidates, requests), lineup.all(at => open.has(at))
  claim guaranteed_cents(lineup, requests) == search.worth_among(candidates, open, lineup)
  claim granted_count(lineup, requests) == search.count_among(candidates, open, lineup)
}

proof fn possible_has_no_rivals(
  candidates: [Candidate],
  requests: [Production],
  licensed: [Production],
  today: Day,
) {
  require stand_for(candidates, requests)
  claim every lineup: List<Size> {
    if is_possible(lineup, requests, licensed, today) { search.has_no_rivals(candidates, lineup) }
  }
}

proof fn rivals_clash(candidates: [Candidate], requests: [Production], winners: [Size]) {
  require stand_for(candidates, requests), winners.all(at => at < requests.size)
  claim every at, request in requests {
    if winners.any(winner => search.are_rivals(candidates, at, winner)) {
      winners.any(winner => not can_coexist(request, requests[winner]))
    }
  }
}
