// Chooses which requests get their dates.
import ./clashes { are_compatible, fits }
import ./productions { Day, Production }
import ./promises {
  can_coexist, can_join, granted_count, guaranteed_cents, is_possible, keeps_choices,
}
import ./search { Candidate }

// Returns the positions of the requests that get their dates. Our choices are settled first, and
// then the rest around them. Each time, the compatible set with the largest total guarantee wins. A
// tie goes to the set with more requests, and then to the request that's listed first.
pub fn choose(requests: [Production], licensed: [Production], today: Day) -> List<Size> {
  claim is_possible(result, requests, licensed, today)
  claim every other: List<Size> {
    if is_possible(other, requests, licensed, today) and keeps_choices(other, result, requests) {
      guaranteed_cents(other, requests) <= guaranteed_cents(result, requests)
    }
  }

  claim every other: List<Size> {
    if is_possible(other, requests, licensed, today)
        and keeps_choices(other, result, requests)
        and guaranteed_cents(other, requests) == guaranteed_cents(result, requests) {
      granted_count(other, requests) <= granted_count(result, requests)
    }
  }

  claim every at, request in requests {
    if not result.has(at) and can_join(request, licensed, today) {
      result.any(winner => not can_coexist(request, requests[winner]))
    }
  }

  eligible = positions(requests).filter(at => fits(requests[at], licensed, today))
  candidates = List.filled_by(requests.size, at => candidate(requests, at))
  prove every at in 0..requests.size { eligible.has(at) == can_join(requests[at], licensed, today) }

  prove every lineup: List<Size> {
    if is_possible(lineup, requests, licensed, today) {
      search.has_no_rivals(candidates, lineup)
        and guaranteed_cents(lineup, requests) == search.worth_among(candidates, eligible, lineup)
        and granted_count(lineup, requests) == search.count_among(candidates, eligible, lineup)
    }
  }

  ours = search.best_set(candidates, eligible.filter(at => requests[at].our_choice))
  displaced = Set.of(ours.flat_map(at => candidates[at].rivals))

  // Ours are still open and have no rivals left, so the best set has them all.
  open = eligible.filter(at => not displaced.has(at))
  search.best_set(candidates, open)
}

fn candidate(requests: [Production], at: Size) -> Candidate {
  require at < requests.size
  claim result.worth == requests[at].guarantee.units
  claim every rival in result.rivals { rival < requests.size }
  claim every other in 0..requests.size {
    result.rivals.has(other) == (other != at and not can_coexist(requests[at], requests[other]))
  }

  rivals = positions(requests)
    .filter(other => other != at and not are_compatible(requests[at], requests[other]))
  Candidate { worth: requests[at].guarantee.units, rivals }
}

fn positions(requests: [Production]) -> List<Size> { List.filled_by(requests.size, at => at) }
