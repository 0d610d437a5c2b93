// Chooses which requests get their dates.
part proofs/lineup

import ./clashes { are_compatible, fits }
import ./productions { Day, Production }
import ./promises {
  are_all_marked, can_coexist, can_join, granted_count, guaranteed_cents, is_possible,
  keeps_choices, marked_cents,
}
import ./search { Candidate }

// Returns the positions of the requests that get their dates. Our choices are settled first, and
// then the rest around them. Each time, the compatible set with the largest total guarantee wins. A
// tie goes to the set with more requests, and then to the request that's listed first.
pub fn choose(requests: [Production], licensed: [Production], today: Day) -> List<Size> {
  claim is_possible(result, requests, licensed, today)
  claim every other: List<Size> {
    if is_possible(other, requests, licensed, today) and keeps_choices(other, result, requests) {
      guaranteed_cents(other, requests) <= guaranteed_cents(result, requests)
    }
  }

  claim every other: List<Size> {
    if is_possible(other, requests, licensed, today)
        and keeps_choices(other, result, requests)
        and guaranteed_cents(other, requests) == guaranteed_cents(result, requests) {
      granted_count(other, requests) <= granted_count(result, requests)
    }
  }

  claim every at, request in requests {
    if not result.has(at) and can_join(request, licensed, today) {
      result.any(winner => not can_coexist(request, requests[winner]))
    }
  }

  claim every at, request in requests {
    if request.our_choice and not result.has(at) and can_join(request, licensed, today) {
      result.any(
        winner => requests[winner].our_choice and not can_coexist(request, requests[winner])
      )
    }
  }

  claim every other: List<Size> {
    if is_possible(other, requests, licensed, today) and are_all_marked(other, requests) {
      guaranteed_cents(other, requests) <= marked_cents(result, requests)
    }
  }

  eligible = positions(requests).filter(at => fits(requests[at], licensed, today))
  candidates = List.filled_by(requests.size, at => candidate(requests, at))
  prove every at in 0..requests.size { eligible.has(at) == can_join(requests[at], licensed, today) }
  prove stand_for(candidates, requests)

  marked = eligible.filter(at => requests[at].our_choice)
  ours = search.best_set(candidates, marked)

  // Ours are still open and have no rivals left, so the best set has them all.
  open = search.left_open(candidates, eligible, ours)
  chosen = search.best_set(candidates, open)

  // The marked requests that are chosen are just ours.
  prove every at in ours { open.has(at) and chosen.has(at) }
  prove every at, request in requests {
    marked.has(at) == (request.our_choice and eligible.has(at))
  }

  prove every at, request in requests { ours.has(at) == (request.our_choice and chosen.has(at)) }

  // Each loser clashes with a winner, and a marked one clashes with one of ours.
  prove every at in eligible {
    if not chosen.has(at) {
      chosen.any(winner => search.are_rivals(candidates, at, winner))
    }
  }

  proof rivals_clash(candidates, requests, chosen)
  proof rivals_clash(candidates, requests, ours)
  prove every at, request in requests {
    if request.our_choice and not chosen.has(at) and can_join(request, licensed, today) {
      ours.any(winner => not can_coexist(request, requests[winner]))
    }
  } by {
    prove marked.has(at) and not ours.has(at)
  }

  prove every at in ours { requests[at].our_choice and chosen.has(at) }

  // The first search weighed every lineup of marked requests.
  proof possible_has_no_rivals(candidates, requests, licensed, today)
  proof measured_alike(candidates, requests, marked, ours)
  prove marked_cents(chosen, requests) == guaranteed_cents(ours, requests)
  prove every lineup: List<Size> {
    if is_possible(lineup, requests, licensed, today) and are_all_marked(lineup, requests) {
      guaranteed_cents(lineup, requests) == search.worth_among(candidates, marked, lineup)
    }
  } by {
    measured_alike(candidates, requests, marked, lineup)
  }

  // The second weighed every lineup that keeps ours.
  prove every lineup: List<Size> {
    if is_possible(lineup, requests, licensed, today) and keeps_choices(lineup, chosen, requests) {
      guaranteed_cents(lineup, requests) == search.worth_among(candidates, open, lineup)
        and granted_count(lineup, requests) == search.count_among(candidates, open, lineup)
    }
  } by {
    prove every at in ours { lineup.has(at) }
    prove every at in lineup { eligible.has(at) }
    prove search.has_no_rivals(candidates, lineup)
    measured_alike(candidates, requests, open, lineup)
  }

  chosen
}

fn candidate(requests: [Production], at: Size) -> Candidate {
  require at < requests.size
  claim result.worth == requests[at].guarantee.units
  claim every rival in result.rivals { rival < requests.size }
  claim every other in 0..requests.size {
    result.rivals.has(other) == (other != at and not can_coexist(requests[at], requests[other]))
  }

  rivals = positions(requests)
    .filter(other => other != at and not are_compatible(requests[at], requests[other]))
  Candidate { worth: requests[at].guarantee.units, rivals }
}

fn positions(requests: [Production]) -> List<Size> { List.filled_by(requests.size, at => at) }
