// Chooses which requests get their dates.
import ./clashes { are_compatible, fits }
import ./productions { Day, Production }
import ./search { Candidate }

// Returns the positions of the compatible requests with the largest total guarantee. A tie goes to
// the set with more requests, and then to the request that's listed first.
pub fn choose(requests: [Production], licensed: [Production], today: Day) -> List<Size> {
  eligible = positions(requests).filter(at => fits(requests[at], licensed, today))
  candidates = List.filled_by(requests.size, at => candidate(requests, at))
  search.best_set(candidates, eligible)
}

fn candidate(requests: [Production], at: Size) -> Candidate {
  rivals = positions(requests)
    .filter(other => other != at and not are_compatible(requests[at], requests[other]))
  Candidate { worth: requests[at].guarantee.units, rivals }
}

fn positions(requests: [Production]) -> List<Size> { List.filled_by(requests.size, at => at) }
