// The library's entry point: `settle` answers every request in a case.
import ./lineup
import ./productions { Day, Money, Production }
import ./refusals { Booking, Refusal }
import ./rights { Right }

pub data Case {
  today: Day,
  requests: List<Production>,
  licensed: List<Production> = [],  // Every signed production, including those that have closed.
  rights: List<Right> = [],
} where has_countable_guarantees(requests)

// Whether all of the guarantees together fit in a Money.
pub fn has_countable_guarantees(requests: [Production]) -> Bool {
  requests.sum(request => i128(request.guarantee.units)) <= Int.max_value()
}

pub type Verdict =
  | offered
  // Its dates are held, unless there's a refusal, which is what it would get without the rights.
  | pending(rights: List<Right>, refusal: Refusal?)
  | turned_down(Refusal)

pub data Decision { request: Production, verdict: Verdict }

// There's one decision for each request, in the same order.
pub data Settlement { decisions: List<Decision> }

// A holder who has to be asked, and the requests that are waiting for the answer.
pub data Inquiry { right: Right, waiting: List<Production> }

pub fn settle(case: Case) -> Settlement {
  // Rights play no part in the choice, so the end of one never takes away an offer.
  chosen = lineup.choose(case.requests, case.licensed, case.today)
  bookings = case.bookings(chosen)
  decisions = List.filled_by(
    case.requests.size,
    at => case.decide(case.requests[at], chosen.has(at), bookings),
  )
  Settlement { decisions }
}

fn Case.rights_blocking(self, request: Production) -> List<Right> {
  @rights.filter(right => right.blocks(request, @today))
}

fn Case.bookings(self, chosen: [Size]) -> List<Booking> {
  signed = @licensed.map(production => Booking { production, standing: :licensed })
  signed + chosen.map(at => {
    production = @requests[at]
    is_free = @rights_blocking(production).is_empty()
    Booking { production, standing: if is_free { :offered } else { :held } }
  })
}

fn Case.decide(self, request: Production, is_chosen: Bool, bookings: [Booking]) -> Decision {
  refusal: Refusal? = if is_chosen { none } else { refusals.explain(request, bookings, @today) }
  blocking = @rights_blocking(request)
  verdict: Verdict = if not blocking.is_empty() {
    :pending(blocking, refusal)
  } else if refusal is some(reasons) {
    :turned_down(reasons)
  } else {
    :offered
  }

  Decision { request, verdict }
}

// The licenses to offer, ranked by their guarantees.
pub fn Settlement.offers(self) -> List<Production> {
  offered = @decisions.filter(decision => decision.verdict is :offered)
  offered.map(decision => decision.request).sorted_by(request => -request.guarantee.units)
}

pub fn Settlement.total_guarantee(self) -> Money { @offers().sum(offer => offer.guarantee) }

pub fn Decision.waits_for(self, right: Right) -> Bool {
  @verdict is :pending(blocking, _) and blocking.has(right)
}

pub fn Settlement.holders_to_ask(self) -> List<Inquiry> {
  var awaited = List<Right>()
  for decision in @decisions {
    :pending(blocking, _) = decision.verdict else continue
    for right in blocking { awaited.push_unique(right) }
  }

  awaited.map(right => {
    waiting = @decisions.filter(decision => decision.waits_for(right))
    Inquiry { right, waiting: waiting.map(decision => decision.request) }
  })
}
