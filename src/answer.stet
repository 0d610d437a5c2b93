// The answer to a whole case, and what a user can ask of it.
import ./counteroffers { Counteroffer }
import ./productions { Money, Production }
import ./rights { Right }
import ./signed { SignedClash }
import ./verdicts { Decision }

pub data Settlement {
  decisions: List<Decision>,               // One for each request, in the same order.
  signed_clashes: List<SignedClash> = [],  // These are only a warning, and change no decision.
  counteroffers: List<Counteroffer> = [],  // One for each request without its dates, in turn.
}

// A holder who has to be asked, and the requests that are waiting for the answer.
pub data Inquiry { right: Right, waiting: List<Production> }

// The licenses to offer, ranked by their guarantees.
pub fn Settlement.offers(self) -> List<Production> {
  claim is_permutation(
    result,
    @decisions.filter(decision => decision.verdict is :offered).map(decision => decision.request),
  )
  claim every rank in 1..result.size { result[rank - 1].guarantee >= result[rank].guarantee }

  offered = @decisions.filter(decision => decision.verdict is :offered)
  offered.map(decision => decision.request).sorted_by(request => -request.guarantee.units)
}

pub fn Settlement.total_guarantee(self) -> Money {
  claim result.units == @decisions
    .filter(decision => decision.verdict is :offered)
    .sum(decision => decision.request.guarantee.units)

  @offers().sum(offer => offer.guarantee)
}

// What's guaranteed by the counteroffers that can be sent now.
pub fn Settlement.counteroffer_total(self) -> Money {
  claim result.units
    == @counteroffers
      .filter(made => made.terms is not none and made.waits_for.size == 0)
      .sum(made => made.request.guarantee.units)

  @counteroffers.sum(made => if made.can_be_sent() { made.request.guarantee } else { 0 })
}

pub fn Settlement.holders_to_ask(self) -> List<Inquiry> {
  claim every decision in @decisions {
    if decision.verdict is :pending(blocking, _) {
      every right in blocking {
        result.any(inquiry => inquiry.right == right and inquiry.waiting.has(decision.request))
      }
    }
  }

  // Nobody is asked for nothing, or about any request but those that wait for that very right.
  claim every inquiry in result { inquiry.waiting.size > 0 }
  claim every inquiry in result {
    inquiry.waiting
      == @decisions
        .filter(
          decision => decision.verdict is :pending(blocking, _) and blocking.has(inquiry.right)
        )
        .map(decision => decision.request)
  }

  claim every i, a in result {
    every j, b in result { i == j or a.right != b.right }
  }

  var awaited = List<Right>()
  for decision in @decisions {
    :pending(blocking, _) = decision.verdict else continue
    for right in blocking { awaited.push_unique(right) }
  }

  awaited.map(right => {
    waiting = @decisions.filter(decision => decision.waits_for(right))
    Inquiry { right, waiting: waiting.map(decision => decision.request) }
  })
}
