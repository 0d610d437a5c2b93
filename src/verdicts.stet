// The answer to one request.
import ./productions { Production }
import ./refusals { Refusal }
import ./rights { Right }

pub type Verdict =
  | offered
  // Its dates are held, unless there's a refusal, which is what it would get without the rights.
  | pending(rights: List<Right>, refusal: Refusal?)
  | turned_down(Refusal)

pub data Decision { request: Production, verdict: Verdict }

pub fn Decision.waits_for(self, right: Right) -> Bool {
  @verdict is :pending(blocking, _) and blocking.has(right)
}

// Whether the request is offered, or is pending with its dates held.
pub spec fn has_its_dates(decision: Decision) -> Bool {
  decision.verdict is :offered | :pending(_, none)
}

// Why the request doesn't have its dates, whether it's turned down or pending.
pub spec fn refusal_in(decision: Decision) -> Refusal? {
  :turned_down(refusal) | :pending(_, some(refusal)) = decision.verdict else return none
  refusal
}
