// The library's entry point: `settle` answers every request in a case.
part proofs/settlement

import ./alternatives { is_acceptable }
import ./atlas { Atlas }
import ./counteroffers { Counteroffer, Turn }
import ./lineup
import ./productions { Day, Money, Production, Run }
import ./promises {
  are_all_marked, can_coexist, can_join, granted_count, guaranteed_cents, is_on_atlas, is_possible,
  is_true_to, is_within_two_legs, lies_in, marked_cents, must_ask_first, trespasses,
}
import ./refusals { Booking, Refusal, has_sound_advice, has_true_reasons }
import ./rights { Right }
import ./signed { SignedClash }

pub data Case {
  atlas: Atlas,
  today: Day,
  requests: List<Production>,
  licensed: List<Production> = [],  // All that's sent or signed, even if it has closed.
  rights: List<Right> = [],
} where has_countable_guarantees(requests)

// Whether all of the guarantees together fit in a Money.
pub fn has_countable_guarantees(requests: [Production]) -> Bool {
  requests.sum(request => i128(request.guarantee.units)) <= Int.max_value()
}

pub type Verdict =
  | offered
  // Its dates are held, unless there's a refusal, which is what it would get without the rights.
  | pending(rights: List<Right>, refusal: Refusal?)
  | turned_down(Refusal)

pub data Decision { request: Production, verdict: Verdict }

pub data Settlement {
  decisions: List<Decision>,               // One for each request, in the same order.
  signed_clashes: List<SignedClash> = [],  // These are only a warning, and change no decision.
  counteroffers: List<Counteroffer> = [],  // One for each request without its dates, in turn.
}

// A holder who has to be asked, and the requests that are waiting for the answer.
pub data Inquiry { right: Right, waiting: List<Production> }

// Whether the request is offered, or is pending with its dates held.
pub spec fn has_its_dates(decision: Decision) -> Bool {
  decision.verdict is :offered | :pending(_, none)
}

pub spec fn secured_cents(decision: Decision) -> Int {
  if has_its_dates(decision) { decision.request.guarantee.units } else { 0 }
}

pub spec fn secured_by_choice(decision: Decision) -> Int {
  if decision.request.our_choice { secured_cents(decision) } else { 0 }
}

// Whether `other` has every marked request that has its dates.
pub spec fn is_around_our_choices(other: [Size], decisions: [Decision]) -> Bool {
  every at, decision in decisions {
    if decision.request.our_choice and has_its_dates(decision) { other.has(at) }
  }
}

pub spec fn going_ahead(case: Case, decisions: [Decision]) -> [Production] {
  case.licensed
    + decisions.filter(decision => has_its_dates(decision)).map(decision => decision.request)
}

pub spec fn has_true_standing(rival: Booking, case: Case, decisions: [Decision]) -> Bool {
  match rival.standing {
    :licensed => case.licensed.has(rival.production)
    :offered => decisions.any(
      decision => decision.request == rival.production and decision.verdict is :offered
    )
    :held => decisions.any(
      decision => decision.request == rival.production and decision.verdict is :pending(_, none)
    )
  }
}

// Whether the request is pending exactly if a right blocks it, and waits for exactly those rights.
pub spec fn respects_rights(decision: Decision, case: Case) -> Bool {
  :pending(awaited, _) = decision.verdict else return case.rights.all(
    right => not must_ask_first(right, decision.request, case.atlas, case.today)
  )

  awaited.size > 0
    and awaited == case.rights.filter(
      right => must_ask_first(right, decision.request, case.atlas, case.today)
    )
}

// Marked requests come before all others, and within each group the larger guarantee does.
pub spec fn may_go_before(a: Production, b: Production) -> Bool {
  if a.our_choice == b.our_choice { a.guarantee >= b.guarantee } else { a.our_choice }
}

// Whether each request without its dates has one turn, in the right order.
pub spec fn gives_each_a_turn(made: [Counteroffer], decisions: [Decision]) -> Bool {
  opaque
  refused = decisions.filter(decision => not has_its_dates(decision))
  is_permutation(made.map(one => one.request), refused.map(decision => decision.request))
    and every at, one in made {
      every earlier in 0..at { may_go_before(made[earlier].request, one.request) }
    }
}

pub spec fn wait_for_their_holders(made: [Counteroffer], case: Case) -> Bool {
  opaque
  every one in made {
    one.waits_for
      == case.rights.filter(right => must_ask_first(right, one.request, case.atlas, case.today))
  }
}

pub spec fn agrees_with_its_atlas(case: Case) -> Bool {
  opaque
  case.requests.all(request => is_on_atlas(request, case.atlas))
    and case.licensed.all(license => is_on_atlas(license, case.atlas))
    and case.rights.all(right => is_true_to(right.territory, case.atlas))
}

// Fails with an AtlasError if a place or a territory doesn't agree with the case's atlas.
pub fn settle(case: Case) -> Settlement {
  claim succeeds == agrees_with_its_atlas(case)
  claim if succeeds { result.decisions.size == case.requests.size }
  claim if succeeds {
    every at, decision in result.decisions {
      decision.request == case.requests[at] and respects_rights(decision, case)
    }
  }

  // What's offered or held breaks no promise, whether it's in a signed license or in another offer.
  claim if succeeds {
    every decision in result.decisions {
      if has_its_dates(decision) { can_join(decision.request, case.licensed, case.today) }
    }
  }

  claim if succeeds {
    every i, a in result.decisions {
      every j, b in result.decisions {
        if i != j and has_its_dates(a) and has_its_dates(b) { can_coexist(a.request, b.request) }
      }
    }
  }

  // Only a past opening, a signed license or another of our choices keeps one from its dates.
  claim if succeeds {
    every decision in result.decisions {
      if decision.request.our_choice and can_join(decision.request, case.licensed, case.today) {
        has_its_dates(decision) or any rival in result.decisions {
          rival.request.our_choice
            and has_its_dates(rival)
            and not can_coexist(decision.request, rival.request)
        }
      }
    }
  }

  // If our choices clash, no other set of them would guarantee more than those that go ahead.
  claim if succeeds {
    every other: List<Size> {
      if is_possible(other, case.requests, case.licensed, case.today)
          and are_all_marked(other, case.requests) {
        guaranteed_cents(other, case.requests)
          <= result.decisions.sum(decision => secured_by_choice(decision))
      }
    }
  }

  // No other way of settling the rest around our choices would guarantee more.
  claim if succeeds {
    every other: List<Size> {
      if is_possible(other, case.requests, case.licensed, case.today)
          and is_around_our_choices(other, result.decisions) {
        guaranteed_cents(other, case.requests)
          <= result.decisions.sum(decision => secured_cents(decision))
      }
    }
  }

  // Nor would one guarantee as much and give more requests their dates.
  claim if succeeds {
    every other: List<Size> {
      if is_possible(other, case.requests, case.licensed, case.today)
          and is_around_our_choices(other, result.decisions)
          and guaranteed_cents(other, case.requests)
            == result.decisions.sum(decision => secured_cents(decision)) {
        granted_count(other, case.requests)
          <= result.decisions.count(decision => has_its_dates(decision))
      }
    }
  }

  // Nobody who could be staged beside what's going ahead is refused, even if they guarantee
  // nothing.
  claim if succeeds {
    every decision in result.decisions {
      has_its_dates(decision)
        or not can_join(decision.request, going_ahead(case, result.decisions), case.today)
    }
  }

  // A refusal gives true reasons, and says rightly whether each rival is licensed, offered or held.
  claim if succeeds {
    every decision in result.decisions {
      if decision.verdict is :turned_down(refusal) | :pending(_, some(refusal)) {
        has_true_reasons(refusal, decision.request, going_ahead(case, result.decisions), case.today)
          and refusal.obstacles.all(
            obstacle => has_true_standing(obstacle.rival, case, result.decisions)
          )
      }
    }
  }

  // Suggested dates work beside everything that's going ahead, and no nearer ones do.
  claim if succeeds {
    every decision in result.decisions {
      if decision.verdict is :turned_down(refusal) | :pending(_, some(refusal)) {
        has_sound_advice(refusal, decision.request, going_ahead(case, result.decisions), case.today)
      }
    }
  }

  claim if succeeds {
    signed.reports_every_clash(result.signed_clashes, case.licensed)
  }

  claim if succeeds { gives_each_a_turn(result.counteroffers, result.decisions) }
  claim if succeeds { wait_for_their_holders(result.counteroffers, case) }
  claim if succeeds {
    counteroffers.only_make_way_for_earlier(result.counteroffers)
  }

  claim if succeeds {
    counteroffers.are_best_in_turn(
      result.counteroffers,
      going_ahead(case, result.decisions),
      case.today,
    )
  }

  case.check_against_atlas()

  // Rights play no part in the choice, so the end of one never takes away an offer.
  chosen = lineup.choose(case.requests, case.licensed, case.today)
  bookings = case.bookings(chosen)
  decisions = List.filled_by(
    case.requests.size,
    at => case.decide(case.requests[at], chosen.has(at), bookings),
  )
  prove every at, decision in decisions {
    decision.request == case.requests[at] and has_its_dates(decision) == chosen.has(at)
  }

  prove decisions.sum(decision => secured_cents(decision))
    == guaranteed_cents(chosen, case.requests)

  prove decisions.sum(decision => secured_by_choice(decision))
    == marked_cents(chosen, case.requests)

  prove decisions.count(decision => has_its_dates(decision)) == granted_count(chosen, case.requests)

  // The bookings are what's going ahead, in another order.
  spec booked = bookings.map(booking => booking.production)
  spec ahead = going_ahead(case, decisions)
  prove every at in chosen {
    has_its_dates(decisions[at]) and ahead.has(decisions[at].request)
  }

  prove every production in booked { ahead.has(production) }
  prove every production in ahead { booked.has(production) }
  prove every request: Production {
    can_join(request, booked, case.today) == can_join(request, ahead, case.today)
  }

  prove every decision in decisions {
    if decision.verdict is :turned_down(refusal) | :pending(_, some(refusal)) {
      refusals.explains(refusal, decision.request, bookings, case.today)
    }
  }

  proof refusals.order_is_ignored(bookings, ahead, case.today)
  prove every booking in bookings { has_true_standing(booking, case, decisions) }
  Settlement {
    decisions,
    signed_clashes: signed.find_clashes(case.licensed),
    counteroffers: case.counteroffers(decisions),
  }
}

fn Case.check_against_atlas(self) {
  claim succeeds == agrees_with_its_atlas(self)

  for request in @requests { request.check_against(@atlas) }
  for license in @licensed { license.check_against(@atlas) }
  for right in @rights { @atlas.check_territory(right.territory) }
}

fn Case.rights_blocking(self, request: Production) -> List<Right> {
  @rights.filter(right => right.blocks(request, @today))
}

fn Case.bookings(self, chosen: [Size]) -> List<Booking> {
  require every at in chosen { at < @requests.size }
  claim result.map(booking => booking.production) == @licensed + chosen.map(at => @requests[at])

  licenses = @licensed.map(production => Booking { production, standing: :licensed })
  licenses + chosen.map(at => {
    production = @requests[at]
    is_free = @rights_blocking(production).is_empty()
    Booking { production, standing: if is_free { :offered } else { :held } }
  })
}

fn Case.decide(self, request: Production, is_chosen: Bool, bookings: [Booking]) -> Decision {
  claim result.request == request and has_its_dates(result) == is_chosen
  claim if agrees_with_its_atlas(self) and @requests.has(request) { respects_rights(result, self) }
  claim if result.verdict is :turned_down(reasons) | :pending(_, some(reasons)) {
    refusals.explains(reasons, request, bookings, @today)
  }

  refusal: Refusal? = if is_chosen { none } else { refusals.explain(request, bookings, @today) }
  blocking = @rights_blocking(request)
  verdict: Verdict = if not blocking.is_empty() {
    :pending(blocking, refusal)
  } else if refusal is some(reasons) {
    :turned_down(reasons)
  } else {
    :offered
  }

  Decision { request, verdict }
}

fn Case.counteroffers(self, decisions: [Decision]) -> List<Counteroffer> {
  claim counteroffers.are_best_in_turn(result, going_ahead(self, decisions), @today)
  claim counteroffers.only_make_way_for_earlier(result)
  claim gives_each_a_turn(result, decisions)
  claim if decisions.all(decision => respects_rights(decision, self)) {
    wait_for_their_holders(result, self)
  }

  granted = decisions.filter(decision => decision.verdict is :offered | :pending(_, none))
  booked = @licensed + granted.map(decision => decision.request)
  turns = turns_in_order(decisions)
  made = counteroffers.take_turns(turns, booked, @today)
  prove made.map(one => one.request) == turns.map(turn => turn.request)
  made
}

// Our choices go first, and then the rest. In each group the largest guarantee goes first, and
// equals stay in the order that they're listed.
fn turns_in_order(decisions: [Decision]) -> List<Turn> {
  claim is_permutation(
    result.map(turn => turn.request),
    decisions.filter(decision => not has_its_dates(decision)).map(decision => decision.request),
  )
  claim every turn in result { decisions.any(decision => is_turn_of(turn, decision)) }
  claim every at, turn in result {
    every earlier in 0..at { may_go_before(result[earlier].request, turn.request) }
  }

  turns = decisions.filter_map(decision => decision.turn())
  prove turns.map(turn => turn.request)
    == decisions.filter(decision => not has_its_dates(decision)).map(decision => decision.request)
  turns.sorted_by(turn => (not turn.request.our_choice, -turn.request.guarantee.units))
}

spec fn is_turn_of(turn: Turn, decision: Decision) -> Bool {
  turn.request == decision.request and match decision.verdict {
    :pending(blocking, _) => turn.waits_for == blocking
    :offered | :turned_down(_) => turn.waits_for.is_empty()
  }
}

fn Decision.turn(self) -> Turn? {
  claim (result is none) == has_its_dates(self)
  claim if result is some(turn) { is_turn_of(turn, self) }

  :turned_down(refusal) | :pending(_, some(refusal)) = @verdict else return none
  waits_for: List<Right> = if @verdict is :pending(blocking, _) { blocking } else { [] }
  Turn {
    request: @request,
    waits_for,
    first_choice: refusal.nearest else refusal.with_lesser_billing,
  }
}

// The licenses to offer, ranked by their guarantees.
pub fn Settlement.offers(self) -> List<Production> {
  claim is_permutation(
    result,
    @decisions.filter(decision => decision.verdict is :offered).map(decision => decision.request),
  )
  claim every rank in 1..result.size { result[rank - 1].guarantee >= result[rank].guarantee }

  offered = @decisions.filter(decision => decision.verdict is :offered)
  offered.map(decision => decision.request).sorted_by(request => -request.guarantee.units)
}

pub fn Settlement.total_guarantee(self) -> Money {
  claim result.units == @decisions
    .filter(decision => decision.verdict is :offered)
    .sum(decision => decision.request.guarantee.units)

  @offers().sum(offer => offer.guarantee)
}

// What's guaranteed by the counteroffers that can be sent now.
pub fn Settlement.counteroffer_total(self) -> Money {
  claim result.units
    == @counteroffers
      .filter(made => made.terms is not none and made.waits_for.size == 0)
      .sum(made => made.request.guarantee.units)

  @counteroffers.sum(made => if made.can_be_sent() { made.request.guarantee } else { 0 })
}

pub fn Decision.waits_for(self, right: Right) -> Bool {
  @verdict is :pending(blocking, _) and blocking.has(right)
}

pub fn Settlement.holders_to_ask(self) -> List<Inquiry> {
  claim every decision in @decisions {
    if decision.verdict is :pending(blocking, _) {
      every right in blocking {
        result.any(inquiry => inquiry.right == right and inquiry.waiting.has(decision.request))
      }
    }
  }

  // Nobody is asked for nothing, or about any request but those that wait for that very right.
  claim every inquiry in result { inquiry.waiting.size > 0 }
  claim every inquiry in result {
    inquiry.waiting
      == @decisions
        .filter(
          decision => decision.verdict is :pending(blocking, _) and blocking.has(inquiry.right)
        )
        .map(decision => decision.request)
  }

  claim every i, a in result {
    every j, b in result { i == j or a.right != b.right }
  }

  var awaited = List<Right>()
  for decision in @decisions {
    :pending(blocking, _) = decision.verdict else continue
    for right in blocking { awaited.push_unique(right) }
  }

  awaited.map(right => {
    waiting = @decisions.filter(decision => decision.waits_for(right))
    Inquiry { right, waiting: waiting.map(decision => decision.request) }
  })
}
