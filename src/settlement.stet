// The library's entry point: `settle` answers every request in a case.
part proofs/settlement

import ./alternatives { is_acceptable }
import ./answer { Settlement }
import ./atlas { Atlas }
import ./cases { Case, agrees_with_its_atlas }
import ./counteroffers { Counteroffer, gives_each_a_turn }
import ./lineup
import ./productions { Production, Run }
import ./promises {
  are_all_marked, can_coexist, can_join, granted_count, guaranteed_cents, is_on_atlas, is_possible,
  is_within_two_legs, lies_in, marked_cents, must_ask_first, trespasses,
}
import ./refusals { Booking, Refusal, has_sound_advice, has_true_reasons }
import ./rights { Right }
import ./signed
import ./verdicts { Decision, Verdict, has_its_dates, refusal_in }

pub spec fn secured_cents(decision: Decision) -> Int {
  if has_its_dates(decision) { decision.request.guarantee.units } else { 0 }
}

pub spec fn secured_by_choice(decision: Decision) -> Int {
  if decision.request.our_choice { secured_cents(decision) } else { 0 }
}

// Whether `other` has every marked request that has its dates.
pub spec fn is_around_our_choices(other: [Size], decisions: [Decision]) -> Bool {
  every at, decision in decisions {
    if decision.request.our_choice and has_its_dates(decision) { other.has(at) }
  }
}

pub spec fn going_ahead(case: Case, decisions: [Decision]) -> [Production] {
  case.licensed
    + decisions.filter(decision => has_its_dates(decision)).map(decision => decision.request)
}

pub spec fn has_true_standing(rival: Booking, case: Case, decisions: [Decision]) -> Bool {
  match rival.standing {
    :licensed => case.licensed.has(rival.production)
    :offered => decisions.any(
      decision => decision.request == rival.production and decision.verdict is :offered
    )
    :held => decisions.any(
      decision => decision.request == rival.production and decision.verdict is :pending(_, none)
    )
  }
}

// Whether the request is pending exactly if a right blocks it, and waits for exactly those rights.
pub spec fn respects_rights(decision: Decision, case: Case) -> Bool {
  :pending(awaited, _) = decision.verdict else return case.rights.all(
    right => not must_ask_first(right, decision.request, case.atlas, case.today)
  )

  awaited.size > 0
    and awaited == case.rights.filter(
      right => must_ask_first(right, decision.request, case.atlas, case.today)
    )
}

pub spec fn wait_for_their_holders(made: [Counteroffer], case: Case) -> Bool {
  opaque
  every one in made {
    one.waits_for
      == case.rights.filter(right => must_ask_first(right, one.request, case.atlas, case.today))
  }
}

// Fails with an AtlasError if a place or a territory doesn't agree with the case's atlas.
pub fn settle(case: Case) -> Settlement {
  claim succeeds == agrees_with_its_atlas(case)
  claim if succeeds { result.decisions.size == case.requests.size }
  claim if succeeds {
    every at, decision in result.decisions {
      decision.request == case.requests[at] and respects_rights(decision, case)
    }
  }

  // What's offered or held breaks no promise, whether it's in a signed license or in another offer.
  claim if succeeds {
    every decision in result.decisions {
      if has_its_dates(decision) { can_join(decision.request, case.licensed, case.today) }
    }
  }

  claim if succeeds {
    every i, a in result.decisions {
      every j, b in result.decisions {
        if i != j and has_its_dates(a) and has_its_dates(b) { can_coexist(a.request, b.request) }
      }
    }
  }

  // Only a past opening, a signed license or another of our choices keeps one from its dates.
  claim if succeeds {
    every decision in result.decisions {
      if decision.request.our_choice and can_join(decision.request, case.licensed, case.today) {
        has_its_dates(decision) or any rival in result.decisions {
          rival.request.our_choice
            and has_its_dates(rival)
            and not can_coexist(decision.request, rival.request)
        }
      }
    }
  }

  // If our choices clash, no other set of them would guarantee more than those that go ahead.
  claim if succeeds {
    every other: List<Size> {
      if is_possible(other, case.requests, case.licensed, case.today)
          and are_all_marked(other, case.requests) {
        guaranteed_cents(other, case.requests)
          <= result.decisions.sum(decision => secured_by_choice(decision))
      }
    }
  }

  // No other way of settling the rest around our choices would guarantee more.
  claim if succeeds {
    every other: List<Size> {
      if is_possible(other, case.requests, case.licensed, case.today)
          and is_around_our_choices(other, result.decisions) {
        guaranteed_cents(other, case.requests)
          <= result.decisions.sum(decision => secured_cents(decision))
      }
    }
  }

  // Nor would one guarantee as much and give more requests their dates.
  claim if succeeds {
    every other: List<Size> {
      if is_possible(other, case.requests, case.licensed, case.today)
          and is_around_our_choices(other, result.decisions)
          and guaranteed_cents(other, case.requests)
            == result.decisions.sum(decision => secured_cents(decision)) {
        granted_count(other, case.requests)
          <= result.decisions.count(decision => has_its_dates(decision))
      }
    }
  }

  // Nobody who could be staged beside what's going ahead is refused, even if they guarantee
  // nothing.
  claim if succeeds {
    every decision in result.decisions {
      has_its_dates(decision)
        or not can_join(decision.request, going_ahead(case, result.decisions), case.today)
    }
  }

  // A refusal gives true reasons, and says rightly whether each rival is licensed, offered or held.
  claim if succeeds {
    every decision in result.decisions {
      if refusal_in(decision) is some(refusal) {
        has_true_reasons(refusal, decision.request, going_ahead(case, result.decisions), case.today)
          and refusal.obstacles.all(
            obstacle => has_true_standing(obstacle.rival, case, result.decisions)
          )
      }
    }
  }

  // Suggested dates work beside everything that's going ahead, and no nearer ones do.
  claim if succeeds {
    every decision in result.decisions {
      if refusal_in(decision) is some(refusal) {
        has_sound_advice(refusal, decision.request, going_ahead(case, result.decisions), case.today)
      }
    }
  }

  claim if succeeds {
    signed.reports_every_clash(result.signed_clashes, case.licensed)
  }

  claim if succeeds { gives_each_a_turn(result.counteroffers, result.decisions) }
  claim if succeeds { wait_for_their_holders(result.counteroffers, case) }
  claim if succeeds {
    counteroffers.only_make_way_for_earlier(result.counteroffers)
  }

  claim if succeeds {
    counteroffers.are_best_in_turn(
      result.counteroffers,
      going_ahead(case, result.decisions),
      case.today,
    )
  }

  case.check_against_atlas()

  // Rights play no part in the choice, so the end of one never takes away an offer.
  chosen = lineup.choose(case.requests, case.licensed, case.today)
  bookings = book(case, chosen)
  booked = bookings.map(booking => booking.production)
  decisions = List.filled_by(
    case.requests.size,
    at => decide(case, case.requests[at], chosen.has(at), bookings),
  )
  prove every at, decision in decisions {
    decision.request == case.requests[at] and has_its_dates(decision) == chosen.has(at)
  }

  prove decisions.sum(decision => secured_cents(decision))
    == guaranteed_cents(chosen, case.requests)

  prove decisions.sum(decision => secured_by_choice(decision))
    == marked_cents(chosen, case.requests)

  prove decisions.count(decision => has_its_dates(decision)) == granted_count(chosen, case.requests)

  // The bookings are what's going ahead, and every winner is among them.
  proof chosen_in_order(case.requests, chosen, decisions, decisions.size)
  prove booked == going_ahead(case, decisions)
  prove every at in chosen {
    has_its_dates(decisions[at]) and booked.has(decisions[at].request)
  }

  prove every decision in decisions {
    has_its_dates(decision) or not can_join(decision.request, booked, case.today)
  }

  prove every decision in decisions {
    if refusal_in(decision) is some(refusal) {
      refusals.explains(refusal, decision.request, bookings, case.today)
    }
  }

  proof standings_are_true(bookings, case, chosen, decisions)
  made = counteroffers.make(decisions, booked, case.today)
  proof turns_respect_rights(made, decisions, case)
  Settlement { decisions, signed_clashes: signed.find_clashes(case.licensed), counteroffers: made }
}

spec fn stands_as_chosen(booking: Booking, case: Case, chosen: [Size]) -> Bool {
  opaque
  if booking.standing is :licensed { return case.licensed.has(booking.production) }
  (booking.standing is :offered) == case.rights_blocking(booking.production).is_empty()
    and any at, request in case.requests { chosen.has(at) and request == booking.production }
}

// All that's going ahead: the signed licenses, and then the chosen requests in listed order.
fn book(case: Case, chosen: [Size]) -> List<Booking> {
  claim result.map(booking => booking.production)
    == case.licensed
      + range_list(0, case.requests.size).filter(at => chosen.has(at)).map(at => case.requests[at])
  claim every booking in result { stands_as_chosen(booking, case, chosen) }

  positions = List.filled_by(case.requests.size, at => at)
  prove positions == range_list(0, case.requests.size)

  licenses = case.licensed.map(production => Booking { production, standing: :licensed })
  licenses + positions.filter(at => chosen.has(at)).map(at => {
    production = case.requests[at]
    is_free = case.rights_blocking(production).is_empty()
    Booking { production, standing: if is_free { :offered } else { :held } }
  })
}

fn decide(case: Case, request: Production, is_chosen: Bool, bookings: [Booking]) -> Decision {
  claim result.request == request and has_its_dates(result) == is_chosen
  claim (result.verdict is :pending(_, _)) != case.rights_blocking(request).is_empty()
  claim if agrees_with_its_atlas(case) and case.requests.has(request) {
    respects_rights(result, case)
  }

  claim if refusal_in(result) is some(reasons) {
    refusals.explains(reasons, request, bookings, case.today)
  }

  refusal: Refusal? = if is_chosen { none } else { refusals.explain(request, bookings, case.today) }
  blocking = case.rights_blocking(request)
  verdict: Verdict = if not blocking.is_empty() {
    :pending(blocking, refusal)
  } else if refusal is some(reasons) {
    :turned_down(reasons)
  } else {
    :offered
  }

  Decision { request, verdict }
}
