// What follows from the claims of `settle`: the harms that no settlement can do.
part of settlement

// This ties the claims of `settle` and `holders_to_ask` together, in terms of the case alone.
pub proof fn holders_are_asked_about_what_they_block(
  case: Case,
  right: Right,
  request: Production,
) {
  spec is_blocked = case.rights.has(right)
    and case.requests.has(request)
    and must_ask_first(right, request, case.atlas, case.today)

  claim if settle(case) returns settled {
    is_blocked == settled.holders_to_ask()
      .any(inquiry => inquiry.right == right and inquiry.waiting.has(request))
  }

  prove if settle(case) returns settled {
    every at, asked in case.requests {
      if is_blocked and asked == request {
        settled.decisions[at].request == request
          and settled.decisions[at].verdict is :pending(blocking, _)
          and blocking.has(right)
      }
    }
  }

  prove if settle(case) returns settled {
    every decision in settled.decisions {
      if decision.request == request
          and decision.verdict is :pending(blocking, _)
          and blocking.has(right) {
        is_blocked
      }
    }
  }
}

// While its right lasts, a holder can stage a run anywhere in its territory and on any dates,
// without meeting a run or an exclusivity that we've offered to another theater, unless it has
// declined for that very theater.
pub proof fn no_offer_shuts_out_a_holder(case: Case, right: Right, wanted: Run) {
  require case.rights.has(right), not right.is_declined
  require case.today <= (right.expires else case.today)
  require case.atlas.places.has(wanted.place), lies_in(wanted.place, right.territory)

  claim if settle(case) returns settled {
    every decision in settled.decisions {
      if decision.verdict is :offered
          and decision.request.theater.key != right.holder.key
          and not right.declined_for.any(theater => theater.key == decision.request.theater.key) {
        decision.request.runs.all(run => run.place != wanted.place and not trespasses(wanted, run))
      }
    }
  }
}

// Whether the case's own figures put the visitor inside the owner's exclusive radius and dates. Two
// distances only count where the direct one isn't listed.
pub spec fn is_shown_to_trespass(visitor: Run, owner: Run, world: Atlas) -> Bool {
  terms = owner.exclusivity else return false
  :around(area) = terms.area else return false
  is_inside = match world.distance(area.center, visitor.place) {
    some(listed) => listed <= area.radius
    none => is_within_two_legs(visitor.place, area.radius, area.center, world)
  }

  is_inside
    and visitor.closes >= owner.opens - terms.days_before
    and visitor.opens <= owner.closes + terms.days_after
}

// This goes by the distances themselves, and not by the places that an area lists.
pub proof fn no_offer_is_shown_to_trespass(case: Case) {
  claim if settle(case) returns settled {
    every decision in settled.decisions {
      every rival in going_ahead(case, settled.decisions) {
        if has_its_dates(decision) and rival.theater.key != decision.request.theater.key {
          every ours in decision.request.runs {
            every theirs in rival.runs {
              not is_shown_to_trespass(ours, theirs, case.atlas)
                and not is_shown_to_trespass(theirs, ours, case.atlas)
            }
          }
        }
      }
    }
  }

  // A run that's shown to be inside an area is one that the area lists.
  prove every owner: Production {
    every visitor: Production {
      if is_on_atlas(owner, case.atlas) and is_on_atlas(visitor, case.atlas) {
        every run in owner.runs {
          every visit in visitor.runs {
            if is_shown_to_trespass(visit, run, case.atlas) { trespasses(visit, run) }
          }
        }
      }
    }
  }

  prove every request: Production {
    every rival: Production {
      if is_on_atlas(request, case.atlas)
          and is_on_atlas(rival, case.atlas)
          and can_coexist(request, rival)
          and rival.theater.key != request.theater.key {
        every ours in request.runs {
          every theirs in rival.runs {
            not is_shown_to_trespass(ours, theirs, case.atlas)
              and not is_shown_to_trespass(theirs, ours, case.atlas)
          }
        }
      }
    }
  }

  prove if settle(case) returns settled {
    case.licensed.all(license => is_on_atlas(license, case.atlas))
      and settled.decisions.all(decision => is_on_atlas(decision.request, case.atlas))
  }

  prove if settle(case) returns settled {
    every rival in going_ahead(case, settled.decisions) { is_on_atlas(rival, case.atlas) }
  }

  prove if settle(case) returns settled {
    every decision in settled.decisions {
      every rival in going_ahead(case, settled.decisions) {
        if has_its_dates(decision) and rival.theater.key != decision.request.theater.key {
          is_on_atlas(decision.request, case.atlas) and can_coexist(decision.request, rival)
        }
      }
    }
  }
}

// Any counteroffer could be signed beside all that's going ahead, and beside any other one.
pub proof fn counteroffers_can_all_be_signed(case: Case) {
  claim if settle(case) returns settled {
    every at, made in settled.counteroffers {
      if made.terms is some(ours) {
        can_join(ours.production, going_ahead(case, settled.decisions), case.today)
          and every other_at, other in settled.counteroffers {
            if other_at != at and other.terms is some(theirs) {
              can_coexist(ours.production, theirs.production)
            }
          }
      }
    }
  } by {
    if settle(case) returns settled {
      counteroffers.do_no_harm(
        settled.counteroffers,
        going_ahead(case, settled.decisions),
        case.today,
      )
    }
  }
}

// Our choice gets the counteroffer that it would if no unmarked request had one, and is never said
// to make way for any of theirs.
pub proof fn our_choice_never_makes_way_for_the_rest(case: Case) {
  claim if settle(case) returns settled {
    every at, made in settled.counteroffers {
      if made.request.our_choice {
        marked = settled.counteroffers[..at].filter(earlier => earlier.request.our_choice)
        taken = going_ahead(case, settled.decisions) + counteroffers.proposed(marked)
        counteroffers.is_best_left(made.terms, made.request, taken, case.today)
          and made.makes_way_for.all(rival => rival.our_choice)
      }
    }
  } by {
    if settle(case) returns settled {
      counteroffers.marked_turns_come_first(
        settled.counteroffers,
        going_ahead(case, settled.decisions),
        case.today,
      )
    }
  }
}

pub proof fn nobody_gets_what_it_ruled_out(case: Case) {
  claim if settle(case) returns settled {
    every made in settled.counteroffers { is_acceptable(made.terms, made.request) }
  } by {
    if settle(case) returns settled {
      counteroffers.do_no_harm(
        settled.counteroffers,
        going_ahead(case, settled.decisions),
        case.today,
      )
    }
  }

  claim if settle(case) returns settled {
    every decision in settled.decisions {
      if refusal_in(decision) is some(refusal) {
        is_acceptable(refusal.nearest, decision.request)
          and is_acceptable(refusal.with_lesser_billing, decision.request)
      }
    }
  } by {
    if settle(case) returns settled {
      ahead = going_ahead(case, settled.decisions)
      alternatives.workable_is_acceptable(ahead, case.today)
      prove every decision in settled.decisions {
        if refusal_in(decision) is some(refusal) and refusal.nearest is some(found) {
          alternatives.is_workable(found, decision.request, ahead, case.today)
        }
      }
    }
  }
}

// Among the first `count`, the chosen requests are those that have their dates, in the same order.
proof fn chosen_in_order(
  requests: [Production],
  chosen: [Size],
  decisions: [Decision],
  count: Int,
) {
  require 0 <= count <= decisions.size, decisions.size == requests.size
  require every at, decision in decisions {
    decision.request == requests[at] and has_its_dates(decision) == chosen.has(at)
  }

  claim range_list(0, count).filter(at => chosen.has(at)).map(at => requests[at])
    == decisions[..count]
      .filter(decision => has_its_dates(decision))
      .map(decision => decision.request)

  if count > 0 { chosen_in_order(requests, chosen, decisions, count - 1) }
}

proof fn turns_respect_rights(made: [Counteroffer], decisions: [Decision], case: Case) {
  require counteroffers.wait_as_decided(made, decisions)
  require decisions.all(decision => respects_rights(decision, case))
  claim wait_for_their_holders(made, case)
}

proof fn standings_are_true(
  bookings: [Booking],
  case: Case,
  chosen: [Size],
  decisions: [Decision],
) {
  require every booking in bookings { stands_as_chosen(booking, case, chosen) }
  require decisions.size == case.requests.size
  require every at, decision in decisions {
    decision.request == case.requests[at]
      and has_its_dates(decision) == chosen.has(at)
      and (decision.verdict is :pending(_, _)) != case.rights_blocking(decision.request).is_empty()
  }

  claim every booking in bookings { has_true_standing(booking, case, decisions) }
}
