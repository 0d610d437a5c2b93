// Why counteroffers that are each the best in their turn can all be signed, and can all be taken.
part of counteroffers

// A turn's first choice comes from its refusal, and is just what it would get by going first.
pub proof fn suggestions_hold_the_best_terms(request: Production, bookings: [Booking], today: Day) {
  claim if refusals.explain(request, bookings, today) returns refusal {
    best_suggested(refusal)
      == best_terms(request, bookings.map(booking => booking.production), today)
  }
}

proof fn best_terms_work(made: [Counteroffer], booked: [Production], today: Day, at: Int) {
  require are_best_in_turn(made, booked, today), 0 <= at < made.size
  claim alternatives.is_acceptable(made[at].terms, made[at].request)
  claim if made[at].terms is some(terms) {
    alternatives.is_workable_if_rebilled(
      terms,
      made[at].request,
      booked + proposed(made[..at]),
      today,
    )
  }

  alternatives.workable_is_acceptable(booked + proposed(made[..at]), today)
}

proof fn fits_beside_earlier(made: [Counteroffer], booked: [Production], today: Day, at: Int) {
  require are_best_in_turn(made, booked, today), 0 <= at < made.size
  claim if made[at].terms is some(ours) {
    can_join(ours.production, booked, today) and every earlier in 0..at {
      if made[earlier].terms is some(theirs) { can_coexist(ours.production, theirs.production) }
    }
  }

  best_terms_work(made, booked, today, at)
}

pub proof fn do_no_harm(made: [Counteroffer], booked: [Production], today: Day) {
  require are_best_in_turn(made, booked, today)
  claim every at, one in made { alternatives.is_acceptable(one.terms, one.request) } by {
    best_terms_work(made, booked, today, at)
  }

  claim every at, one in made {
    if one.terms is some(ours) {
      can_join(ours.production, booked, today) and every earlier in 0..at {
        if made[earlier].terms is some(theirs) { can_coexist(ours.production, theirs.production) }
      }
    }
  } by {
    fits_beside_earlier(made, booked, today, at)
  }
}

// If only marked turns come before a marked one, no unmarked counteroffer is ever in its way.
pub proof fn marked_turns_come_first(made: [Counteroffer], booked: [Production], today: Day) {
  require are_best_in_turn(made, booked, today), only_make_way_for_earlier(made)
  require every at, one in made {
    if one.request.our_choice { made[..at].all(earlier => earlier.request.our_choice) }
  }

  claim every at, one in made {
    if one.request.our_choice {
      marked = made[..at].filter(earlier => earlier.request.our_choice)
      is_best_left(one.terms, one.request, booked + proposed(marked), today)
        and one.makes_way_for.all(rival => rival.our_choice)
    }
  }

  prove every at, one in made {
    if one.terms is some(terms) { terms.production.our_choice == one.request.our_choice }
  } by {
    best_terms_work(made, booked, today, at)
  }
}
