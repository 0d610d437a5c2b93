// Why a request doesn't fit beside the productions that are going ahead, and what would.
import ./alternatives { Alternative }
import ./clashes { Clash }
import ./productions { Day, Production }
import ./promises { can_coexist }

// `held` is a pending request whose dates are being kept for it.
pub type Standing = licensed | offered | held

pub data Booking { production: Production, standing: Standing }

pub data Obstacle { rival: Booking, clashes: List<Clash> }

pub data Refusal {
  opens_in_the_past: Bool,
  obstacles: List<Obstacle>,
  nearest: Alternative?,              // This is none if no dates would work on the requested terms.
  with_lesser_billing: Alternative?,  // This is only given if it's nearer than `nearest`.
}

// Whether the refusal names all that's in the request's way, and nothing that isn't.
pub spec fn has_true_reasons(
  refusal: Refusal,
  request: Production,
  booked: [Production],
  today: Day,
) -> Bool {
  refusal.opens_in_the_past == request.runs.any(run => run.opens < today)
    and refusal.obstacles.all(
      obstacle => booked.has(obstacle.rival.production) and is_in_the_way(obstacle, request)
    )
    and booked.all(
      rival => can_coexist(request, rival)
        or refusal.obstacles.any(obstacle => obstacle.rival.production == rival)
    )
}

pub spec fn is_in_the_way(obstacle: Obstacle, request: Production) -> Bool {
  obstacle.clashes.size > 0
    and obstacle.clashes.all(clash => clashes.is_real(clash, request, obstacle.rival.production))
}

pub spec fn has_sound_advice(
  refusal: Refusal,
  request: Production,
  booked: [Production],
  today: Day,
) -> Bool {
  if refusal.with_lesser_billing is some(found) {
    if not alternatives.is_workable_if_rebilled(found, request, booked, today) { return false }
    if refusal.nearest is some(kept) and kept.shift.abs() <= found.shift.abs() { return false }
  }

  nearer = refusal.with_lesser_billing else refusal.nearest
  alternatives.is_nearest(refusal.nearest, request, booked, today)
    and alternatives.has_no_nearer_rebilling(nearer, request, booked, today)
}

pub spec fn explains(
  refusal: Refusal,
  request: Production,
  bookings: [Booking],
  today: Day,
) -> Bool {
  opaque
  booked = bookings.map(booking => booking.production)
  refusal.obstacles.all(obstacle => bookings.has(obstacle.rival))
    and has_true_reasons(refusal, request, booked, today)
    and has_sound_advice(refusal, request, booked, today)
}

pub fn explain(request: Production, bookings: [Booking], today: Day) -> Refusal {
  claim explains(result, request, bookings, today)

  rivals = bookings.filter(booking => not clashes.are_compatible(request, booking.production))
  booked = bookings.map(booking => booking.production)
  nearest = alternatives.nearest_dates(request, booked, today)
  rebilled = alternatives.nearest_with_any_billing(request, booked, today)
  Refusal {
    opens_in_the_past: request.opens_before(today),
    obstacles: rivals.map(rival => Obstacle {
      rival,
      clashes: clashes.between(request, rival.production),
    }),
    nearest,
    with_lesser_billing: if_nearer(rebilled, nearest),
  }
}

fn if_nearer(candidate: Alternative?, other: Alternative?) -> Alternative? {
  found = try candidate
  if other is some(rival) and rival.shift.abs() <= found.shift.abs() { none } else { found }
}
