// Why a request doesn't fit beside the productions that are going ahead, and what would.
import ./alternatives { Alternative }
import ./clashes { Clash }
import ./productions { Day, Production }
import ./promises { can_join }

// `held` is a pending request whose dates are being kept for it.
pub type Standing = licensed | offered | held

pub data Booking { production: Production, standing: Standing }

pub data Obstacle { rival: Booking, clashes: List<Clash> }

pub data Refusal {
  opens_in_the_past: Bool,
  obstacles: List<Obstacle>,
  nearest: Alternative?,              // This is none if no dates would work on the requested terms.
  with_lesser_billing: Alternative?,  // This is only given if it's nearer than `nearest`.
}

pub spec fn has_sound_advice(
  refusal: Refusal,
  request: Production,
  booked: [Production],
  today: Day,
) -> Bool {
  if refusal.with_lesser_billing is some(found) and not can_join(found.production, booked, today) {
    return false
  }

  alternatives.is_nearest(refusal.nearest, request, booked, today)
}

pub fn explain(request: Production, bookings: [Booking], today: Day) -> Refusal {
  claim has_sound_advice(result, request, bookings.map(booking => booking.production), today)

  rivals = bookings.filter(booking => not clashes.are_compatible(request, booking.production))
  booked = bookings.map(booking => booking.production)
  nearest = alternatives.nearest_dates(request, booked, today)
  rebilled = alternatives.nearest_with_any_billing(request, booked, today)
  Refusal {
    opens_in_the_past: request.opens_before(today),
    obstacles: rivals.map(rival => Obstacle {
      rival,
      clashes: clashes.between(request, rival.production),
    }),
    nearest,
    with_lesser_billing: if_nearer(rebilled, nearest),
  }
}

fn if_nearer(candidate: Alternative?, other: Alternative?) -> Alternative? {
  found = try candidate
  if other is some(rival) and rival.shift.abs() <= found.shift.abs() { none } else { found }
}
