// The spec's promises, stated for the proofs. They repeat the rules in their own words on purpose,
// so that a slip in the code can't change them too.
import unicode
import ./atlas { Atlas, Place, Territory }
import ./productions { Day, Premiere, Production, Run, Theater }
import ./rights { Right }

// Whether the names differ at most in their case and outer spaces.
pub spec fn names_match(a: Str, b: Str) -> Bool { unicode.name_key(a) == unicode.name_key(b) }

// Whether the two places use one spelling for each name that they share.
pub spec fn are_spelled_alike(a: Place, b: Place) -> Bool {
  opaque
  if names_match(a.name, b.name) { return a == b }
  if not names_match(a.country, b.country) { return true }
  a.country == b.country and (a.region == b.region or not names_match(a.region, b.region))
}

pub spec fn lies_in(place: Place, territory: Territory) -> Bool {
  opaque
  match territory {
    :world => true
    :country(name) => names_match(name, place.country)
    :region(country, name) =>
      names_match(name, place.region) and names_match(country, place.country)
    :places(listed) => listed.has(place)
    :around(area) => area.places.has(place)
  }
}

pub spec fn share_a_place(a: Territory, b: Territory, world: Atlas) -> Bool {
  world.places.any(place => lies_in(place, a) and lies_in(place, b))
}

pub spec fn is_within(place: Place, radius: Int, center: Place, world: Atlas) -> Bool {
  world.distance(center, place) is some(distance) and distance <= radius
}

// Whether two listed distances, through any place, add up to the radius or less.
pub spec fn is_within_two_legs(place: Place, radius: Int, center: Place, world: Atlas) -> Bool {
  any via in world.places {
    world.distance(center, via) is some(first) and is_within(place, radius - first, via, world)
  }
}

// Whether the place has no listed distance from the center, and can't be taken as outside the
// radius.
pub spec fn needs_distance(place: Place, radius: Int, center: Place, world: Atlas) -> Bool {
  world.distance(center, place) is none
    and (radius > world.unlisted_farther_than or is_within_two_legs(place, radius, center, world))
}

// Whether the atlas knows all that the territory names, and gives its radius the same places.
pub spec fn is_true_to(territory: Territory, world: Atlas) -> Bool {
  opaque
  match territory {
    :world => true
    :country(_) | :region(_, _) => world.places.any(place => lies_in(place, territory))
    :places(listed) => listed.all(place => world.places.has(place))
    :around(area) => world.places.has(area.center)
      and area.places
        == world.places.filter(place => is_within(place, area.radius, area.center, world))
      and not world.places.any(place => needs_distance(place, area.radius, area.center, world))
  }
}

pub spec fn is_on_atlas(production: Production, world: Atlas) -> Bool {
  every run in production.runs {
    world.places.has(run.place)
      and if run.exclusivity is some(terms) { is_true_to(terms.area, world) } else { true }
  }
}

// Whether the visitor plays on any day that the owner has reserved, inside the owner's area.
pub spec fn trespasses(visitor: Run, owner: Run) -> Bool {
  terms = owner.exclusivity else return false
  first_shared_day = max(visitor.opens, owner.opens - terms.days_before)
  last_shared_day = min(visitor.closes, owner.closes + terms.days_after)
  lies_in(visitor.place, terms.area) and first_shared_day <= last_shared_day
}

// Whether the billed run's premiere, if it has one, is still true when the other run is staged.
pub spec fn premiere_survives(billed: Run, other: Run) -> Bool {
  if billed.premiere is none or billed.opens < other.opens { return true }
  if other.place.country != billed.place.country { return billed.premiere != :world }
  billed.premiere == :regional and other.place.region != billed.place.region
}

// Whether staging `other` leaves every promise that was made to `promised` intact.
pub spec fn honors(other: Production, promised: Production) -> Bool {
  every run in promised.runs {
    every other_run in other.runs {
      premiere_survives(run, other_run)
        and (other.theater.key == promised.theater.key or not trespasses(other_run, run))
    }
  }
}

// Whether both runs are billed as the very same premiere, whatever their dates.
pub spec fn is_same_premiere(a: Run, b: Run) -> Bool {
  match (a.premiere, b.premiere) {
    (some(:world), some(:world)) => true
    (some(:national), some(:national)) => a.place.country == b.place.country
    (some(:regional), some(:regional)) =>
      a.place.country == b.place.country and a.place.region == b.place.region
    else => false
  }
}

pub spec fn shares_no_premiere(a: Production, b: Production) -> Bool {
  every run in a.runs {
    every other_run in b.runs { not is_same_premiere(run, other_run) }
  }
}

// Whether one theater would be licensed twice for the same place and day.
pub spec fn is_double_booked(a: Production, b: Production) -> Bool {
  a.theater.key == b.theater.key and any run in a.runs {
    any other in b.runs {
      run.place == other.place and max(run.opens, other.opens) <= min(run.closes, other.closes)
    }
  }
}

// Whether they have the same theater and the same stops, in any order, whatever their other terms.
pub spec fn is_same_production(a: Production, b: Production) -> Bool {
  a.theater.key == b.theater.key
    and is_permutation(
      a.runs.map(run => (run.place.name, run.opens, run.closes)),
      b.runs.map(run => (run.place.name, run.opens, run.closes)),
    )
}

// Whether some request is the same production as a signed license or an earlier request.
pub spec fn has_a_repeat(requests: [Production], licensed: [Production]) -> Bool {
  any at, request in requests {
    (licensed + requests[..at]).any(earlier => is_same_production(request, earlier))
  }
}

pub spec fn can_coexist(a: Production, b: Production) -> Bool {
  honors(a, b) and honors(b, a) and not is_double_booked(a, b)
}

// Whether the right applies to this theater: it isn't the holder, which hasn't said no to it.
pub spec fn binds(right: Right, theater: Theater) -> Bool {
  not right.is_declined
    and right.holder.key != theater.key
    and every released in right.declined_for { released.key != theater.key }
}

pub spec fn must_ask_first(right: Right, request: Production, world: Atlas, today: Day) -> Bool {
  if not binds(right, request.theater) { return false }
  today <= (right.expires else today) and any run in request.runs {
    lies_in(run.place, right.territory)
      or (run.exclusivity is some(terms) and share_a_place(terms.area, right.territory, world))
  }
}

pub spec fn can_join(request: Production, booked: [Production], today: Day) -> Bool {
  request.runs.all(run => run.opens >= today) and booked.all(rival => can_coexist(request, rival))
}

// Whether the requests at these positions could all be licensed.
pub spec fn is_possible(
  lineup: [Size],
  requests: [Production],
  licensed: [Production],
  today: Day,
) -> Bool {
  lineup.all(at => at < requests.size and can_join(requests[at], licensed, today))
    and lineup.all(a => lineup.all(b => a == b or can_coexist(requests[a], requests[b])))
}

pub spec fn are_all_marked(lineup: [Size], requests: [Production]) -> Bool {
  lineup.all(at => at < requests.size and requests[at].our_choice)
}

// Whether `other` has every marked request that `lineup` has.
pub spec fn keeps_choices(other: [Size], lineup: [Size], requests: [Production]) -> Bool {
  every at, request in requests {
    if request.our_choice and lineup.has(at) { other.has(at) }
  }
}

pub spec fn guaranteed_cents(lineup: [Size], requests: [Production]) -> Int {
  range_list(0, requests.size)
    .sum(at => if lineup.has(at) { requests[at].guarantee.units } else { 0 })
}

pub spec fn marked_cents(lineup: [Size], requests: [Production]) -> Int {
  range_list(0, requests.size).sum(at => if lineup.has(at) and requests[at].our_choice {
    requests[at].guarantee.units
  } else {
    0
  })
}

pub spec fn granted_count(lineup: [Size], requests: [Production]) -> Int {
  range_list(0, requests.size).sum(at => if lineup.has(at) { 1 } else { 0 })
}

// Whether `moved` is the request with every date `shift` days later, and nothing else changed.
pub spec fn is_moved(moved: Production, request: Production, shift: Int) -> Bool {
  differs_only_in_runs(moved, request)
    and every stop, run in request.runs { is_moved_run(moved.runs[stop], run, shift) }
}

pub spec fn differs_only_in_runs(a: Production, b: Production) -> Bool {
  a.theater == b.theater
    and a.guarantee == b.guarantee
    and a.same_weekday == b.same_weekday
    and a.same_billing == b.same_billing
    and a.our_choice == b.our_choice
    and a.runs.size == b.runs.size
}

pub spec fn is_moved_run(moved: Run, run: Run, shift: Int) -> Bool {
  moved.opens == run.opens + shift
    and moved.closes == run.closes + shift
    and moved.place == run.place
    and moved.premiere == run.premiere
    and moved.exclusivity == run.exclusivity
    and moved.free == run.free
}

// Like `is_moved`, except that any run's billing may be lower than the one that it asked for.
pub spec fn is_rebilled(moved: Production, request: Production, shift: Int) -> Bool {
  differs_only_in_runs(moved, request)
    and every stop, run in request.runs { is_rebilled_run(moved.runs[stop], run, shift) }
}

pub spec fn is_rebilled_run(moved: Run, run: Run, shift: Int) -> Bool {
  moved.opens == run.opens + shift
    and moved.closes == run.closes + shift
    and moved.place == run.place
    and prestige(moved.premiere) <= prestige(run.premiere)
    and moved.exclusivity == run.exclusivity
    and moved.free == run.free
}

pub spec fn prestige(billing: Premiere?) -> Int {
  match billing {
    none => 0
    some(:regional) => 1
    some(:national) => 2
    some(:world) => 3
  }
}

pub spec fn is_free_on(day: Int, run: Run) -> Bool {
  periods = run.free else return true
  run.opens <= day <= run.closes or periods.any(period => period.first <= day <= period.last)
}

pub spec fn is_free_when_moved(run: Run, shift: Int) -> Bool {
  opaque
  every day in run.opens + shift..run.closes + shift + 1 { is_free_on(day, run) }
}

// Whether the theater hasn't ruled out moving by this many days.
pub spec fn can_take_dates(request: Production, shift: Int) -> Bool {
  (shift % 7 == 0 or not request.same_weekday)
    and request.runs.all(run => is_free_when_moved(run, shift))
}
