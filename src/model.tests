// A slow, plain model of the spec, which tries every set of requests and every day. It uses the
// library's records but none of its rules.
import random
import ./alternatives { Alternative }
import ./atlas { Place, Territory }
import ./cases { Case }
import ./counteroffers { Counteroffer }
import ./fixtures { City, cities, exclusive, free_during, run_in, staged_by }
import ./productions { Day, Exclusivity, Money, Premiere, Production, Run, Theater }
import ./refusals { Refusal }
import ./rights { Right }
import ./settlement
import ./signed { SignedClash }

// Every generated date and exclusion period lies well within this many days of every other, even
// after nine counteroffers that each follow the one before.
const horizon = 70 + 9 * 50

fn milepost(place: Place) -> Int {
  city = City.from_name(place.name) else panic("every place is one of the cities")
  city.milepost
}

fn covers(territory: Territory, place: Place) -> Bool {
  match territory {
    :world => true
    :country(country) => country.equals_no_case_ascii(place.country)
    :region(country, region) =>
      country.equals_no_case_ascii(place.country) and region.equals_no_case_ascii(place.region)
    :places(listed) => listed.has(place)
    :around(area) => (milepost(area.center) - milepost(place)).abs() <= area.radius
  }
}

fn spoils(other: Run, billed: Run) -> Bool {
  territory: Territory = match billed.premiere {
    none => return false
    some(:world) => :world
    some(:national) => :country(billed.place.country)
    some(:regional) => :region(billed.place.country, billed.place.region)
  }

  covers(territory, other.place) and not billed.opens < other.opens
}

fn plays_during(run: Run, first: Int, last: Int) -> Bool {
  any day in run.opens..run.closes + 1 { first <= day <= last }
}

fn harms(a: Production, b: Production) -> Bool {
  a.runs.any(run => b.runs.any(victim => {
    if spoils(run, victim) { return true }
    if a.theater.name == b.theater.name {
      return run.place == victim.place and plays_during(run, victim.opens, victim.closes)
    }

    victim.exclusivity is some(terms)
      and covers(terms.area, run.place)
      and plays_during(run, victim.opens - terms.days_before, victim.closes + terms.days_after)
  }))
}

// Whether the request would play in the place, or keep others out of it, at any time.
fn takes_up(request: Production, place: Place) -> Bool {
  request.runs.any(
    run => run.place == place or (run.exclusivity is some(terms) and covers(terms.area, place))
  )
}

fn works(request: Production, others: [Production], today: Int) -> Bool {
  request.runs.all(run => run.opens >= today)
    and others.all(other => not harms(request, other) and not harms(other, request))
}

fn best_lineup(case: Case) -> List<Size> {
  var lineups: List<List<Size>> = [[]]
  for at, request in case.requests {
    lineups = lineups.flat_map(lineup => {
      var options: List<List<Size>> = [lineup]
      if works(request, going_ahead(case, lineup), case.today) { options.insert(0, lineup + [at]) }
      options
    })
  }

  lineups.sort_by(lineup => (-lineup.sum(at => case.requests[at].guarantee.units), -lineup.size))
  ours = lineups.filter(lineup => lineup.all(at => case.requests[at].our_choice))[0]
  lineups.filter(lineup => ours.all(at => lineup.has(at)))[0]
}

fn going_ahead(case: Case, lineup: [Size]) -> List<Production> {
  case.licensed + lineup.map(at => case.requests[at])
}

fn is_free(run: Run, day: Int) -> Bool {
  periods = run.free else return true
  plays_during(run, day, day) or periods.any(period => period.first <= day <= period.last)
}

fn can_take(request: Production, shift: Int) -> Bool {
  if request.same_weekday and shift % 7 != 0 { return false }
  request.runs.all(run => every day in run.opens..run.closes + 1 { is_free(run, day + shift) })
}

fn nearest(request: Production, others: [Production], today: Int) -> Alternative? {
  for distance in 0..horizon {
    for shift in [distance, -distance] {
      if not can_take(request, shift) { continue }
      runs =
        request.runs.map(run => Run { ..run, opens: run.opens + shift, closes: run.closes + shift })
      production = Production { ..request, runs }
      if works(production, others, today) { return Alternative { shift, production } }
    }
  }

  none
}

// Gives each stop the best premiere that nobody spoils, up to the one that it asked for.
fn with_best_billings(
  unbilled: Production,
  request: Production,
  others: [Production],
) -> Production {
  runs = List.filled_by(request.runs.size, stop => {
    run = unbilled.runs[stop]
    wanted = request.runs[stop].premiere else return run
    options = Premiere.all[Int(wanted)..].map(premiere => Run { ..run, premiere })
    options.first_where(
      billed => not others.any(other => other.runs.any(rival => spoils(rival, billed)))
    ) else run
  })

  Production { ..request, runs }
}

fn nearest_rebilled(request: Production, others: [Production], today: Int) -> Alternative? {
  if request.same_billing { return none }
  unbilled = Production { ..request, runs: request.runs.map(run => Run { ..run, premiere: none }) }
  found = try nearest(unbilled, others, today)
  Alternative { ..found, production: with_best_billings(found.production, request, others) }
}

fn expect_refusal(refusal: Refusal, request: Production, others: [Production], today: Int) {
  rivals = others.filter(other => harms(request, other) or harms(other, request))
  expect refusal.obstacles.map(obstacle => obstacle.rival.production) == rivals
  expect refusal.obstacles.all(obstacle => not obstacle.clashes.is_empty())
  expect refusal.opens_in_the_past == not works(request, [], today)
  expect refusal.opens_in_the_past or not rivals.is_empty()
  expect refusal.nearest == nearest(request, others, today)

  fallback = nearest_rebilled(request, others, today)
  is_nearer =
    fallback is some(found) and found.shift.abs() < (refusal.nearest?.shift else horizon).abs()
  expect (refusal.with_lesser_billing is not none) == is_nearer
  if refusal.with_lesser_billing is some(rebilled) {
    expect rebilled == fallback and works(rebilled.production, others, today)
  }
}

fn expect_signed_clashes(found: [SignedClash], licensed: [Production]) {
  var expected = List<(Production, List<Production>)>()
  for at, license in licensed {
    rivals = licensed[..at].filter(other => harms(license, other) or harms(other, license))
    if not rivals.is_empty() { expected.push((license, rivals)) }
  }

  expect expected == found.map(
    entry => (entry.license, entry.obstacles.map(obstacle => obstacle.rival.production))
  )
}

fn holders_for(request: Production, case: Case) -> List<Right> {
  case.rights.filter(right => {
    not right.is_declined
      and not (right.expires is some(day) and day < case.today)
      and right.holder.name != request.theater.name
      and not right.declined_for.any(
        theater => theater.name.trim().equals_no_case_ascii(request.theater.name)
      )
      and cities.places.any(place => covers(right.territory, place) and takes_up(request, place))
  })
}

fn best_left(request: Production, others: [Production], today: Int) -> Alternative? {
  nearest(request, others, today) else nearest_rebilled(request, others, today)
}

fn modeled_counteroffers(case: Case, lineup: [Size]) -> List<Counteroffer> {
  booked = going_ahead(case, lineup)
  var waiting = List.filled_by(case.requests.size, at => at).filter(at => not lineup.has(at))
  var made = List<Counteroffer>()
  while not waiting.is_empty() {
    marked = waiting.filter(at => case.requests[at].our_choice)
    group = if marked.is_empty() { waiting } else { marked }
    largest = group.map(at => case.requests[at].guarantee).max()
    next = group.first_where(at => case.requests[at].guarantee == largest) else panic("one has it")
    request = case.requests[next]
    waiting.retain(at => at != next)
    earlier = made.filter_map(other => other.terms?.production)
    if_first = best_left(request, booked, case.today)
    made.push(Counteroffer {
      request,
      terms: best_left(request, booked + earlier, case.today),
      waits_for: holders_for(request, case),
      makes_way_for: earlier.filter(
        other => if_first is some(wanted) and not works(wanted.production, [other], case.today)
      ),
    })
  }

  made
}

fn expect_as_modeled(case: Case) {
  lineup = best_lineup(case)
  settled = settlement.settle(case)
  expect_signed_clashes(settled.signed_clashes, case.licensed)
  expected = modeled_counteroffers(case, lineup)
  expect settled.counteroffers == expected
  expect settled.counteroffer_total()
    == expected
      .filter(made => made.terms is not none and made.waits_for.is_empty())
      .sum(made => made.request.guarantee)

  expect settled.decisions.map(decision => decision.request) == case.requests
  for at, request in case.requests {
    holders = holders_for(request, case)
    asked = settled.holders_to_ask()
      .filter(inquiry => inquiry.waiting.has(request))
      .map(inquiry => inquiry.right)
    expect asked.all(right => holders.has(right)) and holders.all(right => asked.has(right))

    verdict = settled.decisions[at].verdict
    refusal: Refusal? = match verdict {
      :offered | :pending(_, none) => none
      :turned_down(reasons) | :pending(_, some(reasons)) => reasons
    }

    expect (verdict == :pending(holders, refusal)) == not holders.is_empty()
    expect (refusal is none) == lineup.has(at)
    if refusal is some(reasons) {
      expect_refusal(reasons, request, going_ahead(case, lineup), case.today)
    }
  }
}

fn random_territory(edit rng: random.Rng) -> Territory {
  place = cities.places[rng.below(5)]
  territories: List<Territory> = [
    :world,
    :country(place.country),
    :country(place.country.lower_ascii()),
    :region(place.country, place.region),
    :region(place.country.lower_ascii(), place.region.upper_ascii()),
    :places([place]),
    cities.around(place, 80),
  ]
  territories[rng.below(territories.size)]
}

fn random_run(edit rng: random.Rng) -> Run {
  opens = rng.below(30)
  run = run_in(City.all[rng.below(5)], opens, opens + rng.below(5), Premiere.all.get(rng.below(9)))
  if rng.chance(0.4) { return run }
  if rng.chance(0.2) {
    terms = Exclusivity { area: random_territory(edit rng), days_after: rng.below(6) }
    return Run { ..run, exclusivity: terms }
  }

  exclusive(run, [0, 10, 90, 1000][rng.below(4)], rng.below(6), rng.below(6))
}

fn random_period(edit rng: random.Rng) -> (Day, Day) {
  first = rng.below(45)
  (first, first + rng.below([3, 20][rng.below(2)]))
}

// The optional terms that a generated case may use. A new feature gets a field here.
data Features { has_limits: Bool = false, marked_share: F64 = 0, has_releases: Bool = false }

fn with_random_limits(production: Production, edit rng: random.Rng) -> Production {
  runs = production.runs.map(run => {
    if rng.chance(0.5) { return run }
    free_during(run, List.filled_by(rng.below(7), _ => random_period(edit rng)))
  })

  Production { ..production, runs, same_weekday: rng.chance(0.4), same_billing: rng.chance(0.3) }
}

fn random_production(features: Features, edit rng: random.Rng) -> Production {
  loop {
    runs = List.filled_by([1, 1, 2, 3][rng.below(4)], _ => random_run(edit rng))
    if not productions.keeps_own_premieres(runs) { continue }

    var production = staged_by("Theater {rng.below(7)}", runs, Money.units(rng.below(6)))
    production.our_choice = rng.chance(features.marked_share)
    return if features.has_limits { with_random_limits(production, edit rng) } else { production }
  }
}

fn random_right(features: Features, edit rng: random.Rng) -> Right {
  releases = if features.has_releases { rng.below(6) } else { 0 }
  Right {
    holder: Theater("Theater {rng.below(7)}"),
    territory: random_territory(edit rng),
    expires: if rng.chance(0.8) { rng.below(8) } else { none },
    is_declined: rng.chance(0.2),
    declined_for: List.filled_by(releases, _ => Theater(" THEATER {rng.below(8)}")),
  }
}

fn random_case(features: Features, edit rng: random.Rng) -> Case {
  Case {
    atlas: cities,
    today: rng.below(6),
    requests: List.filled_by(rng.below(10), _ => random_production(features, edit rng)),
    licensed: List.filled_by(rng.below(3), _ => random_production(features, edit rng)),
    rights: List.filled_by(rng.below(4), _ => random_right(features, edit rng)),
  }
}

// Each feature is left out of half the cases, since one can hide a slip in another, or cause one.
test "a settlement matches the model, with any mix of limits, marks and declined_for" (seed: u32) {
  var rng = random.new(seed)

  // A slow test is given few seeds, so each one draws many cases.
  for _ in 0..64 {
    features = Features {
      has_limits: rng.chance(0.5),
      marked_share: if rng.chance(0.5) { rng.float() } else { 0 },
      has_releases: rng.chance(0.5),
    }

    expect_as_modeled(random_case(features, edit rng))
  }
}

test "many signed licenses, past or future, clash as the model says" (seed: u32) {
  var rng = random.new(seed)
  licensed = List.filled_by(rng.below(9), _ => random_production(Features {}, edit rng))
  expect_as_modeled(Case { atlas: cities, today: rng.below(50), requests: [], licensed })
}
