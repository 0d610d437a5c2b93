import ./answer { Inquiry }
import ./atlas { Territory }
import ./fixtures { cities, exclusive, run_in, staged_by }
import ./productions { Exclusivity, Money, Run, Theater }

fn outcomes(case: Case) -> List<Text> {
  settle(case).decisions.map(decision => match decision.verdict {
    :offered => "offered"
    :pending(_, none) => "held"
    :pending(_, some(_)) => "pending"
    :turned_down(_) => "turned down"
  })
}

// Two theaters want the world premiere, and a third has first refusal on the Northeast.
fn contested() -> Case {
  Case {
    atlas: cities,
    today: 0,
    requests: [
      staged_by("Small", [run_in(:chicago, 50, 60, :world)], 100),
      staged_by("Large", [run_in(:boston, 70, 80, :world)], 900),
    ],
    rights: [
      Right { holder: Theater("Holder"), territory: :region("US", "Northeast"), expires: 9 },
    ],
  }
}

expect settle(Case { atlas: cities, today: 0, requests: [] }).decisions.is_empty()

test "two offers outrank one larger offer that excludes them both" {
  requests: List<Production> = [
    staged_by("Large", [exclusive(run_in(:chicago, 10, 40), 100)], 10),
    staged_by("Second", [run_in(:evanston, 10, 20)], 5),
    staged_by("First", [run_in(:milwaukee, 30, 40)], 5.01),
  ]
  settled = settle(Case { atlas: cities, today: 0, requests })
  expect settled.offers() == [requests[2], requests[1]]
  expect settled.total_guarantee() == 10.01
  expect settled.decisions[0].verdict is :turned_down(refusal)
    and refusal.obstacles.map(obstacle => obstacle.rival.production) == requests[1..]
}

test "equal offers are ranked as they were listed" {
  requests = ["B", "C", "A"].map(name => staged_by(name, [run_in(:boston, 10, 20)], 5))
  expect settle(Case { atlas: cities, today: 0, requests }).offers() == requests
}

test "the largest total that a case allows is added up exactly" {
  requests: List<Production> = [
    staged_by("Rich", [run_in(:boston, 10, 20)], Money.units(Int.max_value() - 1)),
    staged_by("Poor", [run_in(:chicago, 10, 20)], 0.01),
  ]
  expect settle(Case { atlas: cities, today: 0, requests }).total_guarantee().units
    == Int.max_value()
}

test "a request that guarantees nothing is only turned down for a rival" {
  requests: List<Production> = [
    staged_by("Paying", [exclusive(run_in(:chicago, 10, 40), 50)], 10),
    staged_by("Near", [exclusive(run_in(:evanston, 10, 20), 80)], 0),
    staged_by("Only near the loser", [run_in(:milwaukee, 10, 20)], 0),
    staged_by("Far", [run_in(:boston, 10, 20)], 0),
  ]
  expect outcomes(Case { atlas: cities, today: 0, requests })
    == ["offered", "turned down", "offered", "offered"]
}

test "a pending request keeps its premiere until the right ends" {
  case = contested()
  expect outcomes(case) == ["turned down", "held"]
  expect settle(case).holders_to_ask()
    == [Inquiry { right: case.rights[0], waiting: [case.requests[1]] }]
  expect settle(case).decisions[0].verdict is :turned_down(refusal)
    and refusal.obstacles[0].rival.standing == :held
  expect outcomes(Case { ..case, today: 9 }) == ["turned down", "held"]
  expect outcomes(Case { ..case, today: 10 }) == ["turned down", "offered"]
}

test "a declined right frees the request, and nobody is asked" {
  var case = contested()
  case.rights[0].is_declined = true
  expect outcomes(case) == ["turned down", "offered"]
  expect settle(case).holders_to_ask().is_empty()
}

test "each holder is asked once, and only about what its right blocks" {
  midwest = Right { holder: Theater("Prairie"), territory: :region("US", "Midwest") }
  national = Right { holder: Theater("Small"), territory: :country("US") }
  worldwide = Right { holder: Theater("Globe"), territory: :world }
  abroad = Right { holder: Theater("Shannon"), territory: :country("Ireland") }
  case = Case { ..contested(), rights: [abroad, midwest, worldwide, national, worldwide] }
  expect settle(case).holders_to_ask() == [
    Inquiry { right: midwest, waiting: [case.requests[0]] },
    Inquiry { right: worldwide, waiting: case.requests },
    Inquiry { right: national, waiting: [case.requests[1]] },
  ]
}

test "a blocked request stays pending even when it's outbid" {
  var case = contested()
  case.requests[0].guarantee = 901
  expect outcomes(case) == ["offered", "pending"]
}

test "a production that closed long ago has used up the world premiere" {
  past = staged_by("Fringe", [run_in(:limerick, -900, -890)])
  expect outcomes(Case { ..contested(), rights: [], licensed: [past] })
    == ["turned down", "turned down"]
}

test "a request may open today, but not yesterday" {
  expect outcomes(Case { ..contested(), today: 70 }) == ["turned down", "offered"]
  expect outcomes(Case { ..contested(), today: 71 }) == ["turned down", "turned down"]
}

test "a theater that loses the world premiere is told what it could still have" {
  :turned_down(refusal) = settle(contested()).decisions[0].verdict else panic("it was outbid")
  expect refusal.nearest is none
  expect refusal.with_lesser_billing?.production
    == staged_by("Small", [run_in(:chicago, 71, 81, :regional)], 100)
}

test "a right blocks however its country or region is written" {
  var case = contested()
  case.rights[0].territory = each(Territory.country("us"), Territory.region(" Us", "NORTHEAST "))
  expect outcomes(case)[1] == "held"
}

test "an exclusivity holds however its country or region is written" {
  area = each(Territory.country("us"), Territory.region(" Us", "MIDWEST "))
  owner = Run { ..run_in(:chicago, 10, 20), exclusivity: Exclusivity { area } }
  requests: List<Production> = [
    staged_by("Owner", [owner], 2),
    staged_by("Near", [run_in(:milwaukee, 10, 20)], 1),
    staged_by("Abroad", [run_in(:limerick, 10, 20)], 1),
  ]
  expect outcomes(Case { atlas: cities, today: 0, requests })
    == ["offered", "turned down", "offered"]
}

fn only_chicago() -> Atlas {
  var world = Atlas.new(unlisted_farther_than: 100)
  world.add_place("Chicago", "Midwest", "US")
  world
}

// Chicago asks for this area, and another town asks for the same days.
fn neighbors(world: Atlas, area: Territory, town: Str) -> Case {
  owner = Run {
    place: world.place("Chicago"),
    opens: 10,
    closes: 20,
    exclusivity: Exclusivity { area },
  }

  visitor = Run { place: world.place(town), opens: 10, closes: 20 }
  requests: List<Production> = [staged_by("Owner", [owner], 2), staged_by("Visitor", [visitor], 1)]
  Case { atlas: world, today: 0, requests }
}

test "an area that was taken before a nearby place or its distance was added is refused" {
  var world = only_chicago()
  chicago = world.place("Chicago")
  before_place = world.around(chicago, 50)
  world.add_place("Evanston", "Midwest", "US")
  before_distance = world.around(chicago, 50)
  world.add_distance(chicago, world.place("Evanston"), 14)

  for area in [before_place, before_distance] {
    case = neighbors(world, area, "Evanston")
    expect settle(case) fails :outdated_area("Chicago")

    alone = Case { ..case, requests: [case.requests[1]] }
    right = Right { holder: Theater("Holder"), territory: area }
    expect settle(Case { ..alone, licensed: [case.requests[0]] }) fails :outdated_area("Chicago")
    expect settle(Case { ..alone, rights: [right] }) fails :outdated_area("Chicago")
  }

  expect outcomes(neighbors(world, world.around(chicago, 50), "Evanston"))
    == ["offered", "turned down"]
}

test "an area outlasts a new place only if that's known to be outside it" {
  var world = only_chicago()
  narrow = world.around(world.place("Chicago"), 100)
  wide = world.around(world.place("Chicago"), 101)
  world.add_place("Boston", "Northeast", "US")
  expect outcomes(neighbors(world, narrow, "Boston")) == ["offered", "offered"]
  expect settle(neighbors(world, wide, "Boston")) fails :missing_distance("Chicago", "Boston")
}

test "an area is refused if distances that were added later show that one was forgotten" {
  var world = only_chicago()
  world.add_place("Evanston", "Midwest", "US")
  world.add_place("Milwaukee", "Midwest", "US")
  chicago = world.place("Chicago")
  evanston = world.place("Evanston")
  world.add_distance(chicago, evanston, 14)
  area = world.around(chicago, 94)
  world.add_distance(world.place("Milwaukee"), evanston, 80)

  case = neighbors(world, area, "Milwaukee")
  alone = Case { ..case, requests: [case.requests[1]] }
  licensed = Case { ..alone, licensed: [case.requests[0]] }
  held = Case { ..alone, rights: [Right { holder: Theater("Holder"), territory: area }] }
  expect settle(each(case, licensed, held)) fails :missing_distance("Chicago", "Milwaukee")
}

fn with_right_in(territory: Territory) -> Case {
  Case { ..contested(), rights: [Right { holder: Theater("Holder"), territory }] }
}

test "a country or a region that the atlas doesn't have is refused" {
  expect settle(with_right_in(:country("USA"))) fails :unknown_country("USA")
  expect settle(with_right_in(:region("Ireland", "Northeast"))) fails :unknown_region(
    "Ireland",
    "Northeast",
  )
}

test "a place from another atlas is refused" {
  other = only_chicago()
  place = other.place("Chicago")
  request = staged_by("Stranger", [Run { place, opens: 1, closes: 2 }])
  expect settle(Case { ..contested(), requests: [request] }) fails :foreign_place("Chicago")
  expect settle(with_right_in(:places([place]))) fails :foreign_place("Chicago")
  expect settle(with_right_in(other.around(place, 0))) fails :foreign_place("Chicago")
}

fn marked(request: Production) -> Production { Production { ..request, our_choice: true } }

test "our choice beats any guarantee, even if it guarantees nothing" {
  requests: List<Production> = [
    staged_by("Rich", [run_in(:boston, 10, 20, :world)], Money.units(Int.max_value())),
    marked(staged_by("Poor", [run_in(:chicago, 10, 20, :world)], 0)),
  ]
  case = Case { atlas: cities, today: 0, requests }
  expect outcomes(case) == ["turned down", "offered"]
  expect settle(case).total_guarantee() == 0
}

test "our choice waits for a holder, with its dates held" {
  var case = contested()
  case.requests[0].guarantee = 901
  case.requests[1].our_choice = true
  expect outcomes(case) == ["turned down", "held"]
  expect outcomes(Case { ..case, today: 10 }) == ["turned down", "offered"]
}

test "a choice that's too late, or that a signed license rules out, displaces nobody" {
  var case = Case { ..contested(), rights: [] }
  case.requests[0].our_choice = true
  neighbor = staged_by("Neighbor", [exclusive(run_in(:evanston, 90, 95), 10, days_before: 30)])
  expect outcomes(case) == ["offered", "turned down"]
  expect outcomes(Case { ..case, today: 51 }) == ["turned down", "offered"]
  expect outcomes(Case { ..case, licensed: [neighbor] }) == ["turned down", "offered"]
}

test "choices that clash are settled between themselves, whatever the rest would guarantee" {
  requests: List<Production> = [
    marked(staged_by("First", [exclusive(run_in(:chicago, 10, 20, :world), 10)], 5)),
    marked(staged_by("Second", [run_in(:boston, 10, 20, :world)], each(4, 5))),
    staged_by("Near the first", [run_in(:evanston, 15, 20)], 1000),
  ]
  var case = Case { atlas: cities, today: 0, requests }
  expect outcomes(case) == ["offered", "turned down", "turned down"]

  case.requests[1].guarantee = 5.01
  expect outcomes(case) == ["turned down", "offered", "offered"]
}
