import ./atlas { Territory }
import ./fixtures { exclusive, run_in, staged_by }
import ./productions { Exclusivity, Run, Theater }

fn outcomes(case: Case) -> List<Text> {
  settle(case).decisions.map(decision => match decision.verdict {
    :offered => "offered"
    :pending(_, none) => "held"
    :pending(_, some(_)) => "pending"
    :turned_down(_) => "turned down"
  })
}

// Two theaters want the world premiere, and a third has first refusal on the Northeast.
fn contested() -> Case {
  Case {
    today: 0,
    requests: [
      staged_by("Small", [run_in(:chicago, 50, 60, :world)], 100),
      staged_by("Large", [run_in(:boston, 70, 80, :world)], 900),
    ],
    rights: [
      Right { holder: Theater("Holder"), territory: :region("US", "Northeast"), expires: 9 },
    ],
  }
}

expect settle(Case { today: 0, requests: [] }).decisions.is_empty()

test "two offers outrank one larger offer that excludes them both" {
  requests: List<Production> = [
    staged_by("Large", [exclusive(run_in(:chicago, 10, 40), 100)], 10),
    staged_by("Second", [run_in(:evanston, 10, 20)], 5),
    staged_by("First", [run_in(:milwaukee, 30, 40)], 5.01),
  ]
  settled = settle(Case { today: 0, requests })
  expect settled.offers() == [requests[2], requests[1]]
  expect settled.total_guarantee() == 10.01
  expect settled.decisions[0].verdict is :turned_down(refusal)
    and refusal.obstacles.map(obstacle => obstacle.rival.production) == requests[1..]
}

test "a pending request keeps its premiere until the right ends" {
  case = contested()
  expect outcomes(case) == ["turned down", "held"]
  expect settle(case).holders_to_ask()
    == [Inquiry { right: case.rights[0], waiting: [case.requests[1]] }]
  expect settle(case).decisions[0].verdict is :turned_down(refusal)
    and refusal.obstacles[0].rival.standing == :held
  expect outcomes(Case { ..case, today: 9 }) == ["turned down", "held"]
  expect outcomes(Case { ..case, today: 10 }) == ["turned down", "offered"]
}

test "a declined right frees the request, and nobody is asked" {
  var case = contested()
  case.rights[0].is_declined = true
  expect outcomes(case) == ["turned down", "offered"]
  expect settle(case).holders_to_ask().is_empty()
}

test "a blocked request stays pending even when it's outbid" {
  var case = contested()
  case.requests[0].guarantee = 901
  expect outcomes(case) == ["offered", "pending"]
}

test "a production that closed long ago has used up the world premiere" {
  past = staged_by("Fringe", [run_in(:limerick, -900, -890)])
  expect outcomes(Case { ..contested(), rights: [], licensed: [past] })
    == ["turned down", "turned down"]
}

test "a request may open today, but not yesterday" {
  expect outcomes(Case { ..contested(), today: 70 }) == ["turned down", "offered"]
  expect outcomes(Case { ..contested(), today: 71 }) == ["turned down", "turned down"]
}

test "a theater that loses the world premiere is told what it could still have" {
  :turned_down(refusal) = settle(contested()).decisions[0].verdict else panic("it was outbid")
  expect refusal.nearest is none
  expect refusal.with_lesser_billing?.production
    == staged_by("Small", [run_in(:chicago, 71, 81, :regional)], 100)
}

test "a right blocks however its country or region is written" {
  var case = contested()
  case.rights[0].territory = each(Territory.country("us"), Territory.region(" Us", "NORTHEAST "))
  expect outcomes(case)[1] == "held"
}

test "an exclusivity holds however its country or region is written" {
  area = each(Territory.country("us"), Territory.region(" Us", "MIDWEST "))
  owner = Run { ..run_in(:chicago, 10, 20), exclusivity: Exclusivity { area } }
  requests: List<Production> = [
    staged_by("Owner", [owner], 2),
    staged_by("Near", [run_in(:milwaukee, 10, 20)], 1),
    staged_by("Abroad", [run_in(:limerick, 10, 20)], 1),
  ]
  expect outcomes(Case { today: 0, requests }) == ["offered", "turned down", "offered"]
}
