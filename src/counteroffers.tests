import ./cases { Case }
import ./fixtures { cities, exclusive, free_during, run_in, staged_by }
import ./productions { Money, Theater }
import ./settlement

// Chicago is taken through day 19, and today is day 10.
fn behind_a_license(requests: [Production]) -> Case {
  owner = staged_by("Owner", [exclusive(run_in(:chicago, 10, 19), 0)])
  Case { atlas: cities, today: 10, requests, licensed: [owner] }
}

fn wants_chicago(theater: Str, guarantee: Money) -> Production {
  staged_by(theater, [exclusive(run_in(:chicago, 10, 14), 0)], guarantee)
}

fn moves(case: Case) -> List<Text> {
  settlement.settle(case).counteroffers.map(made => match made.terms {
    some(terms) => "{made.request.theater.name} {terms.shift}"
    none => "{made.request.theater.name} none"
  })
}

test "the largest guarantee goes first, and equals go as they're listed" {
  case = behind_a_license([wants_chicago("C", 0), wants_chicago("B", 0.01), wants_chicago("A", 0)])
  expect moves(case) == ["B 10", "C 15", "A 20"]
}

test "an earlier counteroffer isn't moved to make room for a theater with one gap" {
  tight = staged_by("Tight", [free_during(run_in(:chicago, 10, 14), [(20, 24)])], 1)
  case = behind_a_license([tight, wants_chicago("Easy", 2)])
  expect moves(case) == ["Easy 10", "Tight none"]

  settled = settlement.settle(case)
  expect settled.counteroffers[1].makes_way_for
    == [staged_by("Easy", [exclusive(run_in(:chicago, 20, 24), 0)], 2)]
  expect settled.counteroffer_total() == 2
}

test "a blocked counteroffer keeps its dates, but isn't sent or counted" {
  right = Right { holder: Theater("Holder"), territory: :world }
  requests = [wants_chicago("Blocked", 2), wants_chicago("Holder", 1)]
  case = Case { ..behind_a_license(requests), rights: [right] }
  expect moves(case) == ["Blocked 10", "Holder 15"]

  settled = settlement.settle(case)
  expect settled.counteroffers.map(made => made.can_be_sent()) == [false, true]
  expect settled.counteroffers[0].waits_for == [right]
  expect settled.counteroffer_total() == 1
}

test "a request that's listed twice isn't counteroffered the same days twice" {
  request = staged_by("Twice", [run_in(:chicago, 10, 14)])
  expect moves(behind_a_license([request, request])) == ["Twice 10", "Twice 15"]
}
