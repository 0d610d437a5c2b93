import ./fixtures { exclusive, run_in, staged_by }

fn reasons(ours: Run, theirs: Run, rival: Str = "Rival") -> List<Reason> {
  a = staged_by("Ours", [ours])
  b = staged_by(rival, [theirs])
  found = between(a, b)
  expect are_compatible(a, b) == found.is_empty() and are_compatible(b, a) == found.is_empty()
  found.map(clash => clash.reason)
}

test "an exclusivity covers its first and last days, and no more" {
  owner = exclusive(run_in(:chicago, 100, 120), 50, days_before: 10, days_after: 30)
  expect reasons(run_in(:evanston, 80, 89), owner) == []
  expect reasons(run_in(:evanston, 80, 90), owner) == [:enters_exclusivity]
  expect reasons(run_in(:evanston, 150, 160), owner) == [:enters_exclusivity]
  expect reasons(run_in(:evanston, 151, 160), owner) == []
  expect reasons(run_in(:evanston, 0, 999), owner) == [:enters_exclusivity]
  expect reasons(run_in(:milwaukee, 100, 120), owner) == []
  expect reasons(owner, run_in(:evanston, 110, 110)) == [:loses_exclusivity]
}

test "a theater isn't bound by its own exclusivity, but can't be booked twice" {
  owner = exclusive(run_in(:chicago, 100, 120), 50, days_after: 30)
  expect reasons(run_in(:evanston, 100, 120), owner, rival: "OURS") == []
  expect reasons(run_in(:chicago, 121, 130), owner, rival: "OURS") == []
  expect reasons(run_in(:chicago, 120, 130), owner, rival: "OURS") == [:double_booking]
}

test "a premiere is only destroyed within its territory" {
  expect reasons(run_in(:limerick, 1, 2), run_in(:chicago, 5, 9, :world)) == [:destroys_premiere]
  expect reasons(run_in(:limerick, 1, 2), run_in(:chicago, 5, 9, :national)) == []
  expect reasons(run_in(:boston, 1, 2), run_in(:chicago, 5, 9, :national)) == [:destroys_premiere]

  regional = run_in(:chicago, 5, 9, :regional)
  expect reasons(regional, run_in(:boston, 1, 2)) == []
  expect reasons(regional, run_in(:limerick, 1, 2)) == []
  expect reasons(regional, run_in(:milwaukee, 1, 2)) == [:loses_premiere]
  expect reasons(regional, run_in(:milwaukee, 1, 2), rival: "Ours") == [:loses_premiere]
}

test "a premiere doesn't share its opening day" {
  premiere = run_in(:chicago, 5, 9, :world)
  expect reasons(run_in(:boston, 5, 9, :world), premiere) == [:loses_premiere, :destroys_premiere]
  expect reasons(run_in(:boston, 5, 9), premiere) == [:destroys_premiere]
  expect reasons(run_in(:boston, 6, 9), premiere) == []
}

test "one stop makes a whole tour clash" {
  tour = staged_by("Tour", [run_in(:boston, 1, 5), run_in(:evanston, 10, 15)])
  home = staged_by("Home", [exclusive(run_in(:chicago, 1, 30), 10)])
  expect not are_compatible(tour, home)
  expect between(tour, home)
    == [Clash { reason: :enters_exclusivity, ours: tour.runs[1], theirs: home.runs[0] }]
}

test "a tour can't open ahead of its own premiere" {
  preview = run_in(:boston, 1, 5)
  expect productions.keeps_own_premieres([run_in(:chicago, 9, 12, :regional), preview])
  expect not productions.keeps_own_premieres([run_in(:chicago, 9, 12, :national), preview])
}
