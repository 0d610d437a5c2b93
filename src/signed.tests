import ./fixtures { exclusive, run_in, staged_by }

// Each later license, an earlier one that it clashes with, and why.
fn summary(licensed: [Production]) -> List<Text> {
  find_clashes(licensed).flat_map(found => found.obstacles.map(obstacle => {
    reasons = obstacle.clashes.map(clash => clash.reason.name).join(" ")
    "{found.license.theater.name}, {obstacle.rival.production.theater.name}: {reasons}"
  }))
}

expect find_clashes([]).is_empty()

test "a clash is given once, from the side of the license that's listed later" {
  premiere = staged_by("Premiere", [run_in(:chicago, 50, 60, :world)])
  early = staged_by("Early", [run_in(:boston, 10, 20)])
  expect summary([premiere]) == []
  expect summary([premiere, early]) == ["Early, Premiere: destroys_premiere"]
  expect summary([early, premiere]) == ["Premiere, Early: loses_premiere"]
}

test "a license that clashes is still compared with those after it" {
  expect summary([
    staged_by("Owner", [exclusive(run_in(:chicago, 10, 20), 10)]),
    staged_by("Far", [run_in(:boston, 10, 20)]),
    staged_by("Near", [run_in(:evanston, 20, 30)]),
    staged_by("Wide", [exclusive(run_in(:milwaukee, 15, 25), 90)]),
  ])
    == [
      "Near, Owner: enters_exclusivity",
      "Wide, Owner: loses_exclusivity",
      "Wide, Near: loses_exclusivity",
    ]
}

test "a license that's entered twice clashes with itself" {
  twice = staged_by("Twice", [run_in(:boston, 10, 20, :regional)])
  expect summary([twice, twice])
    == ["Twice, Twice: loses_premiere destroys_premiere double_booking"]
}
