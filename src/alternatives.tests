import ./fixtures { exclusive, free_during, run_in, staged_by }

fn shift_for(runs: [Run], rival_runs: [Run], today: Day = 0) -> Int? {
  booked = rival_runs.map(run => staged_by("Rival", [run]))
  nearest_dates(staged_by("Ours", runs), booked, today)?.shift
}

test "a run moves to the nearer side of an exclusivity, and later in a tie" {
  owner = exclusive(run_in(:chicago, 100, 120), 50, days_before: 10, days_after: 30)
  expect shift_for([run_in(:evanston, 114, 124)], [owner]) == -35
  expect shift_for([run_in(:evanston, 115, 125)], [owner]) == 36
  expect shift_for([run_in(:milwaukee, 115, 125)], [owner]) == 0
}

test "a run takes its own exclusivity with it" {
  ours = exclusive(run_in(:chicago, 100, 120), 50, days_before: 10, days_after: 30)
  expect shift_for([ours], [run_in(:evanston, 145, 200)]) == -6
  expect shift_for([ours], [run_in(:evanston, 50, 92)]) == 3
}

test "no suggested run opens in the past" {
  owner = exclusive(run_in(:chicago, 100, 200), 50)
  expect shift_for([run_in(:evanston, 95, 100)], [owner], today: 94) == -1
  expect shift_for([run_in(:evanston, 95, 100)], [owner], today: 95) == 106
  expect shift_for([run_in(:evanston, 5, 10)], [], today: 20) == 15
}

test "a run can fill an exact gap" {
  owners = [exclusive(run_in(:chicago, 0, 99), 0), exclusive(run_in(:chicago, 110, 300), 0)]
  expect shift_for([run_in(:chicago, 50, 59)], owners) == 50
  expect shift_for([run_in(:chicago, 50, 60)], owners) == 251
}

test "a tour moves as one, until every stop is clear" {
  owners = [exclusive(run_in(:chicago, 0, 19), 0), exclusive(run_in(:boston, 40, 49), 0)]
  expect shift_for([run_in(:chicago, 10, 14), run_in(:boston, 30, 34)], owners) == 20
}

test "a premiere has to move ahead of its rivals, and can't if it's been promised" {
  ours = run_in(:chicago, 50, 60, :national)
  expect shift_for([ours], [run_in(:boston, 20, 30)]) == -31
  expect shift_for([ours], [run_in(:boston, 20, 30, :national)]) is none
  expect shift_for([ours], [run_in(:limerick, 70, 80, :world)]) == 21
}

test "no suggested run closes after the year 9999" {
  last_day = 2_932_896
  owner = exclusive(run_in(:chicago, 0, last_day - 5), 0)
  expect shift_for([run_in(:chicago, 0, 4)], [owner]) == last_day - 4
  expect shift_for([run_in(:chicago, 0, 5)], [owner]) is none
}

test "a lost premiere falls back to the best billing that's left" {
  request = staged_by("Ours", [run_in(:chicago, 50, 60, :world)])
  for (rival_run, expected) in [
    (run_in(:limerick, 10, 20, :world), run_in(:chicago, 50, 60, :national)),
    (run_in(:boston, 10, 20, :world), run_in(:chicago, 50, 60, :regional)),
    (run_in(:milwaukee, 55, 70, :world), run_in(:chicago, 56, 66)),
  ] {
    found = nearest_with_any_billing(request, [staged_by("Rival", [rival_run])], 0)
    expect found?.production == staged_by("Ours", [expected])
  }
}

test "a tour keeps the premieres that it hasn't lost, and gains none" {
  abroad = run_in(:limerick, 70, 75, :regional)
  request = staged_by("Tour", [run_in(:chicago, 50, 60, :regional), abroad])
  found = nearest_with_any_billing(request, [staged_by("Rival", [run_in(:evanston, 1, 2)])], 0)
  expect found?.production == staged_by("Tour", [run_in(:chicago, 50, 60), abroad])
}

test "a request that keeps its weekday moves by the fewest whole weeks, and later in a tie" {
  request = Production { ..staged_by("Ours", [run_in(:chicago, 100, 100)]), same_weekday: true }
  for (first, last, today, expected) in [
    (100, 106, 0, 7),
    (94, 107, 0, -7),
    (93, 107, 0, 14),
    (100, 107, 94, 14),
    (0, 0, 108, 14),
  ] {
    rival = staged_by("Rival", [exclusive(run_in(:chicago, first, last), 0)])
    expect nearest_dates(request, [rival], today)?.shift == expected
  }
}

test "a request that keeps its billing gets dates with its premiere, or none" {
  ours = staged_by("Ours", [run_in(:chicago, 50, 60, :world)])
  request = Production { ..ours, same_billing: true }
  rival = staged_by("Rival", [run_in(:boston, 20, 30)])
  expect nearest_with_any_billing(request, [rival], 19)?.shift == -31
  expect nearest_with_any_billing(request, [rival], 20) is none
}

test "a run only moves to free days, though its exclusivity may reach beyond them" {
  owner = exclusive(run_in(:chicago, 100, 120), 0)
  ours = exclusive(run_in(:chicago, 100, 109), 0, days_before: 5, days_after: 5)
  expect shift_for([free_during(ours, [(500, 509), (10, 19)])], [owner]) == -90
  expect shift_for([free_during(ours, [(500, 509), (10, 18)])], [owner]) == 400
  expect shift_for([free_during(ours, [(2_000_000, 2_932_896)])], [owner]) == 1_999_900
  expect shift_for([free_during(ours, [])], [owner]) is none
}

test "each stop of a tour has to be free, and can't use another stop's days" {
  owner = exclusive(run_in(:chicago, 10, 10), 0)
  first = run_in(:chicago, 10, 14)
  second = run_in(:chicago, 15, 19)
  expect shift_for([free_during(first, []), second], [owner]) is none
  expect shift_for([free_during(first, [(15, 60)]), free_during(second, [(50, 99)])], [owner]) == 35
}

test "a run that can't move may still take a lesser billing" {
  request = staged_by("Ours", [free_during(run_in(:chicago, 50, 60, :world), [])])
  found = nearest_with_any_billing(request, [staged_by("Rival", [run_in(:boston, 20, 30)])], 0)
  expect found?.production
    == staged_by("Ours", [free_during(run_in(:chicago, 50, 60, :regional), [])])
}

test "a run can move from one end of the calendar to the other" {
  first_day = productions.first_day
  last_day = productions.last_day
  expect shift_for([run_in(:chicago, first_day, first_day)], [], last_day) == last_day - first_day

  owner = exclusive(run_in(:chicago, first_day + 1, last_day), 0)
  expect shift_for([run_in(:chicago, last_day, last_day)], [owner], first_day)
    == first_day - last_day
}
