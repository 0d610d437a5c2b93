import ./fixtures { free_during, run_in }

fn busy_around(free: [(Day, Day)]) -> List<(Day, Day)> {
  busy_periods(free_during(run_in(:chicago, 10, 20), free)).map(busy => (busy.first, busy.last))
}

expect busy_periods(run_in(:chicago, 10, 20)).is_empty()

test "with no periods, only the run's own days are free" {
  expect busy_around([]) == [(first_day, 9), (21, last_day)]
}

test "periods join each other and the run's own days, in any order, unless a day is missing" {
  expect busy_around([(42, 50), (31, 40), (22, 23), (21, 35)])
    == [(first_day, 9), (41, 41), (51, last_day)]
}

test "a period can cover the whole calendar" {
  expect Day.of(first_day - 1) is none and Day.of(last_day + 1) is none
  expect busy_around([(first_day, last_day)]).is_empty()
}
