import ./fixtures { free_during, run_in }

expect Calendar(run_in(:chicago, 10, 20)).is_free(first_day, last_day)

test "with no periods, only the run's own days are free" {
  calendar = Calendar(free_during(run_in(:chicago, 10, 20), []))
  expect calendar.is_free(10, 20)
  expect not calendar.is_free(9, 19) and not calendar.is_free(11, 21)
}

test "periods join each other and the run's own days, in any order, unless a day is missing" {
  calendar =
    Calendar(free_during(run_in(:chicago, 10, 20), [(42, 50), (31, 40), (22, 23), (21, 35)]))
  expect calendar.is_free(10, 40) and calendar.is_free(42, 50)
  expect not calendar.is_free(40, 42)
}

test "a period can cover the whole calendar" {
  expect Day.of(first_day - 1) is none and Day.of(last_day + 1) is none
  expect Calendar(free_during(run_in(:chicago, 10, 20), [(first_day, last_day)])).busy.is_empty()
}
