import ./fixtures { run_in, staged_by }

fn midwest_right() -> Right {
  Right { holder: Theater("Holder"), territory: :region("US", "Midwest"), expires: 10 }
}

test "a right blocks through its last day, unless it's declined" {
  request = staged_by("Rival", [run_in(:milwaukee, 100, 120)])
  expect midwest_right().blocks(request, 10)
  expect not midwest_right().blocks(request, 11)
  expect not Right { ..midwest_right(), is_declined: true }.blocks(request, 0)
  expect Right { ..midwest_right(), expires: none }.blocks(request, 99_999)
}

test "a right blocks a tour that stops in its territory, and nothing outside it" {
  elsewhere = [run_in(:boston, 20, 25), run_in(:limerick, 30, 35)]
  expect not midwest_right().blocks(staged_by("Tour", elsewhere), 0)
  expect midwest_right().blocks(staged_by("Tour", [elsewhere[0], run_in(:chicago, 40, 45)]), 0)
}

test "a right doesn't block its own holder" {
  expect not midwest_right().blocks(staged_by("holder ", [run_in(:chicago, 40, 45)]), 0)
}
