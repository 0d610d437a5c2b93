import ./fixtures { cities, exclusive, place_of, run_in, staged_by }
import ./productions { Exclusivity }

fn midwest_right() -> Right {
  Right { holder: Theater("Holder"), territory: :region("US", "Midwest"), expires: 10 }
}

test "a right blocks through its last day, unless it's declined" {
  request = staged_by("Rival", [run_in(:milwaukee, 100, 120)])
  expect midwest_right().blocks(request, 10)
  expect not midwest_right().blocks(request, 11)
  expect not Right { ..midwest_right(), is_declined: true }.blocks(request, 0)
  expect Right { ..midwest_right(), expires: none }.blocks(request, 99_999)
}

test "a right blocks a tour that stops in its territory, and not one that stays outside it" {
  elsewhere = [run_in(:boston, 20, 25), run_in(:limerick, 30, 35)]
  expect not midwest_right().blocks(staged_by("Tour", elsewhere), 0)
  expect midwest_right().blocks(staged_by("Tour", [elsewhere[0], run_in(:chicago, 40, 45)]), 0)
}

test "a right doesn't block its own holder" {
  expect not midwest_right().blocks(staged_by("holder ", [run_in(:chicago, 40, 45)]), 0)
}

test "a right blocks a tour if any stop's exclusivity reaches it, unless the tour is its holder's" {
  stops = [run_in(:limerick, 20, 25), exclusive(run_in(:boston, 30, 35), 910)]
  expect midwest_right().blocks(staged_by("Tour", stops), 0)
  expect not midwest_right().blocks(staged_by("Holder", stops), 0)
  expect not midwest_right().blocks(staged_by("Tour", [exclusive(stops[1], 909)]), 0)
}

test "a right blocks an exclusivity of any kind just if they share a place" {
  territories: List<Territory> = [
    :world,
    :country("US"),
    :country(" us"),
    :country("Ireland"),
    :region("US", "Midwest"),
    :region("us", "MIDWEST"),
    :region("US", "Northeast"),
    :region("Ireland", "Midwest"),
    :places([]),
    :places([place_of(:boston), place_of(:milwaukee)]),
    cities.around(place_of(:chicago), 50),
    cities.around(place_of(:milwaukee), 79),  // It overlaps Chicago's, but where there's no place.
    cities.around(place_of(:milwaukee), 80),
  ]
  for territory in territories {
    for area in territories {
      for place in cities.places {
        run = Run { place, opens: 20, closes: 25, exclusivity: Exclusivity { area } }
        is_shared = cities.places.any(other => area.has(other) and territory.has(other))
        expect Right { ..midwest_right(), territory }.blocks(staged_by("Rival", [run]), 0)
          == (is_shared or territory.has(place))
      }
    }
  }
}
