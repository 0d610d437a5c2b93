// Uses the library directly. Two theaters want the world premiere, and only one can have it.
import time
import /src/atlas { Atlas, Place }
import /src/productions { Day, Guarantee, Production, Run, Theater }
import /src/settlement { Case }

fn world_premiere(theater: Str, place: Place, opens: Day, guarantee: Guarantee) -> Production {
  run = Run { place, opens, closes: opens + 20, premiere: :world }
  Production { theater: Theater(theater), runs: [run], guarantee }
}

fn winners() -> List<Text> {
  var world = Atlas.new()
  world.add_place("Chicago", region: "Midwest", country: "US")
  world.add_place("London", region: "England", country: "UK")

  today = time.Date { year: 2027, month: 1, day: 8 }.day_number()
  requests: List<Production> = [
    world_premiere("Lakefront Rep", world.place("Chicago"), today + 200, 18_000),
    world_premiere("Tanner Street Theatre", world.place("London"), today + 300, 14_000),
  ]
  settled = settlement.settle(Case { atlas: world, today, requests })
  settled.offers().map(offer => offer.theater.name)
}

expect winners() == ["Lakefront Rep"]

fn main() {
  for theater in winners() { Console.print("Offer a license to {theater}") }
}
