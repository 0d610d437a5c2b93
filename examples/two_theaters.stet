// Uses the library directly. Two theaters want the world premiere, and only one can have it.
import stagings { Atlas, Case, Day, Guarantee, Place, Production, Run, Theater }
import time

fn world_premiere(theater: Str, place: Place, opens: Day, guarantee: Guarantee) -> Production {
  run = Run { place, opens, closes: opens + 20, premiere: :world }
  Production { theater: Theater(theater), runs: [run], guarantee }
}

fn winners() -> List<Text> {
  var world = Atlas.new()
  world.add_place("Chicago", region: "Midwest", country: "US")
  world.add_place("London", region: "England", country: "UK")

  today = time.Date { year: 2027, month: 1, day: 8 }.day_number()
  requests: List<Production> = [
    world_premiere("Lakefront Rep", world.place("Chicago"), today + 200, 18_000),
    world_premiere("Tanner Street Theatre", world.place("London"), today + 300, 14_000),
  ]
  settled = stagings.settle(Case { atlas: world, today, requests })
  settled.offers().map(offer => offer.theater.name)
}

expect winners() == ["Lakefront Rep"]

fn main() {
  for theater in winners() { Console.print("Offer a license to {theater}") }
}
