// A small world that the other tests share.
import ./atlas { Atlas, Distance, Place }
import ./productions {
  Day, Days, Exclusivity, Guarantee, Period, Premiere, Production, Run, Theater,
}

// Both countries have a Midwest, to catch a region that's compared without its country.
pub table City | region: Str | country: Str | milepost: Int {
  chicago      | "Midwest"   | "US"         | 0
  evanston     | "Midwest"   | "US"         | 10
  milwaukee    | "Midwest"   | "US"         | 90
  boston       | "Northeast" | "US"         | 1000
  limerick     | "Midwest"   | "Ireland"    | 4000
}

// The cities lie on one straight road.
pub fn small_atlas() -> Atlas {
  var world = Atlas.new()
  for city in City.all { world.add_place(city.name, city.region, city.country) }
  for from in City.all {
    for to in City.all {
      miles = (from.milepost - to.milepost).abs()
      world.add_distance(world.place(from.name), world.place(to.name), miles)
    }
  }

  world
}

pub const cities: Atlas = small_atlas() catch _ { panic("the cities are consistent") }

pub fn place_of(city: City) -> Place { cities.places[Int(city)] }

pub fn run_in(city: City, opens: Day, closes: Day, premiere: Premiere? = none) -> Run {
  Run { place: place_of(city), opens, closes, premiere }
}

pub fn exclusive(run: Run, radius: Distance, days_before: Days = 0, days_after: Days = 0) -> Run {
  area = cities.around(run.place, radius)
  Run { ..run, exclusivity: Exclusivity { area, days_before, days_after } }
}

pub fn free_during(run: Run, periods: [(Day, Day)]) -> Run {
  Run { ..run, free: periods.map(((first, last)) => Period { first, last }) }
}

pub fn staged_by(theater: Str, runs: [Run], guarantee: Guarantee = 0) -> Production {
  Production { theater: Theater(theater), runs, guarantee }
}
