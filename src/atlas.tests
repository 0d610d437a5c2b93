import random
import ./fixtures { City, cities, place_of, small_atlas }

fn members(territory: Territory) -> List<City> {
  City.all.filter(city => territory.has(place_of(city)))
}

test "a radius includes its center and its edge" {
  chicago = place_of(:chicago)
  expect members(cities.around(chicago, 0)) == [:chicago]
  expect members(cities.around(chicago, 89)) == [:chicago, :evanston]
  expect members(cities.around(chicago, 90)) == [:chicago, :evanston, :milwaukee]
}

test "a region belongs to one country" {
  expect members(cities.region("Ireland", "Midwest")) == [:limerick]
  expect members(cities.country("US")) == [:chicago, :evanston, :milwaukee, :boston]
  expect cities.region("Ireland", "Northeast") fails :unknown_region("Ireland", "Northeast")
  expect cities.country("USA") fails :unknown_country("USA")
}

test "names match whatever their case and outer spaces" {
  var world = small_atlas()
  world.add_place("Detroit", "MIDWEST ", "us")
  expect world.region("US", "Midwest").has(world.place(" detroit"))
  expect world.add_place("Boston", "East", "England") fails :repeated_place("Boston")
  expect world.place("Paris") fails :unknown_place("Paris")
}

test "a missing distance only counts as far up to the stated bound" {
  var world = Atlas.new(unlisted_farther_than: 100)
  world.add_place("Cork", "South", "Ireland")
  world.add_place("Sligo", "West", "Ireland")
  cork = world.place("Cork")
  expect world.around(cork, 100) is :around(area) and area.places == [cork]
  expect world.around(cork, 101) fails :missing_distance("Cork", "Sligo")
}

test "no missing distance counts as far unless the caller says so" {
  var world = Atlas.new()
  world.add_place("Cork", "South", "Ireland")
  world.add_place("Sligo", "West", "Ireland")
  expect world.around(world.place("Cork"), 1) fails :missing_distance("Cork", "Sligo")
}

test "a distance can't contradict another" {
  var world = small_atlas()
  chicago = place_of(:chicago)
  expect world.add_distance(place_of(:evanston), chicago, 11) fails :conflicting_distance(_, _)
  expect world.add_distance(chicago, chicago, 1) fails :conflicting_distance(_, _)
}

test "a country or a region keeps its first spelling, since premieres rely on that" {
  var world = small_atlas()
  world.add_place("Detroit", "MIDWEST ", "us")
  world.add_place("Dundalk", "NORTHEAST", " ireland")
  expect world.place("Detroit") == Place { name: "Detroit", region: "Midwest", country: "US" }
  expect world.place("Dundalk")
    == Place { name: "Dundalk", region: "NORTHEAST", country: "Ireland" }
}

test "an accented name matches however it's typed, but not without its accent" {
  var world = Atlas.new()
  world.add_place("Montréal", "Québec", "Canada")
  montreal = world.place("MONTRÉAL")
  expect Territory.region("canada", "QUE\u{301}BEC").has(montreal)
  expect not Territory.region("Canada", "Quebec").has(montreal)
}

test "a distance to a place from another atlas is refused, and not lost" {
  var world = Atlas.new(unlisted_farther_than: 100), other = Atlas.new()
  world.add_place("Chicago", "Midwest", "US")
  world.add_place("Evanston", "Midwest", "US")
  other.add_place("EVANSTON", "Midwest", "US")
  chicago = world.place("Chicago")
  stranger = other.place("Evanston")
  expect world.add_distance(chicago, stranger, 14) fails :foreign_place("EVANSTON")
  expect world.add_distance(stranger, chicago, 14) fails :foreign_place("EVANSTON")
}

test "a distance to another atlas's namesake isn't given to this one's place" {
  var world = Atlas.new(), other = Atlas.new()
  world.add_place("Seattle", "West", "US")
  world.add_place("Portland", "West", "US")
  other.add_place("Portland", "Northeast", "US")
  seattle = world.place("Seattle")
  expect world.add_distance(seattle, other.place("Portland"), 3100) fails :foreign_place("Portland")
}

test "a radius needs just the distances that a plain chart says it does" (seed: u32) {
  var rng = random.new(seed), world = Atlas.new(unlisted_farther_than: 10)
  for city in City.all { world.add_place(city.name, city.region, city.country) }
  places = copy world.places

  // The distances come in any order and direction, and needn't be those of any real map.
  var chart = List.filled_by(5, a => List.filled_by(5, b => if a == b { some(0) } else { none }))
  for _ in 0..rng.below(16) {
    (a, b) = (rng.below(5), rng.below(5))
    miles = chart[a][b] else rng.below(9)
    world.add_distance(places[a], places[b], miles)
    chart[a][b] = miles
    chart[b][a] = miles
  }

  for center, row in chart {
    for radius in 0..12 {
      needed = City.all.first_where(city => {
        is_given_away = any via in 0..5 {
          row[via] is some(x) and chart[via][Int(city)] is some(y) and x + y <= radius
        }

        row[Int(city)] is none and (is_given_away or radius > 10)
      })

      if needed is some(city) {
        expect world.around(places[center], radius) fails :missing_distance(from, to)
          and from == places[center].name
          and to == city.name
      } else {
        expect members(world.around(places[center], radius))
          == City.all.filter(city => row[Int(city)] is some(miles) and miles <= radius)
      }
    }
  }
}

test "two distances are added up exactly, however long they are" {
  var world = Atlas.new(unlisted_farther_than: Int.max_value())
  for name in ["Earth", "Vega", "Deneb"] { world.add_place(name, "Orion Arm", "Milky Way") }
  [earth, vega, deneb] = copy world.places else panic("there are three")
  world.add_distance(earth, vega, Int.max_value() - 1)
  world.add_distance(vega, deneb, 2)
  expect not world.around(earth, Int.max_value()).has(deneb)
}

test "it takes two distances to give a forgotten one away, and three don't" {
  var world = Atlas.new(unlisted_farther_than: 100)
  for name in ["A", "B", "C", "D"] { world.add_place(name, "Road", "US") }
  [a, b, c, d] = copy world.places else panic("there are four")
  for (from, to) in [(a, b), (b, c), (c, d)] { world.add_distance(from, to, 10) }
  expect world.around(a, 100) fails :missing_distance("A", "C")

  world.add_distance(a, c, 95)
  expect world.around(a, 100) is :around(area) and area.places == [a, b, c]
}
