import random
import ./settlement

const sample = `
  {
    "places": {"US": {"Midwest": ["Chicago", "Evanston"], "Northeast": ["Boston"]}},
    "distances": [["Evanston", "Chicago", 14]],
    "unlisted_farther_than": 200,
    "licensed": [
      {"theater": "Past", "runs": [{"place": "Boston", "opens": "1969-12-30", "closes": "1969-12-31"}]}
    ],
    "rights": [{"holder": "Harbor", "territory": "world", "expires": "1970-01-05", "declined": true}],
    "requests": [{"theater": "Lake", "guarantee": 1200.50, "runs": [
      {"place": "chicago", "opens": "1970-01-11", "closes": "1970-01-21", "premiere": "regional",
       "exclusive": {"radius": 50, "days_before": 3, "days_after": 7}},
      {"place": "Boston", "opens": "1970-01-02", "closes": "1970-01-03"}
    ]}]
  }
  `

fn edited(from: Str, to: Str) -> Case { parse(sample.replace(from, to), 0) }

fn problem(from: Str, to: Str) -> Text {
  _ = edited(from, to) catch e { return e.message }
  "accepted"
}

test "every field reaches the case" {
  case = parse(sample, 1)
  request = case.requests[0]
  run = request.runs[0]
  expect case.today == 1 and case.licensed[0].runs[0].closes == -1
  expect case.rights
    == [Right { holder: Theater("Harbor"), territory: :world, expires: 4, is_declined: true }]
  expect request.theater.name == "Lake" and request.guarantee == 1200.50 and request.runs.size == 2
  expect run.place.name == "Chicago" and run.place.region == "Midwest" and run.place.country == "US"
  expect run.opens == 10 and run.closes == 20 and run.premiere == :regional
  expect run.exclusivity is some(Exclusivity { area: :around(area), days_before: 3, days_after: 7 })
    and area.places.map(place => place.name) == ["Chicago", "Evanston"]
}

test "a right's territory can be a country, a region or a radius" {
  expect edited(`"world"`, `{"country": "us"}`).rights[0].territory == :country("US")
  expect edited(`"world"`, `{"region": ["US", "midwest"]}`).rights[0].territory
    == :region("US", "Midwest")
  expect edited(`"world"`, `{"around": ["Evanston", 13]}`).rights[0].territory is :around(area)
    and area.places is [only]
    and only.name == "Evanston"
}

test "a case that makes no sense is refused, and the message says where" {
  expect problem(`"chicago"`, `"Chicgo"`) == "Lake: there's no place called Chicgo"
  expect problem(`"radius": 50`, `"radius": 201`)
    == "Lake: the distance from Chicago to Boston is needed"
  expect problem("1970-01-21", "1970-01-10") == "Lake: the run in chicago closes before it opens"
  expect problem("regional", "national")
    == "Lake: a premiere must open before the tour's other stops in its territory"
  expect problem(`"licensed": [`, `"licensed": [{"theater": "Idle", "runs": []},`)
    == "Idle: a production needs at least one run"
  expect problem(`["Boston"]`, `["Boston", "CHICAGO"]`) == "places: two places are called CHICAGO"
  expect problem("14]", `14], ["Chicago", "Evanston", 15]`)
    == "distances: there are two different distances from Chicago to Evanston"
  expect problem(`"world"`, `{"country": "USA"}`)
    == "the right of Harbor: no place is in a country called USA"
  expect problem(`"world"`, `{"region": ["US", "South"]}`)
    == "the right of Harbor: no place in US is in a region called South"
}

test "a repeated field is refused, since either copy could hold a promise" {
  expect problem(`"requests"`, `"rights": [], "requests"`) == `"rights": appears twice`
}

test "a right that's given no end stays in force" {
  expect edited(`, "expires": "1970-01-05", "declined": true`, "").rights
    == [Right { holder: Theater("Harbor"), territory: :world, expires: none, is_declined: false }]
}

test "a signed license keeps its guarantee, its premiere and its exclusivity" {
  expect edited(`"Past",`, `"Past", "guarantee": 7,`).licensed[0].guarantee == 7

  case = edited(`"1969-12-31"`, `"1969-12-31", "premiere": "world", "exclusive": {"radius": 9}`)
  boston = case.atlas.place("Boston")
  exclusivity = Exclusivity { area: case.atlas.around(boston, 9), days_before: 0, days_after: 0 }
  run = Run { place: boston, opens: -2, closes: -1, premiere: :world, exclusivity }
  expect case.licensed == [Production { theater: Theater("Past"), runs: [run] }]
}

test "no missing distance counts as far unless the file says so" {
  source =
    sample.replace(`"unlisted_farther_than": 200,`, "").replace(`"radius": 50`, `"radius": 1`)
  expect parse(source, 0) fails Invalid {
    message: "Lake: the distance from Chicago to Boston is needed",
  }
}

test "a run can last a single day" { expect problem("1970-01-21", "1970-01-11") == "accepted" }

test "a misspelled field or a value out of range is refused by name" {
  expect problem("exclusive", "exclusiv").contains("exclusiv")
  expect problem(`"guarantee": 1200.50,`, "").contains("guarantee")
  expect problem("1200.50", each("-1", "0.001", "1e30")).contains("guarantee")
  expect problem(`"days_after": 7`, `"days_after": -7`).contains("days_after")
  expect problem(`"radius": 50`, `"radius": -1`).contains("radius")
  expect problem("1970-01-21", "1970-02-30").contains("closes")
  expect problem("Lake", each(" ", `La\nke`, `La\u001bke`)).contains("theater")
}

test "guarantees that can't be added up are refused" {
  runs = `[{"place": "Boston", "opens": "1970-02-01", "closes": "1970-02-02"}]`
  richest =
    `"requests": [{"theater": "Rich", "guarantee": 92233720368547758, "runs": ` + runs + "},"
  expect problem(`"requests": [`, richest) == "requests: the guarantees are too large to add up"
}

test "a damaged file is refused or settled, and never panics" (position: u16, byte: u8?) {
  var source = copy sample.bytes
  at = Int(position) % source.size
  if byte is some(new_byte) { source[at] = new_byte } else { source.truncate(at) }
  case = parse(source, 0) catch _ { return }
  expect settlement.settle(case).decisions.size == case.requests.size
}

test "a request or a signed license can keep its weekday or its billing" {
  weekday = each(false, true)
  billing = each(false, true)
  case = edited(`"runs"`, "\"same_weekday\": {weekday}, \"same_billing\": {billing}, \"runs\"")
  for production in case.requests + case.licensed {
    expect production.same_weekday == weekday and production.same_billing == billing
  }
}

test "free periods reach the case as they're listed, and an empty list isn't a missing one" {
  periods = `"free": [["1970-02-01", "1970-02-01"], ["1970-01-01", "9999-12-31"]], "premiere"`
  expect edited(`"premiere"`, periods).requests[0].runs[0].free is some(free)
    and free == [Period { first: 31, last: 31 }, Period { first: 0, last: 2_932_896 }]

  runs = edited(`"premiere"`, `"free": [], "premiere"`).requests[0].runs
  expect runs[0].free is some([]) and runs[1].free is none
}

test "a free period that ends before it starts is refused, even in a signed license" {
  free = `, "free": [["1970-01-01", "1970-01-01"], ["1970-02-02", "1970-02-01"]]`
  expect problem(`"1970-01-03"`, `"1970-01-03"` + free)
    == "Lake: a free period in Boston ends before it starts"
  expect problem(`"1969-12-31"`, `"1969-12-31"` + free)
    == "Past: a free period in Boston ends before it starts"
}

test "a request or a signed license can be marked as our choice" {
  mark = each(false, true)
  case = edited(`"runs"`, "\"our_choice\": {mark}, \"runs\"")
  for production in case.requests + case.licensed { expect production.our_choice == mark }
  expect not parse(sample, 0).requests[0].our_choice
}

test "a mark that isn't true or false is refused by name, even in a signed license" {
  theater = each(`"Lake"`, `"Past"`)
  mark = each(`"yes"`, `"true"`, "1", "null")
  expect problem(theater, "{theater}, \"our_choice\": {mark}").contains("our_choice")
}

// Few enough that generated entries often have the same stops, or differ in just one detail.
const stops: List<Text> = [
  `"place": "Chicago", "opens": "1970-01-01", "closes": "1970-01-03"`,
  `"place": "Boston", "opens": "1970-01-01", "closes": "1970-01-03"`,
  `"place": "Chicago", "opens": "1970-01-02", "closes": "1970-01-03"`,
  `"place": "Chicago", "opens": "1970-01-01", "closes": "1970-01-02"`,
]

data Drawn { theater: Text, stops: List<Int> }

fn random_entry(edit rng: random.Rng) -> Drawn {
  Drawn {
    theater: ["Lake", "LAKE", " lake", "Harbor"][rng.below(4)],
    stops: List.filled_by(1 + rng.below(3), _ => rng.below(stops.size)),
  }
}

fn Drawn.repeats(self, other: Drawn) -> Bool {
  @theater.trim().equals_no_case_ascii(other.theater.trim()) and every stop in 0..stops.size {
    @stops.count(it => it == stop) == other.stops.count(it => it == stop)
  }
}

// Writes the entry with any other terms, and any spelling of its places.
fn Drawn.written(self, edit rng: random.Rng) -> Text {
  runs = @stops.map(at => {
    stop = stops[at].replace("Chicago", ["Chicago", "chicago "][rng.below(2)])
    terms = ["", `, "exclusive": {"radius": 0}`, `, "free": []`][rng.below(3)]
    "\{{stop}{terms}}"
  })

  terms = "\"guarantee\": {rng.below(3)}, \"our_choice\": {rng.chance(0.5)}"
  "\{\"theater\": \"{@theater}\", {terms}, \"runs\": [{runs.join(",")}]}"
}

test "a file is refused just if a request repeats an entry, and the first is named" (seed: u32) {
  var rng = random.new(seed)
  licensed = List.filled_by(rng.below(5), _ => random_entry(edit rng))
  requests = List.filled_by(rng.below(8), _ => random_entry(edit rng))
  source = `{"places": {"US": {"Anywhere": ["Chicago", "Boston"]}}, "licensed": [`
    + licensed.map(entry => entry.written(edit rng)).join(",")
    + `], "requests": [`
    + requests.map(entry => entry.written(edit rng)).join(",")
    + "]}"

  for at, request in requests {
    if (licensed + requests[..at]).any(earlier => request.repeats(earlier)) {
      message = "{request.theater}: the same production is entered twice"
      expect parse(source, 0) fails Invalid { message }
      return
    }
  }

  expect parse(source, 0).requests.size == requests.size
}
