// Reads a case from JSON. README.md describes the format.
import json { Json }
import time
import unicode
import ./atlas { Atlas, Distance, Territory }
import ./cases { Case }
import ./productions {
  Day, Days, Exclusivity, Guarantee, Period, Premiere, Production, Run, Theater,
}
import ./promises { has_a_repeat }
import ./repeats
import ./rights { Right }

// The message says where the mistake is, and what it is.
pub data Invalid { message: Text }

// A control character in a name could forge a line of the report.
type Name = Text where is_name(it), "must be a name on one line"

fn is_name(text: Str) -> Bool {
  not unicode.trim(text).is_empty() and not text.chars.any(c => c.is_unsafe_to_print())
}

data CaseEntry {
  places: Map<Name, Map<Name, List<Name>>>,  // By country, and then by region.
  distances: List<(Name, Name, Distance)> = [],
  unlisted_farther_than: Distance = 0,
  licensed: List<ProductionEntry<Guarantee?>> = [],
  rights: List<RightEntry> = [],
  requests: List<ProductionEntry<Guarantee>>,
}

// A request or a signed license. They differ only in whether the guarantee, G, can be left out.
data ProductionEntry<G> {
  theater: Name,
  guarantee: G,
  runs: List<RunEntry>,
  same_weekday: Bool = false,
  same_billing: Bool = false,
  our_choice: Bool = false,
}

// A license's guarantee may be missing, but not null.
ProductionEntry<G: Json> is Json { null_is_none = false }

data RunEntry {
  place: Name,
  opens: time.Date,
  closes: time.Date,
  premiere: Premiere?,
  exclusive: ExclusiveEntry?,
  free: List<(time.Date, time.Date)>?,
}

data ExclusiveEntry { radius: Distance, days_before: Days = 0, days_after: Days = 0 }

data RightEntry {
  holder: Name,
  territory: TerritoryEntry,
  expires: time.Date?,
  declined: Bool = false,
  declined_for: List<Name> = [],
}

type TerritoryEntry = world | country(Name) | region(Name, Name) | around(Name, Distance)

CaseEntry is Json

pub fn parse(source: [u8], today: Day) -> Case fails Invalid {
  claim if succeeds { not has_a_repeat(result.requests, result.licensed) }

  // An unknown field is refused, since a misspelled one would silently drop a promise.
  entry = json.decode_strict<CaseEntry>(source) catch e { fail Invalid { message: "{e}" } }
  world = entry.atlas()
  licensed = entry.licensed.map(license => license.resolve(license.guarantee else 0, world))
  requests = entry.requests.map(request => request.resolve(request.guarantee, world))
  if not cases.has_countable_guarantees(requests) {
    fail invalid("requests", "the guarantees are too large to add up")
  }

  rights = entry.rights.map(right => right.resolve(world))
  if repeats.first_repeat(requests, licensed) is some(at) {
    fail invalid(requests[at].theater.name, "the same production is entered twice")
  }

  Case { atlas: world, today, requests, licensed, rights }
}

fn invalid(location: Str, problem: Str) -> Invalid { Invalid { message: "{location}: {problem}" } }

fn CaseEntry.atlas(self) -> Atlas {
  var world = Atlas.new(@unlisted_farther_than)
  for country, regions in @places {
    for region, names in regions {
      for name in names {
        world.add_place(name, region, country) catch e { fail invalid("places", e.message()) }
      }
    }
  }

  for (from, to, distance) in @distances {
    world.add_distance(world.place(from), world.place(to), distance) catch e {
      fail invalid("distances", e.message())
    }
  }

  world
}

fn ProductionEntry.resolve(self, guarantee: Guarantee, world: Atlas) -> Production {
  ProductionEntry { theater, runs: entries, same_weekday, same_billing, our_choice, .. } = self
  if entries.is_empty() { fail invalid(theater, "a production needs at least one run") }
  if entries.first_where(run => run.closes < run.opens) is some(backward) {
    fail invalid(theater, "the run in {backward.place} closes before it opens")
  }

  if entries.first_where(run => run.has_backward_period()) is some(backward) {
    fail invalid(theater, "a free period in {backward.place} ends before it starts")
  }

  runs = entries.map(run => run.resolve(world)) catch e { fail invalid(theater, e.message()) }
  if not productions.keeps_own_premieres(runs) {
    fail invalid(theater, "a premiere must open before the tour's other stops in its territory")
  }

  Production { theater: Theater(theater), runs, guarantee, same_weekday, same_billing, our_choice }
}

fn RunEntry.has_backward_period(self) -> Bool {
  @free is some(periods) and periods.any(((first, last)) => last < first)
}

fn RunEntry.resolve(self, world: Atlas) -> Run {
  Run {
    place: world.place(@place),
    opens: @opens.day_number(),
    closes: @closes.day_number(),
    premiere: @premiere,
    exclusivity: @exclusive.map(terms => Exclusivity {
      area: world.around(world.place(@place), terms.radius),
      days_before: terms.days_before,
      days_after: terms.days_after,
    }),
    free: @free.map(periods => periods.map(((first, last)) => Period {
      first: first.day_number(),
      last: last.day_number(),
    })),
  }
}

fn RightEntry.resolve(self, world: Atlas) -> Right {
  territory = @territory.resolve(world) catch e {
    fail invalid("the right of {@holder}", e.message())
  }

  expires = @expires.map(date => date.day_number())
  declined_for = @declined_for.map(name => Theater(name))
  Right { holder: Theater(@holder), territory, expires, is_declined: @declined, declined_for }
}

fn TerritoryEntry.resolve(self, world: Atlas) -> Territory {
  match self {
    :world => :world
    :country(name) => world.country(name)
    :region(country, name) => world.region(country, name)
    :around(center, radius) => world.around(world.place(center), radius)
  }
}
