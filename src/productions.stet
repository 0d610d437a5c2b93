// What a theater asks for: one or more runs, and the promises that come with each.
import time
import unicode
import ./atlas { Atlas, Place, Territory }
import ./promises { is_moved, is_on_atlas, premiere_survives }

// A date, as `time.Date.day_number` gives it.
pub type Day = time.DayNumber

pub const first_day: Day = -719_528  // 0000-01-01
pub const last_day: Day = 2_932_896  // 9999-12-31

// No period and no move can be longer than the whole calendar.
pub const calendar_span: Int = last_day - first_day

pub type Days = Int where 0 <= it <= calendar_span

pub type Money = Decimal(2)
pub type Guarantee = Money where it >= 0

pub type Theater { pub readonly name: Text, pub readonly key: Text }
  claim @key == unicode.name_key(@name)

pub fn Theater.new(name: Str) -> Theater { Theater { name, key: unicode.name_key(name) } }

pub fn Theater.is_same_as(self, other: Theater) -> Bool { @key == other.key }

pub type Premiere = world | national | regional

// This premiere and those with smaller territories, best first.
pub fn Premiere.and_lesser(self) -> List<Premiere> {
  match self {
    :world => [:world, :national, :regional]
    :national => [:national, :regional]
    :regional => [:regional]
  }
}

// No other theater may play in the area during the run, or for these days on either side of it.
pub data Exclusivity { area: Territory, days_before: Days = 0, days_after: Days = 0 }

// Includes both its first day and its last.
pub data Period { first: Day, last: Day } where first <= last

// A stay in one place, which includes both its opening day and its closing day.
pub data Run {
  place: Place,
  opens: Day,
  closes: Day,
  premiere: Premiere? = none,
  exclusivity: Exclusivity? = none,
  // It can only move to days in these periods, or among its own. If this is none, every day is
  // free.
  free: List<Period>? = none,
} where opens <= closes

// A tour has a run for each stop, and is licensed whole or not at all.
pub data Production {
  theater: Theater,
  runs: List<Run>,
  guarantee: Guarantee = 0,
  same_weekday: Bool = false,  // It can only move by whole weeks.
  same_billing: Bool = false,  // It can't take a lesser billing.
  our_choice: Bool = false,    // As a request, it comes before any that aren't marked.
} where runs.size > 0, keeps_own_premieres(runs)

// Whether the other run plays on a day and in a place that this run reserves.
pub fn Run.excludes(self, other: Run) -> Bool {
  terms = @exclusivity else return false
  other.closes >= @opens - terms.days_before
    and other.opens <= @closes + terms.days_after
    and terms.area.has(other.place)
}

// Whether this run is billed as the first in a territory that includes the place.
pub fn Run.is_premiere_for(self, place: Place) -> Bool {
  premiere = @premiere else return false
  match premiere {
    :world => true
    :national => place.country == @place.country
    :regional => place.country == @place.country and place.region == @place.region
  }
}

// A shared opening day counts, since neither run could then be called the first.
pub fn Run.loses_premiere_to(self, other: Run) -> Bool {
  @is_premiere_for(other.place) and other.opens <= @opens
}

// A tour's earlier stop destroys a premiere just as a rival's run does.
pub fn keeps_own_premieres(runs: [Run]) -> Bool {
  claim result == every i, billed in runs {
    every j, other in runs { i == j or premiere_survives(billed, other) }
  }

  every i in 0..runs.size {
    every j in 0..runs.size { i == j or not runs[i].loses_premiere_to(runs[j]) }
  }
}

internal fn Production.check_against(self, world: Atlas) {
  claim succeeds == is_on_atlas(self, world)

  for run in @runs {
    world.check_place(run.place)
    if run.exclusivity is some(terms) { world.check_territory(terms.area) }
  }
}

pub fn Production.opens_before(self, day: Day) -> Bool { @runs.any(run => run.opens < day) }

// Whether every run would still be on the calendar, which covers the years 0 to 9999.
internal fn Production.can_move(self, shift: Int) -> Bool {
  @runs.all(run => Day.of(run.opens + shift) is not none and Day.of(run.closes + shift) is not none)
}

internal fn Production.moved(self, shift: Int) -> Production {
  require @can_move(shift)
  claim is_moved(result, self, shift)

  runs = @runs.map(run => Run { ..run, opens: run.opens + shift, closes: run.closes + shift })
  Production { ..self, runs }
}
