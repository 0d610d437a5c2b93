// Where the play can be staged: places, the distances between them, and territories.
import unicode
import ./promises {
  are_spelled_alike, is_true_to, is_within_two_legs, lies_in, names_match, needs_distance,
  share_a_place,
}

// A whole number of miles or kilometers. Any unit works, as long as a case uses only one.
pub type Distance = Int where it >= 0

// Places only come from an Atlas, so each name has one spelling and `==` can compare them.
pub type Place { pub readonly name: Text, pub readonly region: Text, pub readonly country: Text }

pub type Territory =
  | world
  | country(Text)
  | region(country: Text, name: Text)
  | places(List<Place>)
  | around(Frozen<Area>)  // It's shared, since a run is copied for each date that's tried.

// The places that an atlas had within the radius when the area was taken.
pub type Area {
  pub readonly center: Place,
  pub readonly radius: Distance,
  pub readonly places: List<Place>,
}

// A caller can write a country or a region by hand, so its spelling may not be the atlas's.
pub fn Territory.has(self, place: Place) -> Bool {
  claim result == lies_in(place, self)

  match self {
    :world => true
    :country(country) => is_same_name(place.country, country)
    :region(country, region) =>
      is_same_name(place.country, country) and is_same_name(place.region, region)
    :places(places) => places.has(place)
    :around(area) => area.places.has(place)
  }
}

// Whether some place lies in both. It needs no atlas, since `settle` only accepts a country or a
// region that has a place in it.
internal fn Territory.overlaps(self, other: Territory) -> Bool {
  claim every world: Atlas {
    if world.places.size > 0 and is_true_to(self, world) and is_true_to(other, world) {
      result == share_a_place(self, other, world)
    }
  }

  prove every world: Atlas {
    if is_true_to(self, world) and self is :around(area) {
      every place in area.places { world.places.has(place) and lies_in(place, self) }
    }
  }

  prove every world: Atlas {
    if is_true_to(other, world) and other is :around(area) {
      every place in area.places { world.places.has(place) and lies_in(place, other) }
    }
  }

  match (self, other) {
    (:around(ours), :around(theirs)) => {
      inside = Set.of(ours.places)  // Two large areas would be slow to compare pair by pair.
      theirs.places.any(place => inside.has(place))
    }
    (:places(places), _) => places.any(place => other.has(place))
    (:around(area), _) => area.places.any(place => other.has(place))
    (_, :places(places)) => places.any(place => @has(place))
    (_, :around(area)) => area.places.any(place => @has(place))
    (:world, _) | (_, :world) => true
    (:region(our_country, ours), :region(their_country, theirs)) =>
      is_same_name(our_country, their_country) and is_same_name(ours, theirs)
    (:country(ours) | :region(ours, _), :country(theirs) | :region(theirs, _)) =>
      is_same_name(ours, theirs)
  }
}

pub type AtlasError =
  | unknown_place(Text)
  | unknown_country(Text)
  | unknown_region(country: Text, name: Text)
  | repeated_place(Text)
  | conflicting_distance(from: Text, to: Text)
  | missing_distance(from: Text, to: Text)
  | foreign_place(Text)
  | outdated_area(center: Text)

pub fn AtlasError.message(self) -> Text {
  match self {
    :unknown_place(name) => "there's no place called {name}"
    :unknown_country(name) => "no place is in a country called {name}"
    :unknown_region(country, name) => "no place in {country} is in a region called {name}"
    :repeated_place(name) => "two places are called {name}"
    :conflicting_distance(from, to) => "there are two different distances from {from} to {to}"
    :missing_distance(from, to) => "the distance from {from} to {to} is needed"
    :foreign_place(name) => "{name} comes from another atlas"
    :outdated_area(center) => "the atlas has changed since the area around {center} was taken"
  }
}

pub type Atlas {
  pub readonly places: List<Place> = [],
  pub readonly unlisted_farther_than: Distance,
  by_key: Map<Text, Place> = Map(),
  distances: Map<Text, Map<Text, Distance>> = Map(),  // By where from, and then by where to.
}
  // Each place is filed under its name's key, and nothing else is.
  claim every place in @places { @by_key.get(unicode.name_key(place.name)) == place }
  claim every key, place in @by_key { @places.has(place) and unicode.name_key(place.name) == key }

  // Each distance is stored in both directions.
  claim every from: Text {
    every to: Text {
      @distances.get(from)?.get(to) == @distances.get(to)?.get(from)
    }
  }

  // A distance that's filed under any other name would never be found, and so would count as far.
  claim every from: Text {
    if @distances.has(from) { @places.any(place => place.name == from) }
  }

  // Distances are stored by name, and premieres compare countries and regions with `==`.
  claim every a in @places {
    every b in @places { are_spelled_alike(a, b) }
  }

// The caller vouches that places with no listed distance are more than this far apart. `around`
// doesn't take its word where two listed distances put a place within the radius.
pub fn Atlas.new(unlisted_farther_than: Distance = 0) -> Atlas { Atlas { unlisted_farther_than } }

fn is_same_name(a: Str, b: Str) -> Bool { a == b or unicode.name_key(a) == unicode.name_key(b) }

// A country or a region keeps the spelling that it was first given.
pub fn Atlas.add_place(edit self, name: Str, region: Str, country: Str) fails AtlasError {
  claim fails == (old @places).any(place => names_match(place.name, name))
  claim if succeeds {
    @places.last() is some(last)
      and @places == old @places + [last]
      and last.name == name
      and names_match(last.region, region)
      and names_match(last.country, country)
  } else {
    @places == old @places
  }

  // A distance that was lost here would count as far.
  claim @distances == old @distances and @unlisted_farther_than == old @unlisted_farther_than

  key = unicode.name_key(name)
  if @by_key.has(key) { fail AtlasError.repeated_place(name) }

  // Places tend to come region by region, so a search from the end stops soonest.
  in_country = @places.last_where(place => is_same_name(place.country, country))
  in_region = @places.last_where(place => {
    is_same_name(place.country, country) and is_same_name(place.region, region)
  })

  var added = Place { name, region, country }
  if in_country is some(known) { added.country = known.country }
  if in_region is some(known) { added.region = known.region }
  prove every place in @places {
    if names_match(place.country, country) { place.country == added.country }
  } by {
    prove in_country is some(known) and are_spelled_alike(place, known)
  }

  prove every place in @places {
    if names_match(place.country, country) and names_match(place.region, region) {
      place.region == added.region
    }
  } by {
    prove in_region is some(known) and are_spelled_alike(place, known)
  }

  prove every place in @places {
    are_spelled_alike(place, added) and are_spelled_alike(added, place)
  }

  @by_key[key] = added
  @places.push(added)
}

pub fn Atlas.place(self, name: Str) -> Place fails AtlasError {
  claim succeeds == @places.any(place => names_match(place.name, name))
  claim if succeeds { @places.has(result) and names_match(result.name, name) }

  @by_key.get(unicode.name_key(name)) else fail AtlasError.unknown_place(name)
}

pub fn Atlas.country(self, name: Str) -> Territory fails AtlasError {
  claim if succeeds { result is :country(known) and names_match(known, name) }

  found = @places.first_where(place => is_same_name(place.country, name))
    else fail AtlasError.unknown_country(name)
  :country(found.country)
}

pub fn Atlas.region(self, country: Str, name: Str) -> Territory fails AtlasError {
  claim if succeeds {
    result is :region(known_country, known)
      and names_match(known_country, country)
      and names_match(known, name)
  }

  found = @places.first_where(place => {
    is_same_name(place.country, country) and is_same_name(place.region, name)
  }) else fail AtlasError.unknown_region(country, name)

  :region(found.country, found.region)
}

pub fn Atlas.distance(self, from: Place, to: Place) -> Distance? {
  if from == to { 0 } else { @distances.get(from.name)?.get(to.name) }
}

pub fn Atlas.add_distance(edit self, from: Place, to: Place, distance: Distance) fails AtlasError {
  claim succeeds
    == (@places.has(from)
      and @places.has(to)
      and ((old self).distance(from, to) else distance) == distance)

  claim if succeeds {
    @distance(from, to) == distance and @distance(to, from) == distance
  }

  claim @places == old @places and @unlisted_farther_than == old @unlisted_farther_than

  // No other pair of places gains a distance, and none does if this one is refused.
  claim every a in @places {
    every b in @places {
      @distance(a, b) == (old self).distance(a, b)
        or (succeeds and ((a, b) == (from, to) or (a, b) == (to, from)))
    }
  }

  // A distance that's been given is never changed or lost.
  claim every a in @places {
    every b in @places {
      if (old self).distance(a, b) is some(given) { @distance(a, b) == given }
    }
  }

  @check_place(from)
  @check_place(to)
  if @distance(from, to) is some(known) and known != distance {
    fail AtlasError.conflicting_distance(from.name, to.name)
  }

  @distances.get_or_insert(from.name, Map()).put(to.name, distance)
  @distances.get_or_insert(to.name, Map()).put(from.name, distance)
}

// Returns the places at most `radius` from the center. It fails if a distance that matters is
// missing, since a guess could break an exclusivity.
pub fn Atlas.around(self, center: Place, radius: Distance) -> Territory fails AtlasError {
  claim if succeeds {
    every place in @places {
      match @distance(center, place) {
        some(distance) => result.has(place) == (distance <= radius)
        none => radius <= @unlisted_farther_than and not result.has(place)
      }
    }
  }

  claim if succeeds and @places.has(center) { is_true_to(result, self) }
  claim fails == @places.any(place => needs_distance(place, radius, center, self))

  if @first_needing_distance(center, radius) is some(unmeasured) {
    fail AtlasError.missing_distance(center.name, unmeasured.name)
  }

  places =
    @places.filter(place => @distance(center, place) is some(distance) and distance <= radius)
  :around(Frozen.of(Area { center, radius, places }))
}

// The first place that has no listed distance from the center, and may be within the radius.
fn Atlas.first_needing_distance(self, center: Place, radius: Distance) -> read Place? {
  from self
  claim result == @places.first_where(place => needs_distance(place, radius, center, self))

  unmeasured = try @places.first_where(place => @distance(center, place) is none)
  if radius > @unlisted_farther_than { return unmeasured }

  reached = @names_within_two_legs(center, radius)
  @places.first_where(place => reached.has(place.name) and @distance(center, place) is none)
}

// This only visits the neighbors of nearby places, so it's quick in a large atlas.
fn Atlas.names_within_two_legs(self, center: Place, radius: Distance) -> Set<Text> {
  claim every place in @places {
    if @distance(center, place) is none {
      result.has(place.name) == is_within_two_legs(place, radius, center, self)
    }
  }

  var reached = Set<Text>()
  first_legs = @distances.get(center.name) else return reached
  for via, first in first_legs {
    invariant every name: Text {
      reached.has(name) == any done in @places {
        not _rest.has(done.name) and @has_route(center.name, done.name, name, radius)
      }
    }

    if first <= radius { @add_neighbors(via, radius - first, edit reached) }
  }

  reached
}

// Adds the name of each place that's listed as within the radius.
fn Atlas.add_neighbors(self, center: Text, radius: Distance, edit names: Set<Text>) {
  claim every name: Text {
    names.has(name)
      == ((old names).has(name)
        or (@distances.get(center)?.get(name) is some(distance) and distance <= radius))
  }

  legs = @distances.get(center) else return
  for name, distance in legs {
    if distance <= radius { names.add(name) }
  }
}

// Whether both legs are listed, and add up to the radius or less.
spec fn Atlas.has_route(self, from: Text, via: Text, to: Text, radius: Int) -> Bool {
  @distances.get(from)?.get(via) is some(first)
    and @distances.get(via)?.get(to) is some(second)
    and first + second <= radius
}

internal fn Atlas.check_place(self, place: Place) {
  claim succeeds == @places.has(place)

  if @by_key.get(unicode.name_key(place.name)) != place {
    fail AtlasError.foreign_place(place.name)
  }
}

// Fails unless the territory is true to the atlas as it is now. A misspelled country, or an area
// that was taken before a nearby place or its distance was added, would silently block too little.
internal fn Atlas.check_territory(self, territory: Territory) {
  claim succeeds == is_true_to(territory, self)

  match territory {
    :world => {}
    :country(name) => _ = @country(name)
    :region(country, name) => _ = @region(country, name)
    :places(places) => for place in places { @check_place(place) }
    :around(area) => {
      @check_place(area.center)
      if @around(area.center, area.radius) != territory {
        fail AtlasError.outdated_area(area.center.name)
      }
    }
  }
}
