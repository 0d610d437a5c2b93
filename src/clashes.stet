// Why two productions can't both be licensed.
import ./productions { Day, Production, Run }
import ./promises { can_coexist, can_join, premiere_survives, shares_no_premiere, trespasses }

// Each is seen from our run's side.
pub type Reason =
  | loses_premiere
  | destroys_premiere
  | enters_exclusivity
  | loses_exclusivity
  | double_booking

pub data Clash { reason: Reason, ours: Run, theirs: Run }

// An exclusivity only binds other theaters, but any earlier run destroys a premiere.
fn Reason.applies(self, ours: Run, theirs: Run, is_same_theater: Bool) -> Bool {
  match self {
    :loses_premiere => ours.loses_premiere_to(theirs)
    :destroys_premiere => theirs.loses_premiere_to(ours)
    :enters_exclusivity => not is_same_theater and theirs.excludes(ours)
    :loses_exclusivity => not is_same_theater and ours.excludes(theirs)
    :double_booking => is_same_theater
      and ours.place == theirs.place
      and ours.opens <= theirs.closes
      and theirs.opens <= ours.closes
  }
}

fn runs_clash(ours: Run, theirs: Run, is_same_theater: Bool) -> Bool {
  Reason.all.any(reason => reason.applies(ours, theirs, is_same_theater))
}

pub fn are_compatible(a: Production, b: Production) -> Bool {
  claim result == can_coexist(a, b)
  claim if result { shares_no_premiere(a, b) }

  is_same_theater = a.theater.is_same_as(b.theater)
  a.runs.all(ours => b.runs.all(theirs => not runs_clash(ours, theirs, is_same_theater)))
}

// Whether the request could still be licensed, beside all that's booked.
pub fn fits(request: Production, booked: [Production], today: Day) -> Bool {
  claim result == can_join(request, booked, today)

  not request.opens_before(today) and booked.all(rival => are_compatible(request, rival))
}

// Whether the clash names a run of each production, and says something true of them.
pub spec fn is_real(clash: Clash, request: Production, rival: Production) -> Bool {
  opaque
  Clash { reason, ours, theirs } = clash
  is_same_theater = request.theater.key == rival.theater.key
  request.runs.has(ours) and rival.runs.has(theirs) and match reason {
    :loses_premiere => not premiere_survives(ours, theirs)
    :destroys_premiere => not premiere_survives(theirs, ours)
    :enters_exclusivity => not is_same_theater and trespasses(visitor: ours, owner: theirs)
    :loses_exclusivity => not is_same_theater and trespasses(visitor: theirs, owner: ours)
    :double_booking => is_same_theater
      and ours.place == theirs.place
      and max(ours.opens, theirs.opens) <= min(ours.closes, theirs.closes)
  }
}

pub fn between(request: Production, rival: Production) -> List<Clash> {
  claim every clash in result { is_real(clash, request, rival) }
  claim every clash: Clash {
    if is_real(clash, request, rival) { result.has(clash) }
  }

  claim result.is_empty() == can_coexist(request, rival)

  is_same_theater = request.theater.is_same_as(rival.theater)
  var found = List<Clash>()
  for ours in request.runs {
    for theirs in rival.runs {
      for reason in Reason.all {
        if reason.applies(ours, theirs, is_same_theater) {
          found.push(Clash { reason, ours, theirs })
        }
      }
    }
  }

  prove if found.is_empty() {
    request.runs.all(
      ours => rival.runs.all(theirs => not runs_clash(ours, theirs, is_same_theater))
    )
  }

  found
}
