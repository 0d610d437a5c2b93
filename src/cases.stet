// What's asked: the requests, and the promises that have already been made.
import ./atlas { Atlas }
import ./productions { Day, Production }
import ./promises { is_on_atlas, is_true_to }
import ./rights { Right }

pub data Case {
  atlas: Atlas,
  today: Day,
  requests: List<Production>,
  licensed: List<Production> = [],  // All that's sent or signed, even if it has closed.
  rights: List<Right> = [],
} where has_countable_guarantees(requests)

// Whether all of the guarantees together fit in a Money.
pub fn has_countable_guarantees(requests: [Production]) -> Bool {
  requests.sum(request => i128(request.guarantee.units)) <= Int.max_value()
}

pub spec fn agrees_with_its_atlas(case: Case) -> Bool {
  opaque
  case.requests.all(request => is_on_atlas(request, case.atlas))
    and case.licensed.all(license => is_on_atlas(license, case.atlas))
    and case.rights.all(right => is_true_to(right.territory, case.atlas))
}

internal fn Case.check_against_atlas(self) {
  claim succeeds == agrees_with_its_atlas(self)

  for request in @requests { request.check_against(@atlas) }
  for license in @licensed { license.check_against(@atlas) }
  for right in @rights { @atlas.check_territory(right.territory) }
}

internal fn Case.rights_blocking(self, request: Production) -> List<Right> {
  @rights.filter(right => right.blocks(request, @today))
}
