// Rights of first refusal.
import ./atlas { Atlas, Territory }
import ./productions { Day, Production, Run, Theater }
import ./promises { is_on_atlas, is_true_to, must_ask_first }

// The holder has to be asked before any other theater is given a run or an exclusivity in the
// territory.
pub data Right {
  holder: Theater,
  territory: Territory,
  expires: Day? = none,              // The last day on which it's in force, if there is one.
  is_declined: Bool = false,         // This ends it for everyone.
  declined_for: List<Theater> = [],  // It blocks nothing that these theaters ask for.
}

fn Right.is_in_force(self, today: Day) -> Bool {
  if @expires is some(last_day) and today > last_day { return false }
  not @is_declined
}

fn Right.is_touched_by(self, run: Run) -> Bool {
  @territory.has(run.place) or (run.exclusivity is some(terms) and terms.area.overlaps(@territory))
}

pub fn Right.blocks(self, request: Production, today: Day) -> Bool {
  claim every world: Atlas {
    if is_true_to(@territory, world) and is_on_atlas(request, world) {
      result == must_ask_first(self, request, world, today)
    }
  }

  @is_in_force(today)
    and not @holder.is_same_as(request.theater)
    and not @declined_for.any(theater => theater.is_same_as(request.theater))
    and request.runs.any(run => @is_touched_by(run))
}
