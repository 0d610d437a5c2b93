// Rights of first refusal.
import ./atlas { Territory }
import ./productions { Day, Production, Theater }
import ./promises { must_ask_first }

// The holder has to be asked before any other theater is licensed in the territory.
pub data Right {
  holder: Theater,
  territory: Territory,
  expires: Day? = none,  // The last day on which it's in force, if there is one.
  is_declined: Bool = false,
}

fn Right.is_in_force(self, today: Day) -> Bool {
  if @expires is some(last_day) and today > last_day { return false }
  not @is_declined
}

pub fn Right.blocks(self, request: Production, today: Day) -> Bool {
  claim result == must_ask_first(self, request, today)

  @is_in_force(today)
    and not @holder.is_same_as(request.theater)
    and request.runs.any(run => @territory.has(run.place))
}
