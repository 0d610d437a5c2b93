// Words a settlement for the playwright and her dramaturg.
import time
import ./alternatives { Alternative }
import ./answer { Inquiry, Settlement }
import ./atlas { Territory }
import ./clashes { Clash }
import ./counteroffers { Counteroffer }
import ./productions { Day, Money, Production, Run, Theater }
import ./refusals { Obstacle, Refusal }
import ./rights { Right }
import ./signed { SignedClash }

pub fn text(settled: Settlement, today: Day) -> Text {
  var offers = "", pending = "", turned_down = ""
  for rank, offer in settled.offers() {
    offers.add("  {rank + 1}. {production_lines(offer)}")
    if offer.our_choice { offers.add("    Our choice.\n") }
  }

  for decision in settled.decisions {
    request = production_lines(decision.request)
    match decision.verdict {
      :offered => {}
      :pending(rights, refusal) =>
        pending.add("  {request}    Waits for {holders(rights)}. {outlook(refusal)}")
      :turned_down(refusal) => turned_down.add("  {request}{refusal_lines(refusal)}")
    }
  }

  "As of {date(today)}\n"
    + warning(settled.signed_clashes)
    + section("Licenses to offer, guaranteeing {amount(settled.total_guarantee())} in all", offers)
    + section("Holders to ask first", settled.holders_to_ask().map(inquiry_line).join(""))
    + section("Pending", pending)
    + section("Turned down", turned_down)
    + counteroffer_section(settled)
}

fn section(title: Str, body: Str) -> Text {
  if body.is_empty() { "\n{title}\n  None\n" } else { "\n{title}\n{body}" }
}

fn warning(found: [SignedClash]) -> Text {
  if found.is_empty() { return "" }
  entries = found.map(entry => "  {entry.license.theater.name}\n{obstacle_lines(entry.obstacles)}")
  section("Signed licenses that clash", entries.join(""))
}

fn counteroffer_section(settled: Settlement) -> Text {
  if settled.counteroffers.is_empty() { return "" }
  title = "Counteroffers, guaranteeing {amount(settled.counteroffer_total())} in all"
  section(title, settled.counteroffers.map(counteroffer_lines).join(""))
}

fn date(day: Day) -> time.Date { time.Date.from_day_number(day) }
fn amount(money: Money) -> Text { money.text().with_commas() }
fn days(count: Int) -> Text { count.with_noun("day", "days") }

// A theater can hold several rights, or make several requests.
fn distinct_names(theaters: [Theater]) -> List<Text> {
  var by_key = Map<Text, Text>()
  for theater in theaters { _ = by_key.get_or_insert(theater.key, theater.name) }
  by_key.values()
}

fn holders(rights: [Right]) -> Text {
  distinct_names(rights.map(right => right.holder)).join(" and ")
}

fn theater_line(production: Production) -> Text {
  "{production.theater.name}, guarantee {amount(production.guarantee)}\n"
}

fn production_lines(production: Production) -> Text {
  var lines = theater_line(production)
  for run in production.runs {
    lines.add("    {run_text(run)}\n")
    terms = run.exclusivity else continue
    period = "from {days(terms.days_before)} before to {days(terms.days_after)} after"
    lines.add("      exclusive in {territory_text(terms.area)}, {period}\n")
  }

  lines
}

fn run_text(run: Run) -> Text {
  stay = "{run.place.name}, {date(run.opens)} to {date(run.closes)}"
  if run.premiere is none { stay } else { "{stay}, {billing(run)}" }
}

fn billing(run: Run) -> Text {
  if run.premiere is some(premiere) { "{premiere.name} premiere" } else { "run" }
}

fn territory_text(territory: Territory) -> Text {
  match territory {
    :world => "the world"
    :country(name) => name
    :region(country, name) => "{name} ({country})"
    :places(places) => places.map(place => place.name).join(", ")
    :around(area) => area.places.map(place => place.name).join(", ")
  }
}

fn inquiry_line(inquiry: Inquiry) -> Text {
  term = if inquiry.right.expires is some(day) {
    "lasts through {date(day)}"
  } else {
    "doesn't expire"
  }

  territory = territory_text(inquiry.right.territory)
  theaters = distinct_names(inquiry.waiting.map(request => request.theater)).join(", ")
  "  {inquiry.right.holder.name}, whose right in {territory} {term}, about {theaters}\n"
}

fn outlook(refusal: Refusal?) -> Text {
  reasons = refusal else return "Its dates are held.\n"
  "As things stand, it would then be turned down.\n{refusal_lines(reasons)}"
}

fn refusal_lines(refusal: Refusal) -> Text {
  var lines = ""
  if refusal.opens_in_the_past { lines.add("    Its opening day has passed.\n") }

  lines.add(obstacle_lines(refusal.obstacles))
  lines.add(match refusal.nearest {
    some(nearest) => alternative_lines("Nearest workable dates", nearest)
    none => "    No dates would work on these terms.\n"
  })

  if refusal.with_lesser_billing is some(rebilled) {
    lines.add(alternative_lines("With a lesser billing", rebilled))
  }

  lines
}

fn obstacle_lines(obstacles: [Obstacle]) -> Text {
  var lines = ""
  for obstacle in obstacles {
    standing = match obstacle.rival.standing {
      :licensed => "already licensed"
      :offered => "offered"
      :held => "still pending"
    }

    rival = "{obstacle.rival.production.theater.name} ({standing})"
    for clash in obstacle.clashes { lines.add("    {clash_text(clash, rival)}.\n") }
  }

  lines
}

fn clash_text(clash: Clash, rival: Str) -> Text {
  ours = "Its {billing(clash.ours)} in {clash.ours.place.name}"
  theirs = "the {billing(clash.theirs)} in {clash.theirs.place.name} by {rival}"
  match clash.reason {
    :loses_premiere => "{ours} would be lost to {theirs}"
    :destroys_premiere => "{ours} would destroy {theirs}"
    :enters_exclusivity => "{ours} would break the exclusivity of {theirs}"
    :loses_exclusivity => "{ours} can't be exclusive beside {theirs}"
    :double_booking => "{ours} overlaps {theirs}"
  }
}

fn alternative_lines(title: Str, alternative: Alternative) -> Text {
  runs = alternative.production.runs.map(run => "      {run_text(run)}\n")
  "    {title}, {move_text(alternative.shift)}:\n" + runs.join("")
}

fn move_text(shift: Int) -> Text {
  match shift.sign() {
    0 => "on the same dates"
    1 => "{days(shift)} later"
    else => "{days(-shift)} earlier"
  }
}

fn counteroffer_lines(made: Counteroffer) -> Text {
  entry = if made.terms is some(terms) {
    action = if made.can_be_sent() { "Send now" } else { "Waits for {holders(made.waits_for)}" }
    lowered = if made.has_lesser_billing() { ", with a lesser billing" } else { "" }
    "  {production_lines(terms.production)}    {action}: {move_text(terms.shift)}{lowered}.\n"
  } else {
    "  {theater_line(made.request)}    No dates are left.\n"
  }

  if made.makes_way_for.is_empty() { return entry }
  theaters = distinct_names(made.makes_way_for.map(earlier => earlier.theater)).join(" and ")
  "{entry}    Makes way for {theaters}.\n"
}
