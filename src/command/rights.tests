// Rights of first refusal: who is asked, and what each answer from a holder changes.
import server/scenarios { CommandResult }
import ../main { counteroffers_in, names_under, run_on }
import ./example {
  CaseFile, Entry, elm_city, entry, example, hudsons_request, hudsons_right, on_map, open_road,
  puget,
}

test "the pending request is offered on the day after the right expires" with scenarios {
  expect run_on(example, "2027-03-01").stdout.contains("Pending\n  Bowery")
  after = run_on(example, "2027-03-02").stdout
  expect after.contains("1. Bowery Playhouse") and after.contains("Pending\n  None\n")
}

// Elm City's radius just takes in New York, where Hudson has its right and wants a run.
const next_door: CaseFile = on_map(rights: [hudsons_right], requests: [
  elm_city.set_run(`"premiere": null, "exclusive": {"radius": 80, "days_after": 180}`),
  hudsons_request,
])

test "a holder is asked about an exclusivity that reaches into its territory" with scenarios {
  today = each("2027-01-08", "2027-03-01")
  report = """
    As of {today}

    Licenses to offer, guaranteeing 0.00 in all
      None

    Holders to ask first
      Hudson Workshop, whose right in New York lasts through 2027-03-01, about Elm City Stage

    Pending
      Elm City Stage, guarantee 15,000.00
        New Haven, 2027-10-01 to 2027-10-31
          exclusive in New York, New Haven, from 0 days before to 180 days after
        Waits for Hudson Workshop. Its dates are held.

    Turned down
      Hudson Workshop, guarantee 10,000.00
        New York, 2027-11-05 to 2027-11-28
        Its run in New York would break the exclusivity of the run in New Haven by Elm City Stage (still pending).
        Nearest workable dates, 59 days earlier:
          New York, 2027-09-07 to 2027-09-30

    Counteroffers, guaranteeing 10,000.00 in all
      Hudson Workshop, guarantee 10,000.00
        New York, 2027-09-07 to 2027-09-30
        Send now: 59 days earlier.

    """

  expect run_on(next_door, today) == CommandResult { stdout: report }
}

test "nobody is asked about a premiere next door, or a radius that stops short" with scenarios {
  billed = elm_city.set_run(`"exclusive": {"radius": 79, "days_after": 180}`)
  printed = run_on(next_door.changing(billed)).stdout
  expect printed.contains("guaranteeing 25,000.00 in all")
  expect printed.contains("Holders to ask first\n  None\n")
}

test "the exclusivity next door is offered once the right has ended" with scenarios {
  declined = next_door.changing(hudsons_right.set(`"declined": true`))
  for printed in [run_on(next_door, "2027-03-02").stdout, run_on(declined).stdout] {
    expect printed.contains("guaranteeing 15,000.00 in all\n  1. Elm City Stage")
    expect printed.contains("Holders to ask first\n  None\n")
    expect printed.contains("Turned down\n  Hudson Workshop")
  }
}

const village_stage: Entry = entry(`
  "theater": "Village Stage", "guarantee": 3000, "runs": [
    {"place": "New York", "opens": "2029-03-02", "closes": "2029-03-11"}
  ]
  `)

// Hudson's right blocks both Bowery and Village Stage, unless these fields of it say otherwise.
fn after_hudsons_answer(fields: Str) -> CaseFile {
  example.adding(village_stage).changing(hudsons_right.set(fields))
}

const ask_hudson = "  Hudson Workshop, whose right in New York lasts through 2027-03-01, about"

test "a holder that passes on one theater is still asked about the other" with scenarios {
  case = after_hudsons_answer(`"declined_for": ["bowery playhouse"]`)
  printed = run_on(case).stdout
  expect printed.contains("guaranteeing 77,500.00 in all\n  1. Bowery Playhouse")
  expect printed.contains("""
    Holders to ask first
    {ask_hudson} Village Stage

    Pending
      Village Stage, guarantee 3,000.00
        New York, 2029-03-02 to 2029-03-11
        Waits for Hudson Workshop. Its dates are held.

    Turned down
    """)
}

test "a right that's declined for no theater that's asking blocks them all" with scenarios {
  case = after_hudsons_answer(each(`"declined_for": ["Bowery"]`, `"declined_for": []`))
  printed = run_on(case).stdout
  expect printed.contains("Licenses to offer, guaranteeing 52,500.00 in all")
  expect names_under("Pending", printed) == ["Bowery", "Village"]
  expect printed == run_on(example.adding(village_stage)).stdout
}

test "a right that's declined outright has ended for everyone" with scenarios {
  case = after_hudsons_answer(`"declined_for": ["bowery playhouse"], "declined": true`)
  printed = run_on(case).stdout
  expect printed.contains("Licenses to offer, guaranteeing 80,500.00 in all")
  expect printed.contains("Pending\n  None\n")
}

test "a declined_for that isn't a list of names is a mistake" with scenarios {
  value = each("true", `"Bowery Playhouse"`, `[" "]`)
  ended = run_on(after_hudsons_answer("\"declined_for\": {value}"))
  expect ended.exit_code == 1 and ended.stdout == "" and ended.stderr.contains("declined_for")
}

test "a theater that one holder has passed on still waits for another" with scenarios {
  gothams_right = entry(`
    "holder": "Gotham Rep", "territory": {"around": ["New York", 10]},
    "declined_for": ["Village Stage"]
    `)
  var case = after_hudsons_answer(`"declined_for": ["bowery playhouse"]`)
  case.rights.push(gothams_right)
  printed = run_on(case).stdout
  expect printed.contains("Licenses to offer, guaranteeing 52,500.00 in all")
  expect printed.contains("""
    Holders to ask first
      Gotham Rep, whose right in New York doesn't expire, about Bowery Playhouse
    {ask_hudson} Village Stage

    Pending
    """)
  expect printed.contains("Waits for Gotham Rep. Its dates are held.\n  Village Stage")
  expect printed.contains("2029-03-11\n    Waits for Hudson Workshop. Its dates are held.\n")
}

const cascades_right: Entry =
  entry(`"holder": "Cascade Rep", "territory": {"region": ["US", "West"]}`)

// Puget and Open Road both play in the West, and Open Road's dates would destroy Puget's premiere.
const in_the_west: CaseFile = CaseFile { ..example, rights: [hudsons_right, cascades_right] }

const open_road_released: CaseFile =
  in_the_west.changing(cascades_right.set(`"declined_for": ["Open Road Company"]`))

test "a counteroffer can be sent once the holder has passed on its theater" with scenarios {
  var printed = run_on(in_the_west).stdout
  expect printed.contains("Licenses to offer, guaranteeing 40,500.00 in all")
  expect names_under("Pending", printed) == ["Bowery", "Puget", "Open"]
  expect printed.contains("Waits for Cascade Rep. Its dates are held.\n  Open Road Company")
  expect printed.contains("Counteroffers, guaranteeing 18,000.00 in all")
  expect printed.ends_with("2028-02-21\n    Waits for Cascade Rep: 15 days later.\n")

  printed = run_on(open_road_released).stdout
  expect printed.contains(
    "Cascade Rep, whose right in West (US) doesn't expire, about Puget Theater\n"
  )
  expect names_under("Turned down", printed) == ["Lakefront", "Open"]
  expect printed.contains(
    "Boise would destroy the regional premiere in Seattle by Puget Theater (still pending)."
  )
  expect printed.contains("Counteroffers, guaranteeing 25,500.00 in all")
  expect printed.ends_with("2028-02-21\n    Send now: 15 days later.\n")
}

test "a released choice that a license keeps from its dates has the first counteroffer"
    with scenarios {
  weekly_choice = open_road.set(`"our_choice": true, "same_weekday": true`)
  printed = run_on(open_road_released.signing(puget).changing(weekly_choice)).stdout
  expect not printed.contains("Cascade Rep") and not printed.contains("Our choice.")
  expect counteroffers_in(printed) == """
    Counteroffers, guaranteeing 25,500.00 in all
      Open Road Company, guarantee 7,500.00
        Boise, 2028-02-11 to 2028-02-13
        Portland, 2028-02-18 to 2028-02-27
        Send now: 21 days later.
      Lakefront Rep, guarantee 18,000.00
        Chicago, 2028-06-16 to 2028-07-23
          exclusive in Chicago, Evanston, Milwaukee, from 60 days before to 90 days after
        Send now: 280 days later, with a lesser billing.
    """
}
