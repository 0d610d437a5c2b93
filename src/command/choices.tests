// Requests that are marked as our choice.
import server/scenarios { CommandResult }
import ../main { counteroffers_in, names_under, run_on }
import ./example {
  CaseFile, bowery, cream_city, elm_city, example, example_report, lakefront, on_map, open_road,
  sheridan_road, unbilled_lakefront,
}

test "our choice is offered, and those that lose to it get the usual answers" with scenarios {
  printed = run_on(example.choosing([lakefront])).stdout
  expect names_under("Licenses to offer, guaranteeing 51,500.00 in all", printed)
    == ["Lakefront", "Tanner", "Puget", "North", "Sheridan"]
  expect printed.count("Our choice.") == 1
  expect printed.contains("""
      1. Lakefront Rep, guarantee 18,000.00
        Chicago, 2027-09-10 to 2027-10-17, world premiere
          exclusive in Chicago, Evanston, Milwaukee, from 60 days before to 90 days after
        Our choice.
      2. Tanner
    """)

  rival = "the world premiere in Chicago by Lakefront Rep (offered)."
  expect names_under("Turned down", printed) == ["Elm", "Cream", "Open"]
  expect printed.contains("Its world premiere in New Haven would be lost to {rival}")
  expect printed.contains("Its run in Milwaukee would break the exclusivity of {rival}")

  expect names_under("Counteroffers, guaranteeing 26,500.00 in all", printed)
    == ["Elm", "Open", "Cream"]
  expect printed.contains("New Haven, 2027-10-01 to 2027-10-31, regional premiere\n      exclusive")
  expect printed.contains("Send now: on the same dates, with a lesser billing.\n  Open Road")
  expect printed.contains("Send now: 15 days later.\n  Cream City")
  expect printed.ends_with("Send now: 44 days later.\n")
}

test "a tour is marked once, after its last stop" with scenarios {
  printed = run_on(example.choosing([open_road])).stdout
  expect names_under("Licenses to offer, guaranteeing 48,000.00 in all", printed)
    == ["Elm", "Tanner", "Open", "North", "Cream", "Sheridan"]
  expect printed.count("Our choice.") == 1
  expect printed.contains("    Portland, 2028-01-28 to 2028-02-06\n    Our choice.\n")
  expect names_under("Turned down", printed) == ["Lakefront", "Puget"]
  expect printed.contains("""
        Seattle, 2028-01-20 to 2028-02-19, regional premiere
          exclusive in Seattle, from 30 days before to 30 days after
        Send now: 15 days earlier.
    """)
}

test "a choice that guarantees nothing is offered, and is ranked last" with scenarios {
  case = example.changing(open_road.set(`"guarantee": 0`))
  printed = run_on(case.choosing([open_road])).stdout
  expect names_under("Licenses to offer, guaranteeing 40,500.00 in all", printed)
    == ["Elm", "Tanner", "North", "Cream", "Sheridan", "Open"]
}

test "several requests can be our choice" with scenarios {
  printed = run_on(example.choosing([lakefront, open_road])).stdout
  expect names_under("Licenses to offer, guaranteeing 47,000.00 in all", printed)
    == ["Lakefront", "Tanner", "Open", "North", "Sheridan"]
  expect printed.count("Our choice.") == 2
  expect names_under("Counteroffers, guaranteeing 31,000.00 in all", printed)
    == ["Elm", "Puget", "Cream"]
}

test "marking a request that's offered anyway only adds its line" with scenarios {
  last_run = "    Evanston, 2028-04-07 to 2028-04-16\n"
  expect run_on(example.choosing([sheridan_road])).stdout
    == example_report.replace(last_run, "{last_run}    Our choice.\n")
}

test "a mark of false changes nothing, and one of \"yes\" is a mistake" with scenarios {
  unmarked = example.requests.map(request => request.set(`"our_choice": false`))
  expect run_on(CaseFile { ..example, requests: unmarked })
    == CommandResult { stdout: example_report }

  ended = run_on(example.changing(sheridan_road.set(`"our_choice": "yes"`)))
  expect ended.exit_code == 1 and ended.stdout == "" and ended.stderr.contains("our_choice")
}

test "a request is offered once our choice displaces its only rival" with scenarios {
  sheridan_in_october = sheridan_road.playing("2027-10-01", "2027-10-10")
  case = on_map(requests: [unbilled_lakefront, sheridan_in_october, cream_city])
  var printed = run_on(case).stdout
  expect names_under("Licenses to offer, guaranteeing 18,000.00 in all", printed) == ["Lakefront"]

  printed = run_on(case.choosing([sheridan_road])).stdout
  expect names_under("Licenses to offer, guaranteeing 5,500.00 in all", printed)
    == ["Cream", "Sheridan"]
  expect counteroffers_in(printed).contains("Chicago, 2027-05-26 to 2027-07-02\n")
  expect printed.ends_with("Send now: 107 days earlier.\n")
}

test "a signed license's mark changes nothing" with scenarios {
  case = example.signing(lakefront)
  printed = run_on(case.choosing([lakefront])).stdout
  expect printed == run_on(case).stdout
  expect printed.contains("Licenses to offer, guaranteeing 33,500.00 in all")
  expect not printed.contains("Our choice.")
}

test "our choice is only offered once the right that blocks it has ended" with scenarios {
  case = example.choosing([bowery])
  expect run_on(case).stdout == example_report
  expect run_on(case, "2027-03-02").stdout.contains("    Our choice.\n  2. Elm City")
}

test "two of our choices aren't both offered the world premiere" with scenarios {
  expect run_on(example.choosing([lakefront, elm_city])).stdout
    == run_on(example.choosing([lakefront])).stdout
}

// Lakefront's license keeps both from their dates, and only one of them can have late January.
const one_gap: CaseFile = on_map(licensed: [unbilled_lakefront], requests: [
  sheridan_road.playing("2027-12-10", "2027-12-19")
    .set_run(`"free": [["2028-01-16", "2028-02-15"]]`),
  cream_city.set_run(`"exclusive": {"radius": 100, "days_after": 30}`),
])

test "our choice has its turn at a counteroffer before a richer request" with scenarios {
  printed = run_on(one_gap.choosing([sheridan_road])).stdout
  expect counteroffers_in(printed) == """
    Counteroffers, guaranteeing 5,500.00 in all
      Sheridan Road Studio, guarantee 1,500.00
        Evanston, 2028-01-16 to 2028-01-25
        Send now: 37 days later.
      Cream City Players, guarantee 4,000.00
        Milwaukee, 2028-01-26 to 2028-02-11
          exclusive in Chicago, Evanston, Milwaukee, from 0 days before to 30 days after
        Send now: 54 days later.
        Makes way for Sheridan Road Studio.
    """
}

test "if both are marked, or neither is, the larger guarantee has the first turn" with scenarios {
  printed = run_on(one_gap).stdout
  expect printed == run_on(one_gap.choosing([sheridan_road, cream_city])).stdout
  expect printed.ends_with("""
        Send now: 44 days later.
      Sheridan Road Studio, guarantee 1,500.00
        No dates are left.
        Makes way for Cream City Players.

    """)
}
