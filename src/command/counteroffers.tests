// Suggestions and counteroffers: whose turn comes first, and then what a theater can rule out.
import server/scenarios
import ../main { counteroffers_in, names_under, refused, run_on }
import ./example {
  CaseFile, Entry, cream_city, elm_city, entry, example, example_report, lakefront, north_star,
  on_map, open_road, puget, sheridan_road, tanner_street, unbilled_lakefront,
}

const sheridan_in_december: Entry = sheridan_road.playing("2027-12-10", "2027-12-19")

const exclusive_cream_city: Entry =
  cream_city.set_run(`"exclusive": {"radius": 80, "days_after": 30}`)

// Lakefront's exclusivity keeps both of its neighbors from their dates.
const lakeside: CaseFile =
  on_map(requests: [unbilled_lakefront, sheridan_in_december, exclusive_cream_city])

const lakeside_counteroffers = """
  Counteroffers, guaranteeing 5,500.00 in all
    Cream City Players, guarantee 4,000.00
      Milwaukee, 2028-01-16 to 2028-02-01
        exclusive in Evanston, Milwaukee, from 0 days before to 30 days after
      Send now: 44 days later.
    Sheridan Road Studio, guarantee 1,500.00
      Evanston, 2028-03-03 to 2028-03-12
      Send now: 84 days later.
      Makes way for Cream City Players.
  """

test "two suggestions may clash, but the smaller counteroffer makes way" with scenarios {
  printed = run_on(lakeside).stdout
  expect printed.contains("guaranteeing 18,000.00 in all\n  1. Lakefront Rep")
  expect printed.contains("37 days later:\n      Evanston, 2028-01-16")
  expect printed.contains("44 days later:\n      Milwaukee, 2028-01-16")
  expect counteroffers_in(printed) == lakeside_counteroffers
}

test "between equal guarantees, the one that's listed first has the first turn" with scenarios {
  case = lakeside.changing(sheridan_in_december.set(`"guarantee": 4000`))
  section = counteroffers_in(run_on(case).stdout)
  expect section.contains("Send now: 37 days later.\n  Cream City Players")
  expect section.ends_with("Send now: 54 days later.\n    Makes way for Sheridan Road Studio.")
}

test "the report has no counteroffers if nobody gets a turn" with scenarios {
  expect run_on(on_map(requests: [unbilled_lakefront])).stdout.ends_with("Turned down\n  None\n")
}

const three_premieres: CaseFile = on_map(requests: [
  elm_city.set_run(`"exclusive": null`),
  puget.set_run(`"premiere": "world", "exclusive": null`),
  open_road.set(`
    "runs": [
      {"place": "Portland", "opens": "2028-03-10", "closes": "2028-03-26", "premiere": "world"}
    ]
    `),
])

test "a lesser premiere is only counteroffered once" with scenarios {
  printed = run_on(three_premieres).stdout
  expect printed.contains("guaranteeing 15,000.00 in all\n  1. Elm City Stage")
  expect counteroffers_in(printed) == """
    Counteroffers, guaranteeing 19,500.00 in all
      Puget Theater, guarantee 12,000.00
        Seattle, 2028-02-04 to 2028-03-05, regional premiere
        Send now: on the same dates, with a lesser billing.
      Open Road Company, guarantee 7,500.00
        Portland, 2028-03-10 to 2028-03-26
        Send now: on the same dates, with a lesser billing.
        Makes way for Puget Theater.
    """
}

test "a counteroffer waits for a holder until the right ends" with scenarios {
  right = entry(`
    "holder": "Lakefront Rep", "territory": {"around": ["Milwaukee", 10]}, "expires": "2027-03-01"
    `)
  case = CaseFile { ..lakeside, rights: [right] }
  waiting = lakeside_counteroffers
    .replace("Send now: 44", "Waits for Lakefront Rep: 44")
    .replace("5,500.00", "1,500.00")
  expect counteroffers_in(run_on(case).stdout) == waiting
  expect counteroffers_in(run_on(case, "2027-03-02").stdout) == lakeside_counteroffers
}

const after_north_star: CaseFile = on_map(licensed: [north_star.without("guarantee")], requests: [
  cream_city.playing("2027-11-12", "2027-11-28")
    .set_run(`"premiere": "regional", "free": [["2027-11-01", "2027-11-11"]]`),
])

test "a counteroffer keeps its premiere while any dates allow that" with scenarios {
  printed = run_on(after_north_star).stdout
  expect printed.contains("With a lesser billing, on the same dates:")
  expect printed.ends_with("2027-11-20, regional premiere\n    Send now: 8 days earlier.\n")
  expect run_on(after_north_star, "2027-11-05").stdout
    .ends_with("2027-11-28\n    Send now: on the same dates, with a lesser billing.\n")
}

test "a counteroffer can open today, if that keeps its premiere" with scenarios {
  license = tanner_street.playing("2027-01-09", "2027-01-20").set_run(`"premiere": null`)
  request = lakefront.playing("2027-10-01", "2027-10-10").set_run(`"exclusive": null`)
  printed = run_on(on_map(licensed: [license], requests: [request])).stdout
  expect names_under("Turned down", printed) == ["Lakefront"]
  expect printed.ends_with("""
        With a lesser billing, on the same dates:
          Chicago, 2027-10-01 to 2027-10-10, national premiere

    Counteroffers, guaranteeing 18,000.00 in all
      Lakefront Rep, guarantee 18,000.00
        Chicago, 2027-01-08 to 2027-01-17, world premiere
        Send now: 266 days earlier.

    """)
}

fn open_road_in(place: Str, guarantee: Int, opens: Str, closes: Str) -> Entry {
  open_road.set("\"guarantee\": {guarantee}, \"runs\": [\{\"place\": \"{place}\"}]")
    .playing(opens, closes)
}

test "a company's separate requests only make way for each other in the same place" with scenarios {
  license =
    unbilled_lakefront.playing("2027-10-01", "2027-10-10").set_run(`"exclusive": {"radius": 0}`)
  case = on_map(licensed: [license], requests: [
    open_road_in("Chicago", 2000, "2027-10-01", "2027-10-10"),
    open_road_in("London", 1000, "2027-10-11", "2027-10-20"),
    open_road_in("Chicago", 500, "2027-10-06", "2027-10-10"),
  ])
  printed = run_on(case).stdout
  expect printed.contains("1. Open Road Company, guarantee 1,000.00\n    London, 2027-10-11")
  expect counteroffers_in(printed) == """
    Counteroffers, guaranteeing 2,500.00 in all
      Open Road Company, guarantee 2,000.00
        Chicago, 2027-10-11 to 2027-10-20
        Send now: 10 days later.
      Open Road Company, guarantee 500.00
        Chicago, 2027-09-26 to 2027-09-30
        Send now: 10 days earlier.
        Makes way for Open Road Company.
    """
}

test "a weekday and free periods limit both the suggestion and the counteroffer" with scenarios {
  weekly = exclusive_cream_city.set(`"same_weekday": true`)
  free = `"free": [["2028-02-11", "2028-02-20"], ["2028-02-01", "2028-02-10"]]`
  var printed = run_on(lakeside.changing(weekly)).stdout
  expect printed.contains("Nearest workable dates, 49 days later:\n      Milwaukee")
  expect printed.contains("Send now: 49 days later.\n  Sheridan Road Studio")
  expect printed.ends_with("Send now: 89 days later.\n    Makes way for Cream City Players.\n")

  printed = run_on(lakeside.changing(weekly.set_run(free))).stdout
  expect counteroffers_in(printed).contains("Milwaukee, 2028-02-04 to 2028-02-20")
  expect printed.contains("Send now: 63 days later.\n  Sheridan Road Studio")
  expect printed.ends_with("Send now: 37 days later.\n")

  a_day_short = free.replace("2028-02-20", "2028-02-19")
  printed = run_on(lakeside.changing(weekly.set_run(a_day_short))).stdout
  expect printed.contains("""
        No dates would work on these terms.

    Counteroffers, guaranteeing 1,500.00 in all
      Cream City Players, guarantee 4,000.00
        No dates are left.
      Sheridan Road Studio
    """)
}

test "a theater that keeps its billing leaves the lesser premiere to the next" with scenarios {
  insistent_puget = three_premieres.requests[1].set(`"same_billing": true`)
  printed = run_on(three_premieres.changing(insistent_puget)).stdout
  expect printed.contains("No dates would work on these terms.\n  Open Road Company")
  expect counteroffers_in(printed) == """
    Counteroffers, guaranteeing 7,500.00 in all
      Puget Theater, guarantee 12,000.00
        No dates are left.
      Open Road Company, guarantee 7,500.00
        Portland, 2028-03-10 to 2028-03-26, regional premiere
        Send now: on the same dates, with a lesser billing.
    """
}

fn with_boise_free_until(last_day: Str) -> CaseFile {
  tour = open_road
    .set_run("\"free\": [[\"2028-02-01\", \"{last_day}\"]]")
    .set_run(`"free": [["2028-02-20", "9999-12-31"]]`, stop: 1)
  example.changing(lakefront.set_run(`"free": []`)).changing(tour)
}

test "a tour moves only when each stop is free, and the offers stay as they were" with scenarios {
  offers = example_report.cut_text("Turned down").0
  var printed = run_on(with_boise_free_until("2028-02-29")).stdout
  expect printed.starts_with(offers)
  expect printed.contains("Nearest workable dates, 23 days later:\n      Boise")
  expect counteroffers_in(printed) == """
    Counteroffers, guaranteeing 7,500.00 in all
      Lakefront Rep, guarantee 18,000.00
        No dates are left.
      Open Road Company, guarantee 7,500.00
        Boise, 2028-02-13 to 2028-02-15
        Portland, 2028-02-20 to 2028-02-29
        Send now: 23 days later.
    """

  printed = run_on(with_boise_free_until("2028-02-14")).stdout
  expect counteroffers_in(printed) == """
    Counteroffers, guaranteeing 0.00 in all
      Lakefront Rep, guarantee 18,000.00
        No dates are left.
      Open Road Company, guarantee 7,500.00
        No dates are left.
    """

  expect run_on(with_boise_free_until("2028-01-31"))
    == refused("Open Road Company: a free period in Boise ends before it starts")
}

test "a signed license's limits change nothing" with scenarios {
  today = each("2027-01-08", "2027-11-05")
  flagged = after_north_star.licensed[0].set(`"same_weekday": true, "same_billing": true`)
    .set_run(`"free": []`)
  expect run_on(after_north_star.changing(flagged), today) == run_on(after_north_star, today)
}
