// What's listed under `licensed`: signed licenses, and offers that have been sent.
import server/scenarios
import ../main { counteroffers_in, names_under, refused, run_on }
import ./example {
  CaseFile, Entry, bowery, cream_city, elm_city, entry, example, hudsons_request, hudsons_right,
  lakefront, north_star, on_map, open_road, puget, sheridan_road, tanner_street,
}

const hudsons_license: Entry =
  hudsons_request.without("guarantee").playing("2027-09-03", "2027-09-26")

// Hudson has taken up its right, with a run that opens before Elm City's signed world premiere.
const taken_up: CaseFile = on_map(
  licensed: [elm_city.without("guarantee").set_run(`"exclusive": null`), hudsons_license],
  requests: [cream_city],
)

test "signed licenses that clash are only a warning, even after they've closed" with scenarios {
  today = each("2027-01-08", "2027-11-15")
  start = """
    As of {today}

    Signed licenses that clash
      Hudson Workshop
        Its run in New York would destroy the world premiere in New Haven by Elm City Stage (already licensed).

    Licenses to offer, guaranteeing 4,000.00 in all
      1. Cream City Players
    """

  ended = run_on(taken_up, today)
  expect ended.stdout.starts_with(start) and ended.exit_code == 0 and ended.stderr == ""
}

test "signed licenses that don't clash get no warning, even after they've closed" with scenarios {
  today = each("2027-01-08", "2027-11-15")
  case = taken_up.changing(hudsons_license.playing("2027-10-02", "2027-10-25"))
  expect run_on(case, today).stdout
    .starts_with("As of {today}\n\nLicenses to offer, guaranteeing 4,000.00 in all\n")
}

test "offers that were moved to licensed keep their promises when a theater says no"
    with scenarios {
  case = on_map(
    rights: [hudsons_right],
    licensed: [elm_city, tanner_street, puget, north_star, sheridan_road],
    requests: [lakefront, bowery, open_road],
  )
  printed = run_on(case).stdout
  expect printed.starts_with(
    "As of 2027-01-08\n\nLicenses to offer, guaranteeing 0.00 in all\n  None\n"
  )
  expect names_under("Pending", printed) == ["Bowery"] and printed.contains("Its dates are held.")
  expect names_under("Turned down", printed) == ["Lakefront", "Open"]
  expect printed.contains("the world premiere in New Haven by Elm City Stage (already licensed).")

  section = counteroffers_in(printed)
  expect section.contains("Chicago, 2027-10-02 to 2027-11-08, regional premiere\n")
  expect section.ends_with("Portland, 2028-02-12 to 2028-02-21\n    Send now: 15 days later.")
}

test "a request needs a guarantee, and a license can leave it out but can't make it null"
    with scenarios {
  unguaranteed = cream_city.without("guarantee")
  expect run_on(example.changing(unguaranteed)) == refused(`"requests[3].guarantee": is needed`)
  expect run_on(example.signing(cream_city.set(`"guarantee": null`)))
    == refused(`"licensed[0].guarantee": is null`)
  expect run_on(example.signing(unguaranteed)).stdout
    .contains("Licenses to offer, guaranteeing 48,500.00 in all")
}

test "a signed tour that destroyed its own premiere gets no report" with scenarios {
  old_road = entry(`
    "theater": "Old Road Company", "runs": [
      {"place": "Boise", "opens": "2026-03-06", "closes": "2026-03-08"},
      {"place": "Seattle", "opens": "2026-03-13", "closes": "2026-03-22", "premiere": "regional"}
    ]
    `)
  expect run_on(example.signing(old_road)) == refused(
    "Old Road Company: a premiere must open before the tour's other stops in its territory"
  )
}
