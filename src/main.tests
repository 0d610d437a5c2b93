// These tests run the real main on a simulated machine.
import server/scenarios { CommandResult, run_command }

const example: [u8] = embed "../examples/nine-theaters.json"
const example_report: [u8] = embed "../examples/nine-theaters.txt"

fn with_tool(scene: fn()) {
  scenarios.run(main, autostart: false, files: [("case.json", example)], scene)
}

test "nine theaters ask for the same play" with scenarios {
  with_tool(() => {
    expect run_command("case.json --today 2027-01-08")
      == CommandResult { stdout: example_report.utf8_lossy() }
  })
}

test "the pending request is offered on the day after the right expires" with scenarios {
  with_tool(() => {
    expect run_command("case.json --today 2027-03-01").stdout.contains("Pending\n  Bowery")
    after = run_command("case.json --today 2027-03-02").stdout
    expect after.contains("1. Bowery Playhouse") and after.contains("Pending\n  None\n")
  })
}

test "a case can come from standard input, and today from the clock" with scenarios {
  run = `{"place": "Cork", "opens": "1900-01-01", "closes": "1900-01-02"}`
  input = `{"places": {"Ireland": {"South": ["Cork"]}}, `
    + `"requests": [{"theater": "Late", "guarantee": 1, "runs": [`
    + run
    + "]}]}"
  with_tool(() => {
    printed = run_command("-", input: input).stdout
    expect printed.contains("Its opening day has passed.")
    expect printed.contains("later:\n      Cork, {time.date(Clock.now())} to ")
  })
}

test "a right lasts to the end of its last day by the local clock" with scenarios {
  // The simulated clock starts at 09:00 UTC on March 1, when it's still February in Hawaii.
  input = example.replace("2027-03-01", "2027-02-28")
  with_tool(() => {
    expect run_command("TZ=HST10 -", input: input).stdout.contains("Pending\n  Bowery")
    expect run_command("TZ=UTC -", input: input).stdout.contains("Pending\n  None\n")
    expect run_command("TZ=Nowhere/Town -", input: input).exit_code == 2
  })
}

test "each kind of mistake has its exit code" with scenarios {
  with_tool(() => {
    expect run_command("-", input: `{"places": {}, "requests": [], "distances": [["A", "B", 1]]}`)
      == CommandResult { exit_code: 1, stderr: "stagings: distances: there's no place called A\n" }
    expect run_command("x")
      == CommandResult { exit_code: 2, stderr: "stagings: \"x\": no such file or folder\n" }
    expect run_command("case.json --today 2027-02-30").exit_code == 2
  })
}

// The example's places and distances, followed by these fields in place of its own.
fn on_example_map(fields: Str) -> Text {
  example.utf8_lossy().cut_text(`"rights"`).0 + fields + "}"
}

fn settle_on(today: Str, input: Str) -> CommandResult {
  run_command("- --today {today}", input: input)
}

const hudsons_right = `
  "rights": [
    {"holder": "Hudson Workshop", "territory": {"around": ["New York", 50]}, "expires": "2027-03-01"}
  ],
  `

// Elm City's radius just takes in New York, where Hudson has its right and wants a run.
const next_door = hudsons_right + `
  "requests": [
    {"theater": "Elm City Stage", "guarantee": 15000, "runs": [
      {"place": "New Haven", "opens": "2027-10-01", "closes": "2027-10-31",
       "exclusive": {"radius": 80, "days_after": 180}}
    ]},
    {"theater": "Hudson Workshop", "guarantee": 10000, "runs": [
      {"place": "New York", "opens": "2027-11-05", "closes": "2027-11-28"}
    ]}
  ]
  `

test "a holder is asked about an exclusivity that reaches into its territory" with scenarios {
  today = each("2027-01-08", "2027-03-01")
  report = """
    As of {today}

    Licenses to offer, guaranteeing 0.00 in all
      None

    Holders to ask first
      Hudson Workshop, whose right in New York lasts through 2027-03-01, about Elm City Stage

    Pending
      Elm City Stage, guarantee 15,000.00
        New Haven, 2027-10-01 to 2027-10-31
          exclusive in New York, New Haven, from 0 days before to 180 days after
        Waits for Hudson Workshop. Its dates are held.

    Turned down
      Hudson Workshop, guarantee 10,000.00
        New York, 2027-11-05 to 2027-11-28
        Its run in New York would break the exclusivity of the run in New Haven by Elm City Stage (still pending).
        Nearest workable dates, 59 days earlier:
          New York, 2027-09-07 to 2027-09-30

    Counteroffers, guaranteeing 10,000.00 in all
      Hudson Workshop, guarantee 10,000.00
        New York, 2027-09-07 to 2027-09-30
        Send now: 59 days earlier.

    """

  with_tool(() => {
    expect settle_on(today, on_example_map(next_door)) == CommandResult { stdout: report }
  })
}

test "nobody is asked about a premiere next door, or a radius that stops short" with scenarios {
  fields = next_door.replace(
    `"exclusive": {"radius": 80`,
    `"premiere": "world", "exclusive": {"radius": 79`,
  )
  with_tool(() => {
    printed = settle_on("2027-01-08", on_example_map(fields)).stdout
    expect printed.contains("guaranteeing 25,000.00 in all")
    expect printed.contains("Holders to ask first\n  None\n")
  })
}

test "the exclusivity next door is offered once the right has ended" with scenarios {
  declined = next_door.replace(`"expires"`, `"declined": true, "expires"`)
  with_tool(() => {
    for printed in [
      settle_on("2027-03-02", on_example_map(next_door)).stdout,
      settle_on("2027-01-08", on_example_map(declined)).stdout,
    ] {
      expect printed.contains("guaranteeing 15,000.00 in all\n  1. Elm City Stage")
      expect printed.contains("Holders to ask first\n  None\n")
      expect printed.contains("Turned down\n  Hudson Workshop")
    }
  })
}

fn without_chicago_to_milwaukee(input: Str) -> Text {
  input.replace(`["Chicago", "Milwaukee", 92],`, "")
}

const cream_city = `
  {"theater": "Cream City Players", "guarantee": 4000, "runs": [
    {"place": "Milwaukee", "opens": "2027-10-01", "closes": "2027-10-10"}
  ]}
  `

// By way of Evanston, Milwaukee is at most 94 miles from Chicago.
fn lakefront_with_radius(radius: Int) -> Text {
  lakefront = `
    {"theater": "Lakefront Rep", "guarantee": 18000, "runs": [
      {"place": "Chicago", "opens": "2027-09-10", "closes": "2027-10-17", "exclusive": {"radius": R}}
    ]}
    `.replace(": R", ": {radius}")
  on_example_map(hudsons_right + `"requests": [` + lakefront + "," + cream_city + "]")
}

test "a case is refused if it forgets a distance that two others put within a radius"
    with scenarios {
  with_tool(() => {
    expect settle_on("2027-01-08", without_chicago_to_milwaukee(lakefront_with_radius(94)))
      == CommandResult {
        exit_code: 1,
        stderr: "stagings: Lakefront Rep: the distance from Chicago to Milwaukee is needed\n",
      }
  })
}

test "a place is far if two distances exceed the radius, or if it's listed as far" with scenarios {
  input = each(
    without_chicago_to_milwaukee(lakefront_with_radius(93)),
    lakefront_with_radius(100).replace(`"Milwaukee", 92`, `"Milwaukee", 120`),
  )
  with_tool(() => {
    expect settle_on("2027-01-08", input).stdout.contains("guaranteeing 22,000.00 in all")
  })
}

test "a right's radius needs a forgotten distance too" with scenarios {
  right = `{"holder": "Lakefront Rep", "territory": {"around": ["Chicago", 100]}}`
  input = on_example_map(`"rights": [` + right + `], "requests": [` + cream_city + "]")
  with_tool(() => {
    expect settle_on("2027-01-08", without_chicago_to_milwaukee(input)) == CommandResult {
      exit_code: 1,
      stderr: "stagings: the right of Lakefront Rep: the distance from Chicago to Milwaukee is needed\n",
    }
  })
}

// Hudson has taken up its right, with a run that opens before Elm City's signed world premiere.
const taken_up = `
  "licensed": [
    {"theater": "Elm City Stage", "runs": [
      {"place": "New Haven", "opens": "2027-10-01", "closes": "2027-10-31", "premiere": "world"}
    ]},
    {"theater": "Hudson Workshop", "runs": [
      {"place": "New York", "opens": "2027-09-03", "closes": "2027-09-26"}
    ]}
  ],
  "requests": [
    {"theater": "Cream City Players", "guarantee": 4000, "runs": [
      {"place": "Milwaukee", "opens": "2027-12-03", "closes": "2027-12-19"}
    ]}
  ]
  `

test "signed licenses that clash are only a warning, even after they've closed" with scenarios {
  today = each("2027-01-08", "2027-11-15")
  start = """
    As of {today}

    Signed licenses that clash
      Hudson Workshop
        Its run in New York would destroy the world premiere in New Haven by Elm City Stage (already licensed).

    Licenses to offer, guaranteeing 4,000.00 in all
      1. Cream City Players
    """

  with_tool(() => {
    ended = settle_on(today, on_example_map(taken_up))
    expect ended.stdout.starts_with(start) and ended.exit_code == 0 and ended.stderr == ""
  })
}

test "signed licenses that don't clash get no warning, even after they've closed" with scenarios {
  today = each("2027-01-08", "2027-11-15")
  fields = taken_up.replace("2027-09-03", "2027-10-02").replace("2027-09-26", "2027-10-25")
  with_tool(() => {
    expect settle_on(today, on_example_map(fields)).stdout
      .starts_with("As of {today}\n\nLicenses to offer, guaranteeing 4,000.00 in all\n")
  })
}
