// These tests run the real main on a simulated machine. Those here are about its options, its input
// and its exit codes. The rest are in command/, in a file for each subject.
import json
import server/scenarios { CommandResult, run_command }
import ./command/example as examples { CaseFile }

const example: [u8] = embed "../examples/nine-theaters.json"
const example_report: [u8] = embed "../examples/nine-theaters.txt"

fn with_tool(scene: fn()) {
  scenarios.run(main, autostart: false, files: [("case.json", example)], scene)
}

pub fn run_on(case: CaseFile, today: Str = "2027-01-08") -> CommandResult {
  var ended = CommandResult {}
  with_tool(() => {
    ended = run_command("- --today {today}", input: json.encode(case))
  })

  ended
}

// The report's last section, without its last newline.
pub fn counteroffers_in(printed: Str) -> Str {
  printed.split_text("\n\n").list().last()?.trim_suffix("\n") else panic("a split has a part")
}

const rank_chars = ascii_set(" 0123456789.")

// The first word of each theater's name, in the section that has this title.
pub fn names_under(title: Str, printed: Str) -> List<Text> {
  rest = printed.cut_text("\n{title}\n").1 else panic("the report has no such title")
  var names = List<Text>()
  for line in rest.cut_text("\n\n").0.lines() {
    if line.contains(", guarantee ") { names.push(line.trim_chars(rank_chars).cut(' ').0) }
  }

  names
}

test "nine theaters ask for the same play" with scenarios {
  with_tool(() => {
    expect run_command("case.json --today 2027-01-08")
      == CommandResult { stdout: example_report.utf8_lossy() }
  })
}

test "a case can come from standard input, and today from the clock" with scenarios {
  run = `{"place": "Cork", "opens": "1900-01-01", "closes": "1900-01-02"}`
  input = `{"places": {"Ireland": {"South": ["Cork"]}}, `
    + `"requests": [{"theater": "Late", "guarantee": 1, "runs": [`
    + run
    + "]}]}"
  with_tool(() => {
    printed = run_command("-", input: input).stdout
    expect printed.contains("Its opening day has passed.")
    expect printed.contains("later:\n      Cork, {time.date(Clock.now())} to ")
  })
}

test "a right lasts to the end of its last day by the local clock" with scenarios {
  // The simulated clock starts at 09:00 UTC on March 1, when it's still February in Hawaii.
  input = example.replace("2027-03-01", "2027-02-28")
  with_tool(() => {
    expect run_command("TZ=HST10 -", input: input).stdout.contains("Pending\n  Bowery")
    expect run_command("TZ=UTC -", input: input).stdout.contains("Pending\n  None\n")
    expect run_command("TZ=Nowhere/Town -", input: input).exit_code == 2
  })
}

test "each kind of mistake has its exit code" with scenarios {
  with_tool(() => {
    expect run_command("-", input: `{"places": {}, "requests": [], "distances": [["A", "B", 1]]}`)
      == CommandResult { exit_code: 1, stderr: "stagings: distances: there's no place called A\n" }
    expect run_command("x")
      == CommandResult { exit_code: 2, stderr: "stagings: \"x\": no such file or folder\n" }
    expect run_command("case.json --today 2027-02-30").exit_code == 2
  })
}

// The example's places and distances, followed by these fields in place of its own.
fn on_example_map(fields: Str) -> Text {
  example.utf8_lossy().cut_text(`"rights"`).0 + fields + "}"
}

fn settle_on(today: Str, input: Str) -> CommandResult {
  run_command("- --today {today}", input: input)
}

const hudsons_right = `
  "rights": [
    {"holder": "Hudson Workshop", "territory": {"around": ["New York", 50]}, "expires": "2027-03-01"}
  ],
  `

fn without_chicago_to_milwaukee(input: Str) -> Text {
  input.replace(`["Chicago", "Milwaukee", 92],`, "")
}

const cream_city = `
  {"theater": "Cream City Players", "guarantee": 4000, "runs": [
    {"place": "Milwaukee", "opens": "2027-10-01", "closes": "2027-10-10"}
  ]}
  `

// By way of Evanston, Milwaukee is at most 94 miles from Chicago.
fn lakefront_with_radius(radius: Int) -> Text {
  lakefront = `
    {"theater": "Lakefront Rep", "guarantee": 18000, "runs": [
      {"place": "Chicago", "opens": "2027-09-10", "closes": "2027-10-17", "exclusive": {"radius": R}}
    ]}
    `.replace(": R", ": {radius}")
  on_example_map(hudsons_right + `"requests": [` + lakefront + "," + cream_city + "]")
}

test "a case is refused if it forgets a distance that two others put within a radius"
    with scenarios {
  with_tool(() => {
    expect settle_on("2027-01-08", without_chicago_to_milwaukee(lakefront_with_radius(94)))
      == CommandResult {
        exit_code: 1,
        stderr: "stagings: Lakefront Rep: the distance from Chicago to Milwaukee is needed\n",
      }
  })
}

test "a place is far if two distances exceed the radius, or if it's listed as far" with scenarios {
  input = each(
    without_chicago_to_milwaukee(lakefront_with_radius(93)),
    lakefront_with_radius(100).replace(`"Milwaukee", 92`, `"Milwaukee", 120`),
  )
  with_tool(() => {
    expect settle_on("2027-01-08", input).stdout.contains("guaranteeing 22,000.00 in all")
  })
}

test "a right's radius needs a forgotten distance too" with scenarios {
  right = `{"holder": "Lakefront Rep", "territory": {"around": ["Chicago", 100]}}`
  input = on_example_map(`"rights": [` + right + `], "requests": [` + cream_city + "]")
  with_tool(() => {
    expect settle_on("2027-01-08", without_chicago_to_milwaukee(input)) == CommandResult {
      exit_code: 1,
      stderr: "stagings: the right of Lakefront Rep: the distance from Chicago to Milwaukee is needed\n",
    }
  })
}

// Hudson has taken up its right, with a run that opens before Elm City's signed world premiere.
const taken_up = `
  "licensed": [
    {"theater": "Elm City Stage", "runs": [
      {"place": "New Haven", "opens": "2027-10-01", "closes": "2027-10-31", "premiere": "world"}
    ]},
    {"theater": "Hudson Workshop", "runs": [
      {"place": "New York", "opens": "2027-09-03", "closes": "2027-09-26"}
    ]}
  ],
  "requests": [
    {"theater": "Cream City Players", "guarantee": 4000, "runs": [
      {"place": "Milwaukee", "opens": "2027-12-03", "closes": "2027-12-19"}
    ]}
  ]
  `

test "signed licenses that clash are only a warning, even after they've closed" with scenarios {
  today = each("2027-01-08", "2027-11-15")
  start = """
    As of {today}

    Signed licenses that clash
      Hudson Workshop
        Its run in New York would destroy the world premiere in New Haven by Elm City Stage (already licensed).

    Licenses to offer, guaranteeing 4,000.00 in all
      1. Cream City Players
    """

  with_tool(() => {
    ended = settle_on(today, on_example_map(taken_up))
    expect ended.stdout.starts_with(start) and ended.exit_code == 0 and ended.stderr == ""
  })
}

test "signed licenses that don't clash get no warning, even after they've closed" with scenarios {
  today = each("2027-01-08", "2027-11-15")
  fields = taken_up.replace("2027-09-03", "2027-10-02").replace("2027-09-26", "2027-10-25")
  with_tool(() => {
    expect settle_on(today, on_example_map(fields)).stdout
      .starts_with("As of {today}\n\nLicenses to offer, guaranteeing 4,000.00 in all\n")
  })
}

const example_text: Text = example.utf8_lossy()

// The example's request from the theater whose name begins with these words.
fn request_from(theater: Str) -> Text {
  start = "\{\"theater\": \"{theater}"
  rest = example_text.cut_text(start).1 else panic("the example has no such theater")
  start + rest.cut_text("]}").0 + "]}"
}

// The example's map and right, with just these of its theaters licensed, and just these asking.
fn example_with(licensed: [Str], requests: [Str]) -> Text {
  signed = licensed.map(request_from).join(",")
  asking = requests.map(request_from).join(",")
  on_example_map("{hudsons_right} \"licensed\": [{signed}], \"requests\": [{asking}]")
}

test "offers that were moved to licensed keep their promises when a theater says no"
    with scenarios {
  input = example_with(licensed: ["Elm", "Tanner", "Puget", "North", "Sheridan"], requests: [
    "Lakefront", "Bowery", "Open",
  ])
  with_tool(() => {
    printed = settle_on("2027-01-08", input).stdout
    expect printed.starts_with(
      "As of 2027-01-08\n\nLicenses to offer, guaranteeing 0.00 in all\n  None\n"
    )
    expect names_under("Pending", printed) == ["Bowery"] and printed.contains("Its dates are held.")
    expect names_under("Turned down", printed) == ["Lakefront", "Open"]
    expect printed.contains("the world premiere in New Haven by Elm City Stage (already licensed).")

    section = counteroffers_in(printed)
    expect section.contains("Chicago, 2027-10-02 to 2027-11-08, regional premiere\n")
    expect section.ends_with("Portland, 2028-02-12 to 2028-02-21\n    Send now: 15 days later.")
  })
}

// The example, with one more request at the end.
fn example_and(request: Str) -> Text {
  start = example_text.trim_end().trim_suffix("}").trim_end().trim_suffix("]")
  "{start}, {request}]}"
}

fn entered_twice(theater: Str) -> CommandResult {
  CommandResult {
    exit_code: 1,
    stderr: "stagings: {theater}: the same production is entered twice\n",
  }
}

test "a request that's also listed as signed gets no report" with scenarios {
  license = request_from("Sheridan").replace(`"guarantee": 1500,`, "")
  input = example_text.replace(`"requests"`, "\"licensed\": [{license}], \"requests\"")
  with_tool(() => {
    expect settle_on("2027-01-08", input) == entered_twice("Sheridan Road Studio")
  })
}

test "a tour that's listed twice gets no report, whatever its spelling and order" with scenarios {
  input = example_and(`
    {"theater": "OPEN ROAD COMPANY", "guarantee": 8000, "runs": [
      {"place": "Portland", "opens": "2028-01-28", "closes": "2028-02-06"},
      {"place": "Boise", "opens": "2028-01-21", "closes": "2028-01-23"}
    ]}
    `)
  with_tool(() => {
    expect settle_on("2027-01-08", input) == entered_twice("OPEN ROAD COMPANY")
  })
}

test "a copy with other dates is another production" with scenarios {
  input = example_and(request_from("Sheridan").replace("2028-04-16", "2028-04-17"))
  with_tool(() => {
    printed = settle_on("2027-01-08", input).stdout
    expect printed.contains("Licenses to offer, guaranteeing 52,500.00 in all")
    expect printed.contains("Evanston, 2028-03-27 to 2028-04-06\n    Send now: 11 days earlier.\n")
  })
}

test "two signed copies are only a warning" with scenarios {
  input = example_with(licensed: ["Sheridan", "Sheridan"], requests: [
    "Lakefront", "Elm", "Bowery", "Cream", "Puget", "Open", "Tanner", "North",
  ])
  with_tool(() => {
    ended = settle_on("2027-01-08", input)
    expect ended.exit_code == 0
    expect ended.stdout.starts_with("As of 2027-01-08\n\nSigned licenses that clash\n")
  })
}
