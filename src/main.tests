// These tests run the real main on a simulated machine. Those here are about its options, its input
// and its exit codes. The rest are in command/, in a file for each subject.
import json
import server/scenarios { CommandResult, run_command }
import ./command/example { CaseFile, example, example_file, example_report, hudsons_right }

fn with_tool(scene: fn()) {
  scenarios.run(main, autostart: false, files: [("case.json", example_file)], scene)
}

pub fn run_on(case: CaseFile, today: Str = "2027-01-08") -> CommandResult {
  var ended = CommandResult {}
  with_tool(() => {
    ended = run_command("- --today {today}", input: json.encode(case))
  })

  ended
}

// How the command ends for a mistake in the case.
pub fn refused(message: Str) -> CommandResult {
  CommandResult { exit_code: 1, stderr: "stagings: {message}\n" }
}

// The report's last section, without its last newline.
pub fn counteroffers_in(printed: Str) -> Str {
  printed.split_text("\n\n").list().last()?.trim_suffix("\n") else panic("a split has a part")
}

const rank_chars = ascii_set(" 0123456789.")

// The first word of each theater's name, in the section that has this title.
pub fn names_under(title: Str, printed: Str) -> List<Text> {
  rest = printed.cut_text("\n{title}\n").1 else panic("the report has no such title")
  var names = List<Text>()
  for line in rest.cut_text("\n\n").0.lines() {
    if line.contains(", guarantee ") { names.push(line.trim_chars(rank_chars).cut(' ').0) }
  }

  names
}

test "nine theaters ask for the same play" with scenarios {
  with_tool(() => {
    expect run_command("case.json --today 2027-01-08") == CommandResult { stdout: example_report }
  })
}

test "a case can come from standard input, and today from the clock" with scenarios {
  run = `{"place": "Cork", "opens": "1900-01-01", "closes": "1900-01-02"}`
  input = `{"places": {"Ireland": {"South": ["Cork"]}}, `
    + `"requests": [{"theater": "Late", "guarantee": 1, "runs": [`
    + run
    + "]}]}"
  with_tool(() => {
    printed = run_command("-", input: input).stdout
    expect printed.contains("Its opening day has passed.")
    expect printed.contains("later:\n      Cork, {time.date(Clock.now())} to ")
  })
}

test "a right lasts to the end of its last day by the local clock" with scenarios {
  // The simulated clock starts at 09:00 UTC on March 1, when it's still February in Hawaii.
  input = json.encode(example.changing(hudsons_right.set(`"expires": "2027-02-28"`)))
  with_tool(() => {
    expect run_command("TZ=HST10 -", input: input).stdout.contains("Pending\n  Bowery")
    expect run_command("TZ=UTC -", input: input).stdout.contains("Pending\n  None\n")
    expect run_command("TZ=Nowhere/Town -", input: input).exit_code == 2
  })
}

test "each kind of mistake has its exit code" with scenarios {
  with_tool(() => {
    expect run_command("-", input: `{"places": {}, "requests": [], "distances": [["A", "B", 1]]}`)
      == refused("distances: there's no place called A")
    expect run_command("x")
      == CommandResult { exit_code: 2, stderr: "stagings: \"x\": no such file or folder\n" }
    expect run_command("case.json --today 2027-02-30").exit_code == 2
  })
}
