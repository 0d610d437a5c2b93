// These tests run the real main on a simulated machine.
import server/scenarios { CommandResult, run_command }

const example: [u8] = embed "../examples/nine-theaters.json"
const example_report: [u8] = embed "../examples/nine-theaters.txt"

fn with_tool(scene: fn()) {
  scenarios.run(main, autostart: false, files: [("case.json", example)], scene)
}

test "nine theaters ask for the same play" with scenarios {
  with_tool(() => {
    expect run_command("case.json --today 2027-01-08")
      == CommandResult { stdout: example_report.utf8_lossy() }
  })
}

test "the pending request is offered on the day after the right expires" with scenarios {
  with_tool(() => {
    expect run_command("case.json --today 2027-03-01").stdout.contains("Pending\n  Bowery")
    after = run_command("case.json --today 2027-03-02").stdout
    expect after.contains("1. Bowery Playhouse") and after.contains("Pending\n  None\n")
  })
}

test "a case can come from standard input, and today from the clock" with scenarios {
  run = `{"place": "Cork", "opens": "1900-01-01", "closes": "1900-01-02"}`
  input = `{"places": {"Ireland": {"South": ["Cork"]}}, `
    + `"requests": [{"theater": "Late", "guarantee": 1, "runs": [`
    + run
    + "]}]}"
  with_tool(() => {
    printed = run_command("-", input: input).stdout
    expect printed.contains("Its opening day has passed.")
    expect printed.contains("later:\n      Cork, {time.date(Clock.now())} to ")
  })
}

test "a right lasts to the end of its last day by the local clock" with scenarios {
  // The simulated clock starts at 09:00 UTC on March 1, when it's still February in Hawaii.
  input = example.replace("2027-03-01", "2027-02-28")
  with_tool(() => {
    expect run_command("TZ=HST10 -", input: input).stdout.contains("Pending\n  Bowery")
    expect run_command("TZ=UTC -", input: input).stdout.contains("Pending\n  None\n")
    expect run_command("TZ=Nowhere/Town -", input: input).exit_code == 2
  })
}

test "each kind of mistake has its exit code" with scenarios {
  with_tool(() => {
    expect run_command("-", input: `{"places": {}, "requests": [], "distances": [["A", "B", 1]]}`)
      == CommandResult { exit_code: 1, stderr: "stagings: distances: there's no place called A\n" }
    expect run_command("x")
      == CommandResult { exit_code: 2, stderr: "stagings: \"x\": no such file or folder\n" }
    expect run_command("case.json --today 2027-02-30").exit_code == 2
  })
}
