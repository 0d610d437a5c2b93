// Productions that are entered twice.
import server/scenarios
import ../main { refused, run_on }
import ./example { CaseFile, entry, example, hudsons_right, sheridan_road }

test "a request that's also listed as signed gets no report" with scenarios {
  expect run_on(CaseFile { ..example, licensed: [sheridan_road.without("guarantee")] })
    == refused("Sheridan Road Studio: the same production is entered twice")
}

test "a tour that's listed twice gets no report, whatever its spelling and order" with scenarios {
  repeat = entry(`
    "theater": "OPEN ROAD COMPANY", "guarantee": 8000, "runs": [
      {"place": "Portland", "opens": "2028-01-28", "closes": "2028-02-06"},
      {"place": "Boise", "opens": "2028-01-21", "closes": "2028-01-23"}
    ]
    `)
  expect run_on(example.adding(repeat))
    == refused("OPEN ROAD COMPANY: the same production is entered twice")
}

test "a copy with other dates is another production" with scenarios {
  printed = run_on(example.adding(sheridan_road.set_run(`"closes": "2028-04-17"`))).stdout
  expect printed.contains("Licenses to offer, guaranteeing 52,500.00 in all")
  expect printed.contains("Evanston, 2028-03-27 to 2028-04-06\n    Send now: 11 days earlier.\n")
}

test "two signed copies are only a warning" with scenarios {
  ended = run_on(example.signing(sheridan_road).signing(sheridan_road))
  expect ended.exit_code == 0
  expect ended.stdout.starts_with("As of 2027-01-08\n\nSigned licenses that clash\n")
}

test "any other mistake is reported before a repeat" with scenarios {
  misplaced = hudsons_right.set(`"territory": {"around": ["Brooklyn", 50]}`)
  expect run_on(example.adding(sheridan_road).changing(misplaced))
    == refused("the right of Hudson Workshop: there's no place called Brooklyn")
}
