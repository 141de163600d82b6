// These tests run the real main on a simulated machine.
import server/scenarios { CommandResult, run_command }

const season: Str = embed "../examples/season.json"
const season_report: Str = embed "../examples/season.txt"

fn with_tool(scene: fn()) {
  scenarios.run(main, autostart: false, files: [("season.json", season)], scene)
}

test "the example is reported in full, and its unplaceable object makes the exit code 1"
    with scenarios {
  with_tool(() => {
    expected = CommandResult {
      exit_code: 1,
      stdout: season_report,
      stderr: "indemnity: 1 object is unplaceable\n",
    }

    expect run_command("season.json") == expected
    expect run_command("", input: season) == expected
  })
}

test "under a higher ceiling, everything is placed" with scenarios {
  with_tool(() => {
    outcome = run_command("", input: season.replace("100000000", "200000000"))
    expect outcome.exit_code == 0 and outcome.stderr == ""
    expect outcome.stdout.ends_with("\nThe ceiling never binds\n")
  })
}

test "bad input is explained, and gives no report" with scenarios {
  (piece, replacement, message) = each(
    (`"limit"`, `"limt"`, `"shipments[0]": line 8: limt isn't allowed here. Did you mean limit?`),
    ("60000000", "-1", `"objects[0].value": can't be negative`),
    ("2027-02-20", "2027-02-23", `"shipments[0]": arrives before it departs`),
    (`"id": "wave"`, `"id": "screen"`, `the id "screen" is used twice in one list`),
    ("2027-06-14", "2027-06-21", `object "screen": it arrives after it goes on display`),
    ("75000", "92233720368547758.07", "the premiums add up to more than 92233720368547758.07"),
  )
  with_tool(() => {
    expect run_command("", input: season.replace(piece, replacement))
      == CommandResult { exit_code: 2, stderr: "indemnity: {message}\n" }
  })
}

test "a missing file or a wrong option exits with 2" with scenarios {
  with_tool(() => {
    expect run_command("x")
      == CommandResult { exit_code: 2, stderr: "indemnity: \"x\": no such file or folder\n" }
    expect run_command("--ceiling").exit_code == 2
    expect run_command("--help").stdout.contains("usage")
  })
}

test "an id can't forge a line of the report" with scenarios {
  with_tool(() => {
    outcome = run_command("", input: season.replace("wave", `a\nb`).replace("from-hague", `c\nd`))
    expect outcome.stdout.lines().size == season_report.lines().size
  })
}

test "a reader that goes away ends the tool with 141" with scenarios {
  with_tool(() => {
    process = scenarios.start_command("season.json")
    process.close_output()
    expect process.wait_for_exit(1m) == 141
  })
}
