// These tests run the real main on a simulated machine.
import indemnity { Cover, Day, Days, Money, Plan, Programme }
import time { Date }
import server/scenarios { CommandResult, run_command }
import ../model { slow_plan }
import ../worlds { World }

const season: Str = embed "../../examples/season.json"
const season_report: Str = embed "../../examples/season.txt"

fn with_tool(scene: fn()) {
  scenarios.run(main, autostart: false, files: [("season.json", season)], scene)
}

test "the example is reported in full, and its unplaceable object makes the exit code 1"
    with scenarios {
  with_tool(() => {
    expected = CommandResult {
      exit_code: 1,
      stdout: season_report,
      stderr: "indemnity: 1 object is unplaceable\n",
    }

    expect run_command("season.json") == expected
    expect run_command("", input: season) == expected
  })
}

fn figure(amount: Money) -> Text {
  "{(amount.units / 100).with_commas()}.{(amount.units % 100).zero_pad(2)}"
}

fn date_of(day: Day) -> Date { Date.from_day_number(day) }
fn dates_of(days: Days) -> Text { "{date_of(days.first)} to {date_of(days.last)}" }

fn verdict(cover: Cover) -> Text {
  (label, refusal) = match cover {
    :guaranteed => return "guaranteed"
    :commercial(reason) => ("commercial", reason)
    :unplaceable(reason) => ("UNPLACEABLE", reason)
  }

  match refusal {
    :lender_declines => "{label}: the lender declines the guarantee"
    :over_shipment_limit(id, short_by) => "{label}: {figure(short_by)} over the limit of {id}"
    :over_ceiling(day, short_by) => "{label}: {figure(short_by)} over the ceiling on {date_of(day)}"
  }
}

// The lines that the plan's report should have, without the spaces that line up its columns.
fn expected_lines(plan: Plan) -> List<Text> {
  var lines: List<Text> = [
    "Cover, in the order that it was decided",
    "Object Exhibition Stay Value Premium Cover",
  ]
  for award in plan.awards {
    loan = award.loan
    amounts = "{figure(loan.value)} {figure(loan.premium)}"
    lines.push(
      "{loan.object} {loan.exhibition} {dates_of(loan.stay)} {amounts} {verdict(award.cover)}"
    )
  }

  lines += ["", "Insurance bills", "Exhibition Due Saved"]
  lines += plan.bills.map(bill => "{bill.exhibition} {figure(bill.due)} {figure(bill.saved)}")
  lines += [
    "",
    if plan.binding.is_empty() { "The ceiling never binds" } else { "The ceiling binds" },
  ]
  lines + plan.binding.map(run => dates_of(run))
}

test "the report and the exit code agree with the model" (world: World) with scenarios {
  programme = world.programme()
  expected = slow_plan(programme)
  with_tool(() => {
    outcome = run_command("", input: json.encode(programme))
    expect outcome.stdout.lines().map(line => line.words().list().join(" "))
      == expected_lines(expected)
    expect (outcome.exit_code, outcome.stderr)
      == match expected.awards.count(award => award.cover is :unplaceable(_)) {
        0 => (0, "")
        1 => (1, "indemnity: 1 object is unplaceable\n")
        count => (1, "indemnity: {count} objects are unplaceable\n")
      }
  })
}

type IdLength = Int where 0 <= it <= 2_000

// Makes one of a programme's ids longer, wherever it's used.
data Stretch { which: u8, by: IdLength, is_wide: Bool }

fn stretched(programme: Programme, stretch: Stretch) -> Programme {
  ids = programme.objects.map(object => object.id)
    + programme.exhibitions.map(exhibition => exhibition.id)
    + programme.shipments.map(shipment => shipment.id)
  id = ids[Int(stretch.which) % ids.size]
  letter = if stretch.is_wide { "北" } else { "x" }
  longer = id + letter.repeat(stretch.by)
  json.decode_strict<Programme>(json.encode(programme).replace(json.quote(id), json.quote(longer)))
}

// So the report grows only as fast as the programme does.
test "however long the ids are, each line is whole and has little padding" (
  world: World,
  stretches: [Stretch; 3],
) with scenarios {
  var programme = world.programme()
  for stretch in stretches { programme = stretched(programme, stretch) }
  expected = expected_lines(slow_plan(programme))
  with_tool(() => {
    lines = run_command("", input: json.encode(programme)).stdout.lines()
    expect lines.map(line => line.words().list().join(" ")) == expected
    for at, line in lines { expect line.size - expected[at].size < 500 }
  })
}

test "under a higher ceiling, everything is placed" with scenarios {
  with_tool(() => {
    outcome = run_command("", input: season.replace("100000000", "200000000"))
    expect outcome.exit_code == 0 and outcome.stderr == ""
    expect outcome.stdout.ends_with("\nThe ceiling never binds\n")
  })
}

test "bad input is explained, and gives no report" with scenarios {
  (piece, replacement, message) = each(
    (`"limit"`, `"limt"`, `"shipments[0]": line 8: limt isn't allowed here. Did you mean limit?`),
    ("60000000", "-1", `"objects[0].value": can't be negative`),
    ("2027-02-20", "2027-02-23", `"shipments[0]": arrives before it departs`),
    (`"id": "wave"`, `"id": "screen"`, `the id "screen" is used twice in one list`),
    ("2027-06-14", "2027-06-21", `object "screen": it arrives after it goes on display`),
    (`"id": "Edo"`, `"id": "Kyo"`, `object "screen": its exhibition isn't listed`),
    (`"id": "from-hague"`, `"id": "x"`, `object "letter": its inbound shipment isn't listed`),
    (`"id": "to-hague"`, `"id": "x"`, `object "letter": its outbound shipment isn't listed`),
    (
      `"outbound": "to-hague"`,
      `"outbound": "from-hague"`,
      `object "letter": it arrives and leaves on the same shipment`,
    ),
    (
      `"premium": 50000,`,
      "",
      `object "courtyard": it needs a premium, since its lender accepts commercial insurance`,
    ),
    ("2027-08-01", "2027-09-27", `object "wave": it's on display while its exhibition is closed`),
    ("2027-08-01", "2027-08-04", `object "wave": it leaves before its display ends`),
    ("2027-08-01", "2027-06-19", `"objects[5].display": ends before it begins`),
    ("2027-06-13", "2027-02-28", `"exhibitions[0]": closes before it opens`),
    (`"ceiling": 100000000,`, "", `"ceiling": is needed`),
    (`"limit"`, `"limit": 1, "limit"`, `"shipments[0].limit": appears twice`),
    ("60000000", "92233720368547758.08", `"objects[0].value": is out of range`),
    ("75000", "92233720368547758.07", "the premiums add up to more than 92233720368547758.07"),
  )
  with_tool(() => {
    expect run_command("", input: season.replace(piece, replacement))
      == CommandResult { exit_code: 2, stderr: "indemnity: {message}\n" }
  })
}

test "the largest amount is read and printed to the penny" with scenarios {
  with_tool(() => {
    outcome = run_command("", input: season.replace("60000000", "92233720368547758.07"))
    expect outcome.stdout.contains("  92,233,720,368,547,758.07  ")
    expect outcome.stdout.contains("92,233,720,288,547,758.07 over the limit of from-hague")
  })
}

test "a missing file or a wrong option exits with 2" with scenarios {
  with_tool(() => {
    expect run_command("x")
      == CommandResult { exit_code: 2, stderr: "indemnity: \"x\": no such file or folder\n" }
    expect run_command("--ceiling").exit_code == 2
    expect run_command("--help").stdout.contains("usage")
  })
}

test "an id can't forge a line of the report" with scenarios {
  forged = `a\nb` + "w".repeat(each(0, 1_000))
  with_tool(() => {
    outcome = run_command("", input: season.replace("wave", forged).replace("from-hague", `c\nd`))
    expect outcome.stdout.lines().size == season_report.lines().size
  })
}

test "one very long id doesn't pad the rest of the report" with scenarios {
  with_tool(() => {
    outcome = run_command("", input: season.replace("wave", "w".repeat(10_000)))
    expect outcome.stdout.size < season_report.size + 10_000
  })
}

test "a reader that goes away ends the tool with 141" with scenarios {
  with_tool(() => {
    process = scenarios.start_command("season.json")
    process.close_output()
    expect process.wait_for_exit(1m) == 141
  })
}
