// These tests run the real main on a simulated machine.
import server/scenarios { CommandResult, run_command }

const fog: Str = embed "../examples/fog.json"
const fog_report: Str = embed "../examples/fog.txt"
const revised: Str = embed "../examples/revised.json"
const revised_report: Str = embed "../examples/revised.txt"

fn with_tool(scene: fn()) {
  scenarios.run(main, autostart: false, files: [("fog.json", fog)], scene)
}

// Changes the example, and expects no plan at all, but this message.
fn expect_refusal(replacing: Str, replacement: Str, message: Str) {
  expect run_command("", input: fog.replace(replacing, replacement))
    == CommandResult { exit_code: 1, stderr: "slots: {message}\n" }
}

test "the example is read from a file, or from standard input" with scenarios {
  with_tool(() => {
    expect run_command("fog.json") == CommandResult { stdout: fog_report }
    expect run_command("", input: fog) == CommandResult { stdout: fog_report }
  })
}

test "a request that can't be met says why" with scenarios {
  with_tool(() => {
    expect_refusal(`"DL3"`, `"DL2"`, "flight DL2 is listed twice")
    expect_refusal("[6, 12]", "[6, 0]", "the capacity runs out before flight AA3 can land")
    expect_refusal(`["UA1"]`, `["UA9"]`, "there's no flight UA9")
    expect_refusal(`["UA1"]`, `["BA1"]`, "flight BA1 is already airborne")
    expect_refusal(
      `"AA2", "AA3"`,
      `"AA2", "UA2"`,
      "flights AA2 and UA2 belong to different airlines",
    )
    expect_refusal(`"AA2", "AA3"`, `"DL1", "DL2"`, "flight DL1 can't reach the slot of flight DL2")
    expect_refusal("[6, 12]", "[]", `"capacity.per_hour": needs a rate for at least one hour`)
  })
}

test "a file that can't be read exits with 2" with scenarios {
  with_tool(() => {
    expect run_command("x")
      == CommandResult { exit_code: 2, stderr: "slots: \"x\": no such file or folder\n" }
  })
}

test "an unknown option exits with 2" with scenarios {
  with_tool(() => {
    expect run_command("--x")
      == CommandResult { exit_code: 2, stderr: "slots: unknown option --x (see --help)\n" }
  })
}

test "a day without flights has nothing to report" {
  request = `{"capacity": {"start": "2027-01-07 08:00", "per_hour": [6]}, "flights": []}`
  expect plan_and_report(request)
    == "Arrivals on 2027-01-07: none\n\nMoves: none\n\nDelay by airline, in minutes: none\n"
}

// A request whose flights are all due at 23:30. The first letter of an id is its airline.
fn late_night(ids: [Str], more_fields: Str) -> Text {
  flights = ids.map(
    id => "\{\"id\": \"{id}\", \"airline\": \"{id[..1]}\", \"scheduled\": \"2027-01-07 23:30\"}"
  )
  `{"capacity": {"start": "2027-01-07 23:30", "per_hour": [6]}, `
    + "\"flights\": [{flights.join(",")}], {more_fields}}"
}

test "each chain is shown whole, and runs on past midnight" {
  request = late_night(["A1", "B1", "C1", "C2", "C3"], `"cancellations": ["B1", "A1"]`)
  expect plan_and_report(request).contains("""
    Moves
    Canceled  Flight  From     To     Why
    A1        C1      23:50    23:30  A can't use it
              C3      00:10+1  23:50  A can't use it
    B1        C2      00:00+1  23:40  B can't use it
    """)
}

test "swaps are made in order, and before the cancellations" {
  request = late_night(
    ["A1", "A2", "A3", "B1"],
    `"cancellations": ["A1"], "swaps": [["A1", "A2"], ["A1", "A3"]]`,
  )
  expect plan_and_report(request).starts_with("""
    Arrivals on 2027-01-07
    Slot     Flight  Airline  Scheduled  Rationed  Delay
    23:30    A2      A        23:30      23:40         0
    23:40    A3      A        23:30      23:50        10
    23:50    B1      B        23:30      00:00+1      20
    00:00+1  -       A                                    empty, as A1 is canceled
    """)
}

// The same, but there are just three slots before the airport closes.
fn before_closing(ids: [Str], more_fields: Str) -> Text {
  late_night(ids, more_fields).replace("[6]", "[3, 0]")
}

test "a canceled flight needs no slot before the airport closes" {
  request = before_closing(["A1", "B1", "B2", "A2"], `"cancellations": ["A2"]`)
  expect plan_and_report(request) == """
    Arrivals on 2027-01-07
    Slot     Flight  Airline  Scheduled  Rationed  Delay
    23:30    A1      A        23:30      23:30         0
    23:50    B1      B        23:30      23:50        20
    00:10+1  B2      B        23:30      00:10+1      40

    Moves: none

    Delay by airline, in minutes
    Airline  Landing  Canceled  Saved  Delay   Share
    A              1         1      0      0    0.0%
    B              2         0      0     60  100.0%

    """
}

test "a cancellation makes room before the airport closes, for its own airline first" {
  request = before_closing(["A1", "B1", "B2", "A2"], `"cancellations": ["A1"]`)
  expect plan_and_report(request).starts_with("""
    Arrivals on 2027-01-07
    Slot     Flight  Airline  Scheduled  Rationed  Delay
    23:30    A2      A        23:30      none          0
    23:50    B1      B        23:30      23:50        20
    00:10+1  B2      B        23:30      00:10+1      40

    Moves
    Canceled  Flight  From  To     Why
    A1        A2      none  23:30  A has first claim
    """)
}

// A1, B1, B2 and A2, of which A1 can't land before `earliest`.
fn first_is_late(earliest: Str, more_fields: Str) -> Text {
  late_night(["A1", "B1", "B2", "A2"], more_fields)
    .replace(`"id": "A1"`, "\"id\": \"A1\", \"earliest\": \"{earliest}\"")
}

test "using a late flight's turn is no move, and saves nothing" {
  expect plan_and_report(first_is_late("2027-01-08 00:00", `"swaps": []`)) == """
    Arrivals on 2027-01-07
    Slot     Flight  Airline  Scheduled  Rationed  Delay
    23:30    A2      A        23:30      23:30         0
    23:40    B1      B        23:30      23:40        10
    23:50    B2      B        23:30      23:50        20
    00:00+1  A1      A        23:30      00:00+1      30

    Moves: none

    Delay by airline, in minutes
    Airline  Landing  Canceled  Saved  Delay  Share
    A              2         0      0     30  50.0%
    B              2         0      0     30  50.0%

    """
}

test "an airline loses nothing by reporting that a flight which it cancels is late" {
  reported = plan_and_report(first_is_late("2027-01-08 03:30", `"cancellations": ["A1"]`))
  expect reported
    == plan_and_report(late_night(["A1", "B1", "B2", "A2"], `"cancellations": ["A1"]`))
  expect reported == """
    Arrivals on 2027-01-07
    Slot     Flight  Airline  Scheduled  Rationed  Delay
    23:30    A2      A        23:30      00:00+1       0
    23:40    B1      B        23:30      23:40        10
    23:50    B2      B        23:30      23:50        20
    00:00+1  -       A                                    empty, as A1 is canceled

    Moves
    Canceled  Flight  From     To     Why
    A1        A2      00:00+1  23:30  A has first claim

    Delay by airline, in minutes
    Airline  Landing  Canceled  Saved  Delay   Share
    A              1         1     30      0    0.0%
    B              2         0      0     30  100.0%

    """
}

test "a line break in an id can't add a row to the report" {
  report_of_one = plan_and_report(late_night([`A1\n23:40 B1`], `"swaps": []`))
  expect report_of_one.lines()[2]
    == "23:30  A1\u{fffd}23:40 B1  A        23:30      23:30         0"
}

test "each revision adds its changes and moves to the report" with scenarios {
  with_tool(() => {
    expect run_command("", input: revised) == CommandResult { stdout: revised_report }
  })
}

test "a refused revision refuses the whole request, and is named" with scenarios {
  with_tool(() => {
    for (replacing, replacement, message) in [
      ("08:45", "08:29", "revision 2: its time is before the previous revision's"),
      ("[6, 12]", "[2, 0]", "revision 1: the capacity runs out before flight B3 can land"),
      (`["B2"]`, `["B1"]`, "revision 1: flight B1 has already landed"),
      (`["B3"]`, `["B9"]`, "revision 1: there's no flight B9"),
      (`08:45"`, `08:45", "takeoffs": ["B2"]`, "revision 2: flight B2 is canceled"),
      (
        `09:30"}`,
        `09:30"}, {"id": "A2", "earliest": "2027-01-07 09:00"}`,
        "revision 1: flight A2 is updated twice",
      ),
      ("[6, 12]", "[]", `"revisions[0].per_hour": needs a rate for at least one hour`),
      (`"at": "2027-01-07 08:45"`, "", `"revisions[1].at": is needed`),
    ] {
      expect run_command("", input: revised.replace(replacing, replacement))
        == CommandResult { exit_code: 1, stderr: "slots: {message}\n" }
    }
  })
}

test "a flight is marked as landed once its slot has passed, and no longer as airborne" {
  request = late_night(
    ["A1", "A2", "A3", "A4"],
    `"revisions": [{"at": "2027-01-07 23:30", "takeoffs": ["A3", "A4"]}, {"at": "2027-01-08 00:00"}]`,
  )
  expect plan_and_report(request).starts_with("""
    Arrivals on 2027-01-07
    Slot     Flight  Airline  Scheduled  Rationed  Delay
    23:30    A1      A        23:30      23:30         0  landed
    23:40    A2      A        23:30      23:40        10  landed
    23:50    A3      A        23:30      23:50        20  landed
    00:00+1  A4      A        23:30      00:00+1      30  airborne

    Moves: none

    Changes at 23:30: none

    Moves at 23:30: none

    Changes at 00:00+1: none

    Moves at 00:00+1: none

    Delay by airline
    """)
}

// Gives the flight with this id a notice.
fn with_notice(request: Str, id: Str, notice: Str) -> Text {
  request.replace(
    "\"id\": \"{id}\", \"airline\"",
    "\"id\": \"{id}\", \"notice\": {notice}, \"airline\"",
  )
}

test "a revision's swap is refused for too little notice" with scenarios {
  with_tool(() => {
    expect run_command("", input: with_notice(revised, "A4", "10"))
      == CommandResult { stdout: revised_report }
    expect run_command("", input: with_notice(revised, "A4", "11")) == CommandResult {
      exit_code: 1,
      stderr: "slots: revision 1: flight A4 can't reach the slot of flight A3\n",
    }
  })
}

test "a flight that's swapped later within its notice can't be swapped back" with scenarios {
  with_tool(() => {
    swapping = `{"at": "2027-01-07 23:30", "swaps": [["A1", "A2"]]}`
    request = late_night(["A1", "A2"], "\"revisions\": [{swapping}, {swapping}]")
    expect run_command("", input: with_notice(request, "A1", "60")) == CommandResult {
      exit_code: 1,
      stderr: "slots: revision 2: flight A1 can't reach the slot of flight A2\n",
    }
  })
}

test "notice changes nothing in the report of a day without revisions" {
  request = late_night(["A1", "B1", "A2", "B2", "A3", "B3"], `"cancellations": ["A1"]`)
    .replace("[6]", "[3]")
  expect plan_and_report(with_notice(request, "A2", "1440")) == plan_and_report(request)
  expect plan_and_report(request).contains("A1        A2      00:10+1  23:30")
}

test "a notice is a whole number of minutes, up to a day" with scenarios {
  with_tool(() => {
    for (notice, problem) in [
      ("-1", "must be 0 to 1440"),
      ("1441", "must be 0 to 1440"),
      ("2.5", "must be a whole number"),
      (`"30"`, "must be a whole number"),
      ("null", "is null"),
    ] {
      expect run_command("", input: with_notice(revised, "A1", notice))
        == CommandResult { exit_code: 1, stderr: "slots: \"flights[0].notice\": {problem}\n" }
    }
  })
}

test "airlines are told apart by case, and capitals are listed first" {
  ids = ["A1", "B1", "a1"]
  swapping = late_night(ids, `"swaps": [["A1", "a1"]]`)
  expect plan_and_report(swapping) fails Refusal(:different_airlines("A1", "a1"))

  canceling = late_night(ids, `"cancellations": ["A1"]`).replace("[6]", "[3]")
  expect plan_and_report(canceling).ends_with("""
    Moves
    Canceled  Flight  From     To     Why
    A1        B1      23:50    23:30  A can't use it
              a1      00:10+1  23:50  A can't use it

    Delay by airline, in minutes
    Airline  Landing  Canceled  Saved  Delay   Share
    A              0         1      0      0    0.0%
    B              1         0     20      0    0.0%
    a              1         0     20     20  100.0%

    """)
}

test "a damaged request is planned or refused, and never panics" (position: u16, new_byte: u8?) {
  var source = copy each(fog, revised).bytes
  at = Int(position) % source.size
  if new_byte is some(byte) { source[at] = byte } else { source.truncate(at) }
  output = plan_and_report(source) catch _ { return }
  expect output.starts_with("Arrivals on ")
}
