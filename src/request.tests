// These times are on the calendar's first day, so that their minutes are small.
const sample = """
  \{
    "capacity": \{"start": "0000-01-01 01:00", "per_hour": [6, 12]},
    "flights": [
      \{"id": "A1", "airline": "A", "scheduled": "0000-01-01 01:05", "notice": 1440},
      \{"id": "B1", "airline": "B", "scheduled": "0000-01-01 01:10",
       "earliest": "0000-01-01 01:30", "airborne": true}
    ],
    "swaps": [["A1", "A2"]],
    "cancellations": ["A3"],
    "revisions": [
      \{"at": "0000-01-01 01:20", "per_hour": [3], "takeoffs": ["A4"],
       "updates": [\{"id": "A5", "earliest": "0000-01-01 02:00"}],
       "swaps": [["A6", "A7"]], "cancellations": ["A8"]},
      \{"at": "0000-01-01 01:40"}
    ]
  }
  """

fn error_after(replacing: Str, replacement: Str) -> Text {
  _ = Request.parse(sample.replace(replacing, replacement)) catch e { return "{e}" }
  "accepted"
}

test "every field is read, and a flight is on time and on the ground unless it says otherwise" {
  expect Request.parse(sample) == Request {
    capacity: Capacity { start: 60, per_hour: [6, 12] },
    flights: [
      Flight { id: "A1", airline: "A", scheduled: 65, earliest: 65, notice: 1440 },
      Flight { id: "B1", airline: "B", scheduled: 70, earliest: 90, is_airborne: true },
    ],
    swaps: [("A1", "A2")],
    cancellations: ["A3"],
    revisions: [
      Revision {
        at: 80,
        per_hour: [3],
        updates: [Update { id: "A5", earliest: 120 }],
        takeoffs: ["A4"],
        swaps: [("A6", "A7")],
        cancellations: ["A8"],
      },
      Revision { at: 100 },
    ],
  }
}

test "a mistake is refused, and located" {
  expect error_after("earliest", "earlist")
    == `"flights[1]": line 6: earlist isn't allowed here. Did you mean earliest?`
  expect error_after("0000-01-01 01:05", "01:05")
    == `"flights[0].scheduled": must be a date and time, such as 2027-01-07 08:30`
  expect error_after(`"airborne": true`, `"earliest": "0000-01-01 01:10"`)
    == `"flights[1].earliest": appears twice`
  expect error_after("[6, 12]", "[]") == `"capacity.per_hour": needs a rate for at least one hour`
  expect error_after("[6, 12]", "[6, -1]") == `"capacity.per_hour[1]": must be 0 to 4294967295`
  expect error_after(`"B",`, `" ",`) == `"flights[1].airline": can't be blank`
  expect error_after(`"A1", "A2"`, `"A1"`) == `"swaps[0]": has the wrong number of items`
  expect error_after("takeoffs", "takeofs")
    == `"revisions[0]": line 11: takeofs isn't allowed here. Did you mean takeoffs?`
}
