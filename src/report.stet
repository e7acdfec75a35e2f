// Lays out a plan for the planners to read.
import unicode
import ./calendar
import ./landing/capacity { Minute }
import ./landing/plan { Change, Move, Plan }
import ./landing/shares

// What one revision did.
pub data Outcome { at: Minute, changes: List<Change>, moves: List<Move> }

// `plan` is the final one, and `moves` are those that were made when the day was first planned.
pub fn render(plan: Plan, moves: [Move], outcomes: [Outcome]) -> Text {
  var sections: List<Text> = [arrivals_section(plan), moves_section("Moves", plan, moves)]
  for outcome in outcomes {
    time = clock(plan, outcome.at)
    sections.push(changes_section("Changes at {time}", plan, outcome.changes))
    sections.push(moves_section("Moves at {time}", plan, outcome.moves))
  }

  sections.push(shares_section(plan))
  sections.join("\n")
}

fn arrivals_section(plan: Plan) -> Text {
  var rows: List<List<Text>> = [["Slot", "Flight", "Airline", "Scheduled", "Rationed", "Delay"]]
  for at, slot in plan.slots {
    booking = plan.bookings[at]
    flight = booking.flight
    time = slot.time
    if booking.is_canceled {
      rows.push([
        clock(plan, time),
        "-",
        flight.airline,
        "",
        "",
        "",
        "empty, as {flight.id} is canceled",
      ])
      continue
    }

    var row: List<Text> = [
      clock(plan, time),
      flight.id,
      flight.airline,
      clock(plan, flight.scheduled),
      clock(plan, booking.rationed),
      "{flight.delay(time)}",
    ]
    if time < plan.now { row.push("landed") } else if flight.is_airborne { row.push("airborne") }
    rows.push(row)
  }

  title = "Arrivals on {calendar.date_of(plan.capacity.start)}"
  section(title, rows, [:left, :left, :left, :left, :left, :right])
}

fn changes_section(title: Str, plan: Plan, changes: [Change]) -> Text {
  var rows: List<List<Text>> = [["Flight", "Airline", "From", "To"]]
  for change in changes {
    flight = change.flight
    rows.push([flight.id, flight.airline, clock(plan, change.from), clock(plan, change.to)])
  }

  section(title, rows, [])
}

// No flight is in two chains, so each chain can be shown whole, though they're made side by side.
fn moves_section(title: Str, plan: Plan, moves: [Move]) -> Text {
  var rows: List<List<Text>> = [["Canceled", "Flight", "From", "To", "Why"]]
  for canceled_id, chain in moves.group_by(move => move.canceled.id) {
    for link, move in chain {
      rows.push([
        if link == 0 { canceled_id } else { "" },
        move.flight.id,
        clock(plan, move.from?.time),
        clock(plan, move.to.time),
        reason(move),
      ])
    }
  }

  section(title, rows, [])
}

fn reason(move: Move) -> Text {
  owner = move.canceled.airline
  if move.flight.airline == owner { "{owner} has first claim" } else { "{owner} can't use it" }
}

fn shares_section(plan: Plan) -> Text {
  var rows: List<List<Text>> = [["Airline", "Landing", "Canceled", "Saved", "Delay", "Share"]]
  for share in shares.by_airline(plan) {
    rows.push([
      share.airline,
      "{share.landing}",
      "{share.canceled}",
      "{share.saved}",
      "{share.delay}",
      "{share.percent}%",
    ])
  }

  section("Delay by airline, in minutes", rows, [:left, :right, :right, :right, :right, :right])
}

// The first row has the headings.
fn section(title: Str, rows: [List<Text>], alignments: [unicode.Align]) -> Text {
  if rows.size == 1 { return "{title}: none\n" }
  "{title}\n{unicode.format_table(rows, alignments)}"
}

// A flight has no earlier time to show if the slots ran out before its turn.
fn clock(plan: Plan, time: Minute?) -> Text {
  minute = time else return "none"
  calendar.timetable_time(minute, plan.capacity.start)
}
