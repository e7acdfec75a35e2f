// Reads a request, runs the library on it, and prints the plan.
import cli
import io
import system
import ./landing/plan { Plan, Refusal }
import ./report { Outcome }
import ./request { Request }

// Rations an airport's landing slots by schedule, and refills those of canceled flights.
data Options {
  file: cli.File?,  // the request, as JSON (default: standard input)
}

Options is cli.Cli { file as "FILE" }

// `number` counts from 1.
data RefusedRevision { number: Int, refusal: Refusal }

RefusedRevision is Shown {
  fn text(self) -> Text { "revision {@number}: {@refusal}" }
}

fn plan_and_report(source: [u8]) -> Text {
  request = Request.parse(source)
  var (plan, moves) =
    Plan.for_day(request.capacity, request.flights, request.swaps, request.cancellations)
  var outcomes = List<Outcome>()
  for index, revision in request.revisions {
    (changes, refill) = plan.revise(revision) catch refusal {
      fail RefusedRevision { number: index + 1, refusal }
    }

    outcomes.push(Outcome { at: revision.at, changes, moves: refill })
  }

  report.render(plan, moves, outcomes)
}

fn read_input(file: cli.File?) -> List<u8> {
  input = io.reader_or_stdin(file?.path())
  input.read_all()
}

fn give_up(exit_code: u8, message: Str) -> u8 {
  io.report(exit_code, "slots: {system.unquoted_line(message)}")
}

fn main() -> u8 {
  options = cli.read<Options>("slots") catch e { return cli.report(e) }
  source = read_input(options.file) catch e { return give_up(2, "{e}") }
  output = plan_and_report(source) catch e { return give_up(1, "{e}") }
  io.write_stdout(output) catch e { return give_up(3, "the output is incomplete: {e}") }
  0
}
