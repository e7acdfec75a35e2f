// Reads a request, runs the library on it, and prints the plan.
import cli
import io
import system
import ./landing/plan { Plan }
import ./report
import ./request { Request }

// Rations an airport's landing slots by schedule, and refills those of canceled flights.
data Options {
  file: cli.File?,  // the request, as JSON (default: standard input)
}

Options is cli.Cli { file as "FILE" }

fn plan_and_report(source: [u8]) -> Text {
  request = Request.parse(source)
  (plan, moves) =
    Plan.for_day(request.capacity, request.flights, request.swaps, request.cancellations)
  report.render(plan, moves)
}

fn read_input(file: cli.File?) -> List<u8> {
  input = io.reader_or_stdin(file?.path())
  input.read_all()
}

fn give_up(exit_code: u8, message: Str) -> u8 {
  io.report(exit_code, "slots: {system.unquoted_line(message)}")
}

fn main() -> u8 {
  options = cli.read<Options>("slots") catch e { return cli.report(e) }
  source = read_input(options.file) catch e { return give_up(2, "{e}") }
  output = plan_and_report(source) catch e { return give_up(1, "{e}") }
  io.write_stdout(output) catch e { return give_up(3, "the output is incomplete: {e}") }
  0
}
