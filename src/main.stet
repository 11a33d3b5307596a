import cli
import io
import system
import ./history

// Checks an app catalog's history.
data Options { history: cli.File }

Options is cli.Cli { history as "HISTORY" }

fn report(exit_code: u8, message: Str) -> u8 {
  io.report(exit_code, "catchup: {system.unquoted_line(message)}")
}

fn main() -> u8 {
  options = cli.read<Options>("catchup") catch e { return cli.report(e) }
  events = history.parse(io.read(options.history.path())) catch failure {
    return match failure {
      history.Mistake(mistake) => report(1, "line {mistake.line_number}: {mistake.reason}")
      io.Error(error) => report(3, "{error}")
    }
  }

  Console.print("edition {events.size}")
  0
}
