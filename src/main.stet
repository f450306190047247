// The command line of fair-shares.
import cli
import io
import system
import ./allocation
import ./history { History }
import ./replay
import ./report
import ./statement

const made_up_shortage: Str = embed "../examples/shortage.txt"

// Divides scarce stock fairly among pharmacies.
data Options { command: Command }

type Command =
  | allocate(file: cli.File)   // list what to send, by the new division, as CSV
  | replay(Replay)             // compare the old division with the new one
  | statement(file: cli.File)  // list where each pharmacy stands, as CSV

data Replay {
  file: cli.File?,  // the events, or else a made-up shortage
  rounds: Bool,     // also show the totals after each round
}

Options is cli.Cli { command as "COMMAND" }
Replay is cli.Cli { file as "FILE" }

fn read_history(file: cli.File) -> History { history.parse(io.read_text(file.path())) }

fn run(command: Command) -> Text {
  match command {
    :allocate(file) => allocation.to_csv(read_history(file))
    :statement(file) => statement.to_csv(read_history(file))
    :replay(options) => {
      events = if options.file is some(file) {
        read_history(file)
      } else {
        history.parse(made_up_shortage)
      }

      comparison = replay.compare(events)
      summary = report.summary(events, comparison)
      if options.rounds { "{report.by_round(events, comparison)}\n{summary}" } else { summary }
    }
  }
}

fn report_error(exit_code: u8, message: Str) -> u8 {
  io.report(exit_code, "fair-shares: {system.unquoted_line(message)}")
}

fn main() -> u8 {
  options = cli.read<Options>("fair-shares") catch e { return cli.report(e) }
  output = run(options.command) catch failure {
    return match failure {
      history.BadLine(line) => report_error(1, "line {line.number}: {line.problem.message}")
      io.Error(e) => report_error(2, "{e}")
    }
  }

  io.with_stdout(add => add(output)) catch e {
    return report_error(3, "the output is incomplete: {e}")
  }

  0
}
