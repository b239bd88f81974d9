import cli
import io
import system
import ./checker
import ./reports
import ./stream_files

// Weaves tracks into one steady stream that a player with small buffers can keep up with.
type Command =
  | check(stream: cli.FileOrDash)  // play a stream through the buffers, and report on it

Command is cli.Cli

fn check(stream: Path?) -> Text {
  reports.summary(stream_files.check(io.reader_or_stdin(stream), _ => {}))
}

fn run(command: Command) {
  report = match command {
    :check(stream) => check(stream.path())
  }

  io.write_stdout(report)
}

fn complain(exit_code: u8, message: Str) -> u8 {
  io.report(exit_code, "weave: {system.unquoted_line(message)}")
}

fn main() -> u8 {
  command = cli.read<Command>("weave") catch e { return cli.report(e) }
  run(command) catch failure {
    return match failure {
      checker.Fault(fault) => complain(1, reports.fault(fault))
      io.Error(error) => complain(2, error.unquoted())
    }
  }

  0
}
