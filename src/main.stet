import cli
import io
import system
import ./checker { Summary }
import ./complaints { Unschedulable, Unusable }
import ./folders
import ./packing
import ./plans
import ./reports
import ./sizes
import ./splitter
import ./stream_files
import ./timing { Margin }

// Weaves tracks into one steady stream that a player with small buffers can keep up with.
type Command =
  | join(folder: cli.File, Join)  // weave a folder's NAME.frames and NAME.data files into a stream
  | check(stream: cli.FileOrDash)  // play a stream through the buffers, and report on it
  | split(stream: cli.FileOrDash, Split)  // separate a stream into the files that it was made from

data Join {
  rate: Text,               // bits a second, such as 64000, 64k or 1.5M
  out: cli.File,            // where to write the stream
  margin: Duration = 0s,    // have each frame complete this long before it's due, as in 40ms
  max_delay: Duration?,     // fail if the startup delay would be longer, as in 500ms
  max_size: Text = "100G",  // fail if the stream would have more bytes, as in 1.5M
  pack: List<Text>,         // let this track's frames share packets
}

data Split {
  out: cli.File,  // a new or empty folder
}

Command is cli.Cli

Join is cli.Cli {
  rate as "-r --rate RATE",
  out as "-o --out FILE",
  max_size as "--max-size BYTES",
  pack as "--pack NAME"
}

Split is cli.Cli { out as "-o --out FOLDER" }

fn join(folder: Path, out: Path, options: Join) -> Summary {
  // Nothing is written for tracks that are refused.
  claim before stream_files.save(_, _, _, _) { plans.plan returned _ }
  claim never uses files except [files.read, stream_files.save]

  // No stream that's written is larger than the limit.
  claim before stream_files.save(_, woven, planned, _) {
    sizes.parse_limit(options.max_size) is some(limit) and sizes.of_stream(woven, planned) <= limit
  }

  // The stream is written with just the margin that was asked for.
  claim before stream_files.save(_, _, planned, _) { planned.margin == options.margin.micros() }

  rate = timing.parse_rate(options.rate)
    else fail Unusable { message: "--rate has to be from 1 to 4294967295, as in 64k or 1.5M" }
  margin = Margin.of(options.margin.micros())
    else fail Unusable { message: "--margin has to be from 0 to 1h, as in 40ms" }
  max_delay = options.max_delay.map(delay => timing.slots_within(delay, rate))
  max_size = sizes.parse_limit(options.max_size) else fail Unusable {
    message: "--max-size has to be a whole number from 1 to 1000000000G, as in 2068 or 1.5M",
  }

  var (all, sources) = folders.open(folder)
  if sources.is_input(out) { fail Unusable { message: "--out is one of the inputs" } }
  packing.pack_named(edit all, options.pack) catch unknown {
    fail Unusable { message: "--pack has to name a track, and none is named \"{unknown.name}\"" }
  }

  plan = plans.plan(all, rate, max_delay, margin) catch refusal {
    fail Unschedulable { message: reports.refusal(refusal, all, rate, margin) }
  }

  sizes.fail_if_too_large(all, plan, max_size) catch excess {
    fail Unusable { message: reports.too_large(excess, all) }
  }

  stream_files.save(out, all, plan, edit sources)
}

fn run(command: Command) {
  claim if succeeds and command is :check(_) | :split(_, _) { stream_files.check returned _ }

  summary = match command {
    :join(folder, options) => join(folder.path(), options.out.path(), options)
    :check(stream) => stream_files.check(io.reader_or_stdin(stream.path()), _ => {})
    :split(stream, options) => splitter.split(io.reader_or_stdin(stream.path()), options.out.path())
  }

  io.write_stdout(reports.summary(summary))
}

fn complain(exit_code: u8, message: Str) -> u8 {
  io.report(exit_code, "weave: {system.unquoted_line(message)}")
}

fn main() -> u8 {
  claim if run called { (result == 0) == (run returned _) }

  command = cli.read<Command>("weave") catch e { return cli.report(e) }
  run(command) catch failure {
    return match failure {
      checker.Fault(fault) => complain(1, reports.fault(fault))
      Unschedulable(refusal) => complain(1, refusal.message)
      Unusable(mistake) => complain(2, mistake.message)
      io.Error(error) => complain(2, error.unquoted())
    }
  }

  0
}
