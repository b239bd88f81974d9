// Streams on disk. They're written and read a block at a time, so they needn't fit in memory.

import io
import ./checker { Checker, Event, Summary }
import ./folders { Sources }
import ./packets
import ./plans { Plan }
import ./reports
import ./tracks { Track }
import ./writer

// Passes `visit` what each packet carries as it's read, so it may be called before a fault is
// found.
pub fn check<E>(take input: io.Reader, visit: fn(Event) fails E) -> Summary {
  var player = Checker.new()
  while input.fill(packets.size) >= packets.size {
    whole = input.buffered().size / packets.size * packets.size
    player.feed(input.buffered()[..whole], visit)
    input.skip(whole)
  }

  player.feed(input.buffered(), visit)
  player.finish()
}

// Saves a stream, all or nothing. Its bytes go through the checker on their way to the disk, so not
// even a bug in the scheduler or the writer could leave a file that a player would fail on.
pub fn save(out: Path, all: [Track], plan: Plan, edit sources: Sources) -> Summary {
  var player = Checker.new()
  {
    io.save_with(out, add => {
      writer.write(
        all,
        plan,
        (track, edit into) => sources.read_next(track, edit into),
        block => {
          player.feed(block, _ => {})
          add(block)
        },
      )

      sources.fail_if_changed()
      _ = player.finish()  // This has to pass before the file gets its name.
    })

    player.finish()
  } catch checker.Fault(fault) {
    panic("a bad stream was nearly saved: {reports.fault(fault)}")
  }
}
