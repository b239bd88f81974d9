// Streams on disk. They're written and read a block at a time, so they needn't fit in memory.

import io
import system
import ./checker { Checker, Event, Summary }
import ./originals { Mismatch, Originals }
import ./packets
import ./plans { Plan }
import ./reports
import ./rules
import ./sources { Sources }
import ./streams
import ./tracks { Track }
import ./writer

// Passes `visit` what each packet carries as it's read, so it may be called before a fault is
// found.
pub fn check<E>(take input: io.Reader, visit: fn(Event) fails E) -> Summary {
  // The input passes only if all of it is a sound stream, and no fault is found in one that is.
  spec name = old input.name
  spec is_unread = (old input).position() == 0 and old input.end == system.no_limit
  claim never uses files except [files.read, visit]
  claim every contents: List<u8> {
    if is_unread and io.holds(name, contents) {
      if streams.is_sound_file(contents) { never fails checker.Fault } else { fails }
    }
  } except [visit]

  var player = Checker.new()
  while input.fill(packets.size) >= packets.size {
    invariant input.name == name and input.end == old input.end and player.stopped_by is none
    invariant every contents: List<u8> {
      if is_unread and io.holds(name, contents) {
        input.position() <= contents.size
          and streams.bytes_of(player.passed.stream) == contents[..input.position()]
      }
    }

    whole = input.buffered().size / packets.size * packets.size
    player.feed(input.buffered()[..whole], visit)
    input.skip(whole)
  }

  player.feed(input.buffered(), visit)
  player.finish()
}

// Saves a stream, all or nothing. Its bytes go through the checker on their way to the disk, and
// what that reads is compared with the tracks. So not even a bug in the scheduler or the writer
// could leave a file that a player would fail on, that misses the margin, or that separates into
// something else.
pub fn save(out: Path, all: [Track], plan: Plan, edit sources: Sources) -> Summary {
  proved require rules.is_playable(plan.bursts, all, plan.rate, plan.margin, plan.delay)

  var summary: Summary? = none
  io.save_with(out, add => {
    summary = write_checked(all, plan, edit sources, add)
  }) catch failure {
    match failure {
      checker.Fault(fault) => panic("a bad stream was nearly saved: {reports.fault(fault)}")
      Mismatch(:margin) => panic("a stream that misses its margin was nearly saved")
      Mismatch(mismatch) =>
        panic("a stream that differs from its tracks was nearly saved: {mismatch}")
      io.Error(error) => fail error
    }
  }

  summary else panic("a stream was saved without being written")
}

// The file only gets its name if this succeeds.
fn write_checked(
  all: [Track],
  plan: Plan,
  edit sources: Sources,
  add: fn([u8]) fails io.Error,
) -> Summary {
  proved require rules.is_playable(plan.bursts, all, plan.rate, plan.margin, plan.delay)
  claim if succeeds { Checker.finish returned _ and Originals.finish returned _ }

  // The tracks' files are looked at once the whole stream has been written.
  claim if succeeds { Sources.fail_if_changed returned _ }
  claim before Sources.fail_if_changed { writer.write returned _ }

  var player = Checker.new(), expected = Originals(all, plan.margin)
  _ = writer.write(
    all,
    plan,
    (track, edit into) => sources.read_next(track, edit into),
    block => {
      player.feed(block, event => expected.compare(event))
      add(block)
    },
  )

  sources.fail_if_changed()
  summary = player.finish()
  expected.finish(summary, sources.checksums())
  summary
}
