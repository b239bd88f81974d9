import runtime
import sim
import tasks
import ./folders { disk_with_a_track }
import ./samples { slot_each_ms }

with Fs, Disk, FileInfo, FileControl = disk_with_a_track()

test "a file that has just been opened meets the condition of the claim on check" {
  io.save("stream", "WEAV")
  input = io.reader_or_stdin("stream")
  expect input.position() == 0 and input.end == system.no_limit
}

fn save_two_bytes() {
  var (_, sources) = folders.open("in")
  shorter = [samples.track("a", 9, [(2, 0)])]
  _ = save("out", shorter, plans.plan(shorter, slot_each_ms, none), edit sources)
}

test "a sound stream that has lost a byte of its track isn't saved" {
  sim.allow_panics(1)
  expect tasks.isolated(() => save_two_bytes()) fails tasks.StopReport { .. }
  expect runtime.last_stop() is some(stop) and stop.message.contains("differs from its tracks")
  expect not io.exists("out")
}

fn save_a_microsecond_short() {
  var (all, sources) = folders.open("in")
  plan = plans.plan(all, slot_each_ms, none, margin: 2000)
  _ = save("out", all, Plan { ..plan, margin: 2001 }, edit sources)
}

test "a sound stream that misses its margin isn't saved" {
  sim.allow_panics(1)
  expect tasks.isolated(() => save_a_microsecond_short()) fails tasks.StopReport { .. }
  expect runtime.last_stop() is some(stop) and stop.message.contains("misses its margin")
  expect not io.exists("out")
}
