import random
import ./causes { Tally }
import ./packing { pack }
import ./samples { Sample, SmallRate, some_packed, plain_cut, slot_each_ms, track }
import ./tracks { Frame }

test "the delay covers the header and the first frames" {
  expect plan([track("a", 999, [(400, 0)]), track("b", 9, [(9, 0)])], slot_each_ms, none).delay == 7
}

test "the delay covers a large frame that comes later" {
  expect plan([track("a", 9999, [(9, 0), (1800, 4)])], slot_each_ms, none).delay == 9
}

test "tracks that begin late, or have no frames, need no delay" {
  expect plan([track("a", 9, [(9, 50)]), track("b", 0, [])], slot_each_ms, none).delay == 0
}

test "a frame that's due in years is planned at once" {
  frames = [Frame { size: 9, due: (1 << 48) - 9 }, Frame { size: 9, due: (1 << 48) - 1 }]
  planned = plan([Track { name: "a", buffer: 9, frames }], 4294967295, none)
  expect planned.bursts.map(burst => burst.slot) == [2, 803_807_060_726_806]
}

test "a ceiling on the delay is met, or the delay that's needed is given" {
  all = [track("a", 9999, [(9, 0), (1800, 4)])]
  expect plan(all, slot_each_ms, each(9, 100)).delay == 9
  expect plan(all, slot_each_ms, 8) fails Refusal {
    late: Late { track: 0, frame: 1, missing: 1 },
    cause: :delay_too_short(9),
  }
}

test "the delay gives a frame that's due at 0 its margin, in whole packets" {
  (margin, delay) = each((0, 3), (1, 4), (1000, 4), (1001, 5), (3_600_000_000, 3_600_003))
  expect plan([track("a", 9, [(9, 0)])], slot_each_ms, none, margin).delay == delay
}

test "a due time and a margin aren't rounded to slots separately" {
  all = [Track { name: "a", buffer: 9, frames: [Frame { size: 9, due: 1500 }] }]
  expect [0, 500, 501].map(margin => plan(all, slot_each_ms, none, margin).delay) == [2, 2, 3]
}

test "a margin adds no delay if there's time to spare, or no frame" {
  frames: List<(u32, Int)> = each([], [(9, 50)])
  expect plan([track("a", 9, frames)], slot_each_ms, 0, margin: 47_000).delay == 0
}

test "the packets that would miss the margin count as missing, even if it's before the stream" {
  (ceiling, missing) = each((0, 3), (3, 3), (4, 2), (5, 1))
  _ = plan([track("a", 999, [(400, 1)])], slot_each_ms, ceiling, margin: 2000) catch refusal {
    expect refusal
      == Refusal { late: Late { track: 0, frame: 0, missing }, cause: :delay_too_short(6) }
    return
  }

  panic("it wasn't refused")
}

test "a longer delay isn't suggested if it wouldn't help" {
  expect plan([track("a", 400, [(400, 0), (400, 2)])], slot_each_ms, 0) fails Refusal {
    late: Late { track: 0, frame: 1, missing: 1 },
    cause: :buffers_too_tight,
  }

  expect plan([track("a", 399, [(400, 0)])], slot_each_ms, 0) fails Refusal {
    late: Late { track: 0, frame: 0, missing: 1 },
    cause: :larger_than_buffer,
  }
}

test "frames that are due together can add up to more than any buffer" {
  most = u32(4294967295)
  expect plan(
    [track("a", most, [(most, 0), (most, 0), (most, 0)])],
    slot_each_ms,
    none,
  ) fails Refusal { cause: :larger_together(Tally { count: 3, bytes: 12_884_901_885 }), .. }
}

test "other tracks' frames don't count as due together" {
  all = [track("a", 9, [(9, 0), (9, 1)]), track("b", 9, [(9, 0), (9, 1), (9, 1)])]
  expect plan(all, slot_each_ms - 1, none) fails Refusal {
    late: Late { track: 0, frame: 1, missing: 1 },
    cause: :buffers_too_tight,
  }
}

// The samples' due times are far enough apart that the highest rate has time for any frames.
test "a higher rate is suggested just if the late frame's track could get past it with one" (
  samples: List<Sample>,
  rate: SmallRate,
) {
  all = some_packed(samples, each(false, true))
  _ = plan(all, rate, none) catch refusal {
    culprit = all[refusal.late.track]
    due = culprit.frames[refusal.late.frame].due
    so_far = Track { ..culprit, frames: culprit.frames.filter(frame => frame.due <= due) }
    expect (refusal.cause is :buffers_too_tight) == can_be_planned([so_far], 4294967295)
    return
  }
}

// A margin of whole milliseconds leaves the highest rate time enough too.
type MarginInMs = Int where 0 <= it <= 60

test "with any margin, a higher rate is only suggested if one gets the late frame there in time" (
  samples: List<Sample>,
  rate: SmallRate,
  margin: MarginInMs,
) {
  all = some_packed(samples, each(false, true))
  _ = plan(all, rate, none, margin * 1000) catch refusal {
    if refusal.cause is not :buffers_too_tight { return }
    _ = plan([all[refusal.late.track]], 4294967295, none, margin * 1000) catch at_best {
      expect at_best.late.frame > refusal.late.frame
      return
    }

    return
  }
}

fn can_be_planned(all: [Track], rate: Rate) -> Bool {
  _ = plan(all, rate, none) catch _ { return false }
  true
}

// Tries every order of packets and padding, with a slot each millisecond. A state is how many
// packets of each track have gone.
fn some_order_works(all: [Track], margin: Int, delay: Int) -> Bool {
  cuts = all.map(plain_cut)
  var states = Set.of([List.filled(all.size, 0)]), start = (1 + all.size - delay) * 1000
  while not states.is_empty() {
    if states.has(cuts.map(cut => cut.size)) { return true }
    var reached = Set<List<Int>>()
    for state in states {
      var is_late = false
      for t, cut in cuts {
        if cut[state[t]..].any(parts => parts.any(p => p.due < start + 1000 + margin)) {
          is_late = true
        }
      }

      if is_late { continue }

      reached.add(state)
      for t, cut in cuts {
        if state[t] == cut.size { continue }
        held = cut[..state[t] + 1].sum(parts => parts.filter(p => p.due > start).sum(p => p.bytes))
        if held > all[t].buffer { continue }
        var after = copy state
        after[t] += 1
        reached.add(after)
      }
    }

    states = reached
    start += 1000
  }

  false
}

fn random_track(edit rng: random.Rng) -> Track {
  var frames = List<Frame>(), due = 0
  for _ in 0..rng.below(4) {
    due += 500 * rng.below(9)
    frames.push(Frame { size: u32(rng.below(400)), due })
  }

  Track { name: "a", buffer: u32(350 + rng.below(200)), frames }
}

test "no order of packets does better than the plan" {
  set_time_limit(120s)
  is_packed = each(false, true)
  margin = each(0, 500, 1200)
  var rng = random.new(1), accepted = 0, refused = 0
  for _ in 0..400 {
    drawn = [random_track(edit rng), random_track(edit rng), random_track(edit rng)]
    all = drawn.map(each_track => if is_packed { pack(each_track) } else { each_track })
    planned = plan(all, slot_each_ms, none, margin) catch _ {
      expect not some_order_works(all, margin, 32)  // which is enough to send everything beforehand
      refused += 1
      continue
    }

    expect some_order_works(all, margin, planned.delay)
    expect planned.delay == 0 or not some_order_works(all, margin, planned.delay - 1)
    accepted += 1
  }

  expect accepted > 100 and refused > 100
}
