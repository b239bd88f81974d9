// What no order of packets can do.

part of attempts

spec fn all_sent_before(bursts: [Burst], track_count: Int, slot: Int) -> Int {
  range_list(0, track_count).sum(t => sent_before(bursts, t, slot))
}

pub spec fn end_of(bursts: [Burst], header_size: Int) -> Int {
  if bursts.last() is some(last) { last.slot + last.count } else { header_size }
}

// Nothing goes during the header, or after the last burst.
proof fn sent_at_the_ends(bursts: [Burst], header_size: Int, track: Int, slot: Int) {
  require rules.take_turns(bursts, header_size)
  claim header_size <= end_of(bursts, header_size)
  claim 0 <= sent_before(bursts, track, slot) <= rules.packets_sent(bursts, track)
  claim if slot <= header_size { sent_before(bursts, track, slot) == 0 }
  claim if slot >= end_of(bursts, header_size) {
    sent_before(bursts, track, slot) == rules.packets_sent(bursts, track)
  }

  if not bursts.is_empty() {
    sent_at_the_ends(bursts[..bursts.size - 1], header_size, track, slot)
  }
}

proof fn one_packet_a_slot(bursts: [Burst], track_count: Size, start: Int, end: Int) {
  require rules.take_turns(bursts, 1 + track_count), start <= end
  claim all_sent_before(bursts, track_count, end) - all_sent_before(bursts, track_count, start)
    <= max(min(end, end_of(bursts, 1 + track_count)) - start, 0)

  if bursts.is_empty() { return }
  one_packet_a_slot(bursts[..bursts.size - 1], track_count, start, end)
  last_burst_adds(bursts, track_count, start)
  last_burst_adds(bursts, track_count, end)
}

proof fn last_burst_adds(bursts: [Burst], track_count: Size, slot: Int) {
  require not bursts.is_empty()

  spec last = bursts[bursts.size - 1]
  claim all_sent_before(bursts, track_count, slot)
    == all_sent_before(bursts[..bursts.size - 1], track_count, slot)
      + if last.track < track_count { max(min(slot - last.slot, last.count), 0) } else { 0 }

  if track_count > 0 { last_burst_adds(bursts, track_count - 1, slot) }
}

proof fn due_in_order(track: Track, earlier: Int, later: Int) {
  require 0 <= earlier <= later < track.frames.size
  claim track.frames[earlier].due <= track.frames[later].due

  if earlier < later { due_in_order(track, earlier, later - 1) }
}

// The packets that are due by some time are a track's first ones.
proof fn due_packets_come_first(track: Track, frame: Size, due: Int) {
  require frame < track.frames.size

  spec frames = track.frames
  claim if frames[frame].due <= due {
    packets_due_by(frames, due)
      >= rules.packets_in(frames[..frame]) + rules.packets_of(frames[frame])
  } else {
    packets_due_by(frames, due) <= rules.packets_in(frames[..frame])
  }

  prove packets_due_by(frames, due)
    == packets_due_by(frames[..frame], due) + packets_due_by(frames[frame..], due)
  if frames[frame].due <= due {
    prove every i in 0..frame { frames[i].due <= due } by { due_in_order(track, i, frame) }
    prove packets_due_by(frames[..frame], due) == rules.packets_in(frames[..frame])
  } else {
    prove every i in frame..frames.size { frames[i].due > due } by { due_in_order(track, frame, i) }
    prove packets_due_by(frames[frame..], due) == 0
  }
}

// If bursts are on time, those of their packets that are due by some time have gone by then.
proof fn sent_in_time(
  bursts: [Burst],
  all: [Track],
  rate: Rate,
  delay: Size,
  track: Size,
  due: Size,
) {
  require track < all.size, rules.are_in_order(bursts, all)
  require every burst in bursts { rules.is_safe(burst, all, rate, delay) }
  claim sent_before(bursts, track, delay + deadline(due, rate))
    >= min(rules.packets_sent(bursts, track), packets_due_by(all[track].frames, due))

  last = bursts.last() else return
  sent_in_time(bursts[..bursts.size - 1], all, rate, delay, track, due)
  if last.track == track { due_packets_come_first(all[track], last.frame, due) }
}

proof fn needs_the_delay_for(attempt: Attempt, all: [Track], rate: Rate, track: Size, frame: Size) {
  require attempt.works(all, rate), track < all.size, frame < all[track].frames.size

  spec due = all[track].frames[frame].due
  claim delay_for(all, rate, due) <= attempt.delay

  (bursts, start, end) = (attempt.bursts, 1 + all.size, attempt.delay + deadline(due, rate))
  prove every t in 0..all.size {
    packets_due_by(all[t].frames, due) <= sent_before(bursts, t, end)
  } by {
    sent_in_time(bursts, all, rate, attempt.delay, t, due)
  }

  prove every t in 0..all.size { sent_before(bursts, t, start) == 0 } by {
    sent_at_the_ends(bursts, start, t, start)
  }

  prove start <= end by {
    due_packets_come_first(all[track], frame, due)
    sent_at_the_ends(bursts, start, track, end)
  }

  prove every n in 0..=all.size {
    all[..n].sum(each => packets_due_by(each.frames, due))
      <= all_sent_before(bursts, n, end) - all_sent_before(bursts, n, start)
  }

  one_packet_a_slot(bursts, all.size, start, end)
}

pub proof fn what_works_leaves_time(attempt: Attempt, all: [Track], rate: Rate) {
  require attempt.works(all, rate)
  claim leaves_time(all, rate, attempt.delay)

  prove every t, track in all {
    every i, frame in track.frames { delay_for(all, rate, frame.due) <= attempt.delay }
  } by {
    needs_the_delay_for(attempt, all, rate, t, i)
  }
}

pub spec fn Goal.includes(self, all: [Track], track: Size, frame: Size) -> Bool {
  if not @is_in(all) or track >= all.size or frame >= all[track].frames.size { return false }
  due = all[track].frames[frame].due
  due < @due(all)
    or (due == @due(all) and (track < @track or (track == @track and frame <= @frame)))
}

proof fn first_frames_have_fewer(frames: [Frame], fewer: Int, more: Int) {
  require 0 <= fewer <= more <= frames.size
  claim rules.packets_in(frames[..fewer]) <= rules.packets_in(frames[..more])
}

// A goal needs all of a frame's packets, or none of them and none that come later.
pub proof fn needs_whole_frames(goal: Goal, all: [Track], track: Size, frame: Size) {
  require goal.is_in(all), track < all.size, frame <= all[track].frames.size

  spec frames = all[track].frames
  claim if goal.includes(all, track, frame) {
    goal.needs(all, track) >= rules.packets_in(frames[..frame]) + rules.packets_of(frames[frame])
  } else {
    goal.needs(all, track) <= rules.packets_in(frames[..frame])
  }

  if track != goal.track {
    if frame < frames.size {
      due_packets_come_first(
        all[track],
        frame,
        goal.due(all) - if track < goal.track { 0 } else { 1 },
      )
    }
  } else if frame <= goal.frame {
    due_in_order(all[track], frame, goal.frame)
    first_frames_have_fewer(frames, frame + 1, goal.frame + 1)
  } else {
    if frame < frames.size { due_in_order(all[track], goal.frame, frame) }
    first_frames_have_fewer(frames, goal.frame + 1, frame)
  }
}
