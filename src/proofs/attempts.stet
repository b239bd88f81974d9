// What no order of packets can do.

part of attempts

spec fn all_sent_before(bursts: [Burst], track_count: Int, slot: Int) -> Int {
  range_list(0, track_count).sum(t => sent_before(bursts, t, slot))
}

pub spec fn end_of(bursts: [Burst], header_size: Int) -> Int {
  if bursts.last() is some(last) { last.slot + last.count } else { header_size }
}

// Nothing goes during the header, or after the last burst.
proof fn sent_at_the_ends(bursts: [Burst], header_size: Int, track: Int, slot: Int) {
  require rules.take_turns(bursts, header_size)
  claim header_size <= end_of(bursts, header_size)
  claim 0 <= sent_before(bursts, track, slot) <= rules.packets_sent(bursts, track)
  claim if slot <= header_size { sent_before(bursts, track, slot) == 0 }
  claim if slot >= end_of(bursts, header_size) {
    sent_before(bursts, track, slot) == rules.packets_sent(bursts, track)
  }

  if not bursts.is_empty() {
    sent_at_the_ends(bursts[..bursts.size - 1], header_size, track, slot)
  }
}

proof fn one_packet_a_slot(bursts: [Burst], track_count: Size, start: Int, end: Int) {
  require rules.take_turns(bursts, 1 + track_count), start <= end
  claim all_sent_before(bursts, track_count, end) - all_sent_before(bursts, track_count, start)
    <= max(min(end, end_of(bursts, 1 + track_count)) - start, 0)

  if bursts.is_empty() { return }
  one_packet_a_slot(bursts[..bursts.size - 1], track_count, start, end)

  // The last burst adds its own packets to both counts.
  last_burst_adds(bursts, track_count, start)
  last_burst_adds(bursts, track_count, end)
}

proof fn last_burst_adds(bursts: [Burst], track_count: Size, slot: Int) {
  require not bursts.is_empty()

  spec last = bursts[bursts.size - 1]
  claim all_sent_before(bursts, track_count, slot)
    == all_sent_before(bursts[..bursts.size - 1], track_count, slot)
      + if last.track < track_count { max(min(slot - last.slot, last.count), 0) } else { 0 }

  if track_count > 0 { last_burst_adds(bursts, track_count - 1, slot) }
}

// The packets that are due by some time are a track's first ones.
proof fn due_packets_come_first(track: Track, frame: Size, due: Int) {
  require frame < track.frames.size

  spec frames = track.frames
  claim if frames[frame].due <= due {
    packets_due_by(frames, due)
      >= rules.packets_in(frames[..frame]) + rules.packets_of(frames[frame])
  } else {
    packets_due_by(frames, due) <= rules.packets_in(frames[..frame])
  }

  prove packets_due_by(frames, due)
    == packets_due_by(frames[..frame], due) + packets_due_by(frames[frame..], due)
}

// If bursts are on time, those of their packets that are due by some time have gone by then.
proof fn sent_in_time(
  bursts: [Burst],
  all: [Track],
  rate: Rate,
  margin: Margin,
  delay: Size,
  track: Size,
  due: Size,
) {
  require track < all.size, rules.are_in_order(bursts, all)
  require every burst in bursts { rules.is_safe(burst, all, rate, margin, delay) }
  claim sent_before(bursts, track, delay + deadline(due, rate, margin))
    >= min(rules.packets_sent(bursts, track), packets_due_by(all[track].frames, due))

  last = bursts.last() else return
  sent_in_time(bursts[..bursts.size - 1], all, rate, margin, delay, track, due)
  if last.track == track { due_packets_come_first(all[track], last.frame, due) }
}

proof fn needs_the_delay_for(
  attempt: Attempt,
  all: [Track],
  rate: Rate,
  margin: Margin,
  track: Size,
  frame: Size,
) {
  require attempt.works(all, rate, margin), track < all.size, frame < all[track].frames.size

  spec due = all[track].frames[frame].due
  claim delay_for(all, rate, margin, due) <= attempt.delay

  (bursts, start, end) = (attempt.bursts, 1 + all.size, attempt.delay + deadline(due, rate, margin))
  prove every t in 0..all.size {
    packets_due_by(all[t].frames, due) <= sent_before(bursts, t, end)
  } by {
    sent_in_time(bursts, all, rate, margin, attempt.delay, t, due)
  }

  prove every t in 0..all.size { sent_before(bursts, t, start) == 0 } by {
    sent_at_the_ends(bursts, start, t, start)
  }

  prove start <= end by {
    due_packets_come_first(all[track], 0, due)  // The first frame owns a packet.
    sent_at_the_ends(bursts, start, track, end)
  }

  prove every n in 0..=all.size {
    all[..n].sum(each => packets_due_by(each.frames, due))
      <= all_sent_before(bursts, n, end) - all_sent_before(bursts, n, start)
  }

  one_packet_a_slot(bursts, all.size, start, end)
}

pub proof fn what_works_leaves_time(attempt: Attempt, all: [Track], rate: Rate, margin: Margin) {
  require attempt.works(all, rate, margin)
  claim leaves_time(all, rate, margin, attempt.delay)

  prove every t, track in all {
    every i, frame in track.frames { delay_for(all, rate, margin, frame.due) <= attempt.delay }
  } by {
    needs_the_delay_for(attempt, all, rate, margin, t, i)
  }
}

// As a frame's last packet begins, the earlier frames that are due within the margin are still in
// the buffer. So are those within the margin of any later time.
proof fn sent_frames_fit(
  bursts: [Burst],
  all: [Track],
  rate: Rate,
  margin: Margin,
  delay: Size,
  track: Size,
  frame: Size,
  due: Int,
) {
  require track < all.size, frame < all[track].frames.size, rules.are_in_order(bursts, all)
  require all[track].frames[frame].due <= due
  require every burst in bursts { rules.is_safe(burst, all, rate, margin, delay) }

  spec frames = all[track].frames
  claim if rules.packets_sent(bursts, track) >= rules.packets_in(frames[..frame + 1]) {
    rules.bytes_due_within(frames[..frame + 1], due, margin)
        + rules.bytes_sharing(frames, frame + 1)
      <= all[track].buffer
  }

  first_frames_have_fewer(frames, 1, frame + 1)  // The first frame owns a packet.
  last = bursts.last() else return
  sent_frames_fit(bursts[..bursts.size - 1], all, rate, margin, delay, track, frame, due)
  if last.track != track { return }
  if last.frame > frame {
    first_frames_have_fewer(frames, frame + 1, last.frame)
    return
  }

  first_frames_have_fewer(frames, last.frame + 1, frame + 1)
  if rules.packets_sent(bursts, track) < rules.packets_in(frames[..frame + 1]) { return }

  // The burst completes the frame, though an earlier one may own it.
  frames_that_own_nothing(frames, last.frame + 1, frame + 1, due, margin)
  prove frames[last.frame].due <= due
  prove rules.bytes_due_within(frames[..last.frame], due, margin)
    <= rules.bytes_waiting(frames[..last.frame], rate, last.slot - delay)
}

// Frames that own no packets are wholly in the one where the frame before them ends.
proof fn frames_that_own_nothing(frames: [Frame], start: Int, end: Int, due: Int, margin: Int) {
  require 0 <= start <= end <= frames.size
  require rules.packets_in(frames[..end]) <= rules.packets_in(frames[..start])
  decreases end - start
  claim rules.bytes_due_within(frames[..end], due, margin) + rules.bytes_sharing(frames, end)
    <= rules.bytes_due_within(frames[..start], due, margin) + rules.bytes_sharing(frames, start)

  if start == end { return }
  frames_that_own_nothing(frames, start + 1, end, due, margin)
}

proof fn first_frames_fit(
  attempt: Attempt,
  all: [Track],
  rate: Rate,
  margin: Margin,
  track: Size,
  due: Int,
  count: Size,
) {
  require attempt.works(all, rate, margin), track < all.size, count <= all[track].frames.size
  claim rules.bytes_due_within(all[track].frames[..count], due, margin) <= all[track].buffer

  if count == 0 { return }
  first_frames_fit(attempt, all, rate, margin, track, due, count - 1)
  if all[track].frames[count - 1].due <= due {
    sent_frames_fit(attempt.bursts, all, rate, margin, attempt.delay, track, count - 1, due)
  }
}

// If what has to be in the buffer along with a frame doesn't fit, no rate or delay helps.
pub proof fn what_is_held_at_once_has_to_fit(
  all: [Track],
  margin: Margin,
  track: Size,
  frame: Size,
) {
  require track < all.size, frame < all[track].frames.size

  spec frames = all[track].frames
  spec due = frames[frame].due
  spec most =
    max(rules.bytes_due_within(frames, due, margin), rules.bytes_at_once(frames, frame, margin))
  claim frames[frame].size
    <= rules.bytes_due_at(frames, due)
    <= rules.bytes_due_within(frames, due, margin)
  claim if most > all[track].buffer {
    every rate: Rate { nothing_works(all, rate, margin, none) }
  }

  prove every rate: Rate {
    every attempt: Attempt {
      if attempt.works(all, rate, margin) { most <= all[track].buffer }
    }
  } by {
    if attempt.works(all, rate, margin) {
      first_frames_fit(attempt, all, rate, margin, track, due, frames.size)
      sent_frames_fit(attempt.bursts, all, rate, margin, attempt.delay, track, frame, due)
    }
  }
}

pub spec fn Goal.includes(self, all: [Track], track: Size, frame: Size) -> Bool {
  if not @is_in(all) or track >= all.size or frame >= all[track].frames.size { return false }
  due = all[track].frames[frame].due
  due < @due(all)
    or (due == @due(all) and (track < @track or (track == @track and frame <= @frame)))
}

proof fn first_frames_have_fewer(frames: [Frame], fewer: Int, more: Int) {
  require 0 <= fewer <= more <= frames.size
  claim rules.packets_in(frames[..fewer]) <= rules.packets_in(frames[..more])
}

// A goal needs all of a frame's packets, or none of them and none that come later.
pub proof fn needs_whole_frames(goal: Goal, all: [Track], track: Size, frame: Size) {
  require goal.is_in(all), track < all.size, frame <= all[track].frames.size

  spec frames = all[track].frames
  claim if goal.includes(all, track, frame) {
    goal.needs(all, track) >= rules.packets_in(frames[..frame]) + rules.packets_of(frames[frame])
  } else {
    goal.needs(all, track) <= rules.packets_in(frames[..frame])
  }

  if track != goal.track and frame < frames.size {
    latest = if track < goal.track { goal.due(all) } else { goal.due(all) - 1 }
    due_packets_come_first(all[track], frame, latest)
  }
}

proof fn needs_only_what_is_due(goal: Goal, all: [Track], track: Size) {
  require goal.is_in(all), track < all.size
  claim 0 <= goal.needs(all, track) <= packets_due_by(all[track].frames, goal.due(all))
}

pub proof fn what_works_beats_a_refusal(
  attempt: Attempt,
  late: Late,
  all: [Track],
  rate: Rate,
  margin: Margin,
  max_delay: Size?,
) {
  about is_first_late(late, all, rate, margin, max_delay), attempt.works(all, rate, margin)
  claim if is_first_late(late, all, rate, margin, max_delay) and attempt.works(all, rate, margin) {
    not attempt.is_within(max_delay)
  }

  goal = goal_of(late)
  if not goal.is_in(all) or not attempt.works(all, rate, margin) { return }
  end = attempt.delay + deadline(goal.due(all), rate, margin)
  prove every t in 0..all.size { goal.needs(all, t) <= sent_before(attempt.bursts, t, end) } by {
    needs_only_what_is_due(goal, all, t)
    sent_in_time(attempt.bursts, all, rate, margin, attempt.delay, t, goal.due(all))
  }

  prove attempt.is_possible(all, rate)
}

// Whether a buffer has no room, before some slot, for more than a frame's first `sent` packets.
pub spec fn is_full_until(track: Track, rate: Rate, frame: Size, sent: Size, slot: Int) -> Bool {
  if frame >= track.frames.size or sent >= rules.packets_of(track.frames[frame]) { return false }
  arrived = rules.bytes_sent(track.frames, frame, sent + 1)
  rules.bytes_waiting(track.frames[..frame], rate, slot - 1) + arrived > track.buffer
}

// When a buffer has room depends only on due times, so no other order gets further with that track.
pub proof fn a_full_buffer_stops_everyone(
  rival: Attempt,
  all: [Track],
  rate: Rate,
  track: Size,
  frame: Size,
  sent: Size,
  slot: Int,
) {
  require rival.is_possible(all, rate),
    track < all.size,
    is_full_until(all[track], rate, frame, sent, slot)
  decreases rival.bursts.size

  spec frames = all[track].frames
  claim sent_before(rival.bursts, track, rival.delay + slot)
    <= rules.packets_in(frames[..frame]) + sent

  last = rival.bursts.last() else return
  earlier = rival.bursts[..rival.bursts.size - 1]
  a_full_buffer_stops_everyone(
    Attempt { delay: rival.delay, bursts: earlier },
    all,
    rate,
    track,
    frame,
    sent,
    slot,
  )
  if last.track != track or last.slot >= rival.delay + slot { return }

  sent_at_the_ends(earlier, 1 + all.size, track, rival.delay + slot)
  prove rules.resumes_track(last, earlier, all)
  if last.frame < frame {
    first_frames_have_fewer(frames, last.frame + 1, frame)
  } else if last.frame > frame {
    first_frames_have_fewer(frames, frame + 1, last.frame)
  }
}

// Returns how many more packets a goal needs.
pub spec fn backlog(planned: [Burst], goal: Goal, all: [Track]) -> Int {
  range_list(0, all.size).sum(t => max(goal.needs(all, t) - rules.packets_sent(planned, t), 0))
}

// Whether giving a goal every slot from `now` on would do as well as a rival does.
pub spec fn can_match(
  planned: [Burst],
  now: Int,
  rival: Attempt,
  goal: Goal,
  all: [Track],
  rate: Rate,
  margin: Margin,
) -> Bool {
  require goal.is_in(all)

  backlog(planned, goal, all) - max(deadline(goal.due(all), rate, margin) - now, 0)
    <= rival.shortfall(goal, all, rate, margin)
}

// The scheduler's invariant: the choices so far have given up on nothing that any order achieves.
pub spec fn has_lost_nothing(
  planned: [Burst],
  now: Int,
  all: [Track],
  rate: Rate,
  margin: Margin,
  max_delay: Size?,
) -> Bool {
  opaque

  every rival: Attempt {
    every goal: Goal {
      if rival.is_within(max_delay) and rival.is_possible(all, rate) and goal.is_in(all) {
        can_match(planned, now, rival, goal, all, rate, margin)
      }
    }
  }
}

// A rival that isn't ahead on any track can only gain a packet in each slot that's left.
pub proof fn level_is_enough(
  planned: [Burst],
  now: Int,
  rival: Attempt,
  goal: Goal,
  all: [Track],
  rate: Rate,
  margin: Margin,
) {
  require rival.is_possible(all, rate), goal.is_in(all)
  require every t in 0..all.size {
    rules.packets_sent(planned, t)
      >= min(goal.needs(all, t), sent_before(rival.bursts, t, rival.delay + now))
  }

  claim can_match(planned, now, rival, goal, all, rate, margin)

  (bursts, end) = (rival.bursts, rival.delay + deadline(goal.due(all), rate, margin))
  start = min(rival.delay + now, end)
  prove every t in 0..all.size {
    sent_before(bursts, t, start) <= sent_before(bursts, t, rival.delay + now)
  }

  prove every t in 0..all.size { sent_before(bursts, t, start) <= sent_before(bursts, t, end) }
  prove backlog(planned, goal, all)
    <= rival.shortfall(goal, all, rate, margin)
      + all_sent_before(bursts, all.size, end)
      - all_sent_before(bursts, all.size, start)
  one_packet_a_slot(bursts, all.size, start, end)
}

pub proof fn nothing_is_lost_at_first(all: [Track], rate: Rate, margin: Margin, delay: Size) {
  spec now = 1 + all.size - delay
  claim has_lost_nothing([], now, all, rate, margin, as_good_as(all, rate, margin, delay))

  prove every rival: Attempt {
    every goal: Goal {
      if rival.is_within(as_good_as(all, rate, margin, delay))
          and rival.is_possible(all, rate)
          and goal.is_in(all) {
        can_match([], now, rival, goal, all, rate, margin)
      }
    }
  } by {
    if goal.is_in(all) and leaves_time(all, rate, margin, delay) {
      all_of_a_goal_is_due(goal, all)
    } else if goal.is_in(all) and rival.is_possible(all, rate) and rival.delay <= delay {
      prove every t in 0..all.size { sent_before(rival.bursts, t, rival.delay + now) == 0 } by {
        sent_at_the_ends(rival.bursts, 1 + all.size, t, rival.delay + now)
      }

      level_is_enough([], now, rival, goal, all, rate, margin)
    }
  }
}

proof fn all_of_a_goal_is_due(goal: Goal, all: [Track]) {
  require goal.is_in(all)
  claim backlog([], goal, all) <= all.sum(track => packets_due_by(track.frames, goal.due(all)))

  prove every t in 0..all.size {
    0 <= goal.needs(all, t) <= packets_due_by(all[t].frames, goal.due(all))
  } by {
    needs_only_what_is_due(goal, all, t)
  }
}

pub proof fn a_burst_cuts_the_backlog(planned: [Burst], burst: Burst, goal: Goal, all: [Track]) {
  require burst.track < all.size

  spec wanted = max(goal.needs(all, burst.track) - rules.packets_sent(planned, burst.track), 0)
  claim backlog(planned + [burst], goal, all)
    == backlog(planned, goal, all) - min(wanted, burst.count)

  sum_differs_at(
    range_list(0, all.size),
    burst.track,
    t => max(goal.needs(all, t) - rules.packets_sent(planned + [burst], t), 0),
    t => max(goal.needs(all, t) - rules.packets_sent(planned, t), 0),
  )
}

// If choices that lost nothing still leave a frame late, then so would any others.
pub proof fn the_best_order_is_late(
  best: Attempt,
  now: Int,
  late: Late,
  all: [Track],
  rate: Rate,
  margin: Margin,
) {
  spec longest = as_good_as(all, rate, margin, best.delay)

  require best.stops_at(late, all, rate, margin),
    deadline(goal_of(late).due(all), rate, margin) <= now
  require has_lost_nothing(best.bursts, now, all, rate, margin, longest)

  claim is_first_late(late, all, rate, margin, longest)

  prove range_list(0, all.size)[late.track] == late.track
  prove backlog(best.bursts, goal_of(late), all) >= late.missing
}
