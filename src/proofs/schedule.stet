// What the lanes' running totals say about the tracks.

part of schedule

proof fn sharers_add_up(frames: [Frame], start: Int, end: Int) {
  require packets.are_sharers(frames, start, end)
  decreases end - start
  claim frames[start..end].sum(other => packets.bytes_in_first(0, other))
    == rules.bytes_sharing(frames, start)
  claim rules.bytes_sharing(frames, start) <= (end - start) * packets.body_size

  if start < end and rules.packets_of(frames[start]) == 0 { sharers_add_up(frames, start + 1, end) }
}

// A lane's running totals are never too hopeful: a burst within its `room` really fits.
proof fn room_is_real(lane: Lane, burst: Burst, delay: Int) {
  require burst.slot - delay == lane.now
  require burst.frame == lane.next, burst.first == lane.sent, 0 < burst.count <= lane.room
  claim rules.is_part_of(burst, lane.frames)
  claim rules.fits(burst, lane.frames, lane.buffer, lane.rate, delay)
}

spec fn are_for(lanes: [Lane], all: [Track], rate: Rate) -> Bool {
  lanes.size == all.size and every t, lane in lanes { lane.is_for(all[t], rate) }
}

proof fn earlier_frames_have_gone(lanes: [Lane], all: [Track], rate: Rate, goal: Goal) {
  require are_for(lanes, all, rate), goal.is_in(all), goal.frame == lanes[goal.track].next
  require every t, lane in lanes { lane.is_finished() or is_as_urgent(lanes, goal.track, t) }
  claim goal.needs(all, goal.track) == lanes[goal.track].progress() + lanes[goal.track].unsent()
  claim every t, lane in lanes { t == goal.track or lane.progress() >= goal.needs(all, t) } by {
    attempts.needs_whole_frames(goal, all, t, lane.next)
  }
}

spec fn have_sent(lanes: [Lane], planned: [Burst]) -> Bool {
  every t, lane in lanes { rules.packets_sent(planned, t) == lane.progress() }
}

proof fn no_room_is_missed(lane: Lane, track: Track, until: Int) {
  require lane.is_for(track, lane.rate), not lane.is_finished(), lane.room == 0
  require not lane.is_waiting() or until <= lane.vacancy
  claim attempts.is_full_until(track, lane.rate, lane.next, lane.sent, until)

  frames = track.frames

  prove rules.bytes_waiting(frames[lane.played..lane.next], lane.rate, until - 1) == lane.held
}

// If nothing that a goal needs can go before some slot, then no rival is nearer to it by then.
proof fn stuck_for_everyone(
  lanes: [Lane],
  planned: [Burst],
  until: Int,
  rival: Attempt,
  goal: Goal,
  all: [Track],
  rate: Rate,
  margin: Margin,
) {
  require are_for(lanes, all, rate), have_sent(lanes, planned), no_room_comes_before(lanes, until)
  require rival.is_possible(all, rate), goal.is_in(all)
  require every t, lane in lanes { lane.room == 0 or not goal.includes(all, t, lane.next) }
  claim attempts.can_match(planned, until, rival, goal, all, rate, margin)

  prove every t in 0..all.size {
    rules.packets_sent(planned, t)
      >= min(goal.needs(all, t), attempts.sent_before(rival.bursts, t, rival.delay + until))
  } by {
    attempts.needs_whole_frames(goal, all, t, lanes[t].next)
    if goal.includes(all, t, lanes[t].next) {
      no_room_is_missed(lanes[t], all[t], until)
      attempts.a_full_buffer_stops_everyone(
        rival,
        all,
        rate,
        t,
        lanes[t].next,
        lanes[t].sent,
        until,
      )
    }
  }

  attempts.level_is_enough(planned, until, rival, goal, all, rate, margin)
}

proof fn padding_loses_nothing(
  lanes: [Lane],
  planned: [Burst],
  until: Int,
  all: [Track],
  rate: Rate,
  margin: Margin,
  max_delay: Size?,
) {
  require are_for(lanes, all, rate), have_sent(lanes, planned), no_room_comes_before(lanes, until)
  require every lane in lanes { lane.room == 0 }
  claim attempts.has_lost_nothing(planned, until, all, rate, margin, max_delay)

  prove every rival: Attempt {
    every goal: Goal {
      if rival.is_possible(all, rate) and goal.is_in(all) {
        attempts.can_match(planned, until, rival, goal, all, rate, margin)
      }
    }
  } by {
    if rival.is_possible(all, rate) and goal.is_in(all) {
      stuck_for_everyone(lanes, planned, until, rival, goal, all, rate, margin)
    }
  }
}

// The most urgent burst either gives a goal all of its slots, or goes while that goal is stuck.
proof fn urgency_loses_nothing(
  lanes: [Lane],
  planned: [Burst],
  burst: Burst,
  now: Int,
  all: [Track],
  rate: Rate,
  margin: Margin,
  max_delay: Size?,
) {
  spec end = now + burst.count

  require are_for(lanes, all, rate), have_sent(lanes, planned), no_room_comes_before(lanes, end)
  require burst.track < lanes.size, 0 < burst.count <= lanes[burst.track].room
  require end <= lanes[burst.track].deadline(margin)
  require every t, lane in lanes { lane.room == 0 or is_as_urgent(lanes, burst.track, t) }
  require attempts.has_lost_nothing(planned, now, all, rate, margin, max_delay)

  claim attempts.has_lost_nothing(planned + [burst], end, all, rate, margin, max_delay)

  prove every rival: Attempt {
    every goal: Goal {
      if rival.is_within(max_delay) and rival.is_possible(all, rate) and goal.is_in(all) {
        attempts.can_match(planned + [burst], end, rival, goal, all, rate, margin)
      }
    }
  } by {
    attempts.a_burst_cuts_the_backlog(planned, burst, goal, all)
    if goal.includes(all, burst.track, lanes[burst.track].next) {
      attempts.needs_whole_frames(goal, all, burst.track, lanes[burst.track].next)
    } else if rival.is_possible(all, rate) and goal.is_in(all) {
      stuck_for_everyone(lanes, planned, end, rival, goal, all, rate, margin)
    }
  }
}
