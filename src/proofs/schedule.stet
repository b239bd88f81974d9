// What the lanes' running totals say about the tracks.

part of schedule

// A lane's running totals are never too hopeful: a burst within its `room` really fits.
proof fn room_is_real(lane: Lane, burst: Burst, delay: Int) {
  require burst.slot - delay == lane.now
  require burst.frame == lane.next, burst.first == lane.sent, 0 < burst.count <= lane.room
  claim rules.is_part_of(burst, lane.frames)
  claim rules.fits(burst, lane.frames, lane.buffer, lane.rate, delay)
}

spec fn are_for(lanes: [Lane], all: [Track], rate: Rate) -> Bool {
  lanes.size == all.size and every t, lane in lanes { lane.is_for(all[t], rate) }
}

proof fn earlier_frames_have_gone(lanes: [Lane], all: [Track], rate: Rate, goal: Goal) {
  require are_for(lanes, all, rate), goal.is_in(all), goal.frame == lanes[goal.track].next
  require every t, lane in lanes { lane.is_finished() or is_as_urgent(lanes, goal.track, t) }
  claim goal.needs(all, goal.track) == lanes[goal.track].progress() + lanes[goal.track].unsent()
  claim every t, lane in lanes { t == goal.track or lane.progress() >= goal.needs(all, t) } by {
    attempts.needs_whole_frames(goal, all, t, lane.next)
  }
}
