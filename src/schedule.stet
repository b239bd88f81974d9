// Decides what goes in each slot of a stream.
//
// A packet can't go until its buffer has room, and has to arrive at least the margin before its
// frame is due. Neither time depends on the other tracks, and all packets take equally long. For
// such a problem, sending the most urgent packet that can go (earliest deadline first) succeeds
// whenever any order would.

must only panic explicitly

part proofs/schedule

import ./attempts { Attempt, Goal }
import ./packets
import ./rules
import ./timing { Margin, Rate }
import ./tracks { Frame, Track }

// Some packets that one frame owns, which go in consecutive slots.
pub data Burst {
  slot: Size,  // the position of its first packet in the stream
  track: Size,
  frame: Size,
  first: Size,  // how many of the frame's packets went in earlier bursts
  count: Size,
}

// The frame that would be late, and how many of its packets would miss the margin. It owns them
// all, since one that it shares has gone with an earlier frame.
pub data Late { track: Size, frame: Size, missing: Size }

// One track's progress, and the player's buffer for it. Slots count from when the player's clock
// starts, so they're negative during the startup delay.
type Lane {
  frames: [Frame],
  buffer: u32,
  rate: Rate,
  now: Int,          // the slot that's being filled
  next: Size = 0,    // the first frame that isn't complete, which owns the next packet
  sent: Size = 0,    // how many of its own packets have gone
  played: Size = 0,  // how many frames have left the buffer
  held: u32 = 0,     // the bytes of the complete frames that are still there

  // Every choice asks every lane for these, so they're kept and not worked out each time.
  room: Size,     // how many more packets of the frame that's being sent would fit
  vacancy: Size,  // the first slot that can use the room of the oldest frame in the buffer
}
  claim @played <= @next <= @frames.size
  claim @held == @frames[@played..@next].sum(frame => Int(frame.size)), @held <= @buffer
  claim if @next < @frames.size { @sent < rules.packets_of(@frames[@next]) } else { @sent == 0 }
  claim is_most_that_fit(@sent + @room, @frames, @next, @buffer - @held)
  claim every frame in @frames[..@played] { frame.due * @rate <= @now * timing.slot_scale }
  claim @vacancy == exit_slot(@frames, @played, @rate)

fn Lane.new(frames: [Frame], buffer: u32, rate: Rate, now: Int) -> Lane {
  proved require frames.is_empty() or frames[0].offset == 0

  Lane {
    frames,
    buffer,
    rate,
    now,
    room: fitting(frames, 0, buffer),
    vacancy: exit_slot(frames, 0, rate),
  }
}

// Returns how many of a frame's own packets fit in `free` bytes. Past the last frame, none do.
fn fitting(frames: [Frame], index: Size, free: u32) -> Size {
  claim is_most_that_fit(result, frames, index, free)

  if index >= frames.size { return 0 }
  packets.that_fit(frames[index], bytes_shared(frames, index), free)
}

// Returns the bytes that later frames have in the packet where a frame ends.
pub fn bytes_shared(frames: [Frame], index: Size) -> Size {
  require index < frames.size
  claim result == rules.bytes_sharing(frames, index + 1)

  sharers = packets.sharing_with(frames, index)
  proof sharers_add_up(frames, index + 1, index + 1 + sharers.size)
  sharers.sum(other => packets.bytes_in_first(0, other))
}

spec fn is_most_that_fit(count: Int, frames: [Frame], index: Size, free: Int) -> Bool {
  frame = frames.get(index) else return count == 0
  0 <= count <= rules.packets_of(frame)
    and (count == 0 or rules.bytes_sent(frames, index, count) <= free)
    and (count == rules.packets_of(frame) or rules.bytes_sent(frames, index, count + 1) > free)
}

// Returns the first slot in which a frame has left its buffer. Past the last frame, it isn't used.
fn exit_slot(frames: [Frame], index: Size, rate: Rate) -> Size {
  if index < frames.size { timing.slots_begun(frames[index].due, rate) } else { 0 }
}

fn Lane.is_finished(self) -> Bool { @next == @frames.size }
fn Lane.is_waiting(self) -> Bool { @room == 0 and @played < @next < @frames.size }

fn Lane.due(self) -> Int {
  require not @is_finished()

  @frames[@next].due
}

fn Lane.unsent(self) -> Int {
  require not @is_finished()

  packets.owned_by(@frames[@next]) - @sent
}

// Returns the first slot that's too late for the frame that's being sent.
fn Lane.deadline(self, margin: Margin) -> Int {
  require not @is_finished()

  timing.slots_ended(@frames[@next].due - margin, @rate)
}

spec fn Lane.is_for(self, track: Track, rate: Rate) -> Bool {
  @frames == track.frames and @buffer == track.buffer and @rate == rate
}

// Whether the lane has let go of every complete frame that's due by the start of a slot.
spec fn Lane.is_at(self, slot: Int) -> Bool {
  @now == slot and (@played == @next or @vacancy > slot)
}

// Whether it's the same track, with the same packets sent.
spec fn Lane.is_unchanged(self, before: Lane) -> Bool {
  @frames == before.frames
    and @buffer == before.buffer
    and @rate == before.rate
    and @next == before.next
    and @sent == before.sent
}

// Returns how many of the track's packets have gone.
spec fn Lane.progress(self) -> Int { rules.packets_in(@frames[..@next]) + @sent }

fn Lane.play_until(edit self, slot: Int) {
  proved require @now <= slot
  claim @is_at(slot) and @is_unchanged(old self)

  @now = slot
  while @vacancy <= slot and @played < @next {
    @held -= @frames[@played].size
    @played += 1
    @room = fitting(@frames, @next, @buffer - @held) - @sent
    @vacancy = exit_slot(@frames, @played, @rate)
  }
}

fn Lane.send(edit self, count: Size) {
  proved require 0 < count <= @room
  claim @progress() == (old self).progress() + count

  if count < @unsent() {
    @sent += count
    @room -= count
  } else {
    spec owner = @next
    loop {
      invariant Int(@held) + @frames[@next].size + rules.bytes_sharing(@frames, @next + 1)
        <= @buffer
      invariant rules.packets_in(@frames[..@next + 1]) == rules.packets_in(@frames[..owner + 1])

      @held += @frames[@next].size
      @next += 1
      if @next == @frames.size or packets.owned_by(@frames[@next]) > 0 { break }
    }

    @sent = 0
    @room = fitting(@frames, @next, @buffer - @held)
  }
}

// Returns the bursts in order, for a player whose clock starts `delay` slots into the stream. The
// slots between bursts are padding.
pub fn bursts(all: [Track], rate: Rate, margin: Margin, delay: Size) -> List<Burst> fails Late {
  claim if succeeds { rules.is_playable(result, all, rate, margin, delay) }
  spec longest = attempts.as_good_as(all, rate, margin, delay)
  claim if fails late { attempts.is_first_late(late, all, rate, margin, longest) }
  claim terminates

  var planned = List<Burst>(), now = packets.in_header(all.size) - delay
  var lanes = all.map(track => Lane(track.frames, track.buffer, rate, now))
  proof attempts.nothing_is_lost_at_first(all, rate, margin, delay)
  loop {
    invariant every t, lane in lanes { lane.is_for(all[t], rate) and lane.now <= now }
    invariant every burst in planned { rules.is_safe(burst, all, rate, margin, delay) }
    invariant rules.take_turns(planned, 1 + all.size) and rules.are_in_order(planned, all)
    invariant delay + now
      >= if planned.last() is some(last) { last.slot + last.count } else { 1 + all.size }
    invariant every t, lane in lanes { rules.packets_sent(planned, t) == lane.progress() }
    invariant attempts.has_lost_nothing(planned, now, all, rate, margin, longest)
    decreases Int.max_value() - now

    play_all_until(edit lanes, now)
    urgent = most_urgent(lanes, _ => true) else return planned
    if lanes[urgent].deadline(margin) <= now {
      late = Late { track: urgent, frame: lanes[urgent].next, missing: lanes[urgent].unsent() }
      proof earlier_frames_have_gone(lanes, all, rate, attempts.goal_of(late))
      proof attempts.the_best_order_is_late(
        Attempt { delay, bursts: planned },
        now,
        late,
        all,
        rate,
        margin,
      )
      fail late
    }

    // The choice stands until a frame is due or a full buffer gets room, so it's made once for all
    // of the slots before then.
    until = first_vacancy(lanes, now, lanes[urgent].deadline(margin))
    if most_urgent(lanes, lane => lane.room > 0) is some(track) {
      edit lane = lanes[track]
      count = min(lane.room, until - now)
      slot = Size.of(delay + now) else too_many_packets()
      burst = Burst { slot, track, frame: lane.next, first: lane.sent, count }
      proof room_is_real(lane, burst, delay)
      proof urgency_loses_nothing(lanes, planned, burst, now, all, rate, margin, longest)
      planned.push(burst)
      lane.send(count)
      now += count
    } else {
      proof padding_loses_nothing(lanes, planned, until, all, rate, margin, longest)
      now = until
    }
  }
}

// It would take more than 2^63 bytes of stream.
pub fn too_many_packets() -> never { panic("a stream can't have more than 2^56 packets") }

fn play_all_until(edit lanes: [Lane], now: Int) {
  proved require every lane in lanes { lane.now <= now }
  claim every t, lane in lanes { lane.is_unchanged((old lanes)[t]) and lane.is_at(now) }

  for edit lane in lanes { lane.play_until(now) }
}

spec fn no_room_comes_before(lanes: [Lane], slot: Int) -> Bool {
  every lane in lanes { not lane.is_waiting() or slot <= lane.vacancy }
}

// Returns the first slot in which a full buffer gets room, or `limit` if that's sooner.
fn first_vacancy(lanes: [Lane], now: Int, limit: Int) -> Int {
  proved require now < limit, every lane in lanes { lane.is_at(now) }
  claim now < result <= limit and no_room_comes_before(lanes, result)

  var first = limit
  for lane in lanes {
    if lane.is_waiting() { first = min(first, lane.vacancy) }
  }

  first
}

spec fn is_as_urgent(lanes: [Lane], one: Size, other: Size) -> Bool {
  require one < lanes.size, other < lanes.size
  require not lanes[one].is_finished(), not lanes[other].is_finished()

  lanes[one].due() < lanes[other].due() or (lanes[one].due() == lanes[other].due() and one <= other)
}

// Returns the lane whose next frame is due first, of those that qualify. The first wins a tie.
fn most_urgent(lanes: [Lane], qualifies: pure fn(Lane) -> Bool) -> Size? {
  claim match result {
    some(chosen) => chosen < lanes.size
      and not lanes[chosen].is_finished()
      and qualifies(lanes[chosen])
      and every t, lane in lanes {
        lane.is_finished() or not qualifies(lane) or is_as_urgent(lanes, chosen, t)
      }
    none => every lane in lanes { lane.is_finished() or not qualifies(lane) }
  }

  var best: Size? = none
  for index, lane in lanes {
    if lane.is_finished() or not qualifies(lane) { continue }
    if best is some(other) and lanes[other].due() <= lane.due() { continue }
    best = index
  }

  best
}
