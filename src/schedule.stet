// Decides what goes in each slot of a stream.
//
// A packet can't go until its buffer has room, and has to go before its frame is due. Neither time
// depends on the other tracks, and all packets take equally long. For such a problem, sending the
// most urgent packet that can go (earliest deadline first) succeeds whenever any order would.

import ./packets
import ./timing { Rate }
import ./tracks { Frame, Track }

// Some packets of one frame, which go in consecutive slots.
pub data Burst {
  slot: Size,  // the position of its first packet in the stream
  track: Size,
  frame: Size,
  first: Size,  // how many of the frame's packets went in earlier bursts
  count: Size,
}

// The frame that would be late, and how many of its packets would be missing when it's due.
pub data Late { track: Size, frame: Size, missing: Size }

// One track's progress, and the player's buffer for it. Slots count from when the player's clock
// starts, so they're negative during the startup delay.
type Lane {
  frames: [Frame],
  buffer: u32,
  rate: Rate,
  next: Size = 0,    // the frame that's being sent
  sent: Size = 0,    // how many of its packets have gone
  played: Size = 0,  // how many frames have left the buffer
  held: u32 = 0,     // the bytes of the complete frames that are still there

  // Every choice asks every lane for these, so they're kept and not worked out each time.
  room: Size,     // how many more packets of the frame that's being sent would fit
  vacancy: Size,  // the first slot that can use the room of the oldest frame in the buffer
}

fn Lane.new(frames: [Frame], buffer: u32, rate: Rate) -> Lane {
  Lane {
    frames,
    buffer,
    rate,
    room: fitting(frames, 0, buffer),
    vacancy: exit_slot(frames, 0, rate),
  }
}

// Returns how many packets of a frame fit in `free` bytes. Past the last frame, there are none.
fn fitting(frames: [Frame], index: Size, free: u32) -> Size {
  if index < frames.size { packets.that_fit(frames[index].size, free) } else { 0 }
}

// Returns the first slot in which a frame has left its buffer. Past the last frame, it isn't used.
fn exit_slot(frames: [Frame], index: Size, rate: Rate) -> Size {
  if index < frames.size { timing.slots_begun(frames[index].due, rate) } else { 0 }
}

fn Lane.is_finished(self) -> Bool { @next == @frames.size }
fn Lane.due(self) -> Int { @frames[@next].due }
fn Lane.unsent(self) -> Int { packets.in_frame(@frames[@next].size) - @sent }

// Returns the first slot that's too late for the frame that's being sent.
fn Lane.deadline(self) -> Int { timing.slots_ended(@frames[@next].due, @rate) }

fn Lane.play_until(edit self, slot: Int) {
  while @vacancy <= slot and @played < @next {
    @held -= @frames[@played].size
    @played += 1
    @room = fitting(@frames, @next, @buffer - @held) - @sent
    @vacancy = exit_slot(@frames, @played, @rate)
  }
}

fn Lane.send(edit self, count: Size) {
  if count < @unsent() {
    @sent += count
    @room -= count
  } else {
    @held += @frames[@next].size
    @next += 1
    @sent = 0
    @room = fitting(@frames, @next, @buffer - @held)
  }
}

// Returns the bursts in order, for a player whose clock starts `delay` slots into the stream. The
// slots between bursts are padding.
pub fn bursts(all: [Track], rate: Rate, delay: Size) -> List<Burst> fails Late {
  var lanes = all.map(track => Lane(track.frames, track.buffer, rate))
  var planned = List<Burst>(), now = packets.in_header(all.size) - delay
  loop {
    for edit lane in lanes { lane.play_until(now) }
    urgent = most_urgent(lanes, _ => true) else return planned
    if lanes[urgent].deadline() <= now {
      fail Late { track: urgent, frame: lanes[urgent].next, missing: lanes[urgent].unsent() }
    }

    // The choice stands until a frame is due or a full buffer gets room, so it's made once for all
    // of the slots before then.
    var until = lanes[urgent].deadline()
    for lane in lanes {
      if not lane.is_finished() and lane.room == 0 { until = min(until, lane.vacancy) }
    }

    if most_urgent(lanes, lane => lane.room > 0) is some(track) {
      edit lane = lanes[track]
      count = min(lane.room, until - now)
      planned.push(Burst { slot: delay + now, track, frame: lane.next, first: lane.sent, count })
      lane.send(count)
      now += count
    } else {
      now = until
    }
  }
}

// Returns the lane whose next frame is due first, of those that qualify. The first wins a tie.
fn most_urgent(lanes: [Lane], qualifies: fn(Lane) -> Bool) -> Size? {
  var best: Size? = none
  for index, lane in lanes {
    if lane.is_finished() or not qualifies(lane) { continue }
    if best is some(other) and lanes[other].due() <= lane.due() { continue }
    best = index
  }

  best
}
