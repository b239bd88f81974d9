// What a player needs of a schedule, for the scheduler's claims. These use exact times, in
// microseconds multiplied by the rate, and none of the scheduler's functions.

import ./packets { body_size, label_size, shared_label_size }
import ./schedule { Burst }
import ./timing { slot_scale }
import ./tracks { Frame, Track }

// Returns how much of the packets that a frame owns is taken by its label. If it shares the packet
// before those, that's negative: they're spared as many bytes as that one has room for.
pub spec fn overhead(frame: Frame) -> Int {
  if frame.offset == 0 { label_size } else { frame.offset + shared_label_size - body_size }
}

// Returns how many packets a frame owns, by being the first that has a part in them.
pub spec fn packets_of(frame: Frame) -> Int {
  (frame.size + overhead(frame) + body_size - 1) / body_size
}

// A frame is in the buffer during each slot that begins before it's due. Slots count from when the
// player's clock starts.
pub spec fn bytes_waiting(frames: [Frame], rate: Int, slot: Int) -> Int {
  frames.sum(frame => if frame.due * rate > slot * slot_scale { Int(frame.size) } else { 0 })
}

// Frames that are due at the same time have to be in the buffer together.
pub spec fn bytes_due_at(frames: [Frame], due: Int) -> Int {
  frames.sum(frame => if frame.due == due { Int(frame.size) } else { 0 })
}

// So do those that are due within the margin, since a frame has to be complete while any that's due
// up to that long before it still has its room.
pub spec fn bytes_due_within(frames: [Frame], due: Int, margin: Int) -> Int {
  frames.sum(frame => if due - margin <= frame.due <= due { Int(frame.size) } else { 0 })
}

// Returns the bytes that the frames from `next` on have in the packet where the one before ends.
pub spec fn bytes_sharing(frames: [Frame], next: Int) -> Int {
  claim result >= 0
  decreases frames.size - next

  frame = frames.get(next) else return 0
  if packets_of(frame) > 0 {
    max(-overhead(frame), 0)
  } else {
    frame.size + bytes_sharing(frames, next + 1)
  }
}

// Returns what the buffer has to hold as the packet that completes a frame begins, at any rate: the
// frames up to that one that are due within the margin, and the parts of later ones in that packet.
pub spec fn bytes_at_once(frames: [Frame], index: Int, margin: Int) -> Int {
  frame = frames.get(index) else return 0
  bytes_due_within(frames[..index + 1], frame.due, margin) + bytes_sharing(frames, index + 1)
}

// Returns the bytes of a frame, and of later ones, that have gone with the first packets it owns.
pub spec fn bytes_sent(frames: [Frame], index: Int, count: Int) -> Int {
  frame = frames.get(index) else return 0
  if count < packets_of(frame) { return count * body_size - overhead(frame) }
  frame.size + bytes_sharing(frames, index + 1)
}

// Whether a burst is made of packets that its frame owns.
pub spec fn is_part_of(burst: Burst, frames: [Frame]) -> Bool {
  burst.frame < frames.size
    and burst.count > 0
    and burst.first + burst.count <= packets_of(frames[burst.frame])
}

// Whether a burst ends at least the margin before its frame is due. Any other frames in it are due
// no sooner.
pub spec fn is_on_time(burst: Burst, frames: [Frame], rate: Int, margin: Int, delay: Int) -> Bool {
  burst.frame < frames.size
    and (burst.slot + burst.count - delay) * slot_scale <= (frames[burst.frame].due - margin) * rate
}

// Whether, as a burst begins, the buffer has room for all of the bytes from its frame's start to
// the burst's end, beside the earlier frames that aren't due yet.
pub spec fn fits(burst: Burst, frames: [Frame], buffer: Int, rate: Int, delay: Int) -> Bool {
  if burst.frame >= frames.size { return false }
  arrived = bytes_sent(frames, burst.frame, burst.first + burst.count)
  bytes_waiting(frames[..burst.frame], rate, burst.slot - delay) + arrived <= buffer
}

pub spec fn is_safe(burst: Burst, all: [Track], rate: Int, margin: Int, delay: Int) -> Bool {
  if burst.track >= all.size { return false }
  track = all[burst.track]
  is_part_of(burst, track.frames)
    and is_on_time(burst, track.frames, rate, margin, delay)
    and fits(burst, track.frames, track.buffer, rate, delay)
}

// Whether the bursts come after the header, and no two have the same slot.
pub spec fn take_turns(bursts: [Burst], header_size: Int) -> Bool {
  every i, burst in bursts {
    burst.slot >= if i == 0 { header_size } else { bursts[i - 1].slot + bursts[i - 1].count }
  }
}

pub spec fn packets_in(frames: [Frame]) -> Int { frames.sum(frame => packets_of(frame)) }

pub spec fn packets_sent(bursts: [Burst], track: Int) -> Int {
  bursts.sum(burst => if burst.track == track { burst.count } else { 0 })
}

// Whether a burst begins with the packet of its track that comes after the `earlier` bursts' ones.
pub spec fn resumes_track(burst: Burst, earlier: [Burst], all: [Track]) -> Bool {
  burst.track < all.size
    and burst.frame <= all[burst.track].frames.size
    and packets_sent(earlier, burst.track)
      == packets_in(all[burst.track].frames[..burst.frame]) + burst.first
}

pub spec fn are_in_order(bursts: [Burst], all: [Track]) -> Bool {
  every i, burst in bursts { resumes_track(burst, bursts[..i], all) }
}

// Whether every packet of every track goes once, in order, in time and into a buffer that has room.
pub spec fn is_playable(bursts: [Burst], all: [Track], rate: Int, margin: Int, delay: Int) -> Bool {
  take_turns(bursts, 1 + all.size)
    and are_in_order(bursts, all)
    and (every t, track in all { packets_sent(bursts, t) == packets_in(track.frames) })
    and every burst in bursts { is_safe(burst, all, rate, margin, delay) }
}
