// The checker's model of one buffer in the player. It shares no logic with the scheduler's, and
// compares exact times where that one counts slots.

must only panic explicitly

// A time on the player's clock, in microseconds multiplied by the rate. Both due times and the
// edges of slots are whole numbers of these.
pub type Ticks = i128 where -(1 << 100) <= it <= 1 << 100

pub data Stored { size: u32, due: Ticks }

pub type Buffer {
  pub readonly capacity: u32,
  pub readonly level: u32 = 0,
  complete: Deque<Stored> = Deque(),  // oldest first
  pub readonly arriving: u32 = 0,     // the bytes so far of a frame that isn't complete
}
  claim @level <= @capacity
  claim @level == @complete.items().sum(frame => Int(frame.size)) + @arriving
  claim every later, frame in @complete.items() {
    every earlier in 0..later { @complete.items()[earlier].due <= frame.due }
  }
  // Memory is only spent on frames that take up room, so no stream makes it grow beyond that.
  claim every frame in @complete.items() { frame.size > 0 }
  claim @complete.size <= @level

pub type Violation = late | overflow(excess: Int)

pub fn Buffer.new(capacity: u32) -> Buffer { Buffer { capacity } }

pub spec fn Buffer.has_none_due_after(self, time: Int) -> Bool {
  every frame in @complete.items() { frame.due <= time }
}

pub spec fn Buffer.not_due_by(self, time: Int) -> Int {
  @complete.items().sum(frame => if frame.due > time { Int(frame.size) } else { 0 }) + @arriving
}

// Takes in some bytes of the frame that's due at `due`, which are sent from `start` to `end`.
pub fn Buffer.receive(edit self, size: u8, due: Ticks, start: Ticks, end: Ticks) fails Violation {
  claim (fails :late) == (end > due)

  // The bytes are accepted exactly if they fit beside all of those that aren't due yet.
  claim if fails :overflow(excess) {
    excess > 0 and excess == (old self).not_due_by(start) + size - @capacity
  }

  claim if succeeds { (old self).not_due_by(start) + size <= @capacity }

  // Nothing is forgotten before it's due, and bytes that are refused aren't kept.
  claim @arriving == old @arriving + if succeeds { size } else { 0 }
  claim every time: Ticks {
    if time >= start {
      @not_due_by(time) - @arriving == (old self).not_due_by(time) - old @arriving
    }
  }

  claim every time: Ticks {
    if (old self).has_none_due_after(time) { @has_none_due_after(time) }
  }

  if end > due { fail :late }
  while @complete.first() is some(oldest) and oldest.due <= start {
    invariant every time: Ticks {
      if time >= start { @not_due_by(time) == (old self).not_due_by(time) }
    }

    @level -= oldest.size
    @complete.pop_front()
  }

  level = Int(@level) + size
  if level > @capacity { fail :overflow(level - @capacity) }
  @level = u32(level)
  @arriving += size
}

// Makes a frame of the bytes that have arrived since the last one. An empty one has no room to give
// back, so it isn't kept.
pub fn Buffer.complete_frame(edit self, due: Ticks) {
  proved require @has_none_due_after(due)
  claim @complete.items()
    == old @complete.items()
      + if old @arriving > 0 { [Stored { size: old @arriving, due }] } else { [] }
  claim @arriving == 0 and @has_none_due_after(due)
  claim every time: Ticks {
    @not_due_by(time) == (old self).not_due_by(time) - if due > time { 0 } else { old @arriving }
  }

  if @arriving > 0 { @complete.push_back(Stored { size: @arriving, due }) }
  @arriving = 0
}
