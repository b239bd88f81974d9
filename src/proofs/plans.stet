// Why one pass over all of the frames, in the order that they're due, finds the least delay.

part of plans

spec fn is_merge_of(merged: [Frame], all: [Track]) -> Bool {
  is_permutation(merged, all.flat_map(track => track.frames)) and every j in 0..merged.size {
    every i in 0..j { merged[i].due <= merged[j].due }
  }
}

// Returns the delay that it takes to send a frame after all of those before it.
spec fn delay_up_to(merged: [Frame], at: Int, track_count: Int, rate: Rate, margin: Margin) -> Int {
  require 0 <= at < merged.size

  1
    + track_count
    + rules.packets_in(merged[..at + 1])
    - attempts.deadline(merged[at].due, rate, margin)
}

proof fn one_list_will_do(all: [Track], merged: [Frame], rate: Rate, margin: Margin, delay: Int) {
  require is_merge_of(merged, all)
  claim attempts.leaves_time(all, rate, margin, delay)
    == every i in 0..merged.size { delay_up_to(merged, i, all.size, rate, margin) <= delay }

  joined = all.flat_map(track => track.frames)
  if attempts.leaves_time(all, rate, margin, delay) {
    prove every frame in joined { attempts.delay_for(all, rate, margin, frame.due) <= delay }
    prove every i in 0..merged.size { delay_up_to(merged, i, all.size, rate, margin) <= delay } by {
      all_but_ties(all, merged, rate, margin, i)
    }
  } else if every i in 0..merged.size { delay_up_to(merged, i, all.size, rate, margin) <= delay } {
    prove every i in 0..merged.size {
      attempts.delay_for(all, rate, margin, merged[i].due) <= delay
    } by {
      last_tie_decides(all, merged, rate, margin, i, delay)
    }
  }
}

// Counting up to a frame only leaves out the later ones that are due at the same time.
proof fn all_but_ties(all: [Track], merged: [Frame], rate: Rate, margin: Margin, at: Int) {
  require is_merge_of(merged, all), 0 <= at < merged.size

  spec due = merged[at].due
  claim delay_up_to(merged, at, all.size, rate, margin)
    <= attempts.delay_for(all, rate, margin, due)
  claim if at + 1 == merged.size or merged[at + 1].due > due {
    delay_up_to(merged, at, all.size, rate, margin) == attempts.delay_for(all, rate, margin, due)
  }

  joining_keeps_the_total(all, due)
  prove attempts.packets_due_by(merged[..at + 1], due) == rules.packets_in(merged[..at + 1])
}

proof fn last_tie_decides(
  all: [Track],
  merged: [Frame],
  rate: Rate,
  margin: Margin,
  at: Int,
  delay: Int,
) {
  require is_merge_of(merged, all), 0 <= at < merged.size
  require every i in 0..merged.size { delay_up_to(merged, i, all.size, rate, margin) <= delay }
  decreases merged.size - at
  claim attempts.delay_for(all, rate, margin, merged[at].due) <= delay

  all_but_ties(all, merged, rate, margin, at)
  if at + 1 < merged.size { last_tie_decides(all, merged, rate, margin, at + 1, delay) }
}

proof fn joining_keeps_the_total(all: [Track], due: Int) {
  claim attempts.packets_due_by(all.flat_map(track => track.frames), due)
    == all.sum(track => attempts.packets_due_by(track.frames, due))

  if not all.is_empty() { joining_keeps_the_total(all[..all.size - 1], due) }
}
