// Which frames an unwind removes, and where it stops. None of this is compiled.

part of thread

pub spec fn Thread.is_unwinding(self) -> Bool {
  @phase() is some(:reported(:accepted | :superseded) | :unwinding)
}

// Whether an unwind has just dropped frames, and left the chain at the frame that accepted.
spec fn Thread.has_dropped_frames(self) -> Bool {
  @phase() is some(:unwinding) and @stack.next_handler == @top().keep and @clock.stopped_at is none
}

// The number of the fault that an unwind is for. One that has just been superseded lies above the
// fault that superseded it, so then it's that one that counts.
pub spec fn Thread.leading_fault(self) -> Int {
  level = if @phase() is some(:reported(:superseded)) { @nesting - 2 } else { @nesting - 1 }
  if level < 0 { 0 } else { @reserved[level].number }
}

pub spec fn Thread.has_accepted_fault(self) -> Bool {
  @history.has(@leading_fault())
    and @history.of(@leading_fault()).last_reply() is some(:answered(:accept))
}

// Whether a move of an unwind has gone on toward the frame that accepted, and no further. It ends
// in that frame, or with the thread if an outside handler accepted.
pub spec fn Thread.has_unwound(self, before: Thread, step: Step?) -> Bool {
  if not before.has_accepted_fault() { return false }
  account = before.history.of(before.leading_fault())
  height = account.last_height()
  account.is_last_on(@stack.slots) and match step {
    some(:land(landing)) => @stack.slots.size == height
      and landing.height == height
      and account.entries.last()?.party == some(Party.frame(landing.frame))
      and landing.nesting == @nesting
    some(:thread_ended) => height == 0 and @stack.slots.is_empty()
    some(:call_cleanup(_) | :decided(:superseded) | :cleanup_superseded) | none =>
      @leading_fault() == before.leading_fault()
    else => false
  }
}

// A step only takes frames off the top. If it calls for a cleanup, that's the last frame that it
// took, and none of the others had one.
pub spec fn is_orderly(before: [Slot], after: [Slot], step: Step?) -> Bool {
  after.is_prefix_of(before)
    and if step is some(:call_cleanup(frame)) {
      after.size < before.size
        and frame == before[after.size].frame
        and frame.has_cleanup
        and every index in after.size + 1..before.size { not before[index].frame.has_cleanup }
    } else {
      every index in after.size..before.size { not before[index].frame.has_cleanup }
    }
}
