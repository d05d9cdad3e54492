// Which frames are in line for a fault, said without the chain's links. None of this is compiled.

part of thread

// The frames above this height, up to the base, are out of line while this fault is dispatched.
// Their handlers have had their turn, or they're waiting to be unwound.
spec fn Dispatch.floor(self) -> Int {
  if @is_being_unwound() { @keep } else if @last > 0 { @last - 1 } else { @base }
}

// Whether the frame at `height` is in line, as seen from a frame at `from`. It is if it has a
// handler, unless one of the first `count` faults has put it out of line. A frame that was there
// before a fault sees nothing of that fault.
spec fn is_visible(slots: [Slot], faults: [Dispatch], count: Int, from: Int, height: Int) -> Bool {
  0 < height <= slots.size
    and slots[height - 1].frame.has_handler
    and 0 <= count <= faults.size
    and every level in 0..count {
      not (faults[level].floor() < height <= faults[level].base < from)
    }
}

// Whether `link` is the height of the innermost frame that's in line below `from`, or else 0.
spec fn is_link(slots: [Slot], faults: [Dispatch], count: Int, from: Int, link: Int) -> Bool {
  link < from
    and (link == 0 or is_visible(slots, faults, count, from, link))
    and every height in link + 1..from { not is_visible(slots, faults, count, from, height) }
}

spec fn are_frames_linked(slots: [Slot], faults: [Dispatch], count: Int) -> Bool {
  opaque

  every index, slot in slots { is_link(slots, faults, count, index + 1, slot.outer) }
}

// An unwind sets the next handler afresh, so between its moves that may be anything.
spec fn is_next_linked(stack: Stack, faults: [Dispatch], count: Int) -> Bool {
  require 0 <= count <= faults.size

  (count > 0 and faults[count - 1].phase is :unwinding | :reported(:superseded))
    or (is_link(stack.slots, faults, count, stack.slots.size + 1, stack.next_handler)
      and (count == 0 or not faults[count - 1].is_past_frames() or stack.next_handler == 0))
}

// A fault's search starts at the innermost frame that was in line, and stops at one that was.
spec fn is_fault_linked(slots: [Slot], faults: [Dispatch], level: Int) -> Bool {
  opaque

  require 0 <= level < faults.size

  fault = faults[level]
  if fault.phase is :reported(:superseded) { return true }
  stop = if fault.is_being_unwound() { fault.keep } else { fault.last }
  (stop == 0 or is_visible(slots, faults, level, fault.base + 1, stop))
    and (fault.is_being_unwound() or is_link(slots, faults, level, fault.base + 1, fault.first))
}

// Whether the frame at this height has a handler that may still be asked about the newest fault.
pub spec fn Thread.is_in_line(self, height: Int) -> Bool {
  is_visible(@stack.slots, @reserved, @nesting, @stack.slots.size + 1, height)
}

pub spec fn Thread.has_no_frame_in_line(self) -> Bool {
  every height in 1..=@stack.slots.size { not @is_in_line(height) }
}

// The height of the frame that was last asked about the newest fault, or 0.
pub spec fn Thread.last_asked(self) -> Int {
  if @nesting == 0 { 0 } else { @top().last }
}

// Whether the frame that has just been asked is this one, and was in line. It has to be the
// watchdog at `skip_height`, or if that's 0, the innermost in line.
pub spec fn Thread.has_asked_next(self, before: Thread, frame: Frame, skip_height: Int) -> Bool {
  before.is_in_line(@last_asked())
    and frame == before.stack.slots[@last_asked() - 1].frame
    and if skip_height > 0 {
      @last_asked() == skip_height
    } else {
      every height in @last_asked() + 1..=before.stack.slots.size { not before.is_in_line(height) }
    }
}

// Whether the newest fault is looking for a taker, with no handler of the thread's running for it.
pub spec fn Thread.is_searching(self) -> Bool {
  @phase() is some(:offering(_) | :waiting(_) | :searching)
}

// Whether the search has gone by this role, and has no taker yet.
pub spec fn Thread.is_past(self, role: Role) -> Bool {
  match @phase() {
    some(:searching) => role is :debugger
    some(:offering(next)) => Int(next) > Int(role)
    else => @phase() is some(:decided(:unhandled))
  }
}

pub spec fn Thread.next(self) -> Next? {
  match try @phase() {
    :offering(role) => :ask(place_of(role))
    :searching => :ask(:frames)
    :decided(outcome) => :report(outcome)
    else => none
  }
}

// How many frames the running code has entered and not left.
pub spec fn Thread.own_frames(self) -> Int {
  @stack.slots.size - if @nesting == 0 { 0 } else { @top().base }
}

// Whether a search has gone on without asking any frame or finding a taker.
pub spec fn Thread.has_same_line(self, before: Thread) -> Bool {
  (@is_searching() or @phase() is some(:decided(:unhandled)))
    and identical(@stack, before.stack)
    and @watches() == before.watches()
    and @nesting == before.nesting
    and every level in 0..@nesting - 1 { @reserved[level] == before.reserved[level] }
    and @top() == Dispatch { ..before.top(), phase: @top().phase, turns: @top().turns }
}

spec fn Dispatch.is_being_unwound(self) -> Bool { @phase is :unwinding | :in_cleanup(_) }

// Whether the search has gone on from the frames to the handlers after them.
spec fn Dispatch.is_past_frames(self) -> Bool {
  @phase is :offering(:process_handler | :system_handler)
    | :waiting(Wait { role: :process_handler | :system_handler, .. })
    | :decided(:unhandled)
}
