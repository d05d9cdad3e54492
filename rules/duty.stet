// The rules of watchdogs. One is on duty if its frame is in line, as line.stet defines that. None
// of this is compiled.

part of thread

pub spec fn Thread.watches(self) -> [Watch] { @watchdogs.watches }

// The height of the outermost watchdog on duty whose deadline has come, or 0.
pub spec fn Thread.late_height(self, now: Duration) -> Size {
  opaque

  claim is_outermost(
    @watches(),
    result,
    watch => @is_in_line(watch.height) and now >= @deadline_of(watch),
  )

  @watches().first_where(watch => @is_in_line(watch.height) and now >= @deadline_of(watch))?.height
    else 0
}

// The height of the outermost watchdog on duty that one more fault would find spent, or 0.
pub spec fn Thread.spent_height(self) -> Size {
  opaque

  claim is_outermost(
    @watches(),
    result,
    watch => @is_in_line(watch.height) and watch.faults_left == 0,
  )

  @watches().first_where(watch => @is_in_line(watch.height) and watch.faults_left == 0)?.height
    else 0
}

// Whether `height` is that of the outermost watchdog that passes the test, or 0 if none does.
spec fn is_outermost(watches: [Watch], height: Int, passes: fn(Watch) -> Bool) -> Bool {
  (height == 0 or any watch in watches { watch.height == height and passes(watch) })
    and every watch in watches { not passes(watch) or 0 < height <= watch.height }
}

// Whether `deadline` is the earliest of the watchdogs that pass the test, or none if none does.
pub spec fn is_earliest(
  watches: [Watch],
  deadline: Duration?,
  passes: fn(Watch) -> Bool,
  deadline_of: fn(Watch) -> Duration,
) -> Bool {
  earliest = deadline else return every watch in watches { not passes(watch) }
  (any watch in watches { deadline_of(watch) == earliest and passes(watch) })
    and every watch in watches { not passes(watch) or earliest <= deadline_of(watch) }
}

// The height of the watchdog that a fault is sent to as it reaches the frames, or 0.
pub spec fn Thread.destination(self, overdue_for: Size) -> Size {
  spent = @spent_height()
  if spent == 0 or 0 < overdue_for < spent { overdue_for } else { spent }
}

// Whether the next frame to be asked would be the first for its fault.
pub spec fn Thread.is_before_frames(self) -> Bool { not @is_searching() or @last_asked() == 0 }

// The height of the watchdog that the search will skip to when it next asks a frame, or 0.
pub spec fn Thread.skip_height(self) -> Size {
  if @is_searching() and @last_asked() == 0 { @destination(@overdue_height()) } else { 0 }
}

// The height of the watchdog whose overdue fault the newest is, or 0.
pub spec fn Thread.overdue_height(self) -> Size {
  number = @newest() else return 0
  if @history.has(number) { @history.of(number).overdue_for } else { 0 }
}

// Whether the thread is as it was if `late` is 0, and else has just one more fault to dispatch.
pub spec fn Thread.has_raised_if_late(self, before: Thread, late: Int) -> Bool {
  if late == 0 { return identical(self, before) }
  @nesting == before.nesting + 1
    and @last_asked() == 0
    and @overdue_height() == late
    and @spent_height() == before.spent_height()
    and @watches() == before.watches()
    and @clock == before.clock
    and @stamp == before.stamp
    and every height in 1..=@stack.slots.size { @is_in_line(height) == before.is_in_line(height) }
}

// Whether a move has asked the watchdog that the search skips to, or else the next frame, if any.
spec fn Thread.has_asked_frame(self, before: Thread, step: Step?) -> Bool {
  number = before.newest() else return false
  skip = before.skip_height()
  height = if skip > 0 { skip } else { before.stack.next_handler }
  slot = before.stack.slots.get(height - 1) else return step is none
  before.history.has(number)
    and @last_asked() == height
    and @history == before.history.asked_frame(number, slot.frame, height, skip > 0)
}

// Whether `after` has just the watchdogs of `before` that are no higher than `height`.
pub spec fn are_kept_up_to(before: [Watch], after: [Watch], height: Int) -> Bool {
  after.size <= before.size
    and every index, watch in before { (index < after.size) == (watch.height <= height) }
}

// Whether a step has dropped, renewed and counted against just the watchdogs that it should.
pub spec fn Thread.has_kept_watch(self, before: Thread, now: Duration, step: Step?) -> Bool {
  opaque

  are_kept_up_to(before.watches(), @watches(), @stack.slots.size - Int(step is some(:land(_))))
    and every index, watch in @watches() {
      was = before.watches()[index]
      watch == match step {
        some(:call_handler(_, _)) =>
          was.counted_if(before.is_before_frames() and before.is_in_line(was.height))
        some(:resume) =>
          was.renewed_if(was.height == before.overdue_height(), now - before.clock.behind)
        else => was
      }
    }
}

spec fn Watch.counted_if(self, is_counted: Bool) -> Watch {
  if is_counted and @faults_left > 0 {
    Watch { ..self, faults_left: @faults_left - 1 }
  } else {
    self
  }
}

spec fn Watch.renewed_if(self, is_renewed: Bool, reading: Duration) -> Watch {
  if is_renewed { Watch { ..self, due_reading: reading + @limit } } else { self }
}

// Whether none of these faults has put the frame at this height out of line.
spec fn is_clear_of(faults: [Dispatch], height: Int) -> Bool {
  every fault in faults { not (fault.floor() < height <= fault.base) }
}

spec fn are_nested(faults: [Dispatch]) -> Bool {
  every level in 0..faults.size {
    every outer in 0..level { faults[outer].base <= faults[level].base }
  }
}

// Whether the sweep has the right answer for any frame up to `height`, as far as the faults that it
// has looked at go.
spec fn Sweep.is_right(self, faults: [Dispatch], height: Int) -> Bool {
  @level <= faults.size
    and every level in @level..faults.size {
      faults[level].base >= height and @floor <= faults[level].floor()
    }
    and (@floor == Size.largest()
      or any level in @level..faults.size { @floor == faults[level].floor() })
}
