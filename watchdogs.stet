// The frames that a thread has entered as watchdogs, and which of them are on duty.
//
// They're kept apart from the stack, so that other frames take no more room or time for them.

part of thread

// ---- A thread's calls ----

pub fn Thread.enter_watchdog(edit self, frame: Frame, watchdog: Watchdog, now: Duration)
    fails Refusal {
  proved require @life is :alive

  if not frame.has_handler { fail :no_handler }
  @enter(frame)
  @watchdogs.add(@stack.height(), watchdog, @clock.read(now))
}

pub fn Thread.next_deadline(self) -> Duration? {
  if @is_running() { @watchdogs.earliest_deadline(@reserved[..@nesting], @clock) } else { none }
}

// If the thread is running and a watchdog on duty is late, raises a fault for the outermost one.
pub fn Thread.raise_if_overdue(edit self, now: Duration) {
  proved require @life is :alive

  claim @has_raised_if_late(
    old self,
    if (old self).is_running() { (old self).late_height(now) } else { 0 },
  )

  if not @is_running() { return }
  height = @watchdogs.outermost_late(@reserved[..@nesting], @clock, now)
  if height == 0 { return }
  @start_dispatch(Fault { cause: :overdue, address: @stack.slots[height - 1].frame.id }, height)
}

pub fn Thread.sent_to(self) -> Frame? fails Refusal {
  if @phase() is not some(:in_handler) { fail :not_called }
  @top().watchdog_frame(@stack.slots)
}

// The frame of the watchdog that the fault was sent to.
fn Dispatch.watchdog_frame(self, slots: [Slot]) -> Frame? {
  require @sent_to_height <= slots.size

  if @sent_to_height == 0 { none } else { slots[@sent_to_height - 1].frame }
}

// ---- Time ----

// A thread's watchdogs keep time by a clock of its own, which stands still while it waits for its
// debugger. So a wait moves all their deadlines at once. A *reading* is always by this clock, and
// `now` and a *deadline* are always in the caller's time.
pub data ThreadClock { behind: Duration = 0s, stopped_at: Duration? = none }

fn ThreadClock.read(self, now: Duration) -> Duration { now - @behind }

// The caller's time at which the clock will have this reading, unless it's stopped first.
fn ThreadClock.time_of(self, reading: Duration) -> Duration { reading + @behind }

fn ThreadClock.stop(edit self, now: Duration) { @stopped_at = now }

fn ThreadClock.start(edit self, now: Duration) {
  if @stopped_at.take() is some(since) { @behind += now - since }
}

// The watchdog that's on the frame at `height`. Any fault that finds it with no `faults_left` is
// beyond its allowance.
pub data Watch { height: Size, limit: Timeout, due_reading: Duration, faults_left: Allowance }

// The reading from which the watchdog is late, if a cleanup that was called for at `cleanup_start`
// is running. That has the whole limit, but `due_reading` stays as it is for the code after it.
fn Watch.late_from(self, cleanup_start: Duration?) -> Duration {
  if cleanup_start is some(start) { max(@due_reading, start + @limit) } else { @due_reading }
}

// The reading at which the latest of the running cleanups was called for.
fn latest_cleanup_start(faults: [Dispatch]) -> Duration? {
  claim result == cleanup_start_of(faults)

  var latest: Duration? = none
  for index, fault in faults {
    invariant latest == cleanup_start_of(faults[..index])

    if fault.phase is :in_cleanup(start) { latest = max(start, latest else start) }
  }

  latest
}

// ---- A thread's watchdogs ----

// The outermost is first. A method that takes `faults` is given those that are being dispatched.
pub type Watchdogs { pub readonly watches: List<Watch> = [] }
  claim every watch in @watches { watch.height > 0 }
  claim every index, watch in @watches {
    every outer in 0..index { @watches[outer].height < watch.height }
  }

pub fn Watchdogs.is_empty(self) -> Bool { @watches.is_empty() }

fn Watchdogs.add(edit self, height: Size, watchdog: Watchdog, reading: Duration) {
  proved require height > 0 and every watch in @watches { watch.height < height }

  Watchdog { limit, allowance } = watchdog
  @watches.push(Watch { height, limit, due_reading: reading + limit, faults_left: allowance })
}

fn Watchdogs.drop_above(edit self, height: Size) {
  claim @watches.is_prefix_of(old @watches) and are_kept_up_to(old @watches, @watches, height)

  while @watches.last() is some(watch) and watch.height > height {
    @watches.truncate(@watches.size - 1)
  }
}

// Gives the watchdog at this height its whole limit again, if there is one.
fn Watchdogs.renew(edit self, height: Size, reading: Duration) {
  claim @watches.size == old @watches.size
  claim every index, was in old @watches {
    @watches[index] == was.renewed_if(was.height == height, reading)
  }

  if @is_empty() { return }
  index = @watches.partition_point(watch => watch.height < height)
  if index < @watches.size and @watches[index].height == height {
    @watches[index].due_reading = reading + @watches[index].limit
  }
}

fn Watchdogs.earliest_deadline(self, faults: [Dispatch], clock: ThreadClock) -> Duration? {
  proved require are_nested(faults)

  claim is_earliest(
    @watches,
    result,
    watch => is_clear_of(faults, watch.height),
    watch => watch.deadline(cleanup_start_of(faults), clock),
  )

  if @is_empty() { return none }
  cleanup_start = latest_cleanup_start(faults)
  var sweep = Sweep.new(faults), earliest: Duration? = none
  for watch in reverse @watches {
    if sweep.is_on_duty(faults, watch.height) {
      deadline = clock.time_of(watch.late_from(cleanup_start))
      earliest = min(deadline, earliest else deadline)
    }
  }

  earliest
}

// Returns the height of the outermost watchdog on duty whose deadline has come, or 0.
fn Watchdogs.outermost_late(self, faults: [Dispatch], clock: ThreadClock, now: Duration) -> Size {
  proved require are_nested(faults)

  claim is_outermost(
    @watches,
    result,
    watch => is_clear_of(faults, watch.height)
      and now >= watch.deadline(cleanup_start_of(faults), clock),
  )

  cleanup_start = latest_cleanup_start(faults)
  var sweep = Sweep.new(faults), late: Size = 0
  for watch in reverse @watches {
    is_late = now >= clock.time_of(watch.late_from(cleanup_start))
    if sweep.is_on_duty(faults, watch.height) and is_late { late = watch.height }
  }

  late
}

// Counts a fault that has just reached the frames, and returns the height of the watchdog that it's
// sent to, or 0. That's the outermost that's spent, or whose overdue fault it is.
fn Watchdogs.intercept(edit self, faults: [Dispatch], overdue_for: Size) -> Size {
  proved require are_nested(faults)

  outer_of(@count_fault(faults), overdue_for)
}

// The outer of two frames is the one with the lower height, but 0 stands for no frame.
fn outer_of(one: Size, other: Size) -> Size {
  if one == 0 { other } else if other == 0 { one } else { min(one, other) }
}

// Counts a fault against each watchdog on duty, and returns the height of the outermost of them
// that's now spent, or 0.
fn Watchdogs.count_fault(edit self, faults: [Dispatch]) -> Size {
  spec before = old @watches

  proved require are_nested(faults)

  claim is_outermost(
    before,
    result,
    watch => is_clear_of(faults, watch.height) and watch.faults_left == 0,
  )
  claim @watches.size == before.size
  claim every index, was in before {
    @watches[index] == was.counted_if(is_clear_of(faults, was.height))
  }

  var sweep = Sweep.new(faults), spent: Size = 0
  for index in reverse 0..@watches.size {
    Watch { height, faults_left, .. } = @watches[index]
    if not sweep.is_on_duty(faults, height) { continue }
    if faults_left == 0 { spent = height } else { @watches[index].faults_left = faults_left - 1 }
  }

  spent
}

// ---- Duty ----

// Tells which watchdogs are on duty, if it's asked from the innermost out. It looks at each fault
// just once, and never at the frames. Those from `level` up have put every frame that's still to
// come out of line, as far down as `floor`.
type Sweep { level: Size, floor: Size }

fn Sweep.new(faults: [Dispatch]) -> Sweep { Sweep { level: faults.size, floor: Size.largest() } }

fn Sweep.is_on_duty(edit self, faults: [Dispatch], height: Size) -> Bool {
  require @level <= faults.size
  proved require are_nested(faults) and @is_right(faults, height)

  claim result == is_clear_of(faults, height) and @is_right(faults, height)

  while @level > 0 and faults[@level - 1].base >= height {
    @level -= 1
    @floor = min(@floor, faults[@level].height_in_line())
  }

  height <= @floor
}

// Of the frames that were there before this fault, the ones above this height can't be asked now.
fn Dispatch.height_in_line(self) -> Size {
  match @phase {
    :unwinding | :in_cleanup(_) => @keep
    else => if @last == 0 { @base } else { @last - 1 }
  }
}
