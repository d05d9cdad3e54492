// When a watchdog is late, given its thread's waits and cleanups. None of this is compiled.

part of thread

// When a watchdog is late, in the caller's time. Each running cleanup has had its whole limit by
// then.
pub spec fn Thread.deadline_of(self, watch: Watch) -> Duration {
  watch.deadline(cleanup_start_of(@running()), @clock)
}

spec fn Watch.deadline(self, cleanup_start: Duration?, clock: ThreadClock) -> Duration {
  start = cleanup_start else return @due_reading + clock.behind
  max(@due_reading + clock.behind, (start + @limit) + clock.behind)
}

// The reading at which the last was called of the cleanups that are running for these faults.
spec fn cleanup_start_of(faults: [Dispatch]) -> Duration? {
  claim is_latest_start(faults, result)

  last = try faults.last()
  earlier = cleanup_start_of(faults[..faults.size - 1])
  :in_cleanup(start) = last.phase else return earlier
  if earlier is some(other) and other > start { other } else { start }
}

spec fn is_latest_start(faults: [Dispatch], latest: Duration?) -> Bool {
  reading = latest else return every fault in faults { fault.phase is not :in_cleanup(_) }
  (any fault in faults { fault.phase == Phase.in_cleanup(reading) }) and every fault in faults {
    if fault.phase is :in_cleanup(start) { start <= reading }
  }
}

// Whether a step has stopped or started a live thread's clock just when it should, and has timed a
// cleanup that it calls for from now.
pub spec fn Thread.has_kept_time(self, before: Thread, now: Duration, step: Step?) -> Bool {
  opaque

  was = before.clock
  started = if was.stopped_at is some(since) {
    ThreadClock { behind: was.behind + (now - since) }
  } else {
    was
  }

  match step {
    none => @clock == was or (@clock == started and @is_past(:debugger))
    some(:wait(_)) => @clock == was
    some(:send(Request { role: :debugger, .. })) => was.stopped_at is none
      and @clock == ThreadClock { ..was, stopped_at: now }
    some(:call_cleanup(_)) =>
      @clock == started and @phase() == some(Phase.in_cleanup(now - was.behind))
    else => @clock == started
  }
}

// If a step has ended a wait for the debugger, whether each deadline is later by the wait's length.
// A watchdog is then late only if it was when the wait began.
pub spec fn Thread.has_lost_no_time(self, before: Thread, now: Duration) -> Bool {
  opaque

  since = before.clock.stopped_at else return true
  if not (-ages <= since <= now <= ages and 0s <= before.clock.behind <= ages) { return true }
  @watches().size == before.watches().size and every index, was in before.watches() {
    deadline = @deadline_of(@watches()[index])
    deadline == before.deadline_of(was) + (now - since)
      and (now >= deadline) == (since >= before.deadline_of(was))
  }
}

pub spec fn Thread.has_whole_limits(self, now: Duration) -> Bool {
  opaque

  not (-ages <= now <= ages and 0s <= @clock.behind <= ages)
    or every watch in @watches() { @deadline_of(watch) >= now + watch.limit }
}

// Sums of times up to this aren't clamped to Duration's range.
const ages = 9_000 * 365 * 24h

// Whether each running cleanup has had the limit of the watchdog at this height, waits apart.
pub spec fn Thread.have_cleanups_had_limit(self, height: Int, now: Duration) -> Bool {
  opaque

  every watch in @watches() {
    every fault in @running() {
      if watch.height == height and fault.phase is :in_cleanup(start) {
        now >= (start + watch.limit) + @clock.behind
      }
    }
  }
}

// Whether a cleanup is running, or else each watchdog on duty is short of its own deadline.
pub spec fn Thread.is_in_cleanup_or_in_time(self, now: Duration) -> Bool {
  opaque

  (any fault in @running() { fault.phase is :in_cleanup(_) }) or every watch in @watches() {
    now < watch.due_reading + @clock.behind or not @is_in_line(watch.height)
  }
}
