// Why the rules on time keep a voice from harm. None of this is compiled.

part of thread

pub proof fn lateness_is_fair(thread: Thread, now: Duration) {
  claim if thread.late_height(now) > 0 {
    thread.have_cleanups_had_limit(thread.late_height(now), now)
  } else {
    thread.is_in_cleanup_or_in_time(now)
  }
}

pub proof fn wait_costs_nothing(before: Thread, after: Thread, now: Duration, step: Step) {
  require after.has_kept_time(before, now, step), after.has_kept_watch(before, now, step)
  require after.has_told_what_runs(before, step)
  require before.clock.stopped_at is none
    or (after.stack.slots == before.stack.slots
      and step is :call_handler(_, _) | :send(_) | :decided(_)
      and step is not :decided(:superseded))

  claim after.has_lost_no_time(before, now)

  // The same cleanups are running as before the wait, so only the clock moves the deadlines.
  if before.clock.stopped_at is not none {
    prove cleanup_start_of(after.running()) == cleanup_start_of(before.running())
  }
}
