// The longer claims of `Kernel.step`, under the headings of README.md's "What's proved". `before`
// is the kernel as the step found it, and `step` is what it said. None of this is compiled.

part of faults

// ---- Unwinding ----

// An unwind goes as far as the frame that accepted, and no further. Nothing else cleans up or
// lands.
spec fn Kernel.unwinds_to_acceptor(self, before: Kernel, thread: ThreadId, step: Step) -> Bool {
  require @has_thread_of(before, thread)

  was = before.state(thread)
  was_alive = before.is_thread_alive(thread)
  if was_alive and was.is_unwinding() {
    @state(thread).has_unwound(was, step)
  } else {
    step is not :call_cleanup(_) | :land(_) | :decided(:superseded) | :cleanup_superseded
      and not (was_alive and step is :thread_ended)
  }
}

// An unwind cuts a handler or a cleanup short just when its fault was accepted outside it.
spec fn Kernel.cuts_short_when_due(self, before: Kernel, thread: ThreadId, step: Step) -> Bool {
  require @has_thread_of(before, thread)

  was = before.state(thread)
  not (before.is_thread_alive(thread) and was.is_unwinding())
    or @state(thread).has_superseded_rightly(was, step)
}

// A thread goes on from a fault only if a handler said to resume. Whatever is called for may run.
spec fn Kernel.lets_run(self, before: Kernel, thread: ThreadId, step: Step) -> Bool {
  require @has_thread_of(before, thread)

  was = before.state(thread)
  match step {
    :run => before.is_running(thread) and identical(@state(thread), was)
    :call_handler(_, _) => @may_return(thread, :handler)
    :call_cleanup(_) => @may_return(thread, :cleanup)
    :land(_) => @is_running(thread) and @state(thread).nesting < was.nesting
    :resume => @is_running(thread)
      and @state(thread).nesting == was.nesting - 1
      and before.is_thread_alive(thread)
      and was.phase() is some(:reported(:resumed))
      and was.newest() is some(number)
      and was.history.of(number).last_reply() is some(:answered(:resume))
    else => not @is_running(thread)
  }
}

// ---- Asking ----

// A search asks the next in the chain who can answer, and notes each that it passes over. A late
// watchdog starts one. No other step changes an entry.
spec fn Kernel.asks_next_in_chain(
  self,
  before: Kernel,
  thread: ThreadId,
  now: Duration,
  step: Step,
) -> Bool {
  require @has_thread_of(before, thread)

  was = before.state(thread)
  if before.late_height(thread, now) > 0 {
    @has_raised_overdue(before, thread, now, step)
  } else if before.next_move(thread, now) is some(move) {
    @state(thread).has_made(move, was, step)
  } else {
    @history(thread).has_same_entries(was.history)
      and step is not :call_handler(_, _) | :send(_) | :wait(_)
  }
}

// The frames in line are asked from the innermost out, and all before the process handler. Only
// those inside the watchdog that the fault is sent to are skipped.
spec fn Kernel.asks_frames_in_order(
  self,
  before: Kernel,
  thread: ThreadId,
  now: Duration,
  step: Step,
) -> Bool {
  require @has_thread_of(before, thread)

  was = before.state(thread)
  late = before.late_height(thread, now)
  skip_height = if late > 0 { was.destination(late) } else { was.skip_height() }
  match step {
    :call_handler(frame, _) => @state(thread).has_asked_next(was, frame, skip_height)
    :send(request) => request.role is :debugger or was.has_no_frame_in_line()
    :decided(:unhandled) => not before.is_thread_alive(thread) or was.has_no_frame_in_line()
    else => true
  }
}

// Nobody waits for a handler that is dead or late.
spec fn Kernel.is_waiting_until(self, thread: ThreadId, deadline: Duration, now: Duration) -> Bool {
  require @threads.has(thread.id)

  @state(thread).phase() is some(:waiting(wait))
    and wait.deadline == deadline
    and now < deadline
    and @is_thread_alive(wait.server)
}

// Its fault goes on to someone later in the chain, unless there's nobody left.
spec fn Kernel.goes_past_dead_or_late(self, thread: ThreadId, now: Duration, step: Step) -> Bool {
  role = @lapsed_role(thread, now) else return true
  match step {
    :call_handler(_, _) => role is :debugger
    :send(request) => Int(request.role) > Int(role)
    else => step is :decided(:unhandled)
  }
}

// ---- Ending ----

// A fault that's unhandled or too deep ends its own process. All else that a step can do to a
// process is to silence its debugger.
spec fn Kernel.ends_only_faulting_process(
  self,
  before: Kernel,
  thread: ThreadId,
  now: Duration,
  step: Step,
) -> Bool {
  require @has_thread_of(before, thread)

  every process: ProcessId {
    if process == @state(thread).process and step is :decided(:unhandled | :too_deep) {
      not @is_process_alive(process)
    } else {
      identical(@processes.get(process.id), before.process_after(thread, now, process))
    }
  }
}

// A live thread dies just when the step says that it has ended, or that its fault ends its process.
spec fn Kernel.ends_thread_only_as_told(self, thread: ThreadId, step: Step) -> Bool {
  step is not :process_ended | :decided(:process_ended)
    and @is_thread_alive(thread) == (step is not :thread_ended | :decided(:unhandled | :too_deep))
}

// A step never takes a thread's end for its process's, or the other way round.
spec fn Kernel.tells_true_end(self, before: Kernel, thread: ThreadId, step: Step) -> Bool {
  require @threads.has(thread.id) and before.threads.has(thread.id)

  was = before.state(thread)
  state = @state(thread)
  state.process == was.process
    and (state.life is :unwound) == (step is :thread_ended)
    and if before.has_lost_process(thread) {
      step is :decided(_) | :process_ended and state.life is :abandoned
    } else {
      step is not :process_ended | :decided(:process_ended)
        and @has_lost_process(thread) == (step is :decided(:unhandled | :too_deep))
        and (was.life is :alive or step is :thread_ended)
    }
}

// ---- Silent debuggers ----

// A debugger falls silent just when a step gives up waiting for it, with no sign of life since the
// request. No step ends a silence.
spec fn Kernel.silences_just_on_timeout(
  self,
  before: Kernel,
  thread: ThreadId,
  now: Duration,
) -> Bool {
  every process: ProcessId {
    if @is_process_alive(process) {
      @is_silent(process) == (before.is_silent(process) or before.silences(thread, now, process))
    }
  }
}

// One that has shown a sign of life since the request is never silenced by it.
spec fn Kernel.never_silences_after_sign_of_life(self, before: Kernel, thread: ThreadId) -> Bool {
  if not before.has_sign_of_life(thread) { return true }
  process = before.state(thread).process
  not @is_process_alive(process) or @is_silent(process) == before.is_silent(process)
}

// There has been no sign of life since a new request, and a step is none.
spec fn Kernel.is_no_sign_of_life(self, before: Kernel, thread: ThreadId, step: Step) -> Bool {
  every other: ThreadId {
    is_new = other == thread and step is :send(Request { role: :debugger, .. })
    if @is_thread_alive(other) {
      @has_sign_of_life(other) == (not is_new and before.has_sign_of_life(other))
    }
  }
}

// A silent debugger is sent no new request for that process.
spec fn Kernel.sends_nothing_to_silent(self, before: Kernel, thread: ThreadId, step: Step) -> Bool {
  require @has_thread_of(before, thread)

  process = before.state(thread).process
  step is not :send(Request { role: :debugger, .. })
    or (not before.is_silent(process) and not @is_silent(process))
}

// ---- Watchdogs ----

// A voice isn't left running at or past the deadline of a watchdog on duty.
spec fn Kernel.is_before_every_deadline(self, thread: ThreadId, now: Duration) -> Bool {
  require @threads.has(thread.id)

  every watch in @watches(thread) {
    now < @state(thread).deadline_of(watch) or not @state(thread).is_in_line(watch.height)
  }
}

// Nor is its handler offered a watchdog's overdue fault, or one beyond its allowance. That's so for
// the first frame that's asked, and the search only goes outward from there.
spec fn Kernel.skips_watched_handlers(self, before: Kernel, thread: ThreadId) -> Bool {
  require @has_thread_of(before, thread)

  was = before.state(thread)
  asked = @state(thread).last_asked()
  overdue_for = @state(thread).overdue_height()
  (overdue_for == 0 or asked <= overdue_for)
    and if was.is_before_frames() {
      every watch in was.watches() {
        asked <= watch.height or watch.faults_left > 0 or not was.is_in_line(watch.height)
      }
    } else {
      asked < was.last_asked()
    }
}

// A cleanup starts with the whole limit of every watchdog, and no deadline is moved for it.
spec fn Kernel.gives_whole_limits(self, before: Kernel, thread: ThreadId, now: Duration) -> Bool {
  require @has_thread_of(before, thread)

  @state(thread).has_whole_limits(now) and @watches(thread).is_prefix_of(before.watches(thread))
}

// The only fault that a step raises is an overdue one, and no cleanup is overdue until it has had
// the whole limit.
spec fn Kernel.raises_only_after_whole_limit(
  self,
  before: Kernel,
  thread: ThreadId,
  now: Duration,
) -> Bool {
  require @has_thread_of(before, thread)

  was = before.state(thread)
  raised = @history(thread).accounts.last() else return true
  @history(thread).accounts.size <= was.history.accounts.size
    or (raised.overdue_for > 0 and was.have_cleanups_had_limit(raised.overdue_for, now))
}

// ---- Records ----

// `record` has something to give just when the step says `:decided`.
spec fn Kernel.has_record_just_if_decided(self, thread: ThreadId, step: Step) -> Bool {
  require @threads.has(thread.id)

  (step is :decided(_)) == (@state(thread).phase() is some(:reported(_)))
}

// No fault is still open when its thread has ended, or has nothing left to dispatch.
spec fn Kernel.has_reported_all_if_done(self, thread: ThreadId, step: Step) -> Bool {
  require @threads.has(thread.id)

  is_done = @state(thread).nesting == 0 or step is :thread_ended | :process_ended
  not is_done or @history(thread).is_all_reported()
}
