// A step is a row of moves, and only the last has anything to say to the caller. Each definition
// here says what may lie between two states, whether that's one move or several, and the lemmas
// join a move to those before it. The claims on `step` follow from them. None of this is compiled.

part of faults

spec fn Kernel.has_moved(
  self,
  before: Kernel,
  thread: ThreadId,
  now: Duration,
  step: Step?,
) -> Bool {
  @has_thread_of(before, thread)
    and @spares_others(before, thread, now, step)
    and @ends_rightly(before, thread, step)
    and @state(thread).reports_rightly(before.state(thread), step)
    and @unwinds_rightly(before, thread, step)
    and @searches_rightly(before, thread, now, step)
    and @keeps_line(before, thread, step)
    and @passes_onward(before, thread, now, step)
    and @runs_rightly(before, thread, step)
    and @tells_rightly(before, thread, step)
    and @state(thread).has_kept_watch(before.state(thread), now, step)
    and @times_rightly(before, thread, now, step)
    and @stamps_rightly(before, thread, step)
    and (step is not none or @state(thread).moves_left() < before.state(thread).moves_left())
}

proof fn moves_join(a: Kernel, b: Kernel, c: Kernel, thread: ThreadId, now: Duration, step: Step?) {
  require identical(b, a) or b.has_moved(a, thread, now, none)
  require c.has_moved(b, thread, now, step)

  claim c.has_moved(a, thread, now, step)

  if not identical(b, a) {
    sparing_joins(a, b, c, thread, now, step)
    reporting_joins(a.state(thread), b.state(thread), c.state(thread), step)
    unwinding_joins(a, b, c, thread, step)
    searching_joins(a, b, c, thread, now, step)
    lines_join(a, b, c, thread, step)
    telling_joins(a, b, c, thread, step)
    timing_joins(a, b, c, thread, now, step)
  }
}

// What each lemma needs to know of the quiet moves from `a` to `b`, and the move from there to `c`.
spec fn are_in_a_row(a: Kernel, b: Kernel, c: Kernel, thread: ThreadId) -> Bool {
  b.has_thread_of(a, thread)
    and c.has_thread_of(b, thread)
    and b.is_thread_alive(thread) == a.is_thread_alive(thread)
}

// Short of ending it, all that moves do to a process is to silence its debugger. Only the first can
// do that, since no quiet move leaves its thread waiting.
spec fn Kernel.spares_others(
  self,
  before: Kernel,
  thread: ThreadId,
  now: Duration,
  step: Step?,
) -> Bool {
  opaque

  require @has_thread_of(before, thread)

  @system_handler == before.system_handler
    and @keeps_other_threads(before, thread)
    and every process: ProcessId {
      if process == @state(thread).process and step is some(:decided(:unhandled | :too_deep)) {
        not @is_process_alive(process)
      } else {
        identical(@processes.get(process.id), before.process_after(thread, now, process))
      }
    }
    and match step {
      none => not (@is_thread_alive(thread) and @state(thread).phase() is some(:waiting(_)))
      some(:send(request)) =>
        request.role is not :debugger or not @is_silent(@state(thread).process)
      else => true
    }
}

proof fn sparing_joins(
  a: Kernel,
  b: Kernel,
  c: Kernel,
  thread: ThreadId,
  now: Duration,
  step: Step?,
) {
  require are_in_a_row(a, b, c, thread)
  require b.spares_others(a, thread, now, none), c.spares_others(b, thread, now, step)

  claim c.spares_others(a, thread, now, step)
}

spec fn Kernel.ends_rightly(self, before: Kernel, thread: ThreadId, step: Step?) -> Bool {
  opaque

  require @has_thread_of(before, thread)

  was_alive = before.is_thread_alive(thread)
  is_true_end = if step is some(last) {
    @tells_true_end(before, thread, last)
  } else {
    @has_lost_process(thread) == before.has_lost_process(thread)
      and (was_alive or before.has_lost_process(thread))
  }

  is_true_end and match step {
    some(:thread_ended) => not @is_thread_alive(thread) and @state(thread).life is :unwound
    some(:decided(:unhandled | :too_deep)) => not @is_thread_alive(thread)
    some(:process_ended) =>
      not was_alive and not @is_thread_alive(thread) and @state(thread).nesting == 0
    some(:decided(:process_ended)) => not was_alive and not @is_thread_alive(thread)
    else => @is_thread_alive(thread) == was_alive
  }
}

proof fn reporting_joins(a: Thread, b: Thread, c: Thread, step: Step?) {
  require b.reports_rightly(a, none), c.reports_rightly(b, step)

  claim c.reports_rightly(a, step)
}

spec fn Kernel.unwinds_rightly(self, before: Kernel, thread: ThreadId, step: Step?) -> Bool {
  opaque

  require @has_thread_of(before, thread)

  was = before.state(thread)
  state = @state(thread)
  was_alive = before.is_thread_alive(thread)
  if was_alive and was.is_unwinding() {
    is_orderly(was.stack.slots, state.stack.slots, step)
      and state.has_unwound(was, step)
      and (step is not none or (state.is_unwinding() and state.history == was.history))
  } else {
    state.stack.slots == was.stack.slots
      and step
        is not some(:call_cleanup(_) | :land(_) | :decided(:superseded) | :cleanup_superseded)
      and not (was_alive and step is some(:thread_ended))
      and not (step is none and was_alive and state.is_unwinding())
  }
}

proof fn unwinding_joins(a: Kernel, b: Kernel, c: Kernel, thread: ThreadId, step: Step?) {
  require are_in_a_row(a, b, c, thread)
  require b.unwinds_rightly(a, thread, none), c.unwinds_rightly(b, thread, step)

  claim c.unwinds_rightly(a, thread, step)
}

spec fn Kernel.has_same_chain(self, before: Kernel, thread: ThreadId) -> Bool {
  @is_thread_alive(thread)
    and before.is_thread_alive(thread)
    and @state(thread).newest() is some(number)
    and before.state(thread).newest() == some(number)
    and @chain(thread, number, @state(thread).skip_height())
      == before.chain(thread, number, before.state(thread).skip_height())
}

spec fn Kernel.searches_rightly(
  self,
  before: Kernel,
  thread: ThreadId,
  now: Duration,
  step: Step?,
) -> Bool {
  opaque

  require @has_thread_of(before, thread)

  was = before.state(thread)
  move = before.next_move(thread, now)
    else return @history(thread).has_same_entries(was.history)
      and step is not some(:call_handler(_, _) | :send(_) | :wait(_))
      and (step is not none or @next_move(thread, now) is none)

  if step is some(last) {
    @state(thread).has_made(move, was, last)
  } else {
    @next_move(thread, now) == some(move) and @state(thread).has_changed_only_newest(was)
  }
}

proof fn searching_joins(
  a: Kernel,
  b: Kernel,
  c: Kernel,
  thread: ThreadId,
  now: Duration,
  step: Step?,
) {
  require are_in_a_row(a, b, c, thread)
  require b.searches_rightly(a, thread, now, none), c.searches_rightly(b, thread, now, step)

  claim c.searches_rightly(a, thread, now, step)
}

spec fn Kernel.keeps_line(self, before: Kernel, thread: ThreadId, step: Step?) -> Bool {
  opaque

  require @has_thread_of(before, thread)

  was = before.state(thread)
  state = @state(thread)
  was_alive = before.is_thread_alive(thread)
  was_searching = was_alive and was.is_searching()
  match step {
    none => if was_searching {
      state.has_same_line(was)
    } else {
      not was_alive or (was.is_unwinding() and state.is_unwinding())
    }
    some(:call_handler(frame, _)) =>
      was_searching and state.has_asked_next(was, frame, was.skip_height())
    some(:send(request)) => was_searching
      and state.awaited(thread) == some(request)
      and (request.role is :debugger or was.has_no_frame_in_line())
    some(:decided(:unhandled)) => not was_alive
      or ((was_searching or was.phase() is some(:decided(:unhandled)))
        and was.has_no_frame_in_line())
    else => true
  }
}

proof fn same_line_same_skip(a: Thread, b: Thread) {
  claim if a.is_searching() and b.is_searching() and b.has_same_line(a) {
    b.skip_height() == a.skip_height()
  }
}

proof fn lines_join(a: Kernel, b: Kernel, c: Kernel, thread: ThreadId, step: Step?) {
  require are_in_a_row(a, b, c, thread)
  require b.keeps_line(a, thread, none), c.keeps_line(b, thread, step)

  claim c.keeps_line(a, thread, step)

  same_line_same_skip(a.state(thread), b.state(thread))
}

spec fn Kernel.passes_onward(
  self,
  before: Kernel,
  thread: ThreadId,
  now: Duration,
  step: Step?,
) -> Bool {
  opaque

  require @has_thread_of(before, thread)

  if step is some(:wait(deadline)) and not @is_waiting_until(thread, deadline, now) { return false }
  every role: Role {
    is_over = before.lapsed_role(thread, now) == some(role)
      or (before.is_thread_alive(thread) and before.state(thread).is_past(role))
    not is_over or match step {
      none => @is_thread_alive(thread) and @state(thread).is_past(role)
      some(:call_handler(_, _)) => role is :debugger
      some(:send(request)) => Int(request.role) > Int(role)
      else => step is some(:decided(:unhandled))
    }
  }
}

spec fn Kernel.runs_rightly(self, before: Kernel, thread: ThreadId, step: Step?) -> Bool {
  opaque

  require @has_thread_of(before, thread)

  if step is some(last) { return @lets_run(before, thread, last) }
  state = @state(thread)
  not @is_running(thread)
    and state.nesting <= before.state(thread).nesting
    and not (@is_thread_alive(thread) and state.phase() is some(:reported(_)))
}

spec fn Kernel.tells_rightly(self, before: Kernel, thread: ThreadId, step: Step?) -> Bool {
  opaque

  require @has_thread_of(before, thread)

  if not before.is_thread_alive(thread) { return true }
  was = before.state(thread)
  @state(thread).has_told_what_runs(was, step)
    and (not was.is_unwinding() or @state(thread).has_superseded_rightly(was, step))
}

proof fn telling_joins(a: Kernel, b: Kernel, c: Kernel, thread: ThreadId, step: Step?) {
  require are_in_a_row(a, b, c, thread)
  require b.tells_rightly(a, thread, none), c.tells_rightly(b, thread, step)
  require b.unwinds_rightly(a, thread, none), c.unwinds_rightly(b, thread, step)

  claim c.tells_rightly(a, thread, step)
}

spec fn Kernel.times_rightly(
  self,
  before: Kernel,
  thread: ThreadId,
  now: Duration,
  step: Step?,
) -> Bool {
  opaque

  require @has_thread_of(before, thread)

  not before.is_thread_alive(thread)
    or @state(thread).has_kept_time(before.state(thread), now, step)
}

proof fn timing_joins(
  a: Kernel,
  b: Kernel,
  c: Kernel,
  thread: ThreadId,
  now: Duration,
  step: Step?,
) {
  require are_in_a_row(a, b, c, thread)
  require b.times_rightly(a, thread, now, none), c.times_rightly(b, thread, now, step)
  require c.passes_onward(b, thread, now, step), c.runs_rightly(b, thread, step)

  claim c.times_rightly(a, thread, now, step)
}

// Only a request to a debugger is stamped, and its stamp is a new one.
spec fn Kernel.stamps_rightly(self, before: Kernel, thread: ThreadId, step: Step?) -> Bool {
  require @has_thread_of(before, thread)

  if step is some(:send(Request { role: :debugger, .. })) {
    @latest_stamp.place > before.latest_stamp.place and @state(thread).stamp == @latest_stamp
  } else {
    @latest_stamp == before.latest_stamp and @state(thread).stamp == before.state(thread).stamp
  }
}
