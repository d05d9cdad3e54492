// The work behind `step`: a look at the deadlines, and then a loop of small moves.

part of faults

// If a live thread is running and a watchdog on duty is late, raises a fault for the outermost one.
inline fn Kernel.raise_if_overdue(edit self, thread: ThreadId, now: Duration) {
  spec before = old self
  spec was = before.state(thread)
  spec late = before.late_height(thread, now)

  require @threads.has(thread.id)

  claim @history(thread) == before.history_at(thread, now)
  claim @state(thread).has_raised_if_late(was, late)
  claim if late == 0 { @next_move(thread, now) == before.next_move(thread, now) }
  claim if late > 0 and was.nesting < @max_nesting {
    @state(thread).skip_height() == was.destination(late)
  }

  claim if late > 0 { @next_move(thread, now) == before.overdue_move(thread, now) }

  if not @threads.at(thread.id).watchdogs.is_empty() and @is_thread_alive(thread) {
    @threads.at(thread.id).raise_if_overdue(now)
  }
}

// Makes moves until the caller has a part in one. It doesn't look at watchdogs' deadlines.
fn Kernel.dispatch(edit self, thread: ThreadId, process: ProcessId, now: Duration) -> Step {
  require @threads.has(thread.id)
  proved require process == @state(thread).process

  claim @has_moved(old self, thread, now, result)

  loop {
    decreases @threads.at(thread.id).moves_left()

    // The moves so far keep every rule of a step, with nothing to tell the caller yet.
    invariant identical(self, old self) or @has_moved(old self, thread, now, none)

    spec middle = self
    move = @advance(thread, process, now)
    proof moves_join(old self, middle, self, thread, now, move)
    if move is some(step) { return step }
  }
}

// Makes one move, and returns none if the caller has no part in it. A fault takes a fifth longer
// unless `move_within` and `Thread.make_move` are inlined, and 2% longer unless `offer` and
// `check_wait` are.
fn Kernel.advance(edit self, thread: ThreadId, process: ProcessId, now: Duration) -> Step? {
  require @threads.has(thread.id)
  proved require process == @state(thread).process

  claim @has_moved(old self, thread, now, result)

  if not @is_process_alive(process) or @threads.at(thread.id).life is :abandoned {
    return @give_up(thread, process)
  }

  match @threads.at(thread.id).phase() {
    some(:offering(role)) => @offer(thread, process, role, now)
    some(:waiting(wait)) => @check_wait(thread, process, wait, now)
    else => @move_within(thread, process, now)
  }
}

// Sends the fault to an outside handler, or returns none if it passes onward at once.
inline fn Kernel.offer(
  edit self,
  thread: ThreadId,
  process: ProcessId,
  role: Role,
  now: Duration,
) -> Step? {
  require @threads.has(thread.id) and @processes.has(process.id)
  proved require @is_thread_alive(thread) and @state(thread).phase() == some(Phase.offering(role))
  proved require process == @state(thread).process

  claim @has_moved(old self, thread, now, result)

  var step: Step? = none
  if @handler_for(process, role) is some(handler) {
    reason = @reason_to_skip(thread, process, role, handler.server)
    edit faulting = @threads.at(thread.id)
    if reason is some(reply) {
      faulting.skip(role, Turn { server: handler.server, reply })
    } else {
      if role is :debugger {
        @latest_stamp = @latest_stamp.next()
        faulting.set_stamp(@latest_stamp)
      }

      step = :send(faulting.ask_outside(thread, role, handler, now))
    }
  } else {
    @threads.at(thread.id).skip_unset(role)
  }

  spec was = (old self).state(thread)
  prove @state(thread).has_same_line(was)
  proof same_line_same_skip(was, @state(thread))
  prove if not @state(thread).is_searching() { was.has_no_frame_in_line() }
  prove if not @state(thread).is_searching() { was.skip_height() == 0 }
  prove @state(thread).skip_height() == was.skip_height()
  prove @has_same_chain(old self, thread)
  prove @searches_rightly(old self, thread, now, step) by { cases role }
  prove @keeps_line(old self, thread, step)
  step
}

// Why this server can't be asked about the thread's fault, or none if it can.
fn Kernel.reason_to_skip(
  self,
  thread: ThreadId,
  process: ProcessId,
  role: Role,
  server: ThreadId,
) -> Reply? {
  require @processes.has(process.id)

  if server == thread { return :own_fault }
  if not @is_thread_alive(server) { return :died }
  if @processes.at(process.id).is_silent(role) { :silent } else { none }
}

// Goes on waiting, or returns none if the handler is dead or late and the fault passes onward.
inline fn Kernel.check_wait(
  edit self,
  thread: ThreadId,
  process: ProcessId,
  wait: Wait,
  now: Duration,
) -> Step? {
  require @threads.has(thread.id) and @processes.has(process.id)
  proved require @is_thread_alive(thread) and @state(thread).phase() == some(Phase.waiting(wait))
  proved require process == @state(thread).process

  claim @has_moved(old self, thread, now, result)

  is_server_alive = @is_thread_alive(wait.server)
  edit waiting = @threads.at(thread.id)
  var step: Step? = none
  if not is_server_alive {
    waiting.stop_waiting(wait, :died)
  } else if now >= wait.deadline {
    waiting.stop_waiting(wait, :timed_out)
    @processes.at(process.id).note_timeout(wait, waiting.stamp)
  } else {
    step = :wait(wait.deadline)
  }

  proof same_line_same_skip((old self).state(thread), @state(thread))
  prove @searches_rightly(old self, thread, now, step) by { cases wait.role }
  prove @keeps_line(old self, thread, step)
  step
}

// Makes a move that involves no outside handler.
inline fn Kernel.move_within(
  edit self,
  thread: ThreadId,
  process: ProcessId,
  now: Duration,
) -> Step? {
  require @threads.has(thread.id)
  proved require process == @state(thread).process and @is_process_alive(process)
  proved require @state(thread).life is not :abandoned
  proved require @state(thread).phase() is not some(:offering(_) | :waiting(_))

  claim @has_moved(old self, thread, now, result)

  step = @threads.at(thread.id).make_move(now)
  proof same_line_same_skip((old self).state(thread), @state(thread))
  prove if step is none and (old self).state(thread).is_searching() {
    @has_same_chain(old self, thread)
  }

  @end_if_fatal(process, step)

  // Running out of frames to ask doesn't change where the search is headed.
  spec was = (old self).state(thread)
  prove if was.phase() is some(:searching) and step is none {
    @next_move(thread, now) == (old self).next_move(thread, now)
  }

  prove @searches_rightly(old self, thread, now, step) by { cases was.phase() is some(:searching) }
  prove @keeps_line(old self, thread, step)
  prove @passes_onward(old self, thread, now, step)
  prove @runs_rightly(old self, thread, step)
  prove @spares_others(old self, thread, now, step)
  step
}

fn Kernel.give_up(edit self, thread: ThreadId, process: ProcessId) -> Step? {
  require @threads.has(thread.id)
  proved require process == @state(thread).process and @has_lost_process(thread)

  claim every now: Duration { @has_moved(old self, thread, now, result) }

  step = @threads.at(thread.id).give_up()
  @end_if_fatal(process, step)
  step
}

fn Kernel.end_if_fatal(edit self, process: ProcessId, step: Step?) {
  if step is some(:decided(:unhandled | :too_deep))
      and edit @processes.get(process.id) is some(faulting) {
    faulting.has_ended = true
  }
}

fn Kernel.handler_for(self, process: ProcessId, role: Role) -> OutsideHandler? {
  require @processes.has(process.id)

  match role {
    :debugger => @processes.at(process.id).debugger
    :process_handler => @processes.at(process.id).handler
    :system_handler => @system_handler
  }
}
