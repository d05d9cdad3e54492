// A kernel's exception dispatcher, for simulated faults.
//
// It runs none of its caller's code and reads no clock. Tell it what a thread does, and after a
// fault call `step`, and do what that says, until the thread goes on or ends.
//
// Every public call is in this file. The claims on `Kernel` and on `step` are under the headings of
// README.md's "What's proved", and `stet doc faults.stet --code` prints the calls without theirs.

pub module
must only panic explicitly

part dispatch, proofs/moves, rules/kernel, rules/step

import idmap { Id, IdMap }
import ./process { Process, Stamp }
import ./protocol
import ./record
import ./rules/history { History }
import ./rules/search {
  Chain, Move, Next, Seat, bears_out, is_in_order, next_after, place_after, place_of,
}
import ./stack { Slot }
import ./thread {
  Called, Dispatch, Phase, Thread, Turn, Wait, Watch, are_kept_up_to, is_earliest, is_one_more,
  is_orderly, next_fault_number, lateness_is_fair, wait_costs_nothing,
}

pub type Allowance = protocol.Allowance
pub type Answer = protocol.Answer
pub type Cause = protocol.Cause
pub type Entry = record.Entry
pub type Fault = protocol.Fault
pub type Frame = stack.Frame
pub type Landing = protocol.Landing
pub type NestingLimit = protocol.NestingLimit
pub type Outcome = protocol.Outcome
pub type OutsideHandler = protocol.OutsideHandler
pub type Party = record.Party
pub type Record = record.Record
pub type Refusal = protocol.Refusal
pub type Reply = record.Reply
pub type Request = protocol.Request
pub type Role = protocol.Role
pub type Step = protocol.Step
pub type Timeout = protocol.Timeout
pub type Watchdog = protocol.Watchdog

// An id is never given out twice. Use it only with the Kernel that it came from.
pub type ProcessId { id: Id<Process> }
pub type ThreadId { id: Id<Thread> }

ProcessId is Equal
ThreadId is Equal

ProcessId is Shown {
  fn text(self) -> Text { "process {@id.number()}" }
}

ThreadId is Shown {
  fn text(self) -> Text { "thread {@id.number()}" }
}

// The claims below say which calls may change each thing. Those calls' own claims say how.
pub type Kernel {
  max_nesting: NestingLimit,
  processes: IdMap<Process>,
  threads: IdMap<Thread>,
  system_handler: OutsideHandler? = none,
  latest_stamp: Stamp = Stamp.before_any(),
}
  claim every pub method { @max_nesting == old @max_nesting }
  claim every thread in @threads.values { thread.max_nesting() == @max_nesting }
  claim every thread in @threads.values { thread.stamp.place <= @latest_stamp.place }
  claim every process in @processes.values { process.excused_up_to.place <= @latest_stamp.place }

  // ---- Unwinding ----

  // No other call puts a frame on a stack.
  claim every pub method except [enter, enter_watchdog] {
    every thread: ThreadId { @slots(thread).is_prefix_of((old self).slots(thread)) }
  }

  // No other call takes a frame off a stack.
  claim every pub method except [step, leave, remove_thread] {
    every thread: ThreadId { (old self).slots(thread).is_prefix_of(@slots(thread)) }
  }

  // No other call starts or ends a handler or a cleanup.
  claim every pub method except [remove_thread, answer, finish_cleanup, step] {
    every thread: ThreadId { @running(thread) == (old self).running(thread) }
  }

  // ---- Asking ----

  // No other call changes who handles a live process's faults.
  claim every pub method except [set_debugger, set_process_handler, set_system_handler] {
    every process: ProcessId {
      if (old self).is_process_alive(process) and @is_process_alive(process) {
        @handlers(process) == (old self).handlers(process)
      }
    }
  }

  claim every pub method except [set_system_handler] { @system_handler == old @system_handler }

  // ---- Ending ----

  // No other call ends a process.
  claim every pub method except [step, remove_process] {
    every process: ProcessId {
      if (old self).is_process_alive(process) { @is_process_alive(process) }
    }
  }

  // No other call ends a thread.
  claim every pub method except [step, remove_process, remove_thread] {
    every thread: ThreadId {
      if (old self).is_thread_alive(thread) { @is_thread_alive(thread) }
    }
  }

  // No other call brings a process to life, so one that has ended stays that way.
  claim every pub method except [add_process] {
    every process: ProcessId {
      if @is_process_alive(process) { (old self).is_process_alive(process) }
    }
  }

  // A thread stays in its process, and no other call changes how it has ended.
  claim every pub method except [step] {
    every thread: ThreadId {
      if @threads.has(thread.id) and (old self).threads.has(thread.id) {
        @state(thread).process == (old self).state(thread).process
          and @state(thread).life == (old self).state(thread).life
      }
    }
  }

  // ---- Silent debuggers ----

  // No other call starts or ends a debugger's silence.
  claim every pub method except [remove_process, set_debugger, reply, step] {
    every process: ProcessId { @is_silent(process) == (old self).is_silent(process) }
  }

  // No other call is a sign of life, or sends a debugger a request.
  claim every pub method except [set_debugger, reply, step] {
    every thread: ThreadId {
      if (old self).is_thread_alive(thread) and @is_thread_alive(thread) {
        @has_sign_of_life(thread) == (old self).has_sign_of_life(thread)
      }
    }
  }

  // ---- Watchdogs ----

  // No other call changes a watchdog.
  claim every pub method except [remove_thread, enter_watchdog, leave, step] {
    every thread: ThreadId { @watches(thread) == (old self).watches(thread) }
  }

  // No other call stops, starts or sets a thread's clock.
  claim every pub method except [step] {
    every thread: ThreadId {
      if @threads.has(thread.id) and (old self).threads.has(thread.id) {
        @state(thread).clock == (old self).state(thread).clock
      }
    }
  }

  // ---- Records ----

  // No other call writes in a thread's history.
  claim every pub method except [remove_thread, raise, answer, reply, step] {
    every thread: ThreadId { @history(thread) == (old self).history(thread) }
  }

  // ---- Calls ----

  // A refused call changes nothing.
  claim every pub method {
    if fails { identical(self, old self) }
  }

  // No other call touches a thread. Each of these claims that it leaves all but one alone.
  claim every pub method except [
    add_thread,
    remove_thread,
    enter,
    enter_watchdog,
    leave,
    raise,
    answer,
    finish_cleanup,
    reply,
    step,
  ] { identical(@threads, old @threads) }

// ---- Processes and threads ----

pub fn Kernel.new(max_nesting: NestingLimit = 4) -> Kernel {
  claim result.max_nesting == max_nesting and result.system_handler is none

  Kernel { max_nesting, processes: IdMap.new(), threads: IdMap.new() }
}

pub fn Kernel.add_process(edit self) -> ProcessId {
  claim not (old self).processes.has(result.id)
  claim @handlers(result) == [none, none, @system_handler]
  claim every process: ProcessId {
    @is_process_alive(process) == (process == result or (old self).is_process_alive(process))
  }

  ProcessId { id: @processes.add(Process.new()) }
}

// Kills the process, if it hasn't ended, and forgets it. No cleanup runs. Its threads stay until
// they're removed, so that `step` can report the faults that they were dispatching.
pub fn Kernel.remove_process(edit self, process: ProcessId) fails Refusal {
  claim succeeds == (old self).processes.has(process.id) and not @processes.has(process.id)
  claim every other: ProcessId {
    @is_process_alive(other) == (other != process and (old self).is_process_alive(other))
  }

  claim @has_ended_silence(old self, process)

  claim every thread: ThreadId {
    @is_thread_alive(thread)
      == ((old self).is_thread_alive(thread) and @state(thread).process != process)
  }

  if @processes.remove(process.id) is none { fail :no_such_process }
}

pub fn Kernel.is_process_alive(self, process: ProcessId) -> Bool {
  @processes.get(process.id) is some(found) and not found.has_ended
}

// Adds a thread with no frames, and reserves all the memory that dispatching its faults will need.
pub fn Kernel.add_thread(edit self, process: ProcessId) -> ThreadId fails Refusal {
  claim succeeds == (old self).is_process_alive(process)
  claim if succeeds { @is_running(result) and @state(result).process == process }
  claim if succeeds {
    not (old self).threads.has(result.id) and @keeps_other_threads(old self, result)
  }

  _ = @live_process(process)
  ThreadId { id: @threads.add(Thread.new(process, @max_nesting)) }
}

// Forgets a thread that has ended, or has left all its frames. One that has faulted has to be
// stepped until it goes on or ends, so that no cleanup or report of a fault is lost.
pub fn Kernel.remove_thread(edit self, thread: ThreadId) fails Refusal {
  claim succeeds == (old self).is_finished(thread)
  claim if succeeds { not @threads.has(thread.id) }

  // No fault's report is lost, and nor is a live thread's cleanup.
  claim if succeeds {
    (old self).history(thread).is_all_reported()
      and (not (old self).is_thread_alive(thread) or (old self).slots(thread).is_empty())
  }

  claim @keeps_other_threads(old self, thread)

  found = @threads.get(thread.id) else fail :no_such_thread
  has_live_frames = found.stack.height() > 0 and @is_thread_alive(thread)
  if has_live_frames or found.nesting > 0 { fail :in_use }
  _ = @threads.remove(thread.id)
}

pub fn Kernel.is_thread_alive(self, thread: ThreadId) -> Bool {
  @threads.get(thread.id) is some(found)
    and found.life is :alive
    and @is_process_alive(found.process)
}

// ---- Outside handlers ----

// Each of these three sets a handler, or removes it if given none. A request that has already been
// sent stays with the handler that it was sent to. Setting the debugger is a sign of life, even if
// it's the same one: it ends a silence, and no earlier request can start one.

pub fn Kernel.set_debugger(edit self, process: ProcessId, handler: OutsideHandler?) fails Refusal {
  claim succeeds == (old self).is_process_alive(process)
  claim if succeeds { @has_set(old self, process, :debugger, handler) }
  claim if succeeds {
    @has_ended_silence(old self, process) and @has_shown_life(old self, process)
  }

  latest = @latest_stamp
  @live_process(process).set_debugger(handler, latest)
}

pub fn Kernel.set_process_handler(edit self, process: ProcessId, handler: OutsideHandler?)
    fails Refusal {
  claim succeeds == (old self).is_process_alive(process)
  claim if succeeds { @has_set(old self, process, :process_handler, handler) }

  @live_process(process).handler = handler
}

pub fn Kernel.set_system_handler(edit self, handler: OutsideHandler?) {
  claim @system_handler == handler and identical(@processes, old @processes)

  @system_handler = handler
}

// ---- Frames ----

// The thread calls a function.
pub fn Kernel.enter(edit self, thread: ThreadId, frame: Frame) fails Refusal {
  claim succeeds == (old self).is_running(thread)
  claim if succeeds { @has_entered(old self, thread, frame) }
  claim @keeps_other_threads(old self, thread)

  @check_alive(thread)
  @threads.at(thread.id).enter(frame)
}

// The thread calls a function whose frame is a watchdog, with a deadline of `now` plus its limit.
// The frame has to have a handler.
pub fn Kernel.enter_watchdog(
  edit self,
  thread: ThreadId,
  frame: Frame,
  watchdog: Watchdog,
  now: Duration,
) fails Refusal {
  claim succeeds == ((old self).is_running(thread) and frame.has_handler)
  claim if succeeds { @has_entered(old self, thread, frame) }
  claim if succeeds {
    @watches(thread)
      == (old self).watches(thread) + [
        Watch {
          height: @state(thread).stack.height(),
          limit: watchdog.limit,
          due_reading: (now - @state(thread).clock.behind) + watchdog.limit,
          faults_left: watchdog.allowance,
        },
      ]
  }

  claim @keeps_other_threads(old self, thread)

  @check_alive(thread)
  @threads.at(thread.id).enter_watchdog(frame, watchdog, now)
}

// The thread returns from a function. If the frame has a cleanup, run that next, as ordinary code.
pub fn Kernel.leave(edit self, thread: ThreadId) -> Frame fails Refusal {
  spec before = (old self).slots(thread)

  claim succeeds == ((old self).is_running(thread) and (old self).state(thread).own_frames() > 0)
  claim if succeeds {
    before.size > 0
      and result == before[before.size - 1].frame
      and @slots(thread) == before[..before.size - 1]
      and @state(thread).own_frames() == (old self).state(thread).own_frames() - 1
  } else {
    @slots(thread) == before
  }

  // A watchdog goes with its frame, and the others stay as they were.
  claim @watches(thread).is_prefix_of((old self).watches(thread))
  claim are_kept_up_to((old self).watches(thread), @watches(thread), @slots(thread).size)

  claim @keeps_other_threads(old self, thread)

  claim never allocates
  claim never frees
  claim never panics
  claim terminates

  @check_alive(thread)
  @threads.at(thread.id).leave()
}

// Returns a thread's frames, outermost first, even if its process has ended.
pub fn Kernel.frames(self, thread: ThreadId) -> List<Frame> fails Refusal {
  claim succeeds == @threads.has(thread.id)
  claim if succeeds { result == @slots(thread).map(slot => slot.frame) }

  found = @threads.get(thread.id) else fail :no_such_thread
  found.stack.slots.map(slot => slot.frame)
}

// ---- Dispatching a fault ----

// These calls use no heap, and nor does `leave`. They don't recurse either, since `never panics`
// refuses any recursion, however shallow.

// The thread faults, in its own code, a handler or a cleanup, and is stopped. Call `step` next.
pub fn Kernel.raise(edit self, thread: ThreadId, fault: Fault) fails Refusal {
  spec was = (old self).state(thread)

  claim succeeds == (old self).is_running(thread)
  claim if succeeds and was.nesting < @max_nesting {
    @state(thread).next() == some(Next.ask(:debugger))
  }

  claim if succeeds {
    @history(thread) == was.history.raised(fault, was.newest(), was.nesting, 0)
      and @state(thread).newest() is some(number)
      and number == @history(thread).accounts.size
  }

  claim if succeeds {
    (@state(thread).phase() is some(:decided(:too_deep)))
      == ((old self).state(thread).nesting >= @max_nesting)
  }

  // No fault counts toward the limit unless its handler or cleanup is still running.
  claim if succeeds { was.nesting == was.running().size }

  claim @keeps_other_threads(old self, thread)

  claim never allocates
  claim never frees
  claim never panics except [next_fault_number]
  claim terminates

  @check_alive(thread)
  @threads.at(thread.id).raise(fault)
}

// Moves the thread's dispatch on, and says what to do next. `now` is the time since any fixed
// start, and mustn't go backward. If the thread is running and a watchdog on duty is late, this
// first raises an `overdue` fault.
//
// rules/step.stet spells out the longer claims, in the same order.
pub fn Kernel.step(edit self, thread: ThreadId, now: Duration) -> Step fails Refusal {
  spec before = old self
  spec was = before.state(thread)
  spec was_alive = before.is_thread_alive(thread)
  spec history = before.history_at(thread, now)

  // Unwinding: no frame goes until a handler has accepted, cleanups go once each and innermost
  // first, and nothing that's running is cut short unless the step says so.
  claim if @slots(thread) != before.slots(thread) { was.has_accepted_fault() }
  claim @history(thread).has_no_new_answer(history)
  claim if succeeds { is_orderly(before.slots(thread), @slots(thread), result) }
  claim if succeeds { @unwinds_to_acceptor(before, thread, result) }
  claim if succeeds and was_alive { @state(thread).has_told_what_runs(was, result) }
  claim if succeeds { @cuts_short_when_due(before, thread, result) }
  claim if succeeds { @lets_run(before, thread, result) }

  // Asking: a fault goes down the chain in order, and past any handler that's dead or late.
  claim if succeeds { @asks_next_in_chain(before, thread, now, result) }
  claim if succeeds { @asks_frames_in_order(before, thread, now, result) }
  claim if succeeds and result is :send(request) { @state(thread).awaited(thread) == some(request) }
  claim if succeeds and result is :wait(deadline) { @is_waiting_until(thread, deadline, now) }
  claim if succeeds { before.goes_past_dead_or_late(thread, now, result) }

  // Ending: nesting beyond the limit ends the faulting process, and no other.
  claim if succeeds and was.phase() is some(:decided(:too_deep)) { result is :decided(:too_deep) }
  claim if succeeds { @ends_only_faulting_process(before, thread, now, result) }
  claim if succeeds and was_alive { @ends_thread_only_as_told(thread, result) }
  claim if succeeds { @tells_true_end(before, thread, result) }
  claim if succeeds and result is :thread_ended { @slots(thread).is_empty() }
  claim if succeeds and result is :thread_ended | :process_ended { @is_finished(thread) }

  // Silent debuggers: one falls silent only with no sign of life since the request that it missed,
  // and is then sent no more.
  claim @silences_just_on_timeout(before, thread, now)
  claim @never_silences_after_sign_of_life(before, thread)
  claim if succeeds { @is_no_sign_of_life(before, thread, result) }
  claim if succeeds { @sends_nothing_to_silent(before, thread, result) }

  // Watchdogs: a voice can't get around one, loses no time to its debugger, and has the whole limit
  // for each cleanup.
  claim if succeeds { @state(thread).has_kept_watch(was, now, result) }
  claim if succeeds and result is :run { @is_before_every_deadline(thread, now) }
  claim if succeeds and result is :call_handler(_, _) { @skips_watched_handlers(before, thread) }
  claim if succeeds and was_alive { @state(thread).has_kept_time(was, now, result) }
  claim if succeeds and result is :call_cleanup(_) { @gives_whole_limits(before, thread, now) }
  claim if succeeds { @raises_only_after_whole_limit(before, thread, now) }
  claim if succeeds and result is :run { was.is_in_cleanup_or_in_time(now) }
  claim if succeeds and was_alive and result is not :wait(_) {
    @state(thread).has_lost_no_time(was, now)
  }

  // Records: each fault is reported once, and never says that a handler timed out unless it was
  // sent that fault.
  claim if succeeds { @state(thread).has_reported(history, result) }
  claim if succeeds { @has_record_just_if_decided(thread, result) }
  claim if succeeds { @has_reported_all_if_done(thread, result) }
  claim if succeeds { @history(thread).times_out_only_sent(history, result) }

  // Calls: a step touches no other thread, and needs nothing but the reserved stack.
  claim fails == not before.threads.has(thread.id)
  claim @keeps_other_threads(before, thread)
  claim never allocates
  claim never frees
  claim never panics except [next_fault_number, Stamp.next]
  claim terminates

  process = @threads.get(thread.id)?.process else fail :no_such_thread
  @raise_if_overdue(thread, now)
  step = @dispatch(thread, process, now)
  proof lateness_is_fair(was, now)
  prove if was_alive and step is not :wait(_) { @state(thread).has_lost_no_time(was, now) } by {
    wait_costs_nothing(was, @state(thread), now, step)
  }

  step
}

// Returns the earliest deadline among the thread's watchdogs on duty, which is when to interrupt it
// and call `step`. It's none if there are none, or the thread is stopped or has ended.
pub fn Kernel.next_deadline(self, thread: ThreadId) -> Duration? fails Refusal {
  claim succeeds == @threads.has(thread.id)
  claim if succeeds {
    is_earliest(
      @watches(thread),
      result,
      watch => @is_running(thread) and @state(thread).is_in_line(watch.height),
      watch => @state(thread).deadline_of(watch),
    )
  }

  claim never allocates
  claim never frees
  claim never panics
  claim terminates

  found = @threads.get(thread.id) else fail :no_such_thread
  if @is_thread_alive(thread) { found.next_deadline() } else { none }
}

// Returns the watchdog that the running handler's fault was sent to, if any, as its record will.
// The frames inside that one weren't asked. It's refused unless the thread is in a frame's handler.
pub fn Kernel.sent_to(self, thread: ThreadId) -> Frame? fails Refusal {
  claim succeeds == (@is_thread_alive(thread) and @state(thread).phase() is some(:in_handler))
  claim if succeeds {
    @state(thread).newest() is some(number) and result == @history(thread).of(number).sent_to
  }

  claim never allocates
  claim never frees
  claim never panics
  claim terminates

  @check_alive(thread)
  @threads.at(thread.id).sent_to()
}

// The handler that `step` called for returns.
pub fn Kernel.answer(edit self, thread: ThreadId, answer: Answer) fails Refusal {
  spec history = (old self).history(thread)

  claim succeeds == (old self).may_return(thread, :handler)
  claim if succeeds {
    is_one_more((old self).running(thread), @running(thread), :handler)
  }

  claim if succeeds { @state(thread).next() == some(next_after(answer, :frames)) }

  // It's taken as a frame's answer to the latest fault that's still open, and to no other.
  claim if succeeds {
    (old self).state(thread).newest() is some(number)
      and history.of(number).outcome is none
      and history.of(number).awaited() is some(:frame(_))
      and @history(thread) == history.heard(number, :answered(answer))
      and every later in number + 1..=history.accounts.size {
        history.of(later).outcome is not none
      }
  }

  claim @keeps_other_threads(old self, thread)

  claim never allocates
  claim never frees
  claim never panics
  claim terminates

  @check_alive(thread)
  @threads.at(thread.id).answer(answer)
}

// The cleanup that `step` called for returns.
pub fn Kernel.finish_cleanup(edit self, thread: ThreadId) fails Refusal {
  claim succeeds == (old self).may_return(thread, :cleanup)
  claim if succeeds {
    is_one_more((old self).running(thread), @running(thread), :cleanup)
  }

  claim if succeeds {
    @state(thread).is_unwinding()
      and @state(thread).leading_fault() == (old self).state(thread).leading_fault()
  }

  claim @keeps_other_threads(old self, thread)

  claim never allocates
  claim never frees
  claim never panics
  claim terminates

  @check_alive(thread)
  @threads.at(thread.id).finish_cleanup()
}

// An outside handler answers. It's refused from the deadline on, and if the server has ended,
// whether or not `step` has noticed yet. A debugger's reply that's taken is a sign of life.
pub fn Kernel.reply(edit self, request: Request, answer: Answer, now: Duration) fails Refusal {
  spec history = (old self).history(request.thread)

  // A timely reply to the very request that's awaited is always taken, and no other is.
  claim succeeds
    == ((old self).is_thread_alive(request.thread)
      and (old self).state(request.thread).awaited(request.thread) == some(request)
      and (old self).is_thread_alive(request.server)
      and now < request.deadline)

  claim if succeeds {
    @state(request.thread).next() == some(next_after(answer, place_after(request.role)))
  }

  // It's taken as this server's answer to this fault, and to no other.
  claim if succeeds {
    history.of(request.number).outcome is none
      and history.of(request.number).awaited() == some(Party.outside(request.role, request.server))
      and @history(request.thread) == history.heard(request.number, :answered(answer))
  }

  // It's a sign of life just when it's from the process's debugger, to a request that it got as
  // that.
  claim if succeeds {
    process = @state(request.thread).process
    is_back = request.role is :debugger and (old self).is_debugger(process, request.server)
    heard_by: ProcessId? = if is_back { process } else { none }
    @has_ended_silence(old self, heard_by) and @has_shown_life(old self, heard_by)
  }

  claim @keeps_other_threads(old self, request.thread)

  claim never allocates
  claim never frees
  claim never panics
  claim terminates

  @check_alive(request.thread)
  if now >= request.deadline or not @is_thread_alive(request.server) { fail :not_awaited }
  process = @threads.at(request.thread.id).process
  @threads.at(request.thread.id).reply(request, answer)
  @processes.at(process.id).note_reply(request, @latest_stamp)
}

// ---- Records ----

// Returns the record of a fault. Call it when `step` says `:decided`, and before the thread's next
// step. It's a call of its own because it allocates, which dispatch never does.
pub fn Kernel.record(self, thread: ThreadId) -> Record fails Refusal {
  claim succeeds == (@threads.has(thread.id) and @state(thread).phase() is some(:reported(_)))

  // The record says just what happened.
  claim if succeeds {
    @state(thread).newest() == some(result.number)
      and @history(thread).of(result.number).is_told_by(result)
  }

  // Nobody was asked out of order, or after a taker. The outcome is what the last of them said.
  claim if succeeds {
    is_in_order(result.entries) and bears_out(result.entries, result.outcome)
  }

  found = @threads.get(thread.id) else fail :no_such_thread
  found.record()
}

// ---- Refusing an id that's unknown or has ended ----

fn Kernel.live_process(self, process: ProcessId) -> edit Process fails Refusal {
  edit found = @processes.get(process.id) else fail :no_such_process
  if found.has_ended { fail :ended }
  found
}

inline fn Kernel.check_alive(self, thread: ThreadId) fails Refusal {
  if not @threads.has(thread.id) { fail :no_such_thread }
  if not @is_thread_alive(thread) { fail :ended }
}
