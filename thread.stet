// One thread's frames, and the dispatch of its faults: first a search, and then an unwind.

must only panic explicitly

part watchdogs, proofs/time
part rules/accounts, rules/duty, rules/line, rules/notes, rules/reserved, rules/running, rules/time
part rules/unwind

import ./faults { ProcessId, ThreadId }
import ./process { Stamp }
import ./protocol {
  Allowance, Answer, Fault, Landing, NestingLimit, Outcome, OutsideHandler, Refusal, Request, Role,
  Step, Timeout, Watchdog,
}
import ./record { Entry, Party, Record, Reply }
import ./rules/history { Account, History }
import ./rules/search { Move, Next, bears_out, is_in_order, may_go_on, place_of }
import ./stack { Frame, Slot, Stack, is_path }

pub type Phase =
  | offering(Role)
  | waiting(Wait)
  | searching
  | in_handler
  | decided(Outcome)  // The caller hasn't been told yet.
  | reported(Outcome)
  | unwinding
  | in_cleanup(Duration)  // It was called for when the thread's clock had this reading.

pub type Life =
  | alive
  | unwound    // An outside handler accepted its fault, and all its frames are gone.
  | abandoned  // Its process has ended, so all that's left is to report its faults.

pub data Wait { role: Role, server: ThreadId, deadline: Duration }

// How an outside handler's turn went.
pub data Turn { server: ThreadId, reply: Reply }

// The state of one fault's dispatch. Its size is fixed, however many frames are asked: no frame is
// unwound before the fault is reported, so the record can read them off the chain.
pub data Dispatch {
  number: Size,
  during: Size? = none,
  fault: Fault,
  phase: Phase,

  // The heights of the handler that was next in line at the fault, and of the last one asked.
  first: Size,
  last: Size = 0,

  // The heights of the watchdog whose overdue fault this is, and of the one that it was sent to.
  overdue_for: Size = 0,
  sent_to_height: Size = 0,

  // The reply of the last frame that was asked. Those before it all passed.
  last_reply: Reply = :interrupted,
  turns: [Turn?; 3] = [none; 3],

  // The frames above this height belong to the handler or cleanup that is running for this fault.
  base: Size,

  // How many frames are kept by the unwind, once a handler has accepted. It's 0 if that's an
  // outside handler.
  keep: Size = 0,
}

const vacant = Dispatch {
  number: 0,
  fault: Fault { cause: :other(0) },
  phase: :searching,
  first: 0,
  base: 0,
}

// The first `nesting` places of the reserved stack hold the faults being dispatched, oldest first.
// It has one place more than the limit, so that the fault that goes too deep is reported too.
pub type Thread {
  pub readonly process: ProcessId,
  pub readonly stack: Stack,
  pub readonly watchdogs: Watchdogs = Watchdogs {},
  pub readonly clock: ThreadClock = ThreadClock {},
  reserved: List<Dispatch>,
  pub readonly nesting: Size = 0,
  fault_count: Size = 0,
  pub readonly stamp: Stamp = Stamp.before_any(),  // That of its latest request to a debugger.
  pub readonly life: Life = :alive,
  pub readonly history: ProofOnly<History> = proof_only(History {}),
} where nesting <= reserved.size and reserved.size >= 2
  claim every level in 0..@nesting {
    @reserved[level].fits(@stack.slots.size, @life is :abandoned)
  }
  claim every level in 0..@nesting {
    every outer in 0..level { @reserved[outer].base <= @reserved[level].base }
  }

  // Only the fault on top can be looking for a taker.
  claim every level in 0..@nesting - 1 {
    @reserved[level].phase is :in_handler | :in_cleanup(_)
      or (@reserved[level].phase is :unwinding
        and @reserved[level + 1].phase is :reported(:superseded))
  }

  claim every level in 0..@nesting {
    @reserved[level].phase is not :decided(:superseded | :process_ended)
  }
  claim if @nesting > 0 and @reserved[@nesting - 1].phase is :reported(:superseded) {
    @nesting >= 2 and @reserved[@nesting - 2].phase is :unwinding
  }

  claim if @life is :unwound { @nesting == 0 and @stack.slots.is_empty() }
  claim every level in 0..@nesting {
    @reserved[level].phase is not :reported(:unhandled | :too_deep | :process_ended)
      or @life is :abandoned
  }

  // No code runs for the fault in the spare place, so nothing is raised above it.
  claim if @nesting == @reserved.size {
    @reserved[@nesting - 1].phase is :decided(:too_deep) | :reported(:too_deep)
  }

  // The chain leads through just the frames that are in line, until the thread is abandoned.
  claim if @life is :alive { are_frames_linked(@stack.slots, @reserved, @nesting) }
  claim if @life is :alive { is_next_linked(@stack, @reserved, @nesting) }
  claim if @life is :alive {
    every level in 0..@nesting { is_fault_linked(@stack.slots, @reserved, level) }
  }

  claim every watch in @watches() {
    0 < watch.height <= @stack.slots.size and @stack.slots[watch.height - 1].frame.has_handler
  }

  // A late watchdog stays on duty until its fault reaches the frames.
  claim if @life is :alive and @is_searching() and @top().last == 0 and @top().overdue_for > 0 {
    @is_in_line(@top().overdue_for) and not @watches().is_empty()
  }

  // The clock is stopped while the debugger is waited for, and until the next move after that.
  claim if @phase() is some(:waiting(wait)) {
    (@clock.stopped_at is not none) == (wait.role is :debugger)
  }
  claim if @life is not :abandoned and @clock.stopped_at is not none {
    @phase() is some(:waiting(_) | :searching | :decided(_))
  }

  // Each fault has an account, and what's kept here for its dispatch agrees with that.
  claim @history.accounts.size == @fault_count
  claim are_faults_accounted_for(@reserved, @nesting, @history)
  claim is_no_fault_lost(@reserved, @nesting, @history)
  claim every level in 0..@nesting {
    @reserved[level].follows_from(@history.of(@reserved[level].number).entries)
  }

  claim every level in 0..@nesting {
    @reserved[level].keeps_acceptor(@history.of(@reserved[level].number), @stack.slots)
  }

  claim every level in 0..@nesting {
    @reserved[level].is_being_unwound()
      or @reserved[level].has_true_notes(@history.of(@reserved[level].number), @stack.slots)
  }

  // The faults are in the order of raising, except for one that has just been superseded.
  claim every level in 0..@nesting {
    @reserved[level].phase is :reported(:superseded)
      or every outer in 0..level { @reserved[outer].number < @reserved[level].number }
  }

pub fn Thread.new(process: ProcessId, max_nesting: NestingLimit) -> Thread {
  Thread { process, stack: Stack.new(), reserved: List.filled(max_nesting + 1, vacant) }
}

// The fault that was raised last.
fn Thread.top(self) -> edit Dispatch {
  require @nesting > 0

  @reserved[@nesting - 1]
}

// Whether the thread is in its own code, a handler or a cleanup, and not stopped in the dispatcher.
fn Thread.is_running(self) -> Bool {
  @nesting == 0 or @top().phase is :in_handler | :in_cleanup(_)
}

// The height above which frames belong to the code that `nesting` faults have led to.
fn Thread.base_at(self, nesting: Size) -> Size {
  require nesting <= @nesting

  if nesting == 0 { 0 } else { @reserved[nesting - 1].base }
}

pub fn Thread.enter(edit self, frame: Frame) fails Refusal {
  proved require @life is :alive

  if not @is_running() { fail :stopped }
  @stack.push(frame)
}

pub fn Thread.leave(edit self) -> Frame fails Refusal {
  if not @is_running() { fail :stopped }
  if @stack.height() <= @base_at(@nesting) { fail :no_frame }
  @watchdogs.drop_above(@stack.height() - 1)
  @stack.pop()
}

pub fn Thread.raise(edit self, fault: Fault) fails Refusal {
  proved require @life is :alive

  if not @is_running() { fail :stopped }
  @start_dispatch(fault, 0)
}

fn Thread.start_dispatch(edit self, fault: Fault, overdue_for: Size) {
  require @nesting < @reserved.size
  proved require @life is :alive and @is_running()
  proved require overdue_for == 0 or (@is_in_line(overdue_for) and not @watches().is_empty())

  is_too_deep = @nesting == @reserved.size - 1
  during: Size? = if @nesting == 0 { none } else { @top().number }
  @fault_count = next_fault_number(@fault_count)
  @history = proof_only(@history.raised(fault, during, @nesting, overdue_for))
  @reserved[@nesting] = Dispatch {
    number: @fault_count,
    during,
    fault,
    phase: if is_too_deep { :decided(:too_deep) } else { :offering(:debugger) },
    first: @stack.next_handler,
    overdue_for,
    base: @stack.height(),
  }

  @nesting += 1
}

// This is a function of its own so that `raise` and `step` can name it as a place that may panic.
pub fn next_fault_number(count: Size) -> Size {
  Size.of(count + 1) else panic("a thread has at most 2^56 faults")
}

pub fn Thread.answer(edit self, answer: Answer) fails Refusal {
  if @nesting == 0 or @top().phase is not :in_handler { fail :not_called }
  if @stack.height() > @top().base { fail :frames_left }

  edit top = @top()
  top.last_reply = :answered(answer)
  match answer {
    :pass => top.phase = :searching
    :resume => top.phase = :decided(:resumed)
    :accept => {
      top.keep = top.last
      top.phase = :decided(:accepted)
    }
  }

  @history = proof_only(@history.heard(top.number, :answered(answer)))
}

pub fn Thread.finish_cleanup(edit self) fails Refusal {
  if @nesting == 0 or @top().phase is not :in_cleanup(_) { fail :not_called }
  if @stack.height() > @top().base { fail :frames_left }
  @top().phase = :unwinding
}

// The phase of the fault that was raised last.
pub fn Thread.phase(self) -> Phase? {
  if @nesting == 0 { none } else { @top().phase }
}

// Goes on past an outside handler that isn't set. It has no entry in the record.
pub fn Thread.skip_unset(edit self, role: Role) {
  require @nesting > 0
  proved require @life is :alive and @phase() == some(Phase.offering(role))

  claim @reports_rightly(old self, none)

  @top().phase = phase_after(role, :pass)
}

// Goes on past an outside handler that can't be asked, and notes why.
pub fn Thread.skip(edit self, role: Role, turn: Turn) {
  require @nesting > 0
  proved require @life is :alive and @phase() == some(Phase.offering(role))
  proved require turn.reply is :own_fault | :died | :silent

  claim @reports_rightly(old self, none)

  edit top = @top()
  top.end_turn(role, turn)
  @history = proof_only(
    @history.asked(top.number, :outside(role, turn.server)).heard(top.number, turn.reply)
  )
}

// Starts to wait for an outside handler, and returns the request for it. `id` is this thread's own.
pub fn Thread.ask_outside(
  edit self,
  id: ThreadId,
  role: Role,
  handler: OutsideHandler,
  now: Duration,
) -> Request {
  require @nesting > 0
  proved require @life is :alive and @phase() == some(Phase.offering(role))

  claim @reports_rightly(old self, Step.send(result))

  if role is :debugger { @clock.stop(now) }
  wait = Wait { role, server: handler.server, deadline: now + handler.timeout }
  edit top = @top()
  top.turns[Int(role)] = Turn { server: wait.server, reply: :interrupted }
  top.phase = :waiting(wait)
  request = top.request(id, wait)
  @history = proof_only(@history.asked(request.number, :outside(role, wait.server)))
  request
}

pub fn Thread.set_stamp(edit self, stamp: Stamp) { @stamp = stamp }

// Goes on past the outside handler that's being waited for, and notes why.
pub fn Thread.stop_waiting(edit self, wait: Wait, reason: Reply) {
  require @nesting > 0
  proved require @phase() == some(Phase.waiting(wait)) and reason is :died | :timed_out

  claim @reports_rightly(old self, none)

  edit top = @top()
  top.end_turn(wait.role, Turn { server: wait.server, reply: reason })
  @history = proof_only(@history.heard(top.number, reason))
}

pub fn Thread.reply(edit self, request: Request, answer: Answer) fails Refusal {
  some(:waiting(wait)) = @phase() else fail :not_awaited
  if @top().request(request.thread, wait) != request { fail :not_awaited }
  @top().end_turn(wait.role, Turn { server: wait.server, reply: :answered(answer) })
  @history = proof_only(@history.heard(request.number, :answered(answer)))
}

fn Dispatch.request(self, thread: ThreadId, wait: Wait) -> Request {
  Request {
    thread,
    number: @number,
    fault: @fault,
    role: wait.role,
    server: wait.server,
    deadline: wait.deadline,
  }
}

// A handler that gave no answer counts as passing.
fn Dispatch.end_turn(edit self, role: Role, turn: Turn) {
  @turns[Int(role)] = turn
  @phase = phase_after(role, if turn.reply is :answered(answer) { answer } else { :pass })
}

// This is the order of the chain. The frames come after the debugger, and lead to the process
// handler.
table phase_after(role: Role, answer: Answer) -> Phase {
  _                | :resume => :decided(:resumed)
  _                | :accept => :decided(:accepted)
  :debugger        | :pass   => :searching
  :process_handler | :pass   => :offering(:system_handler)
  :system_handler  | :pass   => :decided(:unhandled)
}

// Makes one move, and returns none if the caller has no part in it. An outside handler's turn is
// left to the kernel, which knows who is alive.
pub inline fn Thread.make_move(edit self, now: Duration) -> Step? {
  proved require @life is not :abandoned
  proved require @phase() is not some(:offering(_) | :waiting(_))

  claim is_orderly(old @stack.slots, @stack.slots, result)
  claim @reports_rightly(old self, result)
  claim @has_told_what_runs(old self, result)
  claim if (old self).phase() is not some(:searching) { @history.has_same_entries(old @history) }
  claim if (old self).is_unwinding() { @has_superseded_rightly(old self, result) }
  claim @has_kept_watch(old self, now, result)
  claim @has_kept_time(old self, now, result)

  if @nesting == 0 {
    return if @life is :unwound { :thread_ended } else { :run }
  }

  // However a wait for the debugger ends, its thread's next move is made here.
  @clock.start(now)
  match @top().phase {
    :offering(_) | :waiting(_) => none
    :in_handler | :in_cleanup(_) => :run
    :searching => @ask_next_frame()
    :decided(outcome) => @report(outcome)
    :reported(:resumed) => {
      @watchdogs.renew(@top().overdue_for, @clock.read(now))
      @stack.rewind_chain(@top().first)
      @nesting -= 1
      :resume
    }
    :reported(:accepted) | :unwinding => @unwind(now)
    :reported(:superseded) => {
      @nesting -= 1
      none
    }
    :reported(:unhandled | :too_deep | :process_ended) => @give_up()
  }
}

// Gives up the fault on top, after reporting it if that hasn't been done. No frame is touched.
pub fn Thread.give_up(edit self) -> Step? {
  claim @reports_rightly(old self, result)

  @life = :abandoned
  if @nesting == 0 { return :process_ended }
  match @top().phase {
    :offering(_) | :waiting(_) | :searching | :in_handler => @report(:process_ended)
    :decided(outcome) => @report(outcome)
    :reported(_) | :unwinding | :in_cleanup(_) => {
      @nesting -= 1
      none
    }
  }
}

// Returns the record of the fault that the last step decided.
pub fn Thread.record(self) -> Record fails Refusal {
  claim succeeds == (@phase() is some(:reported(_)))
  claim if succeeds {
    @newest() == some(result.number) and @history.of(result.number).is_told_by(result)
  }

  some(:reported(outcome)) = @phase() else fail :no_record
  top = @top()
  spec account = @history.of(top.number)
  var entries = List<Entry>()
  top.add_turn(edit entries, :debugger)
  if top.last > 0 {
    frames = @stack.handlers_between(top.first_asked(), top.last, proof_only(account.heights))
    for index, frame in frames {
      // The entries so far are the start of the fault's account.
      invariant entries == account.entries[..top.frames_start() + index]

      reply: Reply = if index == frames.size - 1 { top.last_reply } else { :answered(:pass) }
      entries.push(Entry { party: :frame(frame), reply })
    }
  }

  top.add_turn(edit entries, :process_handler)
  top.add_turn(edit entries, :system_handler)
  sent_to = top.watchdog_frame(@stack.slots)
  Record { number: top.number, during: top.during, fault: top.fault, sent_to, entries, outcome }
}

fn Dispatch.first_asked(self) -> Size {
  if @sent_to_height == 0 { @first } else { @sent_to_height }
}

fn Dispatch.add_turn(self, edit entries: List<Entry>, role: Role) {
  if @turns[Int(role)] is some(turn) {
    entries.push(Entry { party: :outside(role, turn.server), reply: turn.reply })
  }
}

// Calls the next handler in line, or returns none if there's none and the fault passes onward.
fn Thread.ask_next_frame(edit self) -> Step? {
  require @nesting > 0
  proved require @life is :alive and @phase() is some(:searching) and @clock.stopped_at is none

  claim @has_asked_frame(old self, result)

  // Moving the chain past the frames inside a watchdog leaves them as if they had passed.
  if @top().last == 0 and not @watchdogs.is_empty() {
    watchdog = @watchdogs.intercept(@reserved[..@nesting], @top().overdue_for)
    @top().sent_to_height = watchdog
    if watchdog > 0 { @stack.rewind_chain(watchdog) }
  }

  prove if (old self).skip_height() > 0 { @stack.next_handler == (old self).skip_height() }
  height = @stack.next_handler
  frame = @stack.take_handler() else {
    @top().phase = :offering(:process_handler)
    return none
  }

  edit top = @top()
  top.last = height
  top.last_reply = :interrupted
  top.phase = :in_handler
  @history =
    proof_only(@history.asked_frame(top.number, frame, height, height == top.sent_to_height))
  :call_handler(frame, top.fault)
}

fn Thread.report(edit self, outcome: Outcome) -> Step {
  require @nesting > 0
  proved require @top().phase == Phase.decided(outcome)
    or (outcome is :process_ended and @top().is_undecided())
  proved require @life is :abandoned or @clock.stopped_at is none

  if outcome is :unhandled | :too_deep | :process_ended { @life = :abandoned }
  edit top = @top()
  top.phase = :reported(outcome)
  @history = proof_only(@history.reported(top.number, outcome))
  :decided(outcome)
}

// Unwinds for the fault on top, as far as the next cleanup, the accepting frame, or the end of the
// handler or cleanup that faulted.
fn Thread.unwind(edit self, now: Duration) -> Step? {
  require @nesting > 0
  proved require @phase() is some(:reported(:accepted) | :unwinding) and @clock.stopped_at is none

  claim is_orderly(old @stack.slots, @stack.slots, result)
  claim @reports_rightly(old self, result)
  claim @has_unwound(old self, result) and @history.has_same_entries(old @history)
  claim @has_told_what_runs(old self, result) and @has_superseded_rightly(old self, result)
  claim @has_kept_watch(old self, now, result)
  claim @has_kept_time(old self, now, result)

  if @drop_frames() is some(frame) { return @start_cleanup(frame, now) }
  if @top().keep > @faulting_base() { return @land() }
  if @nesting == 1 { @end() } else { @supersede() }
}

// The height above which frames belong to the code that raised the fault on top.
fn Thread.faulting_base(self) -> Size {
  require @nesting > 0

  @base_at(@nesting - 1)
}

// Removes the faulting code's frames that the unwind doesn't keep, but stops after one that has a
// cleanup, and returns that one.
fn Thread.drop_frames(edit self) -> Frame? {
  require @nesting > 0
  proved require @phase() is some(:reported(:accepted) | :unwinding) and @clock.stopped_at is none

  level = @nesting - 1
  keep = @top().keep
  floor = max(keep, @faulting_base())

  // A fault in a cleanup is offered to the accepting frame, and not to the frames inside it.
  @stack.rewind_chain(keep)
  cleanup = @stack.unwind(floor)
  @watchdogs.drop_above(@stack.height())
  @reserved[level].base = @stack.height()
  @reserved[level].phase = :unwinding
  cleanup
}

// The cleanup's time runs from now.
fn Thread.start_cleanup(edit self, frame: Frame, now: Duration) -> Step {
  require @nesting > 0
  proved require @has_dropped_frames()

  @top().phase = :in_cleanup(@clock.read(now))
  :call_cleanup(frame)
}

// The frame that accepted is on top, so the thread goes on in that.
fn Thread.land(edit self) -> Step {
  require @nesting > 0 and 0 < @top().keep <= @stack.height()
  proved require @has_dropped_frames() and @faulting_base() < @top().keep == @stack.height()

  height = @top().keep
  @watchdogs.drop_above(height - 1)  // If it lands in a watchdog, that's now an ordinary frame.
  @nesting -= 1
  :land(Landing { frame: @stack.slots[height - 1].frame, height, nesting: @nesting })
}

// An outside handler accepted, and no frame is left.
fn Thread.end(edit self) -> Step {
  proved require @nesting == 1 and @has_dropped_frames() and @stack.height() == 0

  @nesting = 0
  @life = :unwound
  :thread_ended
}

// The handler or cleanup that faulted has lost all its frames and will never return, so this fault
// takes the place of the one that it was running for. Any sooner, and a cleanup that keeps setting
// itself up again would never reach the limit. Any later, and a row of cleanups that each fault
// once would.
fn Thread.supersede(edit self) -> Step {
  require @nesting > 1
  proved require @has_dropped_frames() and @top().keep <= @faulting_base() == @stack.height()

  level = @nesting - 1
  @reserved.swap(level, level - 1)
  if @reserved[level].phase is :in_handler {
    @reserved[level].phase = :reported(:superseded)
    @history = proof_only(@history.reported(@reserved[level].number, :superseded))
    return :decided(:superseded)
  }

  @nesting = level
  :cleanup_superseded
}
