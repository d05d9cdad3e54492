// One thread's frames, and the dispatch of its faults: first a search, and then an unwind.

must only panic explicitly

import ./faults { ProcessId, ThreadId }
import ./protocol { Answer, Fault, Landing, NestingLimit, Outcome, Refusal, Request, Role, Step }
import ./record { Entry, Record, Reply }
import ./stack { Frame, Stack }

pub type Phase =
  | offering(Role)
  | waiting(Wait)
  | searching
  | in_handler
  | decided(Outcome)  // The caller hasn't been told yet.
  | reported(Outcome)
  | unwinding
  | in_cleanup

pub data Wait { role: Role, server: ThreadId, deadline: Duration }

// How an outside handler's turn went.
pub data Turn { server: ThreadId, reply: Reply }

// The state of one fault's dispatch. Its size is fixed, however many frames are asked: no frame is
// unwound before the fault is reported, so the record can read them off the chain.
pub data Dispatch {
  number: Size,
  during: Size? = none,
  fault: Fault,
  phase: Phase,

  // The heights of the handler that was next in line at the fault, and of the last one asked.
  first: Size,
  last: Size = 0,

  // The reply of the last frame that was asked. Those before it all passed.
  last_reply: Reply = :interrupted,
  turns: [Turn?; 3] = [none; 3],

  // The frames above this height belong to the handler or cleanup that is running for this fault.
  base: Size,

  // How many frames are kept by the unwind, once a handler has accepted. None, if it's outside.
  keep: Size = 0,
}

const vacant = Dispatch {
  number: 0,
  fault: Fault { cause: :other(0) },
  phase: :searching,
  first: 0,
  base: 0,
}

// The first `nesting` places of the reserved stack hold the faults being dispatched, oldest first.
// It has one place more than the limit, so that the fault that goes too deep is reported too.
pub type Thread {
  pub readonly process: ProcessId,
  pub readonly stack: Stack,
  reserved: List<Dispatch>,
  pub readonly nesting: Size = 0,
  fault_count: Size = 0,
  pub readonly has_ended: Bool = false,
}

pub fn Thread.new(process: ProcessId, max_nesting: NestingLimit) -> Thread {
  Thread { process, stack: Stack.new(), reserved: List.filled(max_nesting + 1, vacant) }
}

// The fault that was raised last.
fn Thread.top(self) -> edit Dispatch {
  require @nesting > 0

  @reserved[@nesting - 1]
}

// Whether the thread is in its own code, a handler or a cleanup, and not stopped in the dispatcher.
fn Thread.is_running(self) -> Bool { @nesting == 0 or @top().phase is :in_handler | :in_cleanup }

// The height above which frames belong to the code that `nesting` faults have led to.
fn Thread.base_at(self, nesting: Size) -> Size {
  require nesting <= @nesting

  if nesting == 0 { 0 } else { @reserved[nesting - 1].base }
}

pub fn Thread.enter(edit self, frame: Frame) fails Refusal {
  if not @is_running() { fail :stopped }
  @stack.push(frame)
}

pub fn Thread.leave(edit self) -> Frame fails Refusal {
  if not @is_running() { fail :stopped }
  if @stack.height() <= @base_at(@nesting) { fail :no_frame }
  @stack.pop() else fail :no_frame
}

pub fn Thread.raise(edit self, fault: Fault) fails Refusal {
  if not @is_running() { fail :stopped }
  is_too_deep = @nesting == @reserved.size - 1
  @fault_count += 1
  @reserved[@nesting] = Dispatch {
    number: @fault_count,
    during: if @nesting == 0 { none } else { @top().number },
    fault,
    phase: if is_too_deep { :decided(:too_deep) } else { :offering(:debugger) },
    first: @stack.next_handler,
    base: @stack.height(),
  }

  @nesting += 1
}

pub fn Thread.answer(edit self, answer: Answer) fails Refusal {
  if @nesting == 0 or @top().phase is not :in_handler { fail :not_called }
  if @stack.height() > @top().base { fail :frames_left }

  edit top = @top()
  top.last_reply = :answered(answer)
  match answer {
    :pass => top.phase = :searching
    :resume => top.phase = :decided(:resumed)
    :accept => {
      top.keep = top.last
      top.phase = :decided(:accepted)
    }
  }
}

pub fn Thread.finish_cleanup(edit self) fails Refusal {
  if @nesting == 0 or @top().phase is not :in_cleanup { fail :not_called }
  if @stack.height() > @top().base { fail :frames_left }
  @top().phase = :unwinding
}

// The phase of the fault that was raised last.
pub fn Thread.phase(self) -> Phase? {
  if @nesting == 0 { none } else { @top().phase }
}

// Starts to wait for an outside handler, and returns the message for it. `id` is this thread's.
pub fn Thread.ask_outside(edit self, id: ThreadId, wait: Wait) -> Request {
  require @nesting > 0

  edit top = @top()
  top.turns[Int(wait.role)] = Turn { server: wait.server, reply: :interrupted }
  top.phase = :waiting(wait)
  top.request(id, wait)
}

pub fn Thread.is_waiting_for(self, request: Request) -> Bool {
  @phase() is some(:waiting(wait)) and @top().request(request.thread, wait) == request
}

fn Dispatch.request(self, thread: ThreadId, wait: Wait) -> Request {
  Request {
    thread,
    number: @number,
    fault: @fault,
    role: wait.role,
    server: wait.server,
    deadline: wait.deadline,
  }
}

// Ends an outside handler's turn, which is none if no handler is set. No answer counts as a pass.
pub fn Thread.end_turn(edit self, role: Role, turn: Turn?) {
  require @nesting > 0

  edit top = @top()
  top.turns[Int(role)] = turn
  top.phase = phase_after(role, if turn?.reply is some(:answered(answer)) { answer } else { :pass })
}

// This is the order of the chain. The frames come after the debugger, and lead to the process
// handler.
table phase_after(role: Role, answer: Answer) -> Phase {
  _                | :resume => :decided(:resumed)
  _                | :accept => :decided(:accepted)
  :debugger        | :pass   => :searching
  :process_handler | :pass   => :offering(:system_handler)
  :system_handler  | :pass   => :decided(:unhandled)
}

// Takes the next step, or returns none if it's an outside handler's turn.
pub fn Thread.step(edit self) -> Step? {
  if @nesting == 0 {
    return if @has_ended { :thread_ended } else { :run }
  }

  match @top().phase {
    :offering(_) | :waiting(_) => none
    :in_handler | :in_cleanup => :run
    :searching => @ask_next_frame()
    :decided(outcome) => @report(outcome)
    :reported(:resumed) => {
      @stack.rewind_chain(@top().first)
      @nesting -= 1
      :resume
    }
    :reported(:accepted) | :unwinding => @unwind()
    :reported(:superseded) => {
      @nesting -= 1
      @unwind()
    }
    :reported(:unhandled | :too_deep | :process_ended) => @step_in_ended_process()
  }
}

// Gives up the thread's faults, and reports each that hasn't been reported. No frame is touched.
pub fn Thread.step_in_ended_process(edit self) -> Step {
  while @nesting > 0 {
    match @top().phase {
      :offering(_) | :waiting(_) | :searching | :in_handler => return @report(:process_ended)
      :decided(outcome) => return @report(outcome)
      :reported(_) | :unwinding | :in_cleanup => @nesting -= 1
    }
  }

  :process_ended
}

// Returns the record of the fault that the last step decided.
pub fn Thread.record(self) -> Record fails Refusal {
  some(:reported(outcome)) = @phase() else fail :no_record
  top = @top()
  var entries = List<Entry>()
  top.add_turn(edit entries, :debugger)
  if top.last > 0 {
    frames = @stack.handlers_between(top.first, top.last)
    for index, frame in frames {
      reply: Reply = if index == frames.size - 1 { top.last_reply } else { :answered(:pass) }
      entries.push(Entry { party: :frame(frame), reply })
    }
  }

  top.add_turn(edit entries, :process_handler)
  top.add_turn(edit entries, :system_handler)
  Record { number: top.number, during: top.during, fault: top.fault, entries, outcome }
}

fn Dispatch.add_turn(self, edit entries: List<Entry>, role: Role) {
  if @turns[Int(role)] is some(turn) {
    entries.push(Entry { party: :outside(role, turn.server), reply: turn.reply })
  }
}

fn Thread.ask_next_frame(edit self) -> Step? {
  require @nesting > 0

  height = @stack.next_handler
  frame = @stack.take_handler() else {
    @top().phase = :offering(:process_handler)
    return none
  }

  edit top = @top()
  top.last = height
  top.last_reply = :interrupted
  top.phase = :in_handler
  :call_handler(frame, top.fault)
}

fn Thread.report(edit self, outcome: Outcome) -> Step {
  require @nesting > 0

  @top().phase = :reported(outcome)
  :decided(outcome)
}

// Unwinds for the fault on top, as far as the next cleanup, the next report or the accepting frame.
fn Thread.unwind(edit self) -> Step {
  require @nesting > 0

  // A fault in a cleanup is offered to the accepting frame, and not to the frames inside it.
  keep = @top().keep
  @stack.rewind_chain(keep)

  loop {
    outer_base = @base_at(@nesting - 1)
    if @stack.unwind(max(keep, outer_base)) is some(frame) {
      height = @stack.height()
      edit top = @top()
      top.base = height
      top.phase = :in_cleanup
      return :call_cleanup(frame)
    }

    if @nesting == 1 and keep == 0 {
      @nesting = 0
      @has_ended = true
      return :thread_ended
    }

    if keep > outer_base {
      @nesting -= 1
      return :land(Landing { frame: @stack.slots[keep - 1].frame, height: keep, nesting: @nesting })
    }

    // The handler or cleanup that faulted has lost all its frames and will never return, so this
    // fault takes the place of the one that it was running for. Any sooner, and a cleanup that
    // keeps setting itself up again would never reach the limit. Any later, and a row of cleanups
    // that each fault once would.
    @reserved.swap(@nesting - 1, @nesting - 2)
    if @top().phase is :in_handler { return @report(:superseded) }
    @nesting -= 1
  }
}
