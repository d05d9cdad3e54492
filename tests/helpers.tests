import ../faults {
  Allowance, Answer, Fault, Frame, Kernel, NestingLimit, OutsideHandler, ProcessId, Request, Role,
  Step, ThreadId, Timeout, Watchdog,
}

pub const crash = Fault { cause: :bad_access, address: 5 }
pub const second_crash = Fault { cause: :divide_by_zero, address: 0x20 }

// The fault that a step raises for the watchdog whose frame has this id.
pub fn overdue(id: u64) -> Fault { Fault { cause: :overdue, address: id } }

pub const reader = Frame { id: 1, has_handler: true }

pub fn plain(id: u64) -> Frame { Frame { id } }
pub fn handler(id: u64) -> Frame { Frame { id, has_handler: true } }
pub fn cleanup(id: u64) -> Frame { Frame { id, has_cleanup: true } }
pub fn both(id: u64) -> Frame { Frame { id, has_handler: true, has_cleanup: true } }

// A kernel, and the one thread that a test is mostly about. A method that takes `on` can be used on
// another thread instead.
pub data Rig { kernel: Kernel, process: ProcessId, thread: ThreadId, now: Duration = 0s }

pub fn Rig.new(frames: [Frame], max_nesting: NestingLimit = 4) -> Rig {
  var kernel = Kernel.new(max_nesting)
  process = kernel.add_process()
  thread = kernel.add_thread(process)
  for frame in frames { kernel.enter(thread, frame) }
  Rig { kernel, process, thread }
}

// The reader is frame 1, and a watchdog. It has called a voice, which is frame 2.
pub fn speaking(max_nesting: NestingLimit = 4) -> Rig {
  var rig = Rig([], max_nesting)
  rig.watch(handler(1), 100ms, 2)
  rig.enter(both(2))
  rig
}

pub fn Rig.enter(edit self, frame: Frame) { @kernel.enter(@thread, frame) }
pub fn Rig.deadline(self) -> Duration? { @kernel.next_deadline(@thread) }
pub fn Rig.sent_to(self) -> Frame? { @kernel.sent_to(@thread) }
pub fn Rig.step(edit self, on: ThreadId? = none) -> Step { @kernel.step(on else @thread, @now) }
pub fn Rig.record(self, on: ThreadId? = none) -> Text { "{@kernel.record(on else @thread)}" }
pub fn Rig.ids(self) -> List<u64> { @kernel.frames(@thread).map(frame => frame.id) }

pub fn Rig.watch(edit self, frame: Frame, limit: Timeout, allowance: Allowance) {
  @kernel.enter_watchdog(@thread, frame, Watchdog { limit, allowance }, @now)
}

// An outside handler, and the process of its own that serves it.
pub data Service { process: ProcessId, handler: OutsideHandler }

pub fn Rig.attach(edit self, role: Role, timeout: Timeout = 1s) -> Service {
  process = @kernel.add_process()
  outside = OutsideHandler { server: @kernel.add_thread(process), timeout }
  match role {
    :debugger => @kernel.set_debugger(@process, outside)
    :process_handler => @kernel.set_process_handler(@process, outside)
    :system_handler => @kernel.set_system_handler(outside)
  }

  Service { process, handler: outside }
}

pub fn sent(step: Step) -> Request {
  :send(request) = step else panic("the step isn't a request")
  request
}

// Each of these does one thing, and returns the thread's step that follows.

pub fn Rig.step_at(edit self, now: Duration, on: ThreadId? = none) -> Step {
  @now = now
  @step(on)
}

pub fn Rig.raise(edit self, fault: Fault = crash, on: ThreadId? = none) -> Step {
  @kernel.raise(on else @thread, fault)
  @step(on)
}

pub fn Rig.answer(edit self, answer: Answer, on: ThreadId? = none) -> Step {
  @kernel.answer(on else @thread, answer)
  @step(on)
}

pub fn Rig.reply(edit self, request: Request, answer: Answer) -> Step {
  @kernel.reply(request, answer, @now)
  @step(request.thread)
}

pub fn Rig.finish_cleanup(edit self) -> Step {
  @kernel.finish_cleanup(@thread)
  @step()
}
