// A kernel's exception dispatcher, for simulated faults.
//
// It runs none of its caller's code and reads no clock. Tell it what a thread does, and after a
// fault call `step`, and do what that says, until the thread goes on or ends.

pub module
must only panic explicitly

import idmap { Id, IdMap }
import ./protocol
import ./stack
import ./thread { Thread }

pub type Answer = protocol.Answer
pub type Cause = protocol.Cause
pub type Fault = protocol.Fault
pub type Frame = stack.Frame
pub type Landing = protocol.Landing
pub type NestingLimit = protocol.NestingLimit
pub type Outcome = protocol.Outcome
pub type Refusal = protocol.Refusal
pub type Step = protocol.Step

// An id is never given out twice. Use it only with the Kernel that it came from.
pub type ProcessId = Id<Process>
pub type ThreadId = Id<Member>

pub type Process { has_ended: Bool = false }
pub type Member { process: ProcessId, thread: Thread }

pub type Kernel { max_nesting: NestingLimit, processes: IdMap<Process>, threads: IdMap<Member> }

pub fn Kernel.new(max_nesting: NestingLimit = 4) -> Kernel {
  Kernel { max_nesting, processes: IdMap.new(), threads: IdMap.new() }
}

pub fn Kernel.add_process(edit self) -> ProcessId { @processes.add(Process {}) }

// Kills the process, if it hasn't ended, and forgets it. No cleanup runs. Its threads stay until
// they're removed, so that `step` can report the faults that they were dispatching.
pub fn Kernel.remove_process(edit self, process: ProcessId) fails Refusal {
  if @processes.remove(process) is none { fail :no_such_process }
}

pub fn Kernel.is_process_alive(self, process: ProcessId) -> Bool {
  @processes.get(process) is some(found) and not found.has_ended
}

// Adds a thread with no frames, and reserves all the memory that dispatching its faults will need.
pub fn Kernel.add_thread(edit self, process: ProcessId) -> ThreadId fails Refusal {
  if not @processes.has(process) { fail :no_such_process }
  if not @is_process_alive(process) { fail :ended }
  @threads.add(Member { process, thread: Thread.new(@max_nesting) })
}

// Forgets a thread that has ended, or has left all its frames. It's refused while that would lose a
// cleanup or the report of a fault.
pub fn Kernel.remove_thread(edit self, thread: ThreadId) fails Refusal {
  member = @threads.get(thread) else fail :no_such_thread
  has_live_frames = member.thread.stack.height() > 0 and @is_process_alive(member.process)
  if has_live_frames or member.thread.nesting > 0 { fail :in_use }
  _ = @threads.remove(thread)
}

// Returns a thread's frames, outermost first, even if its process has ended.
pub fn Kernel.frames(self, thread: ThreadId) -> List<Frame> fails Refusal {
  member = @threads.get(thread) else fail :no_such_thread
  member.thread.stack.slots.map(slot => slot.frame)
}

// The thread calls a function.
pub fn Kernel.enter(edit self, thread: ThreadId, frame: Frame) fails Refusal {
  @live_thread(thread).enter(frame)
}

// The thread returns from a function. If the frame has a cleanup, run that next, as ordinary code.
pub fn Kernel.leave(edit self, thread: ThreadId) -> Frame fails Refusal {
  @live_thread(thread).leave()
}

// The thread faults, in its own code, a handler or a cleanup, and is stopped. Call `step` next.
pub fn Kernel.raise(edit self, thread: ThreadId, fault: Fault) fails Refusal {
  @live_thread(thread).raise(fault)
}

// The handler that `step` called for returns.
pub fn Kernel.answer(edit self, thread: ThreadId, answer: Answer) fails Refusal {
  @live_thread(thread).answer(answer)
}

// The cleanup that `step` called for returns.
pub fn Kernel.finish_cleanup(edit self, thread: ThreadId) fails Refusal {
  @live_thread(thread).finish_cleanup()
}

// Moves the thread's dispatch on, and says what to do next.
pub fn Kernel.step(edit self, thread: ThreadId) -> Step fails Refusal {
  edit member = @threads.get(thread) else fail :no_such_thread
  edit process = @processes.get(member.process) else return member.thread.step_in_ended_process()
  if process.has_ended { return member.thread.step_in_ended_process() }

  step = member.thread.step()
  if step is :decided(:unhandled | :too_deep) { process.has_ended = true }
  step
}

fn Kernel.live_thread(self, thread: ThreadId) -> edit Thread fails Refusal {
  edit member = @threads.get(thread) else fail :no_such_thread
  if @processes.get(member.process)?.has_ended else true { fail :ended }
  member.thread
}
