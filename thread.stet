// One thread's frames, and the dispatch of its faults: first a search, and then an unwind.

must only panic explicitly

import ./protocol { Answer, Fault, Landing, Outcome, Refusal, Step }
import ./stack { Frame, Stack }

pub type Phase =
  | searching
  | in_handler
  | decided(Outcome)  // The caller hasn't been told yet.
  | reported(Outcome)
  | unwinding
  | in_cleanup

// The state of one fault's dispatch.
pub data Dispatch {
  fault: Fault,
  phase: Phase,

  // The heights of the handler that was next in line at the fault, and of the last one asked.
  first: Size,
  last: Size = 0,

  // How many frames are kept by the unwind, once a handler has accepted.
  keep: Size = 0,
}

pub type Thread { pub readonly stack: Stack, current: Dispatch? = none }

pub fn Thread.new() -> Thread { Thread { stack: Stack.new() } }

pub fn Thread.is_dispatching(self) -> Bool { @current is not none }

pub fn Thread.enter(edit self, frame: Frame) fails Refusal {
  if @is_dispatching() { fail :stopped }
  @stack.push(frame)
}

pub fn Thread.leave(edit self) -> Frame fails Refusal {
  if @is_dispatching() { fail :stopped }
  @stack.pop() else fail :no_frame
}

pub fn Thread.raise(edit self, fault: Fault) fails Refusal {
  if @is_dispatching() { fail :stopped }
  @current = Dispatch { fault, phase: :searching, first: @stack.next_handler }
}

pub fn Thread.answer(edit self, answer: Answer) fails Refusal {
  edit top = @current else fail :not_called
  if top.phase is not :in_handler { fail :not_called }

  match answer {
    :pass => top.phase = :searching
    :resume => top.phase = :decided(:resumed)
    :accept => {
      top.keep = top.last
      top.phase = :decided(:accepted)
    }
  }
}

pub fn Thread.finish_cleanup(edit self) fails Refusal {
  edit top = @current else fail :not_called
  if top.phase is not :in_cleanup { fail :not_called }
  top.phase = :unwinding
}

pub fn Thread.step(edit self) -> Step {
  edit top = @current else return :run
  match top.phase {
    :in_handler | :in_cleanup => :run
    :searching => {
      height = @stack.next_handler
      frame = @stack.take_handler() else return report(edit top, :unhandled)
      top.last = height
      top.phase = :in_handler
      :call_handler(frame, top.fault)
    }
    :decided(outcome) => report(edit top, outcome)
    :reported(:resumed) => {
      @stack.rewind_chain(top.first)
      @current = none
      :resume
    }
    :reported(:accepted) | :unwinding => {
      @stack.rewind_chain(top.keep)
      if @stack.unwind(top.keep) is some(frame) {
        top.phase = :in_cleanup
        return :call_cleanup(frame)
      }

      height = top.keep
      @current = none
      :land(Landing { frame: @stack.slots[height - 1].frame, height })
    }
    :reported(:unhandled | :process_ended) => @step_in_ended_process()
  }
}

// Reports a fault that hasn't been reported, and gives it up. No frame is touched.
pub fn Thread.step_in_ended_process(edit self) -> Step {
  if edit @current is some(top) {
    match top.phase {
      :searching | :in_handler => return report(edit top, :process_ended)
      :decided(outcome) => return report(edit top, outcome)
      :reported(_) | :unwinding | :in_cleanup => @current = none
    }
  }

  :process_ended
}

fn report(edit dispatch: Dispatch, outcome: Outcome) -> Step {
  dispatch.phase = :reported(outcome)
  :decided(outcome)
}
