// What the dispatcher and its caller say to each other.

import ./faults { ThreadId }
import ./stack { Frame }

// How many faults a thread may be dispatching at once. At 1, no handler or cleanup may fault.
pub type NestingLimit = u16 where it >= 1

pub type Cause =
  | bad_access
  | illegal_instruction
  | divide_by_zero
  | stack_overflow
  | breakpoint
  | overdue  // A watchdog's deadline has come, and the address is its frame's id.
  | other(u32)

// The dispatcher carries a fault to the handlers, and never looks inside it.
pub data Fault { cause: Cause, address: u64 = 0 }

pub type Answer =
  | pass    // Ask the next handler.
  | resume  // The cause is mended, so go on from the fault, with nothing unwound.
  | accept  // Unwind to the handler's frame. From outside, unwind the whole thread and end it.

pub type Role = debugger | process_handler | system_handler
pub type Timeout = Duration where it > 0s

// A handler that is reached by a message. It's dead once the thread that serves it has ended.
pub data OutsideHandler { server: ThreadId, timeout: Timeout }

pub type Allowance = Int where it >= 0

// How long the code inside a frame may run, and how many faults it may have, before the frame's
// handler is called ahead of that code's own.
pub data Watchdog { limit: Timeout, allowance: Allowance }

// The message to an outside handler, which hands it back with its answer. `number` counts the
// thread's faults from 1, so that an answer can't be taken for that of another fault.
pub data Request {
  thread: ThreadId,
  number: Size,
  fault: Fault,
  role: Role,
  server: ThreadId,
  deadline: Duration,
}

pub type Outcome =
  | resumed
  | accepted
  | unhandled      // Nobody took the fault, so its process ends.
  | too_deep       // It was nested beyond the limit, so nobody was asked, and its process ends.
  | superseded     // Its handler faulted, and that was accepted further out. Drop that handler.
  | process_ended  // Something else ended the process first.

// Where a thread goes on after an unwind. The frame is now its innermost, and there are `height`
// frames in all. `nesting` counts the handlers and cleanups that are still running, which are those
// that have neither returned nor been superseded. The frame belongs to the last of them, if any.
pub data Landing { frame: Frame, height: Size, nesting: Size = 0 }

// What the caller should do next for a thread.
pub type Step =
  | run  // The dispatcher has nothing to do, so let the thread run.
  | call_handler(Frame, Fault)  // Run the frame's handler, and then call `answer`.
  | send(Request)  // Deliver this to its server, and pass the answer to `reply`.
  | wait(Duration)  // Step again after a reply, after the server ends, or at this deadline.
  | decided(Outcome)  // The search is over, with nothing unwound for it yet. Call `record`.
  | call_cleanup(Frame)  // Run the frame's cleanup, and then call `finish_cleanup`.
  | cleanup_superseded  // Drop the innermost running cleanup: its fault was accepted outside it.
  | resume  // Go on from the instruction that faulted.
  | land(Landing)  // Go on in the frame that accepted the fault.
  | thread_ended
  | process_ended

// Why a call was refused. A refused call changes nothing.
pub table Refusal | message: Str {
  no_such_process | "there's no such process"
  no_such_thread  | "there's no such thread"
  ended           | "the thread or its process has ended"
  stopped         | "the thread is stopped while its fault is dispatched"
  no_frame        | "the running code has no frame of its own to leave"
  not_called      | "the thread isn't running that kind of handler or cleanup"
  frames_left     | "the handler or cleanup hasn't left all the frames that it entered"
  not_awaited     | "the request has been answered or given up on"
  no_record       | "the thread's last step didn't decide a fault"
  in_use          | "the thread still has frames to leave, or faults to step through"
  no_handler      | "a watchdog's frame has to have a handler"
}

Refusal is Shown {
  fn text(self) -> Text { @message }
}
