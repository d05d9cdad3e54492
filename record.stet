// The account of one fault: who was asked, and what they answered.

import ./faults { ThreadId }
import ./protocol { Answer, Fault, Outcome, Role }
import ./stack { Frame }

// An outside handler is named by its role and its server.
pub type Party = frame(Frame) | outside(Role, ThreadId)

pub type Reply =
  | answered(Answer)
  | died  // Its server ended, before the request or while the fault waited.
  | timed_out
  | silent       // It's a debugger that timed out earlier and isn't back, so it wasn't asked.
  | own_fault    // Its server is the faulting thread, which is stopped and so can't answer.
  | interrupted  // It was still being asked when the fault was superseded or its process ended.

pub data Entry { party: Party, reply: Reply }

// `number` counts the thread's faults from 1. If this one happened in a handler or a cleanup,
// `during` is the number of the fault that that was running for. `sent_to` is the watchdog that it
// was sent to, skipping any frames inside that. The entries are in the order of asking.
pub data Record {
  number: Size,
  during: Size?,
  fault: Fault,
  sent_to: Frame? = none,
  entries: List<Entry>,
  outcome: Outcome,
}

Record is Shown {
  fn text(self) -> Text {
    var text = "fault {@number}"
    if @during is some(outer) { text.add(" (during fault {outer})") }
    text.add(", {@fault.cause} at 0x{@fault.address.hex(1)}")
    if @sent_to is some(watchdog) { text.add(" (sent to watchdog {watchdog.id})") }
    text.add(":")
    for entry in @entries { text.add(" {entry.party.name()} {entry.reply.words()};") }
    text.add(" {@outcome.name}")
    text
  }
}

fn Party.name(self) -> Text {
  match self {
    :frame(frame) => "frame {frame.id}"
    :outside(role, _) => role.name
  }
}

fn Reply.words(self) -> Str {
  match self {
    :answered(:pass) => "passed"
    :answered(:resume) => "resumed"
    :answered(:accept) => "accepted"
    :died => "died"
    :timed_out => "timed out"
    :silent => "was silent"
    :own_fault => "was the faulting thread"
    :interrupted => "was interrupted"
  }
}
