// A process's own state, and the whole rule of when its debugger is silent.
//
// A debugger falls silent when a request to it times out, unless it has shown a sign of life since
// that request was sent. A sign of life ends the silence. It's either setting the debugger, or a
// reply of its that's taken.

must only panic explicitly

import ./faults { ThreadId }
import ./protocol { OutsideHandler, Request, Role }
import ./thread { Wait }

// A request's place among all those that its kernel has sent to debuggers. "Since" goes by this,
// because several calls may pass the same time. The kernel keeps the latest stamp that it has given
// out, and each thread keeps that of its own latest request.
pub type Stamp { pub readonly place: Size = 0 }

pub fn Stamp.before_any() -> Stamp { Stamp {} }

pub fn Stamp.next(self) -> Stamp {
  Stamp { place: Size.of(@place + 1) else panic("a kernel sends debuggers at most 2^56 requests") }
}

// The debugger's three fields aren't a record of their own, since its padding would add 8 bytes.
pub type Process {
  pub has_ended: Bool = false,
  pub handler: OutsideHandler? = none,
  pub readonly debugger: OutsideHandler? = none,
  pub readonly is_debugger_silent: Bool = false,

  // The requests up to this one were sent before the last sign of life, so they can't silence it.
  pub readonly excused_up_to: Stamp = Stamp {},
}

pub fn Process.new() -> Process { Process {} }

pub fn Process.is_silent(self, role: Role) -> Bool { role is :debugger and @is_debugger_silent }

pub fn Process.set_debugger(edit self, debugger: OutsideHandler?, latest: Stamp) {
  @debugger = debugger
  @note_sign_of_life(latest)
}

// A reply to this request has been taken.
pub fn Process.note_reply(edit self, request: Request, latest: Stamp) {
  if @is_debugged_by(request.role, request.server) { @note_sign_of_life(latest) }
}

// The request with this stamp has timed out.
pub fn Process.note_timeout(edit self, wait: Wait, stamp: Stamp) {
  if @is_debugged_by(wait.role, wait.server) and stamp.place > @excused_up_to.place {
    @is_debugger_silent = true
  }
}

fn Process.note_sign_of_life(edit self, latest: Stamp) {
  @is_debugger_silent = false
  @excused_up_to = latest
}

// Whether a server that was asked in this role was asked as the debugger, and still is that.
fn Process.is_debugged_by(self, role: Role, server: ThreadId) -> Bool {
  role is :debugger and @debugger?.server == some(server)
}

// For claims. Only this module can build a Process.
pub spec fn Process.silenced(self) -> Process { Process { ..self, is_debugger_silent: true } }
