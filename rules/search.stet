// The order of asking, written out plainly for `step` to be proved against. None of this is
// compiled.

import ../faults { ThreadId }
import ../protocol { Answer, Outcome, OutsideHandler, Request, Role, Step }
import ../record { Entry, Party }
import ../stack { Frame }
import ./history { Account }

// The places in the chain, in order.
pub type Place = debugger | frames | process_handler | system_handler | nobody

pub spec fn place_of(role: Role) -> Place {
  match role {
    :debugger => :debugger
    :process_handler => :process_handler
    :system_handler => :system_handler
  }
}

pub spec fn place_after(role: Role) -> Place {
  match role {
    :debugger => :frames
    :process_handler => :system_handler
    :system_handler => :nobody
  }
}

spec fn place_in_chain(party: Party) -> Place {
  match party {
    :frame(_) => :frames
    :outside(role, _) => place_of(role)
  }
}

// Whether someone at this place may be asked after this entry.
spec fn leads_to(entry: Entry, place: Place) -> Bool {
  entry.reply is :answered(:pass) | :died | :timed_out | :silent | :own_fault
    and (Int(place_in_chain(entry.party)) < Int(place)
      or (entry.party is :frame(_) and place is :frames))
}

pub spec fn may_go_on(entries: [Entry], place: Place) -> Bool {
  last = entries.last() else return true
  leads_to(last, place)
}

// Whether the entries go down the chain, with nobody asked until the one before has declined.
pub spec fn is_in_order(entries: [Entry]) -> Bool {
  every index in 1..entries.size {
    leads_to(entries[index - 1], place_in_chain(entries[index].party))
  }
}

// Whether the entries bear out this outcome.
pub spec fn bears_out(entries: [Entry], outcome: Outcome) -> Bool {
  reply = entries.last()?.reply
  match outcome {
    :resumed => reply is some(:answered(:resume))
    :accepted => reply is some(:answered(:accept))
    :unhandled => may_go_on(entries, :nobody)
    :too_deep => entries.is_empty()
    :superseded => entries.last() is some(Entry { party: :frame(_), reply: :interrupted })
    :process_ended => reply is not some(:answered(:resume | :accept))
  }
}

// What a fault does next: goes on from a place in the chain, or is reported with an outcome.
pub type Next = ask(Place) | report(Outcome)

pub spec fn next_after(answer: Answer, onward: Place) -> Next {
  match answer {
    :pass => if onward is :nobody { :report(:unhandled) } else { :ask(onward) }
    :resume => :report(:resumed)
    :accept => :report(:accepted)
  }
}

pub spec data Seat { handler: OutsideHandler, is_alive: Bool, is_silent: Bool }

// Everyone who could be asked next about one fault. `frame` is at `height`. It's the watchdog that
// the fault is sent to if `is_sent`, and else the innermost in line.
pub spec data Chain {
  thread: ThreadId,
  number: Size,
  debugger: Seat?,
  frame: Frame?,
  height: Size,
  is_sent: Bool,
  process_handler: Seat?,
  system_handler: Seat?,
}

// What a step says, and what the fault's account is afterward.
pub spec data Move { step: Step, account: Account }

// Goes down the chain from this place, as far as the first who can be asked.
pub spec fn Chain.search(self, from: Place, account: Account, now: Duration) -> Move {
  match from {
    :debugger => @from_debugger(account, now)
    :frames => @from_frames(account, now)
    :process_handler => @from_process_handler(account, now)
    :system_handler => @from_system_handler(account, now)
    :nobody => unhandled(account)
  }
}

spec fn Chain.from_debugger(self, account: Account, now: Duration) -> Move {
  @send(:debugger, @debugger, account, now)
    else @from_frames(@skip(:debugger, @debugger, account), now)
}

spec fn Chain.from_frames(self, account: Account, now: Duration) -> Move {
  frame = @frame else return @from_process_handler(account, now)
  asked = account.asked_frame(frame, @height, @is_sent)
  Move { step: :call_handler(frame, account.fault), account: asked }
}

spec fn Chain.from_process_handler(self, account: Account, now: Duration) -> Move {
  @send(:process_handler, @process_handler, account, now)
    else @from_system_handler(@skip(:process_handler, @process_handler, account), now)
}

spec fn Chain.from_system_handler(self, account: Account, now: Duration) -> Move {
  @send(:system_handler, @system_handler, account, now)
    else unhandled(@skip(:system_handler, @system_handler, account))
}

spec fn unhandled(account: Account) -> Move {
  Move { step: :decided(:unhandled), account: account.reported(:unhandled) }
}

// Asks an outside handler, or returns none if there's nobody in its seat who can answer.
spec fn Chain.send(self, role: Role, seat: Seat?, account: Account, now: Duration) -> Move? {
  Seat { handler, is_alive, is_silent } = try seat
  if not is_alive or is_silent or handler.server == @thread { return none }
  request = Request {
    thread: @thread,
    number: @number,
    fault: account.fault,
    role,
    server: handler.server,
    deadline: now + handler.timeout,
  }

  Move { step: :send(request), account: account.asked(:outside(role, handler.server)) }
}

// Notes why an outside handler can't answer. One that isn't set gets no entry.
spec fn Chain.skip(self, role: Role, seat: Seat?, account: Account) -> Account {
  Seat { handler, is_alive, .. } = seat else return account
  asked = account.asked(:outside(role, handler.server))
  if handler.server == @thread { return asked.heard(:own_fault) }
  asked.heard(if not is_alive { :died } else { :silent })
}
