// How a thread's state agrees with its history. None of this is compiled.

part of thread

// The number of the fault on top, which is the one that's being dispatched.
pub spec fn Thread.newest(self) -> Size? {
  if @nesting == 0 { none } else { @top().number }
}

// The request that the thread is waiting to have answered. `id` is its own.
pub spec fn Thread.awaited(self, id: ThreadId) -> Request? {
  some(:waiting(wait)) = @phase() else return none
  @top().request(id, wait)
}

// Whether a step has reported the newest fault for the first time if it says so, and else none.
pub spec fn Thread.has_reported(self, before: Thread, step: Step?) -> Bool {
  some(:decided(outcome)) = step else return @history.has_reported_only(before.history, 0)
  number = @newest() else return false
  @history.has_reported_only(before.history, number)
    and before.history.of(number).outcome is none
    and @history.of(number).outcome == some(outcome)
}

spec fn Dispatch.reported_outcome(self) -> Outcome? {
  match @phase {
    :reported(outcome) => outcome
    :unwinding | :in_cleanup => :accepted
    else => none
  }
}

spec fn Dispatch.agrees_with(self, account: Account, level: Int) -> Bool {
  account.fault == @fault
    and account.during == @during
    and account.outcome == @reported_outcome()
    and (account.outcome is not none or account.level == level)
    and match @phase {
      :waiting(wait) => account.awaited() == some(Party.outside(wait.role, wait.server))
      :in_handler => account.awaited() is some(:frame(_))
      :decided(:accepted) | :reported(:accepted) | :unwinding | :in_cleanup =>
        account.last_reply() is some(:answered(:accept))
      else => true
    }
}

spec fn are_faults_accounted_for(faults: [Dispatch], count: Int, history: History) -> Bool {
  require 0 <= count <= faults.size

  every level in 0..count {
    history.has(faults[level].number)
      and faults[level].agrees_with(history.of(faults[level].number), level)
  }
}

// A fault stays on the reserved stack until it has been reported.
spec fn is_no_fault_lost(faults: [Dispatch], count: Int, history: History) -> Bool {
  require 0 <= count <= faults.size

  every index, account in history.accounts {
    account.outcome is not none
      or (0 <= account.level < count and faults[account.level].number == index + 1)
  }
}
