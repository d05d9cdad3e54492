// How a thread's state agrees with its history. None of this is compiled.

part of thread

// The number of the fault on top, which is the one that's being dispatched.
pub spec fn Thread.newest(self) -> Size? {
  if @nesting == 0 { none } else { @top().number }
}

// The request that the thread is waiting to have answered. `id` is its own.
pub spec fn Thread.awaited(self, id: ThreadId) -> Request? {
  some(:waiting(wait)) = @phase() else return none
  Wait { role, server, deadline } = wait
  Request { thread: id, number: @top().number, fault: @top().fault, role, server, deadline }
}

pub spec fn Thread.has_changed_only_newest(self, before: Thread) -> Bool {
  number = @newest() else return false
  before.newest() == some(number)
    and @history.accounts.size == before.history.accounts.size
    and every index, account in @history.accounts {
      index + 1 == number or account == before.history.accounts[index]
    }
}

pub spec fn Thread.has_made(self, move: Move, before: Thread, step: Step) -> Bool {
  number = @newest() else return false
  step == move.step and @history.of(number) == move.account and @has_changed_only_newest(before)
}

// Whether a step has reported the newest fault for the first time if it says so, and else none.
pub spec fn Thread.has_reported(self, before: History, step: Step?) -> Bool {
  some(:decided(outcome)) = step else return @history.has_reported_only(before, 0)
  number = @newest() else return false
  @history.has_reported_only(before, number)
    and before.of(number).outcome is none
    and @history.of(number).outcome == some(outcome)
}

// What every move does about answers, timeouts and reports.
pub spec fn Thread.reports_rightly(self, before: Thread, step: Step?) -> Bool {
  opaque

  @history.has_no_new_answer(before.history)
    and @history.times_out_only_sent(before.history, step)
    and @has_reported(before.history, step)
    and (step is none or (step is some(:decided(_))) == (@phase() is some(:reported(_))))
    and if before.phase() is some(:decided(outcome)) {
      step == some(Step.decided(outcome))
    } else {
      true
    }
}

spec fn Dispatch.reported_outcome(self) -> Outcome? {
  match @phase {
    :reported(outcome) => outcome
    :unwinding | :in_cleanup(_) => :accepted
    else => none
  }
}

spec fn Dispatch.agrees_with(self, account: Account, level: Int) -> Bool {
  account.fault == @fault
    and account.during == @during
    and account.overdue_for == @overdue_for
    and account.outcome == @reported_outcome()
    and (account.outcome is not none or account.level == level)
    and match @phase {
      :waiting(wait) => account.awaited() == some(Party.outside(wait.role, wait.server))
      :in_handler => account.awaited() is some(:frame(_))
      :decided(:accepted) | :reported(:accepted) | :unwinding | :in_cleanup(_) =>
        account.last_reply() is some(:answered(:accept))
      else => true
    }
}

// Whether those who have been asked so far explain the phase that the fault is in.
spec fn Dispatch.follows_from(self, entries: [Entry]) -> Bool {
  opaque

  is_in_order(entries) and match @phase {
    :offering(role) => may_go_on(entries, place_of(role))
    :searching => may_go_on(entries, :frames)
    :decided(outcome) | :reported(outcome) => bears_out(entries, outcome)
    else => true
  }
}

// An accepted fault keeps the frames up to the one that accepted it.
spec fn Dispatch.keeps_acceptor(self, account: Account, slots: [Slot]) -> Bool {
  @phase is not :decided(:accepted) | :reported(:accepted) | :unwinding | :in_cleanup(_)
    or (@keep == account.last_height() and account.is_last_on(slots))
}

spec fn are_faults_accounted_for(faults: [Dispatch], count: Int, history: History) -> Bool {
  require 0 <= count <= faults.size

  every level in 0..count {
    history.has(faults[level].number)
      and faults[level].agrees_with(history.of(faults[level].number), level)
  }
}

// A fault stays on the reserved stack until it has been reported.
spec fn is_no_fault_lost(faults: [Dispatch], count: Int, history: History) -> Bool {
  require 0 <= count <= faults.size

  every index, account in history.accounts {
    account.outcome is not none
      or (0 <= account.level < count and faults[account.level].number == index + 1)
  }
}
