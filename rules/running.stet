// Which of a thread's handlers and cleanups are running. None of this is compiled.

part of thread

// The code that a step can call for.
pub type Called = handler | cleanup

pub spec fn Phase.is_in(self, called: Called) -> Bool {
  match called {
    :handler => self is :in_handler
    :cleanup => self is :in_cleanup(_)
  }
}

// The faults that have a handler or a cleanup running for them, oldest first.
pub spec fn Thread.running(self) -> [Dispatch] {
  idle = match @phase() {
    none | some(:in_handler | :in_cleanup(_)) => 0
    some(:reported(:superseded)) => 2  // That fault, and the one that superseded it.
    else => 1
  }

  @reserved[..@nesting - idle]
}

// Whether a caller that goes by this step still knows just what's running.
pub spec fn Thread.has_told_what_runs(self, before: Thread, step: Step?) -> Bool {
  opaque

  match step {
    some(:call_handler(_, _)) => is_one_more(@running(), before.running(), :handler)
    some(:call_cleanup(_)) => is_one_more(@running(), before.running(), :cleanup)
    some(:decided(:superseded)) => is_one_more(before.running(), @running(), :handler)
    some(:cleanup_superseded) => is_one_more(before.running(), @running(), :cleanup)
    some(:land(landing)) => @running() == before.running() and landing.nesting == @running().size
    some(:thread_ended) => before.running().is_empty()
    else => @running() == before.running()
  }
}

// Whether a move of an unwind has cut short the innermost running handler or cleanup if it had to,
// and not otherwise. It has to once its own frames are gone, if the fault was accepted outside it.
pub spec fn Thread.has_superseded_rightly(self, before: Thread, step: Step?) -> Bool {
  opaque

  if not before.has_accepted_fault() { return false }
  base = before.running().last()?.base else return true
  is_accepted_outside = before.history.of(before.leading_fault()).last_height() <= base
  match step {
    some(:decided(:superseded) | :cleanup_superseded) =>
      is_accepted_outside and @stack.slots.size == base
    some(:land(_)) => not is_accepted_outside
    else => @stack.slots.size >= base
  }
}

// Whether `more` is `fewer`, and then one fault with this running for it.
pub spec fn is_one_more(more: [Dispatch], fewer: [Dispatch], called: Called) -> Bool {
  more.size == fewer.size + 1 and fewer.is_prefix_of(more) and more[fewer.size].phase.is_in(called)
}
