// What a thread's reserved stack may hold, and why a step can't go round it forever. None of this
// is compiled.

part of thread

pub spec fn Thread.max_nesting(self) -> Int { @reserved.size - 1 }

spec fn Dispatch.is_undecided(self) -> Bool {
  @phase is :offering(_) | :waiting(_) | :searching | :in_handler
}

// Every height that the dispatch may still use is within a stack of this height.
spec fn Dispatch.fits(self, height: Int, is_abandoned: Bool) -> Bool {
  @keep <= @base <= height
    and (@phase is :unwinding | :in_cleanup(_) or (@first <= @base and @last <= @base))
    and (@phase is :in_handler | :in_cleanup(_) or is_abandoned or @base == height)
    and (@phase is not :offering(_) | :waiting(_) | :searching or @base == height)
    and (@keep == 0 or (@keep == @last and @last_reply is :answered(:accept)))
    and (@keep == 0 or not @is_undecided())
    and (@phase is not :in_handler or @last > 0)
    and (@sent_to_height == 0 or 0 < @last <= @sent_to_height <= @first)
    and (@overdue_for == 0 or @last <= @overdue_for)
}

// Each move that the caller has no part in makes this smaller. Such a move either takes the newest
// fault to a later place in the chain, or drops it. A fault counts for more than all four places,
// so dropping one is progress wherever the fault under it has got to.
pub spec fn Thread.moves_left(self) -> Int {
  phase = @phase() else return 0
  (places_in_chain + 1) * @nesting + phase.places_left()
}

// They're the debugger, the frames, the process handler and the system handler.
const places_in_chain = 4

spec fn Phase.places_left(self) -> Int {
  match self {
    :offering(:debugger) | :waiting(Wait { role: :debugger, .. }) => places_in_chain
    :searching => 3
    :offering(:process_handler) | :waiting(Wait { role: :process_handler, .. }) => 2
    :offering(:system_handler) | :waiting(Wait { role: :system_handler, .. }) => 1
    else => 0
  }
}
