# Notes

## Open questions about the spec
None.

## Rules that must always hold
1. No frame is unwound until a handler has accepted the fault.
2. Each cleanup runs exactly once, innermost first, even if cleanups fault. That's once for each frame
   that is left or unwound: a process that has ended runs no more cleanups.
3. A fault is offered to the debugger, the frames from the innermost out, the process handler and the
   system handler, in that order and once each, until one takes it. One that's sent to a watchdog skips
   the frames inside that, and a silent debugger (rule 10) is passed over.
4. An outside handler that is dead, or doesn't answer by its deadline, passes the fault onward, and a
   late reply changes nothing.
5. Nesting beyond the limit ends the faulting process, and no other.
6. Each fault yields one record, which says truly who was asked and what they answered. It never says
   that a debugger timed out unless it was sent that fault.
7. Dispatch needs nothing but its reserved stack: no heap, and no recursion.
8. While its process lives, no handler or cleanup that a step calls for is cut short unless a step says
   so. That doesn't cover a cleanup that `leave` returns.
9. A voice can't get around a watchdog on duty. No step says to run at or past its deadline, and no
   handler inside it is offered its overdue fault, or a fault beyond its allowance.
10. A debugger falls into the state called *silent* only by timing out on a request, with no sign of
    life since that was sent. A silent debugger is sent no new request for that process, and no other
    debugger is passed over as silent.
11. Waiting for its debugger never makes a thread overdue.
12. A cleanup that a step calls for isn't overdue until it has had the whole limit, and the code after
    it gains no time.

## Other rules

### Handlers and cleanups
- A fault inside a handler goes to the debugger, the frames that the handler itself entered, the frames
  outside the handler's own frame, and then the process and system handlers. The faulting handler and
  those that have already passed are left out, so a broken handler isn't called to mend itself.
- A fault inside a cleanup does the same, but the frames that are waiting to be unwound are left out.
  A voice whose cleanup faults can't catch that fault and so cancel its own unwinding.
- The frame that accepts keeps its handler, and its cleanup runs when it's left.
- A handler or a cleanup has to leave the frames that it entered before it returns, and can't leave
  any others.
- The record of a `superseded` fault comes after that of the fault that superseded it.
- A fault counts toward the nesting limit until it's resumed, or its unwind ends or is taken over. So
  with a limit of 2 or more, any number of cleanups in a row may each fault, but one that keeps
  setting itself up again can't.
- `:resume` isn't checked. If the cause wasn't mended, the thread just raises a new fault.
- When a process ends, even in the middle of an unwind, its threads' frames stay as they are for a
  post-mortem.

### Outside handlers
- An outside handler is dead once its server thread or that thread's process has ended. It stays set
  until it's replaced.
- A request that has been sent stands until its deadline, even if its handler is removed or replaced,
  or its server is stopped by a fault of its own.
- An answer that came in time stands, even if its server then dies.
- A handler that gives no answer is recorded with the first of these that applies: `own_fault` if its
  server is the faulting thread, `died`, and then `timed_out` or `silent`. One that isn't set has no
  entry.

### Watchdogs
- Being at the nesting limit doesn't take a watchdog off duty.
- The frames that a fault skips on its way to a watchdog count as having passed. If the watchdog passes
  too, the search goes on outward.
- Resuming an overdue fault renews the watchdog that was late, whoever answered.
- A cleanup's time also covers the handlers for its own faults.
- A thread's wait for its debugger moves the deadlines of its watchdogs that are off duty, too. Time
  off duty, and another thread's wait, count like any other time.
- A record names a watchdog only if the fault got as far as its handler. So it names none if the
  debugger took the fault, or it was too deep, or the process ended first.
- `sent_to` is about the innermost handler or cleanup that's running. So it's refused in a cleanup that a
  step called for, even inside a handler. A handler outside the watchdog gets that watchdog's frame too.
