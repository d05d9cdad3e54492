# Notes

## Open questions about the spec
None.

## Rules that must always hold
1. No frame is unwound until a handler has accepted the fault.
2. Each cleanup runs exactly once, innermost first, even if cleanups fault. That's once for each frame
   that is left or unwound: a process that has ended runs no more cleanups.
3. A fault is offered to the debugger, the frames from the innermost out, the process handler and the
   system handler, in that order, until one takes it. One that's sent to a watchdog skips the frames
   inside that, and a silent debugger is passed over.
4. A dead or silent outside handler passes the fault onward, and a late reply changes nothing.
5. Nesting beyond the limit ends the faulting process, and no other.
6. Each fault yields one record, which says truly who was asked and what they answered.
7. Dispatch needs nothing but its reserved stack: no heap, and no recursion.
8. While its process lives, no handler or cleanup is cut short unless a step says so.
9. A voice can't get around a watchdog on duty. No step says to run at or past its deadline, and no
   handler inside it is offered its overdue fault, or a fault beyond its allowance.
10. A silent debugger is sent no new request for that process, and a debugger that hasn't timed out is
    never passed over as silent.
11. A record never says that a debugger timed out unless it was sent that fault.
12. A debugger that has shown a sign of life since a request was sent is never silenced by that request.
13. Waiting for its debugger never makes a thread overdue.
14. A cleanup that a step calls for isn't overdue until it has had the whole limit, and the code after
    it gains no time.

## Other rules
- A fault inside a handler goes to the debugger, the frames that the handler itself entered, the frames
  outside the handler's own frame, and then the process and system handlers. The faulting handler and
  those that have already passed are left out, so a broken handler isn't called to mend itself.
- A fault inside a cleanup does the same, but the frames that are waiting to be unwound are left out.
  A voice whose cleanup faults can't catch that fault and so cancel its own unwinding.
- If nobody takes a fault, or it's too deep, its process ends. No cleanup runs, and the frames stay as
  they were for a post-mortem.
- The frame that accepts stays on the stack with its handler, and its cleanup runs when it's left.
- A handler or a cleanup has to leave the frames that it entered before it returns, and can't leave
  any others.
- If a handler's fault is accepted outside that handler, the first fault is `superseded`. Its record
  comes after the second's, once the handler's own frames have been unwound.
- A fault counts toward the nesting limit until it's resumed, or its unwind ends or is taken over. So
  with a limit of 2 or more, any number of cleanups in a row may each fault, but one that keeps
  setting itself up again can't.
- Nobody is asked about a fault that's too deep, not even the debugger.
- The debugger is asked once for each fault. There's no second chance after the frames.
- `:resume` isn't checked. If the cause wasn't mended, the thread just raises a new fault.
- An outside handler is dead once its server thread or that thread's process has ended. It stays set,
  and is recorded as `died`, until it's replaced.
- A process or system handler that timed out is asked again for the next fault.
- A request that has been sent stands until its deadline, even if its handler is removed or replaced,
  or its server is stopped by a fault of its own.
- If a step finds a handler both dead and late, it's recorded as `died`.
- An answer that came in time stands, even if its server then dies.
- A thread that serves a handler isn't asked about its own fault. That's recorded as `own_fault`.
- A handler that isn't set has no entry in the record.
- When a process ends, all its threads stop with no cleanups, even in the middle of an unwind. Each
  fault that they hadn't reported still yields a record. A process outlives its last thread.

### Silent debuggers
- A *sign of life* is setting the process's debugger, even to the same server, or `reply` taking any
  answer to a request that its debugger's server was sent as this process's debugger. A reply that's
  refused, such as a late one, is none.
- A process's debugger becomes silent when a step records it as `timed out`, if there has been no sign
  of life since that request was sent, going by the order of calls. It's `timed out` either way.
- While it's silent, a fault on any of that process's threads goes on as if it had passed, so it counts
  against watchdogs. That's recorded as `silent`, unless it's `own_fault` or `died`.
- A sign of life ends the silence, and time doesn't. It can fall silent again.
- The same server's other roles, and other processes, have no part in it. It's asked for those as ever,
  and its timeouts and replies there neither start nor end this silence.

### Watchdogs
- A watchdog is on duty when a fault raised now could reach its handler, by the first two rules above.
  Being at the nesting limit doesn't take it off duty. Once the thread lands in it, it's an ordinary
  frame.
- A step that would have said `:run`, at or after the deadline of a watchdog on duty, raises an
  `overdue` fault for the outermost that's late. Nothing else notices a deadline. That fault is nested
  like any other, so it can be too deep. One that the caller raises is never a watchdog's.
- A deadline becomes the step's time plus the limit when a step resumes from that watchdog's overdue
  fault, whoever answered.
- While a cleanup that a step called for is running, whoever accepted, each watchdog's deadline is at
  least that step's time plus its limit, plus any waits for the debugger since. That covers the handlers
  for the cleanup's own faults. Once it finishes or is cut short, each deadline is what it would
  otherwise have been.
- A wait for the debugger runs from the step that sends the request to the thread's next step that
  doesn't say `:wait`, whether the debugger replied, timed out or died. That step moves the deadline of
  each of the thread's watchdogs, on duty or not, later by the wait's length. Time off duty, a wait for
  a process or system handler, and another thread's wait all count like any other time.
- A fault that the debugger doesn't take counts once against every watchdog on duty, at the step where
  its search reaches the frames. A watchdog is spent once its count exceeds its allowance, and counts
  never go down.
- The fault is then sent to the outermost watchdog on duty that's spent, or whose overdue fault it is.
  The frames inside that are treated as having passed, but have no entry in the record.
- A record names a watchdog only if the fault got as far as its handler. So it names none if the
  debugger took the fault, or it was too deep, or the process ended first.
- `sent_to` is about the innermost handler or cleanup that's running. So it's refused in a cleanup that a
  step called for, even inside a handler. A handler outside the watchdog gets that watchdog's frame too.
- A watchdog's own unwind can reach the nesting limit and end the process. No cleanup is dropped to
  prevent that, so a hostile voice needs a process of its own.
