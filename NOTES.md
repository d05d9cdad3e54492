# Notes

## Open questions about the spec
- **Must a voice on the reader's own thread be unable to silence it?** Today it can, in three ways.
  With the default limit, a voice that's four frames deep, and whose handler always faults, nests
  too deep and ends the reader's process before the reader is asked. A handler that answers `:resume`
  without mending anything faults forever, and the reader is never asked. And a handler or a cleanup
  can loop forever. No call stops just that thread. Only a process of its own protects the reader
  from all three. The alternative is a cap on repeated resumes, and a call that unwinds and ends one
  thread. Ending the process for too deep a fault is what the spec asks.
- **Who is asked about a fault inside a handler?** The debugger, the frames that the handler itself
  entered, the frames outside the handler's own frame, and then the process and system handlers. The
  faulting handler and those that have already passed are left out, so a broken handler isn't called
  to mend itself.
- **And inside a cleanup?** The same, but the frames that are waiting to be unwound are left out. A
  voice whose cleanup faults can't catch that fault and so cancel its own unwinding.
- **What does it mean for an outside handler to accept?** It has no frame to go to, so the whole
  thread is unwound and ends, and its process lives on. It can also resume the thread, or pass.
- **What if nobody takes a fault?** Its process ends. Nobody accepted, so no cleanup runs, and the
  frames stay as they were for a post-mortem. The same goes for nesting beyond the limit. So
  "exactly once" is read as: once for each frame that is left or unwound. If it's a cleanup's fault
  that ends the process, the rest of that unwind's cleanups don't run either. The alternative is to
  drop that cleanup and go on unwinding.
- **What is the nesting limit?** The spec gives none. It's an option, and 4 by default.
- **Can a frame's handler or cleanup time out?** No. The spec gives time limits to outside handlers
  only, so one that loops forever holds its own thread, as any other loop would.
- **Does a handler that has been removed or replaced lose a request that it was already sent?** No.
  Until the deadline, a detached debugger can still accept, and so end the thread. So can a server
  that's stopped by a fault of its own. The alternative is to pass the fault onward at once.

## Rules that must always hold
1. No frame is unwound until a handler has accepted the fault.
2. Each cleanup runs exactly once, innermost first, even if cleanups fault.
3. A fault is offered to the debugger, the frames from the innermost out, the process handler and the
   system handler, in that order, until one takes it.
4. A dead or silent outside handler passes the fault onward, and a late reply changes nothing.
5. Nesting beyond the limit ends the faulting process, and no other.
6. Each fault yields one record, which says truly who was asked and what they answered.
7. Dispatch needs nothing but its reserved stack: no heap, and no recursion.
8. While its process lives, no handler or cleanup is cut short unless a step says so.

## Other rules
- The frame that accepts stays on the stack with its handler, and its cleanup runs when it's left.
- A handler or a cleanup has to leave the frames that it entered before it returns, and can't leave
  any others.
- If a handler's fault is accepted outside that handler, the first fault is `superseded`. Its record
  comes after the second's, once the handler's own frames have been unwound.
- A fault counts toward the nesting limit until it's resumed, or its unwind ends or is taken over. So
  with a limit of 2 or more, any number of cleanups in a row may each fault, but one that keeps
  setting itself up again can't.
- Nobody is asked about a fault that's too deep, not even the debugger.
- The debugger is asked once for each fault. There's no second chance after the frames.
- `:resume` isn't checked. If the cause wasn't mended, the thread just raises a new fault.
- An outside handler is dead once its server thread or that thread's process has ended. It stays set,
  and is recorded as `died`, until it's replaced. One that timed out is asked again for the next fault.
- If a step finds a handler both dead and late, it's recorded as `died`.
- An answer that came in time stands, even if its server then dies.
- A thread that serves a handler isn't asked about its own fault. That's recorded as `own_fault`.
- A handler that isn't set has no entry in the record.
- When a process ends, all its threads stop with no cleanups, even in the middle of an unwind. Each
  fault that they hadn't reported still yields a record. A process outlives its last thread.
