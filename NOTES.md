# Notes

## Open questions about the spec
- **Who is asked about a fault inside a handler?** The debugger, the frames that the handler itself
  entered, the frames outside the handler's own frame, and then the process and system handlers. The
  faulting handler and those that have already passed are left out, so a broken handler isn't called
  to mend itself.
- **And inside a cleanup?** The same, but the frames that are waiting to be unwound are left out. A
  voice whose cleanup faults can't catch that fault and so cancel its own unwinding.
- **What does it mean for an outside handler to accept?** It has no frame to go to, so the whole
  thread is unwound and ends, and its process lives on. It can also resume the thread, or pass.
- **What if nobody takes a fault?** Its process ends. Nobody accepted, so no cleanup runs, and the
  frames stay as they were for a post-mortem. The same goes for nesting beyond the limit. So
  "exactly once" is read as: once for each frame that is left or unwound.
- **What is the nesting limit?** The spec gives none. It's an option, and 4 by default.
- **Can a frame's handler or cleanup time out?** No. The spec gives time limits to outside handlers
  only, so one that loops forever holds its own thread, as any other loop would.

## Rules that must always hold
1. No frame is unwound until a handler has accepted the fault.
2. Each cleanup runs exactly once, innermost first, even if cleanups fault.
3. A fault is offered to the debugger, the frames from the innermost out, the process handler and the
   system handler, in that order, until one takes it.
4. A dead or silent outside handler passes the fault onward, and a late reply changes nothing.
5. Nesting beyond the limit ends the faulting process, and no other.
6. Each fault yields one record, which says truly who was asked and what they answered.
7. Dispatch needs nothing but its reserved stack: no heap, and no recursion.
