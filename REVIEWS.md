# Reviews

## 2027-01-09, at aede4a1

**No bug found.** I used the package from a separate project, in optimized builds, and tried:
- The README's example and the demo, which print what they should.
- A million random runs of a scheduler that follows the README. Each had three watched threads,
  voices that fault, hang and nest watchdogs, nesting limits of 2 to 6, and a debugger that was late
  or was replaced. With the advised allowance the reader always got its thread back, no cleanup or
  record was lost or repeated, and a silent debugger was never asked.
- The largest ids and addresses, negative and backward times, and the gaps that the README names.
- A million frames, a million cleanups that each fault, and a million threads waiting on one hung
  debugger. The slowest took 1.3 s.

### For the owner to decide

These look deliberate, but could hurt a user. The worst is first. Times are in milliseconds, a
debugger's timeout is 200, and the reader's watchdog has a limit of 100 and an allowance of 2.

1. **A late reply doesn't end a debugger's silence,** though the ticket says that a reply to "any
   request" does (NOTES.md's open question). The debugger times out at 200 and replies at 201. An hour
   later a breakpoint gives `debugger was silent; frame 1 passed; unhandled`, and the process ends. In
   a process with one thread, no reply can ever end a silence.
2. **An old request can silence a debugger that's back.** It gets A's fault at 0, and B's at 150. A's
   request times out, the debugger is set again, and at 270 it answers A's next fault in time. B's
   times out at 350, and from then on every record says `debugger was silent`.
3. **A voice can end the reader's process, even under a watchdog.** Its cleanup enters a frame with a
   cleanup and faults or hangs, and so on. The reader accepts four times, the fifth fault is
   `too_deep`, and the cleanups further out never run. The last ticket accepts this.
4. **A cleanup that `leave` returns is ordinary code,** which only the comment on `leave` said. If its
   fault is accepted outside it, the steps are `:decided(:accepted)` and `:land`, with no
   `:cleanup_superseded`. Calling `finish_cleanup` for it is refused, unless it was run inside a cleanup
   that a step called for. Then the call ends that outer one, and the next cleanup starts too soon.
   NOTES.md's rule 8 reads as if it covered these cleanups.
5. **A cleanup or a handler can be called for with no time left.** A voice's handler accepts at 99, and
   the step at 100 calls its cleanup, with the deadline already due. The reader accepts the overdue
   fault, and that cleanup is superseded before it has done anything, so it never gives back what it
   held. Likewise, after one wait for a hung debugger, a healthy voice's handler is cut short at once.
6. **If an outside handler accepts, a hung cleanup holds the thread forever.** The watchdog is off
   duty, and a step an hour later says `:run`. A debugger that resumes each overdue fault also keeps a
   hung voice going.
7. **A debugger that has been removed can still end the thread,** by accepting a request that it was
   sent before `set_debugger(process, none)`.
8. **An id from another `Kernel` isn't refused.** `remove_process` with the other kernel's first
   process kills this kernel's first process.
9. **Very many watchdogs on one thread take quadratic time,** if the scheduler calls `next_deadline` as
   the README says. Entering, asking and unwinding 10,000 took 0.16 s, and 100,000 took 27 s. Nesting
   65,535 faults under one watchdog took 28 s. A real caller is unlikely to get that far.
