# Reviews

## 2027-01-09, at aede4a1

**No bug found.** I used the package from a separate project, in optimized builds, and tried:
- The README's example and the demo, which print what they should.
- A million random runs of a scheduler that follows the README. Each had three watched threads,
  voices that fault, hang and nest watchdogs, nesting limits of 2 to 6, and a debugger that was late
  or was replaced. With the advised allowance the reader always got its thread back, no cleanup or
  record was lost or repeated, and a silent debugger was never asked.
- The largest ids and addresses, negative and backward times, and the gaps that the README names.
- A million frames, a million cleanups that each fault, and a million threads waiting on one hung
  debugger. The slowest took 1.3 s.

### For the owner to decide

These look deliberate, but could hurt a user. The worst is first. Times are in milliseconds, a
debugger's timeout is 200, and the reader's watchdog has a limit of 100 and an allowance of 2.

1. **A late reply doesn't end a debugger's silence,** though the ticket says that a reply to "any
   request" does (NOTES.md's open question). The debugger times out at 200 and replies at 201. An hour
   later a breakpoint gives `debugger was silent; frame 1 passed; unhandled`, and the process ends. In
   a process with one thread, no reply can ever end a silence.
2. **An old request can silence a debugger that's back.** It gets A's fault at 0, and B's at 150. A's
   request times out, the debugger is set again, and at 270 it answers A's next fault in time. B's
   times out at 350, and from then on every record says `debugger was silent`.
3. **A voice can end the reader's process, even under a watchdog.** Its cleanup enters a frame with a
   cleanup and faults or hangs, and so on. The reader accepts four times, the fifth fault is
   `too_deep`, and the cleanups further out never run. The last ticket accepts this.
4. **A cleanup that `leave` returns is ordinary code,** which only the comment on `leave` said. If its
   fault is accepted outside it, the steps are `:decided(:accepted)` and `:land`, with no
   `:cleanup_superseded`. Calling `finish_cleanup` for it is refused, unless it was run inside a cleanup
   that a step called for. Then the call ends that outer one, and the next cleanup starts too soon.
   NOTES.md's rule 8 reads as if it covered these cleanups.
5. **A cleanup or a handler can be called for with no time left.** A voice's handler accepts at 99, and
   the step at 100 calls its cleanup, with the deadline already due. The reader accepts the overdue
   fault, and that cleanup is superseded before it has done anything, so it never gives back what it
   held. Likewise, after one wait for a hung debugger, a healthy voice's handler is cut short at once.
6. **If an outside handler accepts, a hung cleanup holds the thread forever.** The watchdog is off
   duty, and a step an hour later says `:run`. A debugger that resumes each overdue fault also keeps a
   hung voice going.
7. **A debugger that has been removed can still end the thread,** by accepting a request that it was
   sent before `set_debugger(process, none)`.
8. **An id from another `Kernel` isn't refused.** `remove_process` with the other kernel's first
   process kills this kernel's first process.
9. **Very many watchdogs on one thread take quadratic time,** if the scheduler calls `next_deadline` as
   the README says. Entering, asking and unwinding 10,000 took 0.16 s, and 100,000 took 27 s. Nesting
   65,535 faults under one watchdog took 28 s. A real caller is unlikely to get that far.

## 2027-01-09, at 8a2f02c

**No bug found.** The review above looked mostly at watchdogs and debuggers. This one added process
and system handlers, processes that serve each other, and the things that are only tested. From a
separate project, in optimized builds, I tried:
- 20,000 random runs (19 million calls) against a second dispatcher, written in Python from the tickets
  and NOTES.md. They had several processes, all three outside roles, servers that fault, die or are
  replaced, processes killed in the middle of a dispatch, and calls out of turn. Every step, deadline,
  refusal and record's text was the same in both.
- Adding and removing a process and a thread more than 2^32 times. The first ids never came back, and
  a dead server stayed dead.
- 400,000 processes that each crash, and 400,000 recorded faults on a stack 400,000 frames deep. Each
  took under a second, and the time grew in step with the size.
- The package as a user gets it from `stet add`, without its saved proofs. The README's example is
  released under `must only panic explicitly`, `stet prove deps` passes, and ids work as a Map's keys.

### For the owner to decide

These follow the rules as written, but could hurt a user. The worst is first. Times are in
milliseconds, and an outside handler's timeout is 200 unless it says otherwise.

1. **A debugger that's only busy falls silent.** Four threads fault at 0, and it answers one every 60.
   Three replies are taken, the fourth request times out at 200, and its reply at 240 is refused. At
   9,000 a fault that it would have resumed gives `debugger was silent; unhandled`, and the process
   ends. So the first gap above doesn't need a debugger that ever hung.
2. **A watchdog's handler can't tell why it was called.** `:call_handler` is the same whether the voice
   passed or was skipped, and `record` is refused until the fault is decided. A reader that passes the
   faults it doesn't know ends its process on the first one beyond the allowance, though the voice might
   have mended it: `(sent to watchdog 1): frame 1 passed; unhandled`. An `overdue` at the watchdog's id
   that the voice raises itself also looks like the real one.
3. **A process handler's acceptance may not save the process.** It accepts, and a cleanup faults during
   the unwind. No frame is asked, so an outside handler has to take that fault too. If it's late, the
   record is `fault 2 (during fault 1), bad_access at 0x5: process_handler timed out; unhandled`, and
   the process ends with the outer cleanups not run.
4. **One process's hung debugger can end another process.** The system handler's server has a harmless
   fault at 0, and waits 500 for its own debugger. Another process's fault, sent to it at 0, gives
   `system_handler timed out; unhandled` at 200. The server resumes at 500.
5. **Pausing a watched voice in the debugger makes it overdue.** With a limit of 100 and a timeout of
   5,000, the debugger gets a fault at 1 and resumes it at 3,000. The next step raises `overdue`. Unless
   the debugger resumes that too, the reader is called for a voice that ran for 1 ms.
6. **A record can say `resumed` or `accepted` for a thread that never goes on.** A's handler answers, and
   B's unhandled fault ends the process before A's next step. That step still says `:decided(:resumed)`,
   the record ends `frame 1 resumed; resumed`, and only the step after it says `:process_ended`.
