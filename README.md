# faults

This package is a kernel's exception dispatcher, for simulated faults. It decides who handles a
thread's fault, and what has to be cleaned up afterward.

It was written for a screen reader, called *the reader* here, which speaks by calling *voices* that
third parties wrote. A voice runs on the reader's own thread, and may crash or hang. The reader then
needs that thread back, so that the user still has speech. Any program that calls code it can't trust
can use the package in the same way.

A thread has a stack of *frames*, one for each function that it's in. A frame may have a *handler*,
which is asked about faults, and a *cleanup*, which has to run when the frame goes. There are also three
*outside handlers*, which other threads serve and which are reached by a message: the debugger, the
process handler and the system handler.

The dispatcher offers a fault to the debugger, the thread's own frames from the innermost out, the
process handler and the system handler. Once someone has accepted, it *unwinds* in a second pass, which
removes frames and calls for their cleanups. It copes with faults inside handlers and cleanups, and with
outside handlers that die or never answer, and each fault yields a record. A frame can also be a
*watchdog*, which gets its thread back from code that hangs or keeps faulting.

It runs none of your code and reads no clock. You say what a thread does, and `step` says what to do
next, so any number of threads can be in the middle of a dispatch.

## Using it

Make a program with `stet new . tool empty`, and add the package with `stet add DIR kernel/faults`,
where DIR is this folder. Then put this in src/main.stet, and run it with `stet run`. The voice faults
once, mends that itself, and then hangs.

```stet
import kernel/faults { Answer, Fault, Frame, Kernel, ThreadId, Watchdog }

const reader = Frame { id: 1, has_handler: true }
const voice = Frame { id: 2, has_handler: true, has_cleanup: true }

fn main() {
  var kernel = Kernel.new(), now = 0s
  speech = kernel.add_thread(kernel.add_process())

  // The reader gives the voice 100 ms and two faults, and calls it.
  kernel.enter_watchdog(speech, reader, Watchdog { limit: 100ms, allowance: 2 }, now)
  kernel.enter(speech, voice)
  kernel.raise(speech, Fault { cause: :bad_access, address: 0xdead })

  loop {
    match kernel.step(speech, now) {
      // Whenever you let the thread run, set a timer for its next deadline, and step it then. The
      // voice never returns, so here the clock just jumps to that time.
      :run | :resume => {
        deadline = kernel.next_deadline(speech) else panic("the reader's watchdog is on duty")
        now = max(now, deadline)
        Console.print("the voice runs until the timer fires at {now}")
      }

      // This handler and this cleanup return at once. Real ones need the timer too.
      :call_handler(frame, _) => kernel.answer(speech, run_handler(kernel, speech, frame))
      :call_cleanup(frame) => {
        Console.print("cleaning up frame {frame.id}")
        kernel.finish_cleanup(speech)
      }

      :send(_) => {}  // Deliver the request, and give its answer to kernel.reply.
      :wait(deadline) => now = deadline
      :decided(_) => Console.print("{kernel.record(speech)}")
      :cleanup_superseded => {}  // Drop the cleanup that faulted, since it won't finish.
      :land(landing) => return Console.print("going on in frame {landing.frame.id}")
      :thread_ended | :process_ended => return
    }
  }
}

// The voice mends its own fault. The reader takes just those that were sent to its watchdog.
fn run_handler(kernel: Kernel, thread: ThreadId, frame: Frame) -> Answer {
  if frame == voice { return :resume }
  if kernel.sent_to(thread) == reader { :accept } else { :pass }
}
```
```text
fault 1, bad_access at 0xdead: frame 2 resumed; resumed
the voice runs until the timer fires at 100ms
fault 2, overdue at 0x1 (sent to watchdog 1): frame 1 accepted; accepted
cleaning up frame 2
going on in frame 1
```

demo/main.stet is a screen reader whose voices go wrong in six ways. Build and run it in this folder with
`stet build demo/main.stet -o tmp/demo && tmp/demo`.

| Call | What it's for |
|-|-|
| `Kernel.new(max_nesting: 4)` | `max_nesting` is how many faults a thread may be dispatching at once |
| `add_process`, `add_thread` | Make a process, or a thread with its reserved stack |
| `remove_process`, `remove_thread` | Kill and forget a process, or forget a thread that's finished. Call them for those that have ended, too |
| `set_debugger`, `set_process_handler`, `set_system_handler` | Name the thread that serves an outside handler, and its timeout |
| `enter`, `leave` | A thread, a handler or a cleanup calls a function, or returns from one. If `leave` returns a frame with a cleanup, run that as ordinary code (see below) |
| `enter_watchdog` | The same as `enter`, for a frame with a handler, a time limit and an allowance of faults |
| `next_deadline` | When to interrupt a running thread and step it, if it has a watchdog on duty |
| `raise` | A thread, a handler or a cleanup faults |
| `step` | Says what to do next. protocol.stet explains each `Step` |
| `sent_to` | For a frame's handler to ask which watchdog its fault was sent to, if any |
| `answer`, `finish_cleanup`, `reply` | A frame's handler, a cleanup or an outside handler that `step` called for is done |
| `record` | Who was asked and what they answered. Call it when `step` says `:decided` |
| `frames`, `is_thread_alive`, `is_process_alive` | Look at a thread or a process |

A handler answers `:pass`, `:resume` (go on from the fault) or `:accept` (unwind to my frame). If an
outside handler accepts, the whole thread is unwound and ends. A call that's out of turn fails with a
`Refusal`. NOTES.md has the finer rules.

A handler or a cleanup that faults is cut short if that fault is accepted outside it. `step` then
says `:decided(:superseded)` for a handler, or `:cleanup_superseded` for a cleanup. It's always the
innermost one that's running. Drop it, and don't call `answer` or `finish_cleanup` for it.

A cleanup that `leave` returns is ordinary code to the dispatcher. Never call `finish_cleanup` for it.
It doesn't count toward the nesting limit or get extra time from a watchdog, and no
`:cleanup_superseded` comes if it's cut short.

Waking threads is your scheduler's job: after `:send` or `:wait`, step the thread again when the
reply comes, when the server ends, or at the deadline. When a process ends, step each of its threads
until it says `:process_ended`, to get the records of the faults that they were dispatching.

Three things may surprise you:
- An outside handler that accepts may not save the process. If a cleanup then faults, the frames that
  are being unwound aren't asked, so an outside handler usually has to take that fault too.
- A server that's waiting for its own debugger can miss a request's deadline. So one process's hung
  debugger can end another process.
- A record can say `resumed` or `accepted` for a thread that never goes on, if its process ends first.

## A debugger that hangs

Once a step records a process's debugger as `timed out`, it's *silent*, unless it has shown a sign of
life since that request was sent. Later faults on any of that process's threads pass it over with no
request and no wait, and their records say `debugger was silent`. Requests that it has already been
sent stand until their own deadlines.

**It's asked again** after a *sign of life*, and never just because time has passed. There are two:
- You call `set_debugger` for that process, even with the same server.
- It replies in time to another request that it was sent as that process's debugger.

So a debugger that's only busy, and misses one request while it answers others, is still asked. "Since"
goes by the order of your calls, even if they all pass the same time.

A late reply is refused, changes nothing and is no sign of life. So a debugger that wakes up after all
its deadlines has to be set again.

The same server is asked as before in its other roles, and for other processes. Process and system
handlers never become silent, since they may be all that keeps a process alive.

## Watchdogs

The reader enters its frame as a watchdog before each call of a voice, as the example does. Its *limit*
is how long the voice may run, and its *allowance* is how many faults the voice may have.

It's *on duty* whenever a fault could reach its handler, until the thread leaves it or lands in it.
While it is, two kinds of fault skip the voice's handlers and are sent straight to it, after the
debugger has had its turn:
- An `overdue` fault, which `step` raises in place of saying `:run` at or after the deadline.
- Every fault beyond its allowance. Those that the debugger takes aren't counted.

**A handler can tell by `sent_to`.** It gives the watchdog's frame, or none for an ordinary fault, just
as the record will. A reader that passes the faults it doesn't know should accept when it gives the
reader's own frame, since the voice had no chance to mend that one. It's refused unless the thread is
running a frame's handler.

If its handler accepts, the voice is cleaned up. Resuming an overdue fault gives the voice the whole
limit again, but no more faults.

**Each cleanup that a step calls for gets the whole limit,** whoever accepted. That time is the
cleanup's alone. Once it finishes or is cut short, each deadline is what it would otherwise have been,
and may have passed. A cleanup on an ordinary return, which `leave` hands you, gets no extra time.

**Waiting for the debugger costs the voice nothing.** Each of the thread's deadlines moves later by the
time from the `:send` to its next step that doesn't say `:wait`. Waiting for a process or system
handler does count.

Only a step notices a deadline. So whenever you let a thread run, even after `:resume`, `:land` or a
call for a handler or a cleanup, set a timer for `next_deadline`, and step the thread when it's due.
That time may have passed already. Ask again after the thread enters or leaves a watchdog.

### Choosing an allowance

**Make it at most the nesting limit minus 2,** which is 2 by default. Take off one more for each
handler or cleanup that's running when you enter the watchdog, and have its handler accept.

Each fault that's allowed may nest one deeper. The next, which is sent to the watchdog, needs a level
of its own. The last level is for a cleanup that faults or hangs during the unwind. With the nesting
limit minus 1 the reader is still asked, but such a cleanup can end its process. With more, that can
happen before it's asked. A voice's harmless faults count too, so if it needs more of them, raise the
nesting limit.

### What a watchdog can't stop

- **A cleanup that enters more frames with cleanups,** and then faults or hangs. If those do the same,
  each nests one deeper until the process ends, whatever the allowance. No cleanup is dropped to prevent
  that, so only a process of its own protects the reader from such a voice.
- **A hang at the nesting limit.** The overdue fault is then too deep, and ends the process.
- **A hang while it's off duty.** That's in its own handler, in one further out, or in a cleanup of an
  unwind that was accepted further out or by an outside handler. Only an outer watchdog that's still on
  duty can stop those.
- **A debugger** that keeps resuming, or accepts and so ends the thread. Nor does a deadline cut short
  the wait for any outside handler.
- **A slow unwind.** A voice with many cleanups can take the whole limit for each, even in an unwind
  that it accepted itself, where the reader isn't asked until that's over. One that's cut short isn't
  run again, so what it held may stay held.
- **A scheduler that doesn't step the thread,** or lets the voice `leave` the reader's frame.

## What's proved

These hold for any order of calls, any nesting limit and any frames, even ones that share an id.
A cleanup here is one that a step calls for, and not one that `leave` returns.

**Unwinding**
- Only `step`, `leave` and `remove_thread` remove frames, and a step does so only for a fault that has
  been accepted.
- A fault is accepted only by `answer(:accept)` while a frame's handler runs for it, or by a timely
  `reply(:accept)` to the very request that it's waiting on.
- Frames go innermost first. A step calls for a cleanup only as it removes that frame, and never
  removes a frame that has a cleanup without calling for it.
- An unwind never removes the frame that accepted, and `:land` leaves that frame on top.
  `:thread_ended` comes only after an outside handler has accepted, and leaves no frame.
- While its process lives, a running handler or cleanup is cut short exactly when a fault is accepted
  outside it. A step says so once its own frames are gone, and before any other frame is unwound.
- A landing's `nesting` is the number of handlers and cleanups that are still running.
- `:resume` comes only after a handler has answered `:resume`.

**Asking**
- A fault goes to the debugger, the frames from the innermost out, the process handler and the system
  handler. Nobody is asked until the one before has declined, or after someone has taken it.
- A frame's handler is skipped exactly when it's inside the watchdog that the fault is sent to, or
  NOTES.md leaves it out for a fault in a handler or a cleanup.
- An outside handler that's set is skipped only if it's dead, is the faulting thread, or is a silent
  debugger.
- A reply is taken exactly when it matches the awaited request, the thread and the server are alive,
  and the deadline hasn't come.
- If the deadline comes or the server dies with no reply taken, a live thread's next step asks someone
  later in the chain, or reports that nobody took the fault.

**Ending**
- A fault is too deep exactly when its thread is already running as many handlers and cleanups as the
  limit. Nobody is asked about it, and the step that reports it ends its process.
- A process dies only by `remove_process`, or by a fault of its own that's unhandled or too deep. All
  its threads die with it, even those that serve other processes' handlers.
- Otherwise a thread dies only by `:thread_ended` or `remove_thread`.
- A step says `:process_ended` only if the thread's process has ended, and `:thread_ended` only if it
  hasn't.
- Nothing that has ended comes back to life, unless a removed id is reused (see below).

**Silent debuggers**
- A live process's debugger falls silent exactly when a step records it as timed out, that request's
  server is still its debugger, and there has been no sign of life since it was sent. Nothing else starts
  a silence.
- A silent debugger is sent no new request for that process. It's recorded as silent, unless it's dead
  or is the faulting thread, and the fault goes on to the frames.
- There's a sign of life exactly when a live process's debugger is set, or when `reply` takes that
  server's answer to a request that it was sent as that process's debugger. That ends a silence, and
  nothing else does.

**Watchdogs**
- No step says `:run` at or past the deadline of a watchdog on duty. A late step can still resume,
  land, or call for a handler or a cleanup, and only your timer stops that code.
- No handler inside a watchdog is offered its overdue fault. Nor is one offered a fault beyond its
  allowance, while the watchdog is on duty.
- A step raises a fault exactly when the thread is running and a watchdog on duty is late. It's for
  the outermost, and is numbered, nested and dispatched like any other. `raise` never makes one that's
  a watchdog's.
- A fault counts once against each watchdog on duty, as its first frame is asked, and at no other time.
- A fault that reaches the frames goes first to the outermost watchdog on duty that's over its
  allowance, or whose overdue fault it is, if there's one.
- A live thread's watchdogs keep time by a clock that stands still from a request to its debugger until
  its next step that doesn't say `:wait`, and at no other time. That step makes each deadline later by
  just the wait's length, so a watchdog is then late only if it was when the request was sent.
- By that clock, a watchdog's own deadline is its limit after it was entered, and changes just when a
  step resumes from its overdue fault. It's then the step's time plus the limit.
- A cleanup isn't overdue until it has had the watchdog's whole limit by that clock, whoever accepted.
  A watchdog's deadline is the later of its own and the end of that time for each cleanup that's still
  running. So with none running, no step says `:run` at or past its own.
- A watchdog lasts until its frame is left, unwound or landed in, or its thread is removed.
- `sent_to` gives the watchdog that the running handler's fault was sent to, if any, which is the one
  that its record names. It's refused just when the thread isn't running a frame's handler.
- `next_deadline` is the earliest deadline among the watchdogs on duty. It's none just when no watchdog
  is on duty, or the thread isn't running.

**Records**
- `step` says `:decided` at most once for each fault. It has said it for all of a thread's faults
  before it says `:thread_ended` or `:process_ended`, and before the thread can be removed.
- After `:decided`, `record` lists just who was asked and which outside handlers were skipped, in order,
  with what each answered or why it didn't. Frames that were skipped aren't listed. It names the
  watchdog that the fault was sent to, if any, and its outcome agrees with its entries.
- An outside handler is recorded as timed out only if a step sent it that very fault.

**Calls**
- A refused call changes nothing. `enter`, `leave`, `raise`, `answer` and `finish_cleanup` are
  refused only out of turn, and `enter_watchdog` also for a frame with no handler.
- A call for one thread never changes another's frames, faults or watchdogs. A step can still end the
  thread's own process or silence its debugger, but it changes no other process.
- `remove_process`, `frames` and `next_deadline` are refused only for an unknown id. `remove_thread` is
  taken exactly when the thread has no fault left to step through, and is dead or has no frames. That's
  always so after `:thread_ended` or `:process_ended`.
- `leave`, `raise`, `step`, `answer`, `reply`, `finish_cleanup`, `sent_to` and `next_deadline` always
  end, and never allocate, free or recurse. They never panic, except that `raise` or `step` would after a
  thread's 2^56th fault, and `step` after a kernel's 2^56th request to a debugger.

The claims are in faults.stet, and `stet prove` checks them. Those on `Kernel` and on `step` are under
these same headings, and rules/step.stet spells out the longer ones. The claims on `Kernel` name the
calls that may change each thing, and each of those calls has claims that say how. The terms that they
use are in rules/. They're stated against a history of each fault, which only proofs keep.

## Where the proofs stop

They cover what the dispatcher says, and not what you do about it. You have to step each thread, run
each cleanup that `step` or `leave` hands you, and pass a `now` that doesn't go backward. `reply`
takes your word for who is replying. An id from another `Kernel` isn't refused, and may name one of
this kernel's threads or processes. A process that ends runs no cleanups, and a cleanup that's cut short
may have done nothing yet.

A `Duration` is clamped at about 36,000 years. So the lengths of waits and of cleanups' time are proved
exact only while `now`, and the total of a thread's waits, are within 9,000.

These are only tested:
- That a removed id is never given out again, so a dead server stays dead. That rests on std's `IdMap`.
- Which `Refusal` a refused call gives, and how a record reads as text.
- That the allowance advised above gets the reader its thread back, from a voice whose cleanups enter
  no frames with cleanups.
- The size of the reserved stack, which test/reserved_stack.sh measures in an optimized build.

`stet test --scripts` runs the tests, and checks that this page's example prints what it shows.
tests/ has examples, and compares random runs of three threads with a slow, plain dispatcher. The runs
make calls out of turn, nest watchdogs, repeat frames' ids, alter requests and use ids that have been
removed. Random voices are also timed by a bystander, and have to fare the same under a slow debugger as
under one that answers at once.

## Size and speed

In an optimized build, a thread's reserved stack is 144 bytes for each level of nesting and one more,
so 720 by default, however many frames it has. A search skips frames without handlers at no cost.
Only `enter`, `enter_watchdog`, `record`, `frames` and the calls that add or remove a process or a
thread use the heap.

On one x86-64 core, bench/main.stet takes about 75 ns for a fault that's caught one frame out, and
80 ns if it's a watchdog's. Each further frame takes about 25 ns to enter, ask and clean up, even at a
million frames deep. On a thread with watchdogs, counting a fault or checking the deadlines looks once
at each watchdog, and at most twice at each fault that's being dispatched, however many frames there are.
So the total time grows with the square of the size, for a thread that has tens of thousands of
watchdogs, or of nested faults under one.
