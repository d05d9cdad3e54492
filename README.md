# faults

A kernel's exception dispatcher, for simulated faults. It offers a thread's fault to the debugger,
the thread's own frames from the innermost out, the process handler and the system handler. Once
someone has accepted, it unwinds in a second pass. It copes with faults inside handlers and cleanups,
and with outside handlers that die or never answer, and each fault yields a record.

It runs none of your code and reads no clock. You say what a thread does, and `step` says what to do
next, so any number of threads can be in the middle of a dispatch.

## Using it

Add the package with `stet add DIR kernel/faults`, where DIR is this folder.

```stet
import kernel/faults { Fault, Frame, Kernel }

fn main() {
  var kernel = Kernel.new()
  speech = kernel.add_thread(kernel.add_process())

  // The reader calls a voice, and the voice crashes.
  reader = Frame { id: 1, has_handler: true }
  kernel.enter(speech, reader)
  kernel.enter(speech, Frame { id: 2, has_handler: true, has_cleanup: true })
  kernel.raise(speech, Fault { cause: :bad_access, address: 0xdead })

  var now = 0s
  loop {
    match kernel.step(speech, now) {
      :call_handler(frame, _) => kernel.answer(speech, if frame == reader { :accept } else { :pass })
      :send(_) => {}  // Deliver the request, and give its answer to kernel.reply.
      :wait(deadline) => now = deadline
      :decided(_) => Console.print("{kernel.record(speech)}")
      :call_cleanup(frame) => {
        Console.print("cleaning up frame {frame.id}")
        kernel.finish_cleanup(speech)
      }
      :land(landing) => return Console.print("going on in frame {landing.frame.id}")
      :run | :resume | :thread_ended | :process_ended => return
    }
  }
}
```
```text
fault 1, bad_access at 0xdead: frame 2 passed; frame 1 accepted; accepted
cleaning up frame 2
going on in frame 1
```

demo/main.stet is a screen reader whose voices go wrong in four ways. Build and run it with
`stet build demo/main.stet -o tmp/demo && tmp/demo`.

| Call | What it's for |
|-|-|
| `Kernel.new(max_nesting: 4)` | `max_nesting` is how many faults a thread may be dispatching at once |
| `add_process`, `add_thread` | Make a process, or a thread with its reserved stack |
| `remove_process`, `remove_thread` | Kill and forget a process, or forget a thread that's finished. Call them for those that have ended, too |
| `set_debugger`, `set_process_handler`, `set_system_handler` | Name the thread that serves an outside handler, and its timeout |
| `enter`, `leave` | A thread, a handler or a cleanup calls a function, or returns from one. If `leave` returns a frame with a cleanup, run that |
| `raise` | A thread, a handler or a cleanup faults |
| `step` | Says what to do next. protocol.stet explains each `Step` |
| `answer`, `finish_cleanup`, `reply` | A frame's handler, a cleanup or an outside handler is done |
| `record` | Who was asked and what they answered. Call it when `step` says `:decided` |
| `frames`, `is_thread_alive`, `is_process_alive` | Look at a thread or a process |

A handler answers `:pass`, `:resume` (go on from the fault) or `:accept` (unwind to my frame). If an
outside handler accepts, the whole thread is unwound and ends. A call that's out of turn fails with a
`Refusal`. NOTES.md has the finer rules.

Waking threads is your scheduler's job: after `:send` or `:wait`, step the thread again when the
reply comes, when the server ends, or at the deadline.

## What's proved

For any order of calls, and any nesting limit:
- A step removes frames only for a fault that has an acceptance on its record. No other call removes
  one, apart from `leave` and `remove_thread`.
- Frames go innermost first. A step calls for a cleanup only as it removes that frame, and never
  removes a frame that has a cleanup without calling for it. So an unwind neither skips a cleanup nor
  repeats one.
- From a handler's deadline on, or once its server counts as dead, its reply is refused and changes
  nothing. Unless the faulting process has ended, the next step asks someone later in the chain, or
  reports that nobody took the fault.
- A fault is too deep exactly when its thread is already dispatching as many as the limit. The next
  step then ends its process, and no step changes another process or thread.
- `step` always returns and never panics. `raise`, `step`, `answer`, `reply`, `finish_cleanup` and
  `leave` never allocate or free.

## What's only tested

- That the handlers are asked in the right order, with the right ones left out for a nested fault.
- That an unwind goes as far as the accepting frame, and no further.
- That each fault yields one record, and that it's true, including any acceptance on it.
- Which servers count as dead, and that a timely reply is taken.

tests/ has examples of each, and compares random runs of three threads with a slow, plain dispatcher.

## Size and speed

A thread's reserved stack is 128 bytes for each level of nesting and one more, so 640 by default,
however many frames it has. A search skips frames without handlers at no cost. Only `enter`, `record`,
`frames` and the calls that add or remove a process or a thread use the heap.

On one x86-64 core, bench/main.stet takes about 60 ns for a fault that's caught one frame out. Each
further frame takes about 20 ns to enter, ask and clean up, even at a million frames deep.
