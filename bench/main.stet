// Times the dispatcher on small faults, on a very deep stack, and with many threads waiting at
// once.

import faults { Fault, Frame, Kernel, OutsideHandler, ThreadId, Watchdog }

const crash = Fault { cause: :bad_access }
const catcher = Frame { id: 0, has_handler: true }
const million = 1_000_000

fn main() {
  time("a fault caught 1 frame out", million, () => catch_faults(million, 1))
  time("a fault caught 16 frames out", million, () => catch_faults(million, 16))
  time("a frame of a fault caught a million out", million, () => catch_faults(1, million))
  time("one of 100,000 threads whose debugger times out", 100_000, () => time_out(100_000))
  time("an overdue fault caught 1 frame out", million, () => catch_hangs(million))
}

fn time<E>(title: Str, count: Int, work: fn() fails E) fails E {
  start = Clock.monotonic()
  work()
  Console.print("{(Clock.monotonic() - start).micros() * 1000 / count} ns for {title}")
}

// Each frame inside the catcher has a handler that passes, and a cleanup.
fn catch_faults(count: Int, depth: Int) {
  var kernel = Kernel.new()
  thread = kernel.add_thread(kernel.add_process())
  kernel.enter(thread, catcher)
  for _ in 0..count {
    for id in 1..=depth {
      kernel.enter(thread, Frame { id: u64(id), has_handler: true, has_cleanup: true })
    }

    kernel.raise(thread, crash)
    if dispatch(edit kernel, thread, 0s) != depth { panic("each frame is cleaned up once") }
  }
}

fn catch_hangs(count: Int) {
  var kernel = Kernel.new()
  thread = kernel.add_thread(kernel.add_process())
  for _ in 0..count {
    kernel.enter_watchdog(thread, catcher, Watchdog { limit: 1s, allowance: 2 }, 0s)
    kernel.enter(thread, Frame { id: 1, has_handler: true, has_cleanup: true })
    if dispatch(edit kernel, thread, 1s) != 1 { panic("the hung frame is cleaned up") }
    _ = kernel.leave(thread)
  }
}

fn time_out(count: Size) {
  var kernel = Kernel.new(), threads = List<ThreadId>()
  process = kernel.add_process()
  kernel.set_debugger(process, OutsideHandler { server: kernel.add_thread(process), timeout: 1s })
  for _ in 0..count {
    thread = kernel.add_thread(process)
    kernel.enter(thread, catcher)
    kernel.raise(thread, crash)
    if kernel.step(thread, 0s) is not :send(_) { panic("the debugger is asked first") }
    threads.push(thread)
  }

  for thread in threads { _ = dispatch(edit kernel, thread, 1s) }
}

// Steps until the thread lands in the catcher, and returns how many cleanups ran.
fn dispatch(edit kernel: Kernel, thread: ThreadId, now: Duration) -> Int {
  var cleanups = 0
  loop {
    match kernel.step(thread, now) {
      :call_handler(frame, _) => kernel.answer(thread, if frame.id == 0 { :accept } else { :pass })
      :decided(:accepted) => {}
      :call_cleanup(_) => {
        cleanups += 1
        kernel.finish_cleanup(thread)
      }
      :land(_) => return cleanups
      else => panic("the catcher takes every fault")
    }
  }
}
