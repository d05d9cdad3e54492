// When a watchdog can be entered, and when it's on duty.

import ../../faults { Landing }
import ../helpers { both, cleanup, crash, handler, sent, speaking }

test "a watchdog that has been left is gone, even if another frame takes its place" {
  var rig = speaking()
  expect rig.deadline() == 100ms
  _ = rig.kernel.leave(rig.thread)
  _ = rig.kernel.leave(rig.thread)
  expect rig.deadline() is none and rig.step_at(500ms) == :run
  rig.enter(handler(1))
  expect rig.deadline() is none and rig.step() == :run
}

test "a watchdog needs a handler, and running code to enter it" {
  var rig = speaking()
  expect rig.watch(cleanup(3), 1ms, 0) fails :no_handler
  rig.kernel.raise(rig.thread, crash)
  expect rig.watch(handler(3), 1ms, 0) fails :stopped
  rig.kernel.remove_process(rig.process)
  expect rig.watch(handler(3), 1ms, 0) fails :ended
  expect rig.ids() == [1, 2]
}

test "a thread that's stopped or has ended has no deadline" {
  var rig = speaking()
  _ = rig.attach(:debugger)
  request = sent(rig.raise())
  expect rig.deadline() is none
  _ = rig.reply(request, :resume)
  expect rig.step() == :resume and rig.deadline() == 100ms
  rig.kernel.remove_process(rig.process)
  expect rig.deadline() is none and rig.step_at(100ms) == :process_ended
}

test "a watchdog is off duty while its handler runs, once it has passed, and until it's unwound" {
  var rig = speaking()
  rig.watch(handler(3), 30ms, 9)
  rig.enter(cleanup(4))
  expect rig.deadline() == 30ms
  expect rig.raise() == :call_handler(handler(3), crash) and rig.deadline() == 100ms
  expect rig.answer(:pass) == :call_handler(both(2), crash) and rig.deadline() == 100ms

  // A handler may have a watchdog of its own.
  rig.now = 10ms
  rig.watch(handler(5), 50ms, 9)
  expect rig.deadline() == 60ms
  _ = rig.kernel.leave(rig.thread)

  _ = rig.answer(:accept)
  expect rig.step() == :call_cleanup(cleanup(4)) and rig.deadline() == 110ms
  expect rig.step_at(99ms) == :run
  expect rig.finish_cleanup() == :land(Landing { frame: both(2), height: 2 })
  expect rig.deadline() == 100ms
}

test "a watchdog that the thread lands in is an ordinary frame" {
  var rig = speaking()
  _ = rig.raise()
  _ = rig.answer(:pass)
  _ = rig.answer(:accept)
  expect rig.step() == :call_cleanup(both(2)) and rig.deadline() == 100ms
  expect rig.finish_cleanup() == :land(Landing { frame: handler(1), height: 1 })
  expect rig.deadline() is none

  rig.enter(handler(2))
  for _ in 0..5 {
    expect rig.raise() == :call_handler(handler(2), crash)
    _ = rig.answer(:resume)
    expect rig.step() == :resume
  }
}

test "a debugger that has been removed can still accept, and no watchdog times that unwind" {
  var rig = speaking()
  _ = rig.attach(:debugger, 200ms)
  request = sent(rig.raise())
  rig.kernel.set_debugger(rig.process, none)
  rig.now = 10ms
  expect rig.reply(request, :accept) == :decided(:accepted)
  expect rig.record() == "fault 1, bad_access at 0x5: debugger accepted; accepted"
  expect rig.step() == :call_cleanup(both(2))
  expect rig.deadline() is none and rig.step_at(9000ms) == :run
  expect rig.finish_cleanup() == :thread_ended and rig.kernel.is_process_alive(rig.process)
}
