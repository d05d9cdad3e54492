// The time that a watchdog gives a cleanup.

import ../../faults { Landing }
import ../helpers { Rig, both, cleanup, crash, handler, overdue, sent, speaking }

// The voice's own handler accepts a fault at 98, and cleanup 3 is called at the deadline.
fn late_cleanup(has_debugger: Bool = false) -> Rig {
  var rig = speaking()
  if has_debugger { _ = rig.attach(:debugger, 5000ms) }
  rig.enter(cleanup(3))
  rig.now = 98ms
  var step = rig.raise()
  if has_debugger { step = rig.reply(sent(step), :pass) }
  expect step == :call_handler(both(2), crash)
  rig.now = 100ms
  expect rig.answer(:accept) == :decided(:accepted) and rig.step() == :call_cleanup(cleanup(3))
  rig
}

test "a hung cleanup is superseded, and the next has the whole limit" {
  var rig = speaking()
  rig.enter(cleanup(3))
  _ = rig.step_at(100ms)
  _ = rig.answer(:accept)
  expect rig.step() == :call_cleanup(cleanup(3))
  expect rig.step_at(199ms) == :run
  expect rig.step_at(200ms) == :call_handler(handler(1), overdue(1))
  expect rig.answer(:accept) == :decided(:accepted)
  expect rig.record()
    == "fault 2 (during fault 1), overdue at 0x1 (sent to watchdog 1): frame 1 accepted; accepted"
  expect rig.step() == :cleanup_superseded
  expect rig.step() == :call_cleanup(both(2)) and rig.deadline() == 300ms
  expect rig.finish_cleanup() == :land(Landing { frame: handler(1), height: 1 })
}

test "a voice's own unwind gains it no time" {
  var rig = speaking()
  rig.enter(cleanup(3))
  rig.now = 90ms
  _ = rig.raise()
  _ = rig.answer(:accept)
  expect rig.step() == :call_cleanup(cleanup(3)) and rig.deadline() == 190ms
  expect rig.finish_cleanup() == :land(Landing { frame: both(2), height: 2 })
  expect rig.deadline() == 100ms
}

test "a cleanup that's called at the deadline has the whole limit, and the code after it has none" {
  var rig = late_cleanup()
  expect rig.deadline() == 200ms and rig.step() == :run
  rig.now = 130ms
  expect rig.finish_cleanup() == :land(Landing { frame: both(2), height: 2 })
  expect rig.deadline() == 100ms and rig.step() == :call_handler(handler(1), overdue(1))
  expect rig.answer(:accept) == :decided(:accepted)
  expect rig.record() == "fault 2, overdue at 0x1 (sent to watchdog 1): frame 1 accepted; accepted"
}

test "a late cleanup that hangs is cut short after the whole limit" {
  var rig = late_cleanup()
  expect rig.step_at(199ms) == :run
  expect rig.step_at(200ms) == :call_handler(handler(1), overdue(1))
  expect rig.answer(:accept) == :decided(:accepted)
  expect rig.record()
    == "fault 2 (during fault 1), overdue at 0x1 (sent to watchdog 1): frame 1 accepted; accepted"
  expect rig.step() == :cleanup_superseded
  expect rig.step() == :call_cleanup(both(2)) and rig.deadline() == 300ms
}

test "a breakpoint in a late cleanup costs neither it nor the voice any time" {
  var rig = late_cleanup(has_debugger: true)
  rig.now = 110ms
  request = sent(rig.raise())
  rig.now = 1110ms
  expect rig.reply(request, :resume) == :decided(:resumed) and rig.step() == :resume
  expect rig.deadline() == 1200ms
  expect rig.finish_cleanup() == :land(Landing { frame: both(2), height: 2 })
  expect rig.deadline() == 1100ms
}

test "a cleanup's time covers a handler for its fault, and a cleanup inside it gains it none" {
  var rig = late_cleanup()
  rig.enter(handler(4))
  rig.enter(cleanup(5))
  rig.now = 150ms
  expect rig.raise() == :call_handler(handler(4), crash) and rig.deadline() == 200ms
  _ = rig.answer(:accept)
  expect rig.step() == :call_cleanup(cleanup(5)) and rig.deadline() == 250ms
  expect rig.finish_cleanup() == :land(Landing { frame: handler(4), height: 3, nesting: 1 })
  expect rig.deadline() == 200ms
}

test "resuming a cleanup's overdue fault sets a deadline that outlasts the cleanup" {
  var rig = late_cleanup()
  expect rig.step_at(200ms) == :call_handler(handler(1), overdue(1))
  expect rig.answer(:resume) == :decided(:resumed) and rig.step() == :resume
  expect rig.deadline() == 300ms
  _ = rig.finish_cleanup()
  expect rig.deadline() == 300ms
}

test "a cleanup that an inner watchdog accepted for has each watchdog's own limit" {
  var rig = speaking()
  rig.watch(handler(3), 500ms, 9)
  rig.enter(cleanup(4))
  rig.now = 90ms
  _ = rig.raise()
  _ = rig.answer(:accept)
  expect rig.step() == :call_cleanup(cleanup(4)) and rig.deadline() == 190ms
  expect rig.step_at(190ms) == :call_handler(handler(1), overdue(1))
}

test "a cleanup on an ordinary return gets no extra time" {
  var rig = speaking()
  rig.now = 99ms
  expect rig.kernel.leave(rig.thread) == both(2) and rig.deadline() == 100ms
}
