// What happens when a watchdog's deadline comes.

import ../../faults { Landing }
import ../helpers { Rig, both, crash, handler, overdue, speaking }

test "a hung voice is interrupted at the deadline, and its own handler isn't asked" {
  var rig = speaking()
  expect rig.step_at(99ms) == :run
  expect rig.step_at(100ms) == :call_handler(handler(1), overdue(1))
  expect rig.answer(:accept) == :decided(:accepted)
  expect rig.record() == "fault 1, overdue at 0x1 (sent to watchdog 1): frame 1 accepted; accepted"
  expect rig.step_at(110ms) == :call_cleanup(both(2)) and rig.deadline() == 210ms
  expect rig.finish_cleanup() == :land(Landing { frame: handler(1), height: 1 })
  expect rig.deadline() is none and rig.step_at(900ms) == :run
}

test "a hung handler is superseded" {
  var rig = speaking()
  rig.now = 10ms
  expect rig.raise() == :call_handler(both(2), crash)
  expect rig.step_at(100ms) == :call_handler(handler(1), overdue(1))
  expect rig.deadline() is none and rig.step_at(500ms) == :run
  expect rig.answer(:accept) == :decided(:accepted)
  expect rig.record()
    == "fault 2 (during fault 1), overdue at 0x1 (sent to watchdog 1): frame 1 accepted; accepted"
  expect rig.step() == :decided(:superseded)
  expect rig.record() == "fault 1, bad_access at 0x5: frame 2 was interrupted; superseded"
  expect rig.step() == :call_cleanup(both(2))
  expect rig.finish_cleanup() == :land(Landing { frame: handler(1), height: 1 })
}

test "an overdue fault can be too deep" {
  var rig = speaking(1)
  rig.now = 10ms
  _ = rig.raise()
  expect rig.step_at(100ms) == :decided(:too_deep)
  expect rig.record() == "fault 2 (during fault 1), overdue at 0x1: too_deep"
  expect not rig.kernel.is_process_alive(rig.process)
}

test "only a step that would say to run notices a deadline" {
  var rig = speaking()
  rig.now = 100ms
  expect rig.raise() == :call_handler(both(2), crash)
  expect rig.answer(:resume) == :decided(:resumed)
  expect rig.step() == :resume
  expect rig.step() == :call_handler(handler(1), overdue(1))
}

test "a fault that the caller raises is never a watchdog's" {
  var rig = speaking()
  rig.now = 50ms
  expect rig.raise(overdue(1)) == :call_handler(both(2), overdue(1))
  _ = rig.answer(:resume)
  expect rig.record() == "fault 1, overdue at 0x1: frame 2 resumed; resumed"
  expect rig.step() == :resume and rig.deadline() == 100ms
}

test "skipped frames count as having passed, and the search goes on outward" {
  var rig = Rig([handler(1), handler(2)])
  rig.watch(handler(26), 100ms, 9)
  rig.enter(handler(4))
  rig.watch(handler(26), 200ms, 9)
  expect rig.step_at(100ms) == :call_handler(handler(26), overdue(26))
  expect rig.deadline() is none

  // The watchdog's handler faults.
  expect rig.raise() == :call_handler(handler(2), crash)
  _ = rig.answer(:resume)
  expect rig.step() == :resume

  expect rig.answer(:pass) == :call_handler(handler(2), overdue(26))
  _ = rig.answer(:accept)
  expect rig.record()
    == "fault 1, overdue at 0x1a (sent to watchdog 26): frame 26 passed; frame 2 accepted; accepted"
}

test "resuming renews only the late watchdog, and of two that are late the outer one is called" {
  var rig = speaking()
  rig.watch(handler(3), 30ms, 50)
  rig.enter(handler(4))
  expect rig.deadline() == 30ms
  expect rig.step_at(30ms) == :call_handler(handler(3), overdue(3))
  expect rig.answer(:resume) == :decided(:resumed)
  expect rig.record() == "fault 1, overdue at 0x3 (sent to watchdog 3): frame 3 resumed; resumed"
  expect rig.step() == :resume and rig.deadline() == 60ms
  expect rig.step_at(100ms) == :call_handler(handler(1), overdue(1))
}

test "an overdue fault goes to the late watchdog, past a spent one inside it" {
  var rig = speaking()
  rig.watch(handler(3), 500ms, 0)
  expect rig.step_at(100ms) == :call_handler(handler(1), overdue(1)) and rig.sent_to() == handler(1)
  expect rig.answer(:resume) == :decided(:resumed)
  expect rig.record() == "fault 1, overdue at 0x1 (sent to watchdog 1): frame 1 resumed; resumed"
  expect rig.step() == :resume and rig.deadline() == 200ms
  expect rig.raise() == :call_handler(handler(3), crash) and rig.sent_to() == handler(3)
}
