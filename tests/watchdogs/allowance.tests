// How faults count against a watchdog's allowance.

import ../../faults { Landing }
import ../helpers { Rig, both, crash, handler, overdue, speaking }

test "a handler that keeps resuming is skipped once the allowance is spent" {
  var rig = speaking()
  for _ in 0..2 {
    expect rig.raise() == :call_handler(both(2), crash)
    _ = rig.answer(:resume)
    expect rig.step() == :resume and rig.deadline() == 100ms
  }

  expect rig.raise() == :call_handler(handler(1), crash)
  expect rig.answer(:accept) == :decided(:accepted)
  expect rig.record()
    == "fault 3, bad_access at 0x5 (sent to watchdog 1): frame 1 accepted; accepted"
}

test "handlers that fault in turn reach the watchdog before the nesting limit" {
  var rig = speaking()
  for id in [3, 4, 5] { rig.enter(handler(u64(id))) }
  expect rig.raise() == :call_handler(handler(5), crash)
  expect rig.raise() == :call_handler(handler(4), crash)
  expect rig.raise() == :call_handler(handler(1), crash)
  expect rig.answer(:accept) == :decided(:accepted)
  expect rig.record()
    == "fault 3 (during fault 2), bad_access at 0x5 (sent to watchdog 1): frame 1 accepted; accepted"

  for number in [2, 1] {
    expect rig.step() == :decided(:superseded) and rig.kernel.record(rig.thread).number == number
  }

  expect rig.step() == :call_cleanup(both(2))
  expect rig.finish_cleanup() == :land(Landing { frame: handler(1), height: 1 })
  expect rig.kernel.is_process_alive(rig.process)
}

test "a fault counts once, however many handlers pass, and a spent watchdog stays spent" {
  var rig = speaking()
  for id in [3, 4, 5] { rig.enter(handler(u64(id))) }
  for _ in 0..2 {
    expect rig.raise() == :call_handler(handler(5), crash)
    for _ in 0..3 { _ = rig.answer(:pass) }
    expect rig.answer(:resume) == :decided(:resumed) and rig.step() == :resume
  }

  for _ in 0..3 {
    expect rig.raise() == :call_handler(handler(1), crash)
    expect rig.answer(:resume) == :decided(:resumed) and rig.step() == :resume
  }
}

test "a voice's own watchdog can't shield it from the reader's" {
  var rig = speaking()
  rig.watch(handler(3), 10ms, Int.max_value())
  for now in [10ms, 20ms] {
    expect rig.step_at(now) == :call_handler(handler(3), overdue(3))
    expect rig.answer(:resume) == :decided(:resumed) and rig.step() == :resume
  }

  expect rig.step_at(30ms) == :call_handler(handler(1), overdue(3))
  _ = rig.answer(:resume)
  expect rig.record() == "fault 3, overdue at 0x3 (sent to watchdog 1): frame 1 resumed; resumed"

  // The deadline that's renewed is the late watchdog's, whoever answered.
  expect rig.step() == :resume and rig.deadline() == 40ms
  _ = rig.kernel.leave(rig.thread)
  expect rig.deadline() == 100ms
}

test "a fault isn't counted against a watchdog that's off duty" {
  var rig = Rig([handler(1)])
  rig.watch(handler(2), 100ms, 2)
  rig.enter(handler(3))
  _ = rig.raise()
  expect rig.answer(:pass) == :call_handler(handler(2), crash)
  for _ in 0..3 {
    expect rig.raise() == :call_handler(handler(1), crash)
    expect rig.answer(:resume) == :decided(:resumed) and rig.step() == :resume
  }

  expect rig.answer(:resume) == :decided(:resumed) and rig.step() == :resume
  expect rig.raise() == :call_handler(handler(3), crash)
}
