// Which waits count against a voice's time.

import ../../faults { Role }
import ../helpers { both, crash, handler, overdue, sent, speaking }

test "a debugger can give more time, and the faults that it takes aren't counted" {
  var rig = speaking()
  _ = rig.attach(:debugger, 500ms)
  for _ in 0..3 {
    expect rig.reply(sent(rig.raise()), :resume) == :decided(:resumed)
    expect rig.step() == :resume
  }

  request = sent(rig.step_at(100ms))
  expect request.fault == overdue(1)
  rig.now = 300ms
  expect rig.reply(request, :resume) == :decided(:resumed)
  expect rig.record() == "fault 4, overdue at 0x1: debugger resumed; resumed"
  expect rig.step() == :resume and rig.deadline() == 400ms
  expect rig.reply(sent(rig.raise()), :pass) == :call_handler(both(2), crash)
}

test "a breakpoint costs a voice none of its time" {
  var rig = speaking()
  _ = rig.attach(:debugger, 5000ms)
  rig.now = 1ms
  request = sent(rig.raise())
  rig.now = 3000ms
  expect rig.reply(request, :resume) == :decided(:resumed) and rig.step() == :resume
  expect rig.deadline() == 3099ms and rig.step_at(3098ms) == :run
  request_for_overdue = sent(rig.step_at(3099ms))
  expect request_for_overdue.role == :debugger and request_for_overdue.fault == overdue(1)
}

test "a hung debugger costs a voice's handler none of its time" {
  var rig = speaking()
  _ = rig.attach(:debugger, 200ms)
  rig.now = 1ms
  _ = sent(rig.raise())
  expect rig.step_at(201ms) == :call_handler(both(2), crash)
  expect rig.deadline() == 300ms and rig.step() == :run
}

test "waiting for a process or system handler counts against a voice" {
  var rig = speaking()
  _ = rig.attach(each(Role.process_handler, :system_handler))
  rig.now = 1ms
  _ = rig.raise()
  _ = rig.answer(:pass)
  request = sent(rig.answer(:pass))
  rig.now = 150ms
  expect rig.reply(request, :resume) == :decided(:resumed) and rig.step() == :resume
  expect rig.deadline() == 100ms
}

test "another thread's wait for the debugger counts against a voice" {
  var rig = speaking()
  _ = rig.attach(:debugger, 200ms)
  other = rig.kernel.add_thread(rig.process)
  rig.kernel.raise(other, crash)
  rig.kernel.reply(sent(rig.kernel.step(other, 1ms)), :resume, 150ms)
  expect rig.kernel.step(other, 150ms) == :decided(:resumed) and rig.deadline() == 100ms
}

test "a wait for the debugger ends at the step after its reply, and moves a watchdog that's off duty" {
  var rig = speaking()
  rig.watch(handler(3), 30ms, 9)
  expect rig.raise() == :call_handler(handler(3), crash)
  _ = rig.attach(:debugger, 200ms)
  request = sent(rig.raise())
  expect rig.step_at(10ms) == :wait(200ms)
  rig.kernel.reply(request, :resume, 20ms)
  expect rig.step_at(500ms) == :decided(:resumed)
  expect rig.step_at(510ms) == :resume and rig.deadline() == 600ms
  expect rig.answer(:resume) == :decided(:resumed) and rig.step() == :resume
  expect rig.deadline() == 530ms
}

test "a debugger that's both dead and late is recorded as dead, and its wait costs the voice nothing" {
  var rig = speaking()
  debugger = rig.attach(:debugger, 200ms)
  rig.now = 1ms
  _ = sent(rig.raise())
  rig.kernel.remove_process(debugger.process)
  expect rig.step_at(301ms) == :call_handler(both(2), crash) and rig.deadline() == 400ms
  expect rig.answer(:resume) == :decided(:resumed)
  expect rig.record() == "fault 1, bad_access at 0x5: debugger died; frame 2 resumed; resumed"
}

test "a watchdog that's entered between two waits is moved only by the second" {
  var rig = speaking()
  _ = rig.attach(:debugger, 5000ms)
  rig.now = 1ms
  first = sent(rig.raise())
  rig.now = 3000ms
  expect rig.reply(first, :resume) == :decided(:resumed) and rig.step() == :resume
  rig.watch(handler(3), 30ms, 9)
  expect rig.deadline() == 3030ms

  rig.now = 3010ms
  second = sent(rig.raise())
  rig.now = 3510ms
  expect rig.reply(second, :resume) == :decided(:resumed) and rig.step() == :resume
  expect rig.deadline() == 3530ms
  expect rig.kernel.leave(rig.thread) == handler(3) and rig.deadline() == 3599ms
}
