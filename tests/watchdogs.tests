import ../faults { Landing, NestingLimit, Role }
import ./helpers { Rig, both, cleanup, crash, handler, overdue, sent }

// The reader is frame 1, and a watchdog. It has called a voice, which is frame 2.
fn speaking(max_nesting: NestingLimit = 4) -> Rig {
  var rig = Rig([], max_nesting)
  rig.watch(handler(1), 100ms, 2)
  rig.enter(both(2))
  rig
}

test "a watchdog that has been left is gone, even if another frame takes its place" {
  var rig = speaking()
  expect rig.deadline() == 100ms
  _ = rig.kernel.leave(rig.thread)
  _ = rig.kernel.leave(rig.thread)
  expect rig.deadline() is none and rig.step_at(500ms) == :run
  rig.enter(handler(1))
  expect rig.deadline() is none and rig.step() == :run
}

test "a watchdog needs a handler, and running code to enter it" {
  var rig = speaking()
  expect rig.watch(cleanup(3), 1ms, 0) fails :no_handler
  rig.kernel.raise(rig.thread, crash)
  expect rig.watch(handler(3), 1ms, 0) fails :stopped
  rig.kernel.remove_process(rig.process)
  expect rig.watch(handler(3), 1ms, 0) fails :ended
  expect rig.ids() == [1, 2]
}

test "a thread that's stopped or has ended has no deadline" {
  var rig = speaking()
  _ = rig.attach(:debugger)
  request = sent(rig.raise())
  expect rig.deadline() is none
  _ = rig.reply(request, :resume)
  expect rig.step() == :resume and rig.deadline() == 100ms
  rig.kernel.remove_process(rig.process)
  expect rig.deadline() is none and rig.step_at(100ms) == :process_ended
}

test "a watchdog is off duty while its handler runs, once it has passed, and until it's unwound" {
  var rig = speaking()
  rig.watch(handler(3), 30ms, 9)
  rig.enter(cleanup(4))
  expect rig.deadline() == 30ms
  expect rig.raise() == :call_handler(handler(3), crash) and rig.deadline() == 100ms
  expect rig.answer(:pass) == :call_handler(both(2), crash) and rig.deadline() == 100ms

  // A handler may have a watchdog of its own.
  rig.now = 10ms
  rig.watch(handler(5), 50ms, 9)
  expect rig.deadline() == 60ms
  _ = rig.kernel.leave(rig.thread)

  _ = rig.answer(:accept)
  expect rig.step() == :call_cleanup(cleanup(4)) and rig.deadline() == 110ms
  expect rig.step_at(99ms) == :run
  expect rig.finish_cleanup() == :land(Landing { frame: both(2), height: 2 })
  expect rig.deadline() == 100ms
}

test "a watchdog that the thread lands in is an ordinary frame" {
  var rig = speaking()
  _ = rig.raise()
  _ = rig.answer(:pass)
  _ = rig.answer(:accept)
  expect rig.step() == :call_cleanup(both(2)) and rig.deadline() == 100ms
  expect rig.finish_cleanup() == :land(Landing { frame: handler(1), height: 1 })
  expect rig.deadline() is none

  rig.enter(handler(2))
  for _ in 0..5 {
    expect rig.raise() == :call_handler(handler(2), crash)
    _ = rig.answer(:resume)
    expect rig.step() == :resume
  }
}

test "a hung voice is interrupted at the deadline, and its own handler isn't asked" {
  var rig = speaking()
  expect rig.step_at(99ms) == :run
  expect rig.step_at(100ms) == :call_handler(handler(1), overdue(1))
  expect rig.answer(:accept) == :decided(:accepted)
  expect rig.record() == "fault 1, overdue at 0x1 (sent to watchdog 1): frame 1 accepted; accepted"
  expect rig.step_at(110ms) == :call_cleanup(both(2)) and rig.deadline() == 210ms
  expect rig.finish_cleanup() == :land(Landing { frame: handler(1), height: 1 })
  expect rig.deadline() is none and rig.step_at(900ms) == :run
}

test "a hung handler is superseded" {
  var rig = speaking()
  rig.now = 10ms
  expect rig.raise() == :call_handler(both(2), crash)
  expect rig.step_at(100ms) == :call_handler(handler(1), overdue(1))
  expect rig.deadline() is none and rig.step_at(500ms) == :run
  expect rig.answer(:accept) == :decided(:accepted)
  expect rig.record()
    == "fault 2 (during fault 1), overdue at 0x1 (sent to watchdog 1): frame 1 accepted; accepted"
  expect rig.step() == :decided(:superseded)
  expect rig.record() == "fault 1, bad_access at 0x5: frame 2 was interrupted; superseded"
  expect rig.step() == :call_cleanup(both(2))
  expect rig.finish_cleanup() == :land(Landing { frame: handler(1), height: 1 })
}

test "an overdue fault can be too deep" {
  var rig = speaking(1)
  rig.now = 10ms
  _ = rig.raise()
  expect rig.step_at(100ms) == :decided(:too_deep)
  expect rig.record() == "fault 2 (during fault 1), overdue at 0x1: too_deep"
  expect not rig.kernel.is_process_alive(rig.process)
}

test "only a step that would say to run notices a deadline" {
  var rig = speaking()
  rig.now = 100ms
  expect rig.raise() == :call_handler(both(2), crash)
  expect rig.answer(:resume) == :decided(:resumed)
  expect rig.step() == :resume
  expect rig.step() == :call_handler(handler(1), overdue(1))
}

test "a fault that the caller raises is never a watchdog's" {
  var rig = speaking()
  rig.now = 50ms
  expect rig.raise(overdue(1)) == :call_handler(both(2), overdue(1))
  _ = rig.answer(:resume)
  expect rig.record() == "fault 1, overdue at 0x1: frame 2 resumed; resumed"
  expect rig.step() == :resume and rig.deadline() == 100ms
}

test "skipped frames count as having passed, and the search goes on outward" {
  var rig = Rig([handler(1), handler(2)])
  rig.watch(handler(26), 100ms, 9)
  rig.enter(handler(4))
  rig.watch(handler(26), 200ms, 9)
  expect rig.step_at(100ms) == :call_handler(handler(26), overdue(26))
  expect rig.deadline() is none

  // The watchdog's handler faults.
  expect rig.raise() == :call_handler(handler(2), crash)
  _ = rig.answer(:resume)
  expect rig.step() == :resume

  expect rig.answer(:pass) == :call_handler(handler(2), overdue(26))
  _ = rig.answer(:accept)
  expect rig.record()
    == "fault 1, overdue at 0x1a (sent to watchdog 26): frame 26 passed; frame 2 accepted; accepted"
}

test "a hung cleanup is superseded, and the next has the whole limit" {
  var rig = speaking()
  rig.enter(cleanup(3))
  _ = rig.step_at(100ms)
  _ = rig.answer(:accept)
  expect rig.step() == :call_cleanup(cleanup(3))
  expect rig.step_at(199ms) == :run
  expect rig.step_at(200ms) == :call_handler(handler(1), overdue(1))
  expect rig.answer(:accept) == :decided(:accepted)
  expect rig.record()
    == "fault 2 (during fault 1), overdue at 0x1 (sent to watchdog 1): frame 1 accepted; accepted"
  expect rig.step() == :cleanup_superseded
  expect rig.step() == :call_cleanup(both(2)) and rig.deadline() == 300ms
  expect rig.finish_cleanup() == :land(Landing { frame: handler(1), height: 1 })
}

test "a debugger can give more time, and the faults that it takes aren't counted" {
  var rig = speaking()
  _ = rig.attach(:debugger, 500ms)
  for _ in 0..3 {
    expect rig.reply(sent(rig.raise()), :resume) == :decided(:resumed)
    expect rig.step() == :resume
  }

  request = sent(rig.step_at(100ms))
  expect request.fault == overdue(1)
  rig.now = 300ms
  expect rig.reply(request, :resume) == :decided(:resumed)
  expect rig.record() == "fault 4, overdue at 0x1: debugger resumed; resumed"
  expect rig.step() == :resume and rig.deadline() == 400ms
  expect rig.reply(sent(rig.raise()), :pass) == :call_handler(both(2), crash)
}

test "a breakpoint costs a voice none of its time" {
  var rig = speaking()
  _ = rig.attach(:debugger, 5000ms)
  rig.now = 1ms
  request = sent(rig.raise())
  rig.now = 3000ms
  expect rig.reply(request, :resume) == :decided(:resumed) and rig.step() == :resume
  expect rig.deadline() == 3099ms and rig.step_at(3098ms) == :run
  request_for_overdue = sent(rig.step_at(3099ms))
  expect request_for_overdue.role == :debugger and request_for_overdue.fault == overdue(1)
}

test "a hung debugger costs a voice's handler none of its time" {
  var rig = speaking()
  _ = rig.attach(:debugger, 200ms)
  rig.now = 1ms
  _ = sent(rig.raise())
  expect rig.step_at(201ms) == :call_handler(both(2), crash)
  expect rig.deadline() == 300ms and rig.step() == :run
}

test "waiting for a process or system handler counts against a voice" {
  var rig = speaking()
  _ = rig.attach(each(Role.process_handler, :system_handler))
  rig.now = 1ms
  _ = rig.raise()
  _ = rig.answer(:pass)
  request = sent(rig.answer(:pass))
  rig.now = 150ms
  expect rig.reply(request, :resume) == :decided(:resumed) and rig.step() == :resume
  expect rig.deadline() == 100ms
}

test "another thread's wait for the debugger counts against a voice" {
  var rig = speaking()
  _ = rig.attach(:debugger, 200ms)
  other = rig.kernel.add_thread(rig.process)
  rig.kernel.raise(other, crash)
  rig.kernel.reply(sent(rig.kernel.step(other, 1ms)), :resume, 150ms)
  expect rig.kernel.step(other, 150ms) == :decided(:resumed) and rig.deadline() == 100ms
}

test "a wait for the debugger ends at the step after its reply, and moves a watchdog that's off duty" {
  var rig = speaking()
  rig.watch(handler(3), 30ms, 9)
  expect rig.raise() == :call_handler(handler(3), crash)
  _ = rig.attach(:debugger, 200ms)
  request = sent(rig.raise())
  expect rig.step_at(10ms) == :wait(200ms)
  rig.kernel.reply(request, :resume, 20ms)
  expect rig.step_at(500ms) == :decided(:resumed)
  expect rig.step_at(510ms) == :resume and rig.deadline() == 600ms
  expect rig.answer(:resume) == :decided(:resumed) and rig.step() == :resume
  expect rig.deadline() == 530ms
}

test "resuming renews only the late watchdog, and of two that are late the outer one is called" {
  var rig = speaking()
  rig.watch(handler(3), 30ms, 50)
  rig.enter(handler(4))
  expect rig.deadline() == 30ms
  expect rig.step_at(30ms) == :call_handler(handler(3), overdue(3))
  expect rig.answer(:resume) == :decided(:resumed)
  expect rig.record() == "fault 1, overdue at 0x3 (sent to watchdog 3): frame 3 resumed; resumed"
  expect rig.step() == :resume and rig.deadline() == 60ms
  expect rig.step_at(100ms) == :call_handler(handler(1), overdue(1))
}

test "a voice's own unwind gains it no time" {
  var rig = speaking()
  rig.enter(cleanup(3))
  rig.now = 90ms
  _ = rig.raise()
  _ = rig.answer(:accept)
  expect rig.step() == :call_cleanup(cleanup(3)) and rig.deadline() == 190ms
  expect rig.finish_cleanup() == :land(Landing { frame: both(2), height: 2 })
  expect rig.deadline() == 100ms
}

// The voice's own handler accepts a fault at 98, and cleanup 3 is called at the deadline.
fn late_cleanup(has_debugger: Bool = false) -> Rig {
  var rig = speaking()
  if has_debugger { _ = rig.attach(:debugger, 5000ms) }
  rig.enter(cleanup(3))
  rig.now = 98ms
  var step = rig.raise()
  if has_debugger { step = rig.reply(sent(step), :pass) }
  expect step == :call_handler(both(2), crash)
  rig.now = 100ms
  expect rig.answer(:accept) == :decided(:accepted) and rig.step() == :call_cleanup(cleanup(3))
  rig
}

test "a cleanup that's called at the deadline has the whole limit, and the code after it has none" {
  var rig = late_cleanup()
  expect rig.deadline() == 200ms and rig.step() == :run
  rig.now = 130ms
  expect rig.finish_cleanup() == :land(Landing { frame: both(2), height: 2 })
  expect rig.deadline() == 100ms and rig.step() == :call_handler(handler(1), overdue(1))
  expect rig.answer(:accept) == :decided(:accepted)
  expect rig.record() == "fault 2, overdue at 0x1 (sent to watchdog 1): frame 1 accepted; accepted"
}

test "a late cleanup that hangs is cut short after the whole limit" {
  var rig = late_cleanup()
  expect rig.step_at(199ms) == :run
  expect rig.step_at(200ms) == :call_handler(handler(1), overdue(1))
  expect rig.answer(:accept) == :decided(:accepted)
  expect rig.record()
    == "fault 2 (during fault 1), overdue at 0x1 (sent to watchdog 1): frame 1 accepted; accepted"
  expect rig.step() == :cleanup_superseded
  expect rig.step() == :call_cleanup(both(2)) and rig.deadline() == 300ms
}

test "a breakpoint in a late cleanup costs neither it nor the voice any time" {
  var rig = late_cleanup(has_debugger: true)
  rig.now = 110ms
  request = sent(rig.raise())
  rig.now = 1110ms
  expect rig.reply(request, :resume) == :decided(:resumed) and rig.step() == :resume
  expect rig.deadline() == 1200ms
  expect rig.finish_cleanup() == :land(Landing { frame: both(2), height: 2 })
  expect rig.deadline() == 1100ms
}

test "a cleanup's time covers a handler for its fault, and a cleanup inside it gains it none" {
  var rig = late_cleanup()
  rig.enter(handler(4))
  rig.enter(cleanup(5))
  rig.now = 150ms
  expect rig.raise() == :call_handler(handler(4), crash) and rig.deadline() == 200ms
  _ = rig.answer(:accept)
  expect rig.step() == :call_cleanup(cleanup(5)) and rig.deadline() == 250ms
  expect rig.finish_cleanup() == :land(Landing { frame: handler(4), height: 3, nesting: 1 })
  expect rig.deadline() == 200ms
}

test "resuming a cleanup's overdue fault sets a deadline that outlasts the cleanup" {
  var rig = late_cleanup()
  expect rig.step_at(200ms) == :call_handler(handler(1), overdue(1))
  expect rig.answer(:resume) == :decided(:resumed) and rig.step() == :resume
  expect rig.deadline() == 300ms
  _ = rig.finish_cleanup()
  expect rig.deadline() == 300ms
}

test "a cleanup that an inner watchdog accepted for has each watchdog's own limit" {
  var rig = speaking()
  rig.watch(handler(3), 500ms, 9)
  rig.enter(cleanup(4))
  rig.now = 90ms
  _ = rig.raise()
  _ = rig.answer(:accept)
  expect rig.step() == :call_cleanup(cleanup(4)) and rig.deadline() == 190ms
  expect rig.step_at(190ms) == :call_handler(handler(1), overdue(1))
}

test "a cleanup on an ordinary return gets no extra time" {
  var rig = speaking()
  rig.now = 99ms
  expect rig.kernel.leave(rig.thread) == both(2) and rig.deadline() == 100ms
}

test "a handler that keeps resuming is skipped once the allowance is spent" {
  var rig = speaking()
  for _ in 0..2 {
    expect rig.raise() == :call_handler(both(2), crash)
    _ = rig.answer(:resume)
    expect rig.step() == :resume and rig.deadline() == 100ms
  }

  expect rig.raise() == :call_handler(handler(1), crash)
  expect rig.answer(:accept) == :decided(:accepted)
  expect rig.record()
    == "fault 3, bad_access at 0x5 (sent to watchdog 1): frame 1 accepted; accepted"
}

test "handlers that fault in turn reach the watchdog before the nesting limit" {
  var rig = speaking()
  for id in [3, 4, 5] { rig.enter(handler(u64(id))) }
  expect rig.raise() == :call_handler(handler(5), crash)
  expect rig.raise() == :call_handler(handler(4), crash)
  expect rig.raise() == :call_handler(handler(1), crash)
  expect rig.answer(:accept) == :decided(:accepted)
  expect rig.record()
    == "fault 3 (during fault 2), bad_access at 0x5 (sent to watchdog 1): frame 1 accepted; accepted"

  for number in [2, 1] {
    expect rig.step() == :decided(:superseded) and rig.kernel.record(rig.thread).number == number
  }

  expect rig.step() == :call_cleanup(both(2))
  expect rig.finish_cleanup() == :land(Landing { frame: handler(1), height: 1 })
  expect rig.kernel.is_process_alive(rig.process)
}

test "a fault counts once, however many handlers pass, and a spent watchdog stays spent" {
  var rig = speaking()
  for id in [3, 4, 5] { rig.enter(handler(u64(id))) }
  for _ in 0..2 {
    expect rig.raise() == :call_handler(handler(5), crash)
    for _ in 0..3 { _ = rig.answer(:pass) }
    expect rig.answer(:resume) == :decided(:resumed) and rig.step() == :resume
  }

  for _ in 0..3 {
    expect rig.raise() == :call_handler(handler(1), crash)
    expect rig.answer(:resume) == :decided(:resumed) and rig.step() == :resume
  }
}

test "a voice's own watchdog can't shield it from the reader's" {
  var rig = speaking()
  rig.watch(handler(3), 10ms, Int.max_value())
  for now in [10ms, 20ms] {
    expect rig.step_at(now) == :call_handler(handler(3), overdue(3))
    expect rig.answer(:resume) == :decided(:resumed) and rig.step() == :resume
  }

  expect rig.step_at(30ms) == :call_handler(handler(1), overdue(3))
  _ = rig.answer(:resume)
  expect rig.record() == "fault 3, overdue at 0x3 (sent to watchdog 1): frame 1 resumed; resumed"

  // The deadline that's renewed is the late watchdog's, whoever answered.
  expect rig.step() == :resume and rig.deadline() == 40ms
  _ = rig.kernel.leave(rig.thread)
  expect rig.deadline() == 100ms
}

test "a fault isn't counted against a watchdog that's off duty" {
  var rig = Rig([handler(1)])
  rig.watch(handler(2), 100ms, 2)
  rig.enter(handler(3))
  _ = rig.raise()
  expect rig.answer(:pass) == :call_handler(handler(2), crash)
  for _ in 0..3 {
    expect rig.raise() == :call_handler(handler(1), crash)
    expect rig.answer(:resume) == :decided(:resumed) and rig.step() == :resume
  }

  expect rig.answer(:resume) == :decided(:resumed) and rig.step() == :resume
  expect rig.raise() == :call_handler(handler(3), crash)
}

test "a record names the watchdog even if no frame was skipped, but not if it was never reached" {
  var rig = Rig([])
  rig.watch(handler(1), 100ms, 0)
  _ = rig.raise()
  _ = rig.answer(:resume)
  expect rig.kernel.record(rig.thread).sent_to == handler(1)
  expect rig.step() == :resume

  _ = rig.attach(:debugger)
  rig.kernel.reply(sent(rig.raise()), :pass, 0s)
  rig.kernel.remove_process(rig.process)
  _ = rig.step()
  expect rig.record() == "fault 2, bad_access at 0x5: debugger passed; process_ended"
}

test "a handler can tell whether its fault was sent to a watchdog" {
  var rig = speaking()
  expect rig.sent_to() fails :not_called
  expect rig.raise() == :call_handler(both(2), crash) and rig.sent_to() is none
  expect rig.answer(:resume) == :decided(:resumed) and rig.step() == :resume

  _ = rig.raise(overdue(1))
  expect rig.answer(:pass) == :call_handler(handler(1), overdue(1)) and rig.sent_to() is none
  expect rig.answer(:resume) == :decided(:resumed) and rig.step() == :resume

  expect rig.raise() == :call_handler(handler(1), crash) and rig.sent_to() == handler(1)
  _ = rig.answer(:accept)
  expect rig.sent_to() fails :not_called
  expect rig.step() == :call_cleanup(both(2))
  expect rig.sent_to() fails :not_called
}

test "so can one further out, whatever it has entered, and each is told of its own fault" {
  var rig = Rig([handler(1)])
  rig.watch(handler(2), 100ms, 0)
  _ = rig.raise()
  expect rig.answer(:pass) == :call_handler(handler(1), crash) and rig.sent_to() == handler(2)
  rig.enter(handler(3))
  rig.enter(cleanup(4))
  expect rig.sent_to() == handler(2)

  expect rig.raise() == :call_handler(handler(3), crash) and rig.sent_to() is none
  _ = rig.answer(:accept)
  expect rig.step() == :call_cleanup(cleanup(4))
  expect rig.sent_to() fails :not_called
  _ = rig.finish_cleanup()
  expect rig.sent_to() == handler(2)

  rig.kernel.remove_process(rig.process)
  expect rig.sent_to() fails :ended
}

test "a debugger that's both dead and late is recorded as dead, and its wait costs the voice nothing" {
  var rig = speaking()
  debugger = rig.attach(:debugger, 200ms)
  rig.now = 1ms
  _ = sent(rig.raise())
  rig.kernel.remove_process(debugger.process)
  expect rig.step_at(301ms) == :call_handler(both(2), crash) and rig.deadline() == 400ms
  expect rig.answer(:resume) == :decided(:resumed)
  expect rig.record() == "fault 1, bad_access at 0x5: debugger died; frame 2 resumed; resumed"
}

test "a watchdog that's entered between two waits is moved only by the second" {
  var rig = speaking()
  _ = rig.attach(:debugger, 5000ms)
  rig.now = 1ms
  first = sent(rig.raise())
  rig.now = 3000ms
  expect rig.reply(first, :resume) == :decided(:resumed) and rig.step() == :resume
  rig.watch(handler(3), 30ms, 9)
  expect rig.deadline() == 3030ms

  rig.now = 3010ms
  second = sent(rig.raise())
  rig.now = 3510ms
  expect rig.reply(second, :resume) == :decided(:resumed) and rig.step() == :resume
  expect rig.deadline() == 3530ms
  expect rig.kernel.leave(rig.thread) == handler(3) and rig.deadline() == 3599ms
}

test "an overdue fault goes to the late watchdog, past a spent one inside it" {
  var rig = speaking()
  rig.watch(handler(3), 500ms, 0)
  expect rig.step_at(100ms) == :call_handler(handler(1), overdue(1)) and rig.sent_to() == handler(1)
  expect rig.answer(:resume) == :decided(:resumed)
  expect rig.record() == "fault 1, overdue at 0x1 (sent to watchdog 1): frame 1 resumed; resumed"
  expect rig.step() == :resume and rig.deadline() == 200ms
  expect rig.raise() == :call_handler(handler(3), crash) and rig.sent_to() == handler(3)
}

test "a debugger that has been removed can still accept, and no watchdog times that unwind" {
  var rig = speaking()
  _ = rig.attach(:debugger, 200ms)
  request = sent(rig.raise())
  rig.kernel.set_debugger(rig.process, none)
  rig.now = 10ms
  expect rig.reply(request, :accept) == :decided(:accepted)
  expect rig.record() == "fault 1, bad_access at 0x5: debugger accepted; accepted"
  expect rig.step() == :call_cleanup(both(2))
  expect rig.deadline() is none and rig.step_at(9000ms) == :run
  expect rig.finish_cleanup() == :thread_ended and rig.kernel.is_process_alive(rig.process)
}

test "a process that's killed in an unwind runs no more cleanups, and has no second record" {
  var rig = speaking()
  rig.enter(cleanup(3))
  expect rig.raise() == :call_handler(both(2), crash)
  expect rig.answer(:pass) == :call_handler(handler(1), crash)
  expect rig.answer(:accept) == :decided(:accepted) and rig.step() == :call_cleanup(cleanup(3))
  rig.kernel.remove_process(rig.process)
  expect rig.finish_cleanup() fails :ended
  expect rig.step() == :process_ended and rig.ids() == [1, 2]
  expect rig.record() fails :no_record
}

test "an answer is reported even if the process is then killed, but the thread doesn't go on" {
  var rig = speaking()
  expect rig.raise() == :call_handler(both(2), crash)
  rig.kernel.answer(rig.thread, :resume)
  rig.kernel.remove_process(rig.process)
  expect rig.step() == :decided(:resumed)
  expect rig.record() == "fault 1, bad_access at 0x5: frame 2 resumed; resumed"
  expect rig.step() == :process_ended
}
