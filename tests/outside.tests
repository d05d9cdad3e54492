import ../faults { Landing, OutsideHandler, Role }
import ./helpers { Rig, both, cleanup, crash, handler, second_crash, sent }

test "the chain is the debugger, the frames, the process handler and the system handler" {
  var rig = Rig([handler(1), both(2)])
  for role in Role.all { _ = rig.attach(role) }

  debugger = sent(rig.raise())
  expect debugger.role == :debugger and debugger.fault == crash and debugger.thread == rig.thread
  expect rig.reply(debugger, :pass) == :call_handler(both(2), crash)
  expect rig.answer(:pass) == :call_handler(handler(1), crash)
  process = sent(rig.answer(:pass))
  system = sent(rig.reply(process, :pass))
  expect process.role == :process_handler and system.role == :system_handler
  expect rig.reply(system, :pass) == :decided(:unhandled)
  expect rig.step() == :process_ended and rig.ids() == [1, 2]
}

test "an outside handler can resume the thread" {
  var rig = Rig([cleanup(1)])
  _ = rig.attach(each(Role.all))
  expect rig.reply(sent(rig.raise()), :resume) == :decided(:resumed)
  expect rig.step() == :resume and rig.ids() == [1]
}

test "an outside handler that accepts ends the thread after its cleanups, but not the process" {
  var rig = Rig([cleanup(1), cleanup(2)])
  _ = rig.attach(each(Role.all))
  expect rig.reply(sent(rig.raise()), :accept) == :decided(:accepted)
  expect rig.step() == :call_cleanup(cleanup(2))
  expect rig.finish_cleanup() == :call_cleanup(cleanup(1))
  expect rig.finish_cleanup() == :thread_ended
  expect rig.step() == :thread_ended and rig.kernel.is_process_alive(rig.process)
  expect rig.raise() fails :ended
  rig.kernel.remove_thread(rig.thread)
}

test "a fault in a cleanup can't bring back a thread that is being ended" {
  var rig = Rig([both(1), cleanup(2)])
  _ = rig.attach(:process_handler)
  _ = rig.raise()
  _ = rig.reply(sent(rig.answer(:pass)), :accept)
  expect rig.step() == :call_cleanup(cleanup(2))
  expect rig.reply(sent(rig.raise(second_crash)), :accept) == :decided(:accepted)
  expect rig.step() == :cleanup_superseded
  expect rig.step() == :call_cleanup(both(1))
  expect rig.finish_cleanup() == :thread_ended
}

test "a handler that doesn't answer passes the fault onward at its deadline" {
  var rig = Rig([handler(1)])
  _ = rig.attach(:debugger)
  rig.now = 5s
  request = sent(rig.raise())
  rig.now = 6s - 1us
  expect rig.step() == :wait(6s)
  rig.now = 6s
  expect rig.reply(request, :accept) fails :not_awaited
  expect rig.step() == :call_handler(handler(1), crash)
}

test "a handler that dies passes the fault onward at once, and isn't sent the next" {
  var rig = Rig([handler(1)])
  server = rig.attach(:debugger).process
  request = sent(rig.raise())
  rig.kernel.remove_process(server)
  expect rig.reply(request, :accept) fails :not_awaited
  expect rig.step() == :call_handler(handler(1), crash)
  _ = rig.answer(:accept)
  expect rig.step() == :land(Landing { frame: handler(1), height: 1 })
  expect rig.raise() == :call_handler(handler(1), crash)
}

test "an answer that came in time stands, even if its server then dies" {
  var rig = Rig([])
  server = rig.attach(:process_handler).process
  rig.kernel.reply(sent(rig.raise()), :resume, 0s)
  rig.kernel.remove_process(server)
  rig.now = 1h
  expect rig.step() == :decided(:resumed)
}

test "a handler that crashes while it's asked passes the fault onward" {
  var rig = Rig([handler(1)])
  _ = rig.attach(:debugger)
  request = sent(rig.raise())
  rig.kernel.raise(request.server, second_crash)
  expect rig.kernel.step(request.server, 0s) == :decided(:unhandled)
  expect rig.step() == :call_handler(handler(1), crash)
}

test "a repeated answer isn't taken for that of the next fault" {
  var rig = Rig([])
  _ = rig.attach(:debugger)
  first = sent(rig.raise())
  _ = rig.reply(first, :resume)
  expect rig.record() == "fault 1, bad_access at 0x5: debugger resumed; resumed"
  expect rig.step() == :resume
  _ = sent(rig.raise())
  expect rig.reply(first, :resume) fails :not_awaited
  expect rig.step() == :wait(1s)
}

test "a thread isn't asked about its own fault" {
  var rig = Rig([])
  rig.kernel.set_system_handler(OutsideHandler { server: rig.thread, timeout: 1s })
  expect rig.raise() == :decided(:unhandled)
}

test "two threads that wait for each other are freed by the deadline" {
  var rig = Rig([handler(1)])
  other_process = rig.attach(:debugger).process
  rig.kernel.set_debugger(other_process, OutsideHandler { server: rig.thread, timeout: 2s })
  other = sent(rig.raise()).server
  rig.kernel.raise(other, second_crash)
  expect sent(rig.kernel.step(other, 0s)).server == rig.thread
  rig.now = 1s
  expect rig.step() == :call_handler(handler(1), crash)
}
