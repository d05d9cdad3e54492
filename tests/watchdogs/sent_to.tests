// How a record and a handler learn which watchdog a fault was sent to.

import ../helpers { Rig, both, cleanup, crash, handler, overdue, sent, speaking }

test "a record names the watchdog even if no frame was skipped, but not if it was never reached" {
  var rig = Rig([])
  rig.watch(handler(1), 100ms, 0)
  _ = rig.raise()
  _ = rig.answer(:resume)
  expect rig.kernel.record(rig.thread).sent_to == handler(1)
  expect rig.step() == :resume

  _ = rig.attach(:debugger)
  rig.kernel.reply(sent(rig.raise()), :pass, 0s)
  rig.kernel.remove_process(rig.process)
  _ = rig.step()
  expect rig.record() == "fault 2, bad_access at 0x5: debugger passed; process_ended"
}

test "a handler can tell whether its fault was sent to a watchdog" {
  var rig = speaking()
  expect rig.sent_to() fails :not_called
  expect rig.raise() == :call_handler(both(2), crash) and rig.sent_to() is none
  expect rig.answer(:resume) == :decided(:resumed) and rig.step() == :resume

  _ = rig.raise(overdue(1))
  expect rig.answer(:pass) == :call_handler(handler(1), overdue(1)) and rig.sent_to() is none
  expect rig.answer(:resume) == :decided(:resumed) and rig.step() == :resume

  expect rig.raise() == :call_handler(handler(1), crash) and rig.sent_to() == handler(1)
  _ = rig.answer(:accept)
  expect rig.sent_to() fails :not_called
  expect rig.step() == :call_cleanup(both(2))
  expect rig.sent_to() fails :not_called
}

test "so can one further out, whatever it has entered, and each is told of its own fault" {
  var rig = Rig([handler(1)])
  rig.watch(handler(2), 100ms, 0)
  _ = rig.raise()
  expect rig.answer(:pass) == :call_handler(handler(1), crash) and rig.sent_to() == handler(2)
  rig.enter(handler(3))
  rig.enter(cleanup(4))
  expect rig.sent_to() == handler(2)

  expect rig.raise() == :call_handler(handler(3), crash) and rig.sent_to() is none
  _ = rig.answer(:accept)
  expect rig.step() == :call_cleanup(cleanup(4))
  expect rig.sent_to() fails :not_called
  _ = rig.finish_cleanup()
  expect rig.sent_to() == handler(2)

  rig.kernel.remove_process(rig.process)
  expect rig.sent_to() fails :ended
}
