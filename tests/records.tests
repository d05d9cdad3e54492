import ../faults { Entry, OutsideHandler, Record, Refusal }
import ./helpers { Rig, both, cleanup, crash, handler, second_crash, sent }

test "a record says who was asked and what they answered, in order" {
  var rig = Rig([handler(1), cleanup(2), both(3)])
  _ = rig.attach(:debugger)
  dying = rig.attach(:process_handler).process
  _ = rig.attach(:system_handler)

  debugger = sent(rig.raise())
  rig.now = 1s
  _ = rig.step()
  _ = rig.answer(:pass)
  process = sent(rig.answer(:pass))
  rig.kernel.remove_process(dying)
  system = sent(rig.step())
  expect rig.record() fails :no_record
  expect rig.reply(system, :accept) == :decided(:accepted)
  expect rig.kernel.record(rig.thread) == Record {
    number: 1,
    during: none,
    fault: crash,
    entries: [
      Entry { party: :outside(:debugger, debugger.server), reply: :timed_out },
      Entry { party: :frame(both(3)), reply: :answered(:pass) },
      Entry { party: :frame(handler(1)), reply: :answered(:pass) },
      Entry { party: :outside(:process_handler, process.server), reply: :died },
      Entry { party: :outside(:system_handler, system.server), reply: :answered(:accept) },
    ],
    outcome: :accepted,
  }

  _ = rig.step()
  expect rig.record() fails :no_record
}

test "a nested fault and the one that it supersedes each have a record" {
  var rig = Rig([handler(1), handler(2), handler(3)])
  _ = rig.raise()
  _ = rig.answer(:pass)
  rig.enter(handler(10))
  _ = rig.raise(second_crash)
  _ = rig.answer(:pass)
  _ = rig.answer(:accept)
  expect rig.record()
    == "fault 2 (during fault 1), divide_by_zero at 0x20: frame 10 passed; frame 1 accepted; accepted"

  expect rig.step() == :decided(:superseded)
  expect rig.record()
    == "fault 1, bad_access at 0x5: frame 3 passed; frame 2 was interrupted; superseded"
}

test "the fault that goes too deep has a record, and so do those under it" {
  var rig = Rig([handler(1)], 1)
  _ = rig.raise()
  _ = rig.raise(second_crash)
  expect rig.record() == "fault 2 (during fault 1), divide_by_zero at 0x20: too_deep"
  _ = rig.step()
  expect rig.record() == "fault 1, bad_access at 0x5: frame 1 was interrupted; process_ended"
}

test "a record names the handlers that couldn't answer" {
  var rig = Rig([])
  rig.kernel.remove_process(rig.attach(:debugger).process)
  rig.kernel.set_process_handler(rig.process, OutsideHandler { server: rig.thread, timeout: 1s })
  _ = rig.attach(:system_handler)
  _ = rig.raise()
  rig.kernel.remove_process(rig.process)
  _ = rig.step()
  expect rig.record()
    == "fault 1, bad_access at 0x5: debugger died; "
      + "process_handler was the faulting thread; system_handler was interrupted; process_ended"
}

test "a fault that everyone has passed on is unhandled, even if its process is then killed" {
  var rig = Rig([])
  _ = rig.attach(:system_handler)
  rig.kernel.reply(sent(rig.raise()), :pass, 0s)
  rig.kernel.remove_process(rig.process)
  expect rig.step() == :decided(:unhandled)
}

test "ids and refusals can go in a log" {
  var rig = Rig([])
  other = rig.kernel.add_thread(rig.process)
  expect "{rig.process}, {rig.thread}, {other}" == "process 0, thread 0, thread 1"
  expect "{Refusal.no_such_thread}" == "there's no such thread"
}
