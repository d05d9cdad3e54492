// A watched voice whose process is killed in the middle of a dispatch.

import ../helpers { both, cleanup, crash, handler, speaking }

test "a process that's killed in an unwind runs no more cleanups, and has no second record" {
  var rig = speaking()
  rig.enter(cleanup(3))
  expect rig.raise() == :call_handler(both(2), crash)
  expect rig.answer(:pass) == :call_handler(handler(1), crash)
  expect rig.answer(:accept) == :decided(:accepted) and rig.step() == :call_cleanup(cleanup(3))
  rig.kernel.remove_process(rig.process)
  expect rig.finish_cleanup() fails :ended
  expect rig.step() == :process_ended and rig.ids() == [1, 2]
  expect rig.record() fails :no_record
}

test "an answer is reported even if the process is then killed, but the thread doesn't go on" {
  var rig = speaking()
  expect rig.raise() == :call_handler(both(2), crash)
  rig.kernel.answer(rig.thread, :resume)
  rig.kernel.remove_process(rig.process)
  expect rig.step() == :decided(:resumed)
  expect rig.record() == "fault 1, bad_access at 0x5: frame 2 resumed; resumed"
  expect rig.step() == :process_ended
}
