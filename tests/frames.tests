import ../faults { Landing }
import ./helpers { Rig, both, cleanup, crash, handler, plain }

test "the search comes first, and then the cleanups run, innermost first" {
  var rig = Rig([cleanup(1), both(2), cleanup(3), plain(4), both(5)])
  expect rig.raise() == :call_handler(both(5), crash)
  expect rig.answer(:pass) == :call_handler(both(2), crash)
  expect rig.answer(:accept) == :decided(:accepted)
  expect rig.ids() == [1, 2, 3, 4, 5]

  expect rig.step() == :call_cleanup(both(5))
  expect rig.finish_cleanup() == :call_cleanup(cleanup(3))
  expect rig.finish_cleanup() == :land(Landing { frame: both(2), height: 2 })
  expect rig.step() == :run and rig.ids() == [1, 2]
}

test "in a recursion, the unwind stops at the very call that accepted" {
  var rig = Rig([both(7), both(7), both(7), both(7)])
  expect rig.raise() == :call_handler(both(7), crash)
  expect rig.answer(:pass) == :call_handler(both(7), crash)
  expect rig.answer(:accept) == :decided(:accepted)
  expect rig.record() == "fault 1, bad_access at 0x5: frame 7 passed; frame 7 accepted; accepted"
  expect rig.step() == :call_cleanup(both(7))
  expect rig.finish_cleanup() == :land(Landing { frame: both(7), height: 3 })
}

test "the frame that accepted keeps its handler, and its cleanup until it returns" {
  var rig = Rig([both(1)])
  for _ in 0..2 {
    expect rig.raise() == :call_handler(both(1), crash)
    expect rig.answer(:accept) == :decided(:accepted)
    expect rig.step() == :land(Landing { frame: both(1), height: 1 })
  }

  expect rig.kernel.leave(rig.thread) == both(1)
}

test "resuming unwinds nothing, and the next search starts from the top" {
  var rig = Rig([handler(1), both(2)])
  _ = rig.raise()
  _ = rig.answer(:pass)
  expect rig.answer(:resume) == :decided(:resumed)
  expect rig.step() == :resume and rig.ids() == [1, 2]
  expect rig.raise() == :call_handler(both(2), crash)
}

test "a fault that nobody takes ends its process, with no frame unwound" {
  var rig = Rig([both(1), cleanup(2)])
  sibling = rig.kernel.add_thread(rig.process)
  stranger = rig.kernel.add_thread(rig.kernel.add_process())
  _ = rig.raise()
  expect rig.answer(:pass) == :decided(:unhandled)
  expect rig.step() == :process_ended and rig.ids() == [1, 2]
  expect rig.kernel.step(sibling, 0s) == :process_ended and rig.kernel.step(stranger, 0s) == :run
  expect rig.kernel.enter(sibling, plain(1)) fails :ended
  expect rig.kernel.add_thread(rig.process) fails :ended
}

test "a fault is still reported if its process is killed" {
  var rig = Rig([both(1)])
  _ = rig.raise()
  rig.kernel.remove_process(rig.process)
  expect rig.kernel.answer(rig.thread, :accept) fails :ended
  expect rig.kernel.remove_thread(rig.thread) fails :in_use
  expect rig.step() == :decided(:process_ended)
  expect rig.step() == :process_ended
  rig.kernel.remove_thread(rig.thread)
  expect rig.step() fails :no_such_thread
  expect rig.kernel.add_thread(rig.process) fails :no_such_process
}

test "calls out of turn are refused" {
  var rig = Rig([])
  expect rig.kernel.leave(rig.thread) fails :no_frame
  expect rig.answer(:accept) fails :not_called
  rig.kernel.enter(rig.thread, both(1))
  expect rig.kernel.remove_thread(rig.thread) fails :in_use

  rig.kernel.raise(rig.thread, crash)
  expect rig.kernel.leave(rig.thread) fails :stopped
  expect rig.raise() fails :stopped
  expect rig.answer(:accept) fails :not_called
  expect rig.step() == :call_handler(both(1), crash)
  expect rig.finish_cleanup() fails :not_called
}
