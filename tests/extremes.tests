import ../faults { Fault, Landing, OutsideHandler }
import ./helpers { Rig, both, crash, handler, sent }

test "an overflow of a very deep stack is searched, recorded and unwound in full" {
  depth = 100_000
  overflow = Fault { cause: :stack_overflow }
  var rig = Rig(List.filled_by(depth + 1, index => both(u64(index))), 1)
  var step = rig.raise(overflow)
  for id in reverse 0..depth + 1 {
    expect step == :call_handler(both(u64(id)), overflow)
    step = rig.answer(if id == 0 { :accept } else { :pass })
  }

  expect rig.kernel.record(rig.thread).entries.size == depth + 1
  step = rig.step()
  for id in reverse 1..depth + 1 {
    expect step == :call_cleanup(both(u64(id)))
    step = rig.finish_cleanup()
  }

  expect step == :land(Landing { frame: both(0), height: 1 })
}

test "the largest nesting limit can be reached" {
  var rig = Rig([], 65_535)
  for _ in 0..65_535 {
    rig.enter(handler(1))
    expect rig.raise() == :call_handler(handler(1), crash)
  }

  expect rig.raise() == :decided(:too_deep)
}

test "the longest timeout doesn't wrap around into the past" {
  longest = Duration.from_seconds(Int.max_value())
  var rig = Rig([])
  server = rig.kernel.add_thread(rig.process)
  rig.kernel.set_debugger(rig.process, OutsideHandler { server, timeout: longest })
  rig.now = 1h
  request = sent(rig.raise())
  expect rig.step() == :wait(longest)
  expect rig.reply(request, :resume) == :decided(:resumed)
}

test "a new thread or process isn't mistaken for the one whose place it took" {
  var rig = Rig([])
  server_process = rig.attach(:debugger)
  request = sent(rig.raise())
  rig.kernel.remove_process(server_process)
  rig.kernel.remove_thread(request.server)
  _ = rig.kernel.add_thread(rig.kernel.add_process())

  expect rig.reply(request, :resume) fails :not_awaited
  expect rig.step() == :decided(:unhandled)
  expect rig.record() == "fault 1, bad_access at 0x10: debugger died; unhandled"
  expect rig.kernel.remove_process(server_process) fails :no_such_process
  expect rig.kernel.remove_thread(request.server) fails :no_such_thread
  expect rig.kernel.raise(request.server, crash) fails :no_such_thread
}
