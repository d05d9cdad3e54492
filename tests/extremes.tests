import ../faults { Fault, Landing, OutsideHandler }
import ./helpers { Rig, both, crash, handler, overdue, sent }

test "an overflow of a very deep stack is searched, recorded and unwound in full" {
  depth = 100_000
  overflow = Fault { cause: :stack_overflow }
  var rig = Rig(List.filled_by(depth + 1, index => both(u64(index))), 1)
  var step = rig.raise(overflow)
  for id in reverse 0..depth + 1 {
    expect step == :call_handler(both(u64(id)), overflow)
    step = rig.answer(if id == 0 { :accept } else { :pass })
  }

  expect rig.kernel.record(rig.thread).entries.size == depth + 1
  step = rig.step()
  for id in reverse 1..depth + 1 {
    expect step == :call_cleanup(both(u64(id)))
    step = rig.finish_cleanup()
  }

  expect step == :land(Landing { frame: both(0), height: 1 })
}

test "the largest nesting limit can be reached" {
  var rig = Rig([], 65_535)
  for _ in 0..65_535 {
    rig.enter(handler(1))
    expect rig.raise() == :call_handler(handler(1), crash)
  }

  expect rig.raise() == :decided(:too_deep)
}

test "the longest timeout doesn't wrap around into the past" {
  longest = Duration.from_seconds(Int.max_value())
  var rig = Rig([])
  server = rig.kernel.add_thread(rig.process)
  rig.kernel.set_debugger(rig.process, OutsideHandler { server, timeout: longest })
  rig.now = 1h
  request = sent(rig.raise())
  expect rig.step() == :wait(longest)
  expect rig.reply(request, :resume) == :decided(:resumed)
}

test "a new thread or process isn't mistaken for the one whose place it took" {
  var rig = Rig([])
  server_process = rig.attach(:debugger).process
  request = sent(rig.raise())
  rig.kernel.remove_process(server_process)
  rig.kernel.remove_thread(request.server)
  _ = rig.kernel.add_thread(rig.kernel.add_process())

  expect rig.reply(request, :resume) fails :not_awaited
  expect rig.step() == :decided(:unhandled)
  expect rig.record() == "fault 1, bad_access at 0x5: debugger died; unhandled"
  expect rig.kernel.remove_process(server_process) fails :no_such_process
  expect rig.kernel.remove_thread(request.server) fails :no_such_thread
  expect rig.kernel.raise(request.server, crash) fails :no_such_thread
}

test "a watchdog gets its thread back from under a very deep stack" {
  depth = 100_000
  var rig = Rig([])
  rig.watch(handler(0), 1s, 1)
  for id in 1..=depth { rig.enter(both(u64(id))) }

  // The scheduler looks in on each handler that passes, and the last one hangs.
  var step = rig.raise()
  for _ in 1..depth {
    expect rig.deadline() == 1s and rig.step() == :run
    step = rig.answer(:pass)
  }

  expect step == :call_handler(both(1), crash)
  rig.now = 1s
  expect rig.step() == :call_handler(handler(0), overdue(0))
  expect rig.answer(:accept) == :decided(:accepted) and rig.step() == :decided(:superseded)
  step = rig.step()
  for id in reverse 1..depth + 1 {
    expect step == :call_cleanup(both(u64(id))) and rig.deadline() == rig.now + 1s
    rig.now += 1ms
    step = rig.finish_cleanup()
  }

  expect step == :land(Landing { frame: handler(0), height: 1 })
}

test "of very many watchdogs that are late, the outermost is called, and the rest are unwound" {
  count = 100_000
  var rig = Rig([])
  for id in 0..count { rig.watch(both(u64(id)), 1ms * (count - id), 9) }
  expect rig.deadline() == 1ms
  rig.now = 1h
  expect rig.step() == :call_handler(both(0), overdue(0))
  _ = rig.answer(:accept)
  var step = rig.step()
  for id in reverse 1..count {
    expect step == :call_cleanup(both(u64(id)))
    step = rig.finish_cleanup()
  }

  expect step == :land(Landing { frame: both(0), height: 1 })
}

test "a watchdog's longest limit doesn't wrap around into the past" {
  longest = Duration.from_seconds(Int.max_value())
  var rig = Rig([])
  rig.now = 1h
  rig.watch(handler(1), longest, Int.max_value())
  expect rig.deadline() == longest and rig.step() == :run
}
