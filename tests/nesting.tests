import ../faults { Frame, Kernel, Landing }
import ./helpers { Rig, both, cleanup, crash, handler, plain, second_crash }

test "a handler can catch its own fault, and still answer" {
  var rig = Rig([handler(1), cleanup(2)])
  _ = rig.raise()
  rig.enter(handler(10))
  rig.enter(cleanup(11))
  expect rig.raise(second_crash) == :call_handler(handler(10), second_crash)
  expect rig.answer(:accept) == :decided(:accepted)
  expect rig.step() == :call_cleanup(cleanup(11))
  expect rig.finish_cleanup() == :land(Landing { frame: handler(10), height: 3, nesting: 1 })

  expect rig.answer(:resume) fails :frames_left
  expect rig.kernel.leave(rig.thread) == handler(10)
  expect rig.kernel.leave(rig.thread) fails :no_frame
  expect rig.answer(:resume) == :decided(:resumed)
  expect rig.step() == :resume and rig.ids() == [1, 2]
}

test "a handler's fault skips that handler and those before it, and supersedes the first fault" {
  var rig = Rig([handler(1), both(2), both(3)])
  _ = rig.raise()
  expect rig.answer(:pass) == :call_handler(both(2), crash)
  rig.enter(cleanup(10))
  expect rig.raise(second_crash) == :call_handler(handler(1), second_crash)
  expect rig.answer(:accept) == :decided(:accepted)
  expect rig.step() == :call_cleanup(cleanup(10))
  expect rig.finish_cleanup() == :decided(:superseded)
  expect rig.step() == :call_cleanup(both(3))
  expect rig.finish_cleanup() == :call_cleanup(both(2))
  expect rig.finish_cleanup() == :land(Landing { frame: handler(1), height: 1 })
}

test "once a handler's fault is resumed, the first search goes on where it was" {
  var rig = Rig([handler(1), handler(2)])
  _ = rig.raise()
  expect rig.raise(second_crash) == :call_handler(handler(1), second_crash)
  expect rig.answer(:resume) == :decided(:resumed)
  expect rig.step() == :resume
  expect rig.answer(:pass) == :call_handler(handler(1), crash)
}

test "a cleanup that faults doesn't run again, and a doomed frame can't catch its fault" {
  var rig = Rig([handler(1), both(2), cleanup(3)])
  _ = rig.raise()
  _ = rig.answer(:pass)
  _ = rig.answer(:accept)
  expect rig.step() == :call_cleanup(cleanup(3))
  expect rig.raise(second_crash) == :call_handler(handler(1), second_crash)
  expect rig.answer(:accept) == :decided(:accepted)
  expect rig.step() == :cleanup_superseded
  expect rig.step() == :call_cleanup(both(2))
  expect rig.finish_cleanup() == :land(Landing { frame: handler(1), height: 1 })
}

test "a cleanup that catches its own fault goes on, and not an earlier one that faulted" {
  var rig = Rig([handler(1), cleanup(2), cleanup(3)])
  var running = List<Frame>()  // The cleanups that the caller has been told to run.
  var step = rig.raise()
  loop {
    step = match step {
      :call_handler(_, _) => rig.answer(:accept)
      :call_cleanup(frame) => {
        running.push(frame)
        if frame == cleanup(2) { rig.enter(handler(20)) }
        rig.raise(second_crash)
      }
      :cleanup_superseded => {
        expect running.pop() == cleanup(3)
        rig.step()
      }
      :land(landing) => {
        expect landing.frame == handler(20)
        expect running.first_items(landing.nesting) == [cleanup(2)]
        return
      }
      else => {
        expect step == :decided(:accepted)
        rig.step()
      }
    }
  }
}

test "a long row of cleanups that each fault stays within a limit of two" {
  var rig = Rig([handler(0)] + List.filled_by(100, index => cleanup(u64(index + 1))), 2)
  _ = rig.raise()
  expect rig.answer(:accept) == :decided(:accepted)
  for id in reverse 1..101 {
    expect rig.step() == :call_cleanup(cleanup(u64(id)))
    expect rig.raise(second_crash) == :call_handler(handler(0), second_crash)
    expect rig.answer(:accept) == :decided(:accepted)
    expect rig.step() == :cleanup_superseded
  }

  expect rig.step() == :land(Landing { frame: handler(0), height: 1 })
}

test "a cleanup that sets itself up again and faults reaches the limit" {
  var rig = Rig([handler(1), cleanup(2)], 3)
  var step = rig.raise()
  for _ in 0..3 {
    expect step is :call_handler(_, _)
    _ = rig.answer(:accept)
    expect rig.step() == :call_cleanup(cleanup(2))
    rig.enter(cleanup(2))
    step = rig.raise()
  }

  expect step == :decided(:too_deep)
}

test "nesting beyond the limit ends the faulting process, and no other" {
  limit = each(1, 2, 4, 9)
  var rig = Rig([cleanup(1), handler(2)], u16(limit))

  // Another process is in the middle of a dispatch of its own.
  stranger = rig.kernel.add_thread(rig.kernel.add_process())
  rig.kernel.enter(stranger, handler(7))
  rig.kernel.raise(stranger, crash)

  for _ in 0..limit {
    expect rig.raise() == :call_handler(handler(2), crash)
    rig.enter(handler(2))
  }

  frames = rig.ids()
  expect rig.raise() == :decided(:too_deep)
  expect not rig.kernel.is_process_alive(rig.process)
  for _ in 0..limit { expect rig.step() == :decided(:process_ended) }
  expect rig.step() == :process_ended and rig.ids() == frames

  expect rig.kernel.step(stranger, 0s) == :call_handler(handler(7), crash)
  rig.kernel.enter(stranger, plain(8))
}

test "the nesting limit is 4 by default" {
  var kernel = Kernel.new()
  thread = kernel.add_thread(kernel.add_process())
  for nesting in 1..=5 {
    kernel.enter(thread, handler(1))
    kernel.raise(thread, crash)
    expect (kernel.step(thread, 0s) is :decided(:too_deep)) == (nesting == 5)
  }
}
