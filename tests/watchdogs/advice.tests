// README.md's advice on choosing an allowance, and where it stops helping.

import random
import ../../faults { Answer, Frame, Step }
import ../helpers { Rig, cleanup, crash, handler, reader }

// A voice's code enters some frames, and then faults or hangs.
fn Rig.misbehave(edit self, edit rng: random.Rng, may_enter_cleanups: Bool) -> Step {
  for _ in 0..rng.below(4) {
    has_cleanup = may_enter_cleanups and rng.chance(0.5)
    frame = Frame { id: 2, has_handler: rng.chance(0.7), has_cleanup }
    if frame.has_handler and rng.chance(0.2) {
      @watch(frame, 1ms * (1 + rng.below(200)), rng.below(9))
    } else {
      @enter(frame)
    }
  }

  if rng.chance(0.8) { return @raise() }
  @now = max(@now, @deadline() else panic("the reader's watchdog is on duty"))
  @step()
}

test "with an allowance of two less than the limit, the reader gets its thread back" (seed: u64) {
  limit = each(2, 3, 4, 9)
  var rng = random.new(seed), rig = Rig([], u16(limit))
  var in_cleanup = List<Bool>()  // For each handler or cleanup that's running.
  rig.watch(reader, 100ms, limit - 2)
  var step = rig.misbehave(edit rng, true)
  for _ in 0..10_000 {
    match step {
      :call_handler(_, _) => in_cleanup.push(false)
      :call_cleanup(_) => in_cleanup.push(true)
      :decided(:superseded) | :cleanup_superseded => _ = in_cleanup.pop()
      :land(landing) => if landing.frame == reader { return }
      else => expect step is :resume | :decided(:resumed | :accepted)
    }

    step = match step {
      :call_handler(frame, _) if frame == reader or rng.chance(0.3) => {
        _ = in_cleanup.pop()
        rig.answer(if frame == reader { :accept } else { Answer.all[rng.below(3)] })
      }
      :decided(_) | :cleanup_superseded => rig.step()
      else => rig.misbehave(edit rng, not in_cleanup.has(true))
    }
  }

  panic("the voice still has the thread")
}

test "with one less than the limit, the reader is asked, but a cleanup's fault can be too deep" {
  var rig = Rig([])
  rig.watch(reader, 100ms, 3)
  for _ in 0..3 {
    rig.enter(handler(2))
    expect rig.raise() == :call_handler(handler(2), crash)
  }

  rig.enter(cleanup(3))
  expect rig.raise() == :call_handler(reader, crash)
  _ = rig.answer(:accept)
  expect rig.step() == :call_cleanup(cleanup(3))
  expect rig.raise() == :decided(:too_deep)
}

test "no allowance stops a cleanup that sets itself up again from reaching the limit" {
  var rig = Rig([])
  rig.watch(reader, 100ms, 0)
  for _ in 0..4 {
    rig.enter(cleanup(2))
    expect rig.raise() == :call_handler(reader, crash)
    _ = rig.answer(:accept)
    expect rig.step() == :call_cleanup(cleanup(2))
  }

  expect rig.raise() == :decided(:too_deep)
}
