// Random voices under the reader's watchdog, timed by a bystander who owes nothing to the model.

import random
import ../../faults { Answer, Frame, ProcessId, Request, Step }
import ../helpers { Rig, crash, handler, overdue, reader }

const limit = 100ms

// How long the thread has really run: since the reader last gave it time, and since each of its
// running handlers and cleanups was called. A handler's is none.
data Tally { voice: Duration = 0s, calls: List<Duration?> = [] }

// What a step said, and how long the thread then had until its next deadline.
data Sighting { step: Step, time_left: Duration?, tally: Tally }

data Play {
  rig: Rig,
  voice: random.Rng,
  delays: random.Rng?,  // None if the debugger answers at once.
  debugger: ProcessId,
  nests_watchdogs: Bool,
  tally: Tally = Tally {},
  sightings: List<Sighting> = [],
}

fn play(seed: u64, is_debugger_slow: Bool, nests_watchdogs: Bool) -> List<Sighting> {
  var rig = Rig([], 9)
  rig.watch(reader, limit, 30)
  debugger = rig.attach(:debugger).process
  delays: random.Rng? = if is_debugger_slow { random.new(~seed) } else { none }
  var run = Play { rig, voice: random.new(seed), delays, debugger, nests_watchdogs }
  for _ in 0..400 {
    match run.step() {
      :decided(:unhandled | :too_deep) => break
      :land(landing) if landing.frame == reader => break
      :decided(_) | :cleanup_superseded => {}
      :call_handler(frame, _) if frame == reader =>
        run.answer(if run.voice.chance(0.9) { :resume } else { :accept })
      else => run.run_voice()
    }
  }

  run.sightings
}

// Steps the thread, and sees it through any wait for the debugger.
fn Play.step(edit self) -> Step {
  var step = @rig.step()
  if step is :send(request) {
    @end_wait(request, if @voice.chance(0.3) { :resume } else { :pass })
    step = @rig.step()
  }

  match step {
    :call_handler(_, _) => @tally.calls.push(none)
    :call_cleanup(_) => @tally.calls.push(0s)
    :decided(:superseded) | :cleanup_superseded => _ = @tally.calls.pop()
    :decided(:resumed) => if @rig.kernel.record(@rig.thread).fault == overdue(reader.id) {
      @tally.voice = 0s
    }
    else => {}
  }

  time_left = @rig.deadline().map(deadline => deadline - @rig.now)
  @sightings.push(Sighting { step, time_left, tally: @tally })
  step
}

// A slow debugger may time out or die in place of passing, and its thread is woken late.
fn Play.end_wait(edit self, request: Request, answer: Answer) {
  edit delays = @delays else return @rig.kernel.reply(request, answer, @rig.now)
  @rig.now += 1ms * delays.below(1000)
  if delays.chance(0.5) { expect @rig.step() == :wait(request.deadline) }
  match if answer is :pass { delays.below(3) } else { 0 } {
    0 => @rig.kernel.reply(request, answer, @rig.now)
    1 => @rig.now = request.deadline
    else => @rig.kernel.remove_process(@debugger)
  }

  @rig.now += 1ms * delays.below(1000)

  // This debugger may now be dead, or about to fall silent. Later faults would then skip it, and so
  // get other answers than in the play whose debugger answers at once.
  @debugger = @rig.attach(:debugger).process
}

// The voice's code runs for a while, and then calls, faults, returns or is interrupted.
fn Play.run_voice(edit self) {
  time = 5ms * @voice.below(5)
  @rig.now += time
  @tally = Tally {
    voice: @tally.voice + time,
    calls: @tally.calls.map(call => call.map(t => t + time)),
  }

  match @voice.below(10) {
    0..=3 =>
      @rig.enter(Frame { id: 2, has_handler: @voice.chance(0.5), has_cleanup: @voice.chance(0.7) })
    4 => if @nests_watchdogs { @rig.watch(handler(3), 5ms * (1 + @voice.below(40)), 9) }
    5 => @rig.kernel.raise(@rig.thread, crash)
    6 => {}
    else => @return_once()
  }
}

// Leaves a frame, or else ends the handler or cleanup that has none left. The reader's frame stays.
fn Play.return_once(edit self) {
  @answer(Answer.all[@voice.below(3)]) catch _ {
    @finish_cleanup() catch _ {
      if @rig.ids().size > 1 { _ = @rig.kernel.leave(@rig.thread) }
    }
  }
}

fn Play.answer(edit self, answer: Answer) {
  @rig.kernel.answer(@rig.thread, answer)
  _ = @tally.calls.pop()
}

fn Play.finish_cleanup(edit self) {
  @rig.kernel.finish_cleanup(@rig.thread)
  _ = @tally.calls.pop()
}

test "a voice fares just the same, however long its debugger takes" (seed: u64) {
  nests_watchdogs = each(false, true)
  expect play(seed, true, nests_watchdogs) == play(seed, false, nests_watchdogs)
}

test "each cleanup has the whole limit, and no other code gains by it" (seed: u64) {
  for Sighting { step, time_left, tally } in play(seed, each(false, true), false) {
    cleanups = tally.calls.filter_map(call => call)
    if step == :call_handler(reader, overdue(reader.id)) {
      expect cleanups.all(time => time >= limit)
    }

    left = time_left else continue
    expect cleanups.all(time => time + left >= limit)
    expect tally.voice + left == limit or cleanups.any(time => time + left == limit)
  }
}

test "the voices get as far as nested cleanups on extra time, and landing with none left" {
  var sightings = List<Sighting>()
  for seed in 0..40 { sightings.append(play(u64(seed), true, false)) }
  expect sightings.any(sighting => {
    Tally { voice, calls } = sighting.tally
    sighting.step is :run and voice > limit and calls.count(call => call is not none) > 1
  })

  expect sightings.any(sighting => sighting.step is :land(_) and (sighting.time_left else 0s) < 0s)
}
