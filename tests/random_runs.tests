// Several threads act in a random order, in and out of turn, and serve each other's faults.

import random
import ../faults {
  Answer, Fault, Frame, Kernel, OutsideHandler, ProcessId, Refusal, Request, Role, Step, ThreadId,
}
import ./model { Model }

table Action     | weight: F64 {
  enter          | 14.0
  leave          | 8.0
  raise          | 8.0
  answer         | 14.0
  finish_cleanup | 8.0
  reply          | 8.0
  step           | 36.0
  wait           | 1.5
  set_handler    | 2.0
  kill           | 0.1
}

// What a bystander has seen of a thread. The checks on this owe nothing to the model.
data Seen {
  id: ThreadId,
  process: ProcessId,
  cleanups_owed: List<Frame> = [],
  unreported: List<Size> = [],
  raised: Size = 0,
  is_unwind_allowed: Bool = false,
}

data Run {
  rng: random.Rng,
  kernel: Kernel,
  model: Model,
  answer_weights: List<F64>,
  frame_ids: u64,  // How many ids there are before they repeat.
  threads: List<Seen> = [],
  requests: List<Request> = [],
  now: Duration = 0s,
  frame_count: u64 = 0,
  reached: Set<Text> = Set(),
}

// Returns the names of the outcomes and other events that the run reached.
fn run(seed: u64, length: Int) -> Set<Text> {
  var rng = random.new(seed)
  max_nesting = 1 + rng.below(5)

  // Each run leans its own way, so that some build deep stacks and others nest deeply.
  weights = Action.all.map(action => action.weight * (0.3 + rng.float()))
  answer_weights = Answer.all.map(_ => 0.1 + rng.float())
  frame_ids = [1, 3, u64.max_value()][rng.below(3)]
  var world = Run {
    rng,
    kernel: Kernel.new(u16(max_nesting)),
    model: Model { max_nesting },
    answer_weights,
    frame_ids,
  }

  for _ in 0..3 { world.threads.push(world.spawn()) }
  for _ in 0..length {
    action = Action.all[world.rng.weighted(weights) else panic("the weights are positive")]
    world.act(action, world.rng.below(3))
    for seen in world.threads {
      expect world.kernel.frames(seen.id) == world.model.frames(seen.id)
      expect world.kernel.is_thread_alive(seen.id) == world.model.is_alive(seen.id)
    }
  }

  world.reached
}

fn Run.spawn(edit self) -> Seen {
  shared_process = @rng.choice(@threads.map(seen => seen.process))
  process = if shared_process is some(found) and @model.live.has(found) and @rng.chance(0.3) {
    found
  } else {
    @kernel.add_process()
  }

  id = @kernel.add_thread(process)
  @model.live.push_unique(process)
  @model.add_thread(id, process)
  Seen { id, process }
}

fn refusal(call: fn() fails Refusal) -> Refusal? {
  call() catch problem { return problem }
  none
}

fn Run.act(edit self, action: Action, who: Int) {
  Seen { id, process, .. } = copy @threads[who]
  answer = Answer.all[@rng.weighted(@answer_weights) else panic("the weights are positive")]
  match action {
    :enter => @enter(who)
    :leave => {
      frame = @kernel.leave(id) catch problem {
        expect refusal(() => { _ = @model.leave(id) }) == problem
        return
      }

      expect frame == @model.leave(id)
      if frame.has_cleanup { expect @threads[who].cleanups_owed.pop() == frame }
    }
    :raise => {
      fault = Fault { cause: :bad_access, address: u64(@rng.below(2)) }
      refused = refusal(() => @kernel.raise(id, fault))
      expect refused == refusal(() => @model.raise(id, fault))
      if refused is none {
        edit seen = @threads[who]
        seen.raised += 1
        seen.unreported.push(seen.raised)
      }
    }
    :answer =>
      expect refusal(() => @kernel.answer(id, answer)) == refusal(() => @model.answer(id, answer))
    :finish_cleanup =>
      expect refusal(() => @kernel.finish_cleanup(id)) == refusal(() => @model.finish_cleanup(id))
    :reply => if @rng.choice(@requests.last_items(3)) is some(request) {
      expect refusal(() => @kernel.reply(request, answer, @now))
        == refusal(() => @model.reply(request, answer, @now))
    }
    :step => @step(who)
    :wait => @now += 1ms
    :set_handler => if @model.live.has(process) { @set_handler(process) }
    :kill => if @model.live.has(process) {
      @kernel.remove_process(process)
      @model.kill(process)
    }
  }
}

fn Run.enter(edit self, who: Int) {
  id = @threads[who].id
  @frame_count += 1
  frame = Frame {
    id: @frame_count % @frame_ids,
    has_handler: @rng.chance(0.6),
    has_cleanup: @rng.chance(0.6),
  }

  refused = refusal(() => @kernel.enter(id, frame))
  expect refused == refusal(() => @model.enter(id, frame))
  if refused is none and frame.has_cleanup { @threads[who].cleanups_owed.push(frame) }
}

fn Run.set_handler(edit self, process: ProcessId) {
  server = @threads[@rng.below(3)].id
  timeout = 1ms * (1 + @rng.below(2))
  handler: OutsideHandler? = if @rng.chance(0.8) {
    OutsideHandler { server, timeout }
  } else {
    none
  }

  role = Role.all[@rng.below(3)]
  match role {
    :debugger => @kernel.set_debugger(process, handler)
    :process_handler => @kernel.set_process_handler(process, handler)
    :system_handler => @kernel.set_system_handler(handler)
  }

  owner: ProcessId? = if role is :system_handler { none } else { process }
  @model.handlers[(owner, role)] = handler
}

fn Run.step(edit self, who: Int) {
  id = @threads[who].id
  before = @kernel.frames(id)
  step = @kernel.step(id, @now)
  expect step == @model.step(id, @now)
  after = @kernel.frames(id)
  expect after == before[..after.size]

  edit seen = @threads[who]
  if after != before { expect seen.is_unwind_allowed }
  match step {
    :send(request) => @requests.push(request)
    :decided(outcome) => {
      record = @kernel.record(id)
      expect record == @model.record(id)
      expect seen.unreported.has(record.number)
      seen.unreported.retain(number => number != record.number)
      if outcome is :accepted { seen.is_unwind_allowed = true }
      @reached.add(outcome.name)
      if record.during is not none { @reached.add("nested and {outcome.name}") }
      for entry in record.entries { @reached.add("{entry.reply}") }
    }
    :call_cleanup(frame) => expect seen.cleanups_owed.pop() == frame
    :land(landing) => {
      expect after.last() == landing.frame
      if after.count(frame => frame == landing.frame) > 1 { @reached.add("landed in a twin") }
      if landing.nesting == 0 { seen.is_unwind_allowed = false }
      @reached.add("landed at nesting {landing.nesting}")
    }
    else => {}
  }

  expect seen.cleanups_owed == after.filter(frame => frame.has_cleanup)
  if step is :thread_ended { expect seen.cleanups_owed.is_empty() }
  if step is :thread_ended | :process_ended {
    expect seen.unreported.is_empty()
    @kernel.remove_thread(id)
    _ = @model.threads.swap_remove(id)
    @threads[who] = @spawn()

    // A thread with no frames mostly dies at its first fault, and then nothing nests.
    for _ in 0..@rng.below(12) { @enter(who) }
  }
}

test "the dispatcher agrees with the plain one, and keeps its rules" (seed: u64) {
  set_time_limit(120s)
  _ = run(seed, 1000)
}

test "the runs reach the hard cases" {
  set_time_limit(120s)
  var reached = Set<Text>()
  for seed in 0..60 { reached.add_all(run(u64(seed), 1000)) }
  for wanted in [
    "superseded",
    "nested and superseded",
    "nested and resumed",
    "nested and accepted",
    "nested and unhandled",
    "nested and too_deep",
    "nested and process_ended",
    "died",
    "timed_out",
    "own_fault",
    "interrupted",
    "landed in a twin",
    "landed at nesting 1",
    "landed at nesting 2",
  ] {
    expect reached.has(wanted)
  }
}
