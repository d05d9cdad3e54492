// Several threads act in a random order, in and out of turn, and serve each other's faults.

import random
import ../faults {
  Answer, Fault, Frame, Kernel, OutsideHandler, ProcessId, Refusal, Request, Role, Step, ThreadId,
  Watchdog,
}
import ./model { Model }

table Action     | weight: F64 {
  enter          | 14.0
  leave          | 8.0
  raise          | 8.0
  answer         | 14.0
  finish_cleanup | 8.0
  reply          | 8.0
  step           | 36.0
  wait           | 1.5
  set_handler    | 2.0
  kill           | 0.1
  add_thread     | 0.5
  remove_thread  | 1.0
  forge_reply    | 3.0
  use_stale_ids  | 0.5
}

// A handler or a cleanup that a step has called for. Its own frames are those above `base`.
data Call { is_cleanup: Bool, base: Size }

// What a bystander has seen of a thread. The checks on this owe nothing to the model.
data Seen {
  id: ThreadId,
  process: ProcessId,
  cleanups_owed: List<Frame> = [],
  running: List<Call> = [],
  unreported: List<Size> = [],
  raised: Size = 0,
  is_unwind_allowed: Bool = false,
}

data Run {
  rng: random.Rng,
  kernel: Kernel,
  model: Model,
  answer_weights: List<F64>,
  frame_ids: u64,  // How many ids there are before they repeat.
  watchdog_chance: F64,
  threads: List<Seen> = [],
  removed: List<Seen> = [],
  requests: List<Request> = [],
  now: Duration = 0s,
  frame_count: u64 = 0,
  reached: Set<Text> = Set(),
}

// Returns the names of the outcomes and other events that the run reached.
fn run(seed: u64, length: Int, watchdog_chance: F64 = 0.0) -> Set<Text> {
  var rng = random.new(seed)
  max_nesting = 1 + rng.below(5)

  // Each run leans its own way, so that some build deep stacks and others nest deeply.
  weights = Action.all.map(action => action.weight * (0.3 + rng.float()))
  answer_weights = Answer.all.map(_ => 0.1 + rng.float())
  frame_ids = [1, 3, u64.max_value()][rng.below(3)]
  var world = Run {
    rng,
    kernel: Kernel.new(u16(max_nesting)),
    model: Model { max_nesting },
    answer_weights,
    frame_ids,
    watchdog_chance,
  }

  for _ in 0..3 { world.threads.push(world.spawn()) }
  for _ in 0..length {
    action = Action.all[world.rng.weighted(weights) else panic("the weights are positive")]
    world.act(action, world.rng.below(3))
    for seen in world.threads {
      expect world.kernel.frames(seen.id) == world.model.frames(seen.id)
      expect world.kernel.is_thread_alive(seen.id) == world.model.is_alive(seen.id)
      expect world.kernel.is_process_alive(seen.process) == world.model.live.has(seen.process)
      expect ending(() => world.kernel.record(seen.id)) == ending(() => world.model.record(seen.id))
      expect world.kernel.next_deadline(seen.id) == world.model.next_deadline(seen.id)
      expect ending(() => world.kernel.sent_to(seen.id))
        == ending(() => world.model.sent_to(seen.id))
    }
  }

  world.reached
}

fn Run.spawn(edit self) -> Seen {
  shared_process = @rng.choice(@threads.map(seen => seen.process))
  process = if shared_process is some(found) and @model.live.has(found) and @rng.chance(0.3) {
    found
  } else {
    added = @kernel.add_process()
    @model.add_process(added)
    added
  }

  id = @kernel.add_thread(process)
  @model.add_thread(id, process)
  Seen { id, process }
}

// How a call ended, so that the kernel's and the model's can be compared.
type Ending<T> = returned(T) | refused(Refusal)

fn ending<T: Owned>(call: fn() -> T fails Refusal) -> Ending<T> {
  :returned(call() catch problem { return :refused(problem) })
}

fn Run.act(edit self, action: Action, who: Int) {
  Seen { id, process, .. } = copy @threads[who]
  answer = Answer.all[@rng.weighted(@answer_weights) else panic("the weights are positive")]
  match action {
    :enter => @enter(who)
    :leave => {
      end = ending(() => @kernel.leave(id))
      expect end == ending(() => @model.leave(id))
      if end is :returned(frame) and frame.has_cleanup {
        expect @threads[who].cleanups_owed.pop() == frame
      }
    }
    :raise => {
      address = u64(@rng.below(2))
      fault = Fault { cause: if address == 0 { :bad_access } else { :overdue }, address }
      end = ending(() => @kernel.raise(id, fault))
      expect end == ending(() => @model.raise(id, fault))
      if end is :returned(_) { @threads[who].note_fault() }
    }
    :answer => {
      end = ending(() => @kernel.answer(id, answer))
      expect end == ending(() => @model.answer(id, answer))
      if end is :returned(_) { @threads[who].end_call(false, @kernel.frames(id).size) }
    }
    :finish_cleanup => {
      end = ending(() => @kernel.finish_cleanup(id))
      expect end == ending(() => @model.finish_cleanup(id))
      if end is :returned(_) { @threads[who].end_call(true, @kernel.frames(id).size) }
    }
    :reply => if @rng.choice(@requests.last_items(3)) is some(request) { @reply(request, answer) }
    :forge_reply => if @requests.last() is some(request) { @reply(@altered(request), answer) }
    :step => @step(who)
    :wait => @now += 1ms
    :set_handler => @set_handler(process)
    :kill => expect ending(() => @kernel.remove_process(process))
      == ending(() => @model.remove_process(process))
    :add_thread => @add_idle_thread(process)
    :remove_thread => _ = @remove_thread(who)
    :use_stale_ids => if @rng.choice(@removed) is some(seen) { @use_stale_ids(seen) }
  }
}

fn Run.reply(edit self, request: Request, answer: Answer) {
  end = ending(() => @kernel.reply(request, answer, @now))
  expect end == ending(() => @model.reply(request, answer, @now))
  if end is :refused(problem) { @reached.add("a reply refused as {problem.name}") }
}

// Returns the request with one part changed, as a confused or hostile server might hand it back.
fn Run.altered(edit self, request: Request) -> Request {
  other = @threads[@rng.below(3)].id
  match @rng.below(6) {
    0 => Request { ..request, thread: other }
    1 => Request { ..request, number: request.number + 1 }
    2 => Request { ..request, fault: Fault { cause: :breakpoint } }
    3 => Request { ..request, role: Role.all[@rng.below(3)] }
    4 => Request { ..request, server: other }
    else => Request { ..request, deadline: request.deadline + 1h }
  }
}

// Adds a thread that takes no part in the run.
fn Run.add_idle_thread(edit self, process: ProcessId) {
  expect ending(() => { _ = @kernel.add_thread(process) })
    == ending(() => @model.check_process(process))
}

// Returns false if it's refused. Otherwise a new thread takes the old one's place in the run.
fn Run.remove_thread(edit self, who: Int) -> Bool {
  seen = copy @threads[who]
  end = ending(() => @kernel.remove_thread(seen.id))
  expect end == ending(() => @model.remove_thread(seen.id))
  if end is :refused(_) { return false }
  if @kernel.is_process_alive(seen.process) { @reached.add("removed from a live process") }

  expect seen.unreported.is_empty()
  expect seen.cleanups_owed.is_empty() or not @kernel.is_process_alive(seen.process)
  @removed.push(seen)
  @threads[who] = @spawn()

  // A thread with no frames mostly dies at its first fault, and then nothing nests.
  for _ in 0..@rng.below(12) { @enter(who) }
  true
}

// Newer threads and processes have taken the places that these ids had.
fn Run.use_stale_ids(edit self, seen: Seen) {
  Seen { id, process, .. } = seen
  expect not @kernel.is_thread_alive(id)
  expect @kernel.enter(id, Frame { id: 0 }) fails :no_such_thread
  expect @kernel.leave(id) fails :no_such_thread
  expect @kernel.raise(id, Fault { cause: :bad_access }) fails :no_such_thread
  expect @kernel.answer(id, :accept) fails :no_such_thread
  expect @kernel.finish_cleanup(id) fails :no_such_thread
  expect @kernel.step(id, @now) fails :no_such_thread
  expect @kernel.record(id) fails :no_such_thread
  expect @kernel.next_deadline(id) fails :no_such_thread
  expect @kernel.sent_to(id) fails :no_such_thread
  expect @kernel.frames(id) fails :no_such_thread
  expect @kernel.remove_thread(id) fails :no_such_thread
  expect @kernel.is_process_alive(process) == @model.live.has(process)
  @add_idle_thread(process)
}

fn Run.enter(edit self, who: Int) {
  id = @threads[who].id
  @frame_count += 1
  frame = Frame {
    id: @frame_count % @frame_ids,
    has_handler: @rng.chance(0.6),
    has_cleanup: @rng.chance(0.6),
  }

  is_watchdog = @watchdog_chance > 0.0 and @rng.chance(@watchdog_chance)
  (end, model_end) = if is_watchdog {
    watchdog = Watchdog { limit: 1ms * (1 + @rng.below(6)), allowance: @rng.below(5) }
    (
      ending(() => @kernel.enter_watchdog(id, frame, watchdog, @now)),
      ending(() => @model.enter_watchdog(id, frame, watchdog, @now)),
    )
  } else {
    (ending(() => @kernel.enter(id, frame)), ending(() => @model.enter(id, frame)))
  }

  expect end == model_end
  if end is :returned(_) and frame.has_cleanup { @threads[who].cleanups_owed.push(frame) }
}

fn Run.set_handler(edit self, process: ProcessId) {
  server = @threads[@rng.below(3)].id
  timeout = 1ms * (1 + @rng.below(2))
  handler: OutsideHandler? = if @rng.chance(0.8) {
    OutsideHandler { server, timeout }
  } else {
    none
  }

  role = Role.all[@rng.below(3)]
  end = ending(() => match role {
    :debugger => @kernel.set_debugger(process, handler)
    :process_handler => @kernel.set_process_handler(process, handler)
    :system_handler => @kernel.set_system_handler(handler)
  })

  expect end == ending(() => @model.set_handler(process, role, handler))
}

fn Run.step(edit self, who: Int) {
  id = @threads[who].id
  before = @kernel.frames(id)
  is_late = @kernel.next_deadline(id) is some(deadline) and @now >= deadline
  step = @kernel.step(id, @now)
  expect step == @model.step(id, @now)
  after = @kernel.frames(id)
  expect after == before[..after.size]

  edit seen = @threads[who]
  if is_late {
    expect step != :run
    seen.note_fault()
  }

  if after != before { expect seen.is_unwind_allowed }
  match step {
    :send(request) => @requests.push(request)
    :decided(outcome) => {
      record = @kernel.record(id)
      expect record == @model.record(id)
      expect seen.unreported.has(record.number)
      seen.unreported.retain(number => number != record.number)
      if outcome is :accepted { seen.is_unwind_allowed = true }
      @reached.add(outcome.name)
      if record.during is not none { @reached.add("nested and {outcome.name}") }
      for entry in record.entries { @reached.add("{entry.reply}") }
      if is_late { @reached.add("overdue and {outcome.name} at once") }
      if record.sent_to is not none {
        nested = if record.during is none { "" } else { "nested " }
        @reached.add("{nested}{record.fault.cause} sent to a watchdog and {outcome.name}")
      }
    }
    :call_cleanup(frame) => expect seen.cleanups_owed.pop() == frame
    :cleanup_superseded => @reached.add("a cleanup superseded")
    :land(landing) => {
      expect after.last() == landing.frame
      if after.count(frame => frame == landing.frame) > 1 { @reached.add("landed in a twin") }
      if landing.nesting == 0 { seen.is_unwind_allowed = false }
      @reached.add("landed at nesting {landing.nesting}")
    }
    else => {}
  }

  seen.follow_calls(step, after.size)
  expect seen.cleanups_owed == after.filter(frame => frame.has_cleanup)
  if step is :thread_ended { expect after.is_empty() }
  if step is :thread_ended | :process_ended { expect seen.unreported.is_empty() }

  // A thread that has ended may stay for a while, and be called on.
  if step is :thread_ended | :process_ended and @rng.chance(0.8) { expect @remove_thread(who) }
}

fn Seen.note_fault(edit self) {
  @raised += 1
  @unreported.push(@raised)
}

// Keeps track of what's running, going only by what the steps say.
fn Seen.follow_calls(edit self, step: Step, height: Size) {
  expect @running.all(call => call.base <= height)
  match step {
    :call_handler(_, _) => @running.push(Call { is_cleanup: false, base: height })
    :call_cleanup(_) => @running.push(Call { is_cleanup: true, base: height })
    :decided(:superseded) => @end_call(false, height)
    :cleanup_superseded => @end_call(true, height)
    :land(landing) =>
      expect landing.nesting == @running.size and @running.all(call => call.base < height)
    :thread_ended => expect @running.is_empty()
    else => {}
  }
}

fn Seen.end_call(edit self, is_cleanup: Bool, height: Size) {
  expect @running.pop() == Call { is_cleanup, base: height }
}

test "the dispatcher agrees with the plain one, and keeps its rules" (seed: u64) {
  set_time_limit(120s)
  _ = run(seed, 1200)
}

test "it does so with watchdogs too" (seed: u64) {
  set_time_limit(120s)
  _ = run(seed, 1200, each(0.15, 0.6))
}

test "the runs reach the hard cases" {
  set_time_limit(120s)
  var reached = Set<Text>()
  for seed in 0..60 { reached.add_all(run(u64(seed), 1200)) }
  for wanted in [
    "superseded",
    "nested and superseded",
    "a cleanup superseded",
    "nested and resumed",
    "nested and accepted",
    "nested and unhandled",
    "nested and too_deep",
    "nested and process_ended",
    "died",
    "timed_out",
    "silent",
    "own_fault",
    "interrupted",
    "a reply refused as not_awaited",
    "a reply refused as ended",
    "a reply refused as no_such_thread",
    "removed from a live process",
    "landed in a twin",
    "landed at nesting 1",
    "landed at nesting 2",
  ] {
    expect reached.has(wanted)
  }
}

test "the runs with watchdogs reach their hard cases" {
  set_time_limit(120s)
  var reached = Set<Text>()
  for seed in 0..60 { reached.add_all(run(u64(seed), 1200, 0.3)) }
  expect reached.has("overdue and too_deep at once")
  for fault in ["overdue", "nested overdue", "bad_access", "nested bad_access"] {
    for outcome in ["resumed", "accepted", "superseded", "unhandled", "process_ended"] {
      expect reached.has("{fault} sent to a watchdog and {outcome}")
    }
  }
}
