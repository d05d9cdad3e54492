import random
import ../faults { Answer, Kernel, OutsideHandler, ProcessId, Request, Step, ThreadId, Watchdog }
import ./helpers { cleanup, crash, handler, overdue, sent }

// Threads `a` and `b` are in one process, and its debugger is served from another.
data Scene {
  kernel: Kernel,
  process: ProcessId,
  a: ThreadId,
  b: ThreadId,
  server_process: ProcessId,
  debugger: OutsideHandler,
}

fn Scene.new() -> Scene {
  var kernel = Kernel.new()
  process = kernel.add_process()
  server_process = kernel.add_process()
  debugger = OutsideHandler { server: kernel.add_thread(server_process), timeout: 200ms }
  kernel.set_debugger(process, debugger)
  a = add_thread(edit kernel, process)
  b = add_thread(edit kernel, process)
  Scene { kernel, process, a, b, server_process, debugger }
}

fn add_thread(edit kernel: Kernel, process: ProcessId) -> ThreadId {
  thread = kernel.add_thread(process)
  kernel.enter(thread, handler(1))
  thread
}

fn Scene.add_server(edit self) -> OutsideHandler {
  OutsideHandler { server: @kernel.add_thread(@server_process), timeout: 200ms }
}

// Adds a process that has the same debugger, and returns its thread.
fn Scene.add_neighbor(edit self) -> ThreadId {
  process = @kernel.add_process()
  @kernel.set_debugger(process, @debugger)
  add_thread(edit @kernel, process)
}

fn Scene.raise(edit self, thread: ThreadId, now: Duration) -> Step {
  @kernel.raise(thread, crash)
  @kernel.step(thread, now)
}

// Each of these takes a fault on until its thread resumes, and returns its record.

fn Scene.resume(edit self, thread: ThreadId, now: Duration) -> Text {
  expect @kernel.step(thread, now) == :decided(:resumed)
  record = "{@kernel.record(thread)}"
  expect @kernel.step(thread, now) == :resume
  record
}

fn Scene.resume_in_frame(edit self, thread: ThreadId, now: Duration) -> Text {
  expect @kernel.step(thread, now) == :call_handler(handler(1), crash)
  @kernel.answer(thread, :resume)
  @resume(thread, now)
}

fn Scene.fault_without_waiting(edit self, thread: ThreadId, now: Duration) -> Text {
  @kernel.raise(thread, crash)
  @resume_in_frame(thread, now)
}

// In the hang, thread `a` sends the debugger a request at 0, and gives up on it at 200.

fn Scene.start_hang(edit self) -> Request {
  request = sent(@raise(@a, 0ms))
  expect request.role == :debugger and request.server == @debugger.server
  request
}

fn Scene.end_hang(edit self) {
  expect @resume_in_frame(@a, 200ms)
    == "fault 1, bad_access at 0x5: debugger timed out; frame 1 resumed; resumed"
}

fn after_hang() -> Scene {
  var scene = Scene.new()
  _ = scene.start_hang()
  scene.end_hang()
  scene
}

// During the hang, `b` sends a request too. Returns that, which stands until 350.
fn Scene.hang_with_request_left(edit self) -> Request {
  _ = @start_hang()
  request = sent(@raise(@b, 150ms))
  @end_hang()
  request
}

fn Scene.expect_silence(edit self, now: Duration) {
  expect @fault_without_waiting(@a, now)
    .ends_with(": debugger was silent; frame 1 resumed; resumed")
}

test "a hung debugger is waited for once, by all of a process's threads, however long ago" {
  var scene = after_hang()
  expect scene.fault_without_waiting(scene.a, 200ms)
    == "fault 2, bad_access at 0x5: debugger was silent; frame 1 resumed; resumed"
  expect scene.fault_without_waiting(scene.b, 900ms)
    == "fault 1, bad_access at 0x5: debugger was silent; frame 1 resumed; resumed"
  scene.expect_silence(1_000_000h)
}

test "a debugger that's set again is asked again, and can fall silent again" {
  var scene = after_hang()
  scene.kernel.set_debugger(scene.process, scene.debugger)
  request = sent(scene.raise(scene.a, 300ms))
  expect request.server == scene.debugger.server and request.deadline == 500ms
  expect scene.resume_in_frame(scene.a, 500ms).contains("debugger timed out")
  scene.expect_silence(500ms)
}

test "a request that was already sent stands, and a reply to it ends the silence" {
  var scene = Scene.new()
  request = scene.hang_with_request_left()
  expect scene.kernel.step(scene.b, 200ms) == :wait(350ms)
  scene.kernel.reply(request, :resume, 250ms)
  expect scene.resume(scene.b, 250ms) == "fault 1, bad_access at 0x5: debugger resumed; resumed"
  expect sent(scene.raise(scene.a, 250ms)).server == scene.debugger.server
}

test "any answer ends the silence at once, and the debugger can fall silent again" {
  var scene = Scene.new()
  request = scene.hang_with_request_left()
  scene.kernel.reply(request, each(Answer.all), 349ms)
  expect sent(scene.raise(scene.a, 349ms)).deadline == 549ms
  expect scene.resume_in_frame(scene.a, 549ms).contains("debugger timed out")
  scene.expect_silence(549ms)
}

test "a late reply changes nothing, so it doesn't end the silence" {
  var scene = Scene.new()
  timed_out = scene.start_hang()
  unnoticed = sent(scene.raise(scene.b, 150ms))
  scene.end_hang()
  expect scene.kernel.reply(each(timed_out, unnoticed), :resume, 350ms) fails :not_awaited
  scene.expect_silence(350ms)
}

test "a reply to a request that was never sent doesn't end the silence" {
  var scene = Scene.new()
  request = scene.hang_with_request_left()
  expect scene.kernel.reply(Request { ..request, number: 2 }, :resume, 250ms) fails :not_awaited
  scene.expect_silence(250ms)
}

test "a reply for another process doesn't end the silence" {
  var scene = after_hang()
  neighbor = scene.add_neighbor()
  scene.kernel.reply(sent(scene.raise(neighbor, 200ms)), :resume, 200ms)
  scene.expect_silence(200ms)
}

test "a reply from the debugger that was replaced doesn't end the new one's silence" {
  var scene = Scene.new()
  scene.kernel.set_debugger(scene.process, OutsideHandler { ..scene.add_server(), timeout: 1s })
  request = sent(scene.raise(scene.b, 0ms))
  scene.kernel.set_debugger(scene.process, scene.debugger)
  _ = scene.start_hang()
  scene.end_hang()
  scene.kernel.reply(request, :resume, 250ms)
  scene.expect_silence(250ms)
}

test "a debugger isn't silent for the timeout of the one that it replaced" {
  var scene = Scene.new()
  _ = scene.start_hang()
  other = scene.add_server()
  scene.kernel.set_debugger(scene.process, other)
  scene.end_hang()
  request = sent(scene.raise(scene.a, 200ms))
  expect request.role == :debugger and request.server == other.server
}

test "a debugger that's set again during the wait doesn't fall silent" {
  var scene = Scene.new()
  _ = scene.start_hang()
  scene.kernel.set_debugger(scene.process, scene.debugger)
  scene.end_hang()
  expect sent(scene.raise(scene.a, 200ms)).role == :debugger
}

test "a reply in another role, or for another process, doesn't keep a debugger from falling silent" {
  var scene = Scene.new()
  scene.kernel.set_process_handler(scene.process, scene.debugger)
  scene.kernel.reply(sent(scene.raise(scene.b, 0ms)), :pass, 0ms)
  _ = scene.start_hang()

  _ = scene.kernel.step(scene.b, 0ms)
  scene.kernel.answer(scene.b, :pass)
  scene.kernel.reply(sent(scene.kernel.step(scene.b, 0ms)), :resume, 10ms)
  neighbor = scene.add_neighbor()
  scene.kernel.reply(sent(scene.raise(neighbor, 10ms)), :resume, 10ms)
  scene.end_hang()
  scene.expect_silence(200ms)
}

test "a debugger that's only busy is asked again, and can still fall silent" {
  var scene = Scene.new()
  answered = sent(scene.raise(scene.a, 0ms))
  missed = sent(scene.raise(scene.b, 0ms))
  scene.kernel.reply(answered, :resume, 120ms)
  _ = scene.resume(scene.a, 120ms)
  expect scene.resume_in_frame(scene.b, 200ms)
    == "fault 1, bad_access at 0x5: debugger timed out; frame 1 resumed; resumed"
  expect scene.kernel.reply(missed, :resume, 240ms) fails :not_awaited

  expect sent(scene.raise(scene.a, 9000ms)).role == :debugger
  expect scene.resume_in_frame(scene.a, 9200ms).contains("debugger timed out")
  expect scene.fault_without_waiting(scene.a, 9200ms)
    == "fault 3, bad_access at 0x5: debugger was silent; frame 1 resumed; resumed"
}

test "an old request doesn't silence a debugger that has been set again" {
  var scene = Scene.new()
  _ = scene.hang_with_request_left()
  scene.kernel.set_debugger(scene.process, scene.debugger)
  expect scene.resume_in_frame(scene.b, 350ms).contains("debugger timed out")
  request = sent(scene.raise(scene.a, 400ms))
  expect request.role == :debugger and request.deadline == 600ms
}

test "a silent debugger that's removed has no entry" {
  var scene = after_hang()
  scene.kernel.set_debugger(scene.process, none)
  expect scene.fault_without_waiting(scene.a, 200ms)
    == "fault 2, bad_access at 0x5: frame 1 resumed; resumed"
}

test "a debugger isn't silent until a step has recorded its timeout" {
  var scene = Scene.new()
  _ = scene.start_hang()
  expect sent(scene.raise(scene.b, 900ms)).deadline == 1100ms
}

test "a silent debugger's server is asked in its other roles, and for other processes" {
  var scene = after_hang()
  scene.kernel.set_process_handler(scene.process, scene.debugger)
  expect scene.raise(scene.a, 200ms) == :call_handler(handler(1), crash)
  scene.kernel.answer(scene.a, :pass)
  request = sent(scene.kernel.step(scene.a, 200ms))
  expect request.server == scene.debugger.server
  scene.kernel.reply(request, :resume, 200ms)
  expect scene.resume(scene.a, 200ms)
    == "fault 2, bad_access at 0x5: debugger was silent; frame 1 passed; process_handler resumed; resumed"
  scene.expect_silence(200ms)

  neighbor = scene.add_neighbor()
  next_door = sent(scene.raise(neighbor, 200ms))
  expect next_door.role == :debugger and next_door.server == scene.debugger.server
}

test "a process or system handler that times out is asked again, and so is its debugger" {
  var scene = Scene.new()
  scene.kernel.set_process_handler(scene.process, scene.debugger)
  scene.kernel.set_system_handler(scene.debugger)

  for now in [0ms, 200ms] {
    scene.kernel.reply(sent(scene.raise(scene.a, now)), :pass, now)
    _ = scene.kernel.step(scene.a, now)
    scene.kernel.answer(scene.a, :pass)
    expect sent(scene.kernel.step(scene.a, now)).role == :process_handler
    scene.kernel.reply(sent(scene.kernel.step(scene.a, now + 200ms)), :resume, now + 200ms)
    expect scene.resume(scene.a, now + 200ms).ends_with(
      "debugger passed; frame 1 passed; process_handler timed out; system_handler resumed; resumed"
    )
  }

  for now in [400ms, 600ms] {
    thread = scene.kernel.add_thread(scene.kernel.add_process())
    expect sent(scene.raise(thread, now)).role == :system_handler
    expect scene.kernel.step(thread, now + 200ms) == :decided(:unhandled)
  }
}

test "a silent debugger that's dead is recorded as dead" {
  var scene = after_hang()
  scene.kernel.remove_process(scene.server_process)
  expect scene.fault_without_waiting(scene.a, 200ms)
    == "fault 2, bad_access at 0x5: debugger died; frame 1 resumed; resumed"
}

test "a silent debugger that's the faulting thread is recorded as that" {
  var scene = Scene.new()
  scene.debugger.server = scene.b
  scene.kernel.set_debugger(scene.process, scene.debugger)
  _ = scene.start_hang()
  scene.end_hang()
  expect scene.fault_without_waiting(scene.b, 200ms)
    == "fault 1, bad_access at 0x5: debugger was the faulting thread; frame 1 resumed; resumed"
  scene.expect_silence(200ms)
}

test "a watched voice that hangs, and whose cleanup hangs, waits for the debugger once" {
  var scene = Scene.new()
  a = scene.a
  edit kernel = scene.kernel
  _ = kernel.leave(a)
  kernel.enter_watchdog(a, handler(1), Watchdog { limit: 100ms, allowance: 2 }, 0ms)
  kernel.enter(a, cleanup(2))
  expect sent(kernel.step(a, 100ms)).fault == overdue(1)
  expect kernel.step(a, 300ms) == :call_handler(handler(1), overdue(1))
  kernel.answer(a, :accept)
  expect kernel.step(a, 300ms) == :decided(:accepted)
  expect kernel.step(a, 300ms) == :call_cleanup(cleanup(2))
  expect kernel.step(a, 400ms) == :call_handler(handler(1), overdue(1))
  kernel.answer(a, :accept)
  expect kernel.step(a, 400ms) == :decided(:accepted)
  expect "{kernel.record(a)}"
    == "fault 2 (during fault 1), overdue at 0x1 (sent to watchdog 1): debugger was silent; frame 1 accepted; accepted"
}

test "a fault that passes over a silent debugger counts against a watchdog" {
  var scene = after_hang()
  scene.kernel.enter_watchdog(scene.a, handler(2), Watchdog { limit: 1s, allowance: 0 }, 200ms)
  scene.kernel.enter(scene.a, handler(3))
  expect scene.raise(scene.a, 200ms) == :call_handler(handler(2), crash)
}

// Time often stands still between the calls, so only their order tells what came after a request.
test "a debugger is passed over just when it has let a request lapse with no sign of life since" (
  seed: u64,
) {
  var rng = random.new(seed), scene = Scene.new(), now = 0ms
  threads = [scene.a, scene.b, add_thread(edit scene.kernel, scene.process)]
  var awaited = Map<ThreadId, Request>(), since_last_sign = List<Request>(), has_lapsed = false
  for _ in 0..200 {
    thread = threads[rng.below(3)]
    var is_sign_of_life = false
    if rng.chance(0.3) { now += 100ms }
    if rng.chance(0.1) {
      scene.kernel.set_debugger(scene.process, scene.debugger)
      is_sign_of_life = true
    } else if awaited.swap_remove(thread) is some(request) {
      if now < request.deadline {
        scene.kernel.reply(request, :resume, now)
        _ = scene.resume(thread, now)
        is_sign_of_life = true
      } else {
        if rng.chance(0.5) {
          expect scene.kernel.reply(request, :resume, now) fails :not_awaited
        }

        expect scene.resume_in_frame(thread, now).contains("debugger timed out")
        if since_last_sign.has(request) { has_lapsed = true }
      }
    } else if has_lapsed {
      expect scene.fault_without_waiting(thread, now).contains("debugger was silent")
    } else {
      request = sent(scene.raise(thread, now))
      awaited[thread] = request
      since_last_sign.push(request)
    }

    if is_sign_of_life {
      since_last_sign.clear()
      has_lapsed = false
    }
  }
}
