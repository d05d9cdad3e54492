// When a debugger falls silent, and when it's asked again. Its timeout is 200 ms, and each thread
// has one frame, with a handler.

import random
import ../faults { Answer, OutsideHandler, ProcessId, Request, ThreadId }
import ./helpers { Rig, Service, cleanup, crash, handler, overdue, sent }

fn Rig.add_thread(edit self, process: ProcessId? = none) -> ThreadId {
  thread = @kernel.add_thread(process else @process)
  @kernel.enter(thread, handler(1))
  thread
}

// Adds another process that has this debugger, and returns its thread.
fn Rig.add_neighbor(edit self, debugger: OutsideHandler) -> ThreadId {
  process = @kernel.add_process()
  @kernel.set_debugger(process, debugger)
  @add_thread(process)
}

// Makes another thread of the debugger's own process the debugger, and returns that.
fn Rig.replace_debugger(edit self, replaced: Service) -> OutsideHandler {
  debugger = OutsideHandler { server: @kernel.add_thread(replaced.process), timeout: 200ms }
  @kernel.set_debugger(@process, debugger)
  debugger
}

// Each of these takes a fault on until its thread resumes, and returns its record.

fn Rig.resume(edit self, on: ThreadId? = none) -> Text {
  record = @record(on)
  expect @step(on) == :resume
  record
}

fn Rig.resume_by_reply(edit self, request: Request) -> Text {
  expect @reply(request, :resume) == :decided(:resumed)
  @resume(request.thread)
}

fn Rig.resume_in_frame(edit self, now: Duration, on: ThreadId? = none) -> Text {
  expect @step_at(now, on) == :call_handler(handler(1), crash)
  expect @answer(:resume, on) == :decided(:resumed)
  @resume(on)
}

fn Rig.fault_without_waiting(edit self, now: Duration, on: ThreadId? = none) -> Text {
  @kernel.raise(on else @thread, crash)
  @resume_in_frame(now, on)
}

// In the hang, the rig's thread sends the debugger a request at 0, and gives up on it at 200.

fn Rig.start_hang(edit self, debugger: OutsideHandler) -> Request {
  request = sent(@raise())
  expect request.role == :debugger and request.server == debugger.server
  request
}

fn Rig.end_hang(edit self) {
  expect @resume_in_frame(200ms)
    == "fault 1, bad_access at 0x5: debugger timed out; frame 1 resumed; resumed"
}

fn Rig.hang(edit self, debugger: OutsideHandler) {
  _ = @start_hang(debugger)
  @end_hang()
}

// During the hang, another thread sends a request too. Returns that, which stands until 350.
fn Rig.hang_with_request_left(edit self, debugger: OutsideHandler) -> Request {
  _ = @start_hang(debugger)
  @now = 150ms
  request = sent(@raise(on: @add_thread()))
  @end_hang()
  request
}

fn Rig.expect_silence(edit self, now: Duration) {
  expect @fault_without_waiting(now).ends_with(": debugger was silent; frame 1 resumed; resumed")
}

test "a hung debugger is waited for once, by all of a process's threads, however long ago" {
  var rig = Rig([handler(1)])
  other = rig.add_thread()
  rig.hang(rig.attach(:debugger, 200ms).handler)
  expect rig.fault_without_waiting(200ms)
    == "fault 2, bad_access at 0x5: debugger was silent; frame 1 resumed; resumed"
  expect rig.fault_without_waiting(900ms, on: other)
    == "fault 1, bad_access at 0x5: debugger was silent; frame 1 resumed; resumed"
  rig.expect_silence(1_000_000h)
}

test "a debugger that's set again is asked again, and can fall silent again" {
  var rig = Rig([handler(1)])
  debugger = rig.attach(:debugger, 200ms).handler
  rig.hang(debugger)
  rig.kernel.set_debugger(rig.process, debugger)
  rig.now = 300ms
  request = sent(rig.raise())
  expect request.server == debugger.server and request.deadline == 500ms
  expect rig.resume_in_frame(500ms).contains("debugger timed out")
  rig.expect_silence(500ms)
}

test "a request that was already sent stands, and a reply to it ends the silence" {
  var rig = Rig([handler(1)])
  debugger = rig.attach(:debugger, 200ms).handler
  request = rig.hang_with_request_left(debugger)
  expect rig.step(on: request.thread) == :wait(350ms)
  rig.now = 250ms
  expect rig.resume_by_reply(request) == "fault 1, bad_access at 0x5: debugger resumed; resumed"
  expect sent(rig.raise()).server == debugger.server
}

test "any answer ends the silence at once, and the debugger can fall silent again" {
  var rig = Rig([handler(1)])
  request = rig.hang_with_request_left(rig.attach(:debugger, 200ms).handler)
  rig.now = 349ms
  rig.kernel.reply(request, each(Answer.all), rig.now)
  expect sent(rig.raise()).deadline == 549ms
  expect rig.resume_in_frame(549ms).contains("debugger timed out")
  rig.expect_silence(549ms)
}

test "a late reply changes nothing, so it doesn't end the silence" {
  var rig = Rig([handler(1)])
  timed_out = rig.start_hang(rig.attach(:debugger, 200ms).handler)
  rig.now = 150ms
  unnoticed = sent(rig.raise(on: rig.add_thread()))
  rig.end_hang()
  expect rig.kernel.reply(each(timed_out, unnoticed), :resume, 350ms) fails :not_awaited
  rig.expect_silence(350ms)
}

test "a reply to a request that was never sent doesn't end the silence" {
  var rig = Rig([handler(1)])
  request = rig.hang_with_request_left(rig.attach(:debugger, 200ms).handler)
  expect rig.kernel.reply(Request { ..request, number: 2 }, :resume, 250ms) fails :not_awaited
  rig.expect_silence(250ms)
}

test "a reply for another process doesn't end the silence" {
  var rig = Rig([handler(1)])
  debugger = rig.attach(:debugger, 200ms).handler
  rig.hang(debugger)
  neighbor = rig.add_neighbor(debugger)
  rig.kernel.reply(sent(rig.raise(on: neighbor)), :resume, 200ms)
  rig.expect_silence(200ms)
}

test "a reply from the debugger that was replaced doesn't end the new one's silence" {
  var rig = Rig([handler(1)])
  replaced = rig.attach(:debugger, 1s)
  request = sent(rig.raise(on: rig.add_thread()))
  rig.hang(rig.replace_debugger(replaced))
  rig.kernel.reply(request, :resume, 250ms)
  rig.expect_silence(250ms)
}

test "a debugger isn't silent for the timeout of the one that it replaced" {
  var rig = Rig([handler(1)])
  replaced = rig.attach(:debugger, 200ms)
  _ = rig.start_hang(replaced.handler)
  replacement = rig.replace_debugger(replaced)
  rig.end_hang()
  request = sent(rig.raise())
  expect request.role == :debugger and request.server == replacement.server
}

test "a debugger that's set again during the wait doesn't fall silent" {
  var rig = Rig([handler(1)])
  debugger = rig.attach(:debugger, 200ms).handler
  _ = rig.start_hang(debugger)
  rig.kernel.set_debugger(rig.process, debugger)
  rig.end_hang()
  expect sent(rig.raise()).role == :debugger
}

test "a reply in another role, or for another process, doesn't keep a debugger from falling silent" {
  var rig = Rig([handler(1)])
  other = rig.add_thread()
  debugger = rig.attach(:debugger, 200ms).handler
  rig.kernel.set_process_handler(rig.process, debugger)
  rig.kernel.reply(sent(rig.raise(on: other)), :pass, 0ms)
  _ = rig.start_hang(debugger)

  _ = rig.step(on: other)
  rig.kernel.reply(sent(rig.answer(:pass, on: other)), :resume, 10ms)
  neighbor = rig.add_neighbor(debugger)
  rig.now = 10ms
  rig.kernel.reply(sent(rig.raise(on: neighbor)), :resume, 10ms)
  rig.end_hang()
  rig.expect_silence(200ms)
}

test "a debugger that's only busy is asked again, and can still fall silent" {
  var rig = Rig([handler(1)])
  other = rig.add_thread()
  _ = rig.attach(:debugger, 200ms)
  answered = sent(rig.raise())
  missed = sent(rig.raise(on: other))
  rig.now = 120ms
  _ = rig.resume_by_reply(answered)
  expect rig.resume_in_frame(200ms, on: other)
    == "fault 1, bad_access at 0x5: debugger timed out; frame 1 resumed; resumed"
  expect rig.kernel.reply(missed, :resume, 240ms) fails :not_awaited

  rig.now = 9000ms
  expect sent(rig.raise()).role == :debugger
  expect rig.resume_in_frame(9200ms).contains("debugger timed out")
  expect rig.fault_without_waiting(9200ms)
    == "fault 3, bad_access at 0x5: debugger was silent; frame 1 resumed; resumed"
}

test "an old request doesn't silence a debugger that has been set again" {
  var rig = Rig([handler(1)])
  debugger = rig.attach(:debugger, 200ms).handler
  other = rig.hang_with_request_left(debugger).thread
  rig.kernel.set_debugger(rig.process, debugger)
  expect rig.resume_in_frame(350ms, on: other).contains("debugger timed out")
  rig.now = 400ms
  request = sent(rig.raise())
  expect request.role == :debugger and request.deadline == 600ms
}

test "a silent debugger that's removed has no entry" {
  var rig = Rig([handler(1)])
  rig.hang(rig.attach(:debugger, 200ms).handler)
  rig.kernel.set_debugger(rig.process, none)
  expect rig.fault_without_waiting(200ms) == "fault 2, bad_access at 0x5: frame 1 resumed; resumed"
}

test "a debugger isn't silent until a step has recorded its timeout" {
  var rig = Rig([handler(1)])
  _ = rig.start_hang(rig.attach(:debugger, 200ms).handler)
  rig.now = 900ms
  expect sent(rig.raise(on: rig.add_thread())).deadline == 1100ms
}

test "a silent debugger's server is asked in its other roles, and for other processes" {
  var rig = Rig([handler(1)])
  debugger = rig.attach(:debugger, 200ms).handler
  rig.hang(debugger)
  rig.kernel.set_process_handler(rig.process, debugger)
  expect rig.raise() == :call_handler(handler(1), crash)
  request = sent(rig.answer(:pass))
  expect request.server == debugger.server
  expect rig.resume_by_reply(request)
    == "fault 2, bad_access at 0x5: debugger was silent; frame 1 passed; process_handler resumed; resumed"
  rig.expect_silence(200ms)

  next_door = sent(rig.raise(on: rig.add_neighbor(debugger)))
  expect next_door.role == :debugger and next_door.server == debugger.server
}

test "a process or system handler that times out is asked again, and so is its debugger" {
  var rig = Rig([handler(1)])
  debugger = rig.attach(:debugger, 200ms).handler
  rig.kernel.set_process_handler(rig.process, debugger)
  rig.kernel.set_system_handler(debugger)

  for _ in 0..2 {
    _ = rig.reply(sent(rig.raise()), :pass)
    expect sent(rig.answer(:pass)).role == :process_handler
    rig.now += 200ms
    expect rig.resume_by_reply(sent(rig.step())).ends_with(
      "debugger passed; frame 1 passed; process_handler timed out; system_handler resumed; resumed"
    )
  }

  for _ in 0..2 {
    thread = rig.kernel.add_thread(rig.kernel.add_process())
    expect sent(rig.raise(on: thread)).role == :system_handler
    rig.now += 200ms
    expect rig.step(on: thread) == :decided(:unhandled)
  }
}

test "a silent debugger that's dead is recorded as dead" {
  var rig = Rig([handler(1)])
  debugger = rig.attach(:debugger, 200ms)
  rig.hang(debugger.handler)
  rig.kernel.remove_process(debugger.process)
  expect rig.fault_without_waiting(200ms)
    == "fault 2, bad_access at 0x5: debugger died; frame 1 resumed; resumed"
}

test "a silent debugger that's the faulting thread is recorded as that" {
  var rig = Rig([handler(1)])
  debugger = OutsideHandler { server: rig.add_thread(), timeout: 200ms }
  rig.kernel.set_debugger(rig.process, debugger)
  rig.hang(debugger)
  expect rig.fault_without_waiting(200ms, on: debugger.server)
    == "fault 1, bad_access at 0x5: debugger was the faulting thread; frame 1 resumed; resumed"
  rig.expect_silence(200ms)
}

test "a watched voice that hangs, and whose cleanup hangs, waits for the debugger once" {
  var rig = Rig([])
  _ = rig.attach(:debugger, 200ms)
  rig.watch(handler(1), 100ms, 2)
  rig.enter(cleanup(2))
  expect sent(rig.step_at(100ms)).fault == overdue(1)
  expect rig.step_at(300ms) == :call_handler(handler(1), overdue(1))
  expect rig.answer(:accept) == :decided(:accepted)
  expect rig.step() == :call_cleanup(cleanup(2))
  expect rig.step_at(400ms) == :call_handler(handler(1), overdue(1))
  expect rig.answer(:accept) == :decided(:accepted)
  expect rig.record()
    == "fault 2 (during fault 1), overdue at 0x1 (sent to watchdog 1): debugger was silent; frame 1 accepted; accepted"
}

test "a fault that passes over a silent debugger counts against a watchdog" {
  var rig = Rig([handler(1)])
  rig.hang(rig.attach(:debugger, 200ms).handler)
  rig.watch(handler(2), 1s, 0)
  rig.enter(handler(3))
  expect rig.raise() == :call_handler(handler(2), crash)
}

// Time often stands still between the calls, so only their order tells what came after a request.
test "a debugger is passed over just when it has let a request lapse with no sign of life since" (
  seed: u64,
) {
  var rng = random.new(seed), rig = Rig([handler(1)])
  debugger = rig.attach(:debugger, 200ms).handler
  threads = [rig.thread, rig.add_thread(), rig.add_thread()]
  var awaited = Map<ThreadId, Request>(), since_last_sign = List<Request>(), has_lapsed = false
  for _ in 0..200 {
    thread = threads[rng.below(3)]
    var is_sign_of_life = false
    if rng.chance(0.3) { rig.now += 100ms }
    if rng.chance(0.1) {
      rig.kernel.set_debugger(rig.process, debugger)
      is_sign_of_life = true
    } else if awaited.swap_remove(thread) is some(request) {
      if rig.now < request.deadline {
        _ = rig.resume_by_reply(request)
        is_sign_of_life = true
      } else {
        if rng.chance(0.5) {
          expect rig.kernel.reply(request, :resume, rig.now) fails :not_awaited
        }

        expect rig.resume_in_frame(rig.now, on: thread).contains("debugger timed out")
        if since_last_sign.has(request) { has_lapsed = true }
      }
    } else if has_lapsed {
      expect rig.fault_without_waiting(rig.now, on: thread).contains("debugger was silent")
    } else {
      request = sent(rig.raise(on: thread))
      awaited[thread] = request
      since_last_sign.push(request)
    }

    if is_sign_of_life {
      since_last_sign.clear()
      has_lapsed = false
    }
  }
}
