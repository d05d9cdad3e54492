// A slow, plain dispatcher, written from SPEC.md, README.md and NOTES.md. It shares only types with
// the real one. It has no heights and no chain: each fault copies a list of who is left to ask, and
// writes its record as it goes. It tells equal frames apart by a serial number.

import ../faults {
  Answer, Entry, Fault, Frame, Landing, Outcome, OutsideHandler, ProcessId, Record, Refusal, Reply,
  Request, Role, Step, ThreadId, Watchdog,
}

data Entered { serial: Size, frame: Frame }

data ModelWatchdog { watchdog: Watchdog, deadline: Duration, count: Int = 0 }

type Candidate = frame(Entered) | outside(Role)
type Doing = searching | waiting(Request) | in_handler | in_cleanup | reporting | acting

type ModelFault {
  record: Record,
  doing: Doing,
  to_ask: List<Candidate>,
  overdue_for: Entered? = none,
  last_asked: Entered? = none,
  target: Entered? = none,
  cleanup_called_at: Duration = 0s,  // Later by any waits for the debugger since.
  own_frames: List<Entered> = [],    // Those that its running handler or cleanup has entered.
}

type ModelThread {
  process: ProcessId,
  frames: List<Entered> = [],
  faults: List<ModelFault> = [],
  watchdogs: Map<Entered, ModelWatchdog> = Map(),
  entered: Size = 0,
  raised: Size = 0,
  has_ended: Bool = false,
  has_record: Bool = false,         // Whether its last step said `:decided`.
  waiting_since: Duration? = none,  // For its debugger.
}

pub data Model {
  max_nesting: Int,
  processes: List<ProcessId> = [],
  live: List<ProcessId> = [],
  threads: Map<ThreadId, ModelThread> = Map(),
  handlers: Map<(ProcessId?, Role), OutsideHandler?> = Map(),
  // Each process whose debugger is silent, and its server.
  silent: Set<(ProcessId, ThreadId)> = Set(),
  // The requests that each process has sent since its debugger's last sign of life.
  since_last_sign: Map<ProcessId, List<Request>> = Map(),
}

pub fn Model.add_process(edit self, process: ProcessId) {
  @processes.push(process)
  @live.push(process)
}

pub fn Model.remove_process(edit self, process: ProcessId) {
  if not @processes.has(process) { fail Refusal.no_such_process }
  @processes.retain(other => other != process)
  @kill(process)
}

pub fn Model.check_process(self, process: ProcessId) {
  if not @processes.has(process) { fail Refusal.no_such_process }
  if not @live.has(process) { fail Refusal.ended }
}

pub fn Model.add_thread(edit self, id: ThreadId, process: ProcessId) {
  @threads[id] = ModelThread { process }
}

pub fn Model.remove_thread(edit self, id: ThreadId) {
  @check_known(id)
  has_frames_to_leave = @is_alive(id) and not @frames(id).is_empty()
  if has_frames_to_leave or not @threads[id].faults.is_empty() { fail Refusal.in_use }
  _ = @threads.swap_remove(id)
}

pub fn Model.set_handler(edit self, process: ProcessId, role: Role, handler: OutsideHandler?) {
  if role is not :system_handler { @check_process(process) }
  owner: ProcessId? = if role is :system_handler { none } else { process }
  @handlers[(owner, role)] = handler
  if role is :debugger { @note_sign_of_life(process) }
}

fn Model.note_sign_of_life(edit self, process: ProcessId) {
  @silent.retain(((other, _)) => other != process)
  @since_last_sign[process] = []
}

fn Model.kill(edit self, process: ProcessId) { @live.retain(other => other != process) }

pub fn Model.is_alive(self, id: ThreadId) -> Bool {
  @threads.get(id) is some(thread) and not thread.has_ended and @live.has(thread.process)
}

pub fn Model.frames(self, id: ThreadId) -> List<Frame> {
  @check_known(id)
  @threads[id].all_frames()
}

pub fn Model.record(self, id: ThreadId) -> Record {
  @check_known(id)
  if not @threads[id].has_record { fail Refusal.no_record }
  @threads[id].top().record
}

pub fn Model.enter(edit self, id: ThreadId, frame: Frame) {
  @check_running(id)
  edit thread = @threads[id]
  thread.entered += 1
  entered = Entered { serial: thread.entered, frame }
  thread.frames_of(thread.faults.size).push(entered)
}

pub fn Model.enter_watchdog(
  edit self,
  id: ThreadId,
  frame: Frame,
  watchdog: Watchdog,
  now: Duration,
) {
  @check_alive(id)
  if not frame.has_handler { fail Refusal.no_handler }
  @enter(id, frame)
  edit thread = @threads[id]
  entered = Entered { serial: thread.entered, frame }
  thread.watchdogs[entered] = ModelWatchdog { watchdog, deadline: now + watchdog.limit }
}

pub fn Model.next_deadline(self, id: ThreadId) -> Duration? {
  @check_known(id)
  @check_running(id) catch _ { return none }
  thread = @threads[id]
  thread.watchdogs_in(thread.line()).map(entered => thread.late_from(entered)).min()
}

fn ModelThread.late_from(self, entered: Entered) -> Duration {
  found = @watchdogs[entered]
  var time = found.deadline
  for fault in @faults {
    if fault.doing is :in_cleanup {
      time = max(time, fault.cleanup_called_at + found.watchdog.limit)
    }
  }

  time
}

pub fn Model.leave(edit self, id: ThreadId) -> Frame {
  @check_running(id)
  edit thread = @threads[id]
  thread.frames_of(thread.faults.size).pop()?.frame else fail Refusal.no_frame
}

pub fn Model.raise(edit self, id: ThreadId, fault: Fault) {
  @check_running(id)
  edit thread = @threads[id]
  to_ask = thread.line()
  thread.raised += 1
  during = thread.faults.last()?.record.number
  record = Record { number: thread.raised, during, fault, entries: [], outcome: :process_ended }
  thread.faults.push(ModelFault { record, doing: :searching, to_ask })
  if thread.faults.size > @max_nesting { thread.top().decide(:too_deep) }
}

// Who could be asked about a fault that was raised now, in order.
fn ModelThread.line(self) -> List<Candidate> {
  var to_ask: List<Candidate> = [:outside(:debugger)]
  for entered in reverse @frames_of(@faults.size) {
    if entered.frame.has_handler { to_ask.push(:frame(entered)) }
  }

  if @faults.last() is some(outer) {
    if outer.target is some(entered) { to_ask.push(:frame(entered)) }
    if outer.doing is :in_handler or outer.target is not none {
      to_ask.append(outer.to_ask.filter(candidate => candidate is :frame(_)))
    }
  }

  to_ask.append([:outside(:process_handler), :outside(:system_handler)])
  to_ask
}

fn ModelThread.watchdogs_in(self, line: [Candidate]) -> List<Entered> {
  line.filter_map(candidate => {
    :frame(entered) = candidate else return none
    if @watchdogs.has(entered) { some(entered) } else { none }
  })
}

pub fn Model.sent_to(self, id: ThreadId) -> Frame? {
  @check_alive(id)
  if @threads[id].faults.last()?.doing is not some(:in_handler) { fail Refusal.not_called }
  @threads[id].top().record.sent_to
}

pub fn Model.answer(edit self, id: ThreadId, answer: Answer) {
  @check_returning(id, :in_handler)
  @threads[id].top().hear(:answered(answer))
}

pub fn Model.finish_cleanup(edit self, id: ThreadId) {
  @check_returning(id, :in_cleanup)
  @threads[id].top().doing = :acting
}

pub fn Model.reply(edit self, request: Request, answer: Answer, now: Duration) {
  @check_alive(request.thread)
  is_awaited = @threads[request.thread].faults.last()?.doing == some(Doing.waiting(request))
  if not is_awaited or now >= request.deadline or not @is_alive(request.server) {
    fail Refusal.not_awaited
  }

  @threads[request.thread].top().hear(:answered(answer))
  process = @threads[request.thread].process
  if request.role is :debugger and @handlers[(process, :debugger)]?.server == request.server {
    @note_sign_of_life(process)
  }
}

pub fn Model.step(edit self, id: ThreadId, now: Duration) -> Step {
  @check_known(id)
  if @threads[id].waiting_since is some(since) and not @is_still_waiting(id, now) {
    @threads[id].end_wait(now - since)
  }

  loop {
    step = @try_step(id, now) else continue
    @threads[id].has_record = step is :decided(_)
    if step is :send(request) {
      @since_last_sign.get_or_insert(@threads[id].process, []).push(request)
      if request.role is :debugger { @threads[id].waiting_since = now }
    }

    return step
  }
}

fn Model.is_still_waiting(self, id: ThreadId, now: Duration) -> Bool {
  @is_alive(id)
    and @threads[id].top().doing is :waiting(request)
    and @is_alive(request.server)
    and now < request.deadline
}

fn ModelThread.end_wait(edit self, length: Duration) {
  @waiting_since = none
  for entered in @watchdogs.keys() { @watchdogs[entered].deadline += length }
  for edit fault in @faults { fault.cleanup_called_at += length }
}

// Makes one small move, and returns the step if the caller has a part in it.
fn Model.try_step(edit self, id: ThreadId, now: Duration) -> Step? {
  before = copy self
  edit thread = @threads[id]
  if not before.live.has(thread.process) { return thread.give_up() }
  if thread.has_ended { return :thread_ended }
  if thread.faults.is_empty() { return @run_unless_late(id, now) }

  match thread.top().doing {
    :in_handler | :in_cleanup => return @run_unless_late(id, now)
    :searching => {
      is_past_debugger = thread.top().to_ask.first() is not some(:outside(:debugger))
      if is_past_debugger and thread.top().last_asked is none { thread.reach_frames() }
      return thread.top().ask_next(before, id, now)
    }
    :waiting(request) => {
      is_alive = before.is_alive(request.server)
      if is_alive and now < request.deadline { return :wait(request.deadline) }
      thread.top().hear(if is_alive { :timed_out } else { :died })
      is_unheard_since = before.since_last_sign[thread.process].has(request)
      if is_alive and request.role is :debugger and is_unheard_since {
        @silent.add((thread.process, request.server))
      }

      return none
    }
    :acting => return thread.act(now)
    :reporting => thread.top().doing = :acting
  }

  outcome = thread.top().record.outcome
  if outcome is :unhandled | :too_deep { @kill(before.threads[id].process) }
  :decided(outcome)
}

fn Model.run_unless_late(edit self, id: ThreadId, now: Duration) -> Step? {
  thread = copy @threads[id]
  on_duty = thread.watchdogs_in(thread.line())
  late = on_duty.last_where(entered => now >= thread.late_from(entered)) else return :run
  @raise(id, Fault { cause: :overdue, address: late.frame.id })
  @threads[id].top().overdue_for = late
  none
}

fn ModelThread.reach_frames(edit self) {
  var outermost: Entered? = none
  for entered in @watchdogs_in(@top().to_ask) {
    @watchdogs[entered].count += 1
    is_spent = @watchdogs[entered].count > @watchdogs[entered].watchdog.allowance
    if is_spent or @top().overdue_for == entered { outermost = entered }
  }

  watchdog = outermost else return
  edit top = @top()
  top.record.sent_to = watchdog.frame
  while top.to_ask[0] != :frame(watchdog) { _ = top.to_ask.remove(0) }
}

fn ModelFault.ask_next(edit self, model: Model, id: ThreadId, now: Duration) -> Step? {
  if @to_ask.is_empty() {
    @decide(:unhandled)
    return none
  }

  match @to_ask.remove(0) {
    :frame(entered) => {
      @record.entries.push(Entry { party: :frame(entered.frame), reply: :interrupted })
      @last_asked = entered
      @doing = :in_handler
      :call_handler(entered.frame, @record.fault)
    }
    :outside(role) => {
      owner: ProcessId? = if role is :system_handler { none } else { model.threads[id].process }
      some(some(OutsideHandler { server, timeout })) =
        model.handlers.get((owner, role)) else return none
      @record.entries.push(Entry { party: :outside(role, server), reply: :interrupted })
      if server == id or not model.is_alive(server) {
        @hear(if server == id { :own_fault } else { :died })
        return none
      }

      if role is :debugger and model.silent.has((model.threads[id].process, server)) {
        @hear(:silent)
        return none
      }

      request = Request {
        thread: id,
        number: @record.number,
        fault: @record.fault,
        role,
        server,
        deadline: now + timeout,
      }

      @doing = :waiting(request)
      :send(request)
    }
  }
}

fn ModelFault.hear(edit self, reply: Reply) {
  last = @record.entries.size - 1
  @record.entries[last].reply = reply
  match reply {
    :answered(:resume) => @decide(:resumed)
    :answered(:accept) => {
      @decide(:accepted)
      if @record.entries[last].party is :frame(_) { @target = @last_asked }
    }
    else => if @to_ask.is_empty() { @decide(:unhandled) } else { @doing = :searching }
  }
}

fn ModelFault.decide(edit self, outcome: Outcome) {
  @record.outcome = outcome
  @doing = :reporting
}

// Acts on a fault that has been reported.
fn ModelThread.act(edit self, now: Duration) -> Step? {
  outcome = @top().record.outcome
  target = @top().target
  outer = @faults.size - 1
  if outcome is :resumed { @renew(copy @top().overdue_for, now) }
  if outcome is :resumed | :superseded {
    _ = @faults.pop()
    return if outcome is :resumed { :resume } else { none }
  }

  if target is some(entered) and @frames_of(outer).last() == entered {
    _ = @faults.pop()
    _ = @watchdogs.swap_remove(entered)
    return :land(Landing { frame: entered.frame, height: @all_frames().size, nesting: outer })
  }

  if @frames_of(outer).pop()?.frame is some(frame) {
    if not frame.has_cleanup { return none }
    @top().doing = :in_cleanup
    @top().cleanup_called_at = now
    return :call_cleanup(frame)
  }

  if outer == 0 {
    @faults = []
    @has_ended = true
    return none
  }

  var overtaken = @faults.remove(outer - 1)
  if overtaken.doing is :in_cleanup { return :cleanup_superseded }
  overtaken.decide(:superseded)
  @faults.push(overtaken)
  none
}

fn ModelThread.renew(edit self, frame: Entered?, now: Duration) {
  if frame is some(entered) and edit @watchdogs.get(entered) is some(found) {
    found.deadline = now + found.watchdog.limit
  }
}

fn ModelThread.give_up(edit self) -> Step? {
  if @faults.is_empty() { return :process_ended }
  if @top().doing is not :acting | :in_cleanup {
    @top().doing = :acting
    return :decided(@top().record.outcome)
  }

  lost = try @faults.pop()
  @frames_of(@faults.size).extend(lost.own_frames)
  none
}

fn ModelThread.top(self) -> edit ModelFault { @faults[@faults.size - 1] }

fn ModelThread.frames_of(self, nesting: Int) -> edit List<Entered> {
  if nesting == 0 { @frames } else { @faults[nesting - 1].own_frames }
}

fn ModelThread.all_frames(self) -> List<Frame> {
  (@frames + @faults.flat_map(fault => fault.own_frames)).map(entered => entered.frame)
}

fn Model.check_known(self, id: ThreadId) {
  if not @threads.has(id) { fail Refusal.no_such_thread }
}

fn Model.check_alive(self, id: ThreadId) {
  @check_known(id)
  if not @is_alive(id) { fail Refusal.ended }
}

fn Model.check_running(self, id: ThreadId) {
  @check_alive(id)
  if @threads[id].faults.last() is some(top) and top.doing is not :in_handler | :in_cleanup {
    fail Refusal.stopped
  }
}

fn Model.check_returning(self, id: ThreadId, doing: Doing) {
  @check_alive(id)
  if @threads[id].faults.last()?.doing != some(doing) { fail Refusal.not_called }
  if not @threads[id].top().own_frames.is_empty() { fail Refusal.frames_left }
}
