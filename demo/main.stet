// A screen reader whose third-party voices go wrong in six ways, and which goes on speaking.

import faults {
  Answer, Fault, Frame, Kernel, OutsideHandler, ProcessId, Request, ThreadId, Watchdog,
}

// The reader calls a voice, which calls its synthesizer. Each voice holds the sound device.
const reader = Frame { id: 1, has_handler: true }
const voice = Frame { id: 2, has_handler: true, has_cleanup: true }
const synthesizer = Frame { id: 3, has_cleanup: true }

const crash = Fault { cause: :bad_access, address: 0xdead }

// An allowance of two less than the nesting limit leaves room for a cleanup to fault as well.
const watchdog = Watchdog { limit: 100ms, allowance: 2 }

type Flaw = crashes | faults_in_cleanup | hangs | resumes_without_end | faults_without_end

// The simulated machine. A kernel would have its scheduler and its clock here.
type Machine { kernel: Kernel, now: Duration = 0s }

fn main() {
  var machine = Machine { kernel: Kernel.new() }
  screen_reader = machine.kernel.add_process()
  speech = machine.kernel.add_thread(screen_reader)

  Console.print("A voice crashes on the speech thread.")
  machine.speak_watched(speech, :crashes)

  Console.print("\nA voice crashes, and so does its cleanup.")
  machine.speak_watched(speech, :faults_in_cleanup)

  Console.print("\nA voice hangs.")
  machine.speak_watched(speech, :hangs)

  Console.print("\nA voice's handler keeps resuming, and mends nothing.")
  machine.speak_watched(speech, :resumes_without_end)

  Console.print("\nA voice crashes on a thread of its own, under a debugger that has hung.")
  debugger = machine.add_server()
  machine.kernel.set_debugger(screen_reader, debugger)
  machine.kernel.set_process_handler(screen_reader, machine.add_server())
  machine.speak(machine.kernel.add_thread(screen_reader), :crashes)

  Console.print("\nA voice in a process of its own has a handler that calls the voice again.")
  machine.speak(machine.kernel.add_thread(machine.kernel.add_process()), :faults_without_end)

  if machine.kernel.is_thread_alive(speech) { Console.print("\nThe reader is still speaking.") }
}

fn Machine.add_server(edit self) -> OutsideHandler {
  OutsideHandler { server: @kernel.add_thread(@kernel.add_process()), timeout: 200ms }
}

// A watchdog is used up once the thread lands in it, so the reader enters one for each call.
fn Machine.speak_watched(edit self, thread: ThreadId, flaw: Flaw) {
  @kernel.enter_watchdog(thread, reader, watchdog, @now)
  @speak(thread, flaw)
  _ = @kernel.leave(thread)
}

// Calls a voice, and does what the dispatcher says until the reader goes on or the thread ends.
fn Machine.speak(edit self, thread: ThreadId, flaw: Flaw) {
  @call_voice(thread, flaw)
  loop {
    match @kernel.step(thread, @now) {
      :call_handler(frame, _) => if frame == voice and flaw is :faults_without_end {
        @call_voice(thread, flaw)
      } else if frame == voice and flaw is :resumes_without_end {
        @kernel.answer(thread, :resume)
      } else {
        @kernel.answer(thread, if frame == reader { :accept } else { :pass })
      }
      :send(request) => if request.role is :process_handler {
        @kernel.reply(request, :accept, @now)
      }
      :wait(deadline) => @now = deadline
      :decided(_) => Console.print("  {@kernel.record(thread)}")
      :call_cleanup(frame) => if frame == synthesizer and flaw is :faults_in_cleanup {
        Console.print("  The synthesizer faults as it frees its buffers.")
        @kernel.raise(thread, crash)
      } else {
        Console.print(
          if frame == voice {
            "  The voice gives back the sound device."
          } else {
            "  The synthesizer frees its buffers."
          }
        )
        @kernel.finish_cleanup(thread)
      }
      :cleanup_superseded => Console.print("  That cleanup is cut short.")
      :land(_) => return Console.print("  The reader switches to its built-in voice.")
      :thread_ended => return Console.print("  The voice's thread ends, and its process lives on.")
      :process_ended => return Console.print("  The voice's process ends, and no other.")
      :resume => @kernel.raise(thread, crash)  // Nothing was mended, so it faults again.
      :run => {
        deadline = @kernel.next_deadline(thread) else panic("a voice that hangs is watched")
        Console.print("  The scheduler interrupts it after {deadline - @now}.")
        @now = deadline
      }
    }
  }
}

fn Machine.call_voice(edit self, thread: ThreadId, flaw: Flaw) {
  @kernel.enter(thread, voice)
  @kernel.enter(thread, synthesizer)
  if flaw is not :hangs { @kernel.raise(thread, crash) }
}
