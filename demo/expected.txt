A voice crashes on the speech thread.
  fault 1, bad_access at 0xdead: frame 2 passed; frame 1 accepted; accepted
  The synthesizer frees its buffers.
  The voice gives back the sound device.
  The reader switches to its built-in voice.

A voice crashes, and so does its cleanup.
  fault 2, bad_access at 0xdead: frame 2 passed; frame 1 accepted; accepted
  The synthesizer faults as it frees its buffers.
  fault 3 (during fault 2), bad_access at 0xdead: frame 1 accepted; accepted
  That cleanup is cut short.
  The voice gives back the sound device.
  The reader switches to its built-in voice.

A voice hangs.
  The scheduler interrupts it after 100ms.
  fault 4, overdue at 0x1 (sent to watchdog 1): frame 1 accepted; accepted
  The synthesizer frees its buffers.
  The voice gives back the sound device.
  The reader switches to its built-in voice.

A voice's handler keeps resuming, and mends nothing.
  fault 5, bad_access at 0xdead: frame 2 resumed; resumed
  fault 6, bad_access at 0xdead: frame 2 resumed; resumed
  fault 7, bad_access at 0xdead (sent to watchdog 1): frame 1 accepted; accepted
  The synthesizer frees its buffers.
  The voice gives back the sound device.
  The reader switches to its built-in voice.

A voice crashes on a thread of its own, under a debugger that has hung.
  fault 1, bad_access at 0xdead: debugger timed out; frame 2 passed; process_handler accepted; accepted
  The synthesizer frees its buffers.
  The voice gives back the sound device.
  The voice's thread ends, and its process lives on.

A voice in a process of its own has a handler that calls the voice again.
  fault 5 (during fault 4), bad_access at 0xdead: too_deep
  fault 4 (during fault 3), bad_access at 0xdead: frame 2 was interrupted; process_ended
  fault 3 (during fault 2), bad_access at 0xdead: frame 2 was interrupted; process_ended
  fault 2 (during fault 1), bad_access at 0xdead: frame 2 was interrupted; process_ended
  fault 1, bad_access at 0xdead: frame 2 was interrupted; process_ended
  The voice's process ends, and no other.

The reader is still speaking.
