// Prints how many bytes each place of a reserved stack takes, going by the memory really in use.

import faults { Kernel }
import unix { Process }

const max_nesting = 9_999
const thread_count = 300

fn peak_memory() -> Int {
  :ok(_, _, peak) = Process.resource_usage() else panic("the memory in use can't be read")
  peak
}

fn main() {
  var kernel = Kernel.new(max_nesting)
  process = kernel.add_process()
  before = peak_memory()
  threads = List.filled_by(thread_count, _ => kernel.add_thread(process))
  used = peak_memory() - before
  if not threads.all(thread => kernel.is_thread_alive(thread)) { panic("the threads are kept") }

  // A place's size is a multiple of 8. Rounding to that leaves out what the allocator adds.
  places = thread_count * (max_nesting + 1)
  Console.print("{(used + 4 * places) / (8 * places) * 8}")
}
