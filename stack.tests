fn stack_of(frames: [Frame]) -> Stack {
  var stack = Stack.new()
  for frame in frames { stack.push(frame) }
  stack
}

fn handlers_in_line(take stack: Stack) -> List<Frame> {
  var rest = take stack, found = List<Frame>()
  while rest.take_handler() is some(frame) { found.push(frame) }
  found
}

test "the chain has every handler, innermost first" (frames: List<Frame>) {
  expect handlers_in_line(stack_of(frames)) == frames.filter(frame => frame.has_handler).reversed()
}

test "a frame that returns leaves the chain as it found it" (frames: List<Frame>, top: Frame) {
  var stack = stack_of(frames)
  stack.push(top)
  expect stack.pop() == top
  expect stack == stack_of(frames)
}

test "frames that a handler enters are linked to the handlers outside it" {
  var stack = stack_of([1, 2, 3].map(id => Frame { id: u64(id), has_handler: true }))
  expect stack.take_handler()?.id == 3 and stack.take_handler()?.id == 2
  stack.push(Frame { id: 4, has_handler: true })
  expect handlers_in_line(stack).map(frame => frame.id) == [4, 1]
}

test "unwinding returns the cleanups above the floor" (kept: List<Frame>, lost: List<Frame>) {
  var stack = stack_of(kept + lost), cleaned = List<Frame>()
  stack.rewind_chain(0)
  while stack.unwind(kept.size) is some(frame) { cleaned.push(frame) }
  expect cleaned == lost.filter(frame => frame.has_cleanup).reversed()
  expect stack.slots.map(slot => slot.frame) == kept
}
