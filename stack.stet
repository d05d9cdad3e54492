// A thread's stack frames, with a chain that links those that have handlers.
//
// A frame is named by its height: the outermost is 1, and 0 stands for no frame.

must only panic explicitly

// The id is the caller's own, such as the address of the frame's function, and needn't be unique.
pub data Frame { id: u64, has_handler: Bool = false, has_cleanup: Bool = false }

// `outer` is the height of the handler that was next in line when this frame was entered.
pub data Slot { frame: Frame, outer: Size }

// A search follows the chain from `next_handler`, so frames without handlers cost it nothing.
// Asking a handler moves the chain past it, and the frames that it enters are linked to what's
// left. That's all it takes to keep a nested fault from the handlers that the outer one has been
// through.
pub type Stack { pub readonly slots: List<Slot> = [], pub readonly next_handler: Size = 0 }
  claim @next_handler <= @slots.size
  claim every index, slot in @slots { slot.outer <= index }

pub fn Stack.new() -> Stack { Stack {} }

pub fn Stack.height(self) -> Size { @slots.size }

pub fn Stack.push(edit self, frame: Frame) {
  @slots.push(Slot { frame, outer: @next_handler })
  if frame.has_handler { @next_handler = @slots.size }
}

// Removes the innermost frame, which is returning normally.
pub fn Stack.pop(edit self) -> Frame {
  require @slots.size > 0

  slot = @slots[@slots.size - 1]
  @slots.truncate(@slots.size - 1)
  @next_handler = slot.outer
  slot.frame
}

// Returns the frame whose handler is next in line, and moves the chain past it.
pub fn Stack.take_handler(edit self) -> Frame? {
  if @next_handler == 0 { return none }
  slot = @slots[@next_handler - 1]
  @next_handler = slot.outer
  slot.frame
}

// Returns the frames that the chain passes through, from the height `first` down to `last`. `path`
// has their heights.
pub fn Stack.handlers_between(
  self,
  first: Size,
  last: Size,
  path: ProofOnly<List<Size>>,
) -> List<Frame> {
  require first <= @slots.size and last > 0
  proved require is_path(@slots, path, first, last)

  claim result.size == path.size
  claim every index, height in path { result[index] == @slots[height - 1].frame }
  claim terminates

  var frames = List<Frame>(), height = first
  while height >= last {
    decreases height
    invariant if frames.size < path.size { height == path[frames.size] } else { height < last }

    slot = @slots[height - 1]
    frames.push(slot.frame)
    height = slot.outer
  }

  frames
}

// Puts the handler at this height next in line.
pub fn Stack.rewind_chain(edit self, height: Size) {
  require height <= @slots.size

  @next_handler = height
}

// Removes the frames above `floor`, but stops after one that has a cleanup, and returns that one.
// It is gone before its cleanup starts, so a fault in the cleanup can't make that run again.
pub fn Stack.unwind(edit self, floor: Size) -> Frame? {
  require @next_handler <= floor

  for index in reverse floor..@slots.size {
    frame = @slots[index].frame
    if frame.has_cleanup {
      @slots.truncate(index)
      return frame
    }
  }

  @slots.truncate(floor)
  none
}

// Whether these are the heights that the chain passes through, from `first` down to `last`.
pub spec fn is_path(slots: [Slot], path: [Size], first: Int, last: Int) -> Bool {
  path.size > 0
    and path[0] == first
    and path[path.size - 1] == last
    and 0 < last <= first <= slots.size
    and every height in path { last <= height <= first }
    and every index in 1..path.size { path[index] == slots[path[index - 1] - 1].outer }
}
