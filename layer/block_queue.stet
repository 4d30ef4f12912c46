// A first-in, first-out queue of blocks. Unlike a Deque, it never moves to a larger allocation, so
// every call takes constant time.

pub type BlockQueue { ring: List<u32>, front: Size, pub readonly size: Size }
  where front < ring.size and size <= ring.size

// Returns a queue that holds every block of a chip, in order.
pub fn BlockQueue.of_all(blocks: u32) -> BlockQueue {
  require blocks > 0
  claim result.capacity() == blocks and result.items() == range_list(0, blocks)

  BlockQueue { ring: List.filled_by(blocks, block => u32(block)), front: 0, size: blocks }
}

// Returns an empty queue with room for every block of a chip.
pub fn BlockQueue.new(blocks: u32) -> BlockQueue {
  require blocks > 0
  claim result.capacity() == blocks and result.size == 0

  BlockQueue { ring: List.filled(blocks, u32(0)), front: 0, size: 0 }
}

pub fn BlockQueue.push(edit self, block: Size) {
  require @size < @ring.size, block <= u32.max_value()
  claim never panics
  claim @items() == (old self).items() + [block] and @capacity() == (old self).capacity()

  @ring[@slot(@size)] = u32(block)
  @size += 1
}

pub fn BlockQueue.pop(edit self) -> Size {
  require @size > 0
  claim never panics
  claim (old self).items() == [result] + @items() and @capacity() == (old self).capacity()

  block = @ring[@front]
  @front = @slot(1)
  @size -= 1
  block
}

fn BlockQueue.slot(self, position: Size) -> Size {
  until_wrap = @ring.size - @front
  if position < until_wrap { @front + position } else { position - until_wrap }
}

pub spec fn BlockQueue.capacity(self) -> Int { @ring.size }

pub spec fn BlockQueue.items(self) -> [Int] {
  claim result.size == @size

  range_list(0, @size).map(
    position => Int(
      @ring[
        if @front + position < @ring.size {
          @front + position
        } else {
          @front + position - @ring.size
        }
      ]
    )
  )
}
