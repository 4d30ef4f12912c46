type Step = push(u8) | pop

test "a block queue agrees with a plain list" (steps: List<Step>) {
  var queue = BlockQueue.of_all(3)
  var model: List<Int> = [0, 1, 2]
  for step in steps {
    match step {
      :push(block) => if model.size < 3 {
        queue.push(block)
        model.push(block)
      }
      :pop => if not model.is_empty() { expect queue.pop() == model.remove(0) }
    }

    expect queue.size == model.size
  }

  for block in model { expect queue.pop() == block }
}
