test "a slot is used again, until its generations run out" {
  var stack = Stack(Rect(0, 0, 4, 4), 0)
  slot = stack.open(0, Rect(0, 0, 1, 1), 0)
  stack.nodes[slot].generation = u32.max_value() - 1
  _ = stack.close(slot)
  expect stack.open(0, Rect(0, 0, 1, 1), 0) == slot
  last = stack.panel(slot)
  _ = stack.close(slot)
  expect stack.open(0, Rect(0, 0, 1, 1), 0) != slot and not stack.has(last)
}
