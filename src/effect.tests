test "a line that's loaded on one path of two may be present, and may be absent" {
  // Lanes 0 and 1 share a slot.
  first = fetch(0b01, 0b10)
  second = fetch(0b10, 0b01)
  state = reset.then(first).then(nothing.union(second))
  expect state.loads == 0b11 and state.evicts & 0b11 == 0b11

  again = state.then(first)
  expect again.loads == 0b01 and again.evicts & 0b11 == 0b10
}
