test "each width holds its highest state, and leaves its neighbors alone" {
  state_count = each(1, 2, 3, 4, 15, 16, 255, 256, 65_535, 65_536, (1 << 32) - 1)
  var states = States.new(state_count), model = List<State?>.filled(140, none)
  for row in [3, 0, 1, 2, 63, 64, 65, 130, 2] {
    for state in [u32(state_count - 1), u32(row % state_count)] {
      states.set(u32(row), state)
      model[row] = state
      expect List.filled_by(140, other => states.get(u32(other))) == model
    }
  }

  states.remove(64)
  model[64] = none
  expect List.filled_by(140, row => states.get(u32(row))) == model
}
