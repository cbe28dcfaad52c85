import ./links { short_link }

// A step nearly always makes this return, so scripts don't reach it.
test "the interpreter can return by a short link" {
  var stack = List.filled_by(20, at => Cell.of_size(at))
  stack[5] = short_link(5, [2, 0, 1], 1)
  steps = Steps { origins: [0, 40], starting_at: [] }

  expect leave(6, 10, steps, Plans.new(), edit stack) == Position { address: 40, base: 1 }
  expect stack[..5].map(cell => cell.small_int()) == [0, 11, 12, 10, 4]
}
