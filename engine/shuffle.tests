fn move(to: Register, from: Register) -> Move { Move { to, from } }

test "values that are already in place need no moves" {
  expect in_safe_order([move(0, 0), move(1, 1)], 9).is_empty()
}

test "a chain is moved from its free end" {
  expect in_safe_order([move(1, 0), move(2, 1)], 9) == [move(2, 1), move(1, 0)]
}

test "a cycle goes through the spare register" {
  expect in_safe_order([move(0, 1), move(1, 0)], 9) == [move(9, 0), move(0, 1), move(1, 9)]
}

test "a fill may take the place of a value that has moved away" {
  var stack = [0, 10, 20]
  Shuffle<Int> { moves: [move(1, 0)], fills: [Fill { to: 0, value: 7 }] }.replay(edit stack, 1, 1)
  expect stack == [0, 7, 10]
}

const register_count = 5

// Each base-6 digit of the number is a register's source, or 5 if that register isn't written.
fn moves_numbered(number: Int) -> List<Move> {
  var moves = List<Move>(), digits = number
  for to in 0..register_count {
    from = digits % (register_count + 1)
    if from < register_count { moves.push(move(u32(to), u32(from))) }
    digits /= register_count + 1
  }

  moves
}

test "every rearrangement of five registers comes out right" {
  var tried = 0
  for number in 0..(register_count + 1).pow(register_count) {
    wanted = moves_numbered(number)
    if not are_independent(wanted, register_count) { continue }

    var stack = [0, 1, 2, 3, 4, -1], expected = [0, 1, 2, 3, 4]
    for each in wanted { expected[each.to] = each.from }
    Shuffle<Int> { moves: in_safe_order(wanted, register_count) }.replay(edit stack, 0, 0)
    expect stack[..register_count] == expected
    tried += 1
  }

  expect tried == 1546  // The number of partial permutations of five things.
}
