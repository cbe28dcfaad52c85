test "an int is small unless it needs all 64 bits" (number: Int) {
  cell = Cell.of_int(number) else {
    expect not (-(1 << 62) <= number < 1 << 62)
    return
  }

  expect cell.kind() == :int and cell.small_int() == number and not cell.is_in_heap()
}

test "a cell gives back what it was made from" (id: u32, place: Size, truth: Bool) {
  expect Cell.of_function(id).kind() == :function and Cell.of_function(id).function() == id
  expect Cell.of_list(place).kind() == :list and Cell.of_list(place).place() == place
  expect Cell.of_record(place).kind() == :record and Cell.of_record(place).place() == place
  expect Cell.of_named_rest(id).kind() == :record
    and Cell.of_named_rest(id).named_rest_shape() == id
  expect Cell.of_large_int(0).moved_to(place) == Cell.of_large_int(place)
  expect Cell.of_bool(truth) == if truth { true_cell } else { false_cell }
}

test "a rest parameter's cell has room for the largest stack" {
  (distance, size) = (each(0, 1, (1 << 31) - 1), each(0, 1, (1 << 31) - 1))
  cell = Cell.of_rest(distance, size)
  expect (cell.kind(), cell.rest_distance(), cell.rest_size()) == (:list, distance, size)
  expect not cell.is_in_heap()
}
