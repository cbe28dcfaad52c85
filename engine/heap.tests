fn sizes(numbers: [Size]) -> List<Cell> { numbers.map(number => Cell.of_size(number)) }

test "a collection keeps one copy of what's reached, and nothing else" {
  var heap = CellHeap.new()
  dead = heap.add(sizes([1, 2, 3]))
  shared = heap.add(sizes([4]))
  var stack = [heap.add([shared, shared]), shared, dead, dead]
  heap.collect(edit stack, [true, true, false])

  expect heap.size == 5
  expect heap.items(stack[0]) == [stack[1], stack[1]]
  expect heap.items(stack[1]) == sizes([4])
  expect stack[2] == zero_cell and stack[3] == zero_cell
}

test "a permanent list stays where it is" {
  var heap = CellHeap.new()
  constant = heap.add(sizes([1]))
  heap.make_permanent()
  var stack = [heap.add([constant])]
  for _ in 0..2 { heap.collect(edit stack, [true]) }

  expect heap.items(stack[0]) == [constant]
  expect heap.items(constant) == sizes([1])
}

test "a large int survives a collection" {
  number = each(1 << 62, -(1 << 62) - 1, Int.min_value(), Int.max_value())
  var heap = CellHeap.new()
  _ = heap.add([])
  var stack = [heap.add_int(number)]
  heap.collect(edit stack, [true])

  expect stack[0].is_large_int() and heap.large_int(stack[0]) == number
}

test "a record keeps its shape and its values through a collection" {
  var heap = CellHeap.new()
  _ = heap.add_record(heap.shapes.add(["dead"]), sizes([1]))
  shape = heap.shapes.add(["a", "b"])
  var stack = [heap.add_record(shape, [Cell.of_size(2), heap.add(sizes([3]))])]
  heap.collect(edit stack, [true])

  expect heap.size == 6 and stack[0].is_record() and heap.shape(stack[0]) == shape
  expect heap.fields(stack[0]) is [a, b] and a == Cell.of_size(2) and heap.items(b) == sizes([3])
}
