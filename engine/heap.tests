fn collect(edit heap: ListHeap, edit stack: [Cell], live_size: Size) {
  heap.collect_at = 0
  heap.collect_if_due(edit stack, live_size)
}

fn items_of(heap: ListHeap, cell: Cell) -> [Cell] {
  :list(place) = cell else panic("not a list")
  heap.items(place)
}

test "a collection keeps one copy of what's reached, and nothing else" {
  var heap = ListHeap.new()
  dead = heap.add([:int(1), :int(2), :int(3)])
  shared = heap.add([:int(4)])
  var stack = [heap.add([shared, shared]), shared, dead]
  collect(edit heap, edit stack, 2)

  expect heap.size() == 5
  expect items_of(heap, stack[0]) == [stack[1], stack[1]]
  expect items_of(heap, stack[1]) == [:int(4)]
  expect stack[2] == :nil
}

test "a permanent list stays where it is" {
  var heap = ListHeap.new()
  constant = heap.add([:int(1)])
  heap.make_permanent()
  var stack = [heap.add([constant])]
  for _ in 0..2 { collect(edit heap, edit stack, 1) }

  expect items_of(heap, stack[0]) == [constant]
  expect items_of(heap, constant) == [:int(1)]
}
