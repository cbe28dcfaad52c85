import ./syntax { Expression }

test "memory doesn't grow with the lists that a machine has finished with" {
  var program = Program.new()
  program.define(
    "wrap",
    [:required("x")],
    ["wrapped"],
    [:give([:list([Expression.variable("x")])])],
  )
  var machine = Machine.new(program)
  for n in 0..5000 {
    _ = machine.run("wrap", [:list([:int(n)])])
    expect machine.heap.size < 5000
  }
}

test "a rest parameter that's only measured, indexed or spread makes no list" {
  var program = Program.new()
  items = Expression.variable("items")
  program.define(
    "last",
    [:rest("items")],
    ["last"],
    [:give([:binary(:item, items, :binary(:subtract, :size(items), :literal(:int(1))))])],
  )

  program.define(
    "forward",
    [:rest("items")],
    ["last"],
    [:give([:call(:literal(:function("last")), [:spread(items)])])],
  )
  var machine = Machine.new(program)
  expect machine.run("forward", [:int(1), :int(2), :int(3)]) == [:int(3)]
  expect machine.heap.size == 0
}
