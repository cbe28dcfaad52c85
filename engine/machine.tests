import ./syntax { Expression }

test "memory doesn't grow with the lists that a machine has finished with" {
  var program = Program.new()
  program.define(
    "wrap",
    [:required("x")],
    ["wrapped"],
    [:give([:list([Expression.variable("x")])])],
  )
  var machine = Machine.new(program)
  for n in 0..5000 {
    _ = machine.run("wrap", [:list([:int(n)])])
    expect machine.heap.size() < 5000
  }
}
