import ./stepper { Cursor, run_steps }
import ./syntax { Argument, Expression, Parameter, Receiver, Statement }

test "memory doesn't grow with the lists that a machine has finished with" {
  var program = Program.new()
  program.define(
    "wrap",
    [:required("x")],
    ["wrapped"],
    [:give([:list([Expression.variable("x")])])],
  )
  var machine = Machine.new(program)
  for n in 0..5000 {
    _ = machine.run("wrap", [:list([:int(n)])])
    expect machine.heap.size < 5000
  }
}

test "a rest parameter that's only measured, indexed or spread makes no list" {
  var program = Program.new()
  items = Expression.variable("items")
  program.define(
    "last",
    [:rest("items")],
    ["last"],
    [:give([:binary(:item, items, :binary(:subtract, :size(items), :literal(:int(1))))])],
  )

  program.define(
    "forward",
    [:rest("items")],
    ["last"],
    [:give([:call(:literal(:function("last")), [:spread(items)])])],
  )
  var machine = Machine.new(program)
  expect machine.run("forward", [:int(1), :int(2), :int(3)]) == [:int(3)]
  expect machine.heap.size == 0
}

// The claims would allow steps that left every call to the interpreter, which is much slower.
test "once a call has its plan, short or long, the steps make it and return from it" {
  slots = List.filled_by(each(1, 3, 12), at => Parameter.optional("p{at}", :nil))
  callee = each(Expression.variable("f"), :literal(:function("f")))
  seven = Expression.literal(:int(7))
  argument = each(
    Argument.positional(seven),
    :named("p0", seven),
    :spread(:literal(:list([:int(7), :nil]))),
    :spread(:variable("more")),
  )

  var program = Program.new()
  program.define("f", slots + [Parameter.rest("more")], ["first"], [:give([:variable("p0")])])
  program.define(
    "main",
    [:required("f"), :rest("more")],
    ["first"],
    [:give([:call(callee, [argument])])],
  )
  var machine = Machine.new(program)
  given: List<Value> = [:function("f"), :int(7), :nil]
  for _ in 0..2 { expect machine.run("main", given) == [:int(7)] }

  start = machine.enter(1, given, [])
  cursor = Cursor { at: machine.steps.starting_at[start.address], base: start.base }
  stop = run_steps(
    machine.steps.all,
    [],
    cursor,
    edit machine.heap,
    edit machine.plans,
    edit machine.stack,
  )
  expect stop.base == start.base
  expect machine.steps.all[stop.at] is :give_one(from)
    and machine.stack[stop.base + from] == Cell.of_size(7)
}
