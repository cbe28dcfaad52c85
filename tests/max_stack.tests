// Tries the limit on the stack, and the calls at which it's reached.
import namedcalls {
  Fault, Machine, Options, Parameter, Program, Value, add, call, equal, function, give, int,
  receive, subtract, variable, when,
}
import ./helpers { digit_functions, ints, unused_variables }

// triangle(n) is n + triangle(n: n - 1)
fn triangles(options: Options) -> Machine {
  var program = Program.new()
  smaller = call(function("triangle"), [:named("n", subtract(variable("n"), int(1)))])
  program.define(
    "triangle",
    [:required("n")],
    ["sum"],
    [when(equal(variable("n"), int(0)), [give([int(0)])]), give([add(variable("n"), smaller)])],
  )

  Machine.new(program, options)
}

test "deep recursion grows the stack, and shares one plan" {
  var machine = triangles(Options {})
  expect machine.run("triangle", ints([10_000])) == ints([50_005_000])
  expect machine.plan_count() == 1
}

test "runaway recursion is a fault, and leaves the machine usable" {
  var machine = triangles(Options { max_stack: 100 })
  expect machine.run("triangle", ints([-1])) fails Fault { problem: :stack_overflow(100), .. }
  expect machine.run("triangle", ints([4])) == ints([10])
}

// The interpreter makes the call in the first run, and a step makes it in the second.
test "a planned call stops at the stack's limit, whether its plan is short or long" {
  slots = List.filled_by(each(2, 9), at => Parameter.optional("p{at}", :nil))
  var program = Program.new()
  program.define("f", slots, ["never"], [give([call(function("f"))])])
  program.define("first", slots, ["first"], [give([variable("p0")])])
  program.define("main", [], ["first"], [give([call(function("first"))])])

  // There are two links, main's result and a spare register.
  needed = slots.size + 4
  for max_stack in 0..120 {
    var machine = Machine.new(program, Options { max_stack })
    expect machine.run("f") fails Fault { problem: :stack_overflow(_), .. }
    for _ in 0..2 {
      if max_stack >= needed {
        expect machine.run("main") == [:nil]
      } else {
        expect machine.run("main") fails Fault { problem: :stack_overflow(_), .. }
      }
    }
  }
}

test "a list that's longer than the stack's limit can't be spread" {
  var program = digit_functions()
  spreading = call(function("cba"), [:spread(variable("items")), :named("a", int(1))])
  program.define("main", [:required("items")], ["result"], [give([spreading])])

  var machine = Machine.new(program, Options { max_stack: 20 })
  expect machine.run("main", [:list(List.filled(21, Value.nil))]) fails Fault {
    problem: :stack_overflow(20),
    ..,
  }
}

test "the host's own call is bound before the stack is checked" {
  var program = Program.new()
  program.define("id", [:required("a")], ["a"], [give([variable("a")])])

  var machine = Machine.new(program, Options { max_stack: 0 })
  expect machine.run("id") fails Fault(fault)
    and fault.text() == "can't call id: argument 'a' is missing"
  expect machine.run("id", ints([1])) fails Fault(fault)
    and fault.text() == "the stack needs more than max_stack, which is 0 registers"
}

test "a call that only lacks room on the stack saves its plan, once" {
  var program = Program.new()
  program.define("big", [], [], unused_variables(100))
  program.define("main", [], [], [receive([], function("big"))])

  var machine = Machine.new(program, Options { max_stack: 20 })
  for _ in 0..2 {
    expect machine.run("main") fails Fault(fault)
      and fault.text() == "in main: the stack needs more than max_stack, which is 20 registers"
    expect machine.plan_count() == 1
  }
}
