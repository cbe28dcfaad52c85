import namedcalls {
  BuildError, Fault, Machine, Program, add, assign, divide, equal, give, int, less, literal,
  multiply, remainder, repeat_while, subtract, variable, when,
}
import ./helpers { ints, machine_with_main, value_of }

// power(base, exponent = 2)
fn powers() -> Machine {
  var program = Program.new()
  program.define(
    "power",
    [:required("base"), :optional("exponent", :int(2))],
    ["power"],
    [
      assign("product", int(1)),
      repeat_while(less(int(0), variable("exponent")), [
        assign("product", multiply(variable("product"), variable("base"))),
        assign("exponent", subtract(variable("exponent"), int(1))),
      ]),
      give([variable("product")]),
    ],
  )

  Machine.new(program)
}

test "the host can pass arguments by position or name, or leave them out" {
  var machine = powers()
  expect machine.run("power", ints([2, 5])) == ints([32])
  expect machine.run("power", ints([7])) == ints([49])
  expect machine.run("power", named: [("exponent", :int(3)), ("base", :int(10))]) == ints([1000])
}

test "the host is told what's wrong with its call" {
  var machine = powers()
  expect machine.run("power") fails Fault {
    function: none,
    problem: :mismatch("power", :missing("base")),
  }

  expect machine.run("root") fails Fault { function: none, problem: :unknown_function("root") }
}

test "a fault names its function, and leaves the machine usable" {
  var machine = powers()
  expect machine.run("power", ints([2, 63])) fails Fault(fault)
    and "{fault}" == "in power: the result doesn't fit in 64 bits"
  expect machine.run("power", ints([2, 62])) == ints([1 << 62])
}

test "a branch runs one of its blocks" {
  truth = each(true, false)
  var machine = machine_with_main(Program.new(), [
    assign("x", int(0)),
    when(
      literal(:bool(truth)),
      [assign("x", add(variable("x"), int(1)))],
      [assign("x", add(variable("x"), int(2)))],
    ),
    give([variable("x")]),
  ])

  expect machine.run("main") == ints([if truth { 1 } else { 2 }])
}

test "a variable ends with its block, even if both branches assign it" {
  body = [
    when(literal(:bool(true)), [assign("y", int(1))], [assign("y", int(2))]),
    give([variable("y")]),
  ]
  expect machine_with_main(Program.new(), body.list()) fails BuildError(error)
    and error.text() == "in main: variable 'y' has no value here"
}

test "a function can't give its results only in a loop, even one whose condition is always true" {
  forever = repeat_while(literal(:bool(true)), [give([int(1)])])
  expect machine_with_main(Program.new(), [forever]) fails BuildError(error)
    and error.text() == "in main: can end without giving its results"
}

test "arithmetic is exact, or it's a fault" {
  (lowest, highest) = (int(Int.min_value()), int(Int.max_value()))
  expect value_of(divide(int(-7), int(2))) == :int(-3)
  expect value_of(remainder(int(-7), int(2))) == :int(-1)
  expect value_of(remainder(lowest, int(-1))) == :int(0)
  expect value_of(add(highest, int(1))) fails Fault { problem: :overflow, .. }
  expect value_of(subtract(lowest, int(1))) fails Fault { problem: :overflow, .. }
  expect value_of(divide(lowest, int(-1))) fails Fault { problem: :overflow, .. }
  expect value_of(divide(int(1), int(0))) fails Fault { problem: :division_by_zero, .. }
  expect value_of(remainder(int(1), int(0))) fails Fault { problem: :division_by_zero, .. }
}

test "a value is never converted to another kind" {
  expect value_of(equal(int(0), literal(:nil))) == :bool(false)
  expect value_of(equal(int(4), int(4))) == :bool(true)
  expect value_of(add(int(1), literal(:nil))) fails Fault { problem: :wrong_kind(:int, :nil), .. }

  var machine = machine_with_main(Program.new(), [when(int(1), []), give([int(0)])])
  expect machine.run("main") fails Fault { problem: :wrong_kind(:bool, :int), .. }
}

test "a sum with a constant is exact whatever the constant's size" {
  number = each(1, -1, (1 << 31) - 1, 1 << 31, -(1 << 31), -(1 << 31) - 1, Int.min_value() + 1)
  expect value_of(add(int(0), int(number))) == :int(number)
  expect value_of(subtract(int(0), int(number))) == :int(-number)
  expect value_of(subtract(int(-1), int(Int.min_value()))) == :int(Int.max_value())
  expect value_of(add(int(1), int(Int.max_value()))) fails Fault { problem: :overflow, .. }
  expect value_of(subtract(int(0), int(Int.min_value()))) fails Fault { problem: :overflow, .. }
}

test "a comparison has a value outside a condition too" {
  expect value_of(less(int(1), int(2))) == :bool(true)
  expect value_of(less(int(2), int(2))) == :bool(false)
}

test "a part of a sum that overflows is a fault, though the whole would fit" {
  (a, b, c) = (variable("a"), variable("b"), variable("c"))
  var program = Program.new()
  sum = add(c, subtract(add(add(a, b), int(5)), int(5)))
  program.define("f", [:required("a"), :required("b"), :required("c")], ["sum"], [give([sum])])

  var machine = Machine.new(program)
  half = (1 << 62) - 1
  expect machine.run("f", ints([half, half, -half])) fails Fault { problem: :overflow, .. }
  expect machine.run("f", ints([half, half - 4, -half])) == ints([half - 4])
}
