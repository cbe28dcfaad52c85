import namedcalls {
  BuildError, Fault, Machine, Program, Receiver, Value, assign, call, divide, function, give, int,
  receive, remainder, result_at, result_named, variable, when, equal,
}
import ./helpers { ints, value_of }

// divide(a, b) gives (quotient, remainder), and backward(a, b) gives them the other way round.
fn divisions() -> Program {
  var program = Program.new()
  (a, b) = (variable("a"), variable("b"))
  program.define(
    "divide",
    [:required("a"), :required("b")],
    ["quotient", "remainder"],
    [give([divide(a, b), remainder(a, b)])],
  )
  program.define(
    "backward",
    [:required("a"), :required("b")],
    ["remainder", "quotient"],
    [give([remainder(a, b), divide(a, b)])],
  )
  program
}

// Starts with x = 17 and y = 5, receives from f(x, y), and gives x and y.
fn receiving(receivers: List<Receiver>) -> Machine {
  var program = divisions()
  program.define(
    "main",
    [:required("f")],
    ["x", "y"],
    [
      assign("x", int(17)),
      assign("y", int(5)),
      receive(receivers, variable("f"), [:positional(variable("x")), :positional(variable("y"))]),
      give([variable("x"), variable("y")]),
    ],
  )

  Machine.new(program)
}

fn received(receivers: List<Receiver>) -> List<Value> {
  var machine = receiving(receivers)
  machine.run("main", [:function("divide")])
}

test "results are picked by position or by name, and the others are dropped" {
  expect received([result_at(0, "x"), result_at(1, "y")]) == ints([3, 2])
  expect received([result_named("remainder", "x"), result_named("quotient", "y")]) == ints([2, 3])
  expect received([result_at(1, "x"), result_named("remainder", "y")]) == ints([2, 2])
  expect received([result_named("remainder", "x")]) == ints([2, 5])
  expect received([]) == ints([17, 5])
}

test "a call in an expression has its first result" {
  expect value_of(
    call(function("divide"), [:positional(int(17)), :positional(int(5))]),
    divisions(),
  ) == :int(3)
}

test "a default stands in only for a result that isn't there" {
  expect received([result_at(2, "x", Value.int(0)), result_at(1, "y", Value.int(0))])
    == ints([0, 2])
  expect received([result_named("sign", "x", Value.nil)]) == [:nil, :int(5)]
}

test "a missing result is named" {
  expect received([result_at(2, "x")]) fails Fault {
    problem: :missing_result("divide", :at(2)),
    ..,
  }

  expect received([result_named("sign", "x")]) fails Fault(fault)
    and "{fault}" == "in main: can't call divide: it has no result named 'sign'"
}

test "two results can't go to one variable" {
  expect received([result_at(0, "x"), result_at(1, "x")]) fails BuildError {
    flaw: :repeated_name("x"),
    ..,
  }
}

test "each target's results are fitted by its own plan" {
  var machine = receiving([result_named("quotient", "x"), result_named("remainder", "y")])
  for _ in 0..2 {
    for name in ["divide", "backward"] {
      expect machine.run("main", [:function(name)]) == ints([3, 2])
    }
  }

  expect machine.plan_count() == 2
}

test "a call returns by the plan that it began with, though its site has since used another" {
  var program = divisions()
  program.define(
    "relay",
    [:required("a"), :required("b")],
    ["remainder", "quotient"],
    [
      assign("f", function("relay")),
      when(equal(variable("b"), int(5)), [assign("f", function("divide"))]),
      receive([result_named("quotient", "q"), result_named("remainder", "r")], variable("f"), [
        :positional(variable("a")),
        :positional(int(5)),
      ]),
      give([variable("r"), variable("q")]),
    ],
  )

  var machine = Machine.new(program)
  expect machine.run("relay", ints([17, 0])) == ints([2, 3])
}
