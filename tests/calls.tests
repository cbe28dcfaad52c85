import namedcalls {
  Argument, BuildError, Expression, Fault, Machine, Problem, Program, call, function, give, int,
  less, literal, receive, result_at, variable, when,
}
import ./helpers { abc, digit_functions, ints, machine_with_main, value_of }

test "arguments reach their parameters in any order" {
  (a, b, c) =
    (Argument.named("a", int(1)), Argument.named("b", int(2)), Argument.named("c", int(3)))
  expect abc([:positional(int(1)), :positional(int(2)), :positional(int(3))]) == :int(123)
  expect abc([b, c, a]) == :int(123)
  expect abc([c, b, a]) == :int(123)
  expect abc([c, :positional(int(1)), b]) == :int(123)
  expect abc([b, a]) == :int(129)
}

test "a call inside an argument leaves the earlier arguments alone" {
  inner = call(function("cba"), [:named("a", int(0)), :named("b", int(0)), :named("c", int(2))])
  expect abc([:named("c", int(3)), :named("b", inner), :positional(int(1))]) == :int(123)
}

test "a bad argument is named, along with the caller and the callee" {
  one = Argument.positional(int(1))
  expect abc([one]) fails Fault(fault)
    and "{fault}" == "in main: can't call abc: argument 'b' is missing"
  expect abc([one, one, :named("a", int(1))]) fails Fault {
    problem: :mismatch("abc", :repeated("a")),
    ..,
  }

  expect abc([one, one, :named("d", int(1))]) fails Fault {
    problem: :mismatch("abc", :unknown("d")),
    ..,
  }

  expect abc([one, one, one, one]) fails Fault { problem: :mismatch("abc", :too_many(4, 3)), .. }
}

// The call also asks for two results that abc doesn't have.
fn refusal(callee: Expression, arguments: List<Argument>) -> Problem? {
  var machine = machine_with_main(digit_functions(), [
    receive([result_at(2, "x"), result_at(1, "y")], callee, arguments),
    give([int(0)]),
  ])

  _ = machine.run("main") catch fault {
    expect machine.plan_count() == 0
    return fault.problem
  }

  none
}

test "a call with several problems reports the first" {
  one = int(1)
  (by_position, not_a_list) = (Argument.positional(one), Argument.spread(one))
  (a, d) = (Argument.named("a", one), Argument.named("d", one))
  too_many = [d, a].list() + List.filled(4, by_position)
  f = function("abc")

  expect refusal(literal(:nil), too_many + [not_a_list]) == :wrong_kind(:function, :nil)
  expect refusal(f, too_many + [not_a_list]) == :wrong_kind(:list, :int)
  expect refusal(f, too_many) == :mismatch("abc", :too_many(4, 3))
  expect refusal(f, [d, a, by_position]) == :mismatch("abc", :unknown("d"))
  expect refusal(f, [a, d, by_position]) == :mismatch("abc", :repeated("a"))
  expect refusal(f, [a, d, a]) == :mismatch("abc", :unknown("d"))
  expect refusal(f, []) == :mismatch("abc", :missing("a"))
  expect refusal(f, [a]) == :mismatch("abc", :missing("b"))
  expect refusal(f, [by_position, by_position]) == :missing_result("abc", :at(2))
}

test "a bad call is only a fault once it's reached, and saves no plan" {
  var program = Program.new()
  n = variable("n")
  program.define("id", [:required("a")], ["a"], [give([variable("a")])])
  program.define(
    "main",
    [:required("n")],
    ["result"],
    [when(less(n, int(0)), [give([call(function("id"))])], [give([n])])],
  )

  var machine = Machine.new(program)
  expect machine.run("main", ints([1])) == ints([1])
  expect machine.run("main", ints([-1])) fails Fault(fault)
    and fault.text() == "in main: can't call id: argument 'a' is missing"
  expect machine.plan_count() == 0
}

test "only a function can be called" {
  expect value_of(call(int(1))) fails Fault { problem: :wrong_kind(:function, :int), .. }
  expect value_of(call(function("f"))) fails BuildError { flaw: :unknown_function("f"), .. }
}

test "a site keeps one plan for each target" {
  var program = digit_functions()
  program.define(
    "apply",
    [:required("f")],
    ["result"],
    [give([call(variable("f"), [:named("b", int(2)), :positional(int(1))])])],
  )
  var machine = Machine.new(program)
  for _ in 0..3 {
    expect machine.run("apply", [:function("abc")]) == ints([129])
    expect machine.run("apply", [:function("cba")]) == ints([721])
  }

  expect machine.plan_count() == 2
  expect machine.run("apply", [:function("apply")]) fails Fault {
    problem: :mismatch("apply", :unknown("b")),
    ..,
  }

  expect machine.run("apply", [:function("g")]) fails Fault {
    function: none,
    problem: :unknown_function("g"),
  }

  expect machine.plan_count() == 2
}
