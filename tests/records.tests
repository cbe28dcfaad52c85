import namedcalls {
  BuildError, Expression, Fault, Machine, Options, Program, Value, call, equal, function, give, int,
  item, list, literal, receive, result_at, variable,
}
import ./helpers { ints, machine_with_main, numbers, value_of }

// What main gives, or why it fails.
fn outcome(expression: Expression) -> Text {
  value_of(expression).text() catch error {
    match error {
      Fault(fault) => fault.text()
      BuildError(flaw) => flaw.text()
    }
  }
}

fn sample() -> Value { :record([("a", :int(1)), ("b", :list(ints([2])))]) }

test "a record is printed with its names in order" {
  expect sample().text() == "\{a: 1, b: [2]}"
  expect numbers([]).text() == "\{}"
}

test "a record can be a constant, a default, or a host function's argument and result" {
  var program = Program.new()
  program.declare_host("echo", [:optional("x", sample())], ["x"])
  var machine = machine_with_main(program, [
    receive([result_at(0, "x"), result_at(1, "y", numbers([("c", 3)]))], function("echo")),
    give([
      list([
        variable("x"),
        variable("y"),
        call(function("echo"), [:named("x", literal(numbers([])))]),
      ]),
    ]),
  ])

  expect machine.run_with("main", [], [], (_, values) => copy values)
    == [:list([sample(), numbers([("c", 3)]), numbers([])])]
}

test "a record isn't a list, and can be compared with anything but a record" {
  expect outcome(equal(literal(numbers([])), list([]))) == "false"
  expect outcome(equal(literal(sample()), literal(sample())))
    == "in main: two records can't be compared"
  expect outcome(item(literal(sample()), int(0))) == "in main: expected list, but found record"
}

test "a record that has a name twice is refused, wherever it comes from" {
  twice = Value.list([numbers([("b", 0), ("a", 1), ("a", 2)])])
  expect outcome(literal(twice)) == "in main: 'a' is declared twice"

  var program = Program.new()
  program.declare_host("echo", [:optional("x", :nil)], ["x"])
  var machine = Machine.new(program)
  for _ in 0..2 {
    expect machine.run("echo", [twice]) fails Fault(fault)
      and fault.text() == "'a' is declared twice"
    expect machine.run_with("echo", [], [], (_, _) => [twice]) fails Fault(fault)
      and fault.text() == "in echo: 'a' is declared twice"
  }

  program.define("f", [:optional("x", twice)], [], [])
  expect Machine.new(program) fails BuildError(error)
    and error.text() == "in f: 'a' is declared twice"
}

test "a record is a level of nesting, even if it's empty" {
  nested = Value.record([("a", :list([numbers([])]))])
  var program = Program.new()
  program.define("main", [], ["x"], [give([literal(nested)])])

  var machine = Machine.new(program, Options { max_nesting: 3 })
  expect machine.run("main") == [nested]
  machine = Machine.new(program, Options { max_nesting: 2 })
  expect machine.run("main") fails Fault(fault)
    and fault.text() == "in main: lists are nested deeper than max_nesting, which is 2"
}
