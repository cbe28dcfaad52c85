import namedcalls {
  BuildError, Expression, Fault, Machine, Options, Program, Value, call, equal, field, function,
  give, has_field, int, item, list, literal, receive, record, result_at, size, variable,
}
import random
import ./helpers { ints, machine_with_main, noted, numbers, text_of }
import ./recorder { Recorder }

fn sample() -> Value { :record([("a", :int(1)), ("b", :list(ints([2])))]) }

test "a record is printed with its names in order" {
  expect sample().text() == "\{a: 1, b: [2]}"
  expect numbers([]).text() == "\{}"
}

test "a record can be a constant, a default, or a host function's argument and result" {
  var program = Program.new()
  program.declare_host("echo", [:optional("x", sample())], ["x"])
  var machine = machine_with_main(program, [
    receive([result_at(0, "x"), result_at(1, "y", numbers([("c", 3)]))], function("echo")),
    give([
      list([
        variable("x"),
        variable("y"),
        call(function("echo"), [:named("x", literal(numbers([])))]),
      ]),
    ]),
  ])

  expect machine.run_with("main", [], [], (_, values) => copy values)
    == [:list([sample(), numbers([("c", 3)]), numbers([])])]
}

test "a record isn't a list, and can be compared with anything but a record" {
  expect text_of(equal(literal(numbers([])), list([]))) == "false"
  expect text_of(equal(literal(sample()), literal(sample())))
    == "in main: two records can't be compared"
  expect text_of(item(literal(sample()), int(0))) == "in main: expected list, but found record"
}

test "a record that has a name twice is refused, wherever it comes from" {
  twice = Value.list([numbers([("b", 0), ("a", 1), ("a", 2)])])
  expect text_of(literal(twice)) == "in main: 'a' is declared twice"

  var program = Program.new()
  program.declare_host("echo", [:optional("x", :nil)], ["x"])
  var machine = Machine.new(program)
  for _ in 0..2 {
    expect machine.run("echo", [twice]) fails Fault(fault)
      and fault.text() == "'a' is declared twice"
    expect machine.run_with("echo", [], [], (_, _) => [twice]) fails Fault(fault)
      and fault.text() == "in echo: 'a' is declared twice"
  }

  program.define("f", [:optional("x", twice)], [], [])
  expect Machine.new(program) fails BuildError(error)
    and error.text() == "in f: 'a' is declared twice"
}

// Why the value is refused as a constant, a parameter's default, a receiver's default, a run's
// argument by position and by name, and a host function's result. It's "" where it isn't.
fn refusals(value: Value) -> List<Text> {
  var program = Program.new()
  program.declare_host("get", [:optional("x", :nil)], ["x"])
  var with_constant = copy program, with_default = copy program, with_receiver = copy program
  with_constant.define("main", [], ["x"], [give([literal(value)])])
  with_default.define("main", [:optional("x", value)], [], [])
  with_receiver.define("main", [], [], [receive([result_at(0, "x", value)], function("get"))])

  var machine = Machine.new(program)
  [
    build_error(with_constant),
    build_error(with_default),
    build_error(with_receiver),
    fault_of(edit machine, [value], [], :nil),
    fault_of(edit machine, [], [("x", value)], :nil),
    fault_of(edit machine, [], [], value),
  ]
}

fn build_error(program: Program) -> Text {
  _ = Machine.new(program) catch error { return error.text() }
  ""
}

fn fault_of(
  edit machine: Machine,
  positional: [Value],
  named: [(Str, Value)],
  answer: Value,
) -> Text {
  _ = machine.run_with("get", positional, named, (_, _) => [answer]) catch fault {
    return fault.text()
  }

  ""
}

// What `refusals` gives for a value with that flaw.
fn everywhere(reason: Str) -> List<Text> {
  List.filled(3, "in main: {reason}") + ["{reason}", "{reason}", "in get: {reason}"]
}

test "a name that a record has twice is reported before any flaw in its fields" {
  first = each(Value.function("nope"), numbers([("b", 1), ("b", 2)]))
  expect refusals(:record([("a", first), ("a", :int(1))])) == everywhere("'a' is declared twice")
}

test "a flaw that's written before a record with a repeated name is reported first" {
  expect refusals(:list([:function("nope"), numbers([("a", 1), ("a", 2)])]))
    == everywhere("there's no function named 'nope'")
}

// It often has several flaws, since there are only a few names, and no function has any of them.
fn draw_value(edit rng: random.Rng, depth: Int) -> Value {
  match rng.below(if depth > 0 { 8 } else { 3 }) {
    0 => :function("f{rng.below(3)}")
    1 | 2 => :nil
    3 | 4 => :list(List.filled_by(rng.below(4), _ => draw_value(edit rng, depth - 1)))
    else => :record(
      List.filled_by(rng.below(4), _ => ("n{rng.below(4)}", draw_value(edit rng, depth - 1)))
    )
  }
}

// An expression that makes the value a part at a time.
fn spelled_out(value: Value) -> Expression {
  match value {
    :list(items) => list(items.map(each => spelled_out(each)))
    :record(fields) => record(fields.map(each => (each.0, spelled_out(each.1))))
    else => literal(value)
  }
}

test "a value is refused for the same flaw as a script that makes it, wherever it comes from" (
  seed: u64,
) {
  var rng = random.new(seed), program = Program.new()
  value = draw_value(edit rng, 3)
  program.define("main", [], ["x"], [give([spelled_out(value)])])
  expect refusals(value)
    == if build_error(program).strip_prefix("in main: ") is some(reason) {
      everywhere(reason)
    } else {
      List<Text>.filled(6, "")
    }
}

test "a record is a level of nesting, even if it's empty" {
  nested = Value.record([("a", :list([numbers([])]))])
  var program = Program.new()
  program.define("main", [], ["x"], [give([literal(nested)])])

  var machine = Machine.new(program, Options { max_nesting: 3 })
  expect machine.run("main") == [nested]
  machine = Machine.new(program, Options { max_nesting: 2 })
  expect machine.run("main") fails Fault(fault)
    and fault.text() == "in main: lists are nested deeper than max_nesting, which is 2"
}

test "a record has fields and a size" {
  r = each(
    record([("a", literal(:nil)), ("b", list([int(2)]))]),
    literal(:record([("a", :nil), ("b", :list(ints([2])))])),
  )

  expect text_of(r) == "\{a: nil, b: [2]}"
  expect text_of(list([field(r, "b"), has_field(r, "a"), has_field(r, "c"), size(r)]))
    == "[[2], true, false, 2]"
  expect text_of(field(r, "c")) == "in main: the record has no field 'c'"
}

test "only a record has fields" {
  expect text_of(field(list([int(1)]), "a")) == "in main: expected record, but found list"
  expect text_of(has_field(int(1), "a")) == "in main: expected record, but found int"
  expect text_of(size(record([]))) == "0"
}

test "a record can't be written with a name twice" {
  expect text_of(record([("a", int(1)), ("a", int(2))])) == "in main: 'a' is declared twice"
  expect text_of(record([("a", variable("unknown")), ("a", int(2))]))
    == "in main: 'a' is declared twice"
}

test "a record's fields are evaluated once each, in written order" {
  var program = Program.new(), host = Recorder([("note", 1)])
  program.declare_host("note", [:required("value")], ["value"])
  fields = [3, 1, 2].map(n => ("n{n}", noted(int(n))))
  var machine = machine_with_main(program, [give([record(fields)])])
  expect host.run(edit machine, "main") == [numbers([("n3", 3), ("n1", 1), ("n2", 2)])]
  expect host.seen() == ints([3, 1, 2])
}
