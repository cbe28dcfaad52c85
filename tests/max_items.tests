// Tries the limit on how many list items are copied to the host at once.
import namedcalls {
  Argument, Expression, Fault, Machine, Options, Parameter, Program, Statement, Value, assign, call,
  function, give, int, list, literal, receive, record, size, variable,
}
import sim
import ./helpers {
  given, ints, many_of_the_rest, named, rest_parameters, spreading_into, with_nil_defaults,
}
import ./model { item_count }
import ./recorder { Recorder }

fn refusal(function_name: Str, max_items: Size) -> Text {
  "in {function_name}: lists hold more items than max_items, which is {max_items}"
}

// Starts with x = 0, does x = [x, x] that many times, and then the last statement.
fn doubling(times: Size, take last: Statement) -> List<Statement> {
  var body: List<Statement> = [assign("x", int(0))]
  body.grow_by(times, assign("x", list([variable("x"), variable("x")])))
  body + [last]
}

// main() gives x, and measure() gives its size.
fn doubler(times: Size, options: Options) -> Machine {
  var program = Program.new()
  program.define("main", [], ["x"], doubling(times, give([variable("x")])))
  program.define("measure", [], ["size"], doubling(times, give([size(variable("x"))])))
  Machine.new(program, options)
}

test "a list that appears twice counts twice toward max_items" {
  var machine = doubler(3, Options { max_items: 14 })
  expect "{machine.run("main")[0]}" == "[[[0, 0], [0, 0]], [[0, 0], [0, 0]]]"

  machine = doubler(3, Options { max_items: 13 })
  expect machine.run("main") fails Fault(fault) and fault.text() == refusal("main", 13)
  expect machine.run("measure") == ints([2])
}

test "a list of 2^61 items is refused by default, and the machine can be used again" {
  set_time_limit(120s)
  var machine = doubler(60, Options {})
  expect machine.run("main") fails Fault(fault) and fault.text() == refusal("main", 10_000_000)
  expect machine.run("measure") == ints([2])
}

fn three_values() -> List<Expression> { [list([int(1), int(2)]), int(3), list([int(4)])] }

test "a host function's parameters count together toward max_items, with a rest parameter's items" {
  var program = Program.new()
  program.declare_host("log", [:required("first"), :rest("more")], [])
  logging = receive([], function("log"), three_values().map(value => Argument.positional(value)))
  program.define("main", [], [], List.filled(20, logging))

  var machine = Machine.new(program, Options { max_items: 5 }), host = Recorder()
  _ = host.run(edit machine, "main")
  expect host.transcript() == List.filled(20, "log [[1, 2], [3, [4]]]")

  machine = Machine.new(program, Options { max_items: 4 })
  expect machine.run_with("main", [], [], (_, _) => panic("the host was called")) fails Fault(fault)
    and fault.text() == refusal("log", 4)
}

test "a run's results count together toward max_items" {
  var program = Program.new()
  program.define("main", [], ["a", "b", "c"], [give(three_values())])

  var machine = Machine.new(program, Options { max_items: 3 })
  expect machine.run("main") == [:list(ints([1, 2])), :int(3), :list(ints([4]))]

  machine = Machine.new(program, Options { max_items: 2 })
  expect machine.run("main") fails Fault(fault) and fault.text() == refusal("main", 2)
}

// Each number picks one of the values that were made before, so that lists are shared.
type Picks = List<u8> where it.size <= 4
type Lists = List<Picks> where it.size <= 6

// Every way for values to reach the host.
type Route = results | parameters | rest | host_as_main

// Returns statements that set v0, v1 and so on, and the values that those get. Some of the
// lists are made as records.
fn made_from(
  lists: Lists,
  are_records: [Bool; 6],
  host: Str,
  prefix: Str,
) -> (List<Statement>, List<Value>) {
  var values: List<Value> = [:list([]), :int(1), :int(Int.max_value()), :nil, :function(host)]
  var body = List.filled_by(values.size, at => assign("v{at}", literal(values[at])))
  for picks in lists {
    places = places_of(picks, values.size)
    (parts, held) = (places.map(at => variable("v{at}")), places.map(at => values[at]))
    if are_records[values.size % are_records.size] {
      body.push(assign("v{values.size}", record(labeled(parts, prefix))))
      values.push(:record(labeled(held, prefix)))
    } else {
      body.push(assign("v{values.size}", list(parts)))
      values.push(:list(held))
    }
  }

  (body, values)
}

fn labeled<T: Copy + Owned>(parts: [T], prefix: Str) -> List<(Text, T)> {
  List.filled_by(parts.size, at => (prefix + "n".repeat(at), parts[at]))
}

// Small numbers pick the latest values.
fn places_of(picks: Picks, count: Size) -> List<Int> {
  picks.map(pick => count - 1 - Int(pick) % count)
}

test "the host gets whole values if they're within max_items, and otherwise nothing" (
  lists: Lists,
  are_records: [Bool; 6],
  picks: Picks,
  route: Route,
  name_sizes: (u8, u8),
) {
  host = "h".repeat(name_sizes.0)
  (making, values) = made_from(lists, are_records, host, "n".repeat(name_sizes.1))
  places = places_of(picks, values.size)
  (chosen, names) = (places.map(at => values[at]), List.filled_by(places.size, at => "n{at}"))
  expressions = places.map(at => variable("v{at}"))

  var program = Program.new()
  program.define("giving", [], names, making + [give(expressions)])
  program.define(
    "asking",
    [],
    [],
    making + [receive([], function(host), expressions.map(each => Argument.positional(each)))],
  )
  program.declare_host(
    host,
    if route == :rest { [:rest("all")] } else { names.map(name => :required(name)) },
    [],
  )

  (start, given, at_fault) = match route {
    :results => ("giving", List<Value>(), "giving")
    :parameters | :rest => ("asking", List<Value>(), host[..])
    :host_as_main => (host[..], chosen, host[..])
  }

  expected: List<Value> = if route == :rest { [:list(chosen)] } else { chosen }
  count = item_count(expected)
  for max_items in [0, count / 2, max(count - 1, 0), count, count + 1] {
    var machine = Machine.new(program, Options { max_items })
    for _ in 0..2 {
      var recorder = Recorder()
      results = recorder.run(edit machine, start, given) catch fault {
        expect count > max_items and recorder.calls.is_empty()
        expect fault.text() == refusal(at_fault, max_items)
        continue
      }

      seen = recorder.calls.map(call => call.values)
      expect count <= max_items
      expect if route == :results { results == expected } else { seen == [expected] }
    }
  }
}

test "a refusal's memory depends on max_items, and not on how deep or wide the copy would be" {
  (width, times) = (each(1, 20_000), each(10, 16))
  var program = Program.new()
  wide = list([literal(:list(List.filled(width, Value.nil))), variable("x")])
  program.define("main", [], ["x"], doubling(times, give([wide])))
  var machine = Machine.new(program, Options { max_items: 100 })

  // The first run makes room in the machine.
  for run in 0..2 {
    used = sim.bytes_allocated(() => {
      expect machine.run("main") fails Fault(fault) and fault.text() == refusal("main", 100)
    })

    if run > 0 { expect used < 100 * 200 }
  }
}

type Doublings = u8 where it <= 10

// A place for a name in a value.
type Naming = field | listed_function | field_with_function

test "the memory of a copy or a refusal depends on max_items, however long the names are" (
  naming: Naming,
  name_size: u16,
  times: Doublings,
) {
  name = "n".repeat(name_size)
  named: Value = match naming {
    :field => :record([(name, :nil)])
    :listed_function => :list([:function(name)])
    :field_with_function => :record([(name, :function(name))])
  }

  var program = Program.new(), body = doubling(times, give([variable("x")]))
  body[0] = assign("x", literal(named))
  program.define(name, [], [], [])
  program.define("main", [], ["x"], body)

  // The first run makes room in the machine.
  var machine = Machine.new(program, Options { max_items: 300 })
  for run in 0..2 {
    used = sim.bytes_allocated(() => {
      _ = machine.run("main") catch fault { expect fault.text() == refusal("main", 300) }
    })

    if run > 0 { expect used < 300 * 220 }
  }
}

test "the costliest copy, where every name is just too short to count, takes under 220 bytes an item" {
  name = "f".repeat(63)
  wide = Value.record(List.filled_by(1000, at => (at.zero_pad(63), Value.function(name))))
  var program = Program.new()
  program.define(name, [], [], [])
  program.define("main", [], ["x"], [give([literal(wide)])])

  var machine = Machine.new(program, Options { max_items: 1000 })
  expect machine.run("main") == [wide]
  expect sim.bytes_allocated(() => _ = machine.run("main")) < 1000 * 220
}

// What main(x) gives, which is x, in a program that has a function named `name`.
fn echoed(value: Value, max_items: Size, name: Str = "f") -> Value {
  var program = Program.new()
  program.define(name, [], [], [])
  program.define("main", [:required("x")], ["x"], [give([variable("x")])])
  var machine = Machine.new(program, Options { max_items })
  machine.run("main", [value])[0]
}

test "each whole 64 bytes of a field's name counts as one more item" {
  (name, count) = each(
    ("n".repeat(63), 1),
    ("n".repeat(64), 2),
    ("n".repeat(127), 2),
    ("n".repeat(128), 3),
    ("é".repeat(32), 2),
  )

  value = Value.record([(name, :int(1))])
  expect echoed(value, count) == value
  expect echoed(value, count - 1) fails Fault(fault) and fault.text() == refusal("main", count - 1)
}

test "a function's long name counts toward max_items only in a list or a record" {
  name = "f".repeat(64)
  f = Value.function(name)
  expect echoed(:list([f, f]), 4, name) == :list([f, f])
  expect echoed(:list([f, f]), 3, name) fails Fault(fault) and fault.text() == refusal("main", 3)
  expect echoed(f, 0, name) == f
}

// The host has an h with this parameter, and main calls it. The program also has a `name`.
fn calling_host(
  name: Str,
  parameter: Parameter,
  arguments: List<Argument>,
  max_items: Size,
) -> Machine {
  var program = Program.new()
  program.define(name, [], [], [])
  program.declare_host("h", [parameter], [])
  program.define("main", [], [], [receive([], function("h"), arguments)])
  Machine.new(program, Options { max_items })
}

test "a function that's a host function's default doesn't count toward max_items" {
  f = "f".repeat(64)
  var machine = calling_host(f, :optional("g", :function(f)), [], 0), host = Recorder()
  _ = host.run(edit machine, "main")
  expect host.seen() == [:function(f)]
}

test "a function's long name counts toward max_items in a host function's rest parameter" {
  f = "f".repeat(64)
  var machine = calling_host(f, :rest("items"), [:positional(function(f))], 2), host = Recorder()
  _ = host.run(edit machine, "main")
  expect host.seen() == [:list([:function(f)])]

  machine = calling_host(f, :rest("items"), [:positional(function(f))], 1)
  expect host.run(edit machine, "main") fails Fault(fault) and fault.text() == refusal("h", 1)
  expect host.calls.size == 1
}

test "the long names that a host function collects count toward max_items" {
  (name, label) = ("f".repeat(64), "n".repeat(64))
  var program = Program.new()
  program.define(name, [], [], [])
  program.declare_host("log", [:named_rest("names")], [])
  program.define("main", [], [], [receive([], function("log"), [:named(label, function(name))])])

  var machine = Machine.new(program, Options { max_items: 3 }), host = Recorder()
  _ = host.run(edit machine, "main")
  expect host.seen() == [:record([(label, :function(name))])]

  machine = Machine.new(program, Options { max_items: 2 })
  expect machine.run_with("main", [], [], (_, _) => panic("the host was called")) fails Fault(fault)
    and fault.text() == refusal("log", 2)
}

test "a host function's named rest counts toward max_items" {
  var program = Program.new()
  program.declare_host("log", [:required("first"), :named_rest("names")], [])
  program.define(
    "main",
    [],
    [],
    [
      receive([], function("log"), [
        :positional(list([int(1), int(2)])),
        :named("tag", list([int(3)])),
        named("n", 4),
      ]),
    ],
  )

  var machine = Machine.new(program, Options { max_items: 5 }), host = Recorder()
  _ = host.run(edit machine, "main")
  expect host.transcript() == ["log [[1, 2], \{tag: [3], n: 4}]"]

  machine = Machine.new(program, Options { max_items: 4 })
  expect machine.run_with("main", [], [], (_, _) => panic("the host was called")) fails Fault(fault)
    and fault.text() == refusal("log", 4)
}

test "each default that's the rest parameter counts toward max_items in the host's own call" {
  var program = Program.new()
  program.declare_host("f", rest_parameters(), ["all"])
  var machine = Machine.new(program, Options { max_items: 12 })
  echo = machine.run_with("f", ints([1, 2]), [], (_, values) => [Value.list(copy values)])
  expect echo[0].text() == "[1, [2], [2], [2], 1]"
  expect machine.run("f", ints([1, 2, 3, 4, 5])) fails Fault { problem: :no_host, .. }
  expect machine.run("f", ints([1, 2, 3, 4, 5, 6])) fails Fault { problem: :too_many_items(12), .. }
}

test "a host function gets the rest parameter's list once for each default, or isn't called" {
  var program = Program.new(), host = Recorder([("h", 1)])
  program.declare_host(
    "h",
    [:rest("items"), :optional_from("p", "items"), :optional_from("q", "p")],
    ["done"],
  )
  program.define("main", [], ["done"], [give([call(function("h"), [given(1), given(2)])])])

  var machine = Machine.new(program, Options { max_items: 6 })
  _ = host.run(edit machine, "main")
  expect host.seen() == List.filled(3, Value.list(ints([1, 2])))

  machine = Machine.new(program, Options { max_items: 5 })
  expect machine.run_with("main", [], [], (_, _) => panic("the host was called")) fails Fault {
    problem: :too_many_items(5),
    ..,
  }
}

test "a refusal costs about the same whether the defaults are the rest parameter or nil" {
  (memory, outcome) = spreading_into(many_of_the_rest(), none)
  expect outcome == refusal("f", 1000)
  expect memory < 2 * spreading_into(with_nil_defaults(many_of_the_rest()), none).0
}
