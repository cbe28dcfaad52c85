import namedcalls {
  Argument, Machine, Parameter, Value, call, function, give, int, list, literal, record, variable,
}
import ./helpers { calling, given, ints, machine_with_main, named, noted, numbers }
import ./programs { wrappers }
import ./recorder { Recorder }

fn spread(fields: [(Str, Int)]) -> Argument { :spread_record(literal(numbers(fields))) }

fn outcome(edit machine: Machine, name: Str, positional: [Value] = []) -> Text {
  machine.run(name, positional)[0].text() catch fault { fault.text() }
}

test "a wrapper passes on named arguments" {
  (minus, nine) = (Argument.positional(function("minus")), given(9))
  expect calling(wrappers(), "traced", [minus, nine, named("b", 2)]) == "7"
  expect calling(wrappers(), "traced", [
    :positional(function("traced")),
    minus,
    nine,
    named("b", 2),
  ]) == "7"
  expect calling(wrappers(), "traced", [minus, named("b", 2), named("a", 5)]) == "3"
  expect calling(wrappers(), "traced", [minus, given(5)]) == "4"
  expect calling(wrappers(), "traced", [minus, nine, named("c", 2)])
    == "in traced: can't call minus: argument 'c' is unknown"
  expect calling(wrappers(), "traced", [minus, nine, named("a", 2)])
    == "in traced: can't call minus: argument 'a' is given more than once"
}

test "a record's fields take its place among the named arguments" {
  showing = call(function("show"), [
    :named("y", noted(int(1))),
    :spread_record(noted(record([("x", int(2)), ("a", int(3))]))),
    :spread_record(record([])),
    :named("w", noted(int(4))),
  ])

  var machine = machine_with_main(wrappers(), [give([showing])])
  for _ in 0..2 {
    var host = Recorder([("note", 1)])
    expect host.run(edit machine, "main")[0].text() == "[3, [], 0, \{y: 1, x: 2, w: 4}]"
    expect host.seen() == [:int(1), numbers([("x", 2), ("a", 3)]), :int(4)]
  }
}

test "a spread record overrides no other argument, and the first bad name is reported" {
  expect calling(wrappers(), "minus", [spread([("a", 2)]), spread([("a", 3)])])
    == "in main: can't call minus: argument 'a' is given more than once"
  expect calling(wrappers(), "minus", [spread([("c", 2)]), named("a", 1), named("a", 2)])
    == "in main: can't call minus: argument 'c' is unknown"
  expect calling(wrappers(), "show", [named("z", 1), spread([("a", 2), ("z", 3)])])
    == "in main: can't call show: argument 'z' is given more than once"
}

test "the first spread of the wrong kind is reported" {
  expect calling(wrappers(), "minus", [:spread_record(list([int(1)])), :spread(int(5))])
    == "in main: expected record, but found list"
  expect calling(wrappers(), "minus", [:spread(record([("a", int(2))])), :spread_record(int(5))])
    == "in main: expected list, but found record"
  expect calling(wrappers(), "minus", [
    named("c", 1),
    spread([]),
    :spread(list([])),
    :spread_record(int(5)),
  ]) == "in main: expected record, but found int"
}

test "a record's names and their order pick its plan, and not its values or where it came from" {
  var machine = machine_with_main(wrappers(), [
    give([call(function("apply"), [:positional(record([("a", int(8)), ("b", int(3))]))])]),
  ])

  runs: List<(Value, Text, Int)> = [
    (numbers([("a", 9), ("b", 2)]), "7", 1),
    (numbers([("a", 5), ("b", 7)]), "-2", 1),
    (numbers([("b", 9), ("a", 2)]), "-7", 2),
    (numbers([("a", 4)]), "3", 3),
    (numbers([("b", 4)]), "in apply: can't call minus: argument 'a' is missing", 3),
  ]
  for (r, expected, plan_count) in runs {
    expect (outcome(edit machine, "apply", [r]), machine.plan_count()) == (expected, plan_count)
  }

  expect machine.run("main") == ints([5]) and machine.plan_count() == 4
}

test "a named rest shares its plan with any other record that has its names" {
  var program = wrappers()
  program.define(
    "kept",
    [:named_rest("names")],
    ["result"],
    [give([call(function("apply"), [:positional(variable("names"))])])],
  )

  var machine = Machine.new(program)
  expect machine.run("apply", [numbers([("b", 1), ("a", 3)])]) == ints([2])
  expect machine.run("kept", named: [("b", :int(2)), ("a", :int(7))]) == ints([5])
  expect machine.plan_count() == 2
}

test "each of several records has its own part in the layout" {
  var program = wrappers()
  both = [Argument.spread_record(variable("r")), named("m", 0), :spread_record(variable("s"))]
  program.define(
    "both",
    [:required("r"), :required("s")],
    ["all"],
    [give([call(function("show"), both)])],
  )

  var machine = Machine.new(program)
  (a, z, empty) = (numbers([("a", 1)]), numbers([("z", 2)]), numbers([]))
  for _ in 0..2 {
    expect outcome(edit machine, "both", [a, z]) == "[1, [], 0, \{m: 0, z: 2}]"
    expect outcome(edit machine, "both", [z, a]) == "[1, [], 0, \{z: 2, m: 0}]"
    expect outcome(edit machine, "both", [a, empty]) == "[1, [], 0, \{m: 0}]"
    expect outcome(edit machine, "both", [empty, a]) == "[1, [], 0, \{m: 0}]"
    expect machine.plan_count() == 4
  }
}

type Name = a | b | c | args | names
type Few = Int where 0 <= it <= 10
type Names = List<Name> where it.size <= 4

fn distinct(names: Names) -> List<Text> { Set.of(names.map(name => copy name.name)).keys() }

test "a wrapper's target gets what it would from a direct call, or neither call fits" (
  slots: Names,
  required_count: Few,
  rest_at: Few?,
  collects: Bool,
  positional_count: Few,
  written: Names,
) {
  var parameters = List<Parameter>()
  for at, name in distinct(slots) {
    parameters.push(if at < required_count { :required(name) } else { :optional(name, :nil) })
  }

  if rest_at is some(at) { parameters.insert(min(at, parameters.size), :rest("more")) }
  if collects { parameters.push(:named_rest("others")) }

  var arguments = List.filled_by(positional_count, at => given(at))
  for at, name in written { arguments.push(named(name.name, 100 + at)) }

  var program = wrappers()
  program.declare_host("target", parameters, ["all"])
  program.define(
    "wrapper",
    [:rest("args"), :named_rest("names")],
    ["all"],
    [
      give([
        call(function("target"), [:spread(variable("args")), :spread_record(variable("names"))]),
      ]),
    ],
  )
  program.define("direct", [], ["all"], [give([call(function("target"), arguments)])])
  program.define("wrapped", [], ["all"], [give([call(function("wrapper"), arguments)])])

  var machine = Machine.new(program)
  outcomes = ["direct", "wrapped", "wrapped"].map(
    name => machine.run_with(name, [], [], (_, values) => [Value.list(copy values)]) catch _ { [] }
  )
  expect outcomes[1] == outcomes[0] and outcomes[2] == outcomes[0]
}

test "there's one plan for each layout that fits" (calls: List<(Bool, Names, Names)>) {
  var program = wrappers()
  program.declare_host("any", [:rest("args"), :named_rest("names")], ["names"])
  spreads = [
    Argument.spread_record(variable("r")),
    :spread(variable("items")),
    :spread_record(variable("s")),
  ]
  program.define(
    "main",
    [:required("items"), :required("r"), :required("s")],
    ["names"],
    [give([call(function("any"), spreads)])],
  )

  var machine = Machine.new(program), layouts = Set<Text>()
  for at, (has_item, left, right) in calls + calls {
    first = distinct(left).map(name => (name, Value.int(at)))
    second = distinct(right).map(name => (name, Value.int(-at)))
    values = [Value.list(List.filled(Int(has_item), Value.nil)), :record(first), :record(second)]
    results = machine.run_with("main", values, [], (_, parameters) => [parameters[1]]) catch _ {
      []
    }

    fits = not left.any(name => right.has(name))
    if fits { layouts.add("{has_item} {distinct(left)} {distinct(right)}") }
    expect if fits { results == [:record(first + second)] } else { results.is_empty() }
    expect machine.plan_count() == layouts.size
  }
}
