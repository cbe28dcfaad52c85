// A default that's an earlier parameter.
import namedcalls {
  Argument, BuildError, Expression, Fault, Machine, Parameter, Program, Value, add, assign, call,
  function, give, int, item, list, literal, size, variable,
}
import random
import ./helpers { calling, given, ints, machine_with_main, rest_parameters, with_nil_defaults }
import ./model { name_of }
import ./programs { wrappers }
import ./recorder { Recorder }

// Adds a function that gives a list of its parameters.
fn define_listing(edit program: Program, name: Str, parameters: List<Parameter>) {
  all = list(parameters.map(each => variable(name_of(each))))
  program.define(name, parameters, ["all"], [give([all])])
}

// Has `traced`, and these:
//
//     rect(width, height = width)
//     pad(top = 0, right = top, bottom = top, left = right)
fn shapes() -> Program {
  var program = wrappers()
  define_listing(edit program, "rect", [:required("width"), :optional_from("height", "width")])
  define_listing(edit program, "pad", [
    :optional("top", :int(0)),
    :optional_from("right", "top"),
    :optional_from("bottom", "top"),
    :optional_from("left", "right"),
  ])
  program
}

test "a parameter that's left out has the earlier one's value, but any argument wins" {
  expect calling(shapes(), "rect", [given(3)]) == "[3, 3]"
  expect calling(shapes(), "rect", [given(3), given(4)]) == "[3, 4]"
  expect calling(shapes(), "rect", [:named("width", int(5))]) == "[5, 5]"
  expect calling(shapes(), "rect", [given(3), :named("height", literal(:nil))]) == "[3, nil]"
  expect calling(shapes(), "rect", [:named("height", int(2))])
    == "in main: can't call rect: argument 'width' is missing"
}

test "defaults that name earlier parameters can follow one another, and share a parameter" {
  expect calling(shapes(), "pad", []) == "[0, 0, 0, 0]"
  expect calling(shapes(), "pad", [given(1)]) == "[1, 1, 1, 1]"
  expect calling(shapes(), "pad", [given(1), given(2)]) == "[1, 2, 1, 2]"
  expect calling(shapes(), "pad", [:named("right", int(2))]) == "[0, 2, 0, 2]"
}

test "the parameter that a default names can be filled by a spread, or through a wrapper" {
  expect calling(shapes(), "pad", [:spread(list([int(1), int(2), int(3)]))]) == "[1, 2, 3, 2]"
  expect calling(shapes(), "traced", [
    :positional(function("pad")),
    given(1),
    :named("bottom", int(3)),
  ]) == "[1, 1, 3, 1]"
}

test "a parameter and the one that it defaults to are separate variables" {
  (changed, expected) = each(("a", "[2, 1]"), ("b", "[1, 2]"))
  var program = Program.new()
  program.define(
    "grow",
    [:required("a"), :optional_from("b", "a")],
    ["both"],
    [assign(changed, add(variable(changed), int(1))), give([list([variable("a"), variable("b")])])],
  )
  expect calling(program, "grow", [given(1)]) == expected
}

test "one plan serves every value that a default copies, and the host's own call needs none" {
  var program = shapes()
  program.define(
    "main",
    [:required("n")],
    ["all"],
    [give([call(function("rect"), [:positional(variable("n"))])])],
  )

  var machine = Machine.new(program)
  expect machine.run("main", ints([3])) == [:list(ints([3, 3]))] and machine.plan_count() == 1
  expect machine.run("main", ints([8])) == [:list(ints([8, 8]))] and machine.plan_count() == 1
  expect machine.run("rect", named: [("width", :int(6))]) == [:list(ints([6, 6]))]
  expect machine.plan_count() == 1
}

test "a host function's default can be an earlier parameter" {
  var program = Program.new(), host = Recorder([("draw", 1)])
  program.declare_host("draw", [:required("x"), :optional_from("y", "x")], ["done"])
  var machine = machine_with_main(program, [give([call(function("draw"), [given(7)])])])
  _ = host.run(edit machine, "main")
  expect host.seen() == ints([7, 7])
}

// It's the same for a script's function and the host's.
fn refusal(parameters: List<Parameter>) -> Text {
  var program = Program.new()
  if each(false, true) {
    program.declare_host("f", parameters, [])
  } else {
    program.define("f", parameters, [], [])
  }

  _ = Machine.new(program) catch error { return "{error}" }
  "it builds"
}

test "a default can't name its own parameter, a later one or none at all" {
  expect refusal([:optional_from("a", "b"), :required("b")])
    == "in f: 'a' can't default to 'b', which isn't an earlier parameter"
  expect refusal([:optional_from("a", "a")])
    == "in f: 'a' can't default to 'a', which isn't an earlier parameter"
  expect refusal([:required("a"), :optional_from("b", "z"), :optional_from("c", "y")])
    == "in f: 'b' can't default to 'z', which isn't an earlier parameter"
}

test "a default can't name a later rest, a function, or another function's parameter" {
  name = each("more", "names", "rect", "width")
  var program = shapes()
  program.define("f", [:optional_from("a", name), :rest("more"), :named_rest("names")], [], [])
  expect Machine.new(program) fails BuildError(error)
    and error == BuildError { function: "f", flaw: :not_earlier("a", name) }
}

test "flaws in the parameters are reported in declared order, and then a repeated name" {
  (bad, a) = (Parameter.optional_from("b", "z"), Parameter.required("a"))
  expect refusal([:named_rest("z"), bad]) == "in f: 'z' has to be the last parameter"
  expect refusal([a, a, bad, :rest("r"), :rest("s")])
    == "in f: 'b' can't default to 'z', which isn't an earlier parameter"
  expect refusal([a, :optional_from("a", "a")]) == "in f: 'a' is declared twice"
}

test "a flaw in a constant default is reported in its turn among the parameters' flaws" {
  (bad, r, s) = (Parameter.optional("b", :function("g")), Parameter.rest("r"), Parameter.rest("s"))
  expect refusal([r, bad, s]) == "in f: there's no function named 'g'"
  expect refusal([r, s, bad]) == "in f: 's' is a second rest parameter"
}

test "a name that the rest parameter shares is reported after one that two others do" {
  (a, b) = (Parameter.required("a"), Parameter.required("b"))
  expect refusal([:rest("a"), a, b, b]) == "in f: 'b' is declared twice"
}

// Has an f with the `rest_parameters`, which gives `result`.
fn after_rest(take result: Expression) -> Program {
  var program = wrappers()
  program.define("f", rest_parameters(), ["result"], [give([result])])
  program
}

test "a default can be the rest parameter" {
  program = after_rest(list(["items", "all", "again", "head"].map(name => variable(name))))
  three = [given(1), given(2), given(3)].list()
  expect calling(program, "f", three) == "[[2, 3], [2, 3], [2, 3], 1]"
  expect calling(program, "f", [given(1)]) == "[[], [], [], 1]"
  expect calling(program, "f", three + [Argument.named("all", int(4))]) == "[[2, 3], 4, 4, 1]"

  var machine = Machine.new(program)
  expect machine.run("f", ints([1, 2, 3]))[0].text() == "[[2, 3], [2, 3], [2, 3], 1]"
}

test "a default that's the rest parameter can be measured, indexed, spread, passed on and returned" {
  same = variable(each("all", "again"))
  (result, expected) = each(
    (size(same), "2"),
    (item(same, int(1)), "3"),
    (call(function("minus"), [:spread(same)]), "-1"),
    (call(function("show"), [:positional(same)]), "[[2, 3], [], 0, \{}]"),
    (same, "[2, 3]"),
  )
  expect calling(after_rest(result), "f", [given(1), given(2), given(3)]) == expected
}

// Up to 12 slots, so that some plans are short and some are long.
fn draw_parameters(edit rng: random.Rng) -> List<Parameter> {
  var parameters = List<Parameter>()
  rest_at = rng.below(16)
  for at in 0..2 + rng.below(11) {
    parameters.push(
      if at == rest_at {
        :rest("more")
      } else if at > 0 and rng.below(3) > 0 {
        :optional_from("p{at}", name_of(parameters[rng.below(at)]))
      } else if rng.below(3) == 0 {
        :required("p{at}")
      } else {
        :optional("p{at}", :int(-at))
      }
    )
  }

  if rng.below(3) == 0 { parameters.push(:named_rest("names")) }
  parameters
}

// Each value is different. Most are computed, so they're in the window, where moves can clash.
fn draw_arguments(edit rng: random.Rng, parameters: [Parameter]) -> List<Argument> {
  count = rng.below(2 + rng.below(parameters.size))
  var arguments = List.filled_by(count, at => Argument.positional(add(int(at), int(0))))
  for at, parameter in parameters {
    odds = if at < count { 40 } else if parameter is :required(_) { 1 } else { 3 }
    if rng.below(odds) > 0 { continue }
    value = if rng.below(4) == 0 { int(100 + at) } else { add(int(100), int(at)) }
    arguments.push(:named(name_of(parameter), value))
  }

  if rng.below(20) == 0 { _ = arguments.pop() }
  rng.shuffle(edit arguments)
  arguments
}

// What f's parameters start with, if main calls it with these arguments.
fn starting_values(parameters: List<Parameter>, arguments: List<Argument>) -> List<Value> {
  var program = Program.new()
  define_listing(edit program, "f", parameters)
  var machine = machine_with_main(program, [give([call(function("f"), arguments)])])
  results = machine.run("main")
  expect machine.run("main") == results and machine.plan_count() == 1
  [:list(values)] = results else panic("f gives a list")
  values
}

test "leaving an argument out is the same as passing the earlier parameter's value" (seed: u64) {
  var rng = random.new(seed)
  parameters = draw_parameters(edit rng)
  arguments = draw_arguments(edit rng, parameters)
  values = starting_values(parameters, arguments) catch Fault(_) { return }

  count = arguments.count(argument => argument is :positional(_))
  filled = min(count, parameters.find(:rest("more")) else count)
  for parameter in parameters[filled..] {
    :optional_from(name, earlier) = parameter else continue
    if arguments.any(argument => argument is :named(written, _) and written == name) { continue }

    at = parameters.find_where(each => name_of(each) == earlier) else panic("it's declared")
    passed = arguments + [Argument.named(name, literal(values[at]))]
    expect starting_values(parameters, passed) == values
  }
}

fn verdict(parameters: List<Parameter>, arguments: List<Argument>) -> Text {
  _ = starting_values(parameters, arguments) catch Fault(fault) { return "{fault}" }
  "it fits"
}

test "drawn calls fit or fail just as they would with constant defaults, and most of them fit" {
  var fitting = 0
  for seed in 0..1000 {
    var rng = random.new(u64(seed))
    parameters = draw_parameters(edit rng)
    arguments = draw_arguments(edit rng, parameters)
    found = verdict(parameters, arguments)
    expect found == verdict(with_nil_defaults(parameters), arguments)
    fitting += Int(found == "it fits")
  }

  expect 500 < fitting < 950
}

test "parameters that share the rest parameter's list are still separate variables" {
  var program = Program.new()
  program.define(
    "g",
    [:rest("items"), :optional_from("p", "items"), :optional_from("q", "items")],
    ["all"],
    [
      assign("items", int(0)),
      assign("p", list([variable("p")])),
      give([list(["items", "p", "q"].map(name => variable(name)))]),
    ],
  )

  expect calling(program, "g", [given(1), given(2)]) == "[0, [[1, 2]], [1, 2]]"
}
