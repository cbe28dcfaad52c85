import namedcalls {
  BuildError, Machine, Program, Value, assign, call, function, give, int, item, list, size,
  variable,
}
import ./helpers { calling, given, ints }

// gather(first, ...others, last = 9) gives [first, others, last].
fn gathering() -> Program {
  var program = Program.new()
  others = variable("others")
  program.define(
    "gather",
    [:required("first"), :rest("others"), :optional("last", :int(9))],
    ["all"],
    [give([list([variable("first"), others, variable("last")])])],
  )

  program.define(
    "forward",
    [:rest("others")],
    ["all"],
    [give([call(function("gather"), [:spread(others), :spread(others)])])],
  )
  program.define(
    "peek",
    [:rest("others")],
    ["seen"],
    [give([list([size(others), item(others, int(1))])])],
  )
  program
}

test "a rest parameter has the positional arguments that are left over" {
  expect calling(gathering(), "gather", [given(1)]) == "[1, [], 9]"
  expect calling(gathering(), "gather", [given(1), given(2), given(3)]) == "[1, [2, 3], 9]"
  expect calling(gathering(), "gather", [
    given(1),
    :named("last", int(4)),
    :spread(list([int(2), int(3)])),
  ]) == "[1, [2, 3], 4]"
  expect calling(gathering(), "gather", [:named("last", int(4)), :named("first", int(1))])
    == "[1, [], 4]"
}

test "a rest parameter can't be given by name" {
  expect calling(gathering(), "gather", [given(1), :named("others", list([]))])
    == "in main: can't call gather: argument 'others' is unknown"
}

test "a rest parameter can be measured, indexed and spread" {
  expect calling(gathering(), "peek", [given(4), given(5), given(6)]) == "[3, 5]"
  expect calling(gathering(), "peek", [given(4)]) == "in peek: index 1 is outside a list of size 1"
  expect calling(gathering(), "forward", [given(1), given(2)]) == "[1, [2, 1, 2], 9]"
}

test "a rest parameter can be assigned like any other" {
  var program = Program.new()
  program.define(
    "f",
    [:rest("items")],
    ["size"],
    [assign("items", list([variable("items")])), give([size(variable("items"))])],
  )
  var machine = Machine.new(program)
  expect machine.run("f", ints([1, 2, 3])) == ints([1])
}

test "the host can fill a rest parameter, whatever earlier runs left on the stack" {
  var program = gathering()
  program.define("main", [], ["size"], [give([size(call(function("gather"), [given(1)]))])])
  var machine = Machine.new(program)
  for count in 1..12 {
    _ = machine.run("main")
    expect machine.run("gather", List.filled(count, Value.nil))
      == [:list([:nil, :list(List.filled(count - 1, Value.nil)), :int(9)])]
  }
}

test "a function has at most one rest parameter" {
  var program = Program.new()
  program.define("f", [:rest("a"), :rest("b")], [], [])
  expect Machine.new(program) fails BuildError { flaw: :second_rest("b"), .. }
}
