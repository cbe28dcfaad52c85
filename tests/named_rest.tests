import namedcalls {
  Argument, BuildError, Fault, Machine, Parameter, Program, Value, add, assign, field, give,
  has_field, int, list, size, variable,
}
import ./helpers { calling, given, ints, named, numbers }
import ./programs { wrappers }

test "a named rest has the named arguments that are left over, in written order" {
  expect calling(wrappers(), "show", [
    given(1),
    given(2),
    named("z", 3),
    named("b", 4),
    named("more", 5),
    named("names", 6),
  ]) == "[1, [2], 4, \{z: 3, more: 5, names: 6}]"
  expect calling(wrappers(), "show", [given(1)]) == "[1, [], 0, \{}]"
}

test "a collected value can take the register that a parameter's argument was computed in" {
  computed = ["z", "y", "a", "b"].map(name => Argument.named(name, add(int(name[0]), int(0))))
  expect calling(wrappers(), "show", computed) == "[97, [], 98, \{z: 122, y: 121}]"
}

test "a named rest collects the names in the host's own call" {
  var machine = Machine.new(wrappers())
  others: List<(Str, Value)> = [
    ("z", :int(3)),
    ("b", :int(4)),
    ("more", :int(5)),
    ("names", :int(6)),
  ]
  expect machine.run("show", ints([1, 2]), others)[0].text()
    == "[1, [2], 4, \{z: 3, more: 5, names: 6}]"
  expect machine.run("show", ints([1]))[0].text() == "[1, [], 0, \{}]"
  expect machine.run("show", ints([1]), [("z", :nil), ("z", :nil)]) fails Fault(fault)
    and fault.text() == "can't call show: argument 'z' is given more than once"
}

test "a named rest doesn't hide a repeated or a missing argument" {
  expect calling(wrappers(), "show", [given(1), named("z", 3), named("z", 4)])
    == "in main: can't call show: argument 'z' is given more than once"
  expect calling(wrappers(), "show", [given(1), named("a", 3)])
    == "in main: can't call show: argument 'a' is given more than once"
  expect calling(wrappers(), "show", [named("z", 3)])
    == "in main: can't call show: argument 'a' is missing"
}

test "a named rest takes no positional argument" {
  var program = Program.new()
  program.define("f", [:required("a"), :named_rest("names")], [], [])
  var machine = Machine.new(program)
  expect machine.run("f", ints([1, 2])) fails Fault { problem: :mismatch("f", :too_many(2, 1)), .. }
}

test "a named rest can be read, measured and assigned like any record" {
  var program = Program.new()
  names = variable("names")
  reading = list([field(names, "b"), has_field(names, "a"), has_field(names, "c"), size(names)])
  program.define(
    "f",
    [:named_rest("names")],
    ["before", "kept", "after", "assigned"],
    [
      assign("before", reading),
      assign("kept", names),
      assign("after", reading),
      assign("names", list([])),
      give([variable("before"), variable("kept"), variable("after"), size(names)]),
    ],
  )

  var machine = Machine.new(program)
  seen = Value.list([:int(2), :bool(true), :bool(false), :int(2)])
  expect machine.run("f", named: [("a", :int(1)), ("b", :int(2))])
    == [seen, numbers([("a", 1), ("b", 2)]), seen, :int(0)]
}

test "a named rest has to be the last parameter, and to have its own name" {
  var program = Program.new()
  after = each(Parameter.required("a"), :optional("a", :nil), :rest("a"), :named_rest("a"))
  program.define("f", [:named_rest("names"), after], [], [])
  expect Machine.new(program) fails BuildError(error)
    and error.text() == "in f: 'names' has to be the last parameter"

  program = Program.new()
  program.declare_host("f", [:rest("a"), :named_rest("a")], [])
  expect Machine.new(program) fails BuildError { flaw: :repeated_name("a"), .. }
}
