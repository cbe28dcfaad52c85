// Checks that a call which has a plan doesn't allocate.
import namedcalls {
  Argument, Parameter, Program, Value, add, call, field, function, give, has_field, int, literal,
  size, variable, when,
}
import sim
import ./helpers { ints, numbers }
import ./programs { looping, wrappers }

// The machine is fresh apart from its first pass, so its heap has no room to hide anything in.
test "passing on a named rest, reading it and measuring it allocate nothing" {
  (names, count) = (variable("names"), each(1, 8, 20))
  var program = wrappers()
  program.define(
    "read",
    [:named_rest("names")],
    ["sum"],
    [when(has_field(names, "n0"), [give([add(field(names, "n0"), size(names))])]), give([int(0)])],
  )

  program.define(
    "with_more",
    [:required("f"), :named_rest("names")],
    ["sum"],
    [give([call(variable("f"), [:spread_record(literal(numbers([]))), :spread_record(names)])])],
  )

  var arguments = List.filled_by(count, at => Argument.named("n{at}", variable("i")))
  arguments.insert(0, :positional(function("read")))
  var machine = looping(program, int(0), call(function(each("traced", "with_more")), arguments))
  _ = machine.run("main", ints([1]))

  var results = List<Value>()
  without_calls = sim.bytes_allocated(() => results = machine.run("main", ints([0])))
  with_calls = sim.bytes_allocated(() => results = machine.run("main", ints([5000])))
  expect with_calls == without_calls
  expect results == ints([4999 + count, 0]) and machine.plan_count() == 2
}

test "a default that's an earlier parameter allocates nothing, even if that's the rest parameter" {
  (count, i) = (each(1, 12), variable("i"))
  var program = Program.new()
  parameters: List<Parameter> = [:required("p0"), :rest("items"), :optional_from("all", "items")]
  program.define(
    "f",
    parameters + List.filled_by(count, at => Parameter.optional_from("p{at + 1}", "p{at}")),
    ["sum"],
    [give([add(variable("p{count}"), size(variable("all")))])],
  )

  var machine =
    looping(program, int(0), call(function("f"), List.filled(3, Argument.positional(add(i, i)))))
  _ = machine.run("main", ints([1]))

  var results = List<Value>()
  without_calls = sim.bytes_allocated(() => results = machine.run("main", ints([0])))
  with_calls = sim.bytes_allocated(() => results = machine.run("main", ints([5000])))
  expect with_calls == without_calls
  expect results == ints([2 * 4999 + 2, 0]) and machine.plan_count() == 1
}
