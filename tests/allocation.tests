// Checks that a call which has a plan doesn't allocate, and that defaults share one list.
import namedcalls {
  Argument, Parameter, Program, Statement, Value, add, assign, call, equal, field, function, give,
  has_field, int, list, literal, record, size, variable, when,
}
import random
import sim
import ./helpers { ints, many_of_the_rest, numbers, spreading_into, with_nil_defaults }
import ./model { name_of }
import ./programs { looping, wrappers }

// The machine is fresh apart from its first pass, so its heap has no room to hide anything in.
test "passing on a named rest, reading it and measuring it allocate nothing" {
  (names, count) = (variable("names"), each(1, 8, 20))
  var program = wrappers()
  program.define(
    "read",
    [:named_rest("names")],
    ["sum"],
    [when(has_field(names, "n0"), [give([add(field(names, "n0"), size(names))])]), give([int(0)])],
  )

  program.define(
    "with_more",
    [:required("f"), :named_rest("names")],
    ["sum"],
    [give([call(variable("f"), [:spread_record(literal(numbers([]))), :spread_record(names)])])],
  )

  var arguments = List.filled_by(count, at => Argument.named("n{at}", variable("i")))
  arguments.insert(0, :positional(function("read")))
  var machine = looping(program, int(0), call(function(each("traced", "with_more")), arguments))
  _ = machine.run("main", ints([1]))

  var results = List<Value>()
  without_calls = sim.bytes_allocated(() => results = machine.run("main", ints([0])))
  with_calls = sim.bytes_allocated(() => results = machine.run("main", ints([5000])))
  expect with_calls == without_calls
  expect results == ints([4999 + count, 0]) and machine.plan_count() == 2
}

test "a default that's an earlier parameter allocates nothing, even if that's the rest parameter" {
  (count, i) = (each(1, 12), variable("i"))
  var program = Program.new()
  parameters: List<Parameter> = [:required("p0"), :rest("items"), :optional_from("all", "items")]
  program.define(
    "f",
    parameters + List.filled_by(count, at => Parameter.optional_from("p{at + 1}", "p{at}")),
    ["sum"],
    [give([add(variable("p{count}"), size(variable("all")))])],
  )

  var machine =
    looping(program, int(0), call(function("f"), List.filled(3, Argument.positional(add(i, i)))))
  _ = machine.run("main", ints([1]))

  var results = List<Value>()
  without_calls = sim.bytes_allocated(() => results = machine.run("main", ints([0])))
  with_calls = sim.bytes_allocated(() => results = machine.run("main", ints([5000])))
  expect with_calls == without_calls
  expect results == ints([2 * 4999 + 2, 0]) and machine.plan_count() == 1
}

test "keeping 100 defaults of the rest parameter costs about the same as keeping it 100 times" {
  each_default = list(List.filled_by(100, at => variable("p{at}")))
  (memory, outcome) = spreading_into(many_of_the_rest(), [give([size(each_default)])].list())
  expect outcome == "100"

  only_items = list(List.filled(100, variable("items")))
  expect memory < 2 * spreading_into(many_of_the_rest(), [give([size(only_items)])].list()).0
}

// Each way for a function to keep a parameter's value.
fn keeping(edit rng: random.Rng, name: Str, at: Size) -> Statement {
  kept = variable(name)
  assign("v{at}", match rng.below(5) {
    0 => kept
    1 => list([kept])
    2 => record([("a", kept)])
    3 => call(function("f"), [:named("stop", literal(:bool(true))), :named("p0", kept)])
    else => equal(kept, int(0))
  })
}

test "a default never costs a copy of the earlier parameter, however and whenever it's kept" (
  seed: u64,
  is_host: Bool,
) {
  var rng = random.new(seed)
  var parameters: List<Parameter> = [:optional("first", :nil), :rest("items")]
  for at in 0..40 {
    earlier = parameters[rng.below(parameters.size)]
    parameters.push(:optional_from("p{at}", name_of(earlier)))
  }

  var body = List.filled_by(parameters.size, at => keeping(edit rng, name_of(parameters[at]), at))
  rng.shuffle(edit body)
  body.insert(0, when(variable("stop"), [give([int(0)])]))
  body.push(give([int(1)]))
  parameters.push(:optional("stop", :bool(false)))

  script: List<Statement>? = if is_host { none } else { body }
  (memory, outcome) = spreading_into(parameters, script)
  (with_nil, expected) = spreading_into(with_nil_defaults(parameters), script)
  expect outcome == expected and memory < 2 * with_nil
}
