// Checks that lists and records are freed once nothing holds them, and that calls don't allocate.
// The scripts that the host gives values to make none of their own, since that would start a
// collection too.
import namedcalls {
  Argument, Fault, Machine, Parameter, Program, Value, add, call, field, function, give, has_field,
  int, list, literal, size, variable, when,
}
import sim
import ./helpers { ints, memory_of, numbers }
import ./programs { counter, looping, wrappers }

// The ways that the host can give a machine one list after another.
type Way = by_position | by_name | to_rest | in_refused_runs | fetched_in_one_run | fetched_in_many

fn Way.give_lists(self, edit machine: Machine, items: List<Value>, times: Size) {
  given = Value.list(items)
  if self == :fetched_in_one_run {
    expect machine.run_with("total", ints([times]), [], (_, _) => [given])
      == ints([times * items.size])
    return
  }

  for _ in 0..times {
    match self {
      :by_position => expect machine.run("count", [given]) == ints([items.size])
      :by_name => expect machine.run("count", named: [("items", given)]) == ints([items.size])
      :to_rest => expect machine.run("count_rest", [given, given]) == ints([2])
      :in_refused_runs => expect machine.run("count_rest", [
        given,
        :function("unknown"),
      ]) fails Fault { problem: :unknown_function(_), .. }
      :fetched_in_one_run | :fetched_in_many =>
        expect machine.run_with("total", ints([1]), [], (_, _) => [given]) == ints([items.size])
    }
  }
}

test "a machine's memory doesn't grow with the number of lists that the host has given it" {
  set_time_limit(120s)
  items = each(
    List.filled(100, Value.int(7)),
    List.filled(10, Value.list([:list([]), :int(Int.max_value())])),
    List.filled(10, numbers([("a", 1), ("b", 2)])),
    List<Value>(),
  )

  way = each(Way.all)
  var machine = counter()
  way.give_lists(edit machine, items, 2000)
  settled = memory_of(machine)
  way.give_lists(edit machine, items, 10_000)
  expect memory_of(machine) == settled
}

test "a named rest that's kept lasts as long as it's held, and no longer" {
  var machine = looping(
    wrappers(),
    call(function("keep"), [:named("a", list([int(1)]))]),
    call(function("keep"), [:named("b", list([variable("i")]))]),
  )

  _ = machine.run("main", ints([2000]))
  settled = memory_of(machine)
  expect "{machine.run("main", ints([20_000]))}" == "[\{b: [19999]}, \{a: [1]}]"
  expect memory_of(machine) == settled
}

test "a machine's memory doesn't grow with the records that the host has it spread or collect" {
  var machine = Machine.new(wrappers()), settled = 0
  for n in 0..10_000 {
    if n == 2000 { settled = memory_of(machine) }
    expect machine.run("apply", [numbers([("a", n), ("b", 2)])]) == ints([n - 2])
    expect machine.run("traced", [:function("minus")], [("a", :int(n))]) == ints([n - 1])
  }

  expect memory_of(machine) == settled
}

// The machine is fresh apart from its first pass, so its heap has no room to hide anything in.
test "passing on a named rest, reading it and measuring it allocate nothing" {
  (names, count) = (variable("names"), each(1, 8, 20))
  var program = wrappers()
  program.define(
    "read",
    [:named_rest("names")],
    ["sum"],
    [when(has_field(names, "n0"), [give([add(field(names, "n0"), size(names))])]), give([int(0)])],
  )

  program.define(
    "with_more",
    [:required("f"), :named_rest("names")],
    ["sum"],
    [give([call(variable("f"), [:spread_record(literal(numbers([]))), :spread_record(names)])])],
  )

  var arguments = List.filled_by(count, at => Argument.named("n{at}", variable("i")))
  arguments.insert(0, :positional(function("read")))
  var machine = looping(program, int(0), call(function(each("traced", "with_more")), arguments))
  _ = machine.run("main", ints([1]))

  var results = List<Value>()
  without_calls = sim.bytes_allocated(() => results = machine.run("main", ints([0])))
  with_calls = sim.bytes_allocated(() => results = machine.run("main", ints([5000])))
  expect with_calls == without_calls
  expect results == ints([4999 + count, 0]) and machine.plan_count() == 2
}

test "a default that's an earlier parameter allocates nothing, even if that's the rest parameter" {
  (count, i) = (each(1, 12), variable("i"))
  var program = Program.new()
  parameters: List<Parameter> = [:required("p0"), :rest("items"), :optional_from("all", "items")]
  program.define(
    "f",
    parameters + List.filled_by(count, at => Parameter.optional_from("p{at + 1}", "p{at}")),
    ["sum"],
    [give([add(variable("p{count}"), size(variable("all")))])],
  )

  var machine =
    looping(program, int(0), call(function("f"), List.filled(3, Argument.positional(add(i, i)))))
  _ = machine.run("main", ints([1]))

  var results = List<Value>()
  without_calls = sim.bytes_allocated(() => results = machine.run("main", ints([0])))
  with_calls = sim.bytes_allocated(() => results = machine.run("main", ints([5000])))
  expect with_calls == without_calls
  expect results == ints([2 * 4999 + 2, 0]) and machine.plan_count() == 1
}
