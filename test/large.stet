// Runs the machine on inputs that are too large for ordinary tests.
import namedcalls {
  Argument, Expression, Fault, Machine, Options, Parameter, Program, Statement, Value, add, assign,
  call, equal, field, function, give, int, item, less, list, literal, receive, record, remainder,
  repeat_while, result_at, result_named, size, subtract, variable, when,
}
import tasks
import /tests/programs { counter, dropping_bodies, holding_body, looping, recursion, wrappers }

fn check(is_right: Bool, what: Str) {
  if not is_right { panic("wrong: {what}") }
  Console.print("ok: {what}")
}

fn computed(number: Int) -> Expression { add(int(number), int(0)) }

// Each argument is one place away from its parameter, which makes a single long cycle.
fn many_names(count: Size) {
  var program = Program.new()
  program.define(
    "f",
    List.filled_by(count, at => Parameter.required("p{at}")),
    ["all"],
    [give([list(List.filled_by(count, at => variable("p{at}")))])],
  )
  arguments =
    List.filled_by(count, at => Argument.named("p{(at + 1) % count}", computed((at + 1) % count)))
  program.define("main", [], ["all"], [give([call(function("f"), arguments)])])

  var machine = Machine.new(program)
  check(
    machine.run("main") == [:list(List.filled_by(count, at => Value.int(at)))],
    "{count} named arguments",
  )
}

// f(p0, ...items, q0 = items, p1 = p0, q1 = q0, …) has two chains of defaults. This takes a second
// or two, unless the work for a default grows with those before it.
fn many_defaults(count: Size) {
  start = Clock.monotonic()
  var parameters: List<Parameter> = [:required("p0"), :rest("items"), :optional_from("q0", "items")]
  for at in 1..count {
    parameters.append([:optional_from("p{at}", "p{at - 1}"), :optional_from("q{at}", "q{at - 1}")])
  }

  var program = Program.new()
  program.define(
    "f",
    parameters,
    ["all"],
    [give([list(List.filled_by(count, at => list([variable("p{at}"), variable("q{at}")])))])],
  )
  arguments = [7, 8].map(number => Argument.positional(computed(number)))
  program.define("main", [], ["all"], [give([call(function("f"), arguments.list())])])

  var machine = Machine.new(program)
  expected = Value.list(List.filled(count, Value.list([:int(7), :list([:int(8)])])))
  check(machine.run("main") == [expected], "two chains of {count} defaults")
  check(
    machine.run("f", [:int(7), :int(8)]) == [expected],
    "two chains of {count} defaults in the host's own call",
  )
  check(Clock.monotonic() - start < 30s, "the chains of defaults take under 30 s")
}

// f(...items, p0 = items, …) is the host's, or else gives the size of [p0, …]. Returns how a run
// that spreads that many items into it ends.
fn sharing_the_rest(default_count: Size, item_count: Size, is_host: Bool) -> Text {
  var program = Program.new()
  parameters = [Parameter.rest("items")].list()
    + List.filled_by(default_count, at => Parameter.optional_from("p{at}", "items"))
  if is_host {
    program.declare_host("f", parameters, ["size"])
  } else {
    all = list(List.filled_by(default_count, at => variable("p{at}")))
    program.define("f", parameters, ["size"], [give([size(all)])])
  }

  spreading = call(function("f"), [:spread(variable("x"))])
  program.define("main", [:required("x")], ["size"], [give([spreading])])
  var machine = Machine.new(program, Options { max_items: 1000 })
  items = Value.list(List.filled_by(item_count, at => Value.int(at)))
  machine.run("main", [items])[0].text() catch fault { fault.text() }
}

// If each default had its own copy of the list, these would take over 1 GB.
fn defaults_of_the_rest() {
  refused =
    tasks.isolated(tasks.Limits { memory: 130 << 20 }, () => sharing_the_rest(100, 1_000_000, true))
  check(
    refused == "in f: lists hold more items than max_items, which is 1000",
    "100 defaults of a million items are refused, in 130 MB",
  )
  kept =
    tasks.isolated(tasks.Limits { memory: 20 << 20 }, () => sharing_the_rest(1000, 100_000, false))
  check(kept == "1000", "1000 defaults of 100,000 items are kept, in 20 MB")
}

fn long_spread(count: Size) {
  var program = Program.new()
  items = variable("items")
  program.define(
    "last",
    [:rest("items")],
    ["last"],
    [give([item(items, subtract(size(items), int(1)))])],
  )
  program.define(
    "main",
    [:required("items")],
    ["last"],
    [give([call(function("last"), [:spread(items)])])],
  )

  var machine = Machine.new(program)
  check(
    machine.run("main", [:list(List.filled_by(count, at => Value.int(at)))]) == [:int(count - 1)],
    "a spread of {count} items",
  )
}

// grow(n, ...items) calls itself with one more item each time, so each call has a new layout.
fn many_layouts(count: Size) {
  var program = Program.new()
  (n, items) = (variable("n"), variable("items"))
  program.define(
    "grow",
    [:required("n"), :rest("items")],
    ["size"],
    [
      when(equal(n, int(0)), [give([size(items)])]),
      give([
        call(function("grow"), [:positional(subtract(n, int(1))), :spread(items), :positional(n)]),
      ]),
    ],
  )

  var machine = Machine.new(program)
  for _ in 0..2 {
    check(
      machine.run("grow", [:int(count)]) == [:int(count)] and machine.plan_count() == count,
      "{count} layouts at one site",
    )
  }
}

fn runaway_recursion() {
  var program = Program.new()
  program.define("f", [], ["never"], [give([call(function("f"))])])

  var machine = Machine.new(program)
  _ = machine.run("f") catch fault {
    expected = Fault { function: "f", problem: :stack_overflow(Options {}.max_stack) }
    return check(fault == expected, "recursion up to the default limit")
  }

  panic("the recursion ended")
}

// Builds [count - 1, [count - 2, …]], and adds up its numbers.
fn long_chain(count: Size) {
  var program = Program.new()
  (i, chain, sum) = (variable("i"), variable("chain"), variable("sum"))
  program.define(
    "main",
    [],
    ["sum"],
    [
      assign("i", int(0)),
      assign("sum", int(0)),
      assign("chain", list([])),
      repeat_while(less(i, int(count)), [
        assign("chain", list([i, chain])),
        assign("i", add(i, int(1))),
      ]),
      repeat_while(less(int(0), size(chain)), [
        assign("sum", add(sum, item(chain, int(0)))),
        assign("chain", item(chain, int(1))),
      ]),
      give([sum]),
    ],
  )

  var machine = Machine.new(program)
  check(machine.run("main") == [:int(count * (count - 1) / 2)], "lists nested {count} deep")
}

// How many lists there are in [[[…]]].
fn depth_of(value: Value) -> Size {
  var depth = 0, level: [Value] = if value is :list(items) { items } else { return 0 }
  while level is [:list(items)] { (depth, level) = (depth + 1, items) }
  depth + 1
}

// The value is made by a script, and then goes each way between the machine and the host.
fn deep_value(depth: Size) {
  var program = Program.new()
  (i, nested) = (variable("i"), variable("nested"))
  program.define(
    "nest",
    [],
    ["nested"],
    [
      assign("i", int(1)),
      assign("nested", list([])),
      repeat_while(less(i, int(depth)), [
        assign("nested", list([nested])),
        assign("i", add(i, int(1))),
      ]),
      give([nested]),
    ],
  )

  var machine = Machine.new(program, Options { max_nesting: depth })
  made = machine.run("nest")
  check(depth_of(made[0]) == depth, "a result that's nested {depth} deep")
  check(
    "{made[0]}" == "[".repeat(depth) + "]".repeat(depth),
    "a value that's nested {depth} deep is printed",
  )

  program.declare_host("echo", [:optional("x", made[0])], ["x"])
  machine = Machine.new(program, Options { max_nesting: depth })
  by_position = machine.run_with("echo", made, [], (_, values) => copy values)
  by_name = machine.run_with("echo", [], [("x", made[0])], (_, values) => copy values)
  by_default = machine.run_with("echo", [], [], (_, values) => copy values)
  check(
    [by_position, by_name, by_default].all(results => depth_of(results[0]) == depth),
    "a deep value is an argument, a default, and a host function's argument and result",
  )
}

fn check_too_deep(take statement: Statement, what: Str) {
  var program = Program.new()
  program.define("id", [:required("a")], ["a"], [give([variable("a")])])
  program.define("main", [:required("n")], ["result"], [statement])
  _ = Machine.new(program) catch error {
    return check("{error}" == "in main: nests deeper than 10000 levels", "{what} are refused")
  }

  panic("{what} were built")
}

fn deep_programs(depth: Size) {
  n = variable("n")
  var sum = n, calls = n, fields = n, chain = give([int(-1)])
  for k in reverse 0..depth {
    sum = add(sum, n)
    calls = call(function("id"), [:named("a", calls)])
    fields = field(record([("a", fields)]), "a")
    chain = when(equal(n, int(k)), [give([int(k)])], [chain])
  }

  check_too_deep(give([sum]), "{depth} nested sums")
  check_too_deep(give([calls]), "{depth} nested calls")
  check_too_deep(give([fields]), "{depth} nested records")
  check_too_deep(chain, "{depth} nested whens")
}

fn deep_constant(depth: Size) {
  var nested = Value.list([]), program = Program.new()
  for _ in 1..depth { nested = :list([nested]) }
  program.define("main", [], ["size"], [give([size(literal(nested))])])
  program.define("nothing", [], [], [])
  program.define(
    "by_default",
    [],
    ["size"],
    [receive([result_at(0, "x", nested)], function("nothing")), give([size(variable("x"))])],
  )

  var machine = Machine.new(program)
  check(machine.run("main") == [:int(1)], "a constant that's nested {depth} deep")
  check(machine.run("by_default") == [:int(1)], "a deep constant is a receiver's default")
}

// main(times, x = 0) does x = [x, x] that many times, and gives x.
fn doubler(take program: Program = Program.new()) -> Machine {
  (times, x) = (variable("times"), variable("x"))
  program.define(
    "main",
    [:required("times"), :optional("x", :int(0))],
    ["x"],
    [
      repeat_while(less(int(0), times), [
        assign("x", list([x, x])),
        assign("times", subtract(times, int(1))),
      ]),
      give([x]),
    ],
  )

  Machine.new(program)
}

fn huge_copy(times: Size) {
  var machine = doubler()
  _ = machine.run("main", [:int(times)]) catch fault {
    expected = "in main: lists hold more items than max_items, which is 10000000"
    return check("{fault}" == expected, "a list that's doubled {times} times is refused")
  }

  panic("a list that's doubled {times} times was copied")
}

// If its name didn't count, each of these would take gigabytes.
fn long_name(name_size: Size, times: Size, is_field: Bool) {
  name = "n".repeat(name_size)
  outcome = tasks.isolated(tasks.Limits { memory: 1_000_000_000 }, () => {
    var program = Program.new()
    program.define(name, [], [], [])
    var machine = doubler(program)
    named: Value = if is_field { :record([(name, :int(1))]) } else { :function(name) }
    _ = machine.run("main", [:int(times), named]) catch fault { return fault.text() }
    "it was copied"
  })

  check(
    outcome == "in main: lists hold more items than max_items, which is 10000000",
    "a name of {name_size} bytes that's doubled {times} times is refused, in 1 GB",
  )
}

// If the lists were kept, a million of them would take 800 MB, and the task would be stopped.
fn many_lists(count: Size) {
  limits = tasks.Limits { memory: 15 << 20 }
  items = Value.list(List.filled_by(100, at => Value.int(at)))
  right_runs = tasks.isolated(limits, () => {
    var machine = counter(), right = 0
    for _ in 0..count {
      right += Int(machine.run("count", [copy items]) == [:int(100)])
    }

    right
  })

  check(right_runs == count, "{count} runs are each given a list, in 15 MB")
  results = tasks.isolated(limits, () => {
    var machine = counter()
    machine.run_with("total", [:int(count)], [], (_, _) => [items])
  })

  check(results == [:int(100 * count)], "one run fetches {count} lists, in 15 MB")
}

// Runs a `recursion` in which fetch() gives 100,000 ints.
fn recursive_total(depth: Size, take body: List<Statement>) -> List<Value> {
  var machine = recursion(int(0), body)
  page = Value.list(List.filled_by(100_000, at => Value.int(at)))
  machine.run_with("f", [:int(depth)], [], (_, _) => [page])
}

// If the lists were kept, a thousand of them would take 800 MB.
fn lists_in_recursion(depth: Size) {
  for (way, body) in dropping_bodies() {
    results = tasks.isolated(tasks.Limits { memory: 20 << 20 }, () => recursive_total(depth, body))
    check(results == [:int(100_000 * depth)], "{depth} levels each have a list {way}, in 20 MB")
  }

  check(
    recursive_total(100, holding_body()) == [:int(10_000_000)],
    "100 levels each hold on to a list",
  )
}

fn many_traced_calls() {
  traced = call(function("traced"), [
    :positional(function("minus")),
    :positional(variable("i")),
    :named("b", int(2)),
  ])
  var machine = looping(wrappers(), int(0), add(variable("x"), traced))
  check(
    machine.run("main", [:int(1_000_000)])[0] == :int(499_997_500_000)
      and machine.plan_count() == 2,
    "a million calls through a wrapper have 2 plans",
  )
}

// If the records were kept, a million of them would take over 30 MB.
fn many_records(count: Size) {
  limits = tasks.Limits { memory: 15 << 20 }
  results = tasks.isolated(limits, () => {
    var machine = looping(
      wrappers(),
      call(function("keep"), [:named("a", list([int(1)]))]),
      call(function("keep"), [:named("b", list([variable("i")]))]),
    )
    machine.run("main", [:int(count)])
  })

  check(
    "{results}" == "[\{b: [{count - 1}]}, \{a: [1]}]",
    "{count} named rests are kept in turn, in 15 MB",
  )
  right_runs = tasks.isolated(limits, () => {
    var machine = Machine.new(wrappers()), right = 0
    for n in 0..count {
      right += Int(
        machine.run("apply", [:record([("a", :int(n)), ("b", :int(2))])]) == [:int(n - 2)]
      )
    }

    right
  })

  check(right_runs == count, "{count} runs are each given a record, in 15 MB")
}

// This takes a second or two, unless the work for a name grows with those before it.
fn wide_record(count: Size) {
  start = Clock.monotonic()
  fields = List.filled_by(count, at => ("n{at}", Value.int(at)))
  var program = wrappers()
  collecting = call(function("keep"), [:spread_record(variable("r"))])
  program.define("again", [:required("r")], ["names"], [give([collecting])])

  var machine = Machine.new(program)
  check(
    machine.run("again", [:record(fields)]) == [:record(fields)],
    "a record of {count} fields is spread and collected",
  )
  check(
    machine.run("traced", [:function("keep")], fields.map(((name, value)) => (name[..], value)))
      == [:record(fields)],
    "the host gives {count} names to a wrapper",
  )
  check(Clock.monotonic() - start < 30s, "the calls with {count} names take under 30 s")
}

fn deep_record(depth: Size) {
  var nested = Value.record([]), program = Program.new()
  for _ in 1..depth { nested = :record([("a", nested)]) }
  program.define("main", [], ["size"], [give([size(literal(nested))])])
  program.declare_host("echo", [:required("x")], ["x"])

  var machine = Machine.new(program, Options { max_nesting: depth })
  check(machine.run("main") == [:int(1)], "a constant record that's nested {depth} deep")
  echoed = machine.run_with("echo", [nested], [], (_, values) => copy values)
  check(
    "{echoed[0]}" == "\{a: ".repeat(depth - 1) + "\{" + "}".repeat(depth),
    "a deep record goes each way between the machine and the host, and is printed",
  )
}

// Has each kind of statement, and new variables, constants and call sites. It adds `at` to the sum
// four times.
fn every_statement(at: Int) -> List<Statement> {
  (own, received, local) = (variable("own{at}"), variable("received{at}"), variable("local"))
  sum = variable("sum")
  [
    assign("own{at}", remainder(computed(at), int(at + 2))),
    receive([result_named("same", "received{at}")], function("f{at}"), [:named("x", own)]),
    when(
      less(own, int(0)),
      [give([own])],
      [
        assign("local", call(function("f{at}"), [:spread(literal(:list([:int(at)])))])),
        assign("sum", add(sum, add(local, received))),
      ],
    ),
    repeat_while(less(int(0), own), [
      assign("local", list([own, received])),
      assign("sum", add(sum, add(item(local, int(0)), item(local, int(1))))),
      assign("own{at}", int(0)),
    ]),
  ]
}

// This takes a second or two, unless the work for some statement grows with those before it.
fn large_program(count: Size) {
  start = Clock.monotonic()
  var program = Program.new(), body: List<Statement> = [assign("sum", int(0))]
  for at in 0..count {
    program.define("f{at}", [:required("x")], ["same"], [give([variable("x")])])
    body.append(every_statement(at))
  }

  body.push(give([variable("sum")]))
  program.define("main", [], ["sum"], body)
  var machine = Machine.new(program)
  check(machine.run("main") == [:int(2 * count * (count - 1))], "{count} of each kind of statement")
  check(Clock.monotonic() - start < 20s, "a large program is built and run within 20 s")
}

fn main() {
  many_names(10_000)
  many_defaults(500_000)
  defaults_of_the_rest()
  long_spread(4_000_000)
  many_layouts(2500)
  runaway_recursion()
  long_chain(2_000_000)
  deep_value(1_000_000)
  deep_programs(1_000_000)
  deep_constant(1_000_000)
  huge_copy(24)
  huge_copy(60)
  long_name(1000, 30, is_field: true)
  long_name(1000, 30, is_field: false)
  long_name(10_000, 18, is_field: true)
  many_lists(1_000_000)
  lists_in_recursion(1000)
  many_traced_calls()
  many_records(1_000_000)
  wide_record(1_000_000)
  deep_record(1_000_000)
  large_program(60_000)
}
