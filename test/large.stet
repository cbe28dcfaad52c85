// Runs the machine on inputs that are too large for ordinary tests.
import namedcalls {
  Argument, Expression, Fault, Machine, Options, Parameter, Program, Value, add, assign, call,
  equal, function, give, int, item, less, list, repeat_while, size, subtract, variable, when,
}

fn check(is_right: Bool, what: Str) {
  if not is_right { panic("wrong: {what}") }
  Console.print("ok: {what}")
}

fn computed(number: Int) -> Expression { add(int(number), int(0)) }

// Each argument is one place away from its parameter, which makes a single long cycle.
fn many_names(count: Size) {
  var program = Program.new()
  program.define(
    "f",
    List.filled_by(count, at => Parameter.required("p{at}")),
    ["all"],
    [give([list(List.filled_by(count, at => variable("p{at}")))])],
  )
  arguments =
    List.filled_by(count, at => Argument.named("p{(at + 1) % count}", computed((at + 1) % count)))
  program.define("main", [], ["all"], [give([call(function("f"), arguments)])])

  var machine = Machine.new(program)
  check(
    machine.run("main") == [:list(List.filled_by(count, at => Value.int(at)))],
    "{count} named arguments",
  )
}

fn long_spread(count: Size) {
  var program = Program.new()
  items = variable("items")
  program.define(
    "last",
    [:rest("items")],
    ["last"],
    [give([item(items, subtract(size(items), int(1)))])],
  )
  program.define(
    "main",
    [:required("items")],
    ["last"],
    [give([call(function("last"), [:spread(items)])])],
  )

  var machine = Machine.new(program)
  check(
    machine.run("main", [:list(List.filled_by(count, at => Value.int(at)))]) == [:int(count - 1)],
    "a spread of {count} items",
  )
}

// grow(n, ...items) calls itself with one more item each time, so each call has a new layout.
fn many_layouts(count: Size) {
  var program = Program.new()
  (n, items) = (variable("n"), variable("items"))
  program.define(
    "grow",
    [:required("n"), :rest("items")],
    ["size"],
    [
      when(equal(n, int(0)), [give([size(items)])]),
      give([
        call(function("grow"), [:positional(subtract(n, int(1))), :spread(items), :positional(n)]),
      ]),
    ],
  )

  var machine = Machine.new(program)
  for _ in 0..2 {
    check(
      machine.run("grow", [:int(count)]) == [:int(count)] and machine.plan_count() == count,
      "{count} layouts at one site",
    )
  }
}

fn runaway_recursion() {
  var program = Program.new()
  program.define("f", [], ["never"], [give([call(function("f"))])])

  var machine = Machine.new(program)
  _ = machine.run("f") catch fault {
    expected = Fault { function: "f", problem: :stack_overflow(Options {}.max_stack) }
    return check(fault == expected, "recursion up to the default limit")
  }

  panic("the recursion ended")
}

// Builds [count - 1, [count - 2, …]], and adds up its numbers.
fn long_chain(count: Size) {
  var program = Program.new()
  (i, chain, sum) = (variable("i"), variable("chain"), variable("sum"))
  program.define(
    "main",
    [],
    ["sum"],
    [
      assign("i", int(0)),
      assign("sum", int(0)),
      assign("chain", list([])),
      repeat_while(less(i, int(count)), [
        assign("chain", list([i, chain])),
        assign("i", add(i, int(1))),
      ]),
      repeat_while(less(int(0), size(chain)), [
        assign("sum", add(sum, item(chain, int(0)))),
        assign("chain", item(chain, int(1))),
      ]),
      give([sum]),
    ],
  )

  var machine = Machine.new(program)
  check(machine.run("main") == [:int(count * (count - 1) / 2)], "lists nested {count} deep")
}

// It takes well under a second, unless its time grows with the square of its size.
fn large_function(count: Size) {
  x = variable("x")
  var body = List.filled_by(count, at => assign("v{at}", int(at)))
  body.grow_by(count, when(less(x, x), [assign("local", x)]))
  body.push(give([variable("v{count - 1}")]))

  start = Clock.monotonic()
  var program = Program.new()
  program.define("main", [:required("x")], ["last"], body)
  var machine = Machine.new(program)
  check(machine.run("main", [:int(0)]) == [:int(count - 1)], "{count} variables and blocks")
  check(Clock.monotonic() - start < 20s, "they're built and run within 20 s")
}

fn main() {
  many_names(10_000)
  long_spread(4_000_000)
  many_layouts(2500)
  runaway_recursion()
  long_chain(2_000_000)
  large_function(100_000)
}
