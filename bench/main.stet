// Times each kind of call, in a script loop that makes one call on each pass. The optional argument
// is the number of passes.
import namedcalls {
  Argument, Expression, Machine, Program, Statement, Value, add, assign, call, function, give, int,
  item, less, literal, receive, remainder, repeat_while, result_named, variable,
}

const target_count = 16

// Each f0(a, b, c = 3, d = 4), f1(…) and so on gives (first: a, last: d). first(...items) gives
// items[0]. pass(f, ...args) gives f(...args), and traced(f, ...args, **names) gives
// f(...args, **names). twice(a, b, c = a, d = b) gives a.
fn looping(take statement: Statement) -> Machine {
  var program = Program.new()
  for number in 0..target_count {
    program.define(
      "f{number}",
      [:required("a"), :required("b"), :optional("c", :int(3)), :optional("d", :int(4))],
      ["first", "last"],
      [give([variable("a"), variable("d")])],
    )
  }

  program.define(
    "twice",
    [:required("a"), :required("b"), :optional_from("c", "a"), :optional_from("d", "b")],
    ["first"],
    [give([variable("a")])],
  )
  program.define("first", [:rest("items")], ["first"], [give([item(variable("items"), int(0))])])
  (f, args) = (variable("f"), Argument.spread(variable("args")))
  program.define("pass", [:required("f"), :rest("args")], ["first"], [give([call(f, [args])])])
  program.define(
    "traced",
    [:required("f"), :rest("args"), :named_rest("names")],
    ["first"],
    [give([call(f, [args, :spread_record(variable("names"))])])],
  )
  program.define(
    "main",
    [:required("passes")],
    ["x"],
    [
      assign("i", int(0)),
      assign("x", int(0)),
      repeat_while(less(variable("i"), variable("passes")), [
        statement,
        assign("i", add(variable("i"), int(1))),
      ]),
      give([variable("x")]),
    ],
  )

  Machine.new(program)
}

fn calling(take callee: Expression, take arguments: List<Argument>) -> Statement {
  assign("x", call(callee, arguments))
}

fn cases() -> List<(Text, Statement)> {
  i = variable("i")
  positional = List.filled(4, Argument.positional(i))
  backward = ["d", "c", "b", "a"].map(name => Argument.named(name, i))
  f0: List<Argument> = [:positional(function("f0"))]
  options = literal(:record([("b", :nil), ("c", :nil), ("d", :nil)]))
  targets = literal(:list(List.filled_by(target_count, number => Value.function("f{number}"))))
  [
    ("no call", assign("x", i)),
    ("4 by position", calling(function("f0"), positional)),
    ("4 by name, backward", calling(function("f0"), backward)),
    ("2 by position, 2 defaults", calling(function("f0"), [:positional(i), :positional(i)])),
    ("2 by position, 2 from those", calling(function("twice"), [:positional(i), :positional(i)])),
    (
      "1 by position, 3 spread",
      calling(function("f0"), [:positional(i), :spread(literal(:list([:nil, :nil, :nil])))]),
    ),
    (
      "1 by position, 3 from a record",
      calling(function("f0"), [:positional(i), :spread_record(options)]),
    ),
    ("4 passed on by position", calling(function("pass"), f0 + positional)),
    ("4 passed on by name", calling(function("traced"), f0 + backward)),
    (
      "2 passed on each way",
      calling(function("traced"), f0 + copy positional[..2] + copy backward[..2]),
    ),
    ("4 to a rest parameter", calling(function("first"), positional)),
    (
      "2 results by name",
      receive([result_named("last", "y"), result_named("first", "x")], function("f0"), positional),
    ),
    (
      "4 by name, {target_count} targets in turn",
      calling(item(targets, remainder(i, int(target_count))), backward),
    ),
  ]
}

fn main() -> u8 {
  passes = (Env.args().first() else "20000000").to_int() else 0
  if passes < 1 {
    Log.line("usage: bench [PASSES]")
    return 2
  }

  for (name, statement) in cases() {
    var machine = looping(statement)
    start = Clock.monotonic()
    results = machine.run("main", [:int(passes)])
    nanoseconds = (Clock.monotonic() - start).float_seconds() * 1e9 / F64(passes)
    if results != [:int(passes - 1)] { panic("the last call gave the wrong result") }
    Console.print(
      "{name.pad_end(32)}{nanoseconds.to_fixed(1).pad_start(6)} ns a pass, plans: {machine.plan_count()}"
    )
  }

  0
}
