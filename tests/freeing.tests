// Checks that a machine keeps the lists, records and large ints that are held, and frees the
// others, however many runs it makes and however deep their calls go.
import namedcalls {
  Argument, Expression, Fault, Machine, Parameter, Program, Statement, Value, add, assign, call,
  equal, field, function, give, int, item, less, list, literal, receive, record, repeat_while,
  result_at, size, subtract, variable, when,
}
import ./comparison { Comparison, host_note }
import ./dice { Dice }
import ./helpers { ints, machine_with_main, memory_of, noting, numbers, unused_variables }
import ./model { Function, Model, name_of }
import ./programs {
  counter, deeper, dropping_bodies, fetched, holding_body, looping, recursion, wrappers,
}

// The ways that the host can give a machine one list after another. Only with `to_be_wrapped` does
// the script make lists of its own, which would start collections by themselves.
type Way =
  | by_position
  | by_name
  | to_rest
  | in_refused_runs
  | fetched_in_one_run
  | fetched_in_many
  | to_be_wrapped

fn Way.give_lists(self, edit machine: Machine, items: List<Value>, times: Size) {
  given = Value.list(items)
  if self == :fetched_in_one_run {
    expect machine.run_with("total", ints([times]), [], (_, _) => [given])
      == ints([times * items.size])
    return
  }

  for _ in 0..times {
    match self {
      :by_position => expect machine.run("count", [given]) == ints([items.size])
      :by_name => expect machine.run("count", named: [("items", given)]) == ints([items.size])
      :to_rest => expect machine.run("count_rest", [given, given]) == ints([2])
      :to_be_wrapped => expect machine.run("wrap", [given]) == [:list([given])]
      :in_refused_runs => expect machine.run("count_rest", [
        given,
        :function("unknown"),
      ]) fails Fault { problem: :unknown_function(_), .. }
      :fetched_in_one_run | :fetched_in_many =>
        expect machine.run_with("total", ints([1]), [], (_, _) => [given]) == ints([items.size])
    }
  }
}

test "a machine's memory doesn't grow with the number of lists that the host has given it" {
  set_time_limit(120s)
  items = each(
    List.filled(100, Value.int(7)),
    List.filled(10, Value.list([:list([]), :int(Int.max_value())])),
    List.filled(10, numbers([("a", 1), ("b", 2)])),
    List<Value>(),
  )

  way = each(Way.all)
  var machine = counter()
  way.give_lists(edit machine, items, 2000)
  settled = memory_of(machine)
  way.give_lists(edit machine, items, 10_000)
  expect memory_of(machine) == settled and settled < 40_000
}

test "a named rest that's kept lasts as long as it's held, and no longer" {
  var machine = looping(
    wrappers(),
    call(function("keep"), [:named("a", list([int(1)]))]),
    call(function("keep"), [:named("b", list([variable("i")]))]),
  )

  _ = machine.run("main", ints([2000]))
  settled = memory_of(machine)
  expect "{machine.run("main", ints([20_000]))}" == "[\{b: [19999]}, \{a: [1]}]"
  expect memory_of(machine) == settled
}

test "a machine's memory doesn't grow with the records that the host has it spread or collect" {
  var machine = Machine.new(wrappers()), settled = 0
  for n in 0..10_000 {
    if n == 2000 { settled = memory_of(machine) }
    expect machine.run("apply", [numbers([("a", n), ("b", 2)])]) == ints([n - 2])
    expect machine.run("traced", [:function("minus")], [("a", :int(n))]) == ints([n - 1])
  }

  expect memory_of(machine) == settled
}

test "lists from the host and from defaults survive collections" {
  // churn(n, kept = [8]) makes n lists that it drops.
  var program = Program.new()
  i = variable("i")
  program.define(
    "churn",
    [:required("n"), :optional("kept", :list(ints([8])))],
    ["kept"],
    [
      assign("i", int(0)),
      repeat_while(less(i, variable("n")), [
        assign("kept", item(list([i, list([i]), variable("kept")]), int(2))),
        assign("i", add(i, int(1))),
      ]),
      give([variable("kept")]),
    ],
  )

  var machine = Machine.new(program)
  given = Value.list([:list(ints([1, 2])), :function("churn")])
  for _ in 0..2 {
    expect machine.run("churn", [:int(3000), given]) == [given]
    expect machine.run("churn", ints([3000])) == [:list(ints([8]))]
  }
}

test "large ints keep their values through collections" {
  (i, large) = (variable("i"), variable("large"))
  var machine = machine_with_main(Program.new(), [
    assign("i", int(0)),
    assign("large", int(Int.max_value())),
    assign("kept", list([subtract(int(0), large)])),
    repeat_while(less(i, int(3000)), [
      assign("large", item(list([i, subtract(large, int(1))]), int(1))),
      assign("i", add(i, int(1))),
    ]),
    give([add(large, item(variable("kept"), int(0)))]),
  ])

  for _ in 0..2 { expect machine.run("main") == ints([-3000]) }
}

// test/large.stet has the same scripts with larger lists.
const page_size = 2000
const page_bytes = 8 * page_size

fn n() -> Expression { variable("n") }

// Runs a `recursion`, and returns its result and the memory that the machine has come to.
fn recursing(depth: Size, take last: Expression, take body: List<Statement>) -> (Value, Int) {
  var machine = recursion(last, body)
  page = Value.list(List.filled(page_size, Value.int(7)))
  (machine.run_with("f", ints([depth]), [], (_, _) => [page])[0], memory_of(machine))
}

test "a recursion doesn't keep the lists that it has finished with" {
  (_, body) = each(dropping_bodies())
  (total, memory) = recursing(100, int(0), body)
  expect total == :int(100 * page_size)
  expect memory < 5 * page_bytes
}

test "a list that an expression is waiting to use outlasts the calls below it" {
  (chain, _) = recursing(2, list([]), [give([list([list([n()]), size(fetched()), deeper()])])])
  expect "{chain}" == "[[2], {page_size}, [[1], {page_size}, []]]"
}

test "a list in a variable outlasts the calls below it" {
  expect recursing(100, int(0), holding_body()).0 == :int(100 * page_size)
}

// The rest of this file draws recursive functions that use large lists, called pages, in every way
// that they can, but hold none of them when they call themselves. They do hold small values then,
// in every way too. So the machine has to agree with the model, and in the memory of a few pages.

const drawn_depth = 40

type Generator { dice: Dice, variables: List<Text> = [] }

// Something small, though a page may be used on the way.
fn Generator.value(edit self, nesting: Int = 1) -> Expression {
  match @dice.below(if nesting > 0 { 10 } else { 8 }) {
    0 => int(@dice.fresh())
    1 => variable(if @dice.one_in(2) { "n" } else { "own" })
    2 => add(int(1 << 62), add(n(), int(@dice.fresh())))
    3 => list([n(), int(@dice.fresh())])
    4 => record([("a", n()), ("b", variable("own"))])
    5 => size(fetched())
    6 => size(list(@among(fetched(), 0)))
    7 => item(list([list([n()]), variable(if @dice.one_in(2) { "more" } else { "names" })]), int(0))
    8 => size(call(function("pack"), @arguments(fetched(), 0)))
    else => @around(@value(0), nesting - 1)
  }
}

fn Generator.among(edit self, take inner: Expression, nesting: Int) -> List<Expression> {
  var parts = List.filled_by(@dice.below(if nesting > 0 { 4 } else { 2 }), _ => @value(nesting))
  parts.insert(@dice.below(parts.size + 1), inner)
  parts
}

fn Generator.arguments(edit self, take inner: Expression, nesting: Int) -> List<Argument> {
  @among(inner, nesting).map(part => match @dice.below(7) {
    0 => Argument.spread(list([part]))
    1 => :spread_record(record([("k{@dice.fresh()}", part)]))
    2 | 3 => :named("k{@dice.fresh()}", part)
    else => :positional(part)
  })
}

// An expression that has to wait for `inner`.
fn Generator.around(edit self, take inner: Expression, nesting: Int) -> Expression {
  match @dice.below(5) {
    0 => list(@among(inner, nesting))
    1 => record(@among(inner, nesting).map(part => ("k{@dice.fresh()}", part)))
    2 => item(list([@value(nesting)]), subtract(size(list([inner])), int(1)))
    3 => call(field(record([("a", function("pack"))]), "a"), @arguments(inner, nesting))
    else => call(function("pack"), @arguments(inner, nesting))
  }
}

fn Generator.target(edit self) -> Text {
  name = "v{@dice.below(5)}"
  @variables.push_unique(name)
  name
}

fn Generator.report(self) -> Statement { noting(list(@variables.map(name => variable(name)))) }

// No page is held once these have ended.
fn Generator.statements(edit self) -> List<Statement> {
  match @dice.below(6) {
    0 => {
      name = @target()
      [
        assign(name, fetched()),
        assign(name, if @dice.one_in(2) { literal(:nil) } else { @value() }),
      ]
    }
    1 => @in_block([assign("page", fetched()), assign("again", list([variable("page")]))])
    2 => [receive([], function("pack"), @arguments(fetched(), 0))]
    3 => []
    else => [assign(@target(), @value())]
  }
}

// Runs the block once.
fn Generator.in_block(edit self, take block: List<Statement>) -> List<Statement> {
  match @dice.below(3) {
    0 => [when(less(int(0), size(list(@among(fetched(), 0)))), block, [@report()])]
    1 => [when(equal(n(), int(0)), [], block)]
    else => {
      flag = "flag{@dice.fresh()}"
      block.insert(0, assign(flag, literal(:bool(false))))
      [assign(flag, literal(:bool(true))), repeat_while(variable(flag), block)]
    }
  }
}

// Statements that make the recursive call once.
fn Generator.recursion(edit self, nesting: Int) -> List<Statement> {
  var body = List.filled_by(@dice.below(4), _ => @statements()).flatten()
  var arguments = if @dice.one_in(3) { List<Argument>() } else { @arguments(@value(), 1) }
  arguments.insert(0, :positional(subtract(n(), int(1))))
  var inner_call = call(function("f"), arguments)
  match @dice.below(if nesting > 0 { 6 } else { 4 }) {
    0 => body.push(
      receive([result_at(@dice.below(3), @target(), Value.nil)], function("f"), arguments)
    )
    1 => {
      // The left side has to wait for the call.
      condition = if @dice.one_in(2) {
        less(subtract(int(drawn_depth), n()), inner_call)
      } else {
        equal(subtract(n(), int(1)), inner_call)
      }

      body.push(when(condition, [@report()]))
    }
    2 | 3 => {
      for _ in 0..@dice.below(3) { inner_call = @around(inner_call, 1) }
      body.push(assign(@target(), inner_call))
    }
    else => {
      outer_count = @variables.size
      block = @recursion(nesting - 1)
      @variables.truncate(outer_count)
      body.append(@in_block(block))
    }
  }

  if @dice.one_in(2) { body.push(@report()) }
  body
}

// With more than a few of them, a call needs a long plan.
fn Generator.parameters(edit self) -> List<Parameter> {
  count = if @dice.one_in(4) { 9 } else { @dice.below(3) }
  var parameters = List.filled_by(count, at => Parameter.optional("p{at}", :int(at)))
  parameters.insert(@dice.below(count + 1), :rest("more"))
  parameters + [Parameter.named_rest("names")]
}

fn listed(parameters: [Parameter]) -> Expression {
  list(parameters.map(each => variable(name_of(each))))
}

// f(n, …) recurses, and pack(…) gives a list of its parameters.
fn Generator.functions(edit self) -> List<Function> {
  var parameters = [Parameter.required("n")].list() + @parameters()
  parameters.insert(parameters.size - 1, :optional_from("all", "more"))
  packed = @parameters()

  // These leave the function to the interpreter.
  padding = unused_variables(if @dice.one_in(10) { 240 } else { 0 })
  var body = [when(equal(n(), int(0)), [give([n(), n()])]), assign("own", list([n()]))].list()
  body.append(padding + @recursion(2))
  body.push(noting(listed(parameters)))
  body.push(give([n(), list(@variables.map(name => variable(name)))]))
  [
    Function { name: "f", parameters, results: ["n", "variables"], body },
    Function { name: "pack", parameters: packed, results: ["all"], body: [give([listed(packed)])] },
    host_note([]),
  ]
}

// Compares a run with the model's, and returns the memory that the machine has come to.
fn memory_for(seed: u64, item_count: Size) -> Int {
  var generator = Generator { dice: Dice(seed) }
  fetch = Function {
    name: "fetch",
    parameters: [:optional("page", :list(List.filled(item_count, Value.nil)))],
    results: ["page"],
    body: none,
  }

  var both = Comparison(Model { functions: generator.functions() + [fetch] })
  expect both.run("f", [:int(drawn_depth)]) is :gave(_)
  memory_of(both.machine)
}

// With empty pages, collections happen as the script makes its own values. With large ones, they
// happen as it calls the host. A machine leaves room for garbage in proportion to all that it has.
test "a recursion keeps all that's held, and its memory doesn't grow with what isn't" (seed: u64) {
  set_time_limit(120s)
  item_count = 1000
  expect memory_for(seed, item_count) < 3 * memory_for(seed, 0) + 10 * 8 * item_count
}
