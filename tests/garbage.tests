// Draws recursive functions that use large lists, called pages, in every way that they can, but
// hold none of them when they call themselves. They do hold small values then, in every way too. So
// the machine has to agree with the model, and in the memory of a few pages.
import namedcalls {
  Argument, Expression, Parameter, Statement, Value, add, assign, call, equal, field, function,
  give, int, item, less, list, literal, receive, record, repeat_while, result_at, size, subtract,
  variable, when,
}
import ./comparison { Comparison, host_note }
import ./dice { Dice }
import ./helpers { memory_of, noting, unused_variables }
import ./model { Function, Model, name_of }

const depth = 40

type Generator { dice: Dice, variables: List<Text> = [] }

fn n() -> Expression { variable("n") }
fn page() -> Expression { call(function("fetch")) }

// Something small, though a page may be used on the way.
fn Generator.value(edit self, nesting: Int = 1) -> Expression {
  match @dice.below(if nesting > 0 { 10 } else { 8 }) {
    0 => int(@dice.fresh())
    1 => variable(if @dice.one_in(2) { "n" } else { "own" })
    2 => add(int(1 << 62), add(n(), int(@dice.fresh())))
    3 => list([n(), int(@dice.fresh())])
    4 => record([("a", n()), ("b", variable("own"))])
    5 => size(page())
    6 => size(list(@among(page(), 0)))
    7 => item(list([list([n()]), variable(if @dice.one_in(2) { "more" } else { "names" })]), int(0))
    8 => size(call(function("pack"), @arguments(page(), 0)))
    else => @around(@value(0), nesting - 1)
  }
}

fn Generator.among(edit self, take inner: Expression, nesting: Int) -> List<Expression> {
  var parts = List.filled_by(@dice.below(if nesting > 0 { 4 } else { 2 }), _ => @value(nesting))
  parts.insert(@dice.below(parts.size + 1), inner)
  parts
}

fn Generator.arguments(edit self, take inner: Expression, nesting: Int) -> List<Argument> {
  @among(inner, nesting).map(part => match @dice.below(7) {
    0 => Argument.spread(list([part]))
    1 => :spread_record(record([("k{@dice.fresh()}", part)]))
    2 | 3 => :named("k{@dice.fresh()}", part)
    else => :positional(part)
  })
}

// An expression that has to wait for `inner`.
fn Generator.around(edit self, take inner: Expression, nesting: Int) -> Expression {
  match @dice.below(5) {
    0 => list(@among(inner, nesting))
    1 => record(@among(inner, nesting).map(part => ("k{@dice.fresh()}", part)))
    2 => item(list([@value(nesting)]), subtract(size(list([inner])), int(1)))
    3 => call(field(record([("a", function("pack"))]), "a"), @arguments(inner, nesting))
    else => call(function("pack"), @arguments(inner, nesting))
  }
}

fn Generator.target(edit self) -> Text {
  name = "v{@dice.below(5)}"
  @variables.push_unique(name)
  name
}

fn Generator.report(self) -> Statement { noting(list(@variables.map(name => variable(name)))) }

// No page is held once these have ended.
fn Generator.statements(edit self) -> List<Statement> {
  match @dice.below(6) {
    0 => {
      name = @target()
      [assign(name, page()), assign(name, if @dice.one_in(2) { literal(:nil) } else { @value() })]
    }
    1 => @in_block([assign("page", page()), assign("again", list([variable("page")]))])
    2 => [receive([], function("pack"), @arguments(page(), 0))]
    3 => []
    else => [assign(@target(), @value())]
  }
}

// Runs the block once.
fn Generator.in_block(edit self, take block: List<Statement>) -> List<Statement> {
  match @dice.below(3) {
    0 => [when(less(int(0), size(list(@among(page(), 0)))), block, [@report()])]
    1 => [when(equal(n(), int(0)), [], block)]
    else => {
      flag = "flag{@dice.fresh()}"
      block.insert(0, assign(flag, literal(:bool(false))))
      [assign(flag, literal(:bool(true))), repeat_while(variable(flag), block)]
    }
  }
}

// Statements that make the recursive call once.
fn Generator.recursion(edit self, nesting: Int) -> List<Statement> {
  var body = List.filled_by(@dice.below(4), _ => @statements()).flatten()
  var arguments = if @dice.one_in(3) { List<Argument>() } else { @arguments(@value(), 1) }
  arguments.insert(0, :positional(subtract(n(), int(1))))
  var deeper = call(function("f"), arguments)
  match @dice.below(if nesting > 0 { 6 } else { 4 }) {
    0 => body.push(
      receive([result_at(@dice.below(3), @target(), Value.nil)], function("f"), arguments)
    )
    1 => {
      // The left side has to wait for the call.
      condition = if @dice.one_in(2) {
        less(subtract(int(depth), n()), deeper)
      } else {
        equal(subtract(n(), int(1)), deeper)
      }

      body.push(when(condition, [@report()]))
    }
    2 | 3 => {
      for _ in 0..@dice.below(3) { deeper = @around(deeper, 1) }
      body.push(assign(@target(), deeper))
    }
    else => {
      outer_count = @variables.size
      block = @recursion(nesting - 1)
      @variables.truncate(outer_count)
      body.append(@in_block(block))
    }
  }

  if @dice.one_in(2) { body.push(@report()) }
  body
}

// With more than a few of them, a call needs a long plan.
fn Generator.parameters(edit self) -> List<Parameter> {
  count = if @dice.one_in(4) { 9 } else { @dice.below(3) }
  var parameters = List.filled_by(count, at => Parameter.optional("p{at}", :int(at)))
  parameters.insert(@dice.below(count + 1), :rest("more"))
  parameters + [Parameter.named_rest("names")]
}

fn listed(parameters: [Parameter]) -> Expression {
  list(parameters.map(each => variable(name_of(each))))
}

// f(n, …) recurses, and pack(…) gives a list of its parameters.
fn Generator.functions(edit self) -> List<Function> {
  var parameters = [Parameter.required("n")].list() + @parameters()
  parameters.insert(parameters.size - 1, :optional_from("all", "more"))
  packed = @parameters()

  // These leave the function to the interpreter.
  padding = unused_variables(if @dice.one_in(10) { 240 } else { 0 })
  var body = [when(equal(n(), int(0)), [give([n(), n()])]), assign("own", list([n()]))].list()
  body.append(padding + @recursion(2))
  body.push(noting(listed(parameters)))
  body.push(give([n(), list(@variables.map(name => variable(name)))]))
  [
    Function { name: "f", parameters, results: ["n", "variables"], body },
    Function { name: "pack", parameters: packed, results: ["all"], body: [give([listed(packed)])] },
    host_note([]),
  ]
}

// Compares a run with the model's, and returns the memory that the machine has come to.
fn memory_for(seed: u64, page_size: Size) -> Int {
  var generator = Generator { dice: Dice(seed) }
  fetch = Function {
    name: "fetch",
    parameters: [:optional("page", :list(List.filled(page_size, Value.nil)))],
    results: ["page"],
    body: none,
  }

  var both = Comparison(Model { functions: generator.functions() + [fetch] })
  expect both.run("f", [:int(depth)]) is :gave(_)
  memory_of(both.machine)
}

// With empty pages, collections happen as the script makes its own values. With large ones, they
// happen as it calls the host. A machine leaves room for garbage in proportion to all that it has.
test "a recursion keeps all that's held, and its memory doesn't grow with what isn't" (seed: u64) {
  set_time_limit(120s)
  page_size = 1000
  expect memory_for(seed, page_size) < 3 * memory_for(seed, 0) + 10 * 8 * page_size
}
