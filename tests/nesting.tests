// Tries programs that nest as deeply as they may, and deeper. test/large.stet goes deeper still.
import namedcalls {
  Argument, BuildError, Expression, Machine, Options, Program, Statement, Value, add, assign, call,
  equal, field, function, give, has_field, int, item, list, literal, multiply, receive, record,
  repeat_while, result_at, size, variable, when,
}
import ./helpers { ints }

const refusal = "in main: nests deeper than 10000 levels"

// The program has id(a) and main(n).
fn built(take body: List<Statement>) -> Machine fails BuildError {
  var program = Program.new()
  program.define("id", [:required("a")], ["a"], [give([variable("a")])])
  program.define("main", [:required("n")], ["result"], body)
  Machine.new(program)
}

fn sum_of(terms: Size) -> List<Statement> {
  var sum = variable("n")
  for _ in 1..terms { sum = add(sum, variable("n")) }
  [give([sum])]
}

test "a sum can have 9,999 terms" {
  var machine = built(sum_of(9999))
  expect machine.run("main", ints([1])) == ints([9999])
  expect built(sum_of(10_000)) fails BuildError(error) and error.text() == refusal
}

fn nested_calls(count: Size) -> List<Statement> {
  var nested = variable("n")
  for _ in 0..count { nested = call(function("id"), [:named("a", nested)]) }
  [give([nested])]
}

test "9,998 calls can be each other's arguments" {
  var machine = built(nested_calls(9998))
  expect machine.run("main", ints([7])) == ints([7])
  expect built(nested_calls(9999)) fails BuildError(error) and error.text() == refusal
}

fn chain_of(count: Size) -> List<Statement> {
  var next = give([int(-1)])
  for k in reverse 0..count {
    next = when(equal(variable("n"), int(k)), [give([int(k)])], [next])
  }

  [next]
}

test "a chain can have 9,998 whens" {
  var machine = built(chain_of(9998))
  expect machine.run("main", ints([9997])) == ints([9997])
  expect machine.run("main", ints([9998])) == ints([-1])
  expect built(chain_of(9999)) fails BuildError(error) and error.text() == refusal
}

// Between them, these three have every place where one part of a program can hold another. Each
// says how many levels deeper it puts what it holds.
table Wrapper   | levels: Size {
  left          | 1
  right         | 1
  listed        | 2
  sized         | 2
  callee        | 2
  positional    | 1
  named         | 1
  spread        | 2
  recorded      | 2
  asked         | 4
  spread_record | 2
}

table Holder      | levels: Size {
  given           | 1
  assigned        | 1
  when_condition  | 2
  loop_condition  | 2
  received_callee | 2
  received        | 1
  received_named  | 1
  received_spread | 2
  received_record | 2
}

// Each of these adds one level.
type Block = then | otherwise | loop_body

// Returns an expression whose value is 1, if `inner`'s is.
fn Wrapper.around(self, take inner: Expression) -> Expression {
  match self {
    :left => multiply(inner, int(1))
    :right => multiply(int(1), inner)
    :listed => item(list([int(0), inner]), int(1))
    :sized => size(list([inner]))
    :callee => call(id_at(inner), [:positional(int(1))])
    :positional => call(function("id"), [:positional(inner)])
    :named => call(function("id"), [:named("a", inner)])
    :spread => call(function("id"), [:spread(list([inner]))])
    :spread_record => call(function("id"), [:spread_record(record([("a", inner)]))])
    :recorded => field(record([("a", inner)]), "a")
    :asked => size(list([has_field(record([("a", inner)]), "a")]))
  }
}

fn id_at(take index: Expression) -> Expression {
  item(literal(:list([:nil, :function("id")])), index)
}

// Returns statements that give 1, if that's `inner`'s value.
fn Holder.around(self, take inner: Expression) -> List<Statement> {
  match self {
    :given => [give([inner])]
    :assigned => [assign("x", inner), give([variable("x")])]
    :when_condition => [when(equal(inner, int(1)), [give([int(1)])])]
    :loop_condition => [repeat_while(equal(inner, int(1)), [give([int(1)])])]
    :received_callee => giving_result(id_at(inner), :positional(int(1)))
    :received => giving_result(function("id"), :positional(inner))
    :received_named => giving_result(function("id"), :named("a", inner))
    :received_record => giving_result(function("id"), :spread_record(record([("a", inner)])))
    :received_spread => giving_result(function("id"), :spread(list([inner])))
  }
}

fn giving_result(take callee: Expression, take argument: Argument) -> List<Statement> {
  [receive([result_at(0, "x")], callee, [argument]), give([variable("x")])]
}

fn Block.around(self, take inner: List<Statement>) -> List<Statement> {
  match self {
    :then => [when(literal(:bool(true)), inner)]
    :otherwise => [when(literal(:bool(false)), [], inner)]
    :loop_body => [repeat_while(literal(:bool(true)), inner)]
  }
}

// The blocks take turns for `percent` of the levels, and the wrappers for the rest.
type Shape { blocks: List<Block>, holder: Holder, wrappers: List<Wrapper>, percent: Percent }
type Percent = Int where 0 <= it <= 100

// Returns statements that give 1, and whose deepest part is `leaf`, at exactly that level.
fn Shape.reaching(self, level: Size, take leaf: Expression) -> List<Statement> {
  spare = level - 1 - @holder.levels
  block_count = if @blocks.is_empty() { 0 } else { spare * @percent / 100 }
  var expression = leaf, missing = spare - block_count, turn = 0
  while missing > 0 {
    var wrapper = if @wrappers.is_empty() { Wrapper.left } else { @wrappers[turn % @wrappers.size] }
    if wrapper.levels > missing { wrapper = :left }
    expression = wrapper.around(expression)
    (missing, turn) = (missing - wrapper.levels, turn + 1)
  }

  var body = @holder.around(expression)
  for at in 0..block_count { body = @blocks[at % @blocks.size].around(body) }
  body.push(give([int(0)]))
  body
}

fn expect_limit(shape: Shape) {
  var machine = built(shape.reaching(10_000, variable("n")))
  for _ in 0..2 { expect machine.run("main", ints([1])) == ints([1]) }
  expect built(shape.reaching(10_001, variable("n"))) fails BuildError(error)
    and error.text() == refusal
}

test "any mix of 10,000 levels builds and runs, and one more is refused" (shape: Shape) {
  set_time_limit(120s)
  expect_limit(shape)
}

// Each has a lot of just one kind of nesting.
fn plain_shapes() -> List<Shape> {
  plain = Shape { blocks: [], holder: :given, wrappers: [], percent: 100 }
  Block.all.map(block => Shape { ..plain, blocks: [block] })
    + Holder.all.map(holder => Shape { ..plain, holder })
    + Wrapper.all.map(wrapper => Shape { ..plain, wrappers: [wrapper] })
}

test "each kind of nesting counts toward the limit, and is refused however deep it goes" {
  set_time_limit(120s)
  for shape in plain_shapes() {
    expect_limit(shape)
    expect built(shape.reaching(300_000, variable("n"))) fails BuildError(error)
      and error.text() == refusal
  }
}

test "nesting too deeply takes the place of any other flaw in the statements" {
  flawed: List<Statement> = [
    each(
      give([variable("unknown")]),
      give([function("unknown")]),
      give([]),
      assign("never_given", int(0)),
    ),
  ]
  [:give([sum])] = sum_of(10_000) else panic("it gives the sum")
  too_deep: List<Statement> = [assign("x", sum)]
  expect built(flawed) fails BuildError(error) and error.text() != refusal
  for body in [flawed + too_deep, too_deep + flawed] {
    expect built(body) fails BuildError(error) and error.text() == refusal
  }
}

test "a flaw in the parameters or in an earlier function comes before nesting too deeply" {
  var program = Program.new()
  program.define("main", [:required("a"), :required("a")], ["result"], sum_of(10_000))
  expect Machine.new(program) fails BuildError(error)
    and error.text() == "in main: 'a' is declared twice"

  program = Program.new()
  program.define("f", [], ["result"], [give([variable("y")])])
  program.define("main", [:required("n")], ["result"], sum_of(10_000))
  expect Machine.new(program) fails BuildError(error)
    and error.text() == "in f: variable 'y' has no value here"
}

// Every place where a program can have a constant.
type Place = operand | argument | spread | receiver_default | parameter_default

// Returns a program whose main() gives the constant.
fn Place.program(self, take constant: Value) -> Program {
  var program = Program.new()
  program.define("id", [:required("a")], ["a"], [give([variable("a")])])
  default: Value = if self == :parameter_default { constant } else { :nil }
  program.define("main", [:optional("x", default)], ["result"], match self {
    :operand => [give([literal(constant)])]
    :argument => giving_result(function("id"), :named("a", literal(constant)))
    :spread => giving_result(function("id"), :spread(literal(:list([constant]))))
    :receiver_default => [
      receive([result_at(1, "x", constant)], function("id"), [:positional(int(0))]),
      give([variable("x")]),
    ]
    :parameter_default => [give([variable("x")])]
  })

  program
}

test "a constant can have any depth, wherever it is" {
  set_time_limit(120s)
  depth = 2_000_000  // A simple recursion fits a million deep on a test's stack.
  var constant = Value.nil
  for at in 0..depth {
    constant = match at % 4 {
      0 => :list([constant])
      1 => :list([:int(at), constant])
      2 => :record([("a", constant), ("b", :nil)])
      else => :list([constant, :list([])])
    }
  }

  // They're compared as text, since `==` recurses.
  var machine = Machine.new(each(Place.all).program(constant), Options { max_nesting: depth })
  expect machine.run("main")[0].text() == constant.text()
}

test "a constant is one level, however deep its lists" {
  var constant = Value.list([])
  for _ in 0..20_000 { constant = :list([constant]) }
  shape = Shape { blocks: [:then], holder: :given, wrappers: [], percent: 50 }
  var machine = built(shape.reaching(9999, size(literal(constant))))
  expect machine.run("main", ints([0])) == ints([1])
  expect built(shape.reaching(10_000, size(literal(constant)))) fails BuildError(error)
    and error.text() == refusal
}
