// Builds functions that nest as deeply as they may. test/stack.sh runs it with a small stack.
//
// Each level takes its own share of the stack, so no mix of ways to nest takes more than the worst
// way does by itself.
import namedcalls {
  Argument, Expression, Machine, Operator, Program, Statement, Value, call, field, function, give,
  has_field, int, list, literal, record, repeat_while, size, variable, when,
}

const max_level = 10_000
const refusal = "in main: nests deeper than 10000 levels"

// How many levels there's room for between a statement and the innermost expression.
const most = max_level - 2

// Every place where an expression can hold another. The parts beside it vary too, since they decide
// which way the compiler goes.
type Place =
  | left(Operator, right: Expression)
  | right(Operator, left: Expression)
  | listed
  | sized
  | recorded
  | field
  | has_field
  | callee(List<Argument>)
  | argument(Passing, callee: Expression, others: List<Argument>)

type Passing = positional | named | spread | spread_record

// Every place where a statement can hold another.
type Block = then | otherwise | loop_body

fn all_places() -> List<Place> {
  var places: List<Place> = [:listed, :sized, :recorded, :field, :has_field]
  for operator in Operator.all {
    for other in [variable("n"), int(1), literal(:nil)] {
      places.append([:left(operator, other), :right(operator, other)])
    }
  }

  argument_lists: List<List<Argument>> = [[], [:spread(variable("n"))]]
  for others in argument_lists {
    places.push(:callee(others))
    for passing in Passing.all {
      for callee in [function("id"), variable("n")] {
        places.push(:argument(passing, callee, others))
      }
    }
  }

  places
}

fn Place.around(self, take inner: Expression) -> Expression {
  match self {
    :left(operator, right) => :binary(operator, inner, right)
    :right(operator, left) => :binary(operator, left, inner)
    :listed => list([inner])
    :sized => size(inner)
    :recorded => record([("a", inner)])
    :field => field(inner, "a")
    :has_field => has_field(inner, "a")
    :callee(arguments) => call(inner, arguments)
    :argument(passing, callee, others) => {
      var arguments = others
      arguments.push(passing.of(inner))
      call(callee, arguments)
    }
  }
}

fn Passing.of(self, take value: Expression) -> Argument {
  match self {
    :positional => :positional(value)
    :named => :named("a", value)
    :spread => :spread(value)
    :spread_record => :spread_record(value)
  }
}

// Where it can, the statement gives if `inner` does, so that the compiler has to look inside to
// see whether the function always gives.
fn Block.around(self, take inner: Statement) -> Statement {
  n = variable("n")
  match self {
    :then => when(n, [inner], [give([n])])
    :otherwise => when(n, [give([n])], [inner])
    :loop_body => repeat_while(n, [inner])
  }
}

fn Place.nesting(self, count: Size, take innermost: Expression) -> List<Statement> {
  var nested = innermost
  for _ in 0..count { nested = @around(nested) }
  [give([nested])]
}

fn Block.nesting(self, count: Size, take innermost: Expression) -> List<Statement> {
  var nested = give([innermost])
  for _ in 0..count { nested = @around(nested) }
  [nested, give([variable("n")])]
}

// The program has id(a), pack(...items), keep(**names) and main(n).
fn built(take body: List<Statement>) -> Machine {
  var program = Program.new()
  program.define("id", [:required("a")], ["a"], [give([variable("a")])])
  program.define("pack", [:rest("items")], ["items"], [give([variable("items")])])
  program.define("keep", [:named_rest("names")], ["names"], [give([variable("names")])])
  program.define("main", [:required("n")], ["result"], body)
  Machine.new(program)
}

fn outcome_of_building(take body: List<Statement>) -> Text {
  _ = built(body) catch error { return error.text() }
  "a machine"
}

fn check(outcome: Str, expected: Str) {
  if outcome != expected { panic("expected {expected}, but got {outcome}") }
}

// `nesting` returns a body with that many levels around an expression.
fn check_builds(nesting: fn(Size, Expression) -> List<Statement>) {
  var constant = Value.nil
  for _ in 0..max_level { constant = :list([:record([("a", constant)])]) }

  check(outcome_of_building(nesting(most, variable("n"))), "a machine")
  check(outcome_of_building(nesting(most, literal(constant))), "a machine")
  check(
    outcome_of_building(nesting(most, variable("x"))),
    "in main: variable 'x' has no value here",
  )
  check(outcome_of_building(nesting(most + 1, variable("n"))), refusal)
  check(outcome_of_building(nesting(10 * most, variable("n"))), refusal)
}

fn check_runs(place: Place, n: Value, result: Str) {
  var machine = built(place.nesting(most, variable("n")))
  check(machine.run("main", [n])[0].text(), result)
  check(outcome_of_building(place.nesting(most + 1, variable("n"))), refusal)
}

fn main() {
  // After a crash, the last line that was printed says which way of nesting it was.
  for place in all_places() {
    Console.print("{place}")
    check_builds((count, innermost) => place.nesting(count, innermost))
  }

  for block in Block.all {
    Console.print("{block}")
    check_builds((count, innermost) => block.nesting(count, innermost))
  }

  check_runs(:argument(:positional, function("id"), []), :int(1), "1")
  check_runs(:argument(:named, function("id"), []), :int(1), "1")
  check_runs(:argument(:spread, function("pack"), []), :list([:int(1), :int(2)]), "[1, 2]")
  check_runs(:argument(:spread_record, function("keep"), []), :record([("a", :int(1))]), "\{a: 1}")
  check_runs(:left(:add, variable("n")), :int(1), "9999")
  check_runs(:right(:add, variable("n")), :int(1), "9999")
}
