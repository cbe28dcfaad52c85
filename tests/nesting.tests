// Tries programs that nest as deeply as they may, and deeper. test/large.stet goes deeper still.
import namedcalls {
  BuildError, Machine, Program, Statement, add, call, equal, function, give, int, variable, when,
}
import ./helpers { ints }

const refusal = "in main: nests deeper than 10000 levels"

// The program has id(a) and main(n).
fn built(take body: List<Statement>) -> Machine fails BuildError {
  var program = Program.new()
  program.define("id", [:required("a")], ["a"], [give([variable("a")])])
  program.define("main", [:required("n")], ["result"], body)
  Machine.new(program)
}

fn sum_of(terms: Size) -> List<Statement> {
  var sum = variable("n")
  for _ in 1..terms { sum = add(sum, variable("n")) }
  [give([sum])]
}

test "a sum can have 9,999 terms" {
  var machine = built(sum_of(9999))
  expect machine.run("main", ints([1])) == ints([9999])
  expect built(sum_of(10_000)) fails BuildError(error) and error.text() == refusal
}

fn nested_calls(count: Size) -> List<Statement> {
  var nested = variable("n")
  for _ in 0..count { nested = call(function("id"), [:named("a", nested)]) }
  [give([nested])]
}

test "9,998 calls can be each other's arguments" {
  var machine = built(nested_calls(9998))
  expect machine.run("main", ints([7])) == ints([7])
  expect built(nested_calls(9999)) fails BuildError(error) and error.text() == refusal
}

fn chain_of(count: Size) -> List<Statement> {
  var next = give([int(-1)])
  for k in reverse 0..count {
    next = when(equal(variable("n"), int(k)), [give([int(k)])], [next])
  }

  [next]
}

test "a chain can have 9,998 whens" {
  var machine = built(chain_of(9998))
  expect machine.run("main", ints([9997])) == ints([9997])
  expect machine.run("main", ints([9998])) == ints([-1])
  expect built(chain_of(9999)) fails BuildError(error) and error.text() == refusal
}
