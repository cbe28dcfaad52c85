// Builds functions that nest as deeply as they may. test/stack.sh runs it with a small stack.
import namedcalls {
  Expression, Machine, Program, Statement, Value, add, call, function, give, list, record, variable,
}

const max_level = 10_000
const refusal = "in main: nests deeper than 10000 levels"

// How many levels there's room for between a `give` and the innermost expression.
const most = max_level - 2

fn check(outcome: Str, expected: Str, what: Str) {
  if outcome != expected { panic("{what}: expected {expected}, but got {outcome}") }
}

// The program has id(a), pack(...items), keep(**names) and main(n).
fn built(take body: List<Statement>) -> Machine {
  var program = Program.new()
  program.define("id", [:required("a")], ["a"], [give([variable("a")])])
  program.define("pack", [:rest("items")], ["items"], [give([variable("items")])])
  program.define("keep", [:named_rest("names")], ["names"], [give([variable("names")])])
  program.define("main", [:required("n")], ["result"], body)
  Machine.new(program)
}

fn outcome_of_building(take body: List<Statement>) -> Text {
  _ = built(body) catch error { return error.text() }
  "a machine"
}

fn giving(count: Size, around: fn(take Expression) -> Expression) -> List<Statement> {
  var nested = variable("n")
  for _ in 0..count { nested = around(nested) }
  [give([nested])]
}

fn check_run(what: Str, n: Value, result: Str, around: fn(take Expression) -> Expression) {
  var machine = built(giving(most, around))
  check(machine.run("main", [n])[0].text(), result, what)
  check(outcome_of_building(giving(most + 1, around)), refusal, what)
}

fn main() {
  (id, pack, keep, n) = (function("id"), function("pack"), function("keep"), variable("n"))
  (items, fields) = (Value.list([:int(1), :int(2)]), Value.record([("a", :int(1))]))
  check_run("positional", :int(1), "1", (take inner) => call(id, [:positional(inner)]))
  check_run("named", :int(1), "1", (take inner) => call(id, [:named("a", inner)]))
  check_run("spread lists", items, "[1, 2]", (take inner) => call(pack, [:spread(inner)]))
  check_run("spread records", fields, "\{a: 1}", (take inner) => call(keep, [
    :spread_record(inner),
  ]))
  check_run("sums to the left", :int(1), "9999", (take inner) => add(inner, n))
  check_run("sums to the right", :int(1), "9999", (take inner) => add(n, inner))
  check(outcome_of_building(giving(most, (take inner) => list([inner]))), "a machine", "lists")
  check(
    outcome_of_building(giving(most, (take inner) => record([("a", inner)]))),
    "a machine",
    "records",
  )
}
