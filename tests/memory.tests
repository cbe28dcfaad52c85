// Checks that lists from the host are freed once nothing holds them. The scripts here make no lists
// of their own, since that would start a collection too.
import namedcalls {
  Fault, Machine, Program, Value, add, assign, call, function, give, int, less, repeat_while, size,
  variable,
}
import sim
import ./helpers { ints }

// count(items) and count_rest(...items) give the size of `items`. total(n) adds up the size of the
// host's fetch() n times.
fn counter() -> Machine {
  var program = Program.new()
  (i, sum) = (variable("i"), variable("sum"))
  program.define("count", [:required("items")], ["size"], [give([size(variable("items"))])])
  program.define("count_rest", [:rest("items")], ["size"], [give([size(variable("items"))])])
  program.declare_host("fetch", [], ["items"])
  program.define(
    "total",
    [:required("n")],
    ["sum"],
    [
      assign("i", int(0)),
      assign("sum", int(0)),
      repeat_while(less(i, variable("n")), [
        assign("sum", add(sum, size(call(function("fetch"))))),
        assign("i", add(i, int(1))),
      ]),
      give([sum]),
    ],
  )

  Machine.new(program)
}

// The ways that the host can give a machine one list after another.
type Way = by_position | by_name | to_rest | in_refused_runs | fetched_in_one_run | fetched_in_many

fn Way.give_lists(self, edit machine: Machine, items: List<Value>, times: Size) {
  given = Value.list(items)
  if self == :fetched_in_one_run {
    expect machine.run_with("total", ints([times]), [], (_, _) => [given])
      == ints([times * items.size])
    return
  }

  for _ in 0..times {
    match self {
      :by_position => expect machine.run("count", [given]) == ints([items.size])
      :by_name => expect machine.run("count", named: [("items", given)]) == ints([items.size])
      :to_rest => expect machine.run("count_rest", [given, given]) == ints([2])
      :in_refused_runs => expect machine.run("count_rest", [
        given,
        :function("unknown"),
      ]) fails Fault { problem: :unknown_function(_), .. }
      :fetched_in_one_run | :fetched_in_many =>
        expect machine.run_with("total", ints([1]), [], (_, _) => [given]) == ints([items.size])
    }
  }
}

// The bytes that a copy of it takes, which covers all that it holds.
fn memory_of(machine: Machine) -> Int {
  var copies = List<Machine>()
  sim.bytes_allocated(() => copies.push(copy machine))
}

test "a machine's memory doesn't grow with the number of lists that the host has given it" {
  set_time_limit(120s)
  items = each(
    List.filled(100, Value.int(7)),
    List.filled(10, Value.list([:list([]), :int(Int.max_value())])),
    List<Value>(),
  )

  way = each(Way.all)
  var machine = counter()
  way.give_lists(edit machine, items, 2000)
  settled = memory_of(machine)
  way.give_lists(edit machine, items, 10_000)
  expect memory_of(machine) == settled
}
