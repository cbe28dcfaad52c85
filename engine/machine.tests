import /tests/recorder { Recorder }
import ./stepper { Cursor, run_steps }
import ./syntax { Argument, Expression, Parameter, Receiver, Statement }

test "a rest parameter that's only measured, indexed or spread makes no list" {
  var program = Program.new()
  items = Expression.variable("items")
  program.define(
    "last",
    [:rest("items")],
    ["last"],
    [:give([:binary(:item, items, :binary(:subtract, :size(items), :literal(:int(1))))])],
  )

  program.define(
    "forward",
    [:rest("items")],
    ["last"],
    [:give([:call(:literal(:function("last")), [:spread(items)])])],
  )
  var machine = Machine.new(program)
  expect machine.run("forward", [:int(1), :int(2), :int(3)]) == [:int(3)]
  expect machine.heap.size == 0
}

// The claims would allow steps that left every call to the interpreter, which is much slower.
test "once a call has its plan, short or long, the steps make it and return from it" {
  slots = List.filled_by(each(1, 3, 12), at => Parameter.optional("p{at}", :nil))
  callee = each(Expression.variable("f"), :literal(:function("f")))
  seven = Expression.literal(:int(7))
  argument = each(
    Argument.positional(seven),
    :named("p0", seven),
    :spread(:literal(:list([:int(7), :nil]))),
    :spread(:variable("more")),
    :spread_record(:literal(:record([("p0", :int(7))]))),
    :spread_record(:variable("names")),
  )

  var program = Program.new()
  program.define("f", slots + [Parameter.rest("more")], ["first"], [:give([:variable("p0")])])
  program.define(
    "main",
    [:required("f"), :rest("more"), :named_rest("names")],
    ["first"],
    [:give([:call(callee, [argument])])],
  )
  var machine = Machine.new(program)
  given: List<Value> = [:function("f"), :int(7), :nil]
  named: List<(Str, Value)> = [("p0", :int(7))]
  for _ in 0..2 { expect machine.run("main", given, named) == [:int(7)] }

  start = machine.enter(1, given, named)
  cursor = Cursor { at: machine.steps.starting_at[start.address], base: start.base }
  stop = run_steps(
    machine.steps.all,
    [],
    cursor,
    edit machine.heap,
    edit machine.plans,
    edit machine.stack,
  )
  expect stop.base == start.base
  expect machine.steps.all[stop.at] is :give_one(from)
    and machine.stack[stop.base + from] == Cell.of_size(7)
}

fn Machine.step_count(self, name: Str) -> Size { @steps.all.count(step => step.name == name) }

test "calls pass the right constants when there are more than a step can number" {
  set_time_limit(120s)
  (site_count, each_site) = (8200, 8)
  var program = Program.new()
  program.declare_host("note", List.filled_by(each_site, at => Parameter.required("p{at}")), [])
  calls = List.filled_by(
    site_count,
    site => Statement.receive(
      [],
      :literal(:function("note")),
      List.filled_by(each_site, at => Argument.positional(:literal(:int(each_site * site + at)))),
    ),
  )
  program.define("main", [], [], calls)

  var machine = Machine.new(program)
  for _ in 0..2 {
    var host = Recorder()
    _ = host.run(edit machine, "main")
    expect host.seen() == List.filled_by(site_count * each_site, at => Value.int(at))
  }

  expect (machine.step_count("call"), machine.step_count("call_planned")) == (8192, 8)
}

test "dividing is exact when there are more divisors than a step can number" {
  set_time_limit(120s)

  // The last function uses the first one's divisors again.
  (function_count, each_function, x) = (34, 2000, -987_654_321_012)
  firsts = List.filled_by(function_count, id => 2 + each_function * (id % (function_count - 1)))
  var program = Program.new()
  for id, first in firsts {
    var body: List<Statement> = [:assign("sum", :literal(:int(0)))]
    for modulus in first..first + each_function {
      part: Expression = :binary(
        if modulus % 2 == 0 { :divide } else { :remainder },
        :variable("x"),
        :literal(:int(modulus)),
      )
      body.push(:assign("sum", :binary(:add, :variable("sum"), part)))
    }

    body.push(:give([:variable("sum")]))
    program.define("f{id}", [:required("x")], ["sum"], body)
  }

  var machine = Machine.new(program)
  for id, first in firsts {
    var sum = 0
    for modulus in first..first + each_function {
      sum += if modulus % 2 == 0 { x / modulus } else { x % modulus }
    }

    expect machine.run("f{id}", [:int(x)]) == [:int(sum)]
  }

  expect machine.steps.divisors.size == 1 << 16
  expect machine.step_count("divide") > 0 and machine.step_count("remainder") > 0
}
