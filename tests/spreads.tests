import namedcalls {
  Argument, Fault, Machine, Parameter, Program, Value, add, assign, call, function, give, int, list,
  literal, variable,
}
import ./helpers { abc, digit_functions, ints, machine_with_main }

fn spread(numbers: [Int]) -> Argument { :spread(list(numbers.map(number => int(number)))) }

test "a list's items take its place among the positional arguments" {
  expect abc([spread([1, 2, 3])]) == :int(123)
  expect abc([:positional(int(1)), spread([2])]) == :int(129)
  expect abc([spread([]), spread([1, 2]), spread([]), :positional(int(3))]) == :int(123)
  expect abc([:named("c", int(3)), spread([1]), :named("b", int(2))]) == :int(123)
}

test "only a list can be spread" {
  expect abc([:spread(int(1))]) fails Fault { problem: :wrong_kind(:list, :int), .. }
}

// main(items) is cba(...items, a: 1)
fn spreading() -> Machine {
  var program = digit_functions()
  program.define(
    "main",
    [:required("items")],
    ["result"],
    [give([call(function("cba"), [:spread(variable("items")), :named("a", int(1))])])],
  )
  Machine.new(program)
}

test "a list of another length gets its own plan, or its own fault" {
  var machine = spreading()
  for _ in 0..2 {
    expect machine.run("main", [:list(ints([3]))]) == ints([183])
    expect machine.run("main", [:list(ints([3, 2]))]) == ints([123])
    expect machine.run("main", [:list([])]) fails Fault {
      problem: :mismatch("cba", :missing("c")),
      ..,
    }

    expect machine.run("main", [:list(ints([3, 2, 1]))]) fails Fault {
      problem: :mismatch("cba", :repeated("a")),
      ..,
    }
  }

  expect machine.plan_count() == 2
}

// These are the sizes at which the machine changes from a quick way of making a call to a general
// one.
test "arguments arrive whatever the size of the caller's frame, the spread or the signature" {
  set_time_limit(120s)
  (item_count, slot_count) = (each(0, 7, 8, 9), each(1, 7, 8, 11))
  var program = Program.new()
  slots = List.filled_by(slot_count, at => Parameter.optional("p{at}", :int(-at)))
  seen = List.filled_by(slot_count, at => variable("p{at}"))
  program.define(
    "f",
    slots + [Parameter.rest("more")],
    ["all"],
    [give([list([list(seen), variable("more")])])],
  )

  given = List.filled_by(item_count + 2, at => Value.int(100 + at))
  arguments: List<Argument> = [
    :positional(literal(given[0])),
    :spread(literal(:list(copy given[1..=item_count]))),
    :positional(add(int(101), int(item_count))),
  ]
  expected = Value.list([
    :list(List.filled_by(slot_count, at => given.get(at) else :int(-at))),
    :list(copy given[min(slot_count, given.size)..]),
  ])

  for variable_count in 218..242 {
    var body = List.filled_by(variable_count, at => assign("v{at}", int(at)))
    body.push(give([list([call(function("f"), arguments), variable("v{variable_count - 1}")])]))
    var machine = machine_with_main(program, body)
    for _ in 0..2 {
      expect machine.run("main") == [:list([expected, :int(variable_count - 1)])]
    }
  }
}
