// Tries the sizes at which the machine changes from a quick way of doing something to a general
// one.
import namedcalls {
  Argument, Fault, Machine, Options, Parameter, Program, Value, add, assign, call, function, give,
  int, list, literal, variable,
}
import ./helpers { machine_with_main }

test "arguments arrive whatever the size of the caller's frame, the spread or the signature" {
  set_time_limit(120s)
  (item_count, slot_count) = (each(0, 7, 8, 9), each(1, 7, 8, 11))
  var program = Program.new()
  slots = List.filled_by(slot_count, at => Parameter.optional("p{at}", :int(-at)))
  seen = List.filled_by(slot_count, at => variable("p{at}"))
  program.define(
    "f",
    slots + [Parameter.rest("more")],
    ["all"],
    [give([list([list(seen), variable("more")])])],
  )

  given = List.filled_by(item_count + 2, at => Value.int(100 + at))
  arguments: List<Argument> = [
    :positional(literal(given[0])),
    :spread(literal(:list(copy given[1..=item_count]))),
    :positional(add(int(101), int(item_count))),
  ]
  expected = Value.list([
    :list(List.filled_by(slot_count, at => given.get(at) else :int(-at))),
    :list(copy given[min(slot_count, given.size)..]),
  ])

  for variable_count in 218..242 {
    var body = List.filled_by(variable_count, at => assign("v{at}", int(at)))
    body.push(give([list([call(function("f"), arguments), variable("v{variable_count - 1}")])]))
    var machine = machine_with_main(program, body)
    for _ in 0..2 {
      expect machine.run("main") == [:list([expected, :int(variable_count - 1)])]
    }
  }
}

// The interpreter makes the call in the first run, and a step makes it in the second.
test "a planned call stops at the stack's limit, whether its plan is short or long" {
  slots = List.filled_by(each(2, 9), at => Parameter.optional("p{at}", :nil))
  var program = Program.new()
  program.define("f", slots, ["never"], [give([call(function("f"))])])
  program.define("first", slots, ["first"], [give([variable("p0")])])
  program.define("main", [], ["first"], [give([call(function("first"))])])

  // There are two links, main's result and a spare register.
  needed = slots.size + 4
  for max_stack in 0..120 {
    var machine = Machine.new(program, Options { max_stack })
    expect machine.run("f") fails Fault { problem: :stack_overflow(_), .. }
    for _ in 0..2 {
      if max_stack >= needed {
        expect machine.run("main") == [:nil]
      } else {
        expect machine.run("main") fails Fault { problem: :stack_overflow(_), .. }
      }
    }
  }
}
