import namedcalls {
  Argument, Expression, Fault, Machine, Program, Value, function, give, int, list, receive,
  result_at, variable,
}
import ./helpers { digit_functions, ints, machine_with_main, noted }
import ./recorder { Recorder }

// Calls `callee` in a program whose host has note(value), which gives its value back, and
// log(level, ...values, tag = nil), which gives nothing. Returns what the host saw, and the
// outcome.
fn transcript(callee: Expression, arguments: List<Argument>) -> List<Text> {
  var program = digit_functions()
  program.declare_host("note", [:required("value")], ["value"])
  program.declare_host("log", [:required("level"), :rest("values"), :optional("tag", :nil)], [])
  var machine = machine_with_main(program, [
    receive([result_at(0, "x", Value.nil)], callee, arguments),
    give([variable("x")]),
  ])

  var host = Recorder([("note", 1)])
  outcome = host.run(edit machine, "main")[0].text() catch fault { fault.text() }
  host.transcript() + [outcome]
}

test "the callee and then the arguments are evaluated once each, in written order" {
  expect transcript(noted(function("abc")), [
    :named("c", noted(int(3))),
    :positional(noted(int(1))),
    :named("b", noted(int(2))),
  ]) == ["note [abc]", "note [3]", "note [1]", "note [2]", "123"]

  expect transcript(function("abc"), [
    :named("c", noted(int(3))),
    :spread(noted(list([int(1)]))),
    :positional(noted(int(2))),
  ]) == ["note [3]", "note [[1]]", "note [2]", "123"]
}

test "the host gets its parameters in the order that it declared them" {
  expect transcript(function("log"), [
    :named("tag", int(4)),
    :spread(list([int(1), int(2), int(3)])),
  ]) == ["log [1, [2, 3], 4]", "nil"]
}

test "a function doesn't start if its call doesn't fit" {
  expect transcript(function("log"), [:named("tag", noted(int(4)))])
    == ["note [4]", "in main: can't call log: argument 'level' is missing"]
}

fn asking() -> Machine {
  var program = Program.new()
  program.declare_host("ask", [], ["a", "b"])
  machine_with_main(program, [receive([result_at(1, "x")], function("ask")), give([variable("x")])])
}

data Offline {}

test "a host's failure ends the run, and leaves the machine usable" {
  var machine = asking()
  expect machine.run_with("main", [], [], (_, _) => fail Offline {}) fails Offline {}
  expect machine.run_with("main", [], [], (_, _) => ints([1, 2])) == ints([2])
}

test "a host that's absent or gives the wrong results is a fault" {
  var machine = asking()
  expect machine.run("main") fails Fault { function: "ask", problem: :no_host }
  expect machine.run_with("main", [], [], (_, _) => ints([1])) fails Fault {
    function: "ask",
    problem: :wrong_result_count(1, 2),
  }
}
