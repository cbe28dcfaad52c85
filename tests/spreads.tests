import namedcalls {
  Argument, Fault, Machine, Options, Value, call, function, give, int, list, variable,
}
import ./helpers { abc, digit_functions, ints }

fn spread(numbers: [Int]) -> Argument { :spread(list(numbers.map(number => int(number)))) }

test "a list's items take its place among the positional arguments" {
  expect abc([spread([1, 2, 3])]) == :int(123)
  expect abc([:positional(int(1)), spread([2])]) == :int(129)
  expect abc([spread([]), spread([1, 2]), spread([]), :positional(int(3))]) == :int(123)
  expect abc([:named("c", int(3)), spread([1]), :named("b", int(2))]) == :int(123)
}

test "only a list can be spread" {
  expect abc([:spread(int(1))]) fails Fault { problem: :wrong_kind(:list, :int), .. }
}

// main(items) is cba(...items, a: 1)
fn spreading(options: Options = Options {}) -> Machine {
  var program = digit_functions()
  program.define(
    "main",
    [:required("items")],
    ["result"],
    [give([call(function("cba"), [:spread(variable("items")), :named("a", int(1))])])],
  )
  Machine.new(program, options)
}

test "a list of another length gets its own plan, or its own fault" {
  var machine = spreading()
  for _ in 0..2 {
    expect machine.run("main", [:list(ints([3]))]) == ints([183])
    expect machine.run("main", [:list(ints([3, 2]))]) == ints([123])
    expect machine.run("main", [:list([])]) fails Fault {
      problem: :mismatch("cba", :missing("c")),
      ..,
    }

    expect machine.run("main", [:list(ints([3, 2, 1]))]) fails Fault {
      problem: :mismatch("cba", :repeated("a")),
      ..,
    }
  }

  expect machine.plan_count() == 2
}

test "a list that's longer than the stack's limit can't be spread" {
  var machine = spreading(Options { max_stack: 20 })
  expect machine.run("main", [:list(List.filled(21, Value.nil))]) fails Fault {
    problem: :stack_overflow(20),
    ..,
  }
}
