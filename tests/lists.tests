import namedcalls {
  Fault, Machine, Options, Program, Value, add, assign, equal, give, int, item, less, list, literal,
  repeat_while, size, variable,
}
import ./helpers { ints, value_of }

test "a list has a size and items" {
  pair = list([int(4), list([int(5)])])
  expect "{value_of(pair)}" == "[4, [5]]"
  expect value_of(size(pair)) == :int(2)
  expect value_of(item(pair, int(1))) == :list(ints([5]))
  expect value_of(item(pair, int(2))) fails Fault { problem: :out_of_range(2, 2), .. }
  expect value_of(item(pair, int(-1))) fails Fault { problem: :out_of_range(-1, 2), .. }
  expect value_of(size(int(1))) fails Fault { problem: :wrong_kind(:list, :int), .. }
}

test "a list can be compared with anything but a list" {
  expect value_of(equal(list([]), literal(:nil))) == :bool(false)
  expect value_of(equal(list([]), list([]))) fails Fault { problem: :lists_compared, .. }
}

// nest(n, inner = [7]) wraps inner in n lists.
fn nester(options: Options) -> Machine {
  var program = Program.new()
  (i, n) = (variable("i"), variable("n"))
  program.define(
    "nest",
    [:required("n"), :optional("inner", :list(ints([7])))],
    ["nested"],
    [
      assign("i", int(0)),
      repeat_while(less(i, n), [
        assign("inner", list([variable("inner")])),
        assign("i", add(i, int(1))),
      ]),
      give([variable("inner")]),
    ],
  )

  Machine.new(program, options)
}

test "a result that's nested too deeply is a fault" {
  var machine = nester(Options { max_nesting: 3 })
  expect "{machine.run("nest", ints([2]))[0]}" == "[[[7]]]"
  expect machine.run("nest", ints([3])) fails Fault { problem: :too_deep(3), .. }
  expect machine.run("nest", ints([20_000])) fails Fault { problem: :too_deep(3), .. }
}

fn nesting_of(value: Value) -> Size {
  match value {
    :list(items) => 1 + (items.map(each => nesting_of(each)).max() else 0)
    :record(fields) => 1 + (fields.map(each => nesting_of(each.1)).max() else 0)
    else => 0
  }
}

fn plain_text(value: Value) -> Text {
  match value {
    :list(items) => "[{items.map(each => plain_text(each)).join(", ")}]"
    :record(fields) => "\{{fields.map(each => "{each.0}: {plain_text(each.1)}").join(", ")}}"
    else => value.text()
  }
}

// The only function that the program has is `same`, and it refuses a name that's repeated.
fn known(value: Value) -> Value {
  match value {
    :function(_) => :function("same")
    :list(items) => :list(items.map(each => known(each)))
    :record(fields) => :record(Map.of(fields, each => (each.0, known(each.1))).into_list())
    else => value
  }
}

test "a value comes back as it was, unless it's nested deeper than max_nesting" (drawn: Value) {
  (value, max_nesting) = (known(drawn), each(0..=4))
  var program = Program.new()
  program.define("same", [:required("x")], ["x"], [give([variable("x")])])
  var machine = Machine.new(program, Options { max_nesting })
  if nesting_of(value) <= max_nesting {
    expect machine.run("same", [value]) == [value]
  } else {
    expect machine.run("same", [value]) fails Fault(fault)
      and fault.problem == :too_deep(max_nesting)
  }
}

test "a list or a record is printed as what it holds is, with commas between them" (value: Value) {
  expect value.text() == plain_text(value)
}
