// Compares the machine with the model on every combination of a few awkward values, in each shape
// that has a step of its own. Random programs seldom put the right value in the right shape.
import namedcalls {
  Argument, Expression, Operator, Statement, Value, add, assign, call, divide, function, give, int,
  item, list, literal, multiply, receive, remainder, result_at, subtract, variable, when,
}
import /tests/comparison { Comparison }
import /tests/helpers { ints }
import /tests/model { Function, Model }

fn a() -> Expression { variable("a") }
fn b() -> Expression { variable("b") }

// A function of a and b. With too many registers for steps, it's left to the interpreter.
fn script(
  name: Str,
  take body: List<Statement>,
  has_steps: Bool,
  result_count: Size = 1,
) -> Function {
  if not has_steps { body.push(assign("unreached", list(List.filled(250, a())))) }
  Function {
    name,
    parameters: [:required("a"), :required("b"), :rest("more")],
    results: List.filled_by(result_count, at => "r{at}"),
    body,
  }
}

// Runs the first function on each pair of the values.
fn compare(take functions: List<Function>, values: [Value]) {
  name = copy functions[0].name
  var both = Comparison(Model { functions })
  for first in values {
    for second in values { _ = both.run(name, [first, second, :int(70), :int(71)]) }
  }
}

fn awkward() -> List<Value> {
  ints([0, 1, -1, 7, (1 << 62) - 1, -(1 << 62), 1 << 62, Int.min_value()])
    + [Value.nil, :list([:nil]), :record([("a", :nil)])]
}

test "each shape of arithmetic is exact, or has the model's fault" {
  k = int(each(0, 1, -1, 127, 128, -129, 16_383, 16_384, (1 << 30) - 1, 1 << 30))
  shapes = [
    a(),
    add(a(), k),
    subtract(k, a()),
    multiply(a(), k),
    add(add(a(), b()), k),
    add(add(add(a(), b()), a()), k),
    add(multiply(a(), b()), k),
    multiply(subtract(a(), b()), k),
    multiply(add(a(), k), k),
    add(multiply(a(), k), multiply(b(), int(300))),
    divide(a(), b()),
    remainder(a(), b()),
    divide(a(), k),
    remainder(a(), k),
  ]

  for shape in shapes {
    for whole in [shape, divide(shape, int(11)), remainder(shape, int(11))] {
      compare([script("f", [give([whole])], true)], awkward())
    }
  }
}

test "each shape of comparison has the model's answer, as a value and as a condition" {
  (has_steps, operator) = (each(true, false), each(Operator.less, :equal))
  sides = [
    a(),
    b(),
    remainder(a(), int(3)),
    int(1),
    int(1 << 62),
    literal(:nil),
    literal(:list([])),
    literal(:record([])),
  ]
  for left in sides {
    for right in sides {
      holds: Expression = :binary(operator, left, right)
      compare([script("f", [give([holds])], has_steps)], awkward())
      compare([script("f", [when(holds, [give([int(1)])]), give([int(0)])], has_steps)], awkward())
    }
  }
}

test "each shape of indexing has the model's answer" {
  items = each(b(), variable("more"), literal(:list(ints([5, 6]))), int(0), literal(:nil))
  index = each(a(), remainder(a(), int(3)))

  // The first remainder isn't the index, though it may come just before the list is loaded.
  whole = add(remainder(b(), int(2)), item(items, index))
  for value in [item(items, index), whole] {
    compare([script("f", [give([value])], each(true, false))], awkward())
  }
}

// Apart from their tags, 16 and false have the same bits as the function g.
test "a site that has a plan still refuses a callee that isn't a function" {
  callee = each(a(), int(16), literal(:bool(false)))
  last = each(Argument.positional(b()), :spread(variable("more")))
  compare(
    [
      script("f", [give([call(callee, [:positional(b()), last])])], each(true, false)),
      script("g", [give([b()])], true),
    ],
    [:function("g"), :int(16), :bool(false)],
  )
}

test "each result arrives, whether a step or the interpreter makes the call or the return" {
  count = each(1..=4)
  receivers = List.filled_by(each(1..=count), at => result_at(at, "v{at}"))
  body = [
    receive(receivers, function("g"), [:positional(a()), :positional(b())]),
    give([list(receivers.map(receiver => variable(receiver.variable)) + [a(), b()])]),
  ]

  results = List.filled_by(count, at => add(a(), int(at)))
  compare(
    [
      script("f", body.list(), each(true, false)),
      script("g", [give(results)], each(true, false), count),
    ],
    awkward(),
  )
}
