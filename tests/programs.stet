// The programs that both the tests and test/large.stet run. A script can't import a .tests file.
import namedcalls {
  Expression, Machine, Program, Statement, add, assign, call, equal, function, give, int, less,
  list, literal, repeat_while, size, subtract, variable, when,
}

// Has `show`, the host's note(v), and these:
//
//     minus(a, b = 1) gives a - b
//     traced(f, ...args, **names) gives f(...args, **names)
//     apply(r) gives minus(**r)
//     keep(**names) gives names
pub fn wrappers() -> Program {
  var program = Program.new()
  define_show(edit program)
  program.declare_host("note", [:required("v")], ["v"])
  program.define(
    "minus",
    [:required("a"), :optional("b", :int(1))],
    ["difference"],
    [give([subtract(variable("a"), variable("b"))])],
  )
  program.define(
    "traced",
    [:required("f"), :rest("args"), :named_rest("names")],
    ["result"],
    [give([call(variable("f"), [:spread(variable("args")), :spread_record(variable("names"))])])],
  )
  program.define(
    "apply",
    [:required("r")],
    ["result"],
    [give([call(function("minus"), [:spread_record(variable("r"))])])],
  )
  program.define("keep", [:named_rest("names")], ["names"], [give([variable("names")])])
  program
}

// show(a, ...more, b = 0, **names) gives [a, more, b, names].
fn define_show(edit program: Program) {
  program.define(
    "show",
    [:required("a"), :rest("more"), :optional("b", :int(0)), :named_rest("names")],
    ["all"],
    [give([list(["a", "more", "b", "names"].map(name => variable(name)))])],
  )
}

// main(n) does x = each_pass n times, with i counting from 0, and gives x and `kept`.
pub fn looping(
  take program: Program,
  take kept: Expression,
  take each_pass: Expression,
) -> Machine {
  i = variable("i")
  program.define(
    "main",
    [:required("n")],
    ["x", "kept"],
    [
      assign("kept", kept),
      assign("i", int(0)),
      assign("x", int(0)),
      repeat_while(less(i, variable("n")), [assign("x", each_pass), assign("i", add(i, int(1)))]),
      give([variable("x"), variable("kept")]),
    ],
  )

  Machine.new(program)
}

// count(items) and count_rest(...items) give the size of `items`, and wrap(x) gives [x]. total(n)
// adds up the size of the host's fetch() n times.
pub fn counter() -> Machine {
  var program = Program.new()
  (i, sum) = (variable("i"), variable("sum"))
  program.define("count", [:required("items")], ["size"], [give([size(variable("items"))])])
  program.define("count_rest", [:rest("items")], ["size"], [give([size(variable("items"))])])
  program.define("wrap", [:required("x")], ["wrapped"], [give([list([variable("x")])])])
  program.declare_host("fetch", [], ["items"])
  program.define(
    "total",
    [:required("n")],
    ["sum"],
    [
      assign("i", int(0)),
      assign("sum", int(0)),
      repeat_while(less(i, variable("n")), [
        assign("sum", add(sum, size(fetched()))),
        assign("i", add(i, int(1))),
      ]),
      give([sum]),
    ],
  )

  Machine.new(program)
}

pub fn fetched() -> Expression { call(function("fetch")) }

pub fn deeper() -> Expression {
  call(function("f"), [:positional(subtract(variable("n"), int(1)))])
}

// f(n) gives `last` if n is 0, and otherwise does `body`. That may use `fetched`, which is the
// host's fetch(), and `deeper`, which is f(n - 1).
pub fn recursion(take last: Expression, take body: List<Statement>) -> Machine {
  var program = Program.new()
  program.declare_host("fetch", [], ["page"])
  body.insert(0, when(equal(variable("n"), int(0)), [give([last])]))
  program.define("f", [:required("n")], ["result"], body)
  Machine.new(program)
}

// Bodies for `recursion` that add up the sizes of what they fetch. Each has finished with its list
// by the time that it goes deeper, and says where that list was.
pub fn dropping_bodies() -> List<(Text, List<Statement>)> {
  counting = [assign("page", fetched()), assign("count", size(variable("page")))].list()
  sum = give([add(variable("count"), deeper())])
  in_block = when(less(int(0), variable("n")), counting)
  [
    ("in an expression", [give([add(size(fetched()), deeper())])]),
    ("in an earlier statement", [assign("count", size(fetched())), sum]),
    ("in a variable that's set to nil", counting + [assign("page", literal(:nil)), sum]),
    ("in a block that ends", [assign("count", int(0)), in_block, sum]),
  ]
}

// This one has the same sum, but still needs its list after it has gone deeper.
pub fn holding_body() -> List<Statement> {
  [assign("page", fetched()), give([add(deeper(), size(variable("page")))])]
}
