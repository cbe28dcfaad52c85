import namedcalls {
  Expression, Machine, Program, Statement, Parameter, Value, add, call, function, give, int, list,
  multiply, subtract, variable,
}
import sim

pub fn ints(numbers: [Int]) -> List<Value> { numbers.map(number => Value.int(number)) }

// Adds a function named main, which has no parameters and one result.
pub fn machine_with_main(take program: Program, take body: List<Statement>) -> Machine {
  program.define("main", [], ["result"], body)
  Machine.new(program)
}

pub fn value_of(expression: Expression, program: Program = Program.new()) -> Value {
  var machine = machine_with_main(program, [give([expression])])
  machine.run("main")[0]
}

// The bytes that a copy of it takes, which covers all that it holds.
pub fn memory_of(machine: Machine) -> Int {
  var copies = List<Machine>()
  sim.bytes_allocated(() => copies.push(copy machine))
}

// Adds a function whose result has one decimal digit for each of the parameters a, b and c.
pub fn define_digits(edit program: Program, name: Str, take parameters: List<Parameter>) {
  tens = add(multiply(variable("a"), int(10)), variable("b"))
  program.define(
    name,
    parameters,
    ["digits"],
    [give([add(multiply(tens, int(10)), variable("c"))])],
  )
}

// abc(a, b, c = 9) and cba(c, b = 8, a = 7)
pub fn digit_functions() -> Program {
  var program = Program.new()
  define_digits(edit program, "abc", [:required("a"), :required("b"), :optional("c", :int(9))])
  define_digits(edit program, "cba", [
    :required("c"),
    :optional("b", :int(8)),
    :optional("a", :int(7)),
  ])
  program
}

// A record of numbers.
pub fn numbers(fields: [(Str, Int)]) -> Value {
  :record(fields.map(((name, number)) => (copy name, Value.int(number))))
}

// show(a, ...more, b = 0, **names) gives [a, more, b, names].
pub fn define_show(edit program: Program) {
  program.define(
    "show",
    [:required("a"), :rest("more"), :optional("b", :int(0)), :named_rest("names")],
    ["all"],
    [give([list(["a", "more", "b", "names"].map(name => variable(name)))])],
  )
}

// Has `show`, the host's note(v), and these:
//
//     minus(a, b = 1) gives a - b
//     traced(f, ...args, **names) gives f(...args, **names)
//     apply(r) gives minus(**r)
pub fn wrappers() -> Program {
  var program = Program.new()
  define_show(edit program)
  program.declare_host("note", [:required("v")], ["v"])
  program.define(
    "minus",
    [:required("a"), :optional("b", :int(1))],
    ["difference"],
    [give([subtract(variable("a"), variable("b"))])],
  )
  program.define(
    "traced",
    [:required("f"), :rest("args"), :named_rest("names")],
    ["result"],
    [give([call(variable("f"), [:spread(variable("args")), :spread_record(variable("names"))])])],
  )
  program.define(
    "apply",
    [:required("r")],
    ["result"],
    [give([call(function("minus"), [:spread_record(variable("r"))])])],
  )
  program
}
