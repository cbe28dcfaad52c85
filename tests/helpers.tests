import namedcalls {
  Expression, Machine, Program, Statement, Parameter, Value, add, give, int, list, multiply,
  variable,
}

pub fn ints(numbers: [Int]) -> List<Value> { numbers.map(number => Value.int(number)) }

// Adds a function named main, which has no parameters and one result.
pub fn machine_with_main(take program: Program, take body: List<Statement>) -> Machine {
  program.define("main", [], ["result"], body)
  Machine.new(program)
}

pub fn value_of(expression: Expression, program: Program = Program.new()) -> Value {
  var machine = machine_with_main(program, [give([expression])])
  machine.run("main")[0]
}

// Adds a function whose result has one decimal digit for each of the parameters a, b and c.
pub fn define_digits(edit program: Program, name: Str, take parameters: List<Parameter>) {
  tens = add(multiply(variable("a"), int(10)), variable("b"))
  program.define(
    name,
    parameters,
    ["digits"],
    [give([add(multiply(tens, int(10)), variable("c"))])],
  )
}

// abc(a, b, c = 9) and cba(c, b = 8, a = 7)
pub fn digit_functions() -> Program {
  var program = Program.new()
  define_digits(edit program, "abc", [:required("a"), :required("b"), :optional("c", :int(9))])
  define_digits(edit program, "cba", [
    :required("c"),
    :optional("b", :int(8)),
    :optional("a", :int(7)),
  ])
  program
}

// A record of numbers.
pub fn numbers(fields: [(Str, Int)]) -> Value {
  :record(fields.map(((name, number)) => (copy name, Value.int(number))))
}

// show(a, ...more, b = 0, **names) gives [a, more, b, names].
pub fn define_show(edit program: Program) {
  program.define(
    "show",
    [:required("a"), :rest("more"), :optional("b", :int(0)), :named_rest("names")],
    ["all"],
    [give([list(["a", "more", "b", "names"].map(name => variable(name)))])],
  )
}
