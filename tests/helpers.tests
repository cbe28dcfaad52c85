// What several of the test files use.
import namedcalls {
  Argument, BuildError, Expression, Fault, Machine, Options, Parameter, Program, Statement, Value,
  add, assign, call, function, give, int, multiply, receive, variable,
}
import sim
import ./model { Outcome }

pub fn ints(numbers: [Int]) -> List<Value> { numbers.map(number => Value.int(number)) }

// A record of numbers.
pub fn numbers(fields: [(Str, Int)]) -> Value {
  :record(fields.map(((name, number)) => (copy name, Value.int(number))))
}

// A number as an argument, by position or by name.
pub fn given(number: Int) -> Argument { :positional(int(number)) }
pub fn named(name: Str, number: Int) -> Argument { :named(name, int(number)) }

// These pass a value to the host's `note`. As an expression, the call has the value that it passed.
pub fn noted(take value: Expression) -> Expression { call(function("note"), [:positional(value)]) }

pub fn noting(take value: Expression) -> Statement {
  receive([], function("note"), [:positional(value)])
}

// Statements that only make a function's frame larger.
pub fn unused_variables(count: Size) -> List<Statement> {
  List.filled_by(count, at => assign("unused{at}", int(at)))
}

// Adds a function named main, which has no parameters and one result.
pub fn machine_with_main(take program: Program, take body: List<Statement>) -> Machine {
  program.define("main", [], ["result"], body)
  Machine.new(program)
}

// Evaluates it twice, since the interpreter makes a call the first time, and a step does after
// that.
pub fn value_of(expression: Expression, program: Program = Program.new()) -> Value {
  var machine = machine_with_main(program, [give([expression])])
  first = Outcome.gave(machine.run("main")) catch fault { :failed(fault) }
  second = Outcome.gave(machine.run("main")) catch fault { :failed(fault) }
  expect second == first
  match first {
    :gave(results) => results[0]
    :failed(fault) => fail fault
  }
}

// The expression's value as text, or else why it has none.
pub fn text_of(expression: Expression, program: Program = Program.new()) -> Text {
  value_of(expression, program).text() catch error {
    match error {
      Fault(fault) => fault.text()
      BuildError(flaw) => flaw.text()
    }
  }
}

// The same, for a call that main makes to one of the program's functions.
pub fn calling(program: Program, name: Str, take arguments: List<Argument>) -> Text {
  text_of(call(function(name), arguments), program)
}

// The bytes that a copy of it takes, which covers all that it holds.
pub fn memory_of(machine: Machine) -> Int {
  var copies = List<Machine>()
  sim.bytes_allocated(() => copies.push(copy machine))
}

// Adds a function whose result has one decimal digit for each of the parameters a, b and c.
fn define_digits(edit program: Program, name: Str, take parameters: List<Parameter>) {
  tens = add(multiply(variable("a"), int(10)), variable("b"))
  program.define(
    name,
    parameters,
    ["digits"],
    [give([add(multiply(tens, int(10)), variable("c"))])],
  )
}

// abc(a, b, c = 9) and cba(c, b = 8, a = 7)
pub fn digit_functions() -> Program {
  var program = Program.new()
  define_digits(edit program, "abc", [:required("a"), :required("b"), :optional("c", :int(9))])
  define_digits(edit program, "cba", [
    :required("c"),
    :optional("b", :int(8)),
    :optional("a", :int(7)),
  ])
  program
}

pub fn abc(take arguments: List<Argument>) -> Value {
  value_of(call(function("abc"), arguments), digit_functions())
}

// first, ...items, all = items, again = all, head = first
pub fn rest_parameters() -> List<Parameter> {
  [
    :required("first"),
    :rest("items"),
    :optional_from("all", "items"),
    :optional_from("again", "all"),
    :optional_from("head", "first"),
  ]
}

// ...items, p0 = items, …, p99 = items
pub fn many_of_the_rest() -> List<Parameter> {
  [Parameter.rest("items")].list()
    + List.filled_by(100, at => Parameter.optional_from("p{at}", "items"))
}

pub fn with_nil_defaults(parameters: [Parameter]) -> List<Parameter> {
  parameters.map(each => if each is :optional_from(name, _) {
    Parameter.optional(name, :nil)
  } else {
    each
  })
}

// The memory that a machine has come to once main(x) has spread 5,000 items into f, and how the
// run ended. Without a body, f is the host's.
pub fn spreading_into(parameters: List<Parameter>, body: List<Statement>?) -> (Int, Text) {
  var program = Program.new()
  if body is some(statements) {
    program.define("f", parameters, ["result"], statements)
  } else {
    program.declare_host("f", parameters, ["result"])
  }

  program.define(
    "main",
    [:required("x")],
    ["result"],
    [give([call(function("f"), [:spread(variable("x"))])])],
  )
  var machine = Machine.new(program, Options { max_items: 1000 })
  outcome = machine.run("main", [:list(List.filled(5000, Value.int(7)))])[0].text() catch fault {
    fault.text()
  }

  (memory_of(machine), outcome)
}
