import namedcalls { Expression, Machine, Program, Statement, Value, give }

pub fn ints(numbers: [Int]) -> List<Value> { numbers.map(number => Value.int(number)) }

// Adds a function named main, which has no parameters and one result.
pub fn machine_with_main(take program: Program, take body: List<Statement>) -> Machine {
  program.define("main", [], ["result"], body)
  Machine.new(program)
}

pub fn value_of(expression: Expression, program: Program = Program.new()) -> Value {
  var machine = machine_with_main(program, [give([expression])])
  machine.run("main")[0]
}
