import ./compiler { compile }
import ./syntax { Expression, Program, Statement }

// The steps of f(x, y), as how many formulas each has and the name of its exit.
fn shapes(body: List<Statement>) -> List<Text> {
  var program = Program.new()
  program.define("f", [:required("x"), :required("y")], [], body)
  steps_for(compile(program)).all.map(step => "{step.formula_count} {step.exit.name}")
}

fn x() -> Expression { :variable("x") }
fn int(number: Int) -> Expression { :literal(:int(number)) }

test "a scaled sum and its remainder are one formula" {
  scaled: Expression = :binary(:multiply, int(31), :binary(:add, x(), int(1)))
  sum: Expression = :binary(:subtract, scaled, :variable("y"))
  expect shapes([:assign("x", :binary(:remainder, sum, int(1009)))]) == ["1 give"]
}

test "a pass of a loop is one step, with the next pass's test in it" {
  increment: Statement = :assign("x", :binary(:add, x(), int(1)))
  expect shapes([:repeat_while(:binary(:less, x(), int(9)), [increment])])
    == ["0 branch", "1 branch", "0 give"]
}

test "a function with a large frame has no steps" {
  expect shapes(List.filled_by(max_frame_size, at => Statement.assign("v{at}", x()))).is_empty()
}
