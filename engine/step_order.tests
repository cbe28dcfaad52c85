import ./compiler { compile }
import ./syntax { Argument, Expression, Program, Statement }

// The steps of f(x, y).
fn step_names(body: List<Statement>) -> List<Text> {
  var program = Program.new()
  program.define("f", [:required("x"), :required("y")], [], body)
  steps_for(compile(program)).all.map(step => step.name)
}

fn x() -> Expression { :variable("x") }
fn int(number: Int) -> Expression { :literal(:int(number)) }

test "a scaled sum and its remainder are one step" {
  scaled: Expression = :binary(:multiply, int(31), :binary(:add, x(), int(1)))
  sum: Expression = :binary(:subtract, scaled, :variable("y"))
  expect step_names([:assign("x", :binary(:remainder, sum, int(1009)))])
    == ["reduce_sum", "give_one"]
}

test "a loop's jump back is replaced by a copy of its test" {
  increment: Statement = :assign("x", :binary(:add, x(), int(1)))
  expect step_names([:repeat_while(:binary(:less, x(), int(9)), [increment])])
    == ["if_below", "offset", "if_below", "give_one"]
}

test "a function with a large frame has no steps" {
  expect step_names(List.filled_by(max_frame_size, at => Statement.assign("v{at}", x()))).is_empty()
}

test "code that's never reached may jump past the end" {
  expect step_names([:give([]), :when(x(), [:give([])], [:give([])]), :when(x(), [], [])]).size == 6
}

// A call has two steps, and the jump over an arm gets a copy of the call after it.
test "a branch can reach across the largest function that has steps" {
  call: Statement = :receive([], :literal(:function("f")), [])
  arms = List.filled((max_function_size - 3) / 4, [Statement.when(x(), [], [call]), call].list())
    .flatten()
  expect step_names([:when(x(), arms, [])]).size > max_function_size
  expect step_names([:when(x(), arms + arms, [])]).is_empty()
}

test "a call that spreads a record and at most one list is a step" {
  (list, record) = (Argument.spread(x()), Argument.spread_record(:variable("y")))
  expect step_names([:receive([], x(), [record])])[0] == "call_spreading_record"
  expect step_names([:receive([], x(), [list, record])])[0] == "call_spreading_record"
  expect step_names([:receive([], x(), [list, list, record])])[0] == "interpret"
  expect step_names([:receive([], x(), [list, record, record])])[0] == "interpret"
}

test "a constant list or callee takes no step of its own" {
  lists: Expression = :literal(:list([:list([]), :list([:nil])]))
  picked: Expression = :binary(:item, lists, :binary(:remainder, x(), int(2)))
  expect step_names([:receive([], :literal(:function("f")), [:spread(picked)])])
    == ["pick", "call_spreading_to", "give_one"]
}
