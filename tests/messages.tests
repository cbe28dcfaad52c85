import namedcalls { BuildError, Fault, Flaw, Machine, Problem, Program, divide, equal, int, list }
import ./helpers { text_of }

fn fault_text(problem: Problem) -> Text { Fault { function: none, problem }.text() }
fn flaw_text(flaw: Flaw) -> Text { BuildError { function: "f", flaw }.text() }

test fault_text {
  :mismatch("f", :repeated("x"))  => "can't call f: argument 'x' is given more than once"
  :mismatch("f", :unknown("x"))   => "can't call f: argument 'x' is unknown"
  :mismatch("f", :too_many(1, 0)) => "can't call f: got 1 positional argument, but takes at most 0"
  :missing_result("f", :at(2))    => "can't call f: it has no result at position 2"
  :wrong_kind(:int, :list)        => "expected int, but found list"
  :out_of_range(3, 2)             => "index 3 is outside a list of size 2"
  :stack_overflow(100)            => "the stack needs more than max_stack, which is 100 registers"
  :too_deep(5)                    => "lists are nested deeper than max_nesting, which is 5"
  :wrong_result_count(1, 2)       => "the host gave 1 result, and not 2"
}

test flaw_text {
  :repeated_name("x")       => "in f: 'x' is declared twice"
  :unknown_variable("x")    => "in f: variable 'x' has no value here"
  :second_rest("x")         => "in f: 'x' is a second rest parameter"
  :wrong_result_count(2, 1) => "in f: gives 2 results, but declares 1"
}

test "a fault in a run says which function it was in" {
  expect text_of(divide(int(1), int(0))) == "in main: division by zero"
  expect text_of(equal(list([]), list([]))) == "in main: two lists can't be compared"

  var program = Program.new()
  program.declare_host("h", [], [])
  var machine = Machine.new(program)
  expect machine.run("h") fails Fault(fault)
    and fault.text() == "in h: this is a host function, so the program has to be run by run_with"
}
