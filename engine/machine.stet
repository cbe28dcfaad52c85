// Owns a running program's memory, and does whatever the interpreter pauses for.
import ./binding { Layout }
import ./code { Code, FunctionId }
import ./compiler { BuildError, compile }
import ./faults { Fault, Problem }
import ./interpreter { Position, execute }
import ./plans { plan_entrance }
import ./syntax { Program }
import ./values { Cell, Value, to_cell, to_value }

pub type Machine { code: Code, stack: List<Cell> = [] }

pub fn Machine.new(program: Program) -> Machine fails BuildError {
  Machine { code: compile(program) }
}

// Calls one of the program's functions, and returns all of its results. The machine can be used
// again after a fault.
pub fn Machine.run(
  edit self,
  name: Str,
  positional: [Value] = [],
  named: [(Str, Value)] = [],
) -> List<Value> fails Fault {
  id = @code.function_ids.get(name)
    else fail Fault { function: none, problem: :unknown_function(name) }
  var position = @enter(id, positional, named) catch problem {
    fail Fault { function: none, problem }
  }

  match execute(@code, edit @stack, edit position) {
    :finished(first) => {
      @stack[position.base + first..][..@code.functions[id].results.size].map(
        cell => to_value(cell)
      )
    }
    :failed(problem) => fail Fault { function: @code.function_at(position.address).name, problem }
  }
}

// Makes the first frame. The host has no call site, so this binding isn't saved.
fn Machine.enter(edit self, id: FunctionId, positional: [Value], named: [(Str, Value)]) -> Position
    fails Problem {
  layout = Layout { positional_count: positional.size, names: named.map(((name, _)) => copy name) }
  entrance = plan_entrance(@code.functions[id], layout, 0)
  @stack.grow_to(entrance.stack_needed, :nil)
  for at, value in positional { @stack[at] = to_cell(value) }
  for at, (_, value) in named { @stack[positional.size + at] = to_cell(value) }
  entrance.shuffle.replay(edit @stack, 0, 0)
  Position { address: @code.functions[id].entry, base: entrance.frame_offset }
}
