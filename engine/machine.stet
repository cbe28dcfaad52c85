// Owns a running program's memory, and does whatever the interpreter pauses for.
import ./binding { Layout }
import ./code { Code }
import ./compiler { BuildError, compile }
import ./convert { to_cell, to_value }
import ./faults { Fault, Problem }
import ./heap { ListHeap }
import ./interpreter { Position, execute }
import ./plans { Plans, plan_entrance }
import ./syntax { Program }
import ./values { Cell, FunctionId, Value }

// Small enough that an offset into the stack fits in a Register.
pub type StackLimit = Int where 0 <= it <= 1 << 30

pub data Options {
  // Stops runaway recursion. It counts registers, of 16 bytes each, and the stack only grows as
  // it's needed.
  max_stack: StackLimit = 1 << 22,
  // How deeply lists may be nested in a value that's given to the host. Copying one is recursive.
  max_nesting: Size = 1000,
}

pub type Machine {
  code: Code,
  options: Options,
  plans: Plans,
  heap: ListHeap,
  stack: List<Cell> = [],
}

pub fn Machine.new(program: Program, options: Options = Options {}) -> Machine fails BuildError {
  code = compile(program)
  Machine { plans: Plans.new(code.sites.size), heap: code.constant_lists, code, options }
}

// How many bindings have been worked out and saved.
pub fn Machine.plan_count(self) -> Size { @plans.all.size }

// Calls one of the program's functions, and returns all of its results. The machine can be used
// again after a fault.
pub fn Machine.run(
  edit self,
  name: Str,
  positional: [Value] = [],
  named: [(Str, Value)] = [],
) -> List<Value> fails Fault {
  id = @code.function_ids.get(name)
    else fail Fault { function: none, problem: :unknown_function(name) }
  var position = @enter(id, positional, named) catch problem {
    fail Fault { function: none, problem }
  }

  @finish(id, edit position) catch problem {
    fail Fault { function: @code.function_at(position.address).name, problem }
  }
}

// Makes the first frame. The host has no call site, so this binding isn't saved.
fn Machine.enter(edit self, id: FunctionId, positional: [Value], named: [(Str, Value)]) -> Position
    fails Problem {
  window = 1  // Leaves room for a link.
  layout = Layout { positional_count: positional.size, names: named.map(((name, _)) => copy name) }
  entrance = plan_entrance(@code.functions[id], layout, u32(window))
  @grow_stack(entrance.stack_needed)
  @heap.collect_if_due(edit @stack, 0)
  for at, value in positional { @store(window + at, value) }
  for at, (_, value) in named { @store(window + positional.size + at, value) }
  entrance.shuffle.replay(edit @stack, 0, 0)

  // The first frame is the one that has no link.
  @stack[entrance.frame_offset - 1] = :nil
  Position { address: @code.functions[id].entry, base: entrance.frame_offset }
}

fn Machine.finish(edit self, id: FunctionId, edit position: Position) -> List<Value> fails Problem {
  loop {
    match execute(@code, @heap, edit @plans, edit @stack, edit position) {
      :finished(first) => return @load(position.base + first, @code.functions[id].results.size)
      :failed(problem) => fail problem
      :needs_plan(key) => {
        // Spread lists can hold more items than a plan's offsets could count.
        @check_room(key.positional_count)
        @plans.add(@code, key)
      }
      :needs_stack(size) => @grow_stack(size)
      :make_list(to, first_item, size, live_size) => {
        @heap.collect_if_due(edit @stack, live_size)
        @stack[to] = @heap.add(@stack[first_item..first_item + size])
        position.address += 1
      }
    }
  }
}

fn Machine.check_room(self, needed: Size) fails Problem {
  if needed > @options.max_stack { fail Problem.stack_overflow(@options.max_stack) }
}

fn Machine.grow_stack(edit self, needed: Size) fails Problem {
  @check_room(needed)
  if needed > @stack.size { @stack.grow_to(min(2 * needed, @options.max_stack), :nil) }
}

fn Machine.store(edit self, at: Size, value: Value) fails Problem {
  @stack[at] = to_cell(value, @code.function_ids, edit @heap) catch error {
    fail Problem.unknown_function(error.name)
  }
}

fn Machine.load(self, first: Size, count: Size) -> List<Value> fails Problem {
  @stack[first..first + count].map(cell => to_value(cell, @code, @heap, @options.max_nesting))
}
