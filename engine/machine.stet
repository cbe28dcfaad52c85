// Owns a running program's memory, and does whatever the interpreter pauses for.
import ./binding { Layout }
import ./cells { Cell, zero_cell }
import ./code { Code, Position }
import ./compiler { BuildError, compile }
import ./convert { to_cell, to_value }
import ./faults { Fault, Problem }
import ./heap { ListHeap }
import ./interpreter { execute }
import ./layout { steps_for }
import ./links { host_link }
import ./plans { Plans, plan_entrance }
import ./steps { Steps, view_size }
import ./syntax { Program }
import ./values { Value }

// Small enough that an offset into the stack fits in a Register.
pub type StackLimit = Int where 0 <= it <= 1 << 30

pub data Options {
  // Stops runaway recursion. It counts registers, of 8 bytes each, and the stack only grows as
  // it's needed.
  max_stack: StackLimit = 1 << 22,
  // How deeply lists may be nested in a value that's given to the host. Copying one is recursive.
  max_nesting: Size = 1000,
}

pub type Machine {
  code: Code,
  steps: Steps,
  options: Options,
  plans: Plans,
  heap: ListHeap,
  // No frame reaches into its last `view_size` registers.
  stack: List<Cell> = [],
}

pub fn Machine.new(program: Program, options: Options = Options {}) -> Machine fails BuildError {
  code = compile(program)
  Machine {
    steps: steps_for(code),
    plans: Plans.new(code.sites.size),
    heap: code.constant_lists,
    code,
    options,
  }
}

// How many bindings have been worked out and saved.
pub fn Machine.plan_count(self) -> Size { @plans.all.size }

// Calls one of the program's functions, and returns all of its results. The machine can be used
// again after a fault.
pub fn Machine.run(
  edit self,
  name: Str,
  positional: [Value] = [],
  named: [(Str, Value)] = [],
) -> List<Value> fails Fault {
  @run_with(name, positional, named, (asked, _) => fail Fault {
    function: asked,
    problem: :no_host,
  })
}

// Like `run`, for a program that has host functions. `host` gets a function's name and the values
// of its parameters, in the order that they were declared, and returns its results. If it fails, so
// does the run.
pub fn Machine.run_with<E>(
  edit self,
  name: Str,
  positional: [Value],
  named: [(Str, Value)],
  host: fn(Str, [Value]) -> List<Value> fails E,
) -> List<Value> fails Fault | E {
  var position = @enter(name, positional, named) catch problem {
    fail Fault { function: none, problem }
  }

  loop {
    // allow(may-not-terminate): a script may loop forever.
    match @resume(edit position) catch problem { fail @fault(position, problem) } {
      :finished(results) => return results
      :asking(first, values) => {
        results = host(@code.function_at(position.address).name, values)
        @answer(edit position, first, results) catch problem { fail @fault(position, problem) }
      }
    }
  }
}

fn Machine.fault(self, position: Position, take problem: Problem) -> Fault {
  Fault { function: @code.function_at(position.address).name, problem }
}

// Makes the first frame. The host has no call site, so this binding isn't saved.
fn Machine.enter(edit self, name: Str, positional: [Value], named: [(Str, Value)]) -> Position
    fails Problem {
  id = @code.function_ids.get(name) else fail Problem.unknown_function(name)
  window = 1  // Leaves room for a link.
  layout = Layout {
    positional_count: positional.size,
    names: named.map(((label, _)) => copy label),
  }

  entrance = plan_entrance(@code.functions[id], layout, u32(window))
  @grow_stack(entrance.stack_needed)
  if @heap.is_due() { @heap.collect(edit @stack, 0) }
  for at, value in positional { @store(window + at, value) }
  for at, (_, value) in named { @store(window + positional.size + at, value) }
  entrance.shuffle.replay(edit @stack, 0, 0)

  @stack[entrance.frame_offset - 1] = host_link
  Position { address: @code.functions[id].entry, base: entrance.frame_offset }
}

type Stop = finished(List<Value>) | asking(first: Size, values: List<Value>)

// Runs until the program has finished, or needs the host.
fn Machine.resume(edit self, edit position: Position) -> Stop fails Problem {
  loop {
    match execute(@code, edit @steps, edit @heap, edit @plans, edit @stack, edit position) {
      :finished(first) => {
        return :finished(
          @load(position.base + first, @code.function_at(position.address).results.size)
        )
      }
      :ask_host(first, count) => {
        if @heap.is_due() { @heap.collect(edit @stack, first + count) }
        return :asking(first, @load(first, count))
      }
      :failed(problem) => fail problem
      :needs_plan(key) => {
        // Spread lists can hold more items than a plan's offsets could count.
        @check_room(key.positional_count)
        @plans.add(@code, @steps, key)
      }
      :needs_stack(size) => @grow_stack(size)
      :needs_heap(item_count) => {
        frame_end = position.base + @code.function_at(position.address).frame_size
        if @heap.is_due(item_count) { @heap.collect(edit @stack, frame_end) }
        @heap.make_room(item_count)
      }
    }
  }
}

fn Machine.answer(edit self, edit position: Position, first: Size, results: [Value]) fails Problem {
  declared = @code.function_at(position.address).results.size
  if results.size != declared { fail Problem.wrong_result_count(results.size, declared) }

  for at, value in results { @store(first + at, value) }
  position.address += 1
}

fn Machine.check_room(self, needed: Size) fails Problem {
  if needed > @options.max_stack { fail Problem.stack_overflow(@options.max_stack) }
}

fn Machine.grow_stack(edit self, needed: Size) fails Problem {
  @check_room(needed)
  if needed > @stack.size - view_size {
    @stack.grow_to(min(2 * needed, @options.max_stack) + view_size, zero_cell)
  }
}

fn Machine.store(edit self, at: Size, value: Value) fails Problem {
  @stack[at] = to_cell(value, @code.function_ids, edit @heap) catch error {
    fail Problem.unknown_function(error.name)
  }
}

fn Machine.load(self, first: Size, count: Size) -> List<Value> fails Problem {
  @stack[first..first + count].map(cell => to_value(cell, @code, @heap, @options.max_nesting))
}
