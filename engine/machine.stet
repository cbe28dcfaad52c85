// Owns a running program's memory, and does whatever the interpreter pauses for.
import ./binding { Layout, bind, collected }
import ./cells { Cell, zero_cell }
import ./code { Code, Position }
import ./compiler { BuildError, compile }
import ./convert { Allowance, UnknownFunction, to_cell, to_value }
import ./faults { Fault, Problem }
import ./frames { link_place, named_rest_register, named_rest_start, place_frame, rest_register }
import ./heap { CellHeap }
import ./interpreter { execute }
import ./links { host_link }
import ./plans { Plans, named_rest_cell, plans_stay_right }
import ./roots { held_registers }
import ./shapes { RepeatedName, ShapeId }
import ./step_order { steps_for }
import ./steps { Steps }
import ./syntax { Program }
import ./values { FunctionId, Value, items_in }
import ./views { view_size }

// Small enough that an offset into the stack fits in a Register.
pub type StackLimit = Int where 0 <= it <= 1 << 30

pub data Options {
  // Stops runaway recursion. It counts registers, of 8 bytes each, and the stack only grows as
  // it's needed.
  max_stack: StackLimit = 1 << 22,
  // How deeply lists and records may be nested in a value that's given to the host. The package can
  // copy and print any depth, but `==` and the host's own recursions can run out of stack.
  max_nesting: Size = 1000,
  // How many list items may be copied to the host at once, over all of a run's results or all of a
  // host function's parameters. Items count at every depth, and a list that appears twice counts
  // twice. A record counts as a list, and its fields as items. Each whole 64 bytes of a name in a
  // list or a record, whether it's a field's or a function's, counts as one more.
  max_items: Size = 10_000_000,
}

pub type Machine {
  code: Code,
  steps: Steps,
  options: Options,
  plans: Plans,
  heap: CellHeap,
  // No frame reaches into its last `view_size` registers.
  stack: List<Cell> = [],
  // Where the interpreter lists the shapes of the records that a call spreads.
  spread_shapes: List<ShapeId>,
  // These two are only kept so that their memory can be used again.
  arguments: List<Cell> = [],
  host_values: List<Value> = [],
}
  // Every saved plan has the moves that its key calls for.
  claim @plans.are_right(@code, @steps.starting_at, @heap.shapes)

pub fn Machine.new(program: Program, options: Options = Options {}) -> Machine fails BuildError {
  code = compile(program)
  most_names =
    code.sites.filter_map(site => if site.record_count > 0 { site.names.size } else { none }).max()
  Machine {
    steps: steps_for(code),
    plans: Plans.new(),
    heap: code.constant_heap,
    spread_shapes: List.filled(most_names else 0, 0),
    code,
    options,
  }
}

// How many bindings have been worked out and saved.
pub fn Machine.plan_count(self) -> Size { @plans.all.size }

// Calls one of the program's functions, and returns all of its results. The machine can be used
// again after a fault.
pub fn Machine.run(
  edit self,
  name: Str,
  positional: [Value] = [],
  named: [(Str, Value)] = [],
) -> List<Value> fails Fault {
  @run_with(name, positional, named, (asked, _) => fail Fault {
    function: asked,
    problem: :no_host,
  })
}

// Like `run`, for a program that has host functions. `host` gets a function's name and the values
// of its parameters, in the order that they were declared, and returns its results. If it fails, so
// does the run.
pub fn Machine.run_with<E>(
  edit self,
  name: Str,
  positional: [Value],
  named: [(Str, Value)],
  host: fn(Str, [Value]) -> List<Value> fails E,
) -> List<Value> fails Fault | E {
  id = @code.function_ids.get(name)
    else fail Fault { function: none, problem: :unknown_function(name) }
  var position = @enter(id, positional, named) catch problem {
    fail Fault { function: none, problem }
  }

  loop {
    // allow(may-not-terminate): a script may loop forever.
    match @resume(id, edit position) catch problem { fail @fault(position, problem) } {
      :finished(results) => return results
      :asking(asked, first) => {
        results = host(@code.functions[asked].name, @host_values)
        @host_values.clear()
        @answer(asked, first, results) catch problem { fail @fault(position, problem) }
        position.address += 1
      }
    }
  }
}

fn Machine.fault(self, position: Position, take problem: Problem) -> Fault {
  Fault { function: @code.function_at(position.address).name, problem }
}

// Makes the first frame. The host has no call site, so this binding isn't saved.
fn Machine.enter(edit self, id: FunctionId, positional: [Value], named: [(Str, Value)]) -> Position
    fails Problem {
  window = 1  // Leaves room for a link.
  layout = Layout {
    positional_count: positional.size,
    names: named.map(((label, _)) => copy label),
  }

  sources = bind(@code.functions[id].signature, layout) catch mismatch {
    fail Problem.mismatch(@code.functions[id].name, mismatch)
  }

  left_over = collected(@code.functions[id].signature, layout.names)
  placement = place_frame(@code.functions[id], layout, left_over.size, u32(window))
  @grow_stack(placement.stack_needed)
  if @heap.is_due() { @heap.collect(edit @stack, []) }
  for at, value in positional { @stack[window + at] = @cell(value) }
  @arguments.clear()
  for (_, value) in named { @arguments.push(@cell(value)) }

  // A positional argument's slot is either where it is, or above all of the arguments.
  callee = @code.functions[id]
  base = placement.frame_offset
  for slot, source in sources {
    @stack[base + slot] = match source {
      :positional(index) => @stack[window + index]
      :named(index) => @arguments[index]
      :default => match callee.defaults[slot] else panic("the slot has a default") {
        :constant(cell) => cell
        :slot(earlier) => @stack[base + earlier]
        :rest => placement.rest_cell(layout)
      }
    }
  }

  if callee.signature.has_rest {
    @stack[base + rest_register(callee.signature)] = placement.rest_cell(layout)
  }

  if callee.signature.has_named_rest {
    first_value = named_rest_start(left_over.size, base)
    for at, index in left_over { @stack[first_value + at] = @arguments[index] }
    spec earlier = @heap.shapes
    @stack[base + named_rest_register(callee.signature)] =
      named_rest_cell(layout, left_over, edit @heap.shapes)
    proof plans_stay_right(@plans, @code, @steps.starting_at, earlier, @heap.shapes)
  }

  @stack[link_place(base)] = host_link
  Position { address: callee.entry, base }
}

// When it's asking, the values are in `host_values`, and the results go from register `first` on.
type Stop = finished(List<Value>) | asking(FunctionId, first: Size)

// Runs until the function that the host started has finished, or the program needs the host.
fn Machine.resume(edit self, started: FunctionId, edit position: Position) -> Stop fails Problem {
  // The host is never handed more than `max_items` items at once, counting fields and long names.
  claim if succeeds {
    match result {
      :finished(results) => items_in(results) <= @options.max_items
      :asking(_, _) => items_in(@host_values) <= @options.max_items
    }
  }

  // It's used once, for either the results or a host function's parameters.
  var allowance = Allowance { max_nesting: @options.max_nesting, max_items: @options.max_items }
  loop {
    match execute(
      @code,
      edit @steps,
      edit @heap,
      edit @plans,
      edit @stack,
      edit @spread_shapes,
      edit position,
    ) {
      :finished(first) => {
        results = @stack[position.base + first..][..@code.functions[started].results.size]
        return :finished(results.map(cell => @value(cell, edit allowance)))
      }
      :ask_host(asked, first, count) => {
        if @heap.is_due() { @collect(position) }
        @host_values.clear()
        for at in first..first + count { @host_values.push(@value(@stack[at], edit allowance)) }
        return :asking(asked, first)
      }
      :failed(problem) => fail problem
      :no_field(name) => fail Problem.no_field(@code.field_names[name])
      :needs_plan(key) => {
        // Spread lists can hold more items than a plan's offsets could count.
        @check_room(key.positional_count)
        @plans.add(@code, @steps, key, edit @heap.shapes)
      }
      :needs_sequence(size) => {
        spec earlier = @heap.shapes
        @heap.shapes.add_sequence(@spread_shapes[..size])
        proof plans_stay_right(@plans, @code, @steps.starting_at, earlier, @heap.shapes)
      }
      :needs_stack(size) => @grow_stack(size)
      :needs_heap(item_count) => {
        if @heap.is_due(item_count) { @collect(position) }
        @heap.make_room(item_count)
      }
    }
  }
}

fn Machine.collect(edit self, paused: Position) {
  is_held = held_registers(paused, @stack, @code, @steps, @plans, @heap)
  @heap.collect(edit @stack, is_held)
}

fn Machine.answer(edit self, asked: FunctionId, first: Size, results: [Value]) fails Problem {
  declared = @code.functions[asked].results.size
  if results.size != declared { fail Problem.wrong_result_count(results.size, declared) }
  for at, value in results { @stack[first + at] = @cell(value) }
}

fn Machine.check_room(self, needed: Size) fails Problem {
  if needed > @options.max_stack { fail Problem.stack_overflow(@options.max_stack) }
}

fn Machine.grow_stack(edit self, needed: Size) fails Problem {
  claim succeeds == (needed <= @options.max_stack)
  claim if succeeds { needed <= @stack.size - view_size }
  claim (old @stack).is_prefix_of(@stack)

  @check_room(needed)
  if needed > @stack.size - view_size {
    @stack.grow_to(min(2 * needed, @options.max_stack) + view_size, zero_cell)
  }
}

inline fn Machine.cell(edit self, value: Value) -> Cell fails Problem {
  if value is :int(number) { return @heap.add_int(number) }
  cell = to_cell(value, @code.function_ids, edit @heap) catch error {
    proof plans_stay_right(@plans, @code, @steps.starting_at, old @heap.shapes, @heap.shapes)
    match error {
      UnknownFunction(unknown) => fail Problem.unknown_function(unknown.name)
      RepeatedName(repeated) => fail Problem.repeated_name(repeated.name)
    }
  }

  proof plans_stay_right(@plans, @code, @steps.starting_at, old @heap.shapes, @heap.shapes)
  cell
}

inline fn Machine.value(self, cell: Cell, edit allowance: Allowance) -> Value fails Problem {
  if cell.is_small_int() { return :int(cell.small_int()) }
  to_value(cell, @code, @heap, edit allowance)
}
