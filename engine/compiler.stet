// Turns a Program into register code.
//
// Registers are handed out like a stack: parameters first, then variables, then *waiting values*,
// which an unfinished expression or statement has yet to use. So whatever lies above an
// instruction's operands is dead. So is a register that has been handed out but not written yet,
// and the collector is told which those are.
//
// A waiting value is *joinable* if just one later instruction reads it, as an operand. A step that
// does both instructions needn't write it at all (pieces.stet).
//
// `compute` recurses once for each level that an expression nests, and README.md says how much of
// the host's stack that takes. So the functions that lead from it to an argument or an item are
// `inline`, and share its frame. The bulky work that follows the recursion is kept out of that
// frame, in `add_site` and `emit_copies`. test/stack.sh checks the total.
import ./binding { Signature, Slot }
import ./cells { Cell }
import ./code {
  Address, Code, Default, Destination, Function, Held, Instruction, Keeping, Operand, Site, SiteId,
  Waiting, WaitingId,
}
import ./convert { UnknownFunction, to_cell }
import ./frames { named_rest_register, rest_register }
import ./packing { max_level }
import ./shapes { RepeatedName }
import ./shuffle { Register }
import ./syntax {
  Argument, Definition, Expression, Operator, Parameter, Program, Receiver, Statement,
}
import ./values { Kind, Value }

pub type Flaw =
  | repeated_name(Text)
  | unknown_variable(Text)
  | unknown_function(Text)
  | second_rest(Text)
  | wrong_result_count(given: Size, declared: Size)
  | may_not_give
  | too_deep(max_level: Size)
  | not_last(Text)
  | not_earlier(parameter: Text, default: Text)

pub data BuildError { function: Text, flaw: Flaw }

BuildError is Shown {
  fn text(self) -> Text {
    reason = match @flaw {
      :repeated_name(name) => "'{name}' is declared twice"
      :unknown_variable(name) => "variable '{name}' has no value here"
      :unknown_function(name) => "there's no function named '{name}'"
      :second_rest(name) => "'{name}' is a second rest parameter"
      :not_last(name) => "'{name}' has to be the last parameter"
      :not_earlier(name, default) =>
        "'{name}' can't default to '{default}', which isn't an earlier parameter"
      :wrong_result_count(given, declared) =>
        "gives {given.with_noun("result", "results")}, but declares {declared}"
      :may_not_give => "can end without giving its results"
      :too_deep(limit) => "nests deeper than {limit} levels"
    }

    "in {@function}: {reason}"
  }
}

pub fn compile(program: Program) -> Code fails BuildError {
  var compiler = Compiler {}
  for id, definition in program.definitions {
    name = definition.name
    if compiler.code.function_ids.has(name) {
      fail BuildError { function: name, flaw: :repeated_name(name) }
    }

    compiler.code.function_ids[name] = u32(id)
  }

  for definition in program.definitions {
    compiler.function(definition) catch flaw { fail BuildError { function: definition.name, flaw } }
  }

  compiler.code.constant_heap.make_permanent()
  compiler.code
}

type Compiler { code: Code = Code {}, frame: Frame = Frame {} }

// What's known about the function that's being compiled.
type Frame {
  // In the order that they were first assigned, so the innermost block's are last.
  variables: Map<Text, Register> = Map(),
  // The parameters whose values may still be on the stack, and how each is moved to the heap.
  rests: Map<Register, Keeping> = Map(),
  // The waiting values that have been written, in that order.
  waiting: List<WaitingId> = [],
  next_register: Register = 0,
  size: Size = 0,
  result_count: Size = 0,
}

fn Compiler.function(edit self, definition: Definition) fails Flaw {
  check_distinct(definition.results)
  @frame = Frame { result_count: definition.results.size }
  defaults = @defaults(definition.parameters)
  signature = signature_of(definition.parameters)
  @declare_parameters(definition.parameters)
  @frame.rests = rests_of(signature, defaults)

  entry = @here()
  match definition.body {
    :script(body) => @script_body(body.statements())
    :too_deep => fail Flaw.too_deep(max_level)
    :host => @host_body(definition.parameters)
  }

  // allow(slow-guard): it's one more pass over the parameters.
  @code.functions.push(Function {
    name: definition.name,
    signature,
    defaults,
    results: definition.results,
    entry,
    frame_size: @frame.size,
  })
}

fn Compiler.script_body(edit self, body: [Statement]) fails Flaw {
  @block(body)
  if always_gives(body) { return }
  if @frame.result_count > 0 { fail Flaw.may_not_give }
  @give([])
}

fn Compiler.host_body(edit self, parameters: [Parameter]) fails Flaw {
  first = @compute_all_waiting(parameters.map(parameter => Expression.variable(parameter.label())))
  _ = @reserve(@frame.result_count)
  _ = @emit(:ask_host(u32(@code.functions.size), first, u32(parameters.size)))
  for at in 0..@frame.result_count { @hold(first + u32(at)) }
  _ = @emit(:give(first))
}

// Returns each slot's default. It reads the parameters in declared order, so it also checks each
// one's position, for the first flaw to be the one that's reported.
fn Compiler.defaults(edit self, parameters: [Parameter]) -> List<Default?> fails Flaw {
  var defaults = List<Default?>(), earlier = Map<Str, Default>()
  for at, parameter in parameters {
    check_position(parameters, at)
    own: Default = if parameter is :rest(_) { :rest } else { :slot(defaults.size) }
    match parameter {
      :required(_) => defaults.push(none)
      :optional(_, value) => defaults.push(Default.constant(@cell(value)))
      :optional_from(name, other) =>
        defaults.push(earlier.get(other) else fail Flaw.not_earlier(name, other))
      :rest(_) | :named_rest(_) => {}
    }

    earlier[parameter.label()] = own
  }

  defaults.shrink_to_fit()
  defaults
}

fn check_position(parameters: [Parameter], at: Size) fails Flaw {
  if parameters[at] is :rest(name) and parameters[..at].any(each => each is :rest(_)) {
    fail Flaw.second_rest(name)
  }

  if parameters[at] is :named_rest(name) and at + 1 < parameters.size { fail Flaw.not_last(name) }
}

fn signature_of(parameters: [Parameter]) -> Signature {
  var slots = List<Slot>()
  slots.reserve(parameters.count(each => each.is_slot()))
  for each in parameters {
    if each.is_slot() {
      slots.push(Slot { name: each.label(), has_default: each is not :required(_) })
    }
  }

  Signature {
    slots,
    positional_limit: parameters.find_where(each => not each.is_slot()) else parameters.size,
    has_rest: parameters.any(each => each is :rest(_)),
    has_named_rest: parameters.any(each => each is :named_rest(_)),
  }
}

// Makes them the frame's first variables, with the slots before the others, as frames.stet shows.
fn Compiler.declare_parameters(edit self, parameters: [Parameter]) fails Flaw {
  for is_slot in [true, false] {
    for parameter in parameters {
      if parameter.is_slot() != is_slot { continue }
      name = parameter.label()
      if @frame.variables.has(name) { fail Flaw.repeated_name(name) }
      @frame.variables[name] = @reserve(1)
    }
  }
}

// A slot whose default leads to the rest parameter may start with its list, and then they share one
// copy of it. That costs a pass over the parameters, so a function with no such slot skips it.
fn rests_of(signature: Signature, defaults: [Default?]) -> Map<Register, Keeping> {
  var rests = Map<Register, Keeping>()
  shared = Keeping.shared_list(u32(signature.parameter_count()))
  for slot, default in defaults {
    if default is some(:rest) or (default is some(:slot(earlier)) and rests.has(u32(earlier))) {
      rests[u32(slot)] = shared
    }
  }

  if signature.has_rest {
    keeping: Keeping = if rests.is_empty() { :list } else { shared }
    rests[u32(rest_register(signature))] = keeping
  }

  if signature.has_named_rest { rests[u32(named_rest_register(signature))] = :record }
  rests
}

fn check_distinct(names: [Text]) fails Flaw {
  var seen = Set<Text>()
  for name in names {
    if seen.has(name) { fail Flaw.repeated_name(name) }
    seen.add(name)
  }
}

fn always_gives(body: [Statement]) -> Bool {
  body.any(
    statement => statement is :give(_)
      or (statement is :when(_, then, otherwise) and always_gives(then) and always_gives(otherwise))
  )
}

// A variable lasts until the end of the block that first assigns it. So it can't be read before it
// has a value, and a call never has to clear its frame.
fn Compiler.block(edit self, body: [Statement]) fails Flaw {
  (first_free, outer_count) = (@frame.next_register, @frame.variables.size)
  for statement in body { @statement(statement) }
  for at in reverse outer_count..@frame.variables.size {
    @frame.variables.swap_remove(copy @frame.variables.key_at(at))
  }

  @release(first_free)
}

fn Compiler.statement(edit self, statement: Statement) fails Flaw {
  match statement {
    :assign(name, value) => {
      register = @register_for(name)
      @compute(value, register)
      @frame.variables[name] = register
    }
    :receive(receivers, callee, arguments) => @receive(receivers, callee, arguments)
    :when(condition, then, otherwise) => {
      test_at = @jump_unless(condition)
      @block(then)
      if otherwise.is_empty() { return @land(test_at) }
      skip_at = @emit(:jump(0))
      @land(test_at)
      @block(otherwise)
      @land(skip_at)
    }
    :repeat_while(condition, body) => {
      start = @here()
      test_at = @jump_unless(condition)
      @block(body)
      _ = @emit(:jump(start))
      @land(test_at)
    }
    :give(results) => @give(results)
  }
}

fn Compiler.receive(edit self, receivers: [Receiver], callee: Expression, arguments: [Argument])
    fails Flaw {
  check_distinct(receivers.map(receiver => receiver.variable))
  destinations = receivers.map(receiver => Destination {
    to: @register_for(receiver.variable),
    pick: receiver.pick,
    default: if receiver.default is some(value) { @cell(value) } else { none },
  })

  first_free = @frame.next_register
  _ = @emit(@call(callee, arguments, destinations))
  @release(first_free)
  for at, receiver in receivers { @frame.variables[receiver.variable] = destinations[at].to }
}

// Returns a variable's register, or a new one if this is its first assignment.
fn Compiler.register_for(edit self, name: Str) -> Register {
  if @frame.variables.get(name) is some(register) { register } else { @reserve(1) }
}

fn Compiler.give(edit self, results: [Expression]) fails Flaw {
  if results.size != @frame.result_count {
    fail Flaw.wrong_result_count(results.size, @frame.result_count)
  }

  first_free = @frame.next_register
  first = if results is [only] { @operand(only) } else { @compute_all_waiting(results) }
  _ = @emit(:give(first))
  @release(first_free)
}

// Emits a jump whose address `land` fills in.
fn Compiler.jump_unless(edit self, condition: Expression) -> Address fails Flaw {
  first_free = @frame.next_register
  jump: Instruction = match condition {
    :binary(:less, left, right) => {
      (a, b) = @operands(left, right)
      :jump_unless_less(a, b, 0)
    }
    :binary(:equal, left, right) => {
      // The jump needs no register for the comparison's result, but it had one before the two were
      // fused. A frame's size decides which call goes over `max_stack`, and users can see that, so
      // the register is still counted.
      _ = @reserve(1)
      (a, b) = @operands(left, right)
      :jump_unless_equal(a, b, 0)
    }
    else => :jump_unless(@operand(condition), 0)
  }

  address = @emit(jump)
  @release(first_free)
  address
}

// Points an earlier jump at the next instruction.
fn Compiler.land(edit self, jump_at: Address) {
  here = @here()
  @code.instructions[jump_at] = match @code.instructions[jump_at] {
    :jump(_) => :jump(here)
    :jump_unless(condition, _) => :jump_unless(condition, here)
    :jump_unless_less(left, right, _) => :jump_unless_less(left, right, here)
    :jump_unless_equal(left, right, _) => :jump_unless_equal(left, right, here)
    else => panic("only a jump can land")
  }
}

// Emits the code that puts an expression's value in `to`. Only the last instruction writes there,
// so it can be a variable that the expression reads.
// allow(deep-input): nothing deeper than `max_level` is packed.
fn Compiler.compute(edit self, expression: Expression, to: Register) fails Flaw {
  claim terminates

  first_free = @frame.next_register
  last: Instruction = match expression {
    :literal(value) => :load(to, @constant(value))
    :variable(name) => :move(to, @variable(name))
    :binary(operator, left, :literal(:int(number)))
      if small_addend(operator, number) is some(addend) => :add_small(to, @operand(left), addend)
    :binary(:item, list, index) if list is not :literal(_) =>
      :item(to, @read_operand(list), @operand(index))
    :binary(operator, left, right) => binary(operator, to, @operands(left, right))
    :list(items) => :list(to, @compute_all_waiting(items), u32(items.size))
    :size(list) => :size(to, @read_operand(list))
    :record(fields) => @record(fields, to)
    :field(record, name) => :field(to, @read_operand(record), @field_name(name))
    :has_field(record, name) => :has_field(to, @read_operand(record), @field_name(name))
    :call(callee, arguments) => @call(callee, arguments, [Destination { to, pick: :at(0) }])
  }

  _ = @emit(last)
  @release(first_free)
}

// Like `compute`, for a waiting value, which is held until its register is released.
fn Compiler.compute_waiting(edit self, expression: Expression, to: Register) fails Flaw {
  claim terminates

  @compute(expression, to)
  @hold(to)
}

// Like `compute_waiting`, for a joinable value.
fn Compiler.compute_joinable(edit self, expression: Expression, to: Register) fails Flaw {
  @compute_waiting(expression, to)
  @code.is_joinable[@here() - 1] = true
}

// Emits one instruction that writes a joinable value to `to`.
fn Compiler.emit_joinable(edit self, instruction: Instruction, to: Register) {
  @code.is_joinable[@emit(instruction)] = true
  @hold(to)
}

// Emits the code for the fields, and returns the instruction that makes the record.
fn Compiler.record(edit self, fields: [(Text, Expression)], to: Register) -> Instruction
    fails Flaw {
  shape = @code.constant_heap.shapes.add(fields.map(field => field.0)) catch repeated {
    fail Flaw.repeated_name(repeated.name)
  }

  first = @reserve(fields.size)
  for at, field in fields { @compute_waiting(field.1, first + u32(at)) }
  :record(to, first, shape)
}

fn Compiler.field_name(edit self, name: Str) -> u32 {
  @code.field_names.push(name)
  u32(@code.field_names.size - 1)
}

// Emits the code for the callee and the arguments, and returns the call, which has to be emitted
// next.
inline fn Compiler.call(
  edit self,
  callee: Expression,
  arguments: [Argument],
  take destinations: List<Destination>,
) -> Instruction fails Flaw {
  is_spreading = has_spread(arguments)

  // A constant is loaded last, where it can be joined to the call.
  if is_spreading and callee is :literal(value) {
    (constant, register) = (@constant(value), @reserve(1))
    site = @site(arguments, destinations)
    @emit_joinable(:load(register, constant), register)
    @code.sites[site].address = @here()
    return :call_spreading(site, register)
  }

  if is_spreading {
    register = @operand(callee)
    return :call_spreading(@site(arguments, destinations), register)
  }

  count = u32(count_positional(arguments))
  if callee is :literal(:function(name)) and @code.function_ids.get(name) is some(target) {
    return :call(@site(arguments, destinations), target, count)
  }

  register = @operand(callee)
  :call_value(@site(arguments, destinations), register, count)
}

// The arguments are evaluated in written order, whatever their order in the window.
inline fn Compiler.site(
  edit self,
  arguments: [Argument],
  take destinations: List<Destination>,
) -> SiteId fails Flaw {
  // A window that anything is spread into has no fixed size, so it's above the arguments.
  lowest = @reserve(1 + arguments.size)
  (first, window) = if has_spread(arguments) {
    (lowest, @frame.next_register)
  } else {
    (lowest + 1, lowest + 1)
  }

  positional_count = count_positional(arguments)
  var operands = List.filled(arguments.size, Operand.register(0))
  var order = WindowOrder { next_named: positional_count }
  for argument in arguments {
    at = order.next(argument)
    operands[at] = match argument {
      :positional(value) | :named(_, value) => @argument(value, first + u32(at))
      :spread(value) | :spread_record(value) => :spread(@spread(value, first + u32(at)))
    }
  }

  @add_site(arguments, window, positional_count, operands, destinations)
}

// Takes a call's arguments in written order, and says where each is in the window.
type WindowOrder { next_positional: Size = 0, next_named: Size }

fn WindowOrder.next(edit self, argument: Argument) -> Size {
  edit next = if is_positional(argument) { @next_positional } else { @next_named }
  next += 1
  next - 1
}

// `operands` has one for each argument, in the window's order.
fn Compiler.add_site(
  edit self,
  arguments: [Argument],
  window: Register,
  positional_count: Size,
  take operands: List<Operand>,
  take destinations: List<Destination>,
) -> SiteId {
  var names = List<Text?>(), spreads = List<(Register, Kind)>()
  names.reserve_exact(arguments.size - positional_count)
  var order = WindowOrder { next_named: positional_count }
  for argument in arguments {
    at = order.next(argument)
    match argument {
      :positional(_) => {}
      :named(name, _) => names.push(name)
      :spread(_) => spreads.push((spread_register(operands[at]), :list))
      :spread_record(_) => {
        names.push(none)
        spreads.push((spread_register(operands[at]), :record))
      }
    }
  }

  @code.sites.push(Site {
    address: @here(),
    window,
    positional_count,
    record_count: names.count(name => name is none),
    names,
    operands,
    spreads,
    destinations,
  })

  u32(@code.sites.size - 1)
}

// `place` is where the argument goes if it has to be computed. A variable is only read when the
// call is made, which is safe because no expression can assign to one.
fn Compiler.argument(edit self, value: Expression, place: Register) -> Operand fails Flaw {
  if value is :literal(constant) { return :constant(@cell(constant)) }
  if value is :variable(name) { return :register(@variable(name)) }

  @compute_waiting(value, place)
  :register(place)
}

fn Compiler.spread(edit self, value: Expression, place: Register) -> Register fails Flaw {
  if value is :variable(_) { return @read_operand(value) }

  @compute_waiting(value, place)
  place
}

fn spread_register(operand: Operand) -> Register {
  :spread(register) = operand else panic("it's a spread")
  register
}

fn is_positional(argument: Argument) -> Bool { argument is :positional(_) | :spread(_) }
fn count_positional(arguments: [Argument]) -> Size { arguments.count(is_positional) }

fn has_spread(arguments: [Argument]) -> Bool {
  arguments.any(argument => argument is :spread(_) | :spread_record(_))
}

// Computes waiting values in consecutive new registers, and returns the first. Variables are copied
// last, where the copies can be joined to the instruction that reads them.
inline fn Compiler.compute_all_waiting(edit self, expressions: [Expression]) -> Register
    fails Flaw {
  first = @reserve(expressions.size)
  var copies = List<(Register, Register)>()
  for at, expression in expressions {
    to = first + u32(at)
    if expression is :variable(name) {
      copies.push((to, @variable(name)))
    } else {
      @compute_waiting(expression, to)
    }
  }

  @emit_copies(copies)
  first
}

fn Compiler.emit_copies(edit self, copies: [(Register, Register)]) {
  for (to, from) in copies { @emit_joinable(:move(to, from), to) }
}

// Returns a register that holds the expression's value. A variable is used where it is, which is
// safe because no expression can assign to one.
fn Compiler.operand(edit self, expression: Expression) -> Register fails Flaw {
  if expression is :variable(name) { return @variable(name) }

  register = @reserve(1)
  @compute_joinable(expression, register)
  register
}

// A constant is loaded last, where it can be joined to the instruction that reads it.
fn Compiler.operands(edit self, left: Expression, right: Expression) -> (Register, Register)
    fails Flaw {
  :literal(value) = left else return (@operand(left), @operand(right))
  (constant, first) = (@constant(value), @reserve(1))
  second = @operand(right)
  @emit_joinable(:load(first, constant), first)
  (first, second)
}

// Like `operand`, for a list or a record that's only read, so that a rest parameter or a named rest
// can stay on the stack.
fn Compiler.read_operand(edit self, expression: Expression) -> Register fails Flaw {
  if expression is :variable(name) and @frame.variables.get(name) is some(register) {
    return register
  }

  @operand(expression)
}

// Returns the number to add, if applying the operator to `number` comes to adding a small one.
fn small_addend(operator: Operator, number: Int) -> i32? {
  if operator == :add {
    i32.of(number)
  } else if operator == :subtract {
    i32.of(-i128(number))
  } else {
    none
  }
}

fn binary(operator: Operator, to: Register, operands: (Register, Register)) -> Instruction {
  (left, right) = operands
  match operator {
    :add => :add(to, left, right)
    :subtract => :subtract(to, left, right)
    :multiply => :multiply(to, left, right)
    :divide => :divide(to, left, right)
    :remainder => :remainder(to, left, right)
    :less => :less(to, left, right)
    :equal => :equal(to, left, right)
    :item => :item(to, left, right)
  }
}

// Returns a variable's register, with a value in it that can outlive the frame.
fn Compiler.variable(edit self, name: Str) -> Register fails Flaw {
  register = @frame.variables.get(name) else fail Flaw.unknown_variable(name)
  if @frame.rests.get(register) is some(keeping) { _ = @emit(:keep_rest(register, keeping)) }
  register
}

fn Compiler.constant(edit self, value: Value) -> u32 fails Flaw {
  @code.constants.push(@cell(value))
  u32(@code.constants.size - 1)
}

fn Compiler.cell(edit self, value: Value) -> Cell fails Flaw {
  to_cell(value, @code.function_ids, edit @code.constant_heap) catch error {
    match error {
      UnknownFunction(unknown) => fail Flaw.unknown_function(unknown.name)
      RepeatedName(repeated) => fail Flaw.repeated_name(repeated.name)
    }
  }
}

fn Compiler.reserve(edit self, count: Size) -> Register {
  first = @frame.next_register
  @frame.next_register += u32(count)
  @frame.size = max(@frame.size, @frame.next_register)
  first
}

// Has collections keep a waiting value, from the next instruction on.
fn Compiler.hold(edit self, register: Register) {
  @code.waiting.push(Waiting { register, earlier: @frame.waiting.last() })
  @frame.waiting.push(u32(@code.waiting.size - 1))
}

// Takes back the registers from `first` on.
fn Compiler.release(edit self, first: Register) {
  @frame.next_register = first
  while @frame.waiting.last() is some(id) and @code.waiting[id].register >= first {
    decreases @frame.waiting.size

    _ = @frame.waiting.pop()
  }
}

fn Compiler.here(self) -> Address { u32(@code.instructions.size) }

fn Compiler.emit(edit self, instruction: Instruction) -> Address {
  address = @here()
  @code.instructions.push(instruction)
  @code.is_joinable.push(false)
  @code.held.push(Held {
    variable_count: u32(@frame.variables.size),
    last_waiting: @frame.waiting.last(),
  })

  address
}
