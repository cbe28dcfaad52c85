// Checks what the compiler says is held, at every instruction of random functions. They're never
// run, so their values needn't be of the right kinds.
import random
import ./code { Address, Instruction }
import ./compiler { compile }
import ./shuffle { Register }
import ./syntax { Argument, Expression, Operator, Program, Receiver, Statement }

type Generator { rng: random.Rng, variables: List<Text> }

fn Generator.expression(edit self, depth: Int) -> Expression {
  inner = depth - 1
  match @rng.below(if depth > 0 { 11 } else { 3 }) {
    0 => :literal(:int(1))
    1 => :literal(:function("host"))
    2 => :variable(@variables[@rng.below(@variables.size)])
    3 | 4 =>
      :binary(Operator.all[@rng.below(Operator.all.size)], @expression(inner), @expression(inner))
    5 => :list(List.filled_by(@rng.below(4), _ => @expression(inner)))
    6 => :record(List.filled_by(@rng.below(4), at => ("n{at}", @expression(inner))))
    7 => :size(@expression(inner))
    8 => if @rng.below(2) == 0 {
      :field(@expression(inner), "a")
    } else {
      :has_field(@expression(inner), "a")
    }
    else => :call(@expression(inner), @arguments(inner))
  }
}

fn Generator.arguments(edit self, depth: Int) -> List<Argument> {
  List.filled_by(@rng.below(4), at => match @rng.below(6) {
    0 => Argument.spread(@expression(depth))
    1 => :spread_record(@expression(depth))
    2 | 3 => :named("n{at}", @expression(depth))
    else => :positional(@expression(depth))
  })
}

fn Generator.block(edit self, depth: Int) -> List<Statement> {
  outer_count = @variables.size
  body = List.filled_by(@rng.below(5), _ => @statement(depth))
  @variables.truncate(outer_count)
  body
}

fn Generator.statement(edit self, depth: Int) -> Statement {
  names = ["v{@rng.below(4)}", "w{@rng.below(4)}"]
  match @rng.below(8) {
    0 | 1 if depth > 0 => :when(@expression(2), @block(depth - 1), @block(depth - 1))
    2 if depth > 0 => :repeat_while(@expression(2), @block(depth - 1))
    3 => :give([@expression(2), @expression(2)])
    4 => {
      (callee, arguments) = (@expression(1), @arguments(2))
      for name in names { @variables.push_unique(name) }
      :receive(names.map(name => Receiver { variable: name, pick: :at(0) }), callee, arguments)
    }
    else => {
      value = @expression(3)
      @variables.push_unique(names[0])
      :assign(names[0], value)
    }
  }
}

fn span(first: Register, count: Size) -> List<Register> {
  List.filled_by(count, at => first + u32(at))
}

// The registers that an instruction reads, and those that it writes.
fn accesses(code: Code, address: Address) -> (List<Register>, List<Register>) {
  result_count = code.function_at(address).results.size
  match code.instructions[address] {
    :load(to, _) => ([], [to])
    :move(to, a) | :add_small(to, a, _) | :size(to, a) | :field(to, a, _) | :has_field(to, a, _) =>
      ([a], [to])
    :add(to, a, b)
      | :subtract(to, a, b)
      | :multiply(to, a, b)
      | :divide(to, a, b)
      | :remainder(to, a, b)
      | :less(to, a, b)
      | :equal(to, a, b)
      | :item(to, a, b) => ([a, b], [to])
    :list(to, first, size) => (span(first, size), [to])
    :record(to, first, shape) => (span(first, code.constant_heap.shapes.all[shape].size), [to])
    :jump(_) => ([], [])
    :keep_rest(a, _) | :jump_unless(a, _) => ([a], [])
    :jump_unless_less(a, b, _) | :jump_unless_equal(a, b, _) => ([a, b], [])
    :call(site, _, _) => call_accesses(code, site, [])
    :call_value(site, callee, _) | :call_spreading(site, callee) =>
      call_accesses(code, site, [callee])
    :ask_host(_, first, count) => (span(first, count), span(first, result_count))
    :give(first) => (span(first, result_count), [])
  }
}

fn call_accesses(
  code: Code,
  site: Size,
  take reads: List<Register>,
) -> (List<Register>, List<Register>) {
  for operand in code.sites[site].operands {
    if operand is :register(from) | :spread(from) { reads.push(from) }
  }

  (reads, code.sites[site].destinations.map(each => each.to))
}

fn successors(instruction: Instruction, address: Address) -> List<Address> {
  match instruction {
    :give(_) => []
    :jump(to) => [to]
    :jump_unless(_, to) | :jump_unless_less(_, _, to) | :jump_unless_equal(_, _, to) => [
      address + 1,
      to,
    ]
    else => [address + 1]
  }
}

fn held_at(code: Code, address: Address) -> Set<Register> {
  var held = Set.of(span(0, code.held[address].variable_count))
  var next = code.held[address].last_waiting
  while next is some(id) {
    held.add(code.waiting[id].register)
    next = code.waiting[id].earlier
  }

  held
}

// So no collection can come between a value and its use, or keep what an earlier frame left behind.
test "a register is held when it's read, and only starts to be held by being written" (seed: u64) {
  var generator = Generator { rng: random.new(seed), variables: ["a", "more", "names"] }
  body = generator.block(2) + [Statement.give([generator.expression(3), generator.expression(3)])]
  var program = Program.new()
  program.declare_host("host", [:required("a"), :rest("more")], ["x", "y", "z"])
  program.define("f", [:required("a"), :rest("more"), :named_rest("names")], ["x", "y"], body)
  code = compile(program)

  for function in code.functions {
    expect held_at(code, function.entry) == Set.of(span(0, function.signature.parameter_count()))
  }

  for at, instruction in code.instructions {
    (reads, written) = accesses(code, u32(at))
    held = held_at(code, u32(at))
    expect held.has_all(Set.of(reads))
    for next in successors(instruction, u32(at)) {
      expect held.union(Set.of(written)).has_all(held_at(code, next))
    }
  }
}
