// Joins a function's instructions into the formulas and exits that steps are made of.
import ./cells { Cell }
import ./code { Address, Code, Instruction, Key, SiteId }
import ./formulas { Divisor, DivisorId, Formula, Modulus, Near, Term, no_divisor }
import ./links { max_short_results }
import ./short_plans { gather_size }
import ./shuffle { Register }
import ./steps { Condition, Exit, Test }

// The instructions in `start..end`. Nothing jumps into the middle of one.
pub data Piece { start: Address, end: Address, action: Action }

pub type Action =
  | formula(Formula)
  | jump(Address)
  | branch(Condition, if_false: Address)
  | branch_on(Near, if_false: Address)
  | exit(Exit)
  // The interpreter runs it, and goes on at one of these addresses.
  | leave(List<Address>)

// `divisors` are shared by all of a program's functions.
pub type Joiner {
  pieces: List<Piece> = [],
  // Where the piece that's being made starts.
  start: Address = 0,
  divisors: Map<Divisor, DivisorId> = Map.of_pairs([(no_divisor, 0)]),
}

pub fn Joiner.new() -> Joiner { Joiner {} }

pub fn Joiner.divisor_table(self) -> List<Divisor> { @divisors.keys() }

// Every register in `first..end` has to be near.
pub fn Joiner.join(edit self, code: Code, first: Address, end: Address) -> List<Piece> {
  for address in first..end {
    @start = address
    action = @action(code, address)
    @pieces.push(Piece { start: @start, end: address + 1, action })
  }

  @pieces.take()
}

fn Joiner.action(edit self, code: Code, address: Address) -> Action {
  instruction = code.instructions[address]
  if @formula(code, instruction) is some(formula) { return :formula(@widened(code, formula)) }

  match instruction {
    :jump(target) => :jump(target)
    :jump_unless_less(left, right, target) => :branch(@less(code, u8(left), u8(right)), target)
    :jump_unless_equal(left, right, target) => :branch(@equal(code, u8(left), u8(right)), target)
    :jump_unless(condition, target) => :branch_on(u8(condition), target)
    :call(site, target, positional_count) =>
      :exit(:first_call(Key { site, target, positional_count }))
    :call_value(site, callee, count) => :exit(:call_value(site, u8(callee), count))
    :give(first) => if code.function_at(address).results.size <= max_short_results {
      :exit(:give(@sources<max_short_results>(code, u8(first))))
    } else {
      :leave([])
    }
    :call_spreading(site, callee) if spreading(code, site, u8(callee)) is some(exit) => :exit(exit)
    :load(to, constant) => :exit(:load(u8(to), code.constants[constant]))
    :list(to, first, size) if size <= gather_size =>
      :exit(:list(u8(to), u8(size), @sources<gather_size>(code, u8(first))))
    :size(to, list) => :exit(:size(u8(to), u8(list)))
    :item(to, list, index) => :exit(:item(u8(to), u8(list), u8(index)))
    :divide(to, left, right) => :exit(:divide(u8(to), u8(left), u8(right)))
    :remainder(to, left, right) => :exit(:remainder(u8(to), u8(left), u8(right)))
    :less(to, left, right) => :exit(:decide(u8(to), @less(code, u8(left), u8(right))))
    :equal(to, left, right) => :exit(:decide(u8(to), @equal(code, u8(left), u8(right))))
    else => :leave([address + 1])
  }
}

fn spreading(code: Code, id: SiteId, callee: Near) -> Exit? {
  site = code.sites[id]
  (position, list) = try site.only_spread()
  :call_spreading(
    id,
    callee,
    u8(list),
    try u8.of(site.window + position),
    u8(site.positional_count - 1),
  )
}

fn Joiner.formula(edit self, code: Code, instruction: Instruction) -> Formula? {
  match instruction {
    :load(to, constant) => Formula.making(u8(to), code.constants[constant])
    :move(to, from) => Formula.copying(u8(to), u8(from))
    :add(to, left, right) => Formula.sum(u8(to), [term(left), term(right)])
    :add_small(to, left, addend) => Formula.sum(u8(to), [term(left)], addend)
    :subtract(to, left, right) => Formula.sum(u8(to), [term(left), term(right, -1)])
    :multiply(to, left, right) => Formula.product(u8(to), u8(left), u8(right))
    :divide(to, left, right) =>
      @dividing(code, to, left, right, modulus => Divisor.for_quotient(modulus))
    :remainder(to, left, right) =>
      @dividing(code, to, left, right, modulus => Divisor.for_remainder(modulus))
    else => none
  }
}

fn term(register: Register, scale: i32 = 1) -> Term { Term { register: u8(register), scale } }

fn Joiner.dividing(
  edit self,
  code: Code,
  to: Register,
  left: Register,
  right: Register,
  divisor_for: fn(Modulus) -> Divisor,
) -> Formula? {
  constant = try @last_constant(code, u8(right))
  if not constant.is_small_int() { return none }

  unused_id = try u16.of(@divisors.size)
  divisor = @divisors.get_or_insert(divisor_for(try Modulus.of(constant.small_int())), unused_id)
  formula = Formula { ..try Formula.sum(u8(to), [term(left)]), divisor }
  @absorb()
  formula
}

// Takes in as many as it can of the formulas that compute this one's operands.
fn Joiner.widened(edit self, code: Code, formula: Formula) -> Formula {
  var widest = formula
  while @last_temporary(code) is some(Piece { action: :formula(earlier), .. })
      and widest.after(earlier) is some(joined) {
    decreases @pieces.size

    widest = joined
    @absorb()
  }

  widest
}

fn Joiner.less(edit self, code: Code, left: Near, right: Near) -> Condition {
  if @last_constant(code, right) is some(cell)
      and cell.is_small_int()
      and i32.of(cell.bits) is some(constant) {
    @absorb()
    return Condition { test: Test { left, right: left, right_mask: 0, constant } }
  }

  // k < n is the opposite of n < k + 1.
  if @last_constant(code, left) is some(cell)
      and cell.is_small_int()
      and i32.of(i128(cell.bits) + 2) is some(constant) {
    @absorb()
    return Condition {
      test: Test { left: right, right, right_mask: 0, constant },
      is_opposite: true,
    }
  }

  Condition { test: Test { left, right } }
}

// A constant that isn't in the heap is only equal to a cell with the same bits.
fn Joiner.equal(edit self, code: Code, left: Near, right: Near) -> Condition {
  for (fixed, other) in [(right, left), (left, right)] {
    if @last_constant(code, fixed) is some(cell)
        and not cell.is_in_heap()
        and i32.of(cell.bits) is some(constant) {
      @absorb()
      test = Test {
        left: other,
        right: other,
        right_mask: 0,
        int_mask: 0,
        unequal_mask: -1,
        constant,
      }

      return Condition { test, is_opposite: true }
    }
  }

  Condition { test: Test { left, right, unequal_mask: -1 }, is_opposite: true }
}

// Returns where to find the values of the registers from `first` on. A variable that has only just
// been copied to one of them is read where it is.
fn Joiner.sources<count>(edit self, code: Code, first: Near) -> [Near; count] {
  var sources = [u8(0); count]
  for at, edit source in sources { source = first + u8(at) }
  while @last_temporary(code) is some(piece)
      and code.instructions[piece.end - 1] is :move(to, from)
      and first <= to < Int(first) + count {
    decreases @pieces.size

    sources[to - first] = u8(from)
    @absorb()
  }

  sources
}

// The last piece, if its result is only for one later instruction to read.
fn Joiner.last_temporary(self, code: Code) -> Piece? {
  last = try @pieces.last()
  if code.is_temporary[last.end - 1] { last } else { none }
}

// The constant in a register, if the last piece does nothing but load it for this one.
fn Joiner.last_constant(self, code: Code, register: Near) -> Cell? {
  :load(to, constant) = code.instructions[(try @last_temporary(code)).end - 1] else return none
  if to == register { code.constants[constant] } else { none }
}

// Makes the last piece part of the one that's being made.
fn Joiner.absorb(edit self) { @start = (@pieces.pop() else panic("there's a piece")).start }
