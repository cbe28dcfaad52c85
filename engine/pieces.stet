// Joins a function's instructions into steps.
import ./cells { Cell }
import ./code { Address, Code, Instruction, Site, SiteId, only_spread }
import ./formulas { Addend, Division, DivisorId, Formula, Modulus, Term }
import ./links { max_short_results }
import ./shuffle { Register }
import ./steps { Fork, Step, loaded, step_for, stored }
import ./views { Near, gather_size }

// The instructions in `start..end`. Nothing jumps into the middle of one.
pub data Piece { start: Address, end: Address, step: Step, formula: Formula? = none }

// Every register in `first..end` has to be near. `moduli` are shared by all of a program's
// functions.
pub fn pieces_of(
  code: Code,
  first: Address,
  end: Address,
  edit moduli: Map<Modulus, DivisorId>,
) -> List<Piece> {
  var joiner = Joiner { code, entry: first, moduli: replace(edit moduli, Map()) }
  for address in first..end { joiner.add(address) }
  moduli = take joiner.moduli
  joiner.pieces
}

type Joiner {
  code: read Code,
  entry: Address,
  moduli: Map<Modulus, DivisorId>,
  pieces: List<Piece> = [],
  // Where the piece that's being made starts.
  start: Address = 0,
}

fn Joiner.add(edit self, address: Address) {
  @start = address
  var formula = @formula(@code.instructions[address])
  step = if edit formula is some(widest) { @widen(edit widest) } else { @step(address) }
  @pieces.push(Piece { start: @start, end: address + 1, step, formula })
}

fn Joiner.formula(edit self, instruction: Instruction) -> Formula? {
  match instruction {
    :load(to, constant) => sum(to, [], try small_int(@code.constants[constant]))
    :add(to, left, right) => sum(to, [term(left), term(right)])
    :add_small(to, left, addend) => sum(to, [term(left)], addend)
    :subtract(to, left, right) => sum(to, [term(left), term(right, -1)])
    :multiply(to, left, right) => Formula { to: u8(to), core: :product(u8(left), u8(right)) }
    :divide(to, left, right) => dividing(to, left, :quotient(try @take_divisor(right)))
    :remainder(to, left, right) => dividing(to, left, :remainder(try @take_divisor(right)))
    else => none
  }
}

fn small_int(cell: Cell) -> Int? {
  if cell.is_small_int() { cell.small_int() } else { none }
}

fn term(register: Register, scale: i32 = 1) -> Term { Term { register: u8(register), scale } }

fn sum(to: Register, take terms: List<Term>, number: Int = 0) -> Formula? {
  Formula { to: u8(to), core: :sum(terms), number: try Addend.of(number) }
}

fn dividing(to: Register, from: Register, division: Division) -> Formula {
  Formula { to: u8(to), core: :sum([term(from)]), division }
}

fn Joiner.take_divisor(edit self, register: Register) -> DivisorId? {
  modulus = try Modulus.of(try small_int(try @last_constant(register)))
  unused = try u16.of(@moduli.size)
  @absorb()
  @moduli.get_or_insert(modulus, unused)
}

// Takes in as many as it can of the formulas that compute this one's operands.
fn Joiner.widen(edit self, edit formula: Formula) -> Step {
  while @last_joinable()?.formula is some(earlier)
      and formula.after(earlier) is some(joined)
      and step_for(joined) is not none {
    decreases @pieces.size

    formula = joined
    @absorb()
  }

  step_for(formula) else panic("one instruction's formula has a step")
}

fn Joiner.step(edit self, address: Address) -> Step {
  match @code.instructions[address] {
    :load(to, constant) => :load(u8(to), stored(@code.constants[constant]))
    :move(to, from) => :move(u8(to), u8(from))
    :divide(to, left, right) => :divide(u8(to), u8(left), u8(right))
    :remainder(to, left, right) => :remainder(u8(to), u8(left), u8(right))
    :less(to, left, right) => :less(u8(to), u8(left), u8(right))
    :equal(to, left, right) => :equal(u8(to), u8(left), u8(right))
    :list(to, first, size) if size <= gather_size =>
      :list(u8(to), u8(size), @sources<gather_size>(first))
    :size(to, list) => :size(u8(to), u8(list))
    :item(to, list, index) => @pick(u8(to), list, u8(index)) else :item(u8(to), u8(list), u8(index))
    :jump(target) => :jump(@fork(target, target))
    :jump_unless(condition, no) => :if_true(u8(condition), @fork(address + 1, no))
    :jump_unless_less(left, right, no) => @if_less(u8(left), u8(right), @fork(address + 1, no))
    :jump_unless_equal(left, right, no) => @if_equal(u8(left), u8(right), @fork(address + 1, no))
    :call(_, _, _) => :first_call
    :call_value(site, callee, count) => :call_value(site, u8(callee), count)
    :call_spreading(site, callee) => @spreading(site, u8(callee))
      else spreading_record(site, @code.sites[site], u8(callee))
      else :interpret
    :give(first) => match @code.function_at(address).results.size {
      0..=1 => :give_one(@sources<1>(first)[0])
      count if count <= max_short_results => :give(@sources<max_short_results>(first))
      else => :give_many(u8(first))
    }
    else => :interpret
  }
}

fn Joiner.fork(self, yes: Address, no: Address) -> Fork {
  Fork { yes: i16(yes - @entry), no: i16(no - @entry) }
}

fn Joiner.spreading(edit self, id: SiteId, callee: Near) -> Step? {
  // With the list's size, the step has all that it needs to build the call's key.
  claim if result is some(step) {
    (step is :call_spreading(own, _, list, first_item, others)
        | :call_spreading_to(own, _, list, first_item, others))
      and own == id
      and (old @code).sites.get(id) is some(site)
      and site.record_count == 0
      and only_spread(site.positional()) is some((position, register))
      and list == register
      and first_item == site.window + position
      and others + 1 == site.positional_count
  }

  site = @code.sites[id]
  if site.record_count > 0 { return none }
  (position, list) = try only_spread(site.positional())
  first_item = try u8.of(site.window + position)
  other_count = u8(site.positional_count - 1)
  if @last_constant(callee) is some(cell) and cell.is_function() {
    @absorb()
    return :call_spreading_to(id, cell.function(), u8(list), first_item, other_count)
  }

  :call_spreading(id, callee, u8(list), first_item, other_count)
}

fn spreading_record(id: SiteId, site: Site, callee: Near) -> Step? {
  // With the list's size and the record's shape, the step has all that it needs to build the key.
  claim if result is some(step) {
    step is :call_spreading_record(own, _, list, first_item, others, record, first_value)
      and own == id
      and only_spread(site.named()) is some((at, from))
      and record == from
      and first_value == site.window + others + at
      and if only_spread(site.positional()) is some((position, register)) {
        list is some(near)
          and near == register
          and first_item == site.window + position
          and others + 1 == site.positional_count
      } else {
        list is none
          and first_item == site.window
          and others == site.positional_count
          and not site.positional().any(operand => operand is :spread(_))
      }
  }

  (at, record) = try only_spread(site.named())
  var list: Near? = none, first_item = site.window, other_count = site.positional_count
  if site.positional().any(operand => operand is :spread(_)) {
    (position, register) = try only_spread(site.positional())
    (list, first_item, other_count) = (u8(register), first_item + u32(position), other_count - 1)
  }

  first_value = try u8.of(site.window + other_count + at)
  :call_spreading_record(id, callee, list, u8(first_item), u8(other_count), u8(record), first_value)
}

fn Joiner.pick(edit self, to: Near, list: Register, index: Near) -> Step? {
  cell = try @last_constant(list)
  if not cell.is_list() { return none }

  place = try u32.of(cell.place())
  load = try @pieces.pop()
  (from, divisor) = @take_remainder(index) else {
    @pieces.push(load)
    return none
  }

  :pick(to, from, divisor, place)
}

fn Joiner.if_less(edit self, left: Near, right: Near, fork: Fork) -> Step {
  if @take_limit(right, 0) is some(limit) { return @if_below(left, limit, fork) }

  // k < n is the opposite of n < k + 1.
  if @take_limit(left, 1) is some(limit) {
    return @if_below(right, limit, Fork { yes: fork.no, no: fork.yes })
  }

  :if_less(left, right, fork)
}

fn Joiner.take_limit(edit self, register: Near, extra: u8) -> i32? {
  limit = try Addend.of((try small_int(try @last_constant(register))) + extra)
  @absorb()
  i32(2 * limit)
}

fn Joiner.if_below(edit self, register: Near, limit: i32, fork: Fork) -> Step {
  (from, divisor) = @take_remainder(register) else return :if_below(register, limit, fork)
  :if_remainder_below(from, divisor, limit, fork)
}

// A constant that isn't in the heap is only equal to a cell with the same bits.
fn Joiner.if_equal(edit self, left: Near, right: Near, fork: Fork) -> Step {
  for (fixed, other) in [(right, left), (left, right)] {
    cell = @last_constant(fixed) else continue
    bits = i32.of(cell.bits) else continue
    if cell.is_in_heap() { continue }

    @absorb()
    if @take_remainder(other) is some((from, divisor)) {
      return :if_remainder_is(from, divisor, bits, fork)
    }

    return :if_is(other, bits, fork)
  }

  :if_equal(left, right, fork)
}

fn Joiner.take_remainder(edit self, register: Near) -> (Near, DivisorId)? {
  :reduce(to, from, divisor) = (try @last_joinable()).step else return none
  if to != register { return none }
  @absorb()
  (from, divisor)
}

// Returns where to find the values of the registers from `first` on. A variable that has only just
// been copied to one of them is read where it is.
fn Joiner.sources<count>(edit self, first: Register) -> [Near; count] {
  var sources = [u8(0); count]
  for at, edit source in sources { source = u8(first + at) }
  while @last_joinable()?.step is some(:move(to, from)) and first <= to < first + count {
    decreases @pieces.size

    sources[to - first] = from
    @absorb()
  }

  sources
}

// The last piece, if its result is only for one later instruction to read.
fn Joiner.last_joinable(self) -> read Piece? {
  last = try @pieces.last()
  if @code.is_joinable[last.end - 1] { last } else { none }
}

// The constant in a register, if the last piece does nothing but load it for this one.
fn Joiner.last_constant(self, register: Register) -> Cell? {
  :load(to, bits) = (try @last_joinable()).step else return none
  if to == register { loaded(bits) } else { none }
}

// Makes the last piece part of the one that's being made.
fn Joiner.absorb(edit self) { @start = (@pieces.pop() else panic("there's a piece")).start }
