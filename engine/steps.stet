// The code again, in the form that runs fastest. A step stands for a run of instructions, and does
// only their usual cases. When it meets anything else it does nothing, and the interpreter runs
// those instructions in its place.
import ./cells { Cell }
import ./code { Address, SiteId }
import ./formulas { Divisor, DivisorId, Formula, Term }
import ./links { frame_offset_of, max_short_results }
import ./short_plans { Gather, ShortPlan, StepId }
import ./values { FunctionId, PlanId }
import ./views { Near, gather_size }

// A function with more instructions than this is left to the interpreter.
pub const max_function_size = 10_000

// Where a step writes a register, that one comes first. An i32 or i16 that's added or compared is a
// cell's bits. No case has more than 12 bytes, or an Int, which keeps a step to 16 bytes.
pub type Step =
  | load(Near, bits: [u8; 8])
  | move(Near, Near)
  | offset(Near, Near, i32)
  | add(Near, Near, Near)
  | add_three(Near, [Near; 3])
  | sum(Near, Near, Near, right_scale: i8, scale: i32, addend: i32)
  | product(Near, Near, Near, addend: i32)
  | reduce(Near, Near, DivisorId)
  | reduce_add(Near, Near, Near, DivisorId)
  | reduce_add_three(Near, [Near; 3], DivisorId)
  | reduce_sum(Near, Near, Near, right_scale: i8, scale: i32, addend: i16, DivisorId)
  | reduce_product(Near, Near, Near, addend: i32, DivisorId)
  | divide_by(Near, Near, DivisorId)
  | divide(Near, Near, Near)
  | remainder(Near, Near, Near)
  | less(Near, Near, Near)
  | equal(Near, Near, Near)
  | list(Near, size: ShortSize, sources: [Near; gather_size])
  | size(Near, list: Near)
  | item(Near, list: Near, index: Near)
  // Takes the item of a constant list whose index is a remainder.
  | pick(Near, Near, DivisorId, list_place: u32)
  | jump(Fork)
  | if_true(Near, Fork)
  | if_less(Near, Near, Fork)
  | if_equal(Near, Near, Fork)
  | if_below(Near, i32, Fork)
  | if_is(Near, i32, Fork)
  | if_remainder_below(Near, DivisorId, i32, Fork)
  | if_remainder_is(Near, DivisorId, i32, Fork)
  // Its target and layout never change, so it's replaced once it has a plan. That usually becomes a
  // `call` and its `moves`, so there's a spare step after it.
  | first_call
  | call(entry: StepId, link: [u8; 8])
  | moves(first_constant: u16, stack_needed: u16, sources: [Near; gather_size])
  | call_planned(PlanId)
  | call_value(SiteId, callee: Near, positional_count: u32)
  // The plan fetches the arguments, apart from one list, whose items go from `first_item` on.
  | call_spreading(SiteId, callee: Near, list: Near, first_item: Near, other_count: u8)
  | call_spreading_to(SiteId, FunctionId, list: Near, first_item: Near, other_count: u8)
  // Likewise for one record, and at most one list. The record's values go from `first_value` on,
  // or as much further as the list has items.
  | call_spreading_record(
    SiteId,
    callee: Near,
    list: Near?,
    first_item: Near,
    other_count: u8,
    record: Near,
    first_value: Near,
  )
  | give_one(Near)
  | give([Near; max_short_results])
  | give_many(first_result: Near)
  | interpret

pub type ShortSize = u8 where it <= gather_size

// How many steps on to go. Until the steps are put in order, these count instructions from the
// function's entry.
pub data Fork { yes: i16, no: i16 }

pub data Steps {
  all: List<Step> = [],
  // For each step, the address of its first instruction.
  origins: List<Address> = [],
  // For each address, a step that starts there, or `no_step`.
  starting_at: List<StepId>,
  divisors: List<Divisor> = [],
}

pub const no_step: StepId = u32.max_value()

// Returns the simplest step that computes the formula, if there is one.
pub fn step_for(formula: Formula) -> Step? {
  (to, addend) = (formula.to, i32(2 * formula.number))
  match (formula.core, formula.division) {
    (:product(left, right), :whole) => :product(to, left, right, addend)
    (:product(left, right), :remainder(divisor)) =>
      :reduce_product(to, left, right, addend, divisor)
    (:product(_, _), :quotient(_)) => none
    (:sum(terms), :whole) => match unscaled(terms) {
      some([]) => :load(to, stored(Cell { bits: addend }))
      some([from]) => :offset(to, from, addend)
      some([left, right]) if addend == 0 => :add(to, left, right)
      some([a, b, c]) if addend == 0 => :add_three(to, [a, b, c])
      else => {
        (large, right, right_scale) = try largest_first(terms)
        :sum(to, large.register, right, right_scale, large.scale, addend)
      }
    }
    (:sum(terms), :remainder(divisor)) => match unscaled(terms) {
      some([from]) if addend == 0 => :reduce(to, from, divisor)
      some([left, right]) if addend == 0 => :reduce_add(to, left, right, divisor)
      some([a, b, c]) if addend == 0 => :reduce_add_three(to, [a, b, c], divisor)
      else => {
        (large, right, right_scale) = try largest_first(terms)
        :reduce_sum(
          to,
          large.register,
          right,
          right_scale,
          large.scale,
          try i16.of(addend),
          divisor,
        )
      }
    }
    (:sum(terms), :quotient(divisor)) => if unscaled(terms) is some([from]) and addend == 0 {
      :divide_by(to, from, divisor)
    } else {
      none
    }
  }
}

pub fn stored(cell: Cell) -> [u8; 8] {
  claim loaded(result) == cell

  u64.wrap(cell.bits).le_bytes()
}

pub inline fn loaded(bits: [u8; 8]) -> Cell { Cell { bits: Int.wrap(bits.load_le64(0)) } }

// The plan that a `call` and its `moves` hold.
pub inline fn settled_plan(call: Step, moves: Step) -> ShortPlan? {
  :call(entry, link_bits) = call else return none
  :moves(first_constant, stack_needed, sources) = moves else return none
  link = loaded(link_bits)
  parameters = Gather { to: frame_offset_of(link), sources }
  ShortPlan { link, entry, first_constant, stack_needed, parameters }
}

fn unscaled(terms: [Term]) -> List<Near>? {
  if terms.all(term => term.scale == 1) { terms.map(term => term.register) } else { none }
}

// Returns one term, and the register and scale of the other.
fn largest_first(terms: [Term]) -> (Term, Near, i8)? {
  match terms {
    [only] => (only, only.register, 0)
    [a, b] if i8.of(b.scale) is some(scale) => (a, b.register, scale)
    [a, b] => (b, a.register, try i8.of(a.scale))
    else => none
  }
}

// Returns a jump or a branch with other targets, or none if the step isn't one.
pub fn Step.redirected(self, redirect: fn(Fork) -> Fork) -> Step? {
  match self {
    :jump(fork) => :jump(redirect(fork))
    :if_true(condition, fork) => :if_true(condition, redirect(fork))
    :if_less(left, right, fork) => :if_less(left, right, redirect(fork))
    :if_equal(left, right, fork) => :if_equal(left, right, redirect(fork))
    :if_below(left, limit, fork) => :if_below(left, limit, redirect(fork))
    :if_is(left, bits, fork) => :if_is(left, bits, redirect(fork))
    :if_remainder_below(left, divisor, limit, fork) =>
      :if_remainder_below(left, divisor, limit, redirect(fork))
    :if_remainder_is(left, divisor, bits, fork) =>
      :if_remainder_is(left, divisor, bits, redirect(fork))
    else => none
  }
}
