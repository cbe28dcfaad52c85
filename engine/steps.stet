// The code again, in the form that runs fastest. A step stands for a run of instructions, and does
// only their usual cases. When it meets anything else it does nothing, and the interpreter runs
// those instructions in its place.
import ./cells { Cell }
import ./code { Address, SiteId }
import ./formulas { Divisor, Formula, Near, Term }
import ./links { max_short_results }
import ./short_plans { ShortPlan, StepId, gather_size }
import ./values { FunctionId, PlanId }

// A function with a larger frame is left to the interpreter.
pub const max_frame_size = 240

// A step works on this much of the stack, from the link on, so no register needs a bounds check.
pub const view_size = 272

// Where a step writes a register, that one comes first. An i32 that's added or compared is a cell's
// bits.
pub type Step =
  | load(Near, Cell)
  | move(Near, Near)
  | offset(Near, Near, i32)
  | add(Near, Near, Near)
  | sum(Near, Sum)
  | product(Near, Near, Near, i32)
  | reduce(Near, Near, Divisor)
  | reduce_add(Near, Near, Near, Divisor)
  | reduce_sum(Near, Sum, Divisor)
  | reduce_product(Near, Near, Near, i32, Divisor)
  | divide_sum(Near, Sum, Divisor)
  | divide(Near, Near, Near)
  | remainder(Near, Near, Near)
  | less(Near, Near, Near)
  | equal(Near, Near, Near)
  | list(Near, size: ShortSize, sources: [Near; gather_size])
  | size(Near, list: Near)
  | item(Near, list: Near, index: Near)
  | jump(StepId)
  | if_true(Near, Fork)
  | if_less(Near, Near, Fork)
  | if_equal(Near, Near, Fork)
  | if_below(Near, i32, Fork)
  | if_is(Near, Cell, Fork)
  | if_remainder_below(Near, i32, Divisor, Fork)
  | if_remainder_is(Near, i32, Divisor, Fork)
  // Its target and layout never change, so it's replaced once it has a plan.
  | first_call
  | call(ShortPlan)
  | call_with_items(PlanId)
  | call_value(SiteId, callee: Near, positional_count: u32)
  // The plan fetches the arguments, apart from one list, whose items go from `first_item` on.
  | call_spreading(SiteId, callee: Near, list: Near, first_item: Near, other_count: u8)
  | give_one(Near)
  | give([Near; max_short_results])
  | interpret

pub type ShortSize = u8 where it <= gather_size

// Until the steps are laid out, these are addresses.
pub data Fork { yes: StepId, no: StepId }

pub data Sum { left: Near, right: Near, right_scale: i16, scale: i32, addend: i32 }

pub data Steps {
  all: List<Step> = [],
  // For each step, the address of its first instruction.
  origins: List<Address> = [],
  // For each address, a step that starts there, or `no_step`.
  starting_at: List<StepId>,
}

pub const no_step: StepId = u32.max_value()

// Returns the simplest step that computes the formula, if there is one.
pub fn step_for(formula: Formula) -> Step? {
  (to, addend) = (formula.to, i32(2 * formula.number))
  match (formula.core, formula.division) {
    (:product(left, right), :whole) => :product(to, left, right, addend)
    (:product(left, right), :remainder(modulus)) =>
      :reduce_product(to, left, right, addend, Divisor(modulus))
    (:product(_, _), :quotient(_)) => none
    (:sum(terms), :whole) => match unscaled(terms) {
      some([]) => :load(to, Cell { bits: addend })
      some([from]) => :offset(to, from, addend)
      some([left, right]) if addend == 0 => :add(to, left, right)
      else => :sum(to, try sum_of(terms, addend))
    }
    (:sum(terms), :remainder(modulus)) => match unscaled(terms) {
      some([from]) if addend == 0 => :reduce(to, from, Divisor(modulus))
      some([left, right]) if addend == 0 => :reduce_add(to, left, right, Divisor(modulus))
      else => :reduce_sum(to, try sum_of(terms, addend), Divisor(modulus))
    }
    (:sum(terms), :quotient(modulus)) =>
      :divide_sum(to, try sum_of(terms, addend), Divisor(modulus))
  }
}

fn unscaled(terms: [Term]) -> List<Near>? {
  if terms.all(term => term.scale == 1) { terms.map(term => term.register) } else { none }
}

fn sum_of(terms: [Term], addend: i32) -> Sum? {
  (large, small) = match terms {
    [only] => (only, Term { ..only, scale: 0 })
    [a, b] => if i16.of(b.scale) is none { (b, a) } else { (a, b) }
    else => return none
  }

  right_scale = try i16.of(small.scale)
  Sum { left: large.register, right: small.register, right_scale, scale: large.scale, addend }
}

// Returns a branch with other targets, or none if the step isn't one.
pub fn Step.redirected(self, redirect: fn(Fork) -> Fork) -> Step? {
  match self {
    :if_true(condition, fork) => :if_true(condition, redirect(fork))
    :if_less(left, right, fork) => :if_less(left, right, redirect(fork))
    :if_equal(left, right, fork) => :if_equal(left, right, redirect(fork))
    :if_below(left, limit, fork) => :if_below(left, limit, redirect(fork))
    :if_is(left, cell, fork) => :if_is(left, cell, redirect(fork))
    :if_remainder_below(left, limit, divisor, fork) =>
      :if_remainder_below(left, limit, divisor, redirect(fork))
    :if_remainder_is(left, bits, divisor, fork) =>
      :if_remainder_is(left, bits, divisor, redirect(fork))
    else => none
  }
}
