// The code again, in the form that runs fastest. A step stands for a run of instructions, and does
// only their usual cases. When it meets anything else, the interpreter takes over at the
// instruction where the step gave up.
import ./cells { Cell }
import ./code { Address, Key, SiteId }
import ./formulas { Divisor, Formula, Near }
import ./links { max_short_results }
import ./short_plans { ShortPlan, StepId, gather_size }
import ./values { PlanId }

pub const max_formulas = 3

// A function with a larger frame is left to the interpreter.
pub const max_frame_size = 240

// A step works on this much of the stack, from the link on, so no register needs a bounds check.
pub const view_size = 272

// Runs its formulas, and then its exit. `next` is for the instruction after the exit's.
pub data Step {
  formulas: [Formula; max_formulas],
  formula_count: FormulaCount,
  next: StepId,
  exit: Exit,
}

pub type FormulaCount = u8 where it <= max_formulas

pub type Exit =
  | proceed
  | branch(Test, otherwise: StepId)
  // Its target and layout never change, so it's replaced once it has a plan.
  | first_call(Key)
  | call(ShortPlan)
  | call_with_items(PlanId)
  | call_value(SiteId, callee: Near, positional_count: u32)
  | give([Near; max_short_results])
  // Its arguments are fetched by the plan, apart from the one list, whose items go from
  // `first_item` on.
  | call_spreading(SiteId, callee: Near, list: Near, first_item: Near, other_count: u8)
  | load(Near, Cell)
  | list(Near, size: ShortSize, sources: [Near; gather_size])
  | size(Near, list: Near)
  | item(Near, list: Near, index: Near)
  | divide(Near, Near, Near)
  | remainder(Near, Near, Near)
  | decide(Near, Condition)
  | branch_on(Near, otherwise: StepId)
  | interpret

pub type ShortSize = u8 where it <= gather_size

// Compares `left - right - constant` with 0. It's one piece of code for the same reason that a
// formula is.
pub data Test {
  left: Near,
  right: Near,
  // 0 to leave `right` out, and otherwise -1.
  right_mask: i8 = -1,
  // 1 if the operands have to be ints, and otherwise 0.
  int_mask: u8 = 1,
  // -1 to ask whether the difference isn't 0, or 0 to ask whether it's negative.
  unequal_mask: i8 = 0,
  // A cell's bits.
  constant: i32 = 0,
}

pub inline fn Test.apply(self, left: Cell, right: Cell) -> Bool? {
  if (left.bits | right.bits) & @int_mask != 0 { return none }
  subtracted = try (right.bits & @right_mask).checked_add(@constant)
  (try left.bits.checked_sub(subtracted)) & (Int.min_value() | @unequal_mask) != 0
}

pub data Condition { test: Test, is_opposite: Bool = false }

pub data Steps {
  all: List<Step>,
  // For each step, where each of its formulas starts in the instructions, and then its exit.
  origins: List<[Address; max_formulas + 1]>,
  // For each address, the step that starts there, or `no_step`.
  starting_at: List<StepId>,
  divisors: List<Divisor>,
}

pub const no_step: StepId = u32.max_value()
