// Arithmetic that one step can do in place of several instructions.
import ./cells { Cell }
import ./views { Near }

part formula_terms

// Sets `to` to a sum of up to three terms or a product, plus `number`, and then may divide that.
//
// A step adds the terms in order, and gives up unless each operand, term and sum is a small int. If
// they are, no part of the original expression can have overflowed, since each is at most one of
// those and a constant of 31 bits.
pub data Formula { to: Near, core: Core, number: Addend = 0, division: Division = :whole }

pub type Core = sum(Terms) | product(Near, Near)
pub type Terms = List<Term> where it.size <= 3
pub data Term { register: Near, scale: i32 = 1 } where scale != 0
pub type Division = whole | quotient(DivisorId) | remainder(DivisorId)

// An index into a program's divisors.
pub type DivisorId = u16

// It fits in an i32 when it's doubled, as it is in a cell.
pub type Addend = Int where -(1 << 30) <= it < 1 << 30
pub type Modulus = Int where 2 <= it < 1 << 62

// Returns one formula that does the work of both, if there is one. Only this one may read what
// `earlier` writes, and only once.
pub fn Formula.after(self, earlier: Formula) -> Formula? {
  claim if result is some(joined) and @reads_once(earlier.to) {
    every frame: Numbers { joined.does_both(earlier, self, frame) }
  }

  if earlier.division != :whole { return none }
  outer = match @core {
    :sum(terms) => terms
    :product(left, right) => return @product_after(left, right, earlier)
  }

  if outer.size >= 3 { return none }
  scale = (try outer.first_where(term => term.register == earlier.to)).scale
  others = outer.filter(term => term.register != earlier.to)
  number = try Addend.of(@number + earlier.number * scale)
  :sum(inner) = earlier.core else {
    // Only a constant can be added to a product.
    return if others.is_empty() and scale == 1 {
      Formula { ..self, core: earlier.core, number }
    } else {
      none
    }
  }

  // The inner terms go first, since the original adds them to each other.
  var terms = List<Term>()
  for done, term in inner {
    invariant terms.size == done and every at in 0..done {
      terms[at].register == inner[at].register and terms[at].scale == inner[at].scale * scale
    }

    terms.push(Term { ..term, scale: try term.scale.checked_mul(scale) })
  }

  terms.extend(others)
  if terms.is_empty() and @division != :whole { return none }
  if terms.size > 3 { return none }
  joined = Formula { ..self, core: :sum(terms), number }

  prove every frame: Numbers {
    if @reads_once(earlier.to) { joined.does_both(earlier, self, frame) }
  } by {
    sums_are_joined(joined, earlier, self, scale, others, frame)
  }

  joined
}

// A product with a constant is a term. It can't be 0, which would hide an overflow in the other
// factor.
fn Formula.product_after(self, left: Near, right: Near, earlier: Formula) -> Formula? {
  if earlier.core is not :sum([]) or earlier.number == 0 { return none }
  if earlier.to != left and earlier.to != right { return none }

  register = if earlier.to == left { right } else { left }
  Formula { ..self, core: :sum([Term { register, scale: i32(earlier.number) }]) }
}

// Divides by multiplying, which is quicker. `factor` is the modulus, doubled as in a cell.
pub type Divisor { reciprocal: Reciprocal, factor: Int, shift: Shift }
  claim @factor % 2 == 0 and @modulus() >= 2
  // The reciprocal is rounded up by at most 2^-62 of itself, which no small int can notice.
  claim 0 < @reciprocal * @modulus() - (1 << 63) * (1 << @shift) <= 2 * (1 << @shift)

type Reciprocal = Int where it >= 0
type Shift = u8 where it < 62

pub spec fn Divisor.modulus(self) -> Int { @factor / 2 }

pub fn Divisor.new(modulus: Modulus) -> Divisor {
  claim result.modulus() == modulus

  shift = (modulus - 1).bit_width() - 1
  prove 1 << shift < modulus <= 2 * (1 << shift)
  reciprocal = Int((i128(1) << (63 + shift)) / modulus + 1)
  Divisor { reciprocal, factor: 2 * modulus, shift: u8(shift) }
}

pub inline fn Divisor.quotient(self, cell: Cell) -> Cell {
  claim if cell.is_small_int() {
    result.is_small_int() and result.small_int() == cell.small_int() / @modulus()
  }

  Cell { bits: 2 * @times_in(cell) }
}

pub inline fn Divisor.remainder(self, cell: Cell) -> Cell {
  claim if cell.is_small_int() {
    result.is_small_int() and result.small_int() == cell.small_int() % @modulus()
  }

  Cell { bits: cell.bits - @times_in(cell) * @factor }
}

inline fn Divisor.times_in(self, cell: Cell) -> Int {
  claim if cell.is_small_int() { result == cell.small_int() / @modulus() }

  high_half = Int.wrap((i128(cell.bits) * @reciprocal) >> 64)
  rounded_down = high_half >> @shift
  prove if cell.is_small_int() {
    rounded_down + Int(cell.bits < 0) == cell.small_int() / @modulus()
  } by {
    reciprocal_is_close_enough(cell.small_int(), @modulus(), @reciprocal, 1 << @shift, rounded_down)
  }

  rounded_down - (cell.bits >> 63)
}

// The reciprocal is in units of 1 / (2^63 * power).
proof fn reciprocal_is_close_enough(
  number: Int,
  modulus: Int,
  reciprocal: Int,
  power: Int,
  rounded_down: Int,
) {
  spec one = (1 << 63) * power
  spec excess = reciprocal * modulus - one

  require -(1 << 62) <= number < 1 << 62, modulus >= 2, power >= 1, 0 < excess <= 2 * power
  require rounded_down * one <= number * reciprocal < (rounded_down + 1) * one

  claim rounded_down + Int(number < 0) == number / modulus

  prove rounded_down * modulus * one
    <= number * one + number * excess
    < (rounded_down + 1) * modulus * one

  // The excess adds less than one, so it never reaches the next multiple of the modulus.
  if number >= 0 { prove 0 <= number * excess < one } else { prove -one <= number * excess < 0 }
}
