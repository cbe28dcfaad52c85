// Does several arithmetic instructions at once. Every formula runs the same code, whatever it
// computes, since a branch that the processor guesses wrongly costs more than the work it skips.
import ./cells { Cell }

// One of the first 256 registers of a frame.
pub type Near = u8

pub type DivisorId = u16

// Computes
//
//     left * scale + right * right_scale + addend
//
// and then applies a divisor. In a product, `right` is added to the scale.
pub data Formula {
  to: Near,
  left: Near = 0,
  right: Near = 0,
  // 1 if the operands have to be ints, and 0 if the formula only copies a cell or makes one.
  int_mask: u8 = 1,
  // -1 in a product, and otherwise 0.
  product_mask: i8 = 0,
  right_scale: i8 = 0,
  divisor: DivisorId = 0,
  scale: i32 = 0,
  // A cell's bits, so an int is doubled.
  addend: i32 = 0,
}

// Returns none unless the operands, both terms and both sums are small ints. If they are, no part
// of the original expression can have overflowed, since each is at most a term or their sum, and a
// constant of 31 bits.
pub inline fn Formula.apply(self, left: Cell, right: Cell, divisor: Divisor) -> Cell? {
  if (left.bits | right.bits) & @int_mask != 0 { return none }

  first = try left.bits.checked_mul(@scale + (right.small_int() & @product_mask))
  second = try right.bits.checked_mul(@right_scale)
  sum = try first.checked_add(second)
  divisor.apply(try sum.checked_add(@addend))
}

// Takes a quotient or a remainder by a constant, or does nothing, all by multiplying.
pub data Divisor { reciprocal: Int, kept_mask: Int, factor: Int, shift: Shift }

type Shift = u8 where it < 64

// The divisor whose id is 0.
pub const no_divisor = Divisor { reciprocal: 0, kept_mask: -1, factor: 0, shift: 0 }

pub type Modulus = Int where 2 <= it < 1 << 62

pub fn Divisor.for_remainder(modulus: Modulus) -> Divisor {
  // The reciprocal is rounded up by less than 2^-62 of itself, which no small int can notice.
  shift = (modulus - 1).bit_width() - 1
  reciprocal = Int((i128(1) << (63 + shift)) / modulus + 1)
  Divisor { reciprocal, kept_mask: -1, factor: 2 * modulus, shift: u8(shift) }
}

pub fn Divisor.for_quotient(modulus: Modulus) -> Divisor {
  Divisor { ..Divisor.for_remainder(modulus), kept_mask: 0, factor: -2 }
}

inline fn Divisor.apply(self, bits: Int) -> Cell {
  quotient = (Int((i128(bits) * @reciprocal) >> 64) >> @shift) - (bits >> 63)
  Cell { bits: (bits & @kept_mask) - quotient * @factor }
}

pub fn Formula.copying(to: Near, from: Near) -> Formula {
  Formula { to, left: from, right: from, int_mask: 0, scale: 1 }
}

pub fn Formula.making(to: Near, cell: Cell) -> Formula? {
  Formula { to, int_mask: 0, addend: try i32.of(cell.bits) }
}

pub fn Formula.product(to: Near, left: Near, right: Near) -> Formula {
  Formula { to, left, right, product_mask: -1 }
}

pub data Term { register: Near, scale: i32 = 1 }

// Adds up the terms and the number, if they fit in a formula.
pub fn Formula.sum(to: Near, terms: [Term], number: Int = 0) -> Formula? {
  addend = try i32.of(2 * i128(number))
  match terms {
    [] => Formula { to, int_mask: 0, addend }
    [only] => Formula { to, left: only.register, right: only.register, scale: only.scale, addend }
    [a, b] => {
      (large, small) = if i8.of(b.scale) is none { (b, a) } else { (a, b) }
      right_scale = try i8.of(small.scale)
      Formula {
        to,
        left: large.register,
        right: small.register,
        right_scale,
        scale: large.scale,
        addend,
      }
    }
    else => none
  }
}

// The int that it makes, if it reads no register.
pub fn Formula.constant(self) -> Int? {
  if @int_mask == 0 and @scale == 0 and @addend % 2 == 0 { @addend / 2 } else { none }
}

// Returns one formula that does the work of both, if there is one. Only this one may read what
// `earlier` writes, and only once.
pub fn Formula.after(self, earlier: Formula) -> Formula? {
  if @int_mask == 0 or earlier.divisor != 0 { return none }
  if @product_mask != 0 { return @product_after(earlier) }

  outer = @terms().first_where(term => term.register == earlier.to) else return none
  if earlier.product_mask != 0 {
    // Only a constant can be added to a product.
    if @terms() != [Term { register: earlier.to }] { return none }
    return Formula {
      ..earlier,
      to: @to,
      divisor: @divisor,
      addend: try @addend.checked_add(earlier.addend),
    }
  }

  if earlier.int_mask == 0 and earlier.constant() is none { return none }
  var terms = @terms().filter(term => term.register != earlier.to)
  for inner in earlier.terms() {
    terms.push(Term { register: inner.register, scale: try inner.scale.checked_mul(outer.scale) })
  }

  number = (@addend + Int(earlier.addend) * outer.scale) / 2
  joined = try Formula.sum(@to, terms, number)

  // A constant is never divided, so that `constant` needn't look at the divisor.
  if terms.is_empty() and @divisor != 0 { none } else { Formula { ..joined, divisor: @divisor } }
}

// A product with a constant is a term. It can't be 0, which would hide an overflow in the other
// factor.
fn Formula.product_after(self, earlier: Formula) -> Formula? {
  scale = i32(try earlier.constant())
  if scale == 0 or (earlier.to != @left and earlier.to != @right) { return none }
  other = if earlier.to == @left { @right } else { @left }
  Formula { ..self, left: other, right: other, product_mask: 0, scale }
}

fn Formula.terms(self) -> List<Term> {
  both = [Term { register: @left, scale: @scale }, Term { register: @right, scale: @right_scale }]
  both.filter(term => term.scale != 0)
}
