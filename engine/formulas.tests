fn small(number: Int) -> Cell { Cell.of_int(number) else panic("it's small") }

fn divides_exactly(number: Int, modulus: Modulus) -> Bool {
  Divisor.for_remainder(modulus).apply(2 * number) == small(number % modulus)
    and Divisor.for_quotient(modulus).apply(2 * number) == small(number / modulus)
}

type SmallInt = Int where -(1 << 62) <= it < 1 << 62

test "a divisor gives what dividing does" (number: SmallInt, modulus: Modulus) {
  expect divides_exactly(number, modulus)
}

// The error in a reciprocal is greatest for a modulus near a power of two, and shows first in the
// numbers around its last multiples.
test "a divisor is exact where its error is greatest" {
  highest = (1 << 62) - 1
  for bits in 1..=62 {
    for near in (1 << bits) - 3..=(1 << bits) + 3 {
      modulus = Modulus.of(near) else continue
      last = highest - highest % modulus
      for number in [0, 1, modulus - 1, modulus, last - 1, last, highest] {
        expect divides_exactly(number, modulus) and divides_exactly(-number, modulus)
      }

      expect divides_exactly(-highest - 1, modulus)
    }
  }
}

fn term(register: Near, scale: i32 = 1) -> Term { Term { register, scale } }

fn sum(to: Near, terms: List<Term>, number: Int = 0) -> Formula {
  Formula.sum(to, terms, number) else panic("it fits")
}

test "a formula is substituted into the one that reads it" {
  times_five = Formula.product(7, 8, 9).after(sum(9, [], 5)) else panic("5 is a constant")
  expect times_five == sum(7, [term(8, 5)])
  expect times_five.after(sum(8, [term(0), term(1, -1)], 2))
    == sum(7, [term(0, 5), term(1, -5)], 10)
}

test "formulas aren't joined if that would lose a term or a fault" {
  expect sum(7, [term(8), term(2)]).after(sum(8, [term(0), term(1)])) is none
  expect sum(7, [term(8)], 1).after(Formula.copying(8, 0)) is none
  expect sum(7, [term(8)], 1).after(Formula { ..sum(8, [term(0)]), divisor: 1 }) is none
  expect Formula.product(7, 8, 9).after(sum(9, [], 0)) is none
}

test "a formula gives up on anything but small ints, unless it only copies" {
  list = Cell.of_list(3)
  expect sum(0, [term(1, 3), term(2)], 4).apply(small(10), small(-1), no_divisor) == small(33)
  expect sum(0, [term(1), term(2)]).apply(small(1), list, no_divisor) is none
  expect sum(0, [term(1, 2)]).apply(small(1 << 61), small(1 << 61), no_divisor) is none
  expect Formula.copying(0, 1).apply(list, list, no_divisor) == list
}
