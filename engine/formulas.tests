fn small(number: Int) -> Cell { Cell.of_int(number) else panic("it's small") }

fn divides_exactly(number: Int, modulus: Modulus) -> Bool {
  divisor = Divisor(modulus)
  divisor.remainder(small(number)) == small(number % modulus)
    and divisor.quotient(small(number)) == small(number / modulus)
}

type SmallInt = Int where -(1 << 62) <= it < 1 << 62

test "a divisor gives what dividing does" (number: SmallInt, modulus: Modulus) {
  expect divides_exactly(number, modulus)
}

// The error in a reciprocal is greatest for a modulus near a power of two, and shows first in the
// numbers around its last multiples.
test "a divisor is exact where its error is greatest" {
  highest = (1 << 62) - 1
  for bits in 1..=62 {
    for near in (1 << bits) - 3..=(1 << bits) + 3 {
      modulus = Modulus.of(near) else continue
      last = highest - highest % modulus
      for number in [0, 1, modulus - 1, modulus, last - 1, last, highest] {
        expect divides_exactly(number, modulus) and divides_exactly(-number, modulus)
      }

      expect divides_exactly(-highest - 1, modulus)
    }
  }
}

fn term(register: Near, scale: i32 = 1) -> Term { Term { register, scale } }

fn sum(to: Near, terms: List<Term>, number: Addend = 0) -> Formula {
  Formula { to, core: :sum(terms), number }
}

fn product(to: Near, left: Near, right: Near) -> Formula {
  Formula { to, core: :product(left, right) }
}

test "a formula is substituted into the one that reads it" {
  times_five = product(7, 8, 9).after(sum(9, [], 5)) else panic("5 is a constant")
  expect times_five == sum(7, [term(8, 5)])
  expect times_five.after(sum(8, [term(0), term(1, -1)], 2))
    == sum(7, [term(0, 5), term(1, -5)], 10)
}

test "terms that the original adds first are still added first" {
  expect sum(7, [term(2), term(8)]).after(sum(8, [term(0), term(1)]))
    == sum(7, [term(0), term(1), term(2)])
}

test "formulas aren't joined if that would lose a term or a fault" {
  expect sum(7, [term(8), term(2), term(3)]).after(sum(8, [term(0), term(1)])) is none
  expect sum(7, [term(8), term(2)]).after(product(8, 0, 1)) is none
  expect sum(7, [term(8)], 1).after(Formula { ..sum(8, [term(0)]), division: :remainder(2) })
    is none
  expect product(7, 8, 9).after(sum(9, [], 0)) is none
}
