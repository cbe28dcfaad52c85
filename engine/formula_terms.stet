// The terms that the claim on `Formula.after` is written in. None of this is compiled.
part of formulas

// The exact number in each near register, and how large a number may be.
pub spec data Numbers { registers: List<Int>, limit: Int }

spec fn Numbers.at(self, register: Near) -> Int { @registers.get(register) else 0 }

spec fn Numbers.widened(self) -> Numbers { Numbers { ..self, limit: @limit + (1 << 32) } }

spec fn Numbers.after(self, formula: Formula) -> Numbers {
  if formula.to >= @registers.size { return self }
  Numbers { ..self, registers: @registers.with_item_at(formula.to, formula.value(self)) }
}

// It has the value that `later` has after `earlier`, and hides none of their faults.
pub spec fn Formula.does_both(self, earlier: Formula, later: Formula, frame: Numbers) -> Bool {
  if frame.registers.size != 256 { return true }
  between = frame.widened().after(earlier)
  @to == later.to
    and @division == later.division
    and earlier.division == :whole
    and @value(frame) == later.value(between)
    // It reads all that they would, so it meets any value of the wrong kind.
    and (every register: Near {
      @reads(register)
        == (earlier.reads(register) or (later.reads(register) and register != earlier.to))
    })
    // No number of theirs is much larger than the largest of its own.
    and (not @stays_within(frame)
      or (earlier.stays_within(frame.widened()) and later.stays_within(between)))
}

// This is before any division.
spec fn Formula.value(self, frame: Numbers) -> Int {
  @number + match @core {
    :sum(terms) => term_at(0, terms, frame) + term_at(1, terms, frame) + term_at(2, terms, frame)
    :product(left, right) => frame.at(left) * frame.at(right)
  }
}

spec fn term_at(at: Int, terms: [Term], frame: Numbers) -> Int {
  if terms.get(at) is some(term) { frame.at(term.register) * term.scale } else { 0 }
}

spec fn Numbers.allows(self, number: Int) -> Bool { -@limit <= number <= @limit }

// Each operand, term and sum is within the limit.
spec fn Formula.stays_within(self, frame: Numbers) -> Bool {
  frame.allows(@value(frame)) and frame.allows(@value(frame) - @number) and match @core {
    :sum(terms) => frame.allows(term_at(0, terms, frame) + term_at(1, terms, frame))
      and every term in terms {
        frame.allows(frame.at(term.register)) and frame.allows(frame.at(term.register) * term.scale)
      }
    :product(left, right) => frame.allows(frame.at(left)) and frame.allows(frame.at(right))
  }
}

spec fn Formula.reads(self, register: Near) -> Bool {
  match @core {
    :sum(terms) => any term in terms { term.register == register }
    :product(left, right) => left == register or right == register
  }
}

pub spec fn Formula.reads_once(self, register: Near) -> Bool {
  match @core {
    :sum(terms) => terms.count(term => term.register == register) == 1
    :product(left, right) => (left == register) != (right == register)
  }
}

proof fn sums_are_joined(
  joined: Formula,
  earlier: Formula,
  later: Formula,
  scale: i32,
  others: [Term],
  frame: Numbers,
) {
  spec (terms, inner, outer) = (joined.terms(), earlier.terms(), later.terms())

  require joined.core is :sum(_), earlier.core is :sum(_), later.core is :sum(_), scale != 0
  require joined.to == later.to, joined.division == later.division, earlier.division == :whole
  require others.size <= 1, every other in others { other.register != earlier.to }
  require outer == [Term { register: earlier.to, scale }] + others
    or outer == others + [Term { register: earlier.to, scale }]
  require joined.number == later.number + earlier.number * scale
  require terms.size == inner.size + others.size, terms[inner.size..] == others
  require every at, term in inner {
    terms[at].register == term.register and terms[at].scale == term.scale * scale
  }

  claim joined.does_both(earlier, later, frame)

  if frame.registers.size != 256 { return }
  spec (a, b, c) = (term_at(0, inner, frame), term_at(1, inner, frame), term_at(2, inner, frame))
  spec other = term_at(0, others, frame)
  spec between = frame.widened().after(earlier)
  prove every at in 0..inner.size {
    term_at(at, terms, frame) == term_at(at, inner, frame) * scale
  }

  prove term_at(inner.size, terms, frame) == other
  prove joined.value(frame) - joined.number == (a + b + c) * scale + other by { cases inner.size }
  prove between.at(earlier.to) == earlier.number + a + b + c
  prove between.at(earlier.to) * scale == earlier.number * scale + (a + b + c) * scale
  prove later.value(between) == later.number + between.at(earlier.to) * scale + other by {
    cases others.size
  }

  if joined.stays_within(frame) {
    prove frame.allows(a * scale) and frame.allows(b * scale) and frame.allows(c * scale) by {
      cases inner.size
    }

    prove frame.allows((a + b) * scale) and frame.allows((a + b + c) * scale) by {
      cases inner.size
    }

    prove frame.allows(a) and frame.allows(b) and frame.allows(c)
    prove frame.allows(a + b) and frame.allows(a + b + c)
    prove earlier.stays_within(frame.widened())
    prove later.stays_within(between) by { cases others.size }
  }
}

spec fn Formula.terms(self) -> [Term] {
  if @core is :sum(terms) { terms } else { [] }
}
