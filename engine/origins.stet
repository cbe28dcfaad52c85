// The terms in which claims say what a plan does to the registers. None of this is compiled.
import ./cells { Cell }
import ./code { Operand }

// Where a register's value has come from, once a plan has been replayed. A register is an offset
// from the caller's base, and stands for what it held before. Nothing is known about `scratch`.
pub spec type Origin = register(Int) | constant(Cell) | scratch

pub spec fn Origin.gives(self, value: Cell, before: [Cell], base: Int) -> Bool {
  match self {
    :register(from) => before.get(base + from) == value
    :constant(cell) => cell == value
    :scratch => true
  }
}

pub spec fn origin_of(operand: Operand) -> Origin {
  match operand {
    :register(from) => :register(from)
    :constant(cell) => :constant(cell)
    :spread(_) => :scratch
  }
}
