// Values as the host sees them, and as the machine stores them.

pub type Value = nil | bool(Bool) | int(Int)

Value is Shown {
  fn text(self) -> Text {
    match self {
      :nil => "nil"
      :bool(truth) => "{truth}"
      :int(number) => "{number}"
    }
  }
}

// What a register holds. It owns no memory, so a move is a plain copy.
pub type Cell = nil | bool(Bool) | int(Int)

pub fn to_cell(value: Value) -> Cell {
  match value {
    :nil => :nil
    :bool(truth) => :bool(truth)
    :int(number) => :int(number)
  }
}

pub fn to_value(cell: Cell) -> Value {
  match cell {
    :nil => :nil
    :bool(truth) => :bool(truth)
    :int(number) => :int(number)
  }
}

pub type Kind = nil | bool | int

pub fn Cell.kind(self) -> Kind {
  match self {
    :nil => :nil
    :bool(_) => :bool
    :int(_) => :int
  }
}
