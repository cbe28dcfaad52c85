// Values as the host sees them, and as the machine stores them.

pub type FunctionId = u32
pub type PlanId = u32

pub type Value = nil | bool(Bool) | int(Int) | function(Text)

Value is Shown {
  fn text(self) -> Text {
    match self {
      :nil => "nil"
      :bool(truth) => "{truth}"
      :int(number) => "{number}"
      :function(name) => name
    }
  }
}

// What a register holds. It owns no memory, so a move is a plain copy.
pub type Cell =
  | nil
  | bool(Bool)
  | int(Int)
  | function(FunctionId)
  // Lies just below a frame, and says how to return from it. No script can get hold of one.
  | link(PlanId)

pub type Kind = nil | bool | int | function

pub fn Cell.kind(self) -> Kind {
  match self {
    :nil => :nil
    :bool(_) => :bool
    :int(_) => :int
    :function(_) => :function
    :link(_) => panic("a link isn't a value")
  }
}
