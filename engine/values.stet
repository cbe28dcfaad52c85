// Values as the host sees them, and as the machine stores them.

pub type FunctionId = u32
pub type PlanId = u32

pub type Value = nil | bool(Bool) | int(Int) | function(Text) | list(List<Value>)

Value is Shown {
  fn text(self) -> Text {
    match self {
      :nil => "nil"
      :bool(truth) => "{truth}"
      :int(number) => "{number}"
      :function(name) => name
      :list(items) => "[{items.map(item => item.text()).join(", ")}]"
    }
  }
}

// What a register holds. It owns no memory, so a move is a plain copy.
pub type Cell =
  | nil
  | bool(Bool)
  | int(Int)
  | function(FunctionId)
  | list(place: Size)
  // A rest parameter's list, whose items are still where the caller put them, from `distance`
  // registers below the frame. It never leaves that frame.
  | rest(distance: u32, size: u32)
  // Lies just below a frame, and says how to return from it. No script can get hold of one.
  | link(PlanId)

pub type Kind = nil | bool | int | function | list

pub fn Cell.kind(self) -> Kind {
  match self {
    :nil => :nil
    :bool(_) => :bool
    :int(_) => :int
    :function(_) => :function
    :list(_) | :rest(_, _) => :list
    :link(_) => panic("a link isn't a value")
  }
}
