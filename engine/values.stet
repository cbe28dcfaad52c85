// Values as the host sees them.

pub type FunctionId = u32
pub type PlanId = u32

pub type Value = nil | bool(Bool) | int(Int) | function(Text) | list(List<Value>)

Value is Shown {
  fn text(self) -> Text {
    match self {
      :nil => "nil"
      :bool(truth) => "{truth}"
      :int(number) => "{number}"
      :function(name) => name
      :list(items) => "[{items.map(item => item.text()).join(", ")}]"
    }
  }
}

pub type Kind = nil | bool | int | function | list
