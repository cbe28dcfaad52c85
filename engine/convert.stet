// Copies values into and out of the machine.
import ./code { Code }
import ./values { Cell, Value }

pub data UnknownFunction { name: Text }

pub fn to_cell(value: Value, code: Code) -> Cell fails UnknownFunction {
  match value {
    :nil => :nil
    :bool(truth) => :bool(truth)
    :int(number) => :int(number)
    :function(name) => :function(code.function_ids.get(name) else fail UnknownFunction { name })
  }
}

pub fn to_value(cell: Cell, code: Code) -> Value {
  match cell {
    :nil => :nil
    :bool(truth) => :bool(truth)
    :int(number) => :int(number)
    :function(id) => :function(code.functions[id].name)
    :link(_) => panic("a link isn't a value")
  }
}
