// What can go wrong while a program runs.
import ./binding { Mismatch }
import ./syntax { Pick }
import ./values { Kind }

pub type Problem =
  | mismatch(callee: Text, Mismatch)
  | missing_result(callee: Text, Pick)
  | unknown_function(Text)
  | wrong_kind(expected: Kind, found: Kind)
  | overflow
  | division_by_zero
  | out_of_range(index: Int, size: Size)
  | lists_compared
  | stack_overflow(max_stack: Size)
  | too_deep(max_nesting: Size)
  | too_many_items(max_items: Size)
  | no_host
  | wrong_result_count(given: Size, declared: Size)
  | records_compared
  | no_field(Text)
  // A record from the host has this name twice.
  | repeated_name(Text)

Problem is Shown {
  fn text(self) -> Text {
    match self {
      :mismatch(callee, mismatch) => "can't call {callee}: {mismatch}"
      :missing_result(callee, :at(position)) =>
        "can't call {callee}: it has no result at position {position}"
      :missing_result(callee, :named(name)) =>
        "can't call {callee}: it has no result named '{name}'"
      :unknown_function(name) => "there's no function named '{name}'"
      :wrong_kind(expected, found) => "expected {expected.name}, but found {found.name}"
      :overflow => "the result doesn't fit in 64 bits"
      :division_by_zero => "division by zero"
      :out_of_range(index, size) => "index {index} is outside a list of size {size}"
      :lists_compared => "two lists can't be compared"
      :records_compared => "two records can't be compared"
      :no_field(name) => "the record has no field '{name}'"
      :repeated_name(name) => "'{name}' is declared twice"
      :stack_overflow(limit) => "the stack needs more than max_stack, which is {limit} registers"
      :no_host => "this is a host function, so the program has to be run by run_with"
      :wrong_result_count(given, declared) =>
        "the host gave {given.with_noun("result", "results")}, and not {declared}"
      :too_deep(limit) => "lists are nested deeper than max_nesting, which is {limit}"
      :too_many_items(limit) => "lists hold more items than max_items, which is {limit}"
    }
  }
}

// `function` is the one that was running, or none if the host's own call was at fault.
pub data Fault { function: Text?, problem: Problem }

Fault is Shown {
  fn text(self) -> Text {
    if @function is some(name) { "in {name}: {@problem}" } else { "{@problem}" }
  }
}
