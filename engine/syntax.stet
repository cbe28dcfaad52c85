// A program as its author builds it.
import ./packing { Packed }
import ./values { Value }

pub type Operator = add | subtract | multiply | divide | remainder | less | equal | item

pub type Expression =
  | literal(Value)
  | variable(Text)
  | binary(Operator, Expression, Expression)
  | list(List<Expression>)
  | size(Expression)
  | call(Expression, List<Argument>)
  | record(List<(Text, Expression)>)
  | field(Expression, Text)
  | has_field(Expression, Text)

// `spread` passes a list's items by position, and `spread_record` a record's fields by name.
pub type Argument =
  | positional(Expression)
  | named(Text, Expression)
  | spread(Expression)
  | spread_record(Expression)

pub type Statement =
  | assign(Text, Expression)
  | receive(List<Receiver>, Expression, List<Argument>)
  | when(Expression, List<Statement>, List<Statement>)
  | repeat_while(Expression, List<Statement>)
  | give(List<Expression>)

// Picks one of a function's results. Positions start at 0.
pub type Pick = at(Size) | named(Text)

// A variable that takes a result, or the default if the function has no such result.
pub data Receiver { variable: Text, pick: Pick, default: Value? = none }

// A rest parameter is a list of the positional arguments that are left over, so the parameters
// after it can only be given by name. A named rest is a record of the named arguments that are left
// over, and has to be last. If `optional_from` is given no argument, it starts with the value of
// the earlier parameter that it names.
pub type Parameter =
  | required(Text)
  | optional(Text, Value)
  | rest(Text)
  | named_rest(Text)
  | optional_from(Text, earlier: Text)

internal fn Parameter.label(self) -> Str {
  match self {
    :required(name)
      | :optional(name, _)
      | :optional_from(name, _)
      | :rest(name)
      | :named_rest(name) => name
  }
}

// Whether it takes just one value.
internal fn Parameter.is_slot(self) -> Bool { self is not :rest(_) | :named_rest(_) }

// A script that nests too deeply isn't kept. It's reported when the program is compiled.
pub type Body = script(Packed) | too_deep | host

pub data Definition { name: Text, parameters: List<Parameter>, results: List<Text>, body: Body }

pub type Program { internal definitions: List<Definition> }

pub fn Program.new() -> Program { Program { definitions: [] } }

// Adds a function, which gives one value for each name in `results`. Nothing is checked until the
// program is made into a Machine.
pub fn Program.define(
  edit self,
  name: Str,
  take parameters: List<Parameter>,
  take results: List<Text>,
  take body: List<Statement>,
) {
  kept = Body.script(Packed(body)) catch TooDeep(_) { :too_deep }
  @definitions.push(Definition { name, parameters, results, body: kept })
}

// Adds a function that the host carries out, in the closure that it passes to `Machine.run_with`.
// Scripts call it like any other.
pub fn Program.declare_host(
  edit self,
  name: Str,
  take parameters: List<Parameter>,
  take results: List<Text>,
) {
  @definitions.push(Definition { name, parameters, results, body: :host })
}
