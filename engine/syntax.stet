// A program as its author builds it.
import ./values { Value }

pub type Operator = add | subtract | multiply | divide | remainder | less | equal

pub type Expression =
  | literal(Value)
  | variable(Text)
  | binary(Operator, Expression, Expression)
  | call(Expression, List<Argument>)

pub type Argument = positional(Expression) | named(Text, Expression)

pub type Statement =
  | assign(Text, Expression)
  | when(Expression, List<Statement>, List<Statement>)
  | repeat_while(Expression, List<Statement>)
  | give(List<Expression>)

pub type Parameter = required(Text) | optional(Text, Value)

pub data Definition {
  name: Text,
  parameters: List<Parameter>,
  results: List<Text>,
  body: List<Statement>,
}

pub type Program { internal definitions: List<Definition> }

pub fn Program.new() -> Program { Program { definitions: [] } }

// Adds a function, which gives one value for each name in `results`. Nothing is checked until the
// program is made into a Machine.
pub fn Program.define(
  edit self,
  name: Str,
  take parameters: List<Parameter>,
  take results: List<Text>,
  take body: List<Statement>,
) {
  @definitions.push(Definition { name, parameters, results, body })
}
