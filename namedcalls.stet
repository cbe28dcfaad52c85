// A small register machine for scripts whose calls have positional, named, default and spread
// arguments. Each call site works out its binding once for a target and a layout, saves it as a
// plan of moves, and replays that plan from then on.
//
// Build a Program with the functions below, make a Machine from it, and call `run`.

pub module

import ./engine/binding
import ./engine/compiler
import ./engine/faults
import ./engine/machine
import ./engine/syntax
import ./engine/values

pub type Program = syntax.Program
pub type Parameter = syntax.Parameter
pub type Expression = syntax.Expression
pub type Operator = syntax.Operator
pub type Argument = syntax.Argument
pub type Statement = syntax.Statement
pub type Receiver = syntax.Receiver
pub type Pick = syntax.Pick

pub type Machine = machine.Machine
pub type Options = machine.Options
pub type StackLimit = machine.StackLimit
pub type Value = values.Value
pub type Kind = values.Kind

pub type BuildError = compiler.BuildError
pub type Flaw = compiler.Flaw
pub type Fault = faults.Fault
pub type Problem = faults.Problem
pub type Mismatch = binding.Mismatch

pub fn literal(take value: Value) -> Expression { :literal(value) }
pub fn int(number: Int) -> Expression { :literal(:int(number)) }
pub fn function(name: Str) -> Expression { :literal(:function(name)) }
pub fn variable(name: Str) -> Expression { :variable(name) }

pub fn add(take a: Expression, take b: Expression) -> Expression { :binary(:add, a, b) }
pub fn subtract(take a: Expression, take b: Expression) -> Expression { :binary(:subtract, a, b) }
pub fn multiply(take a: Expression, take b: Expression) -> Expression { :binary(:multiply, a, b) }

// Rounds toward zero.
pub fn divide(take a: Expression, take b: Expression) -> Expression { :binary(:divide, a, b) }

// Has the sign of `a`.
pub fn remainder(take a: Expression, take b: Expression) -> Expression { :binary(:remainder, a, b) }

pub fn less(take a: Expression, take b: Expression) -> Expression { :binary(:less, a, b) }

// Values of different kinds are unequal. It's a fault to compare two lists, or two records.
pub fn equal(take a: Expression, take b: Expression) -> Expression { :binary(:equal, a, b) }

// A list can't be changed once it's made.
pub fn list(take items: List<Expression>) -> Expression { :list(items) }

// Counts a list's items, or a record's fields.
pub fn size(take items: Expression) -> Expression { :size(items) }

// Indexes start at 0.
pub fn item(take items: Expression, take index: Expression) -> Expression {
  :binary(:item, items, index)
}

// Evaluates the fields in written order. A record can't be changed once it's made.
pub fn record(take fields: List<(Text, Expression)>) -> Expression { :record(fields) }

// It's a fault if the record has no such field.
pub fn field(take fields: Expression, name: Str) -> Expression { :field(fields, name) }
pub fn has_field(take fields: Expression, name: Str) -> Expression { :has_field(fields, name) }

// Evaluates the callee, then the arguments in written order, and has the value of the first result.
pub fn call(take callee: Expression, take arguments: List<Argument> = []) -> Expression {
  :call(callee, arguments)
}

// A variable lasts until the end of the block that first assigns it.
pub fn assign(name: Str, take value: Expression) -> Statement { :assign(name, value) }

// Makes a call, and assigns the results that the receivers pick. Any others are dropped.
pub fn receive(
  take receivers: List<Receiver>,
  take callee: Expression,
  take arguments: List<Argument> = [],
) -> Statement {
  :receive(receivers, callee, arguments)
}

// Assigns the result at a position, starting at 0, to the variable `name`. Without a default, it's
// a fault if the function has no such result.
pub fn result_at(position: Size, name: Str, take default: Value? = none) -> Receiver {
  Receiver { variable: name, pick: :at(position), default }
}

// Like `result_at`, but picks the result by the name that its function declares.
pub fn result_named(result_name: Str, name: Str, take default: Value? = none) -> Receiver {
  Receiver { variable: name, pick: :named(result_name), default }
}

// The condition has to be a bool, here and in `repeat_while`.
pub fn when(
  take condition: Expression,
  take then: List<Statement>,
  take otherwise: List<Statement> = [],
) -> Statement {
  :when(condition, then, otherwise)
}

pub fn repeat_while(take condition: Expression, take body: List<Statement>) -> Statement {
  :repeat_while(condition, body)
}

// Returns from the function, with one value for each result that it declares.
pub fn give(take results: List<Expression>) -> Statement { :give(results) }
