// A plain interpreter to compare the machine with. It walks the tree, keeps variables in a Map, and
// binds every call afresh, so it has no registers, plans or collector.
import namedcalls {
  Argument, Expression, Fault, Kind, Mismatch, Operator, Parameter, Pick, Problem, Program,
  Statement, Value,
}

// A host function has no body.
pub data Function {
  name: Text,
  parameters: List<Parameter>,
  results: List<Text>,
  body: List<Statement>?,
}

// `seen` has the values that host functions were given, which answer as `host_results` does.
pub data Model { functions: List<Function>, seen: List<Value> = [], max_items: Size = 10_000_000 }

data Scope { function: Text?, variables: Map<Text, Value> }

fn Scope.fault(self, problem: Problem) -> Fault { Fault { function: @function, problem } }

pub fn Model.run(
  edit self,
  name: Str,
  positional: [Value] = [],
  named: [(Str, Value)] = [],
) -> List<Value> fails Fault {
  arguments = positional.map(value => Argument.positional(:literal(value)))
    + named.map(((label, value)) => Argument.named(label, :literal(value)))
  (_, results) =
    @invoke(Scope { function: none, variables: Map() }, :literal(:function(name)), arguments, [])
  @check_items(name, results)
  results
}

// Items and fields count at every depth, and a value that isn't in a list or a record doesn't
// count. Each whole 64 bytes of a name in one counts as one more.
pub fn item_count(values: [Value], are_inside: Bool = false) -> Int {
  values.sum(value => match value {
    :list(all) => all.size + item_count(all, true)
    :record(all) =>
      all.sum(field => 1 + field.0.size / 64) + item_count(all.map(field => field.1), true)
    :function(name) if are_inside => name.size / 64
    else => 0
  })
}

fn Model.check_items(self, function: Str, values: [Value]) fails Fault {
  if item_count(values) > @max_items {
    fail Fault { function, problem: :too_many_items(@max_items) }
  }
}

// `needed` is the results that the caller has no default for.
fn Model.invoke(
  edit self,
  scope: Scope,
  callee: Expression,
  arguments: [Argument],
  needed: [Pick],
) -> (Function, List<Value>) fails Fault {
  target = @evaluate(scope, callee)
  var values = List<Value>()
  for argument in arguments {
    match argument {
      :positional(value) | :named(_, value) | :spread(value) | :spread_record(value) =>
        values.push(@evaluate(scope, value))
    }
  }

  :function(name) = target else fail scope.fault(:wrong_kind(:function, kind(target)))
  var positional = List<Value>(), named = List<(Text, Value)>()
  for at, argument in arguments {
    match argument {
      :positional(_) => positional.push(values[at])
      :named(label, _) => named.push((label, values[at]))
      :spread(_) => positional.extend(items(values[at]) catch problem { fail scope.fault(problem) })
      :spread_record(_) =>
        named.extend(fields(values[at]) catch problem { fail scope.fault(problem) })
    }
  }

  function = copy (@functions.first_where(each => each.name == name) else panic("it's defined"))
  variables = bound(function.parameters, positional, named) catch mismatch {
    fail scope.fault(:mismatch(name, mismatch))
  }

  for pick in needed {
    if position_of(pick, function) is none { fail scope.fault(:missing_result(name, pick)) }
  }

  body = function.body else {
    given = function.parameters.map(each => variables.get(name_of(each)) else panic("it's bound"))
    @check_items(name, given)
    @seen.extend(given)
    return (function, host_results(function.results.size, given))
  }

  var inner = Scope { function: name, variables }
  (function, @perform(edit inner, body) else [])
}

// A host function gives its values back, and nil for any further results.
pub fn host_results(count: Size, given: [Value]) -> List<Value> {
  List.filled_by(count, at => given.get(at) else :nil)
}

pub fn name_of(parameter: Parameter) -> Str {
  match parameter {
    :required(name)
      | :optional(name, _)
      | :optional_from(name, _)
      | :rest(name)
      | :named_rest(name) => name
  }
}

fn bound(parameters: [Parameter], positional: [Value], named: [(Text, Value)]) -> Map<Text, Value>
    fails Mismatch {
  var variables = Map<Text, Value>(), used = 0
  for parameter in parameters {
    match parameter {
      :required(name) | :optional(name, _) | :optional_from(name, _) => if used < positional.size {
        variables[name] = positional[used]
        used += 1
      }
      :rest(name) => {
        variables[name] = :list(copy positional[used..])
        used = positional.size
      }
      :named_rest(_) => {}
    }
  }

  if used < positional.size { fail Mismatch.too_many(positional.size, used) }
  var collected = List<(Text, Value)>()
  for (name, value) in named {
    is_known =
      parameters.any(each => (each is not :rest(_) | :named_rest(_)) and name_of(each) == name)
    if is_known {
      if variables.has(name) { fail Mismatch.repeated(name) }
      variables[name] = value
    } else {
      if parameters.last() is not some(:named_rest(_)) { fail Mismatch.unknown(name) }
      if collected.any(field => field.0 == name) { fail Mismatch.repeated(name) }
      collected.push((name, value))
    }
  }

  for parameter in parameters {
    if parameter is :named_rest(name) { variables[name] = :record(collected) }
    if parameter is :required(name) and not variables.has(name) { fail Mismatch.missing(name) }
    if parameter is :optional(name, default) and not variables.has(name) {
      variables[name] = default
    }

    if parameter is :optional_from(name, earlier) and not variables.has(name) {
      variables[name] = variables.get(earlier) else panic("it's bound")
    }
  }

  variables
}

fn position_of(pick: Pick, function: Function) -> Int? {
  for at, name in function.results {
    if pick == :at(at) or pick == :named(name) { return at }
  }

  none
}

// Returns the function's results, if the block gave them.
fn Model.perform(edit self, edit scope: Scope, block: [Statement]) -> List<Value>? fails Fault {
  for statement in block {
    match statement {
      :assign(name, expression) => {
        value = @evaluate(scope, expression)
        scope.variables[name] = value
      }
      :receive(receivers, callee, arguments) => {
        needed = receivers.filter(each => each.default is none).map(each => each.pick)
        (function, results) = @invoke(scope, callee, arguments, needed)
        for receiver in receivers {
          if position_of(receiver.pick, function) is some(at) {
            scope.variables[receiver.variable] = results[at]
          } else if receiver.default is some(default) {
            scope.variables[receiver.variable] = default
          }
        }
      }
      :when(condition, then, otherwise) => {
        chosen = if @holds(scope, condition) { then } else { otherwise }
        if @perform(edit scope, chosen) is some(results) { return results }
      }
      :repeat_while(condition, body) => while @holds(scope, condition) {
        if @perform(edit scope, body) is some(results) { return results }
      }
      :give(results) => return results.map(each => @evaluate(scope, each))
    }
  }

  none
}

fn Model.holds(edit self, scope: Scope, condition: Expression) -> Bool fails Fault {
  value = @evaluate(scope, condition)
  :bool(truth) = value else fail scope.fault(:wrong_kind(:bool, kind(value)))
  truth
}

fn Model.evaluate(edit self, scope: Scope, expression: Expression) -> Value fails Fault {
  match expression {
    :literal(value) => value
    :variable(name) => scope.variables.get(name) else panic("it's assigned")
    :binary(operator, left, right) => {
      (a, b) = (@evaluate(scope, left), @evaluate(scope, right))
      apply(operator, a, b) catch problem { fail scope.fault(problem) }
    }
    :list(parts) => :list(parts.map(part => @evaluate(scope, part)))
    :size(list) => {
      value = @evaluate(scope, list)
      if value is :record(all) { return :int(all.size) }
      :int((items(value) catch problem { fail scope.fault(problem) }).size)
    }
    :record(parts) => :record(parts.map(part => (part.0, @evaluate(scope, part.1))))
    :field(record, name) | :has_field(record, name) => {
      value = @evaluate(scope, record)
      all = fields(value) catch problem { fail scope.fault(problem) }
      found = all.first_where(each => each.0 == name)
      if expression is :has_field(_, _) { return :bool(found is not none) }
      (found else fail scope.fault(:no_field(name))).1
    }
    :call(callee, arguments) => @invoke(scope, callee, arguments, [:at(0)]).1[0]
  }
}

fn apply(operator: Operator, a: Value, b: Value) -> Value fails Problem {
  match operator {
    :add => exact(number(a) + number(b))
    :subtract => exact(number(a) - number(b))
    :multiply => exact(number(a) * number(b))
    :divide => exact(number(a) / divisor(b))
    :remainder => exact(number(a) % divisor(b))
    :less => :bool(number(a) < number(b))
    :equal => if a is :list(_) and b is :list(_) {
      fail Problem.lists_compared
    } else if a is :record(_) and b is :record(_) {
      fail Problem.records_compared
    } else {
      :bool(a == b)
    }
    :item => {
      (all, at) = (items(a), Int(number(b)))
      all.get(at) else fail Problem.out_of_range(at, all.size)
    }
  }
}

fn exact(wide: i128) -> Value fails Problem { :int(Int.of(wide) else fail Problem.overflow) }

fn number(value: Value) -> i128 fails Problem {
  if value is :int(n) { n } else { fail Problem.wrong_kind(:int, kind(value)) }
}

fn divisor(value: Value) -> i128 fails Problem {
  if number(value) == 0 { fail Problem.division_by_zero }
  number(value)
}

fn items(value: Value) -> [Value] fails Problem {
  if value is :list(all) { all } else { fail Problem.wrong_kind(:list, kind(value)) }
}

fn fields(value: Value) -> [(Text, Value)] fails Problem {
  if value is :record(all) { all } else { fail Problem.wrong_kind(:record, kind(value)) }
}

fn kind(value: Value) -> Kind {
  match value {
    :nil => :nil
    :bool(_) => :bool
    :int(_) => :int
    :function(_) => :function
    :list(_) => :list
    :record(_) => :record
  }
}

pub fn Model.program(self) -> Program {
  var program = Program.new()
  for each in @functions {
    if each.body is some(body) {
      program.define(each.name, each.parameters, each.results, body)
    } else {
      program.declare_host(each.name, each.parameters, each.results)
    }
  }

  program
}

pub type Outcome = gave(List<Value>) | failed(Fault)
