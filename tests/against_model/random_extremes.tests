// Compares the machine with the model on random programs that are full of unusual things: numbers
// at the edges of each width, values of the wrong kind, and many parameters, results or variables.
import namedcalls {
  Argument, Expression, Machine, Operator, Options, Parameter, Statement, Value, add, assign, call,
  function, give, int, item, less, list, literal, receive, remainder, repeat_while, result_at,
  result_named, size, variable, when,
}
import /tests/comparison { Comparison, ending, host_note, recorder_for }
import /tests/dice { Dice }
import /tests/helpers { noting, unused_variables }
import /tests/model { Function, Model }

// A function only calls those that came before it, so every program ends.
type Generator {
  dice: Dice,
  // One value in this many is unusual. Too many would end every run at its first statement.
  rarity: Int,
  callees: List<Function> = [],
  variables: List<Text> = [],
  has_rest: Bool = false,
}

fn Generator.value(edit self) -> Value {
  if not @dice.one_in(@rarity) { return :int(@dice.pick([1, 1, -1]) * (1 + @dice.below(12))) }
  if @dice.one_in(6) {
    return @dice.pick([Value.nil, :bool(true), :function("note"), :list([]), :int(0)])
  }

  edge = i128(1) << @dice.pick([7, 8, 14, 15, 16, 29, 30, 31, 32, 59, 60, 61, 61, 62, 62, 63])
  :int(Int.of(edge * @dice.pick([1, -1]) + @dice.below(5) - 2) else Int.max_value())
}

fn Generator.expression(edit self, depth: Int) -> Expression {
  match @dice.below(if depth > 0 { 16 } else { 3 }) {
    0 | 1 => variable(@dice.pick(@variables))
    2 => literal(@value())
    3 => size(@list(depth - 1))
    4 => item(list([@expression(0), @expression(depth - 1)]), @index(2))
    5 | 6 if not @callees.is_empty() => {
      (callee, arguments) = @call(depth - 1)
      call(callee, arguments)
    }
    7 | 8 | 9 => :binary(
      @dice.pick([Operator.remainder, :remainder, :divide, :multiply]),
      @expression(depth - 1),
      literal(@value()),
    )
    10 if @dice.one_in(@rarity) => @condition(depth - 1)
    10 if @dice.one_in(3) =>
      :binary(@dice.pick([Operator.remainder, :divide]), @expression(depth - 1), @expression(0))
    else => :binary(
      @dice.pick([Operator.add, :add, :subtract, :multiply]),
      @expression(depth - 1),
      @expression(depth - 1),
    )
  }
}

fn Generator.index(edit self, count: Int) -> Expression {
  if @dice.one_in(@rarity) { return @expression(0) }
  if @dice.one_in(3) { int(@dice.below(count)) } else { remainder(variable("i"), int(count)) }
}

fn Generator.condition(edit self, depth: Int) -> Expression {
  if @dice.one_in(8) {
    return literal(if @dice.one_in(@rarity) { @value() } else { :bool(@dice.one_in(2)) })
  }

  if @dice.one_in(8) { return variable("flag") }
  :binary(@dice.pick([Operator.less, :equal]), @expression(@dice.below(depth + 1)), @expression(0))
}

fn Generator.list(edit self, depth: Int) -> Expression {
  if @has_rest and @dice.one_in(2) { return variable("more") }
  if @dice.one_in(4 * @rarity) { return @expression(0) }
  count = @dice.below(if @dice.one_in(4) { 12 } else { 4 })
  match @dice.below(3) {
    0 => list(List.filled_by(count, _ => @expression(depth)))
    1 => literal(:list(List.filled_by(count, _ => @value())))
    else => item(list([list([]), @list(0)]), @index(2))
  }
}

fn Generator.call(edit self, depth: Int) -> (Expression, List<Argument>) {
  target = @dice.pick(@callees)
  callee = if @dice.one_in(4) {
    other = if @dice.one_in(4 * @rarity) { @value() } else { :function(@dice.pick(@callees).name) }
    item(literal(:list([:function(target.name), other])), @index(2))
  } else {
    function(target.name)
  }

  var arguments = List<Argument>(), by_position = true
  for parameter in target.parameters {
    match parameter {
      :rest(_) => if by_position {
        for _ in 0..@dice.below(if @dice.one_in(6) { 12 } else { 3 }) {
          arguments.push(
            if @dice.one_in(2) { :spread(@list(depth)) } else { :positional(@expression(0)) }
          )
        }

        by_position = false
      }
      :named_rest(_) => panic("these functions have none")
      :required(name) | :optional(name, _) | :optional_from(name, _) => {
        if @dice.one_in(5) { by_position = false }
        if by_position {
          arguments.push(
            if @dice.one_in(20) { :spread(@list(0)) } else { :positional(@expression(depth)) }
          )
        } else if parameter is :required(_) or @dice.one_in(2) {
          arguments.push(:named(name, @expression(depth)))
        }
      }
    }
  }

  @dice.shuffle(edit arguments)
  (callee, arguments)
}

fn Generator.block(edit self, depth: Int, result_count: Size) -> List<Statement> {
  List.filled_by(@dice.below(4), _ => @statement(depth, result_count))
}

fn Generator.statement(edit self, depth: Int, result_count: Size) -> Statement {
  match @dice.below(12) {
    0 | 1 | 2 if depth > 0 => when(
      @condition(2),
      @block(depth - 1, result_count),
      if @dice.one_in(2) { [] } else { @block(depth - 1, result_count) },
    )
    3 | 4 if not @callees.is_empty() => {
      (callee, arguments) = @call(1)
      var names = copy @variables.last_items(4)
      names.retain(_ => @dice.one_in(2))
      @dice.shuffle(edit names)
      receivers = names.map(name => if @dice.one_in(2) {
        result_at(@dice.below(3), name, @value())
      } else {
        result_named("r{@dice.below(3)}", name, @value())
      })

      receive(receivers, callee, arguments)
    }
    5 => assign("flag", @condition(1))
    6 if depth == 0 => @give(result_count)
    7 if @has_rest and @dice.one_in(2) => assign("more", @list(0))
    else => assign(@dice.pick(@variables), @expression(@dice.below(4)))
  }
}

fn Generator.give(edit self, count: Size) -> Statement {
  give(List.filled_by(count, _ => @expression(@dice.below(2))))
}

fn Generator.function(edit self, name: Str) -> Function {
  @variables = List.filled_by(@dice.below(if @dice.one_in(4) { 12 } else { 6 }), at => "p{at}")
  var parameters = (copy @variables).map(each => if @dice.one_in(6) {
    Parameter.required(each)
  } else {
    :optional(each, @value())
  })

  @has_rest = @dice.one_in(2)
  if @has_rest {
    parameters.insert(@dice.below(parameters.size + 1), :rest("more"))
  }

  var body: List<Statement> = [assign("i", int(0)), assign("flag", literal(:bool(true)))]
  body.append(unused_variables(if @dice.one_in(20) { 190 + @dice.below(90) } else { 0 }))

  for local in ["x", "y"] {
    body.push(assign(local, literal(@value())))
    @variables.push(local)
  }

  results = List.filled_by(1 + @dice.below(if @dice.one_in(6) { 5 } else { 3 }), at => "r{at}")
  var pass = @block(2, results.size)
  pass.push(assign("i", add(variable("i"), int(1))))
  body.push(repeat_while(less(variable("i"), int(1 + @dice.below(2))), pass))

  var reported = @variables.map(each => variable(each))
  if @has_rest and @dice.one_in(2) { reported.push(variable("more")) }
  body.push(noting(list(reported)))
  body.push(@give(results.size))
  Function { name, parameters, results, body }
}

// The last function is the one to start.
fn Generator.model(edit self) -> Model {
  for name in ["f", "g", "h"] {
    made = @function(name)
    @callees.push(made)
  }

  Model { functions: @callees + [host_note(["value"])] }
}

data Start { positional: List<Value>, named: List<(Text, Value)> }

fn Generator.start(edit self, target: Function) -> Start {
  var start = Start { positional: [], named: [] }, by_position = true
  for parameter in target.parameters {
    if @dice.one_in(4) { by_position = false }
    match parameter {
      :rest(_) => {
        if by_position {
          for _ in 0..@dice.below(10) { start.positional.push(@value()) }
        }

        by_position = false
      }
      :named_rest(_) => panic("these functions have none")
      :required(name) | :optional(name, _) | :optional_from(name, _) => if by_position {
        start.positional.push(@value())
      } else if not @dice.one_in(10) {
        start.named.push((name, @value()))
      }
    }
  }

  if @dice.one_in(20) { start.named.push(("p0", :nil)) }
  @dice.shuffle(edit start.named)
  start
}

fn Start.labeled(self) -> List<(Str, Value)> { @named.map(((name, value)) => (name[..], value)) }

fn new_generator(seed: u64) -> Generator {
  Generator { dice: Dice(seed), rarity: [4, 12, 100][seed % 3] }
}

// Starts one program several times, and returns how each run ended.
fn compare(seed: u64) -> List<Text> {
  var generator = new_generator(seed), model = generator.model(), both = Comparison(model)
  List.filled_by(4, _ => {
    start = generator.start(model.functions[2])
    ending(both.run_twice("h", start.positional, start.labeled()))
  })
}

test "the machine agrees with the model on unusual programs" (seed: u64) { _ = compare(seed) }

test "the unusual programs reach every fault of a script's own, and many of them finish" {
  set_time_limit(120s)
  var outcomes = Map<Text, Int>()
  for seed in 0..300 {
    for outcome in compare(u64(seed)) { outcomes.increment(outcome) }
  }

  expect outcomes.keys().sorted() == [
    "division_by_zero", "gave", "missing", "out_of_range", "overflow", "repeated", "too_many",
    "unknown", "wrong_kind",
  ]
  expect (outcomes.get("gave") else 0) > 600
}

// The model has no stack or plans, so the numbers were recorded from the first interpreter.
test "the stack runs out at the same calls as it always has, and as many plans are made" {
  set_time_limit(120s)
  var overflows = 0, plans = 0, notes = 0
  for seed in 0..100 {
    var generator = new_generator(u64(seed)), model = generator.model()
    (program, start) = (model.program(), generator.start(model.functions[2]))
    for max_stack in 8..56 by 3 {
      var machine = Machine.new(program, Options { max_stack }), host = recorder_for(model)
      for _ in 0..2 {
        _ = host.run(edit machine, "h", start.positional, start.labeled()) catch fault {
          overflows += Int(fault.problem is :stack_overflow(_))
        }
      }

      (plans, notes) = (plans + machine.plan_count(), notes + host.seen().size)
    }
  }

  expect "{overflows} overflows, {plans} plans, {notes} notes"
    == "1214 overflows, 1571 plans, 2344 notes"
}
