// Runs random programs on both the machine and the model. Each function reports its parameters to
// the host as it starts, and so do many arguments as they're evaluated.
import namedcalls {
  Argument, Expression, Parameter, Receiver, Statement, Value, add, assign, call, equal, function,
  give, int, item, less, list, literal, receive, remainder, repeat_while, result_at, result_named,
  size, subtract, variable, when,
}
import /tests/comparison { Comparison, ending, host_note }
import /tests/dice { Dice }
import /tests/helpers { noted, noting }
import /tests/model { Function, Model }

const names: List<Text> = ["a", "b", "c", "d"]

// A function only calls those that came before it, so every program ends.
type Generator {
  dice: Dice,
  callees: List<Function> = [],
  variables: List<Text> = [],
  has_rest: Bool = false,
}

fn Generator.some_names(edit self, at_least: Int) -> List<Text> {
  var chosen = copy names
  @dice.shuffle(edit chosen)
  chosen.truncate(at_least + @dice.below(names.size + 1 - at_least))
  chosen
}

// The loop's counter, wrapped to an index below `count`.
fn turn(count: Int) -> Expression { remainder(variable("i"), int(count)) }

fn Generator.expression(edit self, depth: Int) -> Expression {
  match @dice.below(if depth > 0 { 9 } else { 4 }) {
    0 | 1 => variable(@dice.pick(@variables))
    2 => noted(int(@dice.fresh()))
    3 => subtract(add(variable("i"), int(@dice.fresh())), size(@list_to_spread()))
    4 => list([@expression(depth - 1), @expression(depth - 1)])
    // The big list comes back from the host as garbage, so that collections happen in mid-call.
    5 => size(noted(literal(:list(List.filled(300, Value.nil)))))
    6 | 7 if not @callees.is_empty() => {
      (callee, arguments) = @call(depth - 1)
      call(callee, arguments)
    }
    else => int(@dice.fresh())
  }
}

fn Generator.list_to_spread(edit self) -> Expression {
  if @has_rest and @dice.one_in(2) { return variable("more") }
  item(
    list([list([int(@dice.fresh())]), list([]), list([int(@dice.fresh()), int(@dice.fresh())])]),
    turn(1 + @dice.below(3)),
  )
}

// The arguments mostly suit one target, but the site may have another too.
fn Generator.call(edit self, depth: Int) -> (Expression, List<Argument>) {
  target = @dice.pick(@callees)
  other = function(@dice.pick(@callees).name)
  callee = if @dice.one_in(4) {
    item(list([function(target.name), other]), turn(2))
  } else {
    function(target.name)
  }

  var arguments = List<Argument>(), by_position = true
  for parameter in target.parameters {
    match parameter {
      :rest(_) => if by_position {
        for _ in 0..@dice.below(4) {
          arguments.push(
            if @dice.one_in(2) {
              :spread(@list_to_spread())
            } else {
              :positional(@expression(depth))
            }
          )
        }

        by_position = false
      }
      :named_rest(_) => panic("these functions have none")
      :required(name) | :optional(name, _) | :optional_from(name, _) => {
        if @dice.one_in(3) { by_position = false }
        if by_position {
          arguments.push(
            if @dice.one_in(10) {
              :spread(@list_to_spread())
            } else {
              :positional(@expression(depth))
            }
          )
        } else if parameter is :required(_) or @dice.one_in(2) {
          arguments.push(:named(name, @expression(depth)))
        }
      }
    }
  }

  if @dice.one_in(30) { arguments.push(:named(@dice.pick(names), int(0))) }

  @dice.shuffle(edit arguments)
  (callee, arguments)
}

fn Generator.receiver(edit self, name: Str) -> Receiver {
  default: Value? = if @dice.one_in(20) { none } else { :int(@dice.fresh()) }
  if @dice.one_in(2) {
    result_at(@dice.below(4), name, default)
  } else {
    result_named(@dice.pick(names), name, default)
  }
}

fn Generator.statement(edit self) -> Statement {
  if @callees.is_empty() or @dice.one_in(4) { return assign(@dice.pick(names), @expression(2)) }

  (callee, arguments) = @call(1)
  receive(@some_names(0).map(name => @receiver(name)), callee, arguments)
}

fn Generator.function(edit self, name: Str, is_main: Bool) -> Function {
  declared = if is_main { [] } else { @some_names(0) }
  var parameters = declared.map(each => if @dice.one_in(4) {
    Parameter.required(each)
  } else {
    :optional(each, :list([:int(@dice.fresh())]))
  })

  @has_rest = not is_main and @dice.one_in(2)
  if @has_rest {
    parameters.insert(@dice.below(parameters.size + 1), :rest("more"))
  }

  @variables = names + ["i"]
  if @has_rest and @dice.one_in(2) { @variables.push("more") }

  var body =
    names.filter(each => not declared.has(each)).map(each => assign(each, int(@dice.fresh())))
  report = noting(list(@variables.map(each => variable(each))))
  body.append([assign("i", int(0)), report])
  results = @some_names(1)
  body.push(repeat_while(less(variable("i"), int(if is_main { 4 } else { 1 + @dice.below(2) })), [
    @statement(),
    when(
      equal(variable("i"), int(1 + @dice.below(8))),
      [give(results.map(_ => @expression(0)))],
      [report],
    ),
    assign("i", add(variable("i"), int(1))),
  ]))

  body.push(give(results.map(_ => @expression(1))))
  Function { name, parameters, results, body }
}

// Returns how the program ended.
fn compare(seed: u64, max_items: Size = 10_000_000) -> Text {
  var generator = Generator { dice: Dice(seed) }
  for name in ["f", "g", "h", "main"] {
    made = generator.function(name, name == "main")
    generator.callees.push(made)
  }

  var both = Comparison(Model { functions: generator.callees + [host_note(["value"])], max_items })
  ending(both.run_twice("main"))
}

test "the machine agrees with the model on programs with every kind of call" (seed: u64) {
  _ = compare(seed)
}

test "the machine agrees with the model when max_items is small" (seed: u64, max_items: u8) {
  _ = compare(seed, max_items)
}

test "the programs with every kind of call reach every outcome, and most of them finish" {
  set_time_limit(120s)
  var outcomes = Map<Text, Int>()
  for seed in 0..200 { outcomes.increment(compare(u64(seed))) }
  expect outcomes.keys().sorted()
    == ["gave", "missing", "missing_result", "repeated", "too_many", "unknown"]
  expect (outcomes.get("gave") else 0) > 100
}
