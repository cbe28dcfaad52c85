// Runs random programs on both the machine and the model. Each function reports its parameters to
// the host as it starts, and so do many arguments as they're evaluated.
import namedcalls {
  Argument, Expression, Parameter, Receiver, Statement, Value, add, assign, call, equal, function,
  give, int, item, less, list, literal, receive, remainder, repeat_while, result_at, result_named,
  size, subtract, variable, when,
}
import random
import ./comparison { Comparison, ending, host_note }
import ./helpers { noted, noting }
import ./model { Function, Model }

const names: List<Text> = ["a", "b", "c", "d"]

// A function only calls those that came before it, so every program ends.
type Generator {
  rng: random.Rng,
  callees: List<Function> = [],
  variables: List<Text> = [],
  has_rest: Bool = false,
  serial: Int = 0,
}

fn Generator.one_in(edit self, n: Int) -> Bool { @rng.below(n) == 0 }

// Each number is different, so a value in the wrong place shows.
fn Generator.fresh(edit self) -> Int {
  @serial += 1
  @serial
}

fn Generator.some_names(edit self, at_least: Int) -> List<Text> {
  var chosen = copy names
  @rng.shuffle(edit chosen)
  chosen.truncate(at_least + @rng.below(names.size + 1 - at_least))
  chosen
}

// The loop's counter, wrapped to an index below `count`.
fn turn(count: Int) -> Expression { remainder(variable("i"), int(count)) }

fn Generator.expression(edit self, depth: Int) -> Expression {
  match @rng.below(if depth > 0 { 9 } else { 4 }) {
    0 | 1 => variable(@rng.choice(@variables) else panic("there's always i"))
    2 => noted(int(@fresh()))
    3 => subtract(add(variable("i"), int(@fresh())), size(@list_to_spread()))
    4 => list([@expression(depth - 1), @expression(depth - 1)])
    // The big list comes back from the host as garbage, so that collections happen in mid-call.
    5 => size(noted(literal(:list(List.filled(300, Value.nil)))))
    6 | 7 if not @callees.is_empty() => {
      (callee, arguments) = @call(depth - 1)
      call(callee, arguments)
    }
    else => int(@fresh())
  }
}

fn Generator.list_to_spread(edit self) -> Expression {
  if @has_rest and @one_in(2) { return variable("more") }
  item(
    list([list([int(@fresh())]), list([]), list([int(@fresh()), int(@fresh())])]),
    turn(1 + @rng.below(3)),
  )
}

// The arguments mostly suit one target, but the site may have another too.
fn Generator.call(edit self, depth: Int) -> (Expression, List<Argument>) {
  target = copy @callees[@rng.below(@callees.size)]
  other = function(@callees[@rng.below(@callees.size)].name)
  callee = if @one_in(4) {
    item(list([function(target.name), other]), turn(2))
  } else {
    function(target.name)
  }

  var arguments = List<Argument>(), by_position = true
  for parameter in target.parameters {
    match parameter {
      :rest(_) => if by_position {
        for _ in 0..@rng.below(4) {
          arguments.push(
            if @one_in(2) { :spread(@list_to_spread()) } else { :positional(@expression(depth)) }
          )
        }

        by_position = false
      }
      :named_rest(_) => panic("these functions have none")
      :required(name) | :optional(name, _) | :optional_from(name, _) => {
        if @one_in(3) { by_position = false }
        if by_position {
          arguments.push(
            if @one_in(10) { :spread(@list_to_spread()) } else { :positional(@expression(depth)) }
          )
        } else if parameter is :required(_) or @one_in(2) {
          arguments.push(:named(name, @expression(depth)))
        }
      }
    }
  }

  if @one_in(30) {
    arguments.push(:named(names[@rng.below(names.size)], int(0)))
  }

  @rng.shuffle(edit arguments)
  (callee, arguments)
}

fn Generator.receiver(edit self, name: Str) -> Receiver {
  default: Value? = if @one_in(20) { none } else { :int(@fresh()) }
  if @one_in(2) {
    result_at(@rng.below(4), name, default)
  } else {
    result_named(names[@rng.below(names.size)], name, default)
  }
}

fn Generator.statement(edit self) -> Statement {
  if @callees.is_empty() or @one_in(4) {
    return assign(names[@rng.below(names.size)], @expression(2))
  }

  (callee, arguments) = @call(1)
  receive(@some_names(0).map(name => @receiver(name)), callee, arguments)
}

fn Generator.function(edit self, name: Str, is_main: Bool) -> Function {
  declared = if is_main { [] } else { @some_names(0) }
  var parameters = declared.map(each => if @one_in(4) {
    Parameter.required(each)
  } else {
    :optional(each, :list([:int(@fresh())]))
  })

  @has_rest = not is_main and @one_in(2)
  if @has_rest {
    parameters.insert(@rng.below(parameters.size + 1), :rest("more"))
  }

  @variables = names + ["i"]
  if @has_rest and @one_in(2) { @variables.push("more") }

  var body = names.filter(each => not declared.has(each)).map(each => assign(each, int(@fresh())))
  report = noting(list(@variables.map(each => variable(each))))
  body.append([assign("i", int(0)), report])
  results = @some_names(1)
  body.push(repeat_while(less(variable("i"), int(if is_main { 4 } else { 1 + @rng.below(2) })), [
    @statement(),
    when(
      equal(variable("i"), int(1 + @rng.below(8))),
      [give(results.map(_ => @expression(0)))],
      [report],
    ),
    assign("i", add(variable("i"), int(1))),
  ]))

  body.push(give(results.map(_ => @expression(1))))
  Function { name, parameters, results, body }
}

// Returns how the program ended.
fn compare(seed: u64, max_items: Size = 10_000_000) -> Text {
  var generator = Generator { rng: random.new(seed) }
  for name in ["f", "g", "h", "main"] {
    made = generator.function(name, name == "main")
    generator.callees.push(made)
  }

  var both = Comparison(Model { functions: generator.callees + [host_note(["value"])], max_items })
  ending(both.run_twice("main"))
}

test "the machine agrees with the model" (seed: u64) { _ = compare(seed) }

test "the machine agrees with the model when max_items is small" (seed: u64, max_items: u8) {
  _ = compare(seed, max_items)
}

test "the random programs reach every outcome, and most of them finish" {
  set_time_limit(120s)
  var outcomes = Map<Text, Int>()
  for seed in 0..200 { outcomes.increment(compare(u64(seed))) }
  expect outcomes.keys().sorted()
    == ["gave", "missing", "missing_result", "repeated", "too_many", "unknown"]
  expect (outcomes.get("gave") else 0) > 100
}
