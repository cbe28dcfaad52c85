// Compares the machine with the model on random programs whose functions call each other, and have
// nested loops and variables that only last for a block. Many of their ints are kept in the heap,
// so collections happen with several frames on the stack.
import namedcalls {
  Argument, Expression, Parameter, Statement, Value, add, assign, call, equal, function, give, int,
  item, less, list, literal, receive, remainder, repeat_while, result_at, result_named, size,
  subtract, variable, when,
}
import /tests/comparison { Comparison, host_note }
import /tests/dice { Dice }
import /tests/helpers { noting, unused_variables }
import /tests/model { Function, Model }

// Every function's first parameter is `fuel`. It only makes calls if it has some, and gives them
// one less, so every program ends.
type Generator {
  dice: Dice,
  callees: List<Function> = [],
  // The variables that are in scope, apart from loops' counters.
  variables: List<Text> = [],
  has_rest: Bool = false,
}

// A fresh number. Half of them are large enough to be kept in the heap.
fn Generator.number(edit self) -> Int {
  @dice.fresh() + if @dice.one_in(2) { 1 << 62 } else { 0 }
}

fn fuel() -> Expression { variable("fuel") }

fn Generator.expression(edit self, depth: Int) -> Expression {
  match @dice.below(if depth > 0 { 8 } else { 5 }) {
    0 | 1 => variable(@dice.pick(@variables))
    2 => int(@number())
    3 | 4 => add(int(@number()), fuel())
    5 => item(list([@expression(depth - 1), @expression(0)]), remainder(fuel(), int(2)))
    6 => size(@list())
    else => {
      (callee, arguments) = @call(depth - 1, @callees.filter(each => not each.results.is_empty()))
      call(callee, arguments)
    }
  }
}

fn Generator.list(edit self) -> Expression {
  if @has_rest and @dice.one_in(2) { return variable("more") }
  list(List.filled_by(@dice.below(if @dice.one_in(3) { 12 } else { 3 }), _ => @expression(0)))
}

fn Generator.call(edit self, depth: Int, choices: [Function]) -> (Expression, List<Argument>) {
  target = @dice.pick(choices)
  callee = if @dice.one_in(10) {
    both = Value.list([:function(target.name), :function(@dice.pick(choices).name)])
    item(literal(both), remainder(fuel(), int(2)))
  } else {
    function(target.name)
  }

  var positional = List<Argument>(), named = List<Argument>(), by_position = true
  for parameter in target.parameters[1..] {
    if @dice.one_in(target.parameters.size) { by_position = false }
    match parameter {
      :rest(_) => {
        for _ in 0..if by_position { @dice.below(4) } else { 0 } {
          positional.push(
            if @dice.one_in(2) { :spread(@list()) } else { :positional(@expression(0)) }
          )
        }

        by_position = false
      }
      :named_rest(_) => panic("these functions have none")
      :required(name) | :optional(name, _) | :optional_from(name, _) => {
        value = @expression(if @dice.one_in(target.parameters.size) { depth } else { 0 })
        if by_position {
          positional.push(if @dice.one_in(8) { :spread(list([value])) } else { :positional(value) })
        } else if parameter is :required(_) or @dice.one_in(2) {
          named.push(:named(name, value))
        }
      }
    }
  }

  var arguments = positional + named
  @dice.shuffle(edit arguments)
  arguments.insert(0, :positional(subtract(fuel(), int(1))))
  (callee, arguments)
}

// There are only a few names, so one that a block has finished with is often used again.
fn Generator.block(edit self, depth: Int, result_count: Size) -> List<Statement> {
  outer_count = @variables.size
  var body = List<Statement>()
  for _ in 0..1 + @dice.below(3) { body.append(@statements(depth, result_count)) }
  body.push(noting(list(@all_variables())))
  @variables.truncate(outer_count)
  body
}

fn Generator.all_variables(self) -> List<Expression> { @variables.map(name => variable(name)) }

fn Generator.statements(edit self, depth: Int, result_count: Size) -> List<Statement> {
  match @dice.below(8) {
    0 | 1 if depth > 0 => [
      when(
        equal(remainder(fuel(), int(2)), int(@dice.below(2))),
        @block(depth - 1, result_count)
          + if @dice.one_in(4) { [@give(1, result_count)].list() } else { [] },
        if @dice.one_in(2) { [] } else { @block(depth - 1, result_count) },
      ),
    ]
    2 if depth > 0 => {
      (name, counter) = ("i{depth}", variable("i{depth}"))
      next = assign(name, add(counter, int(1)))
      pass = @block(depth - 1, result_count)
      [
        assign(name, int(0)),
        repeat_while(
          less(counter, int(2)),
          if @dice.one_in(2) { pass + [next] } else { [next].list() + pass },
        ),
      ]
    }
    3 | 4 | 5 => {
      (callee, arguments) = @call(1, @callees)
      var names = List.filled_by(6, at => "v{at}")
      @dice.shuffle(edit names)
      names.truncate(@dice.below(5))
      receivers = names.map(name => if @dice.one_in(2) {
        result_at(@dice.below(4), name, Value.int(@number()))
      } else {
        result_named("r{@dice.below(4)}", name, Value.int(@number()))
      })

      for name in names { @variables.push_unique(name) }
      [receive(receivers, callee, arguments)]
    }
    else => {
      (name, value) = ("v{@dice.below(6)}", @expression(2))
      @variables.push_unique(name)
      [assign(name, value)]
    }
  }
}

fn Generator.give(edit self, depth: Int, count: Size) -> Statement {
  give(List.filled_by(count, _ => @expression(depth)))
}

// It's a host function until it's given a body. A few have about as many parameters as a step can
// have registers.
fn Generator.declared(edit self, name: Str, result_count: Size) -> Function {
  count = if @dice.one_in(30) { 225 + @dice.below(40) } else { @dice.below(@dice.pick([4, 4, 12])) }
  var parameters = List.filled_by(count, at => if @dice.one_in(10) {
    Parameter.required("p{at}")
  } else {
    :optional("p{at}", :int(@number()))
  })

  if @dice.one_in(2) { parameters.insert(@dice.below(count + 1), :rest("more")) }
  parameters.insert(0, :required("fuel"))
  Function { name, parameters, results: List.filled_by(result_count, at => "r{at}"), body: none }
}

fn Generator.body(edit self, function: Function) -> List<Statement> {
  @has_rest = function.parameters.has(:rest("more"))
  @variables = List.filled_by(function.parameters.size - 1 - Int(@has_rest), at => "p{at}")
  @variables = @variables.last_items(12).list() + ["fuel"]

  // These take the frame to about the most registers that a step can use.
  padding = if @dice.one_in(10) { 205 + @dice.below(40) } else { 0 }
  count = function.results.size
  unused_variables(padding) + [when(less(int(0), fuel()), @block(2, count)), @give(0, count)]
}

// Returns whether the program finished.
fn compare(seed: u64) -> Bool {
  var generator = Generator { dice: Dice(seed) }
  for name in ["f", "g", "h", "host"] {
    made = generator.declared(name, if name == "f" { 1 } else { generator.dice.below(6) })
    generator.callees.push(made)
  }

  var functions = copy generator.callees
  for edit each in functions[..3] { each.body = generator.body(each) }
  generator.variables = ["fuel"]
  generator.has_rest = false
  main = generator.block(1, 0)
  functions.append([
    Function { name: "main", parameters: [:required("fuel")], results: [], body: main },
    host_note([]),
  ])

  var both = Comparison(Model { functions })
  both.run_twice("main", [:int(3)]) is :gave(_)
}

test "the machine agrees with the model on recursive programs" (seed: u64) { _ = compare(seed) }

test "most of the recursive programs finish" {
  set_time_limit(120s)
  var finished = 0
  for seed in 0..100 { finished += Int(compare(u64(seed))) }
  expect finished > 50
}
