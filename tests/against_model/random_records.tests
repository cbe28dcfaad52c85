// Compares the machine with the model on random programs that make, collect and spread records.
// They have sizes on both sides of what a step or a short plan can do, and make enough garbage for
// collections to happen while a named rest is on the stack.
import namedcalls {
  Argument, Expression, Parameter, Statement, Value, add, assign, call, equal, field, function,
  give, has_field, int, item, less, list, literal, record, remainder, repeat_while, size, variable,
  when,
}
import /tests/comparison { Comparison, ending, host_note }
import /tests/dice { Dice }
import /tests/helpers { noted, noting, unused_variables }
import /tests/model { Function, Model, name_of }

// A function only calls those that came before it, so every program ends.
type Generator {
  dice: Dice,
  callees: List<Function> = [],
  // The parameters of the function that's being made.
  parameters: List<Parameter> = [],
}

fn Generator.count(edit self) -> Int {
  @dice.below(if @dice.one_in(5) { 12 } else { 4 })
}

// One of the two, on alternate passes of the loop.
fn in_turn(take even: Expression, take odd: Expression) -> Expression {
  item(list([even, odd]), remainder(variable("i"), int(2)))
}

fn Generator.expression(edit self, depth: Int) -> Expression {
  match @dice.below(if depth > 0 { 10 } else { 7 }) {
    0 => int(@dice.fresh())
    1 => variable("x")
    2 | 3 => add(variable("i"), int(@dice.fresh()))
    4 => list([int(@dice.fresh())])
    5 => noted(int(@dice.fresh()))
    6 => size(noted(literal(:list(List.filled(200, Value.nil)))))
    7 => @record(["p0", "more"])
    else => @call(depth - 1)
  }
}

fn Generator.record(edit self, names: [Text]) -> Expression {
  match @dice.below(3) {
    0 => literal(:record(names.map(name => (name, Value.int(@dice.fresh())))))
    1 => record(names.map(name => (name, @expression(0))))
    else => in_turn(
      record(names.map(name => (name, int(@dice.fresh())))),
      record(names.reversed().map(name => (name, int(@dice.fresh())))),
    )
  }
}

// Names that suit the parameters, of which the first `filled` are given by position.
fn Generator.names_for(edit self, parameters: [Parameter], filled: Int) -> List<Text> {
  var names = List<Text>()
  for parameter in parameters[filled..] {
    match parameter {
      :required(name) => if not @dice.one_in(20) { names.push(name) }
      :optional(name, _) | :optional_from(name, _) => if @dice.one_in(2) { names.push(name) }
      :rest(_) => {}
      :named_rest(_) => for _ in 0..@count() { names.push("n{@dice.fresh()}") }
    }
  }

  if @dice.one_in(40) { names.push(@dice.pick(["p0", "more", "names"])) }
  @dice.shuffle(edit names)
  names
}

// How many parameters to fill by position, and how many items to give a rest parameter.
fn Generator.positions_for(edit self, parameters: [Parameter]) -> (Int, Int) {
  limit = parameters.find_where(each => each is :rest(_) | :named_rest(_)) else parameters.size
  if @dice.one_in(2) { return (@dice.below(limit + 1), 0) }
  (limit, if parameters.has(:rest("more")) { @count() } else { 0 })
}

fn Generator.call(edit self, depth: Int) -> Expression {
  target = @dice.pick(@callees)
  (filled, extra) = @positions_for(target.parameters)
  var arguments = List<Argument>(), left = filled + extra
  while left > 0 {
    taken = if @dice.one_in(3) { 1 + @dice.below(left) } else { 0 }
    arguments.push(
      if taken == 0 {
        :positional(@expression(depth))
      } else {
        :spread(list(List.filled_by(taken, _ => @expression(0))))
      }
    )
    left -= max(taken, 1)
  }

  var names = @names_for(target.parameters, filled)
  while names.pop() is some(name) {
    if @dice.one_in(2) {
      arguments.push(:named(name, @expression(depth)))
    } else {
      others = names.split_off(@dice.below(names.size + 1))
      arguments.push(:spread_record(@record(Set.of(others + [name]).keys())))
    }
  }

  if @parameters.has(:named_rest("names"))
      and target.parameters.has(:named_rest("names"))
      and @dice.one_in(2) {
    arguments.push(:spread_record(variable("names")))
  }

  if @dice.one_in(10) { arguments.push(:spread_record(record([]))) }
  if @dice.one_in(60) {
    arguments.append([:spread_record(variable("x")), :spread(variable("x"))])
  }

  @dice.shuffle(edit arguments)
  if not @dice.one_in(3) { return call(function(target.name), arguments) }

  arguments.insert(0, :positional(function(target.name)))
  call(function("traced"), arguments)
}

fn Generator.signature(edit self) -> List<Parameter> {
  var parameters = List.filled_by(@count(), at => if @dice.one_in(3) {
    Parameter.required("p{at}")
  } else {
    :optional("p{at}", :int(@dice.fresh()))
  })

  if @dice.one_in(2) {
    parameters.insert(@dice.below(parameters.size + 1), :rest("more"))
  }

  for at in 1..parameters.size {
    if parameters[at] is :optional(name, _) and @dice.one_in(2) {
      parameters[at] = :optional_from(name, name_of(parameters[@dice.below(at)]))
    }
  }

  if not @dice.one_in(4) { parameters.push(:named_rest("names")) }
  parameters
}

// Its parameters are only reported at the end, so a named rest is on the stack during its calls.
fn Generator.function(edit self, name: Str) -> Function {
  @parameters = @signature()
  var body: List<Statement> = [assign("i", int(0)), assign("x", int(@dice.fresh()))]
  body.append(unused_variables(if @dice.one_in(8) { 200 + @dice.below(45) } else { 0 }))

  body.push(repeat_while(less(variable("i"), int(3)), [
    assign("x", @call(1)),
    assign("i", add(variable("i"), int(1))),
  ]))

  if @parameters.has(:named_rest("names")) {
    names = variable("names")
    body.append([noting(size(names)), when(has_field(names, "p0"), [noting(field(names, "p0"))])])
    if @dice.one_in(20) { body.push(noting(field(names, "more"))) }
    if @dice.one_in(40) { body.push(noting(equal(names, record([])))) }
  }

  body.push(noting(list(@parameters.map(each => variable(name_of(each))))))
  body.push(give([int(@dice.fresh())]))
  Function { name, parameters: @parameters, results: ["result"], body }
}

fn Generator.model(edit self) -> Model {
  @callees.push(Function {
    name: "host",
    parameters: @signature(),
    results: ["result"],
    body: none,
  })

  for name in ["f", "g"] {
    made = @function(name)
    @callees.push(made)
  }

  forward = call(variable("f"), [:spread(variable("args")), :spread_record(variable("names"))])
  Model {
    functions: @callees + [
      host_note(["value"]),
      Function {
        name: "traced",
        parameters: [:required("f"), :rest("args"), :named_rest("names")],
        results: ["result"],
        body: [give([forward])],
      },
    ],
  }
}

// Returns how the program ended.
fn compare(seed: u64) -> Text {
  var generator = Generator { dice: Dice(seed) }, model = generator.model()
  parameters = copy model.functions[2].parameters
  (filled, extra) = generator.positions_for(parameters)
  positional = List.filled_by(filled + extra, _ => Value.int(generator.dice.fresh()))
  names = generator.names_for(parameters, filled)
  named = names.map(name => (name[..], Value.int(generator.dice.fresh())))

  var both = Comparison(model)
  ending(both.run_twice("g", positional, named))
}

test "the machine agrees with the model on programs that pass names around" (seed: u64) {
  set_time_limit(120s)
  _ = compare(seed)
}

test "the programs that pass names around reach every fault about names, and most of them finish" {
  set_time_limit(120s)
  var outcomes = Map<Text, Int>()
  for seed in 0..1000 { outcomes.increment(compare(u64(seed))) }
  expect outcomes.keys().sorted()
    == ["gave", "missing", "no_field", "records_compared", "repeated", "unknown", "wrong_kind"]
  expect (outcomes.get("gave") else 0) > 500
}
