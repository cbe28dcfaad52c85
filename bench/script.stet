// Generates a script of 200 functions and about 1,000 call sites, with every kind of call in it.
import namedcalls {
  Argument, Expression, Parameter, Program, Receiver, Statement, Value, add, assign, call, divide,
  equal, function, give, int, item, less, list, literal, multiply, receive, remainder, repeat_while,
  result_at, result_named, size, subtract, variable, when,
}
import random

pub const parameter_names: List<Text> = [
  "count", "scale", "offset", "limit", "weight", "step", "width", "seed",
]

const result_names: List<Text> = ["value", "extra", "spare"]
const moduli: List<Int> = [97, 251, 1000, 1009, 4096, 65_521, 1_000_003]

pub type CallKind = positional | named | spread | results | host

// Apart from recursion, a function only calls those of earlier layers. The host starts the entries.
table Layer | function_count: Int {
  leaf      | 48
  helper    | 72
  worker    | 40
  recursive | 20
  entry     | 20
}

// A function takes the first `slots` of the parameter names, and then any rest parameter.
pub data Shape { name: Text, slots: Size, required: Size, has_rest: Bool, results: Size }

// A host function has no body.
pub data Function {
  name: Text,
  parameters: List<Parameter>,
  results: List<Text>,
  body: List<Statement>?,
}

// With `counts_calls`, the script calls the host's `count(kind)` before each call that it makes.
pub data Script {
  rng: random.Rng,
  counts_calls: Bool,
  layers: List<List<Shape>> = [],
  site_count: Size = 0,
  // The variables that hold numbers, in the function that's being written.
  numbers: List<Text> = [],
  has_rest: Bool = false,
}

// Passes each function to `define`.
pub fn Script.write(edit self, define: fn(take Function)) {
  mix: List<Parameter> = [:required("a"), :optional("b", :int(1))]
  define(Function { name: "mix", parameters: mix, results: ["value"], body: none })
  define(Function { name: "count", parameters: [:required("kind")], results: [], body: none })
  for layer in Layer.all {
    shapes = List.filled_by(layer.function_count, at => @shape("{layer.name}_{at}"))
    for shape in shapes { define(@function(shape, layer)) }
    @layers.push(shapes)
  }
}

pub fn Script.entries(self) -> [Shape] { @layers[Int(Layer.entry)] }

pub fn Function.add_to(take self, edit program: Program) {
  Function { name, parameters, results, body } = take self
  match take body {
    some(statements) => program.define(name, parameters, results, statements)
    none => program.declare_host(name, parameters, results)
  }
}

fn Script.between(edit self, low: Int, high: Int) -> Int { low + @rng.below(high - low + 1) }
fn Script.one_in(edit self, n: Int) -> Bool { @rng.below(n) == 0 }

fn Script.shape(edit self, name: Str) -> Shape {
  count = @between(1, 8)
  has_rest = count > 1 and @one_in(4)
  slots = count - Int(has_rest)
  Shape { name, slots, required: @between(1, min(slots, 3)), has_rest, results: @between(1, 3) }
}

fn Script.function(edit self, shape: Shape, layer: Layer) -> Function {
  var parameters = List.filled_by(shape.slots, at => if at < shape.required {
    Parameter.required(parameter_names[at])
  } else {
    :optional(parameter_names[at], :int(@between(0, 99)))
  })

  if shape.has_rest { parameters.push(:rest("more")) }
  @numbers = copy parameter_names[..shape.slots]
  @has_rest = shape.has_rest
  var body: List<Statement> = [assign("x", @mixture(@number()))]
  @numbers.push("x")
  if shape.has_rest {
    body.push(assign("x", add(variable("x"), size(variable("more")))))
  }

  match layer {
    :leaf => if not @one_in(3) { body.push(when(@condition(), [@give(shape)])) }
    :helper => body.append(@calls(@between(6, 9), [:leaf]))
    :worker => {
      body.append(@calls(@between(3, 5), [:leaf, :leaf, :helper]))
      body.append(@repeated(@between(2, 4), @calls(@between(2, 4), [:leaf, :leaf, :helper])))
    }
    :recursive => body.append(@recursion(shape))
    :entry => {
      body.append(@calls(@between(2, 4), [:helper, :worker]))
      body.append(@repeated(@between(2, 4), @calls(@between(2, 3), [:leaf, :helper, :worker])))
      body.append(@descent(@shape_in(:recursive), remainder(variable("x"), int(30))))
    }
  }

  body.push(@give(shape))
  Function { name: shape.name, parameters, results: copy result_names[..shape.results], body }
}

fn Script.give(edit self, shape: Shape) -> Statement {
  give(List.filled_by(shape.results, at => if at == 0 {
    @mixture(variable("x"))
  } else {
    @value()
  }))
}

fn Script.repeated(edit self, passes: Int, take body: List<Statement>) -> List<Statement> {
  body.push(assign("i", add(variable("i"), int(1))))
  [assign("i", int(0)), repeat_while(less(variable("i"), int(passes)), body)]
}

// The first parameter says how much deeper to go.
fn Script.recursion(edit self, shape: Shape) -> List<Statement> {
  depth = variable(parameter_names[0])
  var body: List<Statement> = [when(less(depth, int(1)), [@give(shape)])]
  body.append(@calls(@between(1, 3), [:leaf]))
  body + @descent(shape, subtract(depth, int(1)))
}

fn Script.descent(edit self, shape: Shape, take depth: Expression) -> List<Statement> {
  kind: CallKind = if @one_in(2) { :positional } else { :named }
  var arguments = @arguments(shape, kind).filter(each => each is not :named("count", _))
  if arguments.first() is some(:positional(_)) {
    arguments[0] = :positional(depth)
  } else {
    arguments.push(:named("count", depth))
  }

  @counted(kind, [@accumulate(call(function(shape.name), arguments))])
}

// Some of the calls are in the arms of a branch, and some have a branch before them.
fn Script.calls(edit self, count: Int, layers: [Layer]) -> List<Statement> {
  var body = List<Statement>(), left = count
  while left > 0 {
    left -= 1
    if left > 0 and @one_in(4) {
      body.push(when(@condition(), @call(layers), @call(layers)))
      left -= 1
      continue
    }

    if @one_in(2) {
      otherwise: List<Statement> = if @one_in(2) { [] } else { [assign("x", @value())] }
      body.push(when(@condition(), [assign("x", @mixture(variable("x")))], otherwise))
    }

    body.append(@call(layers))
  }

  body
}

fn Script.call(edit self, layers: [Layer]) -> List<Statement> {
  kind: CallKind = match @rng.below(100) {
    0..=34 => :positional
    35..=67 => :named
    68..=83 => :spread
    84..=97 => :results
    else => :host
  }

  if kind == :host {
    arguments: List<Argument> = [:positional(@value()), :named("b", @value())]
    return @counted(kind, [@accumulate(call(function("mix"), arguments))])
  }

  layer = layers[@rng.below(layers.size)]
  var shape = @shape_in(layer)
  while (kind == :spread and not shape.has_rest) or (kind == :results and shape.results < 2) {
    shape = @shape_in(layer)
  }

  callee = if @one_in(10) { @in_turns(shape, layer, kind) } else { function(shape.name) }
  var body = List<Statement>(), arguments = @arguments(shape, kind)
  if kind == :spread { arguments.push(:spread(@list_to_spread(edit body))) }
  if kind == :results {
    body.push(receive(@receivers(shape), callee, arguments))
    body.push(@accumulate(add(variable("value"), variable("extra"))))
  } else {
    body.push(@accumulate(call(callee, arguments)))
  }

  @counted(kind, body)
}

fn Script.counted(edit self, kind: CallKind, take body: List<Statement>) -> List<Statement> {
  @site_count += 1
  if @counts_calls {
    body.insert(0, receive([], function("count"), [:positional(int(Int(kind)))]))
  }

  body
}

fn Script.shape_in(edit self, layer: Layer) -> Shape {
  @layers[Int(layer)][@rng.below(layer.function_count)]
}

// Picks one of up to 16 functions that take whatever `shape` does.
fn Script.in_turns(edit self, shape: Shape, layer: Layer, kind: CallKind) -> Expression {
  var others = @layers[Int(layer)].filter(
    other => other.required <= shape.required and match kind {
      :spread => other.has_rest
      :results => other.slots >= shape.slots and other.results >= shape.results
      else => other.slots >= shape.slots
    }
  )

  @rng.shuffle(edit others)
  targets = others.first_items(@between(2, 16)).map(other => Value.function(other.name))
  item(literal(:list(targets)), remainder(variable("x"), int(targets.size)))
}

fn Script.arguments(edit self, shape: Shape, kind: CallKind) -> List<Argument> {
  is_named = kind == :named or (kind == :results and @one_in(2))
  count = if is_named {
    @rng.below(shape.required)
  } else if kind == :spread {
    shape.required
  } else {
    shape.slots
  }

  var named = List<Argument>()
  for at in count..if is_named { shape.slots } else { count } {
    if at < shape.required or not @one_in(3) { named.push(:named(parameter_names[at], @value())) }
  }

  @rng.shuffle(edit named)
  List.filled_by(count, _ => Argument.positional(@value())) + named
}

fn Script.list_to_spread(edit self, edit body: List<Statement>) -> Expression {
  if @has_rest { return variable("more") }
  if @one_in(3) {
    made = list(List.filled_by(@between(0, 8), _ => @value()))
    if @one_in(2) { return made }
    body.push(assign("items", made))
    return variable("items")
  }

  lists = List.filled_by(9, count => Value.list(List.filled_by(count, at => Value.int(7 * at))))
  if @one_in(2) { return literal(lists[@rng.below(9)]) }
  item(literal(:list(lists)), remainder(variable("x"), int(9)))
}

fn Script.receivers(edit self, shape: Shape) -> List<Receiver> {
  by_name = @one_in(2)
  var receivers = List.filled_by(shape.results, at => if by_name {
    result_named(result_names[at], result_names[at])
  } else {
    result_at(at, result_names[at])
  })

  @rng.shuffle(edit receivers)
  receivers
}

fn Script.accumulate(edit self, take value: Expression) -> Statement {
  assign("x", if @one_in(4) { value } else { remainder(add(variable("x"), value), @modulus()) })
}

// No number is ever negative, so a remainder can be used as an index.
fn Script.mixture(edit self, take first: Expression) -> Expression {
  factor = int(@between(2, 40))
  match @rng.below(8) {
    0 | 1 | 2 => remainder(add(multiply(first, factor), @number()), @modulus())
    3 => remainder(add(add(first, @number()), @number()), @modulus())
    4 => remainder(add(multiply(first, @number()), factor), @modulus())
    5 => add(divide(first, factor), @number())
    6 => add(first, @number())
    else => add(first, factor)
  }
}

fn Script.value(edit self) -> Expression {
  match @rng.below(10) {
    0 | 1 => int(@between(0, 99))
    2 | 3 => add(@number(), int(@between(1, 9)))
    else => @number()
  }
}

fn Script.condition(edit self) -> Expression {
  x = variable("x")
  match @rng.below(4) {
    0 => equal(remainder(x, int(@between(2, 8))), int(0))
    1 => less(remainder(x, int(10)), int(@between(1, 9)))
    2 => less(@number(), x)
    else => less(@number(), int(@between(1, 500)))
  }
}

fn Script.number(edit self) -> Expression { variable(@numbers[@rng.below(@numbers.size)]) }
fn Script.modulus(edit self) -> Expression { int(moduli[@rng.below(moduli.size)]) }
