import ./syntax { Parameter }

fn compiled(body: List<Statement>, parameters: List<Parameter> = [:required("x")]) -> Code {
  var program = Program.new()
  program.define("f", parameters, ["result"], body)
  compile(program)
}

fn x() -> Expression { :variable("x") }

test "a variable is used in its own register" {
  code = compiled([:assign("x", :binary(:add, x(), x())), :give([x()])])
  expect code.instructions == [:add(0, 0, 0), :give(0)]
  expect code.functions[0].frame_size == 1
}

test "a loop tests its condition before each pass" {
  code = compiled([:repeat_while(x(), [:assign("x", :literal(:bool(false)))]), :give([x()])])
  expect code.instructions == [:jump_unless(0, 3), :load(0, 0), :jump(0), :give(0)]
}

test "a variable can't be read where it might have no value" {
  unknown = BuildError { function: "f", flaw: :unknown_variable("y") }
  expect compiled([:assign("y", :variable("y"))]) fails BuildError(error) and error == unknown
  expect compiled([:when(x(), [:assign("y", x())], []), :give([:variable("y")])]) fails BuildError {
    flaw: :unknown_variable("y"),
    ..,
  }
}

test "a block ends all of its own variables, and none of the others" {
  name = each("x", "before", "first", "second", "inner", "last")
  inner: List<Statement> = [:assign("inner", x()), :assign("first", x())]
  block: List<Statement> = [
    :assign("first", x()),
    :assign("before", x()),
    :receive([Receiver { variable: "second", pick: :at(0) }], x(), []),
    :repeat_while(x(), inner),
    :assign("last", :variable("second")),
  ]
  body: List<Statement> = [:assign("before", x()), :when(x(), block, []), :give([:variable(name)])]

  if name is "x" | "before" {
    expect compiled(body) succeeds
  } else {
    expect compiled(body) fails BuildError(error) and error.flaw == :unknown_variable(name)
  }
}

test "every path has to give the declared results" {
  expect compiled([:give([x(), x()])]) fails BuildError { flaw: :wrong_result_count(2, 1), .. }
  expect compiled([:when(x(), [:give([x()])], [])]) fails BuildError { flaw: :may_not_give, .. }
  expect compiled([:when(x(), [:give([x()])], [:give([x()])])]) succeeds
}

test "a parameter, a result or a function can't be declared twice" {
  expect compiled([], [:required("x"), :optional("x", :nil)]) fails BuildError {
    flaw: :repeated_name("x"),
    ..,
  }

  var results = Program.new()
  results.define("f", [], ["r", "r"], [])
  expect compile(results) fails BuildError { flaw: :repeated_name("r"), .. }

  var functions = Program.new()
  for _ in 0..2 { functions.define("f", [], [], []) }
  expect compile(functions) fails BuildError { flaw: :repeated_name("f"), .. }
}

test "a comparison is fused with its jump, and a small constant with its sum" {
  code = compiled([
    :when(:binary(:less, x(), x()), [:assign("x", :binary(:subtract, x(), :literal(:int(1))))], []),
    :give([x()]),
  ])
  expect code.instructions == [:jump_unless_less(0, 0, 2), :add_small(0, 0, -1), :give(0)]
}

test "a condition's frame has a spare register for `equal`, and none for `less`" {
  (operator, frame_size) = each((Operator.equal, 2), (Operator.less, 1))
  code = compiled([:when(:binary(operator, x(), x()), [], []), :give([x()])])
  expect code.functions[0].frame_size == frame_size
}

test "only a function whose defaults lead to its rest parameter shares that list when it's kept" {
  keeping = [Statement.assign("y", :variable("more")), :give([x()])].list()
  expect compiled(keeping, [:required("a"), :rest("more"), :optional_from("x", "a")]).instructions
    == [:keep_rest(2, :list), :move(3, 2), :give(1)]
  expect compiled(keeping, [
    :rest("more"),
    :optional_from("a", "more"),
    :optional_from("x", "a"),
  ]).instructions
    == [:keep_rest(2, :shared_list(3)), :move(3, 2), :keep_rest(1, :shared_list(3)), :give(1)]
}
