// Builds and runs this script:
//
//     fn box(width, height, depth = 1) -> (volume, base) {
//       return width * height * depth, width * height
//     }
//
//     fn main(sides) {
//       print(box(height: 3, width: 2))
//       (base: b, volume: v) = box(...sides, depth: 10)
//       print(b, v)
//     }
import namedcalls {
  Machine, Program, Value, call, function, give, int, multiply, receive, result_named, variable,
}

fn boxes() -> Program {
  var program = Program.new()
  program.declare_host("print", [:rest("values")], [])

  base = multiply(variable("width"), variable("height"))
  program.define(
    "box",
    [:required("width"), :required("height"), :optional("depth", :int(1))],
    ["volume", "base"],
    [give([multiply(base, variable("depth")), base])],
  )

  flat = call(function("box"), [:named("height", int(3)), :named("width", int(2))])
  program.define(
    "main",
    [:required("sides")],
    [],
    [
      receive([], function("print"), [:positional(flat)]),
      receive([result_named("base", "b"), result_named("volume", "v")], function("box"), [
        :spread(variable("sides")),
        :named("depth", int(10)),
      ]),
      receive([], function("print"), [:positional(variable("b")), :positional(variable("v"))]),
    ],
  )

  program
}

fn show(edit machine: Machine, sides: List<Int>) {
  Console.print("main({sides})")
  _ = machine.run_with("main", [:list(sides.map(side => Value.int(side)))], [], (_, values) => {
    Console.print("  {values[0]}")
    []
  }) catch fault {
    Console.print("  {fault}")
  }

  Console.print("  plans saved so far: {machine.plan_count()}")
}

fn main() {
  var machine = Machine.new(boxes())
  show(edit machine, [4, 5])
  show(edit machine, [6, 7])  // The layouts are the same, so no new plan is needed.
  show(edit machine, [4])
  show(edit machine, [4, 5, 6])
}
