import ./cells { nil_cell }
import ./compiler { compile }
import ./syntax { Argument, Expression, Program }

// The plan for main(x) calling f(a, b = 7). main's registers are x, its result, the link, and from
// 3 on, the window.
fn shuffle_of(arguments: List<Argument>) -> Shuffle<Cell> {
  var program = Program.new()
  program.define("f", [:required("a"), :optional("b", :int(7))], ["a"], [:give([:variable("a")])])
  program.define(
    "main",
    [:required("x")],
    ["a"],
    [:give([:call(:literal(:function("f")), arguments)])],
  )
  code = compile(program)
  var shapes = Shapes.new()
  key = Key { site: 0, target: 0, positional_count: code.sites[0].positional_count }
  layout = layout_for(key, code, shapes)
  transfer_for(code.sites[0], code.functions[0], layout, edit shapes).in_order().shuffle
}

fn computed() -> Expression { :size(:variable("x")) }

test "arguments that are computed in their parameters' order need no moves" {
  expect shuffle_of([:positional(computed()), :positional(computed())]) == Shuffle<Cell> {}
  expect shuffle_of([:named("a", computed()), :named("b", computed())]) == Shuffle<Cell> {}
}

test "variables and constants go straight to their parameters" {
  expect shuffle_of([:named("b", :variable("x")), :named("a", :literal(:nil))])
    == Shuffle<Cell> { moves: [Move { to: 4, from: 0 }], fills: [Fill { to: 3, value: nil_cell }] }
}

test "a computed argument moves away before a variable takes its register" {
  expect shuffle_of([:named("b", computed()), :named("a", :variable("x"))]).moves
    == [Move { to: 4, from: 3 }, Move { to: 3, from: 0 }]
}

// Each base-5 digit of the number is a parameter's source: the caller's variable in register 0, or
// one of the window's registers, which are 2 to 5.
test "a long plan can give one value to several parameters, in any arrangement of four" {
  for number in 0..5.pow(4) {
    sources = List.filled_by(4, at => [0, 2, 3, 4, 5][number / 5.pow(at) % 5])
    transfer = Transfer {
      parameters: List.filled_by(4, at => (u32(2 + at), Operand.register(u32(sources[at])))),
      window: 2,
      frame_offset: 2,
      spare: 6,
      stack_needed: 7,
    }

    var stack = List.filled_by(7, at => Cell.of_size(at))
    transfer.in_order().shuffle.replay(edit stack, 0, 0)
    expect stack[..6].map(cell => cell.small_int()) == [0, 1].list() + sources
  }
}
