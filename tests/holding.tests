// Checks that a machine keeps the lists and records that are held, and no others, however deep its
// calls go.
import namedcalls {
  Expression, Machine, Program, Statement, Value, add, assign, call, equal, function, give, int,
  less, list, literal, size, subtract, variable, when,
}
import ./helpers { ints, memory_of }

// test/large.stet has the same scripts with larger lists.
const page_size = 2000
const page_bytes = 8 * page_size

fn n() -> Expression { variable("n") }
fn fetched() -> Expression { call(function("fetch")) }
fn deeper() -> Expression { call(function("f"), [:positional(subtract(n(), int(1)))]) }

// f(n) gives `last` if n is 0, and otherwise does `body`. Returns its result, and the memory that
// the machine has come to.
fn recursing(depth: Size, take last: Expression, take body: List<Statement>) -> (Value, Int) {
  var program = Program.new()
  program.declare_host("fetch", [], ["page"])
  body.insert(0, when(equal(n(), int(0)), [give([last])]))
  program.define("f", [:required("n")], ["result"], body)

  var machine = Machine.new(program)
  page = Value.list(List.filled(page_size, Value.int(7)))
  (machine.run_with("f", ints([depth]), [], (_, _) => [page])[0], memory_of(machine))
}

test "a recursion doesn't keep the lists that it has finished with" {
  counting = [assign("page", fetched()), assign("count", size(variable("page")))].list()
  sum = give([add(variable("count"), deeper())])
  body = each(
    [give([add(size(fetched()), deeper())])].list(),
    [assign("count", size(fetched())), sum].list(),
    counting + [assign("page", literal(:nil)), sum],
    [assign("count", int(0)), when(less(int(0), n()), counting), sum].list(),
  )

  (total, memory) = recursing(100, int(0), body)
  expect total == :int(100 * page_size)
  expect memory < 5 * page_bytes
}

test "a list that an expression is waiting to use outlasts the calls below it" {
  (chain, _) = recursing(2, list([]), [give([list([list([n()]), size(fetched()), deeper()])])])
  expect "{chain}" == "[[2], {page_size}, [[1], {page_size}, []]]"
}

test "so does a list in a variable" {
  body = [assign("page", fetched()), give([add(deeper(), size(variable("page")))])].list()
  expect recursing(100, int(0), body).0 == :int(100 * page_size)
}
