// Checks that a machine keeps the lists and records that are held, and no others, however deep its
// calls go.
import namedcalls { Expression, Statement, Value, give, int, list, size, variable }
import ./helpers { ints, memory_of }
import ./programs { deeper, dropping_bodies, fetched, holding_body, recursion }

// test/large.stet has the same scripts with larger lists.
const page_size = 2000
const page_bytes = 8 * page_size

// Runs a `recursion`, and returns its result and the memory that the machine has come to.
fn recursing(depth: Size, take last: Expression, take body: List<Statement>) -> (Value, Int) {
  var machine = recursion(last, body)
  page = Value.list(List.filled(page_size, Value.int(7)))
  (machine.run_with("f", ints([depth]), [], (_, _) => [page])[0], memory_of(machine))
}

test "a recursion doesn't keep the lists that it has finished with" {
  (_, body) = each(dropping_bodies())
  (total, memory) = recursing(100, int(0), body)
  expect total == :int(100 * page_size)
  expect memory < 5 * page_bytes
}

test "a list that an expression is waiting to use outlasts the calls below it" {
  (chain, _) =
    recursing(2, list([]), [give([list([list([variable("n")]), size(fetched()), deeper()])])])
  expect "{chain}" == "[[2], {page_size}, [[1], {page_size}, []]]"
}

test "so does a list in a variable" {
  expect recursing(100, int(0), holding_body()).0 == :int(100 * page_size)
}
