// Compares the machine with the model on the scripts that bench/load.stet times.
import namedcalls { Value }
import random
import /bench/script { Script }
import /tests/comparison { Comparison }
import /tests/model { Function, Model }

test "the machine agrees with the model on the benchmark's script" {
  set_time_limit(120s)
  var script = Script { rng: random.new(each(u64(1), 22)), counts_calls: false }
  var model = Model { functions: [] }
  script.write((take made) => model.functions.push(Function {
    name: made.name,
    parameters: made.parameters,
    results: made.results,
    body: made.body,
  }))

  var both = Comparison(model)
  for at, entry in script.entries() {
    arguments = List.filled_by(entry.required, position => Value.int(37 * at + position))
    expect both.run(entry.name, arguments) is :gave(_)
  }
}
