// Compares the machine with the model on the scripts that bench/load.stet times.
import namedcalls { Machine, Value }
import random
import /bench/script { Script }
import ./model { Function, Model }

test "the machine agrees with the model on the benchmark's script" {
  set_time_limit(120s)
  var script = Script { rng: random.new(each(u64(1), 22)), counts_calls: false }
  var model = Model { functions: [] }
  script.write((take made) => model.functions.push(Function {
    name: made.name,
    parameters: made.parameters,
    results: made.results,
    body: made.body,
  }))

  var machine = Machine.new(model.program()), seen = List<Value>()
  for at, entry in script.entries() {
    arguments = List.filled_by(entry.required, position => Value.int(37 * at + position))
    results = machine.run_with(entry.name, arguments, [], (_, values) => {
      seen.extend(values)
      [values[0]]
    })

    expect results == model.run(entry.name, arguments)
    expect seen == model.seen
  }
}
