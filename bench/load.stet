// Times a large script, which the host starts again and again. The arguments are how many times,
// and the seed that the script is generated from. The default seed makes 200 calls a start.
import namedcalls { Machine, Program, Value }
import random
import ./script { CallKind, Script, parameter_names }

fn number(value: Value) -> Int {
  if value is :int(n) { n } else { panic("the script only passes numbers to the host") }
}

// Starts the entries in a random order, and returns a checksum of their results.
fn run(edit script: Script, starts: Int, edit call_counts: [Int]) -> Int {
  var program = Program.new()
  script.write((take function) => function.add_to(edit program))
  var machine = Machine.new(program), rng = random.new(7), checksum = 0
  var positional = List<Value>(), named = List<(Str, Value)>()
  for _ in 0..starts {
    entry = script.entries()[rng.below(script.entries().size)]
    positional.clear()
    named.clear()
    for _ in 0..entry.required { positional.push(:int(rng.below(1000))) }
    for at in reverse entry.required..entry.slots {
      if rng.below(3) > 0 { named.push((parameter_names[at], :int(rng.below(1000)))) }
    }

    results = machine.run_with(entry.name, positional, named, (name, values) => {
      if name == "mix" {
        return [Value.int((number(values[0]) * 31 + number(values[1])) % 1009)]
      }

      call_counts[number(values[0])] += 1
      []
    })

    for result in results { checksum = (checksum * 31 + number(result)) % 1_000_000_007 }
  }

  checksum + machine.plan_count()
}

fn main() -> u8 {
  starts = (Env.args().get(0) else "1000000").to_int() else 0
  seed = (Env.args().get(1) else "22").to_u64() else 0
  if starts < 1 or seed < 1 {
    Log.line("usage: load [STARTS [SEED]]")
    return 2
  }

  // The calls are counted in a short run of their own.
  sample = starts.ceil_div(1000)
  var counts = [0; 5], counting = Script { rng: random.new(seed), counts_calls: true }
  _ = run(edit counting, sample, edit counts)
  total = counts.sum()
  mix = CallKind.all
    .map(kind => "{(100 * counts[Int(kind)] + total / 2) / total}% {kind.name}")
    .join(", ")
  Console.print("{counting.site_count} sites, {total / sample} calls a start: {mix}")

  var script = Script { rng: random.new(seed), counts_calls: false }
  start = Clock.monotonic()
  Console.print("checksum {run(edit script, starts, edit counts)}")
  Log.line("{Clock.monotonic() - start}")
  0
}
