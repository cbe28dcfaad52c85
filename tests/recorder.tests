// A host that records each call that it gets.
import namedcalls { Fault, Machine, Value }
import ./model { host_results }

pub data HostCall { name: Text, values: List<Value> }

pub type Recorder { result_counts: Map<Text, Size>, pub readonly calls: List<HostCall> = [] }

// A function that isn't listed gives no results. The others answer as `host_results` does.
pub fn Recorder.new(take result_counts: List<(Text, Size)> = []) -> Recorder {
  Recorder { result_counts: Map.of_pairs(result_counts) }
}

pub fn Recorder.run(
  edit self,
  edit machine: Machine,
  name: Str,
  positional: [Value] = [],
  named: [(Str, Value)] = [],
) -> List<Value> fails Fault {
  machine.run_with(name, positional, named, (asked, values) => {
    @calls.push(HostCall { name: asked, values: copy values })
    host_results(@result_counts.get(asked) else 0, values)
  })
}

// The values of all of the calls, in order.
pub fn Recorder.seen(self) -> List<Value> { @calls.flat_map(call => call.values) }

// Each call as text, such as "log [1, 2]".
pub fn Recorder.transcript(self) -> List<Text> {
  @calls.map(call => "{call.name} {Value.list(call.values)}")
}
