// Runs one program on both the machine and the model, and expects them to agree.
import namedcalls { Fault, Machine, Options, Value }
import ./model { Function, Model, Outcome }
import ./recorder { Recorder }

pub type Comparison { model: Model, pub readonly machine: Machine }

pub fn Comparison.new(take model: Model) -> Comparison {
  machine = Machine.new(model.program(), Options { max_items: model.max_items })
  Comparison { model, machine }
}

// Expects the same results or fault, and the same values at the host.
pub fn Comparison.run(
  edit self,
  name: Str,
  positional: [Value] = [],
  named: [(Str, Value)] = [],
) -> Outcome {
  @model.seen.clear()
  expected = Outcome.gave(@model.run(name, positional, named)) catch fault { :failed(fault) }
  @expect_of_machine(expected, name, positional, named)
  expected
}

// Then runs the machine again, which has to agree using just the plans that it has saved.
pub fn Comparison.run_twice(
  edit self,
  name: Str,
  positional: [Value] = [],
  named: [(Str, Value)] = [],
) -> Outcome {
  expected = @run(name, positional, named)
  plan_count = @machine.plan_count()
  @expect_of_machine(expected, name, positional, named)
  expect @machine.plan_count() == plan_count
  expected
}

fn Comparison.expect_of_machine(
  edit self,
  expected: Outcome,
  name: Str,
  positional: [Value],
  named: [(Str, Value)],
) {
  var host = recorder_for(@model)
  outcome = Outcome.gave(host.run(edit @machine, name, positional, named)) catch fault {
    :failed(fault)
  }

  // The arguments are only here so that a failure shows them.
  expect (positional, outcome) == (positional, expected)
  expect host.seen() == @model.seen
}

// A host that answers as the model's does.
pub fn recorder_for(model: Model) -> Recorder {
  Recorder(model.functions.filter_map(each => if each.body is none {
    (each.name, each.results.size)
  } else {
    none
  }))
}

// A word for how a run ended, such as "gave", "overflow" or "too_many".
pub fn ending(outcome: Outcome) -> Text {
  match outcome {
    :gave(_) => "gave"
    :failed(Fault { problem: :mismatch(_, mismatch), .. }) => mismatch.name
    :failed(fault) => fault.problem.name
  }
}

// The host's note(value). With a result, it gives its value back.
pub fn host_note(take results: List<Text>) -> Function {
  Function { name: "note", parameters: [:required("value")], results, body: none }
}
