// box(width, height, depth = …)
fn box() -> Signature {
  slots: List<Slot> = [
    Slot { name: "width" },
    Slot { name: "height" },
    Slot { name: "depth", has_default: true },
  ]
  Signature { slots, positional_limit: 3 }
}

// join(first, ...rest, separator = …)
fn join() -> Signature {
  slots: List<Slot> = [Slot { name: "first" }, Slot { name: "separator", has_default: true }]
  Signature { slots, positional_limit: 1, has_rest: true }
}

fn layout(positional_count: Size, names: List<Text> = []) -> Layout {
  Layout { positional_count, names }
}

test "slots are filled by position, then by name, then by default" {
  expect bind(box(), layout(3)) == [:positional(0), :positional(1), :positional(2)]
  expect bind(box(), layout(1, ["height"])) == [:positional(0), :named(0), :default]
  expect bind(box(), layout(0, ["depth", "width", "height"])) == [:named(1), :named(2), :named(0)]
}

test "a slot after the rest parameter is only filled by name" {
  expect bind(join(), layout(5)) == [:positional(0), :default]
  expect bind(join(), layout(5, ["separator"])) == [:positional(0), :named(0)]
}

test "a mismatch names the argument" {
  expect bind(box(), layout(1, ["depth"])) fails :missing("height")
  expect bind(box(), layout(2, ["width"])) fails :repeated("width")
  expect bind(box(), layout(2, ["depth", "depth"])) fails :repeated("depth")
  expect bind(box(), layout(4)) fails :too_many(4, 3)
}

test "a misspelled name is reported as unknown, and not as the one that's missing" {
  expect bind(box(), layout(1, ["hieght"])) fails :unknown("hieght")
}

test "a named rest collects the names that no slot has, but only once each" {
  open = Signature { ..join(), has_named_rest: true }
  call = layout(1, ["z", "separator", "rest"])
  expect bind(open, call) == [:positional(0), :named(1)]
  expect collected(open, call.names) == [0, 2]
  expect collected(join(), call.names).is_empty()

  expect bind(open, layout(1, ["z", "y", "z"])) fails :repeated("z")
  expect bind(open, layout(1, ["first"])) fails :repeated("first")
  expect bind(open, layout(0, ["z"])) fails :missing("first")
}
