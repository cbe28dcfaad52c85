// Decides where each parameter's value comes from. It looks only at names and counts, and never at
// values, which is why its answer can be saved and used again.

// A parameter that takes one value.
pub data Slot { name: Text, has_default: Bool = false }

// The first `positional_limit` slots can be filled by position, and any slot can be filled by name.
// With `has_rest`, positional arguments past that limit go to a rest parameter, which isn't a slot.
// With `has_named_rest`, the names that no slot has go to a named rest, which isn't one either.
pub data Signature {
  slots: List<Slot>,
  positional_limit: Size,
  has_rest: Bool = false,
  has_named_rest: Bool = false,
} where positional_limit <= slots.size

pub fn Signature.parameter_count(self) -> Int {
  @slots.size + Int(@has_rest) + Int(@has_named_rest)
}

// A call's arguments, once its lists have been spread. The names are in written order.
pub data Layout { positional_count: Size, names: List<Text> = [] }

// A number is an index into the positional arguments, or into the layout's names.
pub type Source = positional(Size) | named(Size) | default

pub type Mismatch =
  | missing(Text)
  | repeated(Text)
  | unknown(Text)
  | too_many(Size, Size)  // How many positional arguments were given, and the limit.

Mismatch is Shown {
  fn text(self) -> Text {
    match self {
      :missing(name) => "argument '{name}' is missing"
      :repeated(name) => "argument '{name}' is given more than once"
      :unknown(name) => "argument '{name}' is unknown"
      :too_many(given, limit) => "got {given.with_noun("positional argument", "positional arguments")}, but takes at most {limit}"
    }
  }
}

// Returns the source of each slot.
pub fn bind(signature: Signature, layout: Layout) -> List<Source> fails Mismatch {
  // A call is refused exactly when it's wrong, and the reason that's given is true, and the first.
  claim succeeds == fits(signature, layout)
  claim if fails Mismatch(mismatch) { is_true_of(mismatch, signature, layout) }
  claim if fails Mismatch(mismatch) { is_first(mismatch, signature, layout) }

  // Every slot has one source, and it's the right one.
  claim if succeeds {
    result.size == signature.slots.size
      and every at, source in result { is_source_of(source, at, signature, layout) }
  }

  // No argument is dropped.
  claim if succeeds {
    every index in 0..layout.positional_count {
      if index < signature.positional_limit {
        result[index] == :positional(index)
      } else {
        signature.has_rest
      }
    }
  }

  claim if succeeds {
    every index, name in layout.names {
      is_collected(name, signature) or any source in result { source == :named(index) }
    }
  }

  // An argument that a named rest collects doesn't go to a slot too.
  claim if succeeds {
    every index, name in layout.names {
      if is_collected(name, signature) { not result.has(:named(index)) }
    }
  }

  // No argument goes to two slots.
  claim if succeeds and has_distinct_names(signature) {
    every i in 0..result.size {
      every j in 0..i { result[i] == :default or result[i] != result[j] }
    }
  }

  if layout.positional_count > signature.positional_limit and not signature.has_rest {
    fail :too_many(layout.positional_count, signature.positional_limit)
  }

  filled = min(layout.positional_count, signature.positional_limit)
  var others = Set<Text>()
  for at, name in layout.names {
    invariant every earlier in 0..at { is_good_name(earlier, signature, layout) }
    invariant every other in others { layout.names[..at].has(other) }
    invariant every earlier in 0..at {
      others.has(layout.names[earlier]) or not is_collected(layout.names[earlier], signature)
    }

    if signature.slots.find_where(each => each.name == name) is some(slot) {
      if slot < filled or layout.names[..at].has(name) { fail :repeated(name) }
    } else {
      if not signature.has_named_rest { fail :unknown(name) }
      if not others.add(name) { fail :repeated(name) }
    }
  }

  var sources = List<Source>()
  for at, slot in signature.slots {
    if at < filled {
      sources.push(:positional(at))
    } else if layout.names.find(slot.name) is some(index) {
      sources.push(:named(index))
    } else if slot.has_default {
      sources.push(:default)
    } else {
      fail :missing(slot.name)
    }
  }

  sources
}

// Returns the indexes of the names that a named rest collects, in written order.
pub fn collected(signature: Signature, names: [Text]) -> List<Size> {
  claim result.map(index => names[index]) == collected_names(signature, names)
  claim result.size <= names.size and every index in result { index < names.size }

  var indexes = List<Size>()
  if not signature.has_named_rest { return indexes }
  for index, name in names {
    if not signature.slots.any(slot => slot.name == name) { indexes.push(index) }
  }

  indexes
}

// A wrapper that takes only a rest and a named rest collects every name of a call, in order. It
// only refuses a call that no function would take.
pub proof fn wrapper_takes_any_call(wrapper: Signature, target: Signature, call: Layout) {
  require wrapper.slots.is_empty(), wrapper.has_rest, wrapper.has_named_rest
  claim collected_names(wrapper, call.names) == call.names
  claim if fits(target, call) { fits(wrapper, call) }
}

// The claims above are written in these terms, which are never compiled.

pub spec fn has_distinct_names(signature: Signature) -> Bool {
  every i in 0..signature.slots.size {
    every j in 0..i { signature.slots[i].name != signature.slots[j].name }
  }
}

spec fn is_given_by_position(at: Int, signature: Signature, layout: Layout) -> Bool {
  at < layout.positional_count and at < signature.positional_limit
}

pub spec fn is_collected(name: Text, signature: Signature) -> Bool {
  signature.has_named_rest and every slot in signature.slots { slot.name != name }
}

pub spec fn collected_names(signature: Signature, names: [Text]) -> [Text] {
  names.filter(name => is_collected(name, signature))
}

spec fn is_unknown(name: Text, signature: Signature, layout: Layout) -> Bool {
  layout.names.has(name)
    and not signature.has_named_rest
    and every slot in signature.slots { slot.name != name }
}

spec fn is_repeated(name: Text, signature: Signature, layout: Layout) -> Bool {
  any i in 0..layout.names.size {
    layout.names[i] == name
      and ((any j in 0..i { layout.names[j] == name }) or any at, slot in signature.slots {
        slot.name == name and is_given_by_position(at, signature, layout)
      })
  }
}

spec fn is_missing(name: Text, signature: Signature, layout: Layout) -> Bool {
  not layout.names.has(name) and any at, slot in signature.slots {
    slot.name == name and not slot.has_default and not is_given_by_position(at, signature, layout)
  }
}

spec fn has_too_many(signature: Signature, layout: Layout) -> Bool {
  layout.positional_count > signature.positional_limit and not signature.has_rest
}

pub spec fn fits(signature: Signature, layout: Layout) -> Bool {
  not has_too_many(signature, layout)
    and (every name in layout.names {
      not is_unknown(name, signature, layout) and not is_repeated(name, signature, layout)
    })
    and every slot in signature.slots { not is_missing(slot.name, signature, layout) }
}

pub spec fn is_true_of(mismatch: Mismatch, signature: Signature, layout: Layout) -> Bool {
  match mismatch {
    :missing(name) => is_missing(name, signature, layout)
    :repeated(name) => is_repeated(name, signature, layout)
    :unknown(name) => is_unknown(name, signature, layout)
    :too_many(given, limit) => has_too_many(signature, layout)
      and given == layout.positional_count
      and limit == signature.positional_limit
  }
}

// Too many positional arguments come first, then a bad name in written order, and then a missing
// argument in declared order.
pub spec fn is_first(mismatch: Mismatch, signature: Signature, layout: Layout) -> Bool {
  if has_too_many(signature, layout) { return mismatch is :too_many(_, _) }
  match mismatch {
    :too_many(_, _) => false
    :unknown(name) | :repeated(name) => any at, written in layout.names {
      written == name
        and not is_good_name(at, signature, layout)
        and every earlier in 0..at { is_good_name(earlier, signature, layout) }
    }
    :missing(name) => (every at in 0..layout.names.size { is_good_name(at, signature, layout) })
      and any at, slot in signature.slots {
        slot.name == name and every earlier in 0..at { has_value(earlier, signature, layout) }
      }
  }
}

// Whether the name that's written at `at` has somewhere to go that has no argument yet.
spec fn is_good_name(at: Int, signature: Signature, layout: Layout) -> Bool {
  name = layout.names.get(at) else return false
  not is_unknown(name, signature, layout)
    and (every earlier in 0..at { layout.names[earlier] != name })
    and every index, slot in signature.slots {
      slot.name != name or not is_given_by_position(index, signature, layout)
    }
}

spec fn has_value(at: Int, signature: Signature, layout: Layout) -> Bool {
  slot = signature.slots.get(at) else return false
  is_given_by_position(at, signature, layout) or layout.names.has(slot.name) or slot.has_default
}

spec fn is_source_of(source: Source, at: Size, signature: Signature, layout: Layout) -> Bool {
  slot = signature.slots.get(at) else return false
  by_position = is_given_by_position(at, signature, layout)
  match source {
    :positional(index) => index == at and by_position and not layout.names.has(slot.name)
    :named(index) => not by_position and layout.names.get(index) == slot.name
    :default => not by_position and not layout.names.has(slot.name) and slot.has_default
  }
}
