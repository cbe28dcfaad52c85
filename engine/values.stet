// Values as the host sees them.

pub type FunctionId = u32
pub type PlanId = u32

// A machine refuses a record that has a name twice.
pub type Value =
  | nil
  | bool(Bool)
  | int(Int)
  | function(Text)
  | list(List<Value>)
  | record(List<(Text, Value)>)

// Visits a value and all that it holds, in written order. A list or a record is visited again after
// what it holds, and only then is the second argument true. It doesn't recurse, so any depth will
// do.
internal fn Value.walk<E>(self, visit: fn(Value, Bool) fails E) fails E {
  claim terminates

  if self is not :list(_) | :record(_) { return visit(self, false) }

  var pending = List<Visit>()
  pending.push(Visit { value: self })
  while pending.pop() is some(next) {
    decreases pending.sum(each => each.visits_left())

    visit(next.value, next.is_end)
    if next.value is :list(items) and not next.is_end {
      pending.reserve(1 + items.size)
      pending.push(Visit { value: next.value, is_end: true })
      spec below = pending.sum(each => each.visits_left())
      for at in reverse 0..items.size {
        invariant pending.sum(each => each.visits_left())
          == below + items[at..].sum(item => visit_count(item))

        pending.push(Visit { value: items[at] })
      }
    } else if next.value is :record(fields) and not next.is_end {
      pending.push(Visit { value: next.value, is_end: true })
      spec below = pending.sum(each => each.visits_left())
      for at in reverse 0..fields.size {
        invariant pending.sum(each => each.visits_left())
          == below + fields[at..].sum(field => visit_count(field.1))

        pending.push(Visit { value: fields[at].1 })
      }
    }
  }
}

type Visit { value: read Value, is_end: Bool = false }

spec fn Visit.visits_left(self) -> Int {
  if @is_end { 1 } else { visit_count(@value) }
}

spec fn visit_count(value: Value) -> Int {
  claim result >= 1

  match value {
    :list(items) => 2 + items.sum(item => visit_count(item))
    :record(fields) => 2 + fields.sum(field => visit_count(field.1))
    else => 1
  }
}

// How many list items and record fields these values hold, at every depth, with one more for each
// whole 64 bytes of a name that's in a list or a record.
pub spec fn items_in(values: [Value]) -> Int {
  claim result >= 0

  values.sum(value => items_within(value))
}

pub spec fn items_within(value: Value) -> Int {
  claim result >= 0

  match value {
    :list(items) => items.size + items.sum(item => items_as_part(item))
    :record(fields) => fields.size + fields.sum(field => field.0.size / 64 + items_as_part(field.1))
    else => 0
  }
}

// What a value adds to the list or the record that it's in, besides its own place there.
pub spec fn items_as_part(value: Value) -> Int {
  claim result >= 0

  if value is :function(name) { name.size / 64 } else { items_within(value) }
}

// However long its names are, a limit on a value's items is a limit on their bytes. The worst item
// is a field that holds a function, where both names are just too short to count.
pub proof fn items_bound_names(value: Value) {
  claim value is :function(_) or name_bytes(value) <= 126 * items_within(value)
}

spec fn name_bytes(value: Value) -> Int {
  match value {
    :function(name) => name.size
    :list(items) => items.sum(item => name_bytes(item))
    :record(fields) => fields.sum(field => field.0.size + name_bytes(field.1))
    else => 0
  }
}

Value is Shown {
  fn text(self) -> Text {
    // For each list or record that hasn't ended, the names that are still to come, last first.
    var text = "", is_first = true, open = List<List<Text>>()
    @walk((part, is_end) => {
      if is_end {
        _ = open.pop()
      } else {
        if not is_first { text.add(", ") }
        if not open.is_empty() and open[open.size - 1].pop() is some(name) { text.add("{name}: ") }
        if part is :list(_) { open.push([]) }
        if part is :record(fields) { open.push(fields.map(field => field.0).reversed()) }
      }

      is_first = (part is :list(_) | :record(_)) and not is_end
      match part {
        :nil => text.add("nil")
        :bool(truth) => text.add("{truth}")
        :int(number) => text.add_int(number)
        :function(name) => text.add(name)
        :list(_) => text.push(if is_end { ']' } else { '[' })
        :record(_) => text.push(if is_end { '}' } else { '{' })
      }
    })

    text
  }
}

pub type Kind = nil | bool | int | function | list | record
