// Values as the host sees them.

pub type FunctionId = u32
pub type PlanId = u32

pub type Value = nil | bool(Bool) | int(Int) | function(Text) | list(List<Value>)

// Visits a value and all that it holds, in written order. A list is visited again after its items,
// and only then is the second argument true. It doesn't recurse, so any depth will do.
internal fn Value.walk<E>(self, visit: fn(Value, Bool) fails E) fails E {
  claim terminates

  if self is not :list(_) { return visit(self, false) }

  var pending = List<Visit>()
  pending.push(Visit { value: self })
  while pending.pop() is some(next) {
    decreases pending.sum(each => each.visits_left())

    visit(next.value, next.is_end)
    if next.value is :list(items) and not next.is_end {
      pending.push(Visit { value: next.value, is_end: true })
      spec below = pending.sum(each => each.visits_left())
      for at in reverse 0..items.size {
        invariant pending.sum(each => each.visits_left())
          == below + items[at..].sum(item => visit_count(item))

        pending.push(Visit { value: items[at] })
      }
    }
  }
}

type Visit { value: read Value, is_end: Bool = false }

spec fn Visit.visits_left(self) -> Int {
  if @is_end { 1 } else { visit_count(@value) }
}

spec fn visit_count(value: Value) -> Int {
  claim result >= 1

  if value is :list(items) { 2 + items.sum(item => visit_count(item)) } else { 1 }
}

// How many items these values' lists hold, at every depth.
pub spec fn items_in(values: [Value]) -> Int {
  claim result >= 0

  values.sum(value => if value is :list(items) { items.size + items_in(items) } else { 0 })
}

Value is Shown {
  fn text(self) -> Text {
    var text = "", is_first = true
    @walk((part, is_end) => {
      if not is_first and not is_end { text.add(", ") }
      is_first = part is :list(_) and not is_end
      match part {
        :nil => text.add("nil")
        :bool(truth) => text.add("{truth}")
        :int(number) => text.add_int(number)
        :function(name) => text.add(name)
        :list(_) => text.push(if is_end { ']' } else { '[' })
      }
    })

    text
  }
}

pub type Kind = nil | bool | int | function | list
