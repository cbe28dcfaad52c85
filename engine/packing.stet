// Keeps a function's statements as bytes until they're compiled. A tree of them takes about ten
// times the room, which would be more than the machine that runs them.
//
// Each node is the number of its case, and then its parts. std's Bytes would do, but for its limit
// on nesting.
import leb128
import ./syntax { Argument, Expression, Operator, Pick, Receiver, Statement }
import ./values { Value }

// A function's own statements are at level 1, and any other statement or expression is one level
// deeper than the one that holds it.
pub const max_level = 10_000

// Nothing in it is deeper than `max_level`, so it's safe to recurse over its statements.
pub type Packed { bytes: List<u8> }

pub fn Packed.new(body: [Statement]) -> Packed fails TooDeep {
  var packed = Packed { bytes: [] }
  packed.block(body, 1)
  Packed { bytes: copy packed.bytes[..] }  // Leaves the spare capacity behind.
}

pub fn Packed.statements(self) -> List<Statement> {
  var reader = Reader { bytes: @bytes }
  reader.block()
}

fn Packed.number(edit self, number: Size) { leb128.put(edit @bytes, u64(number)) }

fn Packed.text(edit self, text: Str) {
  @number(text.size)
  @bytes.extend(text)
}

// A constant may have any depth, so neither this nor its reader recurses.
fn Packed.value(edit self, value: Value) {
  value.walk((part, is_end) => match part {
    :nil => @number(0)
    :bool(truth) => @number(1 + Int(truth))
    :int(number) => {
      @number(3)
      leb128.put_zigzag(edit @bytes, number)
    }
    :function(name) => {
      @number(4)
      @text(name)
    }
    :list(items) => @number(if is_end { 5 } else { 7 + items.size })
    // Its values are packed as a list's are, and its names come after them.
    :record(fields) => {
      @number(if is_end { 6 } else { 7 + fields.size })
      if is_end {
        for (name, _) in fields { @text(name) }
      }
    }
  })
}

fn Packed.expression(edit self, expression: Expression, level: Size) fails TooDeep {
  if level > max_level { fail TooDeep {} }
  match expression {
    :literal(value) => {
      @number(0)
      @value(value)
    }
    :variable(name) => {
      @number(1)
      @text(name)
    }
    :list(items) => {
      @number(2)
      @expressions(items, level + 1)
    }
    :size(list) => {
      @number(3)
      @expression(list, level + 1)
    }
    :call(callee, arguments) => {
      @number(4)
      @expression(callee, level + 1)
      @arguments(arguments, level + 1)
    }
    :record(fields) => {
      @number(5)
      @number(fields.size)
      for (name, value) in fields {
        @text(name)
        @expression(value, level + 1)
      }
    }
    :field(record, name) | :has_field(record, name) => {
      @number(if expression is :field(_, _) { 6 } else { 7 })
      @expression(record, level + 1)
      @text(name)
    }
    :binary(operator, left, right) => {
      @number(8 + Int(operator))
      @expression(left, level + 1)
      @expression(right, level + 1)
    }
  }
}

fn Packed.expressions(edit self, expressions: [Expression], level: Size) fails TooDeep {
  @number(expressions.size)
  for expression in expressions { @expression(expression, level) }
}

fn Packed.arguments(edit self, arguments: [Argument], level: Size) fails TooDeep {
  @number(arguments.size)
  for argument in arguments {
    match argument {
      :positional(value) => {
        @number(0)
        @expression(value, level)
      }
      :named(name, value) => {
        @number(1)
        @text(name)
        @expression(value, level)
      }
      :spread(list) => {
        @number(2)
        @expression(list, level)
      }
      :spread_record(record) => {
        @number(3)
        @expression(record, level)
      }
    }
  }
}

fn Packed.receiver(edit self, receiver: Receiver) {
  @text(receiver.variable)
  match receiver.pick {
    :at(position) => {
      @number(0)
      @number(position)
    }
    :named(name) => {
      @number(1)
      @text(name)
    }
  }

  @number(Int(receiver.default is not none))
  if receiver.default is some(value) { @value(value) }
}

fn Packed.block(edit self, body: [Statement], level: Size) fails TooDeep {
  @number(body.size)
  for statement in body {
    if level > max_level { fail TooDeep {} }
    match statement {
      :assign(name, value) => {
        @number(0)
        @text(name)
        @expression(value, level + 1)
      }
      :receive(receivers, callee, arguments) => {
        @number(1)
        @number(receivers.size)
        for receiver in receivers { @receiver(receiver) }
        @expression(callee, level + 1)
        @arguments(arguments, level + 1)
      }
      :when(condition, then, otherwise) => {
        @number(2)
        @expression(condition, level + 1)
        @block(then, level + 1)
        @block(otherwise, level + 1)
      }
      :repeat_while(condition, pass) => {
        @number(3)
        @expression(condition, level + 1)
        @block(pass, level + 1)
      }
      :give(results) => {
        @number(4)
        @expressions(results, level + 1)
      }
    }
  }
}

// It only reads what `Packed` wrote, so a failure is a bug.
type Reader { bytes: [u8], at: Int = 0 }

inline fn Reader.bits(edit self) -> u64 {
  leb128.read(@bytes, edit @at) else panic("a number was written")
}

fn Reader.number(edit self) -> Int { Int(@bits()) }

fn Reader.text(edit self) -> Text {
  size = @number()
  @at += size
  @bytes[@at - size..@at].utf8() else panic("text was written")
}

fn Reader.value(edit self) -> Value {
  // The values so far of each list or record that hasn't ended.
  var open = List<List<Value>>()
  loop {
    // allow(may-not-terminate): each pass reads a byte.
    value: Value = match @number() {
      0 => :nil
      1 => :bool(false)
      2 => :bool(true)
      3 => :int(leb128.from_zigzag(@bits()))
      4 => :function(@text())
      5 => :list(open.pop() else panic("the list was started"))
      6 => {
        var fields = List<(Text, Value)>()
        values = open.pop() else panic("the record was started")
        for each in take values { fields.push((@text(), each)) }
        :record(fields)
      }
      case => {
        var items = List<Value>()
        items.reserve(case - 7)
        open.push(items)
        continue
      }
    }

    if open.is_empty() { return value }
    open[open.size - 1].push(value)
  }
}

// allow(deep-input): nothing deeper than `max_level` is packed.
// allow(may-not-terminate): each call reads a byte.
fn Reader.expression(edit self) -> Expression {
  match @number() {
    0 => :literal(@value())
    1 => :variable(@text())
    2 => :list(@expressions())
    3 => :size(@expression())
    4 => :call(@expression(), @arguments())
    5 => :record(List.filled_by(@number(), _ => (@text(), @expression())))
    6 => :field(@expression(), @text())
    7 => :has_field(@expression(), @text())
    case => :binary(Operator.all[case - 8], @expression(), @expression())
  }
}

fn Reader.expressions(edit self) -> List<Expression> {
  List.filled_by(@number(), _ => @expression())
}

fn Reader.arguments(edit self) -> List<Argument> {
  List.filled_by(@number(), _ => match @number() {
    0 => Argument.positional(@expression())
    1 => :named(@text(), @expression())
    2 => :spread(@expression())
    else => :spread_record(@expression())
  })
}

fn Reader.receiver(edit self) -> Receiver {
  variable = @text()
  pick: Pick = if @number() == 0 { :at(@number()) } else { :named(@text()) }
  Receiver { variable, pick, default: if @number() == 0 { none } else { @value() } }
}

// allow(may-not-terminate): each call reads a byte.
fn Reader.block(edit self) -> List<Statement> {
  List.filled_by(@number(), _ => match @number() {
    0 => Statement.assign(@text(), @expression())
    1 => :receive(List.filled_by(@number(), _ => @receiver()), @expression(), @arguments())
    2 => :when(@expression(), @block(), @block())
    3 => :repeat_while(@expression(), @block())
    else => :give(@expressions())
  })
}
