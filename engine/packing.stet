// Keeps a function's statements as bytes until they're compiled. A tree of them takes about ten
// times the room, which would be more than the machine that runs them.
//
// Each node is a tag, and then its parts. std's Bytes would do, but for its limit on nesting.
import leb128
import ./syntax { Argument, Expression, Operator, Pick, Receiver, Statement }
import ./values { Value }

// A function's own statements are at level 1, and any other statement or expression is one level
// deeper than the one that holds it.
pub const max_level = 10_000

// A tag is one byte, which is its position among these cases. A list or a record is a `start` with
// its size, its values, and then its end. A record's names come after that.
type ValueTag = nil | bool | int | function | start | list_end | record_end
type ExpressionTag = literal | variable | binary | list | size | call | record | field | has_field
type ArgumentTag = positional | named | spread | spread_record
type PickTag = at | named
type StatementTag = assign | receive | when | repeat_while | give

// Nothing in it is deeper than `max_level`, so it's safe to recurse over its statements.
pub type Packed { bytes: List<u8> }

pub fn Packed.new(body: [Statement]) -> Packed fails TooDeep {
  var packed = Packed { bytes: [] }
  packed.block(body, 1)
  Packed { bytes: copy packed.bytes[..] }  // Leaves the spare capacity behind.
}

pub fn Packed.statements(self) -> List<Statement> {
  var reader = Reader { bytes: @bytes }
  reader.block()
}

fn Packed.tag(edit self, position: Int) { @bytes.push(u8(position)) }
fn Packed.flag(edit self, truth: Bool) { @bytes.push(u8(Int(truth))) }
fn Packed.number(edit self, number: Size) { leb128.put(edit @bytes, u64(number)) }

fn Packed.text(edit self, text: Str) {
  @number(text.size)
  @bytes.extend(text)
}

// A constant may have any depth, so neither this nor its reader recurses.
fn Packed.value(edit self, value: Value) {
  value.walk((part, is_end) => match part {
    :nil => @tag(Int(ValueTag.nil))
    :bool(truth) => {
      @tag(Int(ValueTag.bool))
      @flag(truth)
    }
    :int(number) => {
      @tag(Int(ValueTag.int))
      leb128.put_zigzag(edit @bytes, number)
    }
    :function(name) => {
      @tag(Int(ValueTag.function))
      @text(name)
    }
    :list(items) => if is_end { @tag(Int(ValueTag.list_end)) } else { @start(items.size) }
    :record(fields) => if is_end {
      @tag(Int(ValueTag.record_end))
      for (name, _) in fields { @text(name) }
    } else {
      @start(fields.size)
    }
  })
}

fn Packed.start(edit self, size: Size) {
  @tag(Int(ValueTag.start))
  @number(size)
}

fn Packed.expression(edit self, expression: Expression, level: Size) fails TooDeep {
  if level > max_level { fail TooDeep {} }
  match expression {
    :literal(value) => {
      @tag(Int(ExpressionTag.literal))
      @value(value)
    }
    :variable(name) => {
      @tag(Int(ExpressionTag.variable))
      @text(name)
    }
    :list(items) => {
      @tag(Int(ExpressionTag.list))
      @expressions(items, level + 1)
    }
    :size(list) => {
      @tag(Int(ExpressionTag.size))
      @expression(list, level + 1)
    }
    :call(callee, arguments) => {
      @tag(Int(ExpressionTag.call))
      @expression(callee, level + 1)
      @arguments(arguments, level + 1)
    }
    :record(fields) => {
      @tag(Int(ExpressionTag.record))
      @number(fields.size)
      for (name, value) in fields {
        @text(name)
        @expression(value, level + 1)
      }
    }
    :field(record, name) | :has_field(record, name) => {
      @tag(Int(if expression is :field(_, _) { ExpressionTag.field } else { :has_field }))
      @expression(record, level + 1)
      @text(name)
    }
    :binary(operator, left, right) => {
      @tag(Int(ExpressionTag.binary))
      @tag(Int(operator))
      @expression(left, level + 1)
      @expression(right, level + 1)
    }
  }
}

fn Packed.expressions(edit self, expressions: [Expression], level: Size) fails TooDeep {
  @number(expressions.size)
  for expression in expressions { @expression(expression, level) }
}

fn Packed.arguments(edit self, arguments: [Argument], level: Size) fails TooDeep {
  @number(arguments.size)
  for argument in arguments {
    match argument {
      :positional(value) => {
        @tag(Int(ArgumentTag.positional))
        @expression(value, level)
      }
      :named(name, value) => {
        @tag(Int(ArgumentTag.named))
        @text(name)
        @expression(value, level)
      }
      :spread(list) => {
        @tag(Int(ArgumentTag.spread))
        @expression(list, level)
      }
      :spread_record(record) => {
        @tag(Int(ArgumentTag.spread_record))
        @expression(record, level)
      }
    }
  }
}

fn Packed.receiver(edit self, receiver: Receiver) {
  @text(receiver.variable)
  match receiver.pick {
    :at(position) => {
      @tag(Int(PickTag.at))
      @number(position)
    }
    :named(name) => {
      @tag(Int(PickTag.named))
      @text(name)
    }
  }

  @flag(receiver.default is not none)
  if receiver.default is some(value) { @value(value) }
}

fn Packed.block(edit self, body: [Statement], level: Size) fails TooDeep {
  @number(body.size)
  for statement in body {
    if level > max_level { fail TooDeep {} }
    match statement {
      :assign(name, value) => {
        @tag(Int(StatementTag.assign))
        @text(name)
        @expression(value, level + 1)
      }
      :receive(receivers, callee, arguments) => {
        @tag(Int(StatementTag.receive))
        @number(receivers.size)
        for receiver in receivers { @receiver(receiver) }
        @expression(callee, level + 1)
        @arguments(arguments, level + 1)
      }
      :when(condition, then, otherwise) => {
        @tag(Int(StatementTag.when))
        @expression(condition, level + 1)
        @block(then, level + 1)
        @block(otherwise, level + 1)
      }
      :repeat_while(condition, pass) => {
        @tag(Int(StatementTag.repeat_while))
        @expression(condition, level + 1)
        @block(pass, level + 1)
      }
      :give(results) => {
        @tag(Int(StatementTag.give))
        @expressions(results, level + 1)
      }
    }
  }
}

// It only reads what `Packed` wrote, so a failure is a bug.
type Reader { bytes: [u8], at: Int = 0 }

inline fn Reader.tag(edit self) -> u8 {
  @at += 1
  @bytes[@at - 1]
}

fn Reader.flag(edit self) -> Bool { @tag() != 0 }

inline fn Reader.bits(edit self) -> u64 {
  leb128.read(@bytes, edit @at) else panic("a number was written")
}

fn Reader.number(edit self) -> Int { Int(@bits()) }

fn Reader.text(edit self) -> Text {
  size = @number()
  @at += size
  @bytes[@at - size..@at].utf8() else panic("text was written")
}

fn Reader.value(edit self) -> Value {
  // The values so far of each list or record that hasn't ended.
  var open = List<List<Value>>()
  loop {
    // allow(may-not-terminate): each pass reads a byte.
    value: Value = match ValueTag.all[@tag()] {
      :nil => :nil
      :bool => :bool(@flag())
      :int => :int(leb128.from_zigzag(@bits()))
      :function => :function(@text())
      :list_end => :list(open.pop() else panic("the list was started"))
      :record_end => {
        var fields = List<(Text, Value)>()
        values = open.pop() else panic("the record was started")
        for each in take values { fields.push((@text(), each)) }
        :record(fields)
      }
      :start => {
        var items = List<Value>()
        items.reserve(@number())
        open.push(items)
        continue
      }
    }

    if open.is_empty() { return value }
    open[open.size - 1].push(value)
  }
}

// allow(deep-input): nothing deeper than `max_level` is packed.
// allow(may-not-terminate): each call reads a byte.
fn Reader.expression(edit self) -> Expression {
  match ExpressionTag.all[@tag()] {
    :literal => :literal(@value())
    :variable => :variable(@text())
    :list => :list(@expressions())
    :size => :size(@expression())
    :call => :call(@expression(), @arguments())
    :record => :record(List.filled_by(@number(), _ => (@text(), @expression())))
    :field => :field(@expression(), @text())
    :has_field => :has_field(@expression(), @text())
    :binary => :binary(Operator.all[@tag()], @expression(), @expression())
  }
}

fn Reader.expressions(edit self) -> List<Expression> {
  List.filled_by(@number(), _ => @expression())
}

fn Reader.arguments(edit self) -> List<Argument> {
  List.filled_by(@number(), _ => match ArgumentTag.all[@tag()] {
    :positional => Argument.positional(@expression())
    :named => :named(@text(), @expression())
    :spread => :spread(@expression())
    :spread_record => :spread_record(@expression())
  })
}

fn Reader.receiver(edit self) -> Receiver {
  variable = @text()
  pick: Pick = match PickTag.all[@tag()] {
    :at => :at(@number())
    :named => :named(@text())
  }

  Receiver { variable, pick, default: if @flag() { @value() } else { none } }
}

// allow(may-not-terminate): each call reads a byte.
fn Reader.block(edit self) -> List<Statement> {
  List.filled_by(@number(), _ => match StatementTag.all[@tag()] {
    :assign => Statement.assign(@text(), @expression())
    :receive => :receive(List.filled_by(@number(), _ => @receiver()), @expression(), @arguments())
    :when => :when(@expression(), @block(), @block())
    :repeat_while => :repeat_while(@expression(), @block())
    :give => :give(@expressions())
  })
}
