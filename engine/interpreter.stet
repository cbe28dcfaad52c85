// The machine's inner loop. It never allocates: when it needs something, it pauses, and the machine
// deals with that and starts it again.
import ./code { Address, Code }
import ./faults { Problem }
import ./shuffle { Register }
import ./values { Cell }

// The instruction to run next, and where its frame starts on the stack.
pub data Position { address: Address, base: Size }

pub type Pause = finished(first_result: Register) | failed(Problem)

// Runs until it has to pause, and leaves `position` at the instruction that paused.
pub fn execute(code: Code, edit stack: [Cell], edit position: Position) -> Pause {
  claim never allocates

  instructions = code.instructions[..]
  var address = position.address, base = position.base
  pause: Pause = {
    loop {
      match instructions[address] {
        :load(to, constant) => stack[base + to] = code.constants[constant]
        :move(to, from) => stack[base + to] = stack[base + from]
        :add(to, left, right) => {
          (a, b) = integers(stack, base, left, right)
          stack[base + to] = :int(a.checked_add(b) else fail Problem.overflow)
        }
        :subtract(to, left, right) => {
          (a, b) = integers(stack, base, left, right)
          stack[base + to] = :int(a.checked_sub(b) else fail Problem.overflow)
        }
        :multiply(to, left, right) => {
          (a, b) = integers(stack, base, left, right)
          stack[base + to] = :int(a.checked_mul(b) else fail Problem.overflow)
        }
        :divide(to, left, right) => {
          (a, b) = integers(stack, base, left, right)
          if b == 0 { fail Problem.division_by_zero }
          stack[base + to] = :int(a.checked_div(b) else fail Problem.overflow)
        }
        :remainder(to, left, right) => {
          (a, b) = integers(stack, base, left, right)
          if b == 0 { fail Problem.division_by_zero }

          // The smallest Int divided by -1 overflows, though its remainder doesn't.
          stack[base + to] = :int(if b == -1 { 0 } else { a % b })
        }
        :less(to, left, right) => {
          (a, b) = integers(stack, base, left, right)
          stack[base + to] = :bool(a < b)
        }
        :equal(to, left, right) =>
          stack[base + to] = :bool(stack[base + left] == stack[base + right])
        :jump(target) => {
          address = target
          continue
        }
        :jump_unless(condition, target) => if not truth(stack[base + condition]) {
          address = target
          continue
        }
        :give(first_result) => {
          position = Position { address, base }
          return :finished(first_result)
        }
      }

      address += 1
    }
  } catch problem {
    :failed(problem)
  }

  position = Position { address, base }
  pause
}

inline fn integers(stack: [Cell], base: Size, left: Register, right: Register) -> (Int, Int)
    fails Problem {
  (integer(stack[base + left]), integer(stack[base + right]))
}

inline fn integer(cell: Cell) -> Int fails Problem {
  :int(number) = cell else fail Problem.wrong_kind(:int, cell.kind())
  number
}

inline fn truth(cell: Cell) -> Bool fails Problem {
  :bool(is_true) = cell else fail Problem.wrong_kind(:bool, cell.kind())
  is_true
}
