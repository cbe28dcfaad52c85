// Puts each function's steps in order, and points its jumps at them.
import ./code { Address, Code }
import ./pieces { Piece, pieces_of }
import ./steps { Fork, Step, Steps, max_frame_size, no_step }

// A jump is replaced by a copy of the steps that it leads to, if one of this many leaves by itself.
const max_copied = 3

pub fn steps_for(code: Code) -> Steps {
  // A jump that's never reached, since it follows a `give`, may lead past the last instruction.
  var steps = Steps { starting_at: List.filled(code.instructions.size + 1, no_step) }
  for id, function in code.functions {
    if function.frame_size > max_frame_size { continue }
    end = code.functions.get(id + 1)?.entry else u32(code.instructions.size)
    add_function(edit steps, pieces_of(code, function.entry, end))
  }

  steps
}

fn add_function(edit steps: Steps, pieces: [Piece]) {
  first = steps.all.size
  for at, piece in pieces {
    steps.starting_at[piece.start] = u32(steps.all.size)
    copies = if piece.step is :jump(target) { way_out(pieces, target) } else { none }
    for each in copies else pieces[at..at + 1] {
      steps.all.push(each.step)
      steps.origins.push(each.start)
    }
  }

  for edit step in steps.all[first..] {
    if step is :jump(target) {
      step = :jump(steps.starting_at[target])
    } else {
      step = step.redirected(fork => Fork {
        yes: steps.starting_at[fork.yes],
        no: steps.starting_at[fork.no],
      }) else step
    }
  }
}

// The pieces from an address up to one that never goes on to the step after it, if they're few.
fn way_out(pieces: [Piece], address: Address) -> [Piece]? {
  near = pieces[pieces.partition_point(piece => piece.start < address)..].first_items(max_copied)
  near[..1 + (try near.find_where(piece => leaves(piece.step)))]
}

// A call returns to whichever step its plan names.
fn leaves(step: Step) -> Bool {
  step.redirected(fork => fork) is not none
    or step is :jump(_)
      | :first_call
      | :call_value(_, _, _)
      | :call_spreading(_, _, _, _, _)
      | :give_one(_)
      | :give(_)
}
