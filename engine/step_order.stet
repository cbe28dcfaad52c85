// Puts each function's steps in order, and points its jumps at them.
import ./code { Code }
import ./formulas { Divisor, DivisorId, Modulus }
import ./pieces { Piece, pieces_of }
import ./steps { Fork, Step, Steps, max_function_size, no_step }
import ./views { max_frame_size }

// A jump is replaced by a copy of the steps that it leads to, if one of this many leaves by itself.
const max_copied = 3

pub fn steps_for(code: Code) -> Steps {
  var steps = Steps { starting_at: List.filled(code.instructions.size + 1, no_step) }
  var moduli = Map<Modulus, DivisorId>()
  for id, function in code.functions {
    end = code.functions.get(id + 1)?.entry else u32(code.instructions.size)
    if function.frame_size > max_frame_size or end - function.entry > max_function_size { continue }
    add_function(edit steps, pieces_of(code, function.entry, end, edit moduli))
  }

  steps.divisors = moduli.map((modulus, _) => Divisor(modulus))
  steps
}

fn add_function(edit steps: Steps, pieces: [Piece]) {
  (first, entry) = (steps.all.size, Int(pieces[0].start))
  for at, piece in pieces {
    steps.starting_at[piece.start] = u32(steps.all.size)
    copies = if piece.step is :jump(fork) { way_out(pieces, entry + fork.yes) } else { none }
    for each in copies else pieces[at..at + 1] {
      count = if each.step is :first_call { 2 } else { 1 }
      steps.all.grow_by(count, each.step)
      steps.origins.grow_by(count, each.start)
    }
  }

  // A jump that's never reached, since it follows a `give`, may lead past the function's end.
  steps.starting_at[pieces[pieces.size - 1].end] = u32(steps.all.size)
  for at in first..steps.all.size {
    steps.all[at] = steps.all[at].redirected(fork => Fork {
      yes: i16(Int(steps.starting_at[entry + fork.yes]) - at),
      no: i16(Int(steps.starting_at[entry + fork.no]) - at),
    }) else continue
  }

  steps.starting_at[pieces[pieces.size - 1].end] = no_step
}

// The pieces from an address up to one that never goes on to the step after it, if they're few.
fn way_out(pieces: [Piece], address: Int) -> [Piece]? {
  near = pieces[pieces.partition_point(piece => piece.start < address)..].first_items(max_copied)
  near[..1 + (try near.find_where(piece => leaves(piece.step)))]
}

// A call returns to whichever step its plan names.
fn leaves(step: Step) -> Bool {
  step.redirected(fork => fork) is not none
    or step is :first_call
      | :call_value(_, _, _)
      | :call_spreading(_, _, _, _, _)
      | :call_spreading_to(_, _, _, _, _)
      | :call_spreading_record(_, _, _, _, _, _, _)
      | :give_one(_)
      | :give(_)
      | :give_many(_)
}
