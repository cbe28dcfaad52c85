// A link lies just below a frame, and says how to return from it. No script can get hold of one,
// and the collector takes it for an int.
//
// A long plan's link only says which plan it is. A short one's has all that a return needs:
//
//     bits 1 to 8    how far the frame is above the caller's, which is never 0
//     bits 9 to 32   the register that each result goes to
//     bits 33 to 63  the step to resume at
import ./cells { Cell, zero_cell }
import ./short_plans { StepId }
import ./values { PlanId }
import ./views { Near }

// A short plan can only pick from the first few results.
pub const max_short_results = 3

// The link of the first frame, which returns to the host.
pub const host_link = zero_cell

pub inline fn long_link(id: PlanId) -> Cell {
  claim plan_of(result) == id and frame_offset_of(result) == 0
  claim result.is_small_int() and result != host_link

  Cell { bits: (Int(id) + 1) << 9 }
}

pub inline fn plan_of(link: Cell) -> Int { (link.bits >> 9) - 1 }

pub fn short_link(
  frame_offset: Near,
  destinations: [Near; max_short_results],
  resume: StepId,
) -> Cell {
  require frame_offset > 0, resume < 1 << 31
  claim frame_offset_of(result) == frame_offset and resume_of(result) == resume
  claim every position in 0..max_short_results {
    destination_of(result, position) == destinations[position]
  }

  claim result.is_small_int() and result != host_link

  var bits = u64(resume)
  for to in reverse destinations { bits = bits << 8 | to }
  Cell { bits: Int.wrap((bits << 8 | frame_offset) << 1) }
}

// It's 0 unless the link is short.
pub inline fn frame_offset_of(link: Cell) -> Near { u8.wrap(link.bits >> 1) }

pub inline fn is_short_link(link: Cell) -> Bool { frame_offset_of(link) != 0 }

pub inline fn destination_of(link: Cell, position: Size) -> Near {
  require position < max_short_results

  u8.wrap(link.bits >> (9 + 8 * position))
}

pub inline fn resume_of(link: Cell) -> StepId { u32(u64.wrap(link.bits) >> 33) }
