// A link lies just below a frame, and says how to return from it. No script can get hold of one,
// and the collector takes it for an int.
import ./cells { Cell, zero_cell }
import ./values { PlanId }

// The link of the first frame, which returns to the host.
pub const host_link = zero_cell

pub inline fn link_to_plan(id: PlanId) -> Cell { Cell.of_size(Int(id) + 1) }
pub inline fn plan_of(link: Cell) -> Int { link.small_int() - 1 }
