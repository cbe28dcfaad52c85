// A step or a short plan works on a *view*, which is a part of the stack with a fixed size. It
// names each register by a byte, so none needs a bounds check. As offsets from a frame's base, a
// view has:
//
//     -1           the link
//     0 to 239     the frame, up to `max_frame_size`
//     240 to 247   room for a gather that starts at the frame's end
//     248 to 255   `staging`, whose last register is also `discard`
//     256 to 270   room for a copy that starts in a near register and runs past them
//
// Each number follows from the size of a byte and `gather_size`, and its claim says what the code
// needs of it.

// One of the first `near_count` registers of a frame.
pub type Near = u8
pub const near_count = Int(u8.max_value()) + 1

// How many registers are read or written in one piece, with no loop.
pub const gather_size = 8

// A plan's constants are put in the registers from here on, so that it can fetch them like any
// other value. They have to be near for that.
pub const staging = near_count - gather_size
claim staging + gather_size <= near_count

// A function with more registers than this is left to the interpreter. In any other, a gather from
// the frame or from its end stays below the constants, so staging them overwrites nothing in use.
pub const max_frame_size = staging - gather_size
claim max_frame_size + gather_size <= staging

// Where a result goes if nobody wants it. It's above any frame that a short link returns to.
pub const discard: Near = u8.max_value()
claim discard >= max_frame_size

// It starts at the link. The furthest that a step writes is when it spreads a list from the last
// near register on, and a record after that.
pub const view_size = near_count + 2 * gather_size
claim view_size >= 1 + u8.max_value() + 2 * gather_size
