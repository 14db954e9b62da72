// Where things happen on the wire, in pulses, for aiming mishaps. PROTOCOL.md gives the lengths.

pub const transfer_pulses = 56
pub const line_reset_pulses = 98

// A pulse in each part of a transfer, counting from its start.
pub const in_command = 3
pub const in_answer = 10
pub const in_word = 30

// The probe has heard the answer by now, or gives the transfer up.
pub const answer_end = 15

// Each call begins with one transfer, to ask which chip is there.
pub const greeting = transfer_pulses

// How far a call has got after its greeting and this many more transfers, if nothing goes wrong.
pub fn after_transfers(count: Size) -> Size { greeting + count * transfer_pulses }

// In the chip's answer to a call's first access, which follows its address.
pub const in_first_access_answer: Size = after_transfers(1) + in_answer

// A flip in a call's first command costs its answer, and the line reset that follows ends here.
pub const first_reset_end = answer_end + line_reset_pulses

// Flips at these pulses, around the end of that reset, make the chip answer early.
pub const early_waking: List<Int> = [first_reset_end - 6, first_reset_end - 4, first_reset_end + 2]
