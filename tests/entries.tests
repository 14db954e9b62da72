// Where to poke a simulated board, to rewrite the entries of its component table.

// These are PROTOCOL.md's.
pub table Field | offset: u32 {
  tag           | 0
  kind          | 2
  flags         | 3
  start         | 4
  size          | 8
  link          | 12
}

pub fn field_at(entry: u32, field: Field) -> u32 { entry + field.offset }

// The board lays its entries out backward, 32 bytes apart, so its last device's comes first.
pub fn entry_from_last(nth: Int, table_start: u32 = 0xe000_0000) -> u32 {
  table_start + u32(32 * nth)
}

pub const last_entry: u32 = entry_from_last(0)
