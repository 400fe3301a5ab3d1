// Rows of numbers that a vector loop keeps in registers.

pub const lanes = 16

pub type Row = [u32; lanes]

pub inline fn load(numbers: [u32], at: Int) -> Row {
  require 0 <= at <= numbers.size - lanes

  var row: Row = [0; lanes]
  for k in 0..lanes { row[k] = numbers[at + k] }
  row
}

pub inline fn store(row: Row, edit numbers: [u32], at: Int) {
  require 0 <= at <= numbers.size - lanes

  for k in 0..lanes { numbers[at + k] = row[k] }
}

// Moves each number to a later lane, and puts zeros in the first ones.
pub inline fn shifted(row: Row, distance: Size) -> Row {
  var moved: Row = [0; lanes]
  for k in 0..lanes {
    moved[k] = if k < distance { 0 } else { row[k - distance] }
  }

  moved
}

// A place is a spot's x and y in one lane. Each is the low 16 bits of a number.
pub inline fn place(x: u32, y: u32) -> u32 { (x & 0xffff) | (y <<% 16) }

pub inline fn x_of(packed: u32) -> i16 { i16.wrap(packed) }

pub inline fn y_of(packed: u32) -> i16 { i16.wrap(packed >> 16) }
