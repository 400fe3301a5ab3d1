// Rows of numbers that a vector loop keeps in registers.

import cpu/filters

pub const lanes = 16

pub type Row = [u32; lanes]

pub inline fn load(numbers: [u32], at: Int) -> Row {
  require 0 <= at <= numbers.size - lanes
  claim every k in 0..lanes { result[k] == numbers[at + k] }

  var row: Row = [0; lanes]
  for k in 0..lanes { row[k] = numbers[at + k] }
  row
}

pub inline fn store(row: Row, edit numbers: [u32], at: Int) {
  require 0 <= at <= numbers.size - lanes

  for k in 0..lanes { numbers[at + k] = row[k] }
}

// The lanes that a mask selects, in order.
pub spec fn selected(mask: u16) -> [Int] {
  claim every k in result { 0 <= k < lanes and has_bit(u64(mask), k) }
  claim every k in 0..lanes {
    if has_bit(u64(mask), k) { result.has(k) }
  }

  range_list(0, lanes).filter(k => has_bit(u64(mask), k))
}

// Adds the selected lanes to a list that has this size, and returns its new size.
pub inline fn append(row: Row, mask: u16, edit numbers: [u32], size: Int) -> Int {
  claim 0 <= size and result == size + selected(mask).size and result <= numbers.size
  claim numbers[..result] == (old numbers)[..size] + selected(mask).map(k => row[k])

  end = filters.append_selected_u32(row, mask, edit numbers, size)
  prove numbers[..end]
    == (old numbers)[..size]
      + range_list(0, lanes).filter(k => has_bit(u64(mask), k)).map(k => row[k])
  end
}

// Moves each number to a later lane, and puts `fill` in the first ones.
pub inline fn shifted(row: Row, distance: Size, fill: u32 = 0) -> Row {
  claim every k in 0..lanes {
    result[k] == if k < distance { fill } else { row[k - distance] }
  }

  var moved: Row = [0; lanes]
  for k in 0..lanes {
    moved[k] = if k < distance { fill } else { row[k - distance] }
  }

  moved
}

// A place is a spot's x and y in one lane. Each is the low 16 bits of a number.
pub inline fn place(x: i16, y: i16) -> u32 {
  claim x_of(result) == x and y_of(result) == y

  (u32.wrap(x) & 0xffff) | (u32.wrap(y) <<% 16)
}

pub inline fn x_of(packed: u32) -> i16 { i16.wrap(packed) }

pub inline fn y_of(packed: u32) -> i16 { i16.wrap(packed >> 16) }
