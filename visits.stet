// What a walk along one row or column of the matrix carries from level to level.

import ./batch { Batch, lanes }
import ./z_order

pub type Axis = row | column
pub data Line { axis: Axis, number: u32 }

// The row and the column that are this far along the line.
pub fn Line.crossing(self, along: u32) -> (u32, u32) {
  match @axis {
    :row => (@number, along)
    :column => (along, @number)
  }
}

pub fn Line.cell(self, along: u32) -> u64 {
  (row, column) = @crossing(along)
  z_order.cell(row, column)
}

// The nodes of one level that a line crosses, in order along it. The first half of `slots` has
// their numbers, followed by a batch of zeros. The second has how far along the line each starts.
pub data Visits { slots: List<u32>, count: Size }

pub spec fn Visits.half(self) -> Int { @slots.size / 2 }

pub spec fn Visits.is_ready(self) -> Bool {
  @half() >= 2 * lanes
    and @count + lanes <= @half()
    and every at in @count..@count + lanes { @slots[at] == 0 }
}

pub spec fn Visits.nodes(self) -> [Int] { @slots[..min(@count, @half())] }
pub spec fn Visits.starts(self) -> [Int] { @slots[@half()..@half() + min(@count, @half())] }

// Each half has two batches to spare: one that a write may run into, and one for the zeros.
pub fn Visits.with_room(room: Size) -> Visits {
  claim result.half() == room + 2 * lanes

  Visits { slots: List.filled(2 * (room + 2 * lanes), 0), count: 0 }
}

pub inline fn Visits.nodes_at(self, at: Size) -> Batch {
  proved require at + lanes <= @half()

  batch.load(@slots, at)
}

pub inline fn Visits.starts_at(self, at: Size) -> Batch {
  proved require at + lanes <= @half()

  batch.load(@slots, @slots.size / 2 + at)
}
