part of walk

// Whether the slots have what the step finds among its first `count` parts.
spec fn has_found(slots: [u32], half: Int, found: Int, step: Step, count: Int) -> Bool {
  0 <= found <= half - lanes
    and half == slots.size / 2
    and slots[..found] == step.ranks_found(count)
    and slots[half..half + found] == step.starts_found(count)
}

spec fn is_batch_of(step: Step, at: Int, nodes: Batch, starts: Batch) -> Bool {
  at >= 0 and step.nodes.size == step.starts.size and every lane in 0..lanes {
    if at + lane < step.nodes.size {
      nodes[lane] == step.nodes[at + lane] and starts[lane] == step.starts[at + lane]
    } else {
      nodes[lane] == 0
    }
  }
}

spec fn is_part(step: Step, part: Int, is_occupied: Bool, start: Int) -> Bool {
  is_occupied == bit_at(step.words, step.position(part))
    and if is_occupied { start == step.start(part) }
}

spec fn is_child(step: Step, part: Int, child: Int) -> Bool {
  if bit_at(step.words, step.position(part)) {
    child == ones_before(step.words, step.position(part))
  }
}

proof fn starts_by_batch(step: Step, first: Int, starts: Batch, occupied: u16, count: Int) {
  require first >= 0,
    0 <= count <= lanes,
    every lane in 0..lanes {
      is_part(step, first + lane, has_bit(occupied, lane), starts[lane])
    }

  claim step.starts_found(first + count)
    == step.starts_found(first) + picked(starts, occupied, count)
  decreases count

  if count > 0 { starts_by_batch(step, first, starts, occupied, count - 1) }
}

proof fn ranks_by_batch(step: Step, first: Int, children: Batch, occupied: u16, count: Int) {
  require first >= 0, 0 <= count <= lanes
  require every lane in 0..lanes {
    has_bit(occupied, lane) == bit_at(step.words, step.position(first + lane))
      and is_child(step, first + lane, children[lane])
  }

  claim step.ranks_found(first + count)
    == step.ranks_found(first) + picked(children, occupied, count)
  decreases count

  if count > 0 { ranks_by_batch(step, first, children, occupied, count - 1) }
}

// Appending to one half of the slots leaves the other alone.
proof fn both_are_appended(
  slots: [u32],
  between: [u32],
  before: [u32],
  half: Int,
  first: Int,
  found: Int,
) {
  require slots.size == before.size,
    between.size == before.size,
    half == slots.size / 2,
    0 <= first <= found <= first + lanes <= half - lanes
  require every at, slot in between {
    half + first <= at < half + first + lanes or slot == before[at]
  }

  require every at, slot in slots { first <= at < first + lanes or slot == between[at] }
  claim slots[..found] == before[..first] + slots[first..found]
  claim slots[half..half + found]
    == before[half..half + first] + between[half + first..half + found]
}

spec fn Course.is_for(self, k: Int) -> Bool {
  k > 0
    and 0 <= @size < 32
    and (@near == 0 or @near == 32)
    and (@far == @near or @far == 32)
    and (k == 8 or @far == 0)
    and @passed == (if @far == @near { 0 } else { u32.max_value() })
    and every lane in 0..lanes {
      place = bit_for(@line, @size, k, lane % k) - if lane % k < 4 { @near } else { @far }
      0 <= place < min(k * k, 32)
        and @bit[lane] == u32(1) << place
        and @below[lane] == (u32(1) << place) - 1
        and @step[lane] == (lane % k) << @size
    }
}

// Whether spreading the bits of a row and a column gives the part's bit, in the expected half.
spec fn is_bit_for(line: Line, size: Shift, k: Int, part: Int) -> Bool {
  require 0 <= part < k <= 8

  row_shift = Int(line.axis is :row)
  across = z_order.spread_3((line.number >> size) % u32(k)) << row_shift
  bit = u32(across) | u32(z_order.spread_3(u32(part)) << (1 - row_shift))
  half = if k < 8 {
    0
  } else if line.axis is :column and part >= 4 {
    32
  } else {
    Int(u32(across) & 32)
  }

  bit_for(line, size, k, part) == half + (bit & 31)
    and (bit & 31) < k * k
    and (line.axis is :row or u32(across) & 32 == 0)
}

proof fn bit_by_spreading(line: Line, size: Shift, k: Int, part: Int) {
  require k == 2 or k == 4 or k == 8, 0 <= part < k
  claim is_bit_for(line, size, k, part)

  own = (line.number >> size) % u32(k)
  z_order.small_cell(own, u32(part))
  z_order.small_cell(u32(part), own)
}

// Whether `half` starts with the bits that a node has from this position on.
spec fn is_half(words: [u64], position: Int, half: u32, k: Int) -> Bool {
  every place in 0..min(k * k, 32) { has_bit(half, place) == bit_at(words, position + place) }
}

spec fn Grids.are_read(
  self,
  words: [u64],
  nodes: Batch,
  course: Course,
  count: Int,
  k: Int,
) -> Bool {
  every lane in 0..lanes {
    if lane < count {
      is_half(words, nodes[lane] * k * k + course.near, @near[lane], k)
        and (k < 8 or is_half(words, nodes[lane] * k * k + course.far, @far[lane], k))
    } else {
      @near[lane] == 0 and @far[lane] == 0
    }
  }
}

// The value that a lane of a group gets from its node.
spec fn half_for(near: Batch, far: Batch, k: Int, group: Int, lane: Int) -> u32 {
  if k <= 0 or not (0 <= (group * lanes + lane) / k < lanes) { return 0 }
  node = (group * lanes + lane) / k
  if lane % k < 4 { near[node] } else { far[node] }
}

proof fn ones_in_a_half(words: [u64], position: Int, half: u32, k: Int, place: Int) {
  require is_half(words, position, half, k), 0 <= place < min(k * k, 32)
  claim (half & (u32(1) << place) != 0) == bit_at(words, position + place)
  claim ones_before(words, position + place)
    == ones_before(words, position) + (half & u32((1 << place) - 1)).count_ones()

  ones_of_part(words, position, half, place)
  ones_below_by_mask(half, place)
}

proof fn ones_in_a_whole_half(words: [u64], position: Int, half: u32) {
  require is_half(words, position, half, 8)
  claim ones_before(words, position + 32)
    == ones_before(words, position) + (half & u32.max_value()).count_ones()

  ones_of_part(words, position, half, 32)
}

proof fn lane_is_a_part(
  step: Step,
  course: Course,
  grids: Grids,
  nodes: Batch,
  starts: Batch,
  at: Int,
  group: Int,
  lane: Int,
) {
  k = step.k

  require step.is_valid(),
    course.is_for(k),
    course.line == step.line,
    course.size == step.size,
    is_batch_of(step, at, nodes, starts)
  require grids.are_read(step.words, nodes, course, step.nodes.size - at, k),
    0 <= group < k,
    0 <= lane < lanes

  (part, node) = (k * at + group * lanes + lane, (group * lanes + lane) / k)
  half = half_for(grids.near, grids.far, k, group, lane)
  claim 0 <= node < lanes
  claim is_part(step, part, half & course.bit[lane] != 0, starts[node] | course.step[lane])
  claim is_child(
    step,
    part,
    ones_before(step.words, nodes[node] * k * k + course.near)
      + (if lane % k < 4 { 0 } else { (grids.near[node] & course.passed).count_ones() })
      + (half & course.below[lane]).count_ones(),
  )

  prove 0 <= node < lanes, part / k == at + node, part % k == lane % k
  if at + node < step.nodes.size {
    first = nodes[node] * k * k + if lane % k < 4 { course.near } else { course.far }
    place = bit_for(step.line, step.size, k, lane % k)
      - if lane % k < 4 { course.near } else { course.far }
    prove step.position(part) == first + place
    ones_in_a_half(step.words, first, half, k, place)
    if course.far != course.near {
      ones_in_a_whole_half(step.words, nodes[node] * k * k, grids.near[node])
    }

    lines.square_of_a_part(step.line, step.size, k, starts[node], lane % k)
    prove course.step[lane] == u32(lane % k) <<% step.size
  }
}
