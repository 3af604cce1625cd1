// Follows one row or column of the matrix down the tree, sixteen nodes at a time.
//
// The walk goes a level at a time, and not depth first. It then reads each level forward, and no
// node's lookup has to wait for its neighbor's. Nothing branches on whether a square is occupied,
// which is too hard to predict. Each k has its own copy of the loops, so that they're unrolled.

import cpu/simd
import cpu/simd512
import ./batch { Batch, lanes }
import ./branching { Split }
import ./rank { RankedBits }
import ./top { Top }
import ./visits { Line, Visits }
import ./z_order

// The parts of a level's nodes have a side of 2^shift.
pub type Shift = Int where 0 <= it < 32

pub type Walk { line: Line, visits: Visits, next: Visits }

// Starts below the top. The room is a guess at the most nodes that the line will cross in a level.
// Making room for every part of every node would often take longer than the walk itself.
pub fn Walk.new(line: Line, grid: Top, room: Size) -> Walk {
  var visits = Visits.with_room(room)
  if not grid.cross(line, edit visits) {
    visits = Visits.with_room(grid.squares_across())
    if not grid.cross(line, edit visits) { panic("a line has at most one node in each square") }
  }

  Walk { line, visits, next: Visits.with_room(room) }
}

// Moves on to the children of this level's nodes that lie on the line.
pub fn Walk.descend(edit self, level: RankedBits, split: Split, shift: Shift) {
  if not @try_descend(level, split, shift) {
    @next = Visits.with_room(@visits.count << split)
    if not @try_descend(level, split, shift) { panic("a node has at most k children on a line") }
  }

  swap(edit @visits, edit @next)
}

inline fn Walk.try_descend(edit self, level: RankedBits, split: Split, shift: Shift) -> Bool {
  match split {
    1 => find_children<2>(level, @line, shift, @visits, edit @next)
    2 => find_children<4>(level, @line, shift, @visits, edit @next)
    3 => find_children<8>(level, @line, shift, @visits, edit @next)
  }
}

// Returns where along the line the last level has its ones.
pub fn Walk.finish(edit self, leaves: [u64], split: Split) -> List<u32> {
  edit ones = @next.slots
  ones.grow_to(@visits.count.round_up(lanes) << split, 0)
  found = match split {
    1 => find_ones<2>(leaves, @line, @visits, edit ones)
    2 => find_ones<4>(leaves, @line, @visits, edit ones)
    3 => find_ones<8>(leaves, @line, @visits, edit ones)
  }

  copy ones[..found]
}

// Returns false if `next` has too little room.
simd fn find_children<k>(
  level: RankedBits,
  line: Line,
  shift: Shift,
  visits: Visits,
  edit next: Visits,
) -> Bool {
  simd512.enable()
  simd.enable_gathers()

  // Most levels have no spans, and are faster in a copy of the loop that doesn't test for them.
  course = course_of<k>(line, shift)
  if level.has_spans() {
    follow<k>(level, course, visits, edit next, with_spans: true)
  } else {
    follow<k>(level, course, visits, edit next, with_spans: false)
  }
}

inline fn follow<k>(
  level: RankedBits,
  course: Course,
  visits: Visits,
  edit next: Visits,
  with_spans: Bool,
) -> Bool {
  edit slots = next.slots[..]
  half = slots.size / 2
  var found = 0
  for at in 0..visits.count by lanes {
    nodes = visits.nodes_at(at)
    starts = visits.starts_at(at)
    prefetch_ahead<k>(level.words, visits, at, word => level.prefetch(word))
    grids = read_grids<k>(level.words, nodes, course, visits.count - at)
    near_ranks = level.ranks(
      lane => nodes[lane] / u32(rank.block_bits / (k * k)),
      grids.places,
      grids.words,
      with_spans,
    )
    near = batch.of(lane => near_ranks[lane])
    far = batch.of(lane => near_ranks[lane] + u32((grids.near[lane] & course.passed).count_ones()))
    for group in 0..k {
      if found > half - 2 * lanes { return false }
      bits = by_part<k>(grids.near, grids.far, group)
      firsts = by_part<k>(near, far, group)
      children =
        batch.of(lane => firsts[lane] + u32((bits[lane] & course.below[lane]).count_ones()))
      occupied = batch.select(lane => bits[lane] & course.bit[lane] != 0)
      _ = batch.append(part_starts<k>(starts, course, group), occupied, edit slots, half + found)
      found = batch.append(children, occupied, edit slots, found)
    }
  }

  batch.store([0; lanes], edit slots, found)
  next.count = found
  true
}

simd fn find_ones<k>(leaves: [u64], line: Line, visits: Visits, edit ones: [u32]) -> Size {
  simd512.enable()
  simd.enable_gathers()

  course = course_of<k>(line, 0)
  var found = 0
  for at in 0..visits.count by lanes {
    nodes = visits.nodes_at(at)
    starts = visits.starts_at(at)
    prefetch_ahead<k>(leaves, visits, at, word => leaves.prefetch(word))
    grids = read_grids<k>(leaves, nodes, course, visits.count - at)
    for group in 0..k {
      bits = by_part<k>(grids.near, grids.far, group)
      occupied = batch.select(lane => bits[lane] & course.bit[lane] != 0)
      found = batch.append(part_starts<k>(starts, course, group), occupied, edit ones, found)
    }
  }

  found
}

// In a large level, starts to fetch the words for the batch after the next from memory.
inline fn prefetch_ahead<k>(level: [u64], visits: Visits, at: Size, prefetch: fn(Size)) {
  ahead = at + 2 * lanes
  if level.size > rank.cached_words and ahead < visits.count {
    for node in visits.slots[ahead..][..lanes] { prefetch(Int(node) / (64 / (k * k))) }
  }
}

// How the line crosses every node of a level.
//
// A lane holds 32 bits, which is half of an 8 by 8 grid. The line's first four parts are in the
// half that starts at bit `near`, and its last four are in the half at `far`. `passed` is all ones
// if those differ. In the batches, lane n is for part n % k along the line: its bit in that half,
// the bits below it, and how far into the node it starts.
data Course { near: u32, far: u32, passed: u32, bit: Batch, below: Batch, step: Batch }

inline fn course_of<k>(line: Line, shift: Shift) -> Course {
  row_shift = Int(line.axis is :row)
  across = z_order.spread_3((line.number >> shift) % u32(k)) << row_shift
  bit = batch.of(
    lane => u32(1) << Int((across | (z_order.spread_3(u32(lane % k)) << (1 - row_shift))) & 31)
  )
  near = if k == 8 { across & 32 } else { 0 }
  far = if k == 8 and line.axis is :column { 32 } else { near }
  Course {
    near,
    far,
    passed: if far == near { 0 } else { u32.max_value() },
    bit,
    below: batch.of(lane => bit[lane] - 1),
    step: batch.of(lane => u32(lane % k) << shift),
  }
}

// The grids of a batch of nodes: the words that hold them, where in its block each one's near half
// starts, and both halves.
data Grids { words: batch.Words, places: Batch, near: Batch, far: Batch }

// Only the first `count` lanes hold nodes, so the others are given empty halves.
inline fn read_grids<k>(level: [u64], nodes: Batch, course: Course, count: Int) -> Grids {
  words = batch.gather(level, lane => nodes[lane] / u32(64 / (k * k)))
  places =
    batch.of(lane => (nodes[lane] % u32(rank.block_bits / (k * k)) * u32(k * k)) | course.near)
  near = words.bits_from(places)
  far = if course.far == 0 { words.low } else { words.high }
  used = u32(min(count, lanes))
  Grids {
    words,
    places,
    near: batch.of(lane => if u32(lane) < used { near[lane] } else { 0 }),
    far: batch.of(lane => if u32(lane) < used { far[lane] } else { 0 }),
  }
}

// A batch of nodes has k batches of parts on the line. This returns one of those groups, in which
// each part has the value for its half of its node.
inline fn by_part<k>(near: Batch, far: Batch, group: Int) -> Batch {
  batch.of(lane => {
    node = (group * lanes + lane) / k
    if lane % k < 4 { near[node] } else { far[node] }
  })
}

inline fn part_starts<k>(starts: Batch, course: Course, group: Int) -> Batch {
  node_starts = by_part<k>(starts, starts, group)
  batch.of(lane => node_starts[lane] | course.step[lane])
}
