// Follows one row or column of the matrix down the tree, sixteen nodes at a time.
//
// The walk goes a level at a time, and not depth first. It then reads each level forward, and no
// node's lookup has to wait for its neighbor's. Nothing branches on whether a square is occupied,
// which is too hard to predict. Each k has its own copy of the loops, so that they're unrolled.

part proofs/walk

import cpu/simd
import cpu/simd512
import ./batch { Batch, lanes, picked }
import ./branching { Split }
import ./model/bits { bit_at, ones_before, ones_below, ones_below_by_mask, ones_of_part }
import ./model/lines { Step, bit_for, split_of }
import ./rank { RankedBits }
import ./top { Top }
import ./visits { Line, Visits }
import ./z_order

// The parts of a level's nodes have a side of 2^shift.
pub type Shift = Int where 0 <= it < 32

pub type Walk { pub readonly line: Line, pub readonly visits: Visits, next: Visits }
  claim @visits.is_ready(), @next.half() >= 2 * lanes

// The step that plain code would take from these nodes.
pub spec fn step_from(visits: Visits, line: Line, words: [u64], size: Int, k: Int) -> Step {
  Step { words, nodes: visits.nodes(), starts: visits.starts(), line, size, k }
}

// Whether a batch can take the step. It reads node 0 in the lanes that it doesn't use.
pub spec fn can_batch(step: Step) -> Bool {
  step.is_valid()
    and step.words.size > 0
    and ones_before(step.words, 64 * step.words.size) < rank.batch_limit
}

pub spec fn ends_at(step: Step, visits: Visits) -> Bool {
  visits.is_ready()
    and visits.nodes() == step.ranks_found(step.part_count())
    and visits.starts() == step.starts_found(step.part_count())
}

// Starts below the top. The room is a guess at the most nodes that the line will cross in a level.
// Making room for every part of every node would often take longer than the walk itself.
pub fn Walk.new(line: Line, grid: Top, room: Size) -> Walk {
  proved require line.number >> grid.shift < grid.reach()
  claim result.line == line,
    grid.crosses(line, grid.reach(), result.visits.nodes(), result.visits.starts())

  var visits = Visits.with_room(room)
  if not grid.cross(line, edit visits) {
    // A line has at most one node in each square.
    visits = Visits.with_room(grid.squares_across())
    if not grid.cross(line, edit visits) { never }
  }

  Walk { line, visits, next: Visits.with_room(room) }
}

// Moves on to the children of this level's nodes that lie on the line.
pub fn Walk.descend(edit self, level: RankedBits, split: Split, shift: Shift) {
  spec step = step_from(old @visits, old @line, level.words, shift, 1 << split)

  proved require can_batch(step), level.counts_its_ones()
  claim @line == old @line, ends_at(step, @visits)

  if not @try_descend(level, split, shift) {
    // A node has at most k children on a line.
    @next = Visits.with_room(@visits.count << split)
    if not @try_descend(level, split, shift) { never }
  }

  swap(edit @visits, edit @next)
}

inline fn Walk.try_descend(edit self, level: RankedBits, split: Split, shift: Shift) -> Bool {
  spec step = step_from(old @visits, old @line, level.words, shift, 1 << split)

  proved require can_batch(step), level.counts_its_ones()
  claim @line == old @line, @visits == old @visits
  claim if result {
    ends_at(step, @next)
  } else {
    (old @next).half() < step.part_count() + 2 * lanes
  }

  match split {
    1 => find_children<2>(level, @line, shift, @visits, edit @next)
    2 => find_children<4>(level, @line, shift, @visits, edit @next)
    3 => find_children<8>(level, @line, shift, @visits, edit @next)
  }
}

// Returns where along the line the last level has its ones.
pub fn Walk.finish(edit self, leaves: [u64], split: Split) -> List<u32> {
  spec step = step_from(old @visits, old @line, leaves, 0, 1 << split)

  proved require can_batch(step)
  claim result == step.starts_found(step.part_count())

  edit ones = @next.slots
  ones.grow_to(@visits.count.round_up(lanes) << split, 0)
  found = match split {
    1 => find_ones<2>(leaves, @line, @visits, edit ones)
    2 => find_ones<4>(leaves, @line, @visits, edit ones)
    3 => find_ones<8>(leaves, @line, @visits, edit ones)
  }

  copy ones[..found]
}

// Returns false if `next` has too little room.
simd fn find_children<k>(
  level: RankedBits,
  line: Line,
  shift: Shift,
  visits: Visits,
  edit next: Visits,
) -> Bool {
  spec step = step_from(visits, line, level.words, shift, k)

  proved require can_batch(step),
    level.counts_its_ones(),
    visits.is_ready(),
    next.half() >= 2 * lanes
  claim next.half() == (old next).half()
  claim if result { ends_at(step, next) } else { next.half() < step.part_count() + 2 * lanes }

  simd512.enable()
  simd.enable_gathers()

  // Most levels have no spans, and are faster in a copy of the loop that doesn't test for them.
  course = course_of<k>(line, shift)
  if level.has_spans() {
    follow<k>(level, course, visits, edit next, with_spans: true)
  } else {
    follow<k>(level, course, visits, edit next, with_spans: false)
  }
}

inline fn follow<k>(
  level: RankedBits,
  course: Course,
  visits: Visits,
  edit next: Visits,
  with_spans: Bool,
) -> Bool {
  spec step = step_from(visits, course.line, level.words, course.size, k)

  require with_spans == level.has_spans()  // Keep this plain, for importers (AGENTS.md).
  proved require can_batch(step),
    level.counts_its_ones(),
    visits.is_ready(),
    next.half() >= 2 * lanes
  proved require course.k == k
  claim next.half() == (old next).half()
  claim if result { ends_at(step, next) } else { next.half() < step.part_count() + 2 * lanes }

  edit slots = next.slots[..]
  half = slots.size / 2
  var found = 0
  spec var done = 0
  for at in 0..visits.count by lanes {
    // The slots have the children of the nodes so far.
    invariant done == at, has_found(slots, half, found, step, k * at)

    nodes = visits.nodes_at(at)
    starts = visits.starts_at(at)
    prefetch_ahead<k>(level.words, visits, at, word => level.prefetch(word))
    grids = read_grids<k>(level.words, nodes, course, visits.count - at)
    prove every lane in 0..lanes { level.fits_a_batch(nodes[lane] * k * k + course.near) } by {
      rank.few_ones_fit_a_batch(level, nodes[lane] * k * k + course.near)
    }

    blocks = batch.of(lane => nodes[lane] / u32(rank.block_bits / (k * k)))
    near_ranks = level.ranks(blocks, grids.places, grids.words, with_spans)
    prove every lane in 0..lanes {
      near_ranks[lane] == ones_before(level.words, nodes[lane] * k * k + course.near)
    }

    near = batch.of(lane => near_ranks[lane])
    far = batch.of(lane => near_ranks[lane] + u32((grids.near[lane] & course.passed).count_ones()))
    for group in 0..k {
      invariant has_found(slots, half, found, step, k * at + group * lanes)

      proof lines.finds_at_most_every_part(step, k * at + group * lanes)
      if found > half - 2 * lanes { return false }
      halves = by_part<k>(grids.near, grids.far, group)
      firsts = by_part<k>(near, far, group)
      children =
        batch.of(lane => firsts[lane] + u32((halves[lane] & course.below[lane]).count_ones()))
      occupied = batch.select(lane => halves[lane] & course.bit[lane] != 0)
      along = part_starts<k>(starts, course, group)
      prove every lane in 0..lanes {
        is_part(step, k * at + group * lanes + lane, has_bit(occupied, lane), along[lane])
          and is_child(step, k * at + group * lanes + lane, children[lane])
      } by {
        lane_is_a_part(step, course, grids, nodes, starts, at, group, lane)
      }

      proof {
        starts_by_batch(step, k * at + group * lanes, along, occupied, lanes)
        ranks_by_batch(step, k * at + group * lanes, children, occupied, lanes)
      }

      spec before = slots
      _ = batch.append(along, occupied, edit slots, half + found)
      spec (between, first) = (slots, found)
      found = batch.append(children, occupied, edit slots, found)
      proof both_are_appended(slots, between, before, half, first, found)
    }

    spec done += lanes
  }

  proof lines.nothing_is_past_the_end(step, k * done)
  batch.store([0; lanes], edit slots, found)
  next.count = found
  true
}

simd fn find_ones<k>(leaves: [u64], line: Line, visits: Visits, edit ones: [u32]) -> Size {
  spec step = step_from(visits, line, leaves, 0, k)

  proved require can_batch(step),
    visits.is_ready(),
    ones.size >= visits.count.ceil_div(lanes) * lanes * k
  claim result <= ones.size, ones[..result] == step.starts_found(step.part_count())

  simd512.enable()
  simd.enable_gathers()

  course = course_of<k>(line, 0)
  var found = 0
  spec var done = 0
  for at in 0..visits.count by lanes {
    invariant done == at,
      at % lanes == 0,
      0 <= found <= ones.size,
      ones[..found] == step.starts_found(k * at)

    nodes = visits.nodes_at(at)
    starts = visits.starts_at(at)
    prefetch_ahead<k>(leaves, visits, at, word => leaves.prefetch(word))
    grids = read_grids<k>(leaves, nodes, course, visits.count - at)
    for group in 0..k {
      invariant 0 <= found <= ones.size, ones[..found] == step.starts_found(k * at + group * lanes)

      halves = by_part<k>(grids.near, grids.far, group)
      occupied = batch.select(lane => halves[lane] & course.bit[lane] != 0)
      along = part_starts<k>(starts, course, group)
      prove every lane in 0..lanes {
        is_part(step, k * at + group * lanes + lane, has_bit(occupied, lane), along[lane])
      } by {
        lane_is_a_part(step, course, grids, nodes, starts, at, group, lane)
      }

      proof starts_by_batch(step, k * at + group * lanes, along, occupied, lanes)
      prove found <= k * at + group * lanes, at + lanes <= visits.count.round_up(lanes)
      found = batch.append(along, occupied, edit ones, found)
    }

    spec done += lanes
  }

  proof lines.nothing_is_past_the_end(step, k * done)
  found
}

// In a large level, starts to fetch the words for the batch after the next from memory.
inline fn prefetch_ahead<k>(level: [u64], visits: Visits, at: Size, prefetch: fn(Size)) {
  ahead = at + 2 * lanes
  if level.size > rank.cached_words and ahead < visits.count {
    for node in visits.slots[ahead..][..lanes] { prefetch(Int(node) / (64 / (k * k))) }
  }
}

// How the line crosses every node of a level.
//
// A lane holds 32 bits, which is half of an 8 by 8 grid. The line's first four parts are in the
// half that starts at bit `near`, and its last four are in the half at `far`. `passed` is all ones
// if those differ. In the batches, lane n is for part n % k along the line: its bit in that half,
// the bits below it, and how far into the node it starts.
//
// The `ProofOnly` fields let its rule be a claim of the type, for importers (AGENTS.md).
type Course {
  near: u32,
  far: u32,
  passed: u32,
  bit: Batch,
  below: Batch,
  step: Batch,
  line: ProofOnly<Line>,
  size: ProofOnly<Int>,
  k: ProofOnly<Int>,
}
  claim @is_for(@k)

inline fn course_of<k>(line: Line, shift: Shift) -> Course {
  proved require k == 2 or k == 4 or k == 8, shift + split_of(k) < 32
  claim result.line == line, result.size == shift, result.k == k

  prove every lane in 0..lanes { is_bit_for(line, shift, k, lane % k) } by {
    bit_by_spreading(line, shift, k, lane % k)
  }

  row_shift = Int(line.axis is :row)
  across = z_order.spread_3((line.number >> shift) % u32(k)) << row_shift
  bit = batch.of(
    lane => u32(1) << Int((across | (z_order.spread_3(u32(lane % k)) << (1 - row_shift))) & 31)
  )
  near = if k == 8 { across & 32 } else { 0 }
  far = if k == 8 and line.axis is :column { 32 } else { near }
  Course {
    near,
    far,
    passed: if far == near { 0 } else { u32.max_value() },
    bit,
    below: batch.of(lane => bit[lane] - 1),
    step: batch.of(lane => u32(lane % k) << shift),
    line: proof_only(line),
    size: proof_only(shift),
    k: proof_only(k),
  }
}

// The grids of a batch of nodes: the words that hold them, where in its block each one's near half
// starts, and both halves.
data Grids { words: batch.Words, places: Batch, near: Batch, far: Batch }

// Only the first `count` lanes hold nodes, so the others are given empty halves.
inline fn read_grids<k>(level: [u64], nodes: Batch, course: Course, count: Int) -> Grids {
  proved require k == 2 or k == 4 or k == 8, course.k == k, count > 0
  proved require every node in nodes { (node + 1) * k * k <= 64 * level.size }
  claim result.are_read(level, nodes, course, count, k)
  claim every lane in 0..lanes {
    result.places[lane] == nodes[lane] % (rank.block_bits / (k * k)) * k * k + course.near
  }

  claim every lane in 0..lanes {
    result.words.holds(lane, level[nodes[lane] / (64 / (k * k))])
  }

  words = batch.gather(level, batch.of(lane => nodes[lane] / u32(64 / (k * k))))
  places =
    batch.of(lane => (nodes[lane] % u32(rank.block_bits / (k * k)) * u32(k * k)) | course.near)
  near = words.bits_from(places)
  far = if course.far == 0 { words.low } else { words.high }
  prove every lane in 0..lanes {
    places[lane] == nodes[lane] % (rank.block_bits / (k * k)) * k * k + course.near
      and is_half(level, nodes[lane] * k * k + course.near, near[lane], k)
      and (k < 8 or is_half(level, nodes[lane] * k * k + course.far, far[lane], k))
  }

  used = u32(min(count, lanes))
  Grids {
    words,
    places,
    near: batch.of(lane => if u32(lane) < used { near[lane] } else { 0 }),
    far: batch.of(lane => if u32(lane) < used { far[lane] } else { 0 }),
  }
}

// A batch of nodes has k batches of parts on the line. This returns one of those groups, in which
// each part has the value for its half of its node.
inline fn by_part<k>(near: Batch, far: Batch, group: Int) -> Batch {
  claim every lane in 0..lanes { result[lane] == half_for(near, far, k, group, lane) }

  batch.of(lane => {
    node = (group * lanes + lane) / k
    if lane % k < 4 { near[node] } else { far[node] }
  })
}

inline fn part_starts<k>(starts: Batch, course: Course, group: Int) -> Batch {
  node_starts = by_part<k>(starts, starts, group)
  batch.of(lane => node_starts[lane] | course.step[lane])
}
