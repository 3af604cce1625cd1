part of regions

spec fn are_in_regions(cells: [u64], height: Int) -> Bool {
  every cell in cells { ancestor(cell, height) < max_regions }
}

// A cell's number within its region.
spec fn within_region(cell: u64, height: Int) -> u64 { u64(cell % area(height)) }

// Those of the first `count` cells that are in this region, numbered within it.
spec fn cells_in(cells: [u64], height: Int, region: Int, count: Int) -> [u64] {
  claim result.size <= max(count, 0)

  if count <= 0 or count > cells.size { return [] }
  cell = cells[count - 1]
  cells_in(cells, height, region, count - 1)
    + if ancestor(cell, height) == region { [within_region(cell, height)] } else { [] }
}

// How many of the first `count` cells are in earlier regions.
spec fn cells_before(cells: [u64], height: Int, region: Int, count: Int) -> Int {
  claim 0 <= result <= max(count, 0)

  if count <= 0 or count > cells.size { return 0 }
  cells_before(cells, height, region, count - 1) + Int(ancestor(cells[count - 1], height) < region)
}

// Whether `sorted` has these cells from `start` on.
spec fn has_from<Cell: Exact>(
  sorted: [Cell],
  start: Int,
  cells: [u64],
  narrow: fn(u64) -> Cell,
) -> Bool {
  0 <= start <= sorted.size - cells.size
    and every at, cell in cells { identical(sorted[start + at], narrow(cell)) }
}

spec fn are_placed<Cell: Exact>(
  sorted: [Cell],
  cells: [u64],
  height: Int,
  narrow: fn(u64) -> Cell,
  count: Int,
) -> Bool {
  every region in 0..max_regions {
    has_from(
      sorted,
      cells_before(cells, height, region, cells.size),
      cells_in(cells, height, region, count),
      narrow,
    )
  }
}

spec fn is_by_region<Cell: Exact>(
  sorted: [Cell],
  starts: Starts,
  cells: [u64],
  height: Int,
  narrow: fn(u64) -> Cell,
) -> Bool {
  opaque

  sorted.size == cells.size
    and (every region in 0..max_regions + 1 {
      starts[region] == cells_before(cells, height, region, cells.size)
    })
    and are_placed(sorted, cells, height, narrow, cells.size)
}

proof fn region_follows_region(cells: [u64], height: Int, region: Int, count: Int) {
  require 0 <= count <= cells.size
  claim cells_before(cells, height, region + 1, count)
    == cells_before(cells, height, region, count) + cells_in(cells, height, region, count).size
  decreases count

  if count > 0 { region_follows_region(cells, height, region, count - 1) }
}

proof fn cell_within_region(cell: u64, height: Int) {
  require 0 <= height < 32
  claim within_region(cell, height) == cell & ((u64(1) << (2 * height)) - 1)

  model.area_is_power(height)
}

spec fn place_of(cells: [u64], height: Int, at: Int) -> Int {
  require 0 <= at < cells.size

  region = ancestor(cells[at], height)
  cells_before(cells, height, region, cells.size) + cells_in(cells, height, region, at).size
}

proof fn place_is_in_its_region(cells: [u64], height: Int, at: Int) {
  require 0 <= at < cells.size
  claim place_of(cells, height, at)
    < cells_before(cells, height, ancestor(cells[at], height) + 1, cells.size)

  region_follows_region(cells, height, ancestor(cells[at], height), cells.size)
}

proof fn one_cell_is_placed<Cell: Exact>(
  sorted: [Cell],
  before: [Cell],
  cells: [u64],
  height: Int,
  narrow: fn(u64) -> Cell,
  at: Int,
) {
  require 0 <= at < cells.size,
    are_placed(before, cells, height, narrow, at),
    0 <= place_of(cells, height, at) < before.size
  require identical(
    sorted,
    before.with_item_at(place_of(cells, height, at), narrow(within_region(cells[at], height))),
  )
  claim are_placed(sorted, cells, height, narrow, at + 1)

  place_is_in_its_region(cells, height, at)
  prove every region in 0..max_regions {
    has_from(
      sorted,
      cells_before(cells, height, region, cells.size),
      cells_in(cells, height, region, at + 1),
      narrow,
    )
  } by {
    region_follows_region(cells, height, region, cells.size)
  }
}

proof fn cell_is_in_a_region(row: u32, column: u32, height: Int) {
  require 0 <= height < 32,
    row < 1 << (height + max_grid_height),
    column < 1 << (height + max_grid_height)
  claim z_order.cell(row, column) >> (2 * height) < max_regions
}

proof fn known_cells_are_in_regions(connections: [Connection], neuron_count: Int, height: Int) {
  require 0 <= height < 32, neuron_count <= 1 << (height + max_grid_height)
  require every each in connections { each.source < neuron_count and each.target < neuron_count }
  claim are_in_regions(cells_of(connections), height)

  prove every at, cell in cells_of(connections) { ancestor(cell, height) < max_regions } by {
    cell_is_in_a_region(connections[at].source, connections[at].target, height)
    model.ancestor_shifts(cell, height)
  }
}

spec fn stretch_of<T: Exact>(items: [T], at: Int, stretch: Int) -> [T] {
  require at >= 0, stretch >= 0

  items[min(at * stretch, items.size)..min(at * stretch + stretch, items.size)]
}

spec fn Sorted.has_stretches<Cell: Plain>(
  self,
  cells: [u64],
  height: Int,
  narrow: fn(u64) -> Cell,
) -> Bool {
  @stretch > 0
    and @cells.size == cells.size
    and @starts.size == cells.size.ceil_div(@stretch)
    and every at, starts in @starts {
      is_by_region(
        stretch_of(@cells, at, @stretch),
        starts,
        stretch_of(cells, at, @stretch),
        height,
        narrow,
      )
    }
}

// A region's cells from the first `count` stretches.
spec fn Sorted.collected<Cell: Plain>(self, region: Int, count: Int) -> [Cell] {
  if count <= 0 or count > @starts.size or not (0 <= region < max_regions) { return [] }
  (first, starts) = ((count - 1) * @stretch, @starts[count - 1])
  (from, to) = (first + starts[region], first + starts[region + 1])
  @collected(region, count - 1) + if from <= to <= @cells.size { @cells[from..to] } else { [] }
}

// Whether each stretch's part of this region lies inside that stretch.
spec fn Sorted.has_region<Cell: Plain>(self, region: Int) -> Bool {
  0 <= region < max_regions and every at in 0..@starts.size { @has_part(region, at) }
}

spec fn Sorted.has_part<Cell: Plain>(self, region: Int, at: Int) -> Bool {
  require 0 <= region < max_regions, 0 <= at < @starts.size

  (from, to) = (@starts[at][region], @starts[at][region + 1])
  from <= to <= @stretch and at * @stretch + to <= @cells.size
}

proof fn collected_size<Cell: Plain>(sorted: Sorted<Cell>, region: Int, count: Int) {
  require sorted.has_region(region), 0 <= count <= sorted.starts.size
  claim sorted.collected(region, count).size
    == sorted.starts[..count].sum(starts => starts[region + 1] - starts[region])
  claim sorted.collected(region, count).size <= min(count * sorted.stretch, sorted.cells.size)
  decreases count

  if count > 0 { collected_size(sorted, region, count - 1) }
}

proof fn cells_in_two_parts(
  cells: [u64],
  height: Int,
  region: Int,
  from: Int,
  to: Int,
  count: Int,
) {
  require 0 <= from <= to <= cells.size, 0 <= count <= to - from
  claim cells_in(cells, height, region, from + count)
    == cells_in(cells, height, region, from) + cells_in(cells[from..to], height, region, count)
  decreases count

  if count > 0 {
    cells_in_two_parts(cells, height, region, from, to, count - 1)
  }
}

proof fn region_is_collected<Cell: Plain>(
  sorted: Sorted<Cell>,
  cells: [u64],
  height: Int,
  narrow: fn(u64) -> Cell,
  region: Int,
  count: Int,
) {
  wanted = cells_in(cells, height, region, min(count * sorted.stretch, cells.size))

  require sorted.has_stretches(cells, height, narrow),
    0 <= region < max_regions,
    0 <= count <= sorted.starts.size

  claim sorted.collected(region, count).size == wanted.size,
    has_from(sorted.collected(region, count), 0, wanted, narrow)
  claim count < sorted.starts.size or count * sorted.stretch >= cells.size

  decreases count

  if count > 0 {
    region_is_collected(sorted, cells, height, narrow, region, count - 1)
    (from, to) = ((count - 1) * sorted.stretch, min(count * sorted.stretch, cells.size))
    part = stretch_of(cells, count - 1, sorted.stretch)
    unfold is_by_region(
      stretch_of(sorted.cells, count - 1, sorted.stretch),
      sorted.starts[count - 1],
      part,
      height,
      narrow,
    )
    region_follows_region(part, height, region, part.size)
    cells_in_two_parts(cells, height, region, from, to, to - from)
  }
}

// Collecting a region from every stretch gives all of its cells.
proof fn region_is_whole<Cell: Plain>(
  sorted: Sorted<Cell>,
  cells: [u64],
  height: Int,
  narrow: fn(u64) -> Cell,
  region: Int,
) {
  (own, wanted) =
    (sorted.collected(region, sorted.starts.size), cells_in(cells, height, region, cells.size))

  require sorted.has_stretches(cells, height, narrow), 0 <= region < max_regions

  claim sorted.has_region(region)
  claim own.size == wanted.size, has_from(own, 0, wanted, narrow)

  region_is_collected(sorted, cells, height, narrow, region, sorted.starts.size)
}

// In a small region, cutting a cell's number to 32 bits loses nothing.
proof fn short_region_is_whole(sorted: Sorted<u32>, cells: [u64], height: Int, region: Int) {
  (own, wanted) =
    (sorted.collected(region, sorted.starts.size), cells_in(cells, height, region, cells.size))

  require sorted.has_stretches(cells, height, cell => u32.wrap(cell)),
    0 <= region < max_regions,
    0 <= height <= 16

  claim sorted.has_region(region)
  claim own == wanted, every cell in own { cell < area(height) }

  region_is_whole(sorted, cells, height, cell => u32.wrap(cell), region)
  short_cells_are_whole(own, cells, height, region)
}

proof fn short_cells_are_whole(short: [u32], cells: [u64], height: Int, region: Int) {
  wanted = cells_in(cells, height, region, cells.size)

  require 0 <= height <= 16,
    short.size == wanted.size,
    every at, cell in wanted { short[at] == u32.wrap(cell) }

  claim short == wanted, every cell in short { cell < area(height) }
}
