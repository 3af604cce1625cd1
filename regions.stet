// Builds the plain quadtree for a long list on every core.
//
// The matrix is cut into 64 by 64 regions. Each stretch of the list is first checked, and sorted by
// region. Each region then collects its cells from all the stretches and builds its own small tree,
// in its core's cache. A level of the whole tree is the regions' levels end to end.

part proofs/regions, proofs/sorting_by_region

import parallel
import ./branching { Height }
import ./connection {
  Connection, NeuronCount, UnknownNeuron, are_known, cells_of, check_connections, names_unknown,
}
import ./model/bits { bit_at }
import ./model/squares as model { ancestor, area, is_occupied, node_of, occupied_count }
import ./quadtree { Level, Quadtree }
import ./short_cells
import ./z_order

// A shorter list is built in less time than it takes to set up the regions.
const long_list = 1 << 16

// A stretch of this many connections stays in the cache from being checked to being sorted.
const usual_stretch = 1 << 16

const max_grid_height = 6
const max_regions = 1 << (2 * max_grid_height)

pub fn quadtree_of(height: Height, neuron_count: NeuronCount, connections: [Connection]) -> Quadtree
    fails UnknownNeuron {
  require neuron_count <= 1 << height
  claim fails == names_unknown(connections, neuron_count)
  claim if fails UnknownNeuron(refusal) { refusal.names_first_unknown(connections, neuron_count) }
  claim if succeeds {
    result.levels.size == height
      and result.cells == cells_of(connections)
      and result.holds_its_cells()
  }

  if connections.size >= long_list {
    return by_regions(height, neuron_count, connections, usual_stretch)
  }

  check_connections(connections, neuron_count)
  Quadtree.of_cells(height, connections.map(each => z_order.cell(each.source, each.target)))
}

fn by_regions(
  height: Height,
  neuron_count: NeuronCount,
  connections: [Connection],
  stretch: Size,
) -> Quadtree fails UnknownNeuron {
  require stretch > 0
  proved require stretch < 1 << 32, neuron_count <= 1 << height
  claim fails == names_unknown(connections, neuron_count)
  claim if fails UnknownNeuron(refusal) { refusal.names_first_unknown(connections, neuron_count) }
  claim if succeeds {
    result.levels.size == height
      and result.cells == cells_of(connections)
      and result.holds_its_cells()
  }

  grid_height = min(height - 1, max_grid_height)
  region_height = height - grid_height
  trees = build_regions(connections, stretch, neuron_count, region_height)
  join_regions(trees, region_height, grid_height, proof_only(cells_of(connections)))
}

// Returns each region's own tree, in Z order.
fn build_regions(
  connections: [Connection],
  stretch: Size,
  neuron_count: NeuronCount,
  region_height: Int,
) -> List<Quadtree> fails UnknownNeuron {
  spec cells = cells_of(connections)

  require stretch > 0, 1 <= region_height < 32
  proved require stretch < 1 << 32, neuron_count <= 1 << (region_height + max_grid_height)
  claim fails == names_unknown(connections, neuron_count)
  claim if fails UnknownNeuron(refusal) { refusal.names_first_unknown(connections, neuron_count) }
  claim if succeeds { are_regions(result, cells, region_height) }

  // Up to about four million neurons, a cell's number within its region fits in 32 bits.
  trees = if region_height <= 16 {
    sorted =
      sort_stretches(connections, stretch, neuron_count, region_height, cell => u32.wrap(cell))
    parallel.filled_by(max_regions, region => {
      proof short_region_is_whole(sorted, cells, region_height, region)
      short_cells.quadtree_of(region_height, sorted.collect(region))
    })
  } else {
    sorted = sort_stretches(connections, stretch, neuron_count, region_height, cell => cell)
    parallel.filled_by(max_regions, region => {
      proof region_is_whole(sorted, cells, region_height, cell => cell, region)
      Quadtree.of_cells(region_height, sorted.collect(region))
    })
  }

  proof known_cells_are_in_regions(connections, neuron_count, region_height)
  trees
}

// The lower levels are the regions' own, end to end. The upper ones are a tree of the grid, which
// has a cell for each region that's occupied.
fn join_regions(
  trees: [Quadtree],
  region_height: Size,
  grid_height: Size,
  cells: ProofOnly<List<u64>>,
) -> Quadtree {
  proved require are_regions(trees, cells, region_height), cells.size <= 1 << 48
  claim result.levels.size == region_height + grid_height,
    result.cells == cells,
    result.holds_its_cells()

  var occupied = List<u64>()
  for region, tree in trees {
    if tree.cell_count > 0 { occupied.push(u64(region)) }
  }

  proof regions_have_few_nodes(trees, cells, region_height)
  var levels = parallel.filled_by(region_height, level => quadtree.joined(trees, level))
  prove every size, level in levels { level.marks(cells, size) } by {
    joined_regions_mark_the_squares(level, trees, cells, region_height, size)
  }

  spec marked = occupied
  grid = Quadtree.of_cells(grid_height, occupied)
  prove every size, level in grid.levels { level.marks(cells, region_height + size) } by {
    grid_marks_the_squares(level, marked, trees, cells, region_height, size)
  }

  levels.append(grid.levels)
  proof regions_count_the_cells(trees, cells, region_height)
  Quadtree { levels, cell_count: trees.sum(tree => tree.cell_count), cells }
}

// The list's cells, each numbered within its region. Within a stretch they come region after region
// in Z order, and the stretch's `starts` say how far into it each region begins.
data Sorted<Cell> { cells: List<Cell>, stretch: Size, starts: List<Starts> }
type Starts = [u32; max_regions + 1]

fn sort_stretches<Cell: Plain>(
  connections: [Connection],
  stretch: Size,
  neuron_count: NeuronCount,
  region_height: Int,
  narrow: pure fn(u64) -> Cell,
) -> Sorted<Cell> fails UnknownNeuron {
  require stretch > 0
  proved require stretch < 1 << 32
  proved require 1 <= region_height < 32, neuron_count <= 1 << (region_height + max_grid_height)
  claim fails == names_unknown(connections, neuron_count)
  claim if fails UnknownNeuron(refusal) { refusal.names_first_unknown(connections, neuron_count) }
  claim if succeeds {
    result.has_stretches(cells_of(connections), region_height, narrow)
  }

  spec given = cells_of(connections)
  var cells = List.filled(connections.size, narrow(0))
  var starts = List.filled(connections.size.ceil_div(stretch), [u32(0); max_regions + 1])
  var is_known = List.filled(starts.size, false)
  parallel.each_index(starts.size, at => {
    invariant if is_known[..at].all(known => known) {
      every before in 0..min(at * stretch, connections.size) {
        connections[before].source < neuron_count and connections[before].target < neuron_count
      }
    }

    invariant every done in 0..at {
      if is_known[done] {
        is_by_region(
          stretch_of(cells, done, stretch),
          starts[done],
          stretch_of(given, done, stretch),
          region_height,
          narrow,
        )
      }
    }

    invariant every done in 0..at {
      is_known[done] == are_known(stretch_of(connections, done, stretch), neuron_count)
    }

    part = connections.chunk_up_to(at, stretch)
    is_known[at] = are_known(part, neuron_count)
    edit own_cells = cells.chunk_up_to(at, stretch)
    if is_known[at] {
      prove cells_of(part) == stretch_of(given, at, stretch)
      starts[at] = sort_by_region(part, region_height, narrow, edit own_cells)
    }
  })

  // This finds the first unknown neuron in the list, whichever core came across one first.
  if not is_known.all(known => known) { check_connections(connections, neuron_count) }
  Sorted { cells, stretch, starts }
}

simd fn sort_by_region<Cell: Plain>(
  stretch: [Connection],
  region_height: Int,
  narrow: pure fn(u64) -> Cell,
  edit cells: [Cell],
) -> Starts {
  require 1 <= region_height < 32
  proved require cells.size == stretch.size < 1 << 32
  proved require every each in stretch {
    max(each.source, each.target) < 1 << (region_height + max_grid_height)
  }

  claim is_by_region(cells, result, cells_of(stretch), region_height, narrow)

  spec given = cells_of(stretch)
  proof known_cells_are_in_regions(stretch, 1 << (region_height + max_grid_height), region_height)
  shift = 2 * region_height
  var places = [0; max_regions], starts = [u32(0); max_regions + 1]
  for done, each in stretch {
    invariant every region in 0..max_regions {
      places[region] == cells_in(given, region_height, region, done).size
    }

    proof model.ancestor_shifts(given[done], region_height)
    places[Int(z_order.quick_cell(each.source, each.target) >> shift)] += 1
  }

  for region, edit place in places {
    invariant every done in 0..region + 1 {
      starts[done] == cells_before(given, region_height, done, given.size)
    }

    invariant every each in 0..max_regions {
      places[each]
        == if each < region {
          starts[each]
        } else {
          cells_in(given, region_height, each, given.size).size
        }
    }

    proof region_follows_region(given, region_height, region, given.size)
    starts[region + 1] = starts[region] + u32(place)
    place = Int(starts[region])
  }

  for done, each in stretch {
    invariant every region in 0..max_regions {
      places[region]
        == cells_before(given, region_height, region, given.size)
          + cells_in(given, region_height, region, done).size
    }

    // Each region's cells so far are at the start of its part, in the list's order.
    invariant cells.size == given.size, are_placed(cells, given, region_height, narrow, done)

    cell = z_order.quick_cell(each.source, each.target)
    proof cell_within_region(cell, region_height)
    spec before = cells
    edit place = places[Int(cell >> shift)]
    cells[place] = narrow(cell & ((u64(1) << shift) - 1))
    proof one_cell_is_placed(cells, before, given, region_height, narrow, done)
    place += 1
  }

  starts
}

fn Sorted.collect<Cell: Plain>(self, region: Size) -> List<Cell> {
  proved require @has_region(region)
  claim identical(result, @collected(region, @starts.size))

  proof collected_size(self, region, @starts.size)
  size = @starts.sum(starts => Int(starts[region + 1] - starts[region]))
  var cells = List<Cell>()
  if size == 0 { return cells }
  cells.reserve_exact(size + short_cells.spare_cells)
  for at, starts in @starts {
    invariant identical(cells, @collected(region, at))

    cells.extend(@cells[at * @stretch..][starts[region]..starts[region + 1]])
  }

  cells
}
