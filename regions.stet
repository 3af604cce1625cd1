// Builds the plain quadtree for a long list on every core.
//
// The matrix is cut into 64 by 64 regions. Each stretch of the list is first checked, and sorted by
// region. Each region then collects its cells from all the stretches and builds its own small tree,
// in its core's cache. A level of the whole tree is the regions' levels end to end.

import parallel
import ./branching { Height }
import ./quadtree { Quadtree }
import ./short_cells
import ./wiring { Connection, NeuronCount, UnknownNeuron }
import ./z_order

// A shorter list is built in less time than it takes to set up the regions.
const long_list = 1 << 16

// A stretch of this many connections stays in the cache from being checked to being sorted.
const usual_stretch = 1 << 16

const max_grid_height = 6
const max_regions = 1 << (2 * max_grid_height)

pub fn quadtree_of(height: Height, neuron_count: NeuronCount, connections: [Connection]) -> Quadtree
    fails UnknownNeuron {
  require neuron_count <= 1 << height
  claim fails == connections.any(each => each.source >= neuron_count or each.target >= neuron_count)

  if connections.size >= long_list {
    return by_regions(height, neuron_count, connections, usual_stretch)
  }

  wiring.check_connections(connections, neuron_count)
  Quadtree.of_cells(height, connections.map(each => z_order.cell(each.source, each.target)))
}

fn by_regions(
  height: Height,
  neuron_count: NeuronCount,
  connections: [Connection],
  stretch: Size,
) -> Quadtree fails UnknownNeuron {
  require stretch > 0
  claim fails == connections.any(each => each.source >= neuron_count or each.target >= neuron_count)

  grid_height = min(height - 1, max_grid_height)
  region_height = height - grid_height

  // Up to about four million neurons, a cell's number within its region fits in 32 bits.
  trees = if region_height <= 16 {
    sorted = sort_stretches(connections, stretch, neuron_count, region_height, cell => u32(cell))
    parallel.filled_by(
      max_regions,
      region => short_cells.quadtree_of(region_height, sorted.collect(region)),
    )
  } else {
    sorted = sort_stretches(connections, stretch, neuron_count, region_height, cell => cell)
    parallel.filled_by(
      max_regions,
      region => Quadtree.of_cells(region_height, sorted.collect(region)),
    )
  }

  var occupied = List<u64>()
  for region, tree in trees {
    if tree.cell_count > 0 { occupied.push(u64(region)) }
  }

  var levels = parallel.filled_by(region_height, level => quadtree.joined(trees, level))
  levels.append(Quadtree.of_cells(grid_height, occupied).levels)
  Quadtree { levels, cell_count: trees.sum(tree => tree.cell_count), cells: proof_only([]) }
}

// The list's cells, each numbered within its region. Within a stretch they come region after region
// in Z order, and the stretch's `starts` say how far into it each region begins.
data Sorted<Cell> { cells: List<Cell>, stretch: Size, starts: List<Starts> }
type Starts = [u32; max_regions + 1]

fn sort_stretches<Cell: Plain>(
  connections: [Connection],
  stretch: Size,
  neuron_count: NeuronCount,
  region_height: Int,
  narrow: pure fn(u64) -> Cell,
) -> Sorted<Cell> fails UnknownNeuron {
  require stretch > 0
  claim fails == connections.any(each => each.source >= neuron_count or each.target >= neuron_count)

  var cells = List.filled(connections.size, narrow(0))
  var starts = List.filled(connections.size.ceil_div(stretch), [u32(0); max_regions + 1])
  var is_known = List.filled(starts.size, false)
  parallel.each_index(starts.size, at => {
    invariant if is_known[..at].all(known => known) {
      every before in 0..min(at * stretch, connections.size) {
        connections[before].source < neuron_count and connections[before].target < neuron_count
      }
    }

    part = connections.chunk_up_to(at, stretch)
    is_known[at] = wiring.are_known(part, neuron_count)
    edit own_cells = cells.chunk_up_to(at, stretch)
    if is_known[at] {
      starts[at] = sort_by_region(part, region_height, narrow, edit own_cells)
    }
  })

  // This finds the first unknown neuron in the list, whichever core came across one first.
  if not is_known.all(known => known) { wiring.check_connections(connections, neuron_count) }
  Sorted { cells, stretch, starts }
}

simd fn sort_by_region<Cell: Plain>(
  stretch: [Connection],
  region_height: Int,
  narrow: pure fn(u64) -> Cell,
  edit cells: [Cell],
) -> Starts {
  require 1 <= region_height < 32

  shift = 2 * region_height
  var places = [0; max_regions], starts = [u32(0); max_regions + 1]
  for each in stretch {
    places[Int(z_order.quick_cell(each.source, each.target) >> shift)] += 1
  }

  for region, edit place in places {
    starts[region + 1] = starts[region] + u32(place)
    place = Int(starts[region])
  }

  for each in stretch {
    cell = z_order.quick_cell(each.source, each.target)
    edit place = places[Int(cell >> shift)]
    cells[place] = narrow(cell & ((u64(1) << shift) - 1))
    place += 1
  }

  starts
}

fn Sorted.collect<Cell: Plain>(self, region: Size) -> List<Cell> {
  size = @starts.sum(starts => Int(starts[region + 1] - starts[region]))
  var cells = List<Cell>()
  if size == 0 { return cells }
  cells.reserve_exact(size + short_cells.spare_cells)
  for at, starts in @starts {
    cells.extend(@cells[at * @stretch..][starts[region]..starts[region + 1]])
  }

  cells
}
