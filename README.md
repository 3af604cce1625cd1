# wiring

A Stet package that holds a simulated insect brain's connections once, as a read-only k-squared
tree, and lists any neuron's inputs or outputs from that single copy. Tightly clustered wiring takes
3 to 5 bits per connection, where a pair of adjacency lists takes 64.

## Using it
In your program's folder, add the package with `stet add PATH/TO/THIS/FOLDER lab/wiring`.

```stet
import lab/wiring { Connection, Wiring }
import lab/wiring/synthetic { Anatomy }

fn main() {
  brain = Wiring.new(4, [
    Connection { source: 0, target: 2 },
    Connection { source: 1, target: 2 },
    Connection { source: 2, target: 3 },
    Connection { source: 0, target: 2 },  // A repeat counts once.
  ])

  Console.print("{brain.inputs(2)}")  // [0, 1]
  Console.print("{brain.outputs(2)}")  // [3]
  Console.print("{brain.has_connection(3, 2)}")  // false

  anatomy = Anatomy { neuron_count: 100_000, synapse_count: 5_000_000 }
  fly = Wiring.new(anatomy.neuron_count, synthetic.connections(anatomy, seed: 1))
  Console.print("{fly.connection_count()} connections in {fly.size_in_bytes()} bytes")
}
```

| Call | What it gives |
|-|-|
| `Wiring.new(neuron_count, connections)` | The tree. The list may be in any order, and can be dropped afterward. |
| `inputs(neuron)` | The neurons that feed this one, in ascending order. |
| `outputs(neuron)` | The neurons that this one feeds, in ascending order. |
| `has_connection(source, target)` | Whether the source feeds the target directly. |
| `neuron_count`, `connection_count()` | The number of neurons, and of distinct connections. |
| `size_in_bytes()` | The memory that the tree's bits and its index take. |
| `synthetic.connections(anatomy, seed)` | A made-up brain with clusters, tracts between them, stray links and hubs. |

Neurons are `u32`s from 0 to `neuron_count - 1`. A connection or a question that names any other
fails with `UnknownNeuron`. **Give neurons that are wired together nearby numbers,** such as by
region and cell type. The package doesn't renumber them, and a clustered brain with shuffled numbers
costs about as much as a scattered one.

An `Anatomy` can also set the typical `cluster_size` (64), the `tract_share` of synapses that go to
a partner cluster (0.08), and the `stray_share` that go anywhere (0.02). It's a panic if the two
shares come to more than 1, or if there are no neurons.

The demo traces a signal through such a brain:

    stet build demo/main.stet -o tmp/demo && tmp/demo

## Size and speed
These are for 100,000 neurons and a list of 5 million synapses, on one core of a 2.7 GHz Xeon. The
times vary by about a quarter from run to run.

| Wiring | Distinct connections | Bits each | Build | Inputs or outputs | Check of a connection |
|-|-:|-:|-:|-:|-:|
| Isolated clusters of about 64 | 3.2 million | 2.6 | 0.15 s | 0.6 µs | 0.1 µs |
| The same, with 8% tracts and 2% strays | 3.5 million | 4.8 | 0.15 s | 5 µs | 0.1 µs |
| Clusters of about 1,000, with 8% tracts and 10% strays | 4.9 million | 12.4 | 0.2 s | 15 µs | 0.5 µs |
| Scattered | 5.0 million | 22.9 | 0.2 s | 35 µs | 0.9 µs |

    stet build bench/main.stet -o tmp/bench && tmp/bench

Besides your list and the tree, a build needs about 8 bytes for each item of the list while it runs.
300 million scattered connections among a million neurons took 16 s.

## How it works
- **Building.** Each connection becomes a number that interleaves its source's bits with its
  target's (z_order.stet). Sorting those brings each square's connections together, and each level
  is then written in one pass, from the leaves up (tree.stet). The matrix is never formed.
- **The branching factor** is 2, 4 or 8 for each level. The builder counts the occupied squares of
  every size, and picks the mix that takes the fewest bits (branching.stet).
- **The counting index** has one 64-bit entry for every 512 bits, and counts the ones before any bit
  in constant time (rank.stet). The last level needs none.

## What's proved, and what's tested
Proved, for calls that return:
- A build or a question is refused exactly when it names a neuron that the brain doesn't have, so
  the padding can't be connected to or asked about.
- The matrix has a row and a column for every neuron, and no two pairs of neurons share a cell.
- The chosen branching factors divide the matrix exactly down to single cells.

Only tested:
- Inputs, outputs and checks agree with a plain search of the list, so repeats count once and no
  answer holds a neuron or a link from the padding. The tests try every brain of three neurons,
  generated brains of up to 2^32, and every mix of branching factors over three levels.
  checks/full_size.stet compares every neuron of two brains of 100,000 with adjacency lists.
- The counting index, the choice of the smallest mix, the generator's shape, the bits per connection
  and the time that a build takes.

Indexes and arithmetic that aren't proved safe are checked at run time.
