# wiring

A Stet package that holds a simulated insect brain's connections once, as a read-only k-squared
tree, and lists any neuron's inputs or outputs from that single copy. Tightly clustered wiring takes
a few bits per connection, where a pair of adjacency lists takes 64.

## Using it
In your program's folder, add the package with `stet add PATH/TO/THIS/FOLDER lab/wiring`.

```stet
import lab/wiring { Connection, Wiring }
import lab/wiring/synthetic { Anatomy }

fn main() {
  brain = Wiring.new(4, [
    Connection { source: 0, target: 2 },
    Connection { source: 1, target: 2 },
    Connection { source: 2, target: 3 },
    Connection { source: 0, target: 2 },  // A repeat counts once.
  ])

  Console.print("{brain.inputs(2)}")  // [0, 1]
  Console.print("{brain.outputs(2)}")  // [3]
  Console.print("{brain.has_connection(3, 2)}")  // false

  anatomy = Anatomy { neuron_count: 100_000, synapse_count: 5_000_000 }
  fly = Wiring.new(anatomy.neuron_count, synthetic.connections(anatomy, seed: 1))
  Console.print("{fly.connection_count()} connections in {fly.size_in_bytes()} bytes")
}
```

| Call | What it gives |
|-|-|
| `Wiring.new(neuron_count, connections)` | The tree. The list may be in any order, and can be dropped afterward. |
| `inputs(neuron)` | The neurons that feed this one, in ascending order. |
| `outputs(neuron)` | The neurons that this one feeds, in ascending order. |
| `has_connection(source, target)` | Whether the source feeds the target directly. |
| `neuron_count`, `connection_count()` | The number of neurons, and of distinct connections. |
| `size_in_bytes()` | The memory that the tree's bits and its index take. |
| `synthetic.connections(anatomy, seed)` | A made-up brain with clusters, tracts between them, stray links and hubs. |

Neurons are `u32`s from 0 to `neuron_count - 1`. A connection or a question that names any other
fails with `UnknownNeuron`. **Give neurons that are wired together nearby numbers,** such as by
region and cell type. The package doesn't renumber them, and a clustered brain with shuffled numbers
costs about as much as a scattered one.

An `Anatomy` can also set the typical `cluster_size` (64), the `tract_share` of synapses that go to
a partner cluster (0.08), and the `stray_share` that go anywhere (0.02). It's a panic if the two
shares come to more than 1, or if there are no neurons. Besides its list, the generator takes about
16 bytes for each neuron, wired or not, and up to 40 if the clusters are tiny.

The demo traces a signal through such a brain:

    stet build demo/main.stet -o tmp/demo && tmp/demo

## Size and speed
These are for 100,000 neurons and a list of 5 million synapses, on a shared Xeon with AVX-512. A
build uses its four cores, and a question uses one. The times vary by up to half from run to run.

| Wiring | Distinct connections | Bits each | Build | Inputs or outputs | Check of a listed connection |
|-|-:|-:|-:|-:|-:|
| Isolated clusters of about 64 | 3.2 million | 2.8 | 15 ms | 0.5 µs | 0.04 µs |
| The same, with 8% tracts and 2% strays | 3.5 million | 4.9 | 15 ms | 1.1 µs | 0.09 µs |
| Clusters of about 1,000, with 8% tracts and 10% strays | 4.9 million | 14.4 | 28 ms | 3.5 µs | 0.1 µs |
| Scattered | 5.0 million | 26.0 | 38 ms | 7 µs | 0.15 µs |

    stet build bench/main.stet -o tmp/bench && tmp/bench

bench/study.stet times a researcher's whole run over six such brains, which takes about 2 s, and
bench/unusual.stet times tiny, huge and lopsided brains.

**Emptier clusters take more bits per connection.** The table's second brain takes 6.1 with 4 million
synapses, 6.6 with 3 million and 7.5 with 2 million.

A list's time depends on the neurons that are numbered near it. Beside a neuron that feeds 100,000
others, even an empty list of outputs takes 0.2 ms.

On one core a build takes about three times as long, and with AVX2 in place of AVX-512 a list takes
about twice as long. Other processors haven't been timed. **Use `stet build` for real work,** since
`stet run` and tests only emulate the vector instructions, and list neurons far more slowly.

Besides your list and the tree, a build needs up to 5 bytes for each item of the list while it runs
(9 beyond four million neurons), a second copy of the tree, and a few megabytes for each core.
**A lopsided list needs more.** Each core works on one of the matrix's 4,096 regions at a time, and
takes up to 13 more bytes for each item in it. On four cores, that adds up to a byte an item for
clustered wiring, and all 13 if most of the list falls in a few regions.
300 million scattered connections among a million neurons took 2.2 s.

## How it works
- **Building.** Each connection becomes a number that interleaves its source's bits with its
  target's (z_order.stet). Sorting those brings each square's connections together, which gives a
  plain tree with k = 2 (quadtree.stet). For a long list, that's done a region of the matrix at a
  time, on every core (regions.stet, short_cells.stet). Its levels are then merged into the chosen
  ones (tree.stet). The full matrix is never formed.
- **The branching factor.** The first level is one large grid, which stands in for the levels where
  most squares would be occupied (top.stet). Below it, k is 2, 4 or 8 for each level. The builder
  counts the occupied squares of every size, and picks a fast mix that takes at most a quarter more
  bits than the smallest. If the smallest is within 5 bits per connection, the limit is 5 bits
  instead (branching.stet).
- **The counting index** has one 32-bit entry for every 256 bits, and counts the ones before any bit
  in constant time (rank.stet). The last level needs none.
- **Listing** follows a row or a column down the tree a level at a time, with sixteen nodes in each
  vector (walk.stet).

## What's proved, and what's tested
Proved of the code that runs, vector code included, for every brain:
- A neuron's outputs and its inputs are exactly those that a plain search of your list finds. They
  come in ascending order and once each, and every one is a neuron that the brain has.
- A check is true exactly when your list has that connection, in that direction.
- `connection_count()` is the number of distinct connections in your list. So neither repeats nor
  the list's order change any of these answers.
- A build or a question is refused exactly when it names a neuron that the brain doesn't have, so
  the padding can't be connected to or asked about. The refusal names the first such neuron.
- The generator's list has the length that you asked for, and names only the brain's neurons.
- Every build, list, check and run of the generator comes to an end, and no call panics: no index is
  out of range, and no arithmetic overflows. That doesn't cover running out of memory, or making an
  `Anatomy` that breaks its rules.

Those claims are in wiring.stet and synthetic.stet. They rest on these, which are proved too:
- Every neuron has a row and a column of its own, every connection lies inside the matrix, and the
  top and the levels divide that exactly, down to single cells.
- Each level marks just the occupied squares, whichever way it was built, and the counting index
  gives the number of each one's node.

model/ defines the terms that those use, and proofs/ has the lemmas. The proofs rely on the claims
of Stet's own libraries, and on parallel work giving a plain loop's result. They say nothing about
time or memory.

Only tested:
- The bits per connection and the time that a build takes (test/full_size.sh).
- What `size_in_bytes()` reports, the size of the chosen mix of branching factors, and that the
  list's order and repeats don't change the stored bits.
- A build's peak memory, and so that the full matrix is never formed (test/memory.sh).
- The generator's clusters, tracts and hubs, and that a seed gives the list that it always has.

The answers are also compared with a plain search on real vector instructions, with AVX-512 and
without. test/full_size.sh does that for large brains, and test/limits.sh for those that are empty,
tiny, lopsided, refused, or at a limit of the top or the regions. A brain with 2^31 connections or
more is listed a node at a time. That code is proved, but the tests only run it on small trees, and
`Wiring.new` has never been given a list that long.
