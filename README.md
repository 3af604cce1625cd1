# wiring

This Stet package answers two questions about a simulated insect brain: who feeds this neuron, and
whom does it feed? It keeps the connections once, as a read-only k-squared tree, and answers both
from that single copy. Tightly clustered wiring takes a few bits per connection, where a pair of
adjacency lists takes 64. Scattered wiring takes about 26.

Neurons can be numbered from 0, or have 64-bit ids of their own, which you list in a roster and can
look up by their last digits. The package also has a generator of clustered brains for you to try.

## Getting started
Make a program and add the package to it:

    stet new tracer tool empty
    cd tracer
    stet add PATH/TO/THIS/FOLDER lab/wiring

Put this in src/main.stet, and run it with `stet build && tmp/main`. Its comments show what it prints.

```stet
import lab/wiring { Connection, Wiring }
import lab/wiring/synthetic { Anatomy }

fn main() {
  brain = Wiring.new(4, [
    Connection { source: 0, target: 2 },
    Connection { source: 1, target: 2 },
    Connection { source: 2, target: 3 },
    Connection { source: 0, target: 2 },  // A repeat counts once.
  ])

  Console.print("{brain.inputs(2)}")  // [0, 1]
  Console.print("{brain.outputs(2)}")  // [3]
  Console.print("{brain.has_connection(3, 2)}")  // false

  anatomy = Anatomy { neuron_count: 100_000, synapse_count: 5_000_000 }
  fly = Wiring.new(anatomy.neuron_count, synthetic.connections(anatomy, seed: 1))
  Console.print("{fly.connection_count()} connections")  // 3451577 connections
  Console.print("{fly.size_in_bytes()} bytes")  // 2098420 bytes
}
```

**The first time is slow.** From an empty cache, `stet add` takes about two minutes, since it proves
that the package can't panic, and a first build can take a minute or two more. Later builds usually
take under a second. **Use `stet build` for real work,** since `stet run` and tests only emulate the
vector instructions, and list neurons far more slowly.

## What's proved, and what's tested
These are proved of the code that runs, for every brain, whether it's numbered or has ids:
- A neuron's outputs and its inputs are exactly those that a plain search of your list finds. They
  come in ascending order and once each.
- A check by `has_connection` is true exactly when your list has that connection, in that direction.
- `connection_count()` is the number of distinct connections in your list. With ids, `neuron_count`
  is the number of distinct ids on your roster.
- So neither repeats nor order change any of those answers, and padding adds no neuron or link.
- A build, a list or a check is refused exactly when it names a neuron that the brain doesn't have.
  The refusal holds the first such number or id.
- An id that a lookup gives back is on your roster, ends in exactly the digits that you gave, and is
  the only one that does.
- A lookup is refused exactly when its text is malformed, no id ends in it, or several do. The
  refusal holds your text and the right reason.
- The generator's list has the length that you asked for, and names only the brain's neurons.
- Every build, list, check, lookup and run of the generator comes to an end without a panic.

The proofs leave some things out:
- They say nothing about time or memory, and a call can still run out of memory.
- It's a panic to give a `neuron_count` below 0 or above 2^32, a roster of more than 2^32 distinct
  ids, or an `Anatomy` that breaks its rules.
- They assume that Stet's own libraries keep their claims, that parallel work gives a plain loop's
  result, and that one short helper for lists, `course_of`, returns.

The rest is tested, and not proved:
- The tests check sizes. That covers what `size_in_bytes()` reports, how well neurons with ids are
  arranged, that a tree is within 5 bits a connection if any mix of branching factors is, and that
  order and repeats don't change a size. `id_bytes()` is proved to report 12 bytes a neuron, but that
  no more is kept was only measured by hand.
- They check times and a build's peak memory, and so that the full matrix is never formed.
- They check the printed wording of each refusal, the generator's clusters, tracts and hubs, and that
  a seed gives the list that it always has.
- Two scripts that are run by hand test that a program which imports the package can be proved and
  released, even with `must not panic`, and that the examples here print what they say.

The tests also compare the answers with a plain search, with AVX-512 and without, for brains that are
large, empty, tiny or lopsided.

A brain with 2^31 connections or more is listed by other code, which is proved, but which the tests
only run on small trees. Six numbered brains of 2^31 - 1 to 3 billion connections were built once by
hand, in 20 to 28 s each. The answers that were sampled were right, and from 2^31 on a list was about
eight times slower. No brain that large has been built with ids, and no list of 2^32 items or more
has been tried.

## Using it
### Numbered neurons
| Call | What it gives |
|-|-|
| `Wiring.new(neuron_count, connections)` | The tree. The list may be in any order, and can be dropped afterward. |
| `inputs(neuron)` | The neurons that feed this one, in ascending order. |
| `outputs(neuron)` | The neurons that this one feeds, in ascending order. |
| `has_connection(source, target)` | Whether the source feeds the target directly. |
| `neuron_count`, `connection_count()` | The number of neurons, and of distinct connections. |
| `size_in_bytes()` | The memory that the tree's bits and its index take. |

Neurons are `u32`s from 0 to `neuron_count - 1`. A connection or a question that names any other
fails with `UnknownNeuron`. That names the first, taking a source before its target.

**Give neurons that are wired together nearby numbers,** such as by region and cell type. The package
doesn't renumber them, and a clustered brain with shuffled numbers costs about as much as a scattered
one. If you have no such numbers, use ids.

### Neurons with their own ids
```stet
import lab/wiring/by_id { IdConnection, IdWiring }

fn main() {
  brain = IdWiring.new([720575940600000001, 5, 9], [
    IdConnection { source: 720575940600000001, target: 5 },
    IdConnection { source: 5, target: 5 },
  ])

  Console.print("{brain.inputs(5)}")  // [5, 720575940600000001]
  Console.print("{brain.outputs(9)}")  // []
  Console.print("{brain.neuron_count} neurons, whose ids take {brain.id_bytes()} bytes")
  _ = brain.has_connection(5, 7) catch e { Console.print("no neuron {e.id}") }  // no neuron 7
}
```

| Call | What it gives |
|-|-|
| `IdWiring.new(roster, connections)` | The brain. Both lists may be in any order, and can be dropped afterward. |
| `inputs(id)`, `outputs(id)` | The ids that feed this one, or that it feeds, in ascending order. |
| `has_connection(source, target)` | Whether the source feeds the target directly. |
| `id_ending_in(text)` | The whole id of the one neuron whose id ends in these digits. |
| `neuron_count`, `connection_count()` | The number of distinct ids, and of distinct connections. |
| `size_in_bytes()` | The brain's memory, which is the sum of the next two. |
| `tree_bytes()`, `id_bytes()` | The tree's part, and the ids' part, which is 12 bytes a neuron. |

An id is any `u64`. The roster's ids are the brain's neurons, wired or not, and a connection or a
question that names any other fails with `UnknownId`. That names the first, taking a source before
its target. Order and repeats, in the roster or the list, change neither answers nor sizes. The sizes
leave out the fixed-size records that point to the memory.

The package arranges the neurons itself, from the wiring alone. Tightly clustered wiring takes a few
bits a connection under any ids, even with hubs that reach a whole region. **Wiring that mostly runs
between clusters, as layers and tracts do, gets only a best effort, and can take several times the
space.** If you know a good order for such a brain, number it yourself.

### A roster that you read in
A brain has room for 2^32 neurons, and it's a panic if a roster has more distinct ids. Your program
may say `must not panic`, or `must only panic explicitly`, but **it then has to check the length of a
roster that it reads in.** This one takes its ids from its arguments:

```stet
import lab/wiring/by_id { IdWiring }

fn main() {
  roster = Env.args().filter_map(argument => argument.to_u64())
  if roster.size > 1 << 32 { return }
  brain = IdWiring.new(roster, [])
  Console.print("{brain.neuron_count} neurons")
}
```

Without that check, any program gets a `slow-guard` warning on `IdWiring.new`, since the test for too
many distinct ids has a loop. That loop only runs for a roster of more than 2^32 items, so a shorter
one pays nothing for it. The package can't silence a warning in your program, but the check does. If
your program has neither `must` line, so does `// allow(slow-guard): why` above the call.

### Finding a neuron by the last digits of its id
```stet
import lab/wiring/by_id { IdConnection, IdWiring }

fn main() {
  brain = IdWiring.new([720575940600000001, 720575940612345678, 720575940629900678], [
    IdConnection { source: 720575940600000001, target: 720575940612345678 },
  ])

  id = brain.id_ending_in("345678")
  Console.print("{id}")  // 720575940612345678
  Console.print("{brain.inputs(id)}")  // [720575940600000001]
  _ = brain.id_ending_in("42") catch e { Console.print("{e}") }  // no id ends in 42
  _ = brain.id_ending_in("678") catch e { Console.print("{e}") }  // more than one id ends in 678
}
```

A lookup searches the whole roster, wired or not. The text is 1 to 20 of the digits 0 to 9, and may
be the whole id. An id is read in decimal with no zeros in front, and every digit that you give
counts: 007 is an ending of 1007, but not of 7 or 107. The other questions take whole ids only.

A lookup that can't give an id fails with `BadEnding`, which has your `text` and a `problem`:

| `problem` | Why |
|-|-|
| `:malformed` | The text isn't 1 to 20 digits and nothing else. |
| `:no_match` | No id on the roster ends in it. |
| `:ambiguous` | Several do. **That holds even if it's the whole of one:** with 9 and 19 on the roster, "9" is refused. |

The printed refusal escapes control characters and quotes, and cuts text off after 1,000 bytes. Its
`text` field is always exactly what you gave.

### Made-up brains
`synthetic.connections(anatomy, seed)` makes up a brain with clusters, tracts between them, stray
links and hubs, as in the first example. The same anatomy and seed always give the same list.

An `Anatomy` can also set the typical `cluster_size` (64), the `tract_share` of synapses that go to
a partner cluster (0.08), and the `stray_share` that go anywhere (0.02). It's a panic if the two
shares come to more than 1, or if there are no neurons. Besides its list, the generator takes about
16 bytes for each neuron, wired or not, and up to 40 if the clusters are tiny.

In this folder, the demo traces a signal through such a brain:

    stet build demo/main.stet -o tmp/demo && tmp/demo

## Size and speed
The first two tables are for made-up brains of 100,000 neurons and 5 million synapses, on a shared
Xeon with four cores and AVX-512. The second brain is the generator's usual one. The times vary by up
to half from run to run.

### Numbered neurons
| Wiring | Distinct connections | Bits each | Build | Inputs or outputs | Check of a listed connection |
|-|-:|-:|-:|-:|-:|
| Isolated clusters of about 64 | 3.2 million | 2.8 | 15 ms | 0.5 µs | 0.04 µs |
| The same, with 8% tracts and 2% strays | 3.5 million | 4.9 | 15 ms | 1.1 µs | 0.09 µs |
| Clusters of about 1,000, with 8% tracts and 10% strays | 4.9 million | 14.4 | 28 ms | 3.5 µs | 0.1 µs |
| Scattered | 5.0 million | 26.0 | 38 ms | 7 µs | 0.15 µs |

- **Emptier clusters take more bits per connection.** With 2 million synapses, the usual brain takes
  7.5.
- A build uses every core, and takes about three times as long on one. A question uses one core.
- A list takes about twice as long with AVX2 in place of AVX-512. Other processors haven't been timed.
- A list's time depends on the neurons that are numbered near it. Beside a neuron that feeds 100,000
  others, even an empty list of outputs takes 0.2 ms.

### Neurons with their own ids
These are the same brains under random ids, which take another 1,200,000 bytes.

| Wiring | Tree's bytes | Bits each | Against numbered | Build | Build's peak memory | Inputs or outputs |
|-|-:|-:|-:|-:|-:|-:|
| Isolated clusters of about 64 | 1,093,096 | 2.8 | 100% | 1.2 s | 119 MB | 2.2 µs |
| The same, with 8% tracts and 2% strays | 2,071,452 | 4.8 | 99% | 1.4 s | 121 MB | 2.4 µs |
| Clusters of about 1,000, with 8% tracts and 10% strays | 8,593,860 | 14.1 | 98% | 1.9 s | 134 MB | 5 µs |
| Scattered | 16,111,976 | 25.8 | 99% | 2.7 s | 134 MB | 10 µs |

- A check takes under 1 µs. A lookup by last digits reads every id, which takes 0.4 ms.
- The arrangement varies a little with the ids. The tree is at most a tenth larger than the numbered
  one for the three clustered brains, and for the usual one with a giant neuron, which feeds and is
  fed by all the others. That giant's lists take 3 ms.
- **A build's time grows with the roster as well as the list,** and most of it is spent on one core.
  The usual 5 million synapses took 12 s among a million neurons, and 45 s among 5 million.

Some wiring takes more space under ids than under good numbers. These brains have about 100,000
neurons, and aren't a limit on the cost:

| Wiring | Bits each, numbered | With random ids | Times as much |
|-|-:|-:|-:|
| Clusters of 16 with 40% of their pairs wired, and 5 hubs for each 1,000 neurons | 2.2 | 3.1 | 1.4 |
| A ring of layers of 64, with half of the pairs from each layer to the next wired | 2.0 | 7.2 | 3.5 |
| The generator's usual brain, with all of its 5 million synapses in tracts | 4.3 | 11.8 | 2.7 |
| A ring of neurons that each feed their 50 nearest | 1.4 | 2.6 | 1.9 |

### A build's memory
Besides your lists and the tree, a build needs a second copy of the tree, a few megabytes for each
core, and some working memory:
- A numbered build needs up to 5 bytes for each item of the list, or 9 beyond four million neurons.
- **A lopsided list needs more.** Each core works on one of the matrix's 4,096 regions at a time, and
  takes up to 13 more bytes for each item in it. On four cores, that adds up to a byte an item for
  clustered wiring, and all 13 if most of the list falls in a few regions.
- A build with ids needs up to 30 bytes for each item of the list, and 200 for each of the roster.

## How it works
- **Building.** Each connection becomes a number that interleaves its source's bits with its
  target's (z_order.stet). Sorting those brings each square's connections together, which gives a
  plain tree with k = 2 (quadtree.stet). For a long list, that's done a region of the matrix at a
  time, on every core (regions.stet, short_cells.stet). Its levels are then merged into the chosen
  ones (tree.stet). The full matrix is never formed.
- **The branching factor.** The first level is one large grid, which stands in for the levels where
  most squares would be occupied (top.stet). Below it, k is 2, 4 or 8 for each level. The builder
  counts the occupied squares of every size, and picks a fast mix that takes at most a quarter more
  bits than the smallest. If the smallest is within 5 bits per connection, the limit is 5 bits
  instead, to the byte that `size_in_bytes()` reports (branching.stet).
- **The counting index** has one 32-bit entry for every 256 bits, and counts the ones before any bit
  in constant time (rank.stet). The last level needs none.
- **Listing** follows a row or a column down the tree a level at a time, with sixteen nodes in each
  vector (walk.stet). From 2^31 connections on, it takes a node at a time (tree_by_nodes.stet).
- **A brain with ids** is a numbered brain and a roster, which holds each neuron's id, and the
  neurons in order of id (by_id.stet, roster.stet). To choose the numbers, the build first finds the
  hubs, which have far more connections than their neighbors (arrangement.stet). It finds the
  clusters without them, by label propagation over temporary adjacency lists (clusters.stet,
  graph.stet), and then uses the hubs to group the clusters into regions. Each cluster gets
  consecutive numbers, a region's hubs follow its clusters, and giant neurons go last.

## Changing it
Read AGENTS.md first, which explains some code that's only there for importers, and NOTES.md, which
has the rules that must always hold. The claims are in wiring.stet, by_id.stet and synthetic.stet.
connection.stet and model/ define terms that they use, and proofs/ has the lemmas.

| Command | What it does |
|-|-|
| `stet prove --thorough` | It proves the claims. |
| `stet test --thorough --scripts` | It runs the tests, and the full-size checks in test/. |
| `sh slow/importing.sh` | It proves programs that import the package, which takes a few minutes. |
| `sh slow/readme_examples.sh` | It releases and runs each example here, which takes about 20 minutes. |
| `stet build bench/main.stet -o tmp/bench && tmp/bench` | It measures the numbered brains above. |

Likewise, bench/ids.stet measures brains with ids, bench/study.stet times a researcher's whole run,
and bench/unusual.stet times tiny, huge and lopsided brains.
