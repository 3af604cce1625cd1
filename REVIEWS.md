# Reviews

## 2027-01-07, of aaf95c6
**No bug found.** Four gaps are listed below for the owner to decide.

### What was tried
Everything was called from a separate program that imports the package.
- **Answers, against a plain search:** 3,000 random brains of 1 to 2^32 neurons, with AVX-512 and
  without, each rebuilt from its list reversed and repeated. About 200 full-size brains, by number
  and by id: clusters, tracts, layers, stars, hubs and giants. One nearly full brain of 933 million
  connections. A sample of each brain's neurons was asked about, and no answer was wrong. Order and
  repeats changed no size.
- **Lookups:** 2.3 million endings in small rosters full of zeros and ties, against a search of the
  printed ids. Also 20 and 21 digits, digits of other scripts, separators and a trailing newline.
- **Refusals:** the first unknown id is named in 300 long lists that have many.
- **Size:** the four brains that NOTES.md holds to a tenth over their numbered size, under 24 new
  seeds each. The worst was 104%.
- **Time and memory:** sorted, reversed, organ-pipe and all-equal lists build about as fast as random
  ones. Fourteen dense or lopsided builds with ids stayed within the README's memory.
- The README's three examples print what they say. The generator takes extreme seeds and cluster
  sizes.
- **Not tried:** a brain of 2^31 connections or more, whose build wouldn't fit in this machine's
  memory.

### For the owner to decide
1. **Under ids, some clustered wiring takes three times the space, or more.** Rule 7 promises a few
   bits a connection even under arbitrary ids, but NOTES.md gives other wiring than its four brains
   only a best effort. The README's worst example is 2.4 times, and 4.9 bits. These are worse, and
   their answers were right. Each has 100,000 neurons and random ids. Should rule 7 cover them?

   | Wiring | Bits each, numbered | With ids |
   |-|-:|-:|
   | Clusters of 16, with 40% of their pairs wired. In each 1,000 neurons, the first 5 feed and are fed by all 1,000. | 2.2 | 7.5 |
   | A ring of layers of 64, with half of the pairs from each layer to the next wired | 2.1 | 7.2 |
   | The generator's 5 million synapses, with `tract_share: 0.8, stray_share: 0.0` and seed 1 | 4.7 | 10.0 |
   | The same with `tract_share: 1.0` | 4.3 | 11.9 |

2. **A program that says `must not panic` can't be released with the package.** Put that line above
   the README's first example, and `stet prove` rejects its calls of `Wiring.new`, `inputs`,
   `outputs`, `has_connection` and `size_in_bytes` as ones that may panic. The example for ids is
   rejected too. Yet the package's own proof that they can't panic passes, and none did. A program
   that says `must only panic explicitly` is proved, and one that says neither is released. Is that
   enough?
3. **A whole id can be refused by the lookup.** With 9 and 19 on the roster, "9" gives "more than one
   id ends in 9", so no text finds neuron 9. The ticket says that the text may be the whole id, but
   not what a tie does. This is the open question in NOTES.md. It can't happen if all ids are equally
   long, and it never gives a wrong neuron.
4. **A build with ids is slow for millions of neurons, even with few connections.** The generator's
   usual 5 million synapses took 2.6 s among 100,000 neurons, 19 s among a million and 56 s among 5
   million. Numbered, each took about 50 ms or less. That's far past the spec's size, but the README
   only times a million neurons with ten times the synapses, so a user may expect better.

## 2027-01-07, of f39eed7
**One minor bug, in a tree's size. No answer was wrong.** This review looked where the last one
didn't. It adds no gap to those four, which still stand.

### The bug
**A tree can go a few bytes over 5 bits a connection, where it could have stayed within them.**
- **Input:** `Wiring.new(100_000, synthetic.connections(anatomy, 1))`, where `anatomy` is
  `Anatomy { neuron_count: 100_000, synapse_count: 4_522_628 }`. It has 3,212,983 connections.
- **Right answer:** `size_in_bytes()` is at most 2,008,114. NOTES.md says that the tree "stays within
  5 bits a connection where it can", and README.md calls that the limit. Here it can: in a scratch
  copy, the package's own `pack` held the same list in 1,978,560 bytes, with one more level. That's
  also the size that a build gives with one synapse fewer.
- **What it did:** 2,008,160 bytes, which is 46 over, or 5.0001 bits a connection.
- **How much it matters:** only to someone who checks that limit exactly. No excess that was seen was
  larger. Of 3,000 smaller random brains, 1,592 fit in 5 bits by a separate count of a plain
  k-squared tree, and 21 of those went over, by 26 bytes at most.

### What was tried
The calls came from separate programs that import the package.
- **Brains of 2^31 connections or more,** which had never been built. A C caller made the list's pages
  on demand, so that it fit in memory. Six brains of 65,536 to 262,144 neurons had from 2^31 - 1 to
  3 billion connections, and one had exactly 2^31. In each, the count, both lists of 2,000 neurons and
  5 million checks were right. A build took 20 to 28 s. A list is about eight times slower from 2^31
  on: 0.9 ms against 0.12 ms, for 32,000 neurons in the answer.
- **Other kinds of build:** a release, `--dev`, `--min`, JavaScript and WASI, and 1, 2, 3, 7 and 64
  cores. All gave the same answers and sizes, by number and by id, up to 2^32 neurons.
- **Several callers at once:** builds inside parallel loops and tasks, one brain asked from every
  core, a brain copied out of an isolated task, and builds past a deadline. Builds were still right
  after 30 others had been stopped by limits on memory or time.
- **Memory that's kept:** each further brain added about a tenth more to the process than it
  reports, even from a roster of 5 million repeats. Hundreds of builds and refused builds, and
  millions of lists and refused lookups, leaked nothing.
- **Ids that aren't random:** ascending, descending and interleaved ones, on the four brains that
  NOTES.md holds to a tenth over their numbered size. The worst was 104%.
- **More wiring, with both lists of every neuron checked:** 48 brains, by number and by id. They
  include reversed, symmetric, acyclic and half-unwired ones, cliques, up to 50 giants, and clusters
  of 2 to 256. The worst under ids was 112%, for clusters of 4, which only get a best effort.
- **Lists beside hubs:** with up to 2,000 hubs spread through the numbers, 99% of ordinary lists took
  35 µs or less.
- Refusals of 5 MB of text and of control characters keep the text, and print as README.md says. The
  generator takes every pair of shares with four decimals that adds up to 1.
- **Not tried:** ARM, macOS and Windows, whose runtimes aren't installed here, a list of 2^32 items or
  more, and 2^31 connections under ids.
