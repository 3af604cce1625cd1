# Reviews

## 2027-01-07, of aaf95c6
**No bug found.** Four gaps are listed below for the owner to decide.

### What was tried
Everything was called from a separate program that imports the package.
- **Answers, against a plain search:** 3,000 random brains of 1 to 2^32 neurons, with AVX-512 and
  without, each rebuilt from its list reversed and repeated. About 200 full-size brains, by number
  and by id: clusters, tracts, layers, stars, hubs and giants. One nearly full brain of 933 million
  connections. A sample of each brain's neurons was asked about, and no answer was wrong. Order and
  repeats changed no size.
- **Lookups:** 2.3 million endings in small rosters full of zeros and ties, against a search of the
  printed ids. Also 20 and 21 digits, digits of other scripts, separators and a trailing newline.
- **Refusals:** the first unknown id is named in 300 long lists that have many.
- **Size:** the four brains that NOTES.md holds to a tenth over their numbered size, under 24 new
  seeds each. The worst was 104%.
- **Time and memory:** sorted, reversed, organ-pipe and all-equal lists build about as fast as random
  ones. Fourteen dense or lopsided builds with ids stayed within the README's memory.
- The README's three examples print what they say. The generator takes extreme seeds and cluster
  sizes.
- **Not tried:** a brain of 2^31 connections or more, whose build wouldn't fit in this machine's
  memory.

### For the owner to decide
1. **Under ids, some clustered wiring takes three times the space, or more.** Rule 7 promises a few
   bits a connection even under arbitrary ids, but NOTES.md gives other wiring than its four brains
   only a best effort. The README's worst example is 2.4 times, and 4.9 bits. These are worse, and
   their answers were right. Each has 100,000 neurons and random ids. Should rule 7 cover them?

   | Wiring | Bits each, numbered | With ids |
   |-|-:|-:|
   | Clusters of 16, with 40% of their pairs wired. In each 1,000 neurons, the first 5 feed and are fed by all 1,000. | 2.2 | 7.5 |
   | A ring of layers of 64, with half of the pairs from each layer to the next wired | 2.1 | 7.2 |
   | The generator's 5 million synapses, with `tract_share: 0.8, stray_share: 0.0` and seed 1 | 4.7 | 10.0 |
   | The same with `tract_share: 1.0` | 4.3 | 11.9 |

2. **A program that says `must not panic` can't be released with the package.** Put that line above
   the README's first example, and `stet prove` rejects its calls of `Wiring.new`, `inputs`,
   `outputs`, `has_connection` and `size_in_bytes` as ones that may panic. The example for ids is
   rejected too. Yet the package's own proof that they can't panic passes, and none did. A program
   that says `must only panic explicitly` is proved, and one that says neither is released. Is that
   enough?
3. **A whole id can be refused by the lookup.** With 9 and 19 on the roster, "9" gives "more than one
   id ends in 9", so no text finds neuron 9. The ticket says that the text may be the whole id, but
   not what a tie does. This is the open question in NOTES.md. It can't happen if all ids are equally
   long, and it never gives a wrong neuron.
4. **A build with ids is slow for millions of neurons, even with few connections.** The generator's
   usual 5 million synapses took 2.6 s among 100,000 neurons, 19 s among a million and 56 s among 5
   million. Numbered, each took about 50 ms or less. That's far past the spec's size, but the README
   only times a million neurons with ten times the synapses, so a user may expect better.
