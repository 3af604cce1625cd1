# Notes

## Open questions about the spec
None.

## Rules that must always hold
1. A neuron's outputs are exactly those that a plain search of my list finds.
2. A neuron's inputs are exactly those that a plain search of my list finds.
3. A connection is reported only if it's in my list, in that direction, and always if it is.
4. A connection that I list several times counts once, and the order of my list doesn't matter.
5. Padding never creates a neuron or a link.
6. A few million connections among a hundred thousand neurons build in seconds, and the full matrix is
   never formed.
7. The wiring is kept once, and tightly clustered wiring takes a few bits per connection in the
   tree, even under arbitrary ids, and even with regional hubs.
8. Every answer about my ids agrees exactly with a plain search of my list, however the package
   arranges the neurons.
9. Each id on my roster is exactly one neuron, and no other id is any: none is lost, invented or
   mistaken for another.
10. An id that a lookup gives back is on my roster, and ends in exactly the digits that I gave.
11. No text crashes a lookup.
12. A program that imports the package as README.md shows can be proved thoroughly and released, even
    if it says `must not panic`.
13. A tree that fits in 5 bits a connection with any mix of branching factors never reports more, to
    the byte, however small the brain.

## Other rules
- A neuron may feed itself, and is then among both its own inputs and its own outputs.
- A brain may have no connections, or no neurons.
- A connection or a question that names a neuron or an id outside the brain is refused. If there are
  several, the refusal names the first, taking a source before its target.
- A tree that doesn't fit in 5 bits a connection may spend up to a quarter more than the smallest on
  speed.
- The same anatomy and seed always generate the same list. The generator needn't serve brains far
  larger than an insect's.
- A numbered brain is never rearranged.
- An id is any whole number from 0 to 2^64 - 1. The roster's ids are the brain's neurons, wired or
  not, and lists come in ascending order of id.
- Order and repeats, in the roster or the list, change neither answers nor sizes.
- All that's kept for ids takes at most 16 bytes a neuron, plus a small fixed amount.
- Neurons with ids are arranged from the wiring alone. Under random ids, the tree is at most a tenth
  larger than under the generator's numbers for these brains of 100,000 neurons and 5 million
  synapses: the usual one, the same with a giant neuron, isolated clusters, and clusters of 1,000
  with 10% strays.
- Under random ids, 100,000 neurons in clusters of 16 with 40% of their pairs wired, and 5 hubs for
  each 400 or 1,000, take at most 5 bits a connection. Wiring that mostly runs between clusters gets
  a best effort.
- An ordinary list takes microseconds, by number or by id.
- A lookup takes 1 to 20 of the digits 0 to 9 and nothing else, and gives the one id that ends in
  them, wired or not. They may be the whole id. No other question takes part of an id.
- An id is read in decimal with no zeros in front, and every digit that I give counts: 007 is an
  ending of 1007, but not of 7 or of 107.
- A lookup is refused if its text is malformed, if no id ends in it, or if several do, even when
  it's the whole of one of them. The refusal repeats my text and says which.
- A lookup among 100,000 neurons takes a few milliseconds at most.
