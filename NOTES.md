# Notes

## Open questions about the spec
None.

## Rules that must always hold
1. A neuron's inputs, its outputs and a check of one connection, in its own direction, agree exactly
   with a plain search of my list. That holds by number and by id, however the package arranges the
   neurons.
2. An item that I repeat counts once. Order and repeats, in my list or my roster, change neither
   answers nor sizes.
3. A brain has just the neurons that I gave it. Padding never creates a neuron or a link, each id on
   my roster is exactly one neuron, and no id is lost, invented or mistaken for another.
4. A few million connections among a hundred thousand neurons build in seconds, and the full matrix
   is never formed.
5. The wiring is kept once, and tightly clustered wiring takes a few bits per connection in the
   tree, even under arbitrary ids, and even with regional hubs.
6. A tree that fits in 5 bits a connection with any mix of branching factors never reports more, to
   the byte, however small the brain.
7. No text crashes a lookup, and an id that one gives back is on my roster and ends in exactly the
   digits that I gave.
8. A program that imports the package as README.md shows can be proved thoroughly and released, even
   if it says `must not panic`.

## Other rules
- A neuron may feed itself, and is then among both its own inputs and its own outputs.
- A brain may have no connections, or no neurons.
- The generator needn't serve brains far larger than an insect's.
- All that's kept for ids takes at most 16 bytes a neuron, plus a small fixed amount.
- Under random ids, 100,000 neurons in clusters of 16 with 40% of their pairs wired, and 5 hubs for
  each 400 or 1,000, take at most 5 bits a connection.
- An ordinary list takes microseconds, by number or by id, and a lookup among 100,000 neurons takes
  a few milliseconds at most.
