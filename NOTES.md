# Notes

## Open questions about the spec
- **What should a question about a neuron that isn't in the brain return?** A plain search would find
  nothing, but an empty answer would make padding, or a mistyped number, look like a real neuron with
  no links. So the question fails, and names the neuron.
- **How many is "a few bits", and may speed be bought with them?** The builder stays within 5 if it
  can, and otherwise spends up to a quarter more than the smallest tree on speed. So the generator's
  usual 100,000 neurons take 6.02 bits with 4.2 million synapses (2.29 MB), where 5.01 would do, but
  4.99 with 4.3 million (1.93 MB). Always taking the smallest tree would remove that step, and lists
  in such brains would take 1.4 to 2.2 times as long.
- **Should the generator serve brains far larger than an insect's?** It accepts 2^32 neurons, but
  would need about 70 GB for them, however few the synapses. Drawing hubs without a table of neurons
  would avoid that, but would change the list that every seed gives.

## Rules that must always hold
1. A neuron's outputs are exactly those that a plain search of my list finds.
2. A neuron's inputs are exactly those that a plain search of my list finds.
3. A connection is reported only if it's in my list, in that direction, and always if it is.
4. A connection that I list several times counts once, and the order of my list doesn't matter.
5. Padding never creates a neuron or a link.
6. A few million connections among a hundred thousand neurons build in seconds, and the full matrix is
   never formed.
7. The wiring is kept once, and tightly clustered wiring takes a few bits per connection.

## Other rules
- A neuron may feed itself, and is then among both its own inputs and its own outputs.
- A brain may have no connections, or no neurons.
- If a list names several unknown neurons, the failure names the first, taking a source before its
  target.
- The same anatomy and seed always generate the same list.
