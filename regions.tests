import random
import ./fixtures/brains { link }
import ./same_trees { expect_same }

fn plain_tree(height: Height, connections: [Connection]) -> Quadtree {
  Quadtree.of_cells(height, connections.map(each => z_order.cell(each.source, each.target)))
}

// Most connections are near the diagonal, so that some regions are crowded and others are empty.
fn lumpy(neuron_count: NeuronCount, count: Size) -> List<Connection> {
  var rng = random.new(count)
  List.filled_by(count, _ => {
    source = rng.below(neuron_count)
    target = if rng.chance(0.9) {
      (source + rng.below(5)) % neuron_count
    } else {
      rng.below(neuron_count)
    }

    link(source, target)
  })
}

test "regions make the plain tree, for small and large brains" {
  height = each(4, 5, 6, 7, 11, 22, 23, 32)
  connections = lumpy(1 << height, each(0, 1, 2000))
  expect_same(by_regions(height, 1 << height, connections, 300), plain_tree(height, connections))
}

test "a list is built the same way on both sides of being long" {
  connections = lumpy(3000, each(long_list - 1, long_list, long_list + 1))
  expect_same(quadtree_of(12, 3000, connections), plain_tree(12, connections))
}

test "a refusal names the list's first unknown neuron, whichever stretch it's in" {
  var connections = lumpy(100, 1000)
  first = each(0, 299, 300, 998)
  connections[999] = Connection { source: 500, target: 0 }
  connections[first] =
    each(Connection { source: 100, target: 900 }, Connection { source: 0, target: 100 })
  expect by_regions(7, 100, connections, 300) fails UnknownNeuron { neuron: 100, neuron_count: 100 }
}
