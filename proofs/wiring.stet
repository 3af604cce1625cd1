part of wiring

proof fn cell_is_the_connection(connections: [Connection], source: Neuron, target: Neuron) {
  claim cells_of(connections).has(z_order.cell(source, target))
    == connections.has(Connection { source, target })

  prove every at, cell in cells_of(connections) {
    (cell == z_order.cell(source, target)) == (connections[at] == Connection { source, target })
  } by {
    z_order.cells_are_distinct(source, target, connections[at].source, connections[at].target)
  }
}

proof fn cells_count_the_connections(connections: [Connection], count: Int) {
  require 0 <= count <= connections.size
  claim occupied_count(cells_of(connections[..count]), 0)
    == range_list(0, count).count(at => not connections[..at].has(connections[at]))
  decreases count

  if count > 0 {
    (earlier, last) = (connections[..count - 1], connections[count - 1])
    cells_count_the_connections(connections, count - 1)
    cell_is_the_connection(earlier, last.source, last.target)
    model.a_repeat_counts_once(cells_of(earlier), z_order.cell(last.source, last.target))
  }
}

proof fn cells_are_the_connections(connections: [Connection]) {
  claim every source: Neuron {
    every target: Neuron {
      cells_of(connections).has(z_order.cell(source, target))
        == connections.has(Connection { source, target })
    }
  } by {
    cell_is_the_connection(connections, source, target)
  }
}
