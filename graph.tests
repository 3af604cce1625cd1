fn graph_of(vertex_count: VertexCount, pairs: [(Vertex, Vertex)]) -> Graph {
  var edges = Edges.new(vertex_count)
  for (source, target) in pairs { edges.add(source, target) }
  Graph.new(edges)
}

test "neighbors are ascending and once each, and leave out the vertex itself" {
  graph = graph_of(5, [(4, 1), (3, 1), (1, 3), (1, 0), (2, 2), (3, 1)])
  expect graph.outputs == [[], [0, 3], [], [1], [1]]
  expect graph.inputs == [[1], [3, 4], [], [1], []]
  expect graph.degree(1) == 4.0 and graph.degree(2) == 0.0
  expect graph.volume() == 8.0
}
