// Plain adjacency lists, for working out an arrangement. They're only kept during a build. What a
// vertex stands for is up to the caller: a neuron, or a whole cluster of them.

pub type Vertex = u32
pub type VertexCount = Int where 0 <= it <= 1 << 32

// A graph's edges as they're gathered, in any order and with any repeats.
pub type Edges { pub readonly vertex_count: VertexCount, outputs: List<List<Vertex>> }
  claim fit(@outputs, @vertex_count)

// Each list is ascending and has no repeats, so the order and repeats of the edges can't affect
// anything that's worked out from these.
pub type Graph {
  pub readonly vertex_count: VertexCount,
  pub readonly outputs: List<List<Vertex>>,
  pub readonly inputs: List<List<Vertex>>,
}
  claim fit(@outputs, @vertex_count), fit(@inputs, @vertex_count)

spec fn fit(lists: [List<Vertex>], vertex_count: Int) -> Bool {
  lists.size == vertex_count and every list in lists {
    every vertex in list { vertex < vertex_count }
  }
}

pub fn Edges.new(vertex_count: VertexCount) -> Edges {
  claim result.vertex_count == vertex_count

  Edges { vertex_count, outputs: List.filled(vertex_count, List<Vertex>()) }
}

// A vertex isn't its own neighbor, since feeding itself says nothing of where it belongs.
pub inline fn Edges.add(edit self, source: Vertex, target: Vertex) {
  proved require source < @vertex_count, target < @vertex_count
  claim @vertex_count == old @vertex_count

  if source != target { @outputs[source].push(target) }
}

pub fn Graph.new(take edges: Edges) -> Graph {
  claim result.vertex_count == old edges.vertex_count

  vertex_count = edges.vertex_count
  var outputs = take edges.outputs, inputs = List.filled(vertex_count, List<Vertex>())
  for source, edit targets in outputs {
    invariant fit(outputs, vertex_count), fit(inputs, vertex_count)

    targets.sort()
    targets.dedup()
    for target in targets { inputs[target].push(u32(source)) }
  }

  Graph { vertex_count, outputs, inputs }
}

// Returns the same graph, but with no edges to or from these vertices.
pub fn Graph.without(take self, is_left_out: [Bool]) -> Graph {
  proved require is_left_out.size == @vertex_count
  claim result.vertex_count == old @vertex_count

  leave_out(edit @outputs, is_left_out)
  leave_out(edit @inputs, is_left_out)
  self
}

fn leave_out(edit lists: [List<Vertex>], is_left_out: [Bool]) {
  proved require fit(lists, is_left_out.size)
  claim fit(lists, is_left_out.size)

  for vertex, edit list in lists {
    if is_left_out[vertex] { list.clear() } else { list.retain(other => not is_left_out[other]) }
  }
}

// How many edges a vertex has, in either direction.
pub fn Graph.degree(self, vertex: Size) -> F64 {
  proved require vertex < @vertex_count

  F64(@outputs[vertex].size + @inputs[vertex].size)
}

// The total of all the vertices' degrees.
pub fn Graph.volume(self) -> F64 { 2.0 * @outputs.sum(list => F64(list.size)) }
