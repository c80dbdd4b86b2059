// The lemmas behind the claims about chains.
part of chains

proof fn bare_chain_is_lacking(
  graph: Graph,
  introduces: [Bool],
  lacking: [Size],
  from: Size,
  chain: [Size],
) {
  require lists_lacking(graph.nodes, introduces, lacking, introduces.size), from < introduces.size
  claim if is_chain(graph.nodes, from, chain) and not has_introduction(chain, introduces) {
    lacking.has(from)
  }

  if is_chain(graph.nodes, from, chain) and chain.size > 1 {
    bare_chain_is_lacking(graph, introduces, lacking, chain[1], chain[1..])
  }
}

// Returns a chain that stays among the claims that lack a phrase.
spec fn bare_chain(nodes: [Node], lacking: [Size], from: Size) -> [Size] {
  decreases from

  if from >= nodes.size { return [from] }
  parent = lacking.first_where(at => at < from and builds_on(nodes[from], at)) else return [from]
  [from] + bare_chain(nodes, lacking, parent)
}

proof fn lacking_has_bare_chain(graph: Graph, introduces: [Bool], lacking: [Size], from: Size) {
  require lists_lacking(graph.nodes, introduces, lacking, introduces.size), lacking.has(from)
  claim is_chain(graph.nodes, from, bare_chain(graph.nodes, lacking, from))
  claim not has_introduction(bare_chain(graph.nodes, lacking, from), introduces)
  claim bare_chain(graph.nodes, lacking, from).size <= from + 1
  decreases from

  if lacking.first_where(at => at < from and builds_on(graph.nodes[from], at)) is some(parent) {
    lacking_has_bare_chain(graph, introduces, lacking, parent)
  }
}

proof fn lacking_parents_are_bare(
  graph: Graph,
  introduces: [Bool],
  lacking: [Size],
  from: Size,
  parent: Size,
) {
  require lists_lacking(graph.nodes, introduces, lacking, introduces.size), lacking.has(from)
  claim (lacking.has(parent) and builds_on(graph.nodes[from], parent))
    == is_bare_through(graph.nodes, introduces, from, parent)

  if lacking.has(parent) and builds_on(graph.nodes[from], parent) {
    lacking_has_bare_chain(graph, introduces, lacking, parent)
    spec chain = [from] + bare_chain(graph.nodes, lacking, parent)
    prove is_chain(graph.nodes, from, chain)
      and not has_introduction(chain, introduces)
      and chain[1] == parent
  }

  prove every chain: List<Size> {
    if is_chain(graph.nodes, from, chain)
        and chain.size > 1
        and not has_introduction(chain, introduces) {
      lacking.has(chain[1])
    }
  } by {
    bare_chain_is_lacking(graph, introduces, lacking, chain[1], chain[1..])
  }
}

// Whether some chain from `from` comes to `at` before it has met an introduction.
spec fn is_reached(nodes: [Node], introduces: [Bool], from: Int, at: Int) -> Bool {
  decreases from - at

  0 <= at <= from < min(nodes.size, introduces.size)
    and (at == from or any child in at + 1..from + 1 {
      is_reached(nodes, introduces, from, child)
        and not introduces[child]
        and builds_on(nodes[child], at)
    })
}

// The same, but counting only the steps from the claims at `start` and after.
spec fn is_reached_from(
  nodes: [Node],
  introduces: [Bool],
  from: Int,
  start: Size,
  at: Int,
) -> Bool {
  at == from or any child in start..from + 1 {
    is_reached(nodes, introduces, from, child)
      and not introduces[child]
      and builds_on(nodes[child], at)
  }
}

// Whether `at` is in one of the runs that end by `last_end`.
spec fn is_covered(lowest_start: [Int], last_end: Int, at: Size) -> Bool {
  any end in at + 1..last_end + 1 { end < lowest_start.size and lowest_start[end] <= at }
}

proof fn sources_are_reached(graph: Graph, introduces: [Bool], from: Size, source: Size) {
  require introduces.size == from + 1 and from < graph.nodes.size
  claim is_source(graph.nodes, introduces, from, source)
    == (is_reached(graph.nodes, introduces, from, source) and introduces[source])

  prove every chain: List<Size> {
    every i in 0..chain.size {
      if is_chain(graph.nodes, from, chain) and not has_introduction(chain[..i], introduces) {
        is_reached(graph.nodes, introduces, from, chain[i])
      }
    }
  } by {
    bare_start_is_reached(graph, introduces, from, chain, i)
  }

  if is_reached(graph.nodes, introduces, from, source) and introduces[source] {
    has_any_chain(graph, source)
    reached_has_chain(graph, introduces, from, source, any_chain(graph.nodes, source), 0)
  }
}

proof fn bare_start_is_reached(
  graph: Graph,
  introduces: [Bool],
  from: Size,
  chain: [Size],
  i: Size,
) {
  require introduces.size == from + 1, is_chain(graph.nodes, from, chain), i < chain.size
  require not has_introduction(chain[..i], introduces)
  claim is_reached(graph.nodes, introduces, from, chain[i])
  decreases i

  if i > 0 { bare_start_is_reached(graph, introduces, from, chain, i - 1) }
}

// Returns one of a claim's chains.
spec fn any_chain(nodes: [Node], from: Size) -> [Size] {
  decreases from

  if from >= nodes.size or nodes[from].is_root { return [from] }
  run = nodes[from].parents.first() else return [from]
  if run.start < from { [from] + any_chain(nodes, run.start) } else { [from] }
}

proof fn has_any_chain(graph: Graph, from: Size) {
  require from < graph.nodes.size
  claim is_chain(graph.nodes, from, any_chain(graph.nodes, from))
  claim any_chain(graph.nodes, from).size <= from + 1
  decreases from

  if not graph.nodes[from].is_root { has_any_chain(graph, graph.nodes[from].parents[0].start) }
}

// Extends a chain from `at` back to `from`, by the claims that it was reached through.
proof fn reached_has_chain(
  graph: Graph,
  introduces: [Bool],
  from: Size,
  at: Size,
  chain: [Size],
  i: Size,
) {
  require is_reached(graph.nodes, introduces, from, at), is_chain(graph.nodes, at, chain)
  require i < chain.size <= at + 1, chain[i] < introduces.size, introduces[chain[i]]
  require not has_introduction(chain[..i], introduces)
  claim is_source(graph.nodes, introduces, from, chain[i])
  decreases from - at

  prove every child in at + 1..from + 1 {
    if is_reached(graph.nodes, introduces, from, child)
        and not introduces[child]
        and builds_on(graph.nodes[child], at) {
      is_source(graph.nodes, introduces, from, chain[i])
    }
  } by {
    reached_has_chain(graph, introduces, from, child, [child] + chain, i + 1)
  }
}

// No chain comes between two ways to go on from a path, if there's no parent between them.
proof fn skips_no_chain(
  nodes: [Node],
  from: Int,
  path: [Size],
  lowest: Size,
  parent: Size,
  other: [Size],
) {
  require is_path(nodes, from, path), is_chain(nodes, from, other), lowest <= parent
  require every at in lowest..parent { not builds_on(nodes[path[path.size - 1]], at) }
  claim comes_before(other, path + [parent]) == comes_before(other, path + [lowest])
}

// A walk hasn't passed the chain that it's at.
pub proof fn is_not_before_itself(chain: [Size], start: [Size]) {
  require start.is_prefix_of(chain)
  claim not comes_before(chain, start)
}
