// The lemmas behind the claims about chains.
part of chains

proof fn bare_chain_is_lacking(
  graph: Graph,
  introduces: [Bool],
  lacking: [Size],
  from: Size,
  chain: [Size],
) {
  require lists_lacking(graph.nodes, introduces, lacking, introduces.size), from < introduces.size
  claim if is_chain(graph.nodes, from, chain) and not has_introduction(chain, introduces) {
    lacking.has(from)
  }

  if is_chain(graph.nodes, from, chain) and chain.size > 1 {
    bare_chain_is_lacking(graph, introduces, lacking, chain[1], chain[1..])
  }
}

// Returns a chain that stays among the claims that lack a phrase.
spec fn bare_chain(nodes: [Node], lacking: [Size], from: Size) -> [Size] {
  decreases from

  if from >= nodes.size { return [from] }
  parent = lacking.first_where(at => at < from and builds_on(nodes[from], at)) else return [from]
  [from] + bare_chain(nodes, lacking, parent)
}

proof fn lacking_has_bare_chain(graph: Graph, introduces: [Bool], lacking: [Size], from: Size) {
  require lists_lacking(graph.nodes, introduces, lacking, introduces.size), lacking.has(from)
  claim is_chain(graph.nodes, from, bare_chain(graph.nodes, lacking, from))
  claim not has_introduction(bare_chain(graph.nodes, lacking, from), introduces)
  claim bare_chain(graph.nodes, lacking, from).size <= from + 1
  decreases from

  if lacking.first_where(at => at < from and builds_on(graph.nodes[from], at)) is some(parent) {
    lacking_has_bare_chain(graph, introduces, lacking, parent)
  }
}

proof fn lacking_parents_are_bare(
  graph: Graph,
  introduces: [Bool],
  lacking: [Size],
  from: Size,
  parent: Size,
) {
  require lists_lacking(graph.nodes, introduces, lacking, introduces.size), lacking.has(from)
  claim (lacking.has(parent) and builds_on(graph.nodes[from], parent))
    == is_bare_through(graph.nodes, introduces, from, parent)

  if lacking.has(parent) and builds_on(graph.nodes[from], parent) {
    lacking_has_bare_chain(graph, introduces, lacking, parent)
    spec chain = [from] + bare_chain(graph.nodes, lacking, parent)
    prove is_chain(graph.nodes, from, chain)
      and not has_introduction(chain, introduces)
      and chain[1] == parent
    name_bare_chain(graph.nodes, introduces, from, chain)
  }

  prove every chain: List<Size> {
    if is_chain(graph.nodes, from, chain)
        and chain.size > 1
        and not has_introduction(chain, introduces) {
      lacking.has(chain[1])
    }
  } by {
    bare_chain_is_lacking(graph, introduces, lacking, chain[1], chain[1..])
  }
}

proof fn name_bare_chain(nodes: [Node], introduces: [Bool], from: Size, chain: [Size]) {
  require 1 < chain.size <= 1 << 48,
    is_chain(nodes, from, chain),
    not has_introduction(chain, introduces)
  claim is_bare_through(nodes, introduces, from, chain[1])
}
