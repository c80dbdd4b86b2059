type Pick = Int where 0 <= it < 8

// A claim's parents are runs of the earlier claims, and `holds` picks its names.
data Sketch { runs: List<(Pick, Pick)>, is_root: Bool, holds: Pick }
type Sketches = List<Sketch> where 1 <= it.size <= 8

const barred_pick = 7
const name_lists: List<List<Text>> = [[], ["x"], ["y"], [], ["x", "x"], ["z"], ["x", "y"], ["y"]]

fn graph_of(sketches: [Sketch]) -> Graph {
  var graph = Graph.new()
  for at, sketch in sketches {
    parents = sketch.runs.first_items(min(at, 2)).map(((one, other)) => {
      Run { start: min(one % at, other % at), end: max(one % at, other % at) + 1 }
    })

    graph.add(Node { is_root: sketch.is_root or parents.is_empty(), parents })
  }

  graph
}

fn every_chain(graph: Graph, from: Size) -> List<List<Size>> {
  var found = List<List<Size>>(), chain = graph.first_chain(from)
  while not chain.is_empty() {
    found.push(chain)
    graph.advance_chain(edit chain)
  }

  found
}

test "a clash is found just where a list of every chain has one" (sketches: Sketches) {
  (graph, from) = (graph_of(sketches), sketches.size - 1)
  barred = sketches.map(sketch => sketch.holds == barred_pick)
  var names = List.filled(sketches.size, Names.no_name)
  for at, sketch in sketches {
    for name in name_lists[sketch.holds] { names[at] = names[at].add(name) }
  }

  clashing = every_chain(graph, from).filter(chain => {
    not chain.any(at => barred[at])
      and Set.of(chain.flat_map(at => copy name_lists[sketches[at].holds])).size > 1
  })

  if find(graph, from, barred, names) is some(found) {
    expect clashing.has(found.chain)
    expect found.parents == Set.of(clashing.filter_map(chain => chain.get(1))).keys().sorted()
  } else {
    expect clashing == []
  }
}

test "names in different alternatives don't clash until a later claim has one" {
  var graph = Graph.new()
  for _ in 0..2 { graph.add(Node { parents: [], is_root: true }) }
  graph.add(Node { parents: [Run { start: 0, end: 2 }], is_root: false })

  barred = [false, false, false]
  expect find(graph, 2, barred, [:one("x"), :one("y"), :no_name]) is none
  expect find(graph, 2, barred, [:one("x"), :one("y"), :one("x")])
    == Gap { chain: [2, 1], parents: [1] }
  expect find(graph, 2, [false, true, false], [:one("x"), :one("y"), :one("x")]) is none
}

test "2 to the 998th chains are searched at once" {
  var graph = Graph.new()
  graph.add(Node { parents: [], is_root: true })
  for at in 1..1000 {
    graph.add(Node { parents: [Run { start: 0, end: at }], is_root: false })
  }

  barred = List.filled(1000, false)
  var names = List.filled(1000, Names.one("x"))
  expect find(graph, 999, barred, names) is none
  names[997] = :one("y")
  expect find(graph, 999, barred, names) == Gap { chain: [999, 997, 0], parents: [997, 998] }
}
