// Each item lists a claim's parents, and one with none is a root.
fn graph_of(parents: [List<Size>]) -> Graph {
  require every at, each in parents { each.all(parent => parent < at) }

  var graph = Graph.new()
  for each in parents {
    graph.add(Node {
      parents: each.map(at => Run { start: at, end: at + 1 }),
      is_root: each.is_empty(),
    })
  }

  graph
}

test "one alternative that lacks the phrase is enough for a gap" {
  graph = graph_of([[], [0], [0], [1, 2]])
  expect graph.find_gap(3, [false, true, false, false]) == Gap { chain: [3, 2, 0], parents: [2] }
  expect graph.find_gap(3, [false, false, false, false])
    == Gap { chain: [3, 1, 0], parents: [1, 2] }
  expect graph.find_gap(3, [false, true, true, false]) is none
  expect graph.find_gap(3, [true, false, false, false]) is none
}

test "2 to the 998th chains are traced at once" {
  var graph = graph_of([[]])
  for at in 1..1000 {
    graph.add(Node { parents: [Run { start: 0, end: at }], is_root: false })
  }

  expect graph.find_gap(999, List.filled_by(1000, at => at == 0)) is none
  expect graph.find_gap(999, List.filled_by(1000, at => at > 0 and at < 999))?.chain == [999, 0]
}

test "each chain's source is the introduction nearest to the claim" {
  graph = graph_of([[], [0], [0], [], [1, 2]])
  expect graph.find_sources(4, [true, true, false, true, false]) == [0, 1]
  expect graph.find_sources(4, [true, true, true, true, false]) == [1, 2]
  expect graph.find_sources(4, [true, true, true, true, true]) == [4]
}
