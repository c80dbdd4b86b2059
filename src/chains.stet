// Which claims build on which, and whether every chain of them introduces a phrase.
//
// Claims are named by position. A chain starts at the claim in question and goes from each claim to
// one of its parents. Their number can double with each claim, so nothing here lists them all.
import ./numbering { Numbering, Run, names_only_earlier, points_at }
import ./references { Target }

part proofs/chains

// A chain may end at a claim that `is_root`: one that refers to no other, or that has a faulty
// reference as one of its alternatives.
pub data Node { parents: List<Run>, is_root: Bool }

pub type Graph { pub readonly nodes: List<Node> = [] }
  // A claim only builds on earlier ones, and every chain has somewhere to end.
  claim every at in 0..@nodes.size { fits(@nodes[at], at) }

pub spec fn fits(node: Node, at: Int) -> Bool {
  (node.is_root or node.parents.size > 0)
    and every run in node.parents { run.start < run.end <= at }
}

pub fn Graph.new() -> Graph { Graph {} }

pub fn Graph.add(edit self, take node: Node) {
  proved require fits(node, @nodes.size)
  claim @nodes == old @nodes + [node]

  @nodes.push(node)
}

pub spec fn builds_on(node: Node, parent: Int) -> Bool {
  any run in node.parents { run.start <= parent < run.end }
}

// Whether this is the node for the claim at position `own`, whose references have these targets.
pub spec fn is_node_of(node: Node, numbers: [Int], own: Size, targets: [Target]) -> Bool {
  own < numbers.size
    and (every at: Int {
      builds_on(node, at)
        == (at < own and any target in targets { points_at(numbers, own, target, at) })
    })
    and node.is_root
      == (targets.size == 0
        or any target in targets { not names_only_earlier(numbers, own, target) })
}

pub fn Node.of(numbering: Numbering, own: Size, targets: [Target]) -> Node {
  require own < numbering.numbers.size
  claim fits(result, own)
  claim is_node_of(result, numbering.numbers, own, targets)

  var parents = List<Run>()
  for target in targets {
    run = numbering.targets(own, target)
    end = min(run.end, own)
    if run.start < end { parents.push(Run { start: run.start, end }) }
  }

  is_root = targets.is_empty() or not targets.all(target => numbering.is_sound(own, target))
  Node { parents, is_root }
}

pub spec fn is_chain(nodes: [Node], from: Int, chain: [Size]) -> Bool {
  is_path(nodes, from, chain) and nodes[chain[chain.size - 1]].is_root
}

// A path is the start of a chain.
pub spec fn is_path(nodes: [Node], from: Int, chain: [Size]) -> Bool {
  chain.size > 0
    and chain[0] == from
    and (every at in chain { at < nodes.size })
    and (every i in 1..chain.size { builds_on(nodes[chain[i - 1]], chain[i]) })
}

pub spec fn has_introduction(chain: [Size], introduces: [Bool]) -> Bool {
  any at in chain { at < introduces.size and introduces[at] }
}

// Whether some chain that goes from a claim straight to `parent` has no introduction.
pub spec fn is_bare_through(nodes: [Node], introduces: [Bool], from: Int, parent: Int) -> Bool {
  any chain: List<Size> {
    is_chain(nodes, from, chain)
      and chain.size > 1
      and chain[1] == parent
      and not has_introduction(chain, introduces)
  }
}

// One chain that lacks a phrase, or a clear basis for it, and each parent that has such a chain.
pub data Gap { chain: List<Size>, parents: List<Size> }

// `introduces` says which claims introduce the phrase, up to and including the one at `from`.
// Returns none if every chain does.
pub fn Graph.find_gap(self, from: Size, introduces: [Bool]) -> Gap? {
  require introduces.size == from + 1 and from < @nodes.size
  claim if result is none {
    every chain: List<Size> {
      if is_chain(@nodes, from, chain) { has_introduction(chain, introduces) }
    }
  }

  claim if result is some(gap) {
    is_chain(@nodes, from, gap.chain) and not has_introduction(gap.chain, introduces)
  }

  claim if result is some(gap) {
    rises(gap.parents) and every parent: Size {
      gap.parents.has(parent) == is_bare_through(@nodes, introduces, from, parent)
    }
  }

  lacking = @find_lacking(introduces)
  if lacking.last() != from {
    prove every chain: List<Size> {
      if is_chain(@nodes, from, chain) { has_introduction(chain, introduces) }
    } by {
      bare_chain_is_lacking(self, introduces, lacking, from, chain)
    }

    return none
  }

  var chain: List<Size> = [from], at = from
  while lacking_parent(@nodes[at], lacking) is some(parent) {
    // The chain so far is a real one, and goes only through claims that lack the phrase.
    invariant is_path(@nodes, from, chain) and chain[chain.size - 1] == at
    invariant every link in chain { lacking.has(link) }

    chain.push(parent)
    at = parent
  }

  parents = lacking.filter(parent => @nodes[from].has_parent(parent))
  prove every parent: Size {
    parents.has(parent) == is_bare_through(@nodes, introduces, from, parent)
  } by {
    lacking_parents_are_bare(self, introduces, lacking, from, parent)
  }

  Gap { chain, parents }
}

// Whether `source` is the first claim on some chain from `from` that introduces the phrase.
pub spec fn is_source(nodes: [Node], introduces: [Bool], from: Int, source: Int) -> Bool {
  0 <= source < introduces.size and introduces[source] and any chain: List<Size> {
    is_chain(nodes, from, chain) and any i in 0..chain.size {
      chain[i] == source and not has_introduction(chain[..i], introduces)
    }
  }
}

// Returns the claims where a chain from `from` first meets an introduction, earliest first.
pub fn Graph.find_sources(self, from: Size, introduces: [Bool]) -> List<Size> {
  require introduces.size == from + 1 and from < @nodes.size
  claim rises(result)
  claim every source: Size {
    result.has(source) == is_source(@nodes, introduces, from, source)
  } by {
    sources_are_reached(self, introduces, from, source)
  }

  // `lowest_start[end]` is the start of the longest run that has been reached and has that end.
  var lowest_start = List.filled(from + 2, from + 1)
  var reached_from = from + 1
  var sources = List<Size>()
  lowest_start[from + 1] = from
  for at in reverse 0..from + 1 {
    // The runs that have been reached cover just the claims that those from `at` on lead to.
    invariant lowest_start.size == from + 2
    invariant every earlier in 0..at {
      (reached_from <= earlier or is_covered(lowest_start, at, earlier))
        == is_reached_from(@nodes, introduces, from, at, earlier)
    }

    invariant every i in 0..sources.size {
      at <= sources[i] <= from and every j in 0..i { sources[j] > sources[i] }
    }

    invariant every later in at..from + 1 {
      sources.has(later) == (introduces[later] and is_reached(@nodes, introduces, from, later))
    }

    reached_from = min(reached_from, lowest_start[at + 1])
    if at < reached_from { continue }
    if introduces[at] {
      sources.push(at)
    } else {
      spec before = lowest_start
      for index, run in @nodes[at].parents {
        invariant every earlier in 0..at {
          is_covered(lowest_start, at, earlier)
            == (is_covered(before, at, earlier)
              or any done in @nodes[at].parents[..index] { done.start <= earlier < done.end })
        }

        lowest_start[run.end] = min(lowest_start[run.end], run.start)
      }
    }
  }

  sources.reversed()
}

// Whether `chain` is ahead of `other` in dictionary order.
pub spec fn comes_before(chain: [Size], other: [Size]) -> Bool {
  last = other.last() else return false
  start = other[..other.size - 1]
  comes_before(chain, start)
    or (start.is_prefix_of(chain) and (chain.size == start.size or chain[start.size] < last))
}

// Whether a walk through the chains has passed `chain` once it's at `next`, which is empty at the
// end.
pub spec fn is_passed(chain: [Size], next: [Size]) -> Bool {
  next.size == 0 or comes_before(chain, next)
}

// Returns the first of a claim's chains. `advance_chain` gives the others.
pub fn Graph.first_chain(self, from: Size) -> List<Size> {
  require from < @nodes.size
  claim is_chain(@nodes, from, result)
  claim every other: List<Size> {
    not (is_chain(@nodes, from, other) and is_passed(other, result))
  }

  var chain: List<Size> = [from]
  @extend_to_root(edit chain)
  chain
}

// Changes a chain to the next in dictionary order, or empties it if it was the last.
pub fn Graph.advance_chain(self, edit chain: List<Size>) {
  proved require chain.size > 0 and is_chain(@nodes, chain[0], chain)
  claim terminates
  claim chain.size == 0 or is_chain(@nodes, (old chain)[0], chain)

  // It passes the chain that it was at, and skips no other.
  claim every other: List<Size> {
    if is_chain(@nodes, (old chain)[0], other) {
      is_passed(other, chain) == (is_passed(other, old chain) or other == old chain)
    }
  }

  spec from = chain[0]
  spec given = chain
  var lowest = 0

  while chain.last() is some(last) {
    // The next chain is the first that isn't ahead of `chain + [lowest]`.
    invariant chain.size == 0 or is_path(@nodes, from, chain)
    invariant every other: List<Size> {
      if is_chain(@nodes, from, other) {
        comes_before(other, chain + [lowest]) == (comes_before(other, given) or other == given)
      }
    }

    decreases chain.size

    if @nodes[last].parent_from(lowest) is some(parent) {
      // No chain is skipped, since there's no parent between `lowest` and this one.
      prove every other: List<Size> {
        if is_chain(@nodes, from, other) {
          comes_before(other, chain + [parent]) == comes_before(other, chain + [lowest])
        }
      } by {
        skips_no_chain(@nodes, from, chain, lowest, parent, other)
      }

      chain.push(parent)
      return @extend_to_root(edit chain)
    }

    lowest = last + 1
    _ = chain.pop()
  }
}

// Makes the start of a chain into the first chain that starts that way.
fn Graph.extend_to_root(self, edit chain: List<Size>) {
  proved require chain.size > 0 and is_path(@nodes, chain[0], chain)
  claim terminates
  claim is_chain(@nodes, (old chain)[0], chain)
  claim every other: List<Size> {
    if is_chain(@nodes, (old chain)[0], other) {
      comes_before(other, chain) == comes_before(other, old chain)
    }
  }

  spec from = chain[0]
  loop {
    invariant is_path(@nodes, from, chain)

    decreases chain[chain.size - 1]

    node = @nodes[chain[chain.size - 1]]
    if node.is_root { return }
    parent = node.parent_from(0) else panic("a claim that isn't a root has a parent")

    chain.push(parent)
  }
}

// Returns the earliest parent whose position is at least `lowest`.
fn Node.parent_from(self, lowest: Size) -> Size? {
  proved require every run in @parents { run.start < run.end }
  claim if result is some(parent) { lowest <= parent and builds_on(self, parent) }
  claim every at: Size {
    if lowest <= at and builds_on(self, at) { result is some(parent) and parent <= at }
  }

  @parents.filter_map(run => if lowest < run.end { max(run.start, lowest) } else { none }).min()
}

pub fn Node.has_parent(self, at: Size) -> Bool { @parents.any(run => run.start <= at < run.end) }

pub spec fn rises(positions: [Size]) -> Bool {
  every i in 0..positions.size {
    every j in 0..i { positions[j] < positions[i] }
  }
}

// A claim lacks a phrase if it doesn't introduce it, and is a root or has a parent that lacks it.
spec fn lists_lacking(nodes: [Node], introduces: [Bool], lacking: [Size], end: Int) -> Bool {
  end <= nodes.size
    and end <= introduces.size
    and (every at in lacking { at < end })
    and every at in 0..end {
      lacking.has(at)
        == (not introduces[at]
          and (nodes[at].is_root or any parent in lacking { builds_on(nodes[at], parent) }))
    }
}

// Returns the claims that have a chain with no introduction, in order.
fn Graph.find_lacking(self, introduces: [Bool]) -> List<Size> {
  require introduces.size <= @nodes.size
  claim rises(result) and lists_lacking(@nodes, introduces, result, introduces.size)

  var lacking = List<Size>()
  for at in 0..introduces.size {
    // Parents come earlier, so what has been found for the claims before `at` is final.
    invariant rises(lacking) and lists_lacking(@nodes, introduces, lacking, at)

    node = @nodes[at]
    if not introduces[at] and (node.is_root or lacking_parent(node, lacking) is not none) {
      lacking.push(at)
    }
  }

  lacking
}

// This takes the earliest parent in a run, which tends to give the shortest chain.
fn lacking_parent(node: Node, lacking: [Size]) -> Size? {
  proved require rises(lacking)
  claim if result is some(parent) {
    lacking.has(parent) and builds_on(node, parent)
  } else {
    every parent in lacking { not builds_on(node, parent) }
  }

  for run in node.parents {
    if lacking.get(lacking.partition_point(at => at < run.start)) is some(parent)
        and parent < run.end {
      return parent
    }
  }

  none
}
