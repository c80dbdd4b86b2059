// The terms and lemmas behind the claims about clashes.
part of clashes

spec fn Survey.is_summarized(self) -> Bool {
  @summaries.size == @offers.size + 1
    and @summaries[@offers.size].since(@offers.size) is :no_chain
    and every end in 0..@summaries.size { summarizes(@summaries[end], @offers, end) }
}

spec fn summarizes(summary: Summary, offers: [Offer], end: Size) -> Bool {
  end <= offers.size and every start in 0..end {
    every need: Need {
      summary.since(start).meets(need) == is_met_in(offers, start, end, need)
    }
  }
}

spec fn is_met_in(offers: [Offer], start: Size, end: Size, need: Need) -> Bool {
  any at in start..end { at < offers.size and offers[at].meets(need) }
}

// Whether a chain that has come to this claim can end there or go on, so as to meet a need.
spec fn can_go_on(node: Node, offers: [Offer], need: Need) -> Bool {
  (node.is_root and need is :nothing)
    or any parent in 0..offers.size { builds_on(node, parent) and offers[parent].meets(need) }
}

proof fn runs_have_parents(survey: Survey, node: Node, need: Need) {
  require survey.is_summarized(), chains.fits(node, survey.offers.size)
  claim (any i in 0..node.parents.size { survey.of_run(node.parents[i]).meets(need) })
    == any parent in 0..survey.offers.size {
      builds_on(node, parent) and survey.offers[parent].meets(need)
    }

  prove every run in node.parents {
    survey.of_run(run).meets(need) == is_met_in(survey.offers, run.start, run.end, need)
  }
}

spec fn are_offers(nodes: [Node], barred: [Bool], names: [Names], offers: [Offer]) -> Bool {
  offers.size <= min(nodes.size, min(barred.size, names.size)) and every at in 0..offers.size {
    every need: Need {
      offers[at].meets(need)
        == (not barred[at] and can_go_on(nodes[at], offers, need.after(names[at])))
    }
  }
}

spec fn has_needed(chain: [Size], names: [Names], need: Need) -> Bool {
  match need {
    :two => has_two(chain, names)
    :other_than(name) => has_other(chain, names, name)
    :nothing => true
  }
}

proof fn rest_has_needed(chain: [Size], names: [Names], need: Need) {
  require chain.size > 0 and chain[0] < names.size
  claim has_needed(chain, names, need) == has_needed(chain[1..], names, need.after(names[chain[0]]))
}

spec fn is_fit(
  nodes: [Node],
  barred: [Bool],
  names: [Names],
  from: Int,
  chain: [Size],
  need: Need,
) -> Bool {
  is_chain(nodes, from, chain)
    and not has_introduction(chain, barred)
    and has_needed(chain, names, need)
}

proof fn chain_is_offered(
  graph: Graph,
  barred: [Bool],
  names: [Names],
  offers: [Offer],
  from: Size,
  chain: [Size],
  need: Need,
) {
  require are_offers(graph.nodes, barred, names, offers), from < offers.size
  claim if is_fit(graph.nodes, barred, names, from, chain, need) { offers[from].meets(need) }
  decreases from

  if is_fit(graph.nodes, barred, names, from, chain, need) and chain.size > 1 {
    chain_is_offered(graph, barred, names, offers, chain[1], chain[1..], need.after(names[from]))
  }
}

// Returns a chain that meets a need, if the claim offers one.
spec fn offered_chain(
  nodes: [Node],
  names: [Names],
  offers: [Offer],
  from: Size,
  need: Need,
) -> [Size] {
  decreases from

  if from >= min(nodes.size, min(names.size, offers.size)) { return [from] }
  rest = need.after(names[from])
  parent = next_parent(nodes[from], offers, from, rest) else return [from]
  [from] + offered_chain(nodes, names, offers, parent, rest)
}

// Returns the last parent before `end` that meets a need.
spec fn next_parent(node: Node, offers: [Offer], end: Size, need: Need) -> Size? {
  require end <= offers.size
  claim if result is some(parent) {
    parent < end and builds_on(node, parent) and offers[parent].meets(need)
  } else {
    every at in 0..end { not (builds_on(node, at) and offers[at].meets(need)) }
  }

  decreases end

  if end == 0 { return none }
  if builds_on(node, end - 1) and offers[end - 1].meets(need) { return end - 1 }
  next_parent(node, offers, end - 1, need)
}

proof fn offer_has_chain(
  graph: Graph,
  barred: [Bool],
  names: [Names],
  offers: [Offer],
  from: Size,
  need: Need,
) {
  require are_offers(graph.nodes, barred, names, offers), from < offers.size
  require offers[from].meets(need)
  claim is_fit(
    graph.nodes,
    barred,
    names,
    from,
    offered_chain(graph.nodes, names, offers, from, need),
    need,
  )
  claim offered_chain(graph.nodes, names, offers, from, need).size <= from + 1
  decreases from

  if next_parent(graph.nodes[from], offers, from, need.after(names[from])) is some(parent) {
    offer_has_chain(graph, barred, names, offers, parent, need.after(names[from]))
  }
}

proof fn offering_parents_clash(
  graph: Graph,
  barred: [Bool],
  names: [Names],
  offers: [Offer],
  from: Size,
  parent: Size,
) {
  require are_offers(graph.nodes, barred, names, offers), from < offers.size, not barred[from]
  claim is_clash_through(graph.nodes, barred, names, from, parent)
    == (builds_on(graph.nodes[from], parent) and offers[parent].meets(Need.two.after(names[from])))

  spec need = Need.two.after(names[from])
  if builds_on(graph.nodes[from], parent) and offers[parent].meets(need) {
    offer_has_chain(graph, barred, names, offers, parent, need)
    spec chain = [from] + offered_chain(graph.nodes, names, offers, parent, need)
    rest_has_needed(chain, names, :two)
  }

  prove every chain: List<Size> {
    if is_clash(graph.nodes, barred, names, from, chain) and chain.size > 1 {
      offers[chain[1]].meets(need)
    }
  } by {
    chain_is_offered(graph, barred, names, offers, chain[1], chain[1..], need)
  }
}
