// Whether some chain has two different names, given those of each claim. That's called a clash.
//
// It takes one pass over the claims, however many chains and names there are.
import ./chains { Gap, Graph, Node, builds_on, has_introduction, is_chain, is_path, rises }
import ./numbering { Run }

part proofs/clashes

// The names that one claim has.
pub type Names = no_name | one(Str) | several

pub fn Names.add(self, name: Str) -> Names {
  match self {
    :no_name => :one(name)
    :one(known) if known == name => self
    else => :several
  }
}

spec fn has_other(chain: [Size], names: [Names], name: Str) -> Bool {
  any at in chain {
    at < names.size and (names[at] is :several or (names[at] is :one(other) and other != name))
  }
}

// Whether this is a chain from `from` that has no barred claim, and has two different names.
pub spec fn is_clash(
  nodes: [Node],
  barred: [Bool],
  names: [Names],
  from: Int,
  chain: [Size],
) -> Bool {
  is_chain(nodes, from, chain) and not has_introduction(chain, barred) and has_two(chain, names)
}

pub spec fn has_two(chain: [Size], names: [Names]) -> Bool {
  any at in chain {
    at < names.size
      and (names[at] is :several or (names[at] is :one(name) and has_other(chain, names, name)))
  }
}

pub spec fn is_clash_through(
  nodes: [Node],
  barred: [Bool],
  names: [Names],
  from: Int,
  parent: Int,
) -> Bool {
  any chain: List<Size> {
    is_clash(nodes, barred, names, from, chain) and chain.size > 1 and chain[1] == parent
  }
}

// What the rest of a chain has to have, for the whole of it to have a clash.
type Need = two | other_than(Str) | nothing

fn Need.after(self, names: Names) -> Need {
  match (self, names) {
    (_, :no_name) => self
    (:two, :one(name)) => :other_than(name)
    (:other_than(known), :one(name)) if known == name => self
    else => :nothing
  }
}

// The most that some chains have to offer. It tells which needs one of them can meet.
type Offer =
  | no_chain
  | bare       // None of them has a name.
  | only(Str)  // They have one name among them.
  | mixed      // They have several names among them, but none has a clash.
  | clash

fn Offer.meets(self, need: Need) -> Bool {
  match self {
    :no_chain => false
    :bare => need is :nothing
    :only(name) => need.after(:one(name)) is :nothing
    :mixed => need is not :two
    :clash => true
  }
}

// What two sets of chains offer together.
fn Offer.join(self, other: Offer) -> Offer {
  claim every need: Need { result.meets(need) == (@meets(need) or other.meets(need)) }

  match (self, other) {
    (:clash, _) | (_, :clash) => :clash
    (:mixed, _) | (_, :mixed) => :mixed
    (:only(one), :only(another)) if one != another => :mixed
    (:only(_), _) | (_, :no_chain) => self
    else => other
  }
}

// What these chains offer once each has one more claim.
fn Offer.extend(self, names: Names) -> Offer {
  claim every need: Need { result.meets(need) == @meets(need.after(names)) }

  match names {
    _ if self is :no_chain => self
    :no_name => self
    :one(name) if not @meets(:other_than(name)) => :only(name)
    else => :clash
  }
}

// What the claims before some position offer together, from any start. Each number is the lowest
// start that's too late for that offer.
type Summary { bare: Size = 0, only: Size = 0, name: Str = "", mixed: Size = 0, clash: Size = 0 }

fn Summary.since(self, start: Size) -> Offer {
  if start < @clash { return :clash }
  if start < @mixed { return :mixed }
  if start < @only { return :only(@name) }
  if start < @bare { :bare } else { :no_chain }
}

// Takes in the claim just before `end`.
fn Summary.add(self, end: Size, offer: Offer) -> Summary {
  proved require end > 0 and @since(end - 1) is :no_chain
  claim result.since(end) is :no_chain
  claim every start in 0..end {
    every need: Need {
      result.since(start).meets(need) == (@since(start).meets(need) or offer.meets(need))
    }
  }

  match offer {
    :no_chain => self
    :bare => Summary { ..self, bare: end }
    :only(name) if name == @name => Summary { ..self, only: end }
    :only(name) => Summary { ..self, only: end, name, mixed: max(@mixed, @only) }
    :mixed => Summary { ..self, mixed: end }
    :clash => Summary { ..self, clash: end }
  }
}

// `offers[at]` is for the chains of the claim at `at`, and `summaries[end]` for `offers[..end]`.
type Survey { offers: List<Offer>, summaries: List<Summary> }

fn Survey.of(graph: Graph, barred: [Bool], names: [Names]) -> Survey {
  require barred.size == names.size and names.size <= graph.nodes.size
  claim result.offers.size == names.size and result.is_summarized()
  claim are_offers(graph.nodes, barred, names, result.offers)

  var survey = Survey { offers: [], summaries: [Summary {}] }
  for at in 0..names.size {
    // Parents come earlier, so the offers of the claims before `at` are final.
    invariant are_offers(graph.nodes, barred, names, survey.offers)
    invariant survey.offers.size == at and survey.is_summarized()

    offer: Offer = if barred[at] {
      :no_chain
    } else {
      survey.inherited_by(graph.nodes[at]).extend(names[at])
    }

    survey.summaries.push(survey.summaries[at].add(at + 1, offer))
    survey.offers.push(offer)
  }

  survey
}

fn Survey.of_run(self, run: Run) -> Offer { @summaries[run.end].since(run.start) }

// What a claim's chains offer without the claim itself.
fn Survey.inherited_by(self, node: Node) -> Offer {
  proved require @is_summarized() and chains.fits(node, @offers.size)
  claim every need: Need { result.meets(need) == can_go_on(node, @offers, need) } by {
    runs_have_parents(self, node, need)
  }

  var offer: Offer = if node.is_root { :bare } else { :no_chain }
  for index, run in node.parents {
    invariant every need: Need {
      offer.meets(need)
        == ((node.is_root and need is :nothing)
          or any i in 0..index { @of_run(node.parents[i]).meets(need) })
    }

    offer = offer.join(@of_run(run))
  }

  offer
}

// This takes the earliest parent in a run, which tends to give the shortest chain.
fn Survey.find_parent(self, node: Node, need: Need) -> Size? {
  proved require @is_summarized() and chains.fits(node, @offers.size)
  claim if result is some(parent) {
    parent < @offers.size and builds_on(node, parent) and @offers[parent].meets(need)
  }

  run = try node.parents.first_where(run => @of_run(run).meets(need))
  run.start + try @offers[run.start..run.end].find_where(offer => offer.meets(need))
}

// Looks among the chains that have no `barred` claim for one with a clash, and for each parent that
// has such a chain. Both lists cover the claims up to and including the one at `from`.
pub fn find(graph: Graph, from: Size, barred: [Bool], names: [Names]) -> Gap? {
  require barred.size == from + 1 and names.size == from + 1 and from < graph.nodes.size
  claim if result is some(gap) { is_clash(graph.nodes, barred, names, from, gap.chain) }
  claim if result is none {
    every chain: List<Size> { not is_clash(graph.nodes, barred, names, from, chain) }
  }

  claim if result is some(gap) {
    rises(gap.parents) and every parent: Size {
      gap.parents.has(parent) == is_clash_through(graph.nodes, barred, names, from, parent)
    }
  }

  survey = Survey.of(graph, barred, names)
  if not survey.offers[from].meets(:two) {
    prove every chain: List<Size> { not is_clash(graph.nodes, barred, names, from, chain) } by {
      chain_is_offered(graph, barred, names, survey.offers, from, chain, :two)
    }

    return none
  }

  first_need = Need.two.after(names[from])
  var chain: List<Size> = [from], at = from, need = first_need
  while not (need is :nothing and graph.nodes[at].is_root) {
    // The chain so far is a real one, and has a clash once the rest of it meets `need`.
    invariant is_path(graph.nodes, from, chain) and chain[chain.size - 1] == at and at <= from
    invariant not has_introduction(chain, barred)
    invariant match need {
      :two => true
      :other_than(name) => any link in chain { link <= from and names[link] == :one(name) }
      :nothing => has_two(chain, names)
    }

    at = survey.find_parent(graph.nodes[at], need) else panic("a parent meets the rest of the need")
    need = need.after(names[at])
    chain.push(at)
  }

  var parents = List<Size>()
  for parent in 0..from {
    invariant rises(parents) and every each: Size {
      parents.has(each)
        == (each < parent
          and survey.offers[each].meets(first_need)
          and builds_on(graph.nodes[from], each))
    }

    if survey.offers[parent].meets(first_need) and graph.nodes[from].has_parent(parent) {
      parents.push(parent)
    }
  }

  prove every parent: Size {
    parents.has(parent) == is_clash_through(graph.nodes, barred, names, from, parent)
  } by {
    offering_parents_clash(graph, barred, names, survey.offers, from, parent)
  }

  Gap { chain, parents }
}
