// Whether some chain has two different names, given those of each claim. That's called a clash.
//
// It takes one pass over the claims, however many chains and names there are.
import ./chains { Gap, Graph, Node }

// The names that one claim has.
pub type Names = no_name | one(Str) | several

pub fn Names.add(self, name: Str) -> Names {
  match self {
    :no_name => :one(name)
    :one(known) if known == name => self
    else => :several
  }
}

// What the rest of a chain has to have, for the whole of it to have a clash.
type Need = two | other_than(Str) | nothing

fn Need.after(self, names: Names) -> Need {
  match (self, names) {
    (_, :no_name) => self
    (:two, :one(name)) => :other_than(name)
    (:other_than(known), :one(name)) if known == name => self
    else => :nothing
  }
}

// The most that some chains have to offer. It tells which needs one of them can meet.
type Offer =
  | no_chain
  | bare       // None of them has a name.
  | only(Str)  // They have one name among them.
  | mixed      // They have several names among them, but none has a clash.
  | clash

fn Offer.meets(self, need: Need) -> Bool {
  match self {
    :no_chain => false
    :bare => need is :nothing
    :only(name) => need.after(:one(name)) is :nothing
    :mixed => need is not :two
    :clash => true
  }
}

// What two sets of chains offer together.
fn Offer.join(self, other: Offer) -> Offer {
  match (self, other) {
    (:clash, _) | (_, :clash) => :clash
    (:mixed, _) | (_, :mixed) => :mixed
    (:only(one), :only(another)) if one != another => :mixed
    (:only(_), _) | (_, :no_chain) => self
    else => other
  }
}

// What these chains offer once each has one more claim.
fn Offer.extend(self, names: Names) -> Offer {
  match names {
    _ if self is :no_chain => self
    :no_name => self
    :one(name) if not @meets(:other_than(name)) => :only(name)
    else => :clash
  }
}

// What the claims before some position offer together, from any start. Each number is the lowest
// start that's too late for that offer.
type Summary { bare: Size = 0, only: Size = 0, name: Str = "", mixed: Size = 0, clash: Size = 0 }

fn Summary.since(self, start: Size) -> Offer {
  if start < @clash { return :clash }
  if start < @mixed { return :mixed }
  if start < @only { return :only(@name) }
  if start < @bare { :bare } else { :no_chain }
}

// Takes in the claim just before `end`.
fn Summary.add(self, end: Size, offer: Offer) -> Summary {
  match offer {
    :no_chain => self
    :bare => Summary { ..self, bare: end }
    :only(name) if name == @name => Summary { ..self, only: end }
    :only(name) => Summary { ..self, only: end, name, mixed: max(@mixed, @only) }
    :mixed => Summary { ..self, mixed: end }
    :clash => Summary { ..self, clash: end }
  }
}

// `offers[at]` is for the chains of the claim at `at`, and `summaries[end]` for `offers[..end]`.
type Survey { offers: List<Offer>, summaries: List<Summary> }

fn Survey.of(graph: Graph, barred: [Bool], names: [Names]) -> Survey {
  var survey = Survey { offers: [], summaries: [Summary {}] }
  for at in 0..names.size {
    offer: Offer = if barred[at] {
      :no_chain
    } else {
      survey.inherited_by(graph.nodes[at]).extend(names[at])
    }

    survey.summaries.push(survey.summaries[at].add(at + 1, offer))
    survey.offers.push(offer)
  }

  survey
}

// What a claim's chains offer without the claim itself.
fn Survey.inherited_by(self, node: Node) -> Offer {
  var offer: Offer = if node.is_root { :bare } else { :no_chain }
  for run in node.parents { offer = offer.join(@summaries[run.end].since(run.start)) }
  offer
}

// This takes the earliest parent in a run, which tends to give the shortest chain.
fn Survey.find_parent(self, node: Node, need: Need) -> Size? {
  run = try node.parents.first_where(run => @summaries[run.end].since(run.start).meets(need))
  run.start + try @offers[run.start..run.end].find_where(offer => offer.meets(need))
}

// Looks among the chains that have no `barred` claim for one with a clash, and for each parent that
// has such a chain. Both lists cover the claims up to and including the one at `from`.
pub fn find(graph: Graph, from: Size, barred: [Bool], names: [Names]) -> Gap? {
  require barred.size == from + 1 and names.size == from + 1 and from < graph.nodes.size

  survey = Survey.of(graph, barred, names)
  if not survey.offers[from].meets(:two) { return none }

  first_need = Need.two.after(names[from])
  var chain: List<Size> = [from], at = from, need = first_need
  while not (need is :nothing and graph.nodes[at].is_root) {
    at = survey.find_parent(graph.nodes[at], need) else panic("a parent meets the rest of the need")
    need = need.after(names[at])
    chain.push(at)
  }

  var parents = List<Size>()
  for parent in 0..from {
    if survey.offers[parent].meets(first_need) and graph.nodes[from].has_parent(parent) {
      parents.push(parent)
    }
  }

  Gap { chain, parents }
}
