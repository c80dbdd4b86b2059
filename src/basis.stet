// Judges a phrase that some chain doesn't introduce: whether its basis is implied, ambiguous or
// missing. Each question is put to all of a claim's chains at once.
import ./chains { Gap, Graph }
import ./clashes { Names }
import ./introductions { Candidate }
import ./patent { Patent }
import ./phrases { Mention }
import ./protocol { NamedSource, Reason }

pub type Verdict =
  | lacking(Gap)
  | ambiguous(Gap, candidates: List<NamedSource>)
  | implied(Reason, source: NamedSource?)

// What each claim up to a use's own has for its name, ahead of the use.
type Clues { use: Mention, introduces: List<Bool>, names: List<Names>, candidates: List<Candidate> }

fn Clues.of(patent: Patent, position: Size, use: Mention) -> Clues {
  from patent

  candidates = patent.index.find_candidates(position, use)
  var names = List.filled(position + 1, Names.no_name)
  for each in candidates { names[each.position] = names[each.position].add(each.name) }
  Clues { use, introduces: patent.index.introduces_first(position, use), names, candidates }
}

// For each claim, says whether it has the name or a candidate for it.
fn Clues.has_any(self) -> List<Bool> {
  List.filled_by(@names.size, at => @introduces[at] or @names[at] is not :no_name)
}

// For "the received request", which claims have a form of "receive", and the clues to "request".
type Action { has_verb: List<Bool>, rest: Clues }

fn Action.of(patent: Patent, position: Size, use: Mention) -> Action? {
  rest = try use.name.cut(' ').1
  Action {
    has_verb: try patent.verbs.find(position, use),
    rest: Clues.of(patent, position, Mention { ..use, name: rest }),
  }
}

const properties: List<Text> = [
  "length", "width", "height", "depth", "thickness", "diameter", "size", "shape", "weight",
  "volume", "surface", "temperature", "ratio",
]

const property_modifiers: List<Text> = [
  "inner", "outer", "total", "entire", "average", "molar", "molecular",
]

// Whether a use names something that any part has, as in "the outer diameter of".
fn is_property(use: Mention) -> Bool {
  use.is_before_of and match use.name.cut(' ') {
    (name, none) => properties.has(name)
    (modifier, some(name)) => property_modifiers.has(modifier) and properties.has(name)
  }
}

// All that a phrase is judged by.
type Evidence { own: Clues, action: Action? }

// `chain` is one that doesn't introduce the phrase. An implied basis is given as it is there.
pub fn judge(patent: Patent, position: Size, use: Mention, chain: [Size]) -> Verdict {
  require position < patent.claims.size

  evidence = Evidence {
    own: Clues.of(patent, position, use),
    action: Action.of(patent, position, use),
  }

  if evidence.find_lacking(patent.graph, position) is some(gap) { return :lacking(gap) }
  if evidence.find_ambiguous(patent.graph, position) is some(gap) {
    return :ambiguous(gap, evidence.explain(patent, gap.chain).1)
  }

  (reason, sources) = evidence.explain(patent, chain)
  :implied(reason, sources.first())
}

fn Evidence.find_lacking(self, graph: Graph, position: Size) -> Gap? {
  if is_property(@own.use) { return none }
  has_own = @own.has_any()
  action = @action else return graph.find_gap(position, has_own)

  // An action takes both its verb and the rest of its name, which can be in different claims.
  merge(
    graph.find_gap(position, either(has_own, action.has_verb)),
    graph.find_gap(position, either(has_own, action.rest.has_any())),
  )
}

// This is for a phrase that no chain lacks. No property is an action, so a chain with nothing for
// an action's own name has its verb.
fn Evidence.find_ambiguous(self, graph: Graph, position: Size) -> Gap? {
  found = clashes.find(graph, position, @own.introduces, @own.names)
  action = @action else return found
  is_settled = either(@own.has_any(), action.rest.introduces)
  merge(found, clashes.find(graph, position, is_settled, action.rest.names))
}

fn either(one: [Bool], other: [Bool]) -> List<Bool> {
  List.filled_by(one.size, at => one[at] or other[at])
}

// Keeps one of the chains, and the parents of both.
fn merge(take one: Gap?, take other: Gap?) -> Gap? {
  var gap = one else return other
  if other is some(more) {
    gap.parents.extend(more.parents)
    gap.parents.sort()
    gap.parents.dedup()
  }

  gap
}

// Returns the rule that applies in a chain which neither introduces nor lacks the phrase, and the
// names that it finds there.
fn Evidence.explain(self, patent: Patent, chain: [Size]) -> (Reason, List<NamedSource>) {
  var is_in_chain = List.filled(@own.names.size, false)
  for at in chain { is_in_chain[at] = true }

  longer = @own.find_sources(patent, is_in_chain)
  if not longer.is_empty() { return (:short_form, longer) }
  action = @action else return (:property, [])
  (:action, action.rest.find_sources(patent, is_in_chain))
}

// Returns the name itself if a chain introduces it, and otherwise each of that chain's candidates.
fn Clues.find_sources(self, patent: Patent, is_in_chain: [Bool]) -> List<NamedSource> {
  if find_source(patent, is_in_chain, @use) is some(source) { return [source] }

  var names = @candidates.filter(each => is_in_chain[each.position]).map(each => each.name)
  names.dedup()
  var sources = names.map(name => {
    find_source(patent, is_in_chain, Mention { ..@use, name })
      else panic("the chain introduces its candidates")
  })

  sources.sort_by(each => (each.start, each.name[..]))
  sources
}

fn find_source(patent: Patent, is_in_chain: [Bool], use: Mention) -> NamedSource? {
  place = try patent.index.find_in_chain(is_in_chain, use)
  span = patent.text.locate(place.span)
  NamedSource {
    name: use.name,
    claim: patent.claims[place.position].number,
    start: span.start,
    end: span.end,
  }
}
