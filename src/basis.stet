// Judges a phrase that some chain doesn't introduce: whether its basis is implied, ambiguous or
// missing. Each question is put to all of a claim's chains at once.
import ./chains { Gap, has_introduction, is_chain, rises }
import ./clashes { Names }
import ./introductions { Candidate, has_candidate, introduces_ahead, is_among }
import ./patent { Patent }
import ./phrases { Mention }
import ./protocol { NamedSource, Reason }
import ./shortening { last_word }

part proofs/basis

// What one chain has for a phrase.
pub type Outcome = introduced | implied(Reason) | ambiguous | lacking

// The first rule that applies decides.
pub spec fn outcome(patent: Patent, chain: [Size], position: Size, use: Mention) -> Outcome {
  opaque

  if not patent.lacks(chain, position, use) { return :introduced }
  if has_two_candidates(patent, chain, position, use) { return :ambiguous }
  if has_a_candidate(patent, chain, position, use) { return :implied(:short_form) }

  if rest_of(use) is some(rest) and any at in chain { patent.verbs.has_ahead(at, use) } {
    if not patent.lacks(chain, position, rest) { return :implied(:action) }
    if has_two_candidates(patent, chain, position, rest) { return :ambiguous }
    if has_a_candidate(patent, chain, position, rest) { return :implied(:action) }
  }

  if is_property(use) { :implied(:property) } else { :lacking }
}

// The harm would be to excuse a part that came from nowhere. Unless "of" follows a phrase, a chain
// only gives it a basis by introducing the same noun ahead of it, and not under another label.
pub proof fn basis_needs_its_noun(patent: Patent, chain: [Size], position: Size, use: Mention) {
  claim use.is_before_of or outcome(patent, chain, position, use) == :lacking or any at in chain {
    at < patent.index.mentions.size and any mention in patent.index.mentions[at] {
      mention.role == :introduction
        and last_word(mention.name) == last_word(use.name)
        and (at < position or (at == position and mention.span.end <= use.span.start))
        and (mention.label is none or use.label is none or mention.letter() == use.letter())
    }
  }

  prove if rest_of(use) is some(rest) { last_word(rest.name) == last_word(use.name) }
}

pub spec fn is_candidate(
  patent: Patent,
  chain: [Size],
  position: Size,
  use: Mention,
  name: Str,
) -> Bool {
  any at in chain {
    has_candidate(patent.index.mentions, at, position, use, name)
  }
}

pub spec fn has_a_candidate(patent: Patent, chain: [Size], position: Size, use: Mention) -> Bool {
  any name: Text { is_candidate(patent, chain, position, use, name) }
}

pub spec fn has_two_candidates(
  patent: Patent,
  chain: [Size],
  position: Size,
  use: Mention,
) -> Bool {
  any one: Text {
    is_candidate(patent, chain, position, use, one) and any other: Text {
      other != one and is_candidate(patent, chain, position, use, other)
    }
  }
}

// Whether this is one of the claim's chains, and has the `wanted` outcome.
pub spec fn is_chain_with(
  wanted: Outcome,
  patent: Patent,
  chain: [Size],
  position: Size,
  use: Mention,
) -> Bool {
  is_chain(patent.graph.nodes, position, chain) and outcome(patent, chain, position, use) == wanted
}

pub spec fn no_chain_is(wanted: Outcome, patent: Patent, position: Size, use: Mention) -> Bool {
  every chain: List<Size> { not is_chain_with(wanted, patent, chain, position, use) }
}

// Whether a gap has a chain with this outcome, and just the parents that have such a chain.
pub spec fn is_gap_of(
  gap: Gap,
  wanted: Outcome,
  patent: Patent,
  position: Size,
  use: Mention,
) -> Bool {
  is_chain_with(wanted, patent, gap.chain, position, use) and every parent: Size {
    gap.parents.has(parent) == is_through(parent, wanted, patent, position, use)
  }
}

pub spec fn is_through(
  parent: Size,
  wanted: Outcome,
  patent: Patent,
  position: Size,
  use: Mention,
) -> Bool {
  any chain: List<Size> {
    is_chain_with(wanted, patent, chain, position, use) and chain.size > 1 and chain[1] == parent
  }
}

pub type Verdict =
  | lacking(Gap)
  | ambiguous(Gap, candidates: List<NamedSource>)
  | implied(Reason, source: NamedSource?)

// `chain` is one that doesn't introduce the phrase. An implied basis is given as it is there.
pub fn judge(patent: Patent, position: Size, use: Mention, chain: [Size]) -> Verdict {
  require position < patent.claims.size
  proved require is_chain(patent.graph.nodes, position, chain)
    and patent.lacks(chain, position, use)
  claim if result is :lacking(gap) {
    is_gap_of(gap, :lacking, patent, position, use)
  } else {
    no_chain_is(:lacking, patent, position, use)
  }

  claim if result is :ambiguous(gap, _) { is_gap_of(gap, :ambiguous, patent, position, use) }
  claim if result is :implied(reason, _) {
    no_chain_is(:ambiguous, patent, position, use)
      and outcome(patent, chain, position, use) == :implied(reason)
  }

  evidence = Evidence.of(patent, position, use)
  if evidence.find_lacking(patent, position) is some(gap) { return :lacking(gap) }
  if evidence.find_ambiguous(patent, position) is some(gap) {
    return :ambiguous(gap, evidence.find_sources(patent, gap.chain))
  }

  proof outcome_is_evident(evidence, patent, position, chain)
  :implied(evidence.reason_in(chain), evidence.find_sources(patent, chain).first())
}

const properties: List<Text> = [
  "length", "width", "height", "depth", "thickness", "diameter", "size", "shape", "weight",
  "volume", "surface", "temperature", "ratio",
]

const property_modifiers: List<Text> = [
  "inner", "outer", "total", "entire", "average", "molar", "molecular",
]

// Whether a use names something that any part has, as in "the outer diameter of".
pub fn is_property(use: Mention) -> Bool {
  use.is_before_of and match use.name.cut(' ') {
    (name, none) => properties.has(name)
    (modifier, some(name)) => property_modifiers.has(modifier) and properties.has(name)
  }
}

// Returns a use without its first word.
pub fn rest_of(use: Mention) -> Mention? { Mention { ..use, name: try use.name.cut(' ').1 } }

// What each claim up to a use's own has for its name, ahead of the use.
type Clues { use: Mention, introduces: List<Bool>, names: List<Names>, candidates: List<Candidate> }

fn Clues.of(patent: Patent, position: Size, use: Mention) -> Clues {
  from patent
  claim result.use == use and result.are_right(patent, position)

  candidates = patent.index.find_candidates(position, use)
  names = names_by_claim(candidates, position + 1)
  Clues { use, introduces: patent.index.introduces_first(position, use), names, candidates }
}

fn names_by_claim(candidates: [Candidate], count: Size) -> List<Names> {
  claim result.size == count
  claim every at in 0..count { are_names_of(result[at], candidates, at) }

  var names = List.filled(count, Names.no_name)
  for index, each in candidates {
    invariant every at in 0..count { are_names_of(names[at], candidates[..index], at) }

    names[each.position] = names[each.position].add(each.name)
  }

  names
}

// For each claim, says whether it has the name or a candidate for it.
fn Clues.has_any(self) -> List<Bool> {
  require @introduces.size == @names.size
  claim result.size == @names.size
  claim every chain: List<Size> {
    has_introduction(chain, result) == not @has_nothing_in(chain)
  }

  List.filled_by(@names.size, at => @introduces[at] or @names[at] is not :no_name)
}

// For "the received request", which claims have a form of "receive", and the clues to "request".
type Action { has_verb: List<Bool>, rest: Clues }

// All that a phrase is judged by.
type Evidence { own: Clues, action: Action? }

fn Evidence.of(patent: Patent, position: Size, use: Mention) -> Evidence {
  claim result.own.use == use and result.is_right(patent, position)

  own = Clues.of(patent, position, use)
  if patent.verbs.find(position, use) is some(has_verb) and rest_of(use) is some(rest) {
    return Evidence { own, action: Action { has_verb, rest: Clues.of(patent, position, rest) } }
  }

  Evidence { own, action: none }
}

fn Evidence.find_lacking(self, patent: Patent, position: Size) -> Gap? {
  proved require position < patent.claims.size and @is_right(patent, position)
  claim if result is some(gap) {
    is_gap_of(gap, :lacking, patent, position, @own.use)
  } else {
    no_chain_is(:lacking, patent, position, @own.use)
  }

  prove every chain: List<Size> {
    is_chain_with(:lacking, patent, chain, position, @own.use)
      == (is_chain(patent.graph.nodes, position, chain) and @shows_lacking(chain))
  } by {
    outcome_is_evident(self, patent, position, chain)
  }

  if is_property(@own.use) { return none }
  has_own = @own.has_any()
  action = @action else return patent.graph.find_gap(position, has_own)

  // An action takes both its verb and the rest of its name, which can be in different claims.
  (own_or_verb, own_or_rest) =
    (either(has_own, action.has_verb), either(has_own, action.rest.has_any()))
  prove every chain: List<Size> {
    @shows_lacking(chain)
      == (not has_introduction(chain, own_or_verb) or not has_introduction(chain, own_or_rest))
  }

  prove every parent: Size {
    is_through(parent, :lacking, patent, position, @own.use)
      == (chains.is_bare_through(patent.graph.nodes, own_or_verb, position, parent)
        or chains.is_bare_through(patent.graph.nodes, own_or_rest, position, parent))
  }

  merge(patent.graph.find_gap(position, own_or_verb), patent.graph.find_gap(position, own_or_rest))
}

fn Evidence.find_ambiguous(self, patent: Patent, position: Size) -> Gap? {
  proved require position < patent.claims.size and @is_right(patent, position)
  proved require no_chain_is(:lacking, patent, position, @own.use)
  claim if result is some(gap) {
    is_gap_of(gap, :ambiguous, patent, position, @own.use)
  } else {
    no_chain_is(:ambiguous, patent, position, @own.use)
  }

  prove every chain: List<Size> {
    is_chain_with(:ambiguous, patent, chain, position, @own.use)
      == (is_chain(patent.graph.nodes, position, chain) and @shows_ambiguous(chain))
  } by {
    outcome_is_evident(self, patent, position, chain)
  }

  found = clashes.find(patent.graph, position, @own.introduces, @own.names)
  action = @action else return found

  // No chain lacks the phrase, so one that has nothing for its own name has its verb.
  is_settled = either(@own.has_any(), action.rest.introduces)
  prove every chain: List<Size> {
    is_chain_with(:ambiguous, patent, chain, position, @own.use)
      == (clashes.is_clash(patent.graph.nodes, @own.introduces, @own.names, position, chain)
        or clashes.is_clash(patent.graph.nodes, is_settled, action.rest.names, position, chain))
  }

  prove every parent: Size {
    is_through(parent, :ambiguous, patent, position, @own.use)
      == (clashes.is_clash_through(
        patent.graph.nodes, @own.introduces, @own.names, position, parent,
      )
        or clashes.is_clash_through(
          patent.graph.nodes, is_settled, action.rest.names, position, parent,
        ))
  }

  merge(found, clashes.find(patent.graph, position, is_settled, action.rest.names))
}

fn either(one: [Bool], other: [Bool]) -> List<Bool> {
  require one.size == other.size
  claim result.size == one.size
  claim every chain: List<Size> {
    has_introduction(chain, result)
      == (has_introduction(chain, one) or has_introduction(chain, other))
  }

  List.filled_by(one.size, at => one[at] or other[at])
}

// Keeps one of the chains, and the parents of both.
fn merge(one: Gap?, other: Gap?) -> Gap? {
  claim if one is some(first) and other is some(second) {
    result is some(gap) and gap.chain == first.chain and every parent: Size {
      gap.parents.has(parent) == (first.parents.has(parent) or second.parents.has(parent))
    }
  } else {
    result == if one is none { other } else { one }
  }

  first = one else return other
  second = other else return one
  var parents = (first.parents + second.parents).sorted()
  parents.dedup()
  Gap { chain: first.chain, parents }
}

// Returns the rule that applies in a chain which neither introduces nor lacks the phrase.
fn Evidence.reason_in(self, chain: [Size]) -> Reason {
  if chain.any(at => @own.names[at] is not :no_name) { return :short_form }
  if @action is none { :property } else { :action }
}

// Returns the names that the rule finds in such a chain.
fn Evidence.find_sources(self, patent: Patent, chain: [Size]) -> List<NamedSource> {
  var is_in_chain = List.filled(@own.names.size, false)
  for at in chain { is_in_chain[at] = true }

  if @reason_in(chain) == :action and @action is some(action) {
    action.rest.find_sources(patent, is_in_chain)
  } else {
    @own.find_sources(patent, is_in_chain)
  }
}

// Returns the name itself if a chain introduces it, and otherwise each of that chain's candidates.
fn Clues.find_sources(self, patent: Patent, is_in_chain: [Bool]) -> List<NamedSource> {
  if find_source(patent, is_in_chain, @use) is some(source) { return [source] }

  var names = @candidates.filter(each => is_in_chain[each.position]).map(each => each.name)
  names.dedup()
  var sources = names.map(name => {
    find_source(patent, is_in_chain, Mention { ..@use, name })
      else panic("the chain introduces its candidates")
  })

  sources.sort_by(each => (each.start, each.name[..]))
  sources
}

fn find_source(patent: Patent, is_in_chain: [Bool], use: Mention) -> NamedSource? {
  place = try patent.index.find_in_chain(is_in_chain, use)
  span = patent.text.locate(place.span)
  NamedSource {
    name: use.name,
    claim: patent.claims[place.position].entry.number,
    start: span.start,
    end: span.end,
  }
}
