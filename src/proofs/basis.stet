// The terms and lemmas that tie what's gathered for each claim to the outcome in each chain.
part of basis

spec fn are_names_of(names: Names, candidates: [Candidate], at: Size) -> Bool {
  match names {
    :no_name => every name: Text { not is_among(candidates, name, at) }
    :one(only) => is_among(candidates, only, at)
      and every name: Text { name == only or not is_among(candidates, name, at) }
    :several => any one in candidates {
      one.position == at
        and any other in candidates { other.position == at and other.name != one.name }
    }
  }
}

spec fn Clues.are_right(self, patent: Patent, position: Size) -> Bool {
  @introduces.size == position + 1
    and @names.size == position + 1
    and (every at in 0..position + 1 {
      @introduces[at] == introduces_ahead(patent.index.mentions, at, position, @use)
    })
    and (every at in 0..position + 1 { are_names_of(@names[at], @candidates, at) })
    and every at: Size {
      every name: Text {
        is_among(@candidates, name, at)
          == has_candidate(patent.index.mentions, at, position, @use, name)
      }
    }
}

spec fn Evidence.is_right(self, patent: Patent, position: Size) -> Bool {
  @own.are_right(patent, position)
    and if @action is some(action) {
      rest_of(@own.use) == action.rest.use
        and action.rest.are_right(patent, position)
        and not is_property(@own.use)
        and action.has_verb.size == position + 1
        and every at in 0..position + 1 {
          action.has_verb[at] == patent.verbs.has_ahead(at, @own.use)
        }
    } else {
      rest_of(@own.use) is none or every at: Size { not patent.verbs.has_ahead(at, @own.use) }
    }
}

spec fn has_name(chain: [Size], names: [Names]) -> Bool {
  any at in chain { at < names.size and names[at] is not :no_name }
}

spec fn Clues.has_nothing_in(self, chain: [Size]) -> Bool {
  not has_introduction(chain, @introduces) and not has_name(chain, @names)
}

spec fn Clues.clash_in(self, chain: [Size]) -> Bool {
  not has_introduction(chain, @introduces) and clashes.has_two(chain, @names)
}

spec fn Evidence.shows_lacking(self, chain: [Size]) -> Bool {
  @own.has_nothing_in(chain)
    and if @action is some(action) {
      not has_introduction(chain, action.has_verb) or action.rest.has_nothing_in(chain)
    } else {
      not is_property(@own.use)
    }
}

// This holds only of a chain that doesn't lack the phrase.
spec fn Evidence.shows_ambiguous(self, chain: [Size]) -> Bool {
  @own.clash_in(chain)
    or (@own.has_nothing_in(chain) and @action is some(action) and action.rest.clash_in(chain))
}

proof fn clues_show_candidates(clues: Clues, patent: Patent, position: Size, chain: [Size]) {
  require clues.are_right(patent, position), every at in chain { at <= position }
  claim patent.lacks(chain, position, clues.use) == not has_introduction(chain, clues.introduces)
  claim has_a_candidate(patent, chain, position, clues.use) == has_name(chain, clues.names)
  claim has_two_candidates(patent, chain, position, clues.use)
    == clashes.has_two(chain, clues.names)

  prove every each in clues.candidates {
    is_among(clues.candidates, each.name, each.position)
      and has_candidate(patent.index.mentions, each.position, position, clues.use, each.name)
  }
}

proof fn outcome_is_evident(evidence: Evidence, patent: Patent, position: Size, chain: [Size]) {
  require evidence.is_right(patent, position)
  claim if is_chain(patent.graph.nodes, position, chain) {
    match outcome(patent, chain, position, evidence.own.use) {
      :lacking => evidence.shows_lacking(chain)
      :ambiguous => not evidence.shows_lacking(chain) and evidence.shows_ambiguous(chain)
      :introduced => has_introduction(chain, evidence.own.introduces)
      :implied(reason) => {
        not evidence.shows_lacking(chain)
          and not evidence.shows_ambiguous(chain)
          and (reason == :short_form) == has_name(chain, evidence.own.names)
          and (reason == :short_form or (reason == :property) == (evidence.action is none))
      }
    }
  }

  if is_chain(patent.graph.nodes, position, chain) {
    clues_show_candidates(evidence.own, patent, position, chain)
    if evidence.action is some(action) {
      clues_show_candidates(action.rest, patent, position, chain)
    }
  }
}
