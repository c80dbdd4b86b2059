// Judges a phrase that some chain doesn't introduce: whether its basis is implied, ambiguous or
// missing. Each question is put to all of a claim's chains at once.
import ./chains { Gap }
import ./clashes { Names }
import ./introductions { Candidate }
import ./patent { Patent }
import ./phrases { Mention }
import ./protocol { NamedSource, Reason }

pub type Verdict =
  | lacking(Gap)
  | ambiguous(Gap, candidates: List<NamedSource>)
  | implied(Reason, source: NamedSource?)

// What each claim up to a use's own has for its name, ahead of the use.
type Clues { introduces: List<Bool>, names: List<Names>, candidates: List<Candidate> }

fn Clues.of(patent: Patent, position: Size, use: Mention) -> Clues {
  candidates = patent.index.find_candidates(position, use)
  var names = List.filled(position + 1, Names.no_name)
  for each in candidates { names[each.position] = names[each.position].add(each.name) }
  Clues { introduces: patent.index.introduces_first(position, use), names, candidates }
}

// For each claim, says whether it has the name or a candidate for it.
fn Clues.has_any(self) -> List<Bool> {
  List.filled_by(@names.size, at => @introduces[at] or @names[at] is not :no_name)
}

// `chain` is one that doesn't introduce the phrase. An implied basis is given as it is there.
pub fn judge(patent: Patent, position: Size, use: Mention, chain: [Size]) -> Verdict {
  require position < patent.claims.size

  clues = Clues.of(patent, position, use)
  if patent.graph.find_gap(position, clues.has_any()) is some(gap) { return :lacking(gap) }
  if clashes.find(patent.graph, position, clues.introduces, clues.names) is some(gap) {
    return :ambiguous(gap, find_sources(patent, gap.chain, use, clues.candidates))
  }

  :implied(:short_form, find_sources(patent, chain, use, clues.candidates)[0])
}

// Returns the candidates that a chain has, each once, in the order of the text.
fn find_sources(
  patent: Patent,
  chain: [Size],
  use: Mention,
  candidates: [Candidate],
) -> List<NamedSource> {
  var is_in_chain = List.filled(chain[0] + 1, false)
  for at in chain { is_in_chain[at] = true }

  var names = candidates.filter(each => is_in_chain[each.position]).map(each => each.name)
  names.dedup()
  var sources = names.map(name => {
    place = patent.index.find_in_chain(is_in_chain, Mention { ..use, name })
      else panic("the chain introduces its candidates")
    span = patent.text.locate(place.span)
    NamedSource {
      name,
      claim: patent.claims[place.position].number,
      start: span.start,
      end: span.end,
    }
  })

  sources.sort_by(each => (each.start, each.name[..]))
  sources
}
