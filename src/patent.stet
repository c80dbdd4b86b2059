// A document's claims, read once when it's opened, and the tracing of a phrase through them.
import ./chains { Gap, Graph, Node, is_chain, is_node_of, rises }
import ./citations { Citations }
import ./introductions { Index, Introduction, introduces_ahead, is_first }
import ./layout { Entry }
import ./numbering { Numbering }
import ./phrases { Mention, Phrases }
import ./preamble { Preamble }
import ./protocol { Refusal }
import ./references { Reference }
import ./source { Unreadable }
import ./struck { AmendedText }
import ./tokens
import ./verbs { Verbs, Vocabulary }
import ./words

// A surviving claim, with all that was read in its words.
pub data Claim {
  entry: Entry,
  preamble: Preamble,
  references: List<Reference>,  // This has the unread ones too, in the order of the text.
  is_dependent: Bool,           // Some reference was read.
  uses: List<Mention>,
}

// `claims` has the surviving claims in order. A claim's index there is called its position.
pub type Patent {
  pub readonly text: AmendedText,
  pub readonly is_about_claims: Bool,  // "Claim" is an ordinary noun unless it has a number.
  pub readonly claims: List<Claim>,
  pub readonly numbering: Numbering,
  pub readonly graph: Graph,
  pub readonly index: Index,
  pub readonly verbs: Verbs,
}
  claim @claims.size > 0  // With nothing to check, a document would seem to have passed.
  claim @numbering.numbers.size == @claims.size and @graph.nodes.size == @claims.size
  claim @index.mentions.size == @claims.size

  // All that's worked out here agrees with the numbers, references and mentions that were read.
  claim every at, each in @claims {
    @numbering.numbers[at] == each.entry.number
      and is_node_of(
        @graph.nodes[at],
        @numbering.numbers,
        at,
        each.references.filter(reference => reference.is_read()).map(reference => reference.target),
      )
      and each.uses == @index.mentions[at].filter(mention => mention.role == :use)
  }

pub fn Patent.parse(take sent: Text, is_about_claims: Bool = false) -> Patent fails Unreadable {
  text = AmendedText.new(sent)
  entries = layout.split(text.live)
  numbering = Numbering.of(entries.map(entry => Int(entry.number)))
    else panic("layout refuses numbers that don't rise")

  var claims = List<Claim>(), graph = Graph.new(), index = Index.new()
  var vocabulary = Vocabulary.new()
  for position, entry in entries {
    pieces = tokens.split(text.live, entry.body)
    found = references.find(pieces, entry.number, is_about_claims)
    understood = found.filter(reference => reference.is_read())
    graph.add(Node.of(numbering, position, understood.map(reference => reference.target)))

    citations = Citations.of(found, text.live, is_about_claims)
    Phrases { opening, mentions } = phrases.find(words.join(pieces), citations)
    index.add(position, mentions)
    vocabulary.add(position, pieces)
    claims.push(Claim {
      entry,
      preamble: preamble.find(entry.body, pieces, opening, understood),
      references: found,
      is_dependent: not understood.is_empty(),
      uses: only_uses(mentions),
    })
  }

  var verbs = Verbs.new()
  for each in claims {
    for use in each.uses { verbs.add(use, vocabulary) }
  }

  Patent { text, is_about_claims, claims, numbering, graph, index, verbs }
}

// Filtering in place would leave the document holding room for every introduction.
fn only_uses(take mentions: List<Mention>) -> List<Mention> {
  claim result == (old mentions).filter(mention => mention.role == :use)

  var uses = List<Mention>()
  for mention in take mentions {
    if mention.role == :use { uses.push(mention) }
  }

  uses
}

// Returns the position of the claim that a request names.
pub fn Patent.find_claim(self, number: Int) -> Size fails Refusal {
  claim succeeds == @numbering.numbers.has(number)
  claim if succeeds {
    result < @claims.size and @numbering.numbers[result] == number
  }

  @numbering.position_of(number) else fail Refusal {
    code: :unknown_claim,
    message: "claim {number} is deleted or doesn't exist",
  }
}

pub fn Patent.numbers_at(self, positions: [Size]) -> List<Int> {
  positions.map(position => @numbering.numbers[position])
}

// Returns whether a chain with this root begins with a faulty reference, and not with an
// independent claim.
pub fn Patent.is_broken(self, root: Size) -> Bool { @claims[root].is_dependent }

// Whether a chain has no claim that introduces a phrase ahead of this use of it.
pub spec fn Patent.lacks(self, chain: [Size], position: Size, use: Mention) -> Bool {
  every at in chain { not introduces_ahead(@index.mentions, at, position, use) }
}

// Whether every one of a claim's chains introduces the phrase first.
pub spec fn Patent.is_introduced(self, position: Size, use: Mention) -> Bool {
  every chain: List<Size> {
    not (is_chain(@graph.nodes, position, chain) and @lacks(chain, position, use))
  }
}

// Whether some chain that goes from a claim straight to `parent` lacks the phrase.
pub spec fn Patent.lacks_through(self, parent: Size, position: Size, use: Mention) -> Bool {
  any chain: List<Size> {
    is_chain(@graph.nodes, position, chain)
      and chain.size > 1
      and chain[1] == parent
      and @lacks(chain, position, use)
  }
}

// Whether `source` is the nearest claim to introduce the phrase, on some chain.
pub spec fn Patent.is_source(self, source: Size, position: Size, use: Mention) -> Bool {
  introduces_ahead(@index.mentions, source, position, use) and any chain: List<Size> {
    is_chain(@graph.nodes, position, chain)
      and any i in 0..chain.size { chain[i] == source and @lacks(chain[..i], position, use) }
  }
}

// Returns none if every chain introduces a phrase before the claim at `position` uses it.
pub fn Patent.find_gap(self, position: Size, use: Mention) -> Gap? {
  require position < @claims.size
  claim (result is none) == @is_introduced(position, use)
  claim if result is some(gap) {
    is_chain(@graph.nodes, position, gap.chain)
      and @lacks(gap.chain, position, use)
      and rises(gap.parents)
      and every parent: Size {
        gap.parents.has(parent) == @lacks_through(parent, position, use)
      }
  }

  @graph.find_gap(position, @index.introduces_first(position, use))
}

// Returns the introductions that a use can be traced to, taking the nearest claim in each chain.
pub fn Patent.find_sources(self, position: Size, use: Mention) -> List<Introduction> {
  require position < @claims.size
  claim rises(result.map(place => place.position))
  claim every place in result { is_first(place, @index.mentions, use) }

  // A use is never traced to an introduction with another label.
  claim every place in result {
    not (place.letter is some(letter) and use.label is some(label) and label.letter != letter)
  }

  claim every source: Size {
    (any place in result { place.position == source }) == @is_source(source, position, use)
  }

  sources = @graph.find_sources(position, @index.introduces_first(position, use))
  @index.find_places(sources, use)
}
