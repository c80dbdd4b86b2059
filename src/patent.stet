// A document's claims, read once when it's opened, and the tracing of a phrase through them.
import ./chains { Gap, Graph, Node }
import ./introductions { Index, Introduction }
import ./layout
import ./numbering { Numbering }
import ./phrases { Mention }
import ./preamble { Preamble }
import ./protocol { Refusal }
import ./references { Reference }
import ./source { ClaimNumber, Span, Unreadable }
import ./struck { AmendedText }
import ./tokens
import ./words

pub data Claim {
  number: ClaimNumber,
  heading: Span,
  digits: Span?,
  body: Span,
  end: Size,
  preamble: Preamble,
  references: List<Reference>,
  uses: List<Mention>,
}

// `claims` has the surviving claims in order. A claim's index there is called its position.
pub type Patent {
  pub readonly text: AmendedText,
  pub readonly claims: List<Claim>,
  pub readonly numbering: Numbering,
  pub readonly graph: Graph,
  pub readonly index: Index,
}
  claim @claims.size > 0  // With nothing to check, a document would seem to have passed.
  claim @numbering.numbers.size == @claims.size and @graph.nodes.size == @claims.size

pub fn Patent.parse(take sent: Text) -> Patent fails Unreadable {
  text = AmendedText.new(sent)
  entries = layout.split(text.live)
  numbering = Numbering.of(entries.map(entry => Int(entry.number)))
    else panic("layout refuses numbers that don't rise")

  var claims = List<Claim>(), graph = Graph.new(), index = Index.new()
  for position, entry in entries {
    pieces = tokens.split(text.live, entry.body)
    found = references.find(pieces, entry.number)
    graph.add(Node.of(numbering, position, found.map(reference => reference.target)))

    var mentions = phrases.find(words.join(pieces))
    opening = preamble.find(entry.body, pieces, mentions, found)
    mentions.retain(mention => not is_part_of_reference(mention, found))
    index.add(position, mentions)
    claims.push(Claim {
      number: entry.number,
      heading: entry.heading,
      digits: entry.digits,
      body: entry.body,
      end: entry.end,
      preamble: opening,
      references: found,
      uses: mentions.into_filtered(mention => mention.role == :use),
    })
  }

  Patent { text, claims, numbering, graph, index }
}

// "The next claim" is a reference, and not a phrase that needs an introduction.
fn is_part_of_reference(mention: Mention, found: [Reference]) -> Bool {
  at = mention.span.start
  found.any(reference => reference.span.start <= at < reference.span.end or reference.article == at)
}

// Returns the position of the claim that a request names.
pub fn Patent.find_claim(self, number: Int) -> Size fails Refusal {
  claim succeeds == @numbering.numbers.has(number)
  claim if succeeds {
    result < @claims.size and @numbering.numbers[result] == number
  }

  @numbering.position_of(number) else fail Refusal {
    code: :unknown_claim,
    message: "claim {number} is deleted or doesn't exist",
  }
}

pub fn Patent.numbers_at(self, positions: [Size]) -> List<Int> {
  positions.map(position => @numbering.numbers[position])
}

// Returns whether a chain with this root ends at a faulty reference, and not an independent claim.
pub fn Patent.is_cut_short(self, root: Size) -> Bool { not @claims[root].references.is_empty() }

// Returns none if every chain introduces a phrase before the claim at `position` uses it.
pub fn Patent.find_gap(self, position: Size, use: Mention) -> Gap? {
  @graph.find_gap(position, @index.introduces_first(position, use))
}

// Returns the introductions that a use can be traced to, taking the nearest claim in each chain.
pub fn Patent.find_sources(self, position: Size, use: Mention) -> List<Introduction> {
  @index.find_places(
    @graph.find_sources(position, @index.introduces_first(position, use)),
    use.name,
  )
}
