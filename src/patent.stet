// A document's claims, read once when it's opened.
import ./layout
import ./numbering { Numbering }
import ./protocol { Refusal }
import ./references { Reference }
import ./source { ClaimNumber, Span, Unreadable }
import ./tokens

pub data Claim { number: ClaimNumber, body: Span, references: List<Reference> }

// `claims` has the surviving claims in order. A claim's index there is called its position.
pub type Patent {
  pub readonly text: Text,
  pub readonly claims: List<Claim>,
  pub readonly numbering: Numbering,
}

pub fn Patent.parse(take text: Text) -> Patent fails Unreadable {
  claims = layout.split(text).map(entry => read_claim(text, entry))
  numbering = Numbering.of(claims.map(each => Int(each.number)))
    else panic("layout refuses numbers that don't rise")
  Patent { text, claims, numbering }
}

fn read_claim(text: Str, entry: layout.Entry) -> Claim fails Unreadable {
  pieces = tokens.split(text, entry.body)
  Claim {
    number: entry.number,
    body: entry.body,
    references: references.find(pieces, entry.number),
  }
}

// Returns the position of the claim that a request names.
pub fn Patent.find_claim(self, number: Int) -> Size fails Refusal {
  @numbering.position_of(number) else fail Refusal {
    code: :unknown_claim,
    message: "claim {number} is deleted or doesn't exist",
  }
}
