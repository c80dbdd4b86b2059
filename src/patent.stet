// A document's claims, read once when it's opened.
import ./layout
import ./references { Reference }
import ./source { ClaimNumber, Span, Unreadable }
import ./tokens

pub data Claim { number: ClaimNumber, body: Span, references: List<Reference> }

// `claims` has the surviving claims in order. A claim's index there is called its position.
pub type Patent { pub readonly text: Text, pub readonly claims: List<Claim> }

pub fn Patent.parse(take text: Text) -> Patent fails Unreadable {
  claims = layout.split(text).map(entry => read_claim(text, entry))
  Patent { text, claims }
}

fn read_claim(text: Str, entry: layout.Entry) -> Claim fails Unreadable {
  pieces = tokens.split(text, entry.body)
  Claim {
    number: entry.number,
    body: entry.body,
    references: references.find(pieces, entry.number),
  }
}
