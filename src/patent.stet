// A document's claims, read once when it's opened.
import ./layout
import ./source { ClaimNumber, Span, Unreadable }

pub data Claim { number: ClaimNumber, body: Span }

// `claims` has the surviving claims in order. A claim's index there is called its position.
pub type Patent { pub readonly text: Text, pub readonly claims: List<Claim> }

pub fn Patent.parse(take text: Text) -> Patent fails Unreadable {
  claims = layout.split(text).map(entry => Claim { number: entry.number, body: entry.body })
  Patent { text, claims }
}
