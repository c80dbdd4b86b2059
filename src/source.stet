// What every stage of reading a document shares: positions, claim numbers and refusals.

pub const max_claim_number = 999_999_999

pub type ClaimNumber = Int where 0 <= it <= max_claim_number

// Byte offsets into the document, from `start` up to but not including `end`.
pub data Span { start: Size, end: Size }

pub fn Span.text_in(self, document: Str) -> Str { document[@start..@end] }

// The document can't be read as a set of claims.
pub data Unreadable { message: Text }

pub fn is_digits(text: Str) -> Bool { text != "" and text.bytes.all(byte => byte.is_digit()) }

pub fn claim_number(digits: Str) -> ClaimNumber fails Unreadable {
  require is_digits(digits)

  if digits.to_int() is some(value) and ClaimNumber.of(value) is some(number) { return number }
  fail Unreadable { message: "a claim's number can't be over {max_claim_number}" }
}
