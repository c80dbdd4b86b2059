// What every stage of reading a document shares: positions, claim numbers and refusals.
import unicode

pub const max_claim_number = 999_999_999

pub type ClaimNumber = Int where 0 <= it <= max_claim_number

// Byte offsets into the document, from `start` up to but not including `end`.
pub data Span { start: Size, end: Size }

pub fn Span.text_in(self, document: Str) -> Str { document[@start..@end] }

// Each line but the last is followed by one character that ends it. Word ends a paragraph with a
// CR, and a line within one with a VT. Any CRs just before an LF are only whitespace.
pub fn lines(text: Str) -> List<Span> {
  var found = List<Span>(), start = 0
  for piece in text.split('\n') {
    piece_start = start
    for (at, c) in unicode.char_indices(unicode.split_suffix_where(piece, c => c == '\r').0) {
      if c is '\r' | '\u{b}' | '\u{85}' | '\u{2028}' | '\u{2029}' {
        found.push(Span { start, end: piece_start + at })
        start = piece_start + at + c.utf8_size()
      }
    }

    found.push(Span { start, end: piece_start + piece.size })
    start = piece_start + piece.size + 1
  }

  found
}

// The document can't be read as a set of claims.
pub data Unreadable { message: Text }

pub fn is_digits(text: Str) -> Bool { text != "" and text.bytes.all(byte => byte.is_digit()) }

pub fn claim_number(digits: Str) -> ClaimNumber fails Unreadable {
  require is_digits(digits)

  if digits.to_int() is some(value) and ClaimNumber.of(value) is some(number) { return number }
  fail Unreadable { message: "a claim's number can't be over {max_claim_number}" }
}
