// Reads words and spaces straight from the text, as finding a claim's heading and marks has to.
import unicode
import ./source { Span }

// Pasted text can have marks that don't show, such as a byte order mark or a zero-width space.
pub fn is_blank(c: Char) -> Bool { c.is_space() or unicode.is_default_ignorable(c) }

pub fn trim_start(text: Str) -> Str { unicode.split_prefix_where(text, is_blank).1 }

pub fn trim(text: Str) -> Str { unicode.split_suffix_where(trim_start(text), is_blank).0 }

pub fn trimmed(document: Str, span: Span) -> Span {
  text = trim_start(span.text_in(document))
  start = span.end - text.size
  Span { start, end: start + trim(text).size }
}

// If `text` begins with these whole words, in any case and however spaced, returns what follows.
pub fn strip_words(text: Str, words: Str) -> Str? {
  from text

  var rest = text
  for word in words.words() {
    rest = trim_start(rest)
    if not rest.first_bytes(word.size).equals_no_case_ascii(word) { return none }
    rest = rest[word.size..]
    if rest.chars.first() is some(next) and unicode.is_letter(next) { return none }
  }

  rest
}

// Does the same for the first of several choices that fits. They have to be in lower case.
pub fn strip_any(text: Str, choices: [Text]) -> Str? {
  from text

  start = trim_start(text)
  initial = (try start.get(0)).lower_ascii()  // This rules out most choices quickly.
  for words in choices {
    if words[0] == initial and strip_words(start, words) is some(rest) { return rest }
  }

  none
}

// If `text` begins with a colon, or a period that isn't a decimal point, returns what follows.
pub fn strip_stop(text: Str) -> Str? {
  start = trim_start(text)
  if start.get(1) is some(next) and next.is_digit() { return start.strip_prefix(":") }
  start.strip_prefix(":") else start.strip_prefix(".")
}
