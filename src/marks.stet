// Reads the marks after a claim's number, such as "(New)" or "Canceled.", and decides whether they
// cancel or withdraw it.
import unicode
import ./english
import ./scan { is_blank, strip_any, strip_stop, strip_words, trimmed }
import ./source { Span }
import ./tokens { text_at }

const canceled_words: List<Text> = ["canceled", "cancelled", "deleted"]
const time_words: List<Text> = ["previously", "currently", "now"]

// A status is a mark in brackets that begins with one of these.
const status_words: List<Text> = [
  "original",
  "new",
  "amended",
  "currently amended",
  "previously",
  "withdrawn",
  "not entered",
  "allowed",
]

pub type Standing = live | withdrawn | canceled

// What its marks say of a claim, and its `words` after them, without the whitespace around those.
pub data Marked { standing: Standing, words: Span }

// A status or a canceled mark, whose first words give its `standing`. Its `size` includes its
// brackets.
type Mark { standing: Standing, size: Size }

// Reads what follows a heading. The claim is canceled if it begins with a canceled mark in
// brackets, or if a line that's just a cancellation comes first or follows its status.
pub fn read(document: Str, after_heading: Span) -> Marked {
  whole = trimmed(document, after_heading)
  text = whole.text_in(document)
  canceled = Marked { standing: :canceled, words: Span { start: whole.end, end: whole.end } }
  if is_cancellation(first_line(text)) { return canceled }

  mark = read_mark(text) else return Marked { standing: :live, words: whole }
  rest = strip_stop(text[mark.size..]) else text[mark.size..]
  words = trimmed(document, Span { start: whole.end - rest.size, end: whole.end })
  if is_cancellation(first_line(words.text_in(document))) { return canceled }
  Marked { standing: mark.standing, words }
}

fn first_line(text: Str) -> Str { source.lines(text)[0].text_in(text) }

pub fn begins_with_mark(text: Str) -> Bool { read_mark(text) is not none }

// This is a quick test, which rules out most lines.
pub fn may_cancel(line: Str) -> Bool {
  lower = line.lower_ascii()
  canceled_words.any(word => lower.contains(word))
}

// Returns whether some text has only statuses, canceled marks and punctuation, and does cancel.
pub fn is_cancellation(text: Str) -> Bool {
  var rest = text, is_canceled = false
  loop {
    rest = unicode.split_prefix_where(rest, c => is_blank(c) or is_punctuation(c)).1
    if rest == "" { return is_canceled }
    if read_mark(rest) is some(mark) {
      is_canceled = is_canceled or mark.standing == :canceled or shares_brackets(rest[..mark.size])
      rest = rest[mark.size..]
    } else {
      rest = strip_canceled(rest) else return false
      rest = strip_words(rest, "without prejudice") else rest
      is_canceled = true
    }
  }
}

fn is_punctuation(c: Char) -> Bool {
  c is '.' | ',' | ';' | ':' | '!' | '…' | '/' | '-' | '‐'..='—' | '−'
}

// Returns whether a status has a canceled mark of its own, as "(Withdrawn - now canceled)" does,
// and "(New - canceled claim 5 rewritten)" and "(Withdrawn - not canceled)" don't.
fn shares_brackets(status: Str) -> Bool {
  words = tokens.split(status, Span { start: 0, end: status.size })
  at = words.find_where(word => canceled_words.has(word.text)) else return false
  before = if time_words.has(words[at - 1].text) { at - 2 } else { at - 1 }
  is_set_off = words[before].kind == :mark
    or words[before].text == "and"
    or status_words.has(words[before].text)
  is_denied = text_at(words, before - 1) is "not" | "non" | "un"
  is_whole = words[at + 1].kind == :mark or english.class_of(words[at + 1].text) == :preposition
  is_set_off and is_whole and not is_denied
}

// Reads the mark that `text` begins with, which may have brackets of its own inside it.
fn read_mark(text: Str) -> Mark? {
  inside = try (text.strip_prefix("(") else text.strip_prefix("["))
  standing = try standing_of(inside)
  var depth = 0
  for at, byte in text.bytes {
    if byte is '(' | '[' { depth += 1 }
    if byte is ')' | ']' { depth -= 1 }
    if depth == 0 { return Mark { standing, size: at + 1 } }
  }

  none
}

// Returns none if these words don't begin a mark.
fn standing_of(words: Str) -> Standing? {
  if strip_canceled(words) is not none { return :canceled }
  if strip_any(words, status_words) is none { return none }
  if strip_words(words, "withdrawn") is none { :live } else { :withdrawn }
}

// If `text` begins with words such as "canceled" or "previously deleted", returns what follows.
fn strip_canceled(text: Str) -> Str? {
  strip_any(strip_any(text, time_words) else text, canceled_words)
}
