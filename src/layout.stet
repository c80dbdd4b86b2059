// Splits a document into its numbered claims, and leaves out the canceled ones.
import unicode
import ./english { claim_words, range_words }
import ./source { ClaimNumber, Span, Unreadable, claim_number, is_digits }
import ./tokens { Token, is_number, skip_any, skip_words, text_at }

pub const max_claims = 10_000

const canceled_words: List<Text> = ["canceled", "cancelled", "deleted"]
const time_words: List<Text> = ["previously", "currently", "now"]

// A status is a mark in brackets that begins with one of these.
const status_words: List<Text> = [
  "original",
  "new",
  "amended",
  "currently amended",
  "previously",
  "withdrawn",
  "not entered",
  "allowed",
]

const list_words: List<Text> = [",", ";", "and", "or", "&", "/"]
const words_before_reference: List<Text> = ["of", "to", "in", "per", "or", "and"]

// A claim that hasn't been canceled. Its `heading` runs from the start of a line to just after its
// number and any period or colon, and the rest goes on to the `end` of its last line. Its `body` is
// that rest, without the whitespace around it or a status such as "(New):". If the heading is more
// than a plain "3.", `digits` is where its number is.
pub data Entry {
  number: ClaimNumber,
  heading: Span,
  digits: Span?,
  body: Span,
  end: Size,
  is_withdrawn: Bool,  // That's the first word of its status.
}

type Form =
  | plain          // "3. A clamp", or "3-5. (Canceled) A clamp"
  | lone_number    // "3." with nothing more on its line
  | named          // "Claim 3:"
  | with_status    // "3 (New)", or "Claim 3 (canceled): A clamp"
  | canceled_line  // The "3 to 5" of "Claims 2, 3 to 5 (Canceled)". Its span is the whole line.

// What begins a claim, or several canceled ones.
type Heading { form: Form, first: ClaimNumber, last: ClaimNumber, span: Span, digits: Span? = none }

// A status or a canceled mark. Its `size` includes its brackets.
type Mark { size: Size, is_canceled: Bool }

// What a claim says after its status.
type Body { span: Span, is_canceled: Bool }

// Returns the start of each line that begins a claim, whether or not it's canceled.
pub fn claim_starts(document: Str) -> List<Size> fails Unreadable {
  find_headings(document).map(heading => heading.span.start)
}

pub fn split(document: Str) -> List<Entry> fails Unreadable {
  claim if succeeds { result.size > 0 }
  claim if succeeds {
    every at in 1..result.size { result[at - 1].number < result[at].number }
  }

  headings = find_headings(document)
  var entries = List<Entry>()
  for index, heading in headings {
    invariant if entries.last() is some(entry) {
      index > 0 and entry.number <= headings[index - 1].last
    }

    if index > 0 and heading.first <= headings[index - 1].last {
      fail Unreadable {
        message: "claim {heading.first} follows claim {headings[index - 1].last}; numbers must rise",
      }
    }

    if heading.first > heading.last {
      fail Unreadable {
        message: "claim {heading.last} follows claim {heading.first}; numbers must rise",
      }
    }

    if heading.form == :canceled_line { continue }
    end = headings.get(index + 1).map(next => line_end_above(document, next)) else document.size
    whole = trimmed(document, Span { start: heading.span.end, end })
    body = find_body(document, whole)
    if body.is_canceled { continue }
    if heading.first != heading.last {
      fail Unreadable { message: "claims {heading.first}-{heading.last} aren't marked as canceled" }
    }

    if entries.size == max_claims {
      fail Unreadable { message: "there are more than {max_claims} claims" }
    }

    entries.push(Entry {
      number: heading.first,
      heading: heading.span,
      digits: heading.digits,
      body: body.span,
      end,
      is_withdrawn: has_withdrawn_status(whole.text_in(document)),
    })
  }

  if entries.is_empty() {
    problem = if headings.is_empty() { "there are no claims" } else { "no claim survives" }
    fail Unreadable { message: "{problem}; each begins a line, as in \"1. A clamp\"" }
  }

  entries
}

fn line_end_above(document: Str, heading: Heading) -> Size {
  document.first_bytes(heading.span.start - 1).size
}

fn find_headings(document: Str) -> List<Heading> fails Unreadable {
  var headings = List<Heading>(), awaits_text = false
  var above = Body { span: Span { start: 0, end: 0 }, is_canceled: false }  // Just its last line.
  for span in source.lines(document) {
    (line, start) = (span.text_in(document), span.start)
    var rest = copy span
    if read_canceled_line(line, start) is some(canceled) {
      headings.append(canceled)
      rest.start = span.end
      above.is_canceled = true
      awaits_text = false
    } else if (read_full_heading(line, start) else read_plain_heading(line, start)) is some(heading)
        and not (headings.last() is some(last) and is_wrapped(document, heading, last, above)) {
      headings.push(heading)
      rest.start = heading.span.end
      above.is_canceled = false
      awaits_text = true
    }

    above.span = trimmed(document, rest)
    if awaits_text and above.span.start < above.span.end {
      // The status can be on an earlier line than the "Canceled" that follows it.
      start_of_text = headings[headings.size - 1].span.end
      above = find_body(document, trimmed(document, Span { start: start_of_text, end: span.end }))
      awaits_text = not above.is_canceled and above.span.start == above.span.end
    }
  }

  headings
}

// A wrapped line can begin with the "claim 1." or the "1." of "… of claim 1." `above` is what the
// claim headed `last` has on the line before.
fn is_wrapped(document: Str, heading: Heading, last: Heading, above: Body) -> Bool {
  if heading.form is not :lone_number | :named { return false }
  text = above.span.text_in(document)
  unquoted = unicode.split_suffix_where(text, c => c is '"' | '\'' | '”' | '’').0
  if text == "" or unquoted.ends_with(".") or text.ends_with(")") or text.ends_with("]") {
    return false
  }

  if heading.form == :lone_number or not above.is_canceled { return true }

  // What follows a canceled mark needn't be a sentence, and a claim that's taken for more of it
  // would vanish with no fault to show for it.
  heading.first <= last.last
    or words_before_reference.has(
      unicode.split_suffix_where(text, unicode.is_letter).1.lower_ascii()
    )
}

// Reads a heading that has "Claim", a status or both.
fn read_full_heading(line: Str, line_start: Size) -> Heading? fails Unreadable {
  after_word = strip_words(line, "claim")
  label = after_word else line
  (digits, after_digits) =
    unicode.split_prefix_where(label[leading_space(label)..], c => c.is_digit())
  if digits == "" { return none }

  after_stop = strip_stop(after_digits)
  rest = after_stop else after_digits
  has_status = read_mark(trim(rest)) is not none
  if not has_status and (after_word is none or after_stop is none) { return none }

  number = claim_number(digits)
  line_end = line_start + line.size
  digits_end = line_end - after_digits.size
  Heading {
    form: if has_status { :with_status } else { :named },
    first: number,
    last: number,
    span: Span { start: line_start, end: line_end - rest.size },
    digits: Span { start: digits_end - digits.size, end: digits_end },
  }
}

fn read_plain_heading(line: Str, line_start: Size) -> Heading? fails Unreadable {
  (label, after_dot) = line[leading_space(line)..].cut('.')
  rest = try after_dot
  if rest.get(0) is some(next) and next.is_digit() { return none }  // It's a measure, like 2.5 mm.

  (first, last) = if label.contains("–") { label.cut_text("–") } else { label.cut('-') }
  if not is_digits(first) or not is_digits(last else first) { return none }
  heading = Heading {
    form: if trim(rest) == "" { :lone_number } else { :plain },
    first: claim_number(first),
    last: claim_number(last else first),
    span: Span { start: line_start, end: line_start + line.size - rest.size },
  }

  if heading.first <= heading.last { heading } else { none }
}

// Reads a line that has just numbers and a cancellation, such as "Claims 2.-3., 5: (Canceled)."
// Each number or range of its list is a heading.
fn read_canceled_line(line: Str, line_start: Size) -> List<Heading>? fails Unreadable {
  lower = line.lower_ascii()
  if not canceled_words.any(word => lower.contains(word)) { return none }

  label = tokens.split(line, Span { start: 0, end: line.size })
  var ranges = List<(Int, Int)>(), end = 0, next = 0
  while find_number(label, next) is some(first) {
    after_range_word = skip_any(label, skip_number(label, first), range_words)
    last = if after_range_word is some(at) { find_number(label, at) else first } else { first }
    ranges.push((first, last))
    end = skip_number(label, last)
    next = end
    while list_words.has(text_at(label, next)) { next += 1 }
    if next == end { break }
  }

  // A preview's "claims 1, [deleted]" is a reference, even if it wraps onto a line of its own.
  if next > end and skip_words(label, next, "[ deleted ]") is not none { return none }

  rest = try label.get(end)
  if ranges.is_empty() or not is_cancellation(line[rest.span.start..]) { return none }
  ranges.map(((first, last)) => Heading {
    form: :canceled_line,
    first: claim_number(label[first].text),
    last: claim_number(label[last].text),
    span: Span { start: line_start, end: line_start + line.size },
  })
}

// Returns where a number is, if it's at `at` or follows a "claim" there.
fn find_number(label: [Token], at: Int) -> Int? {
  number = if claim_words.has(text_at(label, at)) {
    skip_words(label, at + 1, "( s )") else at + 1
  } else {
    at
  }

  if is_number(label, number) { number } else { none }
}

fn skip_number(label: [Token], at: Int) -> Int { skip_words(label, at + 1, ".") else at + 1 }

// Returns whether some text has only statuses, canceled marks and punctuation, and does cancel.
fn is_cancellation(text: Str) -> Bool {
  var rest = text, is_canceled = false
  loop {
    rest = unicode.split_prefix_where(rest, c => is_blank(c) or is_punctuation(c)).1
    if rest == "" { return is_canceled }
    if read_mark(rest) is some(mark) {
      is_canceled = is_canceled or mark.is_canceled or shares_brackets(rest[..mark.size])
      rest = rest[mark.size..]
    } else {
      rest = strip_canceled(rest) else return false
      rest = strip_words(rest, "without prejudice") else rest
      is_canceled = true
    }
  }
}

fn is_punctuation(c: Char) -> Bool {
  c is '.' | ',' | ';' | ':' | '!' | '…' | '/' | '-' | '‐'..='—' | '−'
}

// Returns whether a status has a canceled mark of its own, as "(Withdrawn - now canceled)" does,
// and "(New - canceled claim 5 rewritten)" and "(Withdrawn - not canceled)" don't.
fn shares_brackets(status: Str) -> Bool {
  words = tokens.split(status, Span { start: 0, end: status.size })
  at = words.find_where(word => canceled_words.has(word.text)) else return false
  before = if time_words.has(words[at - 1].text) { at - 2 } else { at - 1 }
  is_set_off = words[before].kind == :mark
    or words[before].text == "and"
    or status_words.has(words[before].text)
  is_denied = text_at(words, before - 1) is "not" | "non" | "un"
  is_whole = words[at + 1].kind == :mark or english.class_of(words[at + 1].text) == :preposition
  is_set_off and is_whole and not is_denied
}

// Reads the mark that `text` begins with, which may have brackets of its own inside it.
fn read_mark(text: Str) -> Mark? {
  if not text.starts_with("(") and not text.starts_with("[") { return none }
  is_canceled = strip_canceled(text[1..]) is not none
  if not is_canceled and status_words.all(words => strip_words(text[1..], words) is none) {
    return none
  }

  var depth = 0
  for at, byte in text.bytes {
    if byte is '(' | '[' { depth += 1 }
    if byte is ')' | ']' { depth -= 1 }
    if depth == 0 { return Mark { size: at + 1, is_canceled } }
  }

  none
}

// `whole` is the text after a heading, without the whitespace around it.
fn find_body(document: Str, whole: Span) -> Body {
  text = whole.text_in(document)
  mark = read_mark(text)
  rest = if mark is some(status) {
    strip_stop(text[status.size..]) else text[status.size..]
  } else {
    text
  }

  span = trimmed(document, Span { start: whole.end - rest.size, end: whole.end })
  if opens_with_cancellation(span.text_in(document))
      or (mark is not none and opens_with_cancellation(text)) {
    return Body { span: Span { start: whole.end, end: whole.end }, is_canceled: true }
  }

  Body { span, is_canceled: mark?.is_canceled else false }
}

// `text` is all that follows a heading, without the whitespace around it.
fn has_withdrawn_status(text: Str) -> Bool {
  read_mark(text) is not none and strip_words(text[1..], "withdrawn") is not none
}

// Returns whether the first line has only words such as "Now canceled without prejudice."
fn opens_with_cancellation(text: Str) -> Bool {
  is_cancellation(source.lines(text)[0].text_in(text))
}

// If `text` begins with words such as "canceled" or "previously deleted", returns what follows.
fn strip_canceled(text: Str) -> Str? {
  strip_one_of(strip_one_of(text, time_words) else text, canceled_words)
}

fn strip_one_of(text: Str, words: [Text]) -> Str? {
  from text

  (first, rest) = unicode.split_prefix_where(text[leading_space(text)..], unicode.is_letter)
  if words.any(word => first.equals_no_case_ascii(word)) { rest } else { none }
}

// If `text` begins with these whole words, in any case and however spaced, returns what follows.
fn strip_words(text: Str, words: Str) -> Str? {
  from text

  var rest = text
  for word in words.words() {
    (first, after) = unicode.split_prefix_where(rest[leading_space(rest)..], unicode.is_letter)
    if not first.equals_no_case_ascii(word) { return none }
    rest = after
  }

  rest
}

// If `text` begins with a colon, or a period that isn't a decimal point, returns what follows.
fn strip_stop(text: Str) -> Str? {
  start = text[leading_space(text)..]
  if start.get(1) is some(next) and next.is_digit() { return start.strip_prefix(":") }
  start.strip_prefix(":") else start.strip_prefix(".")
}

fn trimmed(document: Str, span: Span) -> Span {
  text = span.text_in(document)
  start = span.start + leading_space(text)
  Span { start, end: start + trim(text).size }
}

pub fn trim(text: Str) -> Str {
  unicode.split_suffix_where(text[leading_space(text)..], is_blank).0
}

fn leading_space(text: Str) -> Size { unicode.split_prefix_where(text, is_blank).0.size }

// Pasted text can have marks that don't show, such as a byte order mark or a zero-width space.
fn is_blank(c: Char) -> Bool { c.is_space() or unicode.is_default_ignorable(c) }
