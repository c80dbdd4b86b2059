// Splits a document into its numbered claims, and leaves out the canceled ones.
import unicode
import ./source { ClaimNumber, Span, Unreadable, claim_number, is_digits }
import ./tokens { Token, skip_words, text_at }

pub const max_claims = 10_000

const canceled_words: List<Text> = ["canceled", "cancelled", "deleted"]

const status_words: List<Text> = [
  "original",
  "new",
  "amended",
  "currently amended",
  "previously presented",
  "previously amended",
  "withdrawn",
  "withdrawn-currently amended",
  "not entered",
  "allowed",
]

// A claim that hasn't been canceled. Its `heading` runs from the start of a line to just after its
// number, and the rest goes on to the `end` of its last line. Its `body` is that rest, without the
// whitespace around it or a status such as "(New)".
pub data Entry { number: ClaimNumber, heading: Span, body: Span, end: Size }

// The "3." that begins a claim, or the "3-5." that begins several canceled ones. One that
// `is_canceled` is a whole line, such as "Claims 3 to 5 (Canceled)".
type Heading { first: ClaimNumber, last: ClaimNumber, span: Span, is_canceled: Bool = false }

// Returns the start of each line that begins a claim, whether or not it's canceled.
pub fn claim_starts(document: Str) -> List<Size> fails Unreadable {
  find_headings(document).map(heading => heading.span.start)
}

pub fn split(document: Str) -> List<Entry> fails Unreadable {
  claim if succeeds { result.size > 0 }

  headings = find_headings(document)
  var entries = List<Entry>()
  for index, heading in headings {
    if index > 0 and heading.first <= headings[index - 1].last {
      fail Unreadable {
        message: "claim {heading.first} follows claim {headings[index - 1].last}; numbers must rise",
      }
    }

    if heading.first > heading.last {
      fail Unreadable {
        message: "claim {heading.last} follows claim {heading.first}; numbers must rise",
      }
    }

    if heading.is_canceled { continue }
    end = if headings.get(index + 1) is some(next) { next.span.start - 1 } else { document.size }
    whole = trimmed(document, Span { start: heading.span.end, end })
    body = find_body(document, whole) else continue
    if heading.first != heading.last {
      fail Unreadable { message: "claims {heading.first}-{heading.last} aren't marked as canceled" }
    }

    if entries.size == max_claims {
      fail Unreadable { message: "there are more than {max_claims} claims" }
    }

    entries.push(Entry { number: heading.first, heading: heading.span, body, end })
  }

  if entries.is_empty() {
    problem = if headings.is_empty() { "there are no claims" } else { "no claim survives" }
    fail Unreadable { message: "{problem}; each begins a line, as in \"1. A clamp\"" }
  }

  entries
}

fn find_headings(document: Str) -> List<Heading> fails Unreadable {
  var headings = List<Heading>(), start = 0, is_mid_sentence = false
  for line in document.split('\n') {
    text = unicode.trim(line)
    if read_canceled_line(line, start) is some(heading) {
      headings.push(heading)
    } else if read_heading(line, start) is some(heading) {
      // A wrapped line can leave the end of "… of claim 1." on a line of its own.
      is_alone = text.size == heading.span.end - heading.span.start - leading_space(line)
      if headings.is_empty() or not (is_alone and is_mid_sentence) { headings.push(heading) }
    }

    is_mid_sentence = text != "" and not [".", ")", "]"].any(mark => text.ends_with(mark))
    start += line.size + 1
  }

  headings
}

fn read_heading(line: Str, line_start: Size) -> Heading? fails Unreadable {
  (label, after_dot) = line[leading_space(line)..].cut('.')
  rest = try after_dot
  if rest.get(0) is some(next) and next.is_digit() { return none }  // It's a measure, like 2.5 mm.

  (first, last) = if label.contains("–") { label.cut_text("–") } else { label.cut('-') }
  if not is_digits(first) or not is_digits(last else first) { return none }
  heading = Heading {
    first: claim_number(first),
    last: claim_number(last else first),
    span: Span { start: line_start, end: line_start + line.size - rest.size },
  }

  if heading.first <= heading.last { heading } else { none }
}

// Reads a line that has just a label and a mark, such as "Claims 2.-3.: (Canceled by amendment)."
fn read_canceled_line(line: Str, line_start: Size) -> Heading? fails Unreadable {
  open = try line.find_in(ascii_set("(["))
  if not is_canceled_mark(unicode.trim(unicode.trim(line[open..]).trim_suffix("."))) { return none }

  label = tokens.split(line, Span { start: 0, end: open })
  var at = if text_at(label, 0) is "claim" | "claims" { 1 } else { 0 }
  first = try read_number(label, edit at)
  var last = first
  if text_at(label, at) is "-" | "to" | "through" {
    at += 1
    last = try read_number(label, edit at)
  }

  if (skip_words(label, at, ":") else at) != label.size { return none }
  Heading {
    first: claim_number(first),
    last: claim_number(last),
    span: Span { start: line_start, end: line_start + line.size },
    is_canceled: true,
  }
}

// Returns the digits at `at`, and moves past them and any period.
fn read_number(label: [Token], edit at: Int) -> Text? {
  digits = text_at(label, at)
  if not is_digits(digits) { return none }
  at = skip_words(label, at + 1, ".") else at + 1
  digits
}

// `text` begins with a bracket, which has to close at its very end.
fn is_canceled_mark(text: Str) -> Bool {
  first_word = unicode.split_prefix_where(trim(text[1..]), unicode.is_letter).0
  if not canceled_words.has(first_word.lower_ascii()) { return false }

  var depth = 0
  for at, byte in text.bytes {
    if byte is '(' | '[' { depth += 1 }
    if byte is ')' | ']' { depth -= 1 }
    if depth == 0 { return at == text.size - 1 }
  }

  false
}

// Returns what follows a claim's status, or none if the claim is canceled.
fn find_body(document: Str, whole: Span) -> Span? {
  text = whole.text_in(document)
  if canceled_words.any(word => text.trim_suffix(".").equals_no_case_ascii(word)) { return none }
  if not text.starts_with("(") and not text.starts_with("[") { return whole }

  close = text.find_in(ascii_set(")]")) else return whole
  status = text[1..close].trim().lower_ascii()
  if canceled_words.has(status) { return none }
  if not status_words.has(status) { return whole }
  trimmed(document, Span { start: whole.start + close + 1, end: whole.end })
}

fn trimmed(document: Str, span: Span) -> Span {
  text = span.text_in(document)
  start = span.start + leading_space(text)
  Span { start, end: start + trim(text).size }
}

pub fn trim(text: Str) -> Str { unicode.trim(text[leading_space(text)..]) }

// Counts the bytes of leading whitespace, and of the byte order mark that some files begin with.
fn leading_space(text: Str) -> Size {
  unicode.split_prefix_where(text, c => c.is_space() or c == '\u{feff}').0.size
}
