// Splits a document into its numbered claims, and leaves out the canceled ones.
import unicode
import ./source { ClaimNumber, Span, Unreadable, claim_number, is_digits }

pub const max_claims = 10_000

const canceled_words: List<Text> = ["canceled", "cancelled", "deleted"]

const status_words: List<Text> = [
  "original",
  "new",
  "amended",
  "currently amended",
  "previously presented",
  "previously amended",
  "withdrawn",
  "withdrawn-currently amended",
  "not entered",
  "allowed",
]

// A claim that hasn't been canceled. Its `heading` runs from the start of a line to just after its
// number, and the rest goes on to the `end` of its last line. Its `body` is that rest, without the
// whitespace around it or a status such as "(New)".
pub data Entry { number: ClaimNumber, heading: Span, body: Span, end: Size }

// The "3." that begins a claim, or the "3-5." that begins several canceled ones.
type Heading { first: ClaimNumber, last: ClaimNumber, span: Span }

// Returns the start of each line that begins a claim, whether or not it's canceled.
pub fn claim_starts(document: Str) -> List<Size> fails Unreadable {
  find_headings(document).map(heading => heading.span.start)
}

pub fn split(document: Str) -> List<Entry> fails Unreadable {
  headings = find_headings(document)
  if headings.is_empty() {
    fail Unreadable { message: `there are no claims; each begins a line, as in "1. A clamp"` }
  }

  var entries = List<Entry>()
  for index, heading in headings {
    if index > 0 and heading.first <= headings[index - 1].last {
      fail Unreadable {
        message: "claim {heading.first} follows claim {headings[index - 1].last}; numbers must rise",
      }
    }

    end = if headings.get(index + 1) is some(next) { next.span.start - 1 } else { document.size }
    whole = trimmed(document, Span { start: heading.span.end, end })
    body = find_body(document, whole) else continue
    if heading.first != heading.last {
      fail Unreadable { message: "claims {heading.first}-{heading.last} aren't marked as canceled" }
    }

    if entries.size == max_claims {
      fail Unreadable { message: "there are more than {max_claims} claims" }
    }

    entries.push(Entry { number: heading.first, heading: heading.span, body, end })
  }

  entries
}

fn find_headings(document: Str) -> List<Heading> fails Unreadable {
  var headings = List<Heading>(), start = 0, is_mid_sentence = false
  for line in document.split('\n') {
    text = unicode.trim(line)
    if read_heading(line, start) is some(heading) {
      // A wrapped line can leave the end of "… of claim 1." on a line of its own.
      is_alone = text.size == heading.span.end - heading.span.start - leading_space(line)
      if headings.is_empty() or not (is_alone and is_mid_sentence) { headings.push(heading) }
    }

    is_mid_sentence = text != "" and not [".", ")", "]"].any(mark => text.ends_with(mark))
    start += line.size + 1
  }

  headings
}

fn read_heading(line: Str, line_start: Size) -> Heading? fails Unreadable {
  (label, after_dot) = line[leading_space(line)..].cut('.')
  rest = try after_dot
  if rest.get(0) is some(next) and next.is_digit() { return none }  // It's a measure, like 2.5 mm.

  (first, last) = if label.contains("–") { label.cut_text("–") } else { label.cut('-') }
  if not is_digits(first) or not is_digits(last else first) { return none }
  heading = Heading {
    first: claim_number(first),
    last: claim_number(last else first),
    span: Span { start: line_start, end: line_start + line.size - rest.size },
  }

  if heading.first <= heading.last { heading } else { none }
}

// Returns what follows a claim's status, or none if the claim is canceled.
fn find_body(document: Str, whole: Span) -> Span? {
  text = whole.text_in(document)
  if canceled_words.any(word => text.trim_suffix(".").equals_no_case_ascii(word)) { return none }
  if not text.starts_with("(") and not text.starts_with("[") { return whole }

  close = text.find_in(ascii_set(")]")) else return whole
  status = text[1..close].trim().lower_ascii()
  if canceled_words.has(status) { return none }
  if not status_words.has(status) { return whole }
  trimmed(document, Span { start: whole.start + close + 1, end: whole.end })
}

fn trimmed(document: Str, span: Span) -> Span {
  text = span.text_in(document)
  start = span.start + leading_space(text)
  Span { start, end: start + trim(text).size }
}

pub fn trim(text: Str) -> Str { unicode.trim(text[leading_space(text)..]) }

// Counts the bytes of leading whitespace, and of the byte order mark that some files begin with.
fn leading_space(text: Str) -> Size {
  unicode.split_prefix_where(text, c => c.is_space() or c == '\u{feff}').0.size
}
