// Splits a document into its numbered claims, and leaves out the canceled ones.
import unicode
import ./english { claim_words, range_words }
import ./marks
import ./scan { strip_stop, strip_words, trim, trim_start, trimmed }
import ./source { ClaimNumber, Span, Unreadable, claim_number, is_digits }
import ./tokens { Token, is_number, skip_any, skip_words, text_at }

pub const max_claims = 10_000

const list_words: List<Text> = [",", ";", "and", "or", "&", "/"]
const words_before_reference: List<Text> = ["of", "to", "in", "per", "or", "and"]

// A claim that hasn't been canceled. Its `heading` runs from the start of a line to just after its
// number and any period or colon, and the rest goes on to the `end` of its last line. Its `body` is
// that rest, without the whitespace around it or a status such as "(New):". If the heading is more
// than a plain "3.", `digits` is where its number is.
pub data Entry {
  number: ClaimNumber,
  heading: Span,
  digits: Span?,
  body: Span,
  end: Size,
  is_withdrawn: Bool,  // That's the first word of its status.
}

type Form =
  | plain          // "3. A clamp", or "3-5. (Canceled) A clamp"
  | lone_number    // "3." with nothing more on its line
  | named          // "Claim 3:"
  | with_status    // "3 (New)", or "Claim 3 (canceled): A clamp"
  | canceled_line  // The "3 to 5" of "Claims 2, 3 to 5 (Canceled)". Its span is the whole line.

// What begins a claim, or several canceled ones.
type Heading { form: Form, first: ClaimNumber, last: ClaimNumber, span: Span, digits: Span? = none }

// How far a claim has come. One that's only `headed` has no words yet, so its marks may still
// follow.
type Progress = headed | worded | canceled

// The `words` on one line, apart from any heading and marks, and how far its claim has then come.
type Line { progress: Progress, words: Span }

// Returns the start of each line that begins a claim, whether or not it's canceled.
pub fn claim_starts(document: Str) -> List<Size> fails Unreadable {
  find_headings(document).map(heading => heading.span.start)
}

pub fn split(document: Str) -> List<Entry> fails Unreadable {
  claim if succeeds { result.size > 0 }
  claim if succeeds {
    every at in 1..result.size { result[at - 1].number < result[at].number }
  }

  headings = find_headings(document)
  var entries = List<Entry>()
  for index, heading in headings {
    invariant if entries.last() is some(entry) {
      index > 0 and entry.number <= headings[index - 1].last
    }

    if index > 0 and heading.first <= headings[index - 1].last {
      fail Unreadable {
        message: "claim {heading.first} follows claim {headings[index - 1].last}; numbers must rise",
      }
    }

    if heading.first > heading.last {
      fail Unreadable {
        message: "claim {heading.last} follows claim {heading.first}; numbers must rise",
      }
    }

    if heading.form == :canceled_line { continue }
    end = headings.get(index + 1).map(next => line_end_above(document, next)) else document.size
    marked = marks.read(document, Span { start: heading.span.end, end })
    if marked.standing == :canceled { continue }
    if heading.first != heading.last {
      fail Unreadable { message: "claims {heading.first}-{heading.last} aren't marked as canceled" }
    }

    if entries.size == max_claims {
      fail Unreadable { message: "there are more than {max_claims} claims" }
    }

    entries.push(Entry {
      number: heading.first,
      heading: heading.span,
      digits: heading.digits,
      body: marked.words,
      end,
      is_withdrawn: marked.standing == :withdrawn,
    })
  }

  if entries.is_empty() {
    problem = if headings.is_empty() { "there are no claims" } else { "no claim survives" }
    fail Unreadable { message: "{problem}; each begins a line, as in \"1. A clamp\"" }
  }

  entries
}

fn line_end_above(document: Str, heading: Heading) -> Size {
  document.first_bytes(heading.span.start - 1).size
}

fn find_headings(document: Str) -> List<Heading> fails Unreadable {
  var headings = List<Heading>()
  var above = Line { progress: :worded, words: Span { start: 0, end: 0 } }
  for span in source.lines(document) {
    (line, start) = (span.text_in(document), span.start)
    if read_canceled_line(line, start) is some(canceled) {
      headings.append(canceled)
      above = Line { progress: :canceled, words: Span { start: span.end, end: span.end } }
    } else if (read_full_heading(line, start) else read_plain_heading(line, start)) is some(heading)
        and not (headings.last() is some(last) and is_wrapped(document, heading, last, above)) {
      headings.push(heading)
      above = read_opening(document, heading, span.end)
    } else if above.progress == :headed and trim_start(line) != "" {
      above = read_opening(document, headings[headings.size - 1], span.end)
    } else {
      above.words = trimmed(document, span)
    }
  }

  headings
}

// Reads a claim that had no words before the line that ends at `end`. It starts from the heading,
// since a status can be on an earlier line than the "Canceled" that follows it.
fn read_opening(document: Str, heading: Heading, end: Size) -> Line {
  marked = marks.read(document, Span { start: heading.span.end, end })
  if marked.standing == :canceled { return Line { progress: :canceled, words: marked.words } }
  has_words = marked.words.start < marked.words.end
  Line { progress: if has_words { :worded } else { :headed }, words: marked.words }
}

// A wrapped line can begin with the "claim 1." or the "1." of "… of claim 1." `above` is what the
// claim headed `last` has on the line before.
fn is_wrapped(document: Str, heading: Heading, last: Heading, above: Line) -> Bool {
  if heading.form is not :lone_number | :named { return false }
  text = above.words.text_in(document)
  unquoted = unicode.split_suffix_where(text, c => c is '"' | '\'' | '”' | '’').0
  if text == "" or unquoted.ends_with(".") or text.ends_with(")") or text.ends_with("]") {
    return false
  }

  if heading.form == :lone_number or above.progress != :canceled { return true }

  // What follows a canceled mark needn't be a sentence, and a claim that's taken for more of it
  // would vanish with no fault to show for it.
  heading.first <= last.last
    or words_before_reference.has(
      unicode.split_suffix_where(text, unicode.is_letter).1.lower_ascii()
    )
}

// Reads a heading that has "Claim", a status or both.
fn read_full_heading(line: Str, line_start: Size) -> Heading? fails Unreadable {
  after_word = strip_words(line, "claim")
  label = after_word else line
  (digits, after_digits) = unicode.split_prefix_where(trim_start(label), c => c.is_digit())
  if digits == "" { return none }

  after_stop = strip_stop(after_digits)
  rest = after_stop else after_digits
  has_status = marks.begins_with_mark(trim_start(rest))
  if not has_status and (after_word is none or after_stop is none) { return none }

  number = claim_number(digits)
  line_end = line_start + line.size
  digits_end = line_end - after_digits.size
  Heading {
    form: if has_status { :with_status } else { :named },
    first: number,
    last: number,
    span: Span { start: line_start, end: line_end - rest.size },
    digits: Span { start: digits_end - digits.size, end: digits_end },
  }
}

fn read_plain_heading(line: Str, line_start: Size) -> Heading? fails Unreadable {
  (label, after_dot) = trim_start(line).cut('.')
  rest = try after_dot
  if rest.get(0) is some(next) and next.is_digit() { return none }  // It's a measure, like 2.5 mm.

  (first, last) = if label.contains("–") { label.cut_text("–") } else { label.cut('-') }
  if not is_digits(first) or not is_digits(last else first) { return none }
  heading = Heading {
    form: if trim(rest) == "" { :lone_number } else { :plain },
    first: claim_number(first),
    last: claim_number(last else first),
    span: Span { start: line_start, end: line_start + line.size - rest.size },
  }

  if heading.first <= heading.last { heading } else { none }
}

// Reads a line that has just numbers and a cancellation, such as "Claims 2.-3., 5: (Canceled)."
// Each number or range of its list is a heading.
fn read_canceled_line(line: Str, line_start: Size) -> List<Heading>? fails Unreadable {
  if not marks.may_cancel(line) { return none }

  label = tokens.split(line, Span { start: 0, end: line.size })
  var ranges = List<(Int, Int)>(), end = 0, next = 0
  while find_number(label, next) is some(first) {
    after_range_word = skip_any(label, skip_number(label, first), range_words)
    last = if after_range_word is some(at) { find_number(label, at) else first } else { first }
    ranges.push((first, last))
    end = skip_number(label, last)
    next = end
    while list_words.has(text_at(label, next)) { next += 1 }
    if next == end { break }
  }

  // A preview's "claims 1, [deleted]" is a reference, even if it wraps onto a line of its own.
  if next > end and skip_words(label, next, "[ deleted ]") is not none { return none }

  rest = try label.get(end)
  if ranges.is_empty() or not marks.is_cancellation(line[rest.span.start..]) { return none }
  ranges.map(((first, last)) => Heading {
    form: :canceled_line,
    first: claim_number(label[first].text),
    last: claim_number(label[last].text),
    span: Span { start: line_start, end: line_start + line.size },
  })
}

// Returns where a number is, if it's at `at` or follows a "claim" there.
fn find_number(label: [Token], at: Int) -> Int? {
  number = if claim_words.has(text_at(label, at)) {
    skip_words(label, at + 1, "( s )") else at + 1
  } else {
    at
  }

  if is_number(label, number) { number } else { none }
}

fn skip_number(label: [Token], at: Int) -> Int { skip_words(label, at + 1, ".") else at + 1 }
