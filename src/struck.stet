// Takes out the text that an applicant has struck with [[double brackets]], so that nothing reads
// it, and puts it back wherever the document is quoted.
import ./layout
import ./source { Span, Unreadable }

// Some struck text, with its brackets. `at` is the offset in the live text where it was.
type Cut { at: Size, sent: Span }

// Every span in the program is in `live`. Only these methods reach the text as it was sent.
pub type AmendedText { pub readonly live: Text, sent: Text, cuts: List<Cut> }

// Struck text has to end within its claim, but it can also hide that a line begins one. So the
// claims are first found with just the struck text that's on one line taken out.
pub fn AmendedText.new(take sent: Text) -> AmendedText fails Unreadable {
  line_ends = source.lines(sent).map(line => line.end)
  by_line = cut_between(sent, line_ends)
  claim_starts = layout.claim_starts(by_line.live).map(at => by_line.offset_before(at))
  cut_between(take by_line.sent, claim_starts)
}

// `borders` has rising offsets in `sent`, which no struck text runs across.
fn cut_between(take sent: Text, borders: [Size]) -> AmendedText {
  var live = "", cuts = List<Cut>(), start = 0
  for end in borders + [sent.size] {
    while find_struck(sent, Span { start, end }) is some(struck) {
      live.add(sent[start..struck.start])
      cuts.push(Cut { at: live.size, sent: struck })
      start = struck.end
    }

    live.add(sent[start..end])
    start = end
  }

  AmendedText { live, sent, cuts }
}

fn find_struck(sent: Str, within: Span) -> Span? {
  start = within.start + try within.text_in(sent).bytes.find_bytes("[[")
  close = start + try sent[start..within.end].bytes.find_bytes("]]")

  // In "[[[New]]]" the first closing bracket is the struck text's own.
  spare = sent[close + 2..within.end].bytes.skip(0, "]")
  end = close + min(spare, count_open_brackets(sent[start + 2..close]))
  Span { start: start + count_live_brackets(sent[start + 2..end]), end: end + 2 }
}

fn count_open_brackets(inside: Str) -> Size {
  var depth = 0
  for byte in inside.bytes {
    if byte == '[' { depth += 1 }
    if byte == ']' and depth > 0 { depth -= 1 }
  }

  depth
}

// In "[[[New]]Canceled]" the first bracket belongs to the live text, and in "[[[New] ]]" the third
// is struck. They differ in whether the struck text closes it.
fn count_live_brackets(inside: Str) -> Size {
  unclosed = inside.count("[") - inside.count("]")
  unclosed.clamp(0, inside.bytes.skip(0, "["))
}

pub fn AmendedText.sent_size(self) -> Size { @sent.size }

// Returns where some words are in the text as it was sent, without struck text at either end.
pub fn AmendedText.locate(self, words: Span) -> Span {
  require words.start < words.end

  Span { start: @offset_after(words.start), end: @offset_before(words.end) }
}

// Returns the text that `locate` finds.
pub fn AmendedText.quote(self, words: Span) -> Str { @locate(words).text_in(@sent) }

// Returns a span as it was sent, with any struck text at its ends.
pub fn AmendedText.quote_around(self, span: Span) -> Str {
  @sent[@offset_before(span.start)..@offset_after(span.end)]
}

// Returns just a span's struck text, apart from any at its end, with a space after each piece.
pub fn AmendedText.struck_in(self, span: Span) -> Text {
  @cuts[@count_before(span.start)..@count_before(span.end)]
    .map(cut => "{cut.sent.text_in(@sent)} ")
    .join("")
}

fn AmendedText.count_before(self, at: Int) -> Size { @cuts.partition_point(cut => cut.at < at) }

// A live offset has two offsets in the sent text, before and after whatever was struck there.
fn AmendedText.offset_before(self, at: Size) -> Size { @offset_past(@count_before(at), at) }

fn AmendedText.offset_after(self, at: Size) -> Size { @offset_past(@count_before(at + 1), at) }

fn AmendedText.offset_past(self, cut_count: Size, at: Size) -> Size {
  last = @cuts.get(cut_count - 1) else return at
  last.sent.end + (at - last.at)
}
