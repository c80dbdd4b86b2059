// A claim means the same under any heading, so these compare a document whose headings are drawn
// with the same claims headed "1.".
import ./model { Draft, model_of }
import ./protocol { Event }
import ./struck { answers }

// Some statuses have words that would be a phrase or a reference in a claim's text.
const statuses: List<Text> = [
  "original",
  "New",
  "AMENDED to add a lever",
  "Currently  amended",
  "previously presented as claim 8",
  "Withdrawn - the pin (10) isn't elected",
  " not entered ",
  "Allowed.",
]

const canceled_marks: List<Text> = ["canceled", "Cancelled without prejudice", "DELETED"]

type Pick = Int where 0 <= it < 24
type Stop = nothing | period | colon

// The parts of a heading, in order. If `wrapped` is set, the claim ends with a reference to that
// number, which wraps onto a new line.
data Style {
  word: Pick,
  stop: Stop,
  status: Pick?,
  is_square: Bool,
  last_stop: Stop,
  gap: Pick,
  wrapped: model.Number?,
}

fn Stop.written(self) -> Str {
  match self {
    :nothing => ""
    :period => "."
    :colon => ":"
  }
}

// Returns all that comes before a claim's words.
fn Style.heading(self, number: Int, is_canceled: Bool) -> Text {
  word = ["Claim ", "", "CLAIM\u{a0}", "claim  "][@word % 4]
  gap = [" ", "\t", "\n", "\r\n  "][@gap % 4]
  if @status is none and not is_canceled {
    if word == "" { return "{number}. " }
    return "{word}{number}{if @stop == :colon { ":" } else { "." }}{gap}"
  }

  marks = if is_canceled { canceled_marks } else { statuses }
  pick = @status else 0
  status = marks[pick % marks.size]
  mark = if @is_square { "[{status}]" } else { "({status})" }
  space = ["", " ", "\u{a0}"][pick / 8]
  "{word}{number}{@stop.written()}{space}{mark}{@last_stop.written()}{gap}"
}

// Leaves out offsets and line breaks, which differ between the two documents.
fn comparable(event: Event) -> Event {
  match event {
    :fault(fault) => {
      :fault(protocol.Fault { ..fault, at: protocol.Excerpt { ..fault.at, start: 0, end: 0 } })
    }
    :traced(trace) => :traced(protocol.Traced {
      ..trace,
      at: protocol.Excerpt { ..trace.at, start: 0, end: 0 },
      sources: trace.sources.map(place => protocol.Source { ..place, start: 0, end: 0 }),
    })
    :chain(chain) => :chain(protocol.Chain { ..chain, text: one_line(chain.text) })
    :renumbered(each) => :renumbered(protocol.Renumbered { ..each, text: one_line(each.text) })
    else => event
  }
}

fn one_line(text: Str) -> Text { text.replace("\n", " ") }

test "a claim's heading changes no answer, and is kept in a renumbering" (
  first: Style,
  others: List<(Draft, Style)>,
  deletes: Bool,
) {
  styles = [first] + others.map(other => other.1)
  var plain = "", headed = "Listing of claims:\n"
  for at, draft in model_of(others.map(other => other.0)).drafts {
    if draft.status == :left_out { continue }
    is_canceled = draft.status == :canceled
    ending = styles[at].wrapped.map(number => ", as in\nclaim {number}") else ""
    sentence = "{draft.sentence()}{ending}.\n"
    plain.add("{at + 1}. {if is_canceled { "(Canceled)" } else { one_line(sentence) }}\n")
    headed.add(styles[at].heading(at + 1, is_canceled) + sentence)
  }

  delete: List<Int> = if deletes { [1] } else { [] }
  var expected = answers(plain, delete)
  for edit event in expected {
    if edit event is :renumbered(each) {
      heading = styles[each.claim - 1].heading(each.new_number, false)
      each.text = heading + each.text.trim_prefix("{each.new_number}. ")
    }
  }

  expect answers(headed, delete).map(event => comparable(event))
    == expected.map(event => comparable(event))
}

const line_breaks: List<Text> = ["\r", "\r\n", "\r\r\n", "\u{b}", "\u{85}", "\u{2028}", "\u{2029}"]
const invisible_marks: List<Text> = ["", "\u{200b}", "\u{200e}", "\u{2060}", "\u{feff}", "\u{202c}"]

// Leaves out a text's spacing and invisible marks as well.
fn visible(event: Event) -> Event {
  match comparable(event) {
    :chain(chain) => :chain(protocol.Chain { ..chain, text: printed(chain.text) })
    :renumbered(each) => :renumbered(protocol.Renumbered { ..each, text: printed(each.text) })
    other => other
  }
}

fn printed(text: Str) -> Text { text.bytes.filter(byte => 32 < byte < 127).utf8_lossy() }

test "how lines end, and invisible marks at their ends, change no answer" (
  first: Style,
  others: List<(Draft, Style)>,
  line_break: Pick,
  marks: (Pick, Pick),
) {
  styles = [first] + others.map(other => other.1)
  var plain = ""
  for at, draft in model_of(others.map(other => other.0)).drafts {
    if draft.status == :left_out { continue }
    heading = styles[at].heading(at + 1, draft.status == :canceled).replace("\r", "")
    ending = styles[at].wrapped.map(number => ", as in\nclaim {number}") else ""
    plain.add("{heading}{draft.sentence()}{ending}.\n")
  }

  // Neither pair of brackets is closed within its claim.
  plain.add("10. A jig [[of tin.\nClaims 11-12 (canceled)\n13.\nA vise [[of tin.\n14. A kit.]]")
  before = invisible_marks[marks.0 % invisible_marks.size]
  after = invisible_marks[marks.1 % invisible_marks.size]
  sent = plain.replace("\n", "{before}{line_breaks[line_break % line_breaks.size]}{after}")
  expect answers(sent, []).map(event => visible(event))
    == answers(plain, []).map(event => visible(event))
}
