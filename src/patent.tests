// These compare the answers of every call for two documents that should mean the same. They differ
// in their headings, in their line breaks, or in having "claim" for one of their nouns.
import ./helpers { events_of, events_of_every_call, skipping }
import ./model { Draft, model_of }
import ./protocol { Event }

// Some statuses have words that would be a phrase or a reference in a claim's text.
const statuses: List<Text> = [
  "original",
  "New",
  "AMENDED to add a lever",
  "Currently  amended",
  "previously presented as claim 8",
  "Withdrawn - the pin (10) isn't elected",
  " not entered ",
  "Allowed.",
]

const canceled_marks: List<Text> = ["canceled", "Cancelled without prejudice", "DELETED"]

type Pick = Int where 0 <= it < 24
type Stop = nothing | period | colon

// The parts of a heading, in order. If `wrapped` is set, the claim ends with a reference to that
// number, which wraps onto a new line.
data Style {
  word: Pick,
  stop: Stop,
  status: Pick?,
  is_square: Bool,
  last_stop: Stop,
  gap: Pick,
  wrapped: model.Number?,
}

fn Stop.written(self) -> Str {
  match self {
    :nothing => ""
    :period => "."
    :colon => ":"
  }
}

// Returns all that comes before a claim's words.
fn Style.heading(self, number: Int, is_canceled: Bool) -> Text {
  word = ["Claim ", "", "CLAIM\u{a0}", "claim  "][@word % 4]
  gap = [" ", "\t", "\n", "\r\n  "][@gap % 4]
  if @status is none and not is_canceled {
    if word == "" { return "{number}. " }
    return "{word}{number}{if @stop == :colon { ":" } else { "." }}{gap}"
  }

  marks = if is_canceled { canceled_marks } else { statuses }
  pick = @status else 0
  status = marks[pick % marks.size]
  mark = if @is_square { "[{status}]" } else { "({status})" }
  space = ["", " ", "\u{a0}"][pick / 8]
  "{word}{number}{@stop.written()}{space}{mark}{@last_stop.written()}{gap}"
}

// Leaves out offsets and line breaks, which differ between the two documents.
fn comparable(event: Event) -> Event {
  match event {
    :fault(fault) => :fault(protocol.Fault {
      ..fault,
      at: protocol.Excerpt { ..fault.at, start: 0, end: 0 },
      candidates: fault.candidates.map(all => all.map(place => without_offsets(place))),
    })
    :implied(implied) => :implied(protocol.Implied {
      ..implied,
      at: protocol.Excerpt { ..implied.at, start: 0, end: 0 },
      source: implied.source.map(place => without_offsets(place)),
    })
    :traced(trace) => :traced(protocol.Traced {
      ..trace,
      at: protocol.Excerpt { ..trace.at, start: 0, end: 0 },
      sources: trace.sources.map(place => protocol.Source { ..place, start: 0, end: 0 }),
    })
    :chain(chain) => :chain(protocol.Chain { ..chain, text: one_line(chain.text) })
    :renumbered(each) => :renumbered(protocol.Renumbered { ..each, text: one_line(each.text) })
    else => event
  }
}

fn without_offsets(place: protocol.NamedSource) -> protocol.NamedSource {
  protocol.NamedSource { ..place, start: 0, end: 0 }
}

fn one_line(text: Str) -> Text { text.replace("\n", " ") }

test "a claim's heading changes no answer, and is kept in a renumbering" (
  first: Style,
  others: List<(Draft, Style)>,
  deletes: Bool,
) {
  styles = [first] + others.map(other => other.1)
  var plain = "", headed = "Listing of claims:\n"
  for at, draft in model_of(others.map(other => other.0)).drafts {
    if draft.status == :left_out { continue }
    is_canceled = draft.status == :canceled
    ending = styles[at].wrapped.map(number => ", as in\nclaim {number}") else ""
    sentence = "{draft.sentence()}{ending}.\n"
    plain.add("{at + 1}. {if is_canceled { "(Canceled)" } else { one_line(sentence) }}\n")
    headed.add(styles[at].heading(at + 1, is_canceled) + sentence)
  }

  delete: List<Int> = if deletes { [1] } else { [] }
  var expected = events_of_every_call(plain, delete)
  for edit event in expected {
    if edit event is :renumbered(each) {
      heading = styles[each.claim - 1].heading(each.new_number, false)
      each.text = heading + each.text.trim_prefix("{each.new_number}. ")
    }
  }

  expect events_of_every_call(headed, delete).map(event => comparable(event))
    == expected.map(event => comparable(event))
}

test "a claim is skipped for its status, whatever its heading" (styles: List<Style>) {
  var text = "1. A clamp.\n", withdrawn = List<Int>()
  for at, style in styles {
    heading = style.heading(at + 2, false)
    text.add("{heading}A vise (withdrawn from a press).\n")
    if heading.contains("Withdrawn") { withdrawn.push(at + 2) }
  }

  expect events_of(text, skipping)
      .filter_map(event => if event is :skipped(each) { each.claim } else { none })
    == withdrawn
}

const line_breaks: List<Text> = ["\r", "\r\n", "\r\r\n", "\u{b}", "\u{85}", "\u{2028}", "\u{2029}"]
const invisible_marks: List<Text> = ["", "\u{200b}", "\u{200e}", "\u{2060}", "\u{feff}", "\u{202c}"]

// Leaves out a text's spacing and invisible marks as well.
fn visible(event: Event) -> Event {
  match comparable(event) {
    :chain(chain) => :chain(protocol.Chain { ..chain, text: printed(chain.text) })
    :renumbered(each) => :renumbered(protocol.Renumbered { ..each, text: printed(each.text) })
    other => other
  }
}

fn printed(text: Str) -> Text { text.bytes.filter(byte => 32 < byte < 127).utf8_lossy() }

test "how lines end, and invisible marks at their ends, change no answer" (
  first: Style,
  others: List<(Draft, Style)>,
  line_break: Pick,
  marks: (Pick, Pick),
) {
  styles = [first] + others.map(other => other.1)
  var plain = ""
  for at, draft in model_of(others.map(other => other.0)).drafts {
    if draft.status == :left_out { continue }
    heading = styles[at].heading(at + 1, draft.status == :canceled).replace("\r", "")
    ending = styles[at].wrapped.map(number => ", as in\nclaim {number}") else ""
    plain.add("{heading}{draft.sentence()}{ending}.\n")
  }

  // Neither pair of brackets is closed within its claim.
  plain.add("10. A jig [[of tin.\nClaims 11-12 (canceled)\n13.\nA vise [[of tin.\n14. A kit.]]")
  before = invisible_marks[marks.0 % invisible_marks.size]
  after = invisible_marks[marks.1 % invisible_marks.size]
  sent = plain.replace("\n", "{before}{line_breaks[line_break % line_breaks.size]}{after}")
  expect events_of_every_call(sent, []).map(event => visible(event))
    == events_of_every_call(plain, []).map(event => visible(event))
}

const before_noun: List<Text> = [
  "a",
  "the",
  "said",
  "two",
  "any",
  "a previous",
  "the previous",
  "any of the preceding",
  "the two prior",
  "an insurance",
  "the insurance",
  "the next",
  "one of the above",
  "processing",
  "the patent",
]

const after_noun: List<Text> = ["", "s", "(s)", " above a limit", "s below it", " form", " three"]

const numbered_references: List<Text> = [
  "of claim 1",
  "of any one of claims 1 to 2",
  "of the previous claim 2 or claim 3",
  "for processing claim 2",
  "of previous claim No. 3",
  "of claim [deleted]",
  "of claim 2 (or 3)",
]

// Each claim has a reference and then some phrases, which are all about this noun.
fn claims_about(noun: Str, claims: [(Pick, List<(Pick, Pick)>)]) -> Text {
  var text = "1. A method.\n2. A method.\n"
  for at, (reference, phrases) in claims.first_items(5) {
    text.add("{at + 3}. The method {numbered_references[reference % numbered_references.size]}")
    for (before, after) in phrases.first_items(4) {
      text.add(", with {before_noun[before % before_noun.size]} {noun}")
      text.add(after_noun[after % after_noun.size])
    }

    text.add(".\n")
  }

  text
}

test "in a patent about claims, a claim with no figure is like any other noun" (
  claims: List<(Pick, List<(Pick, Pick)>)>,
) {
  expected = events_of_every_call(claims_about("frame", claims), [1])
  expect events_of_every_call(claims_about("claim", claims), [1], true)
      .map(event => protocol.line(1, event))
    == expected.map(event => protocol.line(1, event).replace("frame", "claim"))
}

test "in a patent about claims, a reference doesn't introduce a claim" {
  text = "1. A pin.\n2. A use {each(numbered_references)}, with the {each("claim", "claims")}."
  expect events_of_every_call(text, [], true)
    .any(event => event is :fault(fault) and fault.phrase is not none)
}

test "in a patent about claims, a deleted mark is reported and keeps its words" {
  second =
    "2. A use {each("of claim [Deleted]", "of claims 1 or [ deleted ]", "[of claim [deleted]]")}."
  events = events_of_every_call("1. A pin.\n{second}", [], true)
  expect events.count(event => event is :fault(fault) and fault.kind == :deleted_claim) == 2
  expect events.any(event => event is :renumbered(each) and each.text == second)
}
