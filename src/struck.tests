// Struck text is read as if it weren't there, so most of these compare a document with and without
// it.
import ./helpers {
  brief, events_of, events_of_every_call, expanded, findings, messages_in, preview, skipping,
  tracing,
}
import ./model { Draft, model_of }
import ./patent { Patent }
import ./protocol { Event }

const struck_texts: List<Text> = [
  "[[2]]",
  "[[]]",
  "[[a lever and ]]",
  "[[ or claim 9, the nut.]]",
  "[[-]]",
  "[[(Canceled)]]",
  "[[ 9 (new):]]",
  "[[é\n]x]]",
  "[[ [[x]]",
]

// These add what the model doesn't write: preambles, and numbers that wrap to the start of a line.
const last_claims = """
  10. (New) A vise with a gap of
  2.5 mm.
  11. The vise of claim 10, wherein the gap is flat.
  12. The vise of claims 10 to 11.
  13. The vise of claim
  12.

  """

data Strike { at: Size, text: Text }

fn amended(text: Str, strikes: [Strike]) -> Text {
  var result = copy text
  for strike in reverse strikes.sorted_by(each => each.at) { result.insert(strike.at, strike.text) }
  result
}

// Moves a span of the plain text to where it is once the strikes are added.
fn moved(start: Int, end: Int, strikes: [Strike]) -> (Int, Int) {
  (
    start + strikes.filter(strike => strike.at <= start).sum(strike => strike.text.size),
    end + strikes.filter(strike => strike.at < end).sum(strike => strike.text.size),
  )
}

fn moved_excerpt(at: protocol.Excerpt, strikes: [Strike], sent: Str) -> protocol.Excerpt {
  (start, end) = moved(at.start, at.end, strikes)
  protocol.Excerpt { start, end, text: sent[start..end] }
}

fn moved_source(place: protocol.NamedSource, strikes: [Strike]) -> protocol.NamedSource {
  (start, end) = moved(place.start, place.end, strikes)
  protocol.NamedSource { ..place, start, end }
}

// Struck text can leave a space behind, so spacing isn't compared.
fn live_characters(text: Str) -> Text {
  var live = copy text
  for struck in struck_texts { live = live.replace(struck, "") }
  live.words().list().join("")
}

fn expect_same_answers(plain: Str, strikes: [Strike], delete: [Int]) {
  sent = amended(plain, strikes)
  var expected = events_of_every_call(plain, delete), found = events_of_every_call(sent, delete)
  for edit event in expected {
    match edit event {
      :fault(fault) => {
        fault.at = moved_excerpt(fault.at, strikes, sent)
        fault.candidates = fault.candidates.map(all => all.map(each => moved_source(each, strikes)))
      }
      :implied(implied) => {
        implied.at = moved_excerpt(implied.at, strikes, sent)
        implied.source = implied.source.map(each => moved_source(each, strikes))
      }
      :traced(trace) => {
        trace.at = moved_excerpt(trace.at, strikes, sent)
        for edit place in trace.sources {
          (start, end) = moved(place.start, place.end, strikes)
          place = protocol.Source { claim: place.claim, start, end }
        }
      }
      else => {}
    }
  }

  expect found.map(event => without_struck(event)) == expected.map(event => without_struck(event))
}

fn without_struck(event: Event) -> Event {
  match event {
    :chain(chain) => :chain(protocol.Chain { ..chain, text: live_characters(chain.text) })
    :renumbered(each) => {
      :renumbered(protocol.Renumbered { ..each, text: live_characters(each.text) })
    }
    else => event
  }
}

test "struck text changes no answer" (drafts: List<Draft>, picks: List<(u16, u8)>, deletes: Bool) {
  plain = model_of(drafts).text() + last_claims
  strikes = picks.map(((place, pick)) => {
    // Generated numbers are mostly small, and a place can't be inside a character.
    before = plain.first_bytes(Int(place) * 7919 % plain.size)
    text = struck_texts[pick % struck_texts.size]

    // Struck text takes a live bracket with it if that pairs with one of its own, so it goes on the
    // bracket's other side.
    at = if text.contains("]x") {
      before.trim_suffix("[").size
    } else if text.contains("[x") and plain[before.size] == ']' {
      before.size + 1
    } else {
      before.size
    }

    Strike { at, text }
  })

  expect_same_answers(plain, strikes, if deletes { [1, 11] } else { [] })
}

test "struck text changes no answer, at any place in a claim" {
  strike = Strike { at: each(0..last_claims.size), text: "[[ or claim 9, the nut.]]" }
  expect_same_answers(last_claims, [strike], [])
}

const implying_claims = """
  1. A method for loading a coil spring and a leaf spring on a pivot arm.
  2. The method of claim 1, wherein the length of the loaded arm is that of the spring.

  """

test "struck text changes no implied basis, at any place" {
  strike = Strike { at: each(0..implying_claims.size), text: "[[a lever and ]]" }
  expect_same_answers(implying_claims, [strike], [])
}

const headed_claims = """
  Claims 1-5 (canceled)
  Claim 10: A vise with a gap.
  11 (Currently amended): The vise of
  claim 10.
  Claim 12 (canceled): The vise of
  claim 11.
  Claim 13. The vise of claims 11 to 12, wherein the gap is flat.
  Claim 14. (New) A kit.

  """

test "struck text changes no answer, at any place in any heading" {
  strike = Strike { at: each(0..headed_claims.size), text: each("[[ 9 (new):]]", "[[é\n]x]]") }
  expect_same_answers(headed_claims, [strike], [])
}

test "struck text doesn't run over a line that begins a claim" {
  heading = each("2.", "2 (New)", "Claim 2:", "Claim [[3]] 2 [withdrawn].")
  expect Patent.parse("1. A clamp [[with a jaw.\n{heading} A vise.]]").claims.size == 2
}

// Only a reference that's rewritten, or a preamble that's dropped, can lose it. Here neither is.
test "struck text is kept as written, at any place in a claim" {
  second = each("2.", "Claim 12:", " 12 (new):")
  plain = "1. (New) A clamp. \n{second} A kit with the clamp of claim 1.\n"
  sent = amended(plain, [Strike { at: each(0..plain.size + 1), text: "[[a  nut.]]" }])
  events = events_of_every_call(sent, [])
  expect events.count(event => event is :renumbered(each) and each.text.contains("[[a  nut.]]"))
    == 1
  expect events.any(event => {
    event is :chain(chain)
      and chain.chain == [1, if second == "2." { 2 } else { 12 }]
      and chain.text.contains("[[a  nut.]]")
  })
}

test "a stray bracket doesn't reach into a claim whose first line has struck text" {
  line = each("Claim 2 (Canceled) [[A vise.]]", "[[3]] 2. (Canceled)", "2[[-3]]. (Canceled)")
  expect events_of_every_call("1. A clamp [[with a jaw.\n{line}\n4. A kit.", [])
      .filter_map(event => {
        if event is :renumbered(each) { each.text } else { none }
      })
    == ["1. A clamp [[with a jaw.", "2. A kit."]
}

test "a square bracket just before struck text isn't struck with it" {
  (second, cited) = each(
    ("2. [[[New]]Canceled]", "2"),
    ("2. [[[New] ]](Canceled)", "2"),
    ("2. A vise.", "[[[2]]deleted]"),
  )
  expect events_of_every_call("1. A clamp.\n{second}\n3. A kit of claim {cited}.", [])
      .count(event => event is :fault(fault) and fault.kind == :deleted_claim)
    == 2
}

test "a claim is canceled after a struck status in square brackets" {
  events =
    events_of_every_call("1. A clamp.\n2. [[[New]]] (Canceled)\n3. A vise as in claim 2.", [])
  expect events.filter_map(event => if event is :renumbered(each) { each.text } else { none })
    == ["1. A clamp.", "2. A vise as in claim [deleted]."]
  expect events[1] is :fault(fault) and fault.kind == :deleted_claim and fault.at.text == "2"
}

// Writes some words in which every square bracket is closed.
fn bracketed(steps: [Step]) -> Text {
  var text = "", depth = 0
  for step in steps {
    match step {
      :word => text.add("x")
      :open => {
        text.add("[")
        depth += 1
      }
      :close if depth > 0 => {
        text.add("] ")  // Two in a row would end the struck text.
        depth -= 1
      }
      :close => {}
    }
  }

  text.trim_end() + if depth > 0 { "x" + "]".repeat(depth) } else { "" }
}

type Step = word | open | close

test "struck text takes its own square brackets, and no others" (steps: List<Step>) {
  (before, after) = each(("a ", " b"), ("[a ", "] b"), ("[", "a] b"), ("[a", "]"), ("a ", "]] b"))
  expect AmendedText.new("{before}[[{bracketed(steps)}]]{after}").live == before + after
}

test "an amended reference points at its new claim" {
  expect findings(
    [
      "1. A clamp with a jaw.",
      "2. The clamp of claim 1, with a spring.",
      "3. The clamp of claim 1, with a pin.",
      "4. (Currently amended) The clamp of claim [[2]] 3, wherein the pin is steel.",
    ],
    tracing,
  ).last_items(2) == ["4 <The clamp> from [1]", "4 <the pin> from [3]"]

  lines = [
    "1. A clamp.",
    "2. A clamp according to claim [[1]]3.",
    "3. A clamp according to claim 1.",
  ]
  expect findings(lines, tracing) == ["2 later_claim <3>"]
  expect messages_in(lines) == ["2: refers to later claim 3"]
}

test "struck text introduces nothing and uses nothing" {
  lines = [
    "1. A clamp with [[a spring and]] a jaw.",
    "2. The clamp of claim 1, wherein the spring is steel.",
    "3. The clamp of claim 1, wherein the [[jaw]] lever is steel.",
    "4. The clamp of claim 1, wherein the jaw[[s are]] is flat.",
  ]
  expect findings(lines, tracing).filter(finding => not finding.contains("<The clamp> from")) == [
    "2 not_introduced <the spring>",
    "3 not_introduced <the [[jaw]] lever>",
    "4 <the jaw> from [1]",
  ]
  expect messages_in(lines) == [
    `2: "spring" isn't introduced earlier in the chain 1 > 2`,
    `3: "lever" isn't introduced earlier in the chain 1 > 3`,
  ]
}

test "brackets that aren't closed within their claim strike nothing" {
  expect findings(["1. A clamp [[with a jaw.", "2. A use of the jaw]] of claim [[2]] 1."], tracing)
    == ["2 <the jaw> from [1]"]
}

test "a struck status doesn't count, and struck text doesn't hide a live one" {
  (status, ending) = each(
    ("[[(Withdrawn)]]", "checked"),
    ("[[[Withdrawn]]] (Original)", "checked"),
    ("([[Withdrawn - ]]currently amended)", "checked"),
    ("[[(Original)]] (Withdrawn)", "skipped"),
    ("([[Previously ]]with[[-]]drawn)", "skipped"),
  )
  expect brief(events_of("1. {status} A clamp.", skipping)[0]) == "1 {ending}"
}

test "an amended reference gives the chain of its new claim" {
  text = """
    1. A clamp with a jaw.
    2. The clamp of claim 1, with a spring.
    3. The clamp of claim 1, with a pin.
    4. (Currently amended) The clamp of claim [[2]] 3, wherein the pin is steel.
    """
  expect expanded(text, 4).0.map(each => (each.chain, each.text))
    == [([1, 3, 4], "A clamp with a jaw; with a pin; wherein the pin is steel.")]
}

test "an amended reference is renumbered, and its struck number stays" {
  text = """
    1. A clamp with a jaw.
    2. The clamp of claim 1, with a spring.
    3. The clamp of claim 1, with a pin.
    4. (Currently amended) The clamp of claim [[2]] 3, wherein the pin is steel.
    """
  found = preview(text, [2])
  expect found.faults == []
  expect found.claims[2]
    == "3. (Currently amended) The clamp of claim [[2]] 2, wherein the pin is steel."
}
