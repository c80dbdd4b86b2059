// Runs the calls on a document, and describes their events, for the tests of every module.
import ./check { Checker }
import ./citations { Citations }
import ./expand { Expander }
import ./layout
import ./model { Model }
import ./patent { Patent }
import ./phrases { Mention }
import ./protocol { Chain, Check, Done, Event, Expand, Fault, NamedSource, Renumber }
import ./references
import ./renumber { Renumberer }
import ./source { Span }
import ./tokens
import ./words

pub const checking: Check = Check { id: 1, document: "d" }
pub const tracing: Check = Check { ..checking, trace: true }
pub const implying: Check = Check { ..checking, implied: true }
pub const skipping: Check = Check { ..checking, skip_withdrawn: true }

fn run_to_end(step: fn() -> List<Event>) -> List<Event> {
  var events = List<Event>()
  while events.last() is not some(:done(_)) { events.append(step()) }
  events
}

fn run_check(patent: Patent, request: Check) -> List<Event> {
  var checker = Checker.new(patent, request)
  run_to_end(() => checker.step(patent))
}

fn run_expand(patent: Patent, number: Int, limit: Size?) -> List<Event> {
  var expander = Expander.new(patent, Expand { id: 1, document: "d", claim: number, limit })
  run_to_end(() => expander.step(patent))
}

fn run_renumber(patent: Patent, delete: [Int], order: List<Int>?) -> List<Event> {
  var renumberer =
    Renumberer.new(patent, Renumber { id: 1, document: "d", delete: copy delete, order })
  run_to_end(() => renumberer.step(patent))
}

pub fn events_of(text: Str, request: Check) -> List<Event> {
  run_check(Patent.parse(text), request)
}

pub fn expanded(text: Str, number: Int, limit: Size? = none) -> (List<Chain>, Done) {
  var chains = List<Chain>()
  for event in run_expand(Patent.parse(text), number, limit) {
    match event {
      :chain(chain) => chains.push(chain)
      :done(done) => return (chains, done)
      else => panic("a stray event")
    }
  }

  panic("every call ends with done")
}

pub data Preview { claims: List<Text> = [], faults: List<Fault> = [] }

pub fn preview(text: Str, delete: [Int], order: List<Int>? = none) -> Preview {
  var found = Preview {}
  for event in run_renumber(Patent.parse(text), delete, order) {
    match event {
      :renumbered(each) => found.claims.push(each.text)
      :fault(fault) => found.faults.push(fault)
      :done(_) => {}
      else => panic("a stray event")
    }
  }

  found
}

// Returns the events of both kinds of check, an expansion of each claim, and a renumbering.
pub fn events_of_every_call(
  text: Str,
  delete: [Int],
  is_about_claims: Bool = false,
) -> List<Event> {
  patent = Patent.parse(text, is_about_claims)

  // The faults in references are the same in both checks, so they're listed once.
  judged =
    run_check(patent, implying).filter(event => event is not :fault(Fault { phrase: none, .. }))
  run_check(patent, tracing)
    + judged
    + patent.numbering.numbers.flat_map(number => run_expand(patent, number, 4))
    + run_renumber(patent, delete, none)
}

pub fn faults_among(events: [Event]) -> List<Fault> {
  events.filter_map(event => if event is :fault(fault) { fault } else { none })
}

pub fn messages_of(faults: [Fault]) -> List<Text> {
  faults.map(fault => "{fault.claim}: {fault.message}")
}

// Describes a check's faults by their claims and messages.
pub fn messages_in(lines: [Str]) -> List<Text> {
  messages_of(faults_among(events_of(lines.join("\n"), checking)))
}

pub fn count_and_faults(lines: [Str]) -> (Int, List<Text>) {
  (Patent.parse(lines.join("\n")).claims.size, messages_in(lines))
}

// Describes one of a check's events by its claim, its kind and the text that it's about.
pub fn brief(event: Event) -> Text {
  match event {
    :fault(fault) => "{fault.claim} {fault.kind.name} <{fault.at.text}>"
    :traced(trace) => "{trace.claim} <{trace.at.text}> from {trace.sources.map(each => each.claim)}"
    :implied(implied) => "{implied.claim} implied <{implied.at.text}>"
    :checked(checked) => "{checked.claim} checked"
    :skipped(skipped) => "{skipped.claim} skipped"
    :done(Done { claims: some(checked), skipped: some(skipped), faults: some(count), .. }) =>
      "claims {checked}, skipped {skipped}, faults {count}"
    else => panic("a stray event")
  }
}

// Describes a check's faults, and any traces and implied bases that the request asks for.
pub fn findings(lines: [Str], request: Check = checking) -> List<Text> {
  events_of(lines.join("\n"), request)
    .filter(event => event is :fault(_) | :traced(_) | :implied(_))
    .map(event => brief(event))
}

fn place_of(source: NamedSource) -> Text {
  "{source.name} {source.claim}:{source.start}-{source.end}"
}

// Describes each fault and implied phrase, with its chain and sources.
pub fn bases_in(lines: [Str]) -> List<Text> {
  events_of(lines.join("\n"), implying).filter_map(event => match event {
    :fault(fault) => {
      candidates = (fault.candidates else []).map(each => ", {place_of(each)}").join("")
      "<{fault.at.text}> {fault.kind} {fault.chain else []} by {fault.parents else []}{candidates}"
    }
    :implied(each) => {
      source = each.source.map(found => ", {place_of(found)}") else ""
      "<{each.at.text}> {each.reason} {each.chain}{source}"
    }
    else => none
  })
}

// Describes what `implied` makes of each phrase that isn't introduced, with the names it rests on.
pub fn verdicts(lines: [Str]) -> List<Text> {
  events_of(lines.join("\n"), implying).filter_map(event => match event {
    :fault(fault) => {
      "{fault.kind}" + (fault.candidates else []).map(each => " <{each.name}>").join("")
    }
    :implied(each) => "{each.reason}" + (each.source.map(found => " <{found.name}>") else "")
    else => none
  })
}

// Expects the unread references of claim `own` to be reported just as the model has them.
pub fn expect_unread(plain: Model, own: Int, found: [Fault]) {
  (draft, text) = (plain.drafts[own - 1], plain.text())
  unread = found.filter(fault => fault.claim == own and fault.kind == :unread_reference)
  expect unread.all(fault => text[fault.at.start..fault.at.end] == fault.at.text)
  expect unread.map(fault => fault.at.text)
    == List.filled_by(draft.citations.size, at => at).filter_map(at => draft.unread_at(at))
}

// Returns each number that a claim refers to.
pub fn cited_at(patent: Patent, position: Size) -> List<Int> {
  patent.claims[position].references.flat_map(reference => match reference.target {
    // Damaged input can have a range of millions, and these documents have only a few claims.
    :numbers(range) =>
      List.filled_by(min(range.last - range.first + 1, 1000), at => range.first + at)
    :any_preceding => copy patent.numbering.numbers[..position]
    :any_following => copy patent.numbering.numbers[position + 1..]
    :marked_deleted | :unread(_) => []
  })
}

const kits = "1. A vise.\n2. A resin.\n3. A dye.\n4. A dye.\n5. A kit with a resin of "

// What every call makes of the words that end the last of five claims. The `text` is those words
// once claim 1 is deleted.
pub data Effect { parents: List<Int>, text: Text, faults: List<Text> = [] }

pub fn effect_of(words: Str, start: Str = kits) -> Effect {
  document = "{start}{words}."
  found = preview(document, [1])
  faults = found.faults.map(fault => brief(:fault(fault)))
  expect findings([document]) == faults
  Effect {
    parents: expanded(document, 5).0.map(each => each.chain[0]),
    text: found.claims[3].trim_prefix("4. A kit with a resin of ").trim_suffix("."),
    faults,
  }
}

// Describes each surviving claim by its number and its words.
pub fn bodies(document: Str) -> List<Text> {
  layout.split(document).map(entry => "{entry.number}: {entry.body.text_in(document)}")
}

// Describes each reference that's read in the text of claim 7, as its own words and what they mean.
pub fn references_in(text: Str) -> List<Text> {
  found = references.find(tokens.split(text, Span { start: 0, end: text.size }), 7)
  found.filter(reference => reference.is_read()).map(reference => {
    meaning = if reference.target is :numbers(range) {
      "{range.first}..{range.last}"
    } else {
      "{reference.target}"
    }

    "{reference.span.text_in(text)} = {meaning}"
  })
}

// Finds the mentions in one claim's words, as if they had no references.
pub fn mentions_in(text: Str) -> List<Mention> {
  pieces = tokens.split(text, Span { start: 0, end: text.size })
  phrases.find(words.join(pieces), Citations.of([], text, false)).mentions
}
