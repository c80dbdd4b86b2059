import ./helpers {
  brief, checking, events_of, expect_unread, faults_among, findings, messages_in, skipping, tracing,
}
import ./model { Draft, Model, model_of }
import ./samples {
  buckets, canceled_lines, restricted_clamps, third_headings, wordier_cancellations, wrapped_kits,
}

test "references to later and deleted claims are reported" {
  expect messages_in([
    "1. A clamp of any preceding claim.",
    "2. (Canceled)",
    "3. A clamp of claim 2 or 5.",
    "5. A clamp of claims 1 to 9.",
    "7. A clamp of the preceding claim.",
    "8. A clamp of any preceding claim, any following claim or claim [deleted].",
  ])
    == [
      "1: no claim comes before this one",
      "3: refers to deleted claim 2",
      "3: refers to later claim 5",
      "5: refers to deleted claim 2",
      "5: refers to deleted claim 4",
      "5: refers to itself",
      "5: refers to later claims 6 to 9",
      "7: refers to deleted claim 6",
      "8: refers to the claims that come later",
      "8: refers to a claim that was deleted",
    ]
}

test "one claim can be checked by itself" {
  text = "1. A clamp of claim 9.\n2. (Canceled)\n3. A clamp of claim 1."
  expect events_of(text, Check { ..checking, claim: 3 })
    == [:checked(Checked { claim: 3, faults: 0 }), :done(Done { claims: 1, faults: 0 })]
  expect events_of(text, Check { ..checking, claim: each(2, 4, -1) }) fails Refusal {
    code: :unknown_claim,
    ..,
  }
}

test "a phrase needs an introduction in every alternative" {
  expect messages_in([
    "1. A clamp comprising a base.",
    "2. The clamp of claim 1, further comprising a spring.",
    "3. The clamp of claim 1, further comprising a lever and a spring.",
    "4. The clamp of claim 2 or 3, wherein the spring holds the lever on the base.",
    "5. The clamp of any preceding claim, wherein the spring is steel.",
    "6. A vise, wherein the jaw is a jaw like the base.",
    "7. The clamp of claim 4, wherein the spring seat is flat.",
  ])
    == [
      `4: "lever" isn't introduced earlier in the chain 1 > 2 > 4`,
      `5: "spring" isn't introduced earlier in the chain 1 > 5`,
      `6: "jaw" isn't introduced earlier in this claim`,
      `6: "base" isn't introduced earlier in this claim`,
      `7: "spring seat" isn't introduced earlier in the chain 1 > 2 > 4 > 7`,
    ]
}

test "a faulty reference is an alternative that introduces nothing" {
  expect messages_in(["1. A clamp.", "2. (Canceled) A clamp.", "3. The clamp of claim 1 or 2."])
    == [
      "3: refers to deleted claim 2",
      `3: "clamp" isn't introduced earlier in this claim, which begins with a faulty reference`,
    ]
}

test "a trace leads to the introduction in each alternative" {
  text = "1. A pin.\n2. A nut and a pin.\n3. The pin of claim 1 or 2."
  expect events_of(text, Check { ..checking, claim: 3, trace: true })[0] == :traced(Traced {
    claim: 3,
    at: protocol.Excerpt { start: 33, end: 40, text: "The pin" },
    phrase: "pin",
    sources: [Source { claim: 1, start: 3, end: 8 }, Source { claim: 2, start: 23, end: 28 }],
  })
}

test "a check agrees with a model that lists every chain" (drafts: List<Draft>) {
  plain = model_of(drafts)
  var events = events_of(plain.text(), tracing)
  for own in plain.survivors() {
    count =
      events.find_where(event => event is :checked(_)) else panic("claim {own} wasn't checked")
    expect events[count] == :checked(Checked {
      claim: own,
      faults: events[..count].count(event => event is :fault(_)),
    })

    reference_count =
      events[..count].count(event => event is :fault(fault) and fault.phrase is none)
    expect_references(plain, own, events[..reference_count])
    expect_phrases(plain, own, events[reference_count..count])
    events.remove_range(0, count + 1)
  }

  expect events is [:done(_)]
}

fn expect_references(plain: Model, own: Int, events: [Event]) {
  var reported = List<(Int?, protocol.FaultKind)>(), expected = List<(Int?, protocol.FaultKind)>()
  for event in events {
    :fault(fault) = event else panic("a stray event")
    expect fault.claim == own
    if fault.numbers is some(range) {
      for number in range.first..=range.last { reported.push((number, fault.kind)) }
    } else {
      reported.push((none, fault.kind))
    }
  }

  for citation in plain.drafts[own - 1].citations {
    match citation {
      :faulty(:any_following) => expected.push((none, :later_claim))
      :faulty(:marked_deleted) => expected.push((none, :deleted_claim))
      :unread(_) => expected.push((none, :unread_reference))
      else => for number in plain.numbers_in(own, [citation]) {
        if number > own { expected.push((number, :later_claim)) }
        if number == own { expected.push((number, :own_claim)) }
        if number < own and not plain.survives(number) { expected.push((number, :deleted_claim)) }
      }
    }
  }

  expect reported == expected
  expect_unread(plain, own, faults_among(events))
}

fn expect_phrases(plain: Model, own: Int, events: [Event]) {
  (text, chains) = (plain.text(), plain.chains(own))
  var seen = 0
  for at, use in plain.drafts[own - 1].phrases() {
    if not use.is_use { continue }
    (name, quoted) = (use.names[0] + use.label(), use.text + use.label())
    lacking = chains.filter(chain => plain.source(chain, at, use) is none)
    match events[seen] {
      :fault(fault) => {
        expect fault.claim == own and fault.kind == :not_introduced and fault.phrase == name
        expect fault.at.text == quoted and text[fault.at.start..fault.at.end] == quoted
        expect lacking.has(fault.chain else [])
        expect fault.parents == distinct(lacking.filter_map(chain => chain.get(chain.size - 2)))
      }
      :traced(trace) => {
        expect trace.claim == own and trace.phrase == name and lacking == []
        expect trace.at.text == quoted and text[trace.at.start..trace.at.end] == quoted
        expect trace.sources.map(each => each.claim)
          == distinct(chains.filter_map(chain => plain.source(chain, at, use)))

        for place in trace.sources {
          first = plain.first_introduction(place.claim, use) else panic("it isn't introduced")
          written = plain.drafts[place.claim - 1].phrases()[first].text
          expect text[place.start..place.end]
            == written.trim_prefix("a plurality of ").trim_prefix("at least ")
          expect text[..place.start].lines().last()?.starts_with("{place.claim}. ") == true
        }
      }
      else => panic("a stray event")
    }

    seen += 1
  }

  expect seen == events.size
}

fn distinct(numbers: [Int]) -> List<Int> { Set.of(numbers).keys().sorted() }

test "claims as they're really written have only their real faults" {
  expect messages_in([
    "1. A hydraulic door closer comprising:",
    "  a housing (10) defining a cylindrical chamber having a first end and a second end;",
    "  a piston slidably disposed within the cylindrical chamber;",
    "  a compression spring positioned between the piston and the first end, the compression",
    "  spring urging the piston toward the second end; and",
    "  at least one valve configured to regulate a flow of hydraulic fluid through the housing.",
    "2. The door closer according to claim 1, further comprising a pinion shaft having a plurality",
    "  of teeth that mesh with a rack formed on the piston.",
    "3. The closer as claimed in claim 1 or 2, characterised in that the pinion shaft projects from",
    "  opposite sides of the housing and the at least one valve meters the hydraulic fluid.",
    "4. The door closer of claim 1, further comprising first and second end caps, wherein the first",
    "  end cap seals the first end and the end caps are made of aluminum, the aluminum being bare.",
    "5. A computer-implemented method comprising: receiving, by one or more processors, a request",
    "  from a client device; retrieving profile data associated with the request; and determining",
    "  whether a confidence score output by a model exceeds a threshold.",
    "6. The method of claim 5, wherein the one or more processors reside in a data center, the",
    "  confidence score depends on the profile data, and the user selects the threshold.",
  ])
    == [
      `3: "pinion shaft" isn't introduced earlier in the chain 1 > 3`,
      `6: "user" isn't introduced earlier in the chain 5 > 6`,
    ]
}

test "an amended reference points at its new claim" {
  expect findings(
    [
      "1. A clamp with a jaw.",
      "2. The clamp of claim 1, with a spring.",
      "3. The clamp of claim 1, with a pin.",
      "4. (Currently amended) The clamp of claim [[2]] 3, wherein the pin is steel.",
    ],
    tracing,
  ).last_items(2) == ["4 <The clamp> from [1]", "4 <the pin> from [3]"]

  lines = [
    "1. A clamp.",
    "2. A clamp according to claim [[1]]3.",
    "3. A clamp according to claim 1.",
  ]
  expect findings(lines, tracing) == ["2 later_claim <3>"]
  expect messages_in(lines) == ["2: refers to later claim 3"]
}

test "struck text introduces nothing and uses nothing" {
  lines = [
    "1. A clamp with [[a spring and]] a jaw.",
    "2. The clamp of claim 1, wherein the spring is steel.",
    "3. The clamp of claim 1, wherein the [[jaw]] lever is steel.",
    "4. The clamp of claim 1, wherein the jaw[[s are]] is flat.",
  ]
  expect findings(lines, tracing).filter(finding => not finding.contains("<The clamp> from")) == [
    "2 not_introduced <the spring>",
    "3 not_introduced <the [[jaw]] lever>",
    "4 <the jaw> from [1]",
  ]
  expect messages_in(lines) == [
    `2: "spring" isn't introduced earlier in the chain 1 > 2`,
    `3: "lever" isn't introduced earlier in the chain 1 > 3`,
  ]
}

test "brackets that aren't closed within their claim strike nothing" {
  expect findings(["1. A clamp [[with a jaw.", "2. A use of the jaw]] of claim [[2]] 1."], tracing)
    == ["2 <the jaw> from [1]"]
}

test "a reference to a canceled claim is reported" {
  lines = ["1. A clamp.", each(canceled_lines), "4. A clamp according to claim 2."]
  expect findings(lines, tracing) == ["4 deleted_claim <2>"]
  expect messages_in(lines) == ["4: refers to deleted claim 2"]
  expect Patent.parse(lines.join("\n")).claims.size == 2
}

const unusual_phrases: List<Text> = [
  "through hole",
  "further spring",
  "via",
  "least significant bit",
  "(meth)acrylate",
]

test "a phrase is checked, whatever word it begins with" {
  phrase = each(unusual_phrases)
  second = "2. The clamp of claim 1, wherein the {phrase} is steel."
  expect findings(["1. A clamp.", second], tracing)[1..] == ["2 not_introduced <the {phrase}>"]
  expect messages_in(["1. A clamp.", second])
    == ["2: \"{phrase}\" isn't introduced earlier in the chain 1 > 2"]
  expect findings(["1. A clamp with a {phrase}.", second], tracing)[1..]
    == ["2 <the {phrase}> from [1]"]
}

test "the or each spring uses a spring" {
  second = "2. The clamp of claim 1, wherein the or each spring is steel."
  expect findings(["1. A clamp.", second], tracing)[1..]
    == ["2 not_introduced <the or each spring>"]
  expect messages_in(["1. A clamp.", second])
    == [`2: "spring" isn't introduced earlier in the chain 1 > 2`]
  expect findings(["1. A clamp with a spring.", second], tracing)[1..]
    == ["2 <the or each spring> from [1]"]
}

test "a through hole isn't a through bolt" {
  expect messages_in([
    "1. A clamp with a through hole.",
    "2. The clamp of claim 1, wherein the through bolt is steel.",
  ]) == [`2: "through bolt" isn't introduced earlier in the chain 1 > 2`]
}

// Words of every class, and marks. None of them makes a reference or a set expression.
const vocabulary: List<Text> = """
  spring lever steel upper lower radially coupled biasing extend comprising through via of in with
  at least further not only wherein and or can is each no a an one two more 5 2.5 plurality
  ( ) [ ] " ' , ; . - — / + % (meth) é
  """.words()
  .map(word => copy word)

// Each pick is a word, and whether a space follows it.
fn wording(picks: [(u8, Bool)], choices: [Text]) -> Text {
  picks
    .map(((pick, is_tight)) => {
      word = choices[Int(pick) * 31 % choices.size]  // Generated numbers are mostly small.
      is_mark = not word.bytes[0].is_letter() and word != "é"
      if not is_tight { " {word} " } else if is_mark { copy word } else { " {word}" }
    })
    .join("")
}

// Returns the text and offsets of each phrase that has a fault or a trace.
fn answered(text: Str) -> List<protocol.Excerpt> {
  events_of(text, tracing).filter_map(event => match event {
    :fault(fault) => fault.at
    :traced(trace) => trace.at
    else => none
  })
}

test "no the or said is passed over in silence" (
  parts: List<(List<(u8, Bool)>, Bool)>,
  last: List<(u8, Bool)>,
) {
  var text = "1. A clamp", articles = List<Int>()
  for (picks, is_said) in parts {
    text.add(wording(picks.first_items(4), vocabulary))
    if text.bytes.last() is some('a'..='z') or text.ends_with("é") { text.add(" ") }
    articles.push(text.size)
    text.add(if is_said { "said " } else { "The " })
  }

  text.add(wording(last.first_items(4), vocabulary))
  found = answered(text.replace("[[", "[ "))  // Struck text uses nothing.
  for at in articles {
    rest = text[at..].cut(' ').1 else ""
    if not rest.bytes.any(byte => byte.is_letter() or byte.is_digit()) { continue }
    expect found.any(phrase => phrase.start <= at < phrase.end)
  }
}

test "the same words after a introduce a phrase" (picks: List<(u8, Bool)>) {
  phrase = wording(picks.first_items(4), vocabulary) + " pin"

  // "The or each pin" and "the/each pin" use "pin".
  if phrase.contains("each") and (phrase.words().has("or") or phrase.contains("/")) { return }

  // "An upper and a lower pin" is one series, but "the upper and a lower pin" is two phrases.
  has_own_article = phrase.words().any(word => word is "a" | "an")
  if has_own_article and phrase.contains("upper") and phrase.contains("lower") { return }

  first = "1. A clamp with a {phrase}.\n"
  second = "2. A use of claim 1 with "
  events = events_of("{first}{second}the {phrase}.", Check { ..checking, claim: 2, trace: true })
  expect events[0] is :traced(trace) and trace.at.start == first.size + second.size
}

test "the words that lead up to a reference's numbers aren't a phrase" {
  lead = each("any of the above claims", "the previous claims", "said claims", "the claim")
  lines = ["1. A clamp.", "2. A use of {lead} 1, by the claim handler."]
  expect findings(lines, tracing)
    == ["2 unread_reference <claim>", "2 not_introduced <the claim handler>"]
  expect messages_in(lines) == [
    "2: this isn't read as a reference, so it isn't checked or renumbered; "
      + "if it's an ordinary noun, open the document with `about_claims`",
    `2: "claim handler" isn't introduced earlier in the chain 1 > 2`,
  ]
}

fn count_and_faults(lines: [Str]) -> (Int, List<Text>) {
  (Patent.parse(lines.join("\n")).claims.size, messages_in(lines))
}

test "an amendment listing is read" {
  expect count_and_faults([buckets])
    == (3, [`7: "lid" isn't introduced earlier in the chain 6 > 7`, "8: refers to deleted claim 3"])
  expect count_and_faults([
    "Claims 1-5 (canceled)",
    "Claim 6 (previously presented): A bucket with a handle.",
    "Claim 7 (new): The bucket of claim 3, wherein the lid is wood.",
  ]).1.has("7: refers to deleted claim 3")
}

test "a claim with another heading is checked after a canceled one" {
  third = "{each(third_headings)} A clamp according to claim 2."
  expect count_and_faults(["1. A clamp.", "2. (Canceled)", third])
    == (2, ["3: refers to deleted claim 2"])
}

test "a heading with a status ends an unfinished claim" {
  expect count_and_faults([
    "1. A clamp",
    "2 (New) The clamp of claim 1, with a spring.",
    "3. The clamp of claim 1, wherein the spring is steel.",
  ]) == (3, [`3: "spring" isn't introduced earlier in the chain 1 > 3`])
}

test "a reference that wraps onto a new line isn't a heading" {
  expect count_and_faults([wrapped_kits]) == (3, [])
}

test "a canceled mark deletes its claim, whatever text follows" {
  expect count_and_faults([
    "Claim 1: A clamp.",
    "Claim 2 (canceled): The clamp of claim 1, with a pin.",
    "Claim 3: A clamp according to claim 2.",
  ]) == (2, ["3: refers to deleted claim 2"])
}

test "at least doesn't make a phrase the subject of a verb" {
  expect messages_in([
    "1. A clamp with at least three coil springs on a base, wherein at least one pin bears on it.",
    "2. The clamp of claim 1, wherein the coil springs are steel and the pin is brass.",
  ]) == []
}

test "claims are found on lines that end as a word processor ends them" {
  expect count_and_faults(["1. A clamp.\r2. A vise with a pin.\r3. A kit with the pin."])
    == (3, [`3: "pin" isn't introduced earlier in this claim`])
}

test "an invisible mark doesn't hide a heading" {
  expect count_and_faults(["1. A clamp with a pin.", "\u{200b}2. A kit with the pin."])
    == (2, [`2: "pin" isn't introduced earlier in this claim`])
}

test "a page footer doesn't bring a canceled claim back" {
  expect count_and_faults([
    "1. A clamp.",
    "2. Canceled.",
    "",
    "Page 2 of 4",
    "3. A kit of claim 2.",
  ]) == (2, ["3: refers to deleted claim 2"])
}

test "a list under one the introduces nothing" {
  expect messages_in([
    "1. A clamp with a spring, wherein the spring, lever and pin are steel.",
    "2. The clamp of claim 1, wherein the lever holds the pin.",
  ])
    == [
      `2: "lever" isn't introduced earlier in the chain 1 > 2`,
      `2: "pin" isn't introduced earlier in the chain 1 > 2`,
    ]
}

test "a count in figures can be repeated" {
  expect messages_in(["1. A clamp with 2 bolts, wherein the 2 bolts are steel."]) == []
}

test "a name can wrap at its hyphen" {
  expect messages_in(["1. A clamp with a spring-", "loaded pin, the spring-loaded pin being tin."])
    == []
}

test "a dash between clauses isn't a hyphen" {
  expect messages_in(["1. A clamp with a pin—which is tin—and a nut on the pin."]) == []
  expect messages_in(["1. A pin.", "2. A kit of claim 1 or 3—wherein it is tin."])
    == ["2: refers to later claim 3"]
}

test "a subscript or superscript is part of its name" {
  expect messages_in(["1. A dye with an R¹ group, wherein the R² group is methyl."])
    == [`1: "r2 group" isn't introduced earlier in this claim`]
}

// Each row has the ways to write one name.
const spellings: List<List<Text>> = [
  ["spring"],
  ["spring-loaded pin", "spring loaded pin", "spring-\nloaded pin", "spring‐ \r\n  loaded pin"],
  ["3-way valve", "3-\nway valve"],
  ["R1 group", "R¹ group", "R₁ group"],
  ["R12 group", "R¹² group"],
  ["CO2-based gel", "CO₂-based gel"],
  ["Si-O bond", "Si—O bond", "Si–O bond"],
  ["Si—C bond"],
]

test "a name introduces just itself, however it's written and whatever clause follows" {
  names = spellings.flat_map(row => row.map(name => (row[0], name)))
  ((one, introduced), (other, used)) = (each(names), each(names))
  clause = each(", which is tin", "—which is tin", "—being tin", "—if any")
  expect messages_in(["1. A kit with a {introduced}{clause}; and the {used}{clause}."]).is_empty()
    == (one == other)
}

test "a hyphen at the end of a line doesn't join an article or a conjunction" {
  expect messages_in(["1. A kit comprising-", "a pin-", "and a nut on the pin."]) == []
}

test "a claim that's canceled in more words doesn't survive" {
  expect count_and_faults(["1. A clamp.", each(wordier_cancellations), "3. A vise as in claim 2."])
    == (2, ["3: refers to deleted claim 2"])
}

test "a range can be previously canceled" {
  expect count_and_faults(["1. A clamp.", "2-3. (Previously canceled)", "4. A vise as in claim 3."])
    == (2, ["4: refers to deleted claim 3"])
}

test "a claim that only begins with canceled survives" {
  second = "2. Canceled check holder with a clip."
  expect count_and_faults(["1. A clamp.", second, "3. A vise as in claim 2."]) == (3, [])
}

test "a resin with one label doesn't introduce one with another" {
  lines = [
    "1. A mix comprising a resin (A) and a dye.",
    "2. The mix of claim 1, comprising a resin (B).",
    "3. The mix of claim 1 or 2, wherein the resin (B) is red, the resin (A) is blue, the resin is",
    "dry and the dye (C) is wet.",
  ]
  expect findings(lines, tracing)[2..] == [
    "3 not_introduced <the resin (B)>",
    "3 <the resin (A)> from [1]",
    "3 <the resin> from [1, 2]",
    "3 <the dye (C)> from [1]",
  ]
  expect messages_in(lines) == [`3: "resin (B)" isn't introduced earlier in the chain 1 > 3`]
  expect events_of(lines.join("\n"), checking).any(event => {
    event is :fault(fault)
      and fault.phrase == "resin (B)"
      and fault.chain == [1, 3]
      and fault.parents == [1]
  })
}

test "a label tells parts apart, however they're named" {
  (introduced, used) = each(
    ("a resin", "the resin"),
    ("at least one resin", "said resins"),
    ("2 resins", "the resins"),
    ("a plurality of resins", "the plurality of resins"),
    ("water", "the water"),
    ("another resin", "the other resin"),
    ("first and second resins", "the second resin"),
    ("a (meth)acrylate", "the (meth)acrylate"),
    ("an (R)-isomer", "the (R)-isomer"),
    ("a “resin", "the “resin"),
    ("a “resin”", "the \"resin\""),
    ("a dye (A) resin", "the resin"),
  )
  labels = [(" (A)", 1), ("(A)", 1), ("\n( B )", 2), (" (Γ)", 3), ("", 0)]
  ((one, first), (other, second)) = (each(labels), each(labels))
  expect messages_in(["1. A mix with {introduced}{one}; wherein {used}{other} is red."]).is_empty()
    == (first == second or first == 0 or second == 0)
}

test "other brackets aren't labels" {
  other = each(" (12)", " (b)", " (II)", " (B1)", " [B]", " (B, C)", " (12) (B)", ", (B)")
  expect messages_in(["1. A mix with a resin (A); wherein the resin{other} is red."]) == []
}

test "a claim's subject has its label in its short forms too" {
  lines = ["1. An epoxy resin (A).", "2. The resin (B) of claim 1, on the resin (A)."]
  expect findings(lines, tracing)
    == ["2 not_introduced <The resin (B)>", "2 <the resin (A)> from [1]"]
  expect messages_in(lines) == [`2: "resin (B)" isn't introduced earlier in the chain 1 > 2`]
}

fn outline(text: Str, request: Check = skipping) -> List<Text> {
  events_of(text, request).map(event => brief(event))
}

test "a withdrawn claim that's named is checked as usual" {
  expect outline(restricted_clamps, Check { ..skipping, claim: 3 })
    == ["3 not_introduced <the lever>", "3 checked", "claims 1, skipped 0, faults 1"]
}

test "only a status that begins with withdrawn is skipped" {
  text = """
    Claim 1 (new): A clamp.
    Claim 2 [WITHDRAWN - currently amended]: A vise, wherein the jaw is flat.
    3. (Previously withdrawn) A press, wherein the ram is flat.
    4. A tool (withdrawn from a sheath), wherein the blade is flat.
    """
  expect outline(text) == [
    "1 checked",
    "2 skipped",
    "3 not_introduced <the ram>",
    "3 checked",
    "4 not_introduced <the blade>",
    "4 checked",
    "claims 3, skipped 1, faults 2",
  ]
}

test "a skipped claim has no trace and no implied basis" {
  text = """
    1. A clamp with a coil spring.
    2. (Withdrawn) The clamp of claim 1, wherein the spring is steel.
    3. The clamp of claim 1, wherein the spring is brass.
    """
  expect outline(text, Check { ..skipping, trace: true, implied: true }) == [
    "1 checked",
    "2 skipped",
    "3 <The clamp> from [1]",
    "3 implied <the spring>",
    "3 checked",
    "claims 2, skipped 1, faults 0",
  ]
}

test "a skipped claim's references to later and deleted claims are still reported" {
  text = """
    1. (Canceled)
    2. (Withdrawn) The clamp of any preceding claim.
    3. (Withdrawn) The clamp of claims 1 to 4, wherein the pin is flat.
    4. (Withdrawn) The clamp of claim [deleted] or any following claim.
    5. (Withdrawn) The clamp of claim six or claim 2 (or 6).
    """
  expect outline(text) == [
    "2 no_earlier_claim <any preceding claim>",
    "2 skipped",
    "3 deleted_claim <1 to 4>",
    "3 later_claim <1 to 4>",
    "3 skipped",
    "4 deleted_claim <[deleted]>",
    "4 later_claim <any following claim>",
    "4 skipped",
    "5 unread_reference <claim>",
    "5 unread_reference <6>",
    "5 skipped",
    "claims 0, skipped 4, faults 7",
  ]
}

test "a skipped claim's other faulty references aren't reported" {
  expect outline("1. (Withdrawn) The clamp of {each("claim 1", "any preceding claim")}.")
    == ["1 skipped", "claims 0, skipped 1, faults 0"]
}

// The check without the option is compared with the model above.
test "skipping changes only withdrawn claims, and hides no later or deleted one" (
  drafts: List<Draft>,
  trace: Bool,
  implied: Bool,
) {
  plain = model_of(drafts)
  (text, full) = (plain.text(), Check { ..checking, trace, implied })
  var expected = List<Event>()
  for own in plain.survivors() {
    var usual = events_of(text, Check { ..full, claim: own })
    if edit usual.last() is some(:done(done)) { done.skipped = 0 }
    expect events_of(text, Check { ..full, claim: own, skip_withdrawn: true }) == usual

    if plain.drafts[own - 1].status == :withdrawn {
      // The model's first claim survives, so there's always an earlier one.
      expected.extend(usual.filter(event => {
        event is :fault(fault) and fault.phrase is none and fault.kind != :own_claim
      }))

      expected.push(:skipped(Skipped { claim: own }))
    } else {
      expected.extend(usual[..usual.size - 1])
    }
  }

  expected.push(:done(Done {
    claims: expected.count(event => event is :checked(_)),
    skipped: expected.count(event => event is :skipped(_)),
    faults: expected.count(event => event is :fault(_)),
  }))

  expect events_of(text, Check { ..full, skip_withdrawn: true }) == expected
}

test "a struck status doesn't count, and struck text doesn't hide a live one" {
  (status, ending) = each(
    ("[[(Withdrawn)]]", "checked"),
    ("[[[Withdrawn]]] (Original)", "checked"),
    ("([[Withdrawn - ]]currently amended)", "checked"),
    ("[[(Original)]] (Withdrawn)", "skipped"),
    ("([[Previously ]]with[[-]]drawn)", "skipped"),
  )
  expect outline("1. {status} A clamp.")[0] == "1 {ending}"
}
