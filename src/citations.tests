import ./helpers { expanded, findings, messages_in, tracing }

test "the words that lead up to a reference's numbers aren't a phrase" {
  lead = each("any of the above claims", "the previous claims", "said claims", "the claim")
  lines = ["1. A clamp.", "2. A use of {lead} 1, by the claim handler."]
  expect findings(lines, tracing)
    == ["2 unread_reference <claim>", "2 not_introduced <the claim handler>"]
  expect messages_in(lines) == [
    "2: this isn't read as a reference, so it isn't checked or renumbered; "
      + "if it's an ordinary noun, open the document with `about_claims`",
    `2: "claim handler" isn't introduced earlier in the chain 1 > 2`,
  ]
}

test "the array of a claim is an array" {
  (article, noun) = each(("An", "array"), ("A", "set"), ("A", "pair"), ("A", "plurality"))
  lines = ["1. {article} {noun} of sensors.", "2. The {noun} of claim 1, with a cover."]
  expect findings(lines, tracing) == ["2 <The {noun}> from [1]"]
  expect expanded(lines.join("\n"), 2).0[0].text == "{article} {noun} of sensors; with a cover."

  kit =
    "1. A clamp.\n2. The clamp of claim 1, with a pin.\n3. A kit comprising the {noun} of claim 2."
  expect findings([kit]) == ["3 not_introduced <the {noun}>"]
}

expect findings(["1. A method of cutting.", "2. A program that performs the steps of claim 1."])
  == []

// Describes the faults, traces and chains of a claim that uses a noun just before a reference.
fn answers_about(subject: Str, use: Str, link: Str, reference: Str) -> List<Text> {
  last = "3. {use} {link} {reference}, with a cover."
  lines = ["1. A {subject} of pins.", "2. A {subject} of nuts, as in claim 1.", last]
  expansions = expanded(lines.join("\n"), 3).0.map(each => each.text.replace(last[3..], ""))
  findings(lines, tracing) + messages_in(lines) + expansions
}

test "of and according to mean the same before any reference, whatever the noun" {
  noun = each("array", "set", "pair", "plurality", "series", "clamp")
  (subject, use) = (each(noun[..], "vise"), "{each("The", "A kit with said")} {noun}")
  reference = each(
    "claim 2",
    "claims 1 to 2",
    "claim2",
    "claim(s) 2",
    "claim number 2",
    "patent claim 2",
    "previous claim 2",
    "independent claim 1",
    "claim [deleted]",
    "claim two",
    "any preceding claim",
    "preceding claims",
    "claims above",
  )
  expect answers_about(subject, use, "of", reference)
    == answers_about(subject, use, "according to", reference)
}

test "the plurality of some parts is still those parts" {
  parts = each("pins", "claim handlers")
  lines = ["1. A kit with {parts}.", "2. A use of the plurality of {parts} of claim 1."]
  expect findings(lines, tracing).last() == "2 <the plurality of {parts}> from [1]"
}
