import ./helpers { bodies, count_and_faults, findings }
import ./samples { buckets, third_headings, wrapped_kits }

test "a claim runs from its number to the next one" {
  expect bodies("What is claimed is:\n1. A clamp\n  with a base.\r\n\r\n  2.The clamp.\n")
    == ["1: A clamp\n  with a base.", "2: The clamp."]
  expect bodies("\u{feff}1.\u{a0}A clamp.") == ["1: A clamp."]
  expect bodies("Claims\n1.\nA clamp.\n2.\nA vise.\n3.") == ["1: A clamp.", "2: A vise.", "3: "]
}

test "a number that wraps to the start of a line doesn't begin a claim" {
  expect bodies("1. A gap of\n2.5 mm.") == ["1: A gap of\n2.5 mm."]
  expect bodies("1. A clamp.\n2. A use of claim\n1.\n3. A vise.")
    == ["1: A clamp.", "2: A use of claim\n1.", "3: A vise."]
}

test "a status isn't part of the claim, but other brackets are" {
  expect bodies("1. (Currently Amended) A clamp.\n2. (R)-Limonene.")
    == ["1: A clamp.", "2: (R)-Limonene."]
}

test "a document whose numbers are unclear is refused" {
  document = each(
    "",
    "A clamp.",
    "1. A clamp.\n1. A vise.",
    "2. A clamp.\n1. A vise.",
    "1-3. A clamp.",
    "1-3. (Canceled)\n3. A clamp.",
    "1000000000. A clamp.",
    "99999999999999999999. A clamp.",
  )
  expect split(document) fails Unreadable { .. }
}

test "the number of claims is limited" {
  document = List.filled_by(max_claims, index => "{index + 1}. A clamp.\n").join("")
  expect split(document).size == max_claims
  expect split(document + "99999. A vise.") fails Unreadable { .. }
}

test "a line that only looks like a heading stays in its claim" {
  line = each(
    "2 (newly made) pins.",
    "2 (currently) pins.",
    "2 (not new) pins.",
    "2 (new pins.",
    "2: A vise.",
    "Claim 2 has a vise.",
    "Claim 2.5 mm.",
    "Claims 2: A vise.",
    "Claimed 2: A vise.",
  )
  expect bodies("1. A use.\n{line}") == ["1: A use.\n{line}"]
}

test "only a claim's unfinished sentence holds on to the next line" {
  above = each(
    "Listing of claims:",
    "Claims 1-2 (canceled)\nNew claims:",
    "Claim 2 (canceled) without prejudice",
    "Claim 2 (canceled):",
    "Claim 2: Canceled",
    "Claim 2:\nCanceled",
    "Claim 2:",
    "Claim 2 (new):",
    "Claim 2: A clamp\n",
    "Claim 2: A clamp (10)",
    "Claim 2: A clamp marked “up.”",
  )
  expect bodies("{above}\nClaim 3{each(". ", ":\n")}A vise.").last() == "3: A vise."
  expect bodies("Claim 2 (canceled):\n3.\nA vise.") == ["3: A vise."]
  expect bodies("Claim 2: A clamp\nClaim 3: A vise.") == ["2: A clamp\nClaim 3: A vise."]
}

test "a reference can wrap in a canceled claim" {
  ending = each("like\nclaim 1.", "of\nclaim 3.", "of claim\n3.")
  expect bodies("1. A clamp.\n2. (Canceled) A kit {ending}\nClaim 4: A vise.")
    == ["1: A clamp.", "4: A vise."]
}

test "numbers have to rise from any heading to any other" {
  first = each("2. A clamp.", "2 (New) A clamp.", "Claim 2: A clamp.", "Claim 2 (canceled):")
  second = each("2.", "2 (New)", "Claim 1:", "Claim 2 (canceled):")
  expect split("{first}\n{second} A vise.\n3. A jig.") fails Unreadable { .. }
}

test "an amendment listing is read" {
  expect count_and_faults([buckets])
    == (3, [`7: "lid" isn't introduced earlier in the chain 6 > 7`, "8: refers to deleted claim 3"])
  expect count_and_faults([
    "Claims 1-5 (canceled)",
    "Claim 6 (previously presented): A bucket with a handle.",
    "Claim 7 (new): The bucket of claim 3, wherein the lid is wood.",
  ]).1.has("7: refers to deleted claim 3")
}

test "a claim with another heading is checked after a canceled one" {
  third = "{each(third_headings)} A clamp according to claim 2."
  expect count_and_faults(["1. A clamp.", "2. (Canceled)", third])
    == (2, ["3: refers to deleted claim 2"])
}

test "a heading with a status ends an unfinished claim" {
  expect count_and_faults([
    "1. A clamp",
    "2 (New) The clamp of claim 1, with a spring.",
    "3. The clamp of claim 1, wherein the spring is steel.",
  ]) == (3, [`3: "spring" isn't introduced earlier in the chain 1 > 3`])
}

test "a reference that wraps onto a new line isn't a heading" {
  expect count_and_faults([wrapped_kits]) == (3, [])
}

test "claims are found on lines that end as a word processor ends them" {
  expect count_and_faults(["1. A clamp.\r2. A vise with a pin.\r3. A kit with the pin."])
    == (3, [`3: "pin" isn't introduced earlier in this claim`])
}

test "an invisible mark doesn't hide a heading" {
  expect count_and_faults(["1. A clamp with a pin.", "\u{200b}2. A kit with the pin."])
    == (2, [`2: "pin" isn't introduced earlier in this claim`])
}

test "text after the last claim is part of it" {
  lines = [
    "1. A clamp with a jaw.",
    "2. The clamp of claim 1.",
    "Abstract",
    "The jaw grips the pipe.",
  ]
  expect count_and_faults(lines).0 == 2 and findings(lines) == ["2 not_introduced <the pipe>"]
}

test "several withdrawn claims on one line join the claim above" {
  expect bodies("1. A clamp.\nClaims 2-4 (withdrawn)\n5. A jig.")
    == ["1: A clamp.\nClaims 2-4 (withdrawn)", "5: A jig."]
}
