fn bodies(document: Str) -> List<Text> {
  split(document).map(entry => "{entry.number}: {entry.body.text_in(document)}")
}

test "a claim runs from its number to the next one" {
  expect bodies("What is claimed is:\n1. A clamp\n  with a base.\r\n\r\n  2.The clamp.\n")
    == ["1: A clamp\n  with a base.", "2: The clamp."]
  expect bodies("\u{feff}1.\u{a0}A clamp.") == ["1: A clamp."]
  expect bodies("Claims\n1.\nA clamp.\n2.\nA vise.\n3.") == ["1: A clamp.", "2: A vise.", "3: "]
}

test "a number that wraps to the start of a line doesn't begin a claim" {
  expect bodies("1. A gap of\n2.5 mm.") == ["1: A gap of\n2.5 mm."]
  expect bodies("1. A clamp.\n2. A use of claim\n1.\n3. A vise.")
    == ["1: A clamp.", "2: A use of claim\n1.", "3: A vise."]
}

test "canceled claims are left out" {
  marker = each("(Canceled)", "(cancelled).", "[Deleted]", "Canceled.", "(Canceled) A vise.")
  label = each("2", "2-4", "2–4")
  expect bodies("1. A clamp.\n{label}. {marker}\n5. A jig.") == ["1: A clamp.", "5: A jig."]
}

test "a status isn't part of the claim, but other brackets are" {
  expect bodies("1. (Currently Amended) A clamp.\n2. (R)-Limonene.")
    == ["1: A clamp.", "2: (R)-Limonene."]
}

test "a document whose numbers are unclear is refused" {
  document = each(
    "",
    "A clamp.",
    "1. A clamp.\n1. A vise.",
    "2. A clamp.\n1. A vise.",
    "1-3. A clamp.",
    "1-3. (Canceled)\n3. A clamp.",
    "1000000000. A clamp.",
    "99999999999999999999. A clamp.",
  )
  expect split(document) fails Unreadable { .. }
}

test "the number of claims is limited" {
  document = List.filled_by(max_claims, index => "{index + 1}. A clamp.\n").join("")
  expect split(document).size == max_claims
  expect split(document + "99999. A vise.") fails Unreadable { .. }
}
