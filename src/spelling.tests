import ./helpers { cited_at, preview }
import ./patent { Patent }
import ./samples { jumble_of }

// Renumbers a document whose fifth claim ends with these words, and reads the preview again.
fn expect_same_references(words: Str, take order: List<Int>) {
  text = "1. A pin.\n2. A nut.\n3. A jig.\n4. A vise.\n5. A kit with the tool of {words}."
  found = preview(text, [1, 2, 3, 4].filter(number => not order.has(number)), order)
  position = order.find(5) else panic("claim 5 is kept")
  now_cited = cited_at(Patent.parse(found.claims.join("\n")), position)
  expect now_cited.map(number => order.get(number - 1) else 0).sorted()
    == cited_at(Patent.parse(text), 4).filter(number => order.has(number)).sorted()
}

const reference_forms: List<Text> = [
  "claim 3",
  "claim 1 or 3",
  "claims 2 to 3",
  "claim 1 and 2-3",
  "claim 1 or 2-3",
  "claims 1-4",
  "claim 4, 1 to 3",
  "any preceding claim",
  "the preceding claim",
  "the two preceding claims",
  "the preceding claim(s)",
  "claim 1 or the claim above",
  "claim 1 to the preceding claim",
  "claim 1 up to and including the preceding claim",
  "claims No. 1 to No. 3",
  "claims (1) to (3)",
  "claim (4) or (2)-(3)",
  "any claim from 1 to 3",
  "claim 1 to claim 3",
  "claim 1-3",
  "claim 4 and 1-3",
]

const words_after_reference: List<Text> = [
  "", " and 2 bolts", ", 2 of which", " or 3", ", 4 mm wide", " to 100 degrees", " to 4 bolts",
  "-3", " supports a shelf", " parts", "-based", ".5", ", [deleted] or 2", ", 2 to 3% tin",
  " up to 4 bolts", " to (4)", " and 1,3-butadiene", " to 1,3-butadiene", ",3-butadiene",
  " K", " liters", " coil springs", " useful for pins", " and 3 K", " to 400 K", ",5 %", "' UTR",
  " or 2 bolts", " holding pins",
]

test "the words after a rewritten reference aren't read as part of it" {
  expect_same_references(
    each(reference_forms) + each(words_after_reference),
    each([2, 3, 4, 5], [1, 2, 4, 5], [1, 2, 3, 5], [1, 5], [2, 4, 1, 3, 5], [4, 1, 5, 3, 2]),
  )
}

test "jumbles that were once misread after a renumbering" {
  expect_same_references("claim 1 to claim above claim", [3, 5, 4])
  expect_same_references("claim 1 and 1 claims above", [5])
  expect_same_references("claim above - above claim", [5, 3])
  expect_same_references("claim below claims above", [4, 3, 1, 5])
}

test "a jumble of references means the same claims after a renumbering" (
  picks: List<u8>,
  ranks: [u8; 5],
) {
  order = [1, 2, 3, 4, 5]
    .filter(number => number == 5 or ranks[number - 1] != 0)
    .sorted_by(number => ranks[number - 1])
  expect_same_references("claim {jumble_of(picks)}", order)
}

test "a rewritten reference is closed off only where it could be misread" {
  (before, after) = each(
    ("any preceding claim and 2 bolts", "any one of claims 1 or 3 herein and 2 bolts"),
    ("any preceding claim, 4 mm wide", "any one of claims 1 or 3, 4 mm wide"),
    ("the preceding claim, 2 of which", "the claim 3 herein, 2 of which"),
    ("claim 1 and 2 to claim 3 supports", "claim 1 and 3 herein supports"),
    ("claims 2 to 3 to 100 degrees", "claims 3 herein to 100 degrees"),
    ("claim 1 to the preceding claim", "claim 1 to that of claim 3 herein"),
    ("claim 1 or 2-3 supports", "claim 1 or 3 supports"),
  )
  expect preview("1. A pin.\n2. A nut.\n3. A jig.\n4. A kit of {before}.", [2], [1, 4, 3]).claims[1]
    == "2. A kit of {after}."
}

test "the mark for a deleted claim doesn't close a stray pair of brackets" {
  expect preview("1. A pin.\n2. A nut.\n3. A kit [[of claim 1 or 2].", [2]).claims[1]
    == "2. A kit [[of claim 1 or [deleted] ]."
}

test "the two preceding claims keep their words only while they mean the same two" {
  text = "1. A pin.\n2. A nut.\n3. A jig.\n4. A kit of the two preceding claims."
  expect preview(text, [1]).claims[2] == "3. A kit of the two preceding claims."
  expect preview(text, [3], [2, 1, 4]).claims[2] == "3. A kit of claim 1."
  expect_same_references("any preceding claim(s) to the preceding claim", [1, 4, 3, 5, 2])
}

test "a reference in words doesn't become the end of a range" {
  lead = each("the", "said", "the said", "the above", "patent")
  expect_same_references("claim 1 to {lead} preceding claim", [1, 2, 3, 5, 4])
  expect_same_references("the preceding claim to {lead} claim 1", [1, 2, 3, 5, 4])
}
