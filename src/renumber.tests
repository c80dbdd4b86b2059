import ./helpers {
  Preview, answers_to, brief, expanded, expect_unread, findings, messages_in, messages_of, preview,
}
import ./model { Draft, model_of }
import ./protocol { Chain }
import ./samples {
  buckets, canceled_lines, jumble_of, third_headings, unread_kits, wordier_cancellations,
}

const clamps = """
  1. A clamp with 3 jaws.
  2. (Canceled)
  3. (New) The clamp of claim 1.
  4. The clamp of claim 3 or 1, 4 mm wide.
  5. The clamp of claims 3-4.
  6. The clamp of the preceding claim.
  7. The clamp of any preceding claim.
  """

test "gaps close, and only the references change" {
  expect preview(clamps, []) == Preview {
    claims: [
      "1. A clamp with 3 jaws.",
      "2. (New) The clamp of claim 1.",
      "3. The clamp of claim 2 or 1, 4 mm wide.",
      "4. The clamp of claims 2-3.",
      "5. The clamp of the preceding claim.",
      "6. The clamp of any preceding claim.",
    ],
  }
}

test "a reference to a deleted claim is marked and reported" {
  found = preview(clamps, [3, 5])
  expect found.claims[1..] == [
    "2. The clamp of claim [deleted] or 1, 4 mm wide.",
    "3. The clamp of claim [deleted].",
    "4. The clamp of any preceding claim.",
  ]
  expect messages_of(found.faults)
    == ["4: refers to deleted claim 3", "6: refers to deleted claim 5"]
}

test "words that would change their meaning are replaced by numbers" {
  found = preview(clamps, [], [1, 4, 7, 5, 3, 6])
  expect found.claims[2..] == [
    "3. The clamp of any one of claims 1 to 2 or 4 to 6.",
    "4. The clamp of claims 2 or 5.",
    "5. (New) The clamp of claim 1.",
    "6. The clamp of claim 4.",
  ]
  expect messages_of(found.faults) == [
    "4: refers to later claim 3",
    "7: refers to later claim 3",
    "7: refers to later claims 5 to 6",
    "5: refers to later claim 3",
  ]
}

test "a request that doesn't fit the document is refused" {
  expect preview(clamps, [each(2, 8)]) fails Refusal { code: :unknown_claim, .. }
  order: List<Int> = each([1, 3, 4, 5], [1, 3, 4, 5, 5], [1, 3, 4, 5, 7], [1, 3, 4, 5, 6, 7])
  expect preview(clamps, [7], order) fails Refusal { code: :bad_request, .. }
  expect preview(clamps, [1, 3, 4, 5, 6, 7]) == Preview {}
}

// Returns each number that a claim refers to.
fn cited_at(patent: Patent, position: Size) -> List<Int> {
  patent.claims[position].references.flat_map(reference => match reference.target {
    // Damaged input can have a range of millions, and these documents have only a few claims.
    :numbers(range) =>
      List.filled_by(min(range.last - range.first + 1, 1000), at => range.first + at)
    :any_preceding => copy patent.numbering.numbers[..position]
    :any_following => copy patent.numbering.numbers[position + 1..]
    :marked_deleted | :unread(_) => []
  })
}

// Claims are sorted by their ranks, and a rank of 0 deletes one.
test "read again, the preview refers to the same claims" (drafts: List<Draft>, ranks: [u8; 9]) {
  plain = model_of(drafts)
  order = plain.survivors()
    .filter(number => number == 1 or ranks[number] != 0)
    .sorted_by(number => ranks[number])
  found = preview(plain.text(), plain.survivors().filter(number => not order.has(number)), order)
  after = Patent.parse(found.claims.join("\n"))
  expect after.numbering.numbers == List.filled_by(order.size, at => at + 1)

  for position, own in order {
    now_cited = cited_at(after, position).map(number => order[number - 1])
    expect now_cited.sorted() == plain.cited(own).filter(number => order.has(number)).sorted()

    // A reference with no numbers is reported once it has no claim left.
    lost = plain.drafts[own - 1].citations.count(citation => {
      citation is :any_preceding | :faulty(:any_following | :marked_deleted)
        and not plain.numbers_in(own, [citation]).any(number => order.has(number))
    })

    unread = plain.drafts[own - 1].citations.count(citation => citation is :unread(_))
    expect found.faults.count(fault => fault.claim == own and fault.numbers is none)
      == lost + unread
    expect_unread(plain, own, found.faults)

    // A later or deleted claim is reported. One that only "any preceding claim" covered just drops
    // out.
    for number in 0..=9 {
      kinds = Set.of(found.faults.filter_map(fault => {
        range = try fault.numbers
        if fault.claim == own and range.first <= number <= range.last { fault.kind } else { none }
      })).keys()

      expect kinds == match order.find(number) {
        none if plain.named(own).has(number) => [:deleted_claim]
        some(at) if at == position and plain.cited(own).has(number) => [:own_claim]
        some(at) if at > position and plain.cited(own).has(number) => [:later_claim]
        else => []
      }
    }
  }
}

// Renumbers a document whose fifth claim ends with these words, and reads the preview again.
fn expect_same_references(words: Str, take order: List<Int>) {
  text = "1. A pin.\n2. A nut.\n3. A jig.\n4. A vise.\n5. A kit with the tool of {words}."
  found = preview(text, [1, 2, 3, 4].filter(number => not order.has(number)), order)
  position = order.find(5) else panic("claim 5 is kept")
  now_cited = cited_at(Patent.parse(found.claims.join("\n")), position)
  expect now_cited.map(number => order.get(number - 1) else 0).sorted()
    == cited_at(Patent.parse(text), 4).filter(number => order.has(number)).sorted()
}

const reference_forms: List<Text> = [
  "claim 3",
  "claim 1 or 3",
  "claims 2 to 3",
  "claim 1 and 2-3",
  "claim 1 or 2-3",
  "claims 1-4",
  "claim 4, 1 to 3",
  "any preceding claim",
  "the preceding claim",
  "the two preceding claims",
  "the preceding claim(s)",
  "claim 1 or the claim above",
  "claim 1 to the preceding claim",
  "claim 1 up to and including the preceding claim",
  "claims No. 1 to No. 3",
  "claims (1) to (3)",
  "claim (4) or (2)-(3)",
  "any claim from 1 to 3",
  "claim 1 to claim 3",
  "claim 1-3",
  "claim 4 and 1-3",
]

const words_after_reference: List<Text> = [
  "", " and 2 bolts", ", 2 of which", " or 3", ", 4 mm wide", " to 100 degrees", " to 4 bolts",
  "-3", " supports a shelf", " parts", "-based", ".5", ", [deleted] or 2", ", 2 to 3% tin",
  " up to 4 bolts", " to (4)", " and 1,3-butadiene", " to 1,3-butadiene", ",3-butadiene",
  " K", " liters", " coil springs", " useful for pins", " and 3 K", " to 400 K", ",5 %", "' UTR",
  " or 2 bolts", " holding pins",
]

test "the words after a rewritten reference aren't read as part of it" {
  expect_same_references(
    each(reference_forms) + each(words_after_reference),
    each([2, 3, 4, 5], [1, 2, 4, 5], [1, 2, 3, 5], [1, 5], [2, 4, 1, 3, 5], [4, 1, 5, 3, 2]),
  )
}

test "jumbles that were once misread after a renumbering" {
  expect_same_references("claim 1 to claim above claim", [3, 5, 4])
  expect_same_references("claim 1 and 1 claims above", [5])
  expect_same_references("claim above - above claim", [5, 3])
  expect_same_references("claim below claims above", [4, 3, 1, 5])
}

test "a jumble of references means the same claims after a renumbering" (
  picks: List<u8>,
  ranks: [u8; 5],
) {
  order = [1, 2, 3, 4, 5]
    .filter(number => number == 5 or ranks[number - 1] != 0)
    .sorted_by(number => ranks[number - 1])
  expect_same_references("claim {jumble_of(picks)}", order)
}

test "a rewritten reference is closed off only where it could be misread" {
  (before, after) = each(
    ("any preceding claim and 2 bolts", "any one of claims 1 or 3 herein and 2 bolts"),
    ("any preceding claim, 4 mm wide", "any one of claims 1 or 3, 4 mm wide"),
    ("the preceding claim, 2 of which", "the claim 3 herein, 2 of which"),
    ("claim 1 and 2 to claim 3 supports", "claim 1 and 3 herein supports"),
    ("claims 2 to 3 to 100 degrees", "claims 3 herein to 100 degrees"),
    ("claim 1 to the preceding claim", "claim 1 to that of claim 3 herein"),
    ("claim 1 or 2-3 supports", "claim 1 or 3 supports"),
  )
  expect preview("1. A pin.\n2. A nut.\n3. A jig.\n4. A kit of {before}.", [2], [1, 4, 3]).claims[1]
    == "2. A kit of {after}."
}

test "an amended reference is renumbered, and its struck number stays" {
  text = """
    1. A clamp with a jaw.
    2. The clamp of claim 1, with a spring.
    3. The clamp of claim 1, with a pin.
    4. (Currently amended) The clamp of claim [[2]] 3, wherein the pin is steel.
    """
  found = preview(text, [2])
  expect found.faults == []
  expect found.claims[2]
    == "3. (Currently amended) The clamp of claim [[2]] 2, wherein the pin is steel."
}

test "the mark for a deleted claim doesn't close a stray pair of brackets" {
  expect preview("1. A pin.\n2. A nut.\n3. A kit [[of claim 1 or 2].", [2]).claims[1]
    == "2. A kit [[of claim 1 or [deleted] ]."
}

test "a line that cancels claims is left out" {
  expect preview("1. A clamp.\n{each(canceled_lines)}\n4. A clamp according to claim 2.", []).claims
    == ["1. A clamp.", "2. A clamp according to claim [deleted]."]
}

test "an amendment listing keeps its headings" {
  found = preview(buckets, [])
  expect messages_of(found.faults) == ["8: refers to deleted claim 3"]
  expect found.claims == [
    "Claim 1 (previously presented): A bucket with a handle.",
    "Claim 2 (new): The bucket of claim 1, wherein the lid is wood.",
    "Claim 3 (new): A bucket according to claim [deleted].",
  ]
}

test "only a heading's number changes" {
  heading = each(third_headings)
  expect preview("1. A clamp.\n2. (Canceled)\n{heading} A clamp according to claim 2.", []).claims
    == ["1. A clamp.", "{heading.replace("3", "2")} A clamp according to claim [deleted]."]
}

test "a plain heading is tidied, and any other is kept as written" {
  expect preview("  2.A pin.\n3.\nA nut.\n  Claim  4 :\nA jig. \n05.(New)A kit.", []).claims
    == ["1. A pin.", "2. A nut.", "Claim  3 :\nA jig.", "4.(New)A kit."]
}

test "the two preceding claims keep their words only while they mean the same two" {
  text = "1. A pin.\n2. A nut.\n3. A jig.\n4. A kit of the two preceding claims."
  expect preview(text, [1]).claims[2] == "3. A kit of the two preceding claims."
  expect preview(text, [3], [2, 1, 4]).claims[2] == "3. A kit of claim 1."
  expect_same_references("any preceding claim(s) to the preceding claim", [1, 4, 3, 5, 2])
}

test "a claim that's canceled in more words is left out" {
  expect preview("1. A clamp.\n{each(wordier_cancellations)}\n3. A vise as in claim 2.", []).claims
    == ["1. A clamp.", "2. A vise as in claim [deleted]."]
}

test "a reference that isn't read is reported, and keeps its words" {
  found = preview(unread_kits, [2])
  expect found.faults.map(fault => brief(:fault(fault)))
    == ["4 unread_reference <claim>", "5 unread_reference <3>", "6 unread_reference <claim>"]
  expect found.claims[2..] == [
    "3. A kit as in claim three.",
    "4. A kit as in claim 1 (or 3).",
    "5. A kit as in any preceding method claim.",
  ]
}

test "a line of numbers and a canceled mark deletes its claims" {
  line = each(
    "2.-3. Canceled.",
    "2.-3. (Canceled);",
    "2. and 3. (Canceled)",
    "2, 3. (Canceled)",
    "2. (Withdrawn) (Canceled)",
    "2. (Withdrawn - Canceled)",
  )
  text = "1. A clamp.\n{line}\n4. A kit with a clamp of claim 2."
  expect Patent.parse(text).claims.size == 2
  expect findings([text]) == ["4 deleted_claim <2>"]
  expect preview(text, []).claims == ["1. A clamp.", "2. A kit with a clamp of claim [deleted]."]
}

test "a claim about something canceled survives" {
  text = "1. A clamp.\n2. (New) A vise for canceled stamps.\n4. A kit with a clamp of claim 2."
  expect Patent.parse(text).claims.size == 3 and findings([text]) == []
}

test "a range keeps its middle if its end is a patent claim or the claim" {
  noun = each("patent claim", "the claim")
  text = "1. A clamp with a pin.\n2. A clamp.\n3. (Canceled)\n4. A clamp with a pin.\n"
    + "5. A kit with a clamp of any one of {noun} 1 to {noun} 4, wherein the pin is steel."
  expect findings([text]) == ["5 deleted_claim <1 to {noun} 4>", "5 not_introduced <the pin>"]
  expect messages_of(preview(text, []).faults) == ["5: refers to deleted claim 3"]
  expect expanded(text, 5).0.map(each => each.chain) == [[5], [1, 5], [2, 5], [4, 5]]

  last = "4. The clamp of any one of {noun} 1 to {noun} 3."
  found = preview("1. A clamp.\n2. A clamp.\n3. A clamp.\n{last}", [], [1, 3, 2, 4])
  expect found.claims[3] == last and found.faults == []
}

// What can come before a claim's number, and after it.
const claim_wordings: List<(Text, Text)> = [
  ("claim ", ""),
  ("Claims ", ""),
  ("claim(s) ", ""),
  ("patent claim ", ""),
  ("the claim ", ""),
  ("said claim ", ""),
  ("the said patent claim ", ""),
  ("the above claim ", ""),
  ("claim No. ", ""),
  ("the claim #", ""),
  ("claim (", ")"),
]

// Leaves out what depends on how a range is written.
fn meaning_of(range: Str, rest: Str) -> (List<Text>, List<Chain>, List<Text>) {
  text = "1. A clamp with a pin.\n2. A clamp.\n3. (Canceled)\n4. A clamp with a pin.\n"
    + "5. The clamp of {range}{rest}, wherein the pin is steel."
  found = preview(text, [], [4, 1, 5, 2])
  expect found.claims[2].count("(") == found.claims[2].count(")")
  expect cited_at(Patent.parse(found.claims.join("\n")), 2) == [1, 2, 4]

  chains = expanded(text, 5).0.map(each => Chain { ..each, text: each.text.replace(range, "") })
  (messages_in([text]), chains, messages_of(found.faults))
}

// Rule 20.
test "a range means the same in every call, however its ends are written" {
  ((before, after), (before_end, after_end)) =
    (each(claim_wordings), each(claim_wordings + [("", "")]))
  word = each(" to ", "-", " up to and including ")
  range = "{before}1{after}{word}{before_end}4{after_end}"
  expect meaning_of(range, "") == meaning_of("claim 1 to claim 4", "")
}

test "a range ends at a figure that has its own claim, whatever follows" {
  (before, after) = each(claim_wordings)
  rest = each(" parts", " bolts", " K", " to 100 degrees")
  expect meaning_of("claim 1 to {before}4{after}", rest) == meaning_of("claim 1 to claim 4", rest)
}

test "a list goes on from a range in the way that its end is written" {
  expect answers_to("claim 2 to the claim No. 3 or No. 4").parents == [2, 3, 4]
}

test "a range doesn't end in a choice of claims" {
  expect answers_to(
    "claim 2 to {each("any one of claims", "a claim", "the kit of claim")} 4"
  ).parents == [2, 4]
}

test "a reference in words doesn't become the end of a range" {
  lead = each("the", "said", "the said", "the above", "patent")
  expect_same_references("claim 1 to {lead} preceding claim", [1, 2, 3, 5, 4])
  expect_same_references("the preceding claim to {lead} claim 1", [1, 2, 3, 5, 4])
}
