import ./helpers {
  Preview, brief, expanded, expect_unread, findings, messages_in, messages_of, preview,
}
import ./model { Draft, model_of }
import ./protocol { Chain }
import ./samples {
  buckets, canceled_lines, jumble_of, third_headings, unread_kits, wordier_cancellations,
}

const clamps = """
  1. A clamp with 3 jaws.
  2. (Canceled)
  3. (New) The clamp of claim 1.
  4. The clamp of claim 3 or 1, 4 mm wide.
  5. The clamp of claims 3-4.
  6. The clamp of the preceding claim.
  7. The clamp of any preceding claim.
  """

test "gaps close, and only the references change" {
  expect preview(clamps, []) == Preview {
    claims: [
      "1. A clamp with 3 jaws.",
      "2. (New) The clamp of claim 1.",
      "3. The clamp of claim 2 or 1, 4 mm wide.",
      "4. The clamp of claims 2-3.",
      "5. The clamp of the preceding claim.",
      "6. The clamp of any preceding claim.",
    ],
  }
}

test "a reference to a deleted claim is marked and reported" {
  found = preview(clamps, [3, 5])
  expect found.claims[1..] == [
    "2. The clamp of claim [deleted] or 1, 4 mm wide.",
    "3. The clamp of claim [deleted].",
    "4. The clamp of any preceding claim.",
  ]
  expect messages_of(found.faults)
    == ["4: refers to deleted claim 3", "6: refers to deleted claim 5"]
}

test "words that would change their meaning are replaced by numbers" {
  found = preview(clamps, [], [1, 4, 7, 5, 3, 6])
  expect found.claims[2..] == [
    "3. The clamp of any one of claims 1 to 2 or 4 to 6.",
    "4. The clamp of claims 2 or 5.",
    "5. (New) The clamp of claim 1.",
    "6. The clamp of claim 4.",
  ]
  expect messages_of(found.faults) == [
    "4: refers to later claim 3",
    "7: refers to later claim 3",
    "7: refers to later claims 5 to 6",
    "5: refers to later claim 3",
  ]
}

test "a request that doesn't fit the document is refused" {
  expect preview(clamps, [each(2, 8)]) fails Refusal { code: :unknown_claim, .. }
  order: List<Int> = each([1, 3, 4, 5], [1, 3, 4, 5, 5], [1, 3, 4, 5, 7], [1, 3, 4, 5, 6, 7])
  expect preview(clamps, [7], order) fails Refusal { code: :bad_request, .. }
  expect preview(clamps, [1, 3, 4, 5, 6, 7]) == Preview {}
}

// Returns each number that a claim refers to.
fn cited_at(patent: Patent, position: Size) -> List<Int> {
  patent.claims[position].references.flat_map(reference => match reference.target {
    // Damaged input can have a range of millions, and these documents have only a few claims.
    :numbers(range) =>
      List.filled_by(min(range.last - range.first + 1, 1000), at => range.first + at)
    :any_preceding => copy patent.numbering.numbers[..position]
    :any_following => copy patent.numbering.numbers[position + 1..]
    :marked_deleted | :unread(_) => []
  })
}

// Claims are sorted by their ranks, and a rank of 0 deletes one.
test "read again, the preview refers to the same claims" (drafts: List<Draft>, ranks: [u8; 9]) {
  plain = model_of(drafts)
  order = plain.survivors()
    .filter(number => number == 1 or ranks[number] != 0)
    .sorted_by(number => ranks[number])
  found = preview(plain.text(), plain.survivors().filter(number => not order.has(number)), order)
  after = Patent.parse(found.claims.join("\n"))
  expect after.numbering.numbers == List.filled_by(order.size, at => at + 1)

  for position, own in order {
    now_cited = cited_at(after, position).map(number => order[number - 1])
    expect now_cited.sorted() == plain.cited(own).filter(number => order.has(number)).sorted()

    // A reference with no numbers is reported once it has no claim left.
    lost = plain.drafts[own - 1].citations.count(citation => {
      citation is :any_preceding | :faulty(:any_following | :marked_deleted)
        and not plain.numbers_in(own, [citation]).any(number => order.has(number))
    })

    unread = plain.drafts[own - 1].citations.count(citation => citation is :unread(_))
    expect found.faults.count(fault => fault.claim == own and fault.numbers is none)
      == lost + unread
    expect_unread(plain, own, found.faults)

    // A later or deleted claim is reported. One that only "any preceding claim" covered just drops
    // out.
    for number in 0..=9 {
      kinds = Set.of(found.faults.filter_map(fault => {
        range = try fault.numbers
        if fault.claim == own and range.first <= number <= range.last { fault.kind } else { none }
      })).keys()

      expect kinds == match order.find(number) {
        none if plain.named(own).has(number) => [:deleted_claim]
        some(at) if at == position and plain.cited(own).has(number) => [:own_claim]
        some(at) if at > position and plain.cited(own).has(number) => [:later_claim]
        else => []
      }
    }
  }
}

// Renumbers a document whose fifth claim ends with these words, and reads the preview again.
fn expect_same_references(words: Str, take order: List<Int>) {
  text = "1. A pin.\n2. A nut.\n3. A jig.\n4. A vise.\n5. A kit with the tool of {words}."
  found = preview(text, [1, 2, 3, 4].filter(number => not order.has(number)), order)
  position = order.find(5) else panic("claim 5 is kept")
  now_cited = cited_at(Patent.parse(found.claims.join("\n")), position)
  expect now_cited.map(number => order.get(number - 1) else 0).sorted()
    == cited_at(Patent.parse(text), 4).filter(number => order.has(number)).sorted()
}

const reference_forms: List<Text> = [
  "claim 3",
  "claim 1 or 3",
  "claims 2 to 3",
  "claim 1 and 2-3",
  "claim 1 or 2-3",
  "claims 1-4",
  "claim 4, 1 to 3",
  "any preceding claim",
  "the preceding claim",
  "the two preceding claims",
  "the preceding claim(s)",
  "claim 1 or the claim above",
  "claim 1 to the preceding claim",
  "claim 1 up to and including the preceding claim",
  "claims No. 1 to No. 3",
  "claims (1) to (3)",
  "claim (4) or (2)-(3)",
  "any claim from 1 to 3",
  "claim 1 to claim 3",
  "claim 1-3",
  "claim 4 and 1-3",
]

const words_after_reference: List<Text> = [
  "", " and 2 bolts", ", 2 of which", " or 3", ", 4 mm wide", " to 100 degrees", " to 4 bolts",
  "-3", " supports a shelf", " parts", "-based", ".5", ", [deleted] or 2", ", 2 to 3% tin",
  " up to 4 bolts", " to (4)", " and 1,3-butadiene", " to 1,3-butadiene", ",3-butadiene",
  " K", " liters", " coil springs", " useful for pins", " and 3 K", " to 400 K", ",5 %", "' UTR",
  " or 2 bolts", " holding pins",
]

test "the words after a rewritten reference aren't read as part of it" {
  expect_same_references(
    each(reference_forms) + each(words_after_reference),
    each([2, 3, 4, 5], [1, 2, 4, 5], [1, 2, 3, 5], [1, 5], [2, 4, 1, 3, 5], [4, 1, 5, 3, 2]),
  )
}

test "jumbles that were once misread after a renumbering" {
  expect_same_references("claim 1 to claim above claim", [3, 5, 4])
  expect_same_references("claim 1 and 1 claims above", [5])
  expect_same_references("claim above - above claim", [5, 3])
  expect_same_references("claim below claims above", [4, 3, 1, 5])
}

test "a jumble of references means the same claims after a renumbering" (
  picks: List<u8>,
  ranks: [u8; 5],
) {
  order = [1, 2, 3, 4, 5]
    .filter(number => number == 5 or ranks[number - 1] != 0)
    .sorted_by(number => ranks[number - 1])
  expect_same_references("claim {jumble_of(picks)}", order)
}

test "a rewritten reference is closed off only where it could be misread" {
  (before, after) = each(
    ("any preceding claim and 2 bolts", "any one of claims 1 or 3 herein and 2 bolts"),
    ("any preceding claim, 4 mm wide", "any one of claims 1 or 3, 4 mm wide"),
    ("the preceding claim, 2 of which", "the claim 3 herein, 2 of which"),
    ("claim 1 and 2 to claim 3 supports", "claim 1 and 3 herein supports"),
    ("claims 2 to 3 to 100 degrees", "claims 3 herein to 100 degrees"),
    ("claim 1 to the preceding claim", "claim 1 to that of claim 3 herein"),
    ("claim 1 or 2-3 supports", "claim 1 or 3 supports"),
  )
  expect preview("1. A pin.\n2. A nut.\n3. A jig.\n4. A kit of {before}.", [2], [1, 4, 3]).claims[1]
    == "2. A kit of {after}."
}

test "an amended reference is renumbered, and its struck number stays" {
  text = """
    1. A clamp with a jaw.
    2. The clamp of claim 1, with a spring.
    3. The clamp of claim 1, with a pin.
    4. (Currently amended) The clamp of claim [[2]] 3, wherein the pin is steel.
    """
  found = preview(text, [2])
  expect found.faults == []
  expect found.claims[2]
    == "3. (Currently amended) The clamp of claim [[2]] 2, wherein the pin is steel."
}

test "the mark for a deleted claim doesn't close a stray pair of brackets" {
  expect preview("1. A pin.\n2. A nut.\n3. A kit [[of claim 1 or 2].", [2]).claims[1]
    == "2. A kit [[of claim 1 or [deleted] ]."
}

test "a line that cancels claims is left out" {
  expect preview("1. A clamp.\n{each(canceled_lines)}\n4. A clamp according to claim 2.", []).claims
    == ["1. A clamp.", "2. A clamp according to claim [deleted]."]
}

test "an amendment listing keeps its headings" {
  found = preview(buckets, [])
  expect messages_of(found.faults) == ["8: refers to deleted claim 3"]
  expect found.claims == [
    "Claim 1 (previously presented): A bucket with a handle.",
    "Claim 2 (new): The bucket of claim 1, wherein the lid is wood.",
    "Claim 3 (new): A bucket according to claim [deleted].",
  ]
}

test "only a heading's number changes" {
  heading = each(third_headings)
  expect preview("1. A clamp.\n2. (Canceled)\n{heading} A clamp according to claim 2.", []).claims
    == ["1. A clamp.", "{heading.replace("3", "2")} A clamp according to claim [deleted]."]
}

test "a plain heading is tidied, and any other is kept as written" {
  expect preview("  2.A pin.\n3.\nA nut.\n  Claim  4 :\nA jig. \n05.(New)A kit.", []).claims
    == ["1. A pin.", "2. A nut.", "Claim  3 :\nA jig.", "4.(New)A kit."]
}

test "the two preceding claims keep their words only while they mean the same two" {
  text = "1. A pin.\n2. A nut.\n3. A jig.\n4. A kit of the two preceding claims."
  expect preview(text, [1]).claims[2] == "3. A kit of the two preceding claims."
  expect preview(text, [3], [2, 1, 4]).claims[2] == "3. A kit of claim 1."
  expect_same_references("any preceding claim(s) to the preceding claim", [1, 4, 3, 5, 2])
}

test "a claim that's canceled in more words is left out" {
  expect preview("1. A clamp.\n{each(wordier_cancellations)}\n3. A vise as in claim 2.", []).claims
    == ["1. A clamp.", "2. A vise as in claim [deleted]."]
}

test "a reference that isn't read is reported, and keeps its words" {
  found = preview(unread_kits, [2])
  expect found.faults.map(fault => brief(:fault(fault)))
    == ["4 unread_reference <claim>", "5 unread_reference <3>", "6 unread_reference <claim>"]
  expect found.claims[2..] == [
    "3. A kit as in claim three.",
    "4. A kit as in claim 1 (or 3).",
    "5. A kit as in any preceding method claim.",
  ]
}

test "a name that begins with figures isn't renumbered" {
  text = "1. A resin.\n2. A dye.\n3. A mix comprising a dye of claim 2 and 1,3-butadiene."
  found = preview(text, [], [2, 1, 3])
  expect found.faults == []
  expect found.claims[2] == "3. A mix comprising a dye of claim 1 and 1,3-butadiene."
}

const kits = "1. A vise.\n2. A resin.\n3. A dye.\n4. A dye.\n5. A kit with a resin of "

// What every call makes of the words that end the last of the `kits`. The `text` is those words
// once claim 1 is deleted.
data Reading { parents: List<Int>, text: Text, faults: List<Text> = [] }

fn reading_of(words: Str) -> Reading {
  document = "{kits}{words}."
  found = preview(document, [1])
  faults = found.faults.map(fault => brief(:fault(fault)))
  expect findings([document]) == faults
  Reading {
    parents: expanded(document, 5).0.map(each => each.chain[0]),
    text: found.claims[3].trim_prefix("4. A kit with a resin of ").trim_suffix("."),
    faults,
  }
}

test "an amount or a name after a reference gives no parent, and keeps its digits" {
  rest = each(
    " and 3 weight percent of carbon",
    " and 3 coil springs",
    " and 1,000 ppm of tin",
    " to 4 liters of water",
    " to 100℃",
    " and 3-(methylamino)propanol",
    " and 3H-indole",
    ", 3D printed in nylon",
    " and 3 to 4 mass% of tin",
    " to 1,200 degrees",
  )
  expect reading_of("claim 2{rest}") == Reading { parents: [2], text: "claim 1{rest}" }
}

test "a figure that may be an amount or a claim is left alone and reported" {
  (rest, figure) = each((" and 3,5 % tin", "3,5"), (" to 400 K", "400"), (" and 3' UTR", "3"))
  expect reading_of("claim 2{rest}")
    == Reading { parents: [2], text: "claim 1{rest}", faults: ["5 unread_reference <{figure}>"] }
}

test "a claim's number is still read before a plural, a measure or a clause" {
  (before, after) = each(
    ("claim 2 or 3 having coil springs", "claim 1 or 2 having coil springs"),
    ("claim 2 or 3 holding pins", "claim 1 or 2 holding pins"),
    ("claim 2 or 3 to 100 degrees", "claim 1 or 2 to 100 degrees"),
    ("claims 2,3 wherein a lid is red", "claims 1,2 wherein a lid is red"),
    ("claim 2 and 3, wherein a lid is red", "claim 1 and 2, wherein a lid is red"),
  )
  expect reading_of(before) == Reading { parents: [2, 3], text: after }
  expect reading_of("claims 2 to 4 mixed with dyes")
    == Reading { parents: [2, 3, 4], text: "claims 1 to 3 mixed with dyes" }
}

const single_references: List<(Text, Int)> = [
  ("claim 2", 2),
  ("Claim No. 3", 3),
  ("claim (2)", 2),
  ("claim(s) 2", 2),
  ("the patent claim 4", 4),
  ("the preceding claim", 4),
]

const amounts: List<Text> = [
  "1", "3", "400", "3.5", "3,5", "1,000", "1,000,000", "3 000", "3/4", "3 1/2", "3-1/2", "3½",
  "3 to 4", "3-4", "1,000 to 2,000", "3 to about 4", "3 or 4", "3 or more ", "3 ± 1", "3 x 4",
  "3×10⁵", "3:1",
]

// The program doesn't know all of these.
const unit_spellings: List<Text> = [
  " mm", "mm", "%", " weight percent", " mass%", " wt.-%", " at%", " at. %", " per cent", "‰",
  " parts by weight", "℃", " ºC", "°", " K", "A", " A", " µm", " Å", " ㎎", " mol/L", " Pa·s",
  " in.", " in", "in", "\"", "'", " [mm]", " (wt%)", " €", " furlongs", " furlongs a day",
  " centipoise", " fluid ounces", " heaped spoon", " second", " (w/w)%", " in long", "-fold",
]

fn expect_amount_is_kept(reference: Str, parent: Int, amount: Str) {
  found = reading_of("{reference} and {amount} of tin")
  expect found.parents == [parent]
  expect found.text == "{reading_of(reference).text} and {amount} of tin"
    or found.text == "the claim 3 herein and {amount} of tin"
  expect found.faults.all(fault => fault.starts_with("5 unread_reference"))
}

// Rule 18.
test "an amount after a reference to one claim is kept, however it's written" {
  expect_amount_is_kept("claim 2", 2, each(amounts) + each(unit_spellings))
}

test "an amount after a reference to one claim is kept, whatever its unit" (
  picks: (u8, u8),
  letters: List<u8>,
) {
  (reference, parent) = single_references[picks.0 % single_references.size]

  // No English word begins this way, so it's not a word such as "wherein" or "mixed".
  unit = "q{letters.map(pick => "{Char('a' + pick % 26)}").join("")}x"
  expect_amount_is_kept(reference, parent, "{amounts[picks.1 % amounts.size]} {unit}")
}

// Each of these comes before a figure that could be one more claim's number.
const open_lists: List<(Text, List<Int>)> = [
  ("claim 2 and ", [2]),
  ("claim 2, ", [2]),
  ("claim 2 & ", [2]),
  ("claim 2 or ", [2]),
  ("claim 2 and/or ", [2]),
  ("claims 2 and ", [2]),
  ("claims 2 to 3 and ", [2, 3]),
  ("claims 2 or 3, or ", [2, 3]),
  ("claim No. 2 or ", [2]),
  ("claim 3 to ", [3]),
  ("claim 2 or 3 to ", [2, 3]),
  ("claims 2 to 3 to ", [2, 3]),
]

test "a measure, a count or a name gives no parent, in any list or range" {
  (list, parents) = each(open_lists)
  rest = each(
    "4 weight percent of tin",
    "4 liters",
    "4 drops of dye",
    "4 K",
    "4℃",
    "4,000 ppm",
    "4,5 %",
    "4/5 cup",
    "4-5 mm",
    "4 coil springs",
    "4 or more pins",
    "4 spring-loaded pins",
    "4D film",
    "4β-sterol",
    "4' UTR",
    "4-(methylamino)butanol",
    "4,5-(methylenedioxy)aniline",
  )
  found = reading_of(list + rest)
  expect found.parents == parents and found.text.ends_with(rest)
  expect found.faults.all(fault => fault.starts_with("5 unread_reference"))
}

test "a claim's number is read before a clause, in any list or range" {
  (list, parents) = each(open_lists[..open_lists.size - 1])
  rest = each(
    "",
    ", 5 mm wide",
    "; a pin",
    " (a) on a pin",
    " wherein a lid is red",
    "—wherein it is tin",
    "comprising pins",
    " further comprising pins",
    " having coil springs",
    " holding a pin",
    " mixed with dyes",
    " characterized by pins",
    " in which pins lie",
    " in water",
    " at times",
    " for pins",
    " inclusive",
    " hereof",
    " and a pin",
    "'s kind",
    " is tin",
    " hold a pin",
  )
  found = reading_of("{list}4{rest}")
  expect found.parents == parents + [4] and found.faults == []
  expect found.text.ends_with("3{rest}")
}

// Rule 19. Each of these could be a claim's number, with a verb or an adjective after it.
test "a figure that could be a claim is either read or reported" {
  (list, parents) = each(open_lists[..open_lists.size - 1])
  rest = each(
    " holding pins",
    " hold pins",
    " holds a pin",
    " useful for pins",
    " dissolve in water",
    " storing data",
    " N-terminally",
    " plus fillers",
    " or 3 useful for pins",
    ",5 mm wide",
  )
  found = reading_of("{list}4{rest}")
  expect found.parents.has(4) != found.faults.any(fault => fault.contains("4"))
  expect found.parents.has(4) or (found.text.ends_with("4{rest}") and found.parents != [])
  expect found.parents[0] == parents[0]
}

test "a figure is reported if it could end the claims or begin an amount" {
  expect reading_of("claim 2 to 3 dissolves").faults == ["5 unread_reference <3>"]
  expect reading_of("claim 2 or 3 bolts").faults == ["5 unread_reference <3>"]
  expect reading_of("claim 2 and 3-4 supports").faults == ["5 unread_reference <3-4>"]
  expect reading_of("claims 2 and 3 to 4 liters").faults == ["5 unread_reference <3 to 4>"]
  expect reading_of("claim 2 to 3 to 4 liters").faults == ["5 unread_reference <3 to 4>"]
  expect reading_of("claims 2 to 3 and 4 to 5 liters").faults == []
}

test "a word that may be a verb leaves a claim's number alone where one is due" {
  list = each("claim 2 or 3", "claim 2-3", "claims 2 and 3", "claims 2 to 3")
  rest = each(" supports", " dissolves in water", " hold pins", " useful for pins", " e.g. a pin")
  found = reading_of(list + rest)
  expect found.parents == [2, 3] and found.faults == []
}

expect reading_of("claims 2 to 3 and 4 bolts").parents == [2, 3, 4]

test "a line of numbers and a canceled mark deletes its claims" {
  line = each(
    "2.-3. Canceled.",
    "2.-3. (Canceled);",
    "2. and 3. (Canceled)",
    "2, 3. (Canceled)",
    "2. (Withdrawn) (Canceled)",
    "2. (Withdrawn - Canceled)",
  )
  text = "1. A clamp.\n{line}\n4. A kit with a clamp of claim 2."
  expect Patent.parse(text).claims.size == 2
  expect findings([text]) == ["4 deleted_claim <2>"]
  expect preview(text, []).claims == ["1. A clamp.", "2. A kit with a clamp of claim [deleted]."]
}

test "a claim about something canceled survives" {
  text = "1. A clamp.\n2. (New) A vise for canceled stamps.\n4. A kit with a clamp of claim 2."
  expect Patent.parse(text).claims.size == 3 and findings([text]) == []
}

test "a range keeps its middle if its end is a patent claim or the claim" {
  noun = each("patent claim", "the claim")
  text = "1. A clamp with a pin.\n2. A clamp.\n3. (Canceled)\n4. A clamp with a pin.\n"
    + "5. A kit with a clamp of any one of {noun} 1 to {noun} 4, wherein the pin is steel."
  expect findings([text]) == ["5 deleted_claim <1 to {noun} 4>", "5 not_introduced <the pin>"]
  expect messages_of(preview(text, []).faults) == ["5: refers to deleted claim 3"]
  expect expanded(text, 5).0.map(each => each.chain) == [[5], [1, 5], [2, 5], [4, 5]]

  last = "4. The clamp of any one of {noun} 1 to {noun} 3."
  found = preview("1. A clamp.\n2. A clamp.\n3. A clamp.\n{last}", [], [1, 3, 2, 4])
  expect found.claims[3] == last and found.faults == []
}

// What can come before a claim's number, and after it.
const claim_wordings: List<(Text, Text)> = [
  ("claim ", ""),
  ("Claims ", ""),
  ("claim(s) ", ""),
  ("patent claim ", ""),
  ("the claim ", ""),
  ("said claim ", ""),
  ("the said patent claim ", ""),
  ("the above claim ", ""),
  ("claim No. ", ""),
  ("the claim #", ""),
  ("claim (", ")"),
]

// Leaves out what depends on how a range is written.
fn meaning_of(range: Str, rest: Str) -> (List<Text>, List<Chain>, List<Text>) {
  text = "1. A clamp with a pin.\n2. A clamp.\n3. (Canceled)\n4. A clamp with a pin.\n"
    + "5. The clamp of {range}{rest}, wherein the pin is steel."
  found = preview(text, [], [4, 1, 5, 2])
  expect found.claims[2].count("(") == found.claims[2].count(")")
  expect cited_at(Patent.parse(found.claims.join("\n")), 2) == [1, 2, 4]

  chains = expanded(text, 5).0.map(each => Chain { ..each, text: each.text.replace(range, "") })
  (messages_in([text]), chains, messages_of(found.faults))
}

// Rule 20.
test "a range means the same in every call, however its ends are written" {
  ((before, after), (before_end, after_end)) =
    (each(claim_wordings), each(claim_wordings + [("", "")]))
  word = each(" to ", "-", " up to and including ")
  range = "{before}1{after}{word}{before_end}4{after_end}"
  expect meaning_of(range, "") == meaning_of("claim 1 to claim 4", "")
}

test "a range ends at a figure that has its own claim, whatever follows" {
  (before, after) = each(claim_wordings)
  rest = each(" parts", " bolts", " K", " to 100 degrees")
  expect meaning_of("claim 1 to {before}4{after}", rest) == meaning_of("claim 1 to claim 4", rest)
}

test "a list goes on from a range in the way that its end is written" {
  expect reading_of("claim 2 to the claim No. 3 or No. 4").parents == [2, 3, 4]
}

test "a range doesn't end in a choice of claims" {
  expect reading_of(
    "claim 2 to {each("any one of claims", "a claim", "the kit of claim")} 4"
  ).parents == [2, 4]
}

test "a reference in words doesn't become the end of a range" {
  lead = each("the", "said", "the said", "the above", "patent")
  expect_same_references("claim 1 to {lead} preceding claim", [1, 2, 3, 5, 4])
  expect_same_references("the preceding claim to {lead} claim 1", [1, 2, 3, 5, 4])
}
