import ./helpers { Preview, brief, cited_at, expect_unread, messages_of, preview }
import ./model { Draft, model_of }
import ./samples { buckets, pinned_clamps, third_headings, unread_kits }

const clamps = """
  1. A clamp with 3 jaws.
  2. (Canceled)
  3. (New) The clamp of claim 1.
  4. The clamp of claim 3 or 1, 4 mm wide.
  5. The clamp of claims 3-4.
  6. The clamp of the preceding claim.
  7. The clamp of any preceding claim.
  """

test "gaps close, and only the references change" {
  expect preview(clamps, []) == Preview {
    claims: [
      "1. A clamp with 3 jaws.",
      "2. (New) The clamp of claim 1.",
      "3. The clamp of claim 2 or 1, 4 mm wide.",
      "4. The clamp of claims 2-3.",
      "5. The clamp of the preceding claim.",
      "6. The clamp of any preceding claim.",
    ],
  }
}

test "a reference to a deleted claim is marked and reported" {
  found = preview(clamps, [3, 5])
  expect found.claims[1..] == [
    "2. The clamp of claim [deleted] or 1, 4 mm wide.",
    "3. The clamp of claim [deleted].",
    "4. The clamp of any preceding claim.",
  ]
  expect messages_of(found.faults)
    == ["4: refers to deleted claim 3", "6: refers to deleted claim 5"]
}

test "words that would change their meaning are replaced by numbers" {
  found = preview(clamps, [], [1, 4, 7, 5, 3, 6])
  expect found.claims[2..] == [
    "3. The clamp of any one of claims 1 to 2 or 4 to 6.",
    "4. The clamp of claims 2 or 5.",
    "5. (New) The clamp of claim 1.",
    "6. The clamp of claim 4.",
  ]
  expect messages_of(found.faults) == [
    "4: refers to later claim 3",
    "7: refers to later claim 3",
    "7: refers to later claims 5 to 6",
    "5: refers to later claim 3",
  ]
}

test "a request that doesn't fit the document is refused" {
  expect preview(clamps, [each(2, 8)]) fails Refusal { code: :unknown_claim, .. }
  order: List<Int> = each([1, 3, 4, 5], [1, 3, 4, 5, 5], [1, 3, 4, 5, 7], [1, 3, 4, 5, 6, 7])
  expect preview(clamps, [7], order) fails Refusal { code: :bad_request, .. }
  expect preview(clamps, [1, 3, 4, 5, 6, 7]) == Preview {}
}

// Claims are sorted by their ranks, and a rank of 0 deletes one.
test "read again, the preview refers to the same claims" (drafts: List<Draft>, ranks: [u8; 9]) {
  plain = model_of(drafts)
  order = plain.survivors()
    .filter(number => number == 1 or ranks[number] != 0)
    .sorted_by(number => ranks[number])
  found = preview(plain.text(), plain.survivors().filter(number => not order.has(number)), order)
  after = Patent.parse(found.claims.join("\n"))
  expect after.numbering.numbers == List.filled_by(order.size, at => at + 1)

  for position, own in order {
    now_cited = cited_at(after, position).map(number => order[number - 1])
    expect now_cited.sorted() == plain.cited(own).filter(number => order.has(number)).sorted()

    // A reference with no numbers is reported once it has no claim left.
    lost = plain.drafts[own - 1].citations.count(citation => {
      citation is :any_preceding | :faulty(:any_following | :marked_deleted)
        and not plain.numbers_in(own, [citation]).any(number => order.has(number))
    })

    unread = plain.drafts[own - 1].citations.count(citation => citation is :unread(_))
    expect found.faults.count(fault => fault.claim == own and fault.numbers is none)
      == lost + unread
    expect_unread(plain, own, found.faults)

    // A later or deleted claim is reported. One that only "any preceding claim" covered just drops
    // out.
    for number in 0..=9 {
      kinds = Set.of(found.faults.filter_map(fault => {
        range = try fault.numbers
        if fault.claim == own and range.first <= number <= range.last { fault.kind } else { none }
      })).keys()

      expect kinds == match order.find(number) {
        none if plain.named(own).has(number) => [:deleted_claim]
        some(at) if at == position and plain.cited(own).has(number) => [:own_claim]
        some(at) if at > position and plain.cited(own).has(number) => [:later_claim]
        else => []
      }
    }
  }
}

test "an amendment listing keeps its headings" {
  found = preview(buckets, [])
  expect messages_of(found.faults) == ["8: refers to deleted claim 3"]
  expect found.claims == [
    "Claim 1 (previously presented): A bucket with a handle.",
    "Claim 2 (new): The bucket of claim 1, wherein the lid is wood.",
    "Claim 3 (new): A bucket according to claim [deleted].",
  ]
}

test "only a heading's number changes" {
  heading = each(third_headings)
  expect preview("1. A clamp.\n2. (Canceled)\n{heading} A clamp according to claim 2.", []).claims
    == ["1. A clamp.", "{heading.replace("3", "2")} A clamp according to claim [deleted]."]
}

test "a plain heading is tidied, and any other is kept as written" {
  expect preview("  2.A pin.\n3.\nA nut.\n  Claim  4 :\nA jig. \n05.(New)A kit.", []).claims
    == ["1. A pin.", "2. A nut.", "Claim  3 :\nA jig.", "4.(New)A kit."]
}

test "a reference that isn't read is reported, and keeps its words" {
  found = preview(unread_kits, [2])
  expect found.faults.map(fault => brief(:fault(fault)))
    == ["4 unread_reference <claim>", "5 unread_reference <3>", "6 unread_reference <claim>"]
  expect found.claims[2..] == [
    "3. A kit as in claim three.",
    "4. A kit as in claim 1 (or 3).",
    "5. A kit as in any preceding method claim.",
  ]
}

test "deleting a claim twice is the same as deleting it once" {
  found = preview(pinned_clamps, [2, 2])
  expect found == preview(pinned_clamps, [2])
  expect found.faults.map(fault => fault.kind) == [:deleted_claim]
  expect found.claims[1] == "2. The clamp of claim 1 or [deleted], wherein the jaw is flat."
}
