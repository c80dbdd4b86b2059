import ./helpers { checking, events_of, faults_among, findings, messages_in, references_in }
import ./protocol { Done }
import ./samples { jumble_of, unread_kits }

test "a single claim" {
  expect references_in(
    each("of claim 3, wherein", "Claim3.", "claim No. 3", "claim\n3wherein", "claim (3)")
  ) == ["3 = 3..3"]
  expect references_in("a claim form with 3 boxes, to reclaim 5") == []
}

test "lists of alternatives" {
  list =
    each("claim 1 or 2", "claim 1 or claim 2", "claims 1 and/or 2", "claims 1,2", "claims 1, or 2")
  expect references_in("The clamp of {list}, wherein") == ["1 = 1..1", "2 = 2..2"]
  expect references_in("claims 1, [deleted] or 4-6")
    == ["1 = 1..1", "[deleted] = marked_deleted", "4-6 = 4..6"]
}

test "ranges" {
  range = each("2 to 5", "2-5", "2 – 5", "2 through 5", "2 to claim 5", "5 to 2")
  expect references_in("any one of claims {range} further comprising") == ["{range} = 2..5"]
}

test "references in words" {
  all = each(
    "any preceding claim",
    "any one of the previous claims",
    "the foregoing claims",
    "any claim above",
  )
  expect references_in("The clamp of {all}, wherein") == ["{all} = any_preceding"]
  expect references_in("of the preceding claim") == ["the preceding claim = 6..6"]
  expect references_in("of the next claim") == ["the next claim = 8..8"]
  expect references_in("of any following claim") == ["any following claim = any_following"]
  expect references_in("any of the preceding claims 1 to 3") == ["1 to 3 = 1..3"]
}

test "too many references, or too large a number, is refused" {
  expect references_in("claim 1 or ".repeat(max_references)).size == max_references
  expect references_in("claim 1; 2 or claim two, ".repeat(max_references)).size == max_references
  expect references_in("claim 1 or ".repeat(max_references + 1)) fails Unreadable { .. }
  expect references_in("claims 1 to 99999999999999999999") fails Unreadable { .. }
}

test "the immediately preceding claim is reported if it's canceled" {
  expect messages_in(["1. A pin.", "2. (Canceled)", "3. A kit of the immediately preceding claim."])
    == ["3: refers to deleted claim 2"]
}

test "a dash before a clause hides no claim" {
  list = each("claim 1 or 3", "claims 1, 3", "claims 2 to 3", "claims 2—3")
  clause = each("—wherein", "-wherein", "–wherein", "-\nwherein", "—characterized in that")
  expect messages_in(["1. A pin.", "2. A kit of {list}{clause} it is tin."])
    .has("2: refers to later claim 3")
}

test "a reference that isn't read is reported" {
  expect findings([unread_kits])
    == ["4 unread_reference <claim>", "5 unread_reference <3>", "6 unread_reference <claim>"]
  expect events_of(unread_kits, checking).last() == :done(Done { claims: 6, faults: 3 })
}

// Every reference is a fault in a document's only claim, so its faults show what was read.
test "every claim or claims is either read or reported" (before: List<u8>, after: List<u8>) {
  text = "9. A kit of {jumble_of(before)} claim {jumble_of(after)}."
  found = faults_among(events_of(text, checking)).filter(fault => fault.kind != :not_introduced)
  for start in 0..text.size {
    if not text[start..].starts_with("claim") { continue }
    next = found.first_where(fault => fault.at.end > start) else panic("it was passed over: {text}")
    if next.at.start <= start { continue }

    // Otherwise it has to begin a list of numbers.
    expect next.kind != :unread_reference
    expect text[start..next.at.start].words()
      .list()[1..]
      .all(word => word is "(s)" | "no." | "#" | "(")
  }

  for fault in found.filter(each => each.kind == :unread_reference) {
    expect found.count(other => other.at.start < fault.at.end and fault.at.start < other.at.end)
      == 1
  }
}

test "the word claim is reported wherever it's a word of its own" {
  (before, word, after) = each(
    ("A ", "CLAIMS", " form"),
    ("A use of ", "claim", "(s) one"),
    ("A use of ", "claim", "-3"),
    ("A use of ", "claim", " ３"),
    ("A use of one ", "claim", "'s pin"),
    ("A use of a method ", "claim", "—wherein it is tin"),
    ("A use of a method ", "claim", "-wherein it is tin"),
    ("A use of a policy/", "claim", " - or a pin"),
    ("A use of ", "cl[[x]]aim", " one"),
  )
  expect findings(["1. {before}{word}{after}."]) == ["1 unread_reference <{word}>"]
}

test "the word claim isn't reported in a heading, a status or a longer word" {
  document = each(
    "Listing of claims:\nClaim 1 (previously presented as a claim): A pin.",
    "1.\n(New claim) A pin.\nClaims 2-3 (canceled)\nand claims like them",
    "1. A claim-based counter-claim, reclaimed by a claimant.",
    "1. A claims-\nhandling unit for a 3-claim set of non‐claims.",
  )
  expect findings([document]) == []
}
