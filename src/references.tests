import ./helpers { references_in }

test "a single claim" {
  expect references_in(
    each("of claim 3, wherein", "Claim3.", "claim No. 3", "claim\n3wherein", "claim (3)")
  ) == ["3 = 3..3"]
  expect references_in("a claim form with 3 boxes, to reclaim 5") == []
}

test "lists of alternatives" {
  list =
    each("claim 1 or 2", "claim 1 or claim 2", "claims 1 and/or 2", "claims 1,2", "claims 1, or 2")
  expect references_in("The clamp of {list}, wherein") == ["1 = 1..1", "2 = 2..2"]
  expect references_in("claims 1, [deleted] or 4-6")
    == ["1 = 1..1", "[deleted] = marked_deleted", "4-6 = 4..6"]
}

test "ranges" {
  range = each("2 to 5", "2-5", "2 – 5", "2 through 5", "2 to claim 5", "5 to 2")
  expect references_in("any one of claims {range} further comprising") == ["{range} = 2..5"]
}

test "references in words" {
  all = each(
    "any preceding claim",
    "any one of the previous claims",
    "the foregoing claims",
    "any claim above",
  )
  expect references_in("The clamp of {all}, wherein") == ["{all} = any_preceding"]
  expect references_in("of the preceding claim") == ["the preceding claim = 6..6"]
  expect references_in("of the next claim") == ["the next claim = 8..8"]
  expect references_in("of any following claim") == ["any following claim = any_following"]
  expect references_in("any of the preceding claims 1 to 3") == ["1 to 3 = 1..3"]
}

test "too many references, or too large a number, is refused" {
  expect references_in("claim 1 or ".repeat(max_references)).size == max_references
  expect references_in("claim 1; 2 or claim two, ".repeat(max_references)).size == max_references
  expect references_in("claim 1 or ".repeat(max_references + 1)) fails Unreadable { .. }
  expect references_in("claims 1 to 99999999999999999999") fails Unreadable { .. }
}

test "each number in a list can have its own label" {
  list = each("claim No. 1 or No. 9", "claim #1 or #9", "claim (1) or (9)", "claim(s) nos 1 or 9")
  expect references_in("The clamp of {list}, wherein") == ["1 = 1..1", "9 = 9..9"]
}

expect references_in("claims No. 1 or No. 2-No. 4") == ["1 = 1..1", "2-No. 4 = 2..4"]

test "a range is read to its end, however it's worded" {
  range = each(
    "claims 1 up to 4",
    "claims 1 up to and including 4",
    "claims 1--4",
    "claims (1) to (4)",
    "claims 1 to claims 4",
    "the claims from 1 to 4",
  )
  expect references_in("any of {range}, wherein") is [only] and only.ends_with(" = 1..4")
}

test "a number that only looks like more of a list isn't a claim" {
  text = each(
    "(1) the clamp of claim 1 and (2) a box",
    "a clamp (see claim 1) and (2) a box",
    "the case of claim 1 and No. 2 pencil",
    "the method of claim 1, for claims from 2 insurers",
  )
  expect references_in(text) == ["1 = 1..1"]
}

test "the words around a direction say how many claims it means" {
  (words, meaning) = each(
    ("the immediately preceding claim", "6..6"),
    ("said preceding claim", "6..6"),
    ("either of the two preceding claims", "5..6"),
    ("the preceding claim(s)", "any_preceding"),
    ("one of the preceding patent claims", "any_preceding"),
    ("any one of the above-mentioned claims", "any_preceding"),
  )
  expect references_in("The clamp of {words}, wherein") == ["{words} = {meaning}"]
}
