// Describes each reference that's read in the text of claim 7, as its own words and what they mean.
fn found_in(text: Str) -> List<Text> {
  found = find(tokens.split(text, Span { start: 0, end: text.size }), 7)
  found.filter(reference => reference.is_read()).map(reference => {
    meaning = if reference.target is :numbers(range) {
      "{range.first}..{range.last}"
    } else {
      "{reference.target}"
    }

    "{reference.span.text_in(text)} = {meaning}"
  })
}

test "a single claim" {
  expect found_in(
    each("of claim 3, wherein", "Claim3.", "claim No. 3", "claim\n3wherein", "claim (3)")
  ) == ["3 = 3..3"]
  expect found_in("a claim form with 3 boxes, to reclaim 5") == []
}

test "lists of alternatives" {
  list =
    each("claim 1 or 2", "claim 1 or claim 2", "claims 1 and/or 2", "claims 1,2", "claims 1, or 2")
  expect found_in("The clamp of {list}, wherein") == ["1 = 1..1", "2 = 2..2"]
  expect found_in("claims 1, [deleted] or 4-6")
    == ["1 = 1..1", "[deleted] = marked_deleted", "4-6 = 4..6"]
}

test "ranges" {
  range = each("2 to 5", "2-5", "2 – 5", "2 through 5", "2 to claim 5", "5 to 2")
  expect found_in("any one of claims {range} further comprising") == ["{range} = 2..5"]
}

test "a quantity after a reference isn't a claim" {
  rest =
    each(" to 100 degrees", " to 90°C", ", 5 to 10% being tin", " and 2-propanol", ", 2.5 cups")
  expect found_in("heating the alloy of claim 1{rest}") == ["1 = 1..1"]
}

test "the last alternative is a claim, even if a measure comes next" {
  expect found_in("heating the alloy of claim 1 or 2 to 100 degrees") == ["1 = 1..1", "2 = 2..2"]
  expect found_in("the alloy of claim 1 or 2-3 mm wire") == ["1 = 1..1"]
}

test "references in words" {
  all = each(
    "any preceding claim",
    "any one of the previous claims",
    "the foregoing claims",
    "any claim above",
  )
  expect found_in("The clamp of {all}, wherein") == ["{all} = any_preceding"]
  expect found_in("of the preceding claim") == ["the preceding claim = 6..6"]
  expect found_in("of the next claim") == ["the next claim = 8..8"]
  expect found_in("of any following claim") == ["any following claim = any_following"]
  expect found_in("any of the preceding claims 1 to 3") == ["1 to 3 = 1..3"]
}

test "too many references, or too large a number, is refused" {
  expect found_in("claim 1 or ".repeat(max_references)).size == max_references
  expect found_in("claim 1; 2 or claim two, ".repeat(max_references)).size == max_references
  expect found_in("claim 1 or ".repeat(max_references + 1)) fails Unreadable { .. }
  expect found_in("claims 1 to 99999999999999999999") fails Unreadable { .. }
}

test "a count of parts after a reference isn't a claim" {
  expect found_in(each("the kit of claim 1 and 2 bolts", "claim 1, 2 tablets of which"))
    == ["1 = 1..1"]
  expect found_in(each("claim 1 or 2 supports", "claims 1 and 2 supports")).size == 2
}

test "each number in a list can have its own label" {
  list = each("claim No. 1 or No. 9", "claim #1 or #9", "claim (1) or (9)", "claim(s) nos 1 or 9")
  expect found_in("The clamp of {list}, wherein") == ["1 = 1..1", "9 = 9..9"]
}

expect found_in("claims No. 1 or No. 2-No. 4") == ["1 = 1..1", "2-No. 4 = 2..4"]

test "a range is read to its end, however it's worded" {
  range = each(
    "claims 1 up to 4",
    "claims 1 up to and including 4",
    "claims 1--4",
    "claims (1) to (4)",
    "claims 1 to claims 4",
    "the claims from 1 to 4",
  )
  expect found_in("any of {range}, wherein") is [only] and only.ends_with(" = 1..4")
}

test "a number that only looks like more of a list isn't a claim" {
  text = each(
    "(1) the clamp of claim 1 and (2) a box",
    "a clamp (see claim 1) and (2) a box",
    "the case of claim 1 and No. 2 pencil",
    "the method of claim 1, for claims from 2 insurers",
  )
  expect found_in(text) == ["1 = 1..1"]
}

test "the words around a direction say how many claims it means" {
  (words, meaning) = each(
    ("the immediately preceding claim", "6..6"),
    ("said preceding claim", "6..6"),
    ("either of the two preceding claims", "5..6"),
    ("the preceding claim(s)", "any_preceding"),
    ("one of the preceding patent claims", "any_preceding"),
    ("any one of the above-mentioned claims", "any_preceding"),
  )
  expect found_in("The clamp of {words}, wherein") == ["{words} = {meaning}"]
}

test "after the first number, figures that run into a name aren't claims" {
  name = each("1,3-butadiene", "1,2,4-triazole", "2,2'-bipyridine", "2,3-\ndimethylbutane")
  link = each(" and ", " or ", ", ", ",", " to ", "-", " and/or ")
  expect found_in("a dye of claim 5{link}{name}") == ["5 = 5..5"]
  expect found_in("a dye of claims 4 and 5 to {name}") == ["4 = 4..4", "5 = 5..5"]
  expect found_in("a dye of claims 1,2, {name}") == ["1 = 1..1", "2 = 2..2"]
}

test "figures that are joined by commas are claims unless they run into a name" {
  rest = each("", " butadiene", " -butadiene", "-wherein it is tin", "-4", "-claim 4")
  expect found_in("a dye of claims 1,2,3{rest}").map(each => each[0]) == ['1', '2', '3']
  expect found_in("a dye of claims 1, 2, 3-butadiene") == ["1 = 1..1", "2 = 2..2"]
}
