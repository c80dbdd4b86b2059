import ./helpers {
  cited_at, effect_of, expanded, findings, messages_in, messages_of, preview, references_in,
}
import ./patent { Patent }
import ./protocol { Chain }

test "each number in a list can have its own label" {
  list = each("claim No. 1 or No. 9", "claim #1 or #9", "claim (1) or (9)", "claim(s) nos 1 or 9")
  expect references_in("The clamp of {list}, wherein") == ["1 = 1..1", "9 = 9..9"]
}

expect references_in("claims No. 1 or No. 2-No. 4") == ["1 = 1..1", "2-No. 4 = 2..4"]

test "a range is read to its end, however it's worded" {
  range = each(
    "claims 1 up to 4",
    "claims 1 up to and including 4",
    "claims 1--4",
    "claims (1) to (4)",
    "claims 1 to claims 4",
    "the claims from 1 to 4",
  )
  expect references_in("any of {range}, wherein") is [only] and only.ends_with(" = 1..4")
}

test "a number that only looks like more of a list isn't a claim" {
  text = each(
    "(1) the clamp of claim 1 and (2) a box",
    "a clamp (see claim 1) and (2) a box",
    "the case of claim 1 and No. 2 pencil",
    "the method of claim 1, for claims from 2 insurers",
  )
  expect references_in(text) == ["1 = 1..1"]
}

test "the words around a direction say how many claims it means" {
  (words, meaning) = each(
    ("the immediately preceding claim", "6..6"),
    ("said preceding claim", "6..6"),
    ("either of the two preceding claims", "5..6"),
    ("the preceding claim(s)", "any_preceding"),
    ("one of the preceding patent claims", "any_preceding"),
    ("any one of the above-mentioned claims", "any_preceding"),
  )
  expect references_in("The clamp of {words}, wherein") == ["{words} = {meaning}"]
}

test "a range keeps its middle if its end is a patent claim or the claim" {
  noun = each("patent claim", "the claim")
  text = "1. A clamp with a pin.\n2. A clamp.\n3. (Canceled)\n4. A clamp with a pin.\n"
    + "5. A kit with a clamp of any one of {noun} 1 to {noun} 4, wherein the pin is steel."
  expect findings([text]) == ["5 deleted_claim <1 to {noun} 4>", "5 not_introduced <the pin>"]
  expect messages_of(preview(text, []).faults) == ["5: refers to deleted claim 3"]
  expect expanded(text, 5).0.map(each => each.chain) == [[5], [1, 5], [2, 5], [4, 5]]

  last = "4. The clamp of any one of {noun} 1 to {noun} 3."
  found = preview("1. A clamp.\n2. A clamp.\n3. A clamp.\n{last}", [], [1, 3, 2, 4])
  expect found.claims[3] == last and found.faults == []
}

// What can come before a claim's number, and after it.
const claim_wordings: List<(Text, Text)> = [
  ("claim ", ""),
  ("Claims ", ""),
  ("claim(s) ", ""),
  ("patent claim ", ""),
  ("the claim ", ""),
  ("said claim ", ""),
  ("the said patent claim ", ""),
  ("the above claim ", ""),
  ("claim No. ", ""),
  ("the claim #", ""),
  ("claim (", ")"),
]

// Leaves out what depends on how a range is written.
fn meaning_of(range: Str, rest: Str) -> (List<Text>, List<Chain>, List<Text>) {
  text = "1. A clamp with a pin.\n2. A clamp.\n3. (Canceled)\n4. A clamp with a pin.\n"
    + "5. The clamp of {range}{rest}, wherein the pin is steel."
  found = preview(text, [], [4, 1, 5, 2])
  expect found.claims[2].count("(") == found.claims[2].count(")")
  expect cited_at(Patent.parse(found.claims.join("\n")), 2) == [1, 2, 4]

  chains = expanded(text, 5).0.map(each => Chain { ..each, text: each.text.replace(range, "") })
  (messages_in([text]), chains, messages_of(found.faults))
}

test "a range means the same in every call, however its ends are written" {
  ((before, after), (before_end, after_end)) =
    (each(claim_wordings), each(claim_wordings + [("", "")]))
  word = each(" to ", "-", " up to and including ")
  range = "{before}1{after}{word}{before_end}4{after_end}"
  expect meaning_of(range, "") == meaning_of("claim 1 to claim 4", "")
}

test "a range ends at a figure that has its own claim, whatever follows" {
  (before, after) = each(claim_wordings)
  rest = each(" parts", " bolts", " K", " to 100 degrees")
  expect meaning_of("claim 1 to {before}4{after}", rest) == meaning_of("claim 1 to claim 4", rest)
}

test "a list goes on from a range in the way that its end is written" {
  expect effect_of("claim 2 to the claim No. 3 or No. 4").parents == [2, 3, 4]
}

test "a range doesn't end in a choice of claims" {
  expect effect_of(
    "claim 2 to {each("any one of claims", "a claim", "the kit of claim")} 4"
  ).parents == [2, 4]
}
