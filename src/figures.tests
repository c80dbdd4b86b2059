import ./helpers { Effect, effect_of, expanded, findings, preview, references_in }

test "a quantity after a reference isn't a claim" {
  rest =
    each(" to 100 degrees", " to 90°C", ", 5 to 10% being tin", " and 2-propanol", ", 2.5 cups")
  expect references_in("heating the alloy of claim 1{rest}") == ["1 = 1..1"]
}

test "the last alternative is a claim, even if a measure comes next" {
  expect references_in("heating the alloy of claim 1 or 2 to 100 degrees")
    == ["1 = 1..1", "2 = 2..2"]
  expect references_in("the alloy of claim 1 or 2-3 mm wire") == ["1 = 1..1"]
}

test "a count of parts after a reference isn't a claim" {
  expect references_in(each("the kit of claim 1 and 2 bolts", "claim 1, 2 tablets of which"))
    == ["1 = 1..1"]
  expect references_in(each("claim 1 or 2 supports", "claims 1 and 2 supports")).size == 2
}

test "after the first number, figures that run into a name aren't claims" {
  name = each("1,3-butadiene", "1,2,4-triazole", "2,2'-bipyridine", "2,3-\ndimethylbutane")
  link = each(" and ", " or ", ", ", ",", " to ", "-", " and/or ")
  expect references_in("a dye of claim 5{link}{name}") == ["5 = 5..5"]
  expect references_in("a dye of claims 4 and 5 to {name}") == ["4 = 4..4", "5 = 5..5"]
  expect references_in("a dye of claims 1,2, {name}") == ["1 = 1..1", "2 = 2..2"]
}

test "figures that are joined by commas are claims unless they run into a name" {
  rest = each("", " butadiene", " -butadiene", "-wherein it is tin", "-4", "-claim 4")
  expect references_in("a dye of claims 1,2,3{rest}").map(each => each[0]) == ['1', '2', '3']
  expect references_in("a dye of claims 1, 2, 3-butadiene") == ["1 = 1..1", "2 = 2..2"]
}

test "a name that begins with figures gives no chain" {
  start = "1. A resin.\n2. A dye.\n3. A mix comprising a dye of"
  expect expanded("{start} claim 2 and 1,3-butadiene.", 3).0.map(each => each.chain) == [[2, 3]]
  expect expanded("{start} claims 1,2.", 3).0.map(each => each.chain) == [[1, 3], [2, 3]]
}

test "a name that begins with figures isn't renumbered" {
  text = "1. A resin.\n2. A dye.\n3. A mix comprising a dye of claim 2 and 1,3-butadiene."
  found = preview(text, [], [2, 1, 3])
  expect found.faults == []
  expect found.claims[2] == "3. A mix comprising a dye of claim 1 and 1,3-butadiene."
}

test "an amount or a name after a reference gives no parent, and keeps its digits" {
  rest = each(
    " and 3 weight percent of carbon",
    " and 3 coil springs",
    " and 1,000 ppm of tin",
    " to 4 liters of water",
    " to 100℃",
    " and 3-(methylamino)propanol",
    " and 3H-indole",
    ", 3D printed in nylon",
    " and 3 to 4 mass% of tin",
    " to 1,200 degrees",
  )
  expect effect_of("claim 2{rest}") == Effect { parents: [2], text: "claim 1{rest}" }
}

test "a figure that may be an amount or a claim is left alone and reported" {
  (rest, figure) = each((" and 3,5 % tin", "3,5"), (" to 400 K", "400"), (" and 3' UTR", "3"))
  expect effect_of("claim 2{rest}")
    == Effect { parents: [2], text: "claim 1{rest}", faults: ["5 unread_reference <{figure}>"] }
}

test "a claim's number is still read before a plural, a measure or a clause" {
  (before, after) = each(
    ("claim 2 or 3 having coil springs", "claim 1 or 2 having coil springs"),
    ("claim 2 or 3 holding pins", "claim 1 or 2 holding pins"),
    ("claim 2 or 3 to 100 degrees", "claim 1 or 2 to 100 degrees"),
    ("claims 2,3 wherein a lid is red", "claims 1,2 wherein a lid is red"),
    ("claim 2 and 3, wherein a lid is red", "claim 1 and 2, wherein a lid is red"),
  )
  expect effect_of(before) == Effect { parents: [2, 3], text: after }
  expect effect_of("claims 2 to 4 mixed with dyes")
    == Effect { parents: [2, 3, 4], text: "claims 1 to 3 mixed with dyes" }
}

const single_references: List<(Text, Int)> = [
  ("claim 2", 2),
  ("Claim No. 3", 3),
  ("claim (2)", 2),
  ("claim(s) 2", 2),
  ("the patent claim 4", 4),
  ("the preceding claim", 4),
]

const amounts: List<Text> = [
  "1", "3", "400", "3.5", "3,5", "1,000", "1,000,000", "3 000", "3/4", "3 1/2", "3-1/2", "3½",
  "3 to 4", "3-4", "1,000 to 2,000", "3 to about 4", "3 or 4", "3 or more ", "3 ± 1", "3 x 4",
  "3×10⁵", "3:1",
]

// The program doesn't know all of these.
const unit_spellings: List<Text> = [
  " mm", "mm", "%", " weight percent", " mass%", " wt.-%", " at%", " at. %", " per cent", "‰",
  " parts by weight", "℃", " ºC", "°", " K", "A", " A", " µm", " Å", " ㎎", " mol/L", " Pa·s",
  " in.", " in", "in", "\"", "'", " [mm]", " (wt%)", " €", " furlongs", " furlongs a day",
  " centipoise", " fluid ounces", " heaped spoon", " second", " (w/w)%", " in long", "-fold",
]

fn expect_amount_is_kept(reference: Str, parent: Int, amount: Str) {
  found = effect_of("{reference} and {amount} of tin")
  expect found.parents == [parent]
  expect found.text == "{effect_of(reference).text} and {amount} of tin"
    or found.text == "the claim 3 herein and {amount} of tin"
  expect found.faults.all(fault => fault.starts_with("5 unread_reference"))
}

test "an amount after a reference to one claim is kept, however it's written" {
  expect_amount_is_kept("claim 2", 2, each(amounts) + each(unit_spellings))
}

test "an amount after a reference to one claim is kept, whatever its unit" (
  picks: (u8, u8),
  letters: List<u8>,
) {
  (reference, parent) = single_references[picks.0 % single_references.size]

  // No English word begins this way, so it's not a word such as "wherein" or "mixed".
  unit = "q{letters.map(pick => "{Char('a' + pick % 26)}").join("")}x"
  expect_amount_is_kept(reference, parent, "{amounts[picks.1 % amounts.size]} {unit}")
}

// Each of these comes before a figure that could be one more claim's number.
const open_lists: List<(Text, List<Int>)> = [
  ("claim 2 and ", [2]),
  ("claim 2, ", [2]),
  ("claim 2 & ", [2]),
  ("claim 2 or ", [2]),
  ("claim 2 and/or ", [2]),
  ("claims 2 and ", [2]),
  ("claims 2 to 3 and ", [2, 3]),
  ("claims 2 or 3, or ", [2, 3]),
  ("claim No. 2 or ", [2]),
  ("claim 3 to ", [3]),
  ("claim 2 or 3 to ", [2, 3]),
  ("claims 2 to 3 to ", [2, 3]),
]

test "a measure, a count or a name gives no parent, in any list or range" {
  (list, parents) = each(open_lists)
  rest = each(
    "4 weight percent of tin",
    "4 liters",
    "4 drops of dye",
    "4 K",
    "4℃",
    "4,000 ppm",
    "4,5 %",
    "4/5 cup",
    "4-5 mm",
    "4 coil springs",
    "4 or more pins",
    "4 spring-loaded pins",
    "4D film",
    "4β-sterol",
    "4' UTR",
    "4-(methylamino)butanol",
    "4,5-(methylenedioxy)aniline",
  )
  found = effect_of(list + rest)
  expect found.parents == parents and found.text.ends_with(rest)
  expect found.faults.all(fault => fault.starts_with("5 unread_reference"))
}

test "a claim's number is read before a clause, in any list or range" {
  (list, parents) = each(open_lists[..open_lists.size - 1])
  rest = each(
    "",
    ", 5 mm wide",
    "; a pin",
    " (a) on a pin",
    " wherein a lid is red",
    "—wherein it is tin",
    "comprising pins",
    " further comprising pins",
    " having coil springs",
    " holding a pin",
    " mixed with dyes",
    " characterized by pins",
    " in which pins lie",
    " in water",
    " at times",
    " for pins",
    " inclusive",
    " hereof",
    " and a pin",
    "'s kind",
    " is tin",
    " hold a pin",
  )
  found = effect_of("{list}4{rest}")
  expect found.parents == parents + [4] and found.faults == []
  expect found.text.ends_with("3{rest}")
}

// Each of these could be a claim's number, with a verb or an adjective after it.
test "a figure that could be a claim is either read or reported" {
  (list, parents) = each(open_lists[..open_lists.size - 1])
  rest = each(
    " holding pins",
    " hold pins",
    " holds a pin",
    " useful for pins",
    " dissolve in water",
    " storing data",
    " N-terminally",
    " plus fillers",
    " or 3 useful for pins",
    ",5 mm wide",
  )
  found = effect_of("{list}4{rest}")
  expect found.parents.has(4) != found.faults.any(fault => fault.contains("4"))
  expect found.parents.has(4) or (found.text.ends_with("4{rest}") and found.parents != [])
  expect found.parents[0] == parents[0]
}

test "a figure is reported if it could end the claims or begin an amount" {
  expect effect_of("claim 2 to 3 dissolves").faults == ["5 unread_reference <3>"]
  expect effect_of("claim 2 or 3 bolts").faults == ["5 unread_reference <3>"]
  expect effect_of("claim 2 and 3-4 supports").faults == ["5 unread_reference <3-4>"]
  expect effect_of("claims 2 and 3 to 4 liters").faults == ["5 unread_reference <3 to 4>"]
  expect effect_of("claim 2 to 3 to 4 liters").faults == ["5 unread_reference <3 to 4>"]
  expect effect_of("claims 2 to 3 and 4 to 5 liters").faults == []
}

test "a word that may be a verb leaves a claim's number alone where one is due" {
  list = each("claim 2 or 3", "claim 2-3", "claims 2 and 3", "claims 2 to 3")
  rest = each(" supports", " dissolves in water", " hold pins", " useful for pins", " e.g. a pin")
  found = effect_of(list + rest)
  expect found.parents == [2, 3] and found.faults == []
}

expect effect_of("claims 2 to 3 and 4 bolts").parents == [2, 3, 4]

fn findings_in_mix(words: Str) -> List<Text> {
  findings(["1. A resin.\n2. A dye.\n3. A wax.\n4. A mix comprising a resin of {words}."])
}

test "a figure after a reference is reported only if it could be a claim" {
  expect findings_in_mix(each("claims 1; 3", "claim 1 or of 3", "claim 1 or alternatively 3"))
    == ["4 unread_reference <3>"]
  expect findings_in_mix(
    each(
      "claim 1 and 3-propanol",
      "claim 1 and 1,3-butadiene",
      "claim 1 and 5 to 10% tin",
      "claim 1 and optionally 2 fillers",
      "claim 1; and (2) a dye",
      "claim 1 [[or claim three]]",
    )
  ) == []
}

const read_references: List<Text> = [
  "claim 1",
  "claims 1 to 2",
  "claim No. 1",
  "claim (1)",
  "any preceding claim",
  "the claim above",
]

const gaps: List<Text> = ["; ", " (or ", " [and, preferably, ", ", or of ", ";optionally "]

test "a figure that could go on from any reference is reported" {
  figure = each("3", "3, wherein it is tin", "3 to 4", "3,4", "3 and 2 bolts", "3 holds a pin")
  expect findings_in_mix(each(read_references) + each(gaps) + figure) == ["4 unread_reference <3>"]
  expect findings_in_mix("claim 1 {figure}") == ["4 unread_reference <3>"]
}

test "a measure, a count, a name or a label after any reference isn't reported" {
  figure = each(
    "5 mm wide",
    "2.5 cups",
    "5 to 10% tin",
    "5 weight percent",
    "1,000 ppm",
    "1/2 mol",
    "1 filler",
    "2 tablets a day",
    "2 coil springs",
    "2 spring-loaded O-rings",
    "2 further fillers",
    "2 or more fillers",
    "2 or 3 fillers",
    "2-3 fillers",
    "3-propanol",
    "1,3-butadiene",
    "2,2'-bipyridine",
    "2-(methylamino)ethanol",
    "1H-indole",
    "(2) a dye",
    "[12]",
  )
  expect findings_in_mix(each(read_references) + each(gaps) + figure) == []
}

test "a figure that's further from a reference isn't reported" {
  expect findings_in_mix(
    each("claim 1 with 3", "claim 1: 3", "claim 1) or 3", "claim 1 herein or 3")
  ) == []
}

const resins = "1. A vise.\n2. A resin.\n3. A resin.\n4. A resin.\n5. A kit with a resin of "

test "a list ends at the first figure that isn't read" {
  (words, figure) = each(
    ("claims 2; 3; 4", "3"),
    ("claim (2) or 3", "3"),
    ("claim 2 and 3 or 4 grams of tin", "3 or 4"),
    ("claim 2 to 4 useful for cutting", "4"),
  )
  expect effect_of(words, resins) == Effect {
    parents: [2],
    text: words.replace("2", "1"),
    faults: ["5 unread_reference <{figure}>"],
  }
}

test "an or that offers one more claim doesn't make an amount" {
  (before, after) = each(
    ("claim 2, 3 or 4 holding pins", "claim 1, 2 or 3 holding pins"),
    ("claim 2 or 3 or more preferably claim 4", "claim 1 or 2 or more preferably claim 3"),
  )
  expect effect_of(before, resins) == Effect { parents: [2, 3, 4], text: after }
}
