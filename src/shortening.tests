import ./helpers { expanded, findings, implying, verdicts }
import ./protocol { Check }

test is_short_for {
  "spring", "coil spring"                              => true
  "first arm", "first pivot arm"                       => true
  "pivot arm", "first pivot arm"                       => true
  "first steel arm", "long first thin steel pivot arm" => true
  "arm arm", "arm pivot arm"                           => true
  "spring", "spring"                                   => false
  "spring", "spring seat"                              => false
  "spring", "coil springs"                             => false
  "ring", "coil spring"                                => false
  "steel spring", "coil spring"                        => false
  "pivot first arm", "first steel pivot arm"           => false
  "arm arm", "first pivot arm"                         => false
}

test "a part isn't introduced by its opposite" {
  lines = [
    "1. A non-volatile memory with an anti-reflective coating.",
    "2. The volatile memory of claim 1, wherein the reflective coating is thin.",
    "3. The memory of claim 1, wherein the coating is thin.",
  ]
  opposites: List<Text> = [
    "2 not_introduced <The volatile memory>",
    "2 not_introduced <the reflective coating>",
  ]
  expect findings(lines) == opposites + ["3 not_introduced <the coating>"]
  expect verdicts(lines)
    == ["not_introduced", "not_introduced", "short_form <anti reflective coating>"]
  expect verdicts([
    "1. A non-transitory computer-readable medium.",
    "2. The computer-readable medium of claim 1.",
  ]) == []
}

// Each of these is one word, which a name can only keep whole or leave out.
const qualities: List<Text> = [
  "static", "non-static", "anti-static", "non-anti-static", "polar", "non-polar",
]

const nouns: List<Text> = ["oxidant", "anti-oxidant"]

fn words_picked(picks: [u8], noun: Bool) -> List<Text> {
  picks.first_items(3).map(pick => copy qualities[pick % qualities.size])
    + [nouns[if noun { 1 } else { 0 }]]
}

fn is_subsequence(short: [Text], long: [Text]) -> Bool {
  first = short.first() else return true
  long.find(first) is some(at) and is_subsequence(short[1..], long[at + 1..])
}

test "no call takes a word without its prefix, or with another word's" (
  introduced: (List<u8>, Bool),
  used: (List<u8>, Bool),
) {
  (long, short) = (words_picked(introduced.0, introduced.1), words_picked(used.0, used.1))
  lines = ["1. A {long.join(" ")}.", "2. The {short.join(" ")} of claim 1, in tin."]
  is_ending = long.last_items(short.size) == short
  is_short_form = long.last() == short.last() and is_subsequence(short, long)

  expect findings(lines).is_empty() == is_ending
  expect (verdicts(lines) != ["not_introduced"]) == is_short_form
  expect (expanded(lines.join("\n"), 2).0[0].text == "A {long.join(" ")}; in tin.") == is_ending
}

test "non goes with just the next word, with a hyphen or without" {
  lines = [
    "1. A non volatile memory with a non-light-emitting region.",
    "2. The non-volatile memory of claim 1, wherein the emitting region is flat and the "
      + "light-emitting region is red.",
  ]
  expect findings(lines, Check { ..implying, trace: true }) == [
    "2 <The non-volatile memory> from [1]",
    "2 implied <the emitting region>",
    "2 not_introduced <the light-emitting region>",
  ]
  expect verdicts(lines) == ["short_form <non light emitting region>", "not_introduced"]
}
