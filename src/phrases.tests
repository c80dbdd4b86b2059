import ./helpers {
  bases_in, checking, events_of, findings, mentions_in, messages_in, tracing, verdicts,
}
import ./protocol { Check }

// Writes an introduction as +name, and a use as ?name. The text is from the middle of a claim.
fn summary(text: Str) -> Text {
  mentions_in("; {text}")
    .map(each => (if each.role == :use { "?" } else { "+" }) + each.name)
    .join(", ")
}

test "articles tell an introduction from a use" {
  expect summary("A clamp comprising a spring, wherein the spring biases said Lever.")
    == "+clamp, +spring, ?spring, ?lever"
  expect summary("the said O-ring and an O ring") == "?o ring, +o ring"
  expect summary("another end, each end and its tip") == "+end, +other end"
  expect summary("a 5 mm gap and the send queue") == "+5 mm gap, ?send queue"
  expect mentions_in("and the coil spring is")[0].span == Span { start: 4, end: 19 }
}

test "quantities aren't part of a name" {
  expect summary("a plurality of springs") == "+plurality, +springs"
  expect summary("the plurality of springs") == "?springs"
  expect summary("two or more pins, the two pins") == "+pins, ?pins"
  expect summary(each("at least one body", "one or more bodies")) == "+body, +bodies"
  expect summary("the at least one body") == "?body"
  expect summary("at least one of the pins") == "+one, ?pins"
}

test "a series names each of its members" {
  expect summary("first and second springs") == "+first spring, +second spring, +springs"
  expect summary("a first and a second spring") == "+first spring, +second spring, +springs"
  expect summary("the first, second, or third pin") == "?first pin, ?second pin, ?third pin"
  expect summary("an upper and the lower jaw") == "+upper, ?lower jaw"
}

test "a phrase with no article is new, unless it only describes something" {
  expect summary("comprising water, ethanol and locking tabs")
    .starts_with("+water, +ethanol, +locking tabs")
  expect summary("receiving data; and storing the data")
    == "+receiving data, +data, +storing, ?data"
  expect summary("the arm supports cables") == "?arm, +cables"
  expect summary("the arm is spring steel in contact with the base") == "?arm, ?base"
  expect summary("the spring and lever") == "?spring"
}

test "set expressions aren't uses" {
  expect summary(each("the steps of", "the group consisting of", "the same size", "the other"))
    == ""
  expect summary("the step and the group") == "?step, ?group"
}

test "only a claim's subject has short forms" {
  expect mentions_in("A steel pipe clamp with a coil spring").map(each => each.name)
    == ["steel pipe clamp", "clamp", "pipe clamp", "coil spring"]
}

test "after an article, any word can begin a name" {
  (written, name) = each(
    ("via formed in", "via"),
    ("can holds", "can"),
    ("further through hole", "further through hole"),
    ("least recently used entry", "least recently used entry"),
    ("AND gate", "and gate"),
    ("“on” state", "on state"),
    ("(R)-isomer", "r isomer"),
    ("- terminal", "- terminal"),
    ("at least a portion", "portion"),
    ("at least one of", "one"),
    ("plurality of through holes", "through holes"),
  )
  expect mentions_in("the {written}")[0].name == name
  expect mentions_in("with a {written}").any(each => each.name == name)
}

test "an unusual name can follow a quantity, or have no article" {
  expect summary("at least one via") == "+via, +vias"
  expect summary("two through holes") == "+through holes, +holes"
  expect summary("comprising through holes") == "+through holes, +holes"
  expect summary("extends through holes") == "+holes"
  expect summary("styrene and (meth)acrylate") == "+styrene, +(meth)acrylate"
}

test "a further spring isn't the spring" {
  expect summary("a further spring and the further spring") == "+further spring, ?further spring"
}

test "an a that's a label hides nothing after it" {
  text = each(
    "(a) a spring",
    "a) a spring",
    "A and a spring",
    "A, a spring",
    "(ii)spring",
    "(b)a spring",
  )
  expect summary(text).ends_with("+spring")
  expect summary("(a) the spring") == "?spring"
}

test "the article can be longer, or touch the word before it" {
  article = each(
    "the or each",
    "the (or each)",
    "the, or each,",
    "the/each",
    "the or each of the",
    "a/the",
    "1—the",
  )
  expect summary("{article} spring") == "?spring"
  expect summary("an over-the-air link") == "+over the air link"
}

test "the set expressions that README.md lists aren't checked, and near misses are" {
  article = each("the", "said", "the said")
  for expression in [
    "other", "like", "former", "latter", "art", "prior art", "step of", "steps of", "range of",
    "form of", "presence of", "absence of", "case of", "basis of", "order of", "first of",
    "second of", "group consisting", "same", "same size", "following steps", "preceding frame",
    "foregoing",
  ] {
    expect summary("{article} {expression}") == ""
  }

  for phrase in ["other end", "two steps of", "same-side lever", "plurality of following rollers"] {
    expect summary("{article} {phrase}").starts_with("?")
  }
}

const parts: List<Text> = ["spring", "lever", "coil springs", "upper jaw", "pin", "water"]
const joiners: List<Text> = [", ", " and ", " or ", ", and ", " and/or "]

test "a subject that begins with the introduces none of its members" (
  first: u8,
  others: List<(u8, u8)>,
) {
  members =
    others.map(((joiner, part)) => joiners[joiner % joiners.size] + parts[part % parts.size])
  subject = parts[first % parts.size] + members.join("")
  expect summary("wherein the {subject} are steel") == "?{parts[first % parts.size]}"
}

test "a list that isn't under the introduces its members" {
  expect summary("comprising a pin on the base, springs and levers").ends_with("+springs, +levers")
  expect summary("wherein the pin is flat, with springs, and levers").ends_with("+springs, +levers")
}

test "whatever a quantity introduces can be used in the same words" {
  quantity = each("two", "2", "12", "at least 2", "2 or more", "two or more", "2.5 mm", "3-way")
  phrase = "{quantity} {each("bolts", "coil springs", "through holes")}"
  used = mentions_in("the {phrase}")[0].name
  expect mentions_in("with {phrase}").any(each => each.role == :introduction and each.name == used)
}

// Lists the names that a claim's text introduces with this reading.
fn read_as(reading: Reading, text: Str) -> Text {
  mentions_in(text)
    .filter(each => each.role == :introduction and each.reading == reading)
    .map(each => copy each.name)
    .join(", ")
}

test read_as {
  :whole, "A steel pipe clamp with a pipe clamp"     => "steel pipe clamp, pipe clamp"
  :shortened, "A steel pipe clamp with a pipe clamp" => "clamp, pipe clamp"
  :whole, "Locking coil springs"                     => "locking coil springs"
  :whole, "with 2 coil springs"                      => "2 coil springs"
  :whole, "with 2 locking coil springs"              => "2 locking coil springs"
  :whole, "with two through bolt holes"              => "through bolt holes"
  :whole, "with another coil spring"                 => "other coil spring"
  :whole, "with a NOT logic gate"                    => "not logic gate"
  :whole, "with left and right rear arms"            => "left rear arm, right rear arm, rear arms"
  :whole, "by: receiving user data"                  => "user data"
  :overlong, "by: receiving user data"               => "receiving user data"
  :whole, "so as to hold coil springs"               => "coil springs"
  :whole, "with: (a) a coil spring"                  => "coil spring"
  :whole, "with: (a) 2 coil springs"                 => "2 coil springs"
  :whole, "with a part A and cold water"             => "part, cold water"
  :whole, "fixed to upper and lower jaws"            => "fixed, upper jaw, lower jaw, jaws"
}

const unusual_phrases: List<Text> = [
  "through hole",
  "further spring",
  "via",
  "least significant bit",
  "(meth)acrylate",
]

test "a phrase is checked, whatever word it begins with" {
  phrase = each(unusual_phrases)
  second = "2. The clamp of claim 1, wherein the {phrase} is steel."
  expect findings(["1. A clamp.", second], tracing)[1..] == ["2 not_introduced <the {phrase}>"]
  expect messages_in(["1. A clamp.", second])
    == ["2: \"{phrase}\" isn't introduced earlier in the chain 1 > 2"]
  expect findings(["1. A clamp with a {phrase}.", second], tracing)[1..]
    == ["2 <the {phrase}> from [1]"]
}

test "the or each spring uses a spring" {
  second = "2. The clamp of claim 1, wherein the or each spring is steel."
  expect findings(["1. A clamp.", second], tracing)[1..]
    == ["2 not_introduced <the or each spring>"]
  expect messages_in(["1. A clamp.", second])
    == [`2: "spring" isn't introduced earlier in the chain 1 > 2`]
  expect findings(["1. A clamp with a spring.", second], tracing)[1..]
    == ["2 <the or each spring> from [1]"]
}

test "a through hole isn't a through bolt" {
  expect messages_in([
    "1. A clamp with a through hole.",
    "2. The clamp of claim 1, wherein the through bolt is steel.",
  ]) == [`2: "through bolt" isn't introduced earlier in the chain 1 > 2`]
}

// Words of every class, and marks. None of them makes a reference or a set expression.
const vocabulary: List<Text> = """
  spring lever steel upper lower radially coupled biasing extend comprising through via of in with
  at least further not only wherein and or can is each no a an one two more 5 2.5 plurality
  ( ) [ ] " ' , ; . - — / + % (meth) é
  """.words()
  .map(word => copy word)

// Each pick is a word, and whether a space follows it.
fn wording(picks: [(u8, Bool)], choices: [Text]) -> Text {
  picks
    .map(((pick, is_tight)) => {
      word = choices[Int(pick) * 31 % choices.size]  // Generated numbers are mostly small.
      is_mark = not word.bytes[0].is_letter() and word != "é"
      if not is_tight { " {word} " } else if is_mark { copy word } else { " {word}" }
    })
    .join("")
}

// Returns the text and offsets of each phrase that has a fault or a trace.
fn answered(text: Str) -> List<protocol.Excerpt> {
  events_of(text, tracing).filter_map(event => match event {
    :fault(fault) => fault.at
    :traced(trace) => trace.at
    else => none
  })
}

test "no the or said is passed over in silence" (
  stretches: List<(List<(u8, Bool)>, Bool)>,
  last: List<(u8, Bool)>,
) {
  var text = "1. A clamp", articles = List<Int>()
  for (picks, is_said) in stretches {
    text.add(wording(picks.first_items(4), vocabulary))
    if text.bytes.last() is some('a'..='z') or text.ends_with("é") { text.add(" ") }
    articles.push(text.size)
    text.add(if is_said { "said " } else { "The " })
  }

  text.add(wording(last.first_items(4), vocabulary))
  found = answered(text.replace("[[", "[ "))  // Struck text uses nothing.
  for at in articles {
    rest = text[at..].cut(' ').1 else ""
    if not rest.bytes.any(byte => byte.is_letter() or byte.is_digit()) { continue }
    expect found.any(phrase => phrase.start <= at < phrase.end)
  }
}

test "the same words after a introduce a phrase" (picks: List<(u8, Bool)>) {
  phrase = wording(picks.first_items(4), vocabulary) + " pin"

  // "The or each pin" and "the/each pin" use "pin".
  if phrase.contains("each") and (phrase.words().has("or") or phrase.contains("/")) { return }

  // "An upper and a lower pin" is one series, but "the upper and a lower pin" is two phrases.
  has_own_article = phrase.words().any(word => word is "a" | "an")
  if has_own_article and phrase.contains("upper") and phrase.contains("lower") { return }

  first = "1. A clamp with a {phrase}.\n"
  second = "2. A use of claim 1 with "
  events = events_of("{first}{second}the {phrase}.", Check { ..checking, claim: 2, trace: true })
  expect events[0] is :traced(trace) and trace.at.start == first.size + second.size
}

test "at least doesn't make a phrase the subject of a verb" {
  expect messages_in([
    "1. A clamp with at least three coil springs on a base, wherein at least one pin bears on it.",
    "2. The clamp of claim 1, wherein the coil springs are steel and the pin is brass.",
  ]) == []
}

test "a list under one the introduces nothing" {
  expect messages_in([
    "1. A clamp with a spring, wherein the spring, lever and pin are steel.",
    "2. The clamp of claim 1, wherein the lever holds the pin.",
  ])
    == [
      `2: "lever" isn't introduced earlier in the chain 1 > 2`,
      `2: "pin" isn't introduced earlier in the chain 1 > 2`,
    ]
}

test "a count in figures can be repeated" {
  expect messages_in(["1. A clamp with 2 bolts, wherein the 2 bolts are steel."]) == []
}

test "a resin with one label doesn't introduce one with another" {
  lines = [
    "1. A mix comprising a resin (A) and a dye.",
    "2. The mix of claim 1, comprising a resin (B).",
    "3. The mix of claim 1 or 2, wherein the resin (B) is red, the resin (A) is blue, the resin is",
    "dry and the dye (C) is wet.",
  ]
  expect findings(lines, tracing)[2..] == [
    "3 not_introduced <the resin (B)>",
    "3 <the resin (A)> from [1]",
    "3 <the resin> from [1, 2]",
    "3 <the dye (C)> from [1]",
  ]
  expect messages_in(lines) == [`3: "resin (B)" isn't introduced earlier in the chain 1 > 3`]
  expect events_of(lines.join("\n"), checking).any(event => {
    event is :fault(fault)
      and fault.phrase == "resin (B)"
      and fault.chain == [1, 3]
      and fault.parents == [1]
  })
}

test "a label tells parts apart, however they're named" {
  (introduced, used) = each(
    ("a resin", "the resin"),
    ("at least one resin", "said resins"),
    ("2 resins", "the resins"),
    ("a plurality of resins", "the plurality of resins"),
    ("water", "the water"),
    ("another resin", "the other resin"),
    ("first and second resins", "the second resin"),
    ("a (meth)acrylate", "the (meth)acrylate"),
    ("an (R)-isomer", "the (R)-isomer"),
    ("a “resin", "the “resin"),
    ("a “resin”", "the \"resin\""),
    ("a dye (A) resin", "the resin"),
  )
  labels = [(" (A)", 1), ("(A)", 1), ("\n( B )", 2), (" (Γ)", 3), ("", 0)]
  ((one, first), (other, second)) = (each(labels), each(labels))
  expect messages_in(["1. A mix with {introduced}{one}; wherein {used}{other} is red."]).is_empty()
    == (first == second or first == 0 or second == 0)
}

test "other brackets aren't labels" {
  other = each(" (12)", " (b)", " (II)", " (B1)", " [B]", " (B, C)", " (12) (B)", ", (B)")
  expect messages_in(["1. A mix with a resin (A); wherein the resin{other} is red."]) == []
}

test "a claim's subject has its label in its short forms too" {
  lines = ["1. An epoxy resin (A).", "2. The resin (B) of claim 1, on the resin (A)."]
  expect findings(lines, tracing)
    == ["2 not_introduced <The resin (B)>", "2 <the resin (A)> from [1]"]
  expect messages_in(lines) == [`2: "resin (B)" isn't introduced earlier in the chain 1 > 2`]
}

test "a verb introduces no part" {
  expect verdicts([
    "1. A device with a processor configured to receive a signal, filter the signal, and display an",
    "image.",
    "2. The device of claim 1, wherein the display shows the image, the filter is digital, and the",
    "filtered signal is weak.",
  ]) == ["not_introduced", "not_introduced", "action <signal>"]
  expect bases_in([
    "1. A table with legs that support a top.",
    "2. The table of claim 1, wherein the support is flat, and the legs hold the top.",
  ]) == ["<the support> not_introduced [1, 2] by [1]"]
  expect verdicts([
    "1. A device with a display, memory and a processor configured to display an image.",
    "2. The device of claim 1, wherein the display is flat and the memory is fast.",
  ]) == []
}

const before_verb: List<Text> = [
  "that",
  "to",
  "to receive data and",
  "to receive data,",
  "to:",
  "to: (a)",
  "to: (b)",
  "to receive data, and then",
  "to receive data; and wirelessly",
  "to selectively",
  "that can",
]

test "a word is no part where it's a verb, wherever that verb stands" {
  word = each("display", "filter", "supports", "power", "ring", "glorp")
  object = each("a cell", "an image", "another cell", "the unit", "said unit")
  first = "1. A kit with a unit {each(before_verb)} {word} {object}."
  expect verdicts([first, "2. The kit of claim 1, wherein the {word} is red."])
    == ["not_introduced"]
  expect verdicts([first.upper_ascii(), "2. A use of the {word} of claim 1."]) == ["not_introduced"]
}

test "a part or a step is still introduced where an article happens to follow it" {
  (words, name) = each(
    ("with springs the kit holds", "springs"),
    ("comprising springs the kit holds", "springs"),
    ("with a plurality of springs the kit holds", "springs"),
    ("with a pin and 2 springs the kit holds", "springs"),
    ("with a pin and two springs the kit holds", "springs"),
    ("with a pin and left and right springs the kit holds", "left spring"),
    ("with a pin and a spring the kit holds", "spring"),
    ("for: storing data the kit holds", "data"),
    ("for: storing a pin", "storing"),
    ("for: coating a pin", "coating"),
    ("with a pin and resin A in water", "resin"),
    ("with a pin, layer a) and layer b)", "layer"),
  )
  expect verdicts(["1. A kit {words}.", "2. The kit of claim 1, wherein the {name} is red."]) == []
}

expect verdicts(["1. Compounds a cell makes.", "2. The compounds of claim 1."]) == []
