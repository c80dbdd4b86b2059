import ./tokens

fn mentions_in(text: Str) -> List<Mention> {
  find(words.join(tokens.split(text, Span { start: 0, end: text.size })))
}

// Writes an introduction as +name, and a use as ?name. The text is from the middle of a claim.
fn summary(text: Str) -> Text {
  mentions_in("; {text}")
    .map(each => (if each.role == :use { "?" } else { "+" }) + each.name)
    .join(", ")
}

test "articles tell an introduction from a use" {
  expect summary("A clamp comprising a spring, wherein the spring biases said Lever.")
    == "+clamp, +spring, ?spring, ?lever"
  expect summary("the said O-ring and an O ring") == "?o ring, +o ring"
  expect summary("another end, each end and its tip") == "+end, +other end"
  expect summary("a 5 mm gap and the send queue") == "+5 mm gap, ?send queue"
  expect mentions_in("and the coil spring is")[0].span == Span { start: 4, end: 19 }
}

test "quantities aren't part of a name" {
  expect summary("a plurality of springs") == "+plurality, +springs"
  expect summary("the plurality of springs") == "?springs"
  expect summary("two or more pins, the two pins") == "+pins, ?pins"
  expect summary(each("at least one body", "one or more bodies")) == "+body, +bodies"
  expect summary("the at least one body") == "?body"
  expect summary("at least one of the pins") == "+one, ?pins"
}

test "a series names each of its members" {
  expect summary("first and second springs") == "+first spring, +second spring, +springs"
  expect summary("a first and a second spring") == "+first spring, +second spring, +springs"
  expect summary("the first, second, or third pin") == "?first pin, ?second pin, ?third pin"
  expect summary("an upper and the lower jaw") == "+upper, ?lower jaw"
}

test "a phrase with no article is new, unless it only describes something" {
  expect summary("comprising water, ethanol and locking tabs")
    .starts_with("+water, +ethanol, +locking tabs")
  expect summary("receiving data; and storing the data")
    == "+receiving data, +data, +storing, ?data"
  expect summary("the arm supports cables") == "?arm, +cables"
  expect summary("the arm is spring steel in contact with the base") == "?arm, ?base"
  expect summary("the spring and lever") == "?spring"
}

test "set expressions aren't uses" {
  expect summary(each("the steps of", "the group consisting of", "the same size", "the other"))
    == ""
  expect summary("the step and the group") == "?step, ?group"
}

test "only a claim's subject has short forms" {
  expect mentions_in("A steel pipe clamp with a coil spring").map(each => each.name)
    == ["steel pipe clamp", "clamp", "pipe clamp", "coil spring"]
}

test "after an article, any word can begin a name" {
  (written, name) = each(
    ("via formed in", "via"),
    ("can holds", "can"),
    ("further through hole", "further through hole"),
    ("least recently used entry", "least recently used entry"),
    ("AND gate", "and gate"),
    ("“on” state", "on state"),
    ("(R)-isomer", "r isomer"),
    ("- terminal", "- terminal"),
    ("at least a portion", "portion"),
    ("at least one of", "one"),
    ("plurality of through holes", "through holes"),
  )
  expect mentions_in("the {written}")[0].name == name
  expect mentions_in("with a {written}").any(each => each.name == name)
}

test "an unusual name can follow a quantity, or have no article" {
  expect summary("at least one via") == "+via, +vias"
  expect summary("two through holes") == "+through holes, +holes"
  expect summary("comprising through holes") == "+through holes, +holes"
  expect summary("extends through holes") == "+holes"
  expect summary("styrene and (meth)acrylate") == "+styrene, +(meth)acrylate"
}

test "a further spring isn't the spring" {
  expect summary("a further spring and the further spring") == "+further spring, ?further spring"
}

test "an a that's a label hides nothing after it" {
  text = each(
    "(a) a spring",
    "a) a spring",
    "A and a spring",
    "A, a spring",
    "(ii)spring",
    "(b)a spring",
  )
  expect summary(text).ends_with("+spring")
  expect summary("(a) the spring") == "?spring"
}

test "the article can be longer, or touch the word before it" {
  article = each(
    "the or each",
    "the (or each)",
    "the, or each,",
    "the/each",
    "the or each of the",
    "a/the",
    "1—the",
  )
  expect summary("{article} spring") == "?spring"
  expect summary("an over-the-air link") == "+over the air link"
}

test "the set expressions that README.md lists aren't checked, and near misses are" {
  article = each("the", "said", "the said")
  for expression in [
    "other", "like", "former", "latter", "art", "prior art", "step of", "steps of", "range of",
    "form of", "presence of", "absence of", "case of", "basis of", "order of", "first of",
    "second of", "group consisting", "same", "same size", "following steps", "preceding frame",
    "foregoing",
  ] {
    expect summary("{article} {expression}") == ""
  }

  for phrase in ["other end", "two steps of", "same-side lever", "plurality of following rollers"] {
    expect summary("{article} {phrase}").starts_with("?")
  }
}

const parts: List<Text> = ["spring", "lever", "coil springs", "upper jaw", "pin", "water"]
const joiners: List<Text> = [", ", " and ", " or ", ", and ", " and/or "]

test "a subject that begins with the introduces none of its members" (
  first: u8,
  others: List<(u8, u8)>,
) {
  members =
    others.map(((joiner, part)) => joiners[joiner % joiners.size] + parts[part % parts.size])
  subject = parts[first % parts.size] + members.join("")
  expect summary("wherein the {subject} are steel") == "?{parts[first % parts.size]}"
}

test "a list that isn't under the introduces its members" {
  expect summary("comprising a pin on the base, springs and levers").ends_with("+springs, +levers")
  expect summary("wherein the pin is flat, with springs, and levers").ends_with("+springs, +levers")
}

test "whatever a quantity introduces can be used in the same words" {
  quantity = each("two", "2", "12", "at least 2", "2 or more", "two or more", "2.5 mm", "3-way")
  phrase = "{quantity} {each("bolts", "coil springs", "through holes")}"
  used = mentions_in("the {phrase}")[0].name
  expect mentions_in("with {phrase}").any(each => each.role == :introduction and each.name == used)
}

// Lists the names that a claim's text introduces with this reading.
fn read_as(reading: Reading, text: Str) -> Text {
  var mentions = mentions_in(text)
  mark_shortened(edit mentions)
  mentions
    .filter(each => each.role == :introduction and each.reading == reading)
    .map(each => copy each.name)
    .join(", ")
}

test read_as {
  :whole, "A steel pipe clamp with a pipe clamp"     => "steel pipe clamp, pipe clamp"
  :shortened, "A steel pipe clamp with a pipe clamp" => "clamp, pipe clamp"
  :whole, "Locking coil springs"                     => "locking coil springs"
  :whole, "with 2 coil springs"                      => "2 coil springs"
  :whole, "with 2 locking coil springs"              => "2 locking coil springs"
  :whole, "with two through bolt holes"              => "through bolt holes"
  :whole, "with another coil spring"                 => "other coil spring"
  :whole, "with a NOT logic gate"                    => "not logic gate"
  :whole, "with left and right rear arms"            => "left rear arm, right rear arm, rear arms"
  :whole, "by: receiving user data"                  => "user data"
  :overlong, "by: receiving user data"               => "receiving user data"
  :whole, "so as to hold coil springs"               => "coil springs"
  :whole, "with: (a) a coil spring"                  => "coil spring"
  :whole, "with: (a) 2 coil springs"                 => "2 coil springs"
  :whole, "with a part A and cold water"             => "part, cold water"
  :whole, "fixed to upper and lower jaws"            => "fixed, upper jaw, lower jaw, jaws"
}
