import ./helpers { messages_in }

fn words_of(text: Str) -> List<Word> { join(tokens.split(text, Span { start: 0, end: text.size })) }

expect words_of("An O-ring, CO2 and/or 2.5 mm - it's.").map(word => word.text)
  == ["an", "o-ring", ",", "co2", "and/or", "2.5", "mm", "-", "it", "'", "s", "."]

// In each example, a bar marks where the phrase after the first article ends.
test "a phrase ends where its predicate begins" {
  example = each(
    "a spring|.",
    "a coil spring| coupled to the base",
    "a spring| biasing the lever",
    "a spring| presses on the lever",
    "a spring loaded pin| movable in a slot",
    "a computer readable medium| storing instructions",
    "a sensor| measuring light",
    "a light measuring unit| having a lens",
    "a motor housing| pivotally mounted on a base",
    "a first radially extending arm| adjacent the hub",
    "the threaded fitting| is brass",
    "the spring| presses on the lever",
    "the spring| supports cables",
    "the spring clips| are steel",
    "the spring supports| of the frame",
    "the springs| bias the lever",
    "the spring seat| defines a bore",
    "the spring|'s end",
    "the spring| (12)",
    "a score| output by the model",
    "wherein the layer| dissolves at a low pH",
    "wherein the spring clips| on the base are steel",
    "wherein the spring supports| on the base grip the pipe",
  )
  words = words_of(example.replace("|", ""))
  article = words.find_where(word => word.class.is_determiner()) else panic("no article")
  end = phrase_end(words, article + 1, setting_at(words, article))
  expect words[end - 1].span.end == example.find('|')
}

test "a name can wrap at its hyphen" {
  expect messages_in(["1. A clamp with a spring-", "loaded pin, the spring-loaded pin being tin."])
    == []
}

test "a dash between clauses isn't a hyphen" {
  expect messages_in(["1. A clamp with a pin—which is tin—and a nut on the pin."]) == []
  expect messages_in(["1. A pin.", "2. A kit of claim 1 or 3—wherein it is tin."])
    == ["2: refers to later claim 3"]
}

test "a subscript or superscript is part of its name" {
  expect messages_in(["1. A dye with an R¹ group, wherein the R² group is methyl."])
    == [`1: "r2 group" isn't introduced earlier in this claim`]
}

// Each row has the ways to write one name.
const spellings: List<List<Text>> = [
  ["spring"],
  ["spring-loaded pin", "spring loaded pin", "spring-\nloaded pin", "spring‐ \r\n  loaded pin"],
  ["3-way valve", "3-\nway valve"],
  ["R1 group", "R¹ group", "R₁ group"],
  ["R12 group", "R¹² group"],
  ["CO2-based gel", "CO₂-based gel"],
  ["Si-O bond", "Si—O bond", "Si–O bond"],
  ["Si—C bond"],
]

test "a name introduces just itself, however it's written and whatever clause follows" {
  names = spellings.flat_map(row => row.map(name => (row[0], name)))
  ((one, introduced), (other, used)) = (each(names), each(names))
  clause = each(", which is tin", "—which is tin", "—being tin", "—if any")
  expect messages_in(["1. A kit with a {introduced}{clause}; and the {used}{clause}."]).is_empty()
    == (one == other)
}

test "a hyphen at the end of a line doesn't join an article or a conjunction" {
  expect messages_in(["1. A kit comprising-", "a pin-", "and a nut on the pin."]) == []
}
