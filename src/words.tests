fn words_of(text: Str) -> List<Word> { join(tokens.split(text, Span { start: 0, end: text.size })) }

expect words_of("An O-ring, CO2 and/or 2.5 mm - it's.").map(word => word.text)
  == ["an", "o-ring", ",", "co2", "and/or", "2.5", "mm", "-", "it", "'", "s", "."]

// In each example, a bar marks where the phrase after the first article ends.
test "a phrase ends where its predicate begins" {
  example = each(
    "a spring|.",
    "a coil spring| coupled to the base",
    "a spring| biasing the lever",
    "a spring| presses on the lever",
    "a spring loaded pin| movable in a slot",
    "a computer readable medium| storing instructions",
    "a sensor| measuring light",
    "a light measuring unit| having a lens",
    "a motor housing| pivotally mounted on a base",
    "a first radially extending arm| adjacent the hub",
    "the threaded fitting| is brass",
    "the spring| presses on the lever",
    "the spring| supports cables",
    "the spring clips| are steel",
    "the spring supports| of the frame",
    "the springs| bias the lever",
    "the spring seat| defines a bore",
    "the spring|'s end",
    "the spring| (12)",
    "a score| output by the model",
    "wherein the layer| dissolves at a low pH",
    "wherein the spring clips| on the base are steel",
    "wherein the spring supports| on the base grip the pipe",
  )
  words = words_of(example.replace("|", ""))
  article = words.find_where(word => word.class.is_determiner()) else panic("no article")
  end = phrase_end(words, article + 1, setting_at(words, article))
  expect words[end - 1].span.end == example.find('|')
}
