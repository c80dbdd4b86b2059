test "endings give a word's class, unless a list says otherwise" {
  expect class_of(
    each("spring", "o-ring", "housing", "sub-assembly", "speed", "lens", "axis", "cable")
  ) == :noun
  expect class_of(each("springs", "teeth", "bodies", "housings", "supports")) == :plural
  expect class_of(each("extends", "carries", "engage", "comprising", "lies")) == :verb
  expect class_of(each("coupled", "spring-loaded", "movable", "adjacent")) == :participle
  expect class_of("biasing") == :gerund
  expect class_of("radially") == :adverb
  expect class_of(each("12", "two")) == :number
}

test "a noun's two forms lead to each other" {
  (one, many) = each(
    ("spring", "springs"),
    ("body", "bodies"),
    ("key", "keys"),
    ("recess", "recesses"),
    ("notch", "notches"),
    ("base", "bases"),
    ("lens", "lenses"),
    ("tooth", "teeth"),
  )
  expect plural(one) == many
  expect singular(many) == one
  expect singular(one) == one
}

test "a past participle leads to its verb's other forms" {
  forms = each(
    "received receive receives receiving",
    "identified identify identifies identifying",
    "transmitted transmit transmits transmitting",
    "controlled control controls controlling",
    "selected select selects selecting",
    "processed process processes processing",
    "filled fill fills filling",
    "added add adds adding",
    "displayed display displays displaying",
    "mixed mix mixes mixing",
    "heated heat heats heating",
    "opened open opens opening",
    "tapped tap taps tapping",
    "taped tape tapes taping",
    "tied tie ties tying",
    "dried dry dries drying",
    "dyed dye dyes dyeing",
    "agreed agree agrees agreeing",
    "echoed echo echoes echoing",
    "used use uses using",
  )
    .words()
    .list()
  expect forms[1..].all(form => other_verb_forms(forms[0]).has(form))
}

test "a word that only looks like one of its forms isn't" {
  (word, other) = each(
    ("received", "received"),
    ("received", "receiver"),
    ("taped", "tap"),
    ("taped", "tapping"),
    ("tapped", "tape"),
    ("pined", "pins"),
    ("added", "ad"),
    ("red", "ring"),
    ("bed", "being"),
    ("feed", "fee"),
    ("sent", "send"),
  )
  expect not other_verb_forms(word).has(other)
}
