test "endings give a word's class, unless a list says otherwise" {
  expect class_of(
    each("spring", "o-ring", "housing", "sub-assembly", "speed", "lens", "axis", "cable")
  ) == :noun
  expect class_of(each("springs", "teeth", "bodies", "housings", "supports")) == :plural
  expect class_of(each("extends", "carries", "engage", "comprising", "lies")) == :verb
  expect class_of(each("coupled", "spring-loaded", "movable", "adjacent")) == :participle
  expect class_of("biasing") == :gerund
  expect class_of("radially") == :adverb
  expect class_of(each("12", "two")) == :number
}

test "a noun's two forms lead to each other" {
  (one, many) = each(
    ("spring", "springs"),
    ("body", "bodies"),
    ("key", "keys"),
    ("recess", "recesses"),
    ("notch", "notches"),
    ("base", "bases"),
    ("lens", "lenses"),
    ("tooth", "teeth"),
  )
  expect plural(one) == many
  expect singular(many) == one
  expect singular(one) == one
}
