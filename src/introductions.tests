import ./helpers { mentions_in }

// Indexes some claims, and returns the last one's last use too.
fn index_of(claims: [Str]) -> (Index, Mention) {
  var index = Index.new(), last: Mention? = none
  for position, text in claims {
    mentions = mentions_in(text)
    index.add(position, mentions)
    last = mentions.last_where(mention => mention.role == :use)
  }

  (index, last else panic("the last claim uses a phrase"))
}

fn candidates_in(claims: [Str]) -> List<Text> {
  (index, use) = index_of(claims)
  index.find_candidates(claims.size - 1, use).map(each => "{each.name} in {each.position}")
}

test "a candidate comes before the use, and has no other label" {
  expect candidates_in([
    "A kit with a coil spring (A), a leaf spring (B) and a spring seat.",
    "A kit with a flat spring and a coil spring, on the spring (A), with a steel spring.",
  ]) == ["coil spring in 0", "coil spring in 1", "flat spring in 1"]
}

test "a first word that may be a verb is in a candidate only if it's in the use" {
  first = "A kit with a pin; locking spring tabs."
  expect candidates_in([first, "The tabs."]) == ["spring tabs in 0"]
  expect candidates_in([first, "The locking tabs."]) == ["locking spring tabs in 0"]
}

test "a shortened name is a candidate where it's also introduced by itself" {
  expect candidates_in(["A steel pipe clamp.", "The clamp."]) == ["steel pipe clamp in 0"]
  expect candidates_in(["A steel pipe clamp with a pipe clamp.", "The clamp."])
    == ["steel pipe clamp in 0", "pipe clamp in 0"]
}

test "in one chain, a use is traced to the nearest claim's first introduction" {
  (index, use) = index_of(["A pin.", "A nut on a pin or a pin.", "A pin.", "The pin and a pin."])
  expect index.find_in_chain([true, true, false, true], use) is some(place)
    and (place.position, place.span.start) == (1, 9)
  expect index.find_in_chain([false, false, false, true], use) is none
}
