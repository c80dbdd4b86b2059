// Which claims have each word, so that "the received request" can find an earlier "receiving".
import ./tokens { Token }

// `end` is where a claim's first use of the word ends.
data Place { position: Size, end: Size }

pub type Vocabulary { places: Map<Text, List<Place>> = Map() }

pub fn Vocabulary.new() -> Vocabulary { Vocabulary {} }

// Adds the next claim, given its text after the heading and status.
pub fn Vocabulary.add(edit self, position: Size, tokens: [Token]) {
  for token in tokens {
    if token.kind != :letters { continue }
    edit places = @places.get_or_insert(token.text, [])
    if places.last()?.position != position { places.push(Place { position, end: token.span.end }) }
  }
}

// For each claim up to `position`, says whether it has one of the words before the offset `start`.
pub fn Vocabulary.has_ahead(self, words: [Text], position: Size, start: Size) -> List<Bool> {
  var found = List.filled(position + 1, false)
  for word in words {
    for place in @places.get(word) else [] {
      if place.end > start { break }
      found[place.position] = true
    }
  }

  found
}
