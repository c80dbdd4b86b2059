// Which claims have another form of a phrase's first word, such as "receiving" for "the received
// request".
import ./english
import ./phrases { Mention }
import ./tokens { Token }

// `end` is where the word first ends in that claim.
data Place { position: Size, end: Size }

// Every word of a document. It's large, so it's only kept until all the uses have been found.
pub type Vocabulary { places: Map<Text, List<Place>> = Map() }

pub fn Vocabulary.new() -> Vocabulary { Vocabulary {} }

// Adds the next claim, given its text after the heading and status.
pub fn Vocabulary.add(edit self, position: Size, tokens: [Token]) {
  for token in tokens {
    if token.kind != :letters { continue }
    edit places = @places.get_or_insert(token.text, [])
    if places.last()?.position != position { places.push(Place { position, end: token.span.end }) }
  }
}

// `forms` has the places of the other forms of each participle that begins a use.
pub type Verbs { forms: Map<Text, List<Place>> = Map() }
  claim every word, _ in @forms { word.ends_with("ed") }

pub fn Verbs.new() -> Verbs { Verbs {} }

pub fn Verbs.add(edit self, use: Mention, vocabulary: Vocabulary) {
  first = use.name.cut(' ').0
  if not first.ends_with("ed") or @forms.has(first) { return }
  @forms[first] =
    english.other_verb_forms(first).flat_map(form => copy (vocabulary.places.get(form) else []))
}

// Whether the claim at `at` was found to have the verb of a use, ahead of that use.
pub spec fn Verbs.has_ahead(self, at: Size, use: Mention) -> Bool {
  @forms.get(use.name.cut(' ').0) is some(places)
    and any place in places { place.position == at and place.end <= use.span.start }
}

// For each claim up to `position`, says whether it has the verb of a use, ahead of that use.
// Returns none if the document doesn't have it at all.
pub fn Verbs.find(self, position: Size, use: Mention) -> List<Bool>? {
  claim if result is some(found) {
    use.name.cut(' ').0.ends_with("ed")
      and found.size == position + 1
      and every at in 0..found.size { found[at] == @has_ahead(at, use) }
  } else {
    every at: Size { not @has_ahead(at, use) }
  }

  places = try @forms.get(use.name.cut(' ').0)
  if places.is_empty() { return none }

  var found = List.filled(position + 1, false)
  for place in places {
    if place.position <= position and place.end <= use.span.start { found[place.position] = true }
  }

  found
}
