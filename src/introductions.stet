// Which claims introduce each phrase, and so whether one does ahead of a use of it.
import ./phrases { Mention, Reading }
import ./shortening { is_short_for, last_word }
import ./source { Span }

// Where a claim introduces a phrase, and the letter of its label.
pub data Introduction { position: Size, span: Span, letter: Char?, reading: Reading }

// `mentions` has those of each claim that's been added, by position.
pub type Index {
  places: Map<Text, List<Introduction>> = Map(),
  long_names: Map<u8, List<Text>> = Map(),  // Those of several words, by `group_of` the last.
  pub readonly mentions: ProofOnly<List<List<Mention>>> = proof_only([]),
}
  claim every name: Text { lists(@places.get(name) else [], @mentions, name) }
  claim every name: Text { is_grouped(@long_names, @places, name) }

// A name that's been introduced is in its group if it has several words.
spec fn is_grouped(
  groups: Map<u8, List<Text>>,
  places: Map<Text, List<Introduction>>,
  name: Str,
) -> Bool {
  (places.get(name) else []).size == 0
    or not name.has(' ')
    or (groups.get(group_of(last_word(name))) is some(names) and names.has(name))
}

spec fn introduces_name(mention: Mention, name: Str) -> Bool {
  mention.role == :introduction and mention.name == name
}

// Labels only keep an introduction from a use if both have one.
pub spec fn introduces(mention: Mention, use: Mention) -> Bool {
  introduces_name(mention, use.name)
    and (mention.label is none or use.label is none or mention.letter() == use.letter())
}

spec fn is_place_of(place: Introduction, mention: Mention) -> Bool {
  mention.span == place.span
    and mention.letter() == place.letter
    and mention.reading == place.reading
}

// Whether a claim introduces a used phrase at this place, and nowhere sooner.
pub spec fn is_first(place: Introduction, mentions: [List<Mention>], use: Mention) -> Bool {
  place.position < mentions.size
    and (any mention in mentions[place.position] {
      introduces(mention, use) and is_place_of(place, mention)
    })
    and every mention in mentions[place.position] {
      if introduces(mention, use) { place.span.end <= mention.span.end }
    }
}

// `places` has only introductions of the name, in the order of their claims. It has each claim's
// first with each label, and its first with none, for each reading.
spec fn lists(places: [Introduction], mentions: [List<Mention>], name: Str) -> Bool {
  (every i in 0..places.size {
    every j in 0..i { places[j].position <= places[i].position }
  })
    and (every place in places {
      place.position < mentions.size and any mention in mentions[place.position] {
        introduces_name(mention, name) and is_place_of(place, mention)
      }
    })
    and every at in 0..mentions.size {
      every mention in mentions[at] {
        if introduces_name(mention, name) {
          any place in places {
            place.position == at
              and place.letter == mention.letter()
              and place.reading == mention.reading
              and place.span.end <= mention.span.end
          }
        }
      }
    }
}

fn Introduction.suits(self, use: Mention) -> Bool {
  @letter is none or use.label is none or @letter == use.letter()
}

// Returns whether this counts for a use in the claim at `position`.
fn Introduction.is_ahead_of(self, position: Size, use: Mention) -> Bool {
  @suits(use) and (@position < position or (@position == position and @span.end <= use.span.start))
}

pub fn Index.new() -> Index {
  claim result.mentions.size == 0

  Index {}
}

// Adds the next claim.
pub fn Index.add(edit self, position: Size, mentions: List<Mention>) {
  proved require position == @mentions.size
  claim @mentions == old @mentions + [mentions]

  for at, mention in mentions {
    invariant every name: Text {
      lists(@places.get(name) else [], @mentions + [mentions[..at]], name)
    }

    invariant every name: Text { is_grouped(@long_names, @places, name) }

    if mention.role == :introduction {
      edit places = @places.get_or_insert(mention.name, [])
      if places.is_empty() and mention.name.has(' ') {
        @long_names.get_or_insert(group_of(last_word(mention.name)), []).push(mention.name)
      }

      note(edit places, Introduction {
        position,
        span: mention.span,
        letter: mention.letter(),
        reading: mention.reading,
      })
    }
  }

  @mentions = proof_only(@mentions + [mentions])
}

fn note(edit places: List<Introduction>, place: Introduction) {
  for known in reverse places {
    if known.position < place.position { break }
    is_alike = known.letter == place.letter and known.reading == place.reading
    if is_alike and known.span.end <= place.span.end { return }
  }

  places.push(place)
}

// Whether the claim at `at` introduces a phrase ahead of a use of it in the claim at `position`.
// Anywhere in an earlier claim will do, but the use's own claim has to finish introducing it first.
pub spec fn introduces_ahead(
  mentions: [List<Mention>],
  at: Int,
  position: Int,
  use: Mention,
) -> Bool {
  0 <= at < mentions.size and any mention in mentions[at] {
    introduces(mention, use)
      and (at < position or (at == position and mention.span.end <= use.span.start))
  }
}

// For each claim up to `position`, says whether it introduces a phrase ahead of this use of it.
pub fn Index.introduces_first(self, position: Size, use: Mention) -> List<Bool> {
  claim result.size == position + 1
  claim every at in 0..position + 1 { result[at] == introduces_ahead(@mentions, at, position, use) }

  var found = List.filled(position + 1, false)
  places = @places.get(use.name) else return found
  for index, place in places {
    invariant every at in 0..position + 1 {
      found[at]
        == any done in places[..index] { done.position == at and done.is_ahead_of(position, use) }
    }

    if place.position > position { break }
    if place.is_ahead_of(position, use) { found[place.position] = true }
  }

  found
}

// Returns where each of these claims first introduces a used phrase.
pub fn Index.find_places(self, positions: [Size], use: Mention) -> List<Introduction> {
  proved require every at in positions {
    at < @mentions.size and any mention in @mentions[at] { introduces(mention, use) }
  }

  claim result.size == positions.size
  claim every i, place in result {
    place.position == positions[i] and is_first(place, @mentions, use)
  }

  places = @places.get(use.name) else return []
  positions.map(at => first_in_claim(places, at, use) else panic("that claim introduces it"))
}

fn first_in_claim(places: [Introduction], position: Size, use: Mention) -> Introduction? {
  proved require every i in 0..places.size {
    every j in 0..i { places[j].position <= places[i].position }
  }

  claim if result is some(place) {
    places.has(place) and place.position == position and place.suits(use)
  }

  claim every other in places {
    if other.position == position and other.suits(use) {
      result is some(place) and place.span.end <= other.span.end
    }
  }

  var first: Introduction? = none
  for place in places[places.partition_point(each => each.position < position)..] {
    if place.position > position { break }
    if place.suits(use) and not (first is some(best) and best.span.end <= place.span.end) {
      first = place
    }
  }

  first
}

// Returns the introduction that a use would be traced to in one chain. `is_in_chain` covers the
// claims up to the use's own.
pub fn Index.find_in_chain(self, is_in_chain: [Bool], use: Mention) -> Introduction? {
  places = try @places.get(use.name)
  nearest = try places.last_where(place => {
    place.is_ahead_of(is_in_chain.size - 1, use) and is_in_chain[place.position]
  })

  first_in_claim(places, nearest.position, use)
}

// A longer name that a use may be short for, and a claim that introduces it.
pub data Candidate { name: Str, position: Size }

// Whether the claim at `at` introduces this candidate ahead of a use in the claim at `position`.
pub spec fn has_candidate(
  mentions: [List<Mention>],
  at: Int,
  position: Int,
  use: Mention,
  name: Str,
) -> Bool {
  0 <= at < mentions.size and is_short_for(use.name, name) and any mention in mentions[at] {
    introduces_name(mention, name)
      and can_stand_for(mention.reading, name, use.name)
      and (mention.label is none or use.label is none or mention.letter() == use.letter())
      and (at < position or (at == position and mention.span.end <= use.span.start))
  }
}

// Returns the candidates that any claim has ahead of a use, with those of each name together.
pub fn Index.find_candidates(self, position: Size, use: Mention) -> List<Candidate> {
  from self
  claim every at: Size {
    every name: Text {
      is_among(result, name, at) == has_candidate(@mentions, at, position, use, name)
    }
  }

  var found = List<Candidate>()
  names = @long_names.get(group_of(last_word(use.name))) else return found
  for index, name in names {
    invariant every at: Size {
      every other: Text {
        is_among(found, other, at)
          == (names[..index].has(other) and has_candidate(@mentions, at, position, use, other))
      }
    }

    if is_short_for(use.name, name) { found.append(@find_as_candidate(position, use, name)) }
  }

  found
}

pub spec fn is_among(candidates: [Candidate], name: Str, at: Size) -> Bool {
  any each in candidates { each.name == name and each.position == at }
}

fn Index.find_as_candidate(self, position: Size, use: Mention, name: Str) -> List<Candidate> {
  from name
  proved require is_short_for(use.name, name)
  claim every each in result { each.name == name }
  claim every at: Size {
    (any each in result { each.position == at })
      == has_candidate(@mentions, at, position, use, name)
  }

  places = @places.get(name) else return []
  places
    .filter(
      place => place.is_ahead_of(position, use) and can_stand_for(place.reading, name, use.name)
    )
    .map(place => Candidate { name, position: place.position })
}

// Of a phrase's names in several lengths, a use has just one for a candidate.
fn can_stand_for(reading: Reading, name: Str, short: Str) -> Bool {
  match reading {
    :whole => true
    :shortened => false
    :overlong => short.cut(' ') is (first, some(_)) and first == name.cut(' ').0
  }
}

// Words share groups, since a list for each could double the memory that a document takes.
fn group_of(word: Str) -> u8 {
  var hash: u8 = 0
  for byte in word.bytes { hash = hash *% 31 +% byte }
  hash
}
