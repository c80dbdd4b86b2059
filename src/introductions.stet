// Which claims introduce each phrase, and so whether one does ahead of a use of it.
import ./phrases { Mention }
import ./source { Span }

// Where a claim first introduces a phrase.
pub data Introduction { position: Size, span: Span }

// `mentions` has those of each claim that's been added, by position.
pub type Index {
  places: Map<Text, List<Introduction>> = Map(),
  pub readonly mentions: ProofOnly<List<List<Mention>>> = proof_only([]),
}
  claim every name: Text { lists(@places.get(name) else [], @mentions, name) }

pub spec fn introduces(mention: Mention, name: Str) -> Bool {
  mention.role == :introduction and mention.name == name
}

// Whether a claim introduces a name at this place, and nowhere sooner.
pub spec fn is_first(place: Introduction, mentions: [List<Mention>], name: Str) -> Bool {
  place.position < mentions.size
    and (any mention in mentions[place.position] {
      introduces(mention, name) and mention.span == place.span
    })
    and every mention in mentions[place.position] {
      if introduces(mention, name) { place.span.end <= mention.span.end }
    }
}

// `places` has one place for each claim that introduces the name, in order.
spec fn lists(places: [Introduction], mentions: [List<Mention>], name: Str) -> Bool {
  (every i in 0..places.size {
    every j in 0..i { places[j].position < places[i].position }
  })
    and (every place in places { is_first(place, mentions, name) })
    and every at in 0..mentions.size {
      every mention in mentions[at] {
        if introduces(mention, name) {
          any place in places { place.position == at }
        }
      }
    }
}

pub fn Index.new() -> Index {
  claim result.mentions.size == 0

  Index {}
}

// Adds the next claim.
pub fn Index.add(edit self, position: Size, mentions: List<Mention>) {
  proved require position == @mentions.size
  claim @mentions == old @mentions + [mentions]

  for at, mention in mentions {
    invariant every name: Text {
      lists(@places.get(name) else [], @mentions + [mentions[..at]], name)
    }

    if mention.role == :introduction {
      note(edit @places.get_or_insert(mention.name, []), Introduction {
        position,
        span: mention.span,
      })
    }
  }

  @mentions = proof_only(@mentions + [mentions])
}

fn note(edit places: List<Introduction>, place: Introduction) {
  if edit places.last() is some(last) and last.position == place.position {
    if place.span.end < last.span.end { last = place }
  } else {
    places.push(place)
  }
}

// Whether the claim at `at` introduces a phrase ahead of a use of it in the claim at `position`.
// Anywhere in an earlier claim will do, but the use's own claim has to finish introducing it first.
pub spec fn introduces_ahead(
  mentions: [List<Mention>],
  at: Int,
  position: Int,
  use: Mention,
) -> Bool {
  0 <= at < mentions.size and any mention in mentions[at] {
    introduces(mention, use.name)
      and (at < position or (at == position and mention.span.end <= use.span.start))
  }
}

// For each claim up to `position`, says whether it introduces a phrase ahead of this use of it.
pub fn Index.introduces_first(self, position: Size, use: Mention) -> List<Bool> {
  claim result.size == position + 1
  claim every at in 0..position + 1 { result[at] == introduces_ahead(@mentions, at, position, use) }

  var found = List.filled(position + 1, false)
  places = @places.get(use.name) else return found
  for index, place in places {
    invariant every at in 0..position + 1 {
      found[at]
        == (introduces_ahead(@mentions, at, position, use)
          and any done in places[..index] { done.position == at })
    }

    if place.position > position { break }
    found[place.position] = place.position < position or place.span.end <= use.span.start
  }

  found
}

// Returns where each of these claims first introduces a name.
pub fn Index.find_places(self, positions: [Size], name: Text) -> List<Introduction> {
  proved require every at in positions {
    at < @mentions.size and any mention in @mentions[at] { introduces(mention, name) }
  }

  claim result.size == positions.size
  claim every i, place in result {
    place.position == positions[i] and is_first(place, @mentions, name)
  }

  places = @places.get(name) else return []
  positions.map(at => places[places.partition_point(place => place.position < at)])
}
