// A slow, plain model of a set of claims, written from the spec. It calls none of the program's
// code.

pub const max_drafts = 7

pub type Number = Int where 0 <= it <= 8
pub type Citation = one(Number) | range(Number, Number) | any_preceding | the_preceding
pub type Part = spring | lever | pin
pub type Wording = a(Part) | the(Part)
pub type Status = live | amended | new | canceled | left_out

pub data Draft { status: Status, citations: List<Citation>, wording: List<Wording> }

// Claim n is `drafts[n - 1]`.
pub data Model { drafts: List<Draft> }

// The first claim always survives, so that the text is never refused for having none.
pub fn model_of(drafts: [Draft]) -> Model {
  first = Draft { status: :live, citations: [], wording: [:a(:spring)] }
  Model {
    drafts: [first] + drafts.first_items(max_drafts).map(draft => Draft {
      status: draft.status,
      citations: copy draft.citations.first_items(3),
      wording: copy draft.wording.first_items(4),
    }),
  }
}

pub fn Model.text(self) -> Text {
  var text = ""
  for at, draft in @drafts {
    status = match draft.status {
      :live => ""
      :amended => "(Currently amended) "
      :new => "(New) "
      :canceled => "(Canceled) "
      :left_out => continue
    }

    text.add("{at + 1}. {status}{draft.sentence()}.\n")
  }

  text
}

// Returns a claim's words, with no heading and no period.
pub fn Draft.sentence(self) -> Text {
  citations = @citations.map(citation => match citation {
    :one(number) => "claim {number}"
    :range(one, other) => "claims {min(one, other)} to {max(one, other)}"
    :any_preceding => "any preceding claim"
    :the_preceding => "the preceding claim"
  })

  parts = @wording.map(wording => match wording {
    :a(part) => "a {part}"
    :the(part) => "the {part}"
  })

  "A clamp as in {citations.join(" or ")}, with {parts.join(", ")}"
}

pub fn Model.survives(self, number: Int) -> Bool {
  @drafts.get(number - 1)?.status is some(:live | :amended | :new)
}

pub fn Model.survivors(self) -> List<Int> {
  List.filled_by(@drafts.size, at => at + 1).filter(number => @survives(number))
}

// Returns each number that a claim refers to, in the order that it's written.
pub fn Model.cited(self, own: Int) -> List<Int> { @numbers_in(own, @drafts[own - 1].citations) }

// Leaves out what a claim only refers to as "any preceding claim".
pub fn Model.named(self, own: Int) -> List<Int> {
  @numbers_in(own, @drafts[own - 1].citations.filter(citation => citation != :any_preceding))
}

fn Model.numbers_in(self, own: Int, citations: [Citation]) -> List<Int> {
  citations.flat_map(citation => match citation {
    :one(number) => [Int(number)]
    :range(one, other) => List.filled_by((one - other).abs() + 1, at => min(one, other) + at)
    :any_preceding => @survivors().filter(number => number < own)
    :the_preceding => [own - 1]
  })
}

pub fn Model.is_parent(self, own: Int, number: Int) -> Bool {
  number < own and @survives(number) and @cited(own).has(number)
}

// Lists every chain that ends at a claim. A faulty reference is an alternative with nothing in it.
pub fn Model.chains(self, own: Int) -> List<List<Int>> {
  cited = @cited(own)
  var chains = List<List<Int>>()
  if cited.is_empty() or cited.any(number => not @is_parent(own, number)) { chains.push([own]) }
  for parent in @survivors().filter(number => @is_parent(own, number)) {
    for chain in @chains(parent) { chains.push(chain + [own]) }
  }

  chains
}

// Returns the last claim in a chain that introduces a part, before its last claim's wording at
// `at`.
pub fn Model.source(self, chain: [Int], at: Int, part: Part) -> Int? {
  own = chain[chain.size - 1]
  chain.reversed().first_where(number => {
    wording = @drafts[number - 1].wording
    wording.first_items(if number == own { at } else { wording.size }).has(:a(part))
  })
}
