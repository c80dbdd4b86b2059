// A slow, plain model of a set of claims, written from the spec. It calls none of the program's
// code.

pub const max_drafts = 7

pub type Number = Int where 0 <= it <= 8

pub type Citation =
  | one(Number)
  | range(Number, Number)
  | any_preceding
  | the_preceding
  | the_two_preceding
  | faulty(FaultyWords)
  | unread(is_figure: Bool)

pub type FaultyWords = any_following | the_following | marked_deleted

// Chooses among the ways to write the same thing.
pub type Spelling = Int where 0 <= it < 420

// A document has just three parts, so that claims often share one. Its vocabulary names them.
pub type Part = Int where 0 <= it < 3
pub type Vocabulary = unrelated | nested | ordinal | unusual

pub type Wording = a(Part) | the(Part) | several(Part) | the_several(Part) | at_least_one(Part)

// What follows a phrase in brackets. Only a capital letter is a label.
pub table Suffix | written: Str | is_label: Bool {
  nothing        | ""           | false
  a              | " (A)"       | true
  b              | " (B)"       | true
  sign           | " (12)"      | false
  small          | " (b)"       | false
}

pub type Status = live | amended | new | withdrawn | canceled | left_out

// Numbers that are drawn freely are mostly faulty, so a draft that `looks_back` has its own moved
// to earlier claims, which makes longer chains.
pub data Draft {
  status: Status,
  citations: List<Citation>,
  wording: List<Wording>,
  suffixes: List<Suffix> = [],
  spelling: Spelling = 0,
  looks_back: Bool = false,
  begins_with_use: Bool = false,
  vocabulary: Vocabulary = :unrelated,
}

// A phrase as it's written, with the one name that it uses or all those that it introduces.
pub data Phrase { text: Text, is_use: Bool, names: List<Text>, suffix: Suffix = :nothing }

pub fn Phrase.label(self) -> Text {
  if @suffix.is_label { @suffix.written } else { "" }
}

fn Phrase.introduces(self, use: Phrase) -> Bool {
  has_other_label = @suffix.is_label and use.suffix.is_label and @suffix != use.suffix
  not @is_use and @names.has(use.names[0]) and not has_other_label
}

// Claim n is `drafts[n - 1]`.
pub data Model { drafts: List<Draft> }

// The first claim always survives, so that the text is never refused for having none.
pub fn model_of(drafts: [Draft]) -> Model {
  vocabulary = drafts.first()?.vocabulary else :unrelated
  first = Draft { status: :live, citations: [], wording: [:a(0)], vocabulary }
  var model = Model { drafts: [first] }
  for draft in drafts.first_items(max_drafts) {
    citations = draft.citations.first_items(4).map(citation => {
      if draft.looks_back { citation.within(model.drafts.size) } else { citation }
    })

    wording = copy draft.wording.first_items(4)
    model.drafts.push(Draft { ..draft, citations, wording, vocabulary })
  }

  model
}

fn Citation.within(self, count: Int) -> Citation {
  match self {
    :one(number) => :one(number % count + 1)
    :range(one, other) => :range(one % count + 1, other % count + 1)
    else => self
  }
}

pub fn Model.text(self) -> Text {
  var text = ""
  for at, draft in @drafts {
    status = match draft.status {
      :live => ""
      :amended => "(Currently amended) "
      :new => "(New) "
      :withdrawn => "(Withdrawn) "
      :canceled => "(Canceled) "
      :left_out => continue
    }

    text.add("{at + 1}. {status}{draft.sentence()}.\n")
  }

  text
}

// Returns a claim's words, with no heading and no period.
pub fn Draft.sentence(self) -> Text {
  phrases = @phrases()
  var text = copy phrases[0].text
  if not @citations.is_empty() {
    text.add(choose([" as in ", " of ", " according to "], @spelling / 4) + @references())
  }

  for at, phrase in phrases[1..] {
    link = choose([", ", " and ", " coupled to ", "; ", " on "], @spelling + at)
    text.add("{if at == 0 { ", with " } else { link[..] }}{phrase.text}{phrase.suffix.written}")
  }

  text
}

fn Vocabulary.name(self, part: Part) -> Str {
  match self {
    :unrelated => ["spring", "lever", "pin"][part]
    :nested => ["spring", "coil spring", "spring seat"][part]
    :ordinal => ["first arm", "second arm", "arm"][part]
    :unusual => ["through hole", "o ring", "clamp"][part]
  }
}

// Returns a claim's phrases in order. The first is what the claim is for.
pub fn Draft.phrases(self) -> List<Phrase> {
  opening = if @begins_with_use {
    Phrase { text: "The clamp", is_use: true, names: ["clamp"] }
  } else {
    Phrase { text: "A pipe clamp", is_use: false, names: ["pipe clamp", "clamp"] }
  }

  var phrases: List<Phrase> = [opening]
  for at, wording in @wording {
    pick = @spelling * (at + 1)
    (articles, part): (List<Text>, Part) = match wording {
      :a(part) => (["a", "an", "A"], part)
      :the(part) => (["the", "said", "the said", "THE", "the at least one"], part)
      :several(part) => (["two", "a plurality of", "at least three"], part)
      :the_several(part) => (["the", "said two", "the plurality of"], part)
      :at_least_one(part) => (["at least one"], part)
    }

    one = @vocabulary.name(part)
    name = if wording is :several(_) | :the_several(_) { "{one}s" } else { copy one }
    written = if pick % 7 == 6 { name.upper_ascii() } else { name.replace("o ring", "o-ring") }
    phrases.push(Phrase {
      text: "{choose(articles, pick)} {written}",
      is_use: wording is :the(_) | :the_several(_),
      names: if wording is :at_least_one(_) { [name, "{one}s"] } else { [name] },
      suffix: @suffixes.get(at) else :nothing,
    })
  }

  phrases
}

// What opens a list, and what comes before its later numbers and after each one.
const list_forms: List<(Text, Text, Text)> = [
  ("claim ", "", ""),
  ("claims ", "", ""),
  ("any one of claims ", "", ""),
  ("Claim No. ", "", ""),
  ("claim(s) ", "", ""),
  ("the above claims ", "", ""),
  ("CLAIM", "", ""),
  ("claim No. ", "No. ", ""),
  ("claim(s) nos ", "number ", ""),
  ("claims #", "#", ""),
  ("the said patent claim ", "", ""),
  ("claims (", "(", ")"),
]

const separators: List<Text> = [", ", " or ", " and ", ",", ", or ", " and/or ", " or claim "]

const range_words: List<Text> = [
  " to ",
  "-",
  " – ",
  " through ",
  " to claim ",
  " up to ",
  " up to and including ",
  "--",
  " through to ",
  " to claims ",
  "—",
  " to and including ",
  " thru ",
  " to patent claim ",
  " to the claim ",
]

const any_preceding: List<Text> = [
  "any preceding claim",
  "any one of the previous claims",
  "any claim above",
  "one of the preceding patent claims",
  "any of said above-mentioned claims",
  "one of the aforesaid claims",
  "the preceding claim(s)",
]

const the_preceding: List<Text> = [
  "the preceding claim",
  "the claim above",
  "the immediately preceding claim",
  "said previous claim",
  "the said last preceding patent claim",
  "the claim directly above",
]

const the_two_preceding: List<Text> = [
  "the two preceding claims",
  "either of the previous two claims",
  "one of the two immediately preceding claims",
  "the two claims above",
]

const unread_words: List<Text> = [
  "claim three",
  "any preceding method claim",
  "claim [2]",
  "claim II",
  "one claim between 1 and 4",
]

const unread_figures: List<Text> = [" (or 3)", "; 3", " or of 3", ", and optionally 3", " [3 or 4]"]

// Returns the word or figure that's reported for a citation, if it's one that isn't read. A figure
// needs a reference just before it.
pub fn Draft.unread_at(self, at: Int) -> Text? {
  :unread(is_figure) = @citations[at] else return none
  if is_figure and at > 0 and @citations[at - 1] is not :unread(_) { "3" } else { "claim" }
}

// Numbers that follow each other make one list, as in "claims 1, 3 or 5 to 7".
fn Draft.references(self) -> Text {
  var text = "", is_in_list = false
  (opening, before, after) = list_forms[@spelling % list_forms.size]
  for at, citation in @citations {
    pick = @spelling * (at + 1) + at
    is_figure = @unread_at(at) == "3"
    words = match citation {
      :unread(_) => choose(if is_figure { unread_figures } else { unread_words }, pick)
      :one(number) => "{number}{after}"
      :range(one, other) => "{one}{after}{choose(range_words, pick)}{before}{other}{after}"
      :faulty(:marked_deleted) => "[deleted]{after}"
      :any_preceding => choose(any_preceding, pick)
      :the_preceding => choose(the_preceding, pick)
      :the_two_preceding => choose(the_two_preceding, pick)
      :faulty(:any_following) => choose(["any following claim", "any of the later claims"], pick)
      :faulty(:the_following) => choose(["the next claim", "the claim below"], pick)
    }

    is_item = citation is :one(_) | :range(_, _) | :faulty(:marked_deleted)
    if is_item and is_in_list {
      text.add(choose(separators, pick) + before)
    } else {
      if at > 0 and not is_figure { text.add(" or ") }
      if is_item { text.add(opening) }
    }

    text.add(words)
    is_in_list = is_item
  }

  text
}

fn choose(choices: [Text], pick: Int) -> Text { choices[pick % choices.size] }

pub fn Model.survives(self, number: Int) -> Bool {
  @drafts.get(number - 1)?.status is some(:live | :amended | :new | :withdrawn)
}

pub fn Model.survivors(self) -> List<Int> {
  List.filled_by(@drafts.size, at => at + 1).filter(number => @survives(number))
}

// Returns each number that a claim refers to, in the order that it's written.
pub fn Model.cited(self, own: Int) -> List<Int> { @numbers_in(own, @drafts[own - 1].citations) }

// Leaves out what a claim only refers to as "any preceding claim" or "any following claim".
pub fn Model.named(self, own: Int) -> List<Int> {
  citations = @drafts[own - 1].citations
  @numbers_in(own, citations.filter(each => each is not :any_preceding | :faulty(:any_following)))
}

pub fn Model.numbers_in(self, own: Int, citations: [Citation]) -> List<Int> {
  citations.flat_map(citation => match citation {
    :one(number) => [Int(number)]
    :range(one, other) => List.filled_by((one - other).abs() + 1, at => min(one, other) + at)
    :any_preceding => @survivors().filter(number => number < own)
    :the_preceding => [own - 1]
    :the_two_preceding => [own - 2, own - 1]
    :faulty(:any_following) => @survivors().filter(number => number > own)
    :faulty(:the_following) => [own + 1]
    :faulty(:marked_deleted) | :unread(_) => []
  })
}

pub fn Model.is_parent(self, own: Int, number: Int) -> Bool {
  number < own and @survives(number) and @cited(own).has(number)
}

// Lists every chain that ends at a claim. A faulty reference is an alternative with nothing in it.
pub fn Model.chains(self, own: Int) -> List<List<Int>> {
  cited = @cited(own)
  var chains = List<List<Int>>()
  if cited.is_empty()
      or cited.any(number => not @is_parent(own, number))
      or @drafts[own - 1].citations.any(citation => citation is :faulty(_)) {
    chains.push([own])
  }

  for parent in @survivors().filter(number => @is_parent(own, number)) {
    for chain in @chains(parent) { chains.push(chain + [own]) }
  }

  chains
}

// Returns the last claim in a chain that introduces a use, before its last claim's phrase at `at`.
pub fn Model.source(self, chain: [Int], at: Int, use: Phrase) -> Int? {
  own = chain[chain.size - 1]
  chain.reversed().first_where(number => {
    @first_introduction(number, use) is some(first) and (number != own or first < at)
  })
}

// Returns which of a claim's phrases is the first to introduce a use.
pub fn Model.first_introduction(self, number: Int, use: Phrase) -> Int? {
  @drafts[number - 1].phrases().find_where(phrase => phrase.introduces(use))
}
