// Finds the phrases that a claim introduces ("a spring") and those that it uses ("the spring").
// This looks at one claim alone, so a phrase has the same name in every chain.
import ./citations { Citations }
import ./english { can_lead_name, plural, singular }
import ./shortening
import ./source { Span }
import ./words {
  Label, Setting, Word, class_at, end_after_noun, label_at, name_end, phrase_end, setting_at,
  word_at, words_in_label,
}

pub type Role = introduction | use

// One phrase can introduce a name in several lengths, which mustn't pass for different parts.
pub type Reading =
  | whole
  | shortened  // The end of a whole name, as "coil springs" is in "2 coil springs".
  | overlong   // Its first word may be no part of the name, as in "receiving user data".

// Two mentions are of the same thing if their names are equal and their labels don't differ. A
// phrase can make several mentions. `name` and `span` leave out the label.
pub data Mention {
  role: Role,
  name: Text,
  span: Span,
  label: Label?,
  reading: Reading,
  is_before_of: Bool,
}

pub fn Mention.letter(self) -> Char? { @label?.letter }

pub fn Mention.labeled_name(self) -> Text {
  if @label is some(label) { "{@name} ({label.letter})" } else { @name }
}

pub fn Mention.labeled_span(self) -> Span { Span { ..@span, end: @label?.end else @span.end } }

// A claim's `mentions` are in the order of its text. Its `opening` is that of its first words, even
// if they're a reference and so mention nothing, as in "The previous claim, wherein".
pub data Phrases { mentions: List<Mention>, opening: Mention? }

// A noun phrase, apart from its article. `end` is the index of the word after it. `series` names
// a series as one thing: "first and second springs" are also "springs".
type Phrase {
  names: List<Text>,
  end: Int,
  is_any_number: Bool = false,
  series: Text? = none,
  reread_from: Int? = none,  // Set if the words may not be a phrase, as in "(a) a spring".
}

// One of the names that a phrase introduces or uses.
type Name { text: Text, reading: Reading = :whole }

// How far a "the" goes on after its own phrase. In "the spring and lever" it covers both, so the
// lever isn't new. It covers all of a subject, as in "wherein the spring, lever and pin", but
// elsewhere a comma often leads on to new parts.
type Reach = nowhere | past_conjunction | through_subject

const collectives: List<Text> = ["plurality", "pair", "set", "series", "array"]

// A noun is due after these, so "comprising through holes" names some and "passing through holes"
// doesn't.
const words_before_nouns: List<Text> = [
  "of", "with", "comprising", "comprises", "including", "includes", "having", "has",
]

// An "a" before one of these is likely a letter, as in "(a) a spring" or "part A and water".
const words_after_letters: List<Text> = [")", "]", ",", ".", ":", ";", "and", "or"]

const brackets: List<Text> = ["(", ")", "[", "]", "\"", "“", "”", "'", "‘"]

// These are set expressions, such as "the steps of", which don't point back at anything. README.md
// lists them all.
const idioms: List<Text> = ["other", "like", "former", "latter", "art", "prior art"]

const idioms_before_of: List<Text> = [
  "step", "steps", "range", "form", "presence", "absence", "case", "basis", "order", "first",
  "second",
]

const idiom_starts: List<Text> = ["same", "following", "preceding", "foregoing"]

pub fn find(words: [Word], citations: Citations) -> Phrases {
  var mentions = read_mentions(words, citations)
  opening = if mentions.first() is some(first) and first.span.start == words[0].span.start {
    copy first
  } else {
    none
  }

  mentions.retain(each => not citations.covers(each.span, each.role == :introduction))
  mark_shortened(edit mentions)
  Phrases { mentions, opening }
}

fn read_mentions(words: [Word], citations: Citations) -> List<Mention> {
  var mentions = List<Mention>(), at = 0, last_end: Int? = none, reach: Reach = :nowhere
  while at < words.size {
    if not can_begin_phrase(words, at, last_end) {
      at += 1
      continue
    }

    phrase = read_phrase(words, at, citations)
    is_covered = last_end is some(gap) and reach.crosses(words[gap..at])
    add_mentions(edit mentions, words, at, phrase.end, names_of(words, at, phrase, is_covered))

    end = if role_at(words, at) == :use { phrase.end } else { phrase.reread_from else phrase.end }
    reach = reach_after(words, at, is_covered and reach == :through_subject)
    last_end = end
    at = max(end, at + 1)
  }

  mentions
}

// A content word right after a phrase is its verb, as in "the lever moves".
fn can_begin_phrase(words: [Word], at: Int, last_end: Int?) -> Bool {
  class = words[at].class
  class.is_determiner()
    or class == :number
    or (class.is_content() and at != last_end)
    or (can_lead_name(words[at].text) and words_before_nouns.has(word_at(words, at - 1)))
}

fn role_at(words: [Word], first: Int) -> Role {
  if words[first].class == :definite { :use } else { :introduction }
}

// Returns whether a "the" covers the phrase that comes after these words.
fn Reach.crosses(self, gap: [Word]) -> Bool {
  match self {
    :nowhere => false
    :past_conjunction => gap is [word] and word.class == :conjunction
    :through_subject => {
      not gap.is_empty() and gap.all(word => word.text == "," or word.class == :conjunction)
    }
  }
}

// Returns the reach after the phrase that begins at `first`.
fn reach_after(words: [Word], first: Int, is_in_subject: Bool) -> Reach {
  if role_at(words, first) == :use {
    is_subject = is_in_subject or setting_at(words, first) == :subject
    return if is_subject { :through_subject } else { :past_conjunction }
  }

  if is_in_subject and words[first].class.is_content() { :through_subject } else { :nowhere }
}

// Returns the names that a phrase uses or introduces. It `is_covered` if an earlier "the" reaches
// it.
fn names_of(words: [Word], first: Int, phrase: Phrase, is_covered: Bool) -> List<Name> {
  var names = match words[first].class {
    :definite => return if is_idiom(words, first, phrase.end) { [] } else { as_whole(phrase.names) }
    :determiner => return []
    _ if is_verb(words, first, phrase) => return []
    :indefinite | :number => counted_names(words, first, phrase)
    _ if is_covered => return []
    else => bare_names(words, first, phrase)
  }

  if names.is_empty() { return names }
  if phrase.series is some(text) { names.push(Name { text }) }

  // What a claim is for can be named by its last words, so that "The method of claim 1" can follow
  // "A computer-implemented method".
  if first == 0 { names.append(as_whole(shortening.endings_of(names[0].text))) }
  names
}

fn as_whole(names: [Text]) -> List<Name> { names.map(text => Name { text }) }

// Adds a mention for each name of the phrase from `first` up to `end`.
fn add_mentions(
  edit mentions: List<Mention>,
  words: [Word],
  first: Int,
  end: Int,
  take names: List<Name>,
) {
  if names.is_empty() { return }

  role = role_at(words, first)
  span = Span { start: words[first].span.start, end: words[end - 1].span.end }
  after_name = if word_at(words, end) is "”" | "\"" { end + 1 } else { end }
  label = label_at(words, after_name)
  after_label = if label is none { after_name } else { after_name + words_in_label }
  is_before_of = word_at(words, after_label) == "of"
  for name in take names {
    Name { text, reading } = take name
    mentions.push(Mention { role, name: text, span, label, reading, is_before_of })
  }
}

fn is_likely_letter(words: [Word], at: Int) -> Bool {
  word_at(words, at) == "a" and words_after_letters.has(word_at(words, at + 1))
}

// Returns whether a phrase with no article or quantity is a verb, as "display" is in "and display
// an image". One such as "storing" also names its step, so it doesn't count.
fn is_verb(words: [Word], first: Int, phrase: Phrase) -> Bool {
  is_bare = words[first].class.is_content() or is_likely_letter(words, first)
  if not is_bare or first == 0 or phrase.series is not none { return false }
  if not begins_object(words, phrase.end) { return false }

  before = words[first - 1]
  is_noun_due =
    before.class is :number | :verb or (before.class == :preposition and before.text != "to")
  not is_noun_due and words[first..phrase.end].all(word => not english.has_suffix(word.text, "ing"))
}

// The "A" in "resin A" is no article.
fn begins_object(words: [Word], at: Int) -> Bool {
  is_name = word_at(words, at) == "a" and words[at].is_capital and not words[at - 1].is_capital
  class_at(words, at) is :definite | :indefinite and not is_name and not is_likely_letter(words, at)
}

// Marks each name that's just the end of a whole name in the same words. It comes after references
// are taken out, since the 1 in "claim 1 holding coil springs" is no count.
fn mark_shortened(edit mentions: List<Mention>) {
  var first = 0, end = 0  // These enclose the mentions that overlap the one at `at`.
  for at in 0..mentions.size {
    span = mentions[at].span
    while first < at and mentions[first].span.end <= span.start { first += 1 }
    while end < mentions.size and mentions[end].span.start < span.end { end += 1 }
    if mentions[first..end].any(other => other.is_whole_of(mentions[at])) {
      mentions[at].reading = :shortened
    }
  }
}

fn Mention.is_whole_of(self, other: Mention) -> Bool {
  @reading == :whole
    and @span.end == other.span.end
    and @name.strip_suffix(other.name) is some(start)
    and start.ends_with(" ")
}

// `first` is the index of the article, or of the first word if there's none. After "the" or "said",
// any words at all give a phrase with a name.
fn read_phrase(words: [Word], first: Int, citations: Citations) -> Phrase {
  opening = words[first].class
  has_article = opening is :definite | :indefinite
  var start = if opening.is_determiner() { first + 1 } else { first }, is_any_number = false
  if opening == :definite {
    while skip_more_article(words, start) is some(next) and find_word(words, next) is not none {
      start = next
    }

    if collectives.has(word_at(words, start))
        and word_at(words, start + 1) == "of"
        and names_parts(words, start + 2, citations) {
      start += 2
    }
  }

  var quantity = start
  if word_at(words, start) == "at" and word_at(words, start + 1) == "least" {
    start += if has_article and class_at(words, start + 2) == :indefinite { 3 } else { 2 }
  }

  has_or_more = word_at(words, start + 1) == "or" and word_at(words, start + 2) == "more"
  if class_at(words, start) == :number and (has_or_more or not is_figure(words, start)) {
    quantity = start
    is_any_number =
      word_at(words, start) == "one" and (has_or_more or word_at(words, start - 1) == "least")
    start += if has_or_more { 3 } else { 1 }
  }

  setting = setting_at(words, first)
  if read_series(words, start, setting) is some(series) { return series }

  // After an article, a figure is part of the name ("a 5 mm gap"), and a verb is ("a send queue").
  is_led = can_lead_name(word_at(words, start))
  is_sure = class_at(words, start).is_content()
    or (has_article and (is_led or is_figure(words, start) or class_at(words, start) == :verb))

  // With no article, "2 bolts" introduces both "the 2 bolts" and "the bolts".
  is_counted = is_figure(words, start)
    and (class_at(words, start + 1).is_content() or can_lead_name(word_at(words, start + 1)))
  if is_sure or is_led or is_counted {
    end = name_end(words, start, setting)
    reread_from = if is_sure { none } else { start }
    return Phrase { names: [name_of(words[start..end])], end, is_any_number, reread_from }
  }

  // With no noun after it, a quantity is the name, as in "the at least one of the pins".
  if quantity < start {
    return Phrase { names: [name_of(words[quantity..start])], end: start }
  }

  if has_article and read_any_words(words, first, start) is some(phrase) { return phrase }
  Phrase { names: [], end: start }
}

// Tells "the array of sensors" and "the set of claim handlers" from "the array of claim 1".
fn names_parts(words: [Word], start: Int, citations: Citations) -> Bool {
  if not class_at(words, start).is_content() { return can_lead_name(word_at(words, start)) }

  last = words[name_end(words, start, :other) - 1]
  citation = citations.first_after(words[start].span.start) else return true
  citation.start >= last.span.end or (citation.end <= last.span.start and last.class == :plural)
}

// Skips the rest of "the said", "the or each", "the (or each)" or "the/each".
fn skip_more_article(words: [Word], start: Int) -> Int? {
  next = try find_word(words, start)
  if words[next].class == :definite { return next + 1 }

  each = if words[next].text == "or" { next + 1 } else { next }
  if word_at(words, each) != "each" or words[each - 1].text is not "or" | "/" { return none }
  if word_at(words, each + 1) is "," | ")" | "of" { each + 2 } else { each + 1 }
}

// Reads what doesn't look like a noun phrase, such as "the AND gate" or "the (R)-isomer".
fn read_any_words(words: [Word], article: Int, start: Int) -> Phrase? {
  first_word = try find_word(words, start)
  if words[first_word].class == :definite and words[article].class != :definite { return none }

  setting = setting_at(words, article)
  var end = name_end(words, first_word, setting)
  var kept = words[start..end].filter(word => not brackets.has(word.text))
  if brackets.has(words[start].text)
      and brackets.has(word_at(words, end))
      and label_at(words, end) is none {
    rest = if word_at(words, end + 1) == "-" { end + 2 } else { end + 1 }
    end = end_after_noun(words, rest, setting)
    kept.extend(words[rest..end])
  }

  Phrase { names: [name_of(kept)], end, reread_from: start }
}

// Returns the index of the first word from `start` on that isn't a mark.
fn find_word(words: [Word], start: Int) -> Int? {
  start + try words[start..].find_where(word => word.class != :mark and word.text != "'")
}

fn is_figure(words: [Word], at: Int) -> Bool {
  class_at(words, at) == :number and words[at].text[0].is_digit()
}

// Reads "first and second springs" as a first spring and a second spring.
fn read_series(words: [Word], start: Int, setting: Setting) -> Phrase? {
  var modifiers = List<Text>(), at = start, is_last = false
  loop {
    if class_at(words, at) != :modifier or modifiers.has(words[at].text) { return none }
    modifiers.push(words[at].text)
    at += 1
    if is_last { break }

    has_comma = word_at(words, at) == ","
    if has_comma { at += 1 }
    is_last = class_at(words, at) == :conjunction
    if is_last { at += 1 } else if not has_comma { return none }

    // As in "a first and a second spring". A different kind of article begins another phrase.
    if class_at(words, at).is_determiner() and class_at(words, at) == class_at(words, start - 1) {
      at += 1
    }
  }

  end = phrase_end(words, at - 1, setting)
  if end == at { return none }
  written = name_of(words[at..end])
  thing = with_last_word(written, singular)
  series = if written == thing { with_last_word(thing, plural) } else { written }
  Phrase { names: modifiers.map(modifier => "{modifier} {thing}"), end, series }
}

// Returns what a phrase introduces after "a" or a quantity.
fn counted_names(words: [Word], first: Int, phrase: Phrase) -> List<Name> {
  // If the "a" is only a letter, the words after it are read again, and introduce a name too.
  reading: Reading = if is_likely_letter(words, first) { :overlong } else { :whole }
  var names = List<Name>()
  for text in phrase.names {
    if phrase.is_any_number {
      one = with_last_word(text, singular)
      many = if one == text { with_last_word(text, plural) } else { copy text }
      names.push(Name { text: one })
      names.push(Name { text: many })
    } else {
      names.push(Name { text, reading })
      if words[first].text == "another" { names.push(Name { text: "other {text}" }) }
    }
  }

  names
}

// A phrase with no article can be new too, as in "comprising springs" or "made of steel".
fn bare_names(words: [Word], start: Int, phrase: Phrase) -> List<Name> {
  before = class_at(words, start - 1)
  if phrase.end == start or before == :auxiliary { return [] }

  // This leaves out the likes of "in contact" and "at rest".
  last = words[phrase.end - 1]
  if before == :preposition
      and last.class != :plural
      and not english.is_mass_noun(last.text)
      and word_at(words, start - 1) is not "of" | "with" | "from" | "for" {
    return []
  }

  var names = as_whole(phrase.names)
  if not may_begin_with_verb(words, start, phrase) { return names }

  var rest = Name { text: name_of(words[start + 1..phrase.end]) }
  if is_verb_likely(words, start) {
    // The series in "to upper and lower jaws" has no verb, so it's the rest that isn't a name.
    if phrase.series is none { names[0].reading = :overlong } else { rest.reading = :overlong }
  }

  names.push(rest)
  names
}

// A verb is unlikely to open a claim, and in "with locking pins" or "a pair of locking pins".
fn is_verb_likely(words: [Word], at: Int) -> Bool {
  before = word_at(words, at - 1)
  at > 0 and before != "with" and not (before == "of" and collectives.has(word_at(words, at - 2)))
}

// In "receiving data" and "to hold sheets", the first word is a verb.
fn may_begin_with_verb(words: [Word], start: Int, phrase: Phrase) -> Bool {
  phrase.end > start + 1
    and class_at(words, start - 1) != :verb
    and (words[start].class == :gerund or word_at(words, start - 1) == "to")
}

// It has to come straight after the article, so "the two steps of the ladder" is checked.
fn is_idiom(words: [Word], article: Int, end: Int) -> Bool {
  start = if word_at(words, article + 1) == "said" { article + 2 } else { article + 1 }
  name = name_of(words[start..end])
  next = word_at(words, end)
  idioms.has(name)
    or idiom_starts.has(word_at(words, start))
    or (next == "of" and idioms_before_of.has(name))
    or (next == "consisting" and name == "group")
}

// A hyphen counts as a space, apart from a sign such as the one in "the - terminal".
fn name_of(words: [Word]) -> Text {
  words
    .map(word => if word.class == :mark { copy word.text } else { word.text.replace("-", " ") })
    .join(" ")
}

fn with_last_word(name: Str, change: fn(Str) -> Text) -> Text {
  (start, last) = name.cut_last(' ')
  if last is some(word) { "{start} {change(word)}" } else { change(name) }
}
