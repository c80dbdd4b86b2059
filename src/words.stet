// Joins tokens into words such as "o-ring", "co2" and "(meth)acrylate", and finds where a noun
// phrase ends.
import unicode
import ./english { Class, can_be_verb, can_lead_name, class_of, is_mass_noun }
import ./source { Span, is_digits }
import ./tokens { Token, is_attached, span_of, text_at }

pub data Word { text: Text, class: Class, is_capital: Bool, span: Span }

pub fn join(tokens: [Token]) -> List<Word> {
  var words = List<Word>(), start = 0
  while start < tokens.size {
    var end = if has_bracketed_prefix(tokens, start) { start + 4 } else { start + 1 }
    is_lone = is_mark(tokens[end - 1])
    while not is_lone and continues_word(tokens, end) { end += 1 }
    text =
      tokens[start..end].map(token => if token.text == "—" { "-" } else { token.text[..] }).join("")
    class: Class = if is_lone and text != "'" { :mark } else { class_of(text) }
    words.push(Word {
      text,
      class,
      is_capital: tokens[start].is_capital,
      span: span_of(tokens, start, end),
    })

    start = end
  }

  words
}

// A subscript or superscript, as in "CO₂", is no claim's number, but it's part of a word.
fn is_mark(token: Token) -> Bool { token.kind == :mark and not is_digits(token.text) }

fn continues_word(tokens: [Token], at: Int) -> Bool {
  if not is_attached(tokens, at) or is_definite(tokens, at - 1) { return false }
  if not is_mark(tokens[at]) { return not is_definite(tokens, at) }
  if not is_between_words(tokens, at) or is_definite(tokens, at + 1) { return false }

  // A long dash is a bond in "Si—O", but mostly it sets off a clause.
  if tokens[at].text == "—" { return class_of(tokens[at + 1].text) is :noun | :number }
  tokens[at].text is "-" | "/" or (tokens[at].text == "." and tokens[at - 1].kind == :digits)
}

fn is_between_words(tokens: [Token], at: Int) -> Bool {
  [at, at + 1].all(each => is_attached(tokens, each))
    and [at - 1, at + 1].all(each => not is_mark(tokens[each]))
}

// "The" is a word of its own in "a/the pin" and "a jaw—the pin", but not in "over-the-air".
fn is_definite(tokens: [Token], at: Int) -> Bool {
  text_at(tokens, at) is "the" | "said"
    and not [at - 1, at + 1].all(
      each => text_at(tokens, each) == "-" and is_between_words(tokens, each)
    )
}

// Tells "(meth)acrylate" from a label with no space after it, as in "(b)water" or "(ii)water".
fn has_bracketed_prefix(tokens: [Token], at: Int) -> Bool {
  text_at(tokens, at) == "("
    and text_at(tokens, at + 2) == ")"
    and [1, 2, 3].all(step => is_attached(tokens, at + step))
    and [at + 1, at + 3].all(
      each => tokens[each].kind == :letters and not is_definite(tokens, each)
    )
    and tokens[at + 1].text.trim_chars(ascii_set("ivx")).size > 1
}

// Beyond either end, the text acts as a punctuation mark.
pub fn class_at(words: [Word], at: Int) -> Class { words.get(at)?.class else :mark }

pub fn word_at(words: [Word], at: Int) -> Str { words.get(at)?.text else "" }

// One capital letter alone in round brackets. `end` is the offset after them.
pub data Label { letter: Char, end: Size }

pub const words_in_label = 3  // Each of its brackets is a word.

pub fn label_at(words: [Word], at: Int) -> Label? {
  if word_at(words, at) != "(" or word_at(words, at + 2) != ")" { return none }
  [letter] = words[at + 1].text.char_list() else return none
  if not words[at + 1].is_capital { return none }
  Label { letter: unicode.upper_char(letter), end: words[at + 2].span.end }
}

// What the words before a phrase say about it. One that follows "a" is `singular`, so a word ending
// in s has to be its verb. One that follows "wherein the" is a `subject`, so a verb is due.
pub type Setting = singular | subject | other

// Returns the setting of the phrase whose article, or else whose first word, is at `at`.
pub fn setting_at(words: [Word], at: Int) -> Setting {
  if class_at(words, at) == :indefinite { return :singular }
  before = if word_at(words, at - 1) == "least" { at - 3 } else { at - 1 }  // Past "at least".
  if class_at(words, before) == :connective { :subject } else { :other }
}

// Returns the end of the noun phrase that begins at `start`, which is `start` if none does.
pub fn phrase_end(words: [Word], start: Int, setting: Setting) -> Int {
  if not class_at(words, start).is_content() { return start }
  end_after_noun(words, start + 1, setting)
}

// Returns the end of the name that begins at `start`, whatever kind of word is there.
pub fn name_end(words: [Word], start: Int, setting: Setting) -> Int {
  var last = start
  while not can_be_whole_name(words[last]) and can_lead_name(word_at(words, last + 1)) { last += 1 }
  if can_be_whole_name(words[last]) {
    end_after_noun(words, last + 1, setting)
  } else {
    phrase_end(words, last + 1, setting)
  }
}

// "A via" and "a can" are whole, but in "a through hole" the noun is yet to come.
fn can_be_whole_name(word: Word) -> Bool {
  word.class.is_content() or word.class == :auxiliary or word.text == "via"
}

// Returns the end of a phrase that already has the words before `from`.
pub fn end_after_noun(words: [Word], from: Int, setting: Setting) -> Int {
  var end = from
  while class_at(words, end).is_content() and not begins_predicate(words, end, setting) { end += 1 }

  end
}

// Returns whether a word says something about the phrase before it, and so isn't part of its name.
fn begins_predicate(words: [Word], at: Int, setting: Setting) -> Bool {
  before = words[at - 1].class
  if before is :modifier | :adverb | :participle { return false }  // The noun is yet to come.
  if before == :plural { return true }

  word = words[at]
  next = class_at(words, at + 1)
  match word.class {
    :adverb => true
    :participle => next is not :noun | :plural | :gerund  // But see "a spring loaded pin".
    :gerund => is_action(words, at, setting == :singular)
    :plural => setting == :singular or is_third_person(words, at, setting)
    _ if word.text is "input" | "output" | "set" | "cut" | "read" => word_at(words, at + 1) == "by"
    else => next.is_determiner() and can_be_verb(word.text)
  }
}

// Tells "a sensor measuring light" from "a light measuring unit" and "a wall paneling".
fn is_action(words: [Word], at: Int, is_singular: Bool) -> Bool {
  match class_at(words, at + 1) {
    :mark | :auxiliary | :verb => false
    :noun => is_mass_noun(words[at + 1].text)
    :plural => is_singular
    else => true
  }
}

// Tells "the spring presses on the lever" from "the spring clips are steel".
fn is_third_person(words: [Word], at: Int, setting: Setting) -> Bool {
  match class_at(words, at + 1) {
    :definite | :indefinite | :determiner | :noun | :plural | :modifier => true
    :auxiliary | :verb | :participle | :gerund => false
    _ if word_at(words, at + 1) == "of" => false
    :preposition | :adverb if setting == :subject and words[at].text.ends_with("s") => {
      not has_verb_ahead(words, at + 1)
    }
    else => can_be_verb(words[at].text)
  }
}

// Returns whether the rest of a clause has a word that could be its verb.
fn has_verb_ahead(words: [Word], start: Int) -> Bool {
  var at = start
  while class_at(words, at) is not :mark | :connective | :conjunction {
    word = words[at]
    if word.class is :auxiliary | :verb and not word.text.ends_with("ing") { return true }
    if word.class == :noun and class_at(words, at + 1).is_determiner() { return true }
    at += 1
  }

  false
}
