// Reads the words around a reference's numbers: those that lead up to "claim", a number's label,
// and those that join a list or a range. It doesn't judge whether a figure is a claim's number.
import ./english { claim_words, range_words }
import ./tokens { Token, is_number, skip_any, skip_back, skip_words, text_at }

// This counts the tokens of "the said immediately above-mentioned patent claim".
const max_lead_size = 8

// How a list begins: "claim 1", "claim No. 1" or "claim (1)". Its later numbers can be written the
// same way, but the 2 in "(1) the clamp of claim 1 and (2) a box" is no claim.
pub type Labeling = bare | labeled | bracketed

pub type Direction = earlier | later

// The words that lead up to "claim", as in "either of the two preceding claims". `start` is the
// index of the first, and `article` is the offset of "the".
pub data Lead {
  start: Int,
  floor: Size,  // The offset where the reference before it ends.
  is_choice: Bool = false,
  article: Size? = none,
  count: Int? = none,
  direction: Direction? = none,
}

const kinds_of_claim: List<Text> = ["patent"]
const number_labels: List<Text> = ["no .", "nos .", "no", "nos", "numbers", "number", "#"]
const separators: List<Text> = [",", "or", "and", "/", "&"]

// In each list of wordings, one comes before any shorter one that's part of it.
const earlier_words: List<Text> = [
  "preceding", "previous", "foregoing", "above", "prior", "earlier", "aforementioned",
  "aforesaid", "above - mentioned", "above mentioned", "abovementioned",
]

const later_words: List<Text> = ["following", "next", "subsequent", "succeeding", "later", "below"]

pub const nearness_words: List<Text> = ["immediately", "directly", "last", "next"]
const counts: List<Text> = ["two", "three", "four", "five", "six", "seven", "eight", "nine", "ten"]
const articles: List<Text> = ["the said", "the", "said"]

const choices: List<Text> = [
  "one or more of", "at least one of", "any one of", "any of", "one of", "either of",
]

const indefinite_choices: List<Text> = ["any one", "any", "an", "a"]

// Returns whether a token is one of the words of "claim" or "patent claim".
pub fn is_in_claim_noun(tokens: [Token], at: Int) -> Bool {
  claim_words.has(text_at(tokens, skip_any(tokens, at, kinds_of_claim) else at))
}

// Reads backward from `claim_at`, which is where "claim" is.
pub fn read_lead(tokens: [Token], claim_at: Int, floor: Size) -> Lead {
  var lead = Lead { start: claim_at, floor }
  _ = lead.extend(tokens, kinds_of_claim)
  lead.extend_by_count(tokens)
  if lead.extend(tokens, earlier_words) {
    lead.direction = :earlier
  } else if lead.extend(tokens, later_words) {
    lead.direction = :later
  }

  if lead.direction is not none {
    _ = lead.extend(tokens, nearness_words)
    lead.extend_by_count(tokens)
  }

  if lead.extend(tokens, articles) { lead.article = tokens[lead.start].span.start }
  lead.is_choice = lead.extend(tokens, choices)
    or (lead.article is none and lead.extend(tokens, indefinite_choices))
  lead
}

// Takes in one of the wordings, if it comes just before.
fn Lead.extend(edit self, tokens: [Token], wordings: [Text]) -> Bool {
  start = skip_back(tokens, @start, wordings) else return false
  if tokens[start].span.start < @floor { return false }
  @start = start
  true
}

fn Lead.extend_by_count(edit self, tokens: [Token]) {
  if @extend(tokens, counts) {
    @count = counts.find(tokens[@start].text).map(index => index + 2)
  }
}

// Reads what's between "claim" and its number, which it returns the index of.
pub fn read_label(tokens: [Token], start: Int) -> (Labeling, Int) {
  at = skip_words(tokens, start, "( s )") else start
  if skip_any(tokens, at, number_labels) is some(next) { return (:labeled, next) }
  if text_at(tokens, at) == "(" { (:bracketed, at + 1) } else { (:bare, at) }
}

// Skips all that's between two numbers of a list, given a way to skip the words that join them.
fn skip_gap(tokens: [Token], at: Int, labeling: Labeling, skip_joiner: fn(Int) -> Int?) -> Int? {
  if labeling == :bracketed and text_at(tokens, at) == ")" {
    return skip_words(tokens, try skip_joiner(at + 1), "(")
  }

  next = try skip_joiner(at)
  if labeling == :labeled { skip_any(tokens, next, number_labels) else next } else { next }
}

// Returns where a list could go on, after an item that ends at `end`.
pub fn find_next_item(tokens: [Token], end: Int, labeling: Labeling) -> Int? {
  next = try skip_gap(tokens, end, labeling, at => skip_separators(tokens, at))
  is_item = is_number(tokens, next) or skip_words(tokens, next, "[ deleted ]") is not none
  if is_item { next } else { none }
}

fn skip_separators(tokens: [Token], at: Int) -> Int? {
  var next = at
  while separators.has(text_at(tokens, next)) { next += 1 }
  if next > at { next } else { none }
}

// Returns where the second number is, if a range could begin with the number at `at`.
pub fn find_range_end(tokens: [Token], at: Int, labeling: Labeling) -> Int? {
  if find_named_end(tokens, at) is some((_, end)) { return end }
  end = try (skip_gap(tokens, at + 1, labeling, start => skip_any(tokens, start, range_words))
    else skip_range_word(tokens, at))

  if is_number(tokens, end) { end } else { none }
}

// If a range from the number at `at` ends in words such as "the patent claim No. 4", returns how
// that end is labeled and where its number is.
pub fn find_named_end(tokens: [Token], at: Int) -> (Labeling, Int)? {
  start = try skip_range_word(tokens, at)
  noun = start + try tokens[start..].first_items(max_lead_size)
    .find_where(token => claim_words.has(token.text))
  lead = read_lead(tokens, noun, tokens[start].span.start)
  if lead.start != start or lead.is_choice or lead.count is not none { return none }

  (labeling, end) = read_label(tokens, noun + 1)
  if is_number(tokens, end) { (labeling, end) } else { none }
}

// Returns the index after the range word that follows the number at `at`, or its brackets.
fn skip_range_word(tokens: [Token], at: Int) -> Int? {
  skip_any(tokens, if is_in_brackets(tokens, at) { at + 2 } else { at + 1 }, range_words)
}

pub fn is_in_brackets(tokens: [Token], at: Int) -> Bool {
  text_at(tokens, at - 1) == "(" and text_at(tokens, at + 1) == ")"
}
