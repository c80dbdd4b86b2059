// Finds where a claim's text refers to other claims.
import ./english { claim_words, range_words }
import ./figures { has_hyphenated_ending, has_unit, is_amount, is_in_name, skip_rest_of_figure }
import ./source { Span, Unreadable, claim_number }
import ./tokens {
  Token, is_joined_by, is_number, skip_any, skip_back, skip_words, span_of, text_at,
}

pub const max_references = 256

// Renumbering writes this in place of the number of a claim that's gone.
pub const deleted_marker = "[deleted]"

// The claim numbers from `first` to `last`, including both.
pub data Range { first: Int, last: Int }

// An `unread` word or figure only looks like a reference. It's reported, and points at nothing.
pub type Target = numbers(Range) | any_preceding | any_following | marked_deleted | unread(Unread)

pub type Unread = word | figure

// "claim 1 or 3 to 5" has two references, whose spans are "1" and "3 to 5". One that's in words,
// such as "any preceding claim", spans all of its words. In "the above claims 1 to 3", `article`
// is the offset of "the", and `noun` is that of "claims". A reference `is_crowded` if the words
// beside it could be misread once it ends in a lone number, as those of "any preceding claim and 2
// bolts" could.
pub data Reference {
  span: Span,
  target: Target,
  is_in_words: Bool = false,
  is_crowded: Bool = false,
  article: Size? = none,
  noun: Size? = none,
}

pub fn Reference.is_read(self) -> Bool { @target is not :unread(_) }

// How a list begins: "claim 1", "claim No. 1" or "claim (1)". Its later numbers can be written the
// same way, but the 2 in "(1) the clamp of claim 1 and (2) a box" is no claim.
type Labeling = bare | labeled | bracketed

type Direction = earlier | later

// The words that lead up to "claim", as in "either of the two preceding claims". `start` is the
// index of the first, and `article` is the offset of "the".
type Lead {
  start: Int,
  floor: Size,  // The offset where the reference before it ends.
  is_choice: Bool = false,
  article: Size? = none,
  count: Int? = none,
  direction: Direction? = none,
}

const number_labels: List<Text> = ["no .", "nos .", "no", "nos", "numbers", "number", "#"]
const separators: List<Text> = [",", "or", "and", "/", "&"]

// In each list of wordings, one comes before any shorter one that's part of it.
const earlier_words: List<Text> = [
  "preceding", "previous", "foregoing", "above", "prior", "earlier", "aforementioned",
  "aforesaid", "above - mentioned", "above mentioned", "abovementioned",
]

const later_words: List<Text> = ["following", "next", "subsequent", "succeeding", "later", "below"]

const nearness_words: List<Text> = ["immediately", "directly", "last", "next"]
const counts: List<Text> = ["two", "three", "four", "five", "six", "seven", "eight", "nine", "ten"]
const articles: List<Text> = ["the said", "the", "said"]

const choices: List<Text> = [
  "one or more of", "at least one of", "any one of", "any of", "one of", "either of",
]

const indefinite_choices: List<Text> = ["any one", "any", "an", "a"]

// Only these can lie between a reference and a figure that's reported for following it.
const gap_words: List<Text> = [
  ",",
  ";",
  "(",
  "[",
  "\{",
  "or",
  "and",
  "of",
  "alternatively",
  "optionally",
  "preferably",
]

// Returns the references in the text of claim `own`, in order, with those that aren't read. If the
// patent `is_about_claims`, a "claim" with no number is an ordinary noun.
pub fn find(tokens: [Token], own: Int, is_about_claims: Bool = false) -> List<Reference>
    fails Unreadable {
  var found = List<Reference>(), at = 0
  while at < tokens.size {
    if not claim_words.has(tokens[at].text) {
      at += 1
      continue
    }

    count = found.size
    lead = read_lead(tokens, at, found.last()?.span.end else 0)
    if read_list(tokens, at + 1, edit found) is some(end) {
      found[count].article = lead.article
      found[count].noun = tokens[at].span.start
      at = end
    } else if is_about_claims {
      at += 1
      continue
    } else if read_words(tokens, at, lead, own, edit found) is some(end) {
      at = end
    } else {
      if not is_hyphenated(tokens, at) { found.push(unread_at(tokens, at, :word)) }
      at += 1
      continue
    }

    if find_stray_figure(tokens, at) is some(figure) {
      found.push(unread_at(tokens, figure, :figure))
    }
  }

  if found.count(reference => reference.is_read()) > max_references {
    fail Unreadable { message: "claim {own} has more than {max_references} references" }
  }

  found
}

fn unread_at(tokens: [Token], at: Int, what: Unread) -> Reference {
  Reference { span: tokens[at].span, target: :unread(what) }
}

// "Claim-3" doesn't count, since it could be a reference.
fn is_hyphenated(tokens: [Token], at: Int) -> Bool {
  has_hyphenated_ending(tokens, at)
    or (is_joined_by(tokens, at - 1, "-") and tokens[at - 2].kind != :mark)
}

// Returns where a figure could be more of the reference that ends at `end`, as in "claim 1 (or 3)".
fn find_stray_figure(tokens: [Token], end: Int) -> Int? {
  var at = end
  while gap_words.has(text_at(tokens, at)) { at += 1 }
  if not is_number(tokens, at) { return none }

  is_alone =
    text_at(tokens, at - 1) is "(" | "[" | "\{" and text_at(tokens, at + 1) is ")" | "]" | "}"
  last = skip_rest_of_figure(tokens, at, [",", "/"]) - 1
  if is_alone or is_in_name(tokens, last) or is_amount(tokens, last) { none } else { at }
}

// Reads backward from `claim_at`, which is where "claim" is.
fn read_lead(tokens: [Token], claim_at: Int, floor: Size) -> Lead {
  var lead = Lead { start: claim_at, floor }
  _ = lead.extend(tokens, ["patent"])
  lead.extend_by_count(tokens)
  if lead.extend(tokens, earlier_words) {
    lead.direction = :earlier
  } else if lead.extend(tokens, later_words) {
    lead.direction = :later
  }

  if lead.direction is not none {
    _ = lead.extend(tokens, nearness_words)
    lead.extend_by_count(tokens)
  }

  if lead.extend(tokens, articles) { lead.article = tokens[lead.start].span.start }
  lead.is_choice = lead.extend(tokens, choices)
    or (lead.article is none and lead.extend(tokens, indefinite_choices))
  lead
}

// Takes in one of the wordings, if it comes just before.
fn Lead.extend(edit self, tokens: [Token], wordings: [Text]) -> Bool {
  start = skip_back(tokens, @start, wordings) else return false
  if tokens[start].span.start < @floor { return false }
  @start = start
  true
}

fn Lead.extend_by_count(edit self, tokens: [Token]) {
  if @extend(tokens, counts) {
    @count = counts.find(tokens[@start].text).map(index => index + 2)
  }
}

// Reads a list such as "1, 2 or 4 to 6", and returns the index after it.
fn read_list(tokens: [Token], start: Int, edit found: List<Reference>) -> Int? fails Unreadable {
  (labeling, first) = read_label(tokens, skip_words(tokens, start, "( s )") else start)
  var end = try read_item(tokens, first, labeling, edit found)
  loop {
    next = find_next_item(tokens, end, labeling) else break
    if text_at(tokens, start - 1) == "claim" and is_count(tokens, next, next + 1) { break }
    end = read_item(tokens, next, labeling, edit found) else break
    if text_at(tokens, start - 1) == "claim" and is_count(tokens, next, end) {
      found[found.size - 1].is_crowded = true
    }
  }

  if labeling == :bracketed { skip_words(tokens, end, ")") else end } else { end }
}

fn read_label(tokens: [Token], at: Int) -> (Labeling, Int) {
  if skip_any(tokens, at, number_labels) is some(next) { return (:labeled, next) }
  if text_at(tokens, at) == "(" { (:bracketed, at + 1) } else { (:bare, at) }
}

// Skips all that's between two numbers of a list, given a way to skip the words that join them.
fn skip_gap(tokens: [Token], at: Int, labeling: Labeling, skip_joiner: fn(Int) -> Int?) -> Int? {
  if labeling == :bracketed and text_at(tokens, at) == ")" {
    return skip_words(tokens, try skip_joiner(at + 1), "(")
  }

  next = try skip_joiner(at)
  if labeling == :labeled { skip_any(tokens, next, number_labels) else next } else { next }
}

// Returns where a list would go on, after an item that ends at `end`.
fn find_next_item(tokens: [Token], end: Int, labeling: Labeling) -> Int? {
  next = try skip_gap(tokens, end, labeling, at => skip_separators(tokens, at))
  if skip_words(tokens, next, "[ deleted ]") is not none { return next }
  if not is_number(tokens, next) { return none }

  // In "No. 2-No. 4", the "2-No" isn't a name like "2-propanol".
  is_range = find_range_end(tokens, next, labeling) is not none
  if is_range { return next }
  if is_quantity(tokens, next) or begins_name(tokens, next, labeling) { none } else { next }
}

fn skip_separators(tokens: [Token], at: Int) -> Int? {
  var next = at
  while separators.has(text_at(tokens, next)) { next += 1 }
  if next > at { next } else { none }
}

fn read_item(tokens: [Token], at: Int, labeling: Labeling, edit found: List<Reference>) -> Int?
    fails Unreadable {
  if skip_words(tokens, at, "[ deleted ]") is some(end) {
    found.push(Reference { span: span_of(tokens, at, end), target: :marked_deleted })
    return end
  }

  // "From" only begins a range, and is part of it, so that it goes if the range is rewritten.
  first_at = skip_words(tokens, at, "from") else at
  if not is_number(tokens, first_at) { return none }
  last_at = find_range_end(tokens, first_at, labeling) else first_at
  if at < first_at and last_at == first_at { return none }

  (one, other) = (claim_number(tokens[first_at].text), claim_number(tokens[last_at].text))
  range = Range { first: min(one, other), last: max(one, other) }
  found.push(Reference {
    span: span_of(tokens, at, last_at + 1),
    target: :numbers(range),
    is_crowded: last_at > at
      and find_number_after_range_word(tokens, last_at, labeling) is not none,
  })

  last_at + 1
}

// If the number at `at` begins a range, returns the index of the number that ends it.
fn find_range_end(tokens: [Token], at: Int, labeling: Labeling) -> Int? {
  end = try find_number_after_range_word(tokens, at, labeling)
  if is_measure(tokens, end) or begins_name(tokens, end, labeling) { none } else { end }
}

fn find_number_after_range_word(tokens: [Token], at: Int, labeling: Labeling) -> Int? {
  end = try skip_gap(tokens, at + 1, labeling, start => {
    next = try skip_any(tokens, start, range_words)
    skip_any(tokens, next, claim_words) else next
  })

  if is_number(tokens, end) { end } else { none }
}

// In "the alloy of claim 1, 5 to 10% of which is tin", the list ends at the comma. But
// "heating the alloy of claim 1 or 2 to 100 degrees" offers a second claim.
fn is_quantity(tokens: [Token], at: Int) -> Bool {
  if is_offered(tokens, at) and text_at(tokens, at + 1) is "to" | "up" { return false }
  is_measure(tokens, at)
    or (skip_any(tokens, at + 1, range_words) is some(end) and is_measure(tokens, end))
}

// Returns whether a list's later number comes after "or" or a label.
fn is_offered(tokens: [Token], at: Int) -> Bool {
  before = text_at(tokens, at - 1)
  before == "or" or not separators.has(before)
}

// "Claim 1 and 2 bolts" counts bolts, but "claim 1 or 2 supports a shelf" offers a second claim.
fn is_count(tokens: [Token], start: Int, end: Int) -> Bool {
  next = text_at(tokens, end)
  not is_offered(tokens, start) and next != "claims" and english.class_of(next) == :plural
}

// Returns whether a number begins something like "100 degrees", "2.5" or "2-propanol".
fn is_measure(tokens: [Token], at: Int) -> Bool { is_number(tokens, at) and has_unit(tokens, at) }

// Returns whether a figure begins a name such as "1,3-butadiene" or "2,2'-bipyridine".
fn begins_name(tokens: [Token], at: Int, labeling: Labeling) -> Bool {
  // A list that has come this far wasn't a name at its second figure. Looking ahead again from each
  // one would make a long list slow.
  if is_comma_in_figures(tokens, at - 1) and is_comma_in_figures(tokens, at - 3) { return false }

  last = skip_rest_of_figure(tokens, at, [","]) - 1
  has_hyphenated_ending(tokens, last)
    and find_number_after_range_word(tokens, last, labeling) is none
}

fn is_comma_in_figures(tokens: [Token], at: Int) -> Bool {
  is_joined_by(tokens, at, ",") and is_number(tokens, at - 1) and is_number(tokens, at + 1)
}

// Reads a reference such as "any preceding claim" or "the claim above", given where "claim" is.
// Returns the index after it.
fn read_words(tokens: [Token], at: Int, lead: Lead, own: Int, edit found: List<Reference>) -> Int? {
  after_claim = skip_words(tokens, at + 1, "( s )") else at + 1
  last = skip_any(tokens, after_claim, nearness_words) else after_claim
  (direction, end): (Direction, Int) = match text_at(tokens, last) {
    "above" => (:earlier, last + 1)
    "below" => (:later, last + 1)
    else => (try lead.direction, after_claim)
  }

  is_singular = tokens[at].text == "claim" and after_claim == at + 1
  count = if lead.article is none {
    none
  } else if is_singular and not lead.is_choice {
    1
  } else {
    lead.count
  }

  target: Target = match (direction, count) {
    (:earlier, some(size)) => :numbers(Range { first: own - size, last: own - 1 })
    (:later, some(size)) => :numbers(Range { first: own + 1, last: own + size })
    (:earlier, none) => :any_preceding
    (:later, none) => :any_following
  }

  start = lead.start
  is_crowded = find_next_item(tokens, end, :bare) is not none
    or find_number_after_range_word(tokens, end - 1, :bare) is not none
    or has_unit(tokens, end - 1)
    or begins_name(tokens, end - 1, :bare)
    or (skip_back(tokens, start, range_words) is some(word) and may_end_reference(tokens, word - 1))
  found.push(Reference { span: span_of(tokens, start, end), target, is_in_words: true, is_crowded })
  end
}

fn may_end_reference(tokens: [Token], at: Int) -> Bool {
  is_number(tokens, at) or text_at(tokens, at) is "claim" | "claims" | "above" | "below" | ")"
}
