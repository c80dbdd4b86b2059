// Decides whether a figure is a claim's number. A reference's first number always is, and so is one
// with a "claim" of its own. `judge` decides for any other figure in a list or a range, and
// `is_worth_reporting` for one that only comes soon after a reference.
import ./english { can_be_verb, claim_words, class_of, is_article, range_words, word_set }
import ./tokens { Token, is_attached, is_joined_by, is_number, skip_any, skip_words, text_at }
import ./wording { Labeling, find_range_end }

// An `amount` is a measure, a count or part of a name, and is passed over. An `unclear` figure may
// be an amount or a claim, and is reported. `end` is the index after their figures.
pub type Meaning = claim_number | amount(end: Int) | unclear(end: Int)

// What joins a figure to the number before it.
pub type Link =
  | opening      // There's no such number.
  | choice       // "claim 2 or 3", or a label, as in "claim No. 2 and No. 3"
  | comma        // "claim 2, 3"
  | addition     // "claim 2 and 3", or the same with "&" or "/"
  | range        // "claims 2 to 3", "claim 2-3" or "claim 1 or 2 to 3"
  | loose_range  // "claim 2 to 3", where the "to" may only say where something goes

// Where a figure stands, in a list that `is_singular` if it follows "claim". The figure
// `is_awaited` if the list would be unfinished without it, as "claims 2 and" would.
pub data Slot { link: Link, labeling: Labeling, is_singular: Bool, is_awaited: Bool = false }

// This is the slot of the number in "claims 2".
pub const plain_slot: Slot = Slot { link: :opening, labeling: :bare, is_singular: false }

// Returns the slot of the same list's item at `at`. The list `is_open` if it ends in a lone number,
// and has yet to have "and" or "or".
pub fn Slot.of_item(self, tokens: [Token], at: Int, is_open: Bool) -> Slot {
  link: Link = match text_at(tokens, at - 1) {
    "," => :comma
    "and" | "&" | "/" => :addition
    else => :choice
  }

  Slot { ..self, link, is_awaited: is_open and link == :addition and not @is_singular }
}

// Returns the slot of the end of a range that begins in this one. The range `is_worded` if it has a
// word such as "to". Only a list's first range can be loose, since a later one has been judged as a
// whole already.
pub fn Slot.of_range_end(self, is_worded: Bool) -> Slot {
  is_loose = @link == :opening and @is_singular and is_worded
  Slot { ..self, link: if is_loose { :loose_range } else { :range }, is_awaited: true }
}

// After the singular "claim" and "and" or a comma, a new part is as likely as another claim.
fn Slot.is_added(self) -> Bool { @is_singular and @link is :comma | :addition }

// Where a claim is due, a figure is likelier to be one than to be an amount.
fn Slot.is_claim_due(self) -> Bool { not @is_added() and @link != :loose_range }

// A figure before one of these is never reported, so none should be a likely verb.
const units: Set<Text> = word_set("""
  % ‰ percent wt vol ppm ppb phr parts times equivalents mol mmol moles
  ° °c °f oc degrees kelvin
  nm μm mm cm m km microns nanometers micrometers millimeters centimeters inch inches ft feet
  μg mg g kg gram grams milligrams kilograms lb lbs oz ounces tons
  μl ml l cc liter liters litre litres milliliters gallons cup cups
  bar mbar psi pa kpa mpa gpa atm torr hz khz mhz ghz rpm mv v kv volts ma kw watts
  ms sec seconds min minutes hr hour hours days weeks months years
  """)

// These say what a unit measures, as in "3 weight percent".
const bases: Set<Text> = word_set("weight mass volume mole molar atom atomic")

const longer_units: List<Text> = ["per cent", "at %", "at . %"]
const dimensions: Set<Text> = word_set("long wide thick high deep tall")
const open_ends: List<Text> = ["or more", "or less", "or fewer"]

// These look like nouns, but often follow a claim's number.
const closing_words: Set<Text> = word_set("inclusive hereof hereinabove supra alone plus et")

const punctuation: Set<Text> = word_set(`, . ; : ! ? ( ) [ ] { } - — ~ / & ' “`)

const approximations: List<Text> = ["about", "approximately", "less than", "at most"]

// Judges a later figure of a list or a range. The 3 in "claim 2 and 3 or 4 grams" is in doubt for
// the words after the 4.
pub fn judge(tokens: [Token], at: Int, slot: Slot) -> Meaning {
  meaning = judge_with_range(tokens, at, slot)
  if meaning != :claim_number or slot.link is not :comma | :addition { return meaning }

  last = last_of_number(tokens, find_high_end(tokens, at) else at)
  if text_at(tokens, last + 1) != "or" or not is_number(tokens, last + 2) { return meaning }

  // After "and", the "or" doesn't show that a claim is due, as it does in "claim 2, 3 or 4".
  is_after_and = slot.link == :addition and slot.is_singular
  other = if is_after_and { slot } else { Slot { ..slot, link: :choice } }
  match judge_with_range(tokens, last + 2, other) {
    :claim_number => :claim_number
    :amount(end) | :unclear(end) => :unclear(end)
  }
}

// Judges a figure together with the other end of any range that it begins.
fn judge_with_range(tokens: [Token], at: Int, slot: Slot) -> Meaning {
  if begins_name(tokens, at, slot.labeling) {
    return :amount(skip_rest_of_figure(tokens, at, [","]))
  }

  if find_high_end(tokens, at) is some(high) { return judge_low_end(tokens, at, high, slot) }

  // In "No. 2-No. 4", the "2-No" isn't a name like "2-propanol".
  if find_range_end(tokens, last_of_number(tokens, at), slot.labeling) is not none {
    return :claim_number
  }

  judge_by_next_words(tokens, at, slot)
}

// In "the alloy of claim 1, 5 to 10% of which is tin", the list ends at the comma. But
// "heating the alloy of claim 1 or 2 to 100 degrees" offers a second claim.
fn judge_low_end(tokens: [Token], at: Int, high: Int, slot: Slot) -> Meaning {
  if slot.link is :choice | :range and text_at(tokens, at + 1) is "to" | "up" {
    return :claim_number
  }

  // In "claims 4 and 5 to 1,3-butadiene", the name ends no range.
  is_name = begins_name(tokens, high, slot.labeling) and not is_hyphenated_to_name(tokens, high)
  if is_name and slot.is_claim_due() and last_of_number(tokens, at) == at { return :claim_number }

  match judge_by_next_words(tokens, high, slot) {
    :claim_number => :claim_number
    :amount(end) if is_plainly_amount(tokens, end - 1) and not slot.is_awaited => :amount(end)
    :amount(end) | :unclear(end) => :unclear(end)
  }
}

// A measure or part of a name is an amount anywhere, and a count is one unless a claim is due. A
// figure is in doubt if what follows it could be a unit or something that's counted.
fn judge_by_next_words(tokens: [Token], at: Int, slot: Slot) -> Meaning {
  last = last_of_number(tokens, at)
  start = skip_any(tokens, last + 1, open_ends) else last + 1
  is_due = slot.is_claim_due()
  is_counted = is_count(tokens, start, slot)
  if is_plainly_amount(tokens, start - 1)
      or is_in_name(tokens, last)
      or (is_counted and not is_due) {
    // The 3 in "3,5 %" could still be a claim.
    is_whole = last == at or is_thousands(tokens, last)
    return if is_whole { :amount(last + 1) } else { :unclear(last + 1) }
  }

  // "Or more" goes with an amount, but not in "claim 1 or 2 or more preferably claim 3".
  if is_counted
      or (start > last + 1 and class_of(text_at(tokens, start)) != :adverb)
      or looks_like_unit(tokens, start)
      or (not is_due and may_be_counted(tokens, start, slot)) {
    :unclear(last + 1)
  } else {
    :claim_number
  }
}

// Returns whether the words from `start` on could make an amount of a claim's number, if one were
// written just before them.
pub fn would_cast_doubt(tokens: [Token], start: Int) -> Bool {
  begins_name(tokens, start - 1, :bare)
    or judge_by_next_words(tokens, start - 1, plain_slot) != :claim_number
}

// Returns whether a figure that no list reaches could be a claim's number, as the 3 in "claim 1
// (or 3)" could. It's never read as one, so it's judged more simply than a list's figure. No list
// needs any of its digits, so it takes all that commas or slashes join, where `last_of_number` has
// to leave "2,3,4" to the list. And no link has made a claim likely, so any words that reach a unit
// or a plural make it an amount, even "holding pins".
pub fn is_worth_reporting(tokens: [Token], at: Int) -> Bool {
  is_alone_in_brackets =
    text_at(tokens, at - 1) is "(" | "[" | "\{" and text_at(tokens, at + 1) is ")" | "]" | "}"
  last = skip_rest_of_figure(tokens, at, [",", "/"]) - 1
  not (is_alone_in_brackets or is_in_name(tokens, last) or begins_measure_or_count(tokens, last))
}

// This takes in "5 to 10% tin", "5 weight percent", "2 or more fillers" and "2 coil springs".
fn begins_measure_or_count(tokens: [Token], at: Int) -> Bool {
  other = skip_any(tokens, at + 1, range_words) else skip_words(tokens, at + 1, "or") else at
  last = if is_number(tokens, other) or text_at(tokens, other) == "more" { other } else { at }
  if is_plainly_amount(tokens, at) or is_plainly_amount(tokens, last) { return true }

  start = skip_words(tokens, last + 1, "further") else last + 1
  reaches_counted_noun(tokens, start, tokens[last].text == "1")
}

// Returns where the second figure is in "3-4" or "1,000 to about 2,000".
fn find_high_end(tokens: [Token], at: Int) -> Int? {
  next = try skip_any(tokens, last_of_number(tokens, at) + 1, range_words)
  high = skip_any(tokens, next, approximations) else next
  if is_number(tokens, high) { high } else { none }
}

// Returns the last figure of what could be one number, such as "1,000,000", "3,5" or "3/4".
fn last_of_number(tokens: [Token], at: Int) -> Int {
  var last = at

  // Looking ahead again from each group would make a long list slow.
  if not is_thousands(tokens, at) {
    while is_thousands(tokens, last + 2) { last += 2 }
  }

  has_part =
    [",", "/"].any(mark => is_joined_by(tokens, at + 1, mark)) and is_number(tokens, at + 2)
  if last == at and has_part { at + 2 } else { last }
}

fn is_thousands(tokens: [Token], at: Int) -> Bool {
  is_joined_by(tokens, at - 1, ",") and is_number(tokens, at) and tokens[at].text.size == 3
}

// Returns the index after a figure such as the one in "1,000 ppm", "1/2 mol" or "2,2'-bipyridine".
fn skip_rest_of_figure(tokens: [Token], at: Int, joiners: [Str]) -> Int {
  var end = at + 1
  loop {
    if is_prime(tokens, end) {
      end += 1
    } else if joiners.any(mark => is_joined_by(tokens, end, mark)) and is_number(tokens, end + 1) {
      end += 2
    } else {
      return end
    }
  }
}

fn is_prime(tokens: [Token], at: Int) -> Bool {
  text_at(tokens, at) is "'" | "′" and is_attached(tokens, at)
}

// Returns whether a figure begins a name such as "1,3-butadiene" or "2,2'-bipyridine".
fn begins_name(tokens: [Token], at: Int, labeling: Labeling) -> Bool {
  // A list that has come this far wasn't a name at its second figure. Looking ahead again from each
  // one would make a long list slow.
  if is_comma_in_figures(tokens, at - 1) and is_comma_in_figures(tokens, at - 3) { return false }

  last = skip_rest_of_figure(tokens, at, [","]) - 1
  is_hyphenated_to_name(tokens, last) and find_range_end(tokens, last, labeling) is none
}

fn is_comma_in_figures(tokens: [Token], at: Int) -> Bool {
  is_joined_by(tokens, at, ",") and is_number(tokens, at - 1) and is_number(tokens, at + 1)
}

// Returns whether a figure runs on into a name, as in "1H-indole" or "2-(methylamino)ethanol". The
// one in "claim 3comprising" only lacks a space.
fn is_in_name(tokens: [Token], last: Int) -> Bool {
  next = last + 1
  (is_attached(tokens, next) and (is_noun(tokens, next) or is_letter(tokens[next])))
    or is_hyphenated_to_name(tokens, last)
}

fn is_hyphenated_to_name(tokens: [Token], last: Int) -> Bool {
  has_hyphenated_ending(tokens, last)
    or (is_joined_by(tokens, last + 1, "-") and tokens[last + 2].text is "(" | "[")
}

// The dash in "claim 3-wherein" only sets off a clause.
pub fn has_hyphenated_ending(tokens: [Token], at: Int) -> Bool {
  is_joined_by(tokens, at + 1, "-")
    and tokens[at + 2].kind == :letters
    and class_of(tokens[at + 2].text) != :connective
}

// Returns whether what comes straight after a figure settles that it's an amount, as in "100
// degrees", "2.5" or "2-propanol".
fn is_plainly_amount(tokens: [Token], at: Int) -> Bool {
  has_decimals = is_joined_by(tokens, at + 1, ".") and is_number(tokens, at + 2)
  has_unit(tokens, at) or has_decimals or has_hyphenated_ending(tokens, at)
}

// Returns whether a known unit follows a figure, as in "100 degrees" or "3 mass%".
fn has_unit(tokens: [Token], at: Int) -> Bool {
  unit = if bases.has(text_at(tokens, at + 1)) { at + 2 } else { at + 1 }
  units.has(text_at(tokens, unit)) or skip_any(tokens, unit, longer_units) is not none
}

// Returns whether the words from `start` on reach a unit or a plural, or any noun if the count
// `is_one`.
fn reaches_counted_noun(tokens: [Token], start: Int, is_one: Bool) -> Bool {
  for index, token in tokens[start..] {
    if index > 0 and is_joined_by(tokens, start + index, "-") { continue }
    class = class_of(token.text)
    if token.kind != :letters or not class.is_content() or claim_words.has(token.text) { break }
    if units.has(token.text) or (class == :noun and is_one) { return true }

    // In "3 holds a pin", the plural is a verb.
    has_object = is_article(text_at(tokens, start + index + 1))
    if class == :plural { return not (has_object and can_be_verb(token.text)) }
  }

  false
}

// Returns whether the words from `after` on are counted, and don't begin with what may be a verb,
// as "hold pins" and "holding pins" do.
fn is_count(tokens: [Token], after: Int, slot: Slot) -> Bool {
  start = skip_words(tokens, after, "further") else after
  is_one = not slot.is_claim_due() and tokens[after - 1].text == "1"
  is_noun(tokens, start)
    and not may_be_verb(tokens, start, slot)
    and reaches_counted_noun(tokens, start, is_one)
}

fn may_be_verb(tokens: [Token], at: Int, slot: Slot) -> Bool {
  word = tokens[at].text
  if class_of(word) != :plural { return can_be_verb(word) }
  if slot.is_added() or text_at(tokens, at + 1) == "of" { return false }

  // Compare "claim 2 or 3 dissolves in water" with "claim 2 or 3 bolts."
  goes_on = tokens.get(at + 1)?.kind != :mark
    and class_of(text_at(tokens, at + 1)) is not :conjunction | :participle | :gerund
  not slot.is_singular or slot.link == :loose_range or can_be_verb(word) or goes_on
}

// This puts any figure in doubt, as in "400 K", "3 in.", "3' UTR", "3:1", "3 1/2" or "3- or 4-ply".
fn looks_like_unit(tokens: [Token], at: Int) -> Bool {
  token = tokens.get(at) else return false
  next = text_at(tokens, at + 1)
  if is_prime(tokens, at) { return next != "s" }

  match token.text {
    "a" => token.is_capital
    "in" => next == "of" or is_attached(tokens, at) or is_attached(tokens, at + 1)
    ":" => is_joined_by(tokens, at, ":") and is_number(tokens, at + 1)
    "-" => is_attached(tokens, at) and next is "or" | "and" | "to" | ","
    _ if token.kind == :digits => is_joined_by(tokens, at + 1, "/")
    else => is_letter(token) and skip_any(tokens, at, ["e . g", "i . e"]) is none
  }
}

// Returns whether what begins at `start` could be a unit or a part at all, even an unknown one.
fn may_be_counted(tokens: [Token], start: Int, slot: Slot) -> Bool {
  first = tokens.get(start) else return false
  if first.text == "in" { return dimensions.has(text_at(tokens, start + 1)) }
  if first.text is "(" | "[" | "/" {
    // As in "(w/w)%".
    return is_plainly_amount(tokens, start) or is_joined_by(tokens, start + 2, "/")
  }

  if first.kind != :letters { return not punctuation.has(first.text) }

  var at = start
  while english.can_lead_name(text_at(tokens, at))
      or class_of(text_at(tokens, at)) is :participle | :gerund | :adverb {
    at += 1
  }

  // The verbs in "claim 1 to 3 grips a pipe" and "claim 2 and 3 hold a pin" aren't counted.
  word = text_at(tokens, at)
  is_verb = is_article(text_at(tokens, at + 1))
    and (slot.link == :loose_range or (class_of(word) == :noun and can_be_verb(word)))
  is_noun(tokens, at) and not is_verb
}

// The words of another reference, such as "patent claim 3", don't count.
fn is_noun(tokens: [Token], at: Int) -> Bool {
  tokens.get(at) is some(token)
    and token.kind == :letters
    and class_of(token.text) is :noun | :plural | :modifier
    and not closing_words.has(token.text)
    and not [at, at + 1].any(each => claim_words.has(text_at(tokens, each)))
}

fn is_letter(token: Token) -> Bool { token.kind == :letters and token.text.char_count() == 1 }
