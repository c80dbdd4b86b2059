// Tells a figure that's an amount, or part of a name, from a claim's number.
import ./english { can_be_verb, claim_words, class_of, is_article, range_words, word_set }
import ./tokens { Token, is_attached, is_joined_by, is_number, skip_any, skip_words, text_at }

// What the words before a figure lead one to expect.
pub table Setting | is_claim_due: Bool {
  among_claims    | true   // "claims 2 and 3", "claims 2 to 3"
  offered         | true   // "claim 2 or 3", "claim 2-3"
  added           | false  // "claim 2 and 3", "claim 2, 3"
  range_end       | false  // "claim 2 to 3"
}

// An `amount` is a measure, a count or part of a name. `end` is the index after its figures.
pub type Verdict = claim_number | amount(end: Int) | unclear(end: Int)

// A figure before one of these is never reported, so none should be a likely verb.
const units: Set<Text> = word_set("""
  % ‰ percent wt vol ppm ppb phr parts times equivalents mol mmol moles
  ° °c °f oc degrees kelvin
  nm μm mm cm m km microns nanometers micrometers millimeters centimeters inch inches ft feet
  μg mg g kg gram grams milligrams kilograms lb lbs oz ounces tons
  μl ml l cc liter liters litre litres milliliters gallons cup cups
  bar mbar psi pa kpa mpa gpa atm torr hz khz mhz ghz rpm mv v kv volts ma kw watts
  ms sec seconds min minutes hr hour hours days weeks months years
  """)

// These say what a unit measures, as in "3 weight percent".
const bases: Set<Text> = word_set("weight mass volume mole molar atom atomic")

const longer_units: List<Text> = ["per cent", "at %", "at . %"]
const dimensions: Set<Text> = word_set("long wide thick high deep tall")
const open_ends: List<Text> = ["or more", "or less", "or fewer"]

// These look like nouns, but often follow a claim's number.
const closing_words: Set<Text> = word_set("inclusive hereof hereinabove supra alone plus et")

const punctuation: Set<Text> = word_set(`, . ; : ! ? ( ) [ ] { } - — ~ / & ' “`)

// Judges a figure by the words that follow it.
pub fn judge(tokens: [Token], at: Int, setting: Setting) -> Verdict {
  last = last_of_number(tokens, at)
  start = skip_any(tokens, last + 1, open_ends) else last + 1
  is_due = setting.is_claim_due
  is_counted = is_count(tokens, start, setting)
  if has_unit(tokens, start - 1) or is_in_name(tokens, last) or (is_counted and not is_due) {
    // The 3 in "3,5 %" could still be a claim.
    is_whole = last == at or is_thousands(tokens, last)
    return if is_whole { :amount(last + 1) } else { :unclear(last + 1) }
  }

  // "Or more" goes with an amount, but not in "claim 1 or 2 or more preferably claim 3".
  if is_counted
      or (start > last + 1 and class_of(text_at(tokens, start)) != :adverb)
      or looks_like_unit(tokens, start)
      or (not is_due and may_be_counted(tokens, start, setting)) {
    :unclear(last + 1)
  } else {
    :claim_number
  }
}

// Returns the last figure of what could be one number, such as "1,000,000", "3,5" or "3/4".
pub fn last_of_number(tokens: [Token], at: Int) -> Int {
  var last = at

  // Looking ahead again from each group would make a long list slow.
  if not is_thousands(tokens, at) {
    while is_thousands(tokens, last + 2) { last += 2 }
  }

  has_part =
    [",", "/"].any(mark => is_joined_by(tokens, at + 1, mark)) and is_number(tokens, at + 2)
  if last == at and has_part { at + 2 } else { last }
}

fn is_thousands(tokens: [Token], at: Int) -> Bool {
  is_joined_by(tokens, at - 1, ",") and is_number(tokens, at) and tokens[at].text.size == 3
}

// Returns the index after a figure such as the one in "1,000 ppm", "1/2 mol" or "2,2'-bipyridine".
pub fn skip_rest_of_figure(tokens: [Token], at: Int, joiners: [Str]) -> Int {
  var end = at + 1
  loop {
    if is_prime(tokens, end) {
      end += 1
    } else if joiners.any(mark => is_joined_by(tokens, end, mark)) and is_number(tokens, end + 1) {
      end += 2
    } else {
      return end
    }
  }
}

fn is_prime(tokens: [Token], at: Int) -> Bool {
  text_at(tokens, at) is "'" | "′" and is_attached(tokens, at)
}

// Returns whether a figure runs on into a name, as in "1H-indole" or "2-(methylamino)ethanol". The
// one in "claim 3comprising" only lacks a space.
pub fn is_in_name(tokens: [Token], last: Int) -> Bool {
  next = last + 1
  (is_attached(tokens, next) and (is_noun(tokens, next) or is_letter(tokens[next])))
    or is_hyphenated_to_name(tokens, last)
}

pub fn is_hyphenated_to_name(tokens: [Token], last: Int) -> Bool {
  has_hyphenated_ending(tokens, last)
    or (is_joined_by(tokens, last + 1, "-") and tokens[last + 2].text is "(" | "[")
}

// The dash in "claim 3-wherein" only sets off a clause.
pub fn has_hyphenated_ending(tokens: [Token], at: Int) -> Bool {
  is_joined_by(tokens, at + 1, "-")
    and tokens[at + 2].kind == :letters
    and class_of(tokens[at + 2].text) != :connective
}

// Returns whether a figure begins something like "100 degrees", "3 mass%", "2.5" or "2-propanol".
pub fn has_unit(tokens: [Token], at: Int) -> Bool {
  unit = if bases.has(text_at(tokens, at + 1)) { at + 2 } else { at + 1 }
  units.has(text_at(tokens, unit))
    or skip_any(tokens, unit, longer_units) is not none
    or (is_joined_by(tokens, at + 1, ".") and is_number(tokens, at + 2))
    or has_hyphenated_ending(tokens, at)
}

// Returns whether a figure that isn't read begins a measure or a count, as in "5 to 10% tin",
// "5 weight percent", "2 or more fillers" or "2 coil springs".
pub fn is_amount(tokens: [Token], at: Int) -> Bool {
  other = skip_any(tokens, at + 1, range_words) else skip_words(tokens, at + 1, "or") else at
  last = if is_number(tokens, other) or text_at(tokens, other) == "more" { other } else { at }
  if has_unit(tokens, at) or has_unit(tokens, last) { return true }

  start = skip_words(tokens, last + 1, "further") else last + 1
  reaches_counted_noun(tokens, start, tokens[last].text == "1")
}

// Returns whether the words from `start` on reach a unit or a plural, or any noun if the count
// `is_one`.
fn reaches_counted_noun(tokens: [Token], start: Int, is_one: Bool) -> Bool {
  for index, token in tokens[start..] {
    if index > 0 and is_joined_by(tokens, start + index, "-") { continue }
    class = class_of(token.text)
    if token.kind != :letters or not class.is_content() or claim_words.has(token.text) { break }
    if units.has(token.text) or (class == :noun and is_one) { return true }

    // In "3 holds a pin", the plural is a verb.
    has_object = is_article(text_at(tokens, start + index + 1))
    if class == :plural { return not (has_object and can_be_verb(token.text)) }
  }

  false
}

// Returns whether the words from `after` on are counted, and don't begin with what may be a verb,
// as "hold pins" and "holding pins" do.
fn is_count(tokens: [Token], after: Int, setting: Setting) -> Bool {
  start = skip_words(tokens, after, "further") else after
  is_one = not setting.is_claim_due and tokens[after - 1].text == "1"
  is_noun(tokens, start)
    and not may_be_verb(tokens, start, setting)
    and reaches_counted_noun(tokens, start, is_one)
}

fn may_be_verb(tokens: [Token], at: Int, setting: Setting) -> Bool {
  word = tokens[at].text
  if class_of(word) != :plural { return can_be_verb(word) }
  if setting == :added or text_at(tokens, at + 1) == "of" { return false }

  // Compare "claim 2 or 3 dissolves in water" with "claim 2 or 3 bolts."
  goes_on = tokens.get(at + 1)?.kind != :mark
    and class_of(text_at(tokens, at + 1)) is not :conjunction | :participle | :gerund
  setting != :offered or can_be_verb(word) or goes_on
}

// This puts any figure in doubt, as in "400 K", "3 in.", "3' UTR", "3:1", "3 1/2" or "3- or 4-ply".
fn looks_like_unit(tokens: [Token], at: Int) -> Bool {
  token = tokens.get(at) else return false
  next = text_at(tokens, at + 1)
  if is_prime(tokens, at) { return next != "s" }

  match token.text {
    "a" => token.is_capital
    "in" => next == "of" or is_attached(tokens, at) or is_attached(tokens, at + 1)
    ":" => is_joined_by(tokens, at, ":") and is_number(tokens, at + 1)
    "-" => is_attached(tokens, at) and next is "or" | "and" | "to" | ","
    _ if token.kind == :digits => is_joined_by(tokens, at + 1, "/")
    else => is_letter(token) and skip_any(tokens, at, ["e . g", "i . e"]) is none
  }
}

// Returns whether what begins at `start` could be a unit or a part at all, even an unknown one.
fn may_be_counted(tokens: [Token], start: Int, setting: Setting) -> Bool {
  first = tokens.get(start) else return false
  if first.text == "in" { return dimensions.has(text_at(tokens, start + 1)) }
  if first.text is "(" | "[" | "/" {
    return has_unit(tokens, start) or is_joined_by(tokens, start + 2, "/")  // As in "(w/w)%".
  }

  if first.kind != :letters { return not punctuation.has(first.text) }

  var at = start
  while english.can_lead_name(text_at(tokens, at))
      or class_of(text_at(tokens, at)) is :participle | :gerund | :adverb {
    at += 1
  }

  // The verbs in "claim 1 to 3 grips a pipe" and "claim 2 and 3 hold a pin" aren't counted.
  word = text_at(tokens, at)
  is_verb = is_article(text_at(tokens, at + 1))
    and (setting == :range_end or (class_of(word) == :noun and can_be_verb(word)))
  is_noun(tokens, at) and not is_verb
}

// The words of another reference, such as "patent claim 3", don't count.
fn is_noun(tokens: [Token], at: Int) -> Bool {
  tokens.get(at) is some(token)
    and token.kind == :letters
    and class_of(token.text) is :noun | :plural | :modifier
    and not closing_words.has(token.text)
    and not [at, at + 1].any(each => claim_words.has(text_at(tokens, each)))
}

fn is_letter(token: Token) -> Bool { token.kind == :letters and token.text.char_count() == 1 }
