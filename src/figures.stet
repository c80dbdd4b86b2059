// Tells a figure that's an amount, or part of a name, from a claim's number.
import ./english { claim_words, range_words }
import ./tokens { Token, is_attached, is_joined_by, is_number, skip_any, skip_words, text_at }

const units: List<Text> = [
  "%", "°", "percent", "wt", "vol", "mol", "ppm", "parts", "times", "degrees", "nm", "μm", "mm",
  "cm", "m", "inches", "mg", "g", "kg", "ml", "l", "bar", "psi", "kpa", "mpa", "hz", "khz", "mhz",
  "rpm", "v", "volts", "seconds", "minutes", "hours", "days",
]

// Returns the index after a figure such as the one in "1,000 ppm", "1/2 mol" or "2,2'-bipyridine".
pub fn skip_rest_of_figure(tokens: [Token], at: Int, joiners: [Str]) -> Int {
  var end = at + 1
  loop {
    if text_at(tokens, end) is "'" | "′" and is_attached(tokens, end) {
      end += 1
    } else if joiners.any(mark => is_joined_by(tokens, end, mark)) and is_number(tokens, end + 1) {
      end += 2
    } else {
      return end
    }
  }
}

// Returns whether a figure runs on into a name, as in "1H-indole" or "2-(methylamino)ethanol".
pub fn is_in_name(tokens: [Token], last: Int) -> Bool {
  (is_attached(tokens, last + 1) and can_be_in_name(tokens[last + 1]))
    or (is_joined_by(tokens, last + 1, "-") and tokens[last + 2].text is "(" | "[")
}

// Returns whether a figure begins a measure or a count, as in "5 to 10% tin", "5 weight percent",
// "2 or more fillers" or "2 coil springs".
pub fn is_amount(tokens: [Token], at: Int) -> Bool {
  other = skip_any(tokens, at + 1, range_words) else skip_words(tokens, at + 1, "or") else at
  last = if is_number(tokens, other) or text_at(tokens, other) == "more" { other } else { at }
  if has_unit(tokens, at) or has_unit(tokens, last) { return true }

  start = skip_words(tokens, last + 1, "further") else last + 1
  for index, token in tokens[start..] {
    if index > 0 and is_joined_by(tokens, start + index, "-") { continue }
    class = english.class_of(token.text)
    if token.kind != :letters or not class.is_content() or claim_words.has(token.text) { break }
    if units.has(token.text) or (class == :noun and tokens[last].text == "1") { return true }

    // In "3 holds a pin", the plural is a verb.
    has_object = text_at(tokens, start + index + 1) is "a" | "an" | "the" | "said"
    if class == :plural { return not (has_object and english.can_be_verb(token.text)) }
  }

  false
}

pub fn has_unit(tokens: [Token], at: Int) -> Bool {
  units.has(text_at(tokens, at + 1))
    or (is_joined_by(tokens, at + 1, ".") and is_number(tokens, at + 2))
    or has_hyphenated_ending(tokens, at)
}

pub fn has_hyphenated_ending(tokens: [Token], at: Int) -> Bool {
  is_joined_by(tokens, at + 1, "-") and can_be_in_name(tokens[at + 2])
}

// The dash in "claim 3-wherein" only sets off a clause.
fn can_be_in_name(token: Token) -> Bool {
  token.kind == :letters and english.class_of(token.text) != :connective
}
