// The ways in which a name can be shortened. A name's words have spaces between them, in place of
// any hyphens. It's only ever cut between terms, where a term is a word with any "non" or "anti"
// before it, since the word would mean the opposite without that.

const max_ending_words = 8

pub fn last_word(name: Str) -> Str { name.cut_last(' ').1 else name }

fn is_negation(word: [u8]) -> Bool { word == "non" or word == "anti" }

// Returns whether the byte at `at` is a space that ends a term.
fn ends_term(name: [u8], at: Int) -> Bool {
  if name.get(at) != ' ' { return false }
  before = name[..at]
  not is_negation(before.cut_last(' ').1 else before)
}

// Returns whether a longer name ends in just these terms.
pub fn is_ending_of(ending: Str, name: Str) -> Bool {
  name.ends_with(ending) and ends_term(name, name.size - ending.size - 1)
}

// Returns a name's short endings, such as "method" for "computer implemented method".
pub fn endings_of(name: Str) -> List<Text> {
  words = name.words().list()
  List
    .filled_by(min(words.size - 1, max_ending_words), at => words.last_items(at + 1).join(" "))
    .filter(ending => is_ending_of(ending, name))
}

// Returns whether a longer name has the same last term, and the short one's other terms in order.
pub fn is_short_for(short: Str, name: Str) -> Bool {
  claim if result { name.has(' ') and last_word(name) == last_word(short) }

  if name.size <= short.size or last_word(name) != last_word(short) { return false }

  // Each term but the last is crossed off the short name, if it's the next one there.
  var unmatched = short.bytes, term_start = 0
  for at in 0..name.size {
    if ends_term(name, at) {
      unmatched = unmatched.strip_prefix(name.bytes[term_start..at + 1]) else unmatched
      term_start = at + 1
    }
  }

  unmatched == name.bytes[term_start..]
}
