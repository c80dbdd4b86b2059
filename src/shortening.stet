// The ways in which a name can be shortened. A name's words have spaces between them, in place of
// any hyphens. It's only ever cut between terms, where a term is a word with any "non" or "anti"
// before it, since the word would mean the opposite without that.

const max_ending_words = 8

pub fn last_word(name: Str) -> Str { name.cut_last(' ').1 else name }

fn ends_term(word: Str) -> Bool { word is not "non" | "anti" }

// Returns whether a longer name ends in just these terms.
pub fn is_ending_of(ending: Str, name: Str) -> Bool {
  name.strip_suffix(" {ending}") is some(start) and ends_term(last_word(start))
}

// Returns a name's short endings, such as "method" for "computer implemented method".
pub fn endings_of(name: Str) -> List<Text> {
  words = name.words().list()
  List
    .filled_by(min(words.size - 1, max_ending_words), at => words.last_items(at + 1).join(" "))
    .filter(ending => is_ending_of(ending, name))
}

// Returns whether a longer name has the same last term, and the short one's other terms in order.
pub fn is_short_for(short: Str, name: Str) -> Bool {
  claim if result { name.has(' ') and last_word(name) == last_word(short) }

  if name.size <= short.size or last_word(name) != last_word(short) { return false }

  // Each term but the last is crossed off the short name, if it's the next one there.
  var unmatched = short.bytes, term_start = 0, next_word = 0
  for word in name.split(' ') {
    if word.size >= name.size - next_word { break }  // It's the last word.
    next_word += word.size + 1
    if ends_term(word) {
      unmatched = unmatched.strip_prefix(name.bytes[term_start..next_word]) else unmatched
      term_start = next_word
    }
  }

  unmatched == name.bytes[term_start..]
}
