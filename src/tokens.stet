// Splits text into runs of letters, runs of digits and single marks.
import unicode
import ./source { Span }

pub type Kind = letters | digits | mark

// `text` is in lower case, with each accent spelled one way. `is_capital` says how its first
// letter was written.
pub data Token { kind: Kind, text: Text, is_capital: Bool, span: Span }

pub fn split(document: Str, within: Span) -> List<Token> {
  var tokens = List<Token>(), start = within.start
  while document[start..within.end].chars.first() is some(first) {
    rest = document[start..within.end]
    kind = kind_of(first)
    size = match kind {
      :letters => unicode.split_prefix_where(rest, continues_word).0.size
      :digits => unicode.split_prefix_where(rest, c => c.is_digit()).0.size
      :mark => first.utf8_size()
    }

    is_hyphen = first is '-' | '‐' and tokens.last()?.span.end == start
    wrap = if is_hyphen { size_of_wrap(rest[size..]) } else { 0 }

    if not first.is_space() and not unicode.is_default_ignorable(first) {
      tokens.push(Token {
        kind,
        text: spelling(rest[..size]),
        is_capital: kind == :letters and unicode.is_upper(first),
        span: Span { start, end: start + size + wrap },
      })
    }

    start += size + wrap
  }

  tokens
}

// A word can wrap at its hyphen, whose span then reaches the rest of it. Returns the size of the
// whitespace between them, or 0 if the next line doesn't go on with the word.
fn size_of_wrap(after_hyphen: Str) -> Size {
  (gap, next) = unicode.split_prefix_where(after_hyphen, c => c.is_space())
  word = unicode.split_prefix_where(next, unicode.is_letter).0
  is_wrapped =
    source.lines(gap).size > 1 and word.lower_ascii() is not "" | "and" | "or" | "a" | "an"
  if is_wrapped { gap.size } else { 0 }
}

fn kind_of(c: Char) -> Kind {
  if c.is_digit() { :digits } else if unicode.is_letter(c) { :letters } else { :mark }
}

// Text from a word processor can have separate accents, and soft hyphens inside its words.
fn continues_word(c: Char) -> Bool {
  unicode.is_letter(c) or c is '\u{300}'..='\u{36f}' | '\u{ad}'
}

fn spelling(text: Str) -> Text {
  if text.is_ascii() { return text.lower_ascii() }
  match text {
    "‐" | "‑" | "‒" | "–" | "−" => "-"
    "’" => "'"
    else => unicode.name_key(unicode.nfkc(text.replace("\u{ad}", "")))
  }
}

// Returns the text of a token, or "" beyond either end.
pub fn text_at(tokens: [Token], at: Int) -> Str { tokens.get(at)?.text else "" }

// Returns whether the token at `at` follows the one before it with no space between.
pub fn is_attached(tokens: [Token], at: Int) -> Bool {
  0 < at < tokens.size and tokens[at - 1].span.end == tokens[at].span.start
}

// Returns whether this mark is at `at`, with no space on either side.
pub fn is_joined_by(tokens: [Token], at: Int, mark: Str) -> Bool {
  text_at(tokens, at) == mark and is_attached(tokens, at) and is_attached(tokens, at + 1)
}

pub fn is_number(tokens: [Token], at: Int) -> Bool { tokens.get(at)?.kind == :digits }

// If the tokens from `at` on are the given words, returns the index after them.
pub fn skip_words(tokens: [Token], at: Int, words: Str) -> Int? {
  var next = at
  for word in words.words() {
    if text_at(tokens, next) != word { return none }
    next += 1
  }

  next
}

// Does the same for the first of several choices that fits.
pub fn skip_any(tokens: [Token], at: Int, choices: [Text]) -> Int? {
  for words in choices {
    if skip_words(tokens, at, words) is some(next) { return next }
  }

  none
}

// Returns where the first of the choices begins, of those that fit just before `end`.
pub fn skip_back(tokens: [Token], end: Int, choices: [Text]) -> Int? {
  for words in choices {
    start = end - words.words().count()
    if skip_words(tokens, start, words) is not none { return start }
  }

  none
}

// Returns the span from the token at `first` up to but not including the one at `end`.
pub fn span_of(tokens: [Token], first: Int, end: Int) -> Span {
  Span { start: tokens[first].span.start, end: tokens[end - 1].span.end }
}
