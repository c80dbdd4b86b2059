// Recognizes an opening such as "The clamp of claim 1,", which an expanded claim can do without.
import ./english
import ./phrases { Mention }
import ./references { Reference }
import ./source { Span }
import ./tokens { Token, skip_any, text_at }
import ./wording

// `subject` is what the claim is for, or "" if it doesn't begin with that. `addition` is the text
// after the references, if nothing but the subject comes before them.
pub data Preamble { subject: Text, addition: Span? }

const linking_words: List<Text> = [
  "according", "accordance", "and", "any", "as", "claimed", "defined",
  "described", "either", "forth", "in", "of", "one", "or", "per", "recited", "set", "to", "with",
]

const closings: List<Text> = [
  "above", "herein", "hereof", "inclusive", ", inclusive", "( inclusive )",
]

pub fn find(body: Span, tokens: [Token], opening: Mention?, references: [Reference]) -> Preamble {
  subject = opening else return Preamble { subject: "", addition: none }
  last = references.last() else return Preamble { subject: subject.name, addition: none }

  var is_plain = true
  for index, token in tokens {
    at = token.span.start
    if at >= last.span.end or not is_plain { break }
    is_plain = at < subject.span.end
      or token.kind != :letters
      or linking_words.has(token.text)
      or wording.is_in_claim_noun(tokens, index)
      or references.any(each => each.start_of_words() <= at < each.span.end)
  }

  Preamble {
    subject: subject.name,
    addition: if is_plain { Span { start: find_end(tokens, last), end: body.end } } else { none },
  }
}

// "Above" closes the preamble in "of claim 1 above, wherein", but not in "of claim 1 above a base".
fn find_end(tokens: [Token], last: Reference) -> Size {
  after = tokens.partition_point(token => token.span.start < last.span.end)
  start = if text_at(tokens, after) == ")" { after + 1 } else { after }
  end = skip_any(tokens, start, closings) else return last.span.end
  is_closed = tokens.get(end) is not some(next)
    or next.kind == :mark
    or english.class_of(next.text) is :connective | :verb
  if is_closed { tokens[end - 1].span.end } else { last.span.end }
}
