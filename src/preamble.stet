// Recognizes an opening such as "The clamp of claim 1,", which an expanded claim can do without.
import ./phrases { Mention }
import ./references { Reference }
import ./source { Span }
import ./tokens { Token }

// `subject` is what the claim is for, or "" if it doesn't begin with that. `addition` is the text
// after the references, if nothing but the subject comes before them.
pub data Preamble { subject: Text, addition: Span? }

const linking_words: List<Text> = [
  "according", "accordance", "and", "any", "as", "claim", "claimed", "claims", "defined",
  "described", "either", "forth", "in", "of", "one", "or", "per", "recited", "set", "to", "with",
]

pub fn find(body: Span, tokens: [Token], mentions: [Mention], references: [Reference]) -> Preamble {
  subject = mentions.first_where(mention => mention.span.start == body.start)
    else return Preamble { subject: "", addition: none }
  last = references.last() else return Preamble { subject: subject.name, addition: none }

  is_plain = tokens.all(token => {
    at = token.span.start
    at < subject.span.end
      or at >= last.span.end
      or token.kind != :letters
      or linking_words.has(token.text)
      or references.any(reference => reference.span.start <= at < reference.span.end)
  })

  Preamble {
    subject: subject.name,
    addition: if is_plain { Span { start: last.span.end, end: body.end } } else { none },
  }
}
