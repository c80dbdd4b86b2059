// Says which of a claim's words belong to its references, so that they aren't taken for phrases.
import ./references { Reference }
import ./source { Span }

// `spans` has all the words of each reference that was `read`, and each "claim" that's likely one
// too, as in "claim two". Both lists are in the order of the text.
pub type Citations { read: List<Reference>, spans: List<Span>, is_about_claims: Bool }

pub fn Citations.of(found: [Reference], document: Str, is_about_claims: Bool) -> Citations {
  spans = found
    .filter(each => each.is_read() or each.span.text_in(document).equals_no_case_ascii("claim"))
    .map(each => Span { start: each.start_of_words(), end: each.span.end })
  Citations { read: found.filter(each => each.is_read()), spans, is_about_claims }
}

// Returns the words of the first reference that ends after an offset.
pub fn Citations.first_after(self, offset: Size) -> Span? {
  @spans.get(@spans.partition_point(span => span.end <= offset))
}

// Returns whether what looks like a phrase is only a reference's words, as "the next claim" is.
// Where claims are among the parts, "of claim 1" mustn't introduce "the claim" either.
pub fn Citations.covers(self, phrase: Span, is_introduction: Bool) -> Bool {
  checks_noun = @is_about_claims and is_introduction
  @read.any(reference => {
    reference.span.start <= phrase.start < reference.span.end
      or reference.article == phrase.start
      or (checks_noun and reference.noun is some(at) and phrase.start <= at < phrase.end)
  })
}
