// The `expand` call, which streams a claim written out in full, once for each of its chains.
import unicode
import ./patent { Patent }
import ./protocol { Chain, Done, Event, Expand, Refusal }

// `next` is the chain to send next, or is empty after the last.
pub type Expander { next: List<Size>, sent: Int = 0, limit: Int? }

pub fn Expander.new(patent: Patent, request: Expand) -> Expander fails Refusal {
  Expander {
    next: patent.graph.first_chain(patent.find_claim(request.claim)),
    limit: request.limit,
  }
}

pub fn Expander.step(edit self, patent: Patent) -> List<Event> {
  if @next.is_empty() or @limit == @sent {
    return [:done(Done { chains: @sent, has_more: not @next.is_empty() })]
  }

  positions = @next.reversed()
  patent.graph.advance_chain(edit @next)
  @sent += 1
  [
    :chain(Chain {
      chain: patent.numbers_at(positions),
      is_broken: patent.is_cut_short(positions[0]),
      text: full_text(patent, positions),
    }),
  ]
}

// A claim that only adds to its parent continues the parent's sentence. Any other, such as "A kit
// with the clamp of claim 1", is kept whole on a new line, so that none of its words are lost.
fn full_text(patent: Patent, positions: [Size]) -> Text {
  var text = "", subject = ""
  for index, position in positions {
    current = patent.claims[position]
    if index > 0
        and is_same_subject(current.preamble.subject, subject)
        and current.preamble.addition is some(span) {
      addition = unicode.split_prefix_where(
        span.text_in(patent.text),
        c => c.is_space() or c is ',' | ';' | ':' | ')',
      ).1
      if addition is "" | "." { continue }
      if text.ends_with(".") { _ = text.pop() }
      text.add("; {addition}")
    } else {
      if index > 0 { text.add("\n") }
      text.add(current.body.text_in(patent.text))
      subject = current.preamble.subject
    }
  }

  text
}

// "The clamp" can stand for "A pipe clamp", but not the other way around.
fn is_same_subject(later: Str, earlier: Str) -> Bool {
  earlier == later or earlier.ends_with(" {later}")
}
