// The `expand` call, which streams a claim written out in full, once for each of its chains.
import unicode
import ./chains { is_chain, is_not_before_itself, is_passed }
import ./layout { Entry }
import ./patent { Patent }
import ./protocol { Chain, Done, Event, Expand, Refusal }
import ./shortening
import ./source { Span }
import ./struck { AmendedText }

// `next` is the chain to send next, or is empty after the last. `given` has those that were sent.
pub type Expander {
  next: List<Size>,
  sent: Int = 0,
  limit: Int?,
  position: ProofOnly<Size>,
  given: ProofOnly<List<List<Size>>> = proof_only([]),
}

// It has sent each of the claim's chains ahead of `next` once, and nothing else.
pub spec fn Expander.fits(self, patent: Patent) -> Bool {
  nodes = patent.graph.nodes
  @sent == @given.size
    and (@next.size == 0 or is_chain(nodes, @position, @next))
    and every chain: List<Size> {
      @given.count_of(chain)
        == if is_chain(nodes, @position, chain) and is_passed(chain, @next) { 1 } else { 0 }
    }
}

pub fn Expander.new(patent: Patent, request: Expand) -> Expander fails Refusal {
  claim succeeds == patent.numbering.numbers.has(request.claim)
  claim if succeeds {
    result.fits(patent)
      and result.position < patent.claims.size
      and patent.numbering.numbers[result.position] == request.claim
      and result.limit == request.limit
      and result.sent == 0
  }

  position = patent.find_claim(request.claim)
  Expander {
    next: patent.graph.first_chain(position),
    limit: request.limit,
    position: proof_only(position),
  }
}

pub fn Expander.step(edit self, patent: Patent) -> List<Event> {
  proved require @fits(patent)
  claim @fits(patent) and @position == old @position and @limit == old @limit
  claim match result {
    [:chain(sent)] => {
      @given == old @given + [old @next]
        and sent.chain == (old @next).reversed().map(at => patent.numbering.numbers[at])
    }
    [:done(done)] => @given == old @given
      and done.chains == @given.size
      and (done.has_more == false or @limit == @sent)
    else => false
  }

  // Unless it says that there are more, each chain has been sent exactly once.
  claim if result is [:done(done)] {
    (done.has_more == false) == every chain: List<Size> {
      @given.count_of(chain) == if is_chain(patent.graph.nodes, @position, chain) { 1 } else { 0 }
    }
  }

  proof is_not_before_itself(@next, @next)
  if @next.is_empty() or @limit == @sent {
    return [:done(Done { chains: @sent, has_more: not @next.is_empty() })]
  }

  @given = proof_only(@given + [@next])
  positions = @next.reversed()
  patent.graph.advance_chain(edit @next)
  @sent += 1
  [
    :chain(Chain {
      chain: patent.numbers_at(positions),
      is_broken: patent.is_broken(positions[0]),
      text: full_text(patent, positions),
    }),
  ]
}

// A claim that only adds to its parent continues the parent's sentence. Any other, such as "A kit
// with the clamp of claim 1", is kept whole on a new line, so that none of its words are lost.
fn full_text(patent: Patent, positions: [Size]) -> Text {
  var text = "", subject = ""
  var period: Size? = none  // Where the sentence so far ends. Struck text can follow it.
  for index, position in positions {
    current = patent.claims[position]
    var dropped = Span { start: current.entry.heading.start, end: current.entry.body.start }
    if index > 0
        and is_same_subject(current.preamble.subject, subject)
        and current.preamble.addition is some(span) {
      (gap, addition) = unicode.split_prefix_where(
        span.text_in(patent.text.live),
        c => c.is_space() or c is ',' | ';' | ':' | ')' | '—',
      )
      if addition is "" | "." {
        struck = patent.text.struck_in(Span { start: span.start, end: current.entry.end + 1 })
        if struck != "" { text.add(" {struck.trim_end()}") }
        continue
      }

      if period is some(at) { text.replace_range(at, at + 1, "") }
      text.add("; ")
      dropped = Span { start: span.start, end: span.start + gap.size }
    } else {
      if index > 0 { text.add("\n") }
      subject = current.preamble.subject
    }

    period = add_rest(edit text, patent.text, current.entry, dropped)
  }

  text
}

// Adds what a claim says after the part that's `dropped`, and that part's struck text. Returns the
// offset in `text` of the period that ends the claim, if one does.
fn add_rest(edit text: Text, document: AmendedText, entry: Entry, dropped: Span) -> Size? {
  text.add(document.struck_in(dropped))
  rest = Span { start: dropped.end, end: entry.body.end }
  ending = document.quote_around(Span { start: rest.end, end: entry.end })
  text.add(document.quote_around(Span { start: rest.start, end: entry.end }))
  period = if rest.text_in(document.live).ends_with(".") {
    text.size - ending.size - 1
  } else {
    none
  }

  text.truncate(text.size - unicode.split_suffix_where(ending, c => c.is_space()).1.size)
  period
}

// "The clamp" can stand for "A pipe clamp", but not the other way around.
fn is_same_subject(later: Str, earlier: Str) -> Bool {
  earlier == later or shortening.is_ending_of(later, earlier)
}
