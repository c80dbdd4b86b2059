// The `check` call, which streams a document's faults claim by claim.
import ./faults
import ./patent { Patent }
import ./phrases { Mention }
import ./protocol { Check, Checked, Done, Event, Refusal, Source, Traced }

// It checks the claims at the positions `first..end`, and has reached `item` in the one at
// `position`.
pub type Checker {
  is_tracing: Bool,
  first: Size,
  end: Size,
  position: Size,
  item: Size = 0,
  claim_faults: Int = 0,
  total_faults: Int = 0,
}

pub fn Checker.new(patent: Patent, request: Check) -> Checker fails Refusal {
  first = if request.claim is some(number) { patent.find_claim(number) } else { 0 }
  end = if request.claim is none { patent.claims.size } else { first + 1 }
  Checker { is_tracing: request.trace, first, end, position: first }
}

// Checks one reference or phrase, or finishes a claim or the call.
pub fn Checker.step(edit self, patent: Patent) -> List<Event> {
  if @position == @end {
    return [:done(Done { claims: @end - @first, faults: @total_faults })]
  }

  events = @check_item(patent) else return [@finish_claim(patent)]
  @item += 1
  @claim_faults += events.count(event => event is :fault(_))
  events
}

// A claim's items are its references and then its uses. Returns none once it has no more.
fn Checker.check_item(self, patent: Patent) -> List<Event>? {
  current = patent.claims[@position]
  if current.references.get(@item) is some(reference) {
    return faults.of_reference(patent, @position, reference).map(fault => Event.fault(fault))
  }

  use = try current.uses.get(@item - current.references.size)
  if faults.of_use(patent, @position, use) is some(fault) { return [:fault(fault)] }
  if @is_tracing { [:traced(traced(patent, @position, use))] } else { [] }
}

fn traced(patent: Patent, position: Size, use: Mention) -> Traced {
  Traced {
    claim: patent.claims[position].number,
    at: faults.excerpt(patent, use.span),
    phrase: use.name,
    sources: patent.find_sources(position, use).map(place => {
      span = patent.text.locate(place.span)
      Source { claim: patent.claims[place.position].number, start: span.start, end: span.end }
    }),
  }
}

fn Checker.finish_claim(edit self, patent: Patent) -> Event {
  checked = Checked { claim: patent.claims[@position].number, faults: @claim_faults }
  @total_faults += @claim_faults
  @claim_faults = 0
  @item = 0
  @position += 1
  :checked(checked)
}
