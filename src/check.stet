// The `check` call, which streams a document's faults claim by claim.
import ./faults
import ./patent { Patent }
import ./protocol { Check, Checked, Done, Event, Refusal }

// It checks the claims at the positions `first..end`, and has reached `item` in the one at
// `position`.
pub type Checker {
  first: Size,
  end: Size,
  position: Size,
  item: Size = 0,
  claim_faults: Int = 0,
  total_faults: Int = 0,
}

pub fn Checker.new(patent: Patent, request: Check) -> Checker fails Refusal {
  number = request.claim else return Checker { first: 0, end: patent.claims.size, position: 0 }
  position = patent.find_claim(number)
  Checker { first: position, end: position + 1, position }
}

// Checks one reference, or finishes a claim or the call.
pub fn Checker.step(edit self, patent: Patent) -> List<Event> {
  if @position == @end {
    return [:done(Done { claims: @end - @first, faults: @total_faults })]
  }

  events = check_item(patent, @position, @item) else return [@finish_claim(patent)]
  @item += 1
  @claim_faults += events.count(event => event is :fault(_))
  events
}

// Returns none once the claim has no more items.
fn check_item(patent: Patent, position: Size, item: Size) -> List<Event>? {
  reference = try patent.claims[position].references.get(item)
  faults.of_reference(patent, position, reference).map(fault => Event.fault(fault))
}

fn Checker.finish_claim(edit self, patent: Patent) -> Event {
  checked = Checked { claim: patent.claims[@position].number, faults: @claim_faults }
  @total_faults += @claim_faults
  @claim_faults = 0
  @item = 0
  @position += 1
  :checked(checked)
}
