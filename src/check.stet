// The `check` call, which streams a document's faults claim by claim.
import ./basis { is_chain_with, is_gap_of, no_chain_is }
import ./chains { Gap }
import ./faults { are_faults_of, has_gap, is_always_reported, is_fault_of }
import ./numbering { is_within }
import ./patent { Claim, Patent }
import ./phrases { Mention }
import ./protocol { Check, Checked, Done, Event, Fault, Implied, Refusal, Skipped, Source, Traced }

// It checks the claims at the positions `first..end`, and has reached `item` in the one at
// `position`.
pub type Checker {
  is_tracing: Bool,
  allows_implied: Bool,
  skips_withdrawn: Bool,
  reports_skipped: Bool,  // The option was given, even if it's for a named claim and skips none.
  first: Size,
  end: Size,
  position: Size,
  item: Size = 0,
  claim_faults: Int = 0,
  total_faults: Int = 0,
  skipped: Int = 0,
}

pub fn Checker.new(patent: Patent, request: Check) -> Checker fails Refusal {
  claim fails == (request.claim is some(number) and not patent.numbering.numbers.has(number))
  claim if succeeds {
    result.position == result.first
      and result.item == 0
      and result.is_tracing == request.trace
      and result.allows_implied == request.implied
      and result.skips_withdrawn == (request.skip_withdrawn and request.claim is none)
      and result.reports_skipped == request.skip_withdrawn
      and result.claim_faults == 0
      and result.total_faults == 0
      and result.skipped == 0
  }

  claim if succeeds and request.claim is none {
    result.first == 0 and result.end == patent.claims.size
  }

  claim if succeeds and request.claim is some(number) {
    patent.numbering.numbers.get(result.first) == number and result.end == result.first + 1
  }

  first = if request.claim is some(number) { patent.find_claim(number) } else { 0 }
  end = if request.claim is none { patent.claims.size } else { first + 1 }
  Checker {
    is_tracing: request.trace,
    allows_implied: request.implied,
    skips_withdrawn: request.skip_withdrawn and request.claim is none,
    reports_skipped: request.skip_withdrawn,
    first,
    end,
    position: first,
  }
}

// Checks one reference or phrase, or finishes a claim or the call.
pub fn Checker.step(edit self, patent: Patent) -> List<Event> {
  require @position == @end or @position < patent.claims.size

  // No item and no claim is missed, and the counts are those of the events that were sent.
  spec was = old self
  claim if was.position == was.end {
    self == was
      and result is [:done(done)]
      and done.faults == @total_faults
      and done.claims is some(checked)
      and checked == @end - @first - @skipped
      and if @reports_skipped { done.skipped == @skipped } else { done.skipped is none }
  } else if was.item < was.item_count(patent.claims[was.position]) {
    was.is_answer(result, patent)
      and self == Checker { ..was, item: @item, claim_faults: @claim_faults }
      and @item == was.item + 1
      and @claim_faults == was.claim_faults + result.count(event => event is :fault(_))
  } else {
    was.is_ending(result, patent.claims[was.position])
      and self == Checker {
        ..was,
        position: @position,
        item: 0,
        claim_faults: 0,
        total_faults: @total_faults,
        skipped: @skipped,
      }
      and @position == was.position + 1
      and @total_faults == was.total_faults + was.claim_faults
      and @skipped == was.skipped + result.count(event => event is :skipped(_))
  }

  if @position == @end {
    skipped = if @reports_skipped { @skipped } else { none }
    return [:done(Done { claims: @end - @first - @skipped, skipped, faults: @total_faults })]
  }

  events = @check_item(patent) else return [@finish_claim(patent)]
  @item += 1
  @claim_faults += events.count(event => event is :fault(_))
  events
}

fn Checker.skips(self, current: Claim) -> Bool { @skips_withdrawn and current.entry.is_withdrawn }

// A claim's items are its references and then, unless it's skipped, its uses.
pub spec fn Checker.item_count(self, current: Claim) -> Int {
  current.references.size + if @skips(current) { 0 } else { current.uses.size }
}

// A claim ends with one event, which is `skipped` only if it's withdrawn.
pub spec fn Checker.is_ending(self, events: [Event], current: Claim) -> Bool {
  if @skips_withdrawn and current.entry.is_withdrawn {
    events == [:skipped(Skipped { claim: current.entry.number })]
  } else {
    events == [:checked(Checked { claim: current.entry.number, faults: @claim_faults })]
  }
}

// Whether these are the right events for the item that it has reached.
pub spec fn Checker.is_answer(self, events: [Event], patent: Patent) -> Bool {
  current = patent.claims.get(@position) else return false
  if current.references.get(@item) is some(reference) {
    return any found: List<Fault> {
      sent = if @skips(current) { found.filter(is_always_reported) } else { found }
      events == sent.map(fault => Event.fault(fault))
        and are_faults_of(found, patent.numbering.numbers, @position, reference.target)
    }
  }

  use = current.uses.get(@item - current.references.size) else return false
  if not patent.is_introduced(@position, use) {
    if @allows_implied {
      events is [event] and is_judgment_of(event, patent, @position, use)
    } else {
      events is [:fault(fault)] and is_fault_of(fault, patent, @position, use)
    }
  } else if @is_tracing {
    events is [:traced(trace)] and is_trace_of(trace, patent, @position, use)
  } else {
    events.size == 0
  }
}

// Whatever the options, an examiner hears of each reference that's to a later
// or deleted claim, or that wasn't read.
pub proof fn hides_no_bad_reference(checker: Checker, events: [Event], patent: Patent) {
  require checker.position < patent.claims.size
  require checker.item < patent.claims[checker.position].references.size
  require checker.is_answer(events, patent)

  spec current = patent.claims[checker.position]
  spec target = current.references[checker.item].target
  claim if target is :numbers(range) {
    every number: Int {
      if is_within(number, range)
          and (number > current.entry.number or not patent.numbering.numbers.has(number)) {
        any event in events {
          event is :fault(fault) and fault.numbers is some(named) and is_within(number, named)
        }
      }
    }
  }

  claim if target is :any_following | :marked_deleted | :unread(_) { events is [:fault(_)] }
  claim if target is :any_preceding and checker.position == 0 and current.entry.number > 1 {
    events is [:fault(_)]
  }
}

// Returns none once the claim has no more items.
fn Checker.check_item(self, patent: Patent) -> List<Event>? {
  require @position < patent.claims.size
  claim (result is not none) == (@item < @item_count(patent.claims[@position]))
  claim if result is some(events) { @is_answer(events, patent) }

  current = patent.claims[@position]
  if current.references.get(@item) is some(reference) {
    found = faults.of_reference(patent, @position, reference)
    sent = if @skips(current) { found.filter(is_always_reported) } else { found }
    return sent.map(fault => Event.fault(fault))
  }

  if @skips(current) { return none }
  use = try current.uses.get(@item - current.references.size)
  if @allows_implied {
    if judged(patent, @position, use) is some(event) { return [event] }
  } else if faults.of_use(patent, @position, use) is some(fault) {
    return [:fault(fault)]
  }

  if @is_tracing { [:traced(traced(patent, @position, use))] } else { [] }
}

// A chain that lacks the phrase outweighs an ambiguous one, and it's implied only if
// there's neither.
pub spec fn is_judgment_of(event: Event, patent: Patent, position: Size, use: Mention) -> Bool {
  numbers = patent.numbering.numbers
  match event {
    :fault(fault) => any gap: Gap {
      has_gap(fault, patent, position, use, gap)
        and if fault.kind == :ambiguous {
          no_chain_is(:lacking, patent, position, use)
            and is_gap_of(gap, :ambiguous, patent, position, use)
        } else {
          fault.kind == :not_introduced and is_gap_of(gap, :lacking, patent, position, use)
        }
    }
    :implied(implied) => {
      no_chain_is(:lacking, patent, position, use)
        and no_chain_is(:ambiguous, patent, position, use)
        and numbers.get(position) == implied.claim
        and implied.phrase == use.labeled_name()
        and any chain: List<Size> {
          is_chain_with(:implied(implied.reason), patent, chain, position, use)
            and implied.chain == chain.reversed().map(at => numbers.get(at) else 0)
        }
    }
    else => false
  }
}

// Returns none if the phrase is introduced.
fn judged(patent: Patent, position: Size, use: Mention) -> Event? {
  require position < patent.claims.size
  claim (result is none) == patent.is_introduced(position, use)
  claim if result is some(event) { is_judgment_of(event, patent, position, use) }

  chain = (try patent.find_gap(position, use)).chain
  match basis.judge(patent, position, use, chain) {
    :lacking(gap) => :fault(faults.of_gap(patent, position, use, gap))
    :ambiguous(gap, candidates) =>
      :fault(faults.of_ambiguity(patent, position, use, gap, candidates))
    :implied(reason, source) => :implied(Implied {
      claim: patent.claims[position].entry.number,
      at: faults.excerpt(patent, use.labeled_span()),
      phrase: use.labeled_name(),
      chain: patent.numbers_at(chain.reversed()),
      reason,
      source,
    })
  }
}

// A trace names the nearest claim that introduces the phrase in each chain, and no other.
pub spec fn is_trace_of(trace: Traced, patent: Patent, position: Size, use: Mention) -> Bool {
  numbers = patent.numbering.numbers
  numbers.get(position) == trace.claim
    and trace.phrase == use.labeled_name()
    and every number: Int {
      (any source in trace.sources { source.claim == number }) == any at in 0..numbers.size {
        numbers[at] == number and patent.is_source(at, position, use)
      }
    }
}

fn traced(patent: Patent, position: Size, use: Mention) -> Traced {
  require position < patent.claims.size
  claim is_trace_of(result, patent, position, use)

  Traced {
    claim: patent.claims[position].entry.number,
    at: faults.excerpt(patent, use.labeled_span()),
    phrase: use.labeled_name(),
    sources: patent.find_sources(position, use).map(place => {
      span = patent.text.locate(place.span)
      Source { claim: patent.claims[place.position].entry.number, start: span.start, end: span.end }
    }),
  }
}

fn Checker.finish_claim(edit self, patent: Patent) -> Event {
  current = patent.claims[@position]
  ending: Event = if @skips(current) {
    @skipped += 1
    :skipped(Skipped { claim: current.entry.number })
  } else {
    :checked(Checked { claim: current.entry.number, faults: @claim_faults })
  }

  @total_faults += @claim_faults
  @claim_faults = 0
  @item = 0
  @position += 1
  ending
}
