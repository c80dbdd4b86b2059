// Puts faults into the words and fields that an editor shows.
import ./chains { Gap, is_chain }
import ./numbering { BadNumbers, covers, is_within, names_only_earlier }
import ./patent { Claim, Patent }
import ./phrases { Mention }
import ./protocol { Excerpt, Fault, FaultKind, NamedSource }
import ./references { Range, Reference, Target }
import ./source { Span }

pub fn excerpt(patent: Patent, span: Span) -> Excerpt {
  place = patent.text.locate(span)
  Excerpt { start: place.start, end: place.end, text: patent.text.quote(span) }
}

pub spec fn reports(found: [Fault], kind: FaultKind, number: Int) -> Bool {
  any fault in found {
    fault.kind == kind and fault.numbers is some(range) and is_within(number, range)
  }
}

// Whether each fault is about some of the numbers that claim `own` refers to.
pub spec fn are_about_numbers(found: [Fault], own: Int) -> Bool {
  every fault in found {
    fault.claim == own
      and fault.kind is :deleted_claim | :own_claim | :later_claim
      and fault.numbers is some(range)
      and range.first <= range.last
  }
}

// Whether there's just one fault, which has no numbers.
pub spec fn is_only(found: [Fault], own: Int, kind: FaultKind) -> Bool {
  found is [fault] and fault.claim == own and fault.kind == kind and fault.numbers is none
}

// Whether these are exactly the faults of a reference from the claim at `position`.
pub spec fn are_faults_of(found: [Fault], numbers: [Int], position: Size, target: Target) -> Bool {
  own = numbers.get(position) else return false
  match target {
    :numbers(range) => {
      are_about_numbers(found, own) and every number: Int {
        is_named = is_within(number, range)
        reports(found, :later_claim, number) == (is_named and number > own)
          and reports(found, :own_claim, number) == (is_named and number == own)
          and reports(found, :deleted_claim, number)
            == (is_named and number < own and not numbers.has(number))
      }
    }
    :any_preceding if position > 0 => found.size == 0
    :any_preceding => is_only(found, own, :no_earlier_claim)
    :any_following => is_only(found, own, :later_claim)
    :marked_deleted => is_only(found, own, :deleted_claim)
    :unread(_) => is_only(found, own, :unread_reference)
  }
}

// A reference that names only earlier, surviving claims is never reported.
pub proof fn sound_has_no_faults(found: [Fault], numbers: [Int], position: Size, target: Target) {
  require are_faults_of(found, numbers, position, target)
  claim if names_only_earlier(numbers, position, target) { found.size == 0 }

  if found.first() is some(fault) and fault.numbers is some(range) {
    prove range.first > range.last or reports(found, fault.kind, range.first)
  }
}

pub fn of_reference(patent: Patent, position: Size, reference: Reference) -> List<Fault> {
  require position < patent.claims.size
  claim are_faults_of(result, patent.numbering.numbers, position, reference.target)

  owner = patent.claims[position]
  (kind, message): (FaultKind, Str) = match reference.target {
    :numbers(range) => {
      return patent.numbering.bad_numbers(owner.entry.number, range)
        .map(bad => of_numbers(patent, owner, reference, bad))
    }
    :any_preceding if position > 0 => return []
    :any_preceding => (:no_earlier_claim, "no claim comes before this one")
    :any_following => (:later_claim, "refers to the claims that come later")
    :marked_deleted => return [of_lost_reference(patent, position, reference)]
    :unread(:word) => (:unread_reference, unread_word)
    :unread(:figure) => (:unread_reference, unread_figure)
  }

  [Fault { claim: owner.entry.number, kind, at: excerpt(patent, reference.span), message }]
}

// A reference that is or could be to a later or deleted claim is reported even in a skipped claim.
pub fn is_always_reported(fault: Fault) -> Bool {
  match fault.kind {
    :deleted_claim | :later_claim | :unread_reference => true
    :no_earlier_claim => fault.claim > 1  // The claims before it are all deleted.
    :own_claim | :not_introduced | :ambiguous => false
  }
}

const unread_word = "this isn't read as a reference, so it isn't checked or renumbered; "
  + "if it's an ordinary noun, open the document with `about_claims`"

const unread_figure = "this isn't read as a claim's number, so it isn't checked or renumbered"

// This is for a reference that has no numbers, and no claim left to point at.
pub fn of_lost_reference(patent: Patent, position: Size, reference: Reference) -> Fault {
  Fault {
    claim: patent.claims[position].entry.number,
    kind: :deleted_claim,
    at: excerpt(patent, reference.span),
    message: "refers to a claim that was deleted",
  }
}

// This is for numbers that have been sorted by what's wrong with them.
pub fn of_ranges(
  patent: Patent,
  position: Size,
  reference: Reference,
  deleted: [Range],
  own: [Range],
  later: [Range],
) -> List<Fault> {
  require position < patent.claims.size
  proved require every range in deleted + own + later { range.first <= range.last }
  claim are_about_numbers(result, patent.claims[position].entry.number)
  claim every number: Int {
    reports(result, :deleted_claim, number) == covers(deleted, number)
  }

  claim every number: Int { reports(result, :own_claim, number) == covers(own, number) }
  claim every number: Int {
    reports(result, :later_claim, number) == covers(later, number)
  }

  bad_numbers = deleted.map(range => BadNumbers { problem: :deleted_claim, range })
    + own.map(range => BadNumbers { problem: :own_claim, range })
    + later.map(range => BadNumbers { problem: :later_claim, range })
  bad_numbers.map(bad => of_numbers(patent, patent.claims[position], reference, bad))
}

fn of_numbers(patent: Patent, owner: Claim, reference: Reference, bad: BadNumbers) -> Fault {
  (kind, message): (FaultKind, Text) = match bad.problem {
    :deleted_claim => (:deleted_claim, "refers to deleted {name_claims(bad.range)}")
    :own_claim => (:own_claim, "refers to itself")
    :later_claim => (:later_claim, "refers to later {name_claims(bad.range)}")
  }

  at = excerpt(patent, reference.span)
  Fault { claim: owner.entry.number, kind, at, message, numbers: bad.range }
}

fn name_claims(range: Range) -> Text {
  if range.first == range.last {
    "claim {range.first}"
  } else {
    "claims {range.first} to {range.last}"
  }
}

// Whether a fault names a real chain that lacks the phrase, and just the parents that have one.
pub spec fn is_fault_of(fault: Fault, patent: Patent, position: Size, use: Mention) -> Bool {
  fault.kind == :not_introduced
    and patent.numbering.numbers.get(position) == fault.claim
    and fault.phrase == use.labeled_name()
    and fault.chain is some(numbers)
    and (any chain: List<Size> {
      is_chain(patent.graph.nodes, position, chain)
        and patent.lacks(chain, position, use)
        and numbers == chain.reversed().map(at => patent.numbering.numbers.get(at) else 0)
    })
    and fault.parents is some(parents)
    and every number: Int {
      parents.has(number) == any at in 0..patent.numbering.numbers.size {
        patent.numbering.numbers[at] == number and patent.lacks_through(at, position, use)
      }
    }
}

// Returns none if the phrase is introduced.
pub fn of_use(patent: Patent, position: Size, use: Mention) -> Fault? {
  require position < patent.claims.size
  claim (result is none) == patent.is_introduced(position, use)
  claim if result is some(fault) { is_fault_of(fault, patent, position, use) }

  of_gap(patent, position, use, try patent.find_gap(position, use))
}

// Whether a phrase's fault has this chain and these parents.
pub spec fn has_gap(fault: Fault, patent: Patent, position: Size, use: Mention, gap: Gap) -> Bool {
  numbers = patent.numbering.numbers
  numbers.get(position) == fault.claim
    and fault.phrase == use.labeled_name()
    and fault.chain is some(chain)
    and chain == gap.chain.reversed().map(at => numbers.get(at) else 0)
    and fault.parents is some(parents)
    and parents == gap.parents.map(at => numbers.get(at) else 0)
}

pub fn of_gap(patent: Patent, position: Size, use: Mention, gap: Gap) -> Fault {
  claim result.kind == :not_introduced and has_gap(result, patent, position, use, gap)

  of_phrase(patent, position, use, gap, :not_introduced, "isn't introduced earlier")
}

pub fn of_ambiguity(
  patent: Patent,
  position: Size,
  use: Mention,
  gap: Gap,
  candidates: [NamedSource],
) -> Fault {
  claim result.kind == :ambiguous and has_gap(result, patent, position, use, gap)

  names = candidates.map(each => "\"{each.name}\"").join(" or ")
  fault = of_phrase(patent, position, use, gap, :ambiguous, "could mean {names}")
  Fault { ..fault, candidates: copy candidates }
}

fn of_phrase(
  patent: Patent,
  position: Size,
  use: Mention,
  gap: Gap,
  kind: FaultKind,
  problem: Str,
) -> Fault {
  chain = patent.numbers_at(gap.chain.reversed())
  place = if chain.size == 1 {
    "this claim"
  } else {
    "the chain {chain.map(number => "{number}").join(" > ")}"
  }

  note = if patent.is_broken(gap.chain[gap.chain.size - 1]) {
    ", which begins with a faulty reference"
  } else {
    ""
  }

  Fault {
    claim: patent.claims[position].entry.number,
    kind,
    at: excerpt(patent, use.labeled_span()),
    message: "\"{use.labeled_name()}\" {problem} in {place}{note}",
    phrase: use.labeled_name(),
    chain,
    parents: patent.numbers_at(gap.parents),
  }
}
