// Puts faults into the words and fields that an editor shows.
import ./chains { Gap }
import ./numbering { BadNumbers }
import ./patent { Claim, Patent }
import ./phrases { Mention }
import ./protocol { Excerpt, Fault, FaultKind }
import ./references { Range, Reference }
import ./source { Span }

pub fn excerpt(patent: Patent, span: Span) -> Excerpt {
  place = patent.text.locate(span)
  Excerpt { start: place.start, end: place.end, text: patent.text.quote(span) }
}

pub fn of_reference(patent: Patent, position: Size, reference: Reference) -> List<Fault> {
  owner = patent.claims[position]
  (kind, message): (FaultKind, Str) = match reference.target {
    :numbers(range) => {
      return patent.numbering.bad_numbers(owner.number, range)
        .map(bad => of_numbers(patent, owner, reference, bad))
    }
    :any_preceding if position > 0 => return []
    :any_preceding => (:no_earlier_claim, "no claim comes before this one")
    :any_following => (:later_claim, "refers to the claims that come later")
    :marked_deleted => return [of_lost_reference(patent, position, reference)]
  }

  [Fault { claim: owner.number, kind, at: excerpt(patent, reference.span), message }]
}

// This is for a reference that has no numbers, and no claim left to point at.
pub fn of_lost_reference(patent: Patent, position: Size, reference: Reference) -> Fault {
  Fault {
    claim: patent.claims[position].number,
    kind: :deleted_claim,
    at: excerpt(patent, reference.span),
    message: "refers to a claim that was deleted",
  }
}

pub fn of_numbers(patent: Patent, owner: Claim, reference: Reference, bad: BadNumbers) -> Fault {
  (kind, message): (FaultKind, Text) = match bad.problem {
    :deleted_claim => (:deleted_claim, "refers to deleted {name_claims(bad.range)}")
    :own_claim => (:own_claim, "refers to itself")
    :later_claim => (:later_claim, "refers to later {name_claims(bad.range)}")
  }

  at = excerpt(patent, reference.span)
  Fault { claim: owner.number, kind, at, message, numbers: bad.range }
}

fn name_claims(range: Range) -> Text {
  if range.first == range.last {
    "claim {range.first}"
  } else {
    "claims {range.first} to {range.last}"
  }
}

pub fn of_phrase(patent: Patent, position: Size, use: Mention, gap: Gap) -> Fault {
  chain = patent.numbers_at(gap.chain.reversed())
  place = if chain.size == 1 {
    "this claim"
  } else {
    "the chain {chain.map(number => "{number}").join(" > ")}"
  }

  note = if patent.is_cut_short(gap.chain[gap.chain.size - 1]) {
    ", which begins with a faulty reference"
  } else {
    ""
  }

  Fault {
    claim: patent.claims[position].number,
    kind: :not_introduced,
    at: excerpt(patent, use.span),
    message: "\"{use.name}\" isn't introduced earlier in {place}{note}",
    phrase: use.name,
    chain,
    parents: patent.numbers_at(gap.parents),
  }
}
