import ./helpers {
  brief, checking, events_of, expect_unread, faults_among, messages_in, skipping, tracing,
}
import ./model { Draft, Model, model_of }
import ./samples { restricted_clamps }

test "references to later and deleted claims are reported" {
  expect messages_in([
    "1. A clamp of any preceding claim.",
    "2. (Canceled)",
    "3. A clamp of claim 2 or 5.",
    "5. A clamp of claims 1 to 9.",
    "7. A clamp of the preceding claim.",
    "8. A clamp of any preceding claim, any following claim or claim [deleted].",
  ])
    == [
      "1: no claim comes before this one",
      "3: refers to deleted claim 2",
      "3: refers to later claim 5",
      "5: refers to deleted claim 2",
      "5: refers to deleted claim 4",
      "5: refers to itself",
      "5: refers to later claims 6 to 9",
      "7: refers to deleted claim 6",
      "8: refers to the claims that come later",
      "8: refers to a claim that was deleted",
    ]
}

test "one claim can be checked by itself" {
  text = "1. A clamp of claim 9.\n2. (Canceled)\n3. A clamp of claim 1."
  expect events_of(text, Check { ..checking, claim: 3 })
    == [:checked(Checked { claim: 3, faults: 0 }), :done(Done { claims: 1, faults: 0 })]
  expect events_of(text, Check { ..checking, claim: each(2, 4, -1) }) fails Refusal {
    code: :unknown_claim,
    ..,
  }
}

test "a phrase needs an introduction in every alternative" {
  expect messages_in([
    "1. A clamp comprising a base.",
    "2. The clamp of claim 1, further comprising a spring.",
    "3. The clamp of claim 1, further comprising a lever and a spring.",
    "4. The clamp of claim 2 or 3, wherein the spring holds the lever on the base.",
    "5. The clamp of any preceding claim, wherein the spring is steel.",
    "6. A vise, wherein the jaw is a jaw like the base.",
    "7. The clamp of claim 4, wherein the spring seat is flat.",
  ])
    == [
      `4: "lever" isn't introduced earlier in the chain 1 > 2 > 4`,
      `5: "spring" isn't introduced earlier in the chain 1 > 5`,
      `6: "jaw" isn't introduced earlier in this claim`,
      `6: "base" isn't introduced earlier in this claim`,
      `7: "spring seat" isn't introduced earlier in the chain 1 > 2 > 4 > 7`,
    ]
}

test "a faulty reference is an alternative that introduces nothing" {
  expect messages_in(["1. A clamp.", "2. (Canceled) A clamp.", "3. The clamp of claim 1 or 2."])
    == [
      "3: refers to deleted claim 2",
      `3: "clamp" isn't introduced earlier in this claim, which begins with a faulty reference`,
    ]
}

test "a trace leads to the introduction in each alternative" {
  text = "1. A pin.\n2. A nut and a pin.\n3. The pin of claim 1 or 2."
  expect events_of(text, Check { ..checking, claim: 3, trace: true })[0] == :traced(Traced {
    claim: 3,
    at: protocol.Excerpt { start: 33, end: 40, text: "The pin" },
    phrase: "pin",
    sources: [Source { claim: 1, start: 3, end: 8 }, Source { claim: 2, start: 23, end: 28 }],
  })
}

test "a check agrees with a model that lists every chain" (drafts: List<Draft>) {
  plain = model_of(drafts)
  var events = events_of(plain.text(), tracing)
  for own in plain.survivors() {
    count =
      events.find_where(event => event is :checked(_)) else panic("claim {own} wasn't checked")
    expect events[count] == :checked(Checked {
      claim: own,
      faults: events[..count].count(event => event is :fault(_)),
    })

    reference_count =
      events[..count].count(event => event is :fault(fault) and fault.phrase is none)
    expect_references(plain, own, events[..reference_count])
    expect_phrases(plain, own, events[reference_count..count])
    events.remove_range(0, count + 1)
  }

  expect events is [:done(_)]
}

fn expect_references(plain: Model, own: Int, events: [Event]) {
  var reported = List<(Int?, protocol.FaultKind)>(), expected = List<(Int?, protocol.FaultKind)>()
  for event in events {
    :fault(fault) = event else panic("a stray event")
    expect fault.claim == own
    if fault.numbers is some(range) {
      for number in range.first..=range.last { reported.push((number, fault.kind)) }
    } else {
      reported.push((none, fault.kind))
    }
  }

  for citation in plain.drafts[own - 1].citations {
    match citation {
      :faulty(:any_following) => expected.push((none, :later_claim))
      :faulty(:marked_deleted) => expected.push((none, :deleted_claim))
      :unread(_) => expected.push((none, :unread_reference))
      else => for number in plain.numbers_in(own, [citation]) {
        if number > own { expected.push((number, :later_claim)) }
        if number == own { expected.push((number, :own_claim)) }
        if number < own and not plain.survives(number) { expected.push((number, :deleted_claim)) }
      }
    }
  }

  expect reported == expected
  expect_unread(plain, own, faults_among(events))
}

fn expect_phrases(plain: Model, own: Int, events: [Event]) {
  (text, chains) = (plain.text(), plain.chains(own))
  var seen = 0
  for at, use in plain.drafts[own - 1].phrases() {
    if not use.is_use { continue }
    (name, quoted) = (use.names[0] + use.label(), use.text + use.label())
    lacking = chains.filter(chain => plain.source(chain, at, use) is none)
    match events[seen] {
      :fault(fault) => {
        expect fault.claim == own and fault.kind == :not_introduced and fault.phrase == name
        expect fault.at.text == quoted and text[fault.at.start..fault.at.end] == quoted
        expect lacking.has(fault.chain else [])
        expect fault.parents == distinct(lacking.filter_map(chain => chain.get(chain.size - 2)))
      }
      :traced(trace) => {
        expect trace.claim == own and trace.phrase == name and lacking == []
        expect trace.at.text == quoted and text[trace.at.start..trace.at.end] == quoted
        expect trace.sources.map(each => each.claim)
          == distinct(chains.filter_map(chain => plain.source(chain, at, use)))

        for place in trace.sources {
          first = plain.first_introduction(place.claim, use) else panic("it isn't introduced")
          written = plain.drafts[place.claim - 1].phrases()[first].text
          expect text[place.start..place.end]
            == written.trim_prefix("a plurality of ").trim_prefix("at least ")
          expect text[..place.start].lines().last()?.starts_with("{place.claim}. ") == true
        }
      }
      else => panic("a stray event")
    }

    seen += 1
  }

  expect seen == events.size
}

fn distinct(numbers: [Int]) -> List<Int> { Set.of(numbers).keys().sorted() }

test "claims as they're really written have only their real faults" {
  expect messages_in([
    "1. A hydraulic door closer comprising:",
    "  a housing (10) defining a cylindrical chamber having a first end and a second end;",
    "  a piston slidably disposed within the cylindrical chamber;",
    "  a compression spring positioned between the piston and the first end, the compression",
    "  spring urging the piston toward the second end; and",
    "  at least one valve configured to regulate a flow of hydraulic fluid through the housing.",
    "2. The door closer according to claim 1, further comprising a pinion shaft having a plurality",
    "  of teeth that mesh with a rack formed on the piston.",
    "3. The closer as claimed in claim 1 or 2, characterised in that the pinion shaft projects from",
    "  opposite sides of the housing and the at least one valve meters the hydraulic fluid.",
    "4. The door closer of claim 1, further comprising first and second end caps, wherein the first",
    "  end cap seals the first end and the end caps are made of aluminum, the aluminum being bare.",
    "5. A computer-implemented method comprising: receiving, by one or more processors, a request",
    "  from a client device; retrieving profile data associated with the request; and determining",
    "  whether a confidence score output by a model exceeds a threshold.",
    "6. The method of claim 5, wherein the one or more processors reside in a data center, the",
    "  confidence score depends on the profile data, and the user selects the threshold.",
  ])
    == [
      `3: "pinion shaft" isn't introduced earlier in the chain 1 > 3`,
      `6: "user" isn't introduced earlier in the chain 5 > 6`,
    ]
}

fn outline(text: Str, request: Check = skipping) -> List<Text> {
  events_of(text, request).map(event => brief(event))
}

test "a withdrawn claim that's named is checked as usual" {
  expect outline(restricted_clamps, Check { ..skipping, claim: 3 })
    == ["3 not_introduced <the lever>", "3 checked", "claims 1, skipped 0, faults 1"]
}

test "only a status that begins with withdrawn is skipped" {
  text = """
    Claim 1 (new): A clamp.
    Claim 2 [WITHDRAWN - currently amended]: A vise, wherein the jaw is flat.
    3. (Previously withdrawn) A press, wherein the ram is flat.
    4. A tool (withdrawn from a sheath), wherein the blade is flat.
    """
  expect outline(text) == [
    "1 checked",
    "2 skipped",
    "3 not_introduced <the ram>",
    "3 checked",
    "4 not_introduced <the blade>",
    "4 checked",
    "claims 3, skipped 1, faults 2",
  ]
}

test "a skipped claim has no trace and no implied basis" {
  text = """
    1. A clamp with a coil spring.
    2. (Withdrawn) The clamp of claim 1, wherein the spring is steel.
    3. The clamp of claim 1, wherein the spring is brass.
    """
  expect outline(text, Check { ..skipping, trace: true, implied: true }) == [
    "1 checked",
    "2 skipped",
    "3 <The clamp> from [1]",
    "3 implied <the spring>",
    "3 checked",
    "claims 2, skipped 1, faults 0",
  ]
}

test "a skipped claim's references to later and deleted claims are still reported" {
  text = """
    1. (Canceled)
    2. (Withdrawn) The clamp of any preceding claim.
    3. (Withdrawn) The clamp of claims 1 to 4, wherein the pin is flat.
    4. (Withdrawn) The clamp of claim [deleted] or any following claim.
    5. (Withdrawn) The clamp of claim six or claim 2 (or 6).
    """
  expect outline(text) == [
    "2 no_earlier_claim <any preceding claim>",
    "2 skipped",
    "3 deleted_claim <1 to 4>",
    "3 later_claim <1 to 4>",
    "3 skipped",
    "4 deleted_claim <[deleted]>",
    "4 later_claim <any following claim>",
    "4 skipped",
    "5 unread_reference <claim>",
    "5 unread_reference <6>",
    "5 skipped",
    "claims 0, skipped 4, faults 7",
  ]
}

test "a skipped claim's other faulty references aren't reported" {
  expect outline("1. (Withdrawn) The clamp of {each("claim 1", "any preceding claim")}.")
    == ["1 skipped", "claims 0, skipped 1, faults 0"]
}

// The check without the option is compared with the model above.
test "skipping changes only withdrawn claims, and hides no later or deleted one" (
  drafts: List<Draft>,
  trace: Bool,
  implied: Bool,
) {
  plain = model_of(drafts)
  (text, full) = (plain.text(), Check { ..checking, trace, implied })
  var expected = List<Event>()
  for own in plain.survivors() {
    var usual = events_of(text, Check { ..full, claim: own })
    if edit usual.last() is some(:done(done)) { done.skipped = 0 }
    expect events_of(text, Check { ..full, claim: own, skip_withdrawn: true }) == usual

    if plain.drafts[own - 1].status == :withdrawn {
      // The model's first claim survives, so there's always an earlier one.
      expected.extend(usual.filter(event => {
        event is :fault(fault) and fault.phrase is none and fault.kind != :own_claim
      }))

      expected.push(:skipped(Skipped { claim: own }))
    } else {
      expected.extend(usual[..usual.size - 1])
    }
  }

  expected.push(:done(Done {
    claims: expected.count(event => event is :checked(_)),
    skipped: expected.count(event => event is :skipped(_)),
    faults: expected.count(event => event is :fault(_)),
  }))

  expect events_of(text, Check { ..full, skip_withdrawn: true }) == expected
}

test "a skipped claim is still a parent, and gives a basis" {
  text = """
    1. (Withdrawn) A clamp with a coil spring.
    2. (New) The clamp of claim 1, wherein the spring holds the pin.
    """
  request = Check { ..skipping, implied: true }
  expect outline(text, request) == [
    "1 skipped",
    "2 implied <the spring>",
    "2 not_introduced <the pin>",
    "2 checked",
    "claims 1, skipped 1, faults 1",
  ]

  events = events_of(text, request)
  expect events[1] is :implied(each)
    and each.source is some(found)
    and (found.name, found.claim) == ("coil spring", 1)
  expect events[2] is :fault(fault) and fault.chain == [1, 2]
}
