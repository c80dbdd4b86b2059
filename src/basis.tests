import ./basis_model { Listing, Outcome, Pick, listing_of }
import ./helpers { bases_in, events_of, implying, tracing, verdicts }
import ./model { Draft, Suffix }
import ./protocol { Check, Event, Fault }

test "two candidates are ambiguous, and one name twice is not" {
  lines = [
    "1. A clamp with a coil spring.",
    "2. The clamp of claim 1, with a leaf spring.",
    "3. The clamp of claim 1, with a coil spring and a pin.",
    "4. The clamp of claim 2 or 3, wherein the spring is steel.",
    "5. The clamp of claim 3, wherein the spring is steel.",
  ]
  expect bases_in(lines) == [
    "<the spring> ambiguous [1, 2, 4] by [2], coil spring 1:16-29, leaf spring 2:61-74",
    "<the spring> short_form [1, 3, 5], coil spring 3:106-119",
  ]
}

test "each alternative can have its own basis, but each needs one" {
  expect bases_in([
    "1. A clamp.",
    "2. The clamp of claim 1, with a coil spring.",
    "3. The clamp of claim 1, with a leaf spring.",
    "4. The clamp of claim 1, with a spring.",
    "5. The clamp of any one of claims 2 to 4, wherein the spring is steel.",
    "6. The clamp of claim 1, 2 or 3, wherein the spring is steel.",
    "7. (Canceled)",
    "8. A vise as in claim 2 or 7, wherein the spring is steel.",
  ])
    == [
      "<the spring> short_form [1, 2, 5], coil spring 2:42-55",
      "<the spring> not_introduced [1, 6] by [1]",
      "<7> deleted_claim [] by []",
      "<the spring> not_introduced [8] by []",
    ]
}

test "an opening phrase or a count gives one candidate, and a series gives several" {
  expect verdicts([
    "1. A portable fluid dispenser with 2 coil springs, first and second arms and an epoxy resin (A).",
    "2. The portable dispenser of claim 1, wherein the springs are steel, the arm is flat, the resin",
    "(A) is red and the resin (B) is blue.",
  ])
    == [
      "short_form <portable fluid dispenser>",
      "short_form <2 coil springs>",
      "ambiguous <first arm> <second arm>",
      "short_form <epoxy resin>",
      "not_introduced",
    ]
  expect verdicts(["1. A portable fluid pump dispenser.", "2. The fluid dispenser of claim 1."])
    == ["short_form <portable fluid pump dispenser>"]
}

test "a phrase is never ambiguous between two readings of the same words" {
  (introduced, used, name) = each(
    ("receiving user data", "data", "user data"),
    ("receiving user data; storing user data", "data", "user data"),
    ("(a) a coil spring; (b) a coil spring", "spring", "coil spring"),
    ("heating floor heating", "heating", "floor heating"),
    ("another coil spring", "spring", "other coil spring"),
    ("two through bolt holes", "holes", "through bolt holes"),
    ("an (R)-methyl isomer", "isomer", "r methyl isomer"),
    ("a “coil spring”", "spring", "coil spring"),
    ("a kit of claim 1 holding coil springs", "springs", "coil springs"),
    ("an epoxy resin (A) and an epoxy resin (B)", "resin", "epoxy resin"),
  )
  expect verdicts(["1. A kit.", "2. A use, with: {introduced}; wherein the {used} is red."])
    == ["short_form <{name}>"]
}

test "parts are told apart by a first word that's unlikely to be a verb" {
  lead = each("with", "on a plurality of", "on two")
  expect verdicts(["1. A kit {lead} locking hex bolts, {lead} mounting hex bolts, on the bolts."])
    == ["ambiguous <locking hex bolts> <mounting hex bolts>"]
}

test "parts that differ only in a first word that may be a verb are one candidate" {
  (word, verdict) = each(
    ("retaining", "short_form <hex bolts>"),
    ("mounting", "ambiguous <hex bolts> <mounting hex bolts>"),
  )
  parts = "a base; locking hex bolts; {word} hex bolts"
  expect verdicts(["1. A kit comprising {parts}, wherein the bolts are steel."]) == [verdict]
}

test "a count in figures makes another candidate, and one in words doesn't" {
  (count, verdict) =
    each(("2", "ambiguous <2 coil springs> <coil springs>"), ("two", "short_form <coil springs>"))
  expect verdicts(["1. A kit with {count} coil springs; coil springs, on the springs."])
    == [verdict]
}

fn branching_springs(hundredth_ending: Str) -> List<Event> {
  later = List.filled_by(199, at => {
    ending = if at + 2 == 100 { hundredth_ending } else { "" }
    "{at + 2}. The clamp of any preceding claim, wherein the spring is steel{ending}.\n"
  })

  events_of("1. A clamp with a coil spring.\n" + later.join(""), implying)
    .filter(event => event is :fault(_) | :implied(_))
}

test "2 to the 198th chains are judged at once" {
  plain = branching_springs("")
  expect plain.size == 199 and plain.all(event => event is :implied(_))

  found = branching_springs(", with a leaf spring")
  expect found.size == 199 and found[..99].all(event => event is :implied(_))
  expect found[99..].all(event => event is :fault(Fault { kind: :ambiguous, .. }))
  expect found[100] is :fault(fault) and fault.claim == 102 and fault.parents == [100, 101]
}

test "an action is a basis for what it was done to" {
  first = "1. A method comprising receiving a request, identifying a user account and "
    + "transmitting an alert."
  second = "2. The method of claim 1, wherein the received request is for the identified "
    + "account and the transmitted alert is in the stored request."
  later: List<Text> = ["action <user account>", "action <alert>", "not_introduced"]
  expect verdicts([first, second]) == ["action <request>"] + later
  expect verdicts([first.replace("receiving", "[[receiving]]"), second])
    == ["not_introduced"] + later
}

test "an action's verb and noun have to be in the same chain" {
  expect bases_in([
    "1. A method.",
    "2. The method of claim 1, with a request.",
    "3. The method of claim 1, which receives.",
    "4. The method of claim 2, which receives.",
    "5. The method of any one of claims 2 to 4, wherein the received request is long.",
    "6. The method of claim 4, wherein the received request is long.",
  ])
    == [
      "<the received request> not_introduced [1, 2, 5] by [2, 3]",
      "<the received request> action [1, 2, 4, 6], request 2:44-53",
    ]
}

test "a verb counts only in a claim's own words, ahead of the phrase" {
  expect verdicts([
    each(
      "1. A use of a request, wherein the received request is long, by receiving it.",
      "1. A use of a request that is received, wherein the received request is long.",
      "1. (New, to add receiving) A use of a request, wherein the received request is long.",
      "We receive:\n1. A use of a request, wherein the received request is long.",
      "Claim 1. A use of a request, wherein the claimed request is long.",
    ),
  ]) == ["not_introduced"]
  expect verdicts(["1. A use of a request by a signal-RECEIVING unit, on the received request."])
    == ["action <request>"]
}

test "the first rule that applies decides" {
  (parts, verdict) = each(
    ("a user request and a page request", "ambiguous <user request> <page request>"),
    ("a user request, a page request and a request", "action <request>"),
    ("a request and a received page request", "short_form <received page request>"),
    ("a user request (B) and a page request (A)", "action <page request>"),
    ("a request (B)", "not_introduced"),
  )
  expect verdicts(["1. A use by receiving {parts}, wherein the received request (A) is long."])
    == [verdict]
}

test "a property of something needs no introduction" {
  expect verdicts([
    "1. A valve with a ball and a plate having a top surface and a bottom surface.",
    "2. The valve of claim 1, wherein the outer diameter of the ball is less than the thickness of",
    "the seat, the length is 2 mm, the sealing surface of the ball is smooth and the surface of the",
    "plate is flat.",
  ])
    == [
      "property",
      "property",
      "not_introduced",
      "not_introduced",
      "not_introduced",
      "ambiguous <top surface> <bottom surface>",
    ]
}

test "each property counts, alone or after one of its modifiers" {
  modifier = each("", "inner", "outer", "total", "entire", "average", "molar", "molecular")
  names = "length width height depth thickness diameter size shape weight volume surface "
    + "temperature ratio"
  for name in names.words() {
    expect verdicts(["1. A ball, wherein the {modifier} {name} of the ball is small."])
      == ["property"]
  }
}

test "a property is one of those names, with of straight after it" {
  (words, verdict) = each(
    ("length [[x]] OF", "property"),
    ("length (L) of", "property"),
    ("“length” of", "property"),
    ("length (12) of", "not_introduced"),
    ("length, of", "not_introduced"),
    ("length in", "not_introduced"),
    ("lengths of", "not_introduced"),
    ("color of", "not_introduced"),
    ("upper surface of", "not_introduced"),
    ("average molecular weight of", "not_introduced"),
  )
  expect verdicts(["1. A ball, wherein the {words} the ball is small."]) == [verdict]
}

test "an implied phrase introduces nothing" {
  expect verdicts(["1. A ball, wherein the outer diameter of the ball is the diameter."])
    == ["property", "not_introduced"]
}

test "implied bases agree with a model that judges every chain" (
  first: List<Pick>,
  others: List<(Draft, List<Pick>)>,
  suffix: Suffix,
) {
  plain = listing_of(first, others, suffix)
  (text, starts) = plain.write()
  strict = events_of(text, tracing)
  events = events_of(text, Check { ..implying, trace: true })
  expect_only_missing_phrases_change(strict, events)
  expect events_of(text, implying) == events.filter(event => event is not :traced(_))

  for own in plain.claims.survivors() {
    for at, item in plain.items[own - 1] {
      if item.used is none { continue }
      found = events.filter(event => start_of(event) == starts[own - 1][at])
      expect found.size == 1
      expect_verdict(plain, starts, own, at, found[0])
    }
  }
}

fn start_of(event: Event) -> Int? {
  match event {
    :fault(fault) => fault.at.start
    :traced(trace) => trace.at.start
    :implied(each) => each.at.start
    else => none
  }
}

fn expect_only_missing_phrases_change(strict: [Event], events: [Event]) {
  expect events.size == strict.size
  var claim_start = 0
  for at, event in events {
    match (strict[at], event) {
      (:fault(was), :fault(now)) if was.kind == :not_introduced => {
        expect (now.claim, now.at, now.phrase) == (was.claim, was.at, was.phrase)
      }
      (:fault(was), :implied(now)) if was.kind == :not_introduced => {
        expect (now.claim, now.at) == (was.claim, was.at) and was.phrase == now.phrase
      }
      (:checked(was), :checked(now)) => {
        expect now.claim == was.claim
        expect now.faults == events[claim_start..at].count(each => each is :fault(_))
        claim_start = at
      }
      (:done(_), :done(now)) => expect now.faults == events.count(each => each is :fault(_))
      else => expect event == strict[at]
    }
  }
}

fn expect_verdict(plain: Listing, starts: [List<Int>], own: Int, at: Int, event: Event) {
  chains = plain.claims.chains(own)
  lacking = chains.filter(chain => plain.judge(chain, at).rule == "lacking")
  ambiguous = chains.filter(chain => plain.judge(chain, at).rule == "ambiguous")
  match event {
    :traced(_) => expect chains.all(chain => plain.judge(chain, at).rule == "introduced")
    :implied(each) => {
      expect lacking == [] and ambiguous == [] and chains.has(each.chain)
      outcome = plain.judge(each.chain, at)
      expect each.reason.name == outcome.rule
      expect each.source == sources_of(plain, starts, outcome).first()
    }
    :fault(fault) => {
      (chain, faulty) = (fault.chain else [], if lacking == [] { ambiguous } else { lacking })
      expect fault.kind == if lacking == [] { :ambiguous } else { :not_introduced }
      expect faulty.has(chain)
      expect fault.parents
        == Set.of(faulty.filter_map(each => each.get(each.size - 2))).keys().sorted()

      candidates = sources_of(plain, starts, plain.judge(chain, at))
      expect fault.candidates == if lacking == [] { candidates } else { none }
      expect candidates.all(each => fault.message.contains("\"{each.name}\""))
    }
    else => panic("a stray event")
  }
}

fn sources_of(plain: Listing, starts: [List<Int>], outcome: Outcome) -> List<NamedSource> {
  outcome.found.map(each => {
    start = starts[each.number - 1][each.at]
    end = start + plain.items[each.number - 1][each.at].text.size
    NamedSource { name: each.name, claim: each.number, start, end }
  })
}
