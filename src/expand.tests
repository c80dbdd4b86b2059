import ./helpers { expanded }
import ./model { Draft, model_of }
import ./samples { buckets, pinned_clamps, wrapped_kits }

const clamps = """
  1. A clamp comprising a base.
  2. The clamp (10) of claim 1, further comprising a spring.
  3. A clamp according to claim 1 or claim 2 wherein the base is steel.
  4. A kit comprising the clamp of claim 2.
  5. The kit of claim 4, further comprising a box.
  6. The steel clamp of claim 1, wherein the base is flat.
  7. The clamp of claim 1 or 9.
  """

fn texts(number: Int) -> List<Text> { expanded(clamps, number).0.map(chain => chain.text) }

test "each alternative is written out as one sentence" {
  expect texts(3) == [
    "A clamp comprising a base; wherein the base is steel.",
    "A clamp comprising a base; further comprising a spring; wherein the base is steel.",
  ]
}

test "a claim for something else keeps all of its words" {
  expect texts(5) == [
    "A clamp comprising a base; further comprising a spring.\n"
      + "A kit comprising the clamp of claim 2; further comprising a box.",
  ]
  expect texts(6)
    == ["A clamp comprising a base.\nThe steel clamp of claim 1, wherein the base is flat."]
}

test "a faulty reference gives a broken chain" {
  expect expanded(clamps, 7).0 == [
    Chain { chain: [7], is_broken: true, text: "The clamp of claim 1 or 9." },
    Chain { chain: [1, 7], is_broken: false, text: "A clamp comprising a base." },
  ]
}

test "a limit stops an expansion that would never end" {
  text = "1. A clamp.\n"
    + List.filled_by(99, at => "{at + 2}. The clamp of any preceding claim.\n").join("")
  expect expanded(text, 100, 3).1 == Done { chains: 3, has_more: true }
  expect expanded(text, 3, 2).1 == Done { chains: 2, has_more: false }
}

test "each of the model's chains comes exactly once" (drafts: List<Draft>) {
  plain = model_of(drafts)
  for own in plain.survivors() {
    chains = expanded(plain.text(), own).0
    expect chains.map(each => each.chain) == plain.chains(own)
    for each in chains {
      root = plain.drafts[each.chain[0] - 1]
      expect each.is_broken == root.citations.any(citation => citation is not :unread(_))

      // Only a preamble can be dropped, so the text has each claim's other phrases, in order.
      var rest = each.text[..]
      for number in each.chain {
        for phrase in plain.drafts[number - 1].phrases()[1..] {
          rest = rest.cut_text(phrase.text).1 else panic("{phrase.text} is missing")
        }
      }
    }
  }
}

expect expanded("1. A pipe clamp.\n2. The clamp of claim 1, in steel.", 2).0[0].text
  == "A pipe clamp; in steel."

test "struck text after a preamble's references is kept" {
  text = """
    1. A clamp. [[It is red.]]
    2. The [[vise]] clamp of claim 1 [[with a jaw]].
    3. The clamp of claim [[1]] 2, [[in tin]] in steel[[.]]
    4. The clamp of claim 3, with a pin.
    """
  expect expanded(text, 4).0[0].text
    == "A clamp [[It is red.]] [[with a jaw]]; [[in tin]] in steel[[.]]; with a pin."
}

test "headings and their statuses are left out" {
  expect expanded(buckets, 7).0.map(each => (each.chain, each.text))
    == [([6, 7], "A bucket with a handle; wherein the lid is wood.")]
  expect expanded(wrapped_kits, 3).0.map(each => each.chain) == [[1, 2, 3]]
}

test "no scrap of a reference is left in an expanded claim" {
  reference = each("claim 1 above", "any one of claims 1 to 2 inclusive")
  expect expanded("1. A clamp.\n2. A nut.\n3. The clamp of {reference}, in tin.", 3).0[0].text
    == "A clamp; in tin."
}

test "a preamble is dropped to its end, and no further" {
  reference = each("claim 1", "claim (1)", "claims 1 to 2", "any preceding claim")
  ending = each("", " above", " herein", " hereof", " inclusive", ", inclusive", " (inclusive)")
  (gap, addition) = each(
    (", ", "in tin"),
    (" ", "wherein it is tin"),
    ("—", "wherein it is tin"),
    (", ", "above a base"),
    (", ", "inclusive of a base"),
    (", ", "(a) being tin"),
  )
  text = "1. A clamp.\n2. A nut.\n3. The clamp of {reference}{ending}{gap}{addition}."
  expect expanded(text, 3).0[0].text == "A clamp; {addition}."
}

test "a preamble with a label is kept" {
  expect expanded("1. A resin.\n2. The resin (B) of claim 1, in tin.", 2).0[0].text
    == "A resin.\nThe resin (B) of claim 1, in tin."
}

test "a preamble with a patent claim is dropped" {
  expect expanded(pinned_clamps, 3).0.map(each => each.text) == [
    "A clamp with a jaw; wherein the jaw is flat.",
    "A clamp with a jaw; with a pin; wherein the jaw is flat.",
  ]
}

test "a limit of 0 sends no chain" {
  (found, done) = expanded(pinned_clamps, 3, 0)
  expect found == [] and done == Done { chains: 0, has_more: true }
}
