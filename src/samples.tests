// Documents and wordings that the tests of several modules share.

pub const buckets = """
  Listing of Claims:
  Claims 1-5 (canceled)
  Claim 6 (previously presented): A bucket with a handle.
  Claim 7 (new): The bucket of claim 6, wherein the lid is wood.
  Claim 8 (new): A bucket according to claim 3.
  """

pub const third_headings: List<Text> = [
  "3 (New)",
  "3 (new):",
  "Claim 3.",
  "CLAIM 3:",
  "Claim 3. (New)",
  "Claim 3: [Original]",
  "Claim 3 (Withdrawn - currently amended).",
  "Claim [[4]] 3 (new):",
]

pub const wrapped_kits = """
  Claim 1. A clamp with a jaw.
  Claim 2. A kit with a box and the clamp of
  claim 1.
  Claim 3. The kit of
  Claim 2: wherein the jaw is flat.
  """

pub const unread_kits = """
  1. A clamp.
  2. A pin.
  3. A nut.
  4. A kit as in claim three.
  5. A kit as in claim 1 (or 3).
  6. A kit as in any preceding method claim.
  """

pub const restricted_clamps = """
  1. (Original) A clamp with a jaw.
  2. (Original) The clamp of claim 1, wherein the spring is steel.
  3. (Withdrawn) A method, wherein the lever is pulled.
  4. (Withdrawn) The method of claim 3, wherein the pin is turned.
  """

const reference_scraps: List<Text> = """
  claim claims 1 2 3 4 1-3 2-4 to - , or and [deleted] preceding next above any the bolts mm ( ) .5
  up from no. # below two said patent immediately (s) ; of optionally method
  """.words()
  .map(word => copy word)

// Generated numbers are mostly small. A long jumble would have too many references to open.
pub fn jumble_of(picks: [u8]) -> Text {
  picks.first_items(12)
    .map(pick => reference_scraps[Int(pick) * 11 % reference_scraps.size][..])
    .join(" ")
}

pub const pinned_clamps = """
  1. A clamp with a jaw.
  2. The clamp of the patent claim No. 1, with a pin.
  3. The clamp of claim 1 or 2, wherein the jaw is flat.
  """
