import ./helpers {
  bodies, brief, count_and_faults, events_of, findings, preview, skipping, tracing,
}
import ./layout { split }
import ./source { Unreadable }

// Each of these cancels claim 2, and any others up to the number beside it.
const cancellations: List<(Text, Int)> = [
  ("2. Canceled.", 2),
  ("2. deleted", 2),
  ("2. Now deleted.", 2),
  ("2. Canceled without prejudice.", 2),
  ("2.\nCancelled.", 2),
  ("2. (Canceled without prejudice)", 2),
  ("2. (Previously canceled)", 2),
  ("2. (Withdrawn) Canceled.", 2),
  ("2. (Withdrawn) (Canceled)", 2),
  ("2. (Withdrawn - Canceled)", 2),
  ("2. (Canceled) A vise.", 2),
  ("2 [deleted]: A vise", 2),
  ("Claim 2: Canceled", 2),
  ("Claim 2: (canceled).", 2),
  ("Claim 2 (currently cancelled):", 2),
  ("2-3. Canceled.", 3),
  ("2-3. (Previously canceled)", 3),
  ("2-3 (Canceled)", 3),
  ("2 - 3. (Canceled)", 3),
  ("2 to 3. (Canceled)", 3),
  ("2.-3. Canceled.", 3),
  ("2.-3. (Canceled)", 3),
  ("2.-3. (Canceled);", 3),
  ("2. - 3. (Cancelled)", 3),
  ("2. and 3. (Canceled)", 3),
  ("2, 3. (Canceled)", 3),
  ("Claims 2-3 (Canceled)", 3),
]

test "a claim that's canceled in any way is left out, and a reference to it is reported" {
  (canceled, last) = each(cancellations)
  (cited, next) = (each(2..=last), last + each(1, 2))
  lines = ["1. A clamp.", canceled, "{next}. A kit with a clamp of claim {cited}."]
  expect count_and_faults(lines) == (2, ["{next}: refers to deleted claim {cited}"])
  expect findings(lines, tracing) == ["{next} deleted_claim <{cited}>"]
  expect preview(lines.join("\n"), []).claims
    == ["1. A clamp.", "2. A kit with a clamp of claim [deleted]."]
}

test "a canceled mark can follow one number or a range" {
  marker = each("(Canceled)", "(cancelled).", "[Deleted]", "Canceled.", "(Canceled) A vise.")
  label = each("2", "2-4", "2–4")
  expect bodies("1. A clamp.\n{label}. {marker}\n5. A jig.") == ["1: A clamp.", "5: A jig."]
}

const stray_lines: List<Text> = ["", "Page 2 of 4", "New claims:", "- 7 -", "(New)", "A vise."]

test "a claim that's canceled in any way stays so, whatever lines follow it" (picks: List<u8>) {
  below = picks.map(pick => "\n{stray_lines[pick % stray_lines.size]}").join("")
  canceled = each(cancellations).0
  expect bodies("1. A clamp.\n{canceled}{below}\n4. A jig.") == ["1: A clamp.", "4: A jig."]
}

// The choices for each part of a line that cancels claims. The two about a range come in the
// middle.
const line_parts: List<List<Text>> = [
  ["", "Claim", "claims", "CLAIMS"],
  ["2", "2 ."],
  ["-", "–", "—", "to", "Through"],
  ["4", "4 ."],
  ["", ":"],
  [
    "( Canceled )",
    "[ CANCELLED ]",
    "( deleted_without_prejudice )",
    "[ Canceled , see_claim 9 . ]",
    "( cancelled ( in_2020 ) )",
  ],
  ["", "."],
]

// In the parts, a space stands for any spacing or none, and an underscore for one space.
fn canceling_line(picks: [u8; 7], is_range: Bool, spacing: [u8]) -> Text {
  spaces = ["", " ", " \t", "\u{a0}"]
  var line = "", count = 0
  for at, choices in line_parts {
    if at is 2 | 3 and not is_range { continue }
    for piece in choices[picks[at] % choices.size].words() {
      line.add(spaces[(spacing.get(count) else 1) % spaces.size] + piece.replace("_", " "))
      count += 1
    }
  }

  line
}

test "any line that cancels claims takes its numbers, and is in no claim's text" (
  picks: [u8; 7],
  is_range: Bool,
  spacing: List<u8>,
) {
  line = canceling_line(picks, is_range, spacing)
  next = if is_range { 5 } else { 3 }
  expect bodies("1. A clamp\n{line}\r\n{next}. A jig.") == ["1: A clamp", "{next}: A jig."]
  expect bodies("{line}\n{next}. A jig.") == ["{next}: A jig."]
  expect split("2. A clamp.\n{line}") fails Unreadable { .. }
  expect split("{line}\n{next - 1}. A jig.") fails Unreadable { .. }
}

// Each of these has the numbers 2 to 4, or just some of them.
const canceled_numbers: List<Text> = [
  "2", "4.", "2-4", "2.-4.", "2 ~ 4", "2 thru 4", "2,4", "2, 3, and 4.", "2. and 4.", "2 & 3-4",
  "2-3; 4", "2 to claim 4",
]

const statuses_first: List<Text> = ["", "(Withdrawn) ", "[New]: ", "(Withdrawn) - (Amended)"]

const canceled_endings: List<Text> = [
  "(Canceled)",
  "Canceled",
  "now DELETED",
  "cancelled without prejudice",
  "(Withdrawn - Canceled)",
  "[Previously presented, now cancelled by amendment]",
  "(Withdrawn and deleted)",
  "(withdrawn canceled)",
  "(Original (canceled))",
]

const punctuation_after: List<Text> = ["", ".", ";", ",", " :", " –", ".;"]

test "any numbers, statuses, canceled mark and punctuation make a line that cancels" (
  picks: [u8; 6],
) {
  parts: [List<Text>; 6] = [
    ["", "Claim ", "CLAIMS ", "Claim(s) "],
    canceled_numbers,
    [" ", ": ", " - "],
    statuses_first,
    canceled_endings,
    punctuation_after,
  ]
  line = List.filled_by(6, at => copy parts[at][picks[at] % parts[at].size]).join("")
  expect bodies("1. A clamp\n{line}\nA vise.\n5. A jig.") == ["1: A clamp", "5: A jig."]
  expect split("4. A clamp.\n{line}") fails Unreadable { .. }
  expect split("{line}\n2. A jig.") fails Unreadable { .. }
}

test "a claim is canceled just the same if its marks begin a later line" {
  gap = each("\n", "\n(New)\n", " (New)\n")
  marks = each(statuses_first) + each(canceled_endings) + each("", ";")
  expect bodies("1. A clamp.\n2.{gap}{marks}\nClaim 5: A jig.") == ["1: A clamp.", "5: A jig."]
}

test "the numbers in a line that cancels claims have to rise" {
  numbers = each("3, 2", "2 and 2", "2-4, 3", "2, 4-3", "3.-2.", "2, 5")
  expect split("1. A clamp.\n{numbers} {each(canceled_endings)}\n5. A jig.") fails Unreadable { .. }
}

test "a status that only mentions something canceled deletes nothing" {
  status = each(
    "(New - replaces canceled claim 5)",
    "(New - canceled claim 5 rewritten)",
    "(New, with claim 5 canceled)",
    "(Amended - deleted words in brackets)",
    "(Withdrawn - not canceled)",
    "(Withdrawn, non-canceled)",
    "(Withdrawn - to be canceled)",
  )
  expect bodies("2. {status}\nA vise.") == ["2: A vise."]
}

test "a line with anything more, or less, cancels nothing" {
  line = each(
    "claim 2 (not canceled)",
    "claim 2 (cancellation)",
    "of claim 2 (canceled)",
    "claims 2 (canceled) or 3",
    "2-3 (deleted) files (10).",
    "2.5 (deleted)",
    "2 to (deleted)",
    "claims (deleted)",
    "2 (deleted",
    "claims 1, [deleted].",
    "2, 3/[deleted],",
  )
  expect bodies("1. A use\n{line}") == ["1: A use\n{line}"]
}

expect split("1. A clamp.\n3-2 (Canceled)") fails Unreadable { .. }

test "a canceled mark after one number cancels it, whatever follows" {
  line = each("claim 2 (canceled) or 3", "2 (deleted) files (10).")
  expect bodies("1. A use\n{line}") == ["1: A use"]
}

// Each of these is what comes before a cancellation with no brackets.
const bare_openings: List<Text> = [
  "2. ",
  "2.\n",
  "2-3. ",
  "Claim 2: ",
  "2. (Withdrawn) ",
  "2-3. (Original) ",
  "Claim 2 [previously presented]: ",
  "2 (New)\n",
  "2.\n(Allowed).\n\n",
]

const times: List<Text> = ["", "previously ", "Currently\u{a0}", "NOW  "]
const canceled_spellings: List<Text> = ["canceled", "Cancelled", "DELETED"]

test "a word for when changes no way of canceling" {
  (before, after) = each(
    ("2. (", ") A vise."),
    ("2.\n[ ", " by amendment]"),
    ("2 (", "): A vise"),
    ("Claim 2: (", ")."),
    ("Claims 2 to 3 [", "]"),
    ("2.-3. (", " without prejudice)"),
  )
  canceled = before + each(times) + each(canceled_spellings) + after
  expect bodies("1. A clamp.\n{canceled}\nClaim 4: A jig.") == ["1: A clamp.", "4: A jig."]
}

test "a cancellation with no brackets takes its claim, and no other" {
  ending = each("", ".", " without prejudice", "  Without Prejudice.", "\nPage 2 of 4")
  canceled = each(bare_openings) + each(times) + each(canceled_spellings) + ending
  expect bodies("1. A clamp.\n{canceled}\nClaim 4: A jig.") == ["1: A clamp.", "4: A jig."]
}

test "a claim that says more than a cancellation survives" {
  opening = each(bare_openings.filter(words => not words.contains("-")))
  text = each(times) + each(
    "canceled check holder.",
    "deleted-file finder.",
    "canceled without a stamp.",
    "canceled without prejudice to a payee, a check.",
    "not canceled.",
    "without prejudice.",
  )
  expect bodies("{opening}{text}") == ["2: {text}"]
}

test "a canceled mark deletes its claim, whatever text follows" {
  expect count_and_faults([
    "Claim 1: A clamp.",
    "Claim 2 (canceled): The clamp of claim 1, with a pin.",
    "Claim 3: A clamp according to claim 2.",
  ]) == (2, ["3: refers to deleted claim 2"])
}

test "a page footer doesn't bring a canceled claim back" {
  expect count_and_faults([
    "1. A clamp.",
    "2. Canceled.",
    "",
    "Page 2 of 4",
    "3. A kit of claim 2.",
  ]) == (2, ["3: refers to deleted claim 2"])
}

test "a claim that only begins with canceled survives" {
  second = "2. Canceled check holder with a clip."
  expect count_and_faults(["1. A clamp.", second, "3. A vise as in claim 2."]) == (3, [])
}

test "a claim about something canceled survives" {
  second = "2. (New) A vise for canceled stamps."
  expect count_and_faults(["1. A clamp.", second, "4. A kit with a clamp of claim 2."]) == (3, [])
}

test "a canceled mark after a status doesn't cancel a claim that says more" {
  lines = ["1. A clamp.", "2. (Withdrawn) (Canceled) A vise.", "3. A kit with a vise of claim 2."]
  expect count_and_faults(lines) == (3, [])
  expect events_of(lines.join("\n"), skipping).map(event => brief(event))
    == ["1 checked", "2 skipped", "3 checked", "claims 2, skipped 1, faults 0"]
  expect count_and_faults([lines.join("\n").replace("(Withdrawn) ", "")])
    == (2, ["3: refers to deleted claim 2"])
}

test "no claim can come between the numbers of a line that cancels claims" {
  start = "1. A clamp.\n2, 4. (Canceled)\n"
  expect split("{start}3. A vise.") fails Unreadable { .. }
  expect count_and_faults(["{start}5. A kit with a clamp of claims 1 to 4."])
    == (2, ["5: refers to deleted claims 2 to 4"])
}

fn withdrawn_in(document: Str) -> List<Int> {
  split(document).filter(entry => entry.is_withdrawn).map(entry => Int(entry.number))
}

const before_status: List<Text> = ["2. ", "2", "2: ", "Claim 2 ", "CLAIM 2.", "2.\n", "Claim 2:\n"]

test "a claim is withdrawn if that's its status's first word, under any heading" {
  status = each(
    "(Withdrawn)",
    "[WITHDRAWN - currently amended]:",
    "(withdrawn-new).",
    "(\u{a0}Withdrawn, see (3) )\n",
  )
  expect withdrawn_in("1. A clamp.\n{each(before_status)}{status} A vise.\n3. A jig.") == [2]
}

test "no other status makes a claim withdrawn" {
  status = each(
    "(Previously withdrawn)",
    "(Currently amended - withdrawn)",
    "(Original) (Withdrawn)",
    "(New) Withdrawn",
  )
  document = "1. A clamp.\n{each(before_status)}{status} A vise."
  expect split(document).size == 2 and withdrawn_in(document) == []
}

test "nor does the word in a claim's text" {
  text = each(
    "",
    "Withdrawn fluid.",
    "A withdrawn pin.",
    "“Withdrawn” stamps.",
    "A tool (withdrawn from a sheath).",
    "A tool\n(withdrawn from a sheath).",
    "(Withdrawnness) meters.",
    "(Withdrawn pins.",
  )
  expect withdrawn_in("1. {text}\n2. (Withdrawn) A vise.") == [2]
}
