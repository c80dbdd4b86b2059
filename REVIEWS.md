# Reviews
Bugs 1, 2, 7, 9, 10 and 11 have been fixed since, and so have the known gaps about "2. (Withdrawn) (Canceled)" and "a non-volatile memory". The other findings stand.

## 2027-01-07, at 53a18cc
I read the spec, the notes and the code, and tried the built server over TCP:
- about 200 hand-written listings, with numbers beside references, ranges, references in words, wrapped lines, struck text, labels, implied bases and withdrawn claims;
- 25,000 random listings through every call. None panicked, `check`'s offsets matched its text, and `skip_withdrawn` changed no other claim's events and hid no later, deleted or unread reference;
- 10,000 claims, and claims of a megabyte, where no call took over 3 seconds;
- bad and cut-off requests, a half-closed connection, and an `open`, a `check` and a `cancel` among 60 endless `expand`s.

All the bugs are in reading the text. A slash between claims stands for a line break.

### Bugs, worst first
**1. An amount after a reference is read as a claim, and `renumber` changes the amount.** Open "1. A vise. / 2. A resin. / 3. A dye. / 4. A dye. / 5. A composition comprising the resin of claim 2 and 3 weight percent of carbon." Then `check`, and `renumber` with `delete` [1].
- Right: no fault, and "claim 1 and 3 weight percent". NOTES.md says that a number after a reference isn't a claim if it's a measure, or a count after the singular "claim", and elsewhere it calls "5 weight percent" a measure.
- Seen: the preview says "claim 1 and **2** weight percent", with no fault. `check` reports "the resin" in the chain [3, 5], which doesn't exist (rule 4), and `expand` sends that chain.

These do the same in claim 5. README.md warns that a number can be mistaken for a claim, but its example is a count after the plural "claims".

| Written | Preview | Its faults |
|-|-|-|
| claim 2 and 3 to 4 mass% | claim 1 and 2 to 3 mass% | None |
| claim 2 and 3,5 % | claim 1 and 2,5 % | None |
| claim 2 and 3 coil springs | claim 1 and 2 coil springs | None |
| claim 2 and 3-(methylamino)propanol | claim 1 and 2-(methylamino)propanol | None |
| adding a resin of claim 2 to 4 liters of water | claim 1 to 3 liters | None |
| heating a resin of claim 3 to 1,200 degrees | claim 1 to 2,200 degrees | A false `deleted_claim` |
| claim 2 and 1,000 ppm | claim 1 and [deleted],000 ppm | A false `deleted_claim` |
| heating a resin of claim 2 to 100℃ (or "100ºC" or "400 K", but not "100 °C") | claim 1 to 4℃ | A false `deleted_claim` and `own_claim` |

**2. A range loses its middle if its end is "patent claim 4" or "the claim 4".** `check` "1. A clamp with a pin. / 2. A clamp. / 3. (Canceled) / 4. A clamp with a pin. / 5. The clamp of any one of patent claim 1 to patent claim 4, wherein the pin is steel."
- Right: a `deleted_claim` for claim 3, and a `not_introduced` for "the pin", which claim 2 lacks (rules 1 and 2). That's what "claim 1 to claim 4" gets, and NOTES.md says that "patent claim" is the same as "claim", and that the "the" of "the claim 1" is part of the reference.
- Seen: no fault, not even an `unread_reference`, and `expand` gives only [1, 5] and [4, 5]. "The claim 1 to the claim 4" gets no fault either.
- It breaks rule 3 too. With three claims above "4. The clamp of any one of patent claim 1 to patent claim 3.", `order` [1, 3, 2, 4] gives "patent claim 1 to patent claim 2" and no fault, so the old claim 2 drops out.

**3. Some references to one or two preceding claims are read as "any preceding claim".** `check` "1. A clamp. / 2. A clamp. / 3. (Canceled) / 4. A clamp. / 5. The clamp of either of two preceding claims."
- Right: a `deleted_claim` for claim 3, as "either of the two preceding claims" gets (rule 2), or else an `unread_reference` (rule 12).
- Seen: no fault, and `expand` gives [1, 5], [2, 5] and [4, 5].
- "The immediately-preceding claim", "the immediate preceding claim" and "either of the 2 preceding claims" are read that way too, and get a false `not_introduced` at their own words. With three claims above "4. The clamp of the immediately-preceding claim.", `delete` [3] keeps those words and gives no fault, so they come to point at the old claim 2 (rule 3).

**4. "CPUs" and "APIs" aren't taken for plurals.** `check` "1. A computer with first and second CPUs. / 2. The computer of claim 1, wherein the first CPU is fast."
- Right: no fault, since NOTES.md says that "first and second springs" are a first spring and a second spring.
- Seen: `not_introduced`, even with `implied`. So is "the CPU" after "one or more CPUs", and "the API" after "one or more APIs", though NOTES.md says that "one or more" introduces the singular too.

**5. `expand` can drop a limitation between two references.** `expand` claim 3 of "1. A polymer. / 2. A polymer. / 3. A polymer of claim 1 with 5% of claim 2, in water."
- Right: a text that keeps "with 5% of", which is no preamble.
- Seen: "A polymer; in water." for both chains.

**6. `renumber` garbles "any one or more of the preceding claims".** Give `order` [1, 2, 4, 3] for "1. A clamp. / 2. A clamp. / 3. The clamp of any one or more of the preceding claims. / 4. A vise."
- Right: wording that can be filed, such as "any one of claims 1 to 2".
- Seen: "The clamp of any any one of claims 1 to 2." Likewise "all preceding claims" becomes "all any one of claims …".

### Known gaps that could hurt, for the owner to decide
README.md or NOTES.md names each of these, and I saw each.
- **A name that's cut short hides a missing part.** "The first receive antenna" passes after "a first transmit antenna", "the first set of holes" after "a first set of pins", "the plurality of 5 mm holes" after "a plurality of pins", "the N- region" after "an N+ region", and "the flexible, hollow tube" after "a flexible, elongated shaft". Only a trace shows it. In "the base holds the spring, lever and pin", the lever is even introduced.
- **Some claim numbers are neither read nor reported,** as the 3 is in "claim 2 (and/or 3)" and "claim 2 above or 3". If claim 3 is canceled there's no fault, and the preview leaves the 3 to point at another claim. The 4 in "claims 2 until 4", "claims 2〜4" and "claims 2―4" goes the same way.
- **`skip_withdrawn` also skips a claim whose heading isn't read.** After "2. (Withdrawn) A vise.", the line "3) (Original) A press, wherein the ram is flat." is part of claim 2, so it's never checked. So is a "3. (Original) …" that follows just a form feed.
- **"2. (Withdrawn) (Canceled)" survives.** It's skipped, and "3. A kit with a clamp of claim 2." gets no fault.
- **A wrapped line can begin a false claim.** In a last claim, "according to", a blank line and "claim 7." make a claim 7, so the reference to a later claim isn't reported. "SEQ ID NO." with "7." on the next line does too, and the preview changes that 7 to 3.
- **A chemical name can strike live text.** In "2-[[4-(methyl)phenyl]amino]ethanol, wherein the spring is of claim 7 [[steel]] brass", neither "the spring" nor claim 7 is reported.
- **With `about_claims`,** "the preceding claim" gets no fault when that claim is canceled, and the preview lets it point at another. And the 2 in "paying the claim 2 days after filing" is renumbered as a claim.
- **"Except" and "when dependent on" add alternatives.** "Any preceding claim except claim 1" gets a fault for a phrase that only claim 1 lacks.
- **An implied basis can be the opposite part:** "the volatile memory" rests on "a non-volatile memory", and isn't counted in `faults`.

## 2027-01-07, second review, at 069058f
The code is the same as in the review above, so I looked where that one didn't, again in the built server over TCP:
- about 190 hand-written listings, mostly on what introduces a phrase: verbs, reference numerals, series, plurals, set expressions and claims' subjects;
- 5,000 generated listings, wrapped at random spaces. Only the wraps in the gaps below changed an answer. Previews of the rest, with claims deleted and moved, had the same parents when opened again;
- long sessions: 8 MiB of documents, a megabyte reopened 300 times with no growth in memory, and 30 editors each opening a megabyte at once;
- slow editors, for up to 140 seconds: reading slowly, sending slowly, idle, and silent partway through a line;
- documents over the limit, a 6 MB request during an endless `expand`, and a shutdown while busy followed by a restart.

I found nothing wrong in the serving. The bugs are again in reading the text, and their numbers go on from those above.

### Bugs, worst first
**7. A verb introduces a part of the same name, which hides a missing one.** `check` "1. A device with a processor configured to receive data and display an image. / 2. The device of claim 1, wherein the display is flat."
- Right: `not_introduced` at "the display", since the device has none (rule 1).
- Seen: no fault, and a trace to the verb "display". "The support" passes in the same way after "legs that support a top", and "the filter" and "the output" after "configured to: receive a signal; filter the signal; and output a value".

**8. With reference numerals or labels, "the spring and lever" introduces the lever.** `check` "1. A clamp with a spring (12). / 2. The clamp of claim 1, wherein the spring (12) and lever (14) are steel. / 3. The clamp of claim 2, wherein the lever (14) is long."
- Right: `not_introduced` at claim 3's "the lever", as there is without the numerals. NOTES.md says that this lever isn't introduced, and README.md that brackets such as "(12)" don't count.
- Seen: no fault, and a trace to claim 2's "lever". "The resin (A) and dye (B)" introduces the dye too.

**9. "The array of claim 1" is read as a use of the phrase "claim".** So are "the set of claim 1", "the pair of claim 1" and "the plurality of claim 1". `check` "1. An array of sensors. / 2. The array of claim 1, with a cover."
- Right: no fault, as with "The array according to claim 1" (rule 4).
- Seen: `not_introduced` at "The array of claim", with the `phrase` "claim", even with `implied`. `expand` keeps the preamble.
- It also hides a real fault. "1. A clamp. / 2. The clamp of claim 1, with a pin. / 3. A kit comprising the array of claim 2." has no array and gets no fault, since the phrase is traced to the word "claim" in claim 2 (rule 1).

**10. A figure inside a name is read as a claim, and `renumber` changes the name.** This is like bug 1, but with no amount. Open "1. A vise. / 2. A clamp. / 3. A nut. / 4. The clamp of claim 2, 3D printed in nylon."
- Right: the one chain [2, 4], no fault, and "claim 1, 3D printed" after `delete` [1].
- Seen: the preview says "claim 1, **2D** printed", with no fault. `check` reports "The clamp", and `expand` sends a chain [3, 4], and "A clamp; D printed in nylon." for the real one.
- After "claim 2 and", the preview also changes "3D glasses", "4K video", "3' UTR", "3N HCl", "3H-indole" and "3β-hydroxysterol".

**11. "2.-4. Canceled." leaves claim 2 alive.** `check` "1. A clamp. / 2.-4. Canceled. / 5. A kit with a clamp of claim 2."
- Right: a `deleted_claim` in claim 5 (rule 2), as there is with "2.-4. (Canceled)" and with "2-4. Canceled." README.md gives both this way of writing a range and the form without brackets, though not the two together.
- Seen: `open` counts 3 claims, there's no fault, and the preview has a claim "2. -4. Canceled." that the kit still points at. "2.-4. (Canceled);" and "2. and 3. (Canceled)" go the same way.

**12. "The other two pins" is passed over in silence.** `check` "1. A clamp with a lever. / 2. The clamp of claim 1, wherein the other two pins are long, and the pins are steel."
- Right: `not_introduced` at both phrases, as "the other pins" gets. README.md makes "other" a set expression only as the whole phrase (rule 9).
- Seen: no event for the first, even with `trace`, and the second is traced to it. "The other through hole" and "the other transmit antenna" get no event either.

**13. "An electrosurgical forceps" doesn't introduce the same words after "the".** `check` "1. An electrosurgical forceps with a jaw. / 2. The electrosurgical forceps of claim 1, with a pin."
- Right: no fault. README.md says that the same words after "a" or "an" introduce a phrase.
- Seen: `not_introduced`, even with `implied`. So are "the metal bellows", "the vehicle GPS" and "the user alias", each after "a" and the same words.

Bug 4 also goes beyond abbreviations. "The first radius" is `not_introduced` after "first and second radii", and it's the same with vertices, knives, viruses, cookies, media, criteria, statuses, prostheses and antennae.

### Known gaps that could hurt, for the owner to decide
README.md or NOTES.md names the rule behind each of these, and I saw each.
- **Stock wording gets false faults, since a phrase's end is a guess.** "The at least one memory" is reported after "at least one memory storing instructions", and "The storage medium of claim 1" after "A storage medium storing program code", even with `implied`. So is "the front wheel" after "front and rear wheels", "the second lens" after "first to third lenses", and "the RRC message" after "a radio resource control (RRC) message".
- **A series is always singular.** "The first and second electrodes" gets two faults after "a plurality of first electrodes and a plurality of second electrodes".
- **More names match that shouldn't.** "The 1,4-dioxane solvent" passes after "a 1,3-butadiene monomer", "the poly(vinyl alcohol)" after "a poly(ethylene glycol)", and "the two phase winding" after "a three phase winding".
- **"The case of claim 1" is a set expression,** so it passes when claim 1 has no case.
- **A wrap can get a sound listing refused,** with "claim 1 follows claim 2". That happens where a line of just struck text lies between "according to" and "claim 1.", where "[[claim 1.]]" wraps before its number, and where a claim's last words, "No. 1.", do. If the wrapped number is higher, as in "[[claim / 7.]] claim 1.", there's a false claim 7, and the struck text is read as live.
- **Only canceled claims can share a heading.** "2-4. (Not entered)" gets the document refused, and "2.-4. (Withdrawn)" is read as a claim 2 that isn't skipped.
- **"Claim 2 et seq." refers only to claim 2,** with no `unread_reference`, so a canceled claim 3 isn't reported.
