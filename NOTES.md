# Notes

## Rules that must always hold
README.md's known limits say where a misreading of the text still breaks one of these.

Phrases:
- A phrase counts as introduced only if every alternative chain introduces it first. An introduction with one label never introduces a use with another.
- No phrase after "the" or "said" is passed over in silence, other than a reference or a set expression that README.md lists. A `skipped` event speaks for all of its claim's phrases.
- `implied` changes only the answers that would be `not_introduced`. Each gets exactly one answer and never a trace, and is implied only if every chain gives it a basis.

References:
- A reference to a later or deleted claim is always reported, in whichever of README.md's ways the claim was canceled.
- Whatever could be a reference is either read or reported. That covers every such "claim" or "claims" without `about_claims`, and every figure in a list or a range that isn't a measure, a count or part of a name.
- Renumbering keeps each surviving reference pointing at the same claim, and a reference to a deleted claim never comes to point at another. With `about_claims`, it never changes a mention of a claim that has no figure.
- Writing "and" and an amount with its unit after a reference to one claim never changes the claim's parents, and no preview changes that amount.

Ways of writing the same thing:
- Adding struck text to a claim never changes which faults it or any other claim has, or which claims a renumbered reference points at.
- Whichever of README.md's headings its claims have, a document has the same faults, chains and new numbers. Only `skip_withdrawn` tells one status from another.
- A range means the same claims, in whichever of the documented ways its ends are written.

Calls:
- A document that opens has at least one claim to check.
- Each surviving claim that a `check` asks for gets exactly one `checked` or `skipped`, in order. Only a withdrawn claim is ever skipped, and only with `skip_withdrawn`.
- No fault is made up. A `not_introduced` names a real chain that lacks the phrase, and an `ambiguous` one that has two candidates for it or for the rest of its name. A reference to an earlier, surviving claim is never reported.
- Expanding a claim gives each of its chains exactly once.
- Calls don't disturb each other. Each sees the claims as they were when it began, ends exactly once, and doesn't have to wait for another to end.

## Other rules
Claims and headings:
- A claim's own steps can't be numbered "1." at the start of a line, even if they're struck, since each would begin a claim.
- A line ends at LF, CR, CR LF, a vertical tab, or one of Unicode's line and paragraph separators. Invisible marks at its ends, such as a zero-width space, count as whitespace.
- A number alone on a line ("1.") ends the unfinished sentence above it, if there's one, and doesn't begin a claim.
- A line leaves a sentence unfinished unless it's blank, has just a heading, or ends with a period (which may be inside quotation marks) or a closing bracket. Text before the first claim is no claim's sentence.
- In a canceled claim's text, "Claim 3." after an unfinished line still begins a claim, unless its number doesn't rise or that line ends with "of", "to", "in", "per", "or" or "and".
- A status is on its heading's line. It also counts at the start of the next line, if the heading has none and would begin a claim without it.
- Struck text before a claim's number, as in "[[2]] 3. The", belongs to that claim.
- Striking several whole claims takes a pair of brackets for each.
- Where struck text opens a square bracket and meets "]]]", the first of those closes that bracket, so all of "[[[New]]]" is struck. In "[[[", the extra bracket is live, as in "[[[New]]Canceled]", unless the struck text closes it, as in "[[[New] ]]".
- Text between a line that cancels claims and the next claim is ignored. A canceled range that falls, such as "3-2 (Canceled)", is refused, and so is a claim 3 after "2, 4. (Canceled)".
- A line such as "claims 1, [deleted]." is a wrapped reference, and cancels nothing.

References:
- "The preceding claim", "said preceding claim" and "the immediately preceding claim" mean the number before, and "the two preceding claims" the two before, up to ten. "The preceding claim(s)" means any of them. "Patent claim" is the same as "claim".
- "Any preceding claim" skips canceled claims, and is a fault only if none survives. A range such as "claims 1 to 4" reports each canceled claim inside it.
- A list's numbers are in figures, and are joined by commas, "or", "and", "/" or "&". If its first is labeled or in brackets, the others can be too, as in "claim No. 1 or No. 3" and "claims (1) to (4)".
- A range has a dash, "~", "to", "up to", "through", "thru", "through to" or "(up) to and including". It can begin with "from", which goes if it's rewritten.
- A range's end can have its own "claim", in any way that its start can, as in "the claim 1 to the claim 4" and "claim 1 to patent claim No. 4". Those words go if it's rewritten. A reference in words ends no range, so "claim 1 to the preceding claim" means just those two.
- "Claims 5 to 2" means 2 to 5. A claim's number can't be over 999,999,999.
- The "the" in "the claim 1" or "the above claims 1 to 3" is part of the reference.
- In "claim 1 or 2 to 100 degrees", the 2 is a claim, and so it is in "claim 1 and 2 claims", which is no count.
- A figure with its own "claim" before it is always a claim, as the 3 is in "claim 1 to claim 3 parts".
- Figures that could make one amount, such as "3,5", "3 to 4" or "3 or 4", get one `unread_reference` between them if they're in doubt. The list ends there.
- A measure's low end is in doubt if the list needs it, as in "claims 2 and 3 to 4 liters" and "claim 2 to 3 to 4 liters".
- The figures of a name such as "1,3-butadiene" can have primes, as in "2,2'-bipyridine". The hyphen in "claims 1,2,3-wherein" sets off a clause, and the one in "claims 1,2,3-claim 5" makes a range, so those figures are claims.
- A claim's unread references are reported among its other references, in the order of its text.
- "Claim-3" and "claim-wherein" aren't hyphenated words, so their "claim" is reported as unread.
- A figure that isn't read is a measure or a count, and so isn't reported, if the words straight after it reach a unit or a plural ("5 weight percent", "2 or more coil springs"), or if it's 1 and they reach a noun. "3 holds a pin" is no count, but "3 holding pins" is taken for one.
- The closing bracket of "claim (1)" is part of the reference, so the 3 in "claim (1) or 3" is reported.
- With `about_claims`, the "claim" of a reference introduces nothing, so "of claim 1" doesn't introduce "the claim".

Phrases:
- A singular doesn't introduce its plural, but "at least one" and "one or more" introduce both.
- "The plurality of springs" uses "springs", and so does the pair, set, series or array of them. Before a reference, even one such as "claim two" that isn't read, that word is itself the phrase.
- "First and second springs" are a first spring and a second spring, and introduce "the springs" too.
- Nothing is introduced after "each" or "its", and nor is the lever in "the spring and lever" or "wherein the spring, lever and pin".
- An "a" doesn't make a verb of the word before it if it's a letter, as in "resin A" or "layer a)". Nor is a series a verb.
- A figure after "the" is part of the name, so "the 2 bolts" needs "2 bolts", which introduces "the bolts" too. "2 or more" is a quantity.
- A quantity with no noun is itself the phrase, so "at least one of the pins" introduces "the at least one of the pins", by the name "one".
- A name that begins with "through", "via", "further" or "least" is also introduced after a quantity, "of", "with", "comprising", "including" or "having". Other unusual names need "a" or "an".
- A word can wrap at its hyphen, but one that's split into syllables, as in "com-" and "pression", is two words. A long dash joins words only before a noun or a number, as in "Si—O". "R¹" and "R₁" are the same as "R1".
- Brackets and quotation marks at the start of a name don't count, apart from a prefix as in "(meth)acrylate".
- A label can be a capital of any alphabet, and can follow a name's closing quotation mark. A trace's source ends before its introduction's label.

Implied bases:
- A source's or candidate's `name` has no label. A use with a label has only the candidates with that label or none, and so has the rest of its name.
- One phrase gives one candidate, even if it can be read in two ways. "2 coil springs" is the candidate "2 coil springs", so it and "coil springs" are two, where "two coil springs" and "coil springs" are one. "Another coil spring" is "other coil spring".
- A first word that may be a verb, as in "receiving user data" or "to hold coil springs", is left out of the candidate, unless the phrase begins with that word too. After "with" or the likes of "a plurality of", it's kept.
- A hyphen counts as a space, so "a coil-spring" is a candidate for "the spring", and the first word of "the spring-loaded pin" is "spring".
- A verb's other form can be any word of a claim's text, even a noun or part of a hyphenated word. The "ed" form itself doesn't count, so "a request is received" is no basis for "the received request".
- Forms follow the usual spelling, so "tapped" goes with "tap" and "taped" with "tape". "Red" and "feed" have none.
- A property's "of" can come after its label, but not after other brackets, as in "the length (12) of".

Withdrawn claims:
- A claim's status is its first mark that isn't struck, so "(Original) (Withdrawn)" and "[[(Withdrawn)]] (Original)" aren't withdrawn.
- In a skipped claim, "any preceding claim" is reported if all the claims before it are deleted, but not in claim 1.

Calls:
- A preamble can be like "The clamp of the patent claim No. 1," or "The clamp of claim 1 above,". It's dropped only if it names what the chain is for, or that name's last words. Struck text goes with it only if it comes before the end of its last word or number.
- In a preview, a range that loses only some claims shrinks, and the loss is reported.
- `renumber` drops the whitespace around each claim, and puts one space after a plain "3." that has no status on its line.
- "Any preceding claim" and "the preceding claim" keep their words in a renumbering unless they'd then mean other claims.
- A rewritten reference gains the word "herein" if the words beside it could otherwise be misread, as in "any one of claims 1 to 3 herein and 2 bolts" or "the claim 3 herein, 2 of which". It gains "that of" too if it could be taken for the end of a range, as in "claim 1 to that of claim 3 herein".
- An editor that closes its sending side still gets its answers. In a shutdown, running calls have up to 4 seconds.
- A connection is closed after 8 idle hours, or a minute of silence partway through a line, or a minute in which the editor reads nothing that's waiting for it.
