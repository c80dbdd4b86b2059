# Notes

## Open questions
- **Is a faulty reference an alternative?** Take "claim 1 or 3", where claim 3 is canceled. The spec doesn't say whether the second alternative is a chain. Here it's a chain that introduces nothing, so a phrase that only claim 1 introduces is still reported. That's noisier, but never passes a phrase on the strength of a claim that isn't there.
- **Does "a coil spring" introduce "the spring"?** Examiners often allow it. Here the words have to match, so it's reported.
- **Does "any preceding claim" refer to a canceled one?** Here it means the preceding claims that survive, and is a fault only if none does. A range such as "claims 1 to 4" names each of its numbers, so a canceled claim inside it is reported.
- **What does "claims 1 and 2" mean?** Here all the claims that a claim mentions are alternatives, however they're joined, so each has to introduce a phrase.

## Rules that must always hold
1. A phrase counts as introduced only if every alternative chain introduces it first.
2. A reference to a later or deleted claim is always reported.
3. Renumbering keeps each surviving reference pointing at the same claim, and a reference to a deleted claim never comes to point at another.
4. No fault is made up: a phrase's fault names a real chain that lacks the phrase, and a reference to an earlier, surviving claim is never reported.
5. Expanding a claim gives each of its chains exactly once.
6. Calls don't disturb each other: each sees the claims as they were when it began, ends exactly once, and doesn't have to wait for another to end.
