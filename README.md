# Patent Claim Checker
This is a server that checks a patent's numbered claims for an examiner's editor.

A claim can build on earlier ones, which are its *parents*, as "The clamp of claim 1 or 2" does. Following one parent at a time back to the start gives a *chain*, so a claim with alternatives has several. A phrase such as "the spring" should follow an earlier "a spring" in every one of them.

The server reports each phrase that doesn't, and each reference to a later or deleted claim. It can also write a claim out in full, and preview a renumbering. It reads English by word lists and endings, so it can misread a claim. Look at the [known limits](#known-limits) before you rely on it.

## Checking a set of claims
Build the server and start it:

```bash
stet build
tmp/main --listen 127.0.0.1:7070
```

It saves nothing, and a connection can only reach the documents that it sent. There's no sign-in or encryption, so listen only where you trust the network.

In another terminal, run this in bash. It opens a document of three claims, and then checks it.

```bash
exec 3<>/dev/tcp/127.0.0.1/7070
cat >&3 <<'END'
{"id":1,"call":"open","document":"d","text":"1. A clamp.\n2. The clamp of claim 1, with a spring.\n3. The clamp of claim 1 or 2, wherein the spring is steel."}
{"id":2,"call":"check","document":"d"}
END
head -n 6 <&3
```
```json
{"event":"done","id":1,"version":1,"claims":3}
{"event":"checked","id":2,"claim":1,"faults":0}
{"event":"checked","id":2,"claim":2,"faults":0}
{"event":"fault","id":2,"claim":3,"kind":"not_introduced","at":{"start":90,"end":100,"text":"the spring"},"message":"\"spring\" isn't introduced earlier in the chain 1 > 3","phrase":"spring","chain":[1,3],"parents":[1]}
{"event":"checked","id":2,"claim":3,"faults":1}
{"event":"done","id":2,"version":1,"claims":3,"faults":1}
```

Claim 3 has a fault, because only one of its alternatives has a spring. It can build on claim 1 alone, and nothing in that chain introduces one.

## What's proved and what's only tested
**Reading the text is only tested.** That means finding its claims, statuses, references and phrases, and giving each phrase its name and label. The proofs begin after that, so they speak of a document as it was read. An amount that's misread as a claim's number, for instance, is checked and renumbered as one. They cover each step of a call, up to the events that it makes, and don't rule out a panic.

These things are proved of a document:
- It has at least one claim, though that doesn't mean that all of its claims were found.
- A claim's parents are exactly the earlier, surviving claims that it refers to. A chain can begin at it exactly if it has no references or a faulty one. Words that weren't read as a reference play no part in either.

These are proved of a check:
- Each claim that was asked for is checked or skipped exactly once, in order, and the counts are right. It's skipped exactly if it's withdrawn, and the request asks to skip those and names no claim.
- In a claim that's checked, each reference and each used phrase is looked at once. The next three points are about those claims.
- A phrase counts as introduced exactly if every chain introduces it first, either in an earlier claim or in words of its own claim that end before it begins. An introduction with one label, such as "(A)", never counts for a use with another.
- A phrase's fault names a real chain that lacks it, and exactly the parents that have such a chain. A trace names exactly the claims that are the nearest in some chain to introduce it.
- The numbers that are reported in a reference are exactly those that are later, deleted or the claim's own. "Any following claim" and "[deleted]" are always reported, and "any preceding claim" only in the first surviving claim. Each reference that was found to be unread gets one fault.
- A skipped claim gets no answer about a phrase, but its references to later or deleted claims, and its unread ones, are still reported.

These are proved of a check that allows an implied basis, such as "a coil spring" for "the spring":
- Each phrase that isn't introduced gets one answer and no trace, and the rest of the check is as above. It's missing if some chain has no basis for it, or else ambiguous if some chain is ambiguous, or else implied.
- The answer names a real chain of which it's true. A fault also names exactly the parents that have such a chain, and an implied basis gives that chain's reason.
- Unless "of" follows a phrase, a chain only gives it a basis if it introduces a name with the same last word ahead of it, and not under another label.

These are proved of the other calls:
- An expansion sends only the claim's real chains, and none twice. It stops early only at its limit, and says whether it has sent them all.
- A renumbering is accepted exactly if the claims to delete exist, and any new order lists each of the others once. Each kept claim then gets one new number, in that order or else its old one.
- A renumbered reference keeps its words only if they'd name exactly the new numbers of the surviving claims that it pointed at. Otherwise it's written as a list of just those numbers, or as "[deleted]" if there are none. An unread one keeps its words, and gets one fault.
- The numbers that a renumbering reports are exactly those that would then be later, deleted or the claim's own. A reference with no numbers is reported if it has no claim left.
- A connection's running calls have different ids, and a step of a call never changes which version of the document it has.

The rest is only tested:
- **Whole answers** are compared with plain models that list every chain of generated claims. Those tests also cover the offsets, which names and verbs can be an implied basis, and the sources and candidates that are sent. Messages and properties are tried on examples.
- **The rules of reading** are tried on tables of wordings and on generated text, which have only the words that the tests chose. Struck text, headings and line breaks are varied in generated claims, to see that they change no answer.
- **The text of a preview** is read again, to see that it refers to the same claims. Awkward wordings are only tried on one line. The text of an expanded claim is tried on examples, and has to lose no phrase of the model's.
- **Serving** is tried on generated requests and a simulated network. Calls that overlap have to end once and send what they would have sent alone, and none may answer for text that a later request was to replace. The built server is given the largest documents.

## The protocol
Each message is a line of JSON. A request has a `call` and an integer `id` that no running call has. Each of its events carries that id, and the last is `done` or `error`. You can send requests without waiting. Calls take turns, so their events are interleaved, and each keeps the version of the document that it began with. Its `done` gives that `version`.

| Call | Fields (`?` if optional) | Events | `done` has |
|-|-|-|-|
| `open` | `document`, `text`, `about_claims`? | None. It replaces any document of that name | `claims` |
| `check` | `document`, `claim`?, `trace`?, `implied`?, `skip_withdrawn`? | For each claim, or just the one named, its `fault`s and then `checked`. With `"trace":true`, a `traced` for each phrase that's introduced. With `"implied":true`, an `implied` in place of the fault of each phrase whose basis is implied. With `"skip_withdrawn":true`, a `skipped` in place of each withdrawn claim's `checked` | `claims`, `faults`, and with `skip_withdrawn`, `skipped` |
| `expand` | `document`, `claim`, `limit`? | A `chain` for each chain that leads to the claim | `chains`, `has_more` |
| `renumber` | `document`, `delete`?, `order`? | For each claim that's kept, the `fault`s in its references and then `renumbered` | `claims`, `faults` |
| `cancel` | `target`, a call's id | That call ends with the error `canceled`, if it's still running | |
| `close` | `document` | None | |

If an `open` is refused for any reason, even as a `bad_request`, the document of that name is closed, so that nothing answers for stale text.

The number of chains can double with each claim, so give `expand` a `limit` or be ready to cancel it. It leaves out headings and statuses, drops a preamble such as "The clamp of claim 1,", and joins the rest with a semicolon. A claim for something else, such as "A kit with the clamp of claim 1", is kept whole on a new line.

For `renumber`, `delete` lists claims to remove, and `order` lists all the others in their new order. The preview numbers the claims from 1, and leaves out canceled ones. A reference with no surviving claim becomes "[deleted]", which later checks report. The document doesn't change, and faults use its old numbers. To make a document of the preview, put a blank line between its claims.

| Event | Fields |
|-|-|
| `fault` | `claim`, `kind`, `message`, and `at`, which has the `text` and its `start` and `end` as offsets in the document's UTF-8 bytes |
| … of kind `not_introduced` | `phrase`, one `chain` that lacks it, and `parents`: each of the claim's alternatives that has such a chain |
| … of kind `ambiguous` | `phrase`, one `chain` in which it's ambiguous, the `parents` that have such a chain, and that chain's `candidates`, sorted by `start` and then `name` |
| … of kind `deleted_claim`, `later_claim`, `own_claim` or `no_earlier_claim` | `numbers`, with the `first` and `last` at fault, if the reference has any |
| … of kind `unread_reference` | Nothing more. Its `at` is the word, the figure or the figures that weren't read |
| `traced` | `claim`, `at`, `phrase`, and `sources`: the `claim`, `start` and `end` of the introduction in each chain's nearest claim that has one |
| `implied` | `claim`, `at`, `phrase`, one `chain` that doesn't introduce it, that chain's `reason`, and, except for a property, its `source` |
| `checked` | `claim`, and its count of `faults` |
| `skipped` | `claim` |
| `chain` | `chain`, the full `text`, and `is_broken` if the chain begins with a faulty reference |
| `renumbered` | `claim`, `new_number`, and the new `text` |
| `error` | `message`, and a `code`: `bad_request`, `unknown_document`, `unknown_claim`, `unreadable`, `over_limit`, `canceled` or `closing` |

An error has no id if it answers a request whose id is in use, or if it's `closing`, which ends the connection. A line that isn't a JSON object with an id gets that.

A document can have 1 MiB of text, 10,000 claims and 256 references in each, not counting unread ones. A connection can hold 64 documents, 8 MiB of text and 64 running calls, and a line can be 7 MiB.

## How claims are read
These are the main rules, and NOTES.md has the finer ones. The [known limits](#known-limits) say where the reading falls short of them.

### Phrases
"The" or "said" before some words uses a phrase, unless it's in a reference or a set expression. "A" or "an" introduces one, and so can a quantity or no article. "The or each spring" uses "spring", and a "the" inside a hyphenated word, as in "over-the-air", is just part of that word. Where a phrase ends is a guess, and a trace's `phrase` shows what was read.

Phrases match by their words, apart from case, hyphens and quantities such as "two" or "at least one". "A coil spring" doesn't introduce "the spring". Only the phrase that opens a claim also introduces its last words, up to eight, so "The method" can follow "A computer-implemented method".

Wherever a name is shortened, "non" or "anti" stays with the next word, with a hyphen or without. So "a non-volatile memory" can become "the memory" but not "the volatile memory". No other prefix counts.

Words with no article or quantity are taken for a verb, and introduce nothing, if "a", "an", "another", "the" or "said" comes straight after them, as in "and display an image". That leaves out a step such as "storing the data", a claim's first words, and words after a figure, a verb such as "comprising" or a preposition other than "to".

One capital letter alone in round brackets, straight after a name, is its label, but "(12)", "(b)" and "(II)" aren't labels. A use such as "the resin (B)" is introduced only by that name with the same label or with none, and its `at` and `phrase` include the label. A use with no label is introduced by the name with any label or none.

These are the set expressions, which aren't checked. Each counts straight after "the", "said" or "the said":
- "Other", "like", "former", "latter", "art" and "prior art" count as the whole phrase.
- "Step", "steps", "range", "form", "presence", "absence", "case", "basis", "order", "first" and "second" count as the whole phrase before "of", and "group" does before "consisting".
- "Same", "following", "preceding" and "foregoing" count with the rest of their phrase, as in "the same size".

### Implied bases
With `"implied":true`, `check` looks again at each phrase that would be `not_introduced`. **An implied basis is a guess, for the examiner to confirm.** The phrase is judged in each of its chains, by the first of these that applies. Only live text that comes before it counts, and words and labels match as above.
1. The chain introduces it, which is a basis.
2. `short_form`: A candidate is a longer name that the chain introduces, with the same last word and the phrase's other words in order, as "first pivot arm" is for "the first arm". One candidate is a basis, and with more the chain is ambiguous. A name counts once, however often it's introduced or labeled. The shorter names that an opening phrase or a count also gives aren't further candidates.
3. `action`: Its first word ends in "ed", and the chain has another regular form of that verb outside its headings and statuses, such as "receive", "receives" or "receiving" for "the received request". The rest of its name is then judged by 1 and 2.
4. `property`: "Of" follows it directly, and its name is length, width, height, depth, thickness, diameter, size, shape, weight, volume, surface, temperature or ratio, alone or after one of inner, outer, total, entire, average, molar and molecular. That's a basis.

Otherwise the chain lacks it. If any chain lacks it, the phrase is `not_introduced`, and that fault's `chain` and `parents` speak only of such chains. Or else, if any chain is ambiguous, it's an `ambiguous` fault. Or else it gets an `implied` event, with or without `trace`, which isn't counted in `faults`. An implied phrase introduces nothing.

A source or a candidate has its `name`, and the `claim`, `start` and `end` that a trace would give for it in that chain.

### References
A reference is like `claim 1`, `claim 1 or 3`, `any one of claims 1 to 4`, `any preceding claim` or `the preceding claim`. All the claims that a claim mentions are alternatives, however they're joined. Any higher number is reported as later, whether or not that claim exists, and a lower one that the document skips counts as deleted. A faulty reference is an alternative that introduces nothing, so after "claim 1 or 3", where claim 3 is canceled, a phrase that only claim 1 introduces is reported.

A later figure in a list or a range gives no parent, keeps its digits and isn't reported if it's one of these:
- It's a measure with a unit that the program knows, as in `claim 2 and 3 weight percent` or `claim 2 to 100℃`.
- It's part of a name, as in `claim 2, 3D printed` or `claim 2 and 3-(methylamino)propanol`. So are figures that are joined by commas without spaces and end in a hyphen and a letter, as in `claim 1 and 1,3-butadiene`.
- It's a count after the singular "claim" and "and", a comma or "to", as in `claim 2 and 3 coil springs`. A lone plural after "to" could be a verb, so it leaves the figure in doubt.

A figure is in doubt if what follows it could be a unit or something that's counted. After the singular "claim" and "and", a comma or "to", that's any sign or noun, as in `claim 2 to 400 K` or `claim 2 and 3 holding pins`. After "or", a range's dash or the plural "claims", a claim is likelier, so it's only the likes of a lone letter, a prime or a count that can't begin with a verb, as in `claim 2 or 3 coil springs`.

An `unread_reference` gives the claim no parent and changes no other fault, and `renumber` leaves its words alone. `check` and `renumber` report one at each of these:
- A figure that's in doubt gets one.
- So does the word "claim" or "claims", as in `claim one`, if it's no part of a reference, a heading, a status or a hyphenated word.
- So does a figure that follows a reference without being in its list, as in `claims 1; 3` or `claim 1 (or 3)`, if only commas, semicolons, opening brackets, "or", "and", "of", "alternatively", "optionally" and "preferably" lie between. A measure, a count, a figure inside a name and one alone in brackets don't.

For a patent about insurance claims or the like, give `open` `"about_claims":true`, which holds for that version of the document. Then only references with figures, and "claim [deleted]", are references. Any other "claim" or "claims" is an ordinary noun, which is introduced and used like any other, and is never rewritten or reported as unread. Figures are judged as above.

### Headings
Each claim begins a line with a heading. Text before the first claim is ignored. A document is refused as `unreadable` if its numbers don't rise, or if no claim survives. There are three kinds of heading, which can be mixed, and be in upper or lower case:
- The first is a number and a period, as in `3.`
- The second is a number and a status, with an optional "Claim" in front and an optional period or colon before and after the status, as in `3 (New)`, `3. (New)` or `Claim 3 (previously presented):`. A status is a mark in round or square brackets whose first words are "original", "new", "amended", "currently amended", "previously", "withdrawn", "not entered" or "allowed".
- The third is "Claim", a number, and a period or colon, as in `Claim 3:`. A reference can wrap onto a new line, so this doesn't count straight after a line that leaves a surviving claim's sentence unfinished.

A heading is no reference, and neither it nor its status introduces or uses a phrase. `renumber` changes only its number.

### Canceled claims
A canceled mark is "canceled", "cancelled" or "deleted", with or without "previously", "currently" or "now" before it. In round or square brackets, anything can follow that word. Without brackets, only "without prejudice" can.

A canceled mark in brackets, in the place of a status, deletes its claim whatever text follows, as in `3. (Canceled) A vise.`

A line also deletes claims, and belongs to no claim's text, if it has just numbers, any statuses, a canceled mark and punctuation, in upper or lower case and however spaced. `2.-3. Canceled.`, `2, 3. (Canceled);`, `2. (Withdrawn) (Canceled)` and `Claim 2: [deleted without prejudice].` all do. The numbers or ranges are joined by commas, semicolons, "and", "or", "&" or "/", and have to rise like any others. Each can have "Claim" or "Claims" before it and a period after it. The marks can also have a line to themselves, straight after a heading or its status.

On such a line, the canceled mark can share a status's brackets, as in `2. (Withdrawn - Canceled)`. It has to follow punctuation, "and" or the status's first word, and have no word after it but a preposition, which leaves out `(Withdrawn - not canceled)` and `(New - canceled claim 5 rewritten)`.

Any other claim survives, even `2. (Withdrawn) (Canceled) A vise.`, and so does one whose words are all struck.

### Withdrawn claims
A claim is withdrawn if the first word of its status is "withdrawn", as in `3. (Withdrawn)` or `Claim 3 [WITHDRAWN - currently amended]:`. "(Previously withdrawn)" doesn't count, and nor does the word in a claim's text.

With `"skip_withdrawn":true`, `check` skips each withdrawn claim, unless the request names it by `claim`. Its phrases get no fault, trace or implied basis, but it introduces them to the claims that build on it. **Its references to later or deleted claims are still reported,** and so are its unread ones, but not those to itself. Those faults come before its `skipped`. In `done`, `claims` counts the `checked` events, `skipped` the `skipped` ones, and `faults` the faults that were sent.

### Struck text
Within a claim, everything from `[[` to the next `]]` is struck, and is read as if it weren't there, even inside a word. A `[[` that isn't closed within its claim is ordinary text, so struck text never runs over a line that begins a claim. Offsets count the document as it was sent. `renumber` and `expand` keep struck text as written, except inside a reference that's rewritten or a preamble that's dropped.

## Known limits
Compare `open`'s count of `claims` with what you expect, use `trace` to see what was read, and read a preview before you use it.

### Limits that can hide a fault or change a preview
A reference can be misread:
- **Some references to one or two claims are read as "any preceding claim".** They include "either of two preceding claims", "either of the 2 preceding claims", "the immediately-preceding claim" and "the immediate preceding claim". A canceled claim among them isn't reported, and a preview can leave them pointing at another claim. All but the first also get a false `not_introduced`.
- **Some claim numbers are neither read nor reported,** so a preview leaves them to point at another claim. That happens to the last number in "claim 2 (and/or 3)", "claim 2 above or 3", "claim No. 1; No. 3", "claims 1; 3; 5", "claims 2 until 4", "claims 2〜4" and "claims 2―4". "Claim 2 et seq." refers only to claim 2.
- **A claim's number can pass for a count or a name,** as the 3 does in "claim 2 and 3 grip pipes" and the 2 in "claim 1 or 2,3-propanol being the solvent".
- **An amount can be read and renumbered as a claim** where a claim is likelier, as the last figure is in "claims 1 to 3 and 2 bolts", "claim 2 or 3 locking pins" and "claims 2 and 3 furlongs". So can any amount before a word such as "of" or "in", as in "claim 2 and 3 of the pins".
- **With `about_claims`, a reference in words isn't read.** "The preceding claim" gets no fault if that claim is canceled, and a preview can leave it pointing at another. Any "claim" with a figure is a reference, even in "an insurance claim (12)" or "paying the claim 2 days after filing".
- **`renumber` garbles some references in words.** "Any one or more of the preceding claims" can become "any any one of claims 1 to 2", and "all preceding claims" can become "all any one of claims 1 to 2".
- **`expand` can drop a limitation between two references,** such as the "with 5% of" in "A polymer of claim 1 with 5% of claim 2, in water".

A claim can be missed or made up:
- **Other headings, such as `3:` or `3)`, aren't read,** and nor is one that follows just a form feed. Such a line is part of the claim above, so `skip_withdrawn` skips it if that one's withdrawn. It's ignored if that claim is canceled or there's none.
- **Only canceled claims can share a heading.** "Claims 2-4 (withdrawn)" joins the claim above, where it's read as a reference, and claims 2 to 4 count as deleted. "2.-4. (Withdrawn)" is read as a claim 2 that isn't skipped, and "2-4. (Not entered)" gets the document refused.
- **A wrapped line can begin a false claim.** "Claim 7." does after "according to" and a blank line, or a line of just struck text. So does "7." after "SEQ ID NO." or "claim No.", or where "[[claim 7.]]" wraps before its number, and that struck text is then read as live. The reference is then not read, and a preview changes its number. If the numbers then don't rise, the document is refused.
- **A wrapped line can cancel claims,** if a sentence leaves just the likes of "2 to 3 deleted." on it. And "2. (Withdrawn and later canceled)" survives.
- **Text after the last claim is part of it,** so an abstract is checked and previewed with that claim.
- **A chemical name can strike live text.** In "2-[[4-(methyl)phenyl]amino]ethanol", the `[[` strikes everything up to any later `]]` in its claim.

A missing part can pass:
- **A name that's cut short matches too much.** "The first receive antenna" passes after "a first transmit antenna", since both are read as "first". So do these:

  | This passes | After this |
  |-|-|
  | the first through bolt | a first through hole |
  | the first set of holes | a first set of pins |
  | the plurality of 5 mm holes | a plurality of pins |
  | the flexible, hollow tube | a flexible, elongated shaft |
  | the user's foot | a user's hand |
  | the N- region | an N+ region |
  | the 1,4-dioxane solvent | a 1,3-butadiene monomer |
  | the poly(vinyl alcohol) | a poly(ethylene glycol) |
  | the two phase winding | a three phase winding |

- **A part without its own "the" isn't checked,** as in "each spring", "its tip" or the lever of "the spring and lever". That lever is even introduced if the spring has a numeral or a label, as in "the spring (12) and lever (14)" or "the resin (A) and dye (B)", or if a comma comes first, as in "holds the spring, lever and pin".
- **A phrase can pass for a set expression.** "The other two pins", "the other through hole" and "the other transmit antenna" get no answer, and the first even introduces "the pins". "The preceding frame", "the case of the watch" and "The case of claim 1" aren't checked either.
- **A verb with no article after it introduces a part,** as "filter" does in "receive, filter and display an image".
- **An implied basis can take two parts for one,** if each begins with what may be a verb. "The bolts" is implied after "a base; locking hex bolts; retaining hex bolts", though it's ambiguous with "mounting" in place of "retaining". And "non" covers just one word, so "the emitting region" is implied by "a non-light-emitting region".

### Limits that can give a false fault
- **Some plurals aren't known.** "The first CPU" is reported after "first and second CPUs", and "the API" after "one or more APIs". It's the same with radii, vertices, knives, viruses, cookies, media, criteria, statuses, prostheses and antennae.
- **A singular that ends in "s" can be taken for a verb.** "An electrosurgical forceps" doesn't introduce "the electrosurgical forceps", and it's the same with "a metal bellows", "a vehicle GPS" and "a user alias".
- **A phrase's end can be misjudged, even in stock wording.** "The at least one memory" is reported after "at least one memory storing instructions", "The storage medium" after "A storage medium storing program code", and "the RRC message" after "a radio resource control (RRC) message". So is "the springs" after "pins and springs the base holds".
- **Only some series are read, and their members are always singular.** "The front wheel" is reported after "front and rear wheels", and "the second lens" after "first to third lenses". "The first and second electrodes" gets two faults after "a plurality of first electrodes and a plurality of second electrodes".
- **A name takes only the label straight after it.** "A resin (A) or (B)" doesn't introduce "the resin (B)", and in "first and second resins (A) and (B)" both have the label A. In "(A) a resin (B) a dye", the resin has the label B.
- **"Except" and "when dependent on" add alternatives,** so "any preceding claim except claim 1" gets a fault for a phrase that only claim 1 lacks.
- **An unknown word is taken for a noun,** so the 3 is in doubt in "claim 1 to 3 useful for cutting".

### Limits on size and time
- A preview can have too many references to open again, if a range is split.
- A document that's built to use up memory, such as one with a name a megabyte long, can reach its connection's limit of 512 MiB, which resets that connection.
- The time of a check with `implied` doesn't depend on the number of chains. It grows with the number of phrases times the number of claims and of names that end in the same word, so 10,000 claims can take ten seconds, and 50,000 phrases among 50,000 such names over a minute.

## The code
- **Finding the claims:** `struck` takes out struck text, `layout` splits the claims, and `marks` says which are canceled or withdrawn. `scan` reads raw text for those two, and `source` has the positions and lines that every stage shares.
- **Finding references:** `tokens` splits a claim's text, and `references` reads its lists and ranges. `wording` knows the words around their numbers, and `figures` decides which figures are claims.
- **Finding phrases:** `english`, `words` and `phrases` find them, and `citations` keeps a reference's words out of them. `shortening` has the ways to shorten a name, `verbs` finds the forms of a verb, and `preamble` finds a claim's preamble. `patent` holds all that was read.
- **Rules:** `numbering`, `chains`, `introductions` and `plan` have the main ones. `basis` judges implied bases, and `clashes` finds it a chain with two candidates. src/proofs has the lemmas for `chains`, `clashes` and `basis`.
- **Calls:** `check`, `expand` and `renumber` each work in short steps, `faults` words what they find, and `spelling` writes a renumbered reference.
- **Serving:** `session` gives the calls turns, `protocol` has the messages, and `talk` has the socket.
- **Tests:** A module's tests are beside it. They share helpers.tests and samples.tests, and the plain models are model.tests and basis_model.tests. `stet test --scripts` also runs test/run.stet on the built server, and `stet prove` checks the proofs.
