# Patent Claim Checker
An editor server that traces each phrase in a patent's numbered claims to its introduction, through every chain of claims that it builds on. It also reports references to later and deleted claims, writes a claim out in full, and previews a renumbering.

    stet build
    tmp/main --listen 127.0.0.1:7070

It saves nothing, and a connection can only reach the documents that it sent. There's no sign-in or encryption, so listen only where you trust the network.

## An example
Run this in bash while the server is listening:

```bash
exec 3<>/dev/tcp/127.0.0.1/7070
cat >&3 <<'END'
{"id":1,"call":"open","document":"d","text":"1. A clamp.\n2. The clamp of claim 1, with a spring.\n3. The clamp of claim 1 or 2, wherein the spring is steel."}
{"id":2,"call":"check","document":"d"}
END
head -n 6 <&3
```
```json
{"event":"done","id":1,"version":1,"claims":3}
{"event":"checked","id":2,"claim":1,"faults":0}
{"event":"checked","id":2,"claim":2,"faults":0}
{"event":"fault","id":2,"claim":3,"kind":"not_introduced","at":{"start":90,"end":100,"text":"the spring"},"message":"\"spring\" isn't introduced earlier in the chain 1 > 3","phrase":"spring","chain":[1,3],"parents":[1]}
{"event":"checked","id":2,"claim":3,"faults":1}
{"event":"done","id":2,"version":1,"claims":3,"faults":1}
```

## The protocol
Each message is a line of JSON. A request has a `call` and an integer `id` that no running call has. Each of its events carries that id, and the last is `done` or `error`. Send requests without waiting: calls take turns, so their events are interleaved, and each keeps the version of the document that it began with. Its `done` gives that `version`.

| Call | Fields (`?` if optional) | Events | `done` has |
|-|-|-|-|
| `open` | `document`, `text`, `about_claims`? | None. It replaces any document of that name | `claims` |
| `check` | `document`, `claim`?, `trace`?, `implied`?, `skip_withdrawn`? | For each claim, or just the one named, its `fault`s and then `checked`. With `"trace":true`, a `traced` for each phrase that's introduced. With `"implied":true`, an `implied` in place of the fault of each phrase whose basis is implied. With `"skip_withdrawn":true`, a `skipped` in place of each withdrawn claim's `checked` | `claims`, `faults`, and with `skip_withdrawn`, `skipped` |
| `expand` | `document`, `claim`, `limit`? | A `chain` for each chain that leads to the claim | `chains`, `has_more` |
| `renumber` | `document`, `delete`?, `order`? | For each claim that's kept, the `fault`s in its references and then `renumbered` | `claims`, `faults` |
| `cancel` | `target`, a call's id | That call ends with the error `canceled`, if it's still running | |
| `close` | `document` | None | |

The number of chains can double with each claim, so give `expand` a `limit` or be ready to cancel it. For `renumber`, `delete` lists claims to remove, and `order` lists all the others in their new order. The document doesn't change, and faults use its old numbers. To make a document of the preview, put a blank line between its claims.

| Event | Fields |
|-|-|
| `fault` | `claim`, `kind`, `message`, and `at`, which has the `text` and its `start` and `end` as offsets in the document's UTF-8 bytes |
| … of kind `not_introduced` | `phrase`, one `chain` that lacks it, and `parents`: each of the claim's alternatives that has such a chain |
| … of kind `ambiguous` | `phrase`, one `chain` in which it's ambiguous, the `parents` that have such a chain, and that chain's `candidates`, sorted by `start` and then `name` |
| … of kind `deleted_claim`, `later_claim`, `own_claim` or `no_earlier_claim` | `numbers`, with the `first` and `last` at fault, if the reference has any |
| … of kind `unread_reference` | Nothing more. Its `at` is the word, the figure or the figures that weren't read |
| `traced` | `claim`, `at`, `phrase`, and `sources`: the `claim`, `start` and `end` of the introduction in each chain's nearest claim that has one |
| `implied` | `claim`, `at`, `phrase`, one `chain` that doesn't introduce it, that chain's `reason`, and, except for a property, its `source` |
| `checked` | `claim`, and its count of `faults` |
| `skipped` | `claim` |
| `chain` | `chain`, the full `text`, and `is_broken` if the chain begins with a faulty reference |
| `renumbered` | `claim`, `new_number`, and the new `text` |
| `error` | `message`, and a `code`: `bad_request`, `unknown_document`, `unknown_claim`, `unreadable`, `over_limit`, `canceled` or `closing` |

An error has no id if it answers a request whose id is in use, or if it's `closing`, which ends the connection. A line that isn't a JSON object with an id gets that.

A document can have 1 MiB of text, 10,000 claims and 256 references in each. A connection can hold 64 documents, 8 MiB of text and 64 running calls, and a line can be 7 MiB. Unread references don't count toward the 256. A preview can have too many references to open again, if a range is split. A document that's built to use up memory, such as one with a name a megabyte long, can reach its connection's limit of 512 MiB, which resets that connection.

## How claims are read
Claims are in English. Each begins a line with a heading, and the numbers rise. A reference is like `claim 1`, `claim 1 or 3`, `any one of claims 1 to 4`, `any preceding claim` or `the preceding claim`. NOTES.md has the details.

A later figure in a list or a range gives no parent, keeps its digits and isn't reported if it's:
- a measure, with a unit that the program knows: `claim 2 and 3 weight percent`, `claim 2 to 100℃`;
- part of a name: `claim 2, 3D printed`, `claim 2 and 3-(methylamino)propanol`;
- a count, after the singular "claim" and "and", a comma or "to": `claim 2 and 3 coil springs`. After "to", a lone plural could be a verb, so it's reported.

**A figure that may be one of those is left alone too, and reported as an `unread_reference`.** It may be if what follows it could be a unit or something that's counted. After the singular "claim" and "and", a comma or "to", that's any sign or noun, as in `claim 2 to 400 K` or `claim 2 and 3 holding pins`. After "or", a range's dash or the plural "claims", a claim is likelier, so it's only the likes of a lone letter, a prime or a count that can't begin with a verb, as in `claim 2 or 3 coil springs`.

That's a guess from word lists and endings, so read a preview before you use it. Where a claim is likelier, an amount can still be mistaken for one, as the 2 in "claims 1 to 3 and 2 bolts" and the 3 in "claim 2 or 3 locking pins" or "claims 2 and 3 furlongs" are. So can any amount before a word such as "of" or "in", as in "claim 2 and 3 of the pins". And a word that isn't known for a verb or an adjective is taken for a noun, so the 3 is reported in "claim 1 to 3 useful for cutting", and passes for a count in "claim 2 and 3 grip pipes".

After a reference's first number, figures that are joined by commas without spaces and end in a hyphen and a letter are a name, and are neither read as claims nor reported. So `claim 1 and 1,3-butadiene` refers only to claim 1, but so does `claim 1 or 2,3-propanol being the solvent`.

Other wordings, such as `claim one`, aren't checked or renumbered. `check` and `renumber` report an `unread_reference` at:
- each word "claim" or "claims" in a claim's live text that's no part of a reference, a heading, a status or a hyphenated word;
- a figure that may be an amount, as above;
- any other figure that follows a reference and isn't read as a claim, as in `claims 1; 3` or `claim 1 (or 3)`, where only commas, semicolons, opening brackets, "or", "and", "of", "alternatively", "optionally" and "preferably" lie between. A measure, a count, a figure inside a name ("3-propanol") and one alone in brackets aren't reported.

Nothing else can lie between, so the 3 in `claim 1 (and/or 3)`, `claim 1 above or 3` and `claim No. 1; No. 3` is neither read nor reported. In `claims 1; 3; 5`, only the 3 is reported.

An `unread_reference` gives the claim no parent and changes no other fault, and `renumber` leaves its words alone.

For a patent about insurance claims or the like, give `open` `"about_claims":true`, which holds for that version of the document. Then only references with figures, and "claim [deleted]", are references, so "any preceding claim" isn't read. Any other "claim" or "claims" is an ordinary noun, which is introduced and used like any other, and is never rewritten or reported as unread. A figure that follows a reference is still reported.

These are all the headings. They can be mixed, and be in upper or lower case:
- A number and a period: `3.`
- Optionally "Claim", a number and a status, with an optional period or colon before and after the status: `3 (New)`, `3. (New)` or `Claim 3 (previously presented):`. A status is a mark in round or square brackets, on the heading's line, whose first words are "original", "new", "amended", "currently amended", "previously", "withdrawn", "not entered" or "allowed". A canceled mark in its place, as described below, deletes the claim, whatever text follows.
- "Claim", a number, and a period or colon: `Claim 3.` or `Claim 3:`. A reference can wrap onto a new line, so this doesn't count straight after a line that leaves a claim's sentence unfinished. After a canceled claim's unfinished line it does, unless it looks like a wrapped reference, as NOTES.md describes.

A heading is no reference, and neither it nor its status introduces or uses a phrase. `expand` leaves both out, and `renumber` changes only the number.

Other layouts, such as `3:` or `3)`, aren't read. Such a line is part of the claim above, or is ignored if that one's canceled or there's none, so compare `open`'s count of `claims` with what you expect. A document in which no claim survives is refused as `unreadable`.

A line marks claims as deleted, and belongs to no claim's text, if it has just these, in upper or lower case and however spaced:
- a list of one or more numbers or ranges, joined by commas, semicolons, "and", "or", "&" or "/". Each number can have "Claim" or "Claims" before it and a period after it;
- any statuses;
- a canceled mark, which is "canceled", "cancelled" or "deleted", with or without "previously", "currently" or "now" before it. In round or square brackets, anything can follow that word. Without brackets, only "without prejudice" can;
- punctuation, such as periods, colons, commas, semicolons and dashes, around those marks.

So `2.-3. Canceled.`, `2, 3. (Canceled);`, `2. (Withdrawn) (Canceled)` and `Claim 2: [deleted without prejudice].` all do. Their numbers have to rise like any others, along the line too. The rule goes by the line alone, so a sentence that wraps to leave just `2 to 3 deleted.` on a line is taken for one.

The canceled mark can share a status's brackets, as in `2. (Withdrawn - Canceled)`. It has to follow punctuation, "and" or the status's first word, and have no word after it but a preposition. That's a guess, which leaves out `(Withdrawn - not canceled)` and `(New - canceled claim 5 rewritten)`, and also `(Withdrawn and later canceled)`.

The marks can also have a line to themselves, straight after a heading or its status. `3. (Canceled) A vise.` is deleted too, whatever lines follow it. Any other claim that says more on that line survives, even `3. (Withdrawn) (Canceled) A vise.`, and so does one whose words are all struck.

Within a claim, everything from `[[` to the next `]]` is struck, and is read as if it weren't there, even inside a word. Where struck text opens a square bracket and meets `]]]`, the first of those closes that bracket, so all of `[[[New]]]` is struck. A `[[` that isn't closed within its claim is ordinary text, so struck text never runs over a line that begins a claim, with any of these headings. Offsets count the document as it was sent. `renumber` and `expand` keep struck text as written, except inside a reference that's rewritten or a preamble that's dropped.

Every "the" or "said" with words after it uses a phrase, and so leads to a fault, a trace or an implied basis, unless it's in a reference, a set expression or a claim that's skipped. The same words after "a" or "an" introduce that phrase, and so can a quantity or no article. "The or each spring" uses "spring". A "the" inside a hyphenated word, as in "over-the-air", is just part of that word.

Words with no article or quantity are taken for a verb, and introduce nothing, if "a", "an", "another", "the" or "said" comes straight after them, as in "and display an image". That's a guess. It leaves out a step such as "storing the data", a claim's first words, and words after a figure, a verb such as "comprising" or a preposition other than "to". A verb with no article after it still introduces a part, as "filter" does in "receive, filter and display an image". And "the springs" gets a false fault after "pins and springs the base holds".

One capital letter alone in round brackets, straight after a name, is its label. A use with a label, such as "the resin (B)", is introduced only by that name with the same label or with none, and its `at` and `phrase` include the label. A use with no label is introduced by the name with any label or none. Other brackets, such as "(12)", "(b)" and "(II)", don't count.

A name takes only the label straight after it, which can give a false fault. "A resin (A) or (B)" doesn't introduce "the resin (B)", and in "first and second resins (A) and (B)" both have the label A. In "(A) a resin (B) a dye", the resin has the label B.

"Non-" or "anti-" is part of the word that it's joined to, so "a non-volatile memory" can be shortened to "the memory" but not to "the volatile memory". That goes for an opening phrase's last words, for a short form, and for the preamble that `expand` drops. No other prefix counts, and these cover just one word, so "the emitting region" is still a short form of "a non-light-emitting region".

Otherwise names match loosely, so "the user's foot" passes after "a user's hand". Parts without their own "the", as in "each spring" or "the spring and lever", aren't checked, and "holding the pin, nut and bolt" introduces the nut and the bolt.

These are all the set expressions. Each counts straight after "the", "said" or "the said":
- as the whole phrase: "other", "like", "former", "latter", "art" and "prior art";
- as the whole phrase, before "of": "step", "steps", "range", "form", "presence", "absence", "case", "basis", "order", "first" and "second";
- "group" before "consisting";
- with the rest of their phrase, as in "the same size": "same", "following", "preceding" and "foregoing".

Where a phrase ends is a guess from word lists and endings, so unusual wording can cause a false fault or hide a real one. "The first through bolt", for instance, is read as "the first", and so is traced to "a first through hole". A trace's `phrase` shows what was read. NOTES.md has the details.

## Implied bases
With `"implied":true`, `check` looks again at each phrase that would be `not_introduced`, and changes no other answer. **An implied basis is a guess, for the examiner to confirm.**

The phrase is judged in each of its chains, by the first of these that applies. Only live text that comes before it counts, and words and labels match as above.
1. The chain introduces it, which is a basis.
2. `short_form`: A candidate is a longer name that the chain introduces, with the same last word and the phrase's other words in order, as "first pivot arm" is for "the first arm". One candidate is a basis, and with more the chain is ambiguous. A name counts once, however often it's introduced or labeled. The shorter names that an opening phrase or a count also gives aren't further candidates.
3. `action`: Its first word ends in "ed", and the chain has another regular form of that verb outside its headings and statuses, such as "receive", "receives" or "receiving" for "the received request". The rest of its name is then judged by 1 and 2.
4. `property`: "Of" follows it directly, and its name is length, width, height, depth, thickness, diameter, size, shape, weight, volume, surface, temperature or ratio, alone or after one of inner, outer, total, entire, average, molar and molecular. That's a basis.

Otherwise the chain lacks it. If any chain lacks it, the phrase is `not_introduced`, and that fault's `chain` and `parents` speak only of such chains. Or else, if any chain is ambiguous, it's an `ambiguous` fault. Or else it gets an `implied` event, with or without `trace`, which isn't counted in `faults`. An implied phrase introduces nothing.

One phrase gives one candidate, even if it can be read in two ways, as "receiving user data" can. So a first word that may be a verb can be left out, and two parts taken for one: "the bolts" is implied after "a base; locking hex bolts; retaining hex bolts", where both count as "hex bolts". With "mounting" in place of "retaining", it's ambiguous. A figure is part of a name, so "2 coil springs" and "coil springs", if both are written, are two candidates. "Two coil springs" and "coil springs" are one.

A source or a candidate has its `name`, and the `claim`, `start` and `end` that a trace would give for it in that chain.

The time doesn't depend on the number of chains. It grows with the number of phrases times the number of claims and of names that end in the same word, so 10,000 claims can take ten seconds, and 50,000 phrases among 50,000 such names over a minute.

## Withdrawn claims
With `"skip_withdrawn":true`, `check` skips each withdrawn claim, unless the request names it by `claim`. Its phrases get no fault, trace or implied basis, and in its turn it gets `skipped` in place of `checked`. In `done`, `claims` counts the `checked` events, `skipped` the `skipped` ones, and `faults` the faults that were sent.

A claim is withdrawn if the first word of its status is "withdrawn", in upper or lower case and under any heading, as in `3. (Withdrawn)` or `Claim 3 [WITHDRAWN - currently amended]:`. Any other status, such as "(Previously withdrawn)", doesn't count, and nor does the word in a claim's text. `3. (Withdrawn) Canceled.` is deleted, and gets neither event.

**A reference to a later or deleted claim is still reported in a skipped claim,** and so is an `unread_reference`, which could be one. Those faults come before its `skipped`. Its references to itself aren't reported.

## What's proved and what's tested
The proofs begin once the text has been read. Finding its claims, their statuses, their references and their phrases, and giving each phrase its name and label, is only tested. So "refers to", "introduces", "uses" and "withdrawn" below mean as it was read. An amount that's misread as a claim's number, for instance, is checked and renumbered as one.

The proofs cover each step of a call, up to the events that it makes, and don't rule out a panic. Running each call to its end on the right document, and sending its events as JSON with its id, is only tested.

Proved of a document (src/patent.stet):
- It has at least one claim. That doesn't mean that all of its claims were found.
- A claim's parents are exactly the earlier, surviving claims that it refers to. A chain can begin at it exactly if it has no references or a faulty one. Unread references play no part in either.

Proved of `check` (src/check.stet and src/faults.stet):
- Each claim that was asked for gets exactly one `checked` or `skipped`, in order. It's `skipped` exactly if it's withdrawn, `skip_withdrawn` is true and the request names no claim. The counts of claims and faults are right, and `done` has `skipped` only with that option.
- A skipped claim gets no answer about a phrase, but each of its references to a later or deleted claim, and each unread one, is still reported.
- In a claim that's checked, each reference and each used phrase is looked at once. The rest of this list is about those claims.
- A phrase counts as introduced exactly if every chain introduces it first: anywhere in an earlier claim, or in its own claim in words that end before it begins. An introduction with one label never counts for a use with another.
- A `not_introduced` names a real chain that lacks the phrase, and its `parents` are exactly the alternatives that have such a chain.
- A trace's sources are exactly the claims that are the nearest in some chain to introduce the phrase.
- The numbers that are reported in a reference are exactly those that are later, deleted or the claim's own. "Any following claim" and "[deleted]" are always reported, and "any preceding claim" only in the first surviving claim.
- Each word or figure that was found to be an unread reference gets that one fault.

Proved of `check` with `implied` (src/check.stet and src/basis.stet):
- Each phrase that isn't introduced gets one answer and no trace. The other phrases and the references follow the rules above.
- That answer is `not_introduced` if some chain lacks the phrase, or else `ambiguous` if some chain is ambiguous, or else `implied`.
- Either fault names a real chain that has that fault, and exactly the `parents` that have such a chain. An `implied` names a real chain, and gives that chain's `reason`.
- Unless "of" follows a phrase, a chain only gives it a basis if it introduces a name with the same last word ahead of it, and not under another label.

Judging the words themselves is only tested: which names are candidates for a phrase, where a verb's forms are, and what's a property or the rest of a name. So are the `source` and `candidates` that are sent.

Proved of `expand` (src/expand.stet):
- It sends only the claim's real chains, and none twice. It stops early only at its `limit`, and `has_more` is false exactly if it has sent them all.

Proved of `renumber` (src/renumber.stet and src/spelling.stet):
- A request's `delete` and `order` are accepted exactly if the claims to delete exist and any `order` lists each of the others once. Each kept claim then gets one `new_number`, in that order or else its old one.
- Each reference keeps its words only if they'd name exactly the new numbers of the surviving claims that it pointed at. Otherwise it's written as a list of just those numbers, or as "[deleted]" if there are none.
- The numbers that are reported in a reference are exactly those that would then be later, deleted or the claim's own. A reference with no numbers is also reported if it has no claim left.
- Each unread reference that was found in a kept claim keeps its words, and gets that one fault.

Each reference's wording is proved, but the `text` that's sent is only tested: that it has those wordings, the words around them and the new heading, and that its references mean the same when it's read again.

Proved of a connection (src/session.stet):
- Its running calls have different ids, and a step of a call never changes which version of the document it has.

Only tested:
- The events of `check`, the chains of `expand` and the faults of `renumber`, from the text on, against a plain model that lists every chain of generated claims (src/model.tests). These have lists, ranges, references in words, unread references, plurals, quantities, labels and names of several words.
- The answers with `implied`, with their sources and candidates, from the text on, against a plain model that judges every chain of generated claims (src/basis_model.tests).
- That `skip_withdrawn` skips the same claims under any heading, and changes no other claim's events, on generated claims and headings (src/check.tests and src/patent.tests).
- Each event's messages and offsets, and a chain's `is_broken`.
- That a preview, when it's read again, refers to the same claims. That's tried on the model's claims, and on references followed by awkward words or jumbled together, but only on one line (src/renumber.tests).
- That an amount or a name after a reference gives no parent and keeps its digits, and that a figure in doubt is reported, on tables of wordings and generated units (src/renumber.tests).
- That a range gets the same answers from every call, with each pair of wordings for its ends (src/renumber.tests).
- That struck text changes no answer, by adding it anywhere in generated claims (src/struck.tests). With `skip_withdrawn`, that's only tried on examples.
- That a document has the same faults, chains and new numbers under any of the headings, and that `renumber` keeps them, on generated claims and headings (src/patent.tests).
- That with `about_claims`, a "claim" with no figure gets the same faults, traces, chains and preview as another noun, on generated claims (src/patent.tests).
- That no kind of line break changes an answer, on generated claims and headings.
- That each line of the form above cancels its claims, whatever lines follow, on generated lines, and that the form without brackets does, on combinations of its parts (src/layout.tests).
- That every "claim" or "claims" is read or reported, on generated jumbles, and which figures after a reference are reported, on tables of wordings (src/check.tests).
- That every "the" or "said" is answered, and that "a" introduces the same words, on generated wording (src/check.tests).
- That a verb before an article introduces no part, on tables of wordings, and that no word counts without its "non-" or "anti-", on generated names (src/basis.tests).
- That "the array of" and the like mean what "the array according to" does before a reference, on tables of wordings (src/expand.tests).
- The wording of an expanded claim, by examples, and that it loses no phrase of the model's.
- That a check never answers for text that a later `open` was to replace, on generated sequences of accepted and refused ones (src/main.tests).
- That calls of every kind which overlap end once and send what they would have sent alone, on generated sequences of requests, and that a short call ends among endless ones. The real server is run on a simulated network, and test/run.stet gives the built one the largest documents.

## The code
- **Reading:** `struck` takes out struck text, `layout` splits the claims, `tokens` and `references` find references, `figures` tells amounts from them, and `english`, `words`, `phrases` and `preamble` find phrases. `verbs` finds the forms of their verbs. `patent` holds the result.
- **Rules:** `numbering`, `chains`, `introductions` and `plan`. `basis` judges implied bases, and `clashes` finds it a chain with two candidates. src/proofs has the lemmas for `chains`, `clashes` and `basis`.
- **Calls:** `check`, `expand` and `renumber` each work in short steps, `faults` words what they find, and `spelling` writes a renumbered reference.
- **Serving:** `session` gives the calls turns, `protocol` has the messages, and `talk` has the socket.
