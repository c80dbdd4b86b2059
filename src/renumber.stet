// The `renumber` call, which streams the claims as they would read once some are deleted or moved
// and the rest are numbered from 1. It's a preview, and doesn't change the document.
import ./chains { rises }
import ./faults { are_about_numbers, is_only, reports }
import ./layout { Entry }
import ./numbering { Numbering, covers, is_within, points_at }
import ./patent { Claim, Patent }
import ./plan { Plan, add_number, as_ranges }
import ./protocol { Done, Event, Fault, Refusal, Renumber, Renumbered }
import ./references { Range, Reference, Target }
import ./scan
import ./source { Span }
import ./spelling { spells }
import ./struck { AmendedText }

// It has finished `done` claims, and has written the next one up to its reference at `item`.
pub type Renumberer {
  plan: Plan,
  survivors: Numbering,  // The old numbers of the claims that are kept.
  done: Size = 0,
  item: Size = 0,
  text: Text = "",
  total_faults: Int = 0,
}

// Whether its plan and its survivors are the same claims of this document.
pub spec fn Renumberer.fits(self, patent: Patent) -> Bool {
  numbers = patent.numbering.numbers
  (every at in @plan.order { at < numbers.size }) and every number: Int {
    @survivors.numbers.has(number) == is_kept(numbers, @plan.order, number)
  }
}

pub spec fn is_kept(numbers: [Int], order: [Size], number: Int) -> Bool {
  any at in order { numbers.get(at) == number }
}

// A request deletes only claims that exist, and any order lists each of the others once.
pub spec fn is_valid(request: Renumber, numbers: [Int]) -> Bool {
  if any number in request.delete { not numbers.has(number) } { return false }
  order = request.order else return true
  (every number: Int {
    order.has(number) == (numbers.has(number) and not request.delete.has(number))
  })
    and every i in 0..order.size {
      every j in 0..i { order[j] != order[i] }
    }
}

pub fn Renumberer.new(patent: Patent, request: Renumber) -> Renumberer fails Refusal {
  spec numbers = patent.numbering.numbers
  claim succeeds == is_valid(request, numbers)
  claim if succeeds {
    result.fits(patent) and result.done == 0 and result.item == 0 and result.text == ""
  }

  // It keeps just the claims that aren't deleted, in the order asked for or else their old one.
  claim if succeeds {
    every number: Int {
      is_kept(numbers, result.plan.order, number)
        == (numbers.has(number) and not request.delete.has(number))
    }
  }

  claim if succeeds {
    if request.order is some(order) {
      result.plan.order.map(at => numbers[at]) == order
    } else {
      rises(result.plan.order)
    }
  }

  survivors = find_survivors(patent, request.delete)
  listed = request.order else survivors.numbers
  order = listed.map(number => patent.find_claim(number))
  proof is_arrangement_by_size(listed, survivors)
  if listed.size == survivors.numbers.size
      and listed.all(number => survivors.position_of(number) is not none)
      and Plan.of(order) is some(plan) {
    return Renumberer { plan, survivors }
  }

  fail Refusal { code: :bad_request, message: "`order` has to list each claim that's kept, once" }
}

fn find_survivors(patent: Patent, delete: [Int]) -> Numbering fails Refusal {
  claim succeeds == every number in delete { patent.numbering.numbers.has(number) }
  claim if succeeds {
    every number: Int {
      result.numbers.has(number)
        == (patent.numbering.numbers.has(number) and not delete.has(number))
    }
  }

  for number in delete { _ = patent.find_claim(number) }
  deleted = Set.of(delete)
  Numbering.of(patent.numbering.numbers.filter(number => not deleted.has(number)))
    else panic("a patent's numbers rise")
}

// A list of survivors with no repeats has them all exactly if it's as long as theirs.
proof fn is_arrangement_by_size(listed: [Int], survivors: Numbering) {
  claim if listed.all_distinct(number => number)
      and listed.all(number => survivors.numbers.has(number)) {
    (listed.size == survivors.numbers.size) == survivors.numbers.all(number => listed.has(number))
  }

  if listed.all_distinct(number => number) and listed.all(number => survivors.numbers.has(number)) {
    pigeonhole(listed, number => number, survivors.numbers)
    if survivors.numbers.all(number => listed.has(number)) {
      pigeonhole(survivors.numbers, number => number, listed)
    }
  }
}

// Rewrites one reference, or finishes a claim or the call.
pub fn Renumberer.step(edit self, patent: Patent) -> List<Event> {
  proved require @fits(patent)
  claim @fits(patent) and @plan == old @plan

  // No claim or reference is skipped, and each claim gets the number that the plan gives it.
  spec was = old self
  claim if was.plan.order.get(was.done) is some(at) {
    owner = patent.claims[at]
    if owner.references.get(was.item) is some(next) {
      @done == was.done
        and @item == was.item + 1
        and was.has_rewritten(
          @text,
          text_before(patent.text, owner, was.item),
          patent.text.quote(next.span),
          patent.numbering.numbers,
          next,
        )
        and any found: List<Fault> {
          result == found.map(fault => Event.fault(fault))
            and was.are_faults(found, patent.numbering.numbers, next.target)
            and @total_faults == was.total_faults + found.size
        }
    } else {
      result is [:renumbered(each)]
        and each.claim == owner.entry.number
        and each.new_number == was.done + 1
        and self == Renumberer { ..was, done: @done, item: 0, text: "" }
        and @done == was.done + 1
    }
  } else {
    self == was and result is [:done(done)] and done.faults == @total_faults
  }

  position =
    @plan.order.get(@done) else return [:done(Done { claims: @done, faults: @total_faults })]
  current = patent.claims[position]
  reference = current.references.get(@item) else {
    @text.add(text_before(patent.text, current, @item))
    text = with_number(patent.text, current.entry, @done + 1, @text)
    @text.clear()
    @done += 1
    @item = 0
    return [:renumbered(Renumbered { claim: current.entry.number, new_number: @done, text })]
  }

  targets = @plan.translate(patent.numbering, position, reference.target)
  wording = @rewrite(patent, position, reference, targets)
  found = @find_faults(patent, position, reference, targets)
  @text.add(text_before(patent.text, current, @item))
  @text.add(wording)
  @item += 1
  @total_faults += found.size
  found.map(fault => Event.fault(fault))
}

// Whether `text` is what it had written, then the words `before` a reference, and then its wording.
pub spec fn Renumberer.has_rewritten(
  self,
  text: [u8],
  before: [u8],
  original: [u8],
  numbers: [Int],
  reference: Reference,
) -> Bool {
  any wording: Text {
    text == @text + before + wording and @is_wording(wording, original, numbers, reference)
  }
}

// Returns what a claim says between its reference at `item`, or its end, and the reference or the
// claim's number before that.
fn text_before(document: AmendedText, current: Claim, item: Size) -> Str {
  from document

  start = current.references.get(item - 1)?.span.end
    else (current.entry.digits else current.entry.heading).end
  end = current.references.get(item)?.span.start else current.entry.end
  document.quote_around(Span { start, end })
}

// A plain "3." is written afresh. Any other heading stays as it is, and `rest` has the part of it
// after the number.
fn with_number(document: AmendedText, entry: Entry, number: Int, rest: Str) -> Text {
  digits = entry.digits else return "{document.struck_in(entry.heading)}{number}. {scan.trim(rest)}"
  before = document.quote_around(Span { start: entry.heading.start, end: digits.start })
  inside = document.struck_in(Span { start: digits.start + 1, end: digits.end })
  scan.trim("{before}{inside}{number}{rest}")
}

// Whether a reference's words would name this new number, if they were left as they are in the
// claim that's being written. "The preceding claim" keeps its distance from that claim.
pub spec fn Renumberer.names_if_kept(
  self,
  old_number: Int,
  reference: Reference,
  number: Int,
) -> Bool {
  match reference.target {
    :numbers(range) if reference.is_in_words => is_within(number - (@done + 1) + old_number, range)
    :numbers(range) => is_within(number, range)
    :any_preceding => 1 <= number <= @done
    :any_following => @done + 1 < number <= @plan.order.size
    :marked_deleted | :unread(_) => false
  }
}

fn Renumberer.meaning_if_kept(self, old_number: Int, reference: Reference) -> Range? {
  claim every number: Int {
    (result is some(range) and is_within(number, range))
      == @names_if_kept(old_number, reference, number)
  }

  new_number = @done + 1
  match reference.target {
    :numbers(range) if reference.is_in_words => {
      shift = new_number - old_number
      Range { first: range.first + shift, last: range.last + shift }
    }
    :numbers(range) => range
    :any_preceding => Range { first: 1, last: new_number - 1 }
    :any_following => Range { first: new_number + 1, last: @plan.order.size }
    :marked_deleted | :unread(_) => none
  }
}

// Whether the text of a reference in the preview names just the new numbers of the surviving claims
// that it pointed at, either by its `original` words or by listing them. Words that weren't read
// stay as they are.
pub spec fn Renumberer.is_wording(
  self,
  text: [u8],
  original: [u8],
  numbers: [Int],
  reference: Reference,
) -> Bool {
  if not reference.is_read() { return text == original }
  position = @plan.order.get(@done) else return false
  own = numbers.get(position) else return false
  is_unchanged = text == original and every number: Int {
    @names_if_kept(own, reference, number)
      == @plan.is_target(numbers, position, reference.target, number)
  }

  is_unchanged or any ranges: List<Range> {
    @plan.are_targets(numbers, position, reference.target, ranges)
      and spells(text, ranges, reference.is_in_words)
  }
}

// An old number is never left behind for a claim that's gone, since another claim may now have it.
fn Renumberer.rewrite(
  self,
  patent: Patent,
  position: Size,
  reference: Reference,
  targets: [Range],
) -> Text {
  spec numbers = patent.numbering.numbers
  proved require position < numbers.size and @plan.order.get(@done) == position
  proved require @plan.are_targets(numbers, position, reference.target, targets)
  claim @is_wording(result, patent.text.quote(reference.span), numbers, reference)

  original = patent.text.quote(reference.span)
  if not reference.is_read() { return original }
  if patent.is_about_claims and reference.target == :marked_deleted { return original }
  if targets is [only]
      and @meaning_if_kept(patent.claims[position].entry.number, reference) == only {
    return original
  }

  spelling.write(targets, reference, patent.text.live)
}

// Whether these are exactly the faults of a reference from the claim that's being written. They
// use the old numbers.
pub spec fn Renumberer.are_faults(self, found: [Fault], numbers: [Int], target: Target) -> Bool {
  order = @plan.order
  position = order.get(@done) else return false
  own = numbers.get(position) else return false
  if target is :unread(_) { return is_only(found, own, :unread_reference) }
  if target is not :numbers(_)
      and not any at in order { points_at(numbers, position, target, at) } {
    return is_only(found, own, :deleted_claim)
  }

  are_about_numbers(found, own) and every number: Int {
    reports(found, :deleted_claim, number)
        == (target is :numbers(range)
          and is_within(number, range)
          and not is_kept(numbers, order, number))
      and reports(found, :own_claim, number)
        == (number == own and points_at(numbers, position, target, position))
      and reports(found, :later_claim, number) == @is_later(numbers, position, target, number)
  }
}

// Whether a reference points at the claim with this old number, and that claim is yet to be
// written.
pub spec fn Renumberer.is_later(
  self,
  numbers: [Int],
  own: Int,
  target: Target,
  number: Int,
) -> Bool {
  any index in @done + 1..@plan.order.size {
    points_at(numbers, own, target, @plan.order[index]) and numbers[@plan.order[index]] == number
  }
}

// Returns what would be wrong with a reference after the change. `targets` has its new numbers.
fn Renumberer.find_faults(
  self,
  patent: Patent,
  position: Size,
  reference: Reference,
  targets: [Range],
) -> List<Fault> {
  spec numbers = patent.numbering.numbers
  proved require @fits(patent) and @plan.order.get(@done) == position
  proved require @plan.are_targets(numbers, position, reference.target, targets)
  claim @are_faults(result, numbers, reference.target)

  if not reference.is_read() { return faults.of_reference(patent, position, reference) }
  var deleted = List<Range>(), own = List<Range>()
  if reference.target is :numbers(range) {
    deleted = @survivors.gaps(range)
  } else if targets.is_empty() {
    return [faults.of_lost_reference(patent, position, reference)]
  }

  prove if targets.size > 0 { covers(targets, targets[0].first) }
  if targets.any(range => range.first <= @done + 1 <= range.last) {
    add_number(edit own, patent.claims[position].entry.number)
  }

  later = as_ranges(patent.numbers_at(@plan.positions_after(@done + 1, targets)))
  prove every number: Int {
    covers(later, number) == @is_later(numbers, position, reference.target, number)
  }

  prove every number: Int {
    covers(own, number)
      == (number == numbers[position] and points_at(numbers, position, reference.target, position))
  }

  faults.of_ranges(patent, position, reference, deleted, own, later)
}
