// Finds where a claim's text refers to other claims. It asks `figures` which figures are claims.
import ./english { claim_words, range_words }
import ./figures { Slot, has_hyphenated_ending, plain_slot }
import ./source { Span, Unreadable, claim_number }
import ./tokens {
  Token, is_joined_by, is_number, skip_any, skip_back, skip_words, span_of, text_at,
}
import ./wording {
  Direction, Lead, find_named_end, find_next_item, find_range_end, is_in_brackets, nearness_words,
  read_label, read_lead,
}

pub const max_references = 256

// Renumbering writes this in place of the number of a claim that's gone.
pub const deleted_marker = "[deleted]"

// The claim numbers from `first` to `last`, including both.
pub data Range { first: Int, last: Int }

// An `unread` word or figure only looks like a reference. It's reported, and points at nothing.
pub type Target = numbers(Range) | any_preceding | any_following | marked_deleted | unread(Unread)

pub type Unread = word | figure

// When the words beside a reference could be misread once it's rewritten. Those of "claims 1 to 3
// to 100 degrees" could if it then `ends_alone`, and those of "any preceding claim and 2 bolts"
// `always` could. In "claim 1 to the preceding claim", the second reference `could_end_range`.
pub type Crowding = clear | ends_alone | always | could_end_range

// "claim 1 or 3 to 5" has two references, whose spans are "1" and "3 to 5". One that's in words,
// such as "any preceding claim", spans all of its words. In "the above claims 1 to 3", `article`
// is the offset of "the", and `noun` is that of "claims".
pub data Reference {
  span: Span,
  target: Target,
  is_in_words: Bool = false,
  crowding: Crowding = :clear,
  article: Size? = none,
  noun: Size? = none,
}

pub fn Reference.is_read(self) -> Bool { @target is not :unread(_) }

// A list's first reference also has the words before its number, as in "the above claim No. 1".
pub fn Reference.start_of_words(self) -> Size { @article else @noun else @span.start }

// Only these can lie between a reference and a figure that's reported for following it.
const gap_words: List<Text> = [
  ",",
  ";",
  "(",
  "[",
  "\{",
  "or",
  "and",
  "of",
  "alternatively",
  "optionally",
  "preferably",
]

// Returns the references in the text of claim `own`, in order, with those that aren't read. If the
// patent `is_about_claims`, a "claim" with no number is an ordinary noun.
pub fn find(tokens: [Token], own: Int, is_about_claims: Bool = false) -> List<Reference>
    fails Unreadable {
  var found = List<Reference>(), at = 0
  while at < tokens.size {
    if not claim_words.has(tokens[at].text) {
      at += 1
      continue
    }

    count = found.size
    lead = read_lead(tokens, at, found.last()?.span.end else 0)
    if read_list(tokens, at + 1, edit found) is some(end) {
      found[count].article = lead.article
      found[count].noun = tokens[at].span.start
      at = end
    } else if is_about_claims {
      at += 1
      continue
    } else if read_words(tokens, at, lead, own, edit found) is some(end) {
      at = end
    } else {
      if not is_hyphenated(tokens, at) { found.push(unread_at(tokens, at, :word)) }
      at += 1
      continue
    }

    if find_stray_figure(tokens, at) is some(figure) {
      found.push(unread_at(tokens, figure, :figure))
    }
  }

  if found.count(reference => reference.is_read()) > max_references {
    fail Unreadable { message: "claim {own} has more than {max_references} references" }
  }

  found
}

fn unread_at(tokens: [Token], at: Int, what: Unread) -> Reference {
  Reference { span: tokens[at].span, target: :unread(what) }
}

// "Claim-3" doesn't count, since it could be a reference.
fn is_hyphenated(tokens: [Token], at: Int) -> Bool {
  has_hyphenated_ending(tokens, at)
    or (is_joined_by(tokens, at - 1, "-") and tokens[at - 2].kind != :mark)
}

// Returns where a figure could be more of the reference that ends at `end`, as in "claim 1 (or 3)".
fn find_stray_figure(tokens: [Token], end: Int) -> Int? {
  var at = end
  while gap_words.has(text_at(tokens, at)) { at += 1 }
  if is_number(tokens, at) and figures.is_worth_reporting(tokens, at) { at } else { none }
}

// Reads a list such as "1, 2 or 4 to 6", and returns the index after it and any figure that ends
// it.
fn read_list(tokens: [Token], start: Int, edit found: List<Reference>) -> Int? fails Unreadable {
  (labeling, first) = read_label(tokens, start)
  var slot = Slot { link: :opening, labeling, is_singular: text_at(tokens, start - 1) == "claim" }
  var end = try read_item(tokens, first, edit slot, edit found)
  var is_open = end == first + 1
  while find_next_item(tokens, end, slot.labeling) is some(next) {
    slot = slot.of_item(tokens, next, is_open)
    if is_number(tokens, next) {
      match figures.judge(tokens, next, slot) {
        :claim_number => {}
        :amount(after) => return after
        :unclear(after) => return note_unclear(tokens, next, after, edit found)
      }
    }

    end = read_item(tokens, next, edit slot, edit found) else break
    is_open = end == next + 1 and slot.link == :comma
  }

  if slot.labeling == :bracketed { skip_words(tokens, end, ")") else end } else { end }
}

fn note_unclear(tokens: [Token], at: Int, end: Int, edit found: List<Reference>) -> Int {
  found.push(Reference { span: span_of(tokens, at, end), target: :unread(:figure) })
  end
}

// Reads a number, a range or "[deleted]". A range's end can change how the list is labeled.
fn read_item(tokens: [Token], at: Int, edit slot: Slot, edit found: List<Reference>) -> Int?
    fails Unreadable {
  if skip_words(tokens, at, "[ deleted ]") is some(end) {
    found.push(Reference { span: span_of(tokens, at, end), target: :marked_deleted })
    return end
  }

  // "From" only begins a range, and is part of it, so that it goes if the range is rewritten.
  first = skip_words(tokens, at, "from") else at
  if not is_number(tokens, first) { return none }
  if find_named_end(tokens, first) is some((own, last)) {
    found.push(range_at(tokens, at, last, slot))
    if own != :bare { slot.labeling = own }
    return last + 1
  }

  var unclear: (Int, Int)? = none
  if find_range_end(tokens, first, slot.labeling) is some(last) {
    match figures.judge(tokens, last, slot.of_range_end(tokens[last - 1].kind == :letters)) {
      :claim_number => {
        found.push(range_at(tokens, at, last, slot))
        return last + 1
      }
      :amount(_) => {}
      :unclear(end) => unclear = (last, end)
    }
  }

  if at < first { return none }
  found.push(Reference { span: tokens[at].span, target: numbers_between(tokens[at], tokens[at]) })
  if unclear is some((start, end)) { note_unclear(tokens, start, end, edit found) } else { at + 1 }
}

// The range begins at `at`, with its first number or "from".
fn range_at(tokens: [Token], at: Int, last: Int, slot: Slot) -> Reference fails Unreadable {
  first = skip_words(tokens, at, "from") else at

  // Rewriting it mustn't leave one bracket of "(1) to claim 4" or "1 to claim (4)" behind.
  start = if is_in_brackets(tokens, at) and tokens[last - 1].text != "(" { at - 1 } else { at }
  takes_bracket = is_in_brackets(tokens, last) and tokens[first + 1].text != ")"
  end = if takes_bracket { last + 2 } else { last + 1 }

  // It's rewritten with a hyphen or a bare "to", and may shrink to its last number.
  rewritten = if slot.link == :opening {
    slot.of_range_end(tokens[last - 1].text != "-")
  } else {
    slot
  }

  Reference {
    span: span_of(tokens, start, end),
    target: numbers_between(tokens[first], tokens[last]),
    crowding: crowding_of_range(tokens, end - 1, rewritten),
  }
}

fn numbers_between(one: Token, other: Token) -> Target fails Unreadable {
  (start, end) = (claim_number(one.text), claim_number(other.text))
  :numbers(Range { first: min(start, end), last: max(start, end) })
}

fn crowding_of_range(tokens: [Token], last: Int, slot: Slot) -> Crowding {
  if figures.judge(tokens, last, slot) != :claim_number { return :always }
  if find_range_end(tokens, last, slot.labeling) is none { :clear } else { :ends_alone }
}

// Reads a reference such as "any preceding claim" or "the claim above", given where "claim" is.
// Returns the index after it.
fn read_words(tokens: [Token], at: Int, lead: Lead, own: Int, edit found: List<Reference>) -> Int? {
  after_claim = skip_words(tokens, at + 1, "( s )") else at + 1
  last = skip_any(tokens, after_claim, nearness_words) else after_claim
  (direction, end): (Direction, Int) = match text_at(tokens, last) {
    "above" => (:earlier, last + 1)
    "below" => (:later, last + 1)
    else => (try lead.direction, after_claim)
  }

  is_singular = tokens[at].text == "claim" and after_claim == at + 1
  count = if lead.article is none {
    none
  } else if is_singular and not lead.is_choice {
    1
  } else {
    lead.count
  }

  target: Target = match (direction, count) {
    (:earlier, some(size)) => :numbers(Range { first: own - size, last: own - 1 })
    (:later, some(size)) => :numbers(Range { first: own + 1, last: own + size })
    (:earlier, none) => :any_preceding
    (:later, none) => :any_following
  }

  start = lead.start

  // Any stray word before it, such as the first of "the the preceding claim", would join "claim".
  word = skip_back(tokens, read_lead(tokens, start, lead.floor).start, range_words)
  crowding: Crowding = if word is some(link) and may_end_reference(tokens, link - 1) {
    :could_end_range
  } else if runs_on(tokens, end) {
    :always
  } else {
    :clear
  }

  found.push(Reference { span: span_of(tokens, start, end), target, is_in_words: true, crowding })
  end
}

// Returns whether the words from `end` on would bear on a claim's number, if it came before them.
fn runs_on(tokens: [Token], end: Int) -> Bool {
  if find_next_item(tokens, end, :bare) is some(next)
      and figures.judge(tokens, next, plain_slot.of_item(tokens, next, false)) is not :amount(_) {
    return true
  }

  find_range_end(tokens, end - 1, :bare) is not none or figures.would_cast_doubt(tokens, end)
}

fn may_end_reference(tokens: [Token], at: Int) -> Bool {
  is_number(tokens, at) or text_at(tokens, at) is "claim" | "claims" | "above" | "below" | ")"
}
