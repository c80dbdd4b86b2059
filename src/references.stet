// Finds where a claim's text refers to other claims.
import ./english { claim_words, range_words }
import ./figures {
  Verdict, has_hyphenated_ending, has_unit, is_amount, is_hyphenated_to_name, is_in_name,
  skip_rest_of_figure,
}
import ./source { Span, Unreadable, claim_number }
import ./tokens {
  Token, is_joined_by, is_number, skip_any, skip_back, skip_words, span_of, text_at,
}
import ./wording {
  Direction, Labeling, Lead, find_named_end, find_next_item, find_range_end, is_in_brackets,
  nearness_words, read_label, read_lead,
}

pub const max_references = 256

// Renumbering writes this in place of the number of a claim that's gone.
pub const deleted_marker = "[deleted]"

// The claim numbers from `first` to `last`, including both.
pub data Range { first: Int, last: Int }

// An `unread` word or figure only looks like a reference. It's reported, and points at nothing.
pub type Target = numbers(Range) | any_preceding | any_following | marked_deleted | unread(Unread)

pub type Unread = word | figure

// When the words beside a reference could be misread once it's rewritten. Those of "claims 1 to 3
// to 100 degrees" could if it then `ends_alone`, and those of "any preceding claim and 2 bolts"
// `always` could. In "claim 1 to the preceding claim", the second reference `could_end_range`.
pub type Crowding = clear | ends_alone | always | could_end_range

// "claim 1 or 3 to 5" has two references, whose spans are "1" and "3 to 5". One that's in words,
// such as "any preceding claim", spans all of its words. In "the above claims 1 to 3", `article`
// is the offset of "the", and `noun` is that of "claims".
pub data Reference {
  span: Span,
  target: Target,
  is_in_words: Bool = false,
  crowding: Crowding = :clear,
  article: Size? = none,
  noun: Size? = none,
}

pub fn Reference.is_read(self) -> Bool { @target is not :unread(_) }

// A list's first reference also has the words before its number, as in "the above claim No. 1".
pub fn Reference.start_of_words(self) -> Size { @article else @noun else @span.start }

// What leads up to a figure. A `choice` is "or" or a label, and an `addition` is "and", "&" or "/".
type Link = opening | choice | comma | addition | range_word

// Where a figure stands, in a list that `is_singular` if it follows "claim". A figure `is_awaited`
// if the list would be unfinished without it, as "claims 2 and" would.
type Place { link: Link, is_singular: Bool, is_awaited: Bool = false }

const approximations: List<Text> = ["about", "approximately", "less than", "at most"]

// Only these can lie between a reference and a figure that's reported for following it.
const gap_words: List<Text> = [
  ",",
  ";",
  "(",
  "[",
  "\{",
  "or",
  "and",
  "of",
  "alternatively",
  "optionally",
  "preferably",
]

// Returns the references in the text of claim `own`, in order, with those that aren't read. If the
// patent `is_about_claims`, a "claim" with no number is an ordinary noun.
pub fn find(tokens: [Token], own: Int, is_about_claims: Bool = false) -> List<Reference>
    fails Unreadable {
  var found = List<Reference>(), at = 0
  while at < tokens.size {
    if not claim_words.has(tokens[at].text) {
      at += 1
      continue
    }

    count = found.size
    lead = read_lead(tokens, at, found.last()?.span.end else 0)
    if read_list(tokens, at + 1, edit found) is some(end) {
      found[count].article = lead.article
      found[count].noun = tokens[at].span.start
      at = end
    } else if is_about_claims {
      at += 1
      continue
    } else if read_words(tokens, at, lead, own, edit found) is some(end) {
      at = end
    } else {
      if not is_hyphenated(tokens, at) { found.push(unread_at(tokens, at, :word)) }
      at += 1
      continue
    }

    if find_stray_figure(tokens, at) is some(figure) {
      found.push(unread_at(tokens, figure, :figure))
    }
  }

  if found.count(reference => reference.is_read()) > max_references {
    fail Unreadable { message: "claim {own} has more than {max_references} references" }
  }

  found
}

fn unread_at(tokens: [Token], at: Int, what: Unread) -> Reference {
  Reference { span: tokens[at].span, target: :unread(what) }
}

// "Claim-3" doesn't count, since it could be a reference.
fn is_hyphenated(tokens: [Token], at: Int) -> Bool {
  has_hyphenated_ending(tokens, at)
    or (is_joined_by(tokens, at - 1, "-") and tokens[at - 2].kind != :mark)
}

// Returns where a figure could be more of the reference that ends at `end`, as in "claim 1 (or 3)".
fn find_stray_figure(tokens: [Token], end: Int) -> Int? {
  var at = end
  while gap_words.has(text_at(tokens, at)) { at += 1 }
  if not is_number(tokens, at) { return none }

  is_alone =
    text_at(tokens, at - 1) is "(" | "[" | "\{" and text_at(tokens, at + 1) is ")" | "]" | "}"
  last = skip_rest_of_figure(tokens, at, [",", "/"]) - 1
  if is_alone or is_in_name(tokens, last) or is_amount(tokens, last) { none } else { at }
}

// Reads a list such as "1, 2 or 4 to 6", and returns the index after it and any figure that ends
// it.
fn read_list(tokens: [Token], start: Int, edit found: List<Reference>) -> Int? fails Unreadable {
  var (labeling, first) = read_label(tokens, start)
  is_singular = text_at(tokens, start - 1) == "claim"
  var end =
    try read_item(tokens, first, edit labeling, Place { link: :opening, is_singular }, edit found)
  var is_open = end == first + 1  // It ends in a lone number, and has yet to have "and" or "or".
  while find_next_item(tokens, end, labeling) is some(next) {
    link = link_before(tokens, next)
    is_awaited = is_open and link == :addition and not is_singular
    place = Place { link, is_singular, is_awaited }
    if is_number(tokens, next) {
      match judge(tokens, next, labeling, place) {
        :claim_number => {}
        :amount(after) => return after
        :unclear(after) => return note_unclear(tokens, next, after, edit found)
      }
    }

    end = read_item(tokens, next, edit labeling, place, edit found) else break
    is_open = end == next + 1 and link == :comma
  }

  if labeling == :bracketed { skip_words(tokens, end, ")") else end } else { end }
}

fn note_unclear(tokens: [Token], at: Int, end: Int, edit found: List<Reference>) -> Int {
  found.push(Reference { span: span_of(tokens, at, end), target: :unread(:figure) })
  end
}

fn link_before(tokens: [Token], at: Int) -> Link {
  match text_at(tokens, at - 1) {
    "," => :comma
    "and" | "&" | "/" => :addition
    else => :choice
  }
}

fn read_item(
  tokens: [Token],
  at: Int,
  edit labeling: Labeling,
  place: Place,
  edit found: List<Reference>,
) -> Int? fails Unreadable {
  if skip_words(tokens, at, "[ deleted ]") is some(end) {
    found.push(Reference { span: span_of(tokens, at, end), target: :marked_deleted })
    return end
  }

  // "From" only begins a range, and is part of it, so that it goes if the range is rewritten.
  first = skip_words(tokens, at, "from") else at
  if not is_number(tokens, first) { return none }
  if find_named_end(tokens, first) is some((own, last)) {
    found.push(range_at(tokens, at, last, labeling, place))
    if own != :bare { labeling = own }
    return last + 1
  }

  var unclear: (Int, Int)? = none
  if find_range_end(tokens, first, labeling) is some(last) {
    match judge(tokens, last, labeling, place.at_range_end(tokens[last - 1].kind == :letters)) {
      :claim_number => {
        found.push(range_at(tokens, at, last, labeling, place))
        return last + 1
      }
      :amount(_) => {}
      :unclear(end) => unclear = (last, end)
    }
  }

  if at < first { return none }
  found.push(Reference { span: tokens[at].span, target: numbers_between(tokens[at], tokens[at]) })
  if unclear is some((start, end)) { note_unclear(tokens, start, end, edit found) } else { at + 1 }
}

// The range begins at `at`, with its first number or "from".
fn range_at(tokens: [Token], at: Int, last: Int, labeling: Labeling, place: Place) -> Reference
    fails Unreadable {
  first = skip_words(tokens, at, "from") else at

  // Rewriting it mustn't leave one bracket of "(1) to claim 4" or "1 to claim (4)" behind.
  start = if is_in_brackets(tokens, at) and tokens[last - 1].text != "(" { at - 1 } else { at }
  takes_bracket = is_in_brackets(tokens, last) and tokens[first + 1].text != ")"
  end = if takes_bracket { last + 2 } else { last + 1 }

  // It's rewritten with a hyphen or a bare "to", and may shrink to its last number.
  rewritten = if place.link == :opening {
    place.at_range_end(tokens[last - 1].text != "-")
  } else {
    place
  }

  Reference {
    span: span_of(tokens, start, end),
    target: numbers_between(tokens[first], tokens[last]),
    crowding: crowding_of_range(tokens, end - 1, labeling, rewritten),
  }
}

fn numbers_between(one: Token, other: Token) -> Target fails Unreadable {
  (start, end) = (claim_number(one.text), claim_number(other.text))
  :numbers(Range { first: min(start, end), last: max(start, end) })
}

// Judges a later figure. The 3 in "claim 2 and 3 or 4 grams" is in doubt for the words after the 4.
fn judge(tokens: [Token], at: Int, labeling: Labeling, place: Place) -> Verdict {
  verdict = judge_amount(tokens, at, labeling, place)
  if verdict != :claim_number or place.link is not :comma | :addition { return verdict }

  last = figures.last_of_number(tokens, find_high_end(tokens, at) else at)
  if text_at(tokens, last + 1) != "or" or not is_number(tokens, last + 2) { return verdict }

  // After "and", the "or" doesn't show that a claim is due, as it does in "claim 2, 3 or 4".
  is_added = place.link == :addition and place.is_singular
  other = if is_added { place } else { Place { ..place, link: :choice } }
  match judge_amount(tokens, last + 2, labeling, other) {
    :claim_number => :claim_number
    :amount(end) | :unclear(end) => :unclear(end)
  }
}

// Judges a figure together with the other end of any range that it begins.
fn judge_amount(tokens: [Token], at: Int, labeling: Labeling, place: Place) -> Verdict {
  if begins_name(tokens, at, labeling) { return :amount(skip_rest_of_figure(tokens, at, [","])) }
  if find_high_end(tokens, at) is some(high) {
    return judge_low_end(tokens, at, high, labeling, place)
  }

  // In "No. 2-No. 4", the "2-No" isn't a name like "2-propanol".
  last = figures.last_of_number(tokens, at)
  if find_range_end(tokens, last, labeling) is not none { return :claim_number }
  figures.judge(tokens, at, place.setting())
}

// Returns where the second figure is in "3-4" or "1,000 to about 2,000".
fn find_high_end(tokens: [Token], at: Int) -> Int? {
  next = try skip_any(tokens, figures.last_of_number(tokens, at) + 1, range_words)
  high = skip_any(tokens, next, approximations) else next
  if is_number(tokens, high) { high } else { none }
}

fn Place.setting(self) -> figures.Setting {
  if not @is_singular { return :among_claims }
  match @link {
    :opening | :choice => :offered
    :comma | :addition => :added
    :range_word => :range_end
  }
}

// In "the alloy of claim 1, 5 to 10% of which is tin", the list ends at the comma. But
// "heating the alloy of claim 1 or 2 to 100 degrees" offers a second claim.
fn judge_low_end(tokens: [Token], at: Int, high: Int, labeling: Labeling, place: Place) -> Verdict {
  if place.link == :choice and text_at(tokens, at + 1) is "to" | "up" { return :claim_number }

  // In "claims 4 and 5 to 1,3-butadiene", the name ends no range.
  is_name = begins_name(tokens, high, labeling) and not is_hyphenated_to_name(tokens, high)
  if is_name and place.setting().is_claim_due and figures.last_of_number(tokens, at) == at {
    return :claim_number
  }

  match figures.judge(tokens, high, place.setting()) {
    :claim_number => :claim_number
    :amount(end) if has_unit(tokens, end - 1) and not place.is_awaited => :amount(end)
    :amount(end) | :unclear(end) => :unclear(end)
  }
}

// "Claim 2 to 4" may only say where something goes, but "claims 2 to 4" and "claim 2-4" don't. A
// list's later range has been judged as a whole already.
fn Place.at_range_end(self, is_worded: Bool) -> Place {
  is_loose = @link == :opening and @is_singular and is_worded
  Place { ..self, link: if is_loose { :range_word } else { :choice }, is_awaited: true }
}

fn crowding_of_range(tokens: [Token], last: Int, labeling: Labeling, place: Place) -> Crowding {
  if judge(tokens, last, labeling, place) != :claim_number { return :always }
  if find_range_end(tokens, last, labeling) is none { :clear } else { :ends_alone }
}

// Returns whether a figure begins a name such as "1,3-butadiene" or "2,2'-bipyridine".
fn begins_name(tokens: [Token], at: Int, labeling: Labeling) -> Bool {
  // A list that has come this far wasn't a name at its second figure. Looking ahead again from each
  // one would make a long list slow.
  if is_comma_in_figures(tokens, at - 1) and is_comma_in_figures(tokens, at - 3) { return false }

  last = skip_rest_of_figure(tokens, at, [","]) - 1
  is_hyphenated_to_name(tokens, last) and find_range_end(tokens, last, labeling) is none
}

fn is_comma_in_figures(tokens: [Token], at: Int) -> Bool {
  is_joined_by(tokens, at, ",") and is_number(tokens, at - 1) and is_number(tokens, at + 1)
}

// Reads a reference such as "any preceding claim" or "the claim above", given where "claim" is.
// Returns the index after it.
fn read_words(tokens: [Token], at: Int, lead: Lead, own: Int, edit found: List<Reference>) -> Int? {
  after_claim = skip_words(tokens, at + 1, "( s )") else at + 1
  last = skip_any(tokens, after_claim, nearness_words) else after_claim
  (direction, end): (Direction, Int) = match text_at(tokens, last) {
    "above" => (:earlier, last + 1)
    "below" => (:later, last + 1)
    else => (try lead.direction, after_claim)
  }

  is_singular = tokens[at].text == "claim" and after_claim == at + 1
  count = if lead.article is none {
    none
  } else if is_singular and not lead.is_choice {
    1
  } else {
    lead.count
  }

  target: Target = match (direction, count) {
    (:earlier, some(size)) => :numbers(Range { first: own - size, last: own - 1 })
    (:later, some(size)) => :numbers(Range { first: own + 1, last: own + size })
    (:earlier, none) => :any_preceding
    (:later, none) => :any_following
  }

  start = lead.start

  // Any stray word before it, such as the first of "the the preceding claim", would join "claim".
  word = skip_back(tokens, read_lead(tokens, start, lead.floor).start, range_words)
  crowding: Crowding = if word is some(link) and may_end_reference(tokens, link - 1) {
    :could_end_range
  } else if runs_on(tokens, end) {
    :always
  } else {
    :clear
  }

  found.push(Reference { span: span_of(tokens, start, end), target, is_in_words: true, crowding })
  end
}

// Returns whether the words from `end` on would bear on a claim's number, if it came before them.
fn runs_on(tokens: [Token], end: Int) -> Bool {
  if find_next_item(tokens, end, :bare) is some(next) {
    place = Place { link: link_before(tokens, next), is_singular: false }
    if judge(tokens, next, :bare, place) is not :amount(_) { return true }
  }

  find_range_end(tokens, end - 1, :bare) is not none
    or begins_name(tokens, end - 1, :bare)
    or figures.judge(tokens, end - 1, :among_claims) != :claim_number
}

fn may_end_reference(tokens: [Token], at: Int) -> Bool {
  is_number(tokens, at) or text_at(tokens, at) is "claim" | "claims" | "above" | "below" | ")"
}
