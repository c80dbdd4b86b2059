// A slow, plain model of implied bases, which judges one chain at a time. It calls none of the
// program's code.
import ./model { Draft, Model, Suffix, model_of }

// `names` are all that it introduces, and `candidates` are those that a phrase can be short for.
pub data Item {
  text: Text,
  names: List<Text> = [],
  candidates: List<Text> = [],
  used: Text? = none,
  is_before_of: Bool = false,
  suffix: Suffix = :nothing,
}

fn a(name: Str) -> Item { Item { text: "a {name}", names: [name], candidates: [name] } }
fn the(name: Str) -> Item { Item { text: "the {name}", used: name } }

const verb_forms: List<Text> = ["load", "loads", "loading"]

// These share so many words that most of them bear on most of the uses.
const parts: List<Item> = [
  a("coil spring"),
  a("leaf spring"),
  Item { text: "for loading it" },
  a("spring"),
  a("loaded coil spring"),
  a("top surface"),
  a("loaded leaf spring"),
  a("flat surface"),
  a("coil leaf spring"),
  Item { text: "under no load" },
  Item {
    text: "2 coil springs",
    names: ["2 coil springs", "coil springs"],
    candidates: ["2 coil springs"],
  },
  Item {
    text: "upper and lower springs",
    names: ["upper spring", "lower spring", "springs"],
    candidates: ["upper spring", "lower spring"],
  },
  a("loaded spring"),
  the("spring"),
  the("loaded spring"),
]

const uses: List<Item> = [
  the("spring"),
  the("loaded spring"),
  the("coil spring"),
  the("loaded leaf spring"),
  the("springs"),
  the("surface"),
  Item { ..the("surface"), is_before_of: true },
]

pub fn Item.label(self) -> Text {
  if @suffix.is_label { @suffix.written } else { "" }
}

pub type Pick = Int where 0 <= it < 60

// The model of claims gives their references, and `items[n - 1]` has what claim n says after those.
pub data Listing { claims: Model, items: List<List<Item>> }

fn items_of(picks: [Pick]) -> List<Item> {
  picks.first_items(3).map(pick => {
    part = parts[pick % parts.size]
    suffixes: [Suffix; 4] = [:nothing, :a, :nothing, :b]
    Item { ..part, suffix: suffixes[pick / parts.size] }
  })
}

// Each claim but the first ends with every use, which have this suffix.
pub fn listing_of(first: [Pick], others: [(Draft, List<Pick>)], suffix: Suffix) -> Listing {
  var claims = model_of(others.map(other => other.0))
  for edit draft in claims.drafts {
    draft = Draft { ..draft, wording: [], begins_with_use: false }
  }

  ending = uses.map(use => Item { ..use, suffix: if suffix.is_label { suffix } else { :nothing } })
  Listing { claims, items: [items_of(first)] + others.map(other => items_of(other.1) + ending) }
}

// Returns the text, and where each claim's items start in it.
pub fn Listing.write(self) -> (Text, List<List<Int>>) {
  var text = "", starts = List<List<Int>>()
  for at, draft in @claims.drafts {
    starts.push([])
    if draft.status == :left_out { continue }
    text.add("{at + 1}. {if draft.status == :canceled { "(Canceled) " } else { "" }}")
    text.add(draft.sentence())
    for item in @items[at] {
      text.add("; with ")
      starts[at].push(text.size)
      text.add("{item.text}{item.suffix.written}{if item.is_before_of { " of it" } else { "" }}")
    }

    text.add(".\n")
  }

  (text, starts)
}

// An item that comes ahead of a use, as the one at `at` in claim `number`.
data Earlier { number: Int, at: Int, item: Item }

// A name, and the item that a trace would lead to.
pub data Found { name: Text, number: Int, at: Int }

// `rule` is "introduced", a reason, "ambiguous" or "lacking".
pub data Outcome { rule: Text, found: List<Found> = [] }

// Judges the use at `at` in the last claim of a chain.
pub fn Listing.judge(self, chain: [Int], at: Int) -> Outcome {
  own = chain[chain.size - 1]
  use = @items[own - 1][at]
  name = use.used else panic("it's a use")
  var earlier = List<Earlier>()  // The nearest claim comes first.
  for number in reverse chain {
    for index, item in @items[number - 1] {
      if number != own or index < at { earlier.push(Earlier { number, at: index, item }) }
    }
  }

  suiting = earlier.filter(each => {
    each.item.label() == "" or use.label() == "" or each.item.label() == use.label()
  })

  if judge_name(suiting, name) is some(outcome) { return outcome }
  if name.strip_prefix("loaded ") is some(rest)
      and earlier.any(each => each.item.text.words().any(word => verb_forms.has(word)))
      and judge_name(suiting, rest) is some(outcome) {
    return if outcome.rule == "ambiguous" { outcome } else { Outcome { ..outcome, rule: "action" } }
  }

  Outcome { rule: if name == "surface" and use.is_before_of { "property" } else { "lacking" } }
}

// Judges whether a name is introduced, or else is a short form.
fn judge_name(earlier: [Earlier], name: Str) -> Outcome? {
  if trace_name(earlier, name) is some(found) {
    return Outcome { rule: "introduced", found: [found] }
  }

  longer = Set.of(earlier.flat_map(each => copy each.item.candidates))
    .keys()
    .filter(each => shortenings(each).has(name))
  found = longer
    .filter_map(each => trace_name(earlier, each))
    .sorted_by(each => (each.number, each.at, each.name[..]))
  if found.is_empty() { return none }
  Outcome { rule: if found.size == 1 { "short_form" } else { "ambiguous" }, found }
}

fn trace_name(earlier: [Earlier], name: Str) -> Found? {
  first = try earlier.first_where(each => each.item.names.has(name))
  Found { name, number: first.number, at: first.at }
}

// Lists every way to leave out some of a name's words, other than its last.
fn shortenings(name: Str) -> List<Text> {
  (first, some(rest)) = name.cut(' ') else return [name]
  shortenings(rest).flat_map(each => [each, "{first} {each}"])
}
