// Writes a reference to some claim numbers, in place of one that no longer names them.
import ./references { Range, Reference, deleted_marker }

// Whether the text names just these ranges. One that replaces words has its own "claim" in front.
pub spec fn spells(text: [u8], ranges: [Range], is_in_words: Bool) -> Bool {
  openings: [Str] = if is_in_words {
    ["claim ", "the claim ", "that of claim ", "any one of claims "]
  } else {
    [""]
  }

  dashes: [Str] = ["-", "–", " to "]
  closings: [Str] = ["", " ", " herein"]
  any opening in openings {
    any dash in dashes {
      any closing in closings { text == opening + listed(ranges, dash) + closing }
    }
  }
}

pub spec fn listed(ranges: [Range], dash: [u8]) -> [u8] {
  last = ranges.last() else return "[deleted]"
  if ranges.size == 1 { return item(last, dash) }
  ranges[..ranges.size - 1].map(range => item(range, dash)).join(", ") + " or " + item(last, dash)
}

pub spec fn item(range: Range, dash: [u8]) -> [u8] {
  if range.first == range.last { return signed_decimal(range.first) }
  signed_decimal(range.first) + dash + signed_decimal(range.last)
}

// `document` is the live text that the old reference is in.
pub fn write(ranges: [Range], replaced: Reference, document: Str) -> Text {
  proved require every range in ranges { range.first <= range.last }
  claim spells(result, ranges, replaced.is_in_words)

  numbers = list_numbers(ranges, dash_in(replaced.span.text_in(document)))
  "{opening_for(ranges, replaced)}{numbers}{closing_for(ranges, replaced, document)}"
}

// Where "herein" will follow, "the" is there for the reader, to make one phrase of "the claim 3
// herein". Those words could end a range, so after the likes of "claim 1 to" it's "that of claim
// 3".
fn opening_for(ranges: [Range], replaced: Reference) -> Str {
  if not replaced.is_in_words { return "" }
  if ranges.sum(range => range.last - range.first + 1) > 1 { return "any one of claims " }
  match replaced.crowding {
    :clear => "claim "
    :ends_alone | :always => "the claim "
    :could_end_range => "that of claim "
  }
}

// "Herein" parts it from words after it that would otherwise be read as more of it.
fn closing_for(ranges: [Range], replaced: Reference, document: Str) -> Str {
  ends_alone = ranges.last() is some(range) and range.first == range.last
  if replaced.crowding is :always | :could_end_range
      or (replaced.crowding == :ends_alone and ends_alone) {
    return " herein"
  }

  // Two closing brackets would strike out everything since a stray "[[".
  if ranges.is_empty() and document.get(replaced.span.end) == ']' { " " } else { "" }
}

fn dash_in(written: Str) -> Str {
  if written.contains("-") { "-" } else if written.contains("–") { "–" } else { " to " }
}

// Writes ranges as "1, 3 to 5 or 7".
fn list_numbers(ranges: [Range], dash: Str) -> Text {
  proved require every range in ranges { range.first <= range.last }
  claim result == listed(ranges, dash)

  if ranges.is_empty() { return deleted_marker }
  var text = ""
  for at, range in ranges {
    invariant text
      == if at == ranges.size {
        listed(ranges, dash)
      } else {
        ranges[..at].map(each => item(each, dash)).join(", ")
      }

    if at > 0 {
      text.add(if at == ranges.size - 1 { " or " } else { ", " })
    }

    text.add_int(range.first)
    if range.last > range.first { text.add("{dash}{range.last}") }
  }

  text
}
