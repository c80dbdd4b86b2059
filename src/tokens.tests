fn texts(text: Str) -> List<Text> {
  split(text, Span { start: 0, end: text.size }).map(token => token.text)
}

expect texts("Claims 1–4,\u{a0}an O-ring") == ["claims", "1", "-", "4", ",", "an", "o", "-", "ring"]
expect texts("CAFÉ cafe\u{301} ﬁl\u{ad}ter") == ["café", "café", "filter"]
