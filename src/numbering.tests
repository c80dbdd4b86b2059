fn described(numbers: [Int], own: Int, first: Int, last: Int) -> List<Text> {
  numbering = Numbering.of(numbers) else panic("the numbers don't rise")
  numbering.bad_numbers(own, Range { first, last })
    .map(bad => "{bad.problem} {bad.range.first}..{bad.range.last}")
}

expect described([1, 2, 3], 3, 1, 2) == []
expect described([1, 2, 3], 2, 3, 3) == ["later_claim 3..3"]
expect described([1, 2], 1, 0, 0) == ["deleted_claim 0..0"]
expect Numbering.of([1, 3, 3]) is none

test "a huge range is reported in a few parts" {
  expect described([1, 4, 6, 7], 6, 1, 999_999_999)
    == ["deleted_claim 2..3", "deleted_claim 5..5", "own_claim 6..6", "later_claim 7..999999999"]
}
