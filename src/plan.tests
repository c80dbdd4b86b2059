fn translated(order: [Size], target: Target) -> List<(Int, Int)> {
  numbering = Numbering.of([1, 2, 4, 5, 7]) else panic("the numbers don't rise")
  plan = Plan.of(order) else panic("a position is repeated")
  plan.translate(numbering, 4, target).map(range => (range.first, range.last))
}

expect translated([0, 1, 2, 3, 4], :numbers(Range { first: 2, last: 5 })) == [(2, 4)]
expect translated([0, 2, 3, 4], :numbers(Range { first: 2, last: 3 })) == []
expect translated([1, 4, 0, 3], :any_preceding) == [(1, 1), (3, 4)]
expect Plan.of([0, 1, 0]) is none
