// A renumbering: which claims survive it, and what number each one gets.
import ./numbering { Numbering, covers, is_within, points_at }
import ./references { Range, Target }

// `order[n - 1]` is the position of the claim that gets the number n.
pub type Plan { pub readonly order: List<Size> }
  // No claim gets two numbers.
  claim every i in 0..@order.size {
    every j in 0..i { @order[j] != @order[i] }
  }

// Returns none if a position is repeated.
pub fn Plan.of(order: [Size]) -> Plan? {
  claim if result is some(plan) { plan.order == order }
  claim (result is not none) == every i in 0..order.size {
    every j in 0..i { order[j] != order[i] }
  }

  var seen = Set<Size>()
  for position in order {
    if not seen.add(position) { return none }
  }

  Plan { order: copy order }
}

// Whether a new number is that of a claim which a reference points at, from the claim at `own`.
pub spec fn Plan.is_target(self, numbers: [Int], own: Int, target: Target, number: Int) -> Bool {
  1 <= number <= @order.size and points_at(numbers, own, target, @order[number - 1])
}

// Whether the ranges have just those new numbers, and none of them is empty.
pub spec fn Plan.are_targets(
  self,
  numbers: [Int],
  own: Int,
  target: Target,
  ranges: [Range],
) -> Bool {
  (every range in ranges { range.first <= range.last }) and every number: Int {
    covers(ranges, number) == @is_target(numbers, own, target, number)
  }
}

// Returns the new numbers of the claims that a reference points at, from the claim at `own`.
pub fn Plan.translate(self, numbering: Numbering, own: Size, target: Target) -> List<Range> {
  require own < numbering.numbers.size
  claim @are_targets(numbering.numbers, own, target, result)

  run = numbering.targets(own, target)
  if run.start >= run.end { return [] }
  var ranges = List<Range>()
  for at, position in @order {
    if run.start <= position < run.end { add_number(edit ranges, at + 1) }
  }

  ranges
}

// Returns the positions of the claims whose new numbers are in the ranges, and are over `own`.
pub fn Plan.positions_after(self, own: Size, ranges: [Range]) -> List<Size> {
  claim every at: Size {
    result.has(at)
      == any index in own..@order.size { @order[index] == at and covers(ranges, index + 1) }
  }

  var positions = List<Size>()
  for range in ranges {
    if range.last > own {
      positions.extend(@order[max(range.first - 1, own)..range.last])
    }
  }

  positions
}

pub fn as_ranges(numbers: [Int]) -> List<Range> {
  claim every range in result { range.first <= range.last }
  claim every number: Int { covers(result, number) == numbers.has(number) }

  var ranges = List<Range>()
  for number in numbers.sorted() { add_number(edit ranges, number) }
  ranges
}

// Adds a number to a list of ranges, by extending the last one if it can.
pub fn add_number(edit ranges: List<Range>, added: Int) {
  proved require every range in ranges { range.first <= range.last }
  claim every range in ranges { range.first <= range.last }
  claim every number: Int {
    (any range in ranges { is_within(number, range) })
      == (number == added or any range in old ranges { is_within(number, range) })
  }

  if edit ranges.last() is some(range) and range.last + 1 == added {
    range.last = added
  } else {
    ranges.push(Range { first: added, last: added })
  }
}
