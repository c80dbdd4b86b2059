// Which claim numbers survive, and so what a reference points at and what's wrong with it.
import ./references { Range, Target }

// The positions from `start` up to but not including `end`.
pub data Run { start: Size, end: Size }

// A number that no claim has counts as deleted, whether or not it's marked as canceled.
pub type Problem = deleted_claim | own_claim | later_claim

pub data BadNumbers { problem: Problem, range: Range }

// The number of the claim at each position.
pub type Numbering { pub readonly numbers: List<Int> }
  claim every i in 0..@numbers.size {
    every j in 0..i { @numbers[j] < @numbers[i] }
  }

// Returns none unless the numbers rise.
pub fn Numbering.of(numbers: [Int]) -> Numbering? {
  claim if result is some(numbering) { numbering.numbers == numbers }
  claim (result is not none) == every at in 1..numbers.size { numbers[at - 1] < numbers[at] }

  for at in 0..numbers.size {
    if at > 0 and numbers[at - 1] >= numbers[at] { return none }
  }

  Numbering { numbers: copy numbers }
}

pub spec fn is_within(number: Int, range: Range) -> Bool { range.first <= number <= range.last }

pub spec fn covers(ranges: [Range], number: Int) -> Bool {
  any range in ranges { is_within(number, range) }
}

// Returns the positions of the surviving claims whose numbers are in the range.
pub fn Numbering.positions(self, range: Range) -> Run {
  claim result.start <= @numbers.size and result.end <= @numbers.size
  claim every at in 0..@numbers.size {
    (result.start <= at < result.end) == is_within(@numbers[at], range)
  }

  Run {
    start: @numbers.partition_point(number => number < range.first),
    end: @numbers.partition_point(number => number <= range.last),
  }
}

pub fn Numbering.position_of(self, number: Int) -> Size? {
  claim if result is some(at) {
    at < @numbers.size and @numbers[at] == number
  } else {
    not @numbers.has(number)
  }

  run = @positions(Range { first: number, last: number })
  if run.start < run.end { run.start } else { none }
}

pub spec fn points_at(numbers: [Int], own: Int, target: Target, at: Int) -> Bool {
  0 <= at < numbers.size and match target {
    :numbers(range) => is_within(numbers[at], range)
    :any_preceding => at < own
    :any_following => at > own
    :marked_deleted | :unread(_) => false
  }
}

// Returns the surviving claims that a reference points at, from the claim at position `own`.
pub fn Numbering.targets(self, own: Size, target: Target) -> Run {
  require own < @numbers.size
  claim result.start <= @numbers.size and result.end <= @numbers.size
  claim every at: Int {
    (result.start <= at < result.end) == points_at(@numbers, own, target, at)
  }

  match target {
    :numbers(range) => @positions(range)
    :any_preceding => Run { start: 0, end: own }
    :any_following => Run { start: own + 1, end: @numbers.size }
    :marked_deleted | :unread(_) => Run { start: 0, end: 0 }
  }
}

// A reference is sound if it names at least one claim, and only earlier, surviving ones.
pub spec fn names_only_earlier(numbers: [Int], own: Int, target: Target) -> Bool {
  match target {
    :numbers(range) => {
      range.first <= range.last < numbers[own]
        and every number in range.first..range.last + 1 { numbers.has(number) }
    }
    :any_preceding => own > 0
    :any_following | :marked_deleted | :unread(_) => false
  }
}

// This counts the claims and doesn't list the gaps, since it runs for every reference in a
// document.
pub fn Numbering.is_sound(self, own: Size, target: Target) -> Bool {
  require own < @numbers.size
  claim result == names_only_earlier(@numbers, own, target)

  run = @targets(own, target)
  if target is :numbers(range) {
    proof full_if_counts_match(self, run, range)
  }

  if run.start >= run.end or run.end > own { return false }
  :numbers(range) = target else return true
  run.end - run.start == range.last - range.first + 1
}

// Rising numbers within a range fill it exactly when there are as many of them as it has.
proof fn full_if_counts_match(numbering: Numbering, run: Run, range: Range) {
  require run.start <= numbering.numbers.size and run.end <= numbering.numbers.size
  require every at in 0..numbering.numbers.size {
    (run.start <= at < run.end) == is_within(numbering.numbers[at], range)
  }

  claim if run.start < run.end { run.end - run.start <= range.last - range.first + 1 }
  claim if run.start < run.end {
    (run.end - run.start == range.last - range.first + 1)
      == every number in range.first..range.last + 1 { numbering.numbers.has(number) }
  }

  decreases run.end

  if run.start + 1 < run.end {
    last = numbering.numbers[run.end - 1]
    shorter = Range { first: range.first, last: last - 1 }
    full_if_counts_match(numbering, Run { start: run.start, end: run.end - 1 }, shorter)
  }
}

// Returns the parts of the range that no surviving claim has.
pub fn Numbering.gaps(self, range: Range) -> List<Range> {
  claim every gap in result { gap.first <= gap.last }
  claim every number: Int {
    (any gap in result { is_within(number, gap) })
      == (is_within(number, range) and not @numbers.has(number))
  }

  run = @positions(range)
  var gaps = List<Range>(), next = range.first
  for at in run.start..run.end {
    invariant next == if at == run.start { range.first } else { @numbers[at - 1] + 1 }
    invariant every number: Int {
      (any gap in gaps { is_within(number, gap) })
        == (range.first <= number < next and not @numbers.has(number))
    }

    if next < @numbers[at] { gaps.push(Range { first: next, last: @numbers[at] - 1 }) }
    next = @numbers[at] + 1
  }

  if next <= range.last { gaps.push(Range { first: next, last: range.last }) }
  gaps
}

pub spec fn reports(found: [BadNumbers], problem: Problem, number: Int) -> Bool {
  any bad in found { bad.problem == problem and is_within(number, bad.range) }
}

// Returns what's wrong when claim `own` refers to a range of numbers.
pub fn Numbering.bad_numbers(self, own: Int, range: Range) -> List<BadNumbers> {
  claim every number: Int {
    reports(result, :later_claim, number) == (is_within(number, range) and number > own)
  }

  claim every number: Int {
    reports(result, :own_claim, number) == (is_within(number, range) and number == own)
  }

  claim every number: Int {
    reports(result, :deleted_claim, number)
      == (is_within(number, range) and number < own and not @numbers.has(number))
  }

  claim every bad in result { bad.range.first <= bad.range.last }

  earlier = Range { first: range.first, last: min(range.last, own - 1) }
  later = Range { first: max(range.first, own + 1), last: range.last }
  var found = @gaps(earlier).map(gap => BadNumbers { problem: :deleted_claim, range: gap })
  if range.first <= own <= range.last {
    found.push(BadNumbers { problem: :own_claim, range: Range { first: own, last: own } })
  }

  if later.first <= later.last {
    found.push(BadNumbers { problem: :later_claim, range: later })
  }

  found
}
