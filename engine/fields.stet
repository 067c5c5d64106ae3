// What a rule accepts in one field, and the one tidy way to write that.
import ./rules { Range }

// The ranges of a list may come in any order, and may overlap, touch or repeat.
pub type Field = range(Range) | one_of(List<Range>) | all_but(List<Range>)

// Whether no range ends before it starts, and some value is accepted.
pub fn Field.is_acceptable(self) -> Bool {
  claim result == @is_valid()

  match self {
    :range(range) => range.low <= range.high
    :one_of(ranges) => run_forward(ranges) and not ranges.is_empty()
    :all_but(ranges) => run_forward(ranges) and not gaps_around(merged(ranges)).is_empty()
  }
}

fn run_forward(ranges: [Range]) -> Bool { ranges.all(range => range.low <= range.high) }

// Returns the same values as one range, or else as a list whose ranges rise and don't touch.
pub fn Field.tidied(self) -> Field {
  proved require @is_valid()
  claim result.is_tidy() and every value: Int { result.accepts(value) == @accepts(value) }

  list = match self {
    :range(_) => return self
    :one_of(ranges) => merged(ranges)
    :all_but(ranges) => gaps_around(merged(ranges))
  }

  if list.size == 1 { :range(list[0]) } else { :one_of(list) }
}

// The least range that holds all of a tidy field's values.
pub fn Field.hull(self) -> Range {
  proved require @is_tidy()
  claim result == @exact_hull()

  match self {
    :range(range) => range
    :one_of(list) => Range(list[0].low, list[list.size - 1].high)
    :all_but(_) => never
  }
}

fn merged(ranges: [Range]) -> List<Range> {
  proved require are_forward(ranges)
  claim are_spaced(result)
  claim every value: Int { has_value(result, value) == has_value(ranges, value) }

  var list = List<Range>()
  sorted = ranges.sorted_by(each => each.low)
  for done, range in sorted {
    invariant are_spaced(list) and (done == 0) == list.is_empty()
    invariant done == 0 or list[list.size - 1].low <= sorted[done - 1].low
    invariant every value: Int { has_value(list, value) == has_value(sorted[..done], value) }

    if edit list.last() is some(last) and i128(range.low) - 1 <= last.high {
      last.high = max(last.high, range.high)
    } else {
      list.push(range)
    }
  }

  list
}

// Returns the ranges that a list leaves.
fn gaps_around(list: [Range]) -> List<Range> {
  proved require are_spaced(list)
  claim are_spaced(result)
  claim every value: Int { has_value(result, value) != has_value(list, value) }
  claim result.is_empty() or not has_value(list, result[0].low)

  var gaps = List<Range>(), low = Int.min_value()
  for done, range in list {
    invariant low == if done == 0 { Int.min_value() } else { list[done - 1].high + 1 }
    invariant are_spaced(gaps) and every gap in gaps { gap.high + 1 < low }
    invariant every value: Int {
      value >= low or has_value(gaps, value) != has_value(list, value)
    }

    if range.low > low { gaps.push(Range(low, range.low - 1)) }
    if range.high == Int.max_value() { return gaps }
    low = range.high + 1
  }

  gaps.push(Range(low, Int.max_value()))
  gaps
}

// Returns the ranges of a tidy list that overlap an extent.
pub fn overlapping(list: [Range], extent: Range) -> [Range] {
  proved require are_spaced(list)
  claim are_spaced(result) and result.size <= list.size
  claim every range in result { list.has(range) and overlap(range, extent) }
  claim every range in list { result.has(range) or not overlap(range, extent) }
  claim result.first() == list.first_where(range => overlap(range, extent))
  claim result.last() == list.last_where(range => overlap(range, extent))

  rest = list[list.partition_point(range => range.high < extent.low)..]
  rest[..rest.partition_point(range => range.low <= extent.high)]
}

// Whether one range of a tidy list has all of another's values that are in an extent.
pub fn has_all(list: [Range], range: Range, extent: Range) -> Bool {
  proved require are_spaced(list)
  claim every value: Int {
    if result and range.has(value) and extent.has(value) { has_value(list, value) }
  }

  (low, high) = (max(range.low, extent.low), min(range.high, extent.high))
  list.get(list.partition_point(each => each.high < high)) is some(outer) and outer.low <= low
}

// The claims above are written in terms of these definitions, which are never compiled.

pub spec fn Field.accepts(self, value: Int) -> Bool {
  match self {
    :range(range) => range.low <= value <= range.high
    :one_of(ranges) => has_value(ranges, value)
    :all_but(ranges) => not has_value(ranges, value)
  }
}

// A tidy field's list, which is empty for an ordinary one.
pub spec fn Field.list(self) -> List<Range> {
  if self is :one_of(list) { list } else { [] }
}

pub spec fn Field.exact_hull(self) -> Range {
  match self {
    :range(range) => range
    :one_of(list) if list.size > 0 => Range { low: list[0].low, high: list[list.size - 1].high }
    else => Range.any()
  }
}

pub spec fn has_value(ranges: [Range], value: Int) -> Bool {
  any range in ranges { range.low <= value <= range.high }
}

pub spec fn Field.is_valid(self) -> Bool {
  match self {
    :range(range) => range.low <= range.high
    :one_of(ranges) => are_forward(ranges) and ranges.size > 0
    :all_but(ranges) => are_forward(ranges) and any value: Int { not has_value(ranges, value) }
  }
}

pub spec fn Field.is_tidy(self) -> Bool {
  match self {
    :range(range) => range.low <= range.high
    :one_of(ranges) => are_spaced(ranges) and ranges.size >= 2
    :all_but(_) => false
  }
}

spec fn are_forward(ranges: [Range]) -> Bool {
  every range in ranges { range.low <= range.high }
}

// Whether ranges are in rising order, and neither overlap nor touch.
pub spec fn are_spaced(ranges: [Range]) -> Bool {
  are_forward(ranges) and every later in 0..ranges.size {
    every earlier in 0..later { ranges[earlier].high + 1 < ranges[later].low }
  }
}

pub spec fn overlap(a: Range, b: Range) -> Bool { a.low <= b.high and b.low <= a.high }
