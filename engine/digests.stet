// Boils an input down to a digest of 64 bytes, which fits one vector. Sketches and grids look only
// at the digest, whatever the number of fields and however large their values are.
import ./cuts { Cut, edges_inside, sample_of }
import ./rules { Range, RuleTable }

// Each of up to 16 fields has a lane of the digest. A lane's bytes are four windows on the field's
// bits, from the finest to the coarsest.
const lane_count = 16
pub const windows_per_lane = 4

pub type Digest = [u8; lane_count * windows_per_lane]

type IntShift = u64 where it < 64
pub type KeyShift = u32 where it < 32

// Says how to make a digest. A value is first brought within the span where its field's rules
// differ, and loses its low bits if that span is wider than the windows. Both keep values in order,
// so a scale stays right for any rule that's added later, though it may rule out less.
pub type Scale {
  lows: [Int; lane_count] = [0; lane_count],
  highs: [Int; lane_count] = [0; lane_count],
  dropped_bits: [IntShift; lane_count] = [0; lane_count],
  pub readonly shifts: [[KeyShift; lane_count]; windows_per_lane] =
    [[0; lane_count]; windows_per_lane],
  pub readonly fields: [Size; lane_count] = [0; lane_count],
  // The lanes that probes may use. The others repeat a field, or have one that no rule limits.
  pub readonly lanes: List<Size> = [],
}

pub fn Scale.empty() -> Scale { Scale {} }

pub fn Scale.new(table: RuleTable) -> Scale {
  var scale = Scale { fields: lane_fields(table) }
  for lane, field in copy scale.fields {
    if scale.fields[..lane].has(field) { continue }
    span = span_of(table, field) else continue
    coarsest = coarsest_shift(span)
    dropped = max(coarsest - 24, 0)
    scale.lows[lane] = span.low
    scale.highs[lane] = span.high
    scale.dropped_bits[lane] = u64(dropped)
    for window in 0..windows_per_lane {
      scale.shifts[window][lane] = u32((coarsest - dropped) * window / (windows_per_lane - 1))
    }

    scale.lanes.push(lane)
  }

  scale
}

// Fields are read four at a time, so the last four overlap the ones before them. If there are too
// many fields, the lanes go to those that the most rules limit.
fn lane_fields(table: RuleTable) -> [Size; lane_count] {
  count = table.field_count
  var fields = [Size(0); lane_count]
  if count > lane_count and table.size() > 0 {
    limited = List.filled_by(count, field => {
      column = table.column(field)
      hull = hull_of(column)
      column.count(range => range != hull)
    })

    order = limited.sorted_indexes((a, b) => a > b)
    for lane, edit field in fields { field = order[lane] }
  } else {
    for lane, edit field in fields {
      field = if count < 4 { min(lane, count - 1) } else { min(lane / 4 * 4, count - 4) + lane % 4 }
    }
  }

  fields
}

// The least range that holds all of a field's. It's backward if there are no rules.
fn hull_of(column: [Range]) -> Range {
  var hull = Range(Int.max_value(), Int.min_value())
  for range in column {
    hull = Range(min(hull.low, range.low), max(hull.high, range.high))
  }

  hull
}

// Returns the least span outside which a value's size no longer tells one rule from another, or
// none if the rules all have the same range. So a wildcard doesn't widen it.
fn span_of(table: RuleTable, field: Size) -> Range? {
  column = table.column(field)
  hull = hull_of(column)
  var first = Int.max_value(), last = Int.min_value()
  for range in column {
    if range.low > hull.low {
      (first, last) = (min(first, range.low - 1), max(last, range.low))
    }

    if range.high < hull.high {
      (first, last) = (min(first, range.high), max(last, range.high + 1))
    }
  }

  if first >= last { return none }
  span = Range(first, last)
  usual = without_outliers(table, field, hull, span)
  if usual != span or column.has(hull) { return usual }

  // With no wildcard, an input that's beyond every rule can be ruled out too, if there's room for
  // it.
  step = 1 << coarsest_shift(span)
  wider = Range(hull.low.saturating_sub(step), hull.high.saturating_add(step))
  if coarsest_shift(wider) == coarsest_shift(span) { wider } else { span }
}

// A few rules that are far from the rest would leave the others with no bits that differ.
fn without_outliers(table: RuleTable, field: Size, hull: Range, span: Range) -> Range {
  sample = sample_of(List.filled_by(table.size(), rank => u32(rank)), 512)
  edges = edges_inside(table, sample, field, hull)
  if edges.is_empty() { return span }

  spared = edges.size / 64
  core = Range(edges[spared], edges[edges.size - 1 - spared] + 1)
  if coarsest_shift(span) - coarsest_shift(core) > 8 { core } else { span }
}

// How many low bits have to be dropped for a span to have at most 256 values.
fn coarsest_shift(span: Range) -> Int {
  var shift = 0
  while (i128(span.high) >> shift) - (i128(span.low) >> shift) > 255 { shift += 1 }
  shift
}

// Bringing a value within its span takes two.
pub fn comparisons_per_digest(field_count: Int) -> Int {
  2 * if field_count <= 4 { 4 } else if field_count <= 8 { 8 } else { lane_count }
}

pub inline fn Scale.digest(self, input: [Int]) -> Digest {
  require input.size >= 1

  var keys = [u32(0); lane_count]
  last = input.size - 4
  if input.size == 4 {
    for k in 0..4 { keys[k] = @key(k, input[k]) }
  } else if input.size < 4 {
    values = [input[0], input[min(1, input.size - 1)], input[input.size - 1], 0]
    for k in 0..4 { keys[k] = @key(k, values[k]) }
  } else if input.size <= 8 {
    var values = [0; 8]
    for k in 0..4 { values[k] = input[k] }
    for k in 0..4 { values[4 + k] = input[last + k] }
    for k in 0..8 { keys[k] = @key(k, values[k]) }
  } else if input.size <= lane_count {
    var values = [0; lane_count]
    for k in 0..8 { values[k] = input[k] }
    third = min(8, last)
    for k in 0..4 { values[8 + k] = input[third + k] }
    for k in 0..4 { values[12 + k] = input[last + k] }
    for k in 0..lane_count { keys[k] = @key(k, values[k]) }
  } else {
    var values = [0; lane_count]
    for k in 0..lane_count { values[k] = input[@fields[k]] }
    for k in 0..lane_count { keys[k] = @key(k, values[k]) }
  }

  var words = [u32(0); lane_count]
  for k in 0..lane_count {
    words[k] = (keys[k] & 0xff)
      | (((keys[k] >> Int(@shifts[1][k])) & 0xff) << 8)
      | (((keys[k] >> Int(@shifts[2][k])) & 0xff) << 16)
      | (((keys[k] >> Int(@shifts[3][k])) & 0xff) << 24)
  }

  var digest: Digest = [0; lane_count * windows_per_lane]
  for k in 0..lane_count { digest.store_le32(4 * k, words[k]) }
  digest
}

// The 32 bits of a value that its windows look at.
inline fn Scale.key(self, lane: Size, value: Int) -> u32 {
  u32.wrap(min(max(value, @lows[lane]), @highs[lane]) >> Int(@dropped_bits[lane]))
}

// A cut that's made only where one byte of the digest changes. A table of that byte's values then
// gives the part, with no comparison.
pub data Grid { pick: u8, cut: Cut }

// Returns the finest grid on each field that has a lane.
pub fn Scale.grids(self) -> List<Grid> {
  @lanes.map(lane => {
    shift = @grid_shift(lane)
    first = @lows[lane] >> shift
    points = List.filled_by((@highs[lane] >> shift) - first, n => ((first + n + 1) << shift) - 1)
    Grid { pick: u8((lane + 1) * windows_per_lane - 1), cut: Cut { field: @fields[lane], points } }
  })
}

// Returns the grid's part for each value of its byte.
pub fn Scale.parts_by_byte(self, grid: Grid) -> [u8; 256] {
  lane = Int(grid.pick) / windows_per_lane
  shift = @grid_shift(lane)
  var parts = [u8(0); 256]
  for code in (@lows[lane] >> shift)..=(@highs[lane] >> shift) {
    parts[u8.wrap(code)] = u8(grid.cut.part_for(code << shift))
  }

  parts
}

fn Scale.grid_shift(self, lane: Size) -> Int {
  Int(@dropped_bits[lane]) + Int(@shifts[windows_per_lane - 1][lane])
}

// Returns a range as the windows of a lane see it.
pub fn Scale.scaled(self, lane: Size, range: Range) -> Range {
  dropped = Int(@dropped_bits[lane])
  low = range.low.clamp(@lows[lane], @highs[lane])
  Range(low >> dropped, range.high.clamp(@lows[lane], @highs[lane]) >> dropped)
}
