// Boils an input down to a digest of 64 bytes, which fits one vector. Sketches and grids look only
// at the digest, whatever the number of fields and however large their values are.
part proofs/digests

import ./cuts { Cut, edges_inside }
import ./rules { FieldCount, Range, RuleTable }
import ./sampling { sample_of_all }

// Each of up to 16 fields has a lane of the digest. A lane's bytes are four windows on the field's
// bits, from the finest to the coarsest.
const lane_count = 16
pub const windows_per_lane = 4

pub type Digest = [u8; lane_count * windows_per_lane]

pub type Lane = Int where 0 <= it < lane_count

// A key has 32 bits, and each window is a byte of it.
type IntShift = u64 where it <= 32
pub type KeyShift = u32 where it <= 24

// Says how to make a digest. A value is first brought within the span where its field's rules
// differ, and loses its low bits if that span is wider than the windows. Both keep values in order,
// so a scale stays right for any rule that's added later, though it may rule out less.
pub type Scale {
  lows: [Int; lane_count] = [0; lane_count],
  highs: [Int; lane_count] = [0; lane_count],
  dropped_bits: [IntShift; lane_count] = [0; lane_count],
  pub readonly shifts: [[KeyShift; lane_count]; windows_per_lane] =
    [[0; lane_count]; windows_per_lane],
  pub readonly fields: [Size; lane_count] = [0; lane_count],
  // The lanes that probes may use. The others repeat a field, or have one that no rule limits.
  pub readonly lanes: List<Lane> = [],
  pub readonly field_count: ProofOnly<FieldCount>,
}
  claim @lanes.size <= lane_count and every field in @fields { field < @field_count }
  claim every lane in 0..lane_count { @lows[lane] <= @highs[lane] and @shifts[0][lane] == 0 }
  claim every lane in @lanes { is_read(lane, @fields[lane], @field_count) }
  claim every lane in @lanes {
    fits_a_byte(@lows[lane], @highs[lane], Int(@dropped_bits[lane]) + Int(@shifts[3][lane]))
  }

pub fn Scale.empty() -> Scale { Scale { field_count: proof_only(1) } }

pub fn Scale.new(table: RuleTable) -> Scale {
  claim result.field_count == table.field_count

  fields = lane_fields(table)
  var scale = Scale { fields, field_count: proof_only(table.field_count) }
  for lane, field in fields {
    invariant scale.lanes.size <= lane and every used in scale.lanes { used < lane }

    if fields[..lane].has(field) { continue }
    proof first_lane_is_read(fields, lane, table.field_count)
    span = span_of(table, field) else continue
    coarsest = coarsest_shift(span)
    dropped = max(coarsest - 24, 0)
    scale.lows[lane] = span.low
    scale.highs[lane] = span.high
    scale.dropped_bits[lane] = u64(dropped)
    for window in 0..windows_per_lane {
      scale.shifts[window][lane] = u32((coarsest - dropped) * window / (windows_per_lane - 1))
    }

    scale.lanes.push(lane)
  }

  scale
}

// Fields are read four at a time, so the last four overlap the ones before them. If there are too
// many fields, the lanes go to those that the most rules limit.
fn lane_fields(table: RuleTable) -> [Size; lane_count] {
  claim every field in result { field < table.field_count }
  claim table.field_count > lane_count or is_usual_layout(result, table.field_count)

  count = table.field_count
  var fields = [Size(0); lane_count]
  if count > lane_count and table.size() > 0 {
    limited = List.filled_by(count, field => {
      column = table.column(field)
      hull = hull_of(column)
      column.count(range => range != hull)
    })

    order = limited.sorted_indexes((a, b) => a > b)
    for lane, edit field in fields { field = order[lane] }
  } else {
    for lane, edit field in fields {
      field = if count < 4 { min(lane, count - 1) } else { min(lane / 4 * 4, count - 4) + lane % 4 }
    }
  }

  fields
}

// The least range that holds all of a field's. It's backward if there are no rules.
fn hull_of(column: [Range]) -> Range {
  claim every range in column { result.low <= range.low and range.high <= result.high }

  var hull = Range(Int.max_value(), Int.min_value())
  for range in column {
    hull = Range(min(hull.low, range.low), max(hull.high, range.high))
  }

  hull
}

// Returns the least span outside which a value's size no longer tells one rule from another, or
// none if the rules all have the same range. So a wildcard doesn't widen it.
fn span_of(table: RuleTable, field: Size) -> Range? {
  proved require field < table.field_count
  claim if result is some(span) { span.low <= span.high }

  column = table.column(field)
  hull = hull_of(column)
  var first = Int.max_value(), last = Int.min_value()
  for range in column {
    if range.low > hull.low {
      (first, last) = (min(first, range.low - 1), max(last, range.low))
    }

    if range.high < hull.high {
      (first, last) = (min(first, range.high), max(last, range.high + 1))
    }
  }

  if first >= last { return none }
  prove column.size > 0 and hull.low <= column[0].low <= column[0].high <= hull.high
  span = Range(first, last)
  usual = without_outliers(table, field, hull, span)
  if usual != span or column.has(hull) { return usual }

  // With no wildcard, an input that's beyond every rule can be ruled out too, if there's room for
  // it.
  step = 1 << coarsest_shift(span)
  wider = Range(hull.low.saturating_sub(step), hull.high.saturating_add(step))
  if coarsest_shift(wider) == coarsest_shift(span) { wider } else { span }
}

// A few rules that are far from the rest would leave the others with no bits that differ.
fn without_outliers(table: RuleTable, field: Size, hull: Range, span: Range) -> Range {
  proved require field < table.field_count and span.low <= span.high
  claim result.low <= result.high

  edges = edges_inside(table, sample_of_all(table), field, hull)
  if edges.is_empty() { return span }

  spared = edges.size / 64
  core = Range(edges[spared], edges[edges.size - 1 - spared] + 1)
  if coarsest_shift(span) - coarsest_shift(core) > 8 { core } else { span }
}

// How many low bits have to be dropped for a span to have at most 256 values.
fn coarsest_shift(span: Range) -> Int {
  claim 0 <= result <= 56 and fits_a_byte(span.low, span.high, result)

  var shift = 0
  while (i128(span.high) >> shift) - (i128(span.low) >> shift) > 255 {
    decreases 56 - shift

    shift += 1
  }

  shift
}

// Bringing a value within its span takes two.
pub fn comparisons_per_digest(field_count: Int) -> Int {
  2 * if field_count <= 4 { 4 } else if field_count <= 8 { 8 } else { lane_count }
}

pub inline fn Scale.digest(self, input: [Int]) -> Digest {
  require input.size >= 1
  proved require input.size == @field_count
  claim @is_digest(result, input)

  keys = @keys(input)
  var words = [u32(0); lane_count]
  for k in 0..lane_count {
    words[k] = (keys[k] & 0xff)
      | (((keys[k] >> Int(@shifts[1][k])) & 0xff) << 8)
      | (((keys[k] >> Int(@shifts[2][k])) & 0xff) << 16)
      | (((keys[k] >> Int(@shifts[3][k])) & 0xff) << 24)
  }

  digest = bytes_of(words)
  prove every lane in @lanes {
    every window in 0..windows_per_lane {
      digest[4 * lane + window] == @byte(lane, window, input[@fields[lane]])
    }
  } by {
    word_has_windows(words[lane], keys[lane], @shifts[1][lane], @shifts[2][lane], @shifts[3][lane])
    window_of_key(@level(lane, input[@fields[lane]]), @shifts[window][lane])
  }

  digest
}

inline fn bytes_of(words: [u32; lane_count]) -> Digest {
  claim every at, byte in result { byte == u8.wrap(words[at / 4] >> (8 * (at % 4))) }

  var digest: Digest = [0; lane_count * windows_per_lane]
  for k in 0..lane_count { digest.store_le32(4 * k, words[k]) }
  digest
}

inline fn Scale.keys(self, input: [Int]) -> [u32; lane_count] {
  require input.size >= 1
  proved require input.size == @field_count
  claim every lane in @lanes { result[lane] == @key(lane, input[@fields[lane]]) }

  var keys = [u32(0); lane_count]
  last = input.size - 4
  if input.size == 4 {
    for k in 0..4 { keys[k] = @key(k, input[k]) }
  } else if input.size < 4 {
    values = [input[0], input[min(1, input.size - 1)], input[input.size - 1], 0]
    for k in 0..4 { keys[k] = @key(k, values[k]) }
  } else if input.size <= 8 {
    var values = [0; 8]
    for k in 0..4 { values[k] = input[k] }
    for k in 0..4 { values[4 + k] = input[last + k] }
    for k in 0..8 { keys[k] = @key(k, values[k]) }
  } else if input.size <= lane_count {
    var values = [0; lane_count]
    for k in 0..8 { values[k] = input[k] }
    third = min(8, last)
    for k in 0..4 { values[8 + k] = input[third + k] }
    for k in 0..4 { values[12 + k] = input[last + k] }
    for k in 0..lane_count { keys[k] = @key(k, values[k]) }
  } else {
    var values = [0; lane_count]
    for k in 0..lane_count { values[k] = input[@fields[k]] }
    for k in 0..lane_count { keys[k] = @key(k, values[k]) }
  }

  keys
}

// The 32 bits of a value that its windows look at.
inline fn Scale.key(self, lane: Lane, value: Int) -> u32 {
  u32.wrap(min(max(value, @lows[lane]), @highs[lane]) >> Int(@dropped_bits[lane]))
}

// A cut that's made only where one byte of the digest changes. A table of that byte's values then
// gives the part, with no comparison.
pub data Grid { pick: u8, cut: Cut }

// Returns the finest grid on each field that has a lane.
pub fn Scale.grids(self) -> List<Grid> {
  claim every grid in result { @is_grid(grid.pick, grid.cut) }

  var grids = List<Grid>()
  for lane in @lanes { grids.push(@finest_grid(lane)) }
  grids
}

fn Scale.finest_grid(self, lane: Lane) -> Grid {
  proved require @lanes.has(lane)
  claim @is_grid(result.pick, result.cut)

  shift = @grid_shift(lane)
  (first, last) = (@lows[lane] >> shift, @highs[lane] >> shift)
  var cut = Cut { field: @fields[lane] }
  for code in first..last {
    invariant every point in cut.points { @is_grid_point(lane, point) and point >> shift < code }

    proof last_of_code(code, shift, @lows[lane], @highs[lane])
    point = ((code + 1) << shift) - 1

    cut.points.push(point)
  }

  Grid { pick: u8((lane + 1) * windows_per_lane - 1), cut }
}

// Returns the grid's part for each value of its byte.
pub fn Scale.parts_by_byte(self, grid: Grid) -> [u8; 256] {
  proved require @is_grid(grid.pick, grid.cut)
  claim @is_table_of(result, grid.pick, grid.cut)

  lane = Int(grid.pick) / windows_per_lane
  shift = @grid_shift(lane)
  var parts = [u8(0); 256]
  (first, last) = (@lows[lane] >> shift, @highs[lane] >> shift)
  spec parts_of_codes =
    range_list(first, last + 1).map(code => grid.cut.part_holding(code << shift))
  for step in 0..last - first + 1 {
    invariant every done in 0..step { parts[u8.wrap(first + done)] == parts_of_codes[done] }

    code = first + step
    parts[u8.wrap(code)] = u8(grid.cut.part_for(code << shift))
  }

  prove every value: Int { parts[@byte(lane, 3, value)] == grid.cut.part_holding(value) } by {
    code_is_in_same_part(self, grid.pick, grid.cut, value)
    near = min(max(value, @lows[lane]), @highs[lane])
    prove parts[u8.wrap(near >> shift)] == parts_of_codes[(near >> shift) - first]
  }

  parts
}

fn Scale.grid_shift(self, lane: Lane) -> Int {
  Int(@dropped_bits[lane]) + Int(@shifts[windows_per_lane - 1][lane])
}

// Returns a range as the windows of a lane see it.
pub fn Scale.scaled(self, lane: Lane, range: Range) -> Range {
  claim result.low == @level(lane, range.low) and result.high == @level(lane, range.high)
  claim if @lanes.has(lane) { result.high - result.low < 1 << 32 }

  proof if @lanes.has(lane) { levels_fit_a_key(self, lane, range.low, range.high) }
  dropped = Int(@dropped_bits[lane])
  low = range.low.clamp(@lows[lane], @highs[lane])
  Range(low >> dropped, range.high.clamp(@lows[lane], @highs[lane]) >> dropped)
}

// The claims above are written in terms of these definitions, which are never compiled.

// A value as the windows of a lane see it.
pub spec fn Scale.level(self, lane: Lane, value: Int) -> Int {
  min(max(value, @lows[lane]), @highs[lane]) >> Int(@dropped_bits[lane])
}

pub spec fn Scale.byte(self, lane: Lane, window: Int, value: Int) -> u8 {
  require 0 <= window < windows_per_lane

  u8.wrap(@level(lane, value) >> Int(@shifts[window][lane]))
}

// Whether the lanes that are used have the input's bytes.
pub spec fn Scale.is_digest(self, digest: Digest, input: [Int]) -> Bool {
  opaque
  input.size == @field_count and every lane in @lanes {
    every window in 0..windows_per_lane {
      digest[4 * lane + window] == @byte(lane, window, input[@fields[lane]])
    }
  }
}

// Whether a cut is made only where the picked byte changes.
pub spec fn Scale.is_grid(self, pick: u8, cut: Cut) -> Bool {
  lane = Int(pick) / windows_per_lane
  pick < 64
    and pick % 4 == 3
    and @lanes.has(lane)
    and cut.field == @fields[lane]
    and cut.is_in_order()
    and cut.points.size <= 255
    and every point in cut.points { point < Int.max_value() and @is_grid_point(lane, point) }
}

// Whether a table gives, for the picked byte of any value, the part that the value is in.
pub spec fn Scale.is_table_of(self, parts: [u8; 256], pick: u8, cut: Cut) -> Bool {
  opaque
  pick < 64 and every value: Int {
    parts[@byte(Int(pick) / 4, 3, value)] == cut.part_holding(value)
  }
}
