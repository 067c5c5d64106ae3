// Why a digest has the bytes that sketches expect, and a grid's table agrees with its cut.
part of digests

spec fn usual_field(lane: Int, count: Int) -> Int {
  if count < 4 { min(lane, count - 1) } else { min(lane / 4 * 4, count - 4) + lane % 4 }
}

spec fn is_usual_layout(fields: [Size; lane_count], count: Int) -> Bool {
  every lane, field in fields { field == usual_field(lane, count) }
}

// Whether a digest really reads this field into this lane.
spec fn is_read(lane: Int, field: Int, count: Int) -> Bool {
  count > lane_count
    or (field == usual_field(lane, count) and lane / 4 * 4 < count and (count >= 4 or lane < count))
}

spec fn fits_a_byte(low: Int, high: Int, shift: Int) -> Bool {
  0 <= shift <= 56 and (high >> shift) - (low >> shift) <= 255
}

spec fn Scale.is_grid_point(self, lane: Lane, point: Int) -> Bool {
  shift = Int(@dropped_bits[lane]) + Int(@shifts[3][lane])
  @lows[lane] <= point < @highs[lane] and (point + 1) >> shift == (point >> shift) + 1
}

proof fn first_lane_is_read(fields: [Size; lane_count], lane: Lane, count: Int) {
  require count >= 1, count > lane_count or is_usual_layout(fields, count)
  require not fields[..lane].has(fields[lane])
  claim is_read(lane, fields[lane], count)
}

pub proof fn shift_keeps_order(a: Int, b: Int, shift: Int) {
  require 0 <= shift < 64
  claim if a <= b { a >> shift <= b >> shift }
}

pub proof fn level_keeps_order(scale: Scale, lane: Lane, a: Int, b: Int) {
  claim if a <= b { scale.level(lane, a) <= scale.level(lane, b) }
}

proof fn word_has_windows(word: u32, key: u32, one: KeyShift, two: KeyShift, three: KeyShift) {
  require word
    == (key & 0xff)
      | (((key >> Int(one)) & 0xff) << 8)
      | (((key >> Int(two)) & 0xff) << 16)
      | (((key >> Int(three)) & 0xff) << 24)
  claim u8.wrap(word) == u8.wrap(key) and u8.wrap(word >> 8) == u8.wrap(key >> Int(one))
  claim u8.wrap(word >> 16) == u8.wrap(key >> Int(two))
  claim u8.wrap(word >> 24) == u8.wrap(key >> Int(three))
}

proof fn window_of_key(level: Int, shift: KeyShift) {
  require Int.min_value() <= level <= Int.max_value()
  claim u8.wrap(u32.wrap(level) >> Int(shift)) == u8.wrap(level >> Int(shift))
}

proof fn last_of_code(code: Int, shift: Int, low: Int, high: Int) {
  spec point = ((code + 1) << shift) - 1

  require 0 <= shift <= 56, Int.min_value() <= low <= high <= Int.max_value()
  require low >> shift <= code < high >> shift

  claim low <= point < high and point >> shift == code and (point + 1) >> shift == code + 1
}

proof fn shifts_add(value: Int, first: IntShift, second: KeyShift) {
  require Int.min_value() <= value <= Int.max_value()
  claim (value >> Int(first)) >> Int(second) == value >> (Int(first) + Int(second))
}

// A value is in the same part of a grid as the least one that has its byte.
proof fn code_is_in_same_part(scale: Scale, pick: u8, cut: Cut, value: Int) {
  require scale.is_grid(pick, cut)

  spec lane = Int(pick) / 4
  spec shift = Int(scale.dropped_bits[lane]) + Int(scale.shifts[3][lane])
  spec near = min(max(value, scale.lows[lane]), scale.highs[lane])
  spec code = near >> shift
  claim scale.lows[lane] >> shift <= code <= scale.highs[lane] >> shift
  claim scale.byte(lane, 3, value) == u8.wrap(code)
  claim cut.part_holding(value) == cut.part_holding(code << shift)

  shifts_add(near, scale.dropped_bits[lane], scale.shifts[3][lane])
}

pub proof fn coarser_is_grid(scale: Scale, pick: u8, cut: Cut, finer: Cut) {
  require scale.is_grid(pick, finer), cut.is_coarser_than(finer)
  claim scale.is_grid(pick, cut)
}

proof fn levels_fit_a_key(scale: Scale, lane: Lane, low: Int, high: Int) {
  require scale.lanes.has(lane)
  claim scale.level(lane, high) - scale.level(lane, low) < 1 << 32

  (least, most) = (scale.lows[lane], scale.highs[lane])
  dropped = scale.dropped_bits[lane]
  shift_keeps_order(min(max(high, least), most), most, Int(dropped))
  shifts_add(least, dropped, scale.shifts[3][lane])
  shifts_add(most, dropped, scale.shifts[3][lane])
}
