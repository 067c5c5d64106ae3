// A list of ranges that gives each end only as many bytes as the largest needs. That keeps more of
// the rules in the processor's cache, and makes room for their sketches.
part proofs/packing

import ./rules { FieldCount, Range }

// How many bytes an end takes.
pub type Width = Int where 1 <= it <= 8

// A test reads 64 bytes from the start of any range, so this many follow the last.
const spare_bytes = 64

// A width's least number stands for the least Int, as a low end, and its greatest for the greatest,
// as a high end. Every other end is strictly between them, unless the width is a whole Int's.
pub type PackedRanges {
  pub readonly width: Width,
  pub readonly size: Size = 0,
  bytes: List<u8>,
  greatest: Int,
  // Moves four ranges' lows, and then their highs, each to the top of eight bytes.
  spread: [u8; 64],
  // The ranges as they were given.
  pub readonly plain: ProofOnly<List<Range>> = proof_only([]),
}
  claim @size == @plain.size and @bytes.size == 2 * @width * @size + spare_bytes
  claim @greatest == greatest_in(@width) and is_spread(@spread, @width)
  claim is_packed(@bytes, @width, @plain)

pub spec fn PackedRanges.held_bytes(self) -> Int {
  claim result == 2 * @width * @size + 64

  @bytes.size
}

pub fn width_for(ranges: [Range]) -> Width {
  claim every range in ranges { fits(range, result) }

  var least = 0, most = 0
  for done, range in ranges {
    invariant every each in ranges[..done] {
      (each.low == Int.min_value() or least <= each.low <= most)
        and (each.high == Int.max_value() or least <= each.high <= most)
    }

    low = range.low * Int(range.low != Int.min_value())
    high = range.high * Int(range.high != Int.max_value())
    (least, most) = (min(least, min(low, high)), max(most, max(low, high)))
  }

  for width in 1..8 {
    if -greatest_in(width) <= least and most < greatest_in(width) { return width }
  }

  8
}

fn greatest_in(width: Width) -> Int { Int.max_value() >> (64 - 8 * width) }

pub fn PackedRanges.new(width: Width, capacity: Size) -> PackedRanges {
  claim result.size == 0 and result.width == width

  var bytes = List<u8>()
  bytes.reserve_exact(capacity * 2 * width + spare_bytes)
  bytes.grow_by(spare_bytes, 0)
  PackedRanges { width, bytes, greatest: greatest_in(width), spread: spread_for(width) }
}

fn spread_for(width: Width) -> [u8; 64] {
  claim is_spread(result, width)

  var spread = [u8(0); 64]
  for at in 0..64 {
    (lane, byte) = (at / 8, at % 8 - (8 - width))
    if byte >= 0 { spread[at] = u8((2 * (lane % 4) + lane / 4) * width + byte) }
  }

  spread
}

pub inline fn PackedRanges.get(self, at: Int) -> Range {
  require 0 <= at < @size
  claim result == @plain[at]

  bytes = @bytes[2 * @width * at..][..16]
  unused = 64 - 8 * @width
  proof low_bytes_give_code(bytes, 0, @width, code_of(@plain[at].low, @width))
  proof low_bytes_give_code(bytes, @width, @width, code_of(@plain[at].high, @width))
  low = Int.wrap(bytes.load_le64(0) <<% unused) >> unused
  high = Int.wrap(bytes.load_le64(@width) <<% unused) >> unused

  // These are sums and not choices, since the processor can't predict which ranges are open.
  beyond = Int.max_value() - @greatest
  Range(low - beyond * Int(low == ~@greatest), high + beyond * Int(high == @greatest))
}

// Widens all the ends first, if the new ones need it.
pub fn PackedRanges.insert(edit self, at: Size, ranges: [Range]) {
  require at <= @size
  claim @plain == (old @plain)[..at] + ranges + (old @plain)[at..]

  width = width_for(ranges)
  if width > @width { self = @repacked(width, @size + ranges.size) }

  @put(at, ranges)
}

// Narrows all the ends as far as they allow, and gives back any spare room.
pub fn PackedRanges.trim(edit self) {
  claim @plain == old @plain

  var width: Width = 1
  for at in 0..@size {
    invariant every range in @plain[..at] { fits(range, width) }

    width = max(width, width_for([@get(at)]))
  }

  if width < @width { self = @repacked(width, @size) }
  @bytes.shrink_to_fit()
}

fn PackedRanges.repacked(self, width: Width, capacity: Size) -> PackedRanges {
  proved require every range in @plain { fits(range, width) }
  claim result.width == width and result.plain == @plain

  var packed = PackedRanges.new(width, capacity)
  for at in 0..@size {
    invariant packed.width == width and packed.plain == @plain[..at]

    packed.put(at, [@get(at)])
  }

  packed
}

fn PackedRanges.put(edit self, at: Size, ranges: [Range]) {
  proved require at <= @size and every range in ranges { fits(range, @width) }
  claim @width == old @width and @plain == (old @plain)[..at] + ranges + (old @plain)[at..]

  spec before = @bytes
  start = 2 * @width * at
  added = 2 * @width * ranges.size
  after = 2 * @width * (@size - at)
  @bytes.grow_by(added, 0)
  @bytes.copy_items(start, start + added, after)
  pack(ranges, @width, edit @bytes[start..start + added])
  proof packed_after_insert(before, @bytes, @width, @plain, at, ranges)
  @size += ranges.size
  @plain = proof_only(@plain[..at] + ranges + @plain[at..])
}

fn pack(ranges: [Range], width: Width, edit bytes: [u8]) {
  proved require bytes.size == 2 * width * ranges.size
  claim every at, range in ranges { has_range(bytes, 2 * width * at, width, range) }

  for at, range in ranges {
    invariant every done in 0..at { has_range(bytes, 2 * width * done, width, ranges[done]) }

    pack_end(range.low, width, edit bytes, 2 * width * at)
    pack_end(range.high, width, edit bytes, 2 * width * at + width)
  }
}

fn pack_end(end: Int, width: Width, edit bytes: [u8], at: Int) {
  proved require 0 <= at <= bytes.size - width
  claim has_code(bytes, at, width, code_of(end, width))
  claim every k in 0..bytes.size { at <= k < at + width or bytes[k] == (old bytes)[k] }

  code = u64.wrap(end.clamp(~greatest_in(width), greatest_in(width))).le_bytes()
  bytes[at..at + width].copy_from(code[..width])
}

pub fn PackedRanges.remove(edit self, start: Size, end: Size) {
  require start <= end <= @size
  claim @width == old @width and @plain == (old @plain)[..start] + (old @plain)[end..]

  spec before = @bytes
  @bytes.remove_range(2 * @width * start, 2 * @width * end)
  proof packed_after_removal(before, @bytes, @width, @plain, start, end)
  @size -= end - start
  @plain = proof_only(@plain[..start] + @plain[end..])
}

// Whether each value is in its range, of those from a position on. It tests them all, four at a
// time, since the processor can't predict where the first miss would be.
pub inline fn PackedRanges.hold(self, at: Size, values: [Int]) -> Bool {
  require values.size >= 1
  proved require at + values.size <= @size
  claim result == every k, value in values { @plain[at + k].has(value) }

  if values.size < 4 {
    padded = [values[0], values[min(1, values.size - 1)], values[values.size - 1], 0]
    return @misses_of_four(at, padded).trailing_zeros() >= values.size
  }

  last = values.size - 4
  var misses = @misses_of_four(at + last, values[last..]), first = 0
  while first < last {
    invariant (misses == 0)
      == every k, value in values { first <= k < last or @plain[at + k].has(value) }

    misses |= @misses_of_four(at + first, values[first..first + 4])
    first += 4
  }

  misses == 0
}

// Each value takes two to bring it within the width, and two against its range.
pub fn comparisons_to_hold(value_count: FieldCount) -> Int { 4 * value_count.round_up(4) }

// Returns a bit for each value that's outside its range. One that's too large for the width is as
// good as the largest that isn't.
inline fn PackedRanges.misses_of_four(self, at: Int, values: [Int]) -> u8 {
  require values.size == 4
  proved require 0 <= at < @size
  claim result < 16
  claim every k in 0..4 {
    if at + k < @size { ((result >> k) & 1 == 0) == @plain[at + k].has(values[k]) }
  }

  ends = @ends_of_four(at)
  var near = [0; 4]
  for k in 0..4 { near[k] = min(max(values[k], ~@greatest), @greatest) }

  outside(ends, near)
}

// Returns the lows of four ranges, and then their highs, as they're stored.
inline fn PackedRanges.ends_of_four(self, at: Int) -> [Int; 8] {
  proved require 0 <= at < @size
  claim every k in 0..4 {
    if at + k < @size {
      result[k] == code_of(@plain[at + k].low, @width)
        and result[4 + k] == code_of(@plain[at + k].high, @width)
    }
  }

  bytes = @bytes[2 * @width * at..][..64]
  var packed = [u8(0); 64], spread = [u8(0); 64], ends = [0; 8]
  for k in 0..64 { packed[k] = bytes[k] }
  for k in 0..64 { spread[k] = packed[@spread[k] & 63] }
  for k in 0..8 {
    ends[k] = Int.wrap(spread.load_le64(8 * k)) >> (64 - 8 * @width)
  }

  prove every k in 0..4 {
    if at + k < @size {
      ends[k] == code_of(@plain[at + k].low, @width)
        and ends[4 + k] == code_of(@plain[at + k].high, @width)
    }
  } by {
    range_is_packed(@bytes, @width, @plain, at + k)
    spread_gives_code(bytes, @spread, spread, @width, k, code_of(@plain[at + k].low, @width))
    spread_gives_code(bytes, @spread, spread, @width, 4 + k, code_of(@plain[at + k].high, @width))
  }

  ends
}

inline fn outside(ends: [Int; 8], values: [Int; 4]) -> u8 {
  claim result < 16
  claim every k in 0..4 {
    ((result >> k) & 1 == 0) == (ends[k] <= values[k] <= ends[4 + k])
  }

  var misses: u8 = 0
  for k in 0..4 {
    misses |= if (ends[k] > values[k]) | (values[k] > ends[4 + k]) { u8(1) << k } else { 0 }
  }

  misses
}
