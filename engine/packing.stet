// A list of ranges that gives each end only as many bytes as the largest needs. That keeps more of
// the rules in the processor's cache, and makes room for their sketches.
import ./rules { Range }

// How many bytes an end takes.
pub type Width = Int where 1 <= it <= 8

// A test reads 64 bytes from the start of any range, so this many follow the last.
const spare_bytes = 64

// A width's least number stands for the least Int, as a low end, and its greatest for the greatest,
// as a high end. Every other end is strictly between them, unless the width is a whole Int's.
pub type PackedRanges {
  pub readonly width: Width,
  pub readonly size: Size = 0,
  bytes: List<u8>,
  greatest: Int,
  // Moves four ranges' lows, and then their highs, each to the top of eight bytes.
  spread: [u8; 64],
}

pub fn width_for(ranges: [Range]) -> Width {
  var least = 0, most = 0
  for range in ranges {
    low = range.low * Int(range.low != Int.min_value())
    high = range.high * Int(range.high != Int.max_value())
    (least, most) = (min(least, min(low, high)), max(most, max(low, high)))
  }

  for width in 1..8 {
    if -greatest_in(width) <= least and most < greatest_in(width) { return width }
  }

  8
}

fn greatest_in(width: Width) -> Int { Int.max_value() >> (64 - 8 * width) }

pub fn PackedRanges.new(width: Width, capacity: Size) -> PackedRanges {
  claim result.size == 0

  var spread = [u8(0); 64]
  for lane in 0..8 {
    end = 2 * (lane % 4) + lane / 4
    for byte in 0..width { spread[8 * lane + 8 - width + byte] = u8(end * width + byte) }
  }

  var bytes = List<u8>()
  bytes.reserve_exact(capacity * 2 * width + spare_bytes)
  bytes.grow_by(spare_bytes, 0)
  PackedRanges { width, bytes, greatest: greatest_in(width), spread }
}

pub inline fn PackedRanges.get(self, at: Int) -> Range {
  require 0 <= at < @size

  bytes = @bytes[2 * @width * at..][..16]
  unused = 64 - 8 * @width
  low = Int.wrap(bytes.load_le64(0) <<% unused) >> unused
  high = Int.wrap(bytes.load_le64(@width) <<% unused) >> unused

  // These are sums and not choices, since the processor can't predict which ranges are open.
  beyond = Int.max_value() - @greatest
  Range(low - beyond * Int(low == ~@greatest), high + beyond * Int(high == @greatest))
}

// Widens all the ends first, if the new ones need it.
pub fn PackedRanges.insert(edit self, at: Size, ranges: [Range]) {
  require at <= @size
  claim @size == old @size + ranges.size

  width = width_for(ranges)
  if width > @width {
    var wider = PackedRanges.new(width, @size + ranges.size)
    for each in 0..@size { wider.put(each, [@get(each)]) }
    self = wider
  }

  @put(at, ranges)
}

fn PackedRanges.put(edit self, at: Size, ranges: [Range]) {
  claim @size == old @size + ranges.size

  start = 2 * @width * at
  added = 2 * @width * ranges.size
  after = 2 * @width * (@size - at)
  @bytes.grow_by(added, 0)
  @bytes.copy_items(start, start + added, after)
  for number, range in ranges {
    for side, end in [range.low, range.high] {
      code = u64.wrap(end.clamp(~@greatest, @greatest)).le_bytes()
      @bytes[start + (2 * number + side) * @width..][..@width].copy_from(code[..@width])
    }
  }

  @size += ranges.size
}

pub fn PackedRanges.remove(edit self, start: Size, end: Size) {
  require start <= end <= @size
  claim @size == old @size - (end - start)

  @bytes.remove_range(2 * @width * start, 2 * @width * end)
  @size -= end - start
}

// Whether each value is in its range, of those from a position on. It tests them all, four at a
// time, since the processor can't predict where the first miss would be.
pub inline fn PackedRanges.hold(self, at: Size, values: [Int]) -> Bool {
  require values.size >= 1

  step = 2 * @width
  bytes = @bytes[step * at..]
  if values.size < 4 {
    padded = [values[0], values[min(1, values.size - 1)], values[values.size - 1], 0]
    return @misses_of_four(bytes, padded).trailing_zeros() >= values.size
  }

  last = values.size - 4
  var misses = @misses_of_four(bytes[step * last..], values[last..]), first = 0
  while first < last {
    misses |= @misses_of_four(bytes[step * first..], values[first..first + 4])
    first += 4
  }

  misses == 0
}

// Each value takes two to bring it within the width, and two against its range.
pub fn comparisons_to_hold(value_count: Int) -> Int { 4 * value_count.round_up(4) }

// Returns a bit for each value that's outside its range. One that's too large for the width is as
// good as the largest that isn't.
inline fn PackedRanges.misses_of_four(self, bytes: [u8], values: [Int]) -> u8 {
  require values.size == 4, bytes.size >= 64

  var packed = [u8(0); 64], spread = [u8(0); 64], ends = [0; 8], near = [0; 4]
  for k in 0..64 { packed[k] = bytes[k] }
  for k in 0..64 { spread[k] = packed[@spread[k] & 63] }
  for k in 0..8 {
    ends[k] = Int.wrap(spread.load_le64(8 * k)) >> (64 - 8 * @width)
  }

  for k in 0..4 { near[k] = min(max(values[k], ~@greatest), @greatest) }
  var misses: u8 = 0
  for k in 0..4 {
    misses |= if (ends[k] > near[k]) | (near[k] > ends[4 + k]) { u8(1) << k } else { 0 }
  }

  misses
}
