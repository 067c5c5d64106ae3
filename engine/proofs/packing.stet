// What the bytes of packed ranges mean, and why reading them gives back the ranges.
part of packing

// Whether a range can be read back from ends of this width.
spec fn fits(range: Range, width: Width) -> Bool {
  width == 8
    or ((range.low == Int.min_value() or ~greatest_in(width) < range.low < greatest_in(width))
      and (range.high == Int.max_value() or ~greatest_in(width) < range.high < greatest_in(width)))
}

spec fn code_of(end: Int, width: Width) -> Int {
  min(max(end, ~greatest_in(width)), greatest_in(width))
}

spec fn has_code(bytes: [u8], at: Int, width: Width, code: Int) -> Bool {
  0 <= at <= bytes.size - width
    and every k in 0..width { bytes[at + k] == byte_of(u64.wrap(code), k) }
}

spec fn has_range(bytes: [u8], at: Int, width: Width, range: Range) -> Bool {
  opaque
  has_code(bytes, at, width, code_of(range.low, width))
    and has_code(bytes, at + width, width, code_of(range.high, width))
}

spec fn is_packed(bytes: [u8], width: Width, ranges: [Range]) -> Bool {
  opaque
  every at, range in ranges {
    fits(range, width) and has_range(bytes, 2 * width * at, width, range)
  }
}

// The byte of four packed ranges that belongs at one position once they're spread.
spec fn source_of(at: Int, width: Width) -> Int {
  (2 * (at / 8 % 4) + at / 32) * width + at % 8 - (8 - width)
}

spec fn is_spread(spread: [u8; 64], width: Width) -> Bool {
  opaque
  every at in 0..64 { at % 8 < 8 - width or spread[at] == source_of(at, width) }
}

proof fn range_is_packed(bytes: [u8], width: Width, ranges: [Range], at: Int) {
  require is_packed(bytes, width, ranges), 0 <= at < ranges.size
  claim fits(ranges[at], width)
  claim has_code(bytes, 2 * width * at, width, code_of(ranges[at].low, width))
  claim has_code(bytes, 2 * width * at + width, width, code_of(ranges[at].high, width))
}

proof fn range_moves(before: [u8], from: Int, after: [u8], to: Int, width: Width, range: Range) {
  require has_range(before, from, width, range)
  require 0 <= from <= before.size - 2 * width, 0 <= to <= after.size - 2 * width
  require every k in 0..2 * width { after[to + k] == before[from + k] }
  claim has_range(after, to, width, range)
}

proof fn packed_after_insert(
  before: [u8],
  after: [u8],
  width: Width,
  plain: [Range],
  at: Int,
  added: [Range],
) {
  spec start = 2 * width * at
  spec gap = 2 * width * added.size

  require is_packed(before, width, plain), 0 <= at <= plain.size
  require before.size >= 2 * width * plain.size, after.size == before.size + gap
  require every k in 0..start { after[k] == before[k] }
  require every k in start..2 * width * plain.size { after[k + gap] == before[k] }
  require every k, range in added {
    fits(range, width) and has_range(after[start..start + gap], 2 * width * k, width, range)
  }

  claim is_packed(after, width, plain[..at] + added + plain[at..])

  all = plain[..at] + added + plain[at..]
  prove every k in 0..all.size {
    fits(all[k], width) and has_range(after, 2 * width * k, width, all[k])
  } by {
    if k < at {
      range_moves(before, 2 * width * k, after, 2 * width * k, width, plain[k])
    } else if k < at + added.size {} else {
      was = k - added.size
      range_moves(before, 2 * width * was, after, 2 * width * k, width, plain[was])
    }
  }
}

proof fn packed_after_removal(
  before: [u8],
  after: [u8],
  width: Width,
  plain: [Range],
  start: Int,
  end: Int,
) {
  require is_packed(before, width, plain), 0 <= start <= end <= plain.size
  require before.size >= 2 * width * plain.size
  require after == before[..2 * width * start] + before[2 * width * end..]
  claim is_packed(after, width, plain[..start] + plain[end..])

  rest = plain[..start] + plain[end..]
  prove every k in 0..rest.size {
    fits(rest[k], width) and has_range(after, 2 * width * k, width, rest[k])
  }
}

proof fn low_bytes_give_code(bytes: [u8], at: Int, width: Width, code: Int) {
  require has_code(bytes, at, width, code), at + 8 <= bytes.size
  require ~greatest_in(width) <= code <= greatest_in(width)
  claim Int.wrap(bytes.load_le64(at) <<% (64 - 8 * width)) >> (64 - 8 * width) == code

  word = bytes.load_le64(at)
  low_bytes_of_word(word, width, code)
}

proof fn low_bytes_of_word(word: u64, width: Width, code: Int) {
  require every k in 0..8 { k >= width or byte_of(word, k) == byte_of(u64.wrap(code), k) }
  require ~greatest_in(width) <= code <= greatest_in(width)
  claim Int.wrap(word <<% (64 - 8 * width)) >> (64 - 8 * width) == code by bits
}

proof fn high_bytes_of_word(word: u64, width: Width, code: Int) {
  require every k in 0..8 {
    k < 8 - width or byte_of(word, k) == byte_of(u64.wrap(code), k - (8 - width))
  }

  require ~greatest_in(width) <= code <= greatest_in(width)
  claim Int.wrap(word) >> (64 - 8 * width) == code by bits
}

proof fn spread_gives_code(
  bytes: [u8],
  sources: [u8; 64],
  spread: [u8; 64],
  width: Width,
  lane: Int,
  code: Int,
) {
  spec start = (2 * (lane % 4) + lane / 4) * width

  require 0 <= lane < 8, bytes.size == 64, is_spread(sources, width)
  require every k in 0..64 { spread[k] == bytes[sources[k] & 63] }
  require has_code(bytes, start, width, code), ~greatest_in(width) <= code <= greatest_in(width)

  claim Int.wrap(spread.load_le64(8 * lane)) >> (64 - 8 * width) == code

  loaded_word_has_bytes(spread, 8 * lane)
  word = spread.load_le64(8 * lane)
  prove every k in 8 - width..8 {
    byte_of(word, k) == byte_of(u64.wrap(code), k - (8 - width))
  } by {
    prove sources[8 * lane + k] == start + k - (8 - width)
  }

  high_bytes_of_word(word, width, code)
}
