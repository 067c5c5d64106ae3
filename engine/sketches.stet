// A quick test that rules out most of a leaf's rules at once. Each entry of a leaf has a sketch of
// its rule: four probes, each a range on one byte of the input's digest. An input that matches a
// rule always passes its sketch, and few others do.
part proofs/sketches

import masks
import ./digests { Digest, Lane, Scale, level_keeps_order, windows_per_lane }
import ./rules {
  Range, Rank, Rule, RuleTable, accepts, is_inside, is_listing, is_well_formed, meets,
}

pub const probes_per_sketch = 4

// A digest passes a probe if the byte that it picks is from low to low + width, going around from
// 255 to 0. The probes that cost least are the most worth having.
data Probe { pick: u8 = 0, low: u8 = 0, width: u8 = 255, cost: F64 = F64.infinity() }

// A leaf's entries are in four columns, one after another: their probes' picks, lows and widths,
// and their ranks.
pub const column_bytes = 4
pub const sketch_bytes = 3 * column_bytes
pub const entry_bytes = sketch_bytes + column_bytes

pub fn write_sketches(
  scale: Scale,
  table: RuleTable,
  cell: [Range],
  ranks: [Rank],
  edit out: [u8],
) {
  require out.size == ranks.size * sketch_bytes
  proved require scale.field_count == table.field_count and is_well_formed(cell, table.field_count)
  proved require is_listing(table.rules, cell, ranks)
  claim are_sketches(out, scale, table.rules, cell, ranks)

  stride = ranks.size * column_bytes
  for entry, rank in ranks {
    invariant every at in 0..4 * entry {
      admits(
        scale,
        cell,
        table.rules[ranks[at / 4]],
        out[at],
        out[stride + at],
        out[2 * stride + at],
      )
    }

    at = entry * column_bytes
    for number, probe in sketch(scale, table, rank, cell) {
      out[at + number] = probe.pick
      out[stride + at + number] = probe.low
      out[2 * stride + at + number] = probe.width
    }
  }
}

// Chooses the probes that let the least of the cell through. No field gets a second one while
// another that the rule limits has none, since rules often share a range in one field.
fn sketch(scale: Scale, table: RuleTable, rank: Rank, cell: [Range]) -> [Probe; probes_per_sketch] {
  spec rule = table.rules[rank]
  proved require scale.field_count == table.field_count and is_well_formed(cell, table.field_count)
  proved require rank < table.rules.size and meets(rule.box(), cell)
  claim every probe in result { probe.admits(scale, cell, rule) }

  var chosen = [Probe {}; probes_per_sketch]
  for lane in scale.lanes {
    field = scale.fields[lane]
    extent = scale.scaled(lane, cell[field])
    whole = scale.scaled(lane, table.range_in(rank, field, cell[field]))
    range = Range(max(whole.low, extent.low), min(whole.high, extent.high))
    if range == extent { continue }

    proof levels_overlap(scale, lane, rule.range_in(field, cell[field]), cell[field])
    var probes = [Probe {}; windows_per_lane], best = 0
    for window in 0..windows_per_lane {
      invariant every probe in probes { probe.admits(scale, cell, rule) }

      probe = Probe.new(lane, window, scale.shifts[window][lane], range, extent)
      prove probe.admits(scale, cell, rule)
      probes[window] = probe
      if probes[window].cost < probes[best].cost { best = window }
    }

    // Of the field's other windows, the finest comes first, since it's truest to the range's ends.
    offer(edit chosen, probes[best])
    var turn = 1.0
    for window, probe in probes {
      if window == best
          or probe.width == 255
          or probe.cost + turn >= chosen[probes_per_sketch - 1].cost {
        continue
      }

      offer(edit chosen, Probe { ..probe, cost: probe.cost + turn })
      turn += 1.0
    }
  }

  chosen
}

// Returns the probe for a range in one window, or one that lets everything through if it couldn't
// rule out any of the extent.
inline fn Probe.new(
  lane: Lane,
  window: Int,
  shift: digests.KeyShift,
  range: Range,
  extent: Range,
) -> Probe {
  proved require 0 <= window < windows_per_lane
    and extent.low <= range.low <= range.high <= extent.high
  proved require extent.high - extent.low < 1 << 32
  claim result.width == 255
    or (result.pick == 4 * lane + window
      and is_span(result.low, result.width, range.low, range.high, shift))

  (low, high) = (range.low >> Int(shift), range.high >> Int(shift))
  room = min((extent.high >> Int(shift)) - (extent.low >> Int(shift)), 255)
  width = high - low
  if width >= room { return Probe {} }

  Probe {
    pick: u8(lane * windows_per_lane + window),
    low: u8.wrap(low),
    width: u8(width),
    cost: F64(width + 1) / F64(room + 1),
  }
}

// Keeps the best probes, in order.
inline fn offer(edit probes: [Probe; probes_per_sketch], probe: Probe) {
  claim every held in probes {
    identical(held, probe) or any before in old probes { identical(held, before) }
  }

  var carried = probe
  for edit held in probes {
    if carried.cost < held.cost { swap(edit carried, edit held) }
  }
}

// Sketches are tested a block at a time, and a block is two vectors.
pub const block_size = 32
const vector_size = 16

// A stretch of a leaf's entries. It's read whole, though only the first `size` are the leaf's, and
// that may be none of them. `stride` is the distance from one column to the next.
pub data Block { bytes: [u8], stride: Size, size: i32 }

pub inline fn Block.rank(self, entry: Size) -> Rank {
  proved require @is_whole() and entry < block_size
  claim result == @rank_at(entry)

  @bytes.load_le32(3 * @stride + entry * column_bytes)
}

// Returns four bytes for each entry in one half of the block, which are all 0 if the digest passes.
inline fn Block.misses(self, digest: Digest, half: Size) -> [u8; 64] {
  proved require @is_whole() and half < 2
  claim every k in 0..vector_size {
    (result.load_le32(4 * k) == 0) == @lets_through(digest, vector_size * half + k)
  }

  var misses = [u8(0); 64]
  for k in 0..64 {
    at = 64 * half + k
    above_low = digest[@bytes[at] & 63] -% @bytes[@stride + at]
    misses[k] = above_low.saturating_sub(@bytes[2 * @stride + at])
  }

  misses
}

// Returns a bit for each entry that the digest passes.
pub inline fn Block.passed(self, digest: Digest) -> u32 {
  proved require @is_whole()
  claim every k in 0..block_size { has_bit32(result, k) == @passes(digest, k) }

  u32(@passed_in(digest, 0)) | (u32(@passed_in(digest, 1)) << vector_size)
}

inline fn Block.passed_in(self, digest: Digest, half: Size) -> u16 {
  proved require @is_whole() and half < 2
  claim every k in 0..vector_size {
    has_bit(u64(result), k) == @passes(digest, vector_size * half + k)
  }

  misses = @misses(digest, half)
  first = vector_size * half
  masks.bitmask_x16(k => (misses.load_le32(4 * k) == 0) & (i32(first + k) < @size))
}

// The lowest of the ranks that have passed, in each lane of a vector.
pub type Lowest = [Rank; vector_size]

pub inline fn Block.sift(self, digest: Digest, edit lowest: Lowest) {
  proved require @is_whole()
  claim every k in 0..vector_size {
    lowest[k] == min((old lowest)[k], min(@offered(digest, k), @offered(digest, vector_size + k)))
  }

  @sift_half(digest, 0, edit lowest)
  @sift_half(digest, 1, edit lowest)
}

inline fn Block.sift_half(self, digest: Digest, half: Size, edit lowest: Lowest) {
  proved require @is_whole() and half < 2
  claim every k in 0..vector_size {
    lowest[k] == min((old lowest)[k], @offered(digest, vector_size * half + k))
  }

  misses = @misses(digest, half)
  first = vector_size * half

  // Calling `rank` for each lane would keep the loop below from being vectorized.
  var bytes = [u8(0); 64], ranks = [u32(0); vector_size]
  for k in 0..64 { bytes[k] = @bytes[3 * @stride + 64 * half + k] }
  for k in 0..vector_size { ranks[k] = bytes.load_le32(4 * k) }
  for k in 0..vector_size {
    is_passed = (misses.load_le32(4 * k) == 0) & (i32(first + k) < @size)
    lowest[k] = if is_passed { min(lowest[k], ranks[k]) } else { lowest[k] }
  }
}

// The claims above are written in terms of these definitions, which are never compiled.

// Whether these are three columns of sketches, and none turns away an input of the cell that its
// rule matches. `sketch_lets_through` proves that this is what it means.
pub spec fn are_sketches(
  bytes: [u8],
  scale: Scale,
  rules: [Rule],
  cell: [Range],
  ranks: [Rank],
) -> Bool {
  opaque
  stride = 4 * ranks.size
  bytes.size == 3 * stride and every at in 0..stride {
    ranks[at / 4] < rules.size
      and admits(
        scale,
        cell,
        rules[ranks[at / 4]],
        bytes[at],
        bytes[stride + at],
        bytes[2 * stride + at],
      )
  }
}

pub spec fn passes_probe(digest: Digest, pick: u8, low: u8, width: u8) -> Bool {
  digest[pick & 63] -% low <= width
}

pub spec fn passes_sketch(digest: Digest, bytes: [u8], stride: Int, entry: Int) -> Bool {
  opaque
  0 <= entry
    and 0 <= stride
    and 2 * stride + 4 * entry + 4 <= bytes.size
    and every at in 4 * entry..4 * entry + 4 {
      passes_probe(digest, bytes[at], bytes[stride + at], bytes[2 * stride + at])
    }
}

pub spec fn Block.is_whole(self) -> Bool { @bytes.size == 3 * @stride + block_size * column_bytes }

pub spec fn Block.rank_at(self, entry: Int) -> Rank {
  require @is_whole() and 0 <= entry < block_size

  @bytes.load_le32(3 * @stride + 4 * entry)
}

pub spec fn Block.passes(self, digest: Digest, entry: Int) -> Bool {
  entry < @size and @lets_through(digest, entry)
}

// An entry's rank if the digest passes it, and otherwise one that comes after every rule's.
pub spec fn Block.offered(self, digest: Digest, entry: Int) -> Rank {
  require @is_whole() and 0 <= entry < block_size

  if @passes(digest, entry) { @rank_at(entry) } else { u32.max_value() }
}
