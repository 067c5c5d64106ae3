// A quick test that rules out most of a leaf's rules at once. Each entry of a leaf has a sketch of
// its rule: four probes, each a range on one byte of the input's digest. An input that matches a
// rule always passes its sketch, and few others do.
import masks
import ./digests { Digest, Scale, windows_per_lane }
import ./rules { Range, Rank, RuleTable }

pub const probes_per_sketch = 4

// A digest passes a probe if the byte that it picks is from low to low + width, going around from
// 255 to 0. The probes that cost least are the most worth having.
data Probe { pick: u8 = 0, low: u8 = 0, width: u8 = 255, cost: F64 = F64.infinity() }

// A leaf's entries are in four columns, one after another: their probes' picks, lows and widths,
// and their ranks.
pub const column_bytes = 4
pub const entry_bytes = 4 * column_bytes

pub fn write_entries(scale: Scale, table: RuleTable, cell: [Range], ranks: [Rank], edit out: [u8]) {
  require out.size == ranks.size * entry_bytes

  stride = ranks.size * column_bytes
  for entry, rank in ranks {
    at = entry * column_bytes
    for number, probe in sketch(scale, table, rank, cell) {
      out[at + number] = probe.pick
      out[stride + at + number] = probe.low
      out[2 * stride + at + number] = probe.width
    }

    out.store_le32(3 * stride + at, rank)
  }
}

// Chooses the probes that let the least of the cell through. No field gets a second one while
// another that the rule limits has none, since rules often share a range in one field.
fn sketch(scale: Scale, table: RuleTable, rank: Rank, cell: [Range]) -> [Probe; probes_per_sketch] {
  var chosen = [Probe {}; probes_per_sketch]
  for lane in scale.lanes {
    field = scale.fields[lane]
    extent = scale.scaled(lane, cell[field])
    whole = scale.scaled(lane, table.range(rank, field))
    range = Range(max(whole.low, extent.low), min(whole.high, extent.high))
    if range == extent { continue }

    var probes = [Probe {}; windows_per_lane], best = 0
    for window in 0..windows_per_lane {
      shift = Int(scale.shifts[window][lane])
      width = (range.high >> shift) - (range.low >> shift)
      room = min((extent.high >> shift) - (extent.low >> shift), 255)
      if width >= room { continue }
      probes[window] = Probe {
        pick: u8(lane * windows_per_lane + window),
        low: u8.wrap(range.low >> shift),
        width: u8(width),
        cost: F64(width + 1) / F64(room + 1),
      }

      if probes[window].cost < probes[best].cost { best = window }
    }

    // Of the field's other windows, the finest comes first, since it's truest to the range's ends.
    offer(edit chosen, probes[best])
    var turn = 1.0
    for window, probe in probes {
      if window == best
          or probe.width == 255
          or probe.cost + turn >= chosen[probes_per_sketch - 1].cost {
        continue
      }

      offer(edit chosen, Probe { ..probe, cost: probe.cost + turn })
      turn += 1.0
    }
  }

  chosen
}

// Keeps the best probes, in order.
inline fn offer(edit probes: [Probe], probe: Probe) {
  var carried = probe
  for edit held in probes {
    if carried.cost < held.cost { swap(edit carried, edit held) }
  }
}

// Sketches are tested a block at a time, and a block is two vectors.
pub const block_size = 32
const vector_size = 16

// A stretch of a leaf's entries. It's read whole, though only the first `size` are the leaf's, and
// that may be none of them. `stride` is the distance from one column to the next.
pub data Block { bytes: [u8], stride: Size, size: i32 }

pub inline fn Block.rank(self, entry: Size) -> Rank {
  @bytes.load_le32(3 * @stride + entry * column_bytes)
}

// Returns four bytes for each entry in one half of the block, which are all 0 if the digest passes.
inline fn Block.misses(self, digest: Digest, half: Size) -> [u8; 64] {
  var misses = [u8(0); 64]
  for k in 0..64 {
    at = 64 * half + k
    above_low = digest[@bytes[at] & 63] -% @bytes[@stride + at]
    misses[k] = above_low.saturating_sub(@bytes[2 * @stride + at])
  }

  misses
}

// Returns a bit for each entry that the digest passes.
pub inline fn Block.passed(self, digest: Digest) -> u32 {
  var passed: u32 = 0
  for half in 0..2 {
    misses = @misses(digest, half)
    first = vector_size * half
    bits = masks.bitmask_x16(k => (misses.load_le32(4 * k) == 0) & (i32(first + k) < @size))
    passed |= u32(bits) << first
  }

  passed
}

// The lowest of the ranks that have passed, in each lane of a vector.
pub type Lowest = [Rank; vector_size]

pub inline fn Block.sift(self, digest: Digest, edit lowest: Lowest) {
  for half in 0..2 {
    misses = @misses(digest, half)
    first = vector_size * half

    // Calling `rank` for each lane would keep the loop below from being vectorized.
    var bytes = [u8(0); 64], ranks = [u32(0); vector_size]
    for k in 0..64 { bytes[k] = @bytes[3 * @stride + 64 * half + k] }
    for k in 0..vector_size { ranks[k] = bytes.load_le32(4 * k) }
    for k in 0..vector_size {
      is_passed = (misses.load_le32(4 * k) == 0) & (i32(first + k) < @size)
      lowest[k] = if is_passed { min(lowest[k], ranks[k]) } else { lowest[k] }
    }
  }
}
