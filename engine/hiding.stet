// Within a cell, a rule is hidden if one that comes before it matches every input that it does. It
// can't win there, so the cell's leaf doesn't need it.
import masks
import ./rules { Range, Rank, RuleTable, is_inside }

// Comparing every pair would take quadratic time in a crowded cell, so only this many of its first
// rules get to hide others. The rest get their turn once the cell has been cut smaller.
const max_hiders = 32

// Leaves out hidden rules. The ranks have to be in rising order, and to overlap the cell.
pub simd fn visible(table: RuleTable, cell: [Range], ranks: [Rank]) -> List<Rank> {
  claim result.size <= ranks.size

  // For any input in the cell, a rule that matches is kept, or else an earlier one that matches is.
  claim every input: [Int] {
    if ranks.is_sorted() and is_inside(input, cell) and cell.size == table.field_count {
      every rank in ranks { is_answered(table, result, rank, input) }
    }
  }

  var kept = List<Rank>(), columns = List.filled(cell.size, Ends {})
  var ranges = copy cell, upper = copy cell
  for done, rank in ranks {
    invariant every above in kept { ranks[..done].has(above) }
    invariant every input: [Int] {
      if ranks.is_sorted() and is_inside(input, cell) and cell.size == table.field_count {
        every earlier in ranks[..done] { is_answered(table, kept, earlier, input) }
      }
    }

    table.read(rank, edit ranges)
    above = first_around(columns, ranges, cell)
    if above < min(kept.size, max_hiders) {
      table.read(kept[above], edit upper)
      if hides(upper, ranges, cell) { continue }
    }

    if kept.size < max_hiders { note_ends(edit columns, kept.size, ranges) }
    kept.push(rank)
    if hides(ranges, cell, cell) { break }  // It fills the cell, so it hides all that follow.
  }

  kept
}

// The ends of each hider's range in one field.
data Ends {
  lows: [Int; max_hiders] = [Int.max_value(); max_hiders],
  highs: [Int; max_hiders] = [Int.min_value(); max_hiders],
}

fn note_ends(edit columns: [Ends], hider: Size, ranges: [Range]) {
  for field, edit ends in columns {
    ends.lows[hider] = ranges[field].low
    ends.highs[hider] = ranges[field].high
  }
}

// Tests all the hiders at once, and returns the first that seems to hide a rule, or else
// max_hiders. That's only a suggestion, and `hides` decides.
inline fn first_around(columns: [Ends], ranges: [Range], cell: [Range]) -> Size {
  var ruled_out: u32 = 0
  for field, ends in columns {
    low = max(ranges[field].low, cell[field].low)
    high = min(ranges[field].high, cell[field].high)
    for half in 0..2 {
      first = 16 * half
      misses = masks.bitmask_x16(k => ends.lows[first + k] > low)
        | masks.bitmask_x16(k => high > ends.highs[first + k])
      ruled_out |= u32(misses) << first
    }

    if ruled_out == u32.max_value() { break }
  }

  (~ruled_out).trailing_zeros()
}

// Whether the part of `lower` that's in the cell is all inside `upper`.
fn hides(upper: [Range], lower: [Range], cell: [Range]) -> Bool {
  require upper.size == cell.size, lower.size == cell.size
  claim every input: [Int] {
    if result and is_inside(input, cell) and is_inside(input, lower) { is_inside(input, upper) }
  }

  for field, extent in cell {
    if upper[field].low > max(lower[field].low, extent.low) { return false }
    if upper[field].high < min(lower[field].high, extent.high) { return false }
  }

  true
}

spec fn is_answered(table: RuleTable, kept: [Rank], rank: Rank, input: [Int]) -> Bool {
  not table.accepts(rank, input)
    or any above in kept { above <= rank and table.accepts(above, input) }
}
