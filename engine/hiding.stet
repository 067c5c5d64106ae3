// Within a cell, a rule is hidden if one that comes before it matches every input that it does. It
// can't win there, so the cell's leaf doesn't need it.
import masks
import ./fields { overlap }
import ./rules { Range, Rank, Rule, RuleTable, accepts, is_inside, is_listing }

// Comparing every pair would take quadratic time in a crowded cell, so only this many of its first
// rules get to hide others. The rest get their turn once the cell has been cut smaller.
const max_hiders = 32

// Leaves out hidden rules.
pub simd fn visible(table: RuleTable, cell: [Range], ranks: [Rank]) -> List<Rank> {
  proved require cell.size == table.field_count and is_listing(table.rules, cell, ranks)
  claim result.size <= ranks.size and is_listing(table.rules, cell, result)
  claim stand_in_for(table.rules, cell, result, ranks) and is_cuttable(table.rules, cell, result)

  var kept = List<Rank>(), columns = List.filled(cell.size, Ends {})
  var ranges = copy cell, upper = copy cell
  for done, rank in ranks {
    invariant every above in kept { ranks[..done].has(above) }
    invariant is_listing(table.rules, cell, kept)
    invariant kept.is_empty() or has_edge_in(table.rules[kept[0]], cell)
    invariant every input: [Int] {
      if is_inside(input, cell) {
        every earlier in ranks[..done] { is_answered(table.rules, kept, earlier, input) }
      }
    }

    table.read(rank, edit ranges)
    above = first_around(columns, ranges, cell)
    if above < min(kept.size, max_hiders) {
      table.read(kept[above], edit upper)
      if hides(upper, ranges, cell) { continue }
    }

    // A rule that has lists doesn't fill its box, so it hides nothing.
    is_solid = not table.has_lists(rank)
    if is_solid and kept.size < max_hiders { note_ends(edit columns, kept.size, ranges) }
    kept.push(rank)

    // It fills the cell, so it hides all that follow.
    if is_solid and hides(ranges, cell, cell) { break }
  }

  kept
}

// The ends of each hider's range in one field.
data Ends {
  lows: [Int; max_hiders] = [Int.max_value(); max_hiders],
  highs: [Int; max_hiders] = [Int.min_value(); max_hiders],
}

fn note_ends(edit columns: [Ends], hider: Size, ranges: [Range]) {
  require hider < max_hiders, ranges.size == columns.size

  for field, edit ends in columns {
    ends.lows[hider] = ranges[field].low
    ends.highs[hider] = ranges[field].high
  }
}

// Tests all the hiders at once, and returns the first that seems to hide a rule, or else
// max_hiders. That's only a suggestion, and `hides` decides.
inline fn first_around(columns: [Ends], ranges: [Range], cell: [Range]) -> Size {
  var ruled_out: u32 = 0
  for field, ends in columns {
    low = max(ranges[field].low, cell[field].low)
    high = min(ranges[field].high, cell[field].high)
    for half in 0..2 {
      first = 16 * half
      misses = masks.bitmask_x16(k => ends.lows[first + k] > low)
        | masks.bitmask_x16(k => high > ends.highs[first + k])
      ruled_out |= u32(misses) << first
    }

    if ruled_out == u32.max_value() { break }
  }

  (~ruled_out).trailing_zeros()
}

// Whether the part of `lower` that's in the cell is all inside `upper`.
fn hides(upper: [Range], lower: [Range], cell: [Range]) -> Bool {
  require upper.size == cell.size, lower.size == cell.size
  claim every input: [Int] {
    if result and is_inside(input, cell) and is_inside(input, lower) { is_inside(input, upper) }
  }

  claim result or any field, range in upper { is_edged(range, cell[field]) }

  for field, extent in cell {
    if upper[field].low > max(lower[field].low, extent.low) { return false }
    if upper[field].high < min(lower[field].high, extent.high) { return false }
  }

  true
}

// Whether a rule either doesn't match an input, or is kept, or comes after a match that's kept.
pub spec fn is_answered(rules: [Rule], kept: [Rank], rank: Int, input: [Int]) -> Bool {
  not accepts(rules, rank, input)
    or any above in kept { above <= rank and accepts(rules, above, input) }
}

// Whether some of the rules can stand in for them all, for any input in a cell.
pub spec fn stand_in_for(rules: [Rule], cell: [Range], kept: [Rank], ranks: [Rank]) -> Bool {
  (every rank in kept { ranks.has(rank) }) and every input: [Int] {
    if is_inside(input, cell) {
      every rank in ranks { is_answered(rules, kept, rank, input) }
    }
  }
}

// Whether the first rule leaves part of the cell to any that follow, so that a cut can part them.
pub spec fn is_cuttable(rules: [Rule], cell: [Range], ranks: [Rank]) -> Bool {
  ranks.size <= 1 or (ranks[0] < rules.size and has_edge_in(rules[ranks[0]], cell))
}

pub spec fn has_edge_in(rule: Rule, cell: [Range]) -> Bool {
  rule.box().size == cell.size and any field, extent in cell { is_edged_in(rule, field, extent) }
}

pub spec fn is_edged_in(rule: Rule, field: Int, extent: Range) -> Bool {
  if not 0 <= field < rule.box().size { return false }
  list = rule.lists()[field]
  if list.size == 0 { return is_edged(rule.box()[field], extent) }
  any range in list { overlap(range, extent) and is_edged(range, extent) }
}

// Whether a range starts or stops within an extent that it overlaps.
pub spec fn is_edged(range: Range, extent: Range) -> Bool {
  range.low > extent.low or range.high < extent.high
}
