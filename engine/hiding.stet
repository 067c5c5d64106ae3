// Within a cell, a rule is hidden if one that comes before it matches every input that it does. It
// can't win there, so the cell's leaf doesn't need it.
import ./rules { Range, Rank, RuleTable }

// Comparing every pair would take quadratic time in a crowded cell, so only this many of its first
// rules get to hide others. The rest get their turn once the cell has been cut smaller.
const max_hiders = 32

// Leaves out hidden rules. The ranks have to be in rising order, and to overlap the cell.
pub fn visible(table: RuleTable, cell: [Range], ranks: [Rank]) -> List<Rank> {
  claim result.size <= ranks.size

  // For any input in the cell, a rule that matches is kept, or else an earlier one that matches is.
  claim every input: [Int] {
    if ranks.is_sorted() and is_inside(input, cell) and cell.size == table.field_count {
      every rank in ranks { is_answered(table, result, rank, input) }
    }
  }

  var kept = List<Rank>()
  for done, rank in ranks {
    invariant every above in kept { ranks[..done].has(above) }
    invariant every input: [Int] {
      if ranks.is_sorted() and is_inside(input, cell) and cell.size == table.field_count {
        every earlier in ranks[..done] { is_answered(table, kept, earlier, input) }
      }
    }

    ranges = table.ranges_of(rank)
    if kept.first_items(max_hiders).any(above => hides(table.ranges_of(above), ranges, cell)) {
      continue
    }

    kept.push(rank)
    if hides(ranges, cell, cell) { break }  // It fills the cell, so it hides all that follow.
  }

  kept
}

// Whether the part of `lower` that's in the cell is all inside `upper`.
fn hides(upper: [Range], lower: [Range], cell: [Range]) -> Bool {
  require upper.size == cell.size, lower.size == cell.size
  claim every input: [Int] {
    if result and is_inside(input, cell) and is_inside(input, lower) { is_inside(input, upper) }
  }

  for field, extent in cell {
    if upper[field].low > max(lower[field].low, extent.low) { return false }
    if upper[field].high < min(lower[field].high, extent.high) { return false }
  }

  true
}

spec fn is_inside(input: [Int], box: [Range]) -> Bool {
  input.size == box.size
    and every field, value in input { box[field].low <= value <= box[field].high }
}

spec fn is_answered(table: RuleTable, kept: [Rank], rank: Rank, input: [Int]) -> Bool {
  not table.accepts(rank, input)
    or any above in kept { above <= rank and table.accepts(above, input) }
}
