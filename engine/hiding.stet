// Within a cell, a rule is hidden if one that comes before it matches every input that it does. It
// can't win there, so the cell's leaf doesn't need it.
part proofs/hiding

import masks
import ./boxes { box_hides, is_edged }
import ./fields { has_all, overlap, overlapping }
import ./lists { is_in_lists }
import ./rules { Range, Rank, Rule, RuleTable, accepts, is_inside, is_listing }

// Comparing every pair would take quadratic time in a crowded cell, so only this many of its first
// rules get to hide others. The rest get their turn once the cell has been cut smaller.
const max_hiders = 32

// If a list has more ranges than this in a cell, it's only hidden where its hull would be.
// Otherwise each cell could take as long as the lists in the fields that haven't been cut.
const most_compared = 64

// Leaves out hidden rules, and any whose lists miss the cell.
pub simd fn visible(table: RuleTable, cell: [Range], ranks: [Rank]) -> List<Rank> {
  proved require cell.size == table.field_count and is_listing(table.rules, cell, ranks)
  claim result.size <= ranks.size and is_listing(table.rules, cell, result)
  claim stand_in_for(table.rules, cell, result, ranks) and is_cuttable(table.rules, cell, result)

  var kept = List<Rank>(), columns = List.filled(cell.size, Ends {})
  var ranges = copy cell, upper = copy cell
  for done, rank in ranks {
    invariant every above in kept { ranks[..done].has(above) }
    invariant kept.is_empty() or has_edge_in(table.rules[kept[0]], cell)
    invariant every input: [Int] {
      if is_inside(input, cell) {
        every earlier in ranks[..done] { is_answered(table.rules, kept, earlier, input) }
      }
    }

    table.read(rank, edit ranges)
    shape = if table.has_lists(rank) { narrow(table, rank, cell, edit ranges) } else { Shape.solid }
    if shape is :absent { continue }
    hiders = kept.first_items(max_hiders)
    if is_hidden(table, hiders, all_around(columns, ranges, cell), rank, ranges, cell, edit upper) {
      continue
    }

    if kept.size < max_hiders { note_ends(edit columns, kept.size, ranges) }
    kept.push(rank)

    // If it fills the cell, it hides all that follow.
    if shape is :solid and box_hides(ranges, cell, cell) { break }
  }

  kept
}

// What a rule's lists leave of its box, within a cell.
type Shape = absent | solid | gapped

// Narrows a rule's box to the ranges of its lists that are in the cell.
fn narrow(table: RuleTable, rank: Rank, cell: [Range], edit box: [Range]) -> Shape {
  spec rule = table.rules[rank]
  proved require rank < table.size() and box == rule.box() and cell.size == box.size
  claim is_narrowed_to(box, result, rule, cell)

  var shape = Shape.solid
  for field, extent in cell {
    invariant shape is not :absent and (shape is :solid or has_edge_in(rule, cell))
    invariant every later in field..cell.size { box[later] == rule.box()[later] }
    invariant every done in 0..field { box[done] == rule.range_in(done, cell[done]) }
    invariant shape is :gapped
      or every done in 0..field { is_solid_in(box[done], rule, done, cell[done]) }

    list = table.list(rank, field)
    if list.is_empty() { continue }
    inside = overlapping(list, extent)
    if inside.is_empty() { return :absent }
    box[field] = Range(inside[0].low, inside[inside.size - 1].high)
    if inside.size > 1 { shape = :gapped }
  }

  proof narrowed_box_has_rule(box, shape, rule, cell)
  shape
}

// Every hider may seem to hide a rule if their lists leave out only a few values, as an "all but"
// does. Trying them all made such builds several times slower.
const most_tries = 4

// Tries the first few hiders whose bits are set. The first always does, unless it has lists.
inline fn is_hidden(
  table: RuleTable,
  hiders: [Rank],
  suggested: u32,
  rank: Rank,
  box: [Range],
  cell: [Range],
  edit upper: [Range],
) -> Bool {
  proved require hiders.size <= max_hiders and table.has_ranks(hiders) and rank < table.size()
  proved require cell.size == table.field_count
    and box.size == cell.size
    and upper.size == cell.size
  claim if result {
    any hider in hiders {
      every input: [Int] {
        if is_inside(input, cell) and is_inside(input, box) and accepts(table.rules, rank, input) {
          accepts(table.rules, hider, input)
        }
      }
    }
  }

  var left = suggested
  for _ in 0..most_tries {
    at = left.trailing_zeros()
    if at >= hiders.size { break }
    left &= left -% 1
    table.read(hiders[at], edit upper)
    if box_hides(upper, box, cell) and lists_hide(table, hiders[at], rank, cell, most_compared) {
      return true
    }
  }

  false
}

// Whether the upper rule's lists have all of the lower one's values in the cell. A list that has
// more than `most` ranges there is taken as its hull.
pub fn lists_hide(table: RuleTable, upper: Rank, lower: Rank, cell: [Range], most: Int) -> Bool {
  proved require upper < table.size() and lower < table.size() and cell.size == table.field_count
  claim result or table.has_lists(upper)
  claim every input: [Int] {
    if result and is_inside(input, cell) and accepts(table.rules, lower, input) {
      is_in_lists(input, table.rules[upper].lists())
    }
  }

  if not table.has_lists(upper) { return true }
  for field, extent in cell {
    outer = table.list(upper, field)
    if outer.is_empty() { continue }
    inner = overlapping(table.list(lower, field), extent)
    is_covered = if 1 <= inner.size <= most {
      inner.all(range => has_all(outer, range, extent))
    } else {
      has_all(outer, table.range_in(lower, field, extent), extent)
    }

    if not is_covered { return false }
  }

  true
}

// The ends of each hider's range in one field.
data Ends {
  lows: [Int; max_hiders] = [Int.max_value(); max_hiders],
  highs: [Int; max_hiders] = [Int.min_value(); max_hiders],
}

fn note_ends(edit columns: [Ends], hider: Size, ranges: [Range]) {
  require hider < max_hiders, ranges.size == columns.size

  for field, edit ends in columns {
    ends.lows[hider] = ranges[field].low
    ends.highs[hider] = ranges[field].high
  }
}

// Tests all the hiders at once, and returns a bit for each that seems to hide a rule. That's only
// a suggestion, and `is_hidden` decides.
inline fn all_around(columns: [Ends], ranges: [Range], cell: [Range]) -> u32 {
  var ruled_out: u32 = 0
  for field, ends in columns {
    low = max(ranges[field].low, cell[field].low)
    high = min(ranges[field].high, cell[field].high)
    for half in 0..2 {
      first = 16 * half
      misses = masks.bitmask_x16(k => ends.lows[first + k] > low)
        | masks.bitmask_x16(k => high > ends.highs[first + k])
      ruled_out |= u32(misses) << first
    }

    if ruled_out == u32.max_value() { break }
  }

  ~ruled_out
}

// Whether a rule either doesn't match an input, or is kept, or comes after a match that's kept.
pub spec fn is_answered(rules: [Rule], kept: [Rank], rank: Int, input: [Int]) -> Bool {
  not accepts(rules, rank, input)
    or any above in kept { above <= rank and accepts(rules, above, input) }
}

// Whether some of the rules can stand in for them all, for any input in a cell.
pub spec fn stand_in_for(rules: [Rule], cell: [Range], kept: [Rank], ranks: [Rank]) -> Bool {
  (every rank in kept { ranks.has(rank) }) and every input: [Int] {
    if is_inside(input, cell) {
      every rank in ranks { is_answered(rules, kept, rank, input) }
    }
  }
}

// Whether the first rule leaves part of the cell to any that follow, so that a cut can part them.
pub spec fn is_cuttable(rules: [Rule], cell: [Range], ranks: [Rank]) -> Bool {
  ranks.size <= 1 or (ranks[0] < rules.size and has_edge_in(rules[ranks[0]], cell))
}

pub spec fn has_edge_in(rule: Rule, cell: [Range]) -> Bool {
  rule.box().size == cell.size and any field, extent in cell { is_edged_in(rule, field, extent) }
}

pub spec fn is_edged_in(rule: Rule, field: Int, extent: Range) -> Bool {
  if not 0 <= field < rule.box().size { return false }
  list = rule.lists()[field]
  if list.size == 0 { return is_edged(rule.box()[field], extent) }
  any range in list { overlap(range, extent) and is_edged(range, extent) }
}
