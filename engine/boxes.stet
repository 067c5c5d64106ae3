// Compares ranges, and boxes, which have a range for each field. Here and in the claims, two ranges
// overlap and two boxes meet.
import ./rules { Range, encloses, is_inside, meets }

// Always makes both comparisons, so that there's no jump to mispredict.
pub fn ranges_overlap(a: Range, b: Range) -> Bool { (a.low <= b.high) & (b.low <= a.high) }

pub fn boxes_meet(a: [Range], b: [Range]) -> Bool {
  proved require a.size == b.size
  claim result == meets(a, b)

  for field, range in a {
    if not ranges_overlap(range, b[field]) { return false }
  }

  true
}

pub fn box_encloses(outer: [Range], inner: [Range]) -> Bool {
  require outer.size == inner.size
  claim result == encloses(outer, inner)

  for field, range in inner {
    if (range.low < outer[field].low) | (range.high > outer[field].high) { return false }
  }

  true
}

// Whether the part of `lower` that's in the cell is all inside `upper`.
pub fn box_hides(upper: [Range], lower: [Range], cell: [Range]) -> Bool {
  require upper.size == cell.size, lower.size == cell.size
  claim every input: [Int] {
    if result and is_inside(input, cell) and is_inside(input, lower) { is_inside(input, upper) }
  }

  claim result or any field, range in upper { is_edged(range, cell[field]) }

  for field, extent in cell {
    if upper[field].low > max(lower[field].low, extent.low) { return false }
    if upper[field].high < min(lower[field].high, extent.high) { return false }
  }

  true
}

// Whether a range starts or stops within an extent that it overlaps.
pub spec fn is_edged(range: Range, extent: Range) -> Bool {
  range.low > extent.low or range.high < extent.high
}
