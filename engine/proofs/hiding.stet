// Why a box that's been narrowed to a cell can stand in for its rule there.
part of hiding

// Whether a box has all of a rule that's in the cell, and the shape says how much else it has.
spec fn is_narrowed_to(box: [Range], shape: Shape, rule: Rule, cell: [Range]) -> Bool {
  (every input: [Int] {
    if is_inside(input, cell) {
      if rule.takes(input) {
        shape is not :absent and is_inside(input, box)
      } else {
        shape is not :solid or not is_inside(input, box)
      }
    }
  })
    and (shape is not :gapped or has_edge_in(rule, cell))
    and (shape is not :solid or every field, range in box {
      not is_edged(range, cell[field]) or is_edged_in(rule, field, cell[field])
    })
}

// Whether a range is a rule's only one in a field, or one of its list that overlaps the extent.
spec fn is_solid_in(range: Range, rule: Rule, field: Int, extent: Range) -> Bool {
  if not 0 <= field < rule.box().size { return false }
  (hull, list) = (rule.box()[field], rule.lists()[field])
  if list.size == 0 { return range == hull }
  list.has(range) and overlap(range, extent) and hull.low <= range.low and range.high <= hull.high
}

proof fn narrowed_box_has_rule(box: [Range], shape: Shape, rule: Rule, cell: [Range]) {
  require box.size == cell.size, rule.box().size == cell.size, shape is not :absent
  require every field, range in box {
    range == rule.range_in(field, cell[field]) and fields.are_spaced(rule.lists()[field])
  }

  require if shape is :gapped {
    has_edge_in(rule, cell)
  } else {
    every field, range in box { is_solid_in(range, rule, field, cell[field]) }
  }

  claim is_narrowed_to(box, shape, rule, cell)
}
