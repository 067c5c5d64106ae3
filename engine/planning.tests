import sim
import ./grouping { Groups }
import ./growing { Options }
import ./rules { Range, Rule, RuleTable }

// Nothing shows a list's spare room, so this goes by all that's allocated.
fn bytes_to_plan(tree_count: Int) -> Int {
  table = RuleTable.new(tree_count, List.filled_by(2 * tree_count, id => {
    var ranges = List.filled(tree_count, Range.any())
    ranges[id / 2] = Range.only(id)
    Rule { id, ranges }
  }))

  forest = growing.build(table, Groups.new(table, 1), Options { memory_budget: 0 })
  sim.bytes_allocated(() => { expect Plan.new(forest, table).routes.size == tree_count })
}

test "one more tree takes room for just one more route" {
  tree_count = each(8, 16, 32)
  expect bytes_to_plan(tree_count + 1) - bytes_to_plan(tree_count) < 1000
}
