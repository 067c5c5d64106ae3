// Why each part of a cut gets just the rules that overlap it.
part of cuts

proof fn reaching_grows(
  cut: Cut,
  rules: [Rule],
  cell: [Range],
  ranks: [Rank],
  done: Int,
  part: Int,
) {
  require 0 <= done < ranks.size, ranks[done] < rules.size

  spec before = cut.reaching(rules, cell, ranks[..done], part)
  claim cut.reaching(rules, cell, ranks[..done + 1], part)
    == if cut.gives(rules[ranks[done]], cell, part) { before + [ranks[done]] } else { before }
}

pub proof fn box_meets_parts(cut: Cut, cell: [Range], part: Int, box: [Range]) {
  require cut.divides(cell), 0 <= part <= cut.points.size
  claim meets(box, cut.part_cell(cell, part)) == (meets(box, cell) and cut.reaches(box, part))
}

pub proof fn part_is_listed(cut: Cut, rules: [Rule], cell: [Range], ranks: [Rank], part: Int) {
  spec smaller = cut.part_cell(cell, part)
  spec found = cut.reaching(rules, cell, ranks, part)

  require cut.divides(cell), 0 <= part <= cut.points.size, is_listing(rules, cell, ranks)

  claim is_listing(rules, smaller, found) and found.size <= ranks.size
  claim every rank in found { ranks.has(rank) }
  claim every input: [Int] {
    if is_inside(input, smaller) {
      every rank in ranks { found.has(rank) or not accepts(rules, rank, input) }
    }
  }

  prove every rank in ranks {
    meets(rules[rank].box(), smaller) == cut.reaches(rules[rank].box(), part)
  }
}

spec fn are_within(tallies: [Tally], count: Int) -> Bool {
  every tally in tallies { 0 <= tally.starts <= count and 0 <= tally.ends <= count }
}
