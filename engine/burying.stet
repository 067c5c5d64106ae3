// A rule that's wholly inside an earlier one can't win anywhere, so no tree needs it. Within a
// tree, a rule is only hidden by that tree's own rules, and this lets a broad one bury those of
// every tree.
import ./boxes { box_encloses }
import ./hiding { lists_hide }
import ./rules { Range, Rank, Rule, RuleTable, encloses }

// Comparing every pair would take quadratic time, so each rule is only compared with this many of
// the broadest before it.
const max_candidates = 64

// The budget doesn't pay for the list of covers, so it can't grow with the rules.
pub const max_covers = 256

// The rules that bury others. Each buried rule is inside an earlier one of these.
pub type Covers { pub readonly ranks: List<Rank> = [] }
  claim @ranks.size <= max_covers

pub fn Covers.empty() -> Covers { Covers {} }

data Candidate { rank: Rank, ranges: List<Range>, breadth: F64, is_used: Bool = false }

// Returns the covers, and the rules that they don't bury.
pub fn Covers.new(table: RuleTable) -> (Covers, List<Rank>) {
  claim table.has_ranks(result.0.ranks)
    and table.has_ranks(result.1)
    and result.1.size <= table.size()
  claim every rank in 0..table.size() {
    result.1.has(u32(rank)) or result.0.has_cover(table.rules, rank)
  }

  var covers = Covers {}, kept = List<Rank>(), broadest = List<Candidate>()
  everywhere = List.filled(table.field_count, Range.any())
  var ranges = copy everywhere
  for number in 0..table.size() {
    invariant every done in 0..number { kept.has(u32(done)) or covers.has_cover(table.rules, done) }
    invariant every each in broadest {
      each.rank < number
        and each.ranges == table.rules[each.rank].box()
        and (not each.is_used or covers.ranks.has(each.rank))
    }

    rank = u32(number)
    table.read(rank, edit ranges)
    has_room = covers.ranks.size < max_covers
    if edit broadest.first_where(
      each => (has_room or each.is_used)
        and box_encloses(each.ranges, ranges)
        and lists_hide(table, each.rank, rank, everywhere, Int.max_value())
    ) is some(cover) {
      if not replace(edit cover.is_used, true) { covers.ranks.push(cover.rank) }
      continue
    }

    kept.push(rank)
    breadth = breadth_of(table, rank, ranges)
    at = broadest.partition_point(each => each.breadth >= breadth)
    if at < max_candidates { broadest.insert(at, Candidate { rank, ranges, breadth }) }
    broadest.truncate(max_candidates)
  }

  (covers, kept)
}

// The logarithm of how many inputs a rule matches.
fn breadth_of(table: RuleTable, rank: Rank, box: [Range]) -> F64 {
  proved require rank < table.size() and box.size == table.field_count

  var breadth = 0.0
  for field, range in box {
    list = table.list(rank, field)
    breadth += (if list.is_empty() { length_of(range) } else { list.sum(length_of) }).ln()
  }

  breadth
}

fn length_of(range: Range) -> F64 { F64(range.high) - F64(range.low) + 1.0 }

pub fn Covers.buries(self, table: RuleTable, rank: Rank) -> Bool {
  proved require rank < table.size() and table.has_ranks(@ranks)
  claim if result { @has_cover(table.rules, rank) }

  // It finds any cover that has no lists.
  claim every cover in @ranks {
    if cover < rank and encloses(table.rules[cover].box(), table.rules[rank].box()) {
      result or table.has_lists(cover)
    }
  }

  ranges = table.ranges_of(rank)
  everywhere = List.filled(table.field_count, Range.any())
  @ranks.any(cover => {
    cover < rank
      and box_encloses(table.ranges_of(cover), ranges)
      and lists_hide(table, cover, rank, everywhere, Int.max_value())
  })
}

// Makes room for a rule that's just been put in the table.
pub fn Covers.insert(edit self, rank: Rank) {
  proved require every cover in @ranks { cover < rules.max_rules }
  claim @ranks.size == old @ranks.size
  claim every at, cover in old @ranks { @ranks[at] == cover + Int(cover >= rank) }

  for edit cover in @ranks { cover += u32(cover >= rank) }
}

// Forgets a rule that's been taken out of the table, and returns whether it was a cover.
pub fn Covers.remove(edit self, rank: Rank) -> Bool {
  claim result == (old @ranks).has(rank)
  claim every cover in old @ranks { cover == rank or @ranks.has(u32(cover - Int(cover > rank))) }
  claim every cover in @ranks {
    any was in old @ranks { was != rank and cover == was - Int(was > rank) }
  }

  was_cover = @ranks.has(rank)
  @ranks.retain(cover => cover != rank)
  for edit cover in @ranks { cover -= u32(cover > rank) }
  was_cover
}

// Whether a rule is wholly inside an earlier one of the covers.
pub spec fn Covers.has_cover(self, rules: [Rule], rank: Int) -> Bool {
  0 <= rank < rules.size
    and any cover in @ranks { cover < rank and is_cover_of(rules[cover], rules[rank]) }
}

pub spec fn is_cover_of(outer: Rule, inner: Rule) -> Bool {
  encloses(outer.box(), inner.box())
    and every input: [Int] { outer.takes(input) or not inner.takes(input) }
}
