// Picks a few rules to stand for many, in choosing a cut, a rule's tree or a field's scale.
import ./rules { Rank, RuleTable }

// More take longer and gain little.
const sample_size = 512

// Returns the first rule, and one from each stretch after it. The place within a stretch varies, or
// else the sample would miss whatever repeats in step with it, as a table's columns do.
pub fn sample_of(ranks: [Rank]) -> List<Rank> {
  claim result.size == min(ranks.size, sample_size) and every rank in result { ranks.has(rank) }
  claim ranks.is_empty() or result[0] == ranks[0]

  if ranks.size <= sample_size { return ranks }

  List.filled_by(sample_size, stretch => {
    start = stretch * ranks.size / sample_size
    length = (stretch + 1) * ranks.size / sample_size - start
    ranks[start + ((stretch * stretch * 40_503) >> 4) % length]
  })
}

pub fn sample_of_all(table: RuleTable) -> List<Rank> {
  claim result.size <= sample_size and table.has_ranks(result)

  sample_of(List.filled_by(table.size(), rank => u32(rank)))
}
