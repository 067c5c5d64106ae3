const least = Int.min_value()
const most = Int.max_value()

test "a list is put in order, and ranges that overlap, touch or repeat are joined" {
  given = Field.one_of([Range(20, 30), Range(5, 9), Range.only(10), Range(25, 40), Range(5, 9)])
  expect given.tidied() == :one_of([Range(5, 10), Range(20, 40)])
  expect Field.one_of([Range(6, 9), Range(1, 5)]).tidied() == :range(Range(1, 9))
}

test "all but a list comes to the ranges that it leaves" {
  given = Field.all_but([Range.only(most), Range.only(0), Range.only(least)])
  expect given.tidied() == :one_of([Range(least + 1, -1), Range(1, most - 1)])
  expect Field.all_but([]).tidied() == :range(Range.any())
}

const values = [least, least + 1, least + 2, -2, -1, 0, 1, 2, most - 2, most - 1, most]

// These leave out some of the values, so that every gap has one.
const ends = [least, least + 1, -1, 0, 1, most - 1, most]

type End = Int where 0 <= it < 7
type Ends = List<(End, End)> where it.size <= 6

test "a field is acceptable just if it has some value, and tidying keeps its values" (
  given: Ends,
  is_all_but: Bool,
) {
  ranges = given.map(((a, b)) => Range(ends[min(a, b)], ends[max(a, b)]))
  field: Field = if is_all_but { :all_but(ranges) } else { :one_of(ranges) }
  accepted = values.filter(value => ranges.any(range => range.has(value)) != is_all_but)
  expect field.is_acceptable() == not accepted.is_empty()
  if accepted.is_empty() { return }

  list: List<Range> = match field.tidied() {
    :range(range) => [range]
    :one_of(tidy) => tidy
    :all_but(_) => panic("a tidy field lists what it accepts")
  }

  expect values.filter(value => list.any(range => range.has(value))) == accepted
  for at in 1..list.size { expect list[at - 1].high + 1 < list[at].low }
  expect field.tidied().tidied() == field.tidied()
}
