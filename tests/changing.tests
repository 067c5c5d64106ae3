// Changes to one field of a rule.
import bytes
import rangecuts { Classifier, Field, NoSuchField, Options, Problem, Range, Rule }

const least = Int.min_value()
const most = Int.max_value()

fn values(numbers: [Int]) -> Field { :one_of(numbers.map(number => Range.only(number))) }

// The fields are a port and a protocol.
fn services() -> List<Rule> {
  [
    Rule { id: 1, priority: 10, fields: [values([80, 443]), :range(Range.only(6))] },
    Rule { id: 2, priority: 5, fields: [:range(Range(0, 1023)), values([6, 17])] },
    Rule { id: 3, ranges: [Range.any(), Range.any()] },
  ]
}

fn winners(classifier: Classifier, inputs: [[Int; 2]]) -> List<Int?> {
  inputs.map(input => classifier.lookup(input))
}

fn expect_unchanged(classifier: Classifier, before: Classifier) {
  expect classifier.rules() == before.rules() and classifier.worst_case() == before.worst_case()
  expect bytes.memory_size(classifier) == bytes.memory_size(before)
}

test "a field takes new values, and the rule comes back as it was" {
  options = each(Options {}, Options { memory_budget: 0 }, Options { leaf_size: 1 })
  var classifier = Classifier.new(2, services(), options)

  // A list gains a port.
  expect classifier.lookup([8443, 6]) == 3
  expect classifier.change_field(1, 0, values([8443, 443, 80])) == services()[0]
  expect winners(classifier, [[8443, 6], [80, 6], [80, 17], [8443, 17]]) == [1, 1, 2, 3]
  web = Rule { id: 1, priority: 10, fields: [values([80, 443, 8443]), :range(Range.only(6))] }
  expect classifier.get(1) == web and classifier.rule_count() == 3

  // A rule loses its last list.
  expect classifier.change_field(1, 0, :one_of([Range(8081, 8090), Range(8000, 8080)])) == web
  expect classifier.get(1)
    == Rule { id: 1, priority: 10, ranges: [Range(8000, 8090), Range.only(6)] }
  expect winners(classifier, [[8090, 6], [8091, 6], [8443, 6]]) == [1, 3, 3]

  // An ordinary rule gains one.
  expect classifier.change_field(3, 1, :all_but([Range.only(1), Range.only(58)])) == services()[2]
  protocols = Field.one_of([Range(least, 0), Range(2, 57), Range(59, most)])
  expect classifier.get(3) == Rule { id: 3, fields: [:range(Range.any()), protocols] }
  expect winners(classifier, [[5000, 2], [5000, 1], [5000, 58]]) == [3, none, none]

  // There's no rule 9, and that comes before any refusal.
  before = copy classifier
  expect classifier.change_field(9, 0, :range(Range(1, 5))) is none
  expect classifier.change_field(9, 7, :one_of([])) is none
  expect classifier.rule_count() == 3

  expect classifier.change_field(2, 1, :one_of([])) fails Problem.empty_range(2, 1)
  expect classifier.change_field(2, 0, :range(Range(9, 8))) fails Problem.empty_range(2, 0)
  expect classifier.change_field(2, 2, :range(Range(1, 5))) fails NoSuchField { id: 2, field: 2 }
  expect classifier.change_field(2, -1, :range(Range(1, 5))) fails NoSuchField { id: 2, field: -1 }
  expect_unchanged(classifier, before)
  expect winners(classifier, [[80, 6], [80, 17], [8000, 6], [80, 1]]) == [2, 2, 1, none]
}

test "a change is refused for the values that an insert is" {
  bad = each(
    Field.one_of([Range(1, 20), Range(9, 8)]),
    Field.all_but([Range(9, 8)]),
    Field.all_but([Range(least, 0), Range(1, most)]),
  )
  var classifier = Classifier.new(2, services())
  before = copy classifier
  expect classifier.change_field(3, 1, bad) fails Problem.empty_range(3, 1)
  expect_unchanged(classifier, before)
}

test "a missing field is refused as that, whatever its values" {
  field = each(least, 2, most)
  var classifier = Classifier.new(2, services())
  message = {
    _ = classifier.change_field(1, field, :one_of([]))
    "accepted"
  } catch e {
    "{e}"
  }

  expect message == "rule 1 has no field {field}"
}

test "a changed rule keeps its place among its ties" {
  options = each(Options {}, Options { memory_budget: 0 }, Options { leaf_size: 1 })
  rules = List.filled_by(3, id => Rule { id, ranges: [Range(0, 10 * id)] })
  var classifier = Classifier.new(1, rules, options)
  _ = classifier.change_field(1, 0, values([0, 15]))
  expect classifier.rules().map(rule => rule.id) == [0, 1, 2]
  expect [0, 15, 10].map(value => classifier.lookup([value])) == [0, 1, 2]
}
