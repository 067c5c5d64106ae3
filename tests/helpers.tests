// Short ways to write what several files of tests need.
import random { Rng }
import rangecuts { Classifier, Field, Range, Rule }
import ../bench/workloads { inputs_near }

pub const least = Int.min_value()
pub const most = Int.max_value()

pub fn values(numbers: [Int]) -> Field { :one_of(numbers.map(number => Range.only(number))) }

pub fn winners(classifier: Classifier, inputs: [[Int; 2]]) -> List<Int?> {
  inputs.map(input => classifier.lookup(input))
}

// Looks up the inputs that have one of these numbers in every field.
pub fn winners_at(classifier: Classifier, numbers: [Int]) -> List<Int?> {
  numbers.map(number => classifier.lookup(List.filled(classifier.field_count(), number)))
}

// Returns inputs in and just outside some rules, each as a list of its own.
pub fn separate_inputs_near(edit rng: Rng, rules: [Rule], count: Size) -> List<List<Int>> {
  inputs_near(edit rng, rules, count).chunks(rules[0].ranges.size).map(input => input.list())
}
