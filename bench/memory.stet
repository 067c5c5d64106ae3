// Checks the memory that a build and an edit need while they run. A process's peak only ever rises,
// so this works on a budget of 0 first, and then sees how much higher the given budget takes it.
import random
import rangecuts { Classifier, Options, Range, Rule }
import unix { Process }
import ./workloads { flags, sparse_thresholds }

// Cuts part the first kind well, and the second hardly at all. The third makes very deep trees.
type Shape = flags | thresholds | chains

data BrokenPromise { promise: Text }

data Usage {}

Usage is Shown {
  fn text(self) -> Text {
    "usage: memory flags|thresholds|chains RULES FIELDS LEAF_SIZE MEBIBYTES"
  }
}

fn main() {
  args = Env.args()
  [_, some(count), some(fields), some(leaf_size), some(mebibytes)] = args.map(arg => arg.to_int())
    else fail Usage {}
  shape = Shape.from_name("{args[0]}") else fail Usage {}
  if min(min(count, fields), min(leaf_size, mebibytes)) < 1 { fail Usage {} }

  rules = match shape {
    :flags => flags(count, fields)
    :thresholds => sparse_thresholds(count, fields)
    :chains => chains(count, fields)
  }

  _ = build_and_edit(rules, Options { memory_budget: 0, leaf_size })
  uncut_peak = peak_bytes()
  winners = build_and_edit(rules, Options { memory_budget: mebibytes << 20, leaf_size })
  extra = peak_bytes() - uncut_peak
  Console.print("{shape} on {fields} fields: {extra / 1_000_000} MB more for {mebibytes} MiB")

  if (shape, count, fields) == (:flags, 2000, 1000) and winners != [21, 95, none] {
    fail BrokenPromise { promise: "same rule" }
  }

  if 16 * extra > mebibytes * 150_000_000 { fail BrokenPromise { promise: "150 MB for 16 MiB" } }
}

// Each rule asks for a yes in about half of the fields.
fn chains(count: Size, field_count: Size) -> List<Rule> {
  var rng = random.new(1)
  List.filled_by(count, at => {
    ranges =
      List.filled_by(field_count, _ => if rng.chance(0.5) { Range.only(1) } else { Range.any() })
    Rule { id: at + 1, ranges }
  })
}

// Returns the winners for a 0, a 1 and a 2 in every field.
fn build_and_edit(rules: [Rule], options: Options) -> List<Int?> {
  fields = rules[0].ranges.size
  var classifier = Classifier.new(fields, rules, options)
  _ = classifier.remove(rules[0].id)
  classifier.insert(rules[0])
  [0, 1, 2].map(value => classifier.lookup(List.filled(fields, value)))
}

fn peak_bytes() -> Int {
  :ok(_, _, peak) = Process.resource_usage() else panic("a process can measure itself")
  peak
}
