// Checks the memory that a build and an edit need while they run. A process's peak only ever rises,
// so this works on a budget of 0 first, and then sees how much higher the given budget takes it.
import random
import rangecuts { Classifier, Options, Range, Rule }
import unix { Process }
import ../bench/scanning { scan }
import ../bench/workloads { flags, reinsert, sparse_thresholds }
import ./promises { check }

// Cuts part the first kind well, and the second hardly at all. The third makes very deep trees.
type Shape = flags | thresholds | chains

data Usage {}

Usage is Shown {
  fn text(self) -> Text {
    "usage: working_memory flags|thresholds|chains RULES FIELDS LEAF_SIZE MEBIBYTES"
  }
}

fn main() {
  args = Env.args()
  [_, some(count), some(fields), some(leaf_size), some(mebibytes)] = args.map(arg => arg.to_int())
    else fail Usage {}
  shape = Shape.from_name("{args[0]}") else fail Usage {}
  if min(min(count, fields), min(leaf_size, mebibytes)) < 1 { fail Usage {} }

  rules = match shape {
    :flags => flags(count, fields)
    :thresholds => sparse_thresholds(count, fields)
    :chains => chains(count, fields)
  }

  _ = build_and_edit(rules, Options { memory_budget: 0, leaf_size })
  uncut_peak = peak_bytes()
  winners = build_and_edit(rules, Options { memory_budget: mebibytes << 20, leaf_size })
  extra = peak_bytes() - uncut_peak
  subject = "{shape} on {fields} fields"
  Console.print("{subject}: {extra / 1_000_000} MB more for {mebibytes} MiB")
  check(subject, "same rule", winners == scanned_winners(rules))
  check(subject, "150 MB for 16 MiB", 16 * extra <= mebibytes * 150_000_000)
}

// Each rule asks for a yes in about half of the fields.
fn chains(count: Size, field_count: Size) -> List<Rule> {
  var rng = random.new(1)
  List.filled_by(count, at => {
    ranges =
      List.filled_by(field_count, _ => if rng.chance(0.5) { Range.only(1) } else { Range.any() })
    Rule { id: at + 1, ranges }
  })
}

// Each input has one of these in every field.
const values = [0, 1, 2]

// Returns the winner for each input, once the first rule has been removed and inserted again.
fn build_and_edit(rules: [Rule], options: Options) -> List<Int?> {
  fields = rules[0].ranges.size
  var classifier = Classifier.new(fields, rules, options)
  reinsert(edit classifier, rules[0])
  values.map(value => classifier.lookup(List.filled(fields, value)))
}

// The rules all tie, so that edit puts the first of them last.
fn scanned_winners(rules: [Rule]) -> List<Int?> {
  edited = rules[1..] + rules[..1]
  values.map(value => scan(edited, List.filled(rules[0].ranges.size, value)))
}

fn peak_bytes() -> Int {
  :ok(_, _, peak) = Process.resource_usage() else panic("a process can measure itself")
  peak
}
