// Times series of edits that could stall, each against the same edits made in a way that can't. It
// fails if one takes too many times as long, or leaves a wrong answer.
import rangecuts { Classifier, Field, Options, Range, Rule }
import unix { Process }
import ../bench/workloads { addresses, all_but_rules, policy, reinsert, sparse_thresholds }
import ./promises { check }

data Answer { input: List<Int>, id: Int? }

// The rules that a series of edits starts with, and some answers before it and after it.
data Series {
  name: Text,
  rules: List<Rule>,
  options: Options = Options {},
  before: List<Answer> = [],
  after: List<Answer>,
}

const no_budget = Options { memory_budget: 0 }

data Usage {}

Usage is Shown {
  fn text(self) -> Text { "usage: edit_times tight|top|futile" }
}

fn main() {
  [group] = Env.args() else fail Usage {}
  match "{group}" {
    "tight" => time_tight_budgets()
    "top" => time_top_rules()
    "futile" => time_futile_cuts()
    else => fail Usage {}
  }
}

fn time_tight_budgets() {
  time_pairs("addresses on 64 KiB", addresses(5000), Options { memory_budget: 65_536 }, [
    Answer { input: [1800], id: 1 },
    Answer { input: [755_880], id: 5000 },
    Answer { input: [1801], id: none },
  ])

  for (count, memory_budget) in [(2000, 16_384), (20_000, 65_536)] {
    time_pairs("a policy's {count} on a tight budget", policy(count), Options { memory_budget }, [
      Answer { input: [1_662_976, 6_451_200, 340], id: 1 },
      Answer { input: [1_662_976, 6_451_200, 1001], id: none },
    ])
  }
}

fn time_top_rules() {
  time_top_rule("a top rule over 20,000", policy(20_000), Options {}, changes: 20, answers: [
    Answer { input: [11_366_400, 4_706_304, 19], id: -1 },
    Answer { input: [11_366_400, 4_706_304, 20], id: 79 },
    Answer { input: [-5, -5, 20], id: none },
  ])

  time_top_rule(
    "a top rule over 2,000",
    policy(2000),
    Options { leaf_size: 4 },
    changes: 100,
    answers: [
      Answer { input: [11_366_400, 4_706_304, 20], id: -1 },
      Answer { input: [-5, -5, 100], id: none },
    ],
  )
}

fn time_futile_cuts() {
  time_all_but_changed()
  time_all_but_inserted()

  rules = sparse_thresholds(2000, 200)
  check_answers("thresholds", Classifier.new(200, rules, no_budget), [all_at(999, id: 1)])
  time_pairs("thresholds on 200 fields", rules, Options {}, [
    all_at(999, id: 2),
    all_at(500, id: 3),
    all_at(100, id: 396),
    all_at(-1, id: none),
  ])
}

fn all_at(value: Int, id: Int?) -> Answer { Answer { input: List.filled(200, value), id } }

// Makes the same edits on the series' own options and on a budget of 0, and compares the times.
fn Series.time_on_two_budgets<E>(self, most_times: Int, make_edits: fn(edit Classifier) fails E) {
  var times = List<Int>()
  for options in [@options, no_budget] {
    var classifier = Classifier.new(@after[0].input.size, @rules, options)
    check_answers(@name, classifier, @before)
    start = cpu_ms()
    make_edits(edit classifier)
    times.push(cpu_ms() - start)
    check_answers(@name, classifier, @after)
  }

  check_times(@name, times, most_times)
}

// Removes every twentieth of the first 2,000 rules, and inserts it again.
fn time_pairs(name: Str, rules: [Rule], options: Options, after: [Answer]) {
  series = Series { name, rules, options, after }
  series.time_on_two_budgets(most_times: 5, make_edits: (edit classifier) => {
    for at in 0..2000 by 20 { reinsert(edit classifier, rules[at]) }
  })
}

// A rule that accepts everything comes to leave out one port after another, by changes, and then by
// removals and inserts. The limit is close, so this goes by the best of three rounds.
fn time_top_rule(series: Str, rules: [Rule], options: Options, changes: Int, answers: [Answer]) {
  var times = [Int.max_value(); 2]
  for turn in 0..6 {
    is_changed = turn % 2 == 0
    var classifier = Classifier.new(3, rules + [top_rule(:range(Range.any()))], options)
    start = cpu_ms()
    for port in 1..=changes {
      ports = Field.all_but([Range.only(port)])
      if is_changed {
        _ = classifier.change_field(-1, 2, ports)
      } else {
        reinsert(edit classifier, top_rule(ports))
      }
    }

    times[turn % 2] = min(times[turn % 2], cpu_ms() - start)
    check_answers(series, classifier, answers)
  }

  check_times(series, times, most_times: 2)
}

fn top_rule(take ports: Field) -> Rule {
  Rule { id: -1, priority: 1_000_000, fields: [:range(Range.any()), :range(Range.any()), ports] }
}

fn time_all_but_changed() {
  series = Series {
    name: "changes to all-but rules",
    rules: all_but_rules(2000, 4),
    before: all_but_answers(at_22: 1, at_138: 2),
    after: all_but_answers(at_22: 2, at_138: 1),
  }

  series.time_on_two_budgets(most_times: 5, make_edits: (edit classifier) => {
    for id in 1..=2000 by 20 {
      _ = classifier.change_field(id, 0, :all_but([Range.only(22), Range.only(id % 1000)]))
    }
  })
}

// This limit leaves time to cut the trees afresh as they grow.
fn time_all_but_inserted() {
  rules = all_but_rules(2000, 4)
  after = all_but_answers(at_22: 1, at_138: 2)
  series = Series { name: "inserts of all-but rules", rules: [], after }
  series.time_on_two_budgets(most_times: 15, make_edits: (edit classifier) => {
    for rule in rules { classifier.insert(rule) }
  })
}

fn all_but_answers(at_22: Int, at_138: Int) -> List<Answer> {
  [Answer { input: [22, 0, 0, 0], id: at_22 }, Answer { input: [138, 0, 0, 0], id: at_138 }]
}

// This leaves out the time spent waiting for a core, since the machine may be busy.
fn cpu_ms() -> Int {
  :ok(user, system, _) = Process.resource_usage() else panic("a process can time itself")
  (user + system) / 1000
}

fn check_answers(series: Str, classifier: Classifier, answers: [Answer]) {
  check(series, "same rule", answers.all(answer => classifier.lookup(answer.input) == answer.id))
}

fn check_times(series: Str, times: [Int], most_times: Int) {
  Console.print("{series}: {times[0]} ms, against {times[1]} ms")
  check(series, "at most {most_times} times as long", times[0] <= most_times * times[1])
}
