// Checks the speeds that are promised for rules with lists.
import rangecuts { Classifier, Options }
import ../bench/policy_times { PolicyTimes }
import ../bench/workloads { hundreds }
import ./promises { check }

fn main() {
  policy = "a policy's 2,000"
  times = PolicyTimes.measure(2000)
  Console.print("{times}")
  check(policy, "same rule", times.lookups.answers.starts_with(times.scans.answers))
  check(policy, "ten times a scan's speed", 10 * times.lookups.ns <= times.scans.ns)
  check(policy, "20 ms for a removal and an insert", times.reinsert < 20ms)
  check(policy, "20 ms for a change", times.change < 20ms)

  for options in [Options {}, Options { memory_budget: 0 }] {
    start = Clock.monotonic()
    _ = Classifier.new(12, hundreds(), options)
    check("12 lists a rule", "5 s for a build", Clock.monotonic() - start <= 5s)
  }
}
