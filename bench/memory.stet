// Checks the memory that a build needs while it runs. The process's peak only ever rises, so it
// builds on a budget of 0 first, and then sees how much higher a budget takes it.
import rangecuts { Classifier, Options }
import unix { Process }
import ./workloads { flags }

data BrokenPromise { promise: Text }

fn main() {
  rules = flags(2000, 1000)
  _ = Classifier.new(1000, rules, Options { memory_budget: 0, leaf_size: 8 })
  uncut_peak = peak_bytes()
  classifier = Classifier.new(1000, rules, Options { leaf_size: 8 })
  extra = peak_bytes() - uncut_peak
  Console.print("{extra / 1_000_000} MB more than on a budget of 0")

  if [0, 1, 2].map(value => classifier.lookup(List.filled(1000, value))) != [21, 95, none] {
    fail BrokenPromise { promise: "same rule" }
  }

  if extra > 150_000_000 { fail BrokenPromise { promise: "150 MB for 16 MiB" } }
}

fn peak_bytes() -> Int {
  :ok(_, _, peak) = Process.resource_usage() else panic("a process can measure itself")
  peak
}
