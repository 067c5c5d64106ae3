// Times the classifier on a policy of lists. Its argument is the number of rules.
import ./policy_times { PolicyTimes }

data Usage {}

Usage is Shown {
  fn text(self) -> Text { "usage: lists RULES" }
}

fn main() {
  [some(rule_count)] = Env.args().map(arg => arg.to_int()) else fail Usage {}
  if rule_count < 1 { fail Usage {} }

  Console.print("{PolicyTimes.measure(rule_count)}")
}
