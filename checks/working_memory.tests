// The script's largest case has to agree with the scan, so this pins its answers too.
test "the winners among 2,000 rules on 1,000 flags are the owner's" {
  expect scanned_winners(flags(2000, 1000)) == [21, 95, none]
}
