import system { FakeLog, FakeStdout }

test "the demo quotes each parcel, before and after its edits" {
  var stdout = FakeStdout.new()
  code = with Console = edit stdout, Log = FakeLog.new() { main() }
  expect code == 0
  expect stdout.out.utf8_lossy() == """
    A lookup takes at most 757 comparisons.
    40 g, 20 cm, to 12000: letter
    25000 g, 150 cm, to 12000: local van
    25000 g, 150 cm, to 80331: freight
    2000 g, 30 cm, to 500: no service
    A flood closes 12000, and the local van is sold.
    40 g, 20 cm, to 12000: suspended
    25000 g, 150 cm, to 12001: freight

    """
}
