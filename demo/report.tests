import system { FakeLog, FakeStdout }

test "the report is by region and quarter" {
  var stdout = FakeStdout.new()
  with Console = edit stdout, Log = FakeLog.new() { _ = main() }
  expect stdout.out.utf8_lossy().trim_end() == """
            quarter
    region       Q1    Q2
    north      6.75  4.00
    other      9.00  0.00

    north,Q1,3.75
    north,Q2,4.00
    """
}
