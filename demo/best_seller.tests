import system { FakeLog, FakeStdout }

test "each region has a best seller, and the south a worst" {
  var stdout = FakeStdout.new()
  with Console = edit stdout, Log = FakeLog.new() { _ = main() }
  expect stdout.out.utf8_lossy().trim_end() == """
    region
     north  south
        20     40

    region
     north  south
    coffee    tea

    The south's worst was coffee, with 0.
    """
}
