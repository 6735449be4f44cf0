import system { FakeLog, FakeStdout }

test "the demo prints its tables" {
  var stdout = FakeStdout.new()
  with Console = edit stdout, Log = FakeLog.new() { _ = main() }
  expect stdout.out.utf8_lossy().trim_end() == """
    Revenue
            product
    region      tea  coffee  cocoa
    north        20      60     20
    south        80       0     60

    Revenue by region
    region
     north  south
       100    140

    Refused: only some arrays have the label 'coffee' on the axis 'product'

    Sales less returns
            product
    region      tea  coffee  cocoa
    north         9      20      5
    south        36       0     15

    Forecast
    year
    2027  2028  2029
     230   328   558

    Multiplied net sales by prices: 2 entries, by region
    Multiplied growth by that: 3 entries, by year
    """
}
