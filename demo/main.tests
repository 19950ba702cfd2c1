import system { FakeLog, FakeStdout }

test "the demo words its counts, and finds that many is missing and few hides a number" {
  var stdout = FakeStdout.new()
  code = with Console = edit stdout, Log = FakeLog.new() { main() }
  expect code == 0
  expect stdout.out.utf8_lossy() == """
    pusto
    1 litr
    1,0 litra
    22 litry
    2–4 litry
    12 345,5 litra

    With two decimals:
      1,00 litra
      2,00–4,50 litra

    Samples:
      one: 1
      few: 2, 3, 4, 22
      many: 0, 5, 6, 7
      other: 0.0, 0.1, 0.2, 0.3

    Still to translate:
      many, since 5 gets "# litra"

    Hiding a number:
      few, since 2 and 3 both get "dwie butelki"

    """
}
