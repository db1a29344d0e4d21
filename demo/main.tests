import system { FakeLog, FakeStdout }

test "the demo finds the slip, and its questions settle the first digit's weight" {
  var stdout = FakeStdout.new()
  code = with Console = edit stdout, Log = FakeLog.new() { main() }
  expect code == 0

  (before, after) = stdout.out.utf8_lossy().cut_text("Now no question is left:\n")
  expect before.contains("4683-0746 looks mistyped") and before.contains("5123-4560 is undecided")
  expect after == """
      (-7×d0 - 3×d1 - d2 - 7×d3 - 3×d4 - d5 - 7×d6) mod 10, for 7 digits, matching 4######? or 51#####?; exceptions: [9]
      4123-4567 is valid
      4123-4560 is invalid
      5123-4560 is valid
      6123-4563 is invalid

    """
}

test "the demo prints the corrections of the account that looks mistyped" {
  var stdout = FakeStdout.new()
  _ = with Console = edit stdout, Log = FakeLog.new() { main() }
  expect stdout.out.utf8_lossy().contains("""
      4683-0746 looks mistyped
        Perhaps 44830746
        Perhaps 46230746
        Perhaps 46830146
        Perhaps 46830740
        Perhaps 46830766
        Perhaps 46837046
        Perhaps 46838746
        Perhaps 46850746
        Perhaps 48630746
    Is
    """)
}
