import system { FakeLog, FakeStdout }

test "the report is printed at three sizes" {
  var stdout = FakeStdout.new()
  code = with Console = edit stdout, Log = FakeLog.new() { main() }
  expect code == 0
  expect stdout.out.utf8_lossy() == """
    Within 30 words: 15 used, worth 25
      Outage report (summary)
    40 words would be worth 35.

    Within 100 words: 65 used, worth 65
      Outage report
        What happened (summary)
        Next steps (summary)
    125 words would be worth 90.

    Within 280 words: 270 used, worth 155
      Outage report
        What happened
          Root cause
        Next steps
          Fixes
          New alerts
    310 words would be worth 167.

    It gets better at [15, 40, 45, 55, 65, 125, 160, 200, 220, 260, 270, 310, 450, 850] words.

    """
}
