import system { FakeLog, FakeStdout }

test "both devices' edits survive" {
  var stdout = FakeStdout.new()
  code = with Console = edit stdout, Log = FakeLog.new() { main() }
  expect code == 0
  expect stdout.out.utf8_lossy() == """
    Merged notes in home/:
      home/shopping: green tea / jam
      home/trip: book the train
    Changes for the phone:
      ~ home/shopping: jam -> green tea / jam
      ~ work/report: draft -> sent
    Same root digest: true

    """
}
