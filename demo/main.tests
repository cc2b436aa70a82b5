import system { FakeLog, FakeStdout }

test "the job that was reached for is the one that opens" {
  var stdout = FakeStdout.new()
  code = with Console = edit stdout, Log = FakeLog.new() { main() }
  expect code == 0
  expect stdout.out.utf8_lossy() == """
    The queue (0 waiting)
        backup  9
        deploy  7
        email   5
        index   3
        report  1
    It changes as the pointer approaches (3 waiting)
        report  12
      | deploy  gone
      | email   5
      | index   8
        backup  9
    Click: opening email
    Click: that job is gone
    The pointer rests, and the queue catches up (0 waiting)
        report  12
        backup  9
        index   8
        email   5
    Click: index only just got there. Did you mean it?

    """
}
