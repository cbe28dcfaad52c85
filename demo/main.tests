import system { FakeLog, FakeStdout }

test "the demo reuses its plans, and names the bad arguments" {
  var stdout = FakeStdout.new()
  code = with Console = edit stdout, Log = FakeLog.new() { main() }
  expect code == 0
  expect stdout.out.utf8_lossy() == """
    main([4, 5])
      [6]
      [20, 200]
      plans saved so far: 4
    main([6, 7])
      [6]
      [42, 420]
      plans saved so far: 4
    main([4])
      [6]
      in main: can't call box: argument 'height' is missing
      plans saved so far: 4
    main([4, 5, 6])
      [6]
      in main: can't call box: argument 'depth' is given more than once
      plans saved so far: 4

    """
}
