import system { FakeLog, FakeStdout }

test "the drive is listed in four round trips" {
  var stdout = FakeStdout.new()
  code = with Console = edit stdout, Log = FakeLog.new() { main() }
  expect code == 0
  expect stdout.out.utf8_lossy() == """
    fetching 1
    fetching 1 (from 3), 2, 3, 4
    fetching 5, 6, 7
    fetching 7 (from 3)

    drive/
      projects/
        website/
          brand shortcut/ [depth limit]
          all projects/ [cycle]
          plan.txt
        archive/ [node limit]
          2010/ [depth limit]
          2011/ [depth limit]
          2012/ [depth limit]
          2013/ [depth limit]
          2014/ [depth limit]
      brand/
        logo.svg
      payroll/ [failed: permission denied]
      inbox/

    """
}
