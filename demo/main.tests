import system { FakeLog, FakeStdout }

test "the demo finds both people's meetings, and the free hours between them" {
  var stdout = FakeStdout.new()
  code = with Console = edit stdout, Log = FakeLog.new() { main() }
  expect code == 0
  expect stdout.out.utf8_lossy() == """
    1024 bits for blocks of 512 minutes
    960 bits for blocks of 32 minutes
    1728 bits for blocks of 8 minutes
    4480 bits for blocks of 1 minute
    The hour from day 1 08:00: free
    The hour from day 1 09:00: may be busy from day 1 09:00
    The hour from day 1 10:00: free
    The hour from day 1 11:00: may be busy from day 1 11:15
    The hour from day 1 12:00: free
    The rest of day 1, with no probes: free
    Between the meetings, with two probes: may be busy (out of probes at day 1 10:00)
    All of day 2: free
    The ten years after: free

    """
}
