import system { FakeLog, FakeStdout }

test "the demo explains each of its counters" {
  var stdout = FakeStdout.new()
  code = with Console = edit stdout, Log = FakeLog.new() { main() }
  expect code == 0
  expect stdout.out.utf8_lossy().trim_end() == """
    Kilometers: exactly 250, rollover certain
      van: rolled over once (exactly 250)
    Unexplained: getting from 150 at 2027-01-02T00:00:00.000Z to 140 at 2027-01-03T00:00:00.000Z takes at least 999990, but the rate allows 4800
    Bytes: 100000000 to 4500000000, rollover possible
      uplink: counted up (exactly 100000000) or rolled over once (exactly 4394967296) or reset (3100000000 to 4500000000)
    With a reading halfway: exactly 100000000, rollover ruled out
      uplink: counted up (exactly 40000000)
      uplink: counted up (exactly 60000000)
    Cubic meters: exactly 25, rollover ruled out
      house: counted up (exactly 12)
      house: counted up (exactly 4)
      house: replaced
      house: counted up (exactly 7)
      garden: counted up (exactly 2)
    January: 108 to 599, estimate 351, billed at 10530 cents
      flat: 108 to 540, estimate 320
      shed: 0 to 59, estimate 31
    February: 48 to 491, estimate 364, billed at 11648 cents
      flat: 48 to 432, estimate 336
      shed: 0 to 59, estimate 28
    The landlord's share: 212 to 260, estimate 220
      house: 1232 to 1280, estimate 1240
      flat: exactly 420
      shop: exactly 600
    """
}
