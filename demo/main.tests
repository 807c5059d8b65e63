import system { FakeLog, FakeStdout }

test "the demo answers old, swapped, reused and unknown names, and follows a merger" {
  var stdout = FakeStdout.new()
  code = with Console = edit stdout, Log = FakeLog.new() { main() }
  expect code == 0
  expect stdout.out.utf8_lossy().lines() == [
    "Refused: streets 102 and 104 would have the same name on 2020-01-01",
    "mill lane, on 1975-01-01:",
    "  street 101, now Station Road",
    "King Street, on 1990-01-01:",
    "  street 102, now Queen Street",
    "Mill Lane, with no date:",
    "  perhaps street 101, now Station Road (until 1980-01-01)",
    "  perhaps street 104, now Mill Lane (since 2005-01-01)",
    "Station Road, on 1975-01-01:",
    "  perhaps street 101, now Station Road (since 1980-01-01)",
    "Abbey Road, with no date:",
    "  no street has had that name",
    "Street 201, on 2000-01-01: King Street, Westby",
    "Street 201, on 2027-01-08: Abbey Road, Eastwick",
  ]
}
