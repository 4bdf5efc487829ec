import system { FakeStdout }

test "the demo explains the best match, and says when there's none" {
  var stdout = FakeStdout.new()
  with Console = edit stdout { look_up(["Depot 13", "Zzyzx"]) }
  expect stdout.out.utf8_lossy().lines() == [
    "Depot 13",
    "  0.82  Depot 13 Logistics",
    "          Depot = Depot (same)",
    "          13 = 13 (same)",
    "          left over: Logistics",
    "  0.18  Depot 12 Logistics",
    "Zzyzx",
    "  no match",
  ]
}
