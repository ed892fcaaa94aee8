import system { FakeLog, FakeStdout }

test "the demo prints the routes, explains Ada's choice but not Ben's, and fits a survey" {
  var stdout = FakeStdout.new()
  code = with Console = edit stdout, Log = FakeLog.new() { main() }
  expect code == 0
  expect stdout.out.utf8_lossy().lines() == [
    "To Mill:",
    "  $0 to $15 an hour: lane ($2, 35 min)",
    "  $15 to $100 an hour: turnpike ($7, 15 min)",
    "To Airport:",
    "  $0 to $90/7 an hour: lane, ferry, avenue ($6, 95 min)",
    "  $90/7 to $15 an hour: lane, causeway, avenue ($12, 67 min)",
    "  $15 to $840/19 an hour: turnpike, causeway, avenue ($17, 47 min)",
    "  $840/19 to $100 an hour: expressway ($31, 28 min)",
    "No road leads to Island.",
    "Ada's route makes sense at $15 to $840/19 an hour.",
    "No rate in the range explains Ben's route.",
    "  It's closest at $90/7 to $90/7 an hour, where it loses $25/14.",
    "A survey of 6 travelers:",
    "  It's closest at $90/7 to $90/7 an hour, where it loses $55/14.",
    "  It loses at most $10 at $560/53 to $1680/89 an hour.",
  ]
}
