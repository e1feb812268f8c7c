import system { FakeLog, FakeStdout }

test "the new department comes first, and the old one goes last" {
  var stdout = FakeStdout.new()
  code = with Console = edit stdout, Log = FakeLog.new() { main() }
  expect code == 0
  expect stdout.out.utf8_lossy().lines() == [
    "refused: employee 2 refers by department to department 1, which is deleted or isn't in the session",
    "insert department (name = 'Research', manager = null) -> id = 101",
    "insert employee (name = 'Bo', department = 101) -> id = 102",
    "update employee (id = 2) set department = 101",
    "update department (id = 101) set manager = 102",
    "delete department (id = 1)",
    "Bo is now employee 102",
  ]
}
