import sim
import system { FakeStdout }

test "the api catches an event that came during its run, and the web waits for its certificate" {
  sim.set_max_delay(0ms)
  var stdout = FakeStdout.new()
  with Console = edit stdout { main() }
  expect stdout.out.utf8_lossy() == """
    looking at api, because it was marked
    looking at database, because it was marked
    database is up
    looking at web, because it was marked
    looking at api, because came_up("database") was reported during its last run
    api is up
    -- settled, with 1 waiting
    -- web is parked for 80ms, until certificate_issued
    looking at web, because certificate_issued was reported
    web is up
    -- settled, with 0 waiting

    """
}
