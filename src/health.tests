import ./config { Rounds }
import ./samples { east, pool, read_marks }

// Returns the readiness after each mark's probe.
fn history(
  start: Percent,
  marks: Str,
  drain: Bool = false,
  failures_to_remove: Rounds = 3,
  passes_to_restore: Rounds = 2,
) -> List<Int> {
  server = east(100, drain)
  config = Config { ..pool(100, [server]), ramp_percent: 30, failures_to_remove, passes_to_restore }
  var readiness = start, streak = Streak {}, seen = List<Int>()
  for probe in read_marks(marks) {
    streak = streak.after(probe)
    readiness = next_readiness(config, server, readiness, probe, streak)
    seen.push(readiness)
  }

  seen
}

test "it takes three failures in a row to remove a server" {
  expect history(100, "--+---") == [100, 100, 100, 100, 100, 0]
}

test "it takes two passes in a row to start a server's ramp" {
  expect history(0, "+-++++++") == [0, 0, 0, 30, 60, 90, 100, 100]
}

test "the config sets both counts" {
  expect history(100, "-", failures_to_remove: 1) == [0]
  expect history(100, "-----", failures_to_remove: 5) == [100, 100, 100, 100, 0]
  expect history(0, "++", passes_to_restore: 1) == [30, 60]
  expect history(0, "+++++", passes_to_restore: 4) == [0, 0, 0, 30, 60]
}

test "a failure pauses the ramp, and a removal starts it over" {
  expect history(30, "+-+---++") == [60, 60, 90, 90, 90, 0, 0, 30]
}

test "a probe that wasn't made changes nothing" {
  expect history(30, "--???-") == [30, 30, 30, 30, 30, 0]
  expect history(0, "+?+?") == [0, 0, 30, 30]
}

test "a draining server ramps down, and is removed sooner if it dies" {
  expect history(100, "+++++", drain: true) == [70, 40, 10, 0, 0]
  expect history(100, "---", drain: true) == [70, 40, 0]
}
