// These tests run the real main on a simulated machine.
import server/scenarios { run_command }

with scenarios

const sample = `
  {
    "total": 1000, "local_zone": "east", "demand": 150, "interval_seconds": 1,
    "servers": {"a": {"zone": "east", "capacity": 100, "probe_url": "http://a.example/health"}}
  }
  `

test "a mistake in the config is refused with a message that says where it is" {
  (right, wrong, message) = each(
    (`"total": 1000`, `"total": 0`, "total"),
    (`"total": 1000`, `"total": 10.5`, "total"),
    (`"demand": 150`, `"demand": 0`, "demand"),
    (`"capacity": 100`, `"capacity": 1000000001`, "capacity"),
    (`"capacity": 100`, `"capacity": 100, "drian": true`, "drian"),
    (`"interval_seconds": 1`, `"interval_seconds": 0`, "interval_seconds"),
    (`"interval_seconds": 1`, `"ramp_percent": 101`, "ramp_percent"),
    (`http://a.example`, `ftp://a.example`, "probe_url"),
    (`http://a.example`, `http://user@a.example`, "probe_url"),
    (
      `{"a": {`,
      `{"a": {"zone": "west", "capacity": 1, "probe_url": "http://b"}, "a": {`,
      "appears twice",
    ),
    (
      `"a": {"zone": "east", "capacity": 100, "probe_url": "http://a.example/health"}`,
      "",
      "no servers",
    ),
  )
  scenarios.run(
    main,
    autostart: false,
    files: [("pool.json", sample.replace(right, wrong))],
    () => {
      run = run_command("pool.json")
      expect run.exit_code == 2
      expect run.stderr.contains(message)
    },
  )
}
