// These tests start the real main on configs that are wrong, or nearly so.
import json
import server/scenarios { CommandResult, run_command }
import ./files { PoolFile, pool_file }
import ./main
import ./samples { east, west }

with scenarios

fn one_server() -> PoolFile { pool_file(150, [("a", east(100))]) }

// With a usable config, the keeper stops for want of its folder.
fn start_on(pool: PoolFile) -> CommandResult {
  var outcome = CommandResult {}
  scenarios.run(main.main, autostart: false, files: [("pool.json", pool.text())], () => {
    outcome = run_command("pool.json out")
  })

  outcome
}

// Returns none if the URL is accepted.
fn refusal_of(url: Str) -> Text? {
  pool = pool_file(100, [("web1", east(100)), ("web7", east(100))])
    .set_for("web1", "probe_url", "http://127.0.0.1:65535/")
    .set_for("web7", "probe_url", url)
  run = start_on(pool)
  if run.exit_code == 1 and run.stderr.contains("weights.lock") { return none }
  expect run.exit_code == 2 and run.stdout == ""
  expect run.stderr.contains("web7") and not run.stderr.contains("web1")
  run.stderr
}

test "a mistake in the config is refused with a message that says where it is" {
  (pool, message) = each(
    (one_server().set("total", 0), "total"),
    (one_server().set("total", 10.5), "total"),
    (one_server().set("demand", 0), "demand"),
    (one_server().set_for("a", "capacity", 1_000_000_001), "capacity"),
    (one_server().set_for("a", "drian", true), "drian"),
    (one_server().set("interval_seconds", 0), "interval_seconds"),
    (one_server().set("ramp_percent", 101), "ramp_percent"),
    (one_server().set_for("a", "probe_url", "ftp://a.example/health"), "probe_url"),
    (one_server().set_for("a", "probe_url", "http://user@a.example/health"), "probe_url"),
    (pool_file(150, [("a", west(1)), ("a", east(100))]), "appears twice"),
    (pool_file(150, []), "no servers"),
  )
  run = start_on(pool)
  expect run.exit_code == 2
  expect run.stderr.contains(message)
}

test "a cap is a whole number from 1 to a billion" {
  (cap, is_usable) = if each(false, true) {
    (each("1", "1000000000", "null"), true)
  } else {
    (each("0", "-1", "1000000001", "99999999999999999999", "50.5", `"50"`, `""`, "true"), false)
  }

  run = start_on(one_server().set_for("a", "max_weight", json.decode<json.RawJson>(cap)))
  expect run.exit_code == if is_usable { 1 } else { 2 }
  expect run.stderr.contains("max_weight") == not is_usable
}

test "a refused probe URL's message names the server and the cause" {
  (url, cause) = each(
    ("http://127.0.0.1:8001/health check", "space"),
    ("http://127.0.0.1:80001/", "port"),
    ("http://127.0.0.1:0/", "port"),
    ("http://127.0.0.1:65536/", "port"),
    ("http://127.0.0.1:8001/#top", "fragment"),
  )
  message = refusal_of(url) else panic("the URL was accepted")
  expect message.contains(cause)
}

test "a port is blamed exactly when it's wrong, whatever else the URL has" {
  set_time_limit(120s)
  (port, is_bad_port) = if each(false, true) {
    (each(":0", ":65536", ":99999999999999999999", ":000080", ":-1", ":+80", ":web", ":"), true)
  } else {
    (each("", ":1", ":080", ":65535"), false)
  }

  host = each("a.example", "[::1]", "user:secret@a.example")
  rest = each("", "/a:0", "?at=b@c:0", "#top:0", "/a b")
  message = refusal_of("http://{host}{port}{rest}") else ""
  expect message.contains("port") == is_bad_port
  expect message.contains("space") == rest.has(' ')
  expect message.is_empty() == not (is_bad_port or host.has('@') or rest.has('#') or rest.has(' '))
  expect not message.contains("secret")
}

test "a character that a URL can't have is blamed wherever it is" {
  set_time_limit(120s)
  (stray, cause) = each((" ", "space"), ("\t", "control"), ("\\", "backslash"), ("é", "non-ASCII"))
  url = "http://a:80/b?c"
  at = each(0..=url.size)
  message = refusal_of("{url[..at]}{stray}{url[at..]}") else panic("the URL was accepted")
  expect message.contains(cause)
}
