// These tests run `--preview` through the real main, on a simulated machine.
import server/scenarios { CommandResult, run_command }
import ./files { PoolFile, pool_file, weights_file }
import ./main
import ./samples { capped, east, west }

with scenarios

fn run_on(pool: PoolFile, start: Str?, arguments: Str) -> CommandResult {
  var files: List<(Str, [u8])> = [("pool.json", pool.text())], outcome = CommandResult {}
  if start is some(contents) { files.push(("weights.json", contents)) }
  scenarios.run(main.main, autostart: false, files: files, () => {
    outcome = run_command(arguments)
  })

  outcome
}

fn preview(pool: PoolFile, start: Str?, options: Str = "") -> CommandResult {
  run_on(pool, start, "pool.json . --preview {options}")
}

fn round_lines(run: CommandResult) -> List<Text> {
  run.stdout.lines().filter(line => line.starts_with("round ")).map(line => "{line}")
}

// `lines` is all that the preview prints, but for the last line break.
fn expect_report(run: CommandResult, exit_code: Int, lines: Str) {
  expect run == CommandResult { exit_code, stdout: "{lines}\n" }
}

fn expect_refusal(run: CommandResult, exit_code: Int, reason: Str) {
  expect run.exit_code == exit_code and run.stdout == ""
  expect run.stderr.contains(reason)
}

fn three_servers() -> PoolFile {
  pool_file(150, [("a", east(100)), ("b", east(100)), ("c", west(100))])
}

// Refusals

test "a preview refuses a bad number of rounds" {
  rounds = each("0", "10001", "-1", "1.5", "many", "99999999999999999999", "")
  expect_refusal(preview(three_servers(), none, "--rounds {rounds}"), 2, "--rounds")
}

test "a preview's options are refused without --preview" {
  option = each("--rounds 200", "--down b", "--up b", "--down-zone east")
  expect_refusal(run_on(three_servers(), none, "pool.json . {option}"), 2, "--preview")
}

test "an unknown name or zone is refused, as is a name that's up and down, with or without a folder" {
  (options, reason) = each(
    ("--down a --down old", "no server is named old"),
    ("--up east", "no server is named east"),
    ("--down-zone west --down-zone East", "no server is in the zone East"),
    ("--down-zone a", "no server is in the zone a"),
    ("--up a --up b --down b", "both --up and --down are given b"),
  )
  start = weights_file([("old", 1000, 100)])
  run = run_on(three_servers(), start, "pool.json {each(".", "gone")} --preview {options}")
  expect_refusal(run, 2, reason)
}

test "a preview refuses a config that the keeper does, before it looks for the folder" {
  pool = three_servers().set_for("a", "probe_url", "http://127.0.0.1:0/")
  expect_refusal(run_on(pool, none, "pool.json {each(".", "gone")} --preview"), 2, "port")
}

test "a preview refuses a cap of 0" {
  pool = trial(50).set_for("c", "max_weight", 0)
  expect_refusal(preview(pool, thirds()), 2, "max_weight")
}

test "a preview needs its folder" {
  folder = each("gone", "gone/too", "pool.json")
  expect_refusal(run_on(three_servers(), none, "pool.json {folder} --preview"), 1, folder)
}

test "a preview refuses a weights.json that holds something else" {
  other =
    each(three_servers().text(), "", weights_file([("a", -1, 0)]), weights_file([("a", 1, 101)]))
  expect_refusal(preview(three_servers(), other), 1, "isn't a weights file")
}

test "a preview refuses a readiness above 100, in weights that add up" {
  pool = pool_file(100, [("a", east(100))])
  expect_refusal(preview(pool, weights_file([("a", 1000, 101)])), 1, "weights")
}

test "a preview refuses a weights.json that can't be read" {
  files: List<(Str, [u8])> = [("pool.json", three_servers().text()), ("out/weights.json/inner", "")]
  scenarios.run(main.main, autostart: false, files: files, () => {
    expect_refusal(run_command("pool.json out --preview"), 1, "weights.json")
  })
}

// Who is up

test "a server is down only if the file lists it with no readiness" {
  start = weights_file([("a", 1000, 100), ("b", 0, 0)])
  expect round_lines(preview(three_servers(), start, "--rounds 3"))
    == ["round 1 trusted", "round 2 trusted a=910 c=90", "round 3 trusted a=834 c=166"]
}

test "a server that's named as down gets nothing at a first start" {
  report = """
    round 1 trusted a=667 c=333
    a up weight=667 readiness=100 load=100%
    b down weight=0 readiness=0 load=0%
    c up weight=333 readiness=100 load=49%
    spilled 333 of 1000
    """
  expect_report(preview(three_servers(), none, "--down b"), 0, report)
}

fn preview_building(options: Str) -> CommandResult {
  pool = pool_file(300, [
    ("a", east(100)),
    ("b", east(100)),
    ("c", east(100)),
    ("d", east(100)),
    ("e", west(400)),
  ])
  start = weights_file([
    ("a", 250, 100),
    ("b", 250, 100),
    ("c", 250, 100),
    ("d", 250, 100),
    ("e", 0, 100),
  ])
  preview(pool, start, options)
}

test "a server that's named as up survives its zone, in whatever order the options come" {
  report = """
    round 1 trusted
    round 3 trusted a=334 b=0 c=0 d=0 e=666
    a up weight=334 readiness=100 load=100%
    b down weight=0 readiness=0 load=0%
    c down weight=0 readiness=0 load=0%
    d down weight=0 readiness=0 load=0%
    e up weight=666 readiness=100 load=49%
    spilled 666 of 1000
    """
  options = each(
    "--down-zone east --up a",
    "--up a --down-zone east",
    "--up a --down-zone east --down b --up a --down-zone east",
    "--down d --down c --down b --down d",
  )
  expect_report(preview_building(options), 0, report)
}

test "a new server and one that's named as up ramp up together" {
  pool = pool_file(200, [("new", east(55)), ("a", east(100)), ("b", east(100)), ("c", east(100))])
  start = weights_file([("a", 500, 100), ("b", 0, 0), ("c", 0, 0), ("old", 500, 100)])
  report = """
    round 1 trusted a=1000 old=0
    round 2 trusted new=48 a=866 c=86
    round 3 trusted new=84 a=763 c=153
    round 4 trusted new=113 a=682 c=205
    new up weight=113 readiness=30 load=41%
    a up weight=682 readiness=100 load=136%
    b down weight=0 readiness=0 load=0%
    c up weight=205 readiness=30 load=41%
    spilled 0 of 1000
    problem: short of the demand by 54
    """
  expect_report(preview(pool, start, "--up c --rounds 4"), 3, report)
}

test "any name that a config can have can be given" {
  name = each("-north", "web 1", "é", "")
  pool = pool_file(100, [(name, east(100)), ("b", east(100))])
  expect round_lines(preview(pool, none, "--down '{name}'")) == ["round 1 trusted b=1000"]
}

// Rounds

test "with no weights.json, a preview is a first start" {
  expect round_lines(preview(three_servers(), none)) == ["round 1 trusted a=500 b=500"]
}

test "a change after many quiet rounds is shown, if that round is played" {
  (options, passes, is_shown) = each(
    ("", 200, true),
    ("", 201, false),
    ("--rounds 1", 2, false),
    ("--rounds 1 --rounds 2", 2, true),
    ("--rounds 10000", 10_000, true),
    ("--rounds 10000", 10_001, false),
  )
  pool = pool_file(100, [("a", east(100)), ("b", east(100))])
    .set("passes_to_restore", passes)
    .set("ramp_percent", 100)
  lines = round_lines(preview(pool, weights_file([("a", 1000, 100)]), options))
  expect lines[0] == "round 1 trusted"
  expect lines[1..].join("") == if is_shown { "round {passes} trusted a=500 b=500" } else { "" }
}

test "an idle server's ramp prints no line" {
  report = """
    round 1 trusted
    a up weight=500 readiness=100 load=75%
    b up weight=500 readiness=100 load=75%
    c up weight=0 readiness=70 load=0%
    spilled 0 of 1000
    """
  start = weights_file([("a", 500, 100), ("b", 500, 100), ("c", 0, 30)])
  expect_report(preview(three_servers(), start, "--rounds 4"), 0, report)
}

test "an idle server's removal prints no line" {
  report = """
    round 1 trusted
    a up weight=500 readiness=100 load=75%
    b up weight=500 readiness=100 load=75%
    c down weight=0 readiness=0 load=0%
    spilled 0 of 1000
    """
  start = weights_file([("a", 500, 100), ("b", 500, 100), ("c", 0, 100)])
  expect_report(preview(three_servers(), start, "--down c"), 0, report)
}

test "the ramp of a server that's at its cap prints no line" {
  report = """
    round 1 trusted
    a up weight=475 readiness=100 load=71%
    b up weight=475 readiness=100 load=71%
    c up weight=50 readiness=100 load=7%
    spilled 0 of 1000
    """
  start = weights_file([("a", 475, 100), ("b", 475, 100), ("c", 50, 50)])
  expect_report(preview(trial(50), start), 0, report)
}

test "with a small total, only the steps of a ramp that move a weight print a line" {
  report = """
    round 1 trusted a=8 b=2
    round 3 trusted a=7 b=3
    round 5 trusted a=6 b=4
    round 8 trusted a=5 b=5
    a up weight=5 readiness=100 load=50%
    b up weight=5 readiness=100 load=50%
    spilled 0 of 10
    """
  pool = pool_file(100, [("a", east(100)), ("b", east(100))]).set("total", 10)
  expect_report(preview(pool, weights_file([("a", 9, 100), ("b", 1, 10)])), 0, report)
}

test "servers that have left the config and lose weight come last, in the file's order" {
  start = weights_file([
    ("z", 300, 100),
    ("b", 200, 100),
    ("idle", 0, 100),
    ("y", 400, 100),
    ("a", 100, 100),
  ])
  expect round_lines(preview(three_servers(), start)) == ["round 1 trusted a=500 b=500 z=0 y=0"]
}

test "a draining remote server hands over to a local one as that ramps up" {
  pool = pool_file(100, [("a", east(100)), ("r", west(100, drain: true))]).set("ramp_percent", 25)
  report = """
    round 1 trusted a=250 r=750
    round 2 trusted a=500 r=500
    round 3 trusted a=750 r=250
    round 4 trusted a=1000 r=0
    a up weight=1000 readiness=100 load=100%
    r up weight=0 readiness=0 load=0% draining
    spilled 0 of 1000
    """
  expect_report(preview(pool, weights_file([("a", 0, 0), ("r", 1000, 100)]), "--up a"), 0, report)
}

test "when every server is draining, a round is unwritten only if the weights fall short" {
  (total, line) = each(
    (601, "round 1 unwritten"),
    (600, "round 1 distrusted old=0"),
    (599, "round 1 distrusted a=599 old=0"),
  )
  pool = pool_file(100, [("a", east(100, drain: true))]).set("total", total)
  expect round_lines(preview(pool, weights_file([("a", 600, 100), ("old", 400, 100)]))) == [line]
}

test "an unwritten round leaves a server that's down as it was" {
  pool = pool_file(100, [("a", east(100, drain: true)), ("b", west(100, drain: true))])
    .set("total", 2000)
  report = """
    round 1 unwritten
    a up weight=600 readiness=60 load=30% draining
    b down weight=400 readiness=100 load=20% draining
    spilled 400 of 2000
    problem: b is down and has weight
    problem: a is draining and has weight
    problem: b is draining and has weight
    problem: short of the demand by 100
    """
  expect_report(
    preview(pool, weights_file([("a", 600, 60), ("b", 400, 100)]), "--down b"),
    3,
    report,
  )
}

// Holds and guesses

test "losing a whole building starts a hold, which is a problem" {
  report = """
    round 1 distrusted
    a down weight=250 readiness=100 load=75%
    b down weight=250 readiness=100 load=75%
    c down weight=250 readiness=100 load=75%
    d down weight=250 readiness=100 load=75%
    e up weight=0 readiness=100 load=0%
    spilled 0 of 1000
    problem: a is down and has weight
    problem: b is down and has weight
    problem: c is down and has weight
    problem: d is down and has weight
    """
  expect_report(preview_building("--down-zone east"), 3, report)
}

test "a first start with every zone down is guessed" {
  pool = pool_file(150, [("a", east(100)), ("b", west(100)), ("c", west(300))])
  report = """
    round 1 distrusted a=667 b=83 c=250
    a down weight=667 readiness=0 load=100%
    b down weight=83 readiness=0 load=12%
    c down weight=250 readiness=0 load=12%
    spilled 333 of 1000
    problem: a is down and has weight
    problem: b is down and has weight
    problem: c is down and has weight
    problem: short of the demand by 150
    """
  expect_report(preview(pool, none, "--down-zone east --down-zone west"), 3, report)
}

test "a guess adds only the shortfall, and ignores a cap" {
  servers: List<(Str, Server)> = [
    ("a", east(100)),
    ("b", capped(east(300), 10)),
    ("c", east(100, drain: true)),
  ]
  report = """
    round 1 distrusted a=50 b=150
    a down weight=50 readiness=0 load=4%
    b down weight=150 readiness=0 load=4%
    c up weight=1000 readiness=100 load=83% draining
    spilled 0 of 1200
    problem: a is down and has weight
    problem: b is down and has weight
    problem: c is draining and has weight
    problem: short of the demand by 100
    """
  start = weights_file([("a", 0, 0), ("b", 0, 0), ("c", 1000, 100)])
  expect_report(preview(pool_file(100, servers).set("total", 1200), start), 3, report)
}

test "a pool that's all draining is scaled down to a lower total, without a server that has left" {
  pool =
    pool_file(100, [("a", east(100, drain: true)), ("b", east(100, drain: true))]).set("total", 100)
  report = """
    round 1 distrusted a=67 b=33 old=0
    a up weight=67 readiness=100 load=67% draining
    b up weight=33 readiness=60 load=33% draining
    spilled 0 of 100
    problem: a is draining and has weight
    problem: b is draining and has weight
    problem: short of the demand by 100
    """
  start = weights_file([("old", 400, 100), ("a", 400, 100), ("b", 200, 60)])
  expect_report(preview(pool, start), 3, report)
}

test "a lower total in a hold is met from the last readiness, and keeps a cap" {
  pool = pool_file(50, [("a", east(100)), ("b", capped(east(100), 50))]).set("total", 600)
  report = """
    round 1 distrusted a=550 b=50
    a down weight=550 readiness=100 load=45%
    b down weight=50 readiness=100 load=4%
    spilled 0 of 600
    problem: a is down and has weight
    problem: b is down and has weight
    problem: short of the demand by 50
    """
  start = weights_file([("a", 500, 100), ("b", 500, 100)])
  expect_report(preview(pool, start, "--down-zone east"), 3, report)
}

// Caps

// Three equal local servers, of which c is on trial.
fn trial(cap: Int, demand: Int = 150) -> PoolFile {
  pool_file(demand, [("a", east(100)), ("b", east(100)), ("c", capped(east(100), cap))])
}

fn thirds() -> Text {
  weights_file([("a", 334, 100), ("b", 333, 100), ("c", 333, 100)])
}

fn on_trial() -> Text {
  weights_file([("a", 475, 100), ("b", 475, 100), ("c", 50, 100)])
}

fn small_and_big() -> PoolFile {
  pool_file(100, [("c", capped(east(100), 50)), ("small", east(20)), ("big", east(1000))])
}

test "a new cap takes effect in one step, and a load still goes by the full capacity" {
  report = """
    round 1 trusted a=475 b=475 c=50
    a up weight=475 readiness=100 load=71%
    b up weight=475 readiness=100 load=71%
    c up weight=50 readiness=100 load=7%
    spilled 0 of 1000
    """
  expect_report(preview(trial(50), thirds()), 0, report)
}

test "a capped server gains nothing when another dies" {
  report = """
    round 1 trusted
    round 3 trusted a=950 b=0
    a up weight=950 readiness=100 load=85%
    b down weight=0 readiness=0 load=0%
    c up weight=50 readiness=100 load=4%
    spilled 0 of 1000
    """
  expect_report(preview(trial(50, demand: 90), on_trial(), "--down b"), 0, report)
}

test "a surplus can put another server at its own cap" {
  pool = pool_file(400, [
    ("a", east(300)),
    ("b", east(100)),
    ("c", capped(east(100), 50)),
    ("d", capped(east(200), 300)),
  ])
  report = """
    round 1 trusted a=488 b=162 c=50 d=300
    a up weight=488 readiness=100 load=65%
    b up weight=162 readiness=100 load=64%
    c up weight=50 readiness=100 load=20%
    d up weight=300 readiness=100 load=60%
    spilled 0 of 1000
    """
  expect_report(preview(pool, none), 0, report)
}

test "a capped server ramps up as any other does, until it reaches its cap" {
  report = """
    round 1 trusted
    round 2 trusted a=476 b=476 c=48
    round 3 trusted a=455 b=454 c=91
    round 4 trusted a=440 b=440 c=120
    a up weight=440 readiness=100 load=66%
    b up weight=440 readiness=100 load=66%
    c up weight=120 readiness=100 load=18%
    spilled 0 of 1000
    """
  expect_report(preview(trial(120), weights_file([("a", 500, 100), ("b", 500, 100)])), 0, report)
}

test "a cap that's raised above its server's share is as good as none" {
  report = """
    round 1 trusted a=334 b=333 c=333
    a up weight=334 readiness=100 load=50%
    b up weight=333 readiness=100 load=49%
    c up weight=333 readiness=100 load=49%
    spilled 0 of 1000
    """
  expect_report(preview(trial(400), on_trial()), 0, report)
}

test "a draining server fades from the weight that it has, even above its cap" {
  leaving = capped(east(100, drain: true), 50)
  pool =
    pool_file(150, [("a", east(100)), ("b", east(100)), ("c", leaving)]).set("ramp_percent", 50)
  report = """
    round 1 trusted a=417 b=417 c=166
    round 2 trusted a=500 b=500 c=0
    a up weight=500 readiness=100 load=75%
    b up weight=500 readiness=100 load=75%
    c up weight=0 readiness=0 load=0% draining
    spilled 0 of 1000
    """
  expect_report(preview(pool, thirds()), 0, report)
}

test "held weights stay above a cap" {
  report = """
    round 1 distrusted
    a down weight=334 readiness=100 load=50%
    b down weight=333 readiness=100 load=49%
    c down weight=333 readiness=100 load=49%
    spilled 0 of 1000
    problem: a is down and has weight
    problem: b is down and has weight
    problem: c is down and has weight
    problem: short of the demand by 150
    """
  expect_report(preview(trial(50), thirds(), "--down-zone east"), 3, report)
}

test "servers that ramp up together share a surplus by their ready capacity" {
  report = """
    round 1 trusted
    round 2 trusted c=50 small=19 big=931
    c up weight=50 readiness=100 load=5%
    small up weight=19 readiness=30 load=9%
    big up weight=931 readiness=30 load=9%
    spilled 0 of 1000
    """
  start = weights_file([("c", 1000, 100)])
  expect_report(preview(small_and_big(), start, "--rounds 4"), 0, report)
}

test "a small server that's further up its ramp gets no more than its part of a surplus" {
  report = """
    round 1 trusted c=50 small=145 big=805
    c up weight=50 readiness=100 load=5%
    small up weight=145 readiness=90 load=72%
    big up weight=805 readiness=10 load=8%
    spilled 0 of 1000
    """
  pool = small_and_big().set("passes_to_restore", 1)
  start = weights_file([("c", 200, 100), ("small", 800, 80), ("big", 0, 0)])
  expect_report(preview(pool, start, "--up big --rounds 1"), 0, report)
}

test "a surplus lifts a ramping server as far as it's ready for" {
  report = """
    round 1 trusted
    round 2 trusted a=166 c=834
    round 3 trusted a=333 c=667
    round 4 trusted a=500 c=500
    round 5 trusted a=666 c=334
    round 6 trusted a=833 c=167
    round 7 trusted a=950 c=50
    a up weight=950 readiness=100 load=57%
    c up weight=50 readiness=100 load=3%
    spilled 0 of 1000
    """
  pool = pool_file(60, [("a", east(100)), ("c", capped(east(100), 50))])
  expect_report(preview(pool, weights_file([("a", 0, 0), ("c", 1000, 100)]), "--up a"), 0, report)
}

test "a surplus spills in place of a draining local server's weight, up to the excess" {
  servers: List<(Str, Server)> = [
    ("a", east(100, drain: true)),
    ("c", capped(east(100), 50)),
    ("r", west(100)),
  ]
  report = """
    round 1 trusted a=760 r=190
    round 2 trusted a=570 c=97 r=333
    a up weight=570 readiness=60 load=85% draining
    c up weight=97 readiness=100 load=14%
    r up weight=333 readiness=100 load=49%
    spilled 333 of 1000
    problem: a is draining and has weight
    problem: c is above its cap
    """
  pool = pool_file(150, servers).set("ramp_percent", 20)
  start = weights_file([("a", 950, 100), ("c", 50, 100), ("r", 0, 100)])
  expect_report(preview(pool, start, "--rounds 2"), 3, report)
}

test "what no remote server can take stays with those that were above their caps" {
  pool = pool_file(300, [
    ("a", east(100)),
    ("x", capped(west(200), 400)),
    ("y", capped(west(100), 50)),
    ("z", capped(west(100), 100)),
  ])
  report = """
    round 1 trusted a=334 x=400 y=124 z=142
    a up weight=334 readiness=100 load=100%
    x up weight=400 readiness=100 load=60%
    y up weight=124 readiness=100 load=37%
    z up weight=142 readiness=100 load=42%
    spilled 666 of 1000
    problem: y is above its cap
    problem: z is above its cap
    """
  expect_report(preview(pool, none), 3, report)
}

// Problems

test "problems come kind by kind, and a server that has left doesn't count as spilled" {
  pool = pool_file(100, [("a", west(100, drain: true)), ("b", west(100, drain: true))])
  report = """
    round 1 unwritten
    a up weight=100 readiness=50 load=10% draining
    b down weight=200 readiness=0 load=20% draining
    spilled 300 of 1000
    problem: no server is in the local zone
    problem: b is down and has weight
    problem: a is draining and has weight
    problem: b is draining and has weight
    problem: short of the demand by 100
    """
  start = weights_file([("old", 700, 100), ("b", 200, 0), ("a", 100, 50)])
  expect_report(preview(pool, start), 3, report)
}

test "a drain that overloads the other server is a problem" {
  pool = pool_file(190, [("a", east(100)), ("b", east(100, drain: true))]).set("ramp_percent", 25)
  report = """
    round 1 trusted a=625 b=375
    round 2 trusted a=750 b=250
    round 3 trusted a=875 b=125
    round 4 trusted a=1000 b=0
    a up weight=1000 readiness=100 load=190%
    b up weight=0 readiness=0 load=0% draining
    spilled 0 of 1000
    problem: short of the demand by 90
    """
  expect_report(preview(pool, weights_file([("a", 500, 100), ("b", 500, 100)])), 3, report)
}

test "ready capacity that just meets the demand is no problem, and a hundredth less is" {
  (readiness, exit_code, ending) = each((99, 0, "of 1000\n"), (98, 3, "demand by 1\n"))
  pool = pool_file(2, [("a", east(1)), ("b", west(1))]).set("ramp_percent", 1)
  run = preview(pool, weights_file([("a", 500, 100), ("b", 500, readiness)]), "--rounds 1")
  expect run.exit_code == exit_code and run.stdout.ends_with(ending)
}

test "a mistyped local zone is a problem, and the largest numbers fit" {
  billion = 1_000_000_000
  servers: List<(Str, Server)> = [("a", east(billion)), ("b", west(billion))]
  pool = pool_file(billion, servers).set("total", billion).set("local_zone", "East")
  report = """
    round 1 trusted a=500000000 b=500000000
    a up weight=500000000 readiness=100 load=50%
    b up weight=500000000 readiness=100 load=50%
    spilled 1000000000 of 1000000000
    problem: no server is in the local zone
    """
  expect_report(preview(pool, weights_file([("a", billion, 100), ("b", 0, 100)])), 3, report)
}

test "the largest load fits" {
  report = """
    round 1 trusted a=1000000000
    a up weight=1000000000 readiness=100 load=100000000000%
    spilled 0 of 1000000000
    problem: short of the demand by 999999999
    """
  pool = pool_file(1_000_000_000, [("a", east(1))]).set("total", 1_000_000_000)
  expect_report(preview(pool, none), 3, report)
}

test "a server that a cap overloads is a problem" {
  pool = pool_file(150, [
    ("a", east(100)),
    ("b", east(100)),
    ("c", capped(east(100), 50)),
    ("r", west(1000)),
  ])
  start = weights_file([("a", 475, 100), ("b", 475, 100), ("c", 50, 100), ("r", 0, 100)])
  report = """
    round 1 trusted
    round 3 trusted a=950 b=0
    a up weight=950 readiness=100 load=142%
    b down weight=0 readiness=0 load=0%
    c up weight=50 readiness=100 load=7%
    r up weight=0 readiness=100 load=0%
    spilled 0 of 1000
    problem: a is overloaded
    """
  expect_report(preview(pool, start, "--down b"), 3, report)
}

test "a cap that isn't kept is a problem, and a load that's printed as 100% isn't" {
  pool = pool_file(150, [("a", east(100)), ("c", capped(east(100), 50)), ("r", west(1000))])
  start = weights_file([("a", 950, 100), ("c", 50, 100), ("r", 0, 100)])
  report = """
    round 1 trusted
    round 3 trusted a=0 c=667 r=333
    a down weight=0 readiness=0 load=0%
    c up weight=667 readiness=100 load=100%
    r up weight=333 readiness=100 load=4%
    spilled 333 of 1000
    problem: c is above its cap
    """
  expect_report(preview(pool, start, "--down a"), 3, report)
}

test "servers above their caps are reported before those that are overloaded" {
  pool =
    pool_file(150, [("a", capped(east(100), 900)), ("b", east(100)), ("c", capped(east(100), 50))])
  report = """
    round 1 trusted
    round 3 trusted a=900 b=0 c=100
    a up weight=900 readiness=100 load=135%
    b down weight=0 readiness=0 load=0%
    c up weight=100 readiness=100 load=15%
    spilled 0 of 1000
    problem: c is above its cap
    problem: a is overloaded
    """
  expect_report(preview(pool, on_trial(), "--down b"), 3, report)
}

test "a shortage stands in for the overloads, but not for a cap that isn't kept" {
  servers: List<(Str, Server)> = [("c", capped(east(100), 50)), ("x", east(100)), ("y", east(100))]
  pool = pool_file(250, servers).set("ramp_percent", 50)
  report = """
    round 1 trusted
    round 2 trusted c=500 x=250 y=250
    c up weight=500 readiness=100 load=125%
    x up weight=250 readiness=50 load=62%
    y up weight=250 readiness=50 load=62%
    spilled 0 of 1000
    problem: short of the demand by 50
    problem: c is above its cap
    """
  expect_report(preview(pool, weights_file([("c", 1000, 100)]), "--rounds 2"), 3, report)
}

test "a server that rounding overloads is a problem, though there's no cap" {
  report = """
    round 1 trusted a=2 b=1
    a up weight=2 readiness=100 load=133%
    b up weight=1 readiness=100 load=66%
    spilled 0 of 3
    problem: a is overloaded
    """
  pool = pool_file(200, [("a", east(100)), ("b", east(100))]).set("total", 3)
  expect_report(preview(pool, none), 3, report)
}
