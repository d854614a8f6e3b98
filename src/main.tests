// These tests run the real main on a simulated machine.
import json
import server/scenarios {
  Behavior, HostProcess, checkpoint, main_host, read_file, remove_file, run_command, set_disk_fault,
  set_peer, set_peer_behavior, start_command, wait, write_file,
}
import ./files { PoolFile, pool_file, weights_file }
import ./samples { east, west }

with scenarios

const command = "pool.json out"

// Servers a and b are local, and c is remote. Rounds start each second, and a probe has 0.4 s.
fn three_servers(drained: Str = "") -> PoolFile {
  var pool = pool_file(150, [("a", east(100)), ("b", east(100)), ("c", west(100))])
  for name in ["a", "b", "c"] { pool = pool.set_for(name, "drain", drained.contains(name)) }
  pool.at_peers().set("interval_seconds", 1).set("timeout_seconds", 0.4).set("ramp_percent", 25)
}

fn edit_config(pool: PoolFile) { write_file("pool.json", pool.text()) }

fn with_pool(story: fn()) {
  scenarios.run(
    main,
    autostart: false,
    files: [("pool.json", three_servers().text()), ("out/other", "")],
    story,
  )
}

// Returns halfway between two rounds, so that each second of waiting is one more round.
fn start_keeper() -> HostProcess {
  keeper = start_command(command)
  wait(700ms)
  keeper
}

fn stop(keeper: HostProcess) {
  keeper.signal(:kill)
  _ = keeper.wait_for_exit(1s)
}

// Reads the file as a load balancer would.
fn published() -> List<Int> {
  file = json.parse(read_file("out/weights.json") else return [])
  ["a", "b", "c"].map(name => file.at("servers").at(name).at("weight").int())
}

// Starting and stopping

test "it publishes at once, probes each round, and stops at SIGTERM" {
  with_pool(() => {
    since = checkpoint()
    keeper = start_keeper()
    expect published() == [500, 500, 0]

    wait(4s)
    expect since.outgoing_calls("GET /health").size == 15
    keeper.signal(:term)
    expect keeper.wait_for_exit(1s) == 0
  })
}

test "it won't start without both operands, or without its folder" {
  with_pool(() => {
    expect run_command("pool.json").exit_code == 2
    run = run_command("pool.json missing")
    expect run.exit_code == 1 and run.stderr.contains("missing")
  })
}

test "it won't start on a file that holds something else" {
  with_pool(() => {
    other = each(three_servers().text(), "", weights_file([("a", -1, 0)]))
    write_file("out/weights.json", other)
    run = run_command(command)
    expect run.exit_code == 1 and run.stderr.contains("isn't a weights file")
    expect read_file("out/weights.json") == other
  })
}

test "a second keeper of the same file refuses to start" {
  with_pool(() => {
    _ = start_keeper()
    run = run_command(command)
    expect run.exit_code == 1 and run.stderr.contains("another keeper")
  })
}

test "probes that are cut short by SIGTERM count against nobody" {
  with_pool(() => {
    keeper = start_keeper()
    set_peer("b", :stall)
    wait(2500ms)
    keeper.signal(:term)
    expect keeper.wait_for_exit(1s) == 0
    expect published() == [500, 500, 0]
  })
}

// Probes and ramps

test "a server that fails in any way is removed, and is eased back in" {
  with_pool(() => {
    keeper = start_keeper()
    set_peer(
      "b",
      each(:down, :stall, :drop, :status(503), :status(404), :status(302), :slow(450ms)),
    )
    wait(2s)
    expect published() == [500, 500, 0]
    wait(1s)
    expect published() == [667, 0, 333]

    set_peer("b", :ok)
    wait(2s)
    expect published() == [667, 167, 166]
    wait(3s)
    expect published() == [500, 500, 0]
    expect keeper.stderr().count("b fails its probe") == 1
    expect keeper.stderr().count("b passes its probe again") == 1
  })
}

test "a server that answers with any 2xx status keeps its weight" {
  with_pool(() => {
    set_peer("b", :status(each(201, 204, 299)))
    _ = start_keeper()
    wait(4s)
    expect published() == [500, 500, 0]
  })
}

test "a redirect fails a probe, and isn't followed" {
  with_pool(() => {
    since = checkpoint()
    moved = Behavior {
      response: :status(302),
      path: "/health",
      headers: [("location", "/health/new")],
    }

    set_peer_behavior("b", moved)
    _ = start_keeper()
    expect published() == [667, 0, 333]
    expect since.outgoing_calls("GET /health/new").is_empty()
  })
}

test "slow servers are probed at the same time" {
  with_pool(() => {
    for name in ["a", "b", "c"] { set_peer(name, :slow(350ms)) }
    _ = start_keeper()
    expect published() == [500, 500, 0]
  })
}

test "a restart carries on with a ramp" {
  with_pool(() => {
    set_peer("b", :down)
    first = start_keeper()
    set_peer("b", :ok)
    wait(2s)
    expect published() == [667, 167, 166]

    stop(first)
    _ = start_keeper()
    expect published() == [667, 333, 0]
  })
}

// Holds and guesses

test "a blackout holds the weights, even through a restart" {
  with_pool(() => {
    set_peer("b", :down)
    first = start_keeper()
    for name in ["a", "c"] { set_peer(name, :stall) }
    wait(10s)
    expect published() == [667, 0, 333]
    expect first.stderr().count("the weights are held") == 1

    stop(first)
    second = start_keeper()
    wait(10s)
    expect published() == [667, 0, 333]

    for name in ["a", "b", "c"] { set_peer(name, :ok) }
    wait(5s)
    expect published() == [500, 500, 0]
    expect second.stderr().contains("following the probes")
  })
}

test "a first start in a blackout is guessed, until a server passes after a restart" {
  with_pool(() => {
    for name in ["a", "b", "c"] { set_peer(name, :down) }
    first = start_keeper()
    expect published() == [500, 500, 0]
    expect first.stderr().count("the missing weight is guessed") == 1

    stop(first)
    _ = start_keeper()
    wait(5s)
    expect published() == [500, 500, 0]

    set_peer("c", :ok)
    wait(1s)
    expect published() == [0, 0, 1000]
  })
}

test "a new total is published even in a blackout" {
  with_pool(() => {
    _ = start_keeper()
    for name in ["a", "b", "c"] { set_peer(name, :down) }
    edit_config(three_servers().set("total", 64))
    wait(1s)
    expect published() == [32, 32, 0]
  })
}

// The weights file

test "weights that haven't changed aren't written again" {
  with_pool(() => {
    keeper = start_keeper()
    wait(5s)
    expect keeper.stderr().count("published") == 1
  })
}

test "a ramp waits while the disk is full" {
  with_pool(() => {
    set_peer("b", :down)
    keeper = start_keeper()
    set_peer("b", :ok)
    set_disk_fault(:full)
    wait(10s)
    expect published() == [667, 0, 333]
    expect keeper.stderr().count("not publishing") == 1

    set_disk_fault(:ok)
    wait(1s)
    expect published() == [667, 167, 166]
  })
}

test "a file that's removed or damaged is put back, even in a blackout" {
  with_pool(() => {
    set_peer("b", :down)
    _ = start_keeper()
    for name in ["a", "c"] { set_peer(name, :down) }
    if each(true, false) {
      remove_file("out/weights.json")
    } else {
      write_file("out/weights.json", "oops")
    }

    wait(1s)
    expect published() == [667, 0, 333]
  })
}

// Edits of the config

test "a broken edit is logged once, and the last good config stays in force" {
  with_pool(() => {
    keeper = start_keeper()
    write_file("pool.json", three_servers().set("total", 64).text()[..40])
    set_peer("b", :down)
    wait(3s)
    expect published() == [667, 0, 333]
    expect keeper.stderr().count("keeping the last good config") == 1

    edit_config(three_servers().set("total", 30))
    wait(1s)
    expect published() == [20, 0, 10]
  })
}

test "a cap that's added, changed or removed takes effect in the next round, and a bad one doesn't" {
  with_pool(() => {
    keeper = start_keeper()
    for (cap, weights) in [(50, [50, 950, 0]), (0, [50, 950, 0]), (200, [200, 800, 0])] {
      edit_config(three_servers().set_for("a", "max_weight", cap))
      wait(1s)
      expect published() == weights
    }

    expect keeper.stderr().count("max_weight") == 1
    edit_config(three_servers())
    wait(1s)
    expect published() == [500, 500, 0]
  })
}

// Drains

test "an edit of the config drains a server, and a restart carries on with the drain" {
  with_pool(() => {
    first = start_keeper()
    edit_config(three_servers(drained: "a"))
    first.signal(:hup)
    wait(1s)
    expect published() == [375, 625, 0]

    stop(first)
    _ = start_keeper()
    expect published() == [250, 667, 83]
    wait(2s)
    expect published() == [0, 667, 333]
  })
}

test "a drain that's asked for while the probes are out counts in that round" {
  with_pool(() => {
    _ = start_keeper()
    set_peer("b", :stall)
    wait(2500ms)  // The probe that will remove b is waiting.
    edit_config(three_servers(drained: "a"))
    wait(500ms)
    expect published() == [375, 0, 625]
  })
}

test "a draining server gains nothing on weights that were put in the file from outside" {
  with_pool(() => {
    _ = start_keeper()
    edit_config(three_servers(drained: "a"))
    write_file("out/weights.json", weights_file([("a", 200, 100), ("b", 800, 100)]))
    wait(1s)
    expect published()[0] == 150
  })
}

test "when every server is draining, the weights stay and the log says why" {
  with_pool(() => {
    keeper = start_keeper()
    edit_config(three_servers(drained: "abc"))
    set_peer("b", :down)
    wait(5s)
    expect published() == [500, 500, 0]
    expect keeper.stderr().count("every server is draining") == 1
  })
}

test "when every server is draining, a lower total is still met" {
  with_pool(() => {
    _ = start_keeper()
    edit_config(three_servers(drained: "abc").set("total", 64))
    wait(1s)
    expect published() == [32, 32, 0]
  })
}

test "when every server is draining, a higher total waits for one that isn't" {
  with_pool(() => {
    keeper = start_keeper()
    edit_config(three_servers(drained: "abc").set("total", 2000))
    wait(3s)
    expect published() == [500, 500, 0]
    expect keeper.stderr().count("not publishing: every server is draining") == 1

    edit_config(three_servers(drained: "ab").set("total", 2000))
    wait(1s)
    expect published() == [375, 375, 1250]
  })
}

test "when every server is draining, a file that's removed is still put back" {
  with_pool(() => {
    _ = start_keeper()
    edit_config(three_servers(drained: "abc"))
    remove_file("out/weights.json")
    wait(1s)
    expect published() == [500, 500, 0]
  })
}

// Drains server a while `faults` watches the file, and then expects a restart to finish the job.
fn drain_under(faults: fn(HostProcess)) {
  with_pool(() => {
    keeper = start_keeper()
    edit_config(three_servers(drained: "a"))
    faults(keeper)

    most = published()[0]
    stop(keeper)
    _ = start_keeper()
    expect published()[0] <= most
    wait(6s)
    expect published() == [0, 667, 333]
  })
}

test "whatever fails during a drain, the file is whole, adds up, and never gives weight back" {
  drain_under(_ => simulate(except: [:power_loss], () => {
    var most = 500
    for _ in 0..6 {
      wait(500ms)
      weights = published()
      expect weights.sum() == 1000 and weights[0] <= most
      most = weights[0]
    }
  }))
}

// A new file is visible before its name is synced, so no program can stop a power cut from undoing
// a save that's unfinished or has failed. One that's been logged as published has to last.
test "a power cut during a drain undoes no save that had finished" {
  drain_under(keeper => simulate(() => {
    var seen = 500, most = 500, saves = 1
    for _ in 0..8 {
      wait(500ms)
      saves_now = keeper.stderr().count("published:")
      if saves_now > saves { most = seen }
      saves = saves_now

      weights = published()
      expect weights.sum() == 1000 and weights[0] <= most
      seen = weights[0]
    }
  }))
}

// Previews on a keeper's machine. The rest are in preview.tests.

test "a preview makes no probe, doesn't wait, and changes nothing on the disk" {
  with_pool(() => {
    start = each("", weights_file([("a", 1000, 100)]), "oops")
    if start != "" { write_file("out/weights.json", start) }
    since = checkpoint()
    changes = main_host().edit_disk(disk => disk.changes_tried)
    files = main_host().edit_disk(disk => copy disk.files)

    preview = start_command("{command} --preview --down c")
    expect preview.wait_for_exit(100ms) == if start == "oops" { 1 } else { 0 }
    expect since.outgoing_calls("").is_empty()
    expect main_host().edit_disk(disk => disk.changes_tried) == changes
    expect main_host().edit_disk(disk => copy disk.files) == files
  })
}

test "previews that run beside a keeper each see one of its files, and don't disturb it" {
  with_pool(() => {
    keeper = start_keeper()
    edit_config(three_servers(drained: "a"))

    // Every sync is slow, so that some previews come in the middle of a save.
    set_disk_fault(:slow(100ms))
    for _ in 0..50 {
      previews = List.filled_by(2, _ => start_command("{command} --preview"))
      wait(90ms)
      for preview in previews {
        expect preview.wait_for_exit(1s) == 0
        expect preview.stdout().contains("b up weight=667 readiness=100 load=100%\n")
      }
    }

    expect published() == [0, 667, 333]
    expect keeper.stderr().count("published") == 5
  })
}
