// Previews generated files, and then starts a real keeper on them, whose servers answer as was
// assumed. A plain report of what that keeper leaves in its file has to match the preview's.
import json
import server/scenarios {
  CommandResult, read_file, run_command, set_peer, start_command, wait, write_file,
}
import ./config
import ./files { PoolFile, pool_file }
import ./main
import ./samples { Percentage, Settings, Small, east, numbers }
import ./weights { Entry, Weights }

with scenarios

type Zone = east | west | north
type Word = nothing | up | down

data Server { zone: Zone, capacity: Small, drain: Bool, cap: Small?, word: Word }
data Listing { weight: Small?, readiness: Percentage? }  // none stands for 0

// The config has s0, and any of s1 to s3. The file may have any of s0 to s4.
data Story {
  first: Server,
  others: [Server?; 3],
  listings: [Listing?; 5],
  demand: Small,
  new_total: Small?,  // or else the file's weights add up to the total
  settings: Settings,
  down_zone: Zone?,
}

fn Story.servers(self) -> Map<Text, Server> {
  var servers: Map<Text, Server> = Map.of_pairs([("s0", @first)])
  for i, other in @others {
    if other is some(server) { servers["s{i + 1}"] = server }
  }

  servers
}

// The file's order is the reverse of the config's.
fn Story.start(self) -> Weights {
  var start = Weights.empty()
  for i, listing in reverse @listings {
    if listing is some(found) {
      start.servers["s{i}"] = Entry {
        weight: found.weight else 0,
        readiness: found.readiness else 0,
      }
    }
  }

  start
}

fn Story.total(self) -> Int { @new_total else max(numbers(@start()).sum(), 1) }

fn Story.config(self) -> PoolFile {
  drawn = @servers()
  servers = drawn.map((name, server) => {
    sample = east(server.capacity, server.drain)
    (name[..], config.Server { ..sample, zone: server.zone.name, max_weight: server.cap })
  })

  pool_file(@demand, servers)
    .at_peers()
    .set("total", @total())
    .set("failures_to_remove", @settings.failures)
    .set("passes_to_restore", @settings.passes)
    .set("ramp_percent", @settings.ramp)
    .set("distrust_percent", @settings.distrust)
}

fn Story.options(self) -> Text {
  var options = ""
  for name, server in @servers() {
    if server.word != :nothing { options.add(" --{server.word.name} {name}") }
    if server.zone == @down_zone { options.add(" --down-zone {server.zone.name}") }
  }

  options
}

fn Story.is_down(self, name: Str) -> Bool {
  server = @servers()[name]
  was_dead = @start().servers.has(name) and @start().of(name).readiness == 0
  server.word == :down or (server.word == :nothing and (was_dead or server.zone == @down_zone))
}

fn Story.verdict(self, was: Weights) -> Text {
  var weight = 0, passed = 0, failed = 0
  for name, server in @servers() {
    weight += was.of(name).weight
    if server.drain { continue }
    if not @is_down(name) { passed += 1 } else if was.of(name).readiness > 0 { failed += 1 }
  }

  if @servers().all((_, server) => server.drain) and weight < @total() { return "unwritten" }
  is_trusted = passed > 0 and failed * 100 / (failed + passed) < @settings.distrust
  if is_trusted { "trusted" } else { "distrusted" }
}

// `files` is what weights.json held at the start, and after each round.
fn Story.round_lines(self, files: [Weights]) -> List<Text> {
  var names = @servers().keys(), lines = List<Text>()
  for name, _ in files[0].servers { names.push_unique(name) }
  for round in 1..files.size {
    verdict = @verdict(files[round - 1])
    changed = names.filter(name => files[round].of(name).weight != files[round - 1].of(name).weight)
    if round > 1 and changed.is_empty() and verdict == @verdict(files[round - 2]) { continue }
    changes = changed.map(name => " {name}={files[round].of(name).weight}")
    lines.push("round {round} {verdict}{changes.join("")}")
  }

  lines
}

fn Story.report(self, files: [Weights]) -> CommandResult {
  var lines = @round_lines(files), down = List<Text>(), draining = List<Text>()
  var above_cap = List<Text>(), overloaded = List<Text>(), spilled = 0, unmet = 100 * @demand
  for name, server in @servers() {
    entry = files[files.size - 1].of(name)
    load = entry.weight * @demand * 100 / @total() / server.capacity
    state = if @is_down(name) { "down" } else { "up" }
    line = "{name} {state} weight={entry.weight} readiness={entry.readiness} load={load}%"
    lines.push(if server.drain { "{line} draining" } else { line })

    if server.zone != :east { spilled += entry.weight }
    if state == "up" and not server.drain { unmet -= server.capacity * entry.readiness }
    if entry.weight == 0 { continue }
    if state == "down" { down.push("problem: {name} is down and has weight") }
    if server.drain { draining.push("problem: {name} is draining and has weight") }
    if state == "down" or server.drain { continue }
    if entry.weight > (server.cap else entry.weight) {
      above_cap.push("problem: {name} is above its cap")
    }

    if load > 100 { overloaded.push("problem: {name} is overloaded") }
  }

  lines.push("spilled {spilled} of {@total()}")
  if @servers().all((_, server) => server.zone != :east) {
    lines.push("problem: no server is in the local zone")
  }

  lines.append(down + draining)
  if unmet > 0 {
    lines.push("problem: short of the demand by {(unmet + 99) / 100}")
    overloaded.clear()
  }

  lines.append(above_cap + overloaded)

  stdout = lines.join("\n") + "\n"
  CommandResult { exit_code: if stdout.contains("problem") { 3 } else { 0 }, stdout }
}

fn published() -> Weights {
  json.decode<Weights>(read_file("weights.json") else return Weights.empty())
}

const rounds = 6

test "a preview of any length reports what a real keeper then does" (story: Story) {
  set_time_limit(120s)
  scenarios.run(main.main, autostart: false, () => {
    write_file("pool.json", story.config().text())
    if not story.start().servers.is_empty() {
      write_file("weights.json", json.encode(story.start()))
    }

    previews = List.filled_by(rounds, i => {
      run_command("pool.json . --preview --rounds {i + 1}{story.options()}")
    })

    for name, _ in story.servers() {
      if story.is_down(name) { set_peer(name, :status(503)) }
    }

    // A round starts every 5 s, and the file is read between two of them.
    var files: List<Weights> = [story.start()]
    _ = start_command("pool.json .")
    for i, preview in previews {
      wait(if i == 0 { 2500ms } else { 5s })
      files.push(published())
      expect preview == story.report(files)
    }
  })
}
