// Plays a keeper's rounds on assumed probes, and prints what happens.
import ./config { Config, PreviewRounds, Server }
import ./keeper { AllDraining, Keeper, Probes }
import ./weights { Weights }
import ./zones { Weight }

const default_rounds = 200

type Verdict = trusted | distrusted | unwritten

// A keeper that's newly started, gets the same probes in every round, and has no file.
type Preview { config: Config, probes: Probes, weights: Weights, keeper: Keeper = Keeper.new() }

// Returns the exit code.
pub fn run(config: Config, start: Weights, probes: Probes, rounds: PreviewRounds?) -> u8 {
  var preview = Preview { config, probes, weights: start }
  preview.play(rounds else default_rounds)
  preview.print_standing()

  problems = preview.problems()
  for problem in problems { Console.print("problem: {problem}") }
  if problems.is_empty() { 0 } else { 3 }
}

// A quiet round doesn't mean that things have settled, since passes and failures are still being
// counted. So every round is played.
fn Preview.play(edit self, rounds: Int) {
  var last_verdict: Verdict? = none
  for number in 1..=rounds {
    last = copy @weights
    verdict = @round()
    changes = @changes_since(last)
    if verdict != last_verdict or not changes.is_empty() {
      Console.print("round {number} {verdict.name}{changes}")
    }

    last_verdict = verdict
  }
}

fn Preview.round(edit self) -> Verdict {
  decision = @keeper.decide(@config, @weights, @probes) catch AllDraining(_) { return :unwritten }
  @weights = decision.weights
  if decision.basis == :probes { :trusted } else { :distrusted }
}

// Lists the weights that have changed, each after a space. Servers that have left come last.
fn Preview.changes_since(self, last: Weights) -> Text {
  removed = last.servers.keys().filter(name => not @config.servers.has(name))
  var changes = ""
  for name in @config.servers.keys() + removed {
    weight = @weights.of(name).weight
    if weight != last.of(name).weight { changes.add(" {name}={weight}") }
  }

  changes
}

fn Preview.is_up(self, name: Str) -> Bool { @probes.of(name) == :passed }

fn Preview.print_standing(self) {
  for name, server in @config.servers {
    entry = @weights.of(name)
    state = if @is_up(name) { "up" } else { "down" }
    load = load_percent(@config, server, entry.weight)
    mark = if server.drain { " draining" } else { "" }
    Console.print(
      "{name} {state} weight={entry.weight} readiness={entry.readiness} load={load}%{mark}"
    )
  }

  Console.print("spilled {@weights.add_remote_weights(@config)} of {@config.total}")
}

fn load_percent(config: Config, server: Server, weight: Weight) -> Int {
  (100 * weight).mul_div(config.demand, config.total * server.capacity, :floor)
    else panic("no server is left with more than the total")
}

fn Preview.problems(self) -> List<Text> {
  var problems = List<Text>()
  if not @config.servers.any((_, server) => server.zone == @config.local_zone) {
    problems.push("no server is in the local zone")
  }

  for name, _ in @config.servers {
    if not @is_up(name) and @weights.of(name).weight > 0 {
      problems.push("{name} is down and has weight")
    }
  }

  for name, server in @config.servers {
    if server.drain and @weights.of(name).weight > 0 {
      problems.push("{name} is draining and has weight")
    }
  }

  gap = @unmet_demand()
  if gap > 0 { problems.push("short of the demand by {gap}") }
  problems
}

// What the servers that are up and in service aren't ready for, rounded up.
fn Preview.unmet_demand(self) -> Int {
  hundredths = @config.servers.entry_list().sum(entry => {
    is_usable = @is_up(entry.key) and not entry.value.drain
    if is_usable { entry.value.capacity * @weights.of(entry.key).readiness } else { 0 }
  })

  max(100 * @config.demand - hundredths, 0).ceil_div(100)
}
