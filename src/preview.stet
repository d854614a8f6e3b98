// Plays a keeper's rounds on assumed probes, and prints what happens.
part rules/preview

import ./config { Config, PreviewRounds, Server }
import ./health { Probes }
import ./keeper { AllDraining, Keeper }
import ./sides { Side, side_of }
import ./traffic { Traffic }
import ./weights { Weight, Weights }

const default_rounds = 200

type Verdict = trusted | distrusted | unwritten

// A keeper that's newly started, gets the same probes in every round, and has no file.
type Preview { config: Config, probes: Probes, weights: Weights, keeper: Keeper = Keeper.new() }

// Returns the exit code.
pub fn run(config: Config, start: Weights, probes: Probes, rounds: PreviewRounds?) -> u8 {
  claim last Preview.problems returned found and result == if found.is_empty() { 0 } else { 3 }

  var preview = Preview { config, probes, weights: start }
  preview.play(rounds else default_rounds)
  preview.print_standing()

  problems = preview.problems()
  for problem in problems { Console.print("problem: {problem}") }
  if problems.is_empty() { 0 } else { 3 }
}

// A quiet round doesn't mean that things have settled, since passes and failures are still being
// counted. So every round is played.
fn Preview.play(edit self, rounds: Int) {
  var last_verdict: Verdict? = none
  for number in 1..=rounds {
    last = copy @weights
    verdict = @round()
    changes = @changes_since(last)
    if verdict != last_verdict or not changes.is_empty() {
      Console.print("round {number} {verdict.name}{changes}")
    }

    last_verdict = verdict
  }
}

fn Preview.round(edit self) -> Verdict {
  // As in the real keeper, one decision is made, from what the last round left, and then it stands.
  claim Keeper.decide.calls.size == 1
  claim before Keeper.decide(decider, config, earlier, given) {
    identical(decider, (old self).keeper)
      and identical(config, (old self).config)
      and identical(earlier, (old self).weights)
      and identical(given, (old self).probes)
  }

  claim if result == :unwritten {
    Keeper.decide failed _ and identical(@weights, old @weights)
  } else {
    last Keeper.decide returned decided
      and identical(@weights, decided.weights)
      and (result == :trusted) == (decided.basis == :probes)
  }

  decision = @keeper.decide(@config, @weights, @probes) catch AllDraining(_) { return :unwritten }
  @weights = decision.weights
  if decision.basis == :probes { :trusted } else { :distrusted }
}

// Lists the weights that have changed, each after a space. Servers that have left come last.
fn Preview.changes_since(self, last: Weights) -> Text {
  removed = last.servers.keys().filter(name => not @config.servers.has(name))
  var changes = ""
  for name in @config.servers.keys() + removed {
    weight = @weights.of(name).weight
    if weight != last.of(name).weight { changes.add(" {name}={weight}") }
  }

  changes
}

fn Preview.is_up(self, name: Str) -> Bool { @probes.of(name) == :passed }

fn Preview.print_standing(self) {
  for name, server in @config.servers {
    entry = @weights.of(name)
    state = if @is_up(name) { "up" } else { "down" }
    load = load_percent(@config, server, entry.weight)
    mark = if server.drain { " draining" } else { "" }
    Console.print(
      "{name} {state} weight={entry.weight} readiness={entry.readiness} load={load}%{mark}"
    )
  }

  Console.print("spilled {@weights.sum_remote_weights(@config)} of {@config.total}")
}

fn load_percent(config: Config, server: Server, weight: Weight) -> Int {
  spec whole = config.total * server.capacity
  claim result * whole <= 100 * weight * config.demand < (result + 1) * whole

  (100 * weight).mul_div(config.demand, config.total * server.capacity, :floor)
    else panic("no server is left with more than the total")
}

fn Preview.problems(self) -> List<Text> {
  claim result.is_empty() == @is_safe()

  var problems = List<Text>()
  if not @config.servers.any((_, server) => Side.of(@config, server) == :local) {
    problems.push("no server is in the local zone")
  }

  weighted = @config.servers.entry_list().filter(entry => @weights.of(entry.key).weight > 0)
  down = weighted.filter(entry => not @is_up(entry.key))
  draining = weighted.filter(entry => entry.value.drain)
  problems.append(down.map(entry => "{entry.key} is down and has weight"))
  problems.append(draining.map(entry => "{entry.key} is draining and has weight"))

  gap = @unmet_demand()
  if gap > 0 { problems.push("short of the demand by {gap}") }
  problems.append(@servers_over(:cap).map(name => "{name} is above its cap"))

  // A shortage already explains any overload.
  if gap == 0 {
    problems.append(@servers_over(:capacity).map(name => "{name} is overloaded"))
  }

  problems
}

fn Preview.is_usable(self, name: Str, server: Server) -> Bool { @is_up(name) and not server.drain }

// What a server can have too much weight for.
type Limit = cap | capacity

// Returns the names of the usable servers that are over this limit.
fn Preview.servers_over(self, limit: Limit) -> List<Text> {
  claim if limit == :cap { result.is_empty() == @keeps_caps() }
  claim if limit == :capacity { result.is_empty() == @overloads_nobody() }

  @config.servers.entry_list()
    .filter(entry => @is_usable(entry.key, entry.value) and @is_over(limit, entry.key, entry.value))
    .map(entry => entry.key)
}

fn Preview.is_over(self, limit: Limit, name: Str, server: Server) -> Bool {
  match limit {
    :cap => server.max_weight is some(cap) and @weights.of(name).weight > cap
    :capacity => load_percent(@config, server, @weights.of(name).weight) > 100
  }
}

// What the servers that are up and in service aren't ready for, rounded up.
fn Preview.unmet_demand(self) -> Int {
  claim 100 * (result - 1)
    < max(@config.demand_in_hundredths() - @usable_capacity(), 0)
    <= 100 * result

  hundredths = @config.servers.entry_list().sum(entry => {
    is_usable = @is_usable(entry.key, entry.value)
    if is_usable { entry.value.capacity * @weights.of(entry.key).readiness } else { 0 }
  })

  max(Traffic.of(@config).demand - hundredths, 0).ceil_div(100)
}
