// Plays a keeper's rounds on assumed probes, and prints what happens.
import ./config { Config, Options }
import ./health { Probe }
import ./keeper { AllDraining, Keeper, Probes }
import ./weights { Weights }

const default_rounds = 200

type Verdict = trusted | distrusted | unwritten

// A keeper that's newly started, gets the same probes in every round, and has no file.
type Preview { config: Config, probes: Probes, weights: Weights, keeper: Keeper = Keeper.new() }

pub fn run(config: Config, start: Weights, options: Options) {
  var preview = Preview { config, probes: assume(config, start), weights: start }
  preview.play(options.rounds else default_rounds)
}

fn assume(config: Config, start: Weights) -> Probes {
  by_name: Map<Text, Probe> = Map.of(config.servers.keys(), name => {
    (name, if start.servers.get(name)?.readiness == 0 { Probe.failed } else { Probe.passed })
  })

  Probes { by_name }
}

// A quiet round doesn't mean that things have settled, since passes and failures are still being
// counted. So every round is played.
fn Preview.play(edit self, rounds: Int) {
  var last_verdict: Verdict? = none
  for number in 1..=rounds {
    last = copy @weights
    verdict = @round()
    changes = @changes_since(last)
    if verdict != last_verdict or not changes.is_empty() {
      Console.print("round {number} {verdict.name}{changes}")
    }

    last_verdict = verdict
  }
}

fn Preview.round(edit self) -> Verdict {
  decision = @keeper.decide(@config, @weights, @probes) catch AllDraining(_) { return :unwritten }
  @weights = decision.weights
  if decision.basis == :probes { :trusted } else { :distrusted }
}

// Lists the weights that have changed, each after a space. Servers that have left come last.
fn Preview.changes_since(self, last: Weights) -> Text {
  removed = last.servers.keys().filter(name => not @config.servers.has(name))
  var changes = ""
  for name in @config.servers.keys() + removed {
    weight = @weights.of(name).weight
    if weight != last.of(name).weight { changes.add(" {name}={weight}") }
  }

  changes
}
