// Asks every server whether it's healthy.
import tasks
import web
import ./config { Config, Server }
import ./health { Probe }
import ./keeper { Probes }

// Remembers who is failing, so that only a change is logged.
pub type Prober { failing: Set<Text> }

pub fn Prober.new() -> Prober { Prober { failing: Set() } }

// Probes all the servers at once, so a round takes one timeout however many of them hang. If there
// aren't enough sockets for that, those that were left out go again, or it would be the same ones
// in every round.
pub fn Prober.probe_all(edit self, config: Config) -> Probes {
  @failing.retain(name => config.servers.has(name))

  var by_name = Map<Text, Probe>(), waiting = config.servers.keys()
  loop {
    results = tasks.map(waiting, name => ask(config.servers[name], config.timeout))
    for i, result in results {
      by_name[waiting[i]] = judge(result)
      @log_change(waiting[i], result)
    }

    waiting.retain(name => by_name[name] == :unknown)
    is_stuck = waiting.size == results.size
    if waiting.is_empty() or is_stuck { return Probes { by_name } }
  }
}

// Only the status matters. The call has a new connection, which shows that the server still
// accepts them.
fn ask(server: Server, timeout: Duration) -> web.SendResult {
  site = server.probe_site() else panic("the URL was checked when the config was read")
  web.Client { site, timeout }.send("/", web.Request { status_only: true, max_body: 0 })
}

fn judge(answer: web.SendResult) -> Probe {
  claim (result == :passed) == (answer is :response(response) and response.status / 100 == 2)

  // A server is never blamed for this process's troubles, and never excused for its own.
  claim (result == :unknown) == (answer is :canceled(_) | :not_sent(:too_many))

  match answer {
    :response(response) => if 200 <= response.status <= 299 { :passed } else { :failed }

    // This process is stopping or has run out of sockets, which isn't the server's fault.
    :canceled(_) | :not_sent(:too_many) => :unknown
    :too_large(_, _) | :truncated(_, _) | :not_sent(_) | :invalid(_) | :lost(_) | :timed_out =>
      :failed
  }
}

fn Prober.log_change(edit self, name: Str, result: web.SendResult) {
  match judge(result) {
    :passed => if @failing.swap_remove(name) { Log.line("server {name} passes its probe again") }
    :failed => if @failing.add(name) { Log.line("server {name} fails its probe: {result}") }
    :unknown => {}
  }
}
