// Asks every server whether it's healthy.
import tasks
import web
import ./config { Config, Server }
import ./health { Probe }
import ./keeper { Probes }

// When TLS has had no descriptor to read its trusted roots with, it refuses every handshake for
// about a second.
const tls_recovery = 1.5s

// Remembers who is failing, and how many couldn't be probed, so that only a change is logged.
pub type Prober { failing: Set<Text>, left_out: Int }

pub fn Prober.new() -> Prober { Prober { failing: Set(), left_out: 0 } }

// Probes all the servers at once, so a round takes one timeout however many of them hang. If there
// aren't enough sockets for that, those that were left out go again, or it would be the same ones
// in every round.
pub fn Prober.probe_all(edit self, config: Config) -> Probes {
  @failing.retain(name => config.servers.has(name))

  var by_name = Map<Text, Probe>(), waiting = config.servers.keys()
  while not waiting.is_empty() {
    if not @probe_some(config, waiting, edit by_name) {
      // They may all be in each other's way, so one has a last try by itself.
      if tasks.sleep(tls_recovery) is not :woke { return Probes { by_name } }
      if not @probe_some(config, waiting[..1], edit by_name) { break }
    }

    waiting.retain(name => by_name[name] == :unknown)
  }

  if waiting.size != @left_out {
    @left_out = waiting.size
    Log.line("{@left_out} servers can't be probed, for lack of sockets or of TLS")
  }

  Probes { by_name }
}

// Probes these servers at once, and returns whether any of the probes was made.
fn Prober.probe_some(
  edit self,
  config: Config,
  names: [Text],
  edit by_name: Map<Text, Probe>,
) -> Bool {
  results = tasks.map(names, name => ask(config.servers[name], config.timeout))
  for i, result in results {
    by_name[names[i]] = judge(result)
    @log_change(names[i], result)
  }

  results.any(result => judge(result) != :unknown)
}

// Only the status matters. The call has a new connection, which shows that the server still
// accepts them.
fn ask(server: Server, timeout: Duration) -> web.SendResult {
  site = server.probe_site() else panic("the URL was checked when the config was read")
  web.Client { site, timeout }.send("/", web.Request { status_only: true, max_body: 0 })
}

fn judge(answer: web.SendResult) -> Probe {
  claim (result == :passed) == (answer is :response(response) and response.status / 100 == 2)

  // A server is never blamed for this process's troubles, and never excused for its own.
  claim (result == :unknown) == (answer is :canceled(_) | :not_sent(:too_many | :tls_unavailable))

  match answer {
    :response(response) => if 200 <= response.status <= 299 { :passed } else { :failed }

    // This process is stopping, has run out of sockets or can't use TLS, which isn't the server's
    // fault.
    :canceled(_) | :not_sent(:too_many | :tls_unavailable) => :unknown
    :too_large(_, _) | :truncated(_, _) | :not_sent(_) | :invalid(_) | :lost(_) | :timed_out =>
      :failed
  }
}

fn Prober.log_change(edit self, name: Str, result: web.SendResult) {
  match judge(result) {
    :passed => if @failing.swap_remove(name) { Log.line("server {name} passes its probe again") }
    :failed => if @failing.add(name) { Log.line("server {name} fails its probe: {result}") }
    :unknown => {}
  }
}
