// Asks every server whether it's healthy.
import tasks
import web
import ./config { Config, Server }
import ./health { Probe, Probes }

// When TLS has had no descriptor to read its trusted roots with, it refuses every handshake for
// about a second.
const tls_recovery = 1.5s

// A handshake takes about half a millisecond of a core, and its probe's time runs while it waits
// for that. With this much of the timeout for each, the waiting takes about a tenth of it.
const time_per_handshake = 5ms

// The library ends a handshake after this long, whatever the timeout.
const longest_handshake = 25s

// Remembers who is failing, and how many couldn't be probed, so that only a change is logged.
pub type Prober { failing: Set<Text>, left_out: Int }

pub fn Prober.new() -> Prober { Prober { failing: Set(), left_out: 0 } }

// Probes every server. If there aren't enough sockets, those that were left out go again, or it
// would be the same ones in every round.
pub fn Prober.probe_all(edit self, config: Config) -> Probes {
  @failing.retain(name => config.servers.has(name))

  var by_name = Map<Text, Probe>(), waiting = config.servers.keys()
  while not waiting.is_empty() {
    if not @probe_some(config, waiting, edit by_name) {
      // They may all be in each other's way, so one has a last try by itself.
      if tasks.sleep(tls_recovery) is not :woke { return Probes { by_name } }
      if not @probe_some(config, waiting[..1], edit by_name) { break }
    }

    waiting.retain(name => by_name[name] == :unknown)
  }

  if waiting.size != @left_out {
    @left_out = waiting.size
    Log.line("{@left_out} servers can't be probed, for lack of sockets or of TLS")
  }

  Probes { by_name }
}

// Probes these servers, and returns whether any of the probes was made.
fn Prober.probe_some(
  edit self,
  config: Config,
  names: [Text],
  edit by_name: Map<Text, Probe>,
) -> Bool {
  results = ask_all(config, names)
  for (name, result) in results {
    by_name[name] = judge(result)
    @log_change(name, result)
  }

  results.any(((_, result)) => judge(result) != :unknown)
}

// Asks all at once if it can, which takes one timeout however many hang. But no handshake may wait
// behind a crowd of other probes, of either kind, or a healthy server would run out of time.
fn ask_all(config: Config, names: [Text]) -> List<(Text, web.SendResult)> {
  most = max(min(config.timeout, longest_handshake).ms() / time_per_handshake.ms(), 1)
  if names.size <= most { return ask_group(config, names, most) }

  plain = names.filter(name => not config.servers[name].uses_tls())
  secure = names.filter(name => config.servers[name].uses_tls())
  ask_group(config, plain, tasks.unlimited) + ask_group(config, secure, most)
}

fn ask_group(config: Config, names: [Text], at_once: Int) -> List<(Text, web.SendResult)> {
  tasks.map(names, max_tasks: at_once, name => {
    (copy name, ask(config.servers[name], config.timeout))
  })
}

// Only the status matters. The call has a new connection, which shows that the server still
// accepts them.
fn ask(server: Server, timeout: Duration) -> web.SendResult {
  site = server.probe_site() else panic("the URL was checked when the config was read")
  network = web.Network { connect_timeout: timeout }  // Otherwise a handshake has only 10 s.
  web.Client { site, timeout, network }.send("/", web.Request { status_only: true, max_body: 0 })
}

fn judge(answer: web.SendResult) -> Probe {
  claim (result == :passed) == (answer is :response(response) and response.status / 100 == 2)

  // A server is never blamed for this process's troubles, and never excused for its own.
  claim (result == :unknown) == (answer is :canceled(_) | :not_sent(:too_many | :tls_unavailable))

  match answer {
    :response(response) => if 200 <= response.status <= 299 { :passed } else { :failed }

    // This process is stopping, has run out of sockets or can't use TLS, which isn't the server's
    // fault.
    :canceled(_) | :not_sent(:too_many | :tls_unavailable) => :unknown
    :too_large(_, _) | :truncated(_, _) | :not_sent(_) | :invalid(_) | :lost(_) | :timed_out =>
      :failed
  }
}

fn Prober.log_change(edit self, name: Str, result: web.SendResult) {
  match judge(result) {
    :passed => if @failing.swap_remove(name) { Log.line("server {name} passes its probe again") }
    :failed => if @failing.add(name) { Log.line("server {name} fails its probe: {result}") }
    :unknown => {}
  }
}
