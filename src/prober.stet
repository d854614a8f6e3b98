// Asks every server whether it's healthy.
import tasks
import web
import ./config { Config, Server }
import ./health { Probe, Probes }

// When TLS has had no descriptor to read its trusted roots with, it refuses every handshake for
// about a second.
const tls_recovery = 1.5s

// A handshake takes about half a millisecond of a core, and its probe's time runs while it waits
// for that. With this much of the timeout for each, the waiting takes about a tenth of it.
const time_per_handshake = 5ms

// The library ends a handshake after this long, whatever the timeout.
const longest_handshake = 25s

// Remembers who is failing, and how many couldn't be probed, so that only a change is logged.
pub type Prober { failing: Set<Text>, left_out: Int }

pub fn Prober.new() -> Prober { Prober { failing: Set(), left_out: 0 } }

// Probes every server. If there aren't enough sockets, those that were left out go again, or it
// would be the same ones in every round.
pub fn Prober.probe_all(edit self, config: Config) -> Probes {
  @failing.retain(name => config.servers.has(name))

  var by_name = Map<Text, Probe>(), waiting = config.servers.keys()
  while not waiting.is_empty() {
    if not @try_once(config, waiting, edit by_name) {
      // They may all be in each other's way, so one has a last try by itself.
      if tasks.sleep(tls_recovery) is not :woke { return Probes { by_name } }
      if not @try_once(config, waiting[..1], edit by_name) { break }
    }

    waiting.retain(name => by_name[name] == :unknown)
  }

  if waiting.size != @left_out {
    @left_out = waiting.size
    Log.line("{@left_out} servers can't be probed, for lack of sockets or of TLS")
  }

  Probes { by_name }
}

// Tries each of these servers once, and returns whether any of the probes was made.
fn Prober.try_once(
  edit self,
  config: Config,
  names: [Text],
  edit by_name: Map<Text, Probe>,
) -> Bool {
  answers = batches(config, names).flat_map(batch => {
    tasks.map(batch.names, max_tasks: batch.at_once, name => {
      (copy name, ask(config.servers[name], config.timeout))
    })
  })

  var any_was_made = false
  for (name, answer) in answers {
    probe = judge(answer)
    by_name[name] = probe
    @log_change(name, probe, answer)
    if probe != :unknown { any_was_made = true }
  }

  any_was_made
}

// Servers that are asked together. A batch ends before the next one starts.
data Batch { names: List<Text>, at_once: Int }

// All are asked at once if they can be, which takes one timeout however many hang. But no handshake
// may wait behind a crowd of other probes, of either kind, or a healthy server would run out of
// time.
fn batches(config: Config, names: [Text]) -> List<Batch> {
  limit = max_handshakes(config.timeout)
  if names.size <= limit { return [Batch { names, at_once: limit }] }

  plain = names.filter(name => not config.servers[name].uses_tls())
  secure = names.filter(name => config.servers[name].uses_tls())
  [Batch { names: plain, at_once: tasks.unlimited }, Batch { names: secure, at_once: limit }]
}

// How many handshakes may be under way at once, if each is to finish in time.
fn max_handshakes(timeout: Duration) -> Int {
  max(min(timeout, longest_handshake).ms() / time_per_handshake.ms(), 1)
}

// Only the status matters. The call has a new connection, which shows that the server still
// accepts them.
fn ask(server: Server, timeout: Duration) -> web.SendResult {
  site = server.probe_site() else panic("the URL was checked when the config was read")
  network = web.Network { connect_timeout: timeout }  // Otherwise a handshake has only 10 s.
  web.Client { site, timeout, network }.send("/", web.Request { status_only: true, max_body: 0 })
}

fn judge(answer: web.SendResult) -> Probe {
  claim (result == :passed) == (answer is :response(response) and response.status / 100 == 2)

  // A server is never blamed for this process's troubles, and never excused for its own.
  claim (result == :unknown) == (answer is :canceled(_) | :not_sent(:too_many | :tls_unavailable))

  match answer {
    :response(response) => if 200 <= response.status <= 299 { :passed } else { :failed }

    // This process is stopping, has run out of sockets or can't use TLS, which isn't the server's
    // fault.
    :canceled(_) | :not_sent(:too_many | :tls_unavailable) => :unknown
    :too_large(_, _) | :truncated(_, _) | :not_sent(_) | :invalid(_) | :lost(_) | :timed_out =>
      :failed
  }
}

fn Prober.log_change(edit self, name: Str, probe: Probe, answer: web.SendResult) {
  match probe {
    :passed => if @failing.swap_remove(name) { Log.line("server {name} passes its probe again") }
    :failed => if @failing.add(name) { Log.line("server {name} fails its probe: {answer}") }
    :unknown => {}
  }
}
