// Probes generated pools from a keeper whose one core takes time over every probe.
import tasks
import web { Http, Request, Route, SendResult }
import ./config { Config, Server }
import ./health { Probe }
import ./prober { Prober }
import ./samples { east, pool }

// These are about twice what a real core took.
const handshake_work = 1ms
const plain_work = 100us

shared port Core = Backlog { add }

type Backlog { clear_at: MonotonicTime }

// Returns how long it is until this work is done.
fn Backlog.add(edit self, now: MonotonicTime, work: Duration) -> Duration {
  @clear_at = max(@clear_at, now) + work
  @clear_at - now
}

// A server answers at once, unless its URL says that it takes most of the timeout, or hangs.
type BusyHttp {}

BusyHttp is Http {
  forward send_listed, send_public, count_try, new_call, read, write, finish, close
  forward socket_headers, accept_socket, run_socket, receive, send_message, unsent_bytes
  forward wait_until_sent, close_socket, wait_to_retry

  fn send(self, url: Url, _via: Route, request: Request) -> Http.send {
    address = url.lower_ascii()
    timeout = request.timeout else panic("a probe has a timeout")
    is_secure = address.starts_with("https")
    backlog = Core.add(Clock.monotonic(), if is_secure { handshake_work } else { plain_work })

    is_hung = address.contains("hung")
    needed = backlog + if address.contains("slow") { timeout * 3 / 4 } else { 0s }

    // A plain probe's answer waits in its socket, so it counts however late the keeper reads it.
    if is_hung or (is_secure and needed > timeout) {
      _ = tasks.sleep(if is_secure { timeout } else { max(timeout, backlog) })
      return :ok(:timed_out)
    }

    _ = tasks.sleep(needed)
    :ok(web.reply(200))
  }
}

table Kind    | url: Setting            | probe: Probe {
  secure      | "https://quick.example" | :passed
  capitalized | "HTTPS://quick.example" | :passed
  secure_slow | "https://slow.example"  | :passed
  secure_hung | "https://hung.example"  | :failed
  plain       | "http://quick.example"  | :passed
  plain_slow  | "http://slow.example"   | :passed
  plain_hung  | "http://hung.example"   | :failed
}

type Count = Int where 0 <= it <= 1500
type Millis = Int where 50 <= it <= 3000

// Expects one round to judge each server by its own answer, and returns how long it took.
fn probe_pool(kinds: [Kind], timeout: Duration) -> Duration {
  servers = kinds.map(kind => Server { ..east(100), probe_url: kind.url })
  config = Config { ..pool(100, servers), timeout }
  started = Clock.monotonic()
  var prober = Prober.new()
  probes = with Core = Backlog { clear_at: started }, Http = BusyHttp {} {
    prober.probe_all(config)
  }

  for i, kind in kinds { expect probes.of("s{i}") == kind.probe }
  Clock.monotonic() - started
}

test "in any pool, the healthy servers pass and the hung ones fail" (
  groups: [(Kind, Count); 3],
  last: Kind,
  timeout: Millis,
) {
  kinds = groups.flat_map(((kind, count)) => List.filled(count, kind)) + [last]
  _ = probe_pool(kinds, Duration.from_ms(timeout))
}

test "a small pool takes one timeout, and so does any pool of plain http" {
  kinds = each(
    List<Kind>.filled(50, :secure_hung) + List<Kind>.filled(50, :plain_hung),
    List<Kind>.filled(2000, :plain_hung),
  )
  expect probe_pool(kinds, 500ms) < 510ms
}

test "a large pool takes a timeout for its plain servers, and 5 ms more for each hung handshake" {
  kinds = List<Kind>.filled(2000, :secure_hung) + [:plain_hung, :secure]
  expect probe_pool(kinds, each(500ms, 2s)) < 12.1s
}

test "the shortest and the longest timeouts still get every server probed" {
  _ = probe_pool([:secure_hung, :plain, :secure_hung], 1us)
  _ = probe_pool([:secure, :plain], forever)
}
