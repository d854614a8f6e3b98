import system { FakeLog }
import ./samples { east, pool }

test "a probe passes with a 2xx status, and fails with any other" {
  for status in 100..600 {
    expect judge(web.reply(u16(status))) == if status is 200..=299 { :passed } else { :failed }
  }
}

// Probes a pool of three, whose calls get these answers in turn. Every answer has to be used.
fn probe_three(take replies: List<web.SendResult>) -> List<Probe> {
  config = pool(100, [east(100), east(100), east(100)])
  calls = replies.size
  var prober = Prober.new(), http = web.FakeHttp { replies }
  probes = with Http = edit http { prober.probe_all(config) }
  expect http.sent.size == calls
  config.servers.map((name, _) => probes.of(name))
}

fn no_socket() -> web.SendResult { :not_sent(:too_many) }

test "a probe that has no socket is tried again, and only that one" {
  first = [web.reply(500), no_socket(), no_socket()]
  second = [no_socket(), web.reply(200)]
  expect probe_three(first[..] + second + [web.reply(200)]) == [:failed, :passed, :passed]
}

test "if a probe can never be made, it doesn't count as failed" {
  not_made: web.SendResult = :not_sent(each(:too_many, :tls_unavailable))
  first = [web.reply(200), not_made, web.reply(500)]
  expect probe_three(first[..] + [not_made, not_made]) == [:passed, :unknown, :failed]
  expect probe_three(List.filled(4, not_made)) == [:unknown, :unknown, :unknown]
}

test "when no probe can be made, one goes alone after a pause, and then the others follow" {
  started = Clock.monotonic()
  crowded = List<web.SendResult>.filled(3, :not_sent(:tls_unavailable))
  later = [web.reply(500), web.reply(200), web.reply(200)]
  expect probe_three(crowded + later) == [:failed, :passed, :passed]
  expect Clock.monotonic() - started > 1s
}

test "probes that can't be made are logged when their number changes" with Log = FakeLog.new() {
  config = pool(100, [east(100), east(100)])
  var prober = Prober.new(), http = web.FakeHttp { replies: List.filled(6, no_socket()) }
  http.replies.append([web.reply(200), web.reply(200)])
  for _ in 0..3 {
    _ = with Http = edit http { prober.probe_all(config) }
  }

  expect Log.lines.map(line => line[..26])
    == ["2 servers can't be probed,", "0 servers can't be probed,"]
}
