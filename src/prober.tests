import ./samples { east, pool }

test "a probe passes with a 2xx status, and fails with any other" {
  for status in 100..600 {
    expect judge(web.reply(u16(status))) == if status is 200..=299 { :passed } else { :failed }
  }
}

// Probes a pool of three, whose calls get these answers in turn. Every answer has to be used.
fn probe_three(take replies: List<web.SendResult>) -> List<Probe> {
  config = pool(100, [east(100), east(100), east(100)])
  calls = replies.size
  var prober = Prober.new(), http = web.FakeHttp { replies }
  probes = with Http = edit http { prober.probe_all(config) }
  expect http.sent.size == calls
  config.servers.map((name, _) => probes.of(name))
}

fn no_socket() -> web.SendResult { :not_sent(:too_many) }

test "a probe that has no socket is tried again, and only that one" {
  first = [web.reply(500), no_socket(), no_socket()]
  second = [no_socket(), web.reply(200)]
  expect probe_three(first[..] + second + [web.reply(200)]) == [:failed, :passed, :passed]
}

test "if there's never a socket for a probe, it doesn't count as failed" {
  first = [web.reply(200), no_socket(), web.reply(500)]
  expect probe_three(first[..] + [no_socket()]) == [:passed, :unknown, :failed]
  expect probe_three(List.filled(3, no_socket())) == [:unknown, :unknown, :unknown]
}
