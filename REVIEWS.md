# Reviews

## 2027-01-07, of 4321255
I found two bugs. Servers below are local with a capacity of 100, and the total is 1000, unless it
says otherwise.

### Bug 1: a cap floods a small server that's ramping up, while a large one has room
Two servers of different sizes join a capped one. This is pool.json:

```json
{"total": 1000, "local_zone": "east", "demand": 100, "servers": {
  "c": {"zone": "east", "capacity": 100, "max_weight": 50, "probe_url": "http://127.0.0.1:8001/"},
  "small": {"zone": "east", "capacity": 20, "probe_url": "http://127.0.0.1:8002/"},
  "big": {"zone": "east", "capacity": 1000, "probe_url": "http://127.0.0.1:8003/"}}}
```

weights.json is `{"servers":{"c":{"weight":1000,"readiness":100}}}`. Run
`tmp/main pool.json . --preview --rounds 4`.

**The right answer** in round 4 is c=50, small=19 and big=931. The ticket and README.md say that
what's left after a cap is shared by ready capacity. The two are equally ready, at 30, and big is
ready for three times the whole demand.

**The program** exits with 0, and ends with:

```
c up weight=50 readiness=100 load=5%
small up weight=211 readiness=30 load=105%
big up weight=739 readiness=30 load=7%
```

So small is past its full capacity while it's ready for 30% of it. Its ramp goes 100, 200, 211, 163,
130 and on down to 19, so even its first step is five times its final weight. A real keeper
published the same weights. If small starts ahead, it's worse. From c=200, small=800 at a readiness
of 80, and big=0, with `"passes_to_restore": 1` and `--up big --rounds 1`, small gets 491, a load of
245%, and big gets 459, a load of 4%. By ready capacity they'd get 145 and 805.

NOTES.md's limit on a less ready server allows these weights. But that limit is there to spare a
ramping server, and here one is overloaded, though the cap could be kept without overloading any.

### Bug 2: a very large pool takes minutes to start or preview, if its probe URLs differ
Give each server an address of its own, as in `http://10.0.3.17/`, and run `--preview --rounds 1`.

**The right answer** takes under a second, as it does when they all have the same URL. README.md
says that the time grows with the servers times the rounds.

**The program's** time grows with the square of the number of different URLs, even if only their
paths differ:

| Servers | 2,000 | 5,000 | 10,000 | 20,000 | 50,000 |
|-|-|-|-|-|-|
| Each with its own URL | 0.3 s | 2.4 s | 11 s | 51 s | 290 s |
| All with one URL | 0.01 s | | | 0.14 s | 0.24 s |

A keeper of 10,000 servers made its first probe after 12 to 15 s, and then kept to its interval.
The answers aren't affected, and a pool of up to a few thousand would hardly notice.

### For the owner to decide
README.md or NOTES.md allows each of these, but they could hurt. I saw them all.

1. **A server on trial can get most of the traffic while another zone has room.** Cap c at 50,
   beside a and a remote server of capacity 1000, at a demand of 150. If a dies or is drained, c
   gets 667. A capped server that's the only remote one gets the whole spill, 333 in README.md's
   pool.
2. **A cap can overload a server while another zone is idle.** With a, b, a capped c and that remote
   server, losing b gives a 950, a load of 142%, and the remote one nothing.
3. **A preview exits with 0 in both of those cases,** so a script that goes by its code goes ahead.
4. **Whether a surplus waits for a ramp depends on how many servers are ramping,** and not on what
   they're ready for. Let c, capped at 50, have all 1000.
   - If one server of capacity 1000 joins at a demand of 100, it's ready for all of that at its
     first step. Yet c goes 500, 333, 250 and so on, and is above its cap for nine rounds.
   - If ten servers join at a demand of 900, each gets its final 95 at its first step, a load of 85%
     at a readiness of 10. That's what the ticket's sharing gives, but README.md's "They take it
     gradually" and rule 5 in NOTES.md say otherwise.
5. **Losing the local zone can start a hold that never ends.** With four local servers and a remote
   one of capacity 1000, the four dead ones keep all the weight. And if five servers fail one by
   one, the last keeps all 1000 after it fails too.

Three limits that the owner has already settled are as described. A full log pipe stops the keeper,
a second keeper starts once weights.lock is removed, and with no trusted roots an https server keeps
its weight unprobed.

### What else I tried, and found right
- 20,000 random one-round previews, with and without caps, against a model written from the ticket.
  On each side that could take its surplus, the weights only differed while a server was ramping.
  Caps changed no total, readiness or drain, and adding one that wasn't reached changed nothing.
- 27 values of `max_weight`, misspelled and repeated keys, odd names and URLs, extreme times, and
  configs and weights files that were cut short.
- A real keeper with 21 kinds of answer, queries and escapes in URLs, 10,000 servers, 4,000 over
  TLS, 1,000 that hang among 1,000 that pass, and too few sockets. Its memory stayed level.
- Editing a cap while it runs, swapping the config through links, piping the config in, a linked
  weights.json, a replaced folder, a second keeper, and 60 kills during a drain.

## 2027-01-07, a second review, of 39f79c9
The code is the same as above, so I looked at the real keeper's probes, and at long runs. I found two
more bugs, both in https probes. The defaults for the examples are as above.

### Bug 3: a large https pool loses healthy servers, and can send all of its traffic out of the zone
List 5,000 remote servers, and then the local a and b, all with https URLs and a trusted
certificate. The demand is 100, and the timeout is the default of 2 s. weights.json gives a and b 500
each, and everyone a readiness of 100. Every server is healthy. Run the keeper on one core, as with
`taskset -c 0`, and the servers on others.

**The right answer** is that nothing changes. SPEC.md lets traffic leave only when the local zone's
healthy capacity falls short, and rule 7 in NOTES.md says that a server is never blamed for a probe
that the keeper couldn't make.

**The program** can't make that many handshakes within one timeout, and counts those that it doesn't
finish as failures. In round 3 it removes about 1,000 servers, with a and b among them, and **all
1000 of the weight leaves the local zone.** They hadn't come back when I stopped it, in round 8. The
log says "following the probes", and for each of those servers:

```
server a fails its probe: "not sent, because its timeout, or the time for connecting and the TLS handshake (Network.connect_timeout), ran out first"
```

The servers weren't slow. In one run a and b had a process to themselves, and answered another https
client within 31 ms throughout. If they're listed first they keep their weight, and about as many
others are removed. Too few fail to start a hold.

| Timeout | The keeper's cores | No server was removed | Healthy servers were removed |
|-|-|-|-|
| 0.5 s | one | pool of 1,000 | 600 to 800 of 2,000 |
| 0.5 s | any of four | | 650 to 800 of 2,000 |
| 2 s | one | pool of 3,000 | 110 of 4,000, and 850 to 1,200 of 5,000 |
| 2 s | any of four | pool of 4,000 | 2,000 to 3,300 of 8,000 |

With four cores, 5,000 is on the edge, and a slower machine will meet this sooner. A timeout of 10 s
avoided it for 8,000, and 15,000 servers over plain http were fine. README.md gives no such limit.

### Bug 4: an https probe fails after 10 s in its handshake, though `timeout_seconds` is longer
Set `"timeout_seconds": 30`. Give p and t 500 each, and let t be an https server that accepts a
connection, waits 12 s before its handshake, and then answers 200, as one with a long queue would.

**The right answer** is that t keeps its 500, since README.md says that this setting is "how long a
probe may take". A server that waits 12 s passes over plain http, or if it waits after the handshake.

**The program** gives up after 10 s in each round, with the message above, and publishes p=1000 and
t=0 after 30 s. It only matters to someone who sets a timeout above 10 s.

### More for the owner to decide
README.md or NOTES.md allows these, or doesn't clearly rule them out. I saw each in a real keeper.

6. **A dead server keeps its weight for as long as its neighbor is flaky.** a and b have 500 each. a
   is dead, and b fails every third probe. Those rounds are held, which starts a's count of failures
   over. So a still had 500 after 200 failures in a row, though two rounds in three were trusted.
7. **Losing an idle zone freezes the zone that has the traffic.** a and b have 500 each, and eight
   remote servers have nothing. Cut those eight off, and a hold starts that never ends. When a then
   died, it kept its 500 for as long as I watched, which was about 150 rounds.
8. **A recovered server can get all of the traffic at its first step.** With a local a and a remote c,
   both of capacity 1000, and a demand of 100, a goes from 0 to 1000 at a readiness of 10. Its load
   is only 10%, but SPEC.md says "gradually", and a bad release there would get every request.
9. **Two keepers can write one file, through a link, and undo a drain.** Make run2/weights.json a
   link to run/weights.json, and start a keeper on each folder, with a draining in just one config.
   Neither is refused, and a went from 500 down to 0 and back up to 474.
10. **A weights.json that also holds something else is overwritten without warning.** Given
    `{"servers":{},"upstreams":{"a":1}}`, the keeper starts, and its first save drops `upstreams`.
    An extra key in a server's entry goes too. README.md suggests that it would exit with 1.
11. **A keeper gets slower and larger with every address that its config has ever had.** With 200
    servers whose host names kept changing, a round took 0.02 s of CPU at first, 0.18 s after 10,000
    names and 0.67 s after 30,000, even between edits. Its memory went from 7 MB to 27 MB.
12. **When an edit lands decides whether new servers are probed before they get weight.** Replace
    the whole pool with a live server and a dead one. Between rounds, they get 1000 and 0. While the
    probes are out, they're guessed at 500 each for one round.
13. **A server that's given a new `probe_url` keeps its weight,** with no ramp, though it may be a
    different machine.

### What else I tried, and found right
- 29,000 random previews of 200 rounds, with numbers from 1 to a billion, caps, drains, and starting
  weights that don't add up. None panicked, every total was met, no draining server gained, all
  settled, and none that ended trusted left weight on a server that was down or draining.
- About 110 URLs, with every punctuation mark in the path and the query, trailing and doubled slashes,
  a path of 70 KB, IPv6 and names under localhost. Each was refused at the start or sent as written.
- Up to 3,000 servers that hang in the TLS handshake, beside healthy ones, also with too few sockets.
  No healthy one was blamed.
- Killing the TLS helper, pausing the keeper, SIGHUP and Ctrl-C to its process group, SIGTERM during a
  long probe, and a log that's closed, full or a broken pipe. Pausing the helper alone removed every
  https server, with the same message as in bug 3.
- A file, an empty name or a name that isn't UTF-8 as the folder, a config with a byte order mark,
  mistyped options, a weights.json with its own mode, and one that links to a file that's missing.

I didn't try slow or failing DNS, which needs a name server that I could control.
