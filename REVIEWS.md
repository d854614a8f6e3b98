# Reviews

## 2027-01-07, of 4321255
I found two bugs. Servers below are local with a capacity of 100, and the total is 1000, unless it
says otherwise.

### Bug 1: a cap floods a small server that's ramping up, while a large one has room
Two servers of different sizes join a capped one. This is pool.json:

```json
{"total": 1000, "local_zone": "east", "demand": 100, "servers": {
  "c": {"zone": "east", "capacity": 100, "max_weight": 50, "probe_url": "http://127.0.0.1:8001/"},
  "small": {"zone": "east", "capacity": 20, "probe_url": "http://127.0.0.1:8002/"},
  "big": {"zone": "east", "capacity": 1000, "probe_url": "http://127.0.0.1:8003/"}}}
```

weights.json is `{"servers":{"c":{"weight":1000,"readiness":100}}}`. Run
`tmp/main pool.json . --preview --rounds 4`.

**The right answer** in round 4 is c=50, small=19 and big=931. The ticket and README.md say that
what's left after a cap is shared by ready capacity. The two are equally ready, at 30, and big is
ready for three times the whole demand.

**The program** exits with 0, and ends with:

```
c up weight=50 readiness=100 load=5%
small up weight=211 readiness=30 load=105%
big up weight=739 readiness=30 load=7%
```

So small is past its full capacity while it's ready for 30% of it. Its ramp goes 100, 200, 211, 163,
130 and on down to 19, so even its first step is five times its final weight. A real keeper
published the same weights. If small starts ahead, it's worse. From c=200, small=800 at a readiness
of 80, and big=0, with `"passes_to_restore": 1` and `--up big --rounds 1`, small gets 491, a load of
245%, and big gets 459, a load of 4%. By ready capacity they'd get 145 and 805.

NOTES.md's limit on a less ready server allows these weights. But that limit is there to spare a
ramping server, and here one is overloaded, though the cap could be kept without overloading any.

### Bug 2: a very large pool takes minutes to start or preview, if its probe URLs differ
Give each server an address of its own, as in `http://10.0.3.17/`, and run `--preview --rounds 1`.

**The right answer** takes under a second, as it does when they all have the same URL. README.md
says that the time grows with the servers times the rounds.

**The program's** time grows with the square of the number of different URLs, even if only their
paths differ:

| Servers | 2,000 | 5,000 | 10,000 | 20,000 | 50,000 |
|-|-|-|-|-|-|
| Each with its own URL | 0.3 s | 2.4 s | 11 s | 51 s | 290 s |
| All with one URL | 0.01 s | | | 0.14 s | 0.24 s |

A keeper of 10,000 servers made its first probe after 12 to 15 s, and then kept to its interval.
The answers aren't affected, and a pool of up to a few thousand would hardly notice.

### For the owner to decide
README.md or NOTES.md allows each of these, but they could hurt. I saw them all.

1. **A server on trial can get most of the traffic while another zone has room.** Cap c at 50,
   beside a and a remote server of capacity 1000, at a demand of 150. If a dies or is drained, c
   gets 667. A capped server that's the only remote one gets the whole spill, 333 in README.md's
   pool.
2. **A cap can overload a server while another zone is idle.** With a, b, a capped c and that remote
   server, losing b gives a 950, a load of 142%, and the remote one nothing.
3. **A preview exits with 0 in both of those cases,** so a script that goes by its code goes ahead.
4. **Whether a surplus waits for a ramp depends on how many servers are ramping,** and not on what
   they're ready for. Let c, capped at 50, have all 1000.
   - If one server of capacity 1000 joins at a demand of 100, it's ready for all of that at its
     first step. Yet c goes 500, 333, 250 and so on, and is above its cap for nine rounds.
   - If ten servers join at a demand of 900, each gets its final 95 at its first step, a load of 85%
     at a readiness of 10. That's what the ticket's sharing gives, but README.md's "They take it
     gradually" and rule 5 in NOTES.md say otherwise.
5. **Losing the local zone can start a hold that never ends.** With four local servers and a remote
   one of capacity 1000, the four dead ones keep all the weight. And if five servers fail one by
   one, the last keeps all 1000 after it fails too.

Three limits that the owner has already settled are as described. A full log pipe stops the keeper,
a second keeper starts once weights.lock is removed, and with no trusted roots an https server keeps
its weight unprobed.

### What else I tried, and found right
- 20,000 random one-round previews, with and without caps, against a model written from the ticket.
  On each side that could take its surplus, the weights only differed while a server was ramping.
  Caps changed no total, readiness or drain, and adding one that wasn't reached changed nothing.
- 27 values of `max_weight`, misspelled and repeated keys, odd names and URLs, extreme times, and
  configs and weights files that were cut short.
- A real keeper with 21 kinds of answer, queries and escapes in URLs, 10,000 servers, 4,000 over
  TLS, 1,000 that hang among 1,000 that pass, and too few sockets. Its memory stayed level.
- Editing a cap while it runs, swapping the config through links, piping the config in, a linked
  weights.json, a replaced folder, a second keeper, and 60 kills during a drain.
