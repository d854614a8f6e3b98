# Backend Weight Keeper
This program, the *keeper*, is for a team whose load balancer reads from a file how much traffic to
send to each web server. The keeper checks the servers every few seconds, and keeps that file up to
date. It favors the servers in one building, takes the traffic off those that die, and eases them
back in when they recover. When nearly everything suddenly looks dead, it distrusts its own checks
and leaves the file as it was. It can also *preview* a change, by printing what it would do.

## Terms
- The *pool* is the servers that are listed in the *config*, a JSON file that you write.
- A server's *weight* is a whole number that sets its part of the traffic. The weights add up to the
  config's *total*, and are kept in weights.json. A server's *share* is its weight before rounding.
- The *demand* is the traffic that the pool has to serve, and a server's *capacity* is how much it
  can take. Its *load* is its part of the demand, as a percentage of its capacity. It's *overloaded*
  if that's above 100%.
- A *probe* is one HTTP request to a server, which passes or fails. In each *round*, the keeper
  probes every server and then updates the weights. A server is *up* while it passes, and *down*
  while it fails.
- A server's *readiness* is the percentage of its capacity that it counts for now, and that much of
  its capacity is its *ready capacity*. It's *ready* if its readiness is above 0. The weight that
  it's *ready for* is the total times its ready capacity, divided by the demand, rounded down.
- A server that keeps failing is *removed*, which means that its readiness and its weight drop to 0.
  When it passes again it *ramps up*, gaining some readiness in each round that it passes.
- To *drain* a server is to take its traffic away gradually, as before maintenance. Every server
  that isn't draining is *in service*.
- A *zone* is the building that a server is in. The config names one as the *local* zone, and the
  others are *remote*. The servers in service form two *sides*, the local one and the remote one.
- The *excess* is the part of the demand that the local side's ready capacity falls short by. Only
  that much *spills* to the remote zones.
- A *cap* is an optional limit on a server's weight, and a *surplus* is the part of a server's share
  that's above its cap.
- A round is *distrusted* if so many probes fail at once that the fault may be in the probes, and is
  otherwise *trusted*. A run of distrusted rounds is a *hold*, in which the weights stay as they
  are.
- Held weights may not suit the config, as after an edit. If no server in service is ready then,
  weights that can make up the total are *scaled down* to it, and if they fall short of it, the rest
  is *guessed*.

## Running it
Run these examples in order, in one shell, from the top of the project. They need Python 3, and the
ports 8001 to 8003.

First build the keeper. That writes tmp/main, and a stet-tls helper that has to stay beside it. Then
make a folder for the weights, and describe a pool of two local servers and a remote one.

```sh
stet build
mkdir -p tmp/demo
cat > tmp/demo/pool.json <<'END'
{
  "total": 1000,
  "local_zone": "east",
  "demand": 150,
  "servers": {
    "a": {"zone": "east", "capacity": 100, "probe_url": "http://127.0.0.1:8001/"},
    "b": {"zone": "east", "capacity": 100, "probe_url": "http://127.0.0.1:8002/"},
    "c": {"zone": "west", "capacity": 100, "probe_url": "http://127.0.0.1:8003/"}
  }
}
END
```

Start three web servers to stand in for those, and then start the keeper with the config and the
folder. It logs each change to standard error.

```sh
python3 -m http.server 8001 -b 127.0.0.1 -d tmp/demo > /dev/null 2>&1 & a=$!
python3 -m http.server 8002 -b 127.0.0.1 -d tmp/demo > /dev/null 2>&1 & b=$!
python3 -m http.server 8003 -b 127.0.0.1 -d tmp/demo > /dev/null 2>&1 & c=$!
sleep 2
tmp/main tmp/demo/pool.json tmp/demo 2> tmp/demo/keeper.log & keeper=$!
sleep 2
cat tmp/demo/weights.json
```

The local servers can take the whole demand, so they share all of the weight.

```json
{"servers":{"a":{"weight":500,"readiness":100},"b":{"weight":500,"readiness":100},"c":{"weight":0,"readiness":100}}}
```

Now preview what losing b would do. This changes nothing.

```sh
tmp/main tmp/demo/pool.json tmp/demo --preview --down b
```

It says that b would be removed in the third round. Then a could take only two thirds of the demand,
so the rest would spill to c.

```text
round 1 trusted
round 3 trusted a=667 b=0 c=333
a up weight=667 readiness=100 load=100%
b down weight=0 readiness=0 load=0%
c up weight=333 readiness=100 load=49%
spilled 333 of 1000
```

Stop b, and wait for three rounds to see the keeper do just that.

```sh
kill $b
sleep 20
cat tmp/demo/weights.json
```

```json
{"servers":{"a":{"weight":667,"readiness":100},"b":{"weight":0,"readiness":0},"c":{"weight":333,"readiness":100}}}
```

When you're done, stop the keeper and the other two servers, and remove the folder.

```sh
kill $keeper $a $c
wait $keeper
rm -r tmp/demo
```

The load balancer needs only `weight`. The file also has `readiness`, so that a restarted keeper can
carry on where it was. The file is always replaced in one step.

The keeper runs until SIGTERM or Ctrl-C, and then exits with 0. It exits with 2 if the command line
or the config is wrong at the start, and with 1 if it can't use the folder, another keeper has it,
or weights.json holds something else.

## The config
The config is read again in every round, so edit it to change the pool. To drain a server, add
`"drain": true` to it, and wait for its weight to reach 0.

| Setting | Default | Meaning |
|-|-|-|
| `total` | | What the weights add up to, from 1 to a billion |
| `local_zone` | | The zone to favor |
| `demand`, `capacity` | | The traffic to serve, and what a server can take. They're whole numbers from 1 to a billion, in any one unit |
| `probe_url` | | A probe is a GET of this http or https URL, and passes with a 2xx status. It can't have a space, a user name, a fragment or a dot segment, and any port is from 1 to 65535 |
| `zone` | | The zone that a server is in |
| `drain` | false | Whether a server is draining |
| `max_weight` | none | A server's [cap](#caps), a whole number from 1 to a billion |
| `interval_seconds` | 5 | The time from the start of one round of probes to the next |
| `timeout_seconds` | 2 | How long a probe may take. A TLS handshake may use all of that, up to 25 s |
| `failures_to_remove` | 3 | How many failures in a row remove a server |
| `passes_to_restore` | 2 | How many passes in a row start its ramp |
| `ramp_percent` | 10 | How much readiness a server gains each round, or loses as it drains |
| `distrust_percent` | 80 | The percentage of failed probes that starts a [hold](#holds) |

## Caps
To limit a server's weight, as while you try a new release on it, add `"max_weight": 50` to it. If
its share would be above that cap, before rounding, it gets its cap. What's left is shared out
afresh by ready capacity, among the other servers on its side. The same goes for any that this puts
above its own cap. So if a, b and c are equal local servers, and c has a cap of 50 out of 1000, a
and b have 475 each. If b dies, a has 950, **even if that overloads it.**

A server that's less ready than the readiest on its side keeps pace with those, and keeps what it
would have without caps, but for rounding. Beyond that, a surplus lifts it only as far as it's
ready for. So a large server may take a whole surplus at its first step.

Adding, changing or removing a cap takes effect in the next trusted round, in one step. It doesn't
change how readiness rises and falls. **A server can be above its cap in these cases:**
- The weights are held, scaled down or guessed. Those ignore caps.
- It's draining, and fades from the weight that it had.
- The others on its side are down, draining or at their caps. The weights still add up to the total,
  and the excess still leaves the local zone, and no more. So a cap doesn't limit the last local
  server that's up, or a lone remote one, to less than its side has to carry.
- Only servers that are still ramping up could take the surplus, and they aren't ready for it yet.

The log doesn't report those cases, so preview the losses that you care about. A preview reports a
server that ends above its cap, or overloaded.

## Holds
A round is distrusted if at least `distrust_percent` of the probes that count fail, or if none
counts. A passed probe counts for any server in service, and a failed one only for a server in
service that was ready before the round. So only a sudden loss starts a hold. **A loss that creeps
is believed, down to the last server,** even if the fault is in the probes.

A hold never times out, and ramps and drains wait during it. If the sudden loss is real, end the
hold by editing the config: drain the dead servers, take them out of the pool, or raise
`distrust_percent` above the percentage that fails. Each of those needs a server in service that
passes. A restart doesn't end it.

The keeper counts each server's passes in a row, and its failures in a row. A distrusted round adds
nothing to a count of failures, and only ends it if that server passes. So failures before and after
a hold add up to a removal. Counts of passes start over, and a restart starts both over.

If no server in service has any readiness and the weights fall short of the total, as at a first
start where no probe passes, the keeper guesses. Every server keeps its weight, and those in service
share the shortfall as if they were the whole pool and fully ready. So a server can have weight with
a readiness of 0. Guessed weights are held like any others, until a server in service passes.

## Previewing a change
`--preview` plays the rounds of a keeper newly started on a config and the folder's weights.json,
without waiting, and prints what happens. It probes nothing and changes nothing, so it works beside
a keeper, and in a read-only folder. Preview a copy of the config, since an edit of the real one
goes live.

A server is assumed to be up, passing every probe, or down, failing every one. **It's down if
weights.json lists it with a readiness of 0, and otherwise up, whatever its real health.** So a
server that has finished draining, or whose weight was guessed, is down. One that's new, or that
died during a hold, is up. The first three options override that, and may be repeated.

| Option | Meaning |
|-|-|
| `--down NAME`, `--up NAME` | This server is down, or up |
| `--down-zone ZONE` | Every server there is down, unless `--up` names it |
| `--rounds N` | How many rounds to play, from 1 to 10000. The default is 200 |

A preview prints the following, with servers in the config's order:
1. It has a line for round 1. A later round gets a line only if a weight changed, or the word
   `trusted`, `distrusted` or `unwritten` did. A change of readiness alone prints no line. The line
   says `trusted` or `distrusted`, or `unwritten` if every server is draining and their weights fall
   short of the total. Then come the weights that changed, ending with servers that left the config.
2. It shows each server after the last round, ending in `draining` if it is. The load is rounded
   down, and goes by the server's full capacity, whatever its cap.
3. It says how much weight those servers have outside the local zone, and gives the total.
4. It lists the problems after the last round. A shortage in an earlier round isn't reported.
   - `problem: no server is in the local zone`
   - `problem: NAME is down and has weight`
   - `problem: NAME is draining and has weight`
   - `problem: short of the demand by N`, if the servers that are up and in service, in all zones,
     aren't ready for all of it. N is rounded up.
   - `problem: NAME is above its cap`, for a server that's up and in service, whatever the reason.
   - `problem: NAME is overloaded`, if such a server's printed load is above 100%, with or without
     caps. These are left out when a shortage is reported.

| Exit code | Meaning |
|-|-|
| 0 | There's no problem |
| 3 | There's a problem |
| 2 | The config or an option is wrong. That includes a name or a zone that no server has, a name given to both `--up` and `--down`, and any of these options without `--preview` |
| 1 | The folder is missing, or weights.json can't be read or holds something else |

With 1 or 2 it prints nothing on standard output, and says why on standard error. If its output is
lost, it exits with 101, or with 141 for a closed pipe. Its time grows with the servers times the
rounds: 2,000 servers take about 0.3 s for 200 rounds, and 8 s for 10000. Caps that move weight can
double that.

## Limits
- If the log goes to a pipe, keep reading it. The keeper waits while the pipe is full, and the
  weights don't change.
- Leave the keeper's weights.lock in the folder, or a second keeper can start there.
- Two keepers whose folders share a weights.json through a link aren't kept apart, and can undo a
  drain.
- Unknown keys in weights.json are dropped at the next save.
- Losing a zone with most of the servers can start a hold, even if it was idle. A server that then
  dies keeps its weight.
- A ramp goes by capacity, so a very large server can get all of the traffic at its first step.
- A new `probe_url` starts no ramp.
- If the whole pool is replaced while probes are out, its weights are guessed for one round.
- Start-up time grows with the square of the number of different probe URLs, in a preview too. It's
  about 2.5 s for 5,000, and 10 s for 10,000.
- A running keeper slows with every address that its config has ever had.
- Sums of capacities are checked for overflow at run time, which would take some 90 million servers.

### Large pools
A TLS handshake takes about half a millisecond of the keeper's own time. So it probes every server
at once only if the pool has **at most 200 servers for each second of the timeout,** which is 400 by
default, and never more than 5,000. In a larger pool the plain http servers go first, all at once,
and then the https ones, that many at a time. A probe's timeout starts with its turn, so a round can
outlast the interval: 2,000 https servers take about 1 s on one core, or 10 s if they all hang.

**A probe that runs out of time fails, whoever was slow.** Waiting for the keeper takes about a
tenth of an https probe's time, so raise the timeout if servers need nearly all of it, or if the
keeper gets much less than a core. Plain http takes the keeper about 0.1 ms a server, so keep the
timeout above that for the whole pool.

## What's proved
`stet prove` shows that the rules below hold for any config, probe results and earlier weights. The
proofs are about one round at a time, and take the config as it was loaded.

These rules hold for everything that the keeper saves:
- The weights are whole numbers that add up to the total.
- A draining server has no more weight than it had.
- The other zones get nothing while the local zone's ready capacity meets the demand. Otherwise
  their share is at most the share of the demand that it falls short by.
- A round is distrusted exactly when the failures are at least `distrust_percent` of the probes that
  count, or none counts. The failure of a server with no readiness makes no difference to that.
- In a distrusted round the weights stay exactly as they were, unless they no longer add up to the
  total, spill too much, or name a server that has left the config. Even then no readiness changes.
- If they can't stay and no server in service is ready, weights that can make up the total are
  scaled down to it, and nobody gains any. If they fall short of it, nobody loses any, and the
  servers in service share the shortfall as if they were fully ready. The local side comes first,
  the excess spills, and each server has its part of its side's gain by capacity, but for rounding.

These hold for all weights but those that are held, scaled down or guessed:
- Neither side gets more traffic than its ready capacity while the two together are ready for the
  demand. So the excess does leave the local zone, but for what draining servers there still hold.
  If they aren't ready for it, a side is only overloaded if the other is loaded as heavily. Rounding
  may add less than 1 to a side's weight.
- While no share is above its cap, each side's weight is shared out by ready capacity, rounded up or
  down. So the same limits hold for each server, even one that's ramping up, though rounding may add
  less than 2.
- A server with no readiness has no weight.
- A draining server's weight falls at least in step with its readiness, and its part of the total
  doesn't grow.
- It only falls faster by rounding, if the total was lowered, if no server in service has any
  weight, or if it's remote and the local side is ready for all the rest, whatever its caps.

These say what the caps do to those weights:
- If no share is above its cap, nothing changes.
- A server in service is only above its cap if its side is *full*. That means that each server there
  has reached its own cap, or has both what it would have without caps and what it's ready for.
- A local server is only above its cap if the remote side can take no more either. That side is
  full, or has all that it's ready for, or the whole excess has already left.
- No server is lifted above its own cap, no weight returns to the local zone, and no readiness or
  draining server's weight changes.
- A server that has any readiness and is below its cap takes its whole part of a surplus. None on
  its side has more weight for its ready capacity, but for rounding.
- A surplus lifts a server no higher than what it's ready for, or than one of the readiest on its
  side has for its ready capacity, whichever allows more, but for rounding.

**Once a share is above its cap, nothing proves that a server can carry its weight.** A surplus can
overload the readiest servers of a side, and ramping ones along with them.

These hold in each trusted round:
- A probe adds one to the server's count of passes or of failures in a row, and ends the other. One
  that wasn't made changes neither count.
- A server that has failed `failures_to_remove` times in a row has no readiness and no weight.
- A server in service that passes never loses readiness. If it has some, or has passed
  `passes_to_restore` times in a row, it gains exactly `ramp_percent`, up to 100. But if no
  server in service is still ready, one pass is enough, and takes it straight to 100 unless a
  draining server has weight.
- A draining server loses `ramp_percent`, down to 0. Any other keeps the readiness that it had.

These hold for the counts in other rounds:
- A distrusted round ends every count of passes. It ends a count of failures if that server passes,
  and otherwise leaves it as it was.
- No round of any kind lowers the count of failures of a server in the config that doesn't pass.

These cover the way from a probe to the file:
- An answer counts as a pass exactly when it has a 2xx status. It counts as not made exactly when
  the keeper was stopping, had no socket or couldn't set up TLS.
- A decision is made from that round's probes and from what was just read from weights.json, or from
  the last known weights if the file is missing or damaged.
- An update ends with its decision saved, now or earlier, unless the file can't be read or written,
  or every server is draining and their weights fall short of the total.
- The file is only ever written by the library's atomic, durable save, and its weights read back
  from JSON unchanged.

These hold for a preview:
- With `--preview` the keeper isn't started. The preview uses no network, runs no program, and does
  nothing with files but read them, so it takes no lock.
- A round makes one decision by the keeper's own code, from the preview's current weights and
  counts, and takes exactly the weights and readiness that were decided. If there's no decision,
  they stay.
- The list of problems is empty exactly when a server is in the local zone, none that's down or
  draining has weight, those that are up and in service are ready for the demand, and none is above
  its cap or has a load above 100%. An empty list gives the code 0, and any other 3.
- A load is worked out exactly and rounded down, and the gap in the demand is rounded up.

## What's only tested
`stet test --scripts` checks the following, but nothing proves it.
- The config is read, a wrong one is refused with a reason, and edits are taken up.
- The probes are made, those that couldn't be made are tried again, and each answer is matched to
  its server.
- A busy keeper fails no healthy server. Generated pools are probed from a simulated slow core.
- Rounds keep coming, each ends in an update and hands its counts to the next, and ramps and drains
  finish.
- Whole histories come out right. Generated ones change the settings, the pool and the servers'
  health, and every round is compared with a *model*, a slow and plain second version of the rules.
  Others check when a server that never passes is removed.
- Caps give the exact weights that the model does, for generated pools. That covers their rounding,
  who keeps what nobody can take, and the rule that a cap that isn't reached changes nothing while
  another one is.
- A guess is rounded exactly as a total of its size would be.
- The rest of a preview is right: its options and refusals, who is up, where its rounds start and
  how many there are, what it prints, and that the program exits with its code. Generated previews
  are compared, round by round, with a real keeper that's started on the same files.
- The keeper survives restarts, a failing disk and power cuts, and keeps a second keeper out, in a
  simulation.
- It works over real sockets and TLS, with 2,000 slow servers, with 2,000 https servers on one core,
  with a handshake of 12 s, and with more servers than the process may have sockets. Those scripts
  need Python and the openssl command.

## The code
Start at `Keeper.decide` in src/keeper.stet, which turns one round's probes into weights. NOTES.md
has the rules that must always hold, and the smaller ones that this page leaves out.

| In src/ | What's there |
|-|-|
| main, config, worker, prober, weights_file | The command, its loop of rounds, and what it reads, probes and saves |
| weights, sides, traffic | The types that the rest shares |
| keeper, health | Whether to trust a round, and each server's readiness |
| weighing, shares, zones | The weights that follow from readiness |
| caps, surplus | What the caps then make of them, for the pool and for one side |
| holds | Whether weights can be held, and how they're scaled down or guessed |
| preview, overrides | The preview, and which servers it takes to be up |
| rules/ | The definitions that the proved rules are written in |
| lemmas/ | The longer steps of their proofs |

The definitions in rules/ and the model in src/model.tests repeat some of the code on purpose. Don't
merge them with it, or one slip would change both the code and its check.
