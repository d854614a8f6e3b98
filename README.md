# Backend Weight Keeper
Probes a pool of web servers and keeps their traffic weights in a file for a load balancer. It
favors the local zone, spills only the excess to other zones, and eases recovered servers back in.
When nearly everything looks dead at once, it distrusts its probes and holds the last good weights.

## Running it
Build it with `stet build`, which writes tmp/main. Describe the pool in pool.json:

```json
{
  "total": 1000,
  "local_zone": "east",
  "demand": 150,
  "servers": {
    "a": {"zone": "east", "capacity": 100, "probe_url": "http://127.0.0.1:8001/"},
    "b": {"zone": "east", "capacity": 100, "probe_url": "http://127.0.0.1:8002/"},
    "c": {"zone": "west", "capacity": 100, "probe_url": "http://127.0.0.1:8003/"}
  }
}
```

Then give it that file, and a folder for the weights:

```sh
mkdir -p run
tmp/main pool.json run
```

If a and c are up and b is down, run/weights.json becomes:

```json
{"servers":{"a":{"weight":667,"readiness":100},"b":{"weight":0,"readiness":0},"c":{"weight":333,"readiness":100}}}
```

The load balancer needs only `weight`. `readiness` is the percentage of its capacity that a server
counts for now, and lets a restarted keeper carry on where it was. The file is replaced in one step.

The config is read again in every round, so edit it to change the pool. To drain a server, add
`"drain": true` to it, and wait for its weight to reach 0. Changes are logged to standard error.

The keeper runs until SIGTERM or Ctrl-C, and then exits with 0. It exits with 2 if the command line
or the config is wrong at the start, and with 1 if it can't use the folder, another keeper has it,
or weights.json holds something else.

| Setting | Default | Meaning |
|-|-|-|
| `total` | | What the weights add up to, from 1 to a billion |
| `local_zone` | | The zone to favor |
| `demand`, `capacity` | | The traffic to serve, and what a server can take. They're whole numbers from 1 to a billion, in any one unit |
| `probe_url` | | A probe is a GET of this http or https URL, and passes with a 2xx status |
| `interval_seconds` | 5 | The time from the start of one round of probes to the next |
| `timeout_seconds` | 2 | How long a probe may take |
| `failures_to_remove` | 3 | How many failures in a row take a server's weight away |
| `passes_to_restore` | 2 | How many passes in a row start its ramp |
| `ramp_percent` | 10 | How much readiness a server gains each round, or loses as it drains |
| `distrust_percent` | 80 | The weights are held while at least this share of the probes fail, leaving out draining servers |

## What's proved
Everything that the keeper saves keeps these rules, for any config, probe results and earlier weights:
- The weights are whole numbers that add up to the total.
- A draining server has no more weight than it had.
- The other zones get nothing while the local zone's ready capacity meets the demand. Otherwise
  their share is at most the share of the demand that it falls short by.
- When the share of failed probes reaches `distrust_percent`, the weights stay exactly as they
  were, unless they no longer add up to the total, spill too much, or name a server that was removed.
- While any ready server in service passes its probe, no readiness rises by more than
  `ramp_percent` in a round.

It's also proved that there are weights to publish unless every server is draining, and that they
read back from JSON unchanged.

## What's only tested
- Reading the config and the earlier weights, which the proofs take as given, and the probing itself.
- That failures are counted across rounds, so that a dead server loses its weight, and that ramps
  and drains finish.
- That weights are in proportion to capacity, by comparing generated histories with a plain model.
- Restarts, locking, a failing disk and power cuts, in a simulation.
- Real sockets, with 2,000 slow servers, and with more servers than the process may have sockets.

Sums of capacities are checked for overflow at run time, which would take some 90 million servers.
