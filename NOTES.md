# Notes
README.md defines the terms that are used here.

## Open questions about the spec
None.

## Rules that must always hold
1. The published weights are whole numbers that add up to the configured total.
2. A server that is being drained never gains weight.
3. Traffic leaves the local zone only when its healthy capacity falls short of the demand, and then
   the excess leaves, as far as the other zones can take it, and no more. Healthy capacity is the
   ready capacity of the servers in service, whatever their caps. This rule outranks a cap: a local
   server goes above its cap before more than the excess leaves, and a remote one goes above its cap
   before the excess comes back to a local zone that can't take it.
4. When nearly everything looks dead at once, which means suddenly, the last good weights stay. The
   failed probes of a server that had no readiness never count toward a hold.
5. While the probes are trusted, a dead server gets no traffic. In one run, a server that never
   passes is removed after `failures_to_remove` failures in trusted rounds, whatever holds come
   between.
6. A recovered server gets its traffic back gradually. Taking as much of a surplus as it's ready for
   counts as gradual.
7. A server is never blamed for a probe that the keeper couldn't make, or was too busy to finish,
   within the limit that README.md gives for large pools.
8. The load balancer never reads half a file, and a crash or a restart breaks none of these rules.
   A power cut can only bring back the weights of the last save that finished.
9. A guess takes no weight from any server in the config, and gives none any readiness.
10. A server in service is kept to its cap whenever its weight is worked out from readiness and
    other servers can take the surplus without breaking a rule above. A cap that no share goes above
    changes no weight.
11. A surplus never loads a server more heavily, for its ready capacity, than another on its side
    that's ready and below its cap, but for rounding.
12. A preview changes nothing: it makes no probe, takes no lock, and creates or alters no file.
13. Every round of a preview has exactly the weights and readiness that a keeper started on the same
    files would leave after the same probes.

## Other rules
### Sharing and caps
- Rounding favors the local zone. Within a side, spare units go to those who lost the most by
  rounding, and to the first in the config on a tie.
- While a draining local server keeps part of the excess at home, a surplus that the local zone
  can't take may spill in its place, as far as the other zones are ready for it.
- If the readiest servers of a side are all held to their caps, one that's less ready keeps pace
  with whichever of them has the highest cap for its ready capacity, rounded up.
- What nobody can take stays with the servers that were above their caps, in proportion to how far
  above they were.
- A `max_weight` of null is no cap.

### Ramps, drains and holds
- A server that's added, or whose drain is called off, ramps up like one that has recovered.
- A draining server's guessed weight goes at once when a server in service passes. That server still
  ramps up, so traffic may spill until its ramp covers the demand.
- Draining the last healthy server starts a hold.
- If an edit of the config makes held weights break a rule above, and a server in service is ready,
  they're worked out again from the last trusted readiness, and follow the caps. An edit of a cap
  alone doesn't cause that.
- If every server is draining, the weights are held, even for a server that dies, and scaled down if
  the total is lowered. If they fall short of the total, rules 1 and 2 can't both be kept. Then
  nothing is written, not even a file that's missing, and the log says why.
- While no server in service is ready, a draining server's part of the total can grow, though its
  weight can't: by rounding when the total is lowered, or if another leaves the config at the same
  time.
- A round in which the total can't be met, or weights.json can't be read, adds nothing to the
  counts of passes and failures, and doesn't start them over.

### Probes
- Redirects aren't followed, so they fail a probe.
- An https probe fails unless the server has a trusted certificate for the URL's host.
- A probe that the keeper has no socket for, or can't set up TLS for, as on a machine with no
  trusted roots, is tried again in the same round. If none of those that are left can be made, the
  round waits 1.5 s and tries one alone. If that can't be made either, those servers keep their
  readiness, even if they die, and the log says how many they are.

### Files
- A config that can't be used is logged, and the last good one stays in force, drains included.
  SIGHUP is ignored.
- A save that fails is logged and tried again in the next round. Ramps and drains go on from what's
  in the file, so they never skip a step.
- If weights.json is removed or damaged while the keeper runs, it's put back in the next round. If
  it's replaced by other well-formed weights, the keeper goes on from those.

### Previews
- A preview settles who is up before round 1, so a readiness that changes later doesn't change that.
- A preview's options can only name the config's servers and zones, and not a server that's only in
  weights.json. A draining server counts as being in its zone, also for the local zone's problem.
- If `--rounds` is repeated, the last one counts.
- A preview checks the command line and the config before the folder, so 2 comes before 1.
- A preview prints names exactly as the files have them, with no quotes or escapes.
