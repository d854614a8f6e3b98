# Notes

## Open questions about the spec
- **Does a server that is still ramping up count as healthy capacity?** We count only the part that
  it has been given back so far. Counting all of it would send a recovering zone all of the traffic
  at once, so some traffic still spills until the ramp has covered the demand. A draining server
  doesn't count at all.
- **Does a drain go on while the probes are distrusted?** No. The spec says to hold the weights, so
  the drain waits, and the server keeps its weight.
- **What if there are no good weights to hold, or an edit of the config makes them break a rule
  below?** The rules win. The weights are worked out again from the last trusted health. If that
  knows of no usable server, every server in service is taken to be healthy.
- **What if every server is draining?** Nobody can take the weight, so nothing is published, and the
  log says why. The file stays as it was, even if the total has changed.

## Rules that must always hold
1. The published weights are whole numbers that add up to the configured total.
2. A server that is being drained never gains weight.
3. Traffic leaves the local zone only when its healthy capacity falls short of the demand, and then
   only the excess leaves.
4. When nearly everything looks dead at once, the last good weights stay.
5. A dead server gets no traffic, and a recovered one gets its traffic back gradually.
6. The load balancer never reads half a file, and a crash or a restart breaks none of these rules.
