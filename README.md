# Backend Weight Keeper
Probes a pool of web servers and keeps their traffic weights in a file for a load balancer.
