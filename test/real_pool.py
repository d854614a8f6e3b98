#!/usr/bin/env python3
# Runs the built program, $PROGRAM, against real sockets. One listener on $PORT plays every server,
# and a probe's path says which. The next two ports do the same over TLS, with certificates that the
# openssl command makes.
import asyncio
import os
import signal

from harness import Backends, Keeper, allow_many_sockets, certificate, server

port = int(os.environ["PORT"])
trusted_port, untrusted_port = port + 1, port + 2
plain_site, secure_site = f"http://127.0.0.1:{port}", f"https://127.0.0.1:{trusted_port}"
backends = Backends()


async def a_small_pool_through_its_life():
    servers = {name: server(zone, plain_site, name) for name, zone in [("a", "east"), ("b", "east"), ("c", "west")]}
    timing = {"interval_seconds": 0.05, "timeout_seconds": 0.5}
    async with Keeper("small", total=1000, demand=150, servers=servers, **timing) as keeper:
        await keeper.until_weights([500, 500, 0])
        backends.hanging.add("b")
        await keeper.until_weights([667, 0, 333])

        backends.hanging.update("ac")
        await keeper.until(lambda: "the weights are held" in keeper.log())
        await asyncio.sleep(2)
        assert keeper.weights() == [667, 0, 333]

        backends.hanging.clear()
        await keeper.until_weights([500, 500, 0])

        servers["a"]["drain"] = True
        keeper.save_config()
        keeper.process.send_signal(signal.SIGHUP)
        await keeper.until_weights([0, 667, 333])


async def an_https_probe_needs_a_trusted_certificate_for_its_host():
    sites = {
        "plain": plain_site,
        "secure": secure_site,
        "untrusted": f"https://127.0.0.1:{untrusted_port}",
        "misnamed": f"https://localhost:{trusted_port}",
    }
    servers = {name: server("east", site, name) for name, site in sites.items()}
    timing = {"interval_seconds": 0.05, "timeout_seconds": 1}
    async with Keeper("tls", total=1000, demand=1, servers=servers, **timing) as keeper:
        await keeper.until_weights([500, 500, 0, 0])
        for name in ["untrusted", "misnamed"]:
            complaint = f"server {name} fails its probe: \"not sent, because the peer's certificate"
            assert complaint in keeper.log(), keeper.log()

        backends.hanging.add("secure")
        await keeper.until_weights([1000, 0, 0, 0])
        backends.hanging.clear()
        await keeper.until_weights([500, 500, 0, 0])


# The limits in package.stet only let the keeper connect to what its config names.
async def a_server_is_added_at_a_new_address():
    servers = {"old": server("east", plain_site, "old")}
    async with Keeper("added", total=1000, demand=1, servers=servers, interval_seconds=0.05) as keeper:
        await keeper.until_weights([1000])
        servers["new"] = server("east", secure_site, "new")
        keeper.save_config()
        await keeper.until_weights([500, 500])


# If these were probed in turn, a round would take half an hour.
async def a_large_slow_pool_with_the_largest_numbers(count):
    backends.delay = 1
    billion = 10**9
    servers = {f"s{i}": server("east" if i % 2 else "west", plain_site, f"s{i}", billion) for i in range(count)}
    async with Keeper("large", total=billion, demand=billion, servers=servers, timeout_seconds=20) as keeper:
        await keeper.until(keeper.weights)
        assert keeper.weights() == [0, 2 * billion // count] * (count // 2)
        await keeper.until(lambda: "following the probes" in keeper.log())


# With SSL_CERT_DIR set, the first TLS handshake also needs descriptors to read the trusted roots.
async def more_servers_than_sockets(secure_count):
    backends.delay = 0.05
    sites = [plain_site] * (200 - secure_count) + [secure_site] * secure_count
    servers = {f"s{i}": server("east", site, f"s{i}") for i, site in enumerate(sites)}
    folder = f"short{secure_count}"
    async with Keeper(folder, max_files=64, total=1000, demand=1, servers=servers, timeout_seconds=20) as keeper:
        await keeper.until(keeper.weights)
        assert keeper.weights() == [5] * 200, keeper.log()[-2000:]
        assert "fails its probe" not in keeper.log(), keeper.log()[-2000:]
        await keeper.until(lambda: "following the probes" in keeper.log())
        assert "distrusting" not in keeper.log()


async def main():
    allow_many_sockets()
    os.environ["SSL_CERT_FILE"] = os.path.abspath("trusted.pem")
    os.environ["SSL_CERT_DIR"] = os.path.abspath("roots")
    os.mkdir("roots")
    listen = lambda port, tls=None: asyncio.start_server(backends.answer, "127.0.0.1", port, ssl=tls, backlog=4096)
    async with (
        await listen(port),
        await listen(trusted_port, certificate("trusted")),
        await listen(untrusted_port, certificate("untrusted")),
    ):
        await a_small_pool_through_its_life()
        await an_https_probe_needs_a_trusted_certificate_for_its_host()
        await a_server_is_added_at_a_new_address()
        await a_large_slow_pool_with_the_largest_numbers(2000)
        for secure_count in [0, 100, 200]:
            await more_servers_than_sockets(secure_count)


asyncio.run(main())
