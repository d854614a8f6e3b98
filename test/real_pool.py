#!/usr/bin/env python3
# Runs the built program, $PROGRAM, against real sockets. One listener on $PORT plays every server,
# and a probe's path says which. The next two ports do the same over TLS, with certificates that the
# openssl command makes.
import asyncio
import os
import resource
import signal

from harness import Keeper, certificate

port = int(os.environ["PORT"])
trusted_port, untrusted_port = port + 1, port + 2
hanging = set()
delay = 0


async def answer(reader, writer):
    try:
        name = (await reader.readuntil(b"\r\n\r\n")).split()[1][1:].decode()
        if name in hanging:
            await reader.read()
        else:
            await asyncio.sleep(delay)
            writer.write(b"HTTP/1.1 200 OK\r\nContent-Length: 2\r\n\r\nok")
    except (asyncio.IncompleteReadError, ConnectionError):
        pass
    writer.close()


def server(name, zone, capacity=100, site=f"http://127.0.0.1:{port}"):
    return {"zone": zone, "capacity": capacity, "probe_url": f"{site}/{name}"}


async def a_small_pool_through_its_life():
    servers = {"a": server("a", "east"), "b": server("b", "east"), "c": server("c", "west")}
    timing = {"interval_seconds": 0.05, "timeout_seconds": 0.5}
    async with Keeper("small", total=1000, demand=150, servers=servers, **timing) as keeper:
        await keeper.until_weights([500, 500, 0])
        hanging.add("b")
        await keeper.until_weights([667, 0, 333])

        hanging.update("ac")
        await keeper.until(lambda: "the weights are held" in keeper.log())
        await asyncio.sleep(2)
        assert keeper.weights() == [667, 0, 333]

        hanging.clear()
        await keeper.until_weights([500, 500, 0])

        servers["a"]["drain"] = True
        keeper.save_config()
        keeper.process.send_signal(signal.SIGHUP)
        await keeper.until_weights([0, 667, 333])


async def an_https_probe_needs_a_trusted_certificate_for_its_host():
    sites = {
        "plain": f"http://127.0.0.1:{port}",
        "secure": f"https://127.0.0.1:{trusted_port}",
        "untrusted": f"https://127.0.0.1:{untrusted_port}",
        "misnamed": f"https://localhost:{trusted_port}",
    }
    servers = {name: server(name, "east", site=site) for name, site in sites.items()}
    timing = {"interval_seconds": 0.05, "timeout_seconds": 1}
    async with Keeper("tls", total=1000, demand=1, servers=servers, **timing) as keeper:
        await keeper.until_weights([500, 500, 0, 0])
        for name in ["untrusted", "misnamed"]:
            complaint = f"server {name} fails its probe: \"not sent, because the peer's certificate"
            assert complaint in keeper.log(), keeper.log()

        hanging.add("secure")
        await keeper.until_weights([1000, 0, 0, 0])
        hanging.clear()
        await keeper.until_weights([500, 500, 0, 0])


# The limits in package.stet only let the keeper connect to what its config names.
async def a_server_is_added_at_a_new_address():
    servers = {"old": server("old", "east")}
    async with Keeper("added", total=1000, demand=1, servers=servers, interval_seconds=0.05) as keeper:
        await keeper.until_weights([1000])
        servers["new"] = server("new", "east", site=f"https://127.0.0.1:{trusted_port}")
        keeper.save_config()
        await keeper.until_weights([500, 500])


# If these were probed in turn, a round would take half an hour.
async def a_large_slow_pool_with_the_largest_numbers(count):
    global delay
    delay = 1
    billion = 10**9
    servers = {f"s{i}": server(f"s{i}", "east" if i % 2 else "west", billion) for i in range(count)}
    async with Keeper("large", total=billion, demand=billion, servers=servers, timeout_seconds=20) as keeper:
        await keeper.until(keeper.weights)
        assert keeper.weights() == [0, 2 * billion // count] * (count // 2)
        await keeper.until(lambda: "following the probes" in keeper.log())


# With SSL_CERT_DIR set, the first TLS handshake also needs descriptors to read the trusted roots.
async def more_servers_than_sockets(secure_count):
    global delay
    delay = 0.05
    sites = [f"http://127.0.0.1:{port}"] * (200 - secure_count) + [f"https://127.0.0.1:{trusted_port}"] * secure_count
    servers = {f"s{i}": server(f"s{i}", "east", site=site) for i, site in enumerate(sites)}
    folder = f"short{secure_count}"
    async with Keeper(folder, max_files=64, total=1000, demand=1, servers=servers, timeout_seconds=20) as keeper:
        await keeper.until(keeper.weights)
        assert keeper.weights() == [5] * 200, keeper.log()[-2000:]
        assert "fails its probe" not in keeper.log(), keeper.log()[-2000:]
        await keeper.until(lambda: "following the probes" in keeper.log())
        assert "distrusting" not in keeper.log()


async def main():
    _, most_files = resource.getrlimit(resource.RLIMIT_NOFILE)
    resource.setrlimit(resource.RLIMIT_NOFILE, (most_files, most_files))
    os.environ["SSL_CERT_FILE"] = os.path.abspath("trusted.pem")
    os.environ["SSL_CERT_DIR"] = os.path.abspath("roots")
    os.mkdir("roots")
    listen = lambda port, tls=None: asyncio.start_server(answer, "127.0.0.1", port, ssl=tls, backlog=4096)
    async with (
        await listen(port),
        await listen(trusted_port, certificate("trusted")),
        await listen(untrusted_port, certificate("untrusted")),
    ):
        await a_small_pool_through_its_life()
        await an_https_probe_needs_a_trusted_certificate_for_its_host()
        await a_server_is_added_at_a_new_address()
        await a_large_slow_pool_with_the_largest_numbers(2000)
        for secure_count in [0, 100, 200]:
            await more_servers_than_sockets(secure_count)


asyncio.run(main())
