#!/usr/bin/env python3
# Runs the built program against https servers whose handshakes take real time. They listen on $PORT
# and the ports after it.
import asyncio
import contextlib
import multiprocessing
import os
import socket
import threading
import time

from harness import Backends, Keeper, allow_many_sockets, certificate, ok, server

crowd_port = int(os.environ["PORT"])
local_port, silent_port, tardy_port = crowd_port + 1, crowd_port + 2, crowd_port + 3
backends = Backends()


def site(port):
    return f"https://127.0.0.1:{port}"


# The remote servers have processes of their own, so that they never hold up the local ones.
def serve_crowd(listener, tls):
    async def serve():
        async with await asyncio.start_server(backends.answer, sock=listener, ssl=tls, backlog=4096):
            await asyncio.sleep(600)

    asyncio.run(serve())


# This server leaves each connection waiting for 12 s before its handshake.
def serve_tardily(listener, tls):
    def serve(connection):
        time.sleep(12)
        with contextlib.suppress(OSError), tls.wrap_socket(connection, server_side=True) as secured:
            secured.recv(4096)
            secured.sendall(ok)

    while True:
        threading.Thread(target=serve, args=(listener.accept()[0],), daemon=True).start()


# Plays some rounds on one core, with a and b listed after 2,000 remote servers. Returns those two's
# weights, and who isn't fully ready.
async def play_large_pool(folder, b_port, rounds):
    servers = {f"s{i}": server("west", site(crowd_port)) for i in range(2000)}
    servers |= {"a": server("east", site(local_port), folder), "b": server("east", site(b_port))}
    config = {"total": 1000, "demand": 100, "interval_seconds": 0.05, "timeout_seconds": 0.5}
    async with Keeper(folder, on_one_core=True, start={"a": 500, "b": 500}, servers=servers, **config) as keeper:
        # A round is over once a has had the probe of the next.
        for number in range(1, rounds + 2):
            await keeper.until(lambda: backends.probes[folder] >= number)
        assert "distrusting" not in keeper.log(), f"{keeper.log().count('fails its probe')} probes failed"
        return keeper.weights()[-2:], keeper.not_fully_ready()


async def a_large_pool_loses_no_healthy_server():
    outcome = await play_large_pool("healthy", local_port, rounds=8)
    assert outcome == ([500, 500], {}), str(outcome)[:500]


async def a_large_pool_loses_a_hung_server():
    with socket.create_server(("127.0.0.1", silent_port)):
        outcome = await play_large_pool("hung", silent_port, rounds=3)
    assert outcome == ([1000, 0], {"b": 0}), str(outcome)[:500]


async def a_handshake_may_use_the_whole_timeout(timeout, expected):
    servers = {"p": server("east", site(local_port)), "t": server("east", site(tardy_port))}
    config = {"total": 1000, "demand": 100, "timeout_seconds": timeout, "failures_to_remove": 1}
    async with Keeper(f"tardy{timeout}", start={"p": 500, "t": 500}, servers=servers, **config) as keeper:
        await keeper.until(lambda: "following the probes" in keeper.log())
        assert keeper.weights() == expected, keeper.log()


async def main(tls):
    async with await asyncio.start_server(backends.answer, "127.0.0.1", local_port, ssl=tls):
        await asyncio.gather(
            a_handshake_may_use_the_whole_timeout(30, [500, 500]),
            a_handshake_may_use_the_whole_timeout(5, [1000, 0]),
        )
        await a_large_pool_loses_no_healthy_server()
        await a_large_pool_loses_a_hung_server()


allow_many_sockets()
os.environ["SSL_CERT_FILE"] = os.path.abspath("trusted.pem")
trusted = certificate("trusted")
crowd, tardy = [socket.create_server(("127.0.0.1", port)) for port in [crowd_port, tardy_port]]
for serve, listener in [(serve_crowd, crowd), (serve_crowd, crowd), (serve_tardily, tardy)]:
    multiprocessing.get_context("fork").Process(target=serve, args=(listener, trusted), daemon=True).start()
asyncio.run(main(trusted))
