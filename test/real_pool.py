#!/usr/bin/env python3
# Runs the built program, $PROGRAM, against real sockets. One listener on $PORT plays every server,
# and a probe's path says which.
import asyncio
import json
import os
import resource
import signal
import time

port = int(os.environ["PORT"])
hanging = set()
delay = 0


async def answer(reader, writer):
    try:
        name = (await reader.readuntil(b"\r\n\r\n")).split()[1][1:].decode()
        if name in hanging:
            await reader.read()
        else:
            await asyncio.sleep(delay)
            writer.write(b"HTTP/1.1 200 OK\r\nContent-Length: 2\r\n\r\nok")
    except (asyncio.IncompleteReadError, ConnectionError):
        pass
    writer.close()


def server(name, zone, capacity=100):
    return {"zone": zone, "capacity": capacity, "probe_url": f"http://127.0.0.1:{port}/{name}"}


class Keeper:
    def __init__(self, folder, max_files=None, **config):
        self.folder, self.max_files = folder, max_files
        self.config = {"local_zone": "east", **config}

    async def __aenter__(self):
        os.mkdir(self.folder)
        self.save_config()
        limit = lambda: self.max_files and resource.setrlimit(resource.RLIMIT_NOFILE, (self.max_files,) * 2)
        with open(f"{self.folder}/log", "w") as log:
            self.process = await asyncio.create_subprocess_exec(
                os.environ["PROGRAM"], f"{self.folder}/pool.json", self.folder, stderr=log, preexec_fn=limit
            )
        return self

    async def __aexit__(self, *_):
        self.process.terminate()
        assert await self.process.wait() == 0, self.log()

    def log(self):
        with open(f"{self.folder}/log") as log:
            return log.read()

    def save_config(self):
        with open(f"{self.folder}/pool.new", "w") as file:
            json.dump(self.config, file)
        os.rename(f"{self.folder}/pool.new", f"{self.folder}/pool.json")

    # Every look at the file checks that it's whole and adds up.
    def weights(self):
        try:
            with open(f"{self.folder}/weights.json") as file:
                weights = [entry["weight"] for entry in json.load(file)["servers"].values()]
        except FileNotFoundError:
            return None
        assert all(type(weight) is int for weight in weights) and sum(weights) == self.config["total"]
        return weights

    async def until(self, condition):
        deadline = time.monotonic() + 40
        while not condition():
            assert time.monotonic() < deadline, (self.folder, str(self.weights())[:200], self.log()[-2000:])
            await asyncio.sleep(0.01)

    async def until_weights(self, expected):
        await self.until(lambda: self.weights() == expected)


async def a_small_pool_through_its_life():
    servers = {"a": server("a", "east"), "b": server("b", "east"), "c": server("c", "west")}
    timing = {"interval_seconds": 0.05, "timeout_seconds": 0.5}
    async with Keeper("small", total=1000, demand=150, servers=servers, **timing) as keeper:
        await keeper.until_weights([500, 500, 0])
        hanging.add("b")
        await keeper.until_weights([667, 0, 333])

        hanging.update("ac")
        await keeper.until(lambda: "the weights are held" in keeper.log())
        await asyncio.sleep(2)
        assert keeper.weights() == [667, 0, 333]

        hanging.clear()
        await keeper.until_weights([500, 500, 0])

        servers["a"]["drain"] = True
        keeper.save_config()
        keeper.process.send_signal(signal.SIGHUP)
        await keeper.until_weights([0, 667, 333])


# If these were probed in turn, a round would take half an hour.
async def a_large_slow_pool_with_the_largest_numbers(count):
    global delay
    delay = 1
    billion = 10**9
    servers = {f"s{i}": server(f"s{i}", "east" if i % 2 else "west", billion) for i in range(count)}
    async with Keeper("large", total=billion, demand=billion, servers=servers, timeout_seconds=20) as keeper:
        await keeper.until(keeper.weights)
        assert keeper.weights() == [0, 2 * billion // count] * (count // 2)
        await keeper.until(lambda: "following the probes" in keeper.log())


async def more_servers_than_sockets():
    global delay
    delay = 0.05
    servers = {f"s{i}": server(f"s{i}", "east") for i in range(200)}
    async with Keeper("short", max_files=64, total=1000, demand=1, servers=servers, timeout_seconds=20) as keeper:
        await keeper.until(keeper.weights)
        assert keeper.weights() == [5] * 200, keeper.log()


async def main():
    _, most_files = resource.getrlimit(resource.RLIMIT_NOFILE)
    resource.setrlimit(resource.RLIMIT_NOFILE, (most_files, most_files))
    async with await asyncio.start_server(answer, "127.0.0.1", port, backlog=4096):
        await a_small_pool_through_its_life()
        await a_large_slow_pool_with_the_largest_numbers(2000)
        await more_servers_than_sockets()


asyncio.run(main())
