# What the scripts need to run the built program, $PROGRAM, and to play the servers that it probes.
import asyncio
import collections
import json
import os
import resource
import ssl
import subprocess
import time

ok = b"HTTP/1.1 200 OK\r\nContent-Length: 2\r\n\r\nok"


# A server's entry in a config. Its probe's path is its name.
def server(zone, site, name="", capacity=100):
    return {"zone": zone, "capacity": capacity, "probe_url": f"{site}/{name}"}


# Plays any number of servers, and tells them apart by their probes' paths.
class Backends:
    def __init__(self):
        self.hanging = set()
        self.delay = 0
        self.probes = collections.Counter()

    async def answer(self, reader, writer):
        try:
            name = (await reader.readuntil(b"\r\n\r\n")).split()[1][1:].decode()
            self.probes[name] += 1
            if name in self.hanging:
                await reader.read()
            else:
                await asyncio.sleep(self.delay)
                writer.write(ok)
        except (asyncio.IncompleteReadError, ConnectionError):
            pass
        writer.close()


def allow_many_sockets():
    _, most_files = resource.getrlimit(resource.RLIMIT_NOFILE)
    resource.setrlimit(resource.RLIMIT_NOFILE, (most_files, most_files))


# Writes NAME.pem, a certificate for 127.0.0.1, and returns what a listener needs to present it.
def certificate(name):
    command = f"""openssl req -x509 -newkey ec -pkeyopt ec_paramgen_curve:prime256v1 -nodes -days 2
        -subj /CN={name} -addext subjectAltName=IP:127.0.0.1 -keyout {name}.key -out {name}.pem"""
    subprocess.run(command.split(), check=True, capture_output=True)
    context = ssl.SSLContext(ssl.PROTOCOL_TLS_SERVER)
    context.load_cert_chain(f"{name}.pem", f"{name}.key")
    return context


class Keeper:
    # `start` has the servers' first weights. With it, they're all fully ready.
    def __init__(self, folder, max_files=None, on_one_core=False, start=None, **config):
        self.folder, self.max_files, self.on_one_core, self.start = folder, max_files, on_one_core, start
        self.config = {"local_zone": "east", **config}

    async def __aenter__(self):
        os.mkdir(self.folder)
        self.save_config()
        if self.start:
            entries = {name: {"weight": self.start.get(name, 0), "readiness": 100} for name in self.config["servers"]}
            with open(f"{self.folder}/weights.json", "w") as file:
                json.dump({"servers": entries}, file)
        with open(f"{self.folder}/log", "w") as log:
            self.process = await asyncio.create_subprocess_exec(
                os.environ["PROGRAM"], f"{self.folder}/pool.json", self.folder, stderr=log, preexec_fn=self.limit
            )
        return self

    async def __aexit__(self, *_):
        self.process.terminate()
        assert await self.process.wait() == 0, self.log()

    def limit(self):
        if self.max_files:
            resource.setrlimit(resource.RLIMIT_NOFILE, (self.max_files,) * 2)
        if self.on_one_core:
            os.sched_setaffinity(0, [min(os.sched_getaffinity(0))])

    def log(self):
        with open(f"{self.folder}/log") as log:
            return log.read()

    def save_config(self):
        with open(f"{self.folder}/pool.new", "w") as file:
            json.dump(self.config, file)
        os.rename(f"{self.folder}/pool.new", f"{self.folder}/pool.json")

    # Every look at the file checks that it's whole and adds up.
    def weights(self):
        try:
            with open(f"{self.folder}/weights.json") as file:
                weights = [entry["weight"] for entry in json.load(file)["servers"].values()]
        except FileNotFoundError:
            return None
        assert all(type(weight) is int for weight in weights) and sum(weights) == self.config["total"]
        return weights

    def not_fully_ready(self):
        with open(f"{self.folder}/weights.json") as file:
            entries = json.load(file)["servers"]
        return {name: entry["readiness"] for name, entry in entries.items() if entry["readiness"] < 100}

    async def until(self, condition):
        deadline = time.monotonic() + 40
        while not condition():
            assert time.monotonic() < deadline, (self.folder, str(self.weights())[:200], self.log()[-2000:])
            await asyncio.sleep(0.01)

    async def until_weights(self, expected):
        await self.until(lambda: self.weights() == expected)
