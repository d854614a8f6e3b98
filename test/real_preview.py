#!/usr/bin/env python3
# Runs the built program's preview, $PROGRAM, on a real folder, and with a large pool.
import json
import os
import select
import socket
import subprocess

from harness import server

port = int(os.environ["PORT"])
site = f"http://127.0.0.1:{port}"


def save(path, contents):
    with open(path, "w") as file:
        json.dump(contents, file)


def preview(folder, *options):
    command = [os.environ["PROGRAM"], "--preview", *options, "pool.json", folder]
    return subprocess.run(command, capture_output=True, text=True, timeout=120)


# Root can write in a read-only folder, so this is what shows that nothing was.
def change_times(folder):
    return {name: os.stat(f"{folder}/{name}").st_ctime_ns for name in [".", *os.listdir(folder)]}


def a_read_only_folder_is_left_alone_and_nobody_is_probed():
    servers = {"a": server("east", site), "b": server("west", site)}
    save("pool.json", {"total": 1000, "local_zone": "east", "demand": 100, "servers": servers})
    os.mkdir("frozen")
    save("frozen/weights.json", {"servers": {"a": {"weight": 1000, "readiness": 100}}})
    os.chmod("frozen/weights.json", 0o444)
    os.chmod("frozen", 0o555)
    before = change_times("frozen")
    with socket.create_server(("127.0.0.1", port)) as listener:
        run = preview("frozen", "--down", "a")
        assert select.select([listener], [], [], 0)[0] == []
    after = change_times("frozen")
    os.chmod("frozen", 0o755)

    assert after == before
    assert (run.returncode, run.stderr) == (0, ""), run
    assert run.stdout.endswith("b up weight=1000 readiness=100 load=100%\nspilled 1000 of 1000\n"), run

    run = preview("missing")
    assert (run.returncode, run.stdout) == (1, "") and "no such file or folder" in run.stderr, run
    assert not os.path.exists("missing")


# The even servers drain as slowly as they can, while the odd ones ramp up.
def the_most_rounds_with_the_largest_numbers(count):
    billion = 10**9
    servers = {f"s{i}": {**server("east", site, capacity=billion), "drain": i % 2 == 0} for i in range(count)}
    save("pool.json", {"total": billion, "local_zone": "east", "demand": billion, "ramp_percent": 1, "servers": servers})
    share = 2 * billion // count
    os.mkdir("large")
    save("large/weights.json", {"servers": {f"s{i}": {"weight": share, "readiness": 100} for i in range(0, count, 2)}})

    run = preview("large", "--rounds", "10000")
    lines = run.stdout.splitlines()
    assert (run.returncode, len(lines)) == (0, 100 + count + 1), (run.returncode, len(lines), run.stderr)
    assert lines[99].startswith(f"round 100 trusted s0=0 s1={share} s2=0 ")
    assert lines[100:102] == ["s0 up weight=0 readiness=0 load=0% draining", f"s1 up weight={share} readiness=100 load=0%"]


# Caps fall along the pool, so holding the last servers puts those before them above theirs.
def every_server_but_one_is_capped(count):
    billion = 10**9
    caps = [2 * billion // count * (count - i) // count - 300 for i in range(1, count)]
    servers = {"free": server("east", site, capacity=billion)}
    servers |= {f"s{i}": {**server("east", site, capacity=billion), "max_weight": cap} for i, cap in enumerate(caps)}
    save("pool.json", {"total": billion, "local_zone": "east", "demand": billion, "servers": servers})
    os.mkdir("capped")

    run = preview("capped")
    assert (run.returncode, run.stderr) == (0, ""), (run.returncode, run.stderr)
    weights = [int(change.split("=")[1]) for change in run.stdout.splitlines()[0].split()[3:]]
    assert weights == [billion - sum(caps), *caps]


a_read_only_folder_is_left_alone_and_nobody_is_probed()
the_most_rounds_with_the_largest_numbers(2000)
every_server_but_one_is_capped(2000)
