#!/usr/bin/env python3
# Checks the built server on real sockets and a real disk: many stations at once, a kill, the
# largest replies, and the order that real tools give its file names.
import itertools
import os
import random
import socket
import subprocess
import time
from concurrent.futures import ThreadPoolExecutor

ADDRESS = ("127.0.0.1", int(os.environ["PORT"]))
servers = []


def launch(data, port=ADDRESS[1], **settings):
    command = [os.environ["PROGRAM"], "--listen", f"127.0.0.1:{port}", "--data", data]
    servers.append(subprocess.Popen(command, stdout=subprocess.PIPE, env=os.environ | settings))
    return servers[-1]


def start(data, **settings):
    server = launch(data, **settings)
    assert server.stdout.readline().startswith(b"listening on")
    return server


class Station:
    def __init__(self, name):
        self.name, self.ids = name, itertools.count()
        self.socket = socket.socket(socket.AF_INET, socket.SOCK_DGRAM)
        self.socket.settimeout(0.2)

    def send(self, id, request):
        header = [self.name, str(id)]
        deadline = time.monotonic() + 30
        while time.monotonic() < deadline:
            self.socket.sendto(" ".join(header + [request]).encode(), ADDRESS)
            try:
                while (words := self.socket.recv(65536).decode().split())[:2] != header:
                    pass  # It's a late copy of an earlier reply.
                return words[2:]
            except socket.timeout:
                pass
        raise AssertionError(f"no reply to {request}")

    def ask(self, request):
        status, *words = self.send(next(self.ids), request)
        assert status == "ok", (request, words)
        return words


# Follows neighbors from an album's first item to its last.
def walk(station, label):
    fronts = []
    while label != "-":
        fronts.append(label)
        label = station.ask(f"neighbors {label}")[1]
    return fronts


def stations_share_a_gap_through_a_kill(server):
    lead = Station("lead")
    first, last = lead.ask("append busy 2 1")

    def work(number):
        station = Station(f"cam{number}")
        place = f"after {first}" if number % 2 else f"before {last}"
        batches = []
        for id in range(25):
            batches.append(station.send(id, f"{place} 5 2"))
            if number == 0 and id == 10:
                server.kill()
                server.wait()
                start("data", DATA_THERE="1")
        assert batches == [station.send(id, f"{place} 5 2") for id in range(25)]
        assert all(batch[0] == "ok" for batch in batches)
        return [batch[1:] for batch in batches]

    with ThreadPoolExecutor(16) as pool:
        batches = sum(pool.map(work, range(16)), [])

    labels = [first] + sum(sorted(batches), []) + [last]
    assert len(labels) == 4002 and labels == sorted(set(labels))
    assert lead.ask(f"position {last}") == ["4002", "4002"]


def real_tools_sort_file_names_in_reading_order():
    station, rng = Station("sorter"), random.Random(1)
    labels = station.ask("append mixed 100 2")
    for _ in range(300):
        verb = rng.choice(["after", "before", "inside"])
        label = rng.choice(labels[:5] + labels[-5:])
        labels += station.ask(f"{verb} {label} {rng.randint(1, 12)} 2")
    for _ in range(12):
        labels += station.ask(f"retake {labels[0]}")

    labels.sort()
    assert walk(station, labels[0]) == [label for label in labels if label.endswith("a1")]
    names = [label + rng.choice([".tif", "_raw.dng", " copy.jpg"]) for label in labels]
    for flags in [[], ["--ignore-case"], ["--dictionary-order"], ["--version-sort"]]:
        shuffled = "\n".join(rng.sample(names, len(names)))
        output = subprocess.check_output(
            ["sort"] + flags, input=shuffled, text=True, env=os.environ | {"LC_ALL": "C"}
        )
        assert output.splitlines() == names, flags


def the_largest_reply_arrives():
    station = Station("s" * 64)
    [label] = station.ask(f"append {'a' * 40} 1 1")
    for _ in range(51):
        [label] = station.ask(f"inside {label} 1 1")

    status, *labels = station.send("i" * 64, f"inside {label} 100 2")
    assert [status] + labels == ["error", "no_room"]
    [outer, _] = station.ask(f"neighbors {label}")
    status, *labels = station.send("j" * 64, f"inside {outer} 100 2")
    assert status == "ok" and len(labels) == 200 and len(labels[-1]) == 200


def a_second_server_cannot_issue_the_same_labels():
    assert launch("data", port=ADDRESS[1] + 1).wait(30) == 3
    assert launch("mistyped", port=ADDRESS[1] + 1, DATA_THERE="1").wait(30) == 2


try:
    stations_share_a_gap_through_a_kill(start("data"))
    running = servers[-1]
    real_tools_sort_file_names_in_reading_order()
    the_largest_reply_arrives()
    a_second_server_cannot_issue_the_same_labels()
    running.terminate()
    assert running.wait(30) == 0
finally:
    for server in servers:
        server.kill()
