#!/usr/bin/env python3
# Checks the built server on real sockets and a real disk: many stations at once, a kill, the
# largest replies, and the order that real tools give its file names.
import os
import random
import subprocess
from concurrent.futures import ThreadPoolExecutor

from harness import ADDRESS, Station, kill, launch, start, stop, walk


# Returns the server that replaced the one that was killed.
def stations_share_a_gap_through_a_kill(server):
    lead = Station("lead")
    first, last = lead.ask("append busy 2 1")

    def work(number):
        nonlocal server
        station = Station(f"cam{number}")
        place = f"after {first}" if number % 2 else f"before {last}"
        batches = []
        for id in range(25):
            batches.append(station.send(id, f"{place} 5 2"))
            if number == 0 and id == 10:
                kill(server)
                server = start("data")
        assert batches == [station.send(id, f"{place} 5 2") for id in range(25)]
        assert all(batch[0] == "ok" for batch in batches)
        return [batch[1:] for batch in batches]

    with ThreadPoolExecutor(16) as pool:
        batches = sum(pool.map(work, range(16)), [])

    labels = [first] + sum(sorted(batches), []) + [last]
    assert len(labels) == 4002 and labels == sorted(set(labels))
    assert lead.ask(f"position {last}") == ["4002", "4002"]
    return server


def real_tools_sort_file_names_in_reading_order():
    station, rng = Station("sorter"), random.Random(1)
    labels = station.ask("append mixed 100 2")
    for _ in range(300):
        verb = rng.choice(["after", "before", "inside"])
        label = rng.choice(labels[:5] + labels[-5:])
        labels += station.ask(f"{verb} {label} {rng.randint(1, 12)} 2")
    for _ in range(12):
        labels += station.ask(f"retake {labels[0]}")

    labels.sort()
    assert walk(station, labels[0]) == [label for label in labels if label.endswith("a1")]
    names = [label + rng.choice([".tif", "_raw.dng", " copy.jpg"]) for label in labels]
    for flags in [[], ["--ignore-case"], ["--dictionary-order"], ["--version-sort"]]:
        shuffled = "\n".join(rng.sample(names, len(names)))
        output = subprocess.check_output(
            ["sort"] + flags, input=shuffled, text=True, env=os.environ | {"LC_ALL": "C"}
        )
        assert output.splitlines() == names, flags


def the_largest_reply_arrives():
    station = Station("s" * 64)
    [label] = station.ask(f"append {'a' * 40} 1 1")
    for _ in range(51):
        [label] = station.ask(f"inside {label} 1 1")

    status, *labels = station.send("i" * 64, f"inside {label} 100 2")
    assert [status] + labels == ["error", "no_room"]
    [outer, _] = station.ask(f"neighbors {label}")
    status, *labels = station.send("j" * 64, f"inside {outer} 100 2")
    assert status == "ok" and len(labels) == 200 and len(labels[-1]) == 200

    album = "a" * 40
    status, _, *entries = station.send("k" * 64, f"list {album} {labels[99]} 100")
    assert status == "ok" and entries == [f"{it}:{153 + at}" for at, it in enumerate(labels[100:])]
    assert station.ask(f"page {album} 252") == [labels[-1]]


def a_second_server_cannot_issue_the_same_labels():
    assert launch("data", port=ADDRESS[1] + 1).wait(30) == 3
    assert launch("mistyped", port=ADDRESS[1] + 1).wait(30) == 2
    assert not os.path.exists("mistyped")
    assert launch("data", "--new", port=ADDRESS[1] + 1).wait(30) == 2


running = stations_share_a_gap_through_a_kill(start("data", "--new"))
real_tools_sort_file_names_in_reading_order()
the_largest_reply_arrives()
a_second_server_cannot_issue_the_same_labels()
stop(running)
