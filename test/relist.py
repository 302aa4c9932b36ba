#!/usr/bin/env python3
# Gives a new server every label that another has issued, 500,000 of them in no order. The two then
# have to answer alike, even if the new one is killed partway through the list and given it again.
import random
import time
from pathlib import Path

from harness import Station, kill, launch, read_new_albums, start, start_with_list, stop

rng = random.Random(1)
albums = ["smith", "smith-2", "abc", "0", "x" * 40, "1987.12.3", "smith_2004_17", "x" + "_" * 39]


def random_request(labels):
    label = rng.choice(labels) if rng.random() < 0.7 else rng.choice(labels[-100:])
    batch = f"{rng.choice([1, 12, 100, 100])} {rng.randint(1, 2)}"
    verb = rng.choice(["append", "after", "before", "inside", "back", "retake"])
    if verb == "append":
        return f"append {rng.choice(albums)} {batch}"
    return f"{verb} {label}" if verb in ["back", "retake"] else f"{verb} {label} {batch}"


def issue_labels(count):
    station = Station("issuer")
    labels = station.ask("append smith 2 2")
    for _ in range(120):
        labels += station.ask("retake smith_p1b1")
    while len(labels) < count:
        status, *words = station.send(next(station.ids), random_request(labels))
        assert status == "ok" or words == ["has_back"], words
        if status == "ok":
            labels += words
    return labels


def replies_to(requests):
    station = Station("comparer")
    return [station.send(id, request) for id, request in enumerate(requests)]


original = start("original", "--new")
labels = issue_labels(500_000)
lookups = [f"{verb} {it}" for it in rng.sample(labels, 2000) for verb in ["position", "neighbors"]]
lookups += [f"list {it.rsplit('_', 1)[0]} {it} 5" for it in rng.sample(labels, 500)]
lookups += [f"page {rng.choice(albums)} {rng.randrange(100_000)}" for _ in range(500)]
requests = lookups + [random_request(labels) for _ in range(1000)] + lookups
expected = replies_to(requests)
stop(original, 60)

rng.shuffle(labels)
names = [label + rng.choice(["", ".tif", "_raw.dng"]) for label in labels]

# On one line, they're refused, and soon.
Path("list").write_text(" ".join(names))
assert launch("whole", "--new", "--issued", "list").wait(10) == 2

Path("list").write_text("\r\n".join(names))

server, new_albums, added = start_with_list("whole", "list", "--new")
listed_albums = sorted({label.rsplit("_", 1)[0] for label in labels})
assert new_albums == listed_albums and added == len(labels)
assert replies_to(requests) == expected
stop(server, 60)

# This one is killed once part of the list is on disk.
server = launch("cut", "--new", "--issued", "list")
while sum(file.stat().st_size for file in Path("cut").glob("state.[01]")) < 8 << 20:
    assert server.poll() is None
    time.sleep(0.005)
kill(server)
assert read_new_albums(server) == (listed_albums, "")
assert launch("cut").wait(60) == 2

server, _, added = start_with_list("cut", "list")
assert 0 < added < len(labels)
kill(server)
server = start("cut")
assert replies_to(requests) == expected
stop(server, 60)
