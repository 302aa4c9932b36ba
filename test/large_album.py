#!/usr/bin/env python3
# Withdraws nearly all of an album of 250,000 leaves, and of a side with 9,999 takes. Lookups have to
# stay right, and about as quick. Set EARLIER_PROGRAM to have an earlier build write the folder.
import os
import random
import statistics
import time
from concurrent.futures import ThreadPoolExecutor
from pathlib import Path

from harness import Station, entries_of, kill, start, start_with_list, stop

station = Station("lead")


# Returns the labels of the album `big`.
def write_folder():
    Path("list").write_text("takes_p1a1\ntakes_p2as9999")
    program = os.environ.get("EARLIER_PROGRAM")
    server, new_albums, added = start_with_list("data", "list", "--new", program=program)
    assert new_albums in (["takes"], []) and added == 10_000  # An earlier build may not name it.
    labels = [label for _ in range(2500) for label in station.ask("append big 100 2")]
    stop(server, 60)
    return labels


# Several stations share the work, in requests that are nearly as long as they can be.
def withdraw(labels):
    def work(number):
        sender = Station(f"{labels[0].split('_')[0]}{number}")
        for at in range(32 * number, len(labels), 32 * 16):
            named = labels[at : at + 32]
            assert sender.ask(f"withdraw {' '.join(named)}") == [str(len(named))]

    with ThreadPoolExecutor(16) as pool:
        list(pool.map(work, range(16)))


# A lookup is timed against a malformed request beside it, so that a busy machine slows both.
def relative_time(request):
    def seconds(words):
        began = time.perf_counter()
        station.send(next(station.ids), words)
        return time.perf_counter() - began

    return statistics.median(seconds(request) / seconds("page") for _ in range(201))


def expect_last_state():
    for request, reply in lookups.items():
        assert station.ask(request) == reply.split(), request
    numbers = {label: at + 1 for at, label in enumerate(labels[:2] + labels[-2:])}
    assert entries_of(station, "big") == [f"{it}:{numbers.get(it, '-')}" for it in labels]


# These are the replies once the labels have been withdrawn.
lookups = {
    "page big 3": "big_u250000a1",
    "neighbors big_p1a1": "- big_u250000a1",
    "neighbors big_u250000a1": "big_p1a1 -",
    "position big_u250000b1": "4 4",
    "list big big_p1b1 1": "more big_p2a1:-",
    "page takes 2": "takes_p2as5000",
    "neighbors takes_p1a1": "- takes_p2as5000",
    "position takes_p2a1": "2 2",
}

labels = write_folder()
assert len(labels) == 500_000
server = start("data")
for at in [0, len(labels) - 1] + random.Random(1).sample(range(len(labels)), 2000):
    assert station.ask(f"page big {at + 1}") == [labels[at]]
    assert station.ask(f"position {labels[at]}") == [str(at + 1), "500000"]

times_before = {request: relative_time(request) for request in lookups}
withdraw(labels[2:-2])
takes = [entry.split(":")[0] for entry in entries_of(station, "takes")[1:]]
withdraw([take for take in takes if take != "takes_p2as5000"])
for request, before in times_before.items():
    after = relative_time(request)
    print(f"{request}: {before:.1f} round trips before, and {after:.1f} after")
    assert after < 3 * before, request
expect_last_state()

kill(server)
server = start("data")
expect_last_state()
stop(server, 60)
