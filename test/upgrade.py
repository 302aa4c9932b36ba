#!/usr/bin/env python3
# Opens the data folders that earlier builds wrote, since labels and remembered answers have to
# outlive every version. earlier-builds/record.py made them.
import json
import os
import tarfile
from pathlib import Path

from harness import Station, launch, start, walk


def every_request_gets_its_old_reply(exchanges):
    station = Station("old")
    for exchange in exchanges:
        assert station.send(exchange["id"], exchange["request"]) == exchange["reply"], exchange


# A later build may choose other labels than the earlier one would have, if they sort as they should.
def new_labels_fit_among_the_old(album, issued):
    station = Station(f"new-{album}")
    labels = sorted(label for label in issued if label.startswith(f"{album}_"))

    def add(request, at):
        labels[at:at] = station.ask(request)

    # Returns the index just past the labels that begin with any of these.
    def past(*starts):
        return 1 + max(at for at, label in enumerate(labels) if label.startswith(starts))

    for front in [label for label in labels if label.endswith("a1")]:
        item = front.removesuffix("a1")
        add(f"retake {front}", past(f"{item}a"))
        if f"{item}b1" in labels:
            assert station.send(next(station.ids), f"back {front}") == ["error", "has_back"]
            add(f"retake {item}b1", past(f"{item}b"))
        else:
            add(f"back {front}", past(f"{item}a"))
        add(f"before {front} 2 2", labels.index(front))
        add(f"inside {front} 2 2", past(f"{item}b", f"{item}c"))
        add(f"after {front} 2 2", past(f"{item}c"))
    add(f"append {album} 2 2", len(labels))

    assert labels == sorted(set(labels))
    assert walk(station, labels[0]) == [label for label in labels if label.endswith("a1")]


archives = sorted(Path(__file__).parent.glob("earlier-builds/*.tar.xz"))
assert archives
for path in archives:
    with tarfile.open(path) as archive:
        archive.extractall(path.name)
    data = os.path.join(path.name, "data")
    exchanges = json.loads(Path(path.name, "exchanges.json").read_text())
    commands = [it for it in exchanges if not it["request"].startswith(("position", "neighbors"))]
    issued = [label for it in commands if it["reply"][0] == "ok" for label in it["reply"][1:]]

    assert launch(data, "--new").wait(30) == 2

    # The lookups come out the same only if no label is lost, and the repeats issue no more.
    server = start(data)
    every_request_gets_its_old_reply(commands + exchanges)
    for album in ["smith", "smith-2"]:
        new_labels_fit_among_the_old(album, issued)

    # The folder now has both builds' writes.
    server.kill()
    server.wait()
    server = start(data, DATA_THERE="1")
    every_request_gets_its_old_reply(commands)
    server.terminate()
    assert server.wait(30) == 0

    # Every label that the earlier build issued can be listed, and is found to be on record.
    Path("list").write_text("\n".join(issued))
    server = launch(data, "--issued", "list")
    assert server.stdout.readline() == b"added 0 labels\n"
    assert server.stdout.readline().startswith(b"listening on")
    every_request_gets_its_old_reply(commands)
    server.terminate()
    assert server.wait(30) == 0
