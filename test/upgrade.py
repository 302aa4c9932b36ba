#!/usr/bin/env python3
# Opens the data folders that earlier builds wrote, since labels and remembered answers have to
# outlive every version. earlier-builds/record.py made them.
import json
import os
import shutil
import tarfile
from pathlib import Path

from harness import Station, entries_of, kill, launch, start, start_with_list, stop, walk


def every_request_gets_its_old_reply(exchanges):
    station = Station("old")
    for exchange in exchanges:
        assert station.send(exchange["id"], exchange["request"]) == exchange["reply"], exchange


def without(exchanges, *verbs):
    return [it for it in exchanges if it["request"].split()[0] not in verbs]


# Nothing was withdrawn from this album, so each original begins a page.
def every_label_stands(album, issued):
    expected, page = [], 0
    for label in sorted(label for label in issued if label.startswith(f"{album}_")):
        page += label.endswith(("a1", "b1"))
        expected.append(f"{label}:{page}")
    assert entries_of(Station("lister"), album) == expected


def old_labels_can_be_withdrawn(album, issued):
    station = Station(f"withdrawer-{album}")
    for label in issued:
        if label.startswith(f"{album}_"):
            assert station.ask(f"withdraw {label}") == ["1"]


# A later build may choose other labels than the earlier one would have, if they sort as they should.
def new_labels_fit_among_the_old(album, issued):
    station = Station(f"new-{album}")
    labels = sorted(label for label in issued if label.startswith(f"{album}_"))

    def add(request, at):
        labels[at:at] = station.ask(request)

    # Returns the index just past the labels that begin with any of these.
    def past(*starts):
        return 1 + max(at for at, label in enumerate(labels) if label.startswith(starts))

    for front in [label for label in labels if label.endswith("a1")]:
        item = front.removesuffix("a1")
        add(f"retake {front}", past(f"{item}a"))
        if f"{item}b1" in labels:
            assert station.send(next(station.ids), f"back {front}") == ["error", "has_back"]
            add(f"retake {item}b1", past(f"{item}b"))
        else:
            add(f"back {front}", past(f"{item}a"))
        add(f"before {front} 2 2", labels.index(front))
        add(f"inside {front} 2 2", past(f"{item}b", f"{item}c"))
        add(f"after {front} 2 2", past(f"{item}c"))
    add(f"append {album} 2 2", len(labels))

    assert labels == sorted(set(labels))
    assert walk(station, labels[0]) == [label for label in labels if label.endswith("a1")]


# An earlier build's folder may have to be written to before it can even be opened.
def a_full_disk_does_not_lose_a_list(data):
    Path("list").write_text("smith_t10000a1.tif")
    assert launch(data, "--issued", "list", is_disk_full=True).wait(30) == 1
    assert launch(data, is_disk_full=True).wait(30) == 2
    assert launch(data).wait(30) == 2

    server, new_albums, added = start_with_list(data, "list")
    assert (new_albums, added) == ([], 1)
    assert Station("restored").ask("append smith 1 1") == ["smith_t10001a1"]
    stop(server)


archives = sorted(Path(__file__).parent.glob("earlier-builds/*.tar.xz"))
assert archives
for path in archives:
    with tarfile.open(path) as archive:
        archive.extractall(path.name)
    data = os.path.join(path.name, "data")
    exchanges = json.loads(Path(path.name, "exchanges.json").read_text())
    commands = without(exchanges, "position", "neighbors", "page", "list")
    replies = [it["reply"] for it in without(commands, "withdraw", "reinstate")]
    issued = [label for reply in replies if reply[0] == "ok" for label in reply[1:]]

    assert launch(data, "--new").wait(30) == 2
    a_full_disk_does_not_lose_a_list(shutil.copytree(data, f"{data}-restored"))

    # The lookups come out the same only if no label is lost, and the repeats issue no more.
    server = start(data)
    every_request_gets_its_old_reply(commands + exchanges)
    for album in ["smith", "smith-2"]:
        every_label_stands(album, issued)
        new_labels_fit_among_the_old(album, issued)
    old_labels_can_be_withdrawn("smith", issued)

    # The folder now has both builds' writes.
    kill(server)
    server = start(data, DATA_THERE="1")
    every_request_gets_its_old_reply(commands)
    withdrawn = [it for it in entries_of(Station("lister"), "smith") if it.endswith(":-")]
    assert withdrawn == [f"{it}:-" for it in sorted(issued) if it.startswith("smith_")]
    stop(server)

    # Every label that the earlier build issued can be listed, and is found to be on record.
    Path("list").write_text("\n".join(issued))
    server, new_albums, added = start_with_list(data, "list")
    assert (new_albums, added) == ([], 0)
    every_request_gets_its_old_reply(commands)
    stop(server)
