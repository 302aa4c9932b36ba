#!/usr/bin/env python3
# Opens the data folders that earlier builds wrote, since labels and remembered answers have to
# outlive every version. earlier-builds/record.py made them.
import json
import shutil
import tarfile
from pathlib import Path

from harness import Station, entries_of, kill, launch, start, start_with_list, stop, walk


# Unpacks an archive. `commands` are its exchanges that were saved, and `issued` has their labels.
class EarlierBuild:
    def __init__(self, path):
        with tarfile.open(path) as archive:
            archive.extractall(path.name)
        self.data = f"{path.name}/data"
        self.exchanges = json.loads(Path(path.name, "exchanges.json").read_text())
        self.commands = without(self.exchanges, "position", "neighbors", "page", "list")
        replies = [it["reply"] for it in without(self.commands, "withdraw", "reinstate")]
        self.issued = [label for reply in replies if reply[0] == "ok" for label in reply[1:]]

    def labels_of(self, album):
        return sorted(label for label in self.issued if label.startswith(f"{album}_"))


def without(exchanges, *verbs):
    return [it for it in exchanges if it["request"].split()[0] not in verbs]


def every_request_gets_its_old_reply(exchanges):
    station = Station("old")
    for exchange in exchanges:
        assert station.send(exchange["id"], exchange["request"]) == exchange["reply"], exchange


# Nothing was withdrawn from this album, so each original begins a page.
def every_label_stands(build, album):
    expected, page = [], 0
    for label in build.labels_of(album):
        page += label.endswith(("a1", "b1"))
        expected.append(f"{label}:{page}")
    assert entries_of(Station("lister"), album) == expected


def old_labels_can_be_withdrawn(build, album):
    station = Station(f"withdrawer-{album}")
    for label in build.issued:
        if label.startswith(f"{album}_"):
            assert station.ask(f"withdraw {label}") == ["1"]


def just_the_old_labels_are_withdrawn(build, album):
    withdrawn = [it for it in entries_of(Station("lister"), album) if it.endswith(":-")]
    assert withdrawn == [f"{label}:-" for label in build.labels_of(album)]


# A later build may choose other labels than the earlier one would have, if they sort as they should.
def new_labels_fit_among_the_old(build, album):
    station = Station(f"new-{album}")
    labels = build.labels_of(album)

    def add(request, at):
        labels[at:at] = station.ask(request)

    # Returns the index just past the labels that begin with any of these.
    def past(*starts):
        return 1 + max(at for at, label in enumerate(labels) if label.startswith(starts))

    for front in [label for label in labels if label.endswith("a1")]:
        item = front.removesuffix("a1")
        add(f"retake {front}", past(f"{item}a"))
        if f"{item}b1" in labels:
            assert station.send(next(station.ids), f"back {front}") == ["error", "has_back"]
            add(f"retake {item}b1", past(f"{item}b"))
        else:
            add(f"back {front}", past(f"{item}a"))
        add(f"before {front} 2 2", labels.index(front))
        add(f"inside {front} 2 2", past(f"{item}b", f"{item}c"))
        add(f"after {front} 2 2", past(f"{item}c"))
    add(f"append {album} 2 2", len(labels))

    assert labels == sorted(set(labels))
    assert walk(station, labels[0]) == [label for label in labels if label.endswith("a1")]


def the_folder_is_known_to_hold_data(build):
    assert launch(build.data, "--new").wait(30) == 2


# An earlier build's folder may have to be written to before it can even be opened.
def a_full_disk_does_not_lose_a_list(build):
    data = shutil.copytree(build.data, f"{build.data}-restored")
    Path("list").write_text("smith_t10000a1.tif")
    assert launch(data, "--issued", "list", is_disk_full=True).wait(30) == 1
    assert launch(data, is_disk_full=True).wait(30) == 2
    assert launch(data).wait(30) == 2

    server, new_albums, added = start_with_list(data, "list")
    assert (new_albums, added) == ([], 1)
    assert Station("restored").ask("append smith 1 1") == ["smith_t10001a1"]
    stop(server)


# The lookups come out the same only if no label is lost, and the repeats issue no more.
def nothing_is_lost_or_issued_again(build):
    every_request_gets_its_old_reply(build.commands + build.exchanges)


def the_old_albums_take_new_work(build):
    server = start(build.data)
    nothing_is_lost_or_issued_again(build)
    for album in ["smith", "smith-2"]:
        every_label_stands(build, album)
        new_labels_fit_among_the_old(build, album)
    old_labels_can_be_withdrawn(build, "smith")
    kill(server)


def both_builds_writes_outlive_the_kill(build):
    server = start(build.data, DATA_THERE="1")
    every_request_gets_its_old_reply(build.commands)
    just_the_old_labels_are_withdrawn(build, "smith")
    stop(server)


def a_list_finds_every_old_label_on_record(build):
    Path("list").write_text("\n".join(build.issued))
    server, new_albums, added = start_with_list(build.data, "list")
    assert (new_albums, added) == ([], 0)
    every_request_gets_its_old_reply(build.commands)
    stop(server)


archives = sorted(Path(__file__).parent.glob("earlier-builds/*.tar.xz"))
assert archives
for build in map(EarlierBuild, archives):
    # Each check finds the folder as the one before left it.
    the_folder_is_known_to_hold_data(build)
    a_full_disk_does_not_lose_a_list(build)
    the_old_albums_take_new_work(build)
    both_builds_writes_outlive_the_kill(build)
    a_list_finds_every_old_label_on_record(build)
