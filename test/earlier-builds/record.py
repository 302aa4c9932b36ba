# Records a data folder as today's build writes it, for test/upgrade.py to open with later builds.
# Add one before each release that changes what's saved, and never replace or remove one.
#
#     cd test/earlier-builds && PROGRAM=../../tmp/main PORT=7400 python3 record.py 0004.tar.xz
#
# The archive has the folder `data`, and `exchanges.json`, which lists each request and its reply.
import json
import sys
import tarfile
import tempfile
import time
from pathlib import Path

sys.path.insert(0, str(Path(__file__).parent.parent))
from harness import Station, start, stop

station, exchanges = Station("old"), []


def ask(request):
    id = len(exchanges)
    reply = station.send(id, request)
    exchanges.append({"id": id, "request": request, "reply": reply})
    return reply[1:]


# Uses every request for labels, and every kind of position and take, and looks each label up.
def label_an_album(album):
    assert ask(f"retake {album}_p1a1") == ["unknown_label"]
    first, second = labels = ask(f"append {album} 2 1")
    labels += ask(f"append {album} 9 2")
    labels += ask(f"before {first} 12 1")
    labels += ask(f"after {first} 2 2")
    labels += ask(f"after {first} 2 1")
    labels += ask(f"inside {second} 2 2")
    labels += ask(f"inside {labels[-1]} 1 1")
    labels += ask(f"back {first}")
    assert ask(f"back {first}") == ["has_back"]
    labels += ask(f"retake {labels[-1]}")
    for _ in range(10):
        labels += ask(f"retake {first}")
    for label in labels:
        ask(f"position {label}")
        ask(f"neighbors {label}")


# Leaves originals and retakes that stand, that are withdrawn, and that were reinstated.
def withdraw_from_an_album(album):
    labels = ask(f"append {album} 4 2")
    first, back, second, *_ = labels
    assert ask(f"withdraw {album}_p9a1") == ["unknown_label"]
    labels += ask(f"retake {first}") + ask(f"retake {first}")
    assert ask(f"withdraw {' '.join(labels[:6] + labels[-1:])}") == ["7"]
    assert ask(f"reinstate {back}") == ["1"]
    labels += ask(f"retake {second}")
    for number, label in enumerate(labels):
        ask(f"position {label}")
        ask(f"neighbors {label}")
        ask(f"page {album} {number}")
        ask(f"list {album} {label} 3")


# The store rewrites its journal as a snapshot once that's a few MB. Long labels get it there in
# few requests, and compress well.
def outgrow_the_journal(data):
    [label] = ask("append deep 1 1")
    for _ in range(62):
        [label] = ask(f"inside {label} 1 1")
    [innermost] = ask(f"inside {label} 1 1")
    [innermost] = ask(f"inside {innermost} 1 1")
    assert ask(f"inside {innermost} 100 1") == ["no_room"]

    # The store has two files, and writes the snapshot to the one that it isn't using.
    spare = min(data.glob("state.[01]"), key=lambda file: file.stat().st_size)
    while spare.stat().st_size < 1 << 20:
        assert len(ask(f"inside {label} 100 2")) == 200
        time.sleep(0.1)
    time.sleep(2)


def without_owner(member):
    member.uid = member.gid = 0
    member.uname = member.gname = ""
    return member


with tempfile.TemporaryDirectory() as temporary, tarfile.open(sys.argv[1], "x:xz") as archive:
    folder = Path(temporary)
    server = start(folder / "data", "--new")

    # Two albums end up in the snapshot, and the others in the journal that follows it.
    label_an_album("smith")
    withdraw_from_an_album("jones")
    outgrow_the_journal(folder / "data")
    label_an_album("smith-2")
    withdraw_from_an_album("jones-2")
    label_an_album("1987.12.3")
    withdraw_from_an_album("jones_2004_17")
    assert ask("append smith_p2 1 1") == ["album_clash"]
    stop(server)

    (folder / "exchanges.json").write_text(json.dumps(exchanges))
    for name in ["data", "exchanges.json"]:
        archive.add(folder / name, name, filter=without_owner)
