#!/usr/bin/env python3
# Runs the commands that README.md shows, just as they're printed but for the port.
import itertools
import os
import random
import re
import signal
import socket
import subprocess
import threading
from pathlib import Path

from harness import ADDRESS, Station, launch, start, start_with_list, stop

README = (Path(__file__).parent.parent / "README.md").read_text()


# Returns the indented lines under a heading.
def commands_under(heading):
    section = README.split(f"\n## {heading}\n")[1].split("\n## ")[0]
    return "".join(line[4:] + "\n" for line in section.splitlines() if line.startswith("    "))


# Returns a function's definition, from its name to the bracket that begins a line.
def shell_function(name):
    return re.search(rf"^    {name}\(\) .*?^    [)}}]\n", README, re.MULTILINE | re.DOTALL)[0]


CHECK = commands_under("Checking a folder of scans")
[LIST_SCANS] = re.findall(r"`(find [^`]* > issued.txt)`", README)


# One bash, in which each command finds what the earlier ones left.
class Shell:
    def __init__(self, port=ADDRESS[1]):
        self.bash = subprocess.Popen("bash", stdin=subprocess.PIPE, stdout=subprocess.PIPE, text=True)
        assert self.run(shell_function("ask").replace("7400", str(port))) == (0, [], "")

    # Returns the exit code, the lines of output, and the errors.
    def run(self, commands):
        print(f"{{ {commands}\n}} > out 2> errors; echo $?", file=self.bash.stdin, flush=True)
        code = int(self.bash.stdout.readline())
        return code, Path("out").read_text().splitlines(), Path("errors").read_text()

    def check(self, album):
        assert CHECK.count("album=smith\n") == 1
        return self.run(CHECK.replace("album=smith\n", f"album={album}\n"))


def scan(folder, *labels):
    Path(folder).mkdir(parents=True, exist_ok=True)
    for label in labels:
        Path(folder, f"{label}.tif").touch()


# Moves a file or a folder away, and leaves a link to it.
def replace_with_link(path):
    Path(path).symlink_to(Path(path).rename("elsewhere").absolute())


# Each of the example's requests has its reply beside it, in a comment.
def the_example_gives_the_replies_that_it_shows(server):
    commands = commands_under("Running it")
    first_start = re.search(r"^tmp/main [^#\n]*", commands, re.MULTILINE)[0]
    assert first_start.replace("7400", str(ADDRESS[1])).split()[1:] == server.args[1:]

    requests = [line for line in commands.splitlines() if line.startswith("ask ")]
    replies = [request.split(" # ")[1] for request in requests]
    assert requests and Shell().run("\n".join(requests)) == (0, replies, "")


def a_restore_and_a_check_follow_links(server, link):
    Station("cam1").ask("append smith 1 1")
    scan("scans", "smith_p1a1")
    scan("scans/box", "smith_p2a1")
    replace_with_link(link)
    assert Shell().run(LIST_SCANS) == (0, [], "")
    stop(server)

    restored, new_albums, added = start_with_list("data", "issued.txt")
    assert (new_albums, added) == ([], 1)
    assert Shell().check("smith") == (0, [], "")
    stop(restored)


def a_restore_never_skips_a_broken_link(server, link):
    scan("scans", "smith_p1a1")
    scan("scans/box", "smith_p2a1")
    replace_with_link(link)
    Path("elsewhere").rename("unplugged")
    Shell().run(LIST_SCANS)
    stop(server)

    if link.endswith(".tif"):
        restored, new_albums, added = start_with_list("data", "issued.txt")
        assert (new_albums, added) == (["smith"], 2)
        stop(restored)
    else:
        assert launch("data", "--issued", "issued.txt").wait(30) == 2


def has_failed(result):
    code, output, errors = result
    return code != 0 and output == [] and errors != ""


def a_late_reply_does_not_spoil_later_checks(server):
    station, shell = Station("setup"), Shell()
    scan("scans", *station.ask("append smith 2 1"), *station.ask("append jones 2 1"))
    server.send_signal(signal.SIGSTOP)
    result = shell.check("smith")
    server.send_signal(signal.SIGCONT)
    assert has_failed(result) and "the check failed" in result[2], result

    assert shell.check("jones") == (0, [], "")
    assert shell.run("ask cam1 9 append smith 1 1") == (0, ["cam1 9 ok smith_p3a1"], "")
    assert shell.check("smith") == (0, ["smith_p3a1 stands, but has no file"], "")


# Passes datagrams between a shell and the server. The reply to one request is held back, and is
# sent just ahead of the next reply, to the sockets of both.
class Delayer:
    def __init__(self, late_request):
        self.socket = socket.socket(socket.AF_INET, socket.SOCK_DGRAM)
        self.socket.bind(("127.0.0.1", 0))
        self.port = self.socket.getsockname()[1]
        threading.Thread(target=self.relay, args=[late_request], daemon=True).start()

    def relay(self, late_request):
        upstream = socket.socket(socket.AF_INET, socket.SOCK_DGRAM)
        for number in itertools.count(1):
            request, sender = self.socket.recvfrom(65536)
            upstream.sendto(request, ADDRESS)
            reply = upstream.recv(65536)
            if number == late_request:
                late_reply, late_sender = reply, sender
                continue
            if number == late_request + 1:
                for address in {late_sender, sender}:
                    self.socket.sendto(late_reply, address)
            self.socket.sendto(reply, sender)


def entries_gives_the_whole_album_or_fails(_server, late_request):
    station = Station("setup")
    labels = [label for _ in range(3) for label in station.ask("append smith 100 1")]
    shell = Shell(Delayer(late_request).port)
    shell.run(shell_function("entries"))
    assert has_failed(shell.run("entries smith"))
    expected = [f"{label}:{page}" for page, label in enumerate(labels, 1)]
    assert shell.run("entries smith") == (0, expected, "")


# A lookup's id may be used again, so the id alone doesn't say whose a reply is.
def ask_prints_only_its_own_reply(server, late_header):
    Station("setup").ask("append smith 2 1")
    shell = Shell()
    server.send_signal(signal.SIGSTOP)
    result = shell.run(f"ask {late_header} page smith 1")
    server.send_signal(signal.SIGCONT)
    assert has_failed(result), result
    assert shell.run("ask cam1 1 page smith 2") == (0, ["cam1 1 ok smith_p2a1"], "")


def a_check_that_cannot_see_everything_fails(_server, trouble):
    scan("scans", "smith_p9a1")
    scan("scans/box", *Station("setup").ask("append smith 2 1"))
    shell = Shell()
    assert shell.run(trouble) == (0, [], "")
    result = shell.check("smith")
    assert has_failed(result) and "the check failed" in result[2], result


TROUBLES = [
    "mv scans unplugged",
    "mv scans unplugged; ln -s nowhere scans",
    "mv scans/box unplugged; ln -s nowhere scans/box",
    "ln -s /dev/full entries.txt",
    "ln -s /dev/full scanned.txt",
]


# The albums' names begin alike. One has no files, and the others are short of some and have extras.
def a_check_reports_just_what_is_wrong(_server):
    station, shell, rng = Station("setup"), Shell(), random.Random(1)
    albums = ["smith", "smith_2", "smith_w9", "smith_d0.1", "smith-2", "1.2", "1-2", "unscanned"]
    expected = {}
    for album in albums:
        labels = station.ask(f"append {album} 60 2")
        for verb in ["before", "after", "inside"]:
            labels += station.ask(f"{verb} {labels[0]} 12 1")
        withdrawn = set(rng.sample(labels, 10))
        station.ask(f"withdraw {' '.join(withdrawn)}")

        extras = {f"{album}_{it}" for it in ["p1a2", "d00000000a1", "w99999999b1"]}
        files = set() if album == "unscanned" else set(rng.sample(labels, 100)) | extras
        scan("scans", *files)
        scan("scans/raw", *[f"{label}_raw" for label in sorted(files)[::2]])
        expected[album] = [
            *[f"{it} stands, but has no file" for it in sorted(set(labels) - withdrawn - files)],
            *[f"{it} is withdrawn, but has a file" for it in sorted(withdrawn & files)],
            *[f"{it} has a file, but wasn't issued" for it in sorted(files - set(labels))],
        ]

    for album in albums:
        assert shell.check(album) == (0, expected[album], ""), album
    assert has_failed(shell.check("mistyped"))


LINKS = ["scans", "scans/box", "scans/box/smith_p2a1.tif"]
CASES = [
    (the_example_gives_the_replies_that_it_shows,),
    *[(a_restore_and_a_check_follow_links, link) for link in LINKS],
    *[(a_restore_never_skips_a_broken_link, link) for link in LINKS],
    (a_late_reply_does_not_spoil_later_checks,),
    *[(entries_gives_the_whole_album_or_fails, late) for late in [1, 2, 3]],
    *[(ask_prints_only_its_own_reply, header) for header in ["cam1 1", "cam1 10"]],
    *[(a_check_that_cannot_see_everything_fails, trouble) for trouble in TROUBLES],
    (a_check_reports_just_what_is_wrong,),
]


# Each case has a folder and a new server to itself.
def run(folder, case, *arguments):
    print(case.__name__, *arguments, flush=True)
    folder.mkdir()
    os.chdir(folder)
    server = start("data", "--new")
    case(server, *arguments)
    stop(server)


top = Path.cwd()
for number, case in enumerate(CASES):
    run(top / str(number), *case)
