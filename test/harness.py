# Starts the built server and talks to it, for the scripts in this folder.
import atexit
import itertools
import os
import re
import resource
import socket
import subprocess
import time

ADDRESS = ("127.0.0.1", int(os.environ["PORT"]))


def forbid_files_to_grow():
    resource.setrlimit(resource.RLIMIT_FSIZE, (0, 0))


# Returns at once. `settings` are environment variables.
def launch(data, *options, port=ADDRESS[1], program=None, is_disk_full=False, **settings):
    program = program or os.environ["PROGRAM"]
    server = subprocess.Popen(
        [program, "--listen", f"127.0.0.1:{port}", "--data", data, *options],
        stdout=subprocess.PIPE,
        stderr=subprocess.PIPE if is_disk_full else None,  # The script's own may be a file.
        preexec_fn=forbid_files_to_grow if is_disk_full else None,
        env=os.environ | settings,
        text=True,
    )
    atexit.register(server.kill)
    return server


def start(data, *options, **settings):
    server = launch(data, *options, **settings)
    expect_listening(server)
    return server


# Returns the server, the new albums that it named, and how many labels it added.
def start_with_list(data, list_file, *options, **settings):
    server = launch(data, "--issued", list_file, *options, **settings)
    new_albums, line = read_new_albums(server)
    added = int(line.split()[1])
    assert line == ("added 1 label\n" if added == 1 else f"added {added} labels\n")
    expect_listening(server)
    return server, new_albums, added


# Also returns the line that follows them, which is empty if the server has exited.
def read_new_albums(server):
    albums = []
    while named := re.fullmatch(r"new album (.*)\n", line := server.stdout.readline()):
        albums.append(named[1])
    return albums, line


def expect_listening(server):
    assert server.stdout.readline().startswith("listening on")


def stop(server, seconds=30):
    server.terminate()
    assert server.wait(seconds) == 0


def kill(server):
    server.kill()
    server.wait()


class Station:
    def __init__(self, name):
        self.name, self.ids = name, itertools.count()
        self.socket = socket.socket(socket.AF_INET, socket.SOCK_DGRAM)
        self.socket.settimeout(0.2)

    def send(self, id, request):
        header = [self.name, str(id)]
        deadline = time.monotonic() + 30
        while time.monotonic() < deadline:
            self.socket.sendto(" ".join(header + [request]).encode(), ADDRESS)
            try:
                while (words := self.socket.recv(65536).decode().split())[:2] != header:
                    pass  # It's a late copy of an earlier reply.
                return words[2:]
            except socket.timeout:
                pass
        raise AssertionError(f"no reply to {request}")

    def ask(self, request):
        status, *words = self.send(next(self.ids), request)
        assert status == "ok", (request, words)
        return words


# Follows neighbors from an album's first item to its last.
def walk(station, label):
    fronts = []
    while label != "-":
        fronts.append(label)
        label = station.ask(f"neighbors {label}")[1]
    return fronts


# Walks `list` from an album's first label to its last.
def entries_of(station, album):
    entries, state = [], "more"
    while state == "more":
        after = entries[-1].split(":")[0] if entries else "-"
        state, *words = station.ask(f"list {album} {after} 100")
        entries += words
    assert state == "end"
    return entries
