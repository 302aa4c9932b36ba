# Starts the built server and talks to it, for the scripts in this folder.
import atexit
import itertools
import os
import socket
import subprocess
import time

ADDRESS = ("127.0.0.1", int(os.environ["PORT"]))


def launch(data, *options, port=ADDRESS[1], program=None, **settings):
    program = program or os.environ["PROGRAM"]
    command = [program, "--listen", f"127.0.0.1:{port}", "--data", data, *options]
    server = subprocess.Popen(command, stdout=subprocess.PIPE, env=os.environ | settings)
    atexit.register(server.kill)
    return server


def start(data, *options, **settings):
    server = launch(data, *options, **settings)
    assert server.stdout.readline().startswith(b"listening on")
    return server


class Station:
    def __init__(self, name):
        self.name, self.ids = name, itertools.count()
        self.socket = socket.socket(socket.AF_INET, socket.SOCK_DGRAM)
        self.socket.settimeout(0.2)

    def send(self, id, request):
        header = [self.name, str(id)]
        deadline = time.monotonic() + 30
        while time.monotonic() < deadline:
            self.socket.sendto(" ".join(header + [request]).encode(), ADDRESS)
            try:
                while (words := self.socket.recv(65536).decode().split())[:2] != header:
                    pass  # It's a late copy of an earlier reply.
                return words[2:]
            except socket.timeout:
                pass
        raise AssertionError(f"no reply to {request}")

    def ask(self, request):
        status, *words = self.send(next(self.ids), request)
        assert status == "ok", (request, words)
        return words


# Follows neighbors from an album's first item to its last.
def walk(station, label):
    fronts = []
    while label != "-":
        fronts.append(label)
        label = station.ask(f"neighbors {label}")[1]
    return fronts


# Walks `list` from an album's first label to its last.
def entries_of(station, album):
    entries, state = [], "more"
    while state == "more":
        after = entries[-1].split(":")[0] if entries else "-"
        state, *words = station.ask(f"list {album} {after} 100")
        entries += words
    assert state == "end"
    return entries
