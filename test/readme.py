#!/usr/bin/env python3
# Runs the commands that README.md shows, just as they're printed but for the port.
import os
import re
import subprocess
from pathlib import Path

from harness import ADDRESS, Station, launch, start

README = (Path(__file__).parent.parent / "README.md").read_text().replace("7400", str(ADDRESS[1]))


# Returns the indented lines under a heading.
def commands_under(heading):
    section = README.split(f"\n## {heading}\n")[1].split("\n## ")[0]
    return "".join(line[4:] + "\n" for line in section.splitlines() if line.startswith("    "))


ASK = commands_under("Running it").split("# every later one\n")[1].split("ask cam1 1 ")[0]
CHECK = commands_under("Checking a folder of scans")
[LIST_SCANS] = re.findall(r"`(find [^`]* > issued.txt)`", README)


# One bash, in which each command finds what the earlier ones left.
class Shell:
    def __init__(self):
        self.bash = subprocess.Popen("bash", stdin=subprocess.PIPE, stdout=subprocess.PIPE, text=True)
        assert self.run(ASK) == (0, [], "")

    # Returns the exit code, the lines of output, and the errors.
    def run(self, commands):
        print(f"{{ {commands}\n}} > out 2> errors; echo $?", file=self.bash.stdin, flush=True)
        code = int(self.bash.stdout.readline())
        return code, Path("out").read_text().splitlines(), Path("errors").read_text()

    def check(self, album):
        assert CHECK.count("album=smith\n") == 1
        return self.run(CHECK.replace("album=smith\n", f"album={album}\n"))


def scan(folder, *labels):
    Path(folder).mkdir(parents=True, exist_ok=True)
    for label in labels:
        Path(folder, f"{label}.tif").touch()


def stop(server):
    server.terminate()
    assert server.wait(30) == 0


# Moves a file or a folder away, and leaves a link to it.
def replace_with_link(path):
    Path(path).symlink_to(Path(path).rename("elsewhere").absolute())


def a_restore_and_a_check_follow_links(link):
    Station("cam1").ask("append smith 1 1")
    scan("scans", "smith_p1a1")
    scan("scans/box", "smith_p2a1")
    replace_with_link(link)
    assert Shell().run(LIST_SCANS) == (0, [], "")
    stop(server)

    restored = launch("data", "--issued", "issued.txt")
    assert restored.stdout.readline() == b"added 1 label\n"
    assert restored.stdout.readline().startswith(b"listening on")
    assert Shell().check("smith") == (0, [], "")
    stop(restored)


def a_restore_never_skips_a_broken_link(link):
    scan("scans", "smith_p1a1")
    scan("scans/box", "smith_p2a1")
    replace_with_link(link)
    Path("elsewhere").rename("unplugged")
    Shell().run(LIST_SCANS)
    stop(server)

    restored = launch("data", "--issued", "issued.txt")
    if link.endswith(".tif"):
        assert restored.stdout.readline() == b"added 2 labels\n"
        assert restored.stdout.readline().startswith(b"listening on")
        stop(restored)
    else:
        assert restored.wait(30) == 2


LINKS = ["scans", "scans/box", "scans/box/smith_p2a1.tif"]
CASES = [
    *[(a_restore_and_a_check_follow_links, link) for link in LINKS],
    *[(a_restore_never_skips_a_broken_link, link) for link in LINKS],
]

# Each case has a folder and a new server to itself.
top = Path.cwd()
for number, (case, *arguments) in enumerate(CASES):
    print(case.__name__, *arguments, flush=True)
    (top / str(number)).mkdir()
    os.chdir(top / str(number))
    server = start("data", "--new")
    case(*arguments)
    stop(server)
