"""Builds real libraries, loads them in a real process, and runs the built tool on it."""
import functools
import os
import re
import shutil
import subprocess
import sys
import time
from pathlib import Path

HOST_SOURCE = os.path.join(os.path.dirname(os.path.abspath(__file__)), "host.c")
LOADER = re.search(rb"/[\w/.-]*/ld[\w.-]*\.so[\d.]*", Path("/bin/sh").read_bytes())[0].decode()


def require_tools(*tools):
    for tool in tools:
        if not shutil.which(tool):
            with open(os.environ["SKIP_FILE"], "w") as reason:
                reason.write(f"{tool} isn't installed")
            sys.exit(0)


def let_clock_tick():
    """The kernel gives a process's start, and a file's times, only to a clock tick."""
    time.sleep(0.1)


@functools.cache
def can_trust_new_files():
    """Whether this folder's file system records reads, and isn't an overlay."""
    Path("probe").write_text("x")
    os.utime("probe", (0, 0))
    Path("probe").read_text()
    kind = subprocess.check_output(["stat", "-f", "-c", "%T", "."])
    return os.stat("probe").st_atime > 0 and kind != b"overlayfs\n"


def library(path, source, *flags, soname=True, tag=None):
    os.makedirs(os.path.dirname(path) or ".", exist_ok=True)
    command = ["cc", "-shared", "-fPIC", "-Wl,--no-as-needed", "-o", path, "-xc", "-", "-xnone"]
    if soname:
        command.append(f"-Wl,-soname,{os.path.basename(path)}")
    if tag:
        with open(f"{path}.map", "w") as script:
            script.write(f"{tag} {{ global: *; }};")
        command.append(f"-Wl,--version-script={path}.map")
    subprocess.run(command + list(flags), input=source, text=True, check=True)


class Host:
    """A running host.c, linked with the given flags, and started by the command line `argv`."""

    def __init__(self, *flags, env=None, argv=("./host",), executable=None):
        command = ["cc", "-Wl,--no-as-needed", "-o", "host", HOST_SOURCE, *flags, "-ldl", "-pthread"]
        subprocess.run(command, check=True)
        if not can_trust_new_files():
            let_clock_tick()  # The files that were just built would be unsure.
        self.process = subprocess.Popen(
            argv, stdin=subprocess.PIPE, stdout=subprocess.PIPE, bufsize=0, env=env, executable=executable
        )
        assert self.process.stdout.readline() == b"ok\n"
        self.pid = self.process.pid  # of the process that takes the commands

    def __enter__(self):
        return self

    def __exit__(self, *_):
        self.process.stdin.close()  # This ends any process that it forked.
        self.process.kill()
        self.process.wait()

    def send(self, command, path):
        self.send_as_spelled(command, os.path.abspath(path))

    def send_as_spelled(self, command, text):
        self.process.stdin.write(command + os.fsencode(text) + b"\0")
        answer = self.process.stdout.readline()
        assert answer == b"ok\n", answer

    def dlopen(self, path):
        self.send(b"o", path)

    def dlmopen(self, path):
        self.send(b"n", path)

    def map(self, path, as_if_loaded):
        self.send(b"w" if as_if_loaded else b"r", path)

    def call(self, name):
        """Returns the value of a function in the file that was last opened."""
        self.process.stdin.write(b"v" + name.encode() + b"\0")
        return int(self.process.stdout.readline())

    def fork(self, fate="waits"):
        """Returns the id of a child that's clearly younger than any change so far. Its parent
        waits, exits or restarts."""
        let_clock_tick()
        self.process.stdin.write(b"k" + fate.encode() + b"\0")
        self.pid = int(self.process.stdout.readline())
        return self.pid

    def answer_to(self, name):
        """Returns the file that the loader gave for a name. It keeps to its first answer."""
        self.process.stdin.write(b"q" + os.fsencode(name) + b"\0")
        return os.path.relpath(os.path.realpath(self.process.stdout.readline().decode().strip()))

    def mapped(self, paths):
        """Returns those of the paths that are in the memory map."""
        with open(f"/proc/{self.pid}/maps") as lines:
            return {os.path.relpath(line.split()[-1]) for line in lines} & set(paths)

    def start_thread(self):
        """Returns the id of a thread that's clearly younger than any change so far."""
        folder = f"/proc/{self.pid}/task"
        earlier = set(os.listdir(folder))
        let_clock_tick()
        self.send(b"t", "")
        return (set(os.listdir(folder)) - earlier).pop()

    def examine(self, *options, thread=None):
        command = [os.environ["PROGRAM"], *options, str(thread or self.pid)]
        return subprocess.run(command, capture_output=True, text=True, timeout=120)

    def report(self, exit_code, *options):
        """Returns the tool's report, with paths relative to the working folder. It has to be the
        same whichever thread the process is named by."""
        run = self.examine(*options)
        assert (run.returncode, run.stderr) == (exit_code, ""), run
        by_thread = self.examine(*options, thread=self.start_thread())
        assert (by_thread.returncode, by_thread.stdout) == (exit_code, run.stdout), by_thread
        return run.stdout.replace(os.getcwd() + "/", "")


def expect_lines(report, *lines):
    """Checks that the report has these lines in a row, apart from indentation and blank lines."""
    stripped = "".join(f"{line.strip()}\n" for line in report.splitlines() if line)
    wanted = "".join(f"{line}\n" for line in lines)
    assert f"\n{wanted}" in f"\n{stripped}", f"expected:\n{wanted}\nin:\n{report[:5000]}"


def expect_paragraph(report, *lines):
    """Checks the whole of the first Bindings paragraph."""
    paragraph = re.search(r"\n\n  Bindings:\n((?:      .*\n)+)", report)
    assert paragraph and paragraph[1] == "".join(f"      {line}\n" for line in lines), report


def run_tests(scope):
    """Runs each function whose name begins with test_, in a folder of its own."""
    for name, test in list(scope.items()):
        if name.startswith("test_"):
            os.mkdir(name)
            os.chdir(name)
            test()
            os.chdir("..")
