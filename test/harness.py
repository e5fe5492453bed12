"""Builds real libraries, loads them in a real process, and runs the built tool on it."""
import functools
import os
import re
import shutil
import subprocess
import sys
import time
from os import RTLD_NOW
from pathlib import Path

HOST_SOURCE = os.path.join(os.path.dirname(os.path.abspath(__file__)), "host.c")
LOADER = re.search(rb"/[\w/.-]*/ld[\w.-]*\.so[\d.]*", Path("/bin/sh").read_bytes())[0].decode()


def require_tools(*tools):
    for tool in tools:
        if not shutil.which(tool):
            with open(os.environ["SKIP_FILE"], "w") as reason:
                reason.write(f"{tool} isn't installed")
            sys.exit(0)


def let_clock_tick():
    """The kernel gives a process's start, and a file's times, only to a clock tick."""
    time.sleep(0.1)


@functools.cache
def can_trust_new_files():
    """Whether this folder's file system records reads, and isn't an overlay."""
    Path("probe").write_text("x")
    os.utime("probe", (0, 0))
    Path("probe").read_text()
    kind = subprocess.check_output(["stat", "-f", "-c", "%T", "."])
    return os.stat("probe").st_atime > 0 and kind != b"overlayfs\n"


def library(path, source, *flags, soname=True, tag=None):
    os.makedirs(os.path.dirname(path) or ".", exist_ok=True)
    command = ["cc", "-shared", "-fPIC", "-Wl,--no-as-needed", "-o", path, "-xc", "-", "-xnone"]
    if soname:
        command.append(f"-Wl,-soname,{os.path.basename(path)}")
    if tag:
        with open(f"{path}.map", "w") as script:
            script.write(f"{tag} {{ global: *; }};")
        command.append(f"-Wl,--version-script={path}.map")
    subprocess.run(command + list(flags), input=source, text=True, check=True)


def examine(id, *options, **how):
    """Runs the tool on the id of a process or a thread. `how` goes to subprocess.run."""
    how = {"stdout": subprocess.PIPE, "stderr": subprocess.PIPE, **how}
    return subprocess.run([os.environ["PROGRAM"], *options, str(id)], text=True, timeout=120, **how)


def spell(path):
    """The host is given a path in full, unless it begins with ./, which then shows in the log."""
    return path if path.startswith("./") else os.path.abspath(path)


class Host:
    """A running host.c, linked with the given flags, and started by the command line `argv`.
    `pid` is the process that takes the commands and is examined, which after a fork is the child."""

    def __init__(self, *flags, env=None, argv=("./host",), executable=None):
        command = ["cc", "-Wl,--no-as-needed", "-o", "host", HOST_SOURCE, *flags, "-ldl", "-pthread"]
        subprocess.run(command, check=True)
        if not can_trust_new_files():
            let_clock_tick()  # The files that were just built would be unsure.
        self._first = subprocess.Popen(
            argv, stdin=subprocess.PIPE, stdout=subprocess.PIPE, bufsize=0, env=env, executable=executable
        )
        assert self._first.stdout.readline() == b"ok\n"
        self.pid = self._first.pid

    def __enter__(self):
        return self

    def __exit__(self, *_):
        self._first.stdin.close()  # This ends any process that it forked.
        self.end_first_process()

    def end_first_process(self):
        """Kills the process that was started, and leaves any that it forked."""
        self._first.kill()
        self._first.wait()

    def _ask(self, word, text="", number=0):
        self._first.stdin.write(os.fsencode(f"{word} {number:d} {text}\0"))
        return os.fsdecode(self._first.stdout.readline()).strip()

    def _do(self, word, text="", number=0):
        answer = self._ask(word, text, number)
        assert answer == "ok", answer

    def dlopen(self, path, mode=RTLD_NOW):
        """Returns the handle that the methods below take as `file`."""
        return int(self._ask("dlopen", spell(path), mode))

    def dlmopen(self, path):
        return int(self._ask("dlmopen", spell(path)))

    def dlsym(self, file, name):
        return int(self._ask("dlsym", name, file))

    def dlclose(self, file):
        self._do("dlclose", number=file)

    def call(self, file, name):
        """Returns the function's value."""
        return int(self._ask("call", name, file))

    def call_in_child(self, file, name):
        """The child exits at once, and the later commands still go to its parent."""
        self._do("call_in_child", name, file)

    def answer_to(self, name):
        """Returns the file that the loader gave for a name. It keeps to its first answer."""
        return os.path.relpath(os.path.realpath(self._ask("answer_to", name)))

    def map(self, path, as_if_loaded):
        self._do("map", spell(path), as_if_loaded)

    def chdir(self, path):
        self._do("chdir", spell(path))

    def wipe_environment(self):
        self._do("wipe_environment")

    def start_thread(self):
        """Returns the id of a thread that's clearly younger than any change so far."""
        folder = f"/proc/{self.pid}/task"
        earlier = set(os.listdir(folder))
        let_clock_tick()
        self._do("start_thread")
        return (set(os.listdir(folder)) - earlier).pop()

    def fork(self, fate="waits"):
        """Returns the id of a child that's clearly younger than any change so far. Its parent
        waits, exits or restarts."""
        let_clock_tick()
        self.pid = int(self._ask("fork", fate))
        return self.pid

    def mapped(self, paths):
        """Returns those of the paths that are in the memory map."""
        with open(f"/proc/{self.pid}/maps") as lines:
            return {os.path.relpath(line.split()[-1]) for line in lines} & set(paths)

    def examine(self, *options, **how):
        return examine(self.pid, *options, **how)

    def report(self, exit_code, *options):
        """Returns the tool's report, with paths relative to the working folder. It has to be the
        same whichever thread the process is named by."""
        run = self.examine(*options)
        assert (run.returncode, run.stderr) == (exit_code, ""), run
        by_thread = examine(self.start_thread(), *options)
        assert (by_thread.returncode, by_thread.stdout) == (exit_code, run.stdout), by_thread
        return run.stdout.replace(os.getcwd() + "/", "")


def expect_lines(report, *lines):
    """Checks that the report has these lines in a row, apart from indentation and blank lines."""
    stripped = "".join(f"{line.strip()}\n" for line in report.splitlines() if line)
    wanted = "".join(f"{line}\n" for line in lines)
    assert f"\n{wanted}" in f"\n{stripped}", f"expected:\n{wanted}\nin:\n{report[:5000]}"


def run_tests(scope):
    """Runs each function whose name begins with test_, in a folder of its own."""
    for name, test in list(scope.items()):
        if name.startswith("test_"):
            os.mkdir(name)
            os.chdir(name)
            test()
            os.chdir("..")
