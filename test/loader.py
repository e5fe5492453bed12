#!/usr/bin/env python3
"""Compares the report's chains with what the real loader did, on drawn layouts of libraries.
Each is then started another way, mostly through the loader, and has to get the same report.
Any arguments are the first seed to try, and the seed to stop before."""
import os
import random
import re
import subprocess
import sys
from collections import Counter

from harness import LOADER, Host, require_tools

FOLDERS = ["a", "b", "c"]
NAMES = ["libp.so", "libq.so", "libr.so", "libs.so"]
PATHS = [f"{folder}/{name}" for folder in FOLDERS for name in NAMES]


def link(path, *flags):
    """Every library has the same export, so that the report shows each one's chain."""
    command = ["cc", "-shared", "-nostdlib", "-Wl,--no-as-needed", "-o", path, f"{TOP}/marker.o"]
    subprocess.run(command + list(flags), check=True)


class Layout:
    """Fills every folder with every name, so that any search path finds something."""

    def __init__(self, seed):
        self.draw = draw = random.Random(seed)
        self.asked = {}  # the (verb, name) pairs that each file asks for
        self.sonames = {}
        self.env = {"LD_LIBRARY_PATH": draw.choice(FOLDERS)} if draw.random() < 0.5 else {}
        for folder in FOLDERS:
            os.mkdir(folder)

        files = draw.sample(PATHS, draw.choice([8, 10, len(PATHS)]))
        for path in PATHS:
            if path in files:
                own = os.path.basename(path)
                soname = draw.choice([own, own, own, None, None, draw.choice(NAMES)])
                self.sonames[path] = soname
                link(path, *self.requirements(path), *([f"-Wl,-soname,{soname}"] if soname else []))
            else:
                os.symlink(f"../{draw.choice(files)}", path)

        self.flags = self.requirements("host")
        if draw.random() < 0.2:
            self.env["LD_PRELOAD"] = draw.choice(PATHS + NAMES)
            self.asked["host"].append(("preloads", self.env["LD_PRELOAD"]))
        self.plugins = draw.sample(PATHS, draw.randint(2, 5))
        if "LD_LIBRARY_PATH" in self.env:
            for folder in draw.sample(FOLDERS + ["", "missing", "${ORIGIN}/a"], draw.randint(0, 2)):
                self.env["LD_LIBRARY_PATH"] = folder + draw.choice(":;") + self.env["LD_LIBRARY_PATH"]

    def another_start(self):
        """Draws a command line and an environment that have the loader do just the same."""
        draw, env = self.draw, dict(self.env)
        decoy = ["--library-path", draw.choice(FOLDERS)]
        if draw.random() < 0.2:
            return ["./host", *decoy], env

        others = [["--inhibit-cache"], ["--inhibit-rpath", "x"], ["--inhibit-rpath", "--library-path"]]
        options = draw.sample(others, draw.randint(0, 2))
        if draw.random() < 0.7:
            own = ["--library-path", env.get("LD_LIBRARY_PATH", "")]
            options.insert(draw.randint(0, len(options)), draw.choice([[], decoy]) + own)
            env["LD_LIBRARY_PATH"] = draw.choice(FOLDERS)
        return [LOADER, *sum(options, []), "./host", *decoy], env

    def goes_by(self, file, name):
        return name == self.sonames[file] or os.path.basename(name) == os.path.basename(file)

    def could_answer(self, file, name):
        links = [f"{folder}/{os.path.basename(name)}" for folder in FOLDERS]
        return self.goes_by(file, name) or any(os.path.samefile(file, link) for link in links)

    def requirements(self, file):
        """Draws what a file needs and where it looks, and returns the linker's flags for that."""
        names = self.draw.sample(NAMES, self.draw.choice([0, 1, 1, 2]))
        self.asked[file] = [("needs", name) for name in names]
        flags = [f"{TOP}/{name}" for name in names]
        if "LD_LIBRARY_PATH" in self.env and self.draw.random() < 0.4:
            return flags
        folder = self.draw.choice(FOLDERS)
        relative = [f"$ORIGIN/{folder}"] if file == "host" else ["$ORIGIN", f"$ORIGIN/../{folder}"]
        path = self.draw.choice(relative + [os.path.abspath(folder)])
        is_runpath = self.draw.choice(["enable", "disable"])
        return flags + [f"-Wl,--{is_runpath}-new-dtags,-rpath,$ORIGIN/missing:{path}"]


def parse(report):
    """Returns each file's chain, as steps of (asker, verb, name, answer, is_guess), and the other
    requests, as (asker, answer, is_guess)."""
    chains, others = {}, set()
    for line in report.splitlines():
        is_guess = line.endswith(" (a guess)")
        if found := re.match(r"  \[\d+\] (\S+)", line):
            file = found[1]
            chains[file] = []
        elif found := re.match(r" +from (\S+)", line):
            asker = found[1]
        elif found := re.match(r" +(needs|preloads) (\S+) => (this file|\S+)", line):
            answer = file if found[3] == "this file" else found[3]
            chains[file].append((asker, found[1], found[2], answer, is_guess))
            asker = answer
        elif found := re.match(r" +also asked for by (\S+)", line):
            others.add((found[1], file, is_guess))
    return (
        {file: chain for file, chain in chains.items() if file in PATHS},
        {other for other in others if other[1] in PATHS},
    )


def examine(layout, host, answers, unknowable=()):
    """Returns the chains, after checking every unmarked step against the loader's answers."""
    run = host.examine("--all")
    report = run.stdout.replace(os.getcwd() + "/", "").replace(".moved/", "/")
    assert (run.returncode, run.stderr) == (int(". MEDIUM: " in report), ""), run
    chains, others = parse(report)

    def is_right(name, answer):
        return answers[name] == answer or name in unknowable

    for chain in chains.values():
        for asker, verb, name, answer, is_guess in chain:
            assert (verb, name) in layout.asked[asker], f"{asker} doesn't ask for {name}\n{report}"
            assert is_guess or is_right(name, answer), f"{asker} didn't get {answer}\n{report}"
    for asker, answer, is_guess in others:
        got_it = any(is_right(name, answer) for _, name in layout.asked[asker])
        assert is_guess or got_it, f"{asker} didn't get {answer}\n{report}"
    return chains


def compare(layout, host, at_startup):
    loaded = host.mapped(PATHS)
    names = [name for file in ["host", *sorted(loaded)] for _, name in layout.asked[file]]
    answers = {name: host.answer_to(name) for name in names}
    chains = examine(layout, host, answers)
    assert set(chains) == (loaded if len(loaded) > 1 else set()), "a file is lost or made up"
    for file, chain in chains.items():
        for asker, _, name, answer, is_guess in chain:
            counts["startup" if file in at_startup else "guessed" if is_guess else "later"] += 1
            if file in at_startup:
                assert answers[name] == answer, f"even a guess should give {asker} its {name}"
                has_choice = any(layout.could_answer(other, name) for other in loaded - {answer})
                assert has_choice or not is_guess, f"only {answer} could be {name}"
        if file in at_startup:
            is_sure = not any(is_guess for *_, is_guess in chain)
            assert chain and (chain[0][0] == "host" or is_sure), f"{file} came from the program"

    # What the loader went by may have changed since. That can hide a link, and then nothing shows
    # that a file answered to a name that isn't its own.
    aliases = {name for name, file in answers.items() if not layout.goes_by(file, name)}
    folder = layout.draw.choice(FOLDERS)
    changes = [
        lambda: host.chdir("/"),
        host.wipe_environment,
        lambda: os.rename(folder, f"{folder}.moved"),
    ]
    for change in layout.draw.sample(changes, len(changes)):
        change()
        examine(layout, host, answers, unknowable=aliases)
    os.rename(f"{folder}.moved", folder)


def load_plugins_and_report(layout, host):
    for plugin in layout.plugins:
        host.dlopen(plugin)
    run = host.examine("--all")
    return f"exit code {run.returncode}\n" + run.stdout.replace(f"Process {host.pid}:", "")


def check(layout):
    with Host(*layout.flags, env=layout.env) as host:
        at_startup = host.mapped(PATHS)
        ordinary = load_plugins_and_report(layout, host)
        compare(layout, host, at_startup)

    argv, env = layout.another_start()
    flags = ["-fPIE", layout.draw.choice(["-pie", "-no-pie"]), *layout.flags]
    with Host(*flags, env=env, argv=argv) as host:
        report = load_plugins_and_report(layout, host)
    assert report == ordinary, f"{argv} with {env} gives\n{report}\nin place of\n{ordinary}"


require_tools("cc")
TOP = os.getcwd()
subprocess.run(["cc", "-c", "-fPIC", "-o", "marker.o", "-xc", "-"], input=b"int marker;", check=True)
for name in NAMES:
    link(name, f"-Wl,-soname,{name}")  # Linking with one of these makes a file need its name.

counts = Counter()
seeds = range(*map(int, sys.argv[1:] or [0, 100]))
for seed in seeds:
    os.mkdir(f"{TOP}/{seed}")
    os.chdir(f"{TOP}/{seed}")
    layout = Layout(seed)
    try:
        check(layout)
    except AssertionError as failure:
        sys.exit(f"seed {seed}: {layout.env} {layout.plugins}\n{failure}")

# Calling everything a guess, or giving no chains, mustn't pass.
assert counts["startup"] > len(seeds) and counts["later"] > len(seeds) / 10, counts
