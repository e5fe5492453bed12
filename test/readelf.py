#!/usr/bin/env python3
"""Compares the exports that the tool finds with readelf's. A file collides with a copy of itself
over every export, so the report lists them all. Any arguments are more libraries to try."""
import os
import re
import shutil
import subprocess
import sys

from harness import Host, library, require_tools

SOURCE = """
int counter; __thread int per_thread;
int plain(void) { return counter; }
__attribute__((weak)) int weak(void) { return plain(); }
__attribute__((visibility("protected"))) int protected(void) { return 1; }
__attribute__((visibility("hidden"))) int hidden(void) { return 1; }
"""
VISIBLE = re.compile(r" (GLOBAL|WEAK|UNIQUE|<OS specific>: 10) +(?:DEFAULT|PROTECTED) +(\w+) (\S+)")
LINKER_NAMES = {"_init", "_fini", "_end", "_edata", "_etext", "__bss_start"}


def readelf_exports(path):
    exports = set()
    table = subprocess.check_output(["readelf", "-W", "--dyn-syms", path], text=True)
    for line in table.splitlines():
        row = VISIBLE.search(line)
        if row:
            binding, section, symbol = row.groups()
            name, _, tag = symbol.replace("@@", "@").partition("@")
            is_tag_marker = section == "ABS" and int(line.split()[1], 16) == 0 and not tag
            if section != "UND" and not is_tag_marker and name not in LINKER_NAMES:
                exports.add((name, tag, binding != "GLOBAL"))
    return exports


def reported_exports(path, exit_code):
    copies = [shutil.copy(path, f"libcopy.so.{number}") for number in (1, 2)]
    with Host() as host:
        for copy in copies:
            host.map(copy, as_if_loaded=True)
        report = host.report(exit_code, "--all")
    for copy in copies:
        os.remove(copy)

    exports = set()
    for group in re.split(r"\n\d+\. ", report):
        for number in re.findall(r"\[(\d+)\] libcopy.so.1", group):
            for name, owners in re.findall(r"^ +(\S+) in (\[.*)", group, re.MULTILINE):
                for tag, weak in re.findall(rf"\[{number}\]@?([^ ,;(]*)(\(weak\))?", owners):
                    exports.add((name, tag, bool(weak)))
    return exports


require_tools("cc", "readelf")
paths = sys.argv[1:]
for width in ["-m32", "-m64"] if os.uname().machine == "x86_64" else ["-O0"]:
    for style in "gnu", "sysv":
        paths.append(f"lib{style}{width}.so")
        library(paths[-1], SOURCE, width, "-nostdlib", f"-Wl,--hash-style={style}", tag="V1")
for name in "libc.so.6", "libm.so.6", "libstdc++.so.6":
    path = subprocess.check_output(["cc", f"-print-file-name={name}"], text=True).strip()
    if os.path.exists(path):
        paths.append(path)

for path in paths:
    expected = readelf_exports(path)
    difference = expected ^ reported_exports(path, exit_code=1 if expected else 0)
    assert not difference, (path, sorted(difference)[:10])
