"""The world that most scripts share. A viewer bundles one copy of a library, and opens a driver
that needs the system's copy. A report calls those copies [1] and [2]."""
import os
import re
from os import RTLD_DEEPBIND, RTLD_NOW

from harness import Host, expect_lines, let_clock_tick, library

BUNDLED, SYSTEM, DRIVER = "app/libcodec.so.1", "sys/libcodec.so.2", "driver.so"
BOTH_COPIES = "libcodec.so.1,libcodec.so.2"  # a list for --accept
RIVALS = "rival versions of one library"

CODEC = "int f(void) { return 1; } int g(void) { return 2; }"
SELF_CALLING = "int f(void) { return 1; } int g(void) { return f(); }"  # It looks up its own f.
CALLER = "int f(void), g(void); int call_f(void) { return f(); } int call_g(void) { return g(); }"

DEEP = RTLD_NOW | RTLD_DEEPBIND
LOGGING = {"LD_DEBUG": "bindings", "LD_DEBUG_OUTPUT": "run"}
BIND_NOW = {"LD_BIND_NOW": "1"}
NOT_CLEARED = "not cleared: start the process with LD_BIND_NOW=1"


def build(codec=CODEC, driver=CALLER, flags=(), tags=(None, None), system=SYSTEM):
    """Builds both copies from `codec`, in which N is each one's number, and then the driver. They
    are clearly older than any process that's started next."""
    library(BUNDLED, codec, "-DN=1", *flags, tag=tags[0])
    library(system, codec, "-DN=2", *flags, tag=tags[1])
    library(DRIVER, driver, system, "-Wl,-z,lazy,-rpath,$ORIGIN/sys")
    let_clock_tick()


def viewer(*flags, opens=None, runpath="$ORIGIN/app", **start):
    """Starts a program that needs [1]. `flags` and `start` go to Host."""
    host = Host(*flags, BUNDLED, f"-Wl,--enable-new-dtags,-rpath,{runpath}", **start)
    if opens:
        host.dlopen(opens)
    return host


def logged_viewer(*flags, env={}, **start):
    """Starts the viewer with a log of its bindings. That calls [1] current/libcodec.so.1, which is
    a relative path through a link."""
    if not os.path.exists("current"):
        os.symlink("app", "current")
    return viewer(*flags, runpath="current", env={**LOGGING, **env}, **start)


def log_of(host):
    return f"{LOGGING['LD_DEBUG_OUTPUT']}.{host.pid}"


def expect_paragraph(report, *lines):
    """Checks the whole of the first Bindings paragraph."""
    paragraph = re.search(r"\n\n  Bindings:\n((?:      .*\n)+)", report)
    assert paragraph and paragraph[1] == "".join(f"      {line}\n" for line in lines), report


def expect_bindings(host, exit_code, rank, *lines, is_held_back_if_listed=False):
    """Checks the rivals' rank and their whole paragraph, and returns the report. Listing them with
    --accept mustn't change it, unless only the lack of LD_BIND_NOW then holds them back."""
    report = host.report(exit_code, "--bindings", log_of(host))
    expect_lines(report, f"1. {rank}: {RIVALS}")
    expect_paragraph(report, *lines)
    assert f"found {exit_code} likely clash" in report, report

    listed = host.report(exit_code, "--bindings", log_of(host), "--accept", BOTH_COPIES)
    if is_held_back_if_listed:
        expect_paragraph(listed, *lines, NOT_CLEARED)
    else:
        assert listed == report, listed
    return report


def expect_no_shared_f(report):
    assert " f in [" not in report, report
