#!/usr/bin/env python3
"""Checks on live processes that an overwritten library never passes without a warning."""
import itertools
import os
import shutil
import subprocess
from os import RTLD_GLOBAL, RTLD_NOW
from pathlib import Path

from harness import Host, examine, expect_lines, let_clock_tick, library, require_tools, run_tests
from world import BUNDLED, SELF_CALLING, SYSTEM, build, viewer

UNRELATED = "int p(void) { return 1; } int q(void) { return p(); }"
REWRITES = ["cp new.so {}", "dd if=new.so of={} conv=notrunc status=none", ": > {}"]


def overwrite(command, path):
    let_clock_tick()
    subprocess.run(command.format(path), shell=True, check=True)


def listed_under(title, report):
    """Returns the names of the files under LEFT OUT or UNSURE."""
    section = report.partition(f"\n{title}: ")[2].partition("\nLEFT OUT: ")[0]
    lines = section.splitlines()[1:]
    return [os.path.basename(line.strip()) for line in lines if line and line[2] != " "]


def test_a_forked_worker_leaves_out_what_its_parent_does():
    library("new.so", UNRELATED)
    for rewrite in REWRITES:
        build(SELF_CALLING)
        with viewer(opens=SYSTEM) as host:
            overwrite(rewrite, SYSTEM)
            for pid in host.pid, host.fork(), host.fork():
                run = examine(pid)
                assert (run.returncode, listed_under("LEFT OUT", run.stdout)) == (3, ["libcodec.so.2"]), run

            host.end_first_process()
            title = "UNSURE" if rewrite.startswith("dd") else "LEFT OUT"
            assert "libcodec.so.2" in listed_under(title, host.report(3))


def test_a_forked_worker_is_only_unsure_of_untouched_files_once_its_parent_is_gone():
    build(SELF_CALLING)
    with viewer(opens=SYSTEM) as host:
        host.fork()
        report = host.report(1)
        expect_lines(report, "1. HIGH: rival versions of one library")
        assert "unsure" not in report.lower() and "LEFT OUT" not in report, report

        host.end_first_process()
        report = host.report(1)
        expect_lines(report, "1. HIGH: rival versions of one library", f"[1] {BUNDLED} (unsure)")
        assert "LEFT OUT" not in report, report


def test_no_history_of_forks_hides_a_rewrite():
    """The rewrite comes before, between or after two forks, and the file is read again later."""
    library("new.so", UNRELATED)
    rewrites = itertools.cycle(REWRITES)
    for fates in itertools.product(["waits", "exits", "restarts"], repeat=2):
        next(rewrites)  # So each kind of rewrite comes at each time.
        for when in range(3):
            rewrite = next(rewrites)
            build(SELF_CALLING)
            with viewer(opens=SYSTEM) as host:
                for fate in fates[:when]:
                    host.fork(fate)
                overwrite(rewrite, SYSTEM)
                Path(SYSTEM).read_bytes()
                for fate in fates[when:]:
                    host.fork(fate)
                run = host.examine()

            is_plain = not rewrite.startswith("dd") or set(fates[when:]) <= {"waits"}
            listed = listed_under("LEFT OUT" if is_plain else "UNSURE", run.stdout)
            assert run.returncode == 3 and "libcodec.so.2" in listed, (fates, when, rewrite, run)


def with_tables():
    """Starts a program that opens libtable.so.1, and then a driver that needs libtable.so.2."""
    for number in 1, 2:
        library(f"libtable.so.{number}", f"const int table[] = {{{number}}};", "-nostdlib")
    driver = "extern const int table[]; int draw(void) { return table[0]; }"
    library("driver.so", driver, "libtable.so.2", "-Wl,-rpath,$ORIGIN")
    shutil.copy("libtable.so.2", "new.so")
    let_clock_tick()
    host = Host()
    host.dlopen("libtable.so.1", RTLD_NOW | RTLD_GLOBAL)
    host.dlopen("driver.so")
    return host


def test_a_library_with_no_code_is_left_out_once_it_is_overwritten():
    for rewrite in REWRITES:
        with with_tables() as host:
            expect_lines(host.report(1), "1. HIGH: rival versions of one library")
            overwrite(rewrite, "libtable.so.2")
            report = host.report(3)
            assert "\nCompared 5 of 6 " in report and listed_under("LEFT OUT", report) == ["libtable.so.2"], report


def test_a_file_that_is_only_mapped_for_reading_is_ignored_once_it_is_overwritten():
    library("new.so", SELF_CALLING)
    for rewrite in REWRITES:
        Path("data").write_text("data " * 1000)
        shutil.copy("new.so", "inspected.so")
        with Host() as host:
            for path in "data", "inspected.so":
                host.map(path, as_if_loaded=False)
                overwrite(rewrite, path)
            assert "\nCompared 3 of 3 " in host.report(0)


def test_no_library_vanishes_however_it_was_linked_and_overwritten():
    """It may be older than the process, unpacked by it, or inherited from a parent that's gone."""
    layouts = ["-Wl,-z,relro", "-Wl,-z,norelro", "-Wl,-z,noseparate-code", "-Wl,-z,max-page-size=0x10000"]
    rewrites = [*REWRITES, "echo junk 1<> {}", "cp new.so {0}; rm {0}"]
    library("new.so", "")
    for number, (layout, code) in enumerate(itertools.product(layouts, ["", "int fN(void) { return 1; }"])):
        source = f"const int tableN[] = {{1}}; {code}".replace("N", str(number))
        library(f"built/lib{number}.so", source, "-nostdlib", layout)

    paths = sorted(os.listdir("built"))
    unpack = "rm -f lib*.so; cp built/* ."
    for history, rewrite in itertools.product(["old", "unpacked", "inherited"], rewrites):
        subprocess.run(unpack, shell=True, check=True)
        with Host() as host:
            if history == "unpacked":
                let_clock_tick()
                subprocess.run(unpack, shell=True, check=True)
            for path in paths:
                host.dlopen(path)
            let_clock_tick()
            script = "; ".join(rewrite.format(path) for path in paths)
            subprocess.run(f"{script}; cat new.so lib*.so", shell=True, capture_output=True)
            if history == "inherited":
                host.fork("exits")
            run = host.examine()

        listed = listed_under("LEFT OUT", run.stdout) + listed_under("UNSURE", run.stdout)
        assert run.returncode == 3, (history, rewrite, run)
        names = sorted(name.split()[0] for name in listed)
        if history == "inherited":  # Any other file that's newer than the machine's start is unsure too.
            names = [name for name in names if name in paths]
        assert names == paths, (history, rewrite, listed)


require_tools("cc")
run_tests(globals())
