#!/usr/bin/env python3
"""Checks on live processes that a library that has changed on disk never passes without a warning."""
import itertools
import os
import random
import shutil
import subprocess
from os import RTLD_GLOBAL, RTLD_NOW
from pathlib import Path

from harness import (
    Host, can_trust_new_files, examine, expect_lines, let_clock_tick, library, require_tools, run_tests,
)
from world import BUNDLED, DRIVER, SELF_CALLING, SYSTEM, build, expect_no_shared_f, viewer

UNRELATED = "int p(void) { return 1; } int q(void) { return p(); }"
REWRITES = ["cp new.so {}", "dd if=new.so of={} conv=notrunc status=none", ": > {}"]
CHANGED = "it has changed on disk since the process started"


def overwrite(command, path):
    let_clock_tick()
    subprocess.run(command.format(path), shell=True, check=True)


def patch(path, source):
    """Writes over a file without truncating it, so the process keeps its relocated pages."""
    with open(path, "r+b") as file:
        file.write(Path(source).read_bytes())


def unpack_and_load(host, source):
    let_clock_tick()
    library(SYSTEM, source)
    host.dlopen(BUNDLED)
    host.dlopen(SYSTEM)


def listed_under(title, report):
    """Returns the names of the files under LEFT OUT or UNSURE."""
    section = report.partition(f"\n{title}: ")[2].partition("\nLEFT OUT: ")[0]
    lines = section.splitlines()[1:]
    return [os.path.basename(line.strip()) for line in lines if line and line[2] != " "]


def expect_left_out(host, name, reason):
    report = host.report(3)
    expect_lines(report, name, reason)
    expect_no_shared_f(report)


def expect_unsure(host):
    """Checks that no clash is found, and that the unpacked library keeps the exit code from 0."""
    if not can_trust_new_files():
        return expect_left_out(host, SYSTEM, CHANGED)
    report = host.report(3)
    assert "found 0 likely clashes" in report and "LEFT OUT" not in report, report
    assert SYSTEM in report.split("\nUNSURE: ")[1]


def test_a_replaced_or_deleted_file_is_not_evidence():
    build(SELF_CALLING, driver="")
    with viewer(opens=DRIVER) as host:
        shutil.copy(BUNDLED, "new")
        os.rename("new", SYSTEM)
        name = f"{SYSTEM} (deleted)"
        expect_left_out(host, name, "another file has taken its place on disk")
        os.rename(SYSTEM, name)
        expect_left_out(host, name, "another file has taken its place on disk")
        os.remove(name)
        expect_left_out(host, name, "it's no longer on disk")
        os.mkfifo(SYSTEM)
        expect_left_out(host, name, "another file has taken its place on disk")


def test_a_file_that_is_copied_over_is_not_evidence():
    build(SELF_CALLING, driver="")
    with viewer(opens=DRIVER) as host:
        shutil.copy2(BUNDLED, SYSTEM)  # This keeps the inode, and sets an old date.
        expect_left_out(host, SYSTEM, "it has been overwritten since it was loaded")


def test_a_file_that_is_patched_is_not_evidence():
    build(SELF_CALLING, driver="")
    with viewer(opens=DRIVER) as host:
        let_clock_tick()
        patch(SYSTEM, BUNDLED)
        expect_left_out(host, SYSTEM, CHANGED)


def test_a_file_that_is_patched_and_backdated_is_not_evidence():
    library(BUNDLED, SELF_CALLING)
    library(SYSTEM, UNRELATED)
    let_clock_tick()
    with Host() as host:
        host.dlopen(BUNDLED)
        host.dlopen(SYSTEM)
        assert SYSTEM not in host.report(0)
        let_clock_tick()
        dates = os.stat(SYSTEM)
        patch(SYSTEM, BUNDLED)
        os.utime(SYSTEM, ns=(dates.st_atime_ns, dates.st_mtime_ns))
        expect_left_out(host, SYSTEM, CHANGED)
        Path(SYSTEM).read_bytes()
        expect_left_out(host, SYSTEM, CHANGED)


def test_a_rewrite_that_hides_a_clash_is_no_all_clear():
    library(BUNDLED, SELF_CALLING)
    library("other.so", UNRELATED)
    with Host() as host:
        unpack_and_load(host, SELF_CALLING)
        patch(SYSTEM, "other.so")
        Path(SYSTEM).read_bytes()
        expect_unsure(host)


def test_an_unpacked_library_that_loses_its_header_is_not_taken_for_data():
    library(BUNDLED, SELF_CALLING)
    Path("junk").write_text("junk")
    with Host() as host:
        unpack_and_load(host, SELF_CALLING)
        patch(SYSTEM, "junk")
        Path(SYSTEM).read_bytes()
        expect_left_out(host, SYSTEM, CHANGED)


def test_no_rewrite_of_an_unpacked_rival_gives_an_all_clear():
    library(BUNDLED, SELF_CALLING)
    with Host() as host:
        unpack_and_load(host, SELF_CALLING)
        original = Path(SYSTEM).read_bytes()
        for at in [*range(64), *random.Random(0).sample(range(64, 2048), 64)]:
            Path("damaged").write_bytes(original[:at] + bytes([original[at] ^ 3]) + original[at + 1:])
            patch(SYSTEM, "damaged")
            Path(SYSTEM).read_bytes()
            run = host.examine()
            assert run.returncode in (1, 3) and f"\n  {os.path.abspath(SYSTEM)}\n" in run.stdout, (at, run)


def test_new_data_is_not_taken_for_a_rewritten_library():
    with Host() as host:
        let_clock_tick()
        Path("data").write_text("data " * 1000)
        host.map("data", as_if_loaded=True)
        host.report(0 if can_trust_new_files() else 3)


def test_an_unpacked_library_with_no_rival_is_no_all_clear():
    library(BUNDLED, SELF_CALLING)
    with Host() as host:
        unpack_and_load(host, UNRELATED)
        expect_unsure(host)


def test_a_library_that_is_unpacked_while_the_process_runs_is_evidence():
    library(BUNDLED, SELF_CALLING)
    with Host() as host:
        unpack_and_load(host, SELF_CALLING)
        if can_trust_new_files():
            report = host.report(1)
            expect_lines(report, "1. HIGH: rival versions of one library", f"[1] {BUNDLED}")
            expect_lines(report, f"[2] {SYSTEM} (unsure)")
            expect_lines(report, "f in [1] [2], looked up")
            assert SYSTEM in report.split("\nUNSURE: ")[1]
        else:
            expect_left_out(host, SYSTEM, CHANGED)


def test_an_unpacked_library_that_is_patched_is_not_evidence():
    library(BUNDLED, SELF_CALLING)
    with Host() as host:
        unpack_and_load(host, UNRELATED)
        let_clock_tick()
        patch(SYSTEM, BUNDLED)
        expect_left_out(host, SYSTEM, CHANGED)
        expect_left_out(host, SYSTEM, CHANGED)  # The first look mustn't have counted as a read.


def test_a_forked_worker_leaves_out_what_its_parent_does():
    library("new.so", UNRELATED)
    for rewrite in REWRITES:
        build(SELF_CALLING)
        with viewer(opens=SYSTEM) as host:
            overwrite(rewrite, SYSTEM)
            for pid in host.pid, host.fork(), host.fork():
                run = examine(pid)
                assert (run.returncode, listed_under("LEFT OUT", run.stdout)) == (3, ["libcodec.so.2"]), run

            host.end_first_process()
            title = "UNSURE" if rewrite.startswith("dd") else "LEFT OUT"
            assert "libcodec.so.2" in listed_under(title, host.report(3))


def test_a_forked_worker_is_only_unsure_of_untouched_files_once_its_parent_is_gone():
    build(SELF_CALLING)
    with viewer(opens=SYSTEM) as host:
        host.fork()
        report = host.report(1)
        expect_lines(report, "1. HIGH: rival versions of one library")
        assert "unsure" not in report.lower() and "LEFT OUT" not in report, report

        host.end_first_process()
        report = host.report(1)
        expect_lines(report, "1. HIGH: rival versions of one library", f"[1] {BUNDLED} (unsure)")
        assert "LEFT OUT" not in report, report


def test_no_history_of_forks_hides_a_rewrite():
    """The rewrite comes before, between or after two forks, and the file is read again later."""
    library("new.so", UNRELATED)
    rewrites = itertools.cycle(REWRITES)
    for fates in itertools.product(["waits", "exits", "restarts"], repeat=2):
        next(rewrites)  # So each kind of rewrite comes at each time.
        for when in range(3):
            rewrite = next(rewrites)
            build(SELF_CALLING)
            with viewer(opens=SYSTEM) as host:
                for fate in fates[:when]:
                    host.fork(fate)
                overwrite(rewrite, SYSTEM)
                Path(SYSTEM).read_bytes()
                for fate in fates[when:]:
                    host.fork(fate)
                run = host.examine()

            is_plain = not rewrite.startswith("dd") or set(fates[when:]) <= {"waits"}
            listed = listed_under("LEFT OUT" if is_plain else "UNSURE", run.stdout)
            assert run.returncode == 3 and "libcodec.so.2" in listed, (fates, when, rewrite, run)


def with_tables():
    """Starts a program that opens libtable.so.1, and then a driver that needs libtable.so.2."""
    for number in 1, 2:
        library(f"libtable.so.{number}", f"const int table[] = {{{number}}};", "-nostdlib")
    driver = "extern const int table[]; int draw(void) { return table[0]; }"
    library("driver.so", driver, "libtable.so.2", "-Wl,-rpath,$ORIGIN")
    shutil.copy("libtable.so.2", "new.so")
    let_clock_tick()
    host = Host()
    host.dlopen("libtable.so.1", RTLD_NOW | RTLD_GLOBAL)
    host.dlopen("driver.so")
    return host


def test_a_library_with_no_code_is_left_out_once_it_is_overwritten():
    for rewrite in REWRITES:
        with with_tables() as host:
            expect_lines(host.report(1), "1. HIGH: rival versions of one library")
            overwrite(rewrite, "libtable.so.2")
            report = host.report(3)
            assert "\nCompared 5 of 6 " in report and listed_under("LEFT OUT", report) == ["libtable.so.2"], report


def test_a_file_that_is_only_mapped_for_reading_is_ignored_once_it_is_overwritten():
    library("new.so", SELF_CALLING)
    for rewrite in REWRITES:
        Path("data").write_text("data " * 1000)
        shutil.copy("new.so", "inspected.so")
        with Host() as host:
            for path in "data", "inspected.so":
                host.map(path, as_if_loaded=False)
                overwrite(rewrite, path)
            assert "\nCompared 3 of 3 " in host.report(0)


def test_no_library_vanishes_however_it_was_linked_and_overwritten():
    """It may be older than the process, unpacked by it, or inherited from a parent that's gone."""
    layouts = ["-Wl,-z,relro", "-Wl,-z,norelro", "-Wl,-z,noseparate-code", "-Wl,-z,max-page-size=0x10000"]
    rewrites = [*REWRITES, "echo junk 1<> {}", "cp new.so {0}; rm {0}"]
    library("new.so", "")
    for number, (layout, code) in enumerate(itertools.product(layouts, ["", "int fN(void) { return 1; }"])):
        source = f"const int tableN[] = {{1}}; {code}".replace("N", str(number))
        library(f"built/lib{number}.so", source, "-nostdlib", layout)

    paths = sorted(os.listdir("built"))
    unpack = "rm -f lib*.so; cp built/* ."
    for history, rewrite in itertools.product(["old", "unpacked", "inherited"], rewrites):
        subprocess.run(unpack, shell=True, check=True)
        with Host() as host:
            if history == "unpacked":
                let_clock_tick()
                subprocess.run(unpack, shell=True, check=True)
            for path in paths:
                host.dlopen(path)
            let_clock_tick()
            script = "; ".join(rewrite.format(path) for path in paths)
            subprocess.run(f"{script}; cat new.so lib*.so", shell=True, capture_output=True)
            if history == "inherited":
                host.fork("exits")
            run = host.examine()

        listed = listed_under("LEFT OUT", run.stdout) + listed_under("UNSURE", run.stdout)
        assert run.returncode == 3, (history, rewrite, run)
        names = sorted(name.split()[0] for name in listed)
        if history == "inherited":  # Any other file that's newer than the machine's start is unsure too.
            names = [name for name in names if name in paths]
        assert names == paths, (history, rewrite, listed)


require_tools("cc")
run_tests(globals())
