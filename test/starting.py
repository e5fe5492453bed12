#!/usr/bin/env python3
"""Checks on live processes that the program is found, however it was started."""
import os
import shutil
import time
from pathlib import Path

from harness import LOADER, Host, expect_lines, library, require_tools, run_tests
from world import BUNDLED, SELF_CALLING, SYSTEM


def test_a_program_that_is_started_through_the_loader():
    library(BUNDLED, SELF_CALLING)
    library(SYSTEM, SELF_CALLING)
    driver = "int f(void); int draw(void) { return f(); }"
    library("sys/driver.so", driver, SYSTEM, "-Wl,-rpath,$ORIGIN")
    for flag in "-pie", "-no-pie":
        with Host(BUNDLED, "-fPIE", flag, argv=[LOADER, "--library-path", "app", "./host"]) as host:
            host.dlopen("sys/driver.so")
            report = host.report(1)
        expect_lines(report, f"Process {host.pid}: host")
        expect_lines(
            report,
            "1. HIGH: rival versions of one library",
            f"[1] {BUNDLED}",
            "soname libcodec.so.1, 2 exports",
            "from host (the program)",
            "needs libcodec.so.1 => this file",
            f"[2] {SYSTEM}",
            "soname libcodec.so.2, 2 exports",
            "from sys/driver.so (probably opened with dlopen)",
            "needs libcodec.so.2 => this file",
        )


def test_only_the_loaders_own_library_path_counts():
    for folder in "ab":
        library(f"{folder}/libcodec.so.1", SELF_CALLING)
    argv = [LOADER, "--library-path", "b", "./host", "--library-path", "a"]
    with Host("a/libcodec.so.1", env={"LD_LIBRARY_PATH": "a"}, argv=argv) as host:
        host.dlopen("a/libcodec.so.1")
        expect_lines(
            host.report(1),
            "[1] a/libcodec.so.1",
            "soname libcodec.so.1, 2 exports",
            "probably opened with dlopen",
            "[2] b/libcodec.so.1",
            "soname libcodec.so.1, 2 exports",
            "from host (the program)",
            "needs libcodec.so.1 => this file (a guess)",
        )


def test_a_bundled_loader_may_have_any_name_or_be_deleted():
    shutil.copy(LOADER, "starter")
    with Host(argv=["./starter", "./host"]) as host:
        expect_lines(host.report(0), f"Process {host.pid}: host")
        os.remove("starter")
        expect_lines(host.report(3), f"Process {host.pid}: host")


def test_a_second_program_is_never_taken_for_the_first():
    with Host(argv=[LOADER, "./host"]) as host:
        host.map("/bin/true", as_if_loaded=True)
        expect_lines(host.report(0), f"Process {host.pid}: {os.path.realpath(LOADER)}")
    with Host() as host:
        host.map("/bin/true", as_if_loaded=True)
        expect_lines(host.report(0), f"Process {host.pid}: host")
        os.remove("host")
        expect_lines(host.report(3), f"Process {host.pid}: host (deleted)")


def test_a_process_whose_main_thread_has_exited():
    with Host("-DEXIT_MAIN_THREAD") as host:
        while "zombie" not in Path(f"/proc/{host.pid}/status").read_text():
            time.sleep(0.01)
        expect_lines(host.report(0), f"Process {host.pid}: host")


require_tools("cc")
run_tests(globals())
