#!/usr/bin/env python3
"""Tries --bindings on live processes, with the logs that the real loader writes for them."""
import os
from os import RTLD_GLOBAL, RTLD_LAZY, RTLD_NOW
from pathlib import Path

from harness import LOADER, expect_lines, library, require_tools, run_tests
from world import (
    BIND_NOW, BUNDLED, CALLER, CODEC, DEEP, DRIVER, SELF_CALLING, SYSTEM, build, expect_bindings, log_of,
    logged_viewer,
)

CROSSED, APART = "driver.so => [1] instead of [2] (2): f, g", "driver.so => [2] (2): f, g"


def test_deep_binding_or_a_namespace_clears_a_crossed_driver():
    build()
    for mode, is_in_namespace, exit_code, rank, lines in [
        (RTLD_NOW, False, 1, "CROSSED", [CROSSED]),
        (DEEP, False, 0, "BOUND APART", [APART]),
        (None, True, 0, "BOUND APART", [APART]),
        (RTLD_NOW, True, 1, "CROSSED", [CROSSED, APART]),
    ]:
        with logged_viewer(env=BIND_NOW) as host:
            if mode:
                host.dlopen("./driver.so", mode)
            if is_in_namespace:
                host.dlmopen("./driver.so")
            report = expect_bindings(host, exit_code, rank, *lines)
            expect_lines(report, "needs libcodec.so.2 => this file")
            plain = host.report(1)
            assert "\n1. HIGH: " in plain and "Bindings" not in plain, plain


def test_a_lazy_call_only_counts_once_this_process_has_made_it():
    build()
    with logged_viewer() as host:
        driver = host.dlopen("./driver.so", RTLD_LAZY | RTLD_GLOBAL)
        expect_bindings(host, 1, "HIGH", "driver.so not in the log (2): f, g")
        host.call(driver, "call_f")
        host.call_in_child(driver, "call_g")
        assert "symbol `g'" in Path(log_of(host)).read_text()
        lines = "driver.so => [1] instead of [2] (1): f", "driver.so not in the log (1): g"
        expect_bindings(host, 1, "CROSSED", *lines)

    with logged_viewer() as later:
        run = later.examine("--bindings", log_of(host))
        assert (run.returncode, run.stdout) == (2, "") and log_of(host) in run.stderr, run


def test_a_copy_can_miss_itself():
    build()
    library(SYSTEM, SELF_CALLING)
    with logged_viewer() as host:
        host.dlopen(f"./{SYSTEM}")
        expect_bindings(host, 1, "CROSSED", f"{SYSTEM} => [1] instead of [2] (1): f")


def test_a_deleted_asker_keeps_the_logs_spelling():
    build()
    with logged_viewer() as host:
        host.dlopen("./driver.so")
        os.remove(DRIVER)
        report = expect_bindings(host, 1, "MEDIUM", "./driver.so => [1] (2): f, g", is_held_back_if_listed=True)
        assert "driver.so (deleted)" in report.split("\nLEFT OUT: ")[1]


def test_copies_with_one_name_leave_a_guess():
    build(system="sys/libcodec.so.1")
    with logged_viewer() as host:
        host.dlmopen("./driver.so")
        expect_bindings(host, 1, "HIGH", f"{APART} (a guess)")


def test_the_logs_tags_are_those_of_the_lookups():
    build(tags=("V1", "V1"))
    with logged_viewer(env=BIND_NOW) as host:
        host.dlopen("./driver.so", DEEP)
        expect_bindings(host, 0, "BOUND APART", APART)


def test_a_driver_from_before_the_tags_can_miss_a_name_that_they_keep_apart():
    build(driver="int g(void); int draw(void) { return g(); }")
    for path, tag, source in [(BUNDLED, "V1", SELF_CALLING), (SYSTEM, "V2", CODEC)]:
        Path("tags.map").write_text(f"{tag} {{ global: g; }};")
        library(path, source, "-Wl,--version-script=tags.map")

    with logged_viewer(env=BIND_NOW) as host:
        host.dlopen("./driver.so")
        lines = "driver.so => [1] instead of [2] (1): g", f"{BUNDLED} => [1] (1): f"
        report = expect_bindings(host, 1, "CROSSED", *lines)
        expect_lines(report, "Kept apart by version tags (1):", "g in [1]@V1 [2]@V2")


def test_the_program_under_any_name():
    build()
    Path("caller.c").write_text(CALLER)
    for executable, argv in [
        ("./host", ["viewer"]),
        ("./host", ["./host"]),
        (LOADER, [LOADER, "./host"]),
        (LOADER, [LOADER, "--argv0", "viewer", "./host"]),
    ]:
        with logged_viewer("caller.c", env=BIND_NOW, argv=argv, executable=executable) as host:
            host.dlopen(SYSTEM)
            expect_bindings(host, 0, "BOUND APART", "host => [1] (2): f, g")


def test_a_path_through_the_processs_own_folder():
    build()
    with logged_viewer() as host:
        host.dlopen("/proc/self/cwd/driver.so")
        os.mkdir("elsewhere")
        run = host.examine("--bindings", f"../{log_of(host)}", cwd="elsewhere")
        expect_lines(run.stdout, "Bindings:", f"{os.getcwd()}/{CROSSED}")


def test_the_log_may_be_a_pipe():
    build()
    with logged_viewer() as host:
        host.dlopen("./driver.so")
        run = host.examine("--bindings", "/dev/stdin", input=Path(log_of(host)).read_text())
        expect_lines(run.stdout, "Bindings:", f"{os.getcwd()}/{CROSSED}")


require_tools("cc")
run_tests(globals())
