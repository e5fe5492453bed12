#!/usr/bin/env python3
"""Tries --bindings on live processes, with the logs that the real loader writes for them."""
import os
from os import RTLD_DEEPBIND, RTLD_GLOBAL, RTLD_LAZY, RTLD_NOW
from pathlib import Path

from harness import LOADER, Host, expect_lines, expect_paragraph, library, require_tools, run_tests

CODEC = "int f(void) { return 1; } int g(void) { return 2; }"
CALLER = "int f(void), g(void); int call_f(void) { return f(); } int call_g(void) { return g(); }"
BUNDLED, SYSTEM = "app/libcodec.so.1", "sys/libcodec.so.2"
DEEP = RTLD_NOW | RTLD_DEEPBIND
BIND_NOW = {"LD_BIND_NOW": "1"}
CROSSED, APART = "driver.so => [1] instead of [2] (2): f, g", "driver.so => [2] (2): f, g"


def viewer(*flags, system=SYSTEM, source=CODEC, tag=None, env={}, **start):
    """Starts a program that reaches [1] by a relative path and a link. driver.so needs [2]."""
    library(BUNDLED, CODEC, tag=tag)
    library(system, source, tag=tag)
    library("driver.so", CALLER, system, "-Wl,-z,lazy,-rpath,$ORIGIN/sys")
    library("loose.so", CALLER)
    if not os.path.exists("link"):
        os.symlink("app", "link")
    env = {"LD_DEBUG": "bindings", "LD_DEBUG_OUTPUT": "run", **env}
    return Host(*flags, BUNDLED, "-Wl,-rpath,link", env=env, **start)


def log_of(host):
    return f"run.{host.pid}"


def expect_bindings(host, exit_code, rank, *lines):
    """Checks the rivals' rank and their whole paragraph, and returns the report."""
    report = host.report(exit_code, "--bindings", log_of(host))
    expect_lines(report, f"1. {rank}: rival versions of one library")
    expect_paragraph(report, *lines)
    assert f"found {exit_code} likely clash" in report, report
    return report


def test_deep_binding_or_a_namespace_clears_a_crossed_driver():
    for mode, is_in_namespace, exit_code, rank, lines in [
        (RTLD_NOW, False, 1, "CROSSED", [CROSSED]),
        (DEEP, False, 0, "BOUND APART", [APART]),
        (None, True, 0, "BOUND APART", [APART]),
        (RTLD_NOW, True, 1, "CROSSED", [CROSSED, APART]),
    ]:
        with viewer(env=BIND_NOW) as host:
            if mode:
                host.dlopen("./driver.so", mode)
            if is_in_namespace:
                host.dlmopen("./driver.so")
            report = expect_bindings(host, exit_code, rank, *lines)
            expect_lines(report, "needs libcodec.so.2 => this file")
            plain = host.report(1)
            assert "\n1. HIGH: " in plain and "Bindings" not in plain, plain


def test_a_lazy_call_only_counts_once_this_process_has_made_it():
    with viewer() as host:
        driver = host.dlopen("./driver.so", RTLD_LAZY | RTLD_GLOBAL)
        expect_bindings(host, 1, "HIGH", "driver.so not in the log (2): f, g")
        host.call(driver, "call_f")
        host.call_in_child(driver, "call_g")
        assert "symbol `g'" in Path(log_of(host)).read_text()
        lines = "driver.so => [1] instead of [2] (1): f", "driver.so not in the log (1): g"
        expect_bindings(host, 1, "CROSSED", *lines)

    with viewer() as later:
        run = later.examine("--bindings", log_of(host))
        assert (run.returncode, run.stdout) == (2, "") and log_of(host) in run.stderr, run


def test_an_asker_with_no_own_copy_keeps_a_group_from_being_cleared():
    with viewer() as host:
        host.dlopen("./driver.so", DEEP)
        host.dlopen("./loose.so")
        expect_bindings(host, 1, "HIGH", APART, "loose.so => [1] (2): f, g")


def test_a_copy_can_miss_itself():
    with viewer(source=CODEC.replace("return 2", "return f()")) as host:
        host.dlopen(f"./{SYSTEM}")
        expect_bindings(host, 1, "CROSSED", f"{SYSTEM} => [1] instead of [2] (1): f")


def test_a_deleted_asker_keeps_the_logs_spelling():
    with viewer() as host:
        host.dlopen("./driver.so")
        os.remove("driver.so")
        report = expect_bindings(host, 1, "MEDIUM", "./driver.so => [1] (2): f, g")
        assert "driver.so (deleted)" in report.split("\nLEFT OUT: ")[1]


def test_copies_with_one_name_leave_a_guess():
    with viewer(system="sys/libcodec.so.1") as host:
        host.dlmopen("./driver.so")
        expect_bindings(host, 1, "HIGH", f"{APART} (a guess)")


def test_the_logs_tags_are_those_of_the_lookups():
    with viewer(tag="V1", env=BIND_NOW) as host:
        host.dlopen("./driver.so", DEEP)
        expect_bindings(host, 0, "BOUND APART", APART)


def test_a_driver_from_before_the_tags_can_miss_a_name_that_they_keep_apart():
    library(SYSTEM, CODEC)
    library("driver.so", "int g(void); int draw(void) { return g(); }", SYSTEM, "-Wl,-rpath,$ORIGIN/sys")
    for path, tag, source in [(BUNDLED, "V1", CODEC.replace("return 2", "return f()")), (SYSTEM, "V2", CODEC)]:
        Path("tags.map").write_text(f"{tag} {{ global: g; }};")
        library(path, source, "-Wl,--version-script=tags.map")

    env = {"LD_DEBUG": "bindings", "LD_DEBUG_OUTPUT": "run", "LD_BIND_NOW": "1"}
    with Host(BUNDLED, "-Wl,-rpath,app", env=env) as host:
        host.dlopen("./driver.so")
        lines = "driver.so => [1] instead of [2] (1): g", f"{BUNDLED} => [1] (1): f"
        report = expect_bindings(host, 1, "CROSSED", *lines)
        expect_lines(report, "Kept apart by version tags (1):", "g in [1]@V1 [2]@V2")


def test_the_program_under_any_name():
    Path("caller.c").write_text(CALLER)
    for executable, argv in [
        ("./host", ["viewer"]),
        ("./host", ["./host"]),
        (LOADER, [LOADER, "./host"]),
        (LOADER, [LOADER, "--argv0", "viewer", "./host"]),
    ]:
        with viewer("caller.c", env=BIND_NOW, argv=argv, executable=executable) as host:
            host.dlopen(SYSTEM)
            expect_bindings(host, 0, "BOUND APART", "host => [1] (2): f, g")


def test_a_path_through_the_processs_own_folder():
    with viewer() as host:
        host.dlopen("/proc/self/cwd/driver.so")
        os.mkdir("elsewhere")
        run = host.examine("--bindings", f"../{log_of(host)}", cwd="elsewhere")
        expect_lines(run.stdout, "Bindings:", f"{os.getcwd()}/{CROSSED}")


def test_the_log_may_be_a_pipe():
    with viewer() as host:
        host.dlopen("./driver.so")
        run = host.examine("--bindings", "/dev/stdin", input=Path(log_of(host)).read_text())
        expect_lines(run.stdout, "Bindings:", f"{os.getcwd()}/{CROSSED}")


require_tools("cc")
run_tests(globals())
