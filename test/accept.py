#!/usr/bin/env python3
"""Tries --accept on live processes."""
import re

from harness import Host, expect_lines, library, require_tools, run_tests

CODEC = "int f(void) { return 1; } int g(void) { return 2; }"
BUNDLED, SYSTEM = "app/libcodec.so.1", "sys/libcodec.so.2"
CODECS, ZIPS = "libcodec.so.1,libcodec.so.2", "libzip.so.1,libzip.so.2"
RIVALS = "rival versions of one library"


def viewer(env=None):
    """Starts a program that needs [1], and opens a driver that needs [2] and looks up its names."""
    library(BUNDLED, CODEC)
    library(SYSTEM, CODEC)
    driver = "int f(void), g(void); int draw(void) { return f() + g(); }"
    library("driver.so", driver, SYSTEM, "-Wl,-rpath,$ORIGIN/sys")
    host = Host(BUNDLED, "-Wl,-rpath,$ORIGIN/app", env=env)
    host.dlopen("driver.so")
    return host


def expect_rivals(report, found, *titles):
    """Checks the summary's end, and the title of each group of rivals."""
    assert report.splitlines()[1].endswith(f", and found {found}."), report
    assert re.findall(rf"^\d+\. (.*{RIVALS}.*)", report, re.MULTILINE) == list(titles), report


def test_one_list_has_to_name_both_copies():
    with viewer() as host:
        plain = host.report(1)
        expect_rivals(plain, "1 likely clash", f"HIGH: {RIVALS}")
        accepted = host.report(0, "--accept", CODECS)
        expect_rivals(accepted, "0 likely clashes (1 accepted)", f"LOW: {RIVALS} (accepted)")
        assert host.report(0, "--accept", "libx.so,libcodec.so.2,libcodec.so.1") == accepted
        halves = "--accept", "libcodec.so.1,libx.so", "--accept", "libcodec.so.2,libx.so"
        assert host.report(1, *halves) == plain


def test_a_third_copy_is_never_hidden():
    for third in ["other/libcodec.so.3", "other/libcodec.so.1"]:
        library(third, CODEC)
        with viewer() as host:
            host.dlopen(third)
            report = host.report(1, "--accept", CODECS)
            expect_rivals(report, "1 likely clash", f"HIGH: {RIVALS}")
            assert report == host.report(1)


def test_another_clash_still_counts_until_it_is_accepted_too():
    for path in ZIPS.split(","):
        library(path, "int z(void) { return 0; }")
    with viewer() as host:
        for path in ZIPS.split(","):
            host.dlopen(path)
        accepted = f"LOW: {RIVALS} (accepted)"
        report = host.report(1, "--accept", CODECS)
        expect_rivals(report, "1 likely clash (1 accepted)", f"MEDIUM: {RIVALS}", accepted)
        expect_lines(report, f"1. MEDIUM: {RIVALS}", "[1] libzip.so.1")
        report = host.report(0, "--accept", CODECS, "--accept", ZIPS)
        expect_rivals(report, "0 likely clashes (2 accepted)", accepted, accepted)


def test_a_crossed_group_is_never_accepted():
    with viewer(env={"LD_DEBUG": "bindings", "LD_DEBUG_OUTPUT": "run"}) as host:
        report = host.report(1, "--bindings", f"run.{host.pid}", "--accept", CODECS)
        expect_rivals(report, "1 likely clash", f"CROSSED: {RIVALS}")


def test_a_name_need_not_be_utf8():
    paths = ["lib\udcff.so.1", "lib\udcff.so.2"]
    library(paths[0], CODEC)
    library(paths[1], CODEC, soname=False)
    with Host() as host:
        for path in paths:
            host.dlopen(path)
        assert host.examine("--accept", ",".join(paths)).returncode == 0
        assert host.examine("--accept", ",".join(paths).replace("\udcff", "\udcfe")).returncode == 1


require_tools("cc")
run_tests(globals())
