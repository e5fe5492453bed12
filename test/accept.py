#!/usr/bin/env python3
"""Tries --accept on live processes. clearing.py tries the ways in which a log holds a group back."""
import re

from harness import Host, expect_lines, library, require_tools, run_tests
from world import BOTH_COPIES, CODEC, DRIVER, RIVALS, build, log_of, logged_viewer, viewer

ZIPS = "libzip.so.1,libzip.so.2"


def expect_rivals(report, found, *titles):
    """Checks the summary's end, and the title of each group of rivals."""
    assert report.splitlines()[1].endswith(f", and found {found}."), report
    assert re.findall(rf"^\d+\. (.*{RIVALS}.*)", report, re.MULTILINE) == list(titles), report


def test_one_list_has_to_name_both_copies():
    build()
    with viewer(opens=DRIVER) as host:
        plain = host.report(1)
        expect_rivals(plain, "1 likely clash", f"HIGH: {RIVALS}")
        accepted = host.report(0, "--accept", BOTH_COPIES)
        expect_rivals(accepted, "0 likely clashes (1 accepted)", f"LOW: {RIVALS} (accepted)")
        assert host.report(0, "--accept", "libx.so,libcodec.so.2,libcodec.so.1") == accepted
        halves = "--accept", "libcodec.so.1,libx.so", "--accept", "libcodec.so.2,libx.so"
        assert host.report(1, *halves) == plain


def test_a_third_copy_is_never_hidden():
    build()
    for third in ["other/libcodec.so.3", "other/libcodec.so.1"]:
        library(third, CODEC)
        with viewer(opens=DRIVER) as host:
            host.dlopen(third)
            report = host.report(1, "--accept", BOTH_COPIES)
            expect_rivals(report, "1 likely clash", f"HIGH: {RIVALS}")
            assert report == host.report(1)


def test_another_clash_still_counts_until_it_is_accepted_too():
    build()
    for path in ZIPS.split(","):
        library(path, "int z(void) { return 0; }")
    with viewer(opens=DRIVER) as host:
        for path in ZIPS.split(","):
            host.dlopen(path)
        accepted = f"LOW: {RIVALS} (accepted)"
        report = host.report(1, "--accept", BOTH_COPIES)
        expect_rivals(report, "1 likely clash (1 accepted)", f"MEDIUM: {RIVALS}", accepted)
        expect_lines(report, f"1. MEDIUM: {RIVALS}", "[1] libzip.so.1")
        report = host.report(0, "--accept", BOTH_COPIES, "--accept", ZIPS)
        expect_rivals(report, "0 likely clashes (2 accepted)", accepted, accepted)


def test_a_crossed_group_is_never_accepted():
    build()
    with logged_viewer(opens=DRIVER) as host:
        report = host.report(1, "--bindings", log_of(host), "--accept", BOTH_COPIES)
        expect_rivals(report, "1 likely clash", f"CROSSED: {RIVALS}")


def test_a_name_need_not_be_utf8():
    paths = ["lib\udcff.so.1", "lib\udcff.so.2"]
    library(paths[0], CODEC)
    library(paths[1], CODEC, soname=False)
    with Host() as host:
        for path in paths:
            host.dlopen(path)
        assert host.examine("--accept", ",".join(paths)).returncode == 0
        assert host.examine("--accept", ",".join(paths).replace("\udcff", "\udcfe")).returncode == 1


require_tools("cc")
run_tests(globals())
