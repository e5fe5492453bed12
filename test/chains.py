#!/usr/bin/env python3
"""Checks the chain behind each copy on live processes. loader.py does so on drawn layouts."""
import os
import shutil

from harness import LOADER, Host, expect_lines, library, require_tools, run_tests
from world import BUNDLED, SELF_CALLING, SYSTEM, build, viewer


def test_rivals_and_their_chains():
    build(SELF_CALLING)
    library("sys/libgpu.so", "", SYSTEM, "-Wl,-rpath,$ORIGIN")
    library("sys/driver.so", "", "sys/libgpu.so", "-Wl,-rpath,$ORIGIN")
    with viewer(opens="sys/driver.so") as host:
        expect_lines(
            host.report(1),
            "1. HIGH: rival versions of one library",
            f"[1] {BUNDLED}",
            "soname libcodec.so.1, 2 exports",
            "from host (the program)",
            "needs libcodec.so.1 => this file",
            f"[2] {SYSTEM}",
            "soname libcodec.so.2, 2 exports",
            "from sys/driver.so (probably opened with dlopen)",
            "needs libgpu.so => sys/libgpu.so",
            "needs libcodec.so.2 => this file",
            "Could collide (2):",
            "f in [1] [2], looked up",
            "g in [1] [2]",
        )


def test_only_three_other_askers_are_shown_unless_all_is_given():
    build("int f(void) { return N; }", driver="")
    plugins = [f"{letter}.so" for letter in "abcdef"]
    for number, path in enumerate(plugins):
        library(path, f"int f(void); int draw{number}(void) {{ return f(); }}", SYSTEM, "-Wl,-rpath,$ORIGIN/sys")

    chain = ["from a.so (probably opened with dlopen)", "needs libcodec.so.2 => this file"]
    others = [f"also asked for by {path}" for path in plugins[1:]]
    with viewer() as host:
        for path in plugins:
            host.dlopen(path)
        report = host.report(1)
        expect_lines(report, "1. HIGH: rival versions of one library")
        expect_lines(report, *chain, *others[:3], "... and 2 more, which --all lists", "Could collide (1):")
        whole = host.report(1, "-a")
        expect_lines(whole, *chain, *others, "Could collide (1):")
        assert whole == host.report(1, "--all")


def test_the_loader_is_there_to_start_the_program():
    library("libprofile.so", "int _dl_mcount;")  # The loader exports that too, so they make a group.
    with Host(f"-Wl,--dynamic-linker={LOADER}") as host:
        host.dlopen("libprofile.so")
        report = host.report(0, "--all")
        entry = report.partition(f"] {os.path.realpath(LOADER)}\n")[2].partition("\n\n")[0]
        expect_lines(entry, "from host (the program)", f"is started by {LOADER} => this file")


def test_odd_names_and_equal_sonames():
    library(BUNDLED, SELF_CALLING)
    odd = os.fsdecode(b"odd \xff\nname (deleted)")
    shutil.copy(BUNDLED, odd)
    with Host(BUNDLED, env={"LD_LIBRARY_PATH": "app"}) as host:
        host.dlopen(odd)
        expect_lines(
            host.report(1),
            "needs libcodec.so.1 => this file (a guess)",
            "[2] odd \ufffd\\012name (deleted)",
            "soname libcodec.so.1, 2 exports",
            "probably opened with dlopen",
        )


def test_a_preload_and_a_link_to_a_file_with_no_soname():
    library(BUNDLED, SELF_CALLING, soname=False)
    library(SYSTEM, SELF_CALLING)
    os.symlink("libcodec.so.1", "app/libalias.so")
    with Host("-Lapp", "-lalias", "-Wl,-rpath,$ORIGIN/app", env={"LD_PRELOAD": SYSTEM}) as host:
        report = host.report(1)
        expect_lines(report, "from host (the program)", "needs libalias.so => this file")
        expect_lines(report, "from host (the program)", f"preloads {SYSTEM} => this file")


def test_a_new_release_is_not_said_to_have_come_with_the_program():
    for release in "old", "new":
        library(f"{release}/libcodec.so.1", SELF_CALLING)
    os.symlink("old", "current")
    with Host("old/libcodec.so.1", "-Wl,-rpath,$ORIGIN/current") as host:
        os.remove("current")
        os.symlink("new", "current")
        host.dlopen("new/libcodec.so.1")
        expect_lines(host.report(1), "needs libcodec.so.1 => this file (a guess)")


def test_a_copy_in_another_namespace_may_be_the_answer():
    library(BUNDLED, SELF_CALLING)
    library("sys/libcodec.so.1", SELF_CALLING)
    library("sys/libgpu.so", "", BUNDLED)
    library("sys/driver.so", "", "sys/libgpu.so", "-Wl,--disable-new-dtags,-rpath,$ORIGIN")
    with viewer() as host:
        host.dlmopen("sys/driver.so")
        expect_lines(host.report(1), "also asked for by sys/libgpu.so (a guess)")


require_tools("cc")
run_tests(globals())
