#!/usr/bin/env python3
"""Checks the chain behind each copy on live processes. loader.py does so on drawn layouts."""
import os
import shutil

from harness import Host, expect_lines, library, require_tools, run_tests
from world import BUNDLED, SELF_CALLING, SYSTEM, build, viewer


def test_rivals_and_their_chains():
    build(SELF_CALLING)
    library("sys/libgpu.so", "", SYSTEM, "-Wl,-rpath,$ORIGIN")
    library("sys/driver.so", "", "sys/libgpu.so", "-Wl,-rpath,$ORIGIN")
    with viewer(opens="sys/driver.so") as host:
        expect_lines(
            host.report(1),
            "1. HIGH: rival versions of one library",
            f"[1] {BUNDLED}",
            "soname libcodec.so.1, 2 exports",
            "from host (the program)",
            "needs libcodec.so.1 => this file",
            f"[2] {SYSTEM}",
            "soname libcodec.so.2, 2 exports",
            "from sys/driver.so (probably opened with dlopen)",
            "needs libgpu.so => sys/libgpu.so",
            "needs libcodec.so.2 => this file",
            "Could collide (2):",
            "f in [1] [2], looked up",
            "g in [1] [2]",
        )


def test_odd_names_and_equal_sonames():
    library(BUNDLED, SELF_CALLING)
    odd = os.fsdecode(b"odd \xff\nname (deleted)")
    shutil.copy(BUNDLED, odd)
    with Host(BUNDLED, env={"LD_LIBRARY_PATH": "app"}) as host:
        host.dlopen(odd)
        expect_lines(
            host.report(1),
            "needs libcodec.so.1 => this file (a guess)",
            "[2] odd \ufffd\\012name (deleted)",
            "soname libcodec.so.1, 2 exports",
            "probably opened with dlopen",
        )


def test_a_preload_and_a_link_to_a_file_with_no_soname():
    library(BUNDLED, SELF_CALLING, soname=False)
    library(SYSTEM, SELF_CALLING)
    os.symlink("libcodec.so.1", "app/libalias.so")
    with Host("-Lapp", "-lalias", "-Wl,-rpath,$ORIGIN/app", env={"LD_PRELOAD": SYSTEM}) as host:
        report = host.report(1)
        expect_lines(report, "from host (the program)", "needs libalias.so => this file")
        expect_lines(report, "from host (the program)", f"preloads {SYSTEM} => this file")


def test_a_new_release_is_not_said_to_have_come_with_the_program():
    for release in "old", "new":
        library(f"{release}/libcodec.so.1", SELF_CALLING)
    os.symlink("old", "current")
    with Host("old/libcodec.so.1", "-Wl,-rpath,$ORIGIN/current") as host:
        os.remove("current")
        os.symlink("new", "current")
        host.dlopen("new/libcodec.so.1")
        expect_lines(host.report(1), "needs libcodec.so.1 => this file (a guess)")


def test_a_copy_in_another_namespace_may_be_the_answer():
    library(BUNDLED, SELF_CALLING)
    library("sys/libcodec.so.1", SELF_CALLING)
    library("sys/libgpu.so", "", BUNDLED)
    library("sys/driver.so", "", "sys/libgpu.so", "-Wl,--disable-new-dtags,-rpath,$ORIGIN")
    with viewer() as host:
        host.dlmopen("sys/driver.so")
        expect_lines(host.report(1), "also asked for by sys/libgpu.so (a guess)")


require_tools("cc")
run_tests(globals())
