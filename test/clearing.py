#!/usr/bin/env python3
"""Checks on live processes that a log only clears a group, or lets it be accepted, if its calls are
all known to be safe."""
import itertools
import os
import subprocess
from os import RTLD_GLOBAL, RTLD_LAZY, RTLD_NOW
from pathlib import Path

from harness import Host, library, require_tools, run_tests
from world import (
    BIND_NOW, BOTH_COPIES, BUNDLED, CALLER, DEEP, DRIVER, LOGGING, NOT_CLEARED, SYSTEM, build, expect_bindings,
    log_of, logged_viewer,
)

NUMBERED = "int f(void) { return N; }"  # So a call shows which copy it went to.
DRAWS_F = "int f(void); int draw(void) { return f(); }"
RELATIVE_PATH = {**BIND_NOW, "LD_LIBRARY_PATH": "app"}


def log_another_f(host, driver, by):
    """Puts a binding of f in the log that isn't the driver's own call, unless `by` is None."""
    if by == "dlsym":
        host.dlsym(driver, "f")
    if by == "dlmopen":
        host.dlmopen("./driver.so")


def test_only_ld_bind_now_shows_that_no_call_is_still_to_be_bound():
    build(NUMBERED, DRAWS_F)
    own, crossed = "driver.so => [2] (1): f", "driver.so => [1] instead of [2] (1): f"
    for env, mode, then, *expected in [
        ({}, RTLD_LAZY, "dlsym", 1, "HIGH", own, NOT_CLEARED),
        ({"LD_BIND_NOW": ""}, RTLD_LAZY, "dlsym", 1, "HIGH", own, NOT_CLEARED),
        ({}, RTLD_LAZY, "dlmopen", 1, "HIGH", own, NOT_CLEARED),
        ({}, DEEP, None, 1, "HIGH", own, NOT_CLEARED),
        (BIND_NOW, DEEP, None, 0, "BOUND APART", own),
        (BIND_NOW, RTLD_LAZY, "dlsym", 1, "CROSSED", crossed, own),
        ({}, RTLD_LAZY, None, 1, "HIGH", "driver.so not in the log (1): f"),
    ]:
        with logged_viewer(env=env) as host:
            log_another_f(host, host.dlopen("./driver.so", mode), by=then)
            expect_bindings(host, *expected)


def is_cleared(host):
    lists = [(), ("--accept", BOTH_COPIES)]
    codes = [host.examine("--bindings", log_of(host), *options).returncode for options in lists]
    assert set(codes) <= {0, 1}, codes
    return 0 in codes


def test_after_an_all_clear_nothing_is_left_to_bind_and_the_driver_gets_its_own_copy():
    """The process itself says what's right, by making the call."""
    either = [False, True]
    cleared = 0
    for table in "", "int (*ops[])(void) = {f};":
        build(NUMBERED, DRAWS_F + table)
        for case in itertools.product([{}, BIND_NOW], either, either, [RTLD_LAZY, DEEP], [None, "dlsym", "dlmopen"]):
            env, was_open_before, is_rival_first, mode, then = case
            with Host(env={**LOGGING, **env}) as host:
                if was_open_before:
                    host.dlclose(host.dlopen("./driver.so"))
                if is_rival_first:
                    host.dlopen(f"./{BUNDLED}", RTLD_NOW | RTLD_GLOBAL)
                driver = host.dlopen("./driver.so", mode)
                if not is_rival_first:
                    host.dlopen(f"./{BUNDLED}", RTLD_NOW | RTLD_GLOBAL)
                log_another_f(host, driver, by=then)
                if is_cleared(host):
                    cleared += 1
                    log = Path(log_of(host))
                    bound = log.read_text().count("`f'")
                    assert host.call(driver, "draw") == 2, (table, case)
                    assert log.read_text().count("`f'") == bound, (table, case)
    assert cleared >= 24, cleared  # Deep binding with LD_BIND_NOW is always safe.


def test_an_asker_with_no_own_copy_keeps_a_group_from_being_cleared():
    build()
    library("loose.so", CALLER)
    with logged_viewer() as host:
        host.dlopen("./driver.so", DEEP)
        host.dlopen("./loose.so")
        lines = "driver.so => [2] (2): f, g", "loose.so => [1] (2): f, g"
        expect_bindings(host, 1, "HIGH", *lines, is_held_back_if_listed=True)


def build_with_a_static(*flags):
    """Only g has no tag."""
    Path("codec.cc").write_text("""
        inline int &version() { static int v = N; return v; }
        extern "C" int f() { return version(); }
        extern "C" int g() { return N; }
    """)
    for number, path in (1, BUNDLED), (2, SYSTEM):
        Path("tags.map").write_text(f"V{number} {{ global: f; _Z*; }};")
        Path(path).parent.mkdir(exist_ok=True)
        linking = f"-Wl,--version-script=tags.map,-soname,libcodec.so.{number}"
        command = ["g++", "-O2", "-shared", "-fPIC", f"-DN={number}", linking, *flags]
        subprocess.run([*command, "-o", path, "codec.cc"], check=True)
    driver = "int f(void), g(void); int draw(void) { return 10 * f() + g(); }"
    library(DRIVER, driver, SYSTEM, "-Wl,-rpath,$ORIGIN/sys")


def test_a_unique_symbol_is_shared_whatever_its_tags():
    own, crossed = "driver.so => [2] (1): g", f"{SYSTEM} => [1] instead of [2] (1): _ZZ7versionvE1v"
    for flags, value, *expected in [
        ([], 12, 1, "CROSSED", crossed, own),
        (["-fno-gnu-unique"], 22, 0, "BOUND APART", own),
    ]:
        build_with_a_static(*flags)
        with logged_viewer(env=RELATIVE_PATH) as host:
            driver = host.dlopen(DRIVER, DEEP)
            assert host.call(driver, "draw") == value
            expect_bindings(host, *expected)


def test_a_chdir_does_not_hide_a_shared_unique_symbol():
    own, lost = "driver.so => [2] (1): g", f"{SYSTEM} => {BUNDLED} (1): _ZZ7versionvE1v"
    for flags, *expected in [([], 1, "HIGH", own, lost), (["-fno-gnu-unique"], 0, "BOUND APART", own)]:
        build_with_a_static(*flags)
        with logged_viewer(env=RELATIVE_PATH) as host:
            host.dlopen(DRIVER, DEEP)
            host.chdir("/")
            expect_bindings(host, *expected)


def expect_only_accepted_without_the_log(host, *lines):
    expect_bindings(host, 1, "HIGH", *lines)
    assert "(1 accepted)" in host.report(0, "--accept", BOTH_COPIES)


def test_a_crossed_group_is_not_accepted_after_a_chdir():
    build(NUMBERED, DRAWS_F)
    with logged_viewer(env=RELATIVE_PATH) as host:
        host.dlopen(DRIVER)
        expect_bindings(host, 1, "CROSSED", "driver.so => [1] instead of [2] (1): f")
        host.chdir("/")
        expect_only_accepted_without_the_log(host, "driver.so => app/libcodec.so.1 (1): f")


def test_a_crossed_group_is_not_accepted_after_a_new_release():
    build(NUMBERED, DRAWS_F)
    library("next/libcodec.so.1", "int f(void) { return 3; }")
    with logged_viewer(env={**BIND_NOW, "LD_LIBRARY_PATH": "current"}) as host:
        host.dlopen(DRIVER)
        os.remove("current")
        os.symlink("next", "current")
        expect_only_accepted_without_the_log(host, "driver.so => current/libcodec.so.1 (1): f")


def test_a_group_is_not_accepted_while_the_program_has_a_copy_of_its_variable():
    build("int level = N;", "extern int level; int draw(void) { return level; }")
    Path("use.c").write_text("extern int level; int use(void) { return level; }")
    with logged_viewer("use.c", "-no-pie", "-fno-pic", env=BIND_NOW) as host:
        driver = host.dlopen(DRIVER)
        assert host.call(driver, "draw") == 1
        expect_only_accepted_without_the_log(host, "driver.so => host (1): level", "host => [1] (1): level")


require_tools("cc", "g++")
run_tests(globals())
