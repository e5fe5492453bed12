#!/usr/bin/env python3
"""Checks on live processes which files and names make up a group, and its rank without a log."""
import os
import re
from pathlib import Path

from harness import Host, expect_lines, library, require_tools, run_tests
from world import BUNDLED, DRIVER, SELF_CALLING, SYSTEM, build, expect_no_shared_f, viewer


def test_libraries_that_bind_their_own_names_rank_lower():
    build(SELF_CALLING, driver="", flags=["-Wl,-Bsymbolic"])
    with viewer(opens=DRIVER) as host:
        expect_lines(host.report(1), "1. MEDIUM: rival versions of one library")


def test_version_tags():
    build(SELF_CALLING, driver="", tags=("V1", "V2"))
    with viewer(opens=DRIVER) as host:
        expect_lines(host.report(0), "Kept apart by version tags (2):", "f in [1]@V1 [2]@V2")
    build(SELF_CALLING, driver="", tags=("V1", "V1"))
    with viewer(opens=DRIVER) as host:
        expect_lines(host.report(1), "Could collide (2):", "f in [1]@V1 [2]@V1, looked up")
    build(SELF_CALLING, driver="", tags=(None, "V2"))
    with viewer(opens=DRIVER) as host:
        expect_lines(host.report(1), "Could collide (2):", "f in [1] [2]@V2, looked up")


def test_a_lookup_only_counts_if_both_rivals_could_answer_it():
    function = "int f(void) { return 1; }"
    for tags, asked, rank, line in [
        (("V1", "V1"), "V2", "MEDIUM", "f in [1]@V1 [2]@V1"),
        (("V1", "V1"), "V1", "HIGH", "f in [1]@V1 [2]@V1, looked up"),
        (("V1", "V1"), None, "HIGH", "f in [1]@V1 [2]@V1, looked up"),
        ((None, "V2"), "V2", "HIGH", "f in [1] [2]@V2, looked up"),
    ]:
        library(BUNDLED, function, tag=tags[0])
        library(SYSTEM, function, tag=tags[1])
        library("libother.so", function, tag="V2")
        linked_with = {"V1": [BUNDLED], "V2": ["libother.so"], None: []}[asked]
        library("driver.so", "int f(void); int draw(void) { return f(); }", *linked_with)
        with Host(BUNDLED, SYSTEM, "libother.so", env={"LD_LIBRARY_PATH": "app:sys:."}) as host:
            host.dlopen("driver.so")
            groups = re.split(r"\n\d+\. ", host.report(1))
        [rivals] = [group for group in groups if "rival versions" in group]
        expect_lines(rivals, f"{rank}: rival versions of one library")
        expect_lines(rivals, "Could collide (1):", line)


def test_a_file_looks_up_its_own_export_by_its_tag():
    library(BUNDLED, SELF_CALLING, "-Wl,-Bsymbolic", tag="V1")
    library(SYSTEM, SELF_CALLING, "-Wl,-Bsymbolic", tag="V1")
    library("libother.so", SELF_CALLING, tag="V2")
    with Host(BUNDLED, SYSTEM, "libother.so", env={"LD_LIBRARY_PATH": "app:sys:."}) as host:
        expect_lines(host.report(1), "1. MEDIUM: rival versions of one library")


def test_one_file_under_several_names_counts_once():
    library(BUNDLED, SELF_CALLING)
    os.link(BUNDLED, "libcodec.so.9")
    with Host() as host:
        host.dlopen(BUNDLED)
        host.dlmopen("libcodec.so.9")  # This loads the C library again too.
        assert "libcodec.so.9" in Path(f"/proc/{host.pid}/maps").read_text()
        expect_no_shared_f(host.report(0))


def test_a_rival_under_two_names_is_listed_once_with_both():
    build("int f(void) { return N; }", driver="int f(void); int draw(void) { return f(); }")
    os.link(BUNDLED, "alias.so")
    with viewer(opens=DRIVER) as host:
        host.dlmopen("alias.so")
        report = host.report(1)

    expect_lines(report, "1. HIGH: rival versions of one library")
    first, second = re.findall(r"\n  \[\d+\] (.*)", report.partition("Could collide")[0])
    [other] = {BUNDLED, "alias.so"} - {first}
    assert second == SYSTEM, report
    expect_lines(report, f"[1] {first}", "soname libcodec.so.1, 1 export", f"also mapped as {other}")


def test_what_is_not_a_loaded_library_is_ignored():
    library(BUNDLED, SELF_CALLING)
    library(SYSTEM, SELF_CALLING)
    with Host() as host:
        host.dlopen(BUNDLED)
        host.map(SYSTEM, as_if_loaded=False)
        report = host.report(0, "--all")
        expect_no_shared_f(report)
        assert "stdout" not in report, report


def test_a_library_that_is_linked_into_the_program():
    source = "".join(f"int codec_{number}(void) {{ return 0; }}" for number in range(5))
    Path("codec.c").write_text(source)
    library(SYSTEM, source)
    with Host("codec.c", "-rdynamic", "-no-pie") as host:
        host.dlopen(SYSTEM)
        expect_lines(host.report(1), "1. MEDIUM: rival versions of one library", "[1] host")


def test_a_program_that_uses_a_tagged_label_with_no_size():
    library(BUNDLED, 'asm(".data; .globl mark; .type mark, %object; mark: .byte 0");', tag="V1")
    Path("use.c").write_text("extern char mark[]; char *use(void) { return mark; }")
    with viewer("use.c", "-no-pie", "-fno-pic") as host:
        assert "LEFT OUT" not in host.report(0)


require_tools("cc")
run_tests(globals())
