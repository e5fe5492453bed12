#!/usr/bin/env python3
"""Tries each of the spec's rules on a live process, with the real kernel, linker and loader."""
import os
import random
import re
import shutil
import subprocess
import time
from pathlib import Path

from harness import LOADER, Host, can_trust_new_files, expect_lines, let_clock_tick, library, require_tools, run_tests
from world import BUNDLED, DRIVER, SELF_CALLING, SYSTEM, build, expect_no_shared_f, viewer

UNRELATED = "int p(void) { return 1; } int q(void) { return p(); }"
CHANGED = "it has changed on disk since the process started"


def expect_left_out(host, name, reason):
    report = host.report(3)
    expect_lines(report, name, reason)
    expect_no_shared_f(report)


def test_rivals_and_their_chains():
    build(SELF_CALLING)
    library("sys/libgpu.so", "", SYSTEM, "-Wl,-rpath,$ORIGIN")
    library("sys/driver.so", "", "sys/libgpu.so", "-Wl,-rpath,$ORIGIN")
    with viewer(opens="sys/driver.so") as host:
        expect_lines(
            host.report(1),
            "1. HIGH: rival versions of one library",
            f"[1] {BUNDLED}",
            "soname libcodec.so.1, 2 exports",
            "from host (the program)",
            "needs libcodec.so.1 => this file",
            f"[2] {SYSTEM}",
            "soname libcodec.so.2, 2 exports",
            "from sys/driver.so (probably opened with dlopen)",
            "needs libgpu.so => sys/libgpu.so",
            "needs libcodec.so.2 => this file",
            "Could collide (2):",
            "f in [1] [2], looked up",
            "g in [1] [2]",
        )


def test_libraries_that_bind_their_own_names_rank_lower():
    build(SELF_CALLING, driver="", flags=["-Wl,-Bsymbolic"])
    with viewer(opens=DRIVER) as host:
        expect_lines(host.report(1), "1. MEDIUM: rival versions of one library")


def test_version_tags():
    build(SELF_CALLING, driver="", tags=("V1", "V2"))
    with viewer(opens=DRIVER) as host:
        expect_lines(host.report(0), "Kept apart by version tags (2):", "f in [1]@V1 [2]@V2")
    build(SELF_CALLING, driver="", tags=("V1", "V1"))
    with viewer(opens=DRIVER) as host:
        expect_lines(host.report(1), "Could collide (2):", "f in [1]@V1 [2]@V1, looked up")
    build(SELF_CALLING, driver="", tags=(None, "V2"))
    with viewer(opens=DRIVER) as host:
        expect_lines(host.report(1), "Could collide (2):", "f in [1] [2]@V2, looked up")


def test_a_lookup_only_counts_if_both_rivals_could_answer_it():
    function = "int f(void) { return 1; }"
    for tags, asked, rank, line in [
        (("V1", "V1"), "V2", "MEDIUM", "f in [1]@V1 [2]@V1"),
        (("V1", "V1"), "V1", "HIGH", "f in [1]@V1 [2]@V1, looked up"),
        (("V1", "V1"), None, "HIGH", "f in [1]@V1 [2]@V1, looked up"),
        ((None, "V2"), "V2", "HIGH", "f in [1] [2]@V2, looked up"),
    ]:
        library(BUNDLED, function, tag=tags[0])
        library(SYSTEM, function, tag=tags[1])
        library("libother.so", function, tag="V2")
        linked_with = {"V1": [BUNDLED], "V2": ["libother.so"], None: []}[asked]
        library("driver.so", "int f(void); int draw(void) { return f(); }", *linked_with)
        with Host(BUNDLED, SYSTEM, "libother.so", env={"LD_LIBRARY_PATH": "app:sys:."}) as host:
            host.dlopen("driver.so")
            groups = re.split(r"\n\d+\. ", host.report(1))
        [rivals] = [group for group in groups if "rival versions" in group]
        expect_lines(rivals, f"{rank}: rival versions of one library")
        expect_lines(rivals, "Could collide (1):", line)


def test_a_file_looks_up_its_own_export_by_its_tag():
    library(BUNDLED, SELF_CALLING, "-Wl,-Bsymbolic", tag="V1")
    library(SYSTEM, SELF_CALLING, "-Wl,-Bsymbolic", tag="V1")
    library("libother.so", SELF_CALLING, tag="V2")
    with Host(BUNDLED, SYSTEM, "libother.so", env={"LD_LIBRARY_PATH": "app:sys:."}) as host:
        expect_lines(host.report(1), "1. MEDIUM: rival versions of one library")


def test_one_file_under_several_names_counts_once():
    library(BUNDLED, SELF_CALLING)
    os.link(BUNDLED, "libcodec.so.9")
    with Host() as host:
        host.dlopen(BUNDLED)
        host.dlmopen("libcodec.so.9")  # This loads the C library again too.
        assert "libcodec.so.9" in Path(f"/proc/{host.pid}/maps").read_text()
        expect_no_shared_f(host.report(0))


def test_what_is_not_a_loaded_library_is_ignored():
    library(BUNDLED, SELF_CALLING)
    library(SYSTEM, SELF_CALLING)
    with Host() as host:
        host.dlopen(BUNDLED)
        host.map(SYSTEM, as_if_loaded=False)
        report = host.report(0, "--all")
        expect_no_shared_f(report)
        assert "stdout" not in report, report


def test_a_replaced_or_deleted_file_is_not_evidence():
    build(SELF_CALLING, driver="")
    with viewer(opens=DRIVER) as host:
        shutil.copy(BUNDLED, "new")
        os.rename("new", SYSTEM)
        name = f"{SYSTEM} (deleted)"
        expect_left_out(host, name, "another file has taken its place on disk")
        os.rename(SYSTEM, name)
        expect_left_out(host, name, "another file has taken its place on disk")
        os.remove(name)
        expect_left_out(host, name, "it's no longer on disk")
        os.mkfifo(SYSTEM)
        expect_left_out(host, name, "another file has taken its place on disk")


def test_a_file_that_is_copied_over_is_not_evidence():
    build(SELF_CALLING, driver="")
    with viewer(opens=DRIVER) as host:
        shutil.copy2(BUNDLED, SYSTEM)  # This keeps the inode, and sets an old date.
        expect_left_out(host, SYSTEM, "it has been overwritten since it was loaded")


def patch(path, source):
    """Writes over a file without truncating it, so the process keeps its relocated pages."""
    with open(path, "r+b") as file:
        file.write(Path(source).read_bytes())


def test_a_file_that_is_patched_is_not_evidence():
    build(SELF_CALLING, driver="")
    with viewer(opens=DRIVER) as host:
        let_clock_tick()
        patch(SYSTEM, BUNDLED)
        expect_left_out(host, SYSTEM, CHANGED)


def test_a_file_that_is_patched_and_backdated_is_not_evidence():
    library(BUNDLED, SELF_CALLING)
    library(SYSTEM, UNRELATED)
    let_clock_tick()
    with Host() as host:
        host.dlopen(BUNDLED)
        host.dlopen(SYSTEM)
        assert SYSTEM not in host.report(0)
        let_clock_tick()
        dates = os.stat(SYSTEM)
        patch(SYSTEM, BUNDLED)
        os.utime(SYSTEM, ns=(dates.st_atime_ns, dates.st_mtime_ns))
        expect_left_out(host, SYSTEM, CHANGED)
        Path(SYSTEM).read_bytes()
        expect_left_out(host, SYSTEM, CHANGED)


def unpack_and_load(host, source):
    let_clock_tick()
    library(SYSTEM, source)
    host.dlopen(BUNDLED)
    host.dlopen(SYSTEM)


def expect_unsure(host):
    """Checks that no clash is found, and that the unpacked library keeps the exit code from 0."""
    if not can_trust_new_files():
        return expect_left_out(host, SYSTEM, CHANGED)
    report = host.report(3)
    assert "found 0 likely clashes" in report and "LEFT OUT" not in report, report
    assert SYSTEM in report.split("\nUNSURE: ")[1]


def test_a_rewrite_that_hides_a_clash_is_no_all_clear():
    library(BUNDLED, SELF_CALLING)
    library("other.so", UNRELATED)
    with Host() as host:
        unpack_and_load(host, SELF_CALLING)
        patch(SYSTEM, "other.so")
        Path(SYSTEM).read_bytes()
        expect_unsure(host)


def test_an_unpacked_library_that_loses_its_header_is_not_taken_for_data():
    library(BUNDLED, SELF_CALLING)
    Path("junk").write_text("junk")
    with Host() as host:
        unpack_and_load(host, SELF_CALLING)
        patch(SYSTEM, "junk")
        Path(SYSTEM).read_bytes()
        expect_left_out(host, SYSTEM, CHANGED)


def test_no_rewrite_of_an_unpacked_rival_gives_an_all_clear():
    library(BUNDLED, SELF_CALLING)
    with Host() as host:
        unpack_and_load(host, SELF_CALLING)
        original = Path(SYSTEM).read_bytes()
        for at in [*range(64), *random.Random(0).sample(range(64, 2048), 64)]:
            Path("damaged").write_bytes(original[:at] + bytes([original[at] ^ 3]) + original[at + 1:])
            patch(SYSTEM, "damaged")
            Path(SYSTEM).read_bytes()
            run = host.examine()
            assert run.returncode in (1, 3) and f"\n  {os.path.abspath(SYSTEM)}\n" in run.stdout, (at, run)


def test_new_data_is_not_taken_for_a_rewritten_library():
    with Host() as host:
        let_clock_tick()
        Path("data").write_text("data " * 1000)
        host.map("data", as_if_loaded=True)
        host.report(0 if can_trust_new_files() else 3)


def test_an_unpacked_library_with_no_rival_is_no_all_clear():
    library(BUNDLED, SELF_CALLING)
    with Host() as host:
        unpack_and_load(host, UNRELATED)
        expect_unsure(host)


def test_a_library_that_is_unpacked_while_the_process_runs_is_evidence():
    library(BUNDLED, SELF_CALLING)
    with Host() as host:
        unpack_and_load(host, SELF_CALLING)
        if can_trust_new_files():
            report = host.report(1)
            expect_lines(report, "1. HIGH: rival versions of one library", f"[1] {BUNDLED}")
            expect_lines(report, f"[2] {SYSTEM} (unsure)")
            expect_lines(report, "f in [1] [2], looked up")
            assert SYSTEM in report.split("\nUNSURE: ")[1]
        else:
            expect_left_out(host, SYSTEM, CHANGED)


def test_an_unpacked_library_that_is_patched_is_not_evidence():
    library(BUNDLED, SELF_CALLING)
    with Host() as host:
        unpack_and_load(host, UNRELATED)
        let_clock_tick()
        patch(SYSTEM, BUNDLED)
        expect_left_out(host, SYSTEM, CHANGED)
        expect_left_out(host, SYSTEM, CHANGED)  # The first look mustn't have counted as a read.


def test_a_library_that_is_linked_into_the_program():
    source = "".join(f"int codec_{number}(void) {{ return 0; }}" for number in range(5))
    Path("codec.c").write_text(source)
    library(SYSTEM, source)
    with Host("codec.c", "-rdynamic", "-no-pie") as host:
        host.dlopen(SYSTEM)
        expect_lines(host.report(1), "1. MEDIUM: rival versions of one library", "[1] host")


def test_a_program_that_uses_a_tagged_label_with_no_size():
    library(BUNDLED, 'asm(".data; .globl mark; .type mark, %object; mark: .byte 0");', tag="V1")
    Path("use.c").write_text("extern char mark[]; char *use(void) { return mark; }")
    with viewer("use.c", "-no-pie", "-fno-pic") as host:
        assert "LEFT OUT" not in host.report(0)


def test_odd_names_and_equal_sonames():
    library(BUNDLED, SELF_CALLING)
    odd = os.fsdecode(b"odd \xff\nname (deleted)")
    shutil.copy(BUNDLED, odd)
    with Host(BUNDLED, env={"LD_LIBRARY_PATH": "app"}) as host:
        host.dlopen(odd)
        expect_lines(
            host.report(1),
            "needs libcodec.so.1 => this file (a guess)",
            "[2] odd \ufffd\\012name (deleted)",
            "soname libcodec.so.1, 2 exports",
            "probably opened with dlopen",
        )


def test_a_preload_and_a_link_to_a_file_with_no_soname():
    library(BUNDLED, SELF_CALLING, soname=False)
    library(SYSTEM, SELF_CALLING)
    os.symlink("libcodec.so.1", "app/libalias.so")
    with Host("-Lapp", "-lalias", "-Wl,-rpath,$ORIGIN/app", env={"LD_PRELOAD": SYSTEM}) as host:
        report = host.report(1)
        expect_lines(report, "from host (the program)", "needs libalias.so => this file")
        expect_lines(report, "from host (the program)", f"preloads {SYSTEM} => this file")


def test_a_new_release_is_not_said_to_have_come_with_the_program():
    for release in "old", "new":
        library(f"{release}/libcodec.so.1", SELF_CALLING)
    os.symlink("old", "current")
    with Host("old/libcodec.so.1", "-Wl,-rpath,$ORIGIN/current") as host:
        os.remove("current")
        os.symlink("new", "current")
        host.dlopen("new/libcodec.so.1")
        expect_lines(host.report(1), "needs libcodec.so.1 => this file (a guess)")


def test_a_copy_in_another_namespace_may_be_the_answer():
    library(BUNDLED, SELF_CALLING)
    library("sys/libcodec.so.1", SELF_CALLING)
    library("sys/libgpu.so", "", BUNDLED)
    library("sys/driver.so", "", "sys/libgpu.so", "-Wl,--disable-new-dtags,-rpath,$ORIGIN")
    with viewer() as host:
        host.dlmopen("sys/driver.so")
        expect_lines(host.report(1), "also asked for by sys/libgpu.so (a guess)")


def test_a_program_that_is_started_through_the_loader():
    library(BUNDLED, SELF_CALLING)
    library(SYSTEM, SELF_CALLING)
    driver = "int f(void); int draw(void) { return f(); }"
    library("sys/driver.so", driver, SYSTEM, "-Wl,-rpath,$ORIGIN")
    for flag in "-pie", "-no-pie":
        with Host(BUNDLED, "-fPIE", flag, argv=[LOADER, "--library-path", "app", "./host"]) as host:
            host.dlopen("sys/driver.so")
            report = host.report(1)
        expect_lines(report, f"Process {host.pid}: host")
        expect_lines(
            report,
            "1. HIGH: rival versions of one library",
            f"[1] {BUNDLED}",
            "soname libcodec.so.1, 2 exports",
            "from host (the program)",
            "needs libcodec.so.1 => this file",
            f"[2] {SYSTEM}",
            "soname libcodec.so.2, 2 exports",
            "from sys/driver.so (probably opened with dlopen)",
            "needs libcodec.so.2 => this file",
        )


def test_only_the_loaders_own_library_path_counts():
    for folder in "ab":
        library(f"{folder}/libcodec.so.1", SELF_CALLING)
    argv = [LOADER, "--library-path", "b", "./host", "--library-path", "a"]
    with Host("a/libcodec.so.1", env={"LD_LIBRARY_PATH": "a"}, argv=argv) as host:
        host.dlopen("a/libcodec.so.1")
        expect_lines(
            host.report(1),
            "[1] a/libcodec.so.1",
            "soname libcodec.so.1, 2 exports",
            "probably opened with dlopen",
            "[2] b/libcodec.so.1",
            "soname libcodec.so.1, 2 exports",
            "from host (the program)",
            "needs libcodec.so.1 => this file (a guess)",
        )


def test_a_bundled_loader_may_have_any_name_or_be_deleted():
    shutil.copy(LOADER, "starter")
    with Host(argv=["./starter", "./host"]) as host:
        expect_lines(host.report(0), f"Process {host.pid}: host")
        os.remove("starter")
        expect_lines(host.report(3), f"Process {host.pid}: host")


def test_a_second_program_is_never_taken_for_the_first():
    with Host(argv=[LOADER, "./host"]) as host:
        host.map("/bin/true", as_if_loaded=True)
        expect_lines(host.report(0), f"Process {host.pid}: {os.path.realpath(LOADER)}")
    with Host() as host:
        host.map("/bin/true", as_if_loaded=True)
        expect_lines(host.report(0), f"Process {host.pid}: host")
        os.remove("host")
        expect_lines(host.report(3), f"Process {host.pid}: host (deleted)")


def test_a_process_whose_main_thread_has_exited():
    with Host("-DEXIT_MAIN_THREAD") as host:
        while "zombie" not in Path(f"/proc/{host.pid}/status").read_text():
            time.sleep(0.01)
        expect_lines(host.report(0), f"Process {host.pid}: host")


require_tools("cc")
run_tests(globals())
