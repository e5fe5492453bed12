#!/usr/bin/env python3
"""Examines a process with two rivals of 200,000 exports each, and a thousand plug-ins. Then it
does so with a list that names them all, and with a log of a million different bindings."""
import shutil

from harness import Host, expect_lines, library, require_tools

require_tools("cc")
names = "".join(f"char a_long_name_as_a_cpp_template_has_{number};\n" for number in range(200_000))
library("libhuge.so.1", names, soname=False)
library("plugin.so", "int plugin_init, plugin_exit;", soname=False)
paths = ["libhuge.so.1", shutil.copy("libhuge.so.1", "libhuge.so.2")]
paths += [shutil.copy("plugin.so", f"plugin{number:03}.so") for number in range(1000)]

with Host() as host:
    for path in paths:
        host.dlopen(path)
    report = host.report(1, "--all")
    accepted = host.report(0, "--accept", ",".join(paths))

    with open("run.log", "w") as log:
        for number in range(1_000_000):
            asker = paths[1] if number < 200_000 else paths[2 + number // 1000]
            name = f"a_long_name_as_a_cpp_template_has_{number % 200_000}"
            log.write(f"{host.pid:10}:\tbinding file ./{asker} [0] to ./{paths[0]} [0]: ")
            log.write(f"normal symbol `{name}'\n")
    logged = host.report(1, "--bindings", "run.log")

assert "Compared 1,0" in report and "found 1 likely clash." in report
assert report.count("a_long_name") == 200_000
expect_lines(report, "[1000] plugin999.so")
assert "found 0 likely clashes (1 accepted)." in accepted

expect_lines(logged, "1. CROSSED: rival versions of one library")
assert "\n      libhuge.so.2 => [1] instead of [2] (200,000): a_long_name" in logged
assert "\n      plugin200.so => [1] (1,000): a_long_name" in logged
expect_lines(logged, "... and 790 more, which --all lists")
