#!/usr/bin/env python3
"""Examines a process with two rivals of 200,000 exports each, and a thousand plug-ins."""
import shutil

from harness import Host, expect_lines, library, require_tools

require_tools("cc")
names = "".join(f"char a_long_name_as_a_cpp_template_has_{number};\n" for number in range(200_000))
library("libhuge.so.1", names, soname=False)
library("plugin.so", "int plugin_init, plugin_exit;", soname=False)
paths = ["libhuge.so.1", shutil.copy("libhuge.so.1", "libhuge.so.2")]
paths += [shutil.copy("plugin.so", f"plugin{number:03}.so") for number in range(1000)]

with Host() as host:
    for path in paths:
        host.dlopen(path)
    report = host.report(1, "--all")

assert "Compared 1,0" in report and "found 1 likely clash." in report
assert report.count("a_long_name") == 200_000
expect_lines(report, "[1000] plugin999.so")
