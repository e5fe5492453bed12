#!/usr/bin/env python3
"""Checks what the tool does when its report can't be delivered."""
import os

from harness import require_tools, run_tests
from world import DRIVER, build, viewer


def test_a_reader_that_has_left_does_not_change_the_verdict():
    build()
    with viewer(opens=DRIVER) as host:
        reader, writer = os.pipe()
        os.close(reader)
        run = host.examine(stdout=writer)
        os.close(writer)
        assert (run.returncode, run.stderr) == (1, ""), run


def test_a_full_device_is_an_error():
    build()
    with viewer(opens=DRIVER) as host, open("/dev/full", "w") as full:
        run = host.examine(stdout=full)
        assert run.returncode == 2 and "the report is incomplete" in run.stderr, run


require_tools("cc")
run_tests(globals())
