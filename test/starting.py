#!/usr/bin/env python3
"""How the command finds things as it starts."""
import os
import subprocess
from harness import SECRET, command_line, expect, run_tests

# With one processor, the command usually runs before the process that started it does again.
ONE_PROCESSOR = ["taskset", "-c", str(min(os.sched_getaffinity(0)))]


def run_under(launcher, command, **more):
    done = subprocess.run(launcher + command_line(command), input=SECRET, capture_output=True, timeout=50, **more)
    return done.returncode, done.stdout


def test_command_starts_in_the_foreground():
    for _ in range(100):
        fields = run_under(ONE_PROCESSOR, ["cat", "/proc/self/stat"])[1].split()
        pid, group, foreground = fields[0], fields[4], fields[7]
        expect((group, foreground), (pid, pid))


run_tests(globals())
