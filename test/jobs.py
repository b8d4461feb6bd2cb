#!/usr/bin/env python3
"""Jobs that the command starts in the background, and that are meant to outlive the run."""
import os
import time
from harness import expect, run, run_tests, shell


def appears(name):
    deadline = time.monotonic() + 20
    while not os.path.exists(name) and time.monotonic() < deadline:
        time.sleep(0.02)
    return os.path.exists(name)


def test_server_that_a_script_starts_last():
    script = """read -rsp "Passphrase: " p; echo
        for how in nohup setsid; do (sleep 0.3; exec $how sh -c "sleep 2.5; touch up.$how") >log 2>&1 & done
        echo started"""
    expect(run(shell(script)), (0, b"Passphrase: \nstarted\n", ""))
    expect((appears("up.nohup"), appears("up.setsid")), (True, True))


run_tests(globals())
