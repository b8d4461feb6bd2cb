#!/usr/bin/env python3
"""Jobs that the command starts in the background, and what becomes of them when it ends."""
import os
import time
from concurrent.futures import ThreadPoolExecutor
from itertools import product
from harness import becomes_gone, expect, run, run_tests, shell


def appears(name):
    deadline = time.monotonic() + 20
    while not os.path.exists(name) and time.monotonic() < deadline:
        time.sleep(0.02)
    return os.path.exists(name)


def test_server_that_a_script_starts_last():
    script = """read -rsp "Passphrase: " p; echo
        for how in nohup setsid; do (sleep 0.3; exec $how sh -c "sleep 2.5; touch up.$how") >log 2>&1 & done
        echo started"""
    expect(run(shell(script)), (0, b"Passphrase: \nstarted\n", ""))
    expect((appears("up.nohup"), appears("up.setsid")), (True, True))


def test_every_detached_job_outlives_a_run_that_ends_by_itself():
    jobs = (
        "{how} {work} >/dev/null 2>&1 &",
        "(sleep 1; exec {how} {work}) >/dev/null 2>&1 &",
        "(sleep 1; {how} {work} >/dev/null 2>&1 &) &",
    )
    others = "", "exec > >(cat);", "sleep 40 &"  # These have the terminal open.
    endings = ("exit 0", 0), ("kill -KILL $$", 137)

    def check(number, case):
        how, job, other, (ending, status) = case
        work = f"sh -c 'for n in $(seq 200); do [ -e over{number} ] && exec touch up{number}; sleep 0.1; done'"
        code = run(shell(f"{other} {job.format(how=how, work=work)} {ending}"))[0]
        open(f"over{number}", "w").close()
        expect((case, code, appears(f"up{number}")), (case, status, True))

    cases = list(product(("nohup", "setsid"), jobs, others, endings))
    with ThreadPoolExecutor(8) as pool:
        list(pool.map(check, range(len(cases)), cases))


def test_process_left_behind_does_not_keep_the_run_going():
    expect(run(shell("trap '' HUP; cat <&1 2>&- & echo done")), (0, b"done\n", ""))
    expect(run(shell("trap '' HUP; yes & sleep 0.1; exit 3"))[0], 3)


def test_nothing_is_typed_once_the_command_has_ended():
    expect(run(shell('read -rsp "Passphrase: " p </dev/tty && echo typed & exit 3')), (3, b"Passphrase: ", ""))


def test_what_is_left_is_hung_up_on_after_two_seconds():
    started = time.monotonic()
    code, transcript, _ = run(shell("(trap 'touch hung_up; exit' HUP; sleep 40 & wait) & echo $!; sleep 0.2"))
    assert 2.2 < time.monotonic() - started < 10
    becomes_gone(int(transcript))
    expect((code, os.path.exists("hung_up")), (0, True))


def test_no_wait_if_nothing_else_has_the_terminal_open():
    def seconds():
        started = time.monotonic()
        expect(run(shell("sleep 40 <&- >&- 2>&- & echo done")), (0, b"done\n", ""))
        return time.monotonic() - started
    assert any(seconds() < 1 for _ in range(5))


run_tests(globals())
