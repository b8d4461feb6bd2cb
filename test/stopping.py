#!/usr/bin/env python3
"""How the command is stopped, along with what it was running."""
import os
import subprocess
import time
from harness import SECRET, SHORT, command_line, expect, python, run, run_tests, shell, start, stopped, survivors


def test_command_and_its_children_get_time_to_clean_up():
    result = run(python("""
        signal.pthread_sigmask(signal.SIG_BLOCK, [signal.SIGTERM])
        if os.fork(): os.wait(); sys.exit(0)
        signal.sigwait([signal.SIGTERM]); time.sleep(0.5); say("cleaned up")
    """), SHORT)
    stopped(result, 124, b"cleaned up", "wasn't showing")


def test_command_and_its_children_are_killed_if_they_will_not_stop():
    code, transcript, _ = run(shell("trap '' TERM HUP; sleep 40 & echo $$ $!; wait"), SHORT)
    expect((code, len(transcript.split())), (124, 2))
    time.sleep(0.5)
    expect(survivors(map(int, transcript.split())), [])


def test_signer_in_a_session_of_its_own_gets_no_more_tries():
    signer = 'for n in 1 2 3; do read -rsp "Passphrase: " p; echo try >> tries; done'
    result = run(["setsid", "--wait", *shell(signer)], secret=b"stale")
    time.sleep(0.5)
    expect((result[0], open("tries").read()), (123, "try\n"))


def test_signer_in_a_session_of_its_own_is_stopped_before_a_try_times_out():
    signer = 'for n in 1 2 3; do read -t 1.8 -rsp "Passphrase: " p; echo try >> timed_tries; done'
    result = run(["setsid", "--wait", *shell(signer)], secret=b"stale")
    expect((result[0], open("timed_tries").read()), (123, "try\n"))


def test_nothing_that_the_command_was_running_outlives_the_stop():
    launchers = "setsid --wait", "timeout 40", "bash -c 'set -m; \"$@\" & wait' -"
    workers = "sh -c 'echo $$; exec sleep 40'", "sh -c 'trap \"\" TERM HUP; echo $$; exec sleep 40'"
    jobs = [f"{outer} {inner} {worker} &" for outer in launchers for inner in ("", *launchers) for worker in workers]
    code, transcript, _ = run(shell(" ".join(jobs) + " wait"), ["--timeout", "5s"])
    pids = [int(line) for line in transcript.splitlines() if line.isdigit()]
    expect((code, len(pids), survivors(pids)), (124, len(jobs), []))


def test_signer_outside_the_group_gets_time_to_clean_up():
    result = run(["setsid", "--wait", *python("""
        signal.pthread_sigmask(signal.SIG_BLOCK, [signal.SIGTERM])
        signal.sigwait([signal.SIGTERM]); time.sleep(0.5); say("cleaned up")
    """)], SHORT)
    stopped(result, 124, b"cleaned up", "wasn't showing")


def test_stop_spares_a_daemon_and_the_callers_own_jobs():
    command = shell("setsid --fork sh -c 'echo $$; exec sleep 40 <&- >&- 2>&-'; sleep 40")
    caller = ["bash", "-c", 'sleep 40 <&- >&- 2>&- & echo $!; exec "$@"', "-"]
    done = subprocess.run(caller + command_line(command, SHORT), input=SECRET, capture_output=True, timeout=50)
    expect((done.returncode, len(survivors(map(int, done.stdout.split())))), (124, 2))


def test_command_is_asked_to_stop_when_the_transcript_is_lost():
    typist = start(shell("trap 'touch asked; exit' TERM; echo lost; sleep 40 & wait"), open("/dev/full", "w"))
    expect((typist.wait(20), os.path.exists("asked")), (125, True))


run_tests(globals())
