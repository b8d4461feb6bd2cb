#!/usr/bin/env python3
"""Signals that are sent to the wrapper."""
import fcntl
import os
import struct
import termios
import time
from concurrent.futures import ThreadPoolExecutor
from itertools import product
from signal import SIGALRM, SIGCONT, SIGHUP, SIGINT, SIGKILL, SIGQUIT, SIGSTOP, SIGTERM, SIGUSR1, SIGUSR2, SIGWINCH
from harness import becomes_gone, expect, python, run_tests, shell, start, start_sleeper, survivors


def test_each_signal_reaches_the_command_which_decides_what_to_do():
    kinds = [int(kind) for kind in (SIGINT, SIGTERM, SIGHUP, SIGQUIT, SIGUSR1, SIGUSR2, SIGALRM)]
    typist = start(python(f"""
        signal.pthread_sigmask(signal.SIG_BLOCK, {kinds}); say("ready\\n")
        for _ in {kinds}: say(f"{{int(signal.sigwait({kinds}))}}\\n")
        time.sleep(2.5); sys.exit(9)
    """))
    expect(typist.stdout.readline(), b"ready\n")
    for kind in kinds:
        typist.send_signal(kind)
        expect(int(typist.stdout.readline()), kind)
    expect(typist.wait(20), 9)


def test_each_signal_reaches_the_commands_children_too():
    for kind in SIGINT, SIGTERM, SIGHUP, SIGQUIT, SIGUSR1, SIGUSR2, SIGALRM, SIGCONT:
        typist = start(python(f"""
            signal.pthread_sigmask(signal.SIG_BLOCK, [{int(kind)}])
            if os.fork(): os.wait(); sys.exit(9)
            say("ready\\n"); say("reached" if signal.sigtimedwait([{int(kind)}], 10) else "missed")
        """))
        expect(typist.stdout.readline(), b"ready\n")
        typist.send_signal(kind)
        expect((kind, typist.stdout.read(), typist.wait(20)), (kind, b"reached", 9))


def test_command_that_dies_of_the_signal():
    for kind, status in (SIGTERM, 143), (SIGINT, -SIGINT):
        typist, _ = start_sleeper()
        typist.send_signal(kind)
        expect(typist.wait(20), status)


def test_signal_for_the_commands_parent_is_passed_along_too():
    typist = start(python("""
        signal.pthread_sigmask(signal.SIG_BLOCK, [signal.SIGTERM]); os.kill(os.getppid(), signal.SIGTERM)
        sys.exit(9 if signal.sigtimedwait([signal.SIGTERM], 10) else 1)
    """))
    expect(typist.wait(20), 9)


def test_canceled_run_costs_no_tries():
    signer = 'for n in 1 2 3; do read -rsp "PIN: " p; echo try >> tries; done'
    typist = start(["setsid", "--wait", *shell(signer)])
    expect(typist.stdout.read(5), b"PIN: ")
    typist.send_signal(SIGTERM)
    expect(typist.wait(20), 143)
    time.sleep(0.5)
    expect(os.path.exists("tries"), False)


def test_command_that_carries_on_after_a_cancel_gets_nothing():
    for kind in "TERM", "INT", "HUP", "QUIT":
        typist = start(shell(f"""trap signaled=yes {kind}; kill -{kind} $PPID; until [ $signaled ]; do :; done
            read -rsp "Passphrase: " p; echo answered"""))
        expect((kind, typist.stdout.read(), typist.wait(20)), (kind, b"Passphrase: ", 124))


def test_nothing_that_the_command_was_running_outlives_a_cancel_or_gets_a_try():
    kinds = (SIGTERM, 143), (SIGHUP, 129), (SIGINT, -SIGINT), (SIGQUIT, 131)
    in_background = 'trap "exit 5" TERM INT HUP QUIT; %s "$@" <&0 & wait'
    launchers = (  # Each has the status that it ends with, unless it dies of the signal.
        (["setsid", "--wait"], None),
        (["setsid", "--wait"] * 2, None),
        (shell(in_background % "") + ["-"], 5),
        (shell(in_background % "setsid") + ["-"], 5),
    )
    signers = ("", ""), ("", "-t 1.8"), ("trap '' TERM INT HUP QUIT;", "")

    def cancel(number, case):
        (kind, status), (launcher, own_status), (setup, limit) = case
        signer = f'{setup} for n in 1 2 3; do read {limit} -rsp "$$?" p; echo try >> tries{number}; done'
        typist = start(launcher + shell(signer))
        question = typist.stdout.read1()
        typist.send_signal(kind)
        code = typist.wait(20)
        left = survivors([int(question[:-1])])
        expect((case, code, left, os.path.exists(f"tries{number}")), (case, own_status or status, [], False))

    cases = list(product(kinds, launchers, signers))
    with ThreadPoolExecutor(8) as pool:
        list(pool.map(cancel, range(len(cases)), cases))


def test_what_is_stopped_after_a_cancel_is_asked_once_and_gets_time_to_clean_up():
    for leaves_group in True, False:
        typist = start(python(f"""
            signal.pthread_sigmask(signal.SIG_BLOCK, [signal.SIGTERM, signal.SIGHUP])
            if os.fork(): signal.sigwait([signal.SIGHUP]); sys.exit(9)
            if {leaves_group}: os.setsid()
            say("ready\\n"); signal.sigwait([signal.SIGTERM])
            say("asked twice" if signal.sigtimedwait([signal.SIGTERM], 0.5) else "cleaned up")
        """))
        expect(typist.stdout.readline(), b"ready\n")
        typist.send_signal(SIGHUP)
        expect((typist.stdout.read(), typist.wait(20)), (b"cleaned up", 9))


DAEMON = "setsid --fork sh -c 'echo $$; exec sleep 40 <&- >&- 2>&-'"


def test_cancel_spares_daemons_that_had_detached():
    # One detaches before any signal, and one after each of two that the command outlives.
    typist = start(shell(f"""
        exec 2>&-; trap 'signaled=yes' HUP INT
        for n in 1 2; do signaled=; {DAEMON}; until [ $signaled ]; do sleep 0.1; done; sleep 0.1; done
        {DAEMON}; exit 9
    """))
    pids = []
    for kind in SIGHUP, SIGINT:
        pids.append(int(typist.stdout.readline()))
        time.sleep(0.3)
        typist.send_signal(kind)
    pids.append(int(typist.stdout.readline()))
    expect((typist.wait(20), survivors(pids)), (9, pids))


def test_daemon_that_ends_after_a_cancel_is_seen_to_be_gone():
    typist = start(shell(f"""
        stop() {{ pid=$({DAEMON}); kill $pid; while kill -0 $pid 2>&-; do sleep 0.1; done; exit 9; }}
        trap stop TERM; echo ready; while :; do sleep 0.1; done
    """))
    expect(typist.stdout.readline(), b"ready\n")
    typist.send_signal(SIGTERM)
    expect(typist.wait(20), 9)


def test_other_signals_do_not_cancel():
    typist = start(shell("trap 'exit 9' USR1; (trap '' USR1; echo ready; sleep 1; echo finished) & wait"))
    expect(typist.stdout.readline(), b"ready\n")
    typist.send_signal(SIGUSR1)
    expect((typist.stdout.read(), typist.wait(20)), (b"finished\n", 9))


def test_cancel_that_comes_after_the_command_has_ended():
    typist = start(shell("trap '' TERM HUP; echo $$; sleep 40 & echo $!; exit 9"))
    command, job = int(typist.stdout.readline()), int(typist.stdout.readline())
    becomes_gone(command)
    typist.send_signal(SIGTERM)
    expect((typist.wait(20), survivors([job])), (9, []))


def test_suspended_command():
    for kind, status in (SIGTERM, 143), (SIGHUP, 129), (SIGINT, -SIGINT), (SIGQUIT, 131):
        typist, pid = start_sleeper()
        os.kill(pid, SIGSTOP)
        time.sleep(0.2)
        typist.send_signal(kind)
        expect(typist.wait(20), status)


def test_command_does_not_outlive_a_killed_wrapper():
    typist, pid = start_sleeper("signal.signal(signal.SIGHUP, signal.SIG_IGN); time.sleep(40)")
    typist.send_signal(SIGKILL)
    typist.wait(20)
    becomes_gone(pid)


def test_reader_that_has_stalled():
    typist, pid = start_sleeper("say('.' * 1000000)")
    time.sleep(0.5)
    typist.send_signal(SIGTERM)
    becomes_gone(pid)
    expect(typist.wait(20), 125)


def test_reader_that_is_only_slow():
    reader, writer = os.pipe()
    backlog = b"." * fcntl.fcntl(writer, fcntl.F_GETPIPE_SZ)
    os.write(writer, backlog)
    typist = start(python("say('last words'); open('said', 'w'); time.sleep(40)"), stdout=writer)
    os.close(writer)
    while not os.path.exists("said") and typist.poll() is None:
        time.sleep(0.02)
    typist.send_signal(SIGTERM)
    time.sleep(0.5)
    expect((open(reader, "rb").read().removeprefix(backlog), typist.wait(20)), (b"last words", 143))


def test_window_size():
    master, window = os.openpty()
    screen = open(master, "rb")
    fcntl.ioctl(window, termios.TIOCSWINSZ, struct.pack("4H", 30, 100, 0, 0))
    typist = start(python("""
        signal.pthread_sigmask(signal.SIG_BLOCK, [signal.SIGWINCH])
        print(*os.get_terminal_size()); signal.sigwait([signal.SIGWINCH]); print(*os.get_terminal_size())
    """), stdout=window)
    expect(screen.readline(), b"100 30\r\n")
    fcntl.ioctl(window, termios.TIOCSWINSZ, struct.pack("4H", 40, 120, 0, 0))
    typist.send_signal(SIGWINCH)
    expect(screen.readline(), b"120 40\r\n")
    expect(typist.wait(20), 0)


run_tests(globals())
