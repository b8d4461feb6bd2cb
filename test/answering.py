#!/usr/bin/env python3
"""When the passphrase is typed, and when the run ends instead."""
import fcntl
import os
import struct
import subprocess
import termios
from harness import SECRET, SHORT, command_line, expect, python, run, run_tests, shell, stopped

RIGHT = (0, b"Passphrase: \nright\n", "")

# Makes a child say, as it's stopped, whether anything was typed at it.
CONFESS = """
        def confess(*_):
            tty.setraw(0, termios.TCSANOW)
            say("typed" if select.select([0], [], [], 0)[0] else "untouched"); os._exit(0)
        signal.signal(signal.SIGTERM, confess)
"""


def test_usual_ways_to_ask():
    expect(run(python("judge(ask())")), RIGHT)
    expect(run(python("import getpass; judge(getpass.getpass('Passphrase: ').encode())")), RIGHT)
    expect(run(shell(f'read -rsp "Passphrase: " p; echo; [ "$p" = "{SECRET.decode()}" ] && echo right')), RIGHT)


def test_prompt_with_line_breaks_after_it():
    result = run(shell(r'printf "Passphrase:\n\n\n"; read -rs p; echo "${#p} characters"'), SHORT, b"open sesame\n")
    expect(result, (0, b"Passphrase:\n\n\n11 characters\n", ""))


def test_screen_is_as_tall_as_the_terminal():
    for rows, line_breaks, status in (40, 39, 0), (10, 10, 124):
        _, window = os.openpty()
        fcntl.ioctl(window, termios.TIOCSWINSZ, struct.pack("4H", rows, 80, 0, 0))
        command = python(f"ask('Passphrase:' + '\\n' * {line_breaks})")
        done = subprocess.run(command_line(command, SHORT), input=SECRET, stdout=window, stderr=window, timeout=50)
        expect((rows, done.returncode), (rows, status))


def test_prompt_long_before_echo_goes_off_with_a_flush():
    expect(run(python("say('Passphrase: '); time.sleep(1); judge(ask(''))")), RIGHT)


def test_flush_just_after_echo_goes_off():
    expect(run(python("""
        echo(False); say("Passphrase: "); time.sleep(0.05); termios.tcflush(0, termios.TCIFLUSH)
        answer = line(); say("\\n"); judge(answer)
    """), ["--settle", "1s"]), RIGHT)


def test_flush_long_after_echo_goes_off():
    expect(run(python("""
        echo(False); say("Passphrase: "); time.sleep(1.5); judge(ask(""))
    """)), RIGHT)


def test_command_that_checks_for_input_between_sleeps():
    expect(run(python("""
        echo(False); say("Passphrase: ")
        while not select.select([0], [], [], 0)[0]: time.sleep(0.05)
        answer = line(); say("\\n"); judge(answer)
    """), SHORT), RIGHT)


def test_flush_that_cannot_be_foreseen_is_not_met_with_a_second_try():
    result = run(python(CONFESS + """
        echo(False); say("Passphrase: "); select.select([0], [], []); ask(""); say("answered")
    """), SHORT)
    stopped(result, 122, b"Passphrase: untouched", "more input")


def test_key_by_key():
    expect(run(python("""
        tty.setraw(0); say("Passphrase: "); answer = b""
        while (key := os.read(0, 1)) != b"\\r": answer += key; say("*")
        say("\\n"); judge(answer)
    """)), (0, b"Passphrase: " + b"*" * len(SECRET) + b"\nright\n", ""))


def test_echo_stays_on():
    result = run(python(CONFESS + "        say('Passphrase: '); time.sleep(40)"), SHORT)
    stopped(result, 124, b"Passphrase: untouched", "echo on")
    stopped(run(shell('read -rp "Passphrase: " p; echo answered'), SHORT), 124, b"Passphrase: ", "echo on")


def test_different_question():
    result = run(python(CONFESS + "        say('Passphrase: \\n'); ask('PIN: '); say('answered')"), SHORT)
    stopped(result, 124, b"Passphrase: \nPIN: untouched", "wasn't showing")


def test_different_question_that_is_drawn_by_moving_the_cursor():
    for drawn in (
        "New\x1b[5GPassphrase: ",
        "\x1b[HNew\x1b[1;5HPassphrase: ",
        "PIN:\nPassphrase:\n\x1b[A\x1b[2K",
    ):
        result = run(python(CONFESS + f"        ask({drawn!r}); say('answered')"), SHORT)
        stopped(result, 124, drawn.encode() + b"untouched", "wasn't showing")


def test_asked_again():
    result = run(python(CONFESS + "        while True: judge(ask())"), secret=b"stale")
    stopped(result, 123, b"Passphrase: \nwrong\nPassphrase: untouched", "asked for again")


def test_second_hidden_question():
    result = run(python(CONFESS + "        ask(); ask('PIN: '); say('answered')"), SHORT)
    stopped(result, 122, b"Passphrase: \nPIN: untouched", "more input")


def test_asked_again_in_other_words_by_tries_that_time_out():
    result = run(shell("""read -rsp "Passphrase: " p; echo
        for n in 2 3; do read -t 3 -rsp "Wrong, try again: " p; echo; done; echo LOCKED; exit 1"""))
    stopped(result, 122, b"Passphrase: \nWrong, try again: ", "waiting")


# Once it has a second thread, /proc can't tell whether a command is reading.
THREADED = """
        import getpass, threading
        threading.Thread(target=time.sleep, args=(60,), daemon=True).start(); getpass.getpass("Passphrase: ")
"""


def test_later_question_from_a_command_with_threads():
    result = run(python(THREADED + "        input('Trust it? [no]: ')"), SHORT)
    stopped(result, 122, b"Passphrase: \nTrust it? [no]: ", "waiting")


def test_silent_work_by_a_command_with_threads():
    result = run(python(THREADED + r"""
        say("Files to sign:\n"); time.sleep(3.6); say("Signing... "); time.sleep(3.6); say("finished\n")
    """), SHORT)
    expect(result, (0, b"Passphrase: \nFiles to sign:\nSigning... finished\n", ""))


def test_open_question_from_a_command_that_is_known_to_be_busy():
    result = run(shell('stty -echo; read -rp "Passphrase: " p; printf "\\nSigning: "; sleep 4; echo done'), SHORT)
    expect(result, (0, b"Passphrase: \nSigning: done\n", ""))


def test_asked_again_with_echo_on():
    result = run(python(CONFESS + "        ask(); say('Passphrase: '); line(); say('answered')"))
    stopped(result, 123, b"Passphrase: \nPassphrase: untouched", "asked for again")


def test_later_question_in_a_subshell():
    result = run(shell('read -rsp "Passphrase: " p; name=$(echo >&2 Name; head -1 </dev/tty); echo answered'), SHORT)
    stopped(result, 122, b"Passphrase: Name\n", "more input")


def test_long_silent_work_with_echo_left_off():
    result = run(shell('stty -echo; read -rp "Passphrase: " p; sleep 4; echo done'), SHORT)
    expect(result, (0, b"Passphrase: done\n", ""))


def test_endless_output_does_not_put_off_the_timeout():
    expect(run(["yes"], ["--timeout", "500ms"])[0], 124)


run_tests(globals())
