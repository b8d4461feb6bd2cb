#!/usr/bin/env python3
"""The output and the status that come back from the command, or through its log filter."""
import os
import subprocess
import time
from signal import SIGCONT, SIGINT, SIGSTOP
from harness import SECRET, becomes_gone, command_line, expect, python, run, run_tests, shell, start, start_sleeper


def test_output_and_status():
    expect(run(shell("echo out; echo err >&2; echo tty >/dev/tty; exit 7")), (7, b"out\nerr\ntty\n", ""))
    expect(run(shell("kill -KILL $$")), (137, b"", ""))
    expect(run(["printf", "%s|", "-t", "", b"\xff", "--help"]), (0, b"-t||\xff|--help|", ""))


def test_much_output_of_every_byte():
    expect(run(python("sys.stdout.buffer.write(bytes(range(256)) * 80000)")),
           (0, bytes(range(256)) * 80000, ""))


def test_command_that_fills_the_terminal_and_ends_before_it_is_read():
    typist, pid = start_sleeper("""
        while not os.path.exists("fill"): time.sleep(0.02)
        os.set_blocking(1, False); written = 0
        while select.select([], [1], [], 0.2)[1]: written += os.write(1, b"." * 256)
        with open("written", "w") as file: file.write(str(written))
    """)
    typist.send_signal(SIGSTOP)
    os.waitpid(typist.pid, os.WUNTRACED)
    open("fill", "w").close()
    try:
        becomes_gone(pid)
    finally:
        typist.send_signal(SIGCONT)
    expect(len(typist.stdout.read()), int(open("written").read()))
    expect(typist.wait(20), 0)


def test_terminal_closed_and_opened_again():
    script = "exec <&- >&- 2>&-; sleep 0.3; echo back >/dev/tty"
    expect(run(shell(script)), (0, b"back\n", ""))


def test_script_that_logs_its_output():
    script = 'read -rsp "Passphrase: " p; echo; exec > >(sleep 0.3; tee log); echo "upload failed"; exit 3'
    expect(run(shell(script)), (3, b"Passphrase: \nupload failed\n", ""))


def test_late_output_is_masked_and_not_waited_for_long():
    script = 'read -rsp "Passphrase: " p; echo; (sleep 0.5; echo "had $p"; sleep 7; echo late) & echo signed'
    expect(run(shell(script)), (0, b"Passphrase: \nsigned\nhad ********\n", ""))


def test_whatever_has_the_terminal_open_gets_to_finish_however_the_command_ends():
    late = "sh -c 'sleep 0.3; seq 30000'"
    for ending, status in ("exit 0", 0), ("exit 3", 3), ("kill -KILL $$", 137), ("kill -INT $$", -SIGINT):
        for script in (
            f"{late} &",
            f"setsid {late} &",
            f"set -m; {late} &",
            f"{late} >/dev/tty 2>&- <&- &",
            "exec > >(sleep 0.3; cat | cat); printf '%s\\n' {1..9999}; seq 10000 30000 &",
        ):
            code, transcript, _ = run(shell(f"{script} {ending}"))
            expect((script, code, transcript.split() == [b"%d" % n for n in range(1, 30001)]), (script, status, True))


def test_slow_reader_does_not_use_up_a_filters_time():
    typist = start(shell("exec > >(tac); seq 60000"))
    time.sleep(3)
    expect((len(typist.stdout.read().split()), typist.wait(20)), (60000, 0))


def test_transcript_that_cannot_be_written():
    done = subprocess.run(command_line(["yes"]), input=SECRET, stdout=open("/dev/full", "w"),
                          stderr=subprocess.PIPE, timeout=50)
    expect(done.returncode, 125)
    assert done.stderr.startswith(b"typist: the transcript was lost"), done.stderr


run_tests(globals())
