#!/usr/bin/env python3
"""Where the passphrase comes from, and what comes back from the command."""
import os
import subprocess
import time
from signal import SIGCONT, SIGINT, SIGSTOP
from harness import SECRET, becomes_gone, command_line, expect, python, run, run_tests, shell, start, start_sleeper

# It knows the passphrase without being told, so that the mask shows which one was read.
PRINT_SECRET = python(f"say({SECRET!r})")
MASKED = (0, b"********", "")


def secret_file(name, mode):
    with open(name, "wb") as file:
        file.write(SECRET + b"\r\nuser: ann\n")
    os.chmod(name, mode)
    return name


def refused(message):
    return 125, b"", f"typist: {message}\n"


NOT_PRIVATE = refused("the passphrase's file has to be yours, and closed to others (chmod 600)")


def filled_pipe(name, mode):
    """Makes a named pipe that has the passphrase in it, and returns a descriptor for it."""
    os.mkfifo(name)
    os.chmod(name, mode)
    pipe = os.open(name, os.O_RDWR)
    os.write(pipe, SECRET + b"\n")
    return pipe


def test_output_and_status():
    expect(run(shell("echo out; echo err >&2; echo tty >/dev/tty; exit 7")), (7, b"out\nerr\ntty\n", ""))
    expect(run(shell("kill -KILL $$")), (137, b"", ""))
    expect(run(["printf", "%s|", "-t", "", b"\xff", "--help"]), (0, b"-t||\xff|--help|", ""))


def test_much_output_of_every_byte():
    expect(run(python("sys.stdout.buffer.write(bytes(range(256)) * 80000)")),
           (0, bytes(range(256)) * 80000, ""))


def test_command_that_fills_the_terminal_and_ends_before_it_is_read():
    typist, pid = start_sleeper("""
        while not os.path.exists("fill"): time.sleep(0.02)
        os.set_blocking(1, False); written = 0
        while select.select([], [1], [], 0.2)[1]: written += os.write(1, b"." * 256)
        with open("written", "w") as file: file.write(str(written))
    """)
    typist.send_signal(SIGSTOP)
    os.waitpid(typist.pid, os.WUNTRACED)
    open("fill", "w").close()
    try:
        becomes_gone(pid)
    finally:
        typist.send_signal(SIGCONT)
    expect(len(typist.stdout.read()), int(open("written").read()))
    expect(typist.wait(20), 0)


def test_terminal_closed_and_opened_again():
    script = "exec <&- >&- 2>&-; sleep 0.3; echo back >/dev/tty"
    expect(run(shell(script)), (0, b"back\n", ""))


def test_process_left_behind_does_not_keep_the_run_going():
    expect(run(shell("trap '' HUP; cat <&1 2>&- & echo done")), (0, b"done\n", ""))
    expect(run(shell("trap '' HUP; yes & sleep 0.1; exit 3"))[0], 3)


def test_script_that_logs_its_output():
    script = 'read -rsp "Passphrase: " p; echo; exec > >(sleep 0.3; tee log); echo "upload failed"; exit 3'
    expect(run(shell(script)), (3, b"Passphrase: \nupload failed\n", ""))


def test_late_output_is_masked_and_not_waited_for_long():
    script = 'read -rsp "Passphrase: " p; echo; (sleep 0.5; echo "had $p"; sleep 7; echo late) & echo signed'
    expect(run(shell(script)), (0, b"Passphrase: \nsigned\nhad ********\n", ""))


def test_whatever_has_the_terminal_open_gets_to_finish_however_the_command_ends():
    late = "sh -c 'sleep 0.3; seq 30000'"
    for ending, status in ("exit 0", 0), ("exit 3", 3), ("kill -KILL $$", 137), ("kill -INT $$", -SIGINT):
        for script in (
            f"{late} &",
            f"setsid {late} &",
            f"set -m; {late} &",
            f"{late} >/dev/tty 2>&- <&- &",
            "exec > >(sleep 0.3; cat | cat); printf '%s\\n' {1..9999}; seq 10000 30000 &",
        ):
            code, transcript, _ = run(shell(f"{script} {ending}"))
            expect((script, code, transcript.split() == [b"%d" % n for n in range(1, 30001)]), (script, status, True))


def test_slow_reader_does_not_use_up_a_filters_time():
    typist = start(shell("exec > >(tac); seq 60000"))
    time.sleep(3)
    expect((len(typist.stdout.read().split()), typist.wait(20)), (60000, 0))


def test_nothing_is_typed_once_the_command_has_ended():
    expect(run(shell('read -rsp "Passphrase: " p </dev/tty && echo typed & exit 3')), (3, b"Passphrase: ", ""))


def test_what_is_left_is_hung_up_on_after_two_seconds():
    started = time.monotonic()
    code, transcript, _ = run(shell("(trap 'touch hung_up; exit' HUP; sleep 40 & wait) & echo $!; sleep 0.2"))
    assert 2.2 < time.monotonic() - started < 10
    becomes_gone(int(transcript))
    expect((code, os.path.exists("hung_up")), (0, True))


def test_no_wait_if_nothing_else_has_the_terminal_open():
    def seconds():
        started = time.monotonic()
        expect(run(shell("sleep 40 <&- >&- 2>&- & echo done")), (0, b"done\n", ""))
        return time.monotonic() - started
    assert any(seconds() < 1 for _ in range(5))


def test_command_has_the_terminal_to_itself():
    expect(run(python("print(os.getpid() == os.getpgrp() == os.tcgetpgrp(0), *map(os.get_blocking, (0, 1, 2)))")),
           (0, b"True True True True\n", ""))
    expect(run(["sh", "-c", "ls /proc/$$/fd"])[1].split(), [b"0", b"1", b"2"])
    for _ in range(20):
        expect(run(["stty", "-echo"]), (0, b"", ""))


def test_command_that_cannot_start():
    expect(run(["no-such-command"]), (127, b"", "typist: no-such-command: command not found\n"))
    expect(run(["./" + secret_file("not_a_program", 0o600)])[0], 126)


def test_private_file():
    name = secret_file("private", 0o600)
    expect(run(PRINT_SECRET, ["-f", name], secret=b""), MASKED)
    expect(run(PRINT_SECRET, stdin=open(name)), MASKED)


def test_file_that_others_can_get_at():
    for mode in 0o640, 0o604, 0o620, 0o602, 0o610, 0o601:
        name = secret_file("shared", mode)
        expect(run(PRINT_SECRET, ["-f", name]), NOT_PRIVATE)
        expect(run(PRINT_SECRET, stdin=open(name)), NOT_PRIVATE)


def test_named_pipe_that_others_can_open():
    pipe = filled_pipe("shared_pipe", 0o644)
    expect(run(PRINT_SECRET, ["-f", "shared_pipe"]), NOT_PRIVATE)
    expect(run(PRINT_SECRET, stdin=pipe), NOT_PRIVATE)
    expect(run(PRINT_SECRET, stdin=filled_pipe("private_pipe", 0o600)), MASKED)


def test_file_that_is_partly_read_or_open_for_writing():
    for mode, expected in (0o644, NOT_PRIVATE), (0o600, MASKED):
        name = secret_file("streamed", mode)
        expect(run(PRINT_SECRET, stdin=open(name, "r+")), expected)
        with open(name, "wb") as file:
            file.write(b"ann\n" + SECRET)
        partly_read = os.open(name, os.O_RDONLY)
        os.read(partly_read, 4)
        expect(run(PRINT_SECRET, stdin=partly_read), expected)


def test_input_that_has_no_name_is_taken_whatever_its_mode():
    reader, writer = os.pipe()
    os.fchmod(reader, 0o777)
    os.write(writer, SECRET + b"\n")
    expect(run(PRINT_SECRET, stdin=reader), MASKED)
    in_memory = os.memfd_create("passphrase")
    os.pwrite(in_memory, SECRET, 0)
    expect(run(PRINT_SECRET, stdin=in_memory), MASKED)


def test_pipe_that_stays_open_and_is_not_inherited():
    reader, writer = os.pipe()
    os.write(writer, SECRET + b"\n")
    command = python(f"say({SECRET!r}); assert not os.path.exists('/dev/fd/{reader}')")
    expect(run(command, ["-f", f"/dev/fd/{reader}"], secret=b"", pass_fds=[reader]), MASKED)
    os.write(writer, SECRET + b"\n")
    expect(run(PRINT_SECRET, stdin=reader), MASKED)


def test_named_pipe():
    os.mkfifo("fifo", 0o600)
    expect(run(["true"], ["-f", "fifo", "-t", "300ms"]), refused("the passphrase didn't arrive in time"))
    writer = subprocess.Popen(shell(f"sleep 0.2; echo {SECRET.decode()} > fifo"))
    expect(run(PRINT_SECRET, ["-f", "fifo"]), MASKED)
    writer.wait()


def test_no_usable_passphrase():
    expect(run(["true"], ["-t", "300ms"], stdin=os.pipe()[0]), refused("the passphrase didn't arrive in time"))
    expect(run(["true"], stdin=os.openpty()[1]),
           refused("the passphrase has to come from a pipe or a private file"))
    expect(run(["true"], secret=b""), refused("the passphrase is blank"))
    expect(run(["true"], secret=b"a" * 4096),
           refused("the passphrase is longer than the 4,095 bytes that a terminal's line holds"))
    expect(run(["true"], ["-f", "missing"]),
           refused('can\'t read the passphrase: "missing": no such file or folder'))


def test_transcript_that_cannot_be_written():
    done = subprocess.run(command_line(["yes"]), input=SECRET, stdout=open("/dev/full", "w"),
                          stderr=subprocess.PIPE, timeout=50)
    expect(done.returncode, 125)
    assert done.stderr.startswith(b"typist: the transcript was lost"), done.stderr


run_tests(globals())
