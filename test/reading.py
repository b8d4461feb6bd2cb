#!/usr/bin/env python3
"""Where the passphrase is read from, and which sources are refused."""
import os
import subprocess
from harness import SECRET, expect, python, run, run_tests, shell

# It knows the passphrase without being told, so that the mask shows which one was read.
PRINT_SECRET = python(f"say({SECRET!r})")
MASKED = (0, b"********", "")


def secret_file(name, mode):
    with open(name, "wb") as file:
        file.write(SECRET + b"\r\nuser: ann\n")
    os.chmod(name, mode)
    return name


def refused(message):
    return 125, b"", f"typist: {message}\n"


NOT_PRIVATE = refused("the passphrase's file has to be yours, and closed to others (chmod 600)")


def filled_pipe(name, mode):
    """Makes a named pipe that has the passphrase in it, and returns a descriptor for it."""
    os.mkfifo(name)
    os.chmod(name, mode)
    pipe = os.open(name, os.O_RDWR)
    os.write(pipe, SECRET + b"\n")
    return pipe


def test_private_file():
    name = secret_file("private", 0o600)
    expect(run(PRINT_SECRET, ["-f", name], secret=b""), MASKED)
    expect(run(PRINT_SECRET, stdin=open(name)), MASKED)


def test_file_that_others_can_get_at():
    for mode in 0o640, 0o604, 0o620, 0o602, 0o610, 0o601:
        name = secret_file("shared", mode)
        expect(run(PRINT_SECRET, ["-f", name]), NOT_PRIVATE)
        expect(run(PRINT_SECRET, stdin=open(name)), NOT_PRIVATE)


def test_command_does_not_start_if_its_file_is_refused():
    script = 'read -rsp "Passphrase: " p; echo; echo "$p" > saved; chmod 640 saved; echo written; kill -KILL $$'
    expect(run(shell(script)), (137, b"Passphrase: \nwritten\n", ""))
    expect(run(["echo", "started"], ["-f", "saved"], secret=b""), NOT_PRIVATE)


def test_named_pipe_that_others_can_open():
    pipe = filled_pipe("shared_pipe", 0o644)
    expect(run(PRINT_SECRET, ["-f", "shared_pipe"]), NOT_PRIVATE)
    expect(run(PRINT_SECRET, stdin=pipe), NOT_PRIVATE)
    expect(run(PRINT_SECRET, stdin=filled_pipe("private_pipe", 0o600)), MASKED)


def test_file_that_is_partly_read_or_open_for_writing():
    for mode, expected in (0o644, NOT_PRIVATE), (0o600, MASKED):
        name = secret_file("streamed", mode)
        expect(run(PRINT_SECRET, stdin=open(name, "r+")), expected)
        with open(name, "wb") as file:
            file.write(b"ann\n" + SECRET)
        partly_read = os.open(name, os.O_RDONLY)
        os.read(partly_read, 4)
        expect(run(PRINT_SECRET, stdin=partly_read), expected)


def test_input_that_has_no_name_is_taken_whatever_its_mode():
    reader, writer = os.pipe()
    os.fchmod(reader, 0o777)
    os.write(writer, SECRET + b"\n")
    expect(run(PRINT_SECRET, stdin=reader), MASKED)
    in_memory = os.memfd_create("passphrase")
    os.pwrite(in_memory, SECRET, 0)
    expect(run(PRINT_SECRET, stdin=in_memory), MASKED)


def test_pipe_that_stays_open_and_is_not_inherited():
    reader, writer = os.pipe()
    os.write(writer, SECRET + b"\n")
    command = python(f"say({SECRET!r}); assert not os.path.exists('/dev/fd/{reader}')")
    expect(run(command, ["-f", f"/dev/fd/{reader}"], secret=b"", pass_fds=[reader]), MASKED)
    os.write(writer, SECRET + b"\n")
    expect(run(PRINT_SECRET, stdin=reader), MASKED)


def test_named_pipe():
    os.mkfifo("fifo", 0o600)
    expect(run(["true"], ["-f", "fifo", "-t", "300ms"]), refused("the passphrase didn't arrive in time"))
    writer = subprocess.Popen(shell(f"sleep 0.2; echo {SECRET.decode()} > fifo"))
    expect(run(PRINT_SECRET, ["-f", "fifo"]), MASKED)
    writer.wait()


def test_no_usable_passphrase():
    expect(run(["true"], ["-t", "300ms"], stdin=os.pipe()[0]), refused("the passphrase didn't arrive in time"))
    expect(run(["true"], stdin=os.openpty()[1]),
           refused("the passphrase has to come from a pipe or a private file"))
    expect(run(["true"], secret=b""), refused("the passphrase is blank"))
    expect(run(["true"], secret=b"a" * 4096),
           refused("the passphrase is longer than the 4,095 bytes that a terminal's line holds"))
    expect(run(["true"], ["-f", "missing"]),
           refused('can\'t read the passphrase: "missing": no such file or folder'))


run_tests(globals())
