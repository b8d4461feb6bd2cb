#!/usr/bin/env python3
"""How the command finds things as it starts."""
import os
import shutil
import subprocess
from concurrent.futures import ThreadPoolExecutor
from itertools import product
from harness import SECRET, command_line, expect, python, run, run_tests, shell

# With one processor, the command usually runs before the process that started it does again.
ONE_PROCESSOR = ["taskset", "-c", str(min(os.sched_getaffinity(0)))]


def run_under(launcher, command, **more):
    done = subprocess.run(launcher + command_line(command), input=SECRET, capture_output=True, timeout=50, **more)
    return done.returncode, done.stdout


def program(name, text):
    # Another process writes it, since a file that a thread here had open could be too busy to run.
    subprocess.run(shell(f"cat > {name}; chmod +x {name}"), input=text.encode(), check=True)
    return f"./{name}"


def test_command_starts_in_the_foreground():
    for _ in range(100):
        fields = run_under(ONE_PROCESSOR, ["cat", "/proc/self/stat"])[1].split()
        pid, group, foreground = fields[0], fields[4], fields[7]
        expect((group, foreground), (pid, pid))


def test_no_command_starts_in_the_background_however_busy_the_machine_is():
    script = program("show_stat", f"#!{shutil.which('cat')} /proc/self/stat\n")
    commands = ["cat", "/proc/self/stat"], [script], ["sh", "-c", 'read -r stat < /proc/$$/stat; echo "$stat"']
    launchers = [], ONE_PROCESSOR, ONE_PROCESSOR + ["nice"]

    def check(case):
        code, transcript = run_under(*case)
        fields = transcript.split()
        expect((case, code, fields[4], fields[7]), (case, 0, fields[0], fields[0]))

    with ThreadPoolExecutor(16) as pool:
        list(pool.map(check, list(product(launchers, commands)) * 20))


def test_what_the_command_inherits():
    launcher = shell('ulimit -Sn 300; umask 027; exec "$@"') + ["-"]
    expect(run_under(launcher, ["sh", "-c", 'ulimit -Sn; umask; echo "$0"']), (0, b"300\n0027\nsh\n"))
    expect(run_under([], ["grep", "SigBlk", "/proc/self/status"]), (0, b"SigBlk:\t0000000000000000\n"))
    variables = {"PATH": os.defpath, "ODD": "a=b\n", "STET_ANYTHING": "1"}
    expect(run_under([], ["env"], env=variables), (0, f"PATH={os.defpath}\nODD=a=b\n\n".encode()))


def test_each_way_of_failing_to_start():
    for name, status, message in (
        ("./missing", 127, "command not found"),
        (program("no_interpreter", "#!/no/such/shell\n"), 127, "command not found"),
        (program("no_first_line", "echo ran\n"), 126, "can't be run"),
        ("/", 126, "can't be run"),
        ("", 126, "can't be run"),
    ):
        code, transcript, messages = run([name])
        expect((name, code, transcript, messages.split(": ")[-1]), (name, status, b"", message + "\n"))
    for status in 125, 126, 127:
        expect(run(shell(f"echo not_found >&2; exit {status}")), (status, b"not_found\n", ""))


def test_command_has_the_terminal_to_itself():
    expect(run(python("print(os.getpid() == os.getpgrp() == os.tcgetpgrp(0), *map(os.get_blocking, (0, 1, 2)))")),
           (0, b"True True True True\n", ""))
    expect(run(["sh", "-c", "ls /proc/$$/fd"])[1].split(), [b"0", b"1", b"2"])
    for _ in range(20):
        expect(run(["stty", "-echo"]), (0, b"", ""))


def test_command_that_cannot_start():
    expect(run(["no-such-command"]), (127, b"", "typist: no-such-command: command not found\n"))
    subprocess.run(shell("echo text > not_a_program; chmod 600 not_a_program"), check=True)
    expect(run(["./not_a_program"])[0], 126)


run_tests(globals())
