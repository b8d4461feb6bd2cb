"""Helpers for the scripts that run the built program on real pseudo-terminals."""
import os
import subprocess
import sys
import textwrap
import time
from concurrent.futures import ThreadPoolExecutor
from signal import SIGKILL

PROGRAM = os.environ["PROGRAM"]
SECRET = b"correct horse 42"
PROMPTS = ["Passphrase:"]

# Long enough for a child to start on a busy machine.
SHORT = ["--timeout", "3s"]

# What every Python child starts with.
PRELUDE = """
import os, select, signal, sys, termios, time, tty
def say(text): os.write(1, text if isinstance(text, bytes) else text.encode())
def echo(on, when=termios.TCSANOW):
    modes = termios.tcgetattr(0)
    modes[3] = modes[3] | termios.ECHO if on else modes[3] & ~termios.ECHO
    termios.tcsetattr(0, when, modes)
def line(): return os.read(0, 8192).rstrip(b"\\n")
def ask(prompt="Passphrase: "):
    echo(False, termios.TCSAFLUSH); say(prompt); answer = line(); echo(True); say("\\n")
    return answer
def judge(answer): say("right\\n" if answer == %r else "wrong\\n")
""" % SECRET


def python(code):
    return [sys.executable, "-c", PRELUDE + textwrap.dedent(code)]


def shell(code):
    return ["bash", "-c", code]


def command_line(command, options=(), prompts=PROMPTS):
    return [PROGRAM, *(word for prompt in prompts for word in ("--prompt", prompt)), *options, "--", *command]


def run(command, options=(), secret=SECRET + b"\n", prompts=PROMPTS, **more):
    """Returns the exit code, the transcript and the wrapper's own messages."""
    if "stdin" not in more:
        more["input"] = secret
    done = subprocess.run(command_line(command, options, prompts), capture_output=True, timeout=50, **more)
    return done.returncode, done.stdout, done.stderr.decode()


def start(command, stdout=subprocess.PIPE):
    typist = subprocess.Popen(command_line(command), stdin=subprocess.PIPE, stdout=stdout,
                              stderr=subprocess.DEVNULL)
    typist.stdin.write(SECRET)
    typist.stdin.close()
    return typist


def start_sleeper(then="time.sleep(40)"):
    """Returns the wrapper and its command's pid, once the command is running."""
    typist = start(python("say(f'{os.getpid()}\\n')\n" + textwrap.dedent(then)))
    return typist, int(typist.stdout.readline())


def becomes_gone(pid):
    deadline = time.monotonic() + 20
    while os.path.exists(f"/proc/{pid}/exe"):
        assert time.monotonic() < deadline, f"{pid} is still running"
        time.sleep(0.02)


def survivors(pids):
    """Kills those that are still running, and returns them."""
    # Only a process that has yet to exit has a program.
    running = [pid for pid in pids if os.path.exists(f"/proc/{pid}/exe")]
    for pid in running:
        os.kill(pid, SIGKILL)
    return running


def expect(actual, expected):
    assert actual == expected, f"expected {expected!r:.500}, but got {actual!r:.500}"


def stopped(result, code, transcript, reason):
    expect(result[:2], (code, transcript))
    assert reason in result[2], result[2]


def run_tests(names):
    tests = [test for name, test in names.items() if name.startswith("test_")]
    with ThreadPoolExecutor(4) as pool:
        for result in [pool.submit(test) for test in tests]:
            result.result()
