#!/usr/bin/env python3
"""Runs that have several prompts, or ask again after a success."""
import os
from harness import SHORT, expect, python, run, run_tests, shell, stopped


def files(name, *contents):
    """Makes a private file with each of the contents, and returns the options that name them."""
    for number, content in enumerate(contents):
        with open(os.open(f"{name}{number}", os.O_WRONLY | os.O_CREAT, 0o600), "wb") as file:
            file.write(content)
    return [word for number in range(len(contents)) for word in ("-f", f"{name}{number}")]


def test_prompts_in_any_order_or_never():
    script = shell('''read -rsp "Key password for a: " k; echo; read -rsp "Store password: " s; echo
        echo "${#s} ${#k}"; echo "a=$s b=$k c=4711-0815"''')
    prompts = "Store password:", "Key password for *:", "PIN:"
    lines = b"open sesame\nst*r gazer\n4711-0815\n"
    for piped, options in (
        (lines, []),
        (b"", files("all", lines)),
        (b"", files("each", b"open sesame\nignored\n", b"st*r gazer\r\n\x03", b"4711-0815")),
    ):
        expect(run(script, options, piped, prompts),
               (0, b"Key password for a: \nStore password: \n11 10\na=######## b=######## c=########\n", ""))


def test_passphrases_that_are_equal_or_contain_each_other():
    result = run(shell('''
        read -rsp "Old: " a; echo; read -rsp "New: " b; echo; read -rsp "Again: " c; echo
        [ "$b" = "$c" ] && echo "changed $a to $b."
    '''), secret=b"sesame\nopen sesame 42\nopen sesame 42\nignored\n", prompts=["Old:", "New:", "Again:"])
    expect(result, (0, b"Old: \nNew: \nAgain: \nchanged ******** to ********.\n", ""))


def test_line_that_matches_two_prompts():
    script = 'read -rsp "Enter old passphrase: " p; echo; read -rsp "Enter new passphrase: " p; echo; echo changed'
    result = run(shell(script), secret=b"open sesame\nhunter2\n", prompts=["Enter*passphrase:", "Enter new*:"])
    stopped(result, 125, b"Enter old passphrase: \nEnter new passphrase: ", "more than one prompt")


def test_later_prompt_with_echo_on():
    result = run(shell('read -rsp "A: " p; read -rp "B: " p; echo answered'), SHORT, b"one\ntwo\n", ["A:", "B:"])
    stopped(result, 122, b"A: B: ", "waiting")


def test_later_prompt_long_before_a_flush():
    for before_flush in "", "echo(False)":
        result = run(python(f"""
            ask("A: "); {before_flush}
            say("B: "); time.sleep(1); say(str(ask("") == b"two"))
        """), secret=b"one\ntwo\n", prompts=["A:", "B:"])
        expect(result, (0, b"A: \nB: \nTrue", ""))


def test_later_prompt_from_a_command_that_checks_for_input_between_sleeps():
    result = run(python("""
        ask("A: "); echo(False); say("B: ")
        while not select.select([0], [], [], 0)[0]: time.sleep(0.05)
        say(str(line() == b"two"))
    """), SHORT, b"one\ntwo\n", ["A:", "B:"])
    expect(result, (0, b"A: \nB: True", ""))


def test_asking_again_after_each_success():
    result = run(shell(r"""for n in 1 2 3; do
        printf "Rebasing ($n/3)\r"; read -rsp "Enter passphrase: " p; echo; echo ${#p}; done; exit 5
    """), ["--again-after", "Rebasing (*)"], b"open sesame\n", ["Enter passphrase:"])
    expect(result, (5, b"".join(b"Rebasing (%d/3)\rEnter passphrase: \n11\n" % n for n in (1, 2, 3)), ""))


def test_several_successes_allow_one_answer():
    result = run(shell("""
        read -rsp "Passphrase: " p; echo; echo "signed a"; echo "signed b"
        read -rsp "Passphrase: " p; echo; echo "not signed c"; read -rsp "Passphrase: " p; echo; echo LOCKED
    """), ["--again-after", "signed *"], b"open sesame\n")
    stopped(result, 123, b"Passphrase: \nsigned a\nsigned b\nPassphrase: \nnot signed c\nPassphrase: ", "again")


def test_success_is_only_for_the_latest_answer():
    result = run(shell("""for n in 1 2; do
        read -rsp "Key A: " p; echo; echo rejected; read -rsp "Key B: " p; echo; echo signed; done
    """), ["--again-after", "signed"], b"open sesame\nhunter2\n", ["Key B:", "Key A:"])
    stopped(result, 123, b"Key A: \nrejected\nKey B: \nsigned\nKey A: ", "prompt 2")


def test_success_allows_nothing_after_a_cancel():
    result = run(shell("""trap "" TERM
        read -rsp "Passphrase: " p; echo; echo signed; kill -TERM $PPID; sleep 0.5
        read -rsp "Passphrase: " p; echo; echo signed
    """), ["--again-after", "signed"], b"open sesame\n")
    stopped(result, 122, b"Passphrase: \nsigned\nPassphrase: ", "canceled")


def test_most_prompts_with_the_longest_passphrases():
    secrets = [bytes(ord("a") + at * at % 23 for at in range(4094)) + b"%d" % n for n in range(8)]
    result = run(python("""
        for n in reversed(range(8)):
            answer = ask(f"Key {n}: "); say(f"{answer[-1:] == b'%d' % n} ")
            for at in range(0, len(answer), 80): say(answer[at:at + 80] + b"\\n")
            say("." * 300 + "\\n")
        say(bytes(range(256)) * 8000)
    """), secret=b"\n".join(secrets), prompts=[f"Key {n}:" for n in range(8)])
    shown = b"".join(b"Key %d: \nTrue ********\n%s\n" % (n, b"." * 300) for n in reversed(range(8)))
    expect(result, (0, shown + bytes(range(256)) * 8000, ""))


def test_refusals_come_before_the_command_starts():
    shared = files("shared", b"one", b"two")
    os.chmod("shared1", 0o640)
    for count, lines, options, reason in (
        (2, b"open sesame\n", [], "fewer lines"),
        (2, b"", files("short", b"one"), "fewer lines"),
        (3, b"one\n\nthree\n", [], "blank"),
        (2, b"", files("empty", b"one\ntwo\n", b""), "blank"),
        (2, b"one\nt\x03o\n", [], "control character"),
        (2, b"one\n" + b"a" * 4096, [], "longer than"),
        (2, b"", shared, "closed to others"),
        (9, b"one\n" * 9, [], "1 to 8"),
        (1, b"", files("extra", b"one", b"two"), "once for each"),
        (3, b"", files("too_few", b"one\ntwo\nthree", b"two"), "once for each"),
    ):
        stopped(run(["echo", "started"], options, lines, [f"Key {n}:" for n in range(count)]), 125, b"", reason)


def test_success_allows_no_answer_to_a_question_that_is_nearly_the_prompt():
    result = run(shell("""read -rsp "Key é ready? " p; echo; echo ok; read -rsp "Key b ready: " p; echo; echo answered
    """), ["--again-after", "ok"], b"open sesame\n", [r"Key ? ready\?"])
    stopped(result, 122, "Key é ready? \nok\nKey b ready: ".encode(), "waiting")


run_tests(globals())
