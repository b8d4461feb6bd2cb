#!/usr/bin/env python3
"""The transcript that --plain writes."""
from harness import expect, python, run, run_tests, shell, stopped


def plain(script, options=()):
    return run(shell(script), ["--plain", *options], secret=b"hunter2\n")


def test_colors_titles_and_a_wiped_prompt():
    script = r'''printf '\033]0;signer\007\033[1;32mReady\033[0m\n'; read -rsp $'\033[1mPassphrase:\033[0m ' p
        printf '\r                  \r'; [ "$p" = hunter2 ] && printf '\033[?2004lsigned\r\n'; exit 3'''
    expect(plain(script), (3, b"Ready\nPassphrase:\nsigned\n", ""))


def test_backspaces():
    expect(plain(r"printf 'Working |\b/\b-\b\\\bdone\n\b\bcaf\303\251\be\nab\b \b\007c\n'"),
           (0, b"Working done\ncafe\nac\n", ""))


def test_line_ends():
    expect(plain(r"printf '\na  \r\n\r\n   \n10%%\r20%%\r    \r\033[K\n\tb\tc\033[2Cd\r\r\nlast '"),
           (0, b"\na\n\n\n10%\n20%\n\tb\tcd\nlast\n", ""))


def test_rebase():
    script = r'''for n in 1 2; do printf 'Rebasing (%s/2)\r' $n; read -rsp $'\033[KPassphrase: ' p; echo; done
        printf '\r\033[KSuccessfully rebased\n' '''
    expect(plain(script, ["--again-after", "Rebasing (*)"]),
           (0, b"Rebasing (1/2)\nPassphrase:\nRebasing (2/2)\nPassphrase:\nSuccessfully rebased\n", ""))


def test_question_that_the_command_is_stopped_at():
    script = r"printf 'File exists. \033[?2004h'; read -rp 'Overwrite? (y/N) ' a"
    stopped(plain(script, ["-t", "1s"]), 124, b"File exists. Overwrite? (y/N)\n", "nothing was typed")


def test_pauses():
    script = r'''printf 'one\033[3'; sleep 0.3; printf '1m twx'; sleep 0.3; printf '\bo \r'; sleep 0.3
        printf '\nend\r' '''
    expect(plain(script), (0, b"one two\nend\n", ""))


def test_passphrase_that_is_joined_up_or_loses_a_letter():
    script = r'''read -rsp 'Passphrase: ' p; printf '\n%sx\b%s\n%s\b.\n\033[%s ok' "${p:0:3}" "${p:3}" "$p" "$p" '''
    expect(plain(script), (0, b"Passphrase:\n********\n********.\n******** ok\n", ""))


def test_nothing_changes_without_it():
    expect(run(shell(r"printf '\033[1ma\033[0m |\b/  \r\nlast '")), (0, b"\033[1ma\033[0m |\b/  \r\nlast ", ""))


def test_help():
    assert b"--plain" in run([], ["--help"])[1]


def test_much_output_of_every_byte():
    lines = b"\t\n" + bytes(range(32, 127)) + bytes(range(128, 256))
    every_byte = "bytes(byte for byte in range(256) if byte not in (8, 27))"
    expect(run(python(f"sys.stdout.buffer.write({every_byte} * 40000)"), ["--plain"]), (0, lines * 40000 + b"\n", ""))


def test_line_and_title_of_many_megabytes():
    command = python(r"sys.stdout.buffer.write('é€'.encode() * 1000000 + b'\033]0;' + b'.' * 5000000 + b'\7! \r')")
    expect(run(command, ["--plain"]), (0, "é€".encode() * 1000000 + b"!\n", ""))


def test_several_passphrases():
    script = r"""read -rsp $'\033[1mKey:\033[0m ' k; echo; read -rsp 'Store: ' s; printf '\n50%%\r100%%\r\n'
        echo "${#s} ${#k} $k" """
    expect(run(shell(script), ["--plain"], b"open sesame\nhunter2\n", ["Store:", "Key:"]),
           (0, b"Key:\nStore:\n50%\n100%\n11 7 ********\n", ""))


run_tests(globals())
