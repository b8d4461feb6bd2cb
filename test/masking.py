#!/usr/bin/env python3
"""How the passphrase is masked when the command prints it back."""
from harness import SECRET, expect, python, run, run_tests, shell


def test_longest_passphrase_printed_back_in_pieces():
    secret = bytes(ord("a") + at * at % 23 for at in range(4095))
    expect(run(python("""
        answer = ask(); say(f"{len(answer)} ")
        for at in range(0, len(answer), 80): say(answer[at:at + 80] + b"\\n"); time.sleep(0.01)
    """), secret=secret + b"\r\n"), (0, b"Passphrase: \n4095 ********\n", ""))


def test_passphrase_printed_back_with_other_text_between_its_pieces():
    for secret, script, shown in (
        (SECRET, 'fold -w8 <<< "$p" | sed "s/^/debug: /"', b"debug: ******** \ndebug: ********\n"),
        (SECRET, 'printf "%q\\n" "$p"', b"********\n"),
        (b"it's a long secret", 'PS4=+; set -x; : "$p"', b"+: '********'\n"),
        (SECRET, 'for n in $(seq ${#p}); do printf "\\r> %s" "${p:0:n}"; done', b"\r> c\r> co\r> cor\r> ********"),
    ):
        expect(run(shell(f'read -rsp "Passphrase: " p; {script}'), secret=secret), (0, b"Passphrase: " + shown, ""))


def test_passphrase_printed_back_colored_twice_or_without_its_punctuation():
    for secret, script, shown in (
        (b"MyPassword!2027", r"""printf 'PASS=%q\n' "$p" | sed 's/Pass/\x1b[31m&\x1b[0m/'""", b"PASS=********\n"),
        (b"blue Xk39fjq2LmZp0", 'for w in $p; do echo "trace: $w"; echo "got $w"; done',
         b"trace: ********\ngot ********\n" * 2),
        (b"correct-horse-battery-staple", "IFS=-; echo $p", b"********\n"),
    ):
        expect(run(shell(f'read -rsp "Passphrase: " p; {script}'), secret=secret), (0, b"Passphrase: " + shown, ""))


def test_longest_passphrase_printed_back_in_all_those_ways_at_once():
    secret = b"-".join(b"%04d" % (n * n % 9973) for n in range(819)) + b"Z"
    script = r"""read -rsp "Passphrase: " p; IFS=-
        for w in $p; do for n in 1 2; do printf 'got %s\033[K%s\n' "${w:0:2}" "${w:2}"; done; done"""
    expect(run(shell(script), secret=secret), (0, b"Passphrase: " + b"got ********\n" * 1638, ""))


def test_endless_copies_that_overlap():
    code, transcript, _ = run(python("sys.stdout.write('1111 and ' + '1,' * 500000)"), secret=b"11111111")
    expect((code, transcript.translate(None, b"*,")), (0, b" and "))


def test_output_between_the_pieces_of_the_passphrase_is_relayed():
    result = run(shell("""read -rsp "Passphrase: " p; echo
        echo "Signing release.tar"; echo "WARNING: key revoked"; echo "Finished 2027-01-06"
    """), secret=b"release2027\n")
    expect(result, (0, b"Passphrase: \nSigning ********.tar\nWARNING: key revoked\nFinished ********-01-06\n", ""))


def test_pieces_with_a_long_line_between_them():
    script = r'read -rsp "Passphrase: " p; echo; set -- $p; printf "got: %s\n%0200d\ngot: %s\n" "$1" 0 "$2"'
    expect(run(shell(script), secret=b"open sesame\n"),
           (0, b"Passphrase: \ngot: ********\n" + b"0" * 200 + b"\ngot: ********\n", ""))


def test_punctuation_after_a_mask_is_relayed():
    script = r"""read -rsp "Passphrase: " p; echo; printf '<%s\033[1m%s%%\033[0m> 100%% ~ok\n' "${p:0:3}" "${p:3}" """
    expect(run(shell(script), secret=b"blue-sky~2027\n"), (0, b"Passphrase: \n<********%\033[0m> 100% ~ok\n", ""))


def test_line_that_is_redrawn_after_each_key_keeps_its_label():
    script = r"""read -rsp "Passphrase: " p; echo; for n in $(seq ${#p}); do printf '\rPIN: %s' "${p:0:n}"; done; echo"""
    expect(run(shell(script), secret=b"hunter2027\n"),
           (0, b"Passphrase: \n\rPIN: h\rPIN: hu\rPIN: hun" + b"\rPIN: ********" * 7 + b"\n", ""))


run_tests(globals())
