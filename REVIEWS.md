# Reviews

## 2027-01-06, at 96764a2
All of this was seen in the built program. In the commands below, `ask` stands for
`read -rsp "Passphrase: " p; echo`, and `run 'SCRIPT'` for `typist -p Passphrase: bash -c 'SCRIPT'`.

### What was tried
- ssh-keygen, openssl, gpg (loopback and pinentry-curses) and `git rebase -S`, with right and wrong
  passphrases, and typist inside typist.
- Arguments and prompts that aren't ASCII or UTF-8, a 4,095-byte passphrase, CR LF, a BOM, links,
  named pipes, closed descriptors, odd window sizes and huge timeouts.
- Seven signals with and without `--plain`, signals that were ignored or blocked at the start, job
  control, discarded input, and killing typist.
- 8,000 random outputs, for the rules of `--plain` (against a model), one to four passphrases in
  pieces, and different cuts into chunks. Then outputs of up to 300 MB.

Nothing was typed at a wrong moment, outside the gaps that README.md names, and nothing panicked.

### Bugs, worst first
**1. The whole passphrase shows if it has a color in it as well as quoting or labels.** With the
passphrase `MyPassword!2027`:

    run 'ask; printf "PASS=%q\n" "$p" | grep --color=auto -i pass'

- Right: `PASS=********`, which is what it gives without the color, or with `--plain`. It's also
  masked with the color but no quoting. Rule 1 has no exception for the two together. README.md allows
  splitting by escape sequences and "also" by punctuation, and NOTES.md says that what's split only by
  those is one piece. `--color=auto` is on because the command has a terminal.
- Got: `PASS=MyPassword\!2027`, with `PASS` and `Pass` in red, and status 0.
- The smallest case, with `open sesame`, is `run 'printf "op\033[1men\\\\ sesame\n"'`. JSON's `\"` does
  the same. So do labels: with `correct horse battery staple`, all four words show in
  `run 'ask; printf "got: %s\n" $p | grep --color=auto e'`.

**2. If each piece is printed twice, the last one shows.** A shell's trace does that. With the
passphrase `blue Xk39fjq2LmZp0`:

    run 'ask; set -x; for w in $p; do echo "got $w"; done'

- Right: a mask for all four. The trace and the output each have the whole passphrase, in order, in
  pieces of four letters or more that are close together, which README.md says is masked. Either one
  is masked if it's printed alone, or after the other.
- Got: three masks, and then the line `got Xk39fjq2LmZp0`, with or without `--plain`. In the same way,
  a 32-character passphrase that's folded at 16, with each line logged twice, shows its second half.

**3. Output that repeats the passphrase's first four letters is relayed about 100 times slower.**
This takes an unlucky passphrase, such as the PIN `00001234` with a hex dump of padding:

    run 'yes 0000000000000000000000000000000 | head -c 10000000; ask'

- Right: the prompt is answered in about a second, as it is with `12340000`. README.md gives 15 MB/s.
- Got: 124 after 30 s, with nothing typed. With the prompt first, the same 10 MB took 53 s. `--plain`
  is nearly twice as slow again.

### Known gaps that could hurt, for the owner to decide
README.md or NOTES.md names each of these.
- **`--plain` can change what's typed and the status,** which the ticket says it never does. With
  300 MB of ordinary lines before the prompt, the run gives 0 without it, and 124 with it. With the
  transcript on /dev/full, the passphrase is typed only with `--plain`.
- **The end of the output can be lost with status 0 and no message.** In
  `run 'ask; exec > >(sort -n); seq 2000000'`, about 8 of the 15 MB arrived, though the filter was
  still printing when its 2 s were up. A filter that starts 2.5 s late loses everything.
- **Another question can get the passphrase.** A command that gave up on its prompt without reading,
  and then asked `Comment:`, got the passphrase as the comment.
- **Tries can run out.** Three `Wrong, try again:` questions that echo, and time out after 1 s each,
  reached the lockout. So did `--again-after 'Trying *'`, where that line comes before each try.
- **A short passphrase shows if it's quoted.** `set -x` gives `'it'\''s me'` for `it's me`.
- **An inner terminal that echoes gets the passphrase.** Under `script`, it was in script's own log.
- **Work can be stopped as a question.** A program with threads that paused after `Signing:` for
  longer than the timeout got 122.

### Smaller things
- `--plain` keeps the text of screen's and tmux's window title, `ESC k title ESC \`. It also drops the
  letter after a sequence that CAN has cancelled, so `ESC [ 3 CAN text` gives `ext`.
- If a passphrase in pieces ends with three of the same letter, the last can show: `open sesame1000`,
  a word to each labeled line, ends as `got: ********0`.
