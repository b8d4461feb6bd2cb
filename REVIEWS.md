# Reviews

## 2027-01-06, at 96764a2
All of this was seen in the built program. In the commands below, `ask` stands for
`read -rsp "Passphrase: " p; echo`, and `run 'SCRIPT'` for `typist -p Passphrase: bash -c 'SCRIPT'`.

### What was tried
- ssh-keygen, openssl, gpg (loopback and pinentry-curses) and `git rebase -S`, with right and wrong
  passphrases, and typist inside typist.
- Arguments and prompts that aren't ASCII or UTF-8, a 4,095-byte passphrase, CR LF, a BOM, links,
  named pipes, closed descriptors, odd window sizes and huge timeouts.
- Seven signals with and without `--plain`, signals that were ignored or blocked at the start, job
  control, discarded input, and killing typist.
- 8,000 random outputs, for the rules of `--plain` (against a model), one to four passphrases in
  pieces, and different cuts into chunks. Then outputs of up to 300 MB.

Nothing was typed at a wrong moment, outside the gaps that README.md names, and nothing panicked.

### Bugs, worst first
**1. The whole passphrase shows if it has a color in it as well as quoting or labels.** With the
passphrase `MyPassword!2027`:

    run 'ask; printf "PASS=%q\n" "$p" | grep --color=auto -i pass'

- Right: `PASS=********`, which is what it gives without the color, or with `--plain`. It's also
  masked with the color but no quoting. Rule 1 has no exception for the two together. README.md allows
  splitting by escape sequences and "also" by punctuation, and NOTES.md says that what's split only by
  those is one piece. `--color=auto` is on because the command has a terminal.
- Got: `PASS=MyPassword\!2027`, with `PASS` and `Pass` in red, and status 0.
- The smallest case, with `open sesame`, is `run 'printf "op\033[1men\\\\ sesame\n"'`. JSON's `\"` does
  the same. So do labels: with `correct horse battery staple`, all four words show in
  `run 'ask; printf "got: %s\n" $p | grep --color=auto e'`.

**2. If each piece is printed twice, the last one shows.** A shell's trace does that. With the
passphrase `blue Xk39fjq2LmZp0`:

    run 'ask; set -x; for w in $p; do echo "got $w"; done'

- Right: a mask for all four. The trace and the output each have the whole passphrase, in order, in
  pieces of four letters or more that are close together, which README.md says is masked. Either one
  is masked if it's printed alone, or after the other.
- Got: three masks, and then the line `got Xk39fjq2LmZp0`, with or without `--plain`. In the same way,
  a 32-character passphrase that's folded at 16, with each line logged twice, shows its second half.

**3. Output that repeats the passphrase's first four letters is relayed about 100 times slower.**
This takes an unlucky passphrase, such as the PIN `00001234` with a hex dump of padding:

    run 'yes 0000000000000000000000000000000 | head -c 10000000; ask'

- Right: the prompt is answered in about a second, as it is with `12340000`. README.md gives 15 MB/s.
- Got: 124 after 30 s, with nothing typed. With the prompt first, the same 10 MB took 53 s. `--plain`
  is nearly twice as slow again.

### Known gaps that could hurt, for the owner to decide
README.md or NOTES.md names each of these.
- **`--plain` can change what's typed and the status,** which the ticket says it never does. With
  300 MB of ordinary lines before the prompt, the run gives 0 without it, and 124 with it. With the
  transcript on /dev/full, the passphrase is typed only with `--plain`.
- **The end of the output can be lost with status 0 and no message.** In
  `run 'ask; exec > >(sort -n); seq 2000000'`, about 8 of the 15 MB arrived, though the filter was
  still printing when its 2 s were up. A filter that starts 2.5 s late loses everything.
- **Another question can get the passphrase.** A command that gave up on its prompt without reading,
  and then asked `Comment:`, got the passphrase as the comment.
- **Tries can run out.** Three `Wrong, try again:` questions that echo, and time out after 1 s each,
  reached the lockout. So did `--again-after 'Trying *'`, where that line comes before each try.
- **A short passphrase shows if it's quoted.** `set -x` gives `'it'\''s me'` for `it's me`.
- **An inner terminal that echoes gets the passphrase.** Under `script`, it was in script's own log.
- **Work can be stopped as a question.** A program with threads that paused after `Signing:` for
  longer than the timeout got 122.

### Smaller things
- `--plain` keeps the text of screen's and tmux's window title, `ESC k title ESC \`. It also drops the
  letter after a sequence that CAN has cancelled, so `ESC [ 3 CAN text` gives `ext`.
- If a passphrase in pieces ends with three of the same letter, the last can show: `open sesame1000`,
  a word to each labeled line, ends as `got: ********0`.

## 2027-01-06, a second review, at e704682
The code is the same as above, and this looks where that review didn't. All of it was seen in the
built program. `ask` and `run` are as above, and the passphrase is `open sesame` unless one is given.

### What was tried
- Some 30,000 starts, up to 64 at a time on 4 cores, jobs that are left behind, and large outputs
  during a stop or a cancel.
- keytool, zip, unzip, ssh-add, `ssh-keygen -p`, systemd-ask-password, `git credential`, make, Node's
  readline and a curses form.
- What the command inherits (variables, limits, PATH and 100,000 arguments), odd names for `-f`, low
  limits, SIGCHLD ignored, and a working folder or a typist that has been deleted.
- A transcript on a pipe, a socket and a terminal, each also non-blocking or stalled.
- Passphrases printed back by `ls`, `od`, `tr` and HTML or URL escaping.

Nothing panicked, and no passphrase was typed twice.

### Bugs, worst first
**1. A job that a script starts with `nohup` or `setsid`, just before it ends, never runs.** That's a
usual way for a deployment script to start its server:

    run 'ask; nohup sh -c "sleep 0.3; touch up" >log 2>&1 & echo started'

- Right: `up` is made. NOTES.md says that what's left is hung up on, but that's what `nohup` and
  `setsid` are there to survive. They do, 20 times in 20, if the script ends with `sleep 0.1`, or is
  run without typist.
- Got: status 0 and no warning, but no `up`, 20 times in 20 with either. `script` has the same
  weakness, but less often: it lost 8 in 20.

**2. On a busy machine, a command that asks at once sometimes fails with the right passphrase.**
With a key from `openssl genpkey -algorithm ed25519 -aes128`, and its passphrase in `pw`:

    seq 3000 | xargs -P64 -I{} sh -c \
      "typist -p 'Enter pass*:' -f pw openssl pkey -in key.pem -noout >/dev/null; echo \$?" | sort | uniq -c

- Right: 0 every time, since the command asks properly and the passphrase is right.
- Got: 1 in 13 runs, and in 18 on a second go. openssl prints its prompt three times, and gives up
  with `unable to get passphrase`. Four runs at a time, beside eight busy loops, failed 2 times in
  600. `dash -mc 'echo hi'` once in 2,000 runs printed nothing, and got 124.
- The quick way to see it is a C program that returns `tcgetpgrp(0) != getpgrp()`. Under
  `taskset -c 0`, it found itself in the background in 223 runs of 300. When openssl was held back
  until that program succeeded, none of 6,000 runs failed.

**3. A command that redraws its prompt as it accepts the answer is stopped in the middle of its
work,** if it has threads. With `-t 3s`:

    run 'read -rsp "Passphrase: " p; printf "\rPassphrase: \n"; node -e "setTimeout(() => console.log(1), 5000)"'

- Right: `1`, and status 0. Echo is back on, the line has ended and nothing is reading, and README.md
  says that typist then "waits for as long as the command does".
- Got: 123 after 3 s, with "it was probably rejected", though it was accepted.
- If echo stays off, a second of work is enough, as with a Node readline prompt that hides its input
  by redrawing. That case is hard to tell from being asked again, but Limits doesn't warn of it.

**4. During a stop or a cancel, output beyond about 1 MB is lost, and whatever prints it is killed.**

    run 'ask; trap "seq 400000; touch cleaned; exit" TERM; ask'

- Right: 123, with all 2.7 MB relayed and `cleaned` made. Rule 5 promises all the output, the command
  has 2 s after SIGTERM, and typist otherwise relays that much in 0.1 s. It works with `seq 100000`.
- Got: 123, but the transcript breaks off after 1.06 MB with no word of that, and there's no `cleaned`.
- README.md also says that a filter which ignores the signal keeps what it was holding. But
  `run 'ask; exec > >(trap "" TERM; tac); seq 400000; sleep 5'`, sent TERM after 1 s, gave about
  152,000 of the 400,000 lines.

### Known gaps that could hurt, for the owner to decide
Each of these follows from a rule in README.md or NOTES.md.
- **A passphrase that's split at its own hyphens shows every word.** For
  `correct-horse-battery-staple`, `run 'ask; IFS=-; echo $p'` gives `correct horse battery staple`,
  since not all of it was printed. A recovery key like `ABCD-EFGH-IJKL-MNOP`, a group to a line, shows
  too. This comes closest to what SPEC.md rules out.
- **Punctuation between its letters shows all of it, if the passphrase has that mark too.** For
  `open, sesame`, Python's `print(list(p))` and `sed 's/./&,/g'` are relayed as they are. NOTES.md has
  this exception, but README.md just says that it can be split by punctuation.
- **One short word, or one escaped character, can show all the rest.** `the quick brown foxes jumped`,
  a word to each labeled line, gets no mask at all. Nor does `P@ssw0rd-Xk39fjq2` as it's written in a
  URL, `P%40ssw0rd-Xk39fjq2`.
- **A prompt below the cursor can answer a question above it.** In
  `run 'stty -echo; printf "PIN:\n\nPassphrase:\n\033[2A"; read -r pin'`, the cursor is on the blank line
  under `PIN:`, and the passphrase is typed.
- **A curses form's second prompt can go unanswered.** To turn `Old passphrase:` into
  `New passphrase:`, curses prints only `New`, so the run ends with 122 though the prompt is showing.
- **A command whose key is cached is stopped with 124** if its work outlasts the timeout, though it
  could have taken as long as it liked if it had asked.

### Smaller things
- If typist is suspended past its timeout, it gives 124 as it resumes, and says that the prompt didn't
  settle, though the command has been waiting there.
- In `run 'ask; timeout 100 bash -c ask'`, the second question is in the background and never shows.
  With `-t 3s`, typist was still waiting after 12 s.
