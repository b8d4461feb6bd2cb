# Notes

## Rules that must always hold
1. None of my passphrases is ever in the transcript, however the command splits it up. It isn't
   readable there just because its pieces are colored, repeated or missing their punctuation.
2. A passphrase is typed only while its own prompt is showing and echo is off.
3. It's never typed again unless I was shown that it worked, and nothing else is ever typed. If I'm
   asked again without that, or there's an open question, the run ends.
4. If no safe moment comes, the command is stopped, and my script is told so.
5. Apart from the passphrases and their pieces, I get all of the command's output, even through a log
   filter. I get its exit status too. With `--plain`, what that leaves out is missing as well.
6. A signal that I send to the wrapper reaches the command.
7. A passphrase file that other users can get at is refused.
8. A cancelled run costs me no tries.
9. With `--plain`, line feeds and tabs are the only ASCII control characters of the command's that
   reach the transcript.
10. In a run whose transcript can be written, `--plain` never changes what's typed, or the exit
    status, except that its slower relaying counts toward the timeout.
11. However busy the machine is, the command starts in the foreground of its terminal.
12. A job that it starts with `nohup` or `setsid` outlives a run that ends by itself. The
    exceptions are in README.md's Limits, under [Ending](README.md#ending).

## Other rules
These add to what [README.md](README.md) says, and use its words.

### Reading the passphrases
- All are read and checked before the command starts. Any further lines of the input are ignored.
- One is refused if its line is missing or blank, is over 4,095 bytes or has a control character
  other than Tab, or if it would come from a terminal.
- On standard input, an unnamed pipe or a socket is accepted whatever its owner and mode.

### Prompts
- A prompt is matched against the cursor's whole line as a terminal would draw it, including any
  text that was left there, or if that's blank, the last line on the screen that has any text. Lines
  don't wrap, every character is one column wide, the screen keeps its first height, and scrolling
  regions aren't followed. A line of over 65,536 characters is never the prompt.
- An `--again-after` line is matched in the same way, when it ends. A blank line never counts, and
  several lines allow no more than one does. What it allows lasts until that prompt next comes.
- After an answer, only text that's printed since then can be a prompt or an `--again-after` line.
- If a prompt is showing with echo off but the command never seems to read, it's answered when the
  timeout is up. After the first answer, that's once nothing has changed for the timeout.
- A line that matches two prompts gives 125 at the moment that would have got an answer, even if
  they've been answered or the run has been cancelled.
- After the first answer, a prompt with echo on counts as an open question, whatever its text, and
  so does a line that matches two. One that has had its answer gives 123 in place of 122.

### Masks
- A mask is eight of the first of `*#x-~` that none of the passphrases has, or else of SUB.
- Each passphrase, and what's left of it without its punctuation, is masked from the start, whether
  or not it's typed, just as if it were the only one. Masks that would overlap become one, so a
  passphrase that contains another gets one mask. Two that are printed one after the other get one
  each, even if the first is the start of the second.
- Each piece gets its own mask, and the words and lines between them are relayed. A word is any
  letter or digit, in any script. What's split only by spaces, line breaks, escape sequences, quotes,
  backslashes or punctuation that the passphrase lacks is one piece, and those go with it.
- Escape sequences don't count toward the distance between pieces, but there can't be over 64 KB of
  them from one piece to the next.
- Every whole copy is masked, however the copies are interleaved. The exceptions are in README.md's
  Limits, under [Pieces that are missed](README.md#pieces-that-are-missed).
- A lone piece is masked if it could continue scattered pieces that came just before it.
- A copy's last piece may have fewer than four letters, and each copy takes just one such piece. If
  those letters start another copy's piece, the rest of that piece is masked too.
- A line that's redrawn after each key shows three letters at most, so long as it gains a letter
  every 250 bytes or so. If it gets to the end, it takes no short last piece.
- Output that may be the start of a passphrase is held back until more comes: after its first four
  letters, and after each later piece, up to 256 bytes more. If the output ends after more than half
  of a passphrase, that much is masked. If over 64 KB of spaces and escape sequences pile up behind
  what's held, they're relayed ahead of it.

### Plain lines
- A passphrase that's only spelled once the backspaces have been applied is masked. So is what's
  left of any text that would have been masked without `--plain`, unless over 64 KB of spaces and
  escape sequences came inside it.
- A backspace takes away one UTF-8 code point, or else one byte, and never a part of a mask.
- A mask of SUB stays, though the command's own SUBs are left out.
- An escape sequence that's left open ends at the next line feed. A tab, a backspace or a CR inside
  a title is part of the title.

### The command and its output
- Its output and errors both go to standard output, with no CR added to its lines. typist's own
  messages go to standard error, and never quote the command's output.
- It gets neither typist's standard input, its other descriptors nor variables that start with
  STET_. A script needs a `#!` line.
- A transcript that isn't being read holds up the command, and any stop, but not signals. That time
  still counts toward the timeout for a safe moment. If the run has been cancelled and the command
  has ended, the reader gets a few seconds, and then typist exits with 125.

### Signals and ending
- TERM, INT, HUP, QUIT, USR1, USR2, ALRM and CONT go to the command's process group, and WINCH
  resizes its terminal. Ctrl-Z suspends only typist. If INT kills the command, typist dies of it too.
- The 2 s that follow the command's end are over as soon as nothing has the terminal open. If
  something still has it then, the terminal's foreground process group is hung up on. For the first
  megabyte, time spent waiting for the transcript's reader doesn't count.
- To stop the command, its process group gets SIGTERM, and SIGKILL at most 2 s later. Whatever it
  was running outside the group, as under setsid or timeout, gets SIGTERM as soon as its parent is
  gone, and SIGKILL at most 2 s after the group. The terminal stays open until then.
- The same happens if the transcript can't be written, and to what the command was running if it
  ends after a cancel. A cancel in the 2 s after it ended stops what's left in its group.
- A daemon that had detached before the stop or the cancel is spared. So is one that the command
  starts after a cancel, if it has a session of its own and has lost its parent by the next cancel or
  the stop.
