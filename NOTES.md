# Notes

## Rules that must always hold
1. None of my passphrases is ever in the transcript, however the command splits it up. It isn't
   readable there just because its pieces are colored, repeated or missing their punctuation.
2. A passphrase is typed only while its own prompt is showing and echo is off.
3. It's never typed again unless I was shown that it worked, and nothing else is ever typed. If I'm
   asked again without that, or there's an open question, the run ends.
4. If no safe moment comes, the command is stopped, and my script is told so.
5. Apart from the passphrases and their pieces, I get all of the command's output, even through a log
   filter. I get its exit status too. With `--plain`, what that leaves out is missing as well.
6. A signal that I send to the wrapper reaches the command.
7. A passphrase file that other users can get at is refused.
8. A cancelled run costs me no tries.
9. With `--plain`, line feeds and tabs are the only ASCII control characters of the command's that
   reach the transcript.
10. In a run whose transcript can be written, `--plain` never changes what's typed, or the exit
    status, except that its slower relaying counts toward the timeout.
11. However busy the machine is, the command starts in the foreground of its terminal.
12. A job that it starts with `nohup` or `setsid` outlives a run that ends by itself.

## Other rules
- A passphrase is refused if it's blank, is over 4,095 bytes or has a control character other than
  Tab, since a terminal wouldn't deliver it intact. It's also refused if it would come from a terminal.
- There can be up to 8 prompts, numbered from 1 in the order of their `-p`. With one `-f`, or none,
  prompt n gets line n, and later lines are ignored. With an `-f` for each, it gets the first line of
  file n. All are read and checked before the command starts, and each gets the timeout to arrive.
  Any refusal, a missing line, a ninth `-p` or another count of `-f` gives 125.
- On standard input, an unnamed pipe or a socket is accepted whatever its owner and mode.
- The prompt is matched against the cursor's whole line as a terminal would draw it, including any
  text that was left there, or if that's blank, the last line on the screen that has any text. Lines
  don't wrap, every character is one column wide, the screen keeps its first height, and scrolling
  regions aren't followed. A line of over 65,536 characters is never the prompt.
- The prompts may come in any order, or never. After an answer, only text that's printed since then
  can be a prompt. The timeout for a safe moment is for the first answer, and 124 means that nothing
  at all was typed.
- If a prompt is showing with echo off but the command never seems to read, it's answered when the
  timeout is up, since the command may be checking for input between sleeps. After the first answer,
  that's once nothing has changed for the timeout.
- A line that matches two prompts gets nothing, even if they've been answered or the run has been
  cancelled. At the moment that would have got an answer, the command is stopped with 125.
- After the first answer, a prompt that could be answered but has echo on counts as an open question,
  whatever its text. So does a line that matches two prompts with echo on.
- A line that matches `--again-after`, and no prompt, lets the prompt that was answered last be
  answered once more, whenever it next comes. It's matched as a prompt is, when LF or CR ends it, on
  the text that has been printed since that answer. A blank line never counts, and several lines
  allow no more than one does.
- Once TERM, INT, HUP or QUIT has been passed along, nothing more is typed. If the command carries
  on, it's stopped at the moment that would have got an answer: with 124 if nothing has been typed,
  and otherwise 122.
- An *open question* is text on the cursor's own line, printed since the latest answer, that
  has a `?` or ends with `:`, ignoring spaces. Unless the command is known to be busy, it ends the
  run with 122: once it has settled if the terminal reads lines with echo off, and otherwise once
  nothing has changed for the timeout. A prompt that has had its answer gives 123 instead, and with
  several prompts the message has its number.
- With no open question, the run still ends with 122 once nothing has changed for the timeout, if the
  command is known to be reading the terminal. That covers a passphrase that was discarded. Where
  /proc can't tell, a terminal that reads lines with echo off counts as being read.
- The mask is eight of the first of `*#x-~` that none of the passphrases has, or else of SUB.
- Each passphrase is masked from the start, whether or not it's typed, just as if it were the only
  one. Masks that would overlap become one, so a passphrase that contains another gets one mask. Two
  that are printed one after the other get one each, even if the first is the start of the second.
- If eight bytes or more are left of a passphrase without its spaces, tabs and ASCII punctuation, then
  what's left is masked too, just as if it were another passphrase.
- A passphrase of eight letters or more is also masked with quotes, backslashes or punctuation that
  it lacks between its letters, or with any text between pieces of four letters or more, which can
  be about 250 bytes apart. Here a letter is any of its bytes but a space, a tab, a quote or a
  backslash. The last piece may be shorter, and is then left showing if the text before it happens
  to have the same letters.
- Escape sequences can come anywhere in or between the pieces. They don't count toward the distance,
  but there can't be over 64 KB of them from one piece to the next. Those inside a piece go with it.
- Each piece gets its own mask, and the words and lines between them are relayed. What's split only
  by spaces, line breaks, escape sequences or punctuation is one piece. A word is any letter or
  digit, in any script. From the first piece to the last, any four letters in a row of the passphrase
  are a piece, even if they repeat, so a line that's redrawn after each key shows three at most.
  That needs it to gain a letter every 250 bytes or so.
- Every whole copy is masked, however the copies are interleaved, and so is a lone piece that could
  continue scattered ones before it. Each copy takes just one short last piece. A line that's redrawn
  after each key takes none, if it gets to the end. If a copy ends with up to three letters that start
  another's piece, the rest of that piece is masked too.
- Output that may be the start of the passphrase is held back until more comes: after its first four
  letters, and after each later piece, up to 256 bytes more. If the output ends after more than half
  of the passphrase, that much is masked. If over 64 KB of spaces and escape sequences pile up behind
  what's held, they're relayed ahead of it.
- With `--plain`, a passphrase is looked for in the plain lines, so one that's only spelled once the
  backspaces have been applied is masked. What's left there of any text that would have been masked
  without `--plain` is masked too, unless over 64 KB of spaces and escape sequences came inside it.
  A backspace takes away a character of the command's, and never one of a mask. A mask of SUB stays.
- For `--plain`, a character is one UTF-8 code point, or else one byte. An escape sequence that's left
  open ends at the next line feed. A tab, a backspace or a CR inside a title is part of the title.
- The command's output and errors both go to standard output, with no CR added to its lines.
  typist's own messages go to standard error, and never quote the command's output.
- The command gets neither typist's standard input, its other descriptors nor variables that start
  with STET_. A script needs a `#!` line.
- When the command ends, whatever still has the terminal open gets up to 2 s to finish, and its
  output is relayed and masked. Nothing is typed meanwhile, and the status is the command's. For the
  first megabyte, time spent waiting for the transcript's reader doesn't count.
- As soon as nothing has the terminal open, that wait ends, and the command's jobs are left running.
  If something still has it after the 2 s, the terminal's foreground process group is hung up on.
- To stop the command, its process group gets SIGTERM, and SIGKILL at most 2 s later. Whatever it
  was running outside the group, as under setsid or timeout, gets SIGTERM as soon as its parent is
  gone, and SIGKILL at most 2 s after the group. The terminal stays open until then. That also happens
  if the transcript can't be written. A daemon whose parent had already exited keeps running.
- If the command ends after TERM, INT, HUP or QUIT was passed along, what it was running is stopped
  in the same way, and the status is the command's. So is what's left in its group if that signal
  comes in the 2 s after it ended. Daemons that had detached before the signal are spared. So is one
  that the command starts later, if it has a session of its own and has lost its parent by the next
  such signal or the stop.
- TERM, INT, HUP, QUIT, USR1, USR2, ALRM and CONT go to the command's process group, and WINCH
  resizes its terminal. Ctrl-Z suspends only typist. If INT kills the command, typist dies of it too.
- A transcript that isn't being read holds up the command, and any stop, but not signals. That time
  still counts toward the timeout for a safe moment. If TERM, INT, HUP or QUIT has been passed along
  and the command has ended, the reader gets a few seconds, and then typist exits with 125.
