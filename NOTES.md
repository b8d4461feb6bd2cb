# Notes

## Open questions
- **Should the passphrase still be typed after TERM, INT, HUP or QUIT, if the command carries on?**
  We say yes, since a command may ignore HUP, and the run only counts as cancelled once it ends. So
  one that takes its time over ending, with the prompt showing, can still be given its one try.

## Rules that must always hold
1. My passphrase is never in the transcript, however the command splits it up.
2. It's typed only while the prompt that I described is showing and echo is off.
3. It's typed at most once, and nothing else is ever typed. If I'm asked again, or there's an open
   question, the run ends.
4. If no safe moment comes, the command is stopped, and my script is told so.
5. Apart from the passphrase and its pieces, I get all of the command's output, even through a log
   filter. I get its exit status too.
6. A signal that I send to the wrapper reaches the command.
7. A passphrase file that other users can get at is refused.
8. A cancelled run costs me no tries.

## Other rules
- A passphrase is refused if it's blank, is over 4,095 bytes or has a control character other than
  Tab, since a terminal wouldn't deliver it intact. It's also refused if it would come from a terminal.
- On standard input, an unnamed pipe or a socket is accepted whatever its owner and mode.
- The prompt is matched against the cursor's whole line as a terminal would draw it, including any
  text that was left there, or if that's blank, the last line on the screen that has any text. Lines
  don't wrap, every character is one column wide, the screen keeps its first height, and scrolling
  regions aren't followed. A line of over 65,536 characters is never the prompt.
- If the prompt is showing with echo off but the command never seems to read, the passphrase is
  typed when the timeout is up, since the command may be checking for input between sleeps.
- An *open question* is text on the cursor's own line, printed since the passphrase was typed, that
  has a `?` or ends with `:`, ignoring spaces. Unless the command is known to be busy, it ends the
  run with 122: once it has settled if the terminal reads lines with echo off, and otherwise once
  nothing has changed for the timeout. My own prompt gives 123 instead.
- With no open question, the run still ends with 122 once nothing has changed for the timeout, if the
  command is known to be reading the terminal. That covers a passphrase that was discarded. Where
  /proc can't tell, a terminal that reads lines with echo off counts as being read.
- The mask is eight `*`, or another character if the passphrase has a `*`.
- A passphrase of eight letters or more is also masked with quotes, backslashes or punctuation that
  it lacks between its letters, or with any text between pieces of four letters or more, which can
  be about 250 bytes apart. Here a letter is any of its bytes but a space, a tab, a quote or a
  backslash. The last piece may be shorter, and is then left showing if the text before it happens
  to have the same letters.
- Each piece gets its own mask, and the words and lines between them are relayed. What's split only
  by spaces, line breaks, escape sequences or punctuation is one piece. A word is any letter or
  digit, in any script. From the first piece to the last, any four letters in a row of the passphrase
  are a piece, even if they repeat, so a line that's redrawn after each key shows three at most.
  That needs it to gain a letter every 250 bytes or so.
- Output that may be the start of the passphrase is held back until more comes: after its first four
  letters, up to 256 bytes more. If the output ends after more than half of the passphrase, that
  much is masked. If over 64 KB of spaces and escape sequences pile up behind what's held, they're
  relayed ahead of it.
- The command's output and errors both go to standard output, with no CR added to its lines.
  typist's own messages go to standard error, and never quote the command's output.
- The command gets neither typist's standard input, its other descriptors nor variables that start
  with STET_. A script needs a `#!` line.
- When the command ends, whatever still has the terminal open gets up to 2 s to finish, and its
  output is relayed and masked. Nothing is typed meanwhile, and the status is the command's. What's
  left is then hung up on. For the first megabyte, time spent waiting for the transcript's reader
  doesn't count.
- To stop the command, its process group gets SIGTERM, and SIGKILL at most 2 s later. Whatever it
  was running outside the group, as under setsid or timeout, gets SIGTERM as soon as its parent is
  gone, and SIGKILL at most 2 s after the group. The terminal stays open until then. That also happens
  if the transcript can't be written. A daemon whose parent had already exited keeps running.
- If the command ends after TERM, INT, HUP or QUIT was passed along, what it was running is stopped
  in the same way, and the status is the command's. So is what's left in its group if that signal
  comes in the 2 s after it ended. Daemons that had detached before the signal are spared. So is one
  that the command starts later, if it has a session of its own and has lost its parent by the next
  such signal or the stop.
- TERM, INT, HUP, QUIT, USR1, USR2, ALRM and CONT go to the command's process group, and WINCH
  resizes its terminal. Ctrl-Z suspends only typist. If INT kills the command, typist dies of it too.
- A transcript that isn't being read holds up the command, and any stop, but not signals. That time
  still counts toward the timeout for a safe moment. If TERM, INT, HUP or QUIT has been passed along
  and the command has ended, the reader gets a few seconds, and then typist exits with 125.
