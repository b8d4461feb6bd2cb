# Notes

## Open questions
- **What counts as printing the passphrase back "in pieces"?** We take it to mean all of it, in
  order, however it's split by pauses, spaces, line breaks or escape sequences. A part by itself,
  parts with other text between them, or an encoding such as base64, is relayed. Hiding every
  fragment would blank out ordinary words, and so tell a reader what's in the passphrase.
- **Is it a failure if the command ends without asking?** We say no, since its key may be cached,
  and return its exit status.

## Rules that must always hold
1. My passphrase is never in the transcript, however the command splits it up.
2. It's typed only while the prompt that I described is showing and echo is off.
3. It's typed at most once, and nothing else is ever typed. If I'm asked again, the run ends.
4. If no safe moment comes, the command is stopped, and my script is told so.
5. Apart from the passphrase, I get all of the command's output, and its exit status.
6. A signal that I send to the wrapper reaches the command.
7. A passphrase file that other users can get at is refused.
