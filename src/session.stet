// Attends to the command from its start to its end.
import ./child { Child, Ending }
import ./passphrase { Passphrase }
import ./transcript { Transcript }

// A terminal doesn't say when its settings change, so they're looked at this often.
const look_interval = 20ms

// This is far more than a terminal buffers, so any more is from a process that was left behind.
const max_leftover_bytes = 1 << 20

pub fn run(child: Child, passphrase: Passphrase) -> Ending {
  var transcript = Transcript(passphrase)
  while not child.has_ended() { transcript.add(child.wait_for_output(look_interval)) }
  relay_leftovers(child, edit transcript)
  transcript.finish()
  child.ending()
}

fn relay_leftovers(child: Child, edit transcript: Transcript) {
  var relayed = 0
  while relayed < max_leftover_bytes {
    output = child.pending_output()
    if output.is_empty() { return }
    transcript.add(output)
    relayed += output.size
  }
}
