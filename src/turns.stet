// Which prompts may be answered. Here they're numbered from 0.

// What the line that's showing is to us. A prompt is `due` if it may be answered, and otherwise
// `spent`. An `ambiguous` line matches more than one.
pub type Line = other | due(Int) | spent(Int) | ambiguous

// `latest` is the prompt that was answered last.
pub type Turns { pub readonly is_due: List<Bool>, pub readonly latest: Int? = none }

pub fn Turns.new(prompt_count: Int) -> Turns { Turns { is_due: List.filled(prompt_count, true) } }

// Says what a line is, given the prompts that it matches.
pub fn Turns.judge(self, matched: [Int]) -> Line {
  match matched {
    [] => :other
    [prompt] => if @is_due[prompt] { :due(prompt) } else { :spent(prompt) }
    else => :ambiguous
  }
}

// Call this before the prompt is answered.
pub fn Turns.spend(edit self, prompt: Int) {
  @is_due[prompt] = false
  @latest = prompt
}

// Call this when a line has shown that the latest answer worked.
pub fn Turns.renew(edit self) {
  if @latest is some(prompt) { @is_due[prompt] = true }
}
