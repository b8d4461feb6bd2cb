// Which prompts may be answered. Here they're numbered from 0.

// What the line that's showing is to us. A prompt is `due` if it may be answered, and otherwise
// `spent`. An `ambiguous` line matches more than one.
pub type Line = other | due(Int) | spent(Int) | ambiguous

pub type Event = answer(Int) | success

// Whether each answer to `prompt` was followed by a success, before any other answer.
pub spec fn has_always_worked(history: [Event], prompt: Int) -> Bool {
  every at in 0..history.size {
    history[at] != :answer(prompt) or history.get(at + 1) == :success
  }
}

// `latest` is the prompt that was answered last. It's unique, since a copy would allow more tries.
pub unique type Turns {
  pub readonly is_due: List<Bool>,
  pub readonly latest: Int? = none,
  pub readonly history: ProofOnly<List<Event>> = proof_only([]),
}
  claim every prompt in 0..@is_due.size { @is_due[prompt] == has_always_worked(@history, prompt) }
  claim if @latest is some(prompt) { 0 <= prompt < @is_due.size }
  claim if @history.last() is some(:answer(prompt)) { @latest == prompt }
  claim if @latest is some(prompt) {
    every at in 0..@history.size - 1 {
      @history[at] != :answer(prompt) or @history[at + 1] == :success
    }
  }
  claim @latest is not none or @is_due.all(is_due => is_due)
  claim @latest is none or @history.size > 0
  // A prompt is never answered twice, unless the next thing after the earlier answer was a success.
  claim every later in 0..@history.size {
    if @history[later] is :answer(prompt) { has_always_worked(@history[..later], prompt) }
  }

pub fn Turns.new(prompt_count: Int) -> Turns { Turns { is_due: List.filled(prompt_count, true) } }

// Says what a line is, given the prompts that it matches.
pub fn Turns.judge(self, matched: [Int]) -> Line {
  claim match result {
    :other => matched.size == 0
    :due(prompt) => matched == [prompt] and 0 <= prompt < @is_due.size and @is_due[prompt]
    :spent(prompt) => matched == [prompt] and not has_always_worked(@history, prompt)
    :ambiguous => matched.size > 1
  }

  match matched {
    [] => :other
    [prompt] => if @is_due[prompt] { :due(prompt) } else { :spent(prompt) }
    else => :ambiguous
  }
}

// Call this before the prompt is answered.
pub fn Turns.spend(edit self, prompt: Int) {
  proved require 0 <= prompt < @is_due.size and @is_due[prompt]
  claim @history == old @history + [:answer(prompt)]

  @is_due[prompt] = false
  @latest = prompt
  @history = proof_only(@history + [:answer(prompt)])
}

// Call this when a line has shown that the latest answer worked.
pub fn Turns.renew(edit self) {
  claim @history == old @history + [:success]

  if @latest is some(prompt) { @is_due[prompt] = true }
  @history = proof_only(@history + [:success])
}
